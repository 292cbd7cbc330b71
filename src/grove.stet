// The grove file: the plots, the crop and the water that they share.
import json { Json }
import time
import unicode
import ./soil { Centimetres, Layer, Reading }
import ./units { Fraction }

pub data Grove { water: Supply, crop: Crop, plots: Plots }
pub Grove is Json

pub data Supply {
  ration: Count,  // turns for the whole season
  turn_m3: CubicMetres,
  days: WaterDays,
  turns_per_day: Count? = none,
}

pub type Count = Int where it >= 0, "can't be negative"
pub type WaterDays = List<time.Date> where Set.of(it).size == it.size, "lists a day twice"

pub table Stage | title: Str {
  flowering     | "Flowering"
  pit_hardening | "Pit hardening"
  oil_formation | "Oil formation"
}

pub data Crop {
  flowering: Period,
  pit_hardening: Period,
  oil_formation: Period,

  // The part of the roots' water that they can use up before the trees are stressed. The default is
  // FAO-56's for olives.
  depletion_fraction: Fraction = 0.65,
}
  where flowering.to < pit_hardening.from and pit_hardening.to < oil_formation.from,
    "flowering, pit_hardening and oil_formation must follow each other without overlapping",
    // With two such stages dry, water in either alone saves nothing, so a plot might never get any.
    [flowering, pit_hardening, oil_formation].count(period => period.sensitivity == 1) <= 1,
    "only one stage may have a sensitivity of 1, so try 0.99 for the others"

// Both dates are included.
pub data Period {
  from: time.Date,
  to: time.Date,
  sensitivity: Fraction,  // the part of the oil that is lost if the trees get no water at all
} where from <= to, "ends before it begins"

pub fn Period.has(self, date: time.Date) -> Bool { @from <= date <= @to }

pub fn Crop.period(self, stage: Stage) -> Period {
  match stage {
    :flowering => @flowering
    :pit_hardening => @pit_hardening
    :oil_formation => @oil_formation
  }
}

pub data Plot {
  name: Name,
  hectares: Hectares,
  oil_litres: Litres,  // the whole plot's yield if it is never thirsty
  root_depth_cm: Centimetres,
  layers: List<Layer>,   // from the top down
  min_turns: Count = 0,  // the fewest that it should get in the season, taken and planned

  // What the trees and the wet ground would each use, as multiples of the day's ET0.
  crop_coefficient: Coefficient = 0.65,
  evaporation_coefficient: Coefficient = 0.5,

  // What the record says of each day of the season. It is empty if there is no record.
  past: List<PastDay> = [],
}
  where root_depth_cm <= layers.sum(layer => layer.thickness_cm),
    "the layers must reach at least as deep as the roots"

pub Plot is Json { skip past }

pub data PastDay { turns: Count = 0, reading: Reading? = none }

// `day` is a position in the season's days.
pub fn Plot.taken_on(self, day: Int) -> Count { @past.get(day)?.turns else 0 }

pub fn Plot.taken(self) -> Count { @past.sum(day => day.turns) }

// `planned` has the plot's number of planned turns on each day. Most plots have no minimum, and the
// planner asks before every turn, so theirs aren't added up.
pub fn Plot.is_short(self, planned: [Size]) -> Bool {
  claim result == is_below_minimum(self, planned)

  @min_turns > 0 and @taken() + planned.sum() < @min_turns
}

// The same test for claims.
pub spec fn is_below_minimum(plot: Plot, planned: [Size]) -> Bool {
  plot.past.sum(day => day.turns) + planned.sum() < plot.min_turns
}

pub fn turns_taken(plots: [Plot]) -> Count {
  claim result == total_taken(plots)

  plots.sum(plot => plot.past.sum(day => day.turns))
}

// The same total for claims, where it can't overflow.
pub spec fn total_taken(plots: [Plot]) -> Int { plots.sum(plot => plot.past.sum(day => day.turns)) }

pub type Plots = List<Plot> where has_distinct_names(it), "two plots have the same name"
pub type Name = Text where not as_seen(it).is_empty(), "can't be blank"

// These limits are far beyond any grove, and keep the model's arithmetic from overflowing.
pub type CubicMetres = Decimal(3) where 0 < it <= 1_000_000
pub type Hectares = Decimal(4) where 0 < it <= 1_000_000
pub type Litres = Decimal(3) where 0 <= it <= 1_000_000_000
pub type Coefficient = Decimal(3) where 0 <= it <= 2

// Returns the words that a reader can make out when the name is printed in a table, which shows
// every control character as the same sign.
fn as_seen(name: Str) -> Text {
  printed = unicode.format_table([["{name}"]], []).replace("\u{fffd}", " ")
  var visible = ""
  for c in printed.chars {
    if not unicode.is_default_ignorable(c) { visible.push_char(c) }
  }

  unicode.words(visible).join(" ")
}

// Two names are the same if they have the same key.
pub fn name_key(name: Str) -> Text { unicode.name_key(as_seen(name)) }

fn has_distinct_names(plots: [Plot]) -> Bool {
  Set.of(plots.map(plot => name_key(plot.name))).size == plots.size
}

// Refuses a field that it doesn't know, so that a misspelled one can't fall back on its default.
pub fn parse(text: Str) -> Grove { json.decode_strict<Grove>(text) }
