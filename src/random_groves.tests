// Draws groves, records and names, for the tests that take generated inputs.
import random
import time
import ./fixtures { turns_on }
import ./grove { Crop, PastDay, Period, Plot, Supply }
import ./season { Season }
import ./soil { Layer }
import ./units { Fraction }
import ./weather { Weather }

const day_count = 18

// A day of a drawn season, counted from 1.
pub type Date = Int where 1 <= it <= day_count

// Returns the number of turns on each day of a drawn season, given the dates that have one.
pub fn drawn_turns(dates: [Date]) -> List<Size> {
  copy turns_on(dates.map(day => Int(day)))[..day_count]
}

fn date(day: Int) -> time.Date { time.Date.from_day_number(21_000 + day) }

fn random_fraction(edit rng: random.Rng) -> Fraction { Fraction.units(rng.below(11) * 100) }

// Returns one for each stage. A grove may have only one of 1, so any other is 0.99.
fn random_sensitivities(edit rng: random.Rng) -> List<Fraction> {
  var drawn = List<Fraction>()
  for _ in 0..3 {
    sensitivity = random_fraction(edit rng)
    drawn.push(if sensitivity == 1 and drawn.has(1) { 0.99 } else { sensitivity })
  }

  drawn
}

// Returns a number below `limit`. Half of them are multiples of `step`, so that depths meet at the
// same boundary and savings tie.
fn often_round(edit rng: random.Rng, limit: Int, step: Int) -> Int {
  if rng.below(2) == 0 { rng.below(limit / step) * step } else { rng.below(limit) }
}

fn random_plot(edit rng: random.Rng, name: Str) -> Plot {
  layers = List.filled_by(1 + rng.below(3), _ => Layer {
    thickness_cm: soil.Centimetres.units(50 + often_round(edit rng, 200, 10)),
    field_capacity_pct: soil.Percent.units(2000 + often_round(edit rng, 1500, 100)),
    wilting_point_pct: soil.Percent.units(500 + often_round(edit rng, 1000, 100)),
    moisture_pct: soil.Percent.units(500 + often_round(edit rng, 3000, 100)),
  })

  // The roots end at the bottom of this layer, or anywhere above that.
  bottom_mm = layers[..1 + rng.below(layers.size)].sum(layer => layer.thickness_cm.units)
  root_mm = if rng.below(3) == 0 { bottom_mm } else { 1 + rng.below(bottom_mm) }
  Plot {
    name,
    hectares: grove.Hectares.units(10_000 + often_round(edit rng, 30_000, 10_000)),
    oil_litres: grove.Litres.units(often_round(edit rng, 2_000_000, 500_000)),
    root_depth_cm: soil.Centimetres.units(root_mm),
    layers,
    crop_coefficient: grove.Coefficient.units(often_round(edit rng, 2001, 100)),
    evaporation_coefficient: grove.Coefficient.units(often_round(edit rng, 2001, 100)),
  }
}

// What a name can be made of, whether it is typed or pasted.
pub table NamePiece | text: Str {
  latin             | "Aïn"
  tifinagh          | "ⴰⵣⵎⵎⵓⵔ"
  arabic            | "عين"
  arabic_ligature   | "\u{fefb}"
  hebrew_ligature   | "\u{fb4f}"
  hebrew            | "זית"
  adlam             | "\u{1e900}"
  digit             | "2"
  arabic_digit      | "٢"
  bracket           | "("
  space             | " "
  no_break_space    | "\u{a0}"
  zero_width_space  | "\u{200b}"
  soft_hyphen       | "\u{ad}"
  direction_mark    | "\u{200f}"
  direction_isolate | "\u{2067}"
  tab               | "\t"
  escape            | "\u{1b}"
}

// Returns none if the grove file would refuse the name.
pub fn name_of(pieces: [NamePiece]) -> grove.Name? {
  grove.Name.of(pieces.map(piece => piece.text).join(""))
}

// The names come in any order. Some plots differ from the one before only in name, and so tie.
fn random_plots(edit rng: random.Rng) -> List<Plot> {
  var names: List<Text> = ["Aïn Zitoun", "Koudia", "Oued", "الكدية 2"], plots = List<Plot>()
  rng.shuffle(edit names)
  for name in names[..1 + rng.below(3)] {
    plot = if plots.last() is some(previous) and rng.below(6) == 0 {
      Plot { ..previous, name }
    } else {
      random_plot(edit rng, name)
    }

    plots.push(plot)
  }

  plots
}

// Returns up to three plots with thin soil, in a season so short and dry that turns compete.
pub fn random_grove(seed: u64) -> (List<Plot>, Season) {
  var rng = random.new(seed)
  forecast = List.filled_by(day_count, day => Weather {
    date: date(day),
    rain: if rng.below(9) == 0 { rng.below(30_000) } else { 0 },
    et0: rng.below(12_000),
  })

  sensitivities = random_sensitivities(edit rng)
  crop = Crop {
    flowering: Period { from: date(1), to: date(5), sensitivity: sensitivities[0] },
    pit_hardening: Period { from: date(7), to: date(11), sensitivity: sensitivities[1] },
    oil_formation: Period { from: date(12), to: date(16), sensitivity: sensitivities[2] },
    depletion_fraction: random_fraction(edit rng),
  }

  var days = forecast.map(day => day.date)
  rng.shuffle(edit days)
  water = Supply {
    ration: rng.below(12),
    turn_m3: grove.CubicMetres(50 + rng.below(500)),
    days: copy days[..rng.below(9)],
    turns_per_day: if rng.below(2) == 0 { none } else { 1 + rng.below(2) },
  }

  (random_plots(edit rng), Season.new(crop, water, forecast))
}

// Returns a grove whose turns are shallow and whose topsoil is mostly below the wilting point, so
// that one turn often does nothing. Some plots have so little oil that a litre is hard to save.
pub fn random_dry_grove(seed: u64) -> (List<Plot>, Season) {
  var rng = random.new(seed)
  (drawn_plots, drawn_season) = random_grove(u64(rng.below(1_000_000_000)))
  var plots = drawn_plots, season = drawn_season
  dryness = if rng.below(2) == 0 { 500 } else { rng.below(500) }
  for edit plot in plots {
    edit top = plot.layers[0]
    if rng.below(8) > 0 {
      top.moisture_pct = soil.Percent.units(top.wilting_point_pct.units - dryness)
    }

    if rng.below(4) == 0 {
      plot.oil_litres = grove.Litres.units(plot.oil_litres.units / 50)
    }
  }

  if rng.below(3) > 0 {
    for edit day in season.days { day.rain /= 20 }
  }

  season.water.ration = rng.below(25)
  season.water.turn_m3 = grove.CubicMetres(5 + rng.below(40))
  if rng.below(2) == 0 { season.water.turns_per_day = 1 + rng.below(6) }
  (plots, season)
}

// Returns a dry grove with a moist plot somewhere in its list, so that batches and single turns
// compete. That plot may be much the poorest.
pub fn random_mixed_grove(seed: u64) -> (List<Plot>, Season) {
  var rng = random.new(seed +% 2)
  (dry_plots, dry_season) = random_dry_grove(seed)
  var moist = random_plot(edit rng, "Jnane"), plots = dry_plots, season = dry_season
  for edit day in season.days { day.rain /= 20 }
  season.water.ration += 5
  for edit layer in moist.layers { layer.moisture_pct = layer.wilting_point_pct }
  moist.oil_litres = grove.Litres.units(moist.oil_litres.units >> rng.below(6))
  plots.insert(rng.below(plots.size + 1), moist)
  (plots, season)
}

// Gives most plots a minimum. Together they may be more than the ration.
pub fn with_random_minimums(drawn: (List<Plot>, Season), seed: u64) -> (List<Plot>, Season) {
  var rng = random.new(seed +% 1), plots = copy drawn.0
  for edit plot in plots {
    if rng.below(3) > 0 { plot.min_turns = 1 + rng.below(1 + drawn.1.water.ration / 2) }
  }

  (plots, drawn.1)
}

// Returns a grove of each kind in turn, without minimums and with them.
pub fn any_grove(seed: u64) -> (List<Plot>, Season) {
  drawn = match each(0..3) {
    0 => random_grove(seed)
    1 => random_dry_grove(seed)
    else => random_mixed_grove(seed)
  }

  if each(false, true) { with_random_minimums(drawn, seed) } else { drawn }
}

// Gives the plots readings up to a drawn `plan_from`, and some of the ration on the water days
// before it, whatever the daily limit.
pub fn with_random_record(drawn: (List<Plot>, Season), seed: u64) -> (List<Plot>, Season) {
  var rng = random.new(~seed), plots = copy drawn.0, season = copy drawn.1
  from = rng.below(season.days.size)
  season.plan_from = season.days[from].date
  var left = season.water.ration
  for edit plot in plots {
    plot.past = season.days.map(_ => PastDay {})
    for at in 0..=from {
      if at < from and season.water.days.has(season.days[at].date) and rng.below(3) == 0 {
        plot.past[at].turns = min(1 + rng.below(3), left)
        left -= plot.past[at].turns
      }

      if rng.below(if at == from { 2 } else { 6 }) == 0 {
        plot.past[at].reading = plot.layers.map(layer => random_figure(edit rng, layer))
      }
    }
  }

  (plots, season)
}

// Half of the figures are just below the wilting point, where it takes a batch to help.
fn random_figure(edit rng: random.Rng, layer: Layer) -> soil.Percent? {
  match rng.below(6) {
    0 => none
    1 | 2 => soil.Percent.units(often_round(edit rng, 4000, 1000))
    else => soil.Percent.units(layer.wilting_point_pct.units - rng.below(500))
  }
}

// Returns the grove as it is, and then with a record.
pub fn with_any_record(drawn: (List<Plot>, Season), seed: u64) -> (List<Plot>, Season) {
  if each(false, true) { with_random_record(drawn, seed) } else { drawn }
}

fn layer_bottoms_mm(plot: Plot) -> List<Int> {
  List.filled_by(plot.layers.size, at => plot.layers[..at + 1].sum(one => one.thickness_cm.units))
}

test "the drawn groves have each kind of plot, under names that differ" {
  groves = List.filled_by(100, seed => random_grove(u64(seed)).0)
  expect groves.all(plots => Set.of(plots.map(plot => plot.name)).size == plots.size)
  expect groves.any(plots => plots.size > 1 and plots[0].layers == plots[1].layers)

  plots = groves.flat_map(some_plots => some_plots)
  at_bottom = plots.count(plot => layer_bottoms_mm(plot).has(plot.root_depth_cm.units))
  expect 20 < at_bottom < plots.size - 20
  expect plots.any(plot => plot.root_depth_cm < 10) and plots.any(plot => plot.root_depth_cm > 40)
  expect plots.any(plot => plot.crop_coefficient == 0)
  expect plots.any(plot => plot.crop_coefficient > 1.5)
  expect plots.any(plot => plot.oil_litres == 0)
}
