// Steps one plot through the season, and accounts for its water.
import ./grove { PastDay, Plot, Supply }
import ./season { Day, Season }
import ./soil { Soil }
import ./units { Water }

// One plot's water over one day, or over several.
pub type Ledger {
  pub readonly start: Water,
  pub readonly correction: Int = 0,  // what readings added, or removed if it is negative
  pub readonly rain: Water = 0,
  pub readonly irrigation: Water = 0,
  pub readonly evaporation: Water = 0,
  pub readonly uptake: Water = 0,
  pub readonly drainage: Water = 0,
  pub readonly end: Water,
  pub readonly demand: Water = 0,  // what the trees would have drunk from moist soil
}
  claim @start + @correction + @rain + @irrigation == @evaporation + @uptake + @drainage + @end
  claim @uptake <= @demand

// A litre on a square metre is a millimetre. The units here are litres and square metres.
pub fn turn_depth(plot: Plot, water: Supply) -> Water {
  // Spread over the plot, the depth holds the turn's water, to within a micrometre.
  claim result * plot.hectares.units <= water.turn_m3.units * 1000
  claim (result + 1) * plot.hectares.units > water.turn_m3.units * 1000

  water.turn_m3.units * 1000 / plot.hectares.units
}

// Whether the trees and the air each took no more than their coefficient allows that day.
spec fn is_within_demand(entry: Ledger, plot: Plot, day: Day) -> Bool {
  entry.demand == day.et0 * plot.crop_coefficient.units / 1000
    and entry.uptake <= entry.demand
    and entry.evaporation * 1000 <= day.et0 * plot.evaporation_coefficient.units
}

// Applies the plot's reading for this day, if it has one, and returns the water that it added.
fn take_reading(edit ground: Soil, plot: Plot, at: Size) -> Int {
  claim ground.total() == (old ground).total() + result
  claim if plot.past.get(at)?.reading is none { result == 0 }

  some(PastDay { reading: some(reading), .. }) = plot.past.get(at) else return 0
  before = ground.stored()
  ground.correct(reading)
  ground.stored() - before
}

// A reading comes first. Rain and turns arrive in the morning, so they count on their own day. The
// roots drink before the air does, so that even a shallow turn does some good.
fn pass_day(edit ground: Soil, plot: Plot, season: Season, at: Size, irrigation: Water) -> Ledger {
  claim result.start == (old ground).total() and result.end == ground.total()
  claim result.rain == season.days[at].rain and result.irrigation == irrigation
  claim if plot.past.get(at)?.reading is none { result.correction == 0 }
  claim is_within_demand(result, plot, season.days[at])

  day = season.days[at]
  start = ground.stored()
  correction = take_reading(edit ground, plot, at)
  drainage = ground.soak(day.rain + irrigation)
  demand = day.et0 * plot.crop_coefficient.units / 1000
  uptake = ground.drink(demand, season.crop.depletion_fraction)
  evaporation = ground.evaporate(day.et0 * plot.evaporation_coefficient.units / 1000)
  end = ground.stored()
  Ledger {
    start,
    correction,
    rain: day.rain,
    irrigation,
    evaporation,
    uptake,
    drainage,
    end,
    demand,
  }
}

// Returns a ledger for each day of the season, given the plot's number of planned turns on each.
// The turns and readings of its past count too.
pub fn daily(plot: Plot, season: Season, turns: [Size]) -> List<Ledger> {
  require turns.size == season.days.size
  claim result.size == season.days.size
  claim if result.size > 0 {
    result[0].start == Soil.new(plot.layers, plot.root_depth_cm).total()
  }

  claim every day in 1..result.size { result[day].start == result[day - 1].end }
  claim every day, entry in result { is_within_demand(entry, plot, season.days[day]) }
  claim every day, entry in result {
    entry.rain == season.days[day].rain
      and entry.irrigation == (plot.taken_on(day) + turns[day]) * turn_depth(plot, season.water)
  }

  claim every day, entry in result {
    if plot.past.get(day)?.reading is none { entry.correction == 0 }
  }

  claim result.sum(entry => entry.irrigation)
    == (plot.past.first_items(turns.size).sum(day => day.turns) + turns.sum())
      * turn_depth(plot, season.water)

  depth = turn_depth(plot, season.water)
  var ground = Soil.new(plot.layers, plot.root_depth_cm), entries = List<Ledger>()
  spec first_morning = ground.total()
  for at in 0..season.days.size {
    invariant first_morning == if at == 0 { ground.total() } else { entries[0].start }
    invariant entries.sum(entry => entry.irrigation)
      == (plot.past.first_items(at).sum(day => day.turns) + turns[..at].sum()) * depth
    invariant entries.size == at and if at > 0 { entries[at - 1].end == ground.total() }

    entries.push(pass_day(edit ground, plot, season, at, (plot.taken_on(at) + turns[at]) * depth))
  }

  entries
}

// Returns the soil on the first morning that can be planned, after any reading that day.
pub fn soil_after_record(plot: Plot, season: Season) -> Soil {
  depth = turn_depth(plot, season.water)
  var ground = Soil.new(plot.layers, plot.root_depth_cm)
  for at, day in season.days {
    if not season.is_past(day.date) {
      _ = take_reading(edit ground, plot, at)
      break
    }

    _ = pass_day(edit ground, plot, season, at, plot.taken_on(at) * depth)
  }

  ground
}

// Adds up the ledgers of days that follow each other.
pub fn total(entries: [Ledger]) -> Ledger {
  require not entries.is_empty()
  require every day in 1..entries.size { entries[day].start == entries[day - 1].end }
  claim result.start == entries[0].start and result.end == entries[entries.size - 1].end
  claim result.correction == entries.sum(entry => entry.correction)
  claim result.rain == entries.sum(entry => entry.rain)
  claim result.irrigation == entries.sum(entry => entry.irrigation)
  claim result.evaporation == entries.sum(entry => entry.evaporation)
  claim result.uptake == entries.sum(entry => entry.uptake)
  claim result.drainage == entries.sum(entry => entry.drainage)

  var sum = Ledger { start: entries[0].start, end: entries[0].start }
  for entry in entries {
    sum = Ledger {
      start: sum.start,
      correction: sum.correction + entry.correction,
      rain: sum.rain + entry.rain,
      irrigation: sum.irrigation + entry.irrigation,
      evaporation: sum.evaporation + entry.evaporation,
      uptake: sum.uptake + entry.uptake,
      drainage: sum.drainage + entry.drainage,
      end: entry.end,
      demand: sum.demand + entry.demand,
    }
  }

  sum
}
