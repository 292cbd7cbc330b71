// Steps one plot through the season, and accounts for its water.
import ./grove { Plot, Supply }
import ./season { Day, Season }
import ./soil { Soil }
import ./units { Fraction, Water }

// One plot's water over one day, or over several.
pub type Ledger {
  pub readonly start: Water,
  pub readonly rain: Water = 0,
  pub readonly irrigation: Water = 0,
  pub readonly evaporation: Water = 0,
  pub readonly uptake: Water = 0,
  pub readonly drainage: Water = 0,
  pub readonly end: Water,
  pub readonly demand: Water = 0,  // what the trees would have drunk from moist soil
}
  claim @start + @rain + @irrigation == @evaporation + @uptake + @drainage + @end
  claim @uptake <= @demand

// Returns the terms of the balance, in the order that reports show them.
pub fn Ledger.amounts(self) -> List<Water> {
  claim result.size == 7 and result[0] == @start and result[6] == @end
  claim result[1] == @rain and result[2] == @irrigation
  claim result[3] == @evaporation and result[4] == @uptake and result[5] == @drainage

  [@start, @rain, @irrigation, @evaporation, @uptake, @drainage, @end]
}

// A litre on a square metre is a millimetre. The units here are litres and square metres.
pub fn turn_depth(plot: Plot, water: Supply) -> Water {
  // Spread over the plot, the depth holds the turn's water, to within a micrometre.
  claim result * plot.hectares.units <= water.turn_m3.units * 1000
  claim (result + 1) * plot.hectares.units > water.turn_m3.units * 1000

  water.turn_m3.units * 1000 / plot.hectares.units
}

// Whether the trees and the air each took no more than their coefficient allows that day.
spec fn is_within_demand(entry: Ledger, plot: Plot, day: Day) -> Bool {
  entry.demand == day.et0 * plot.crop_coefficient.units / 1000
    and entry.uptake <= entry.demand
    and entry.evaporation * 1000 <= day.et0 * plot.evaporation_coefficient.units
}

// Rain and turns arrive in the morning, so they count on their own day. The roots drink before the
// air does, so that even a shallow turn does some good.
fn pass_day(edit ground: Soil, plot: Plot, day: Day, irrigation: Water, easy: Fraction) -> Ledger {
  claim result.start == (old ground).total() and result.end == ground.total()
  claim result.rain == day.rain and result.irrigation == irrigation
  claim is_within_demand(result, plot, day)

  start = ground.stored()
  drainage = ground.soak(day.rain + irrigation)
  demand = day.et0 * plot.crop_coefficient.units / 1000
  uptake = ground.drink(demand, easy)
  evaporation = ground.evaporate(day.et0 * plot.evaporation_coefficient.units / 1000)
  end = ground.stored()
  Ledger { start, rain: day.rain, irrigation, evaporation, uptake, drainage, end, demand }
}

// Returns a ledger for each day of the season, given the plot's number of turns on each.
pub fn daily(plot: Plot, season: Season, turns: [Size]) -> List<Ledger> {
  require turns.size == season.days.size
  claim result.size == season.days.size
  claim if result.size > 0 {
    result[0].start == Soil.new(plot.layers, plot.root_depth_cm).total()
  }

  claim every day in 1..result.size { result[day].start == result[day - 1].end }
  claim every day, entry in result { is_within_demand(entry, plot, season.days[day]) }
  claim every day, entry in result {
    entry.rain == season.days[day].rain
      and entry.irrigation == turns[day] * turn_depth(plot, season.water)
  }

  claim result.sum(entry => entry.irrigation) == turns.sum() * turn_depth(plot, season.water)

  depth = turn_depth(plot, season.water)
  var ground = Soil.new(plot.layers, plot.root_depth_cm), entries = List<Ledger>()
  spec first_morning = ground.total()
  for at, day in season.days {
    invariant first_morning == if at == 0 { ground.total() } else { entries[0].start }
    invariant entries.size == at and if at > 0 { entries[at - 1].end == ground.total() }

    entries.push(
      pass_day(edit ground, plot, day, turns[at] * depth, season.crop.depletion_fraction)
    )
  }

  entries
}

// Adds up the ledgers of days that follow each other.
pub fn total(entries: [Ledger]) -> Ledger {
  require not entries.is_empty()
  require every day in 1..entries.size { entries[day].start == entries[day - 1].end }
  claim result.start == entries[0].start and result.end == entries[entries.size - 1].end
  claim result.rain == entries.sum(entry => entry.rain)
  claim result.irrigation == entries.sum(entry => entry.irrigation)
  claim result.evaporation == entries.sum(entry => entry.evaporation)
  claim result.uptake == entries.sum(entry => entry.uptake)
  claim result.drainage == entries.sum(entry => entry.drainage)

  var sum = Ledger { start: entries[0].start, end: entries[0].start }
  for entry in entries {
    sum = Ledger {
      start: sum.start,
      rain: sum.rain + entry.rain,
      irrigation: sum.irrigation + entry.irrigation,
      evaporation: sum.evaporation + entry.evaporation,
      uptake: sum.uptake + entry.uptake,
      drainage: sum.drainage + entry.drainage,
      end: entry.end,
      demand: sum.demand + entry.demand,
    }
  }

  sum
}
