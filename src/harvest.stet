// Turns a plot's thirst into lost oil.
part harvest_terms

import ./grove { Plot, Stage }
import ./ledger { Ledger }
import ./season { Season }
import ./units { Fraction, Millilitres }

// The part of the trees' demand that went unmet, in millionths.
pub type Stress = Int where 0 <= it <= full_stress
pub const full_stress = 1_000_000

pub fn stress_of(uptake: Int, demand: Int) -> Stress {
  require 0 <= uptake <= demand
  claim result == unmet_part(uptake, demand)

  if demand == 0 { 0 } else { (demand - uptake) * full_stress / demand }
}

// `entries` has the plot's ledger for each day of the season.
pub fn stress_in(stage: Stage, season: Season, entries: [Ledger]) -> Stress {
  claim result == stage_stress(stage, season, entries)
  claim if every entry in entries { entry.uptake == entry.demand } { result == 0 }

  var uptake = 0, demand = 0
  for at, day in season.days {
    if day.stage == stage {
      uptake += entries[at].uptake
      demand += entries[at].demand
    }
  }

  stress_of(uptake, demand)
}

fn oil_after_stage(oil: Millilitres, stress: Stress, sensitivity: Fraction) -> Millilitres {
  claim result <= oil
  claim result == oil_kept(oil, stress, sensitivity)
  claim if stress == 0 or sensitivity == 0 { result == oil }

  oil - oil * stress / full_stress * sensitivity.units / 1000
}

// Returns the oil that a plot loses, given its number of turns on each day. Each stage takes its
// part of what the earlier ones left, which is the product rule of FAO-33.
pub fn loss(plot: Plot, season: Season, turns: [Size]) -> Int {
  claim 0 <= result <= plot.oil_litres.units
  claim result == season_loss(plot, season, ledger.daily(plot, season, turns))

  // Trees that get all they ask for lose nothing.
  claim if every entry in ledger.daily(plot, season, turns) { entry.uptake == entry.demand } {
    result == 0
  }

  entries = ledger.daily(plot, season, turns)
  var oil: Millilitres = plot.oil_litres.units
  for stage in Stage.all {
    stress = stress_in(stage, season, entries)
    oil = oil_after_stage(oil, stress, season.crop.period(stage).sensitivity)
  }

  plot.oil_litres.units - oil
}
