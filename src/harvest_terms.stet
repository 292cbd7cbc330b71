// README.md's formulas for stress and loss, for harvest.stet's claims. None of this is built into
// the program.
part of harvest

// In millionths, rounded down.
spec fn unmet_part(uptake: Int, demand: Int) -> Int {
  if demand == 0 { 0 } else { (demand - uptake) * 1_000_000 / demand }
}

spec fn uptake_in(stage: Stage, season: Season, entries: [Ledger]) -> Int {
  range_list(0, season.days.size)
    .sum(day => if is_in(stage, season, day) { entries.get(day)?.uptake else 0 } else { 0 })
}

spec fn demand_in(stage: Stage, season: Season, entries: [Ledger]) -> Int {
  range_list(0, season.days.size)
    .sum(day => if is_in(stage, season, day) { entries.get(day)?.demand else 0 } else { 0 })
}

spec fn is_in(stage: Stage, season: Season, day: Int) -> Bool {
  0 <= day < season.days.size and season.days[day].stage == stage
}

spec fn stage_stress(stage: Stage, season: Season, entries: [Ledger]) -> Int {
  unmet_part(uptake_in(stage, season, entries), demand_in(stage, season, entries))
}

spec fn oil_kept(oil: Int, stress: Int, sensitivity: Fraction) -> Int {
  oil - oil * stress / 1_000_000 * sensitivity.units / 1000
}

spec fn season_loss(plot: Plot, season: Season, entries: [Ledger]) -> Int {
  crop = season.crop
  whole = plot.oil_litres.units
  flowered = oil_kept(whole, stage_stress(:flowering, season, entries), crop.flowering.sensitivity)
  hardened = oil_kept(
    flowered,
    stage_stress(:pit_hardening, season, entries),
    crop.pit_hardening.sensitivity,
  )
  whole - oil_kept(
    hardened,
    stage_stress(:oil_formation, season, entries),
    crop.oil_formation.sensitivity,
  )
}
