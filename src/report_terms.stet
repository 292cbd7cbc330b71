// The terms in which report.stet states its claims. None of this is built into the program.
part of report

// A record adds the turns taken to one table, and the correction to the other.
spec fn extra_columns(season: Season) -> Int {
  if season.plan_from is none { 0 } else { 1 }
}

// Whether the row has this plot's stress and loss, given these turns.
spec fn shows_loss(row: [Text], plot: Plot, season: Season, turns: [Size]) -> Bool {
  entries = ledger.daily(plot, season, turns)
  loss = harvest.loss(plot, season, turns)
  extra = extra_columns(season)
  row.size == 8 + extra
    and row[0] == plot.name
    and (extra == 0 or row[1] == signed_decimal(plot.taken()))
    and row[1 + extra] == signed_decimal(turns.sum())
    and row[2 + extra] == percent(harvest.stress_in(:flowering, season, entries), full_stress)
    and row[3 + extra] == percent(harvest.stress_in(:pit_hardening, season, entries), full_stress)
    and row[4 + extra] == percent(harvest.stress_in(:oil_formation, season, entries), full_stress)
    and row[5 + extra] == percent(loss, plot.oil_litres.units)
    and row[6 + extra] == one_place(loss)
    and row[7 + extra] == one_place(harvest.loss(plot, season, schedule.no_turns(season)))
}

// Whether the row has this plot's ledger for the season, given these turns.
spec fn shows_ledger(row: [Text], plot: Plot, season: Season, turns: [Size]) -> Bool {
  total = ledger.total(ledger.daily(plot, season, turns))
  extra = extra_columns(season)
  row.size == 8 + extra
    and row[0] == plot.name
    and row[1] == one_place(total.start)
    and (extra == 0 or row[2] == signed_one_place(total.correction))
    and row[2 + extra] == one_place(total.rain)
    and row[3 + extra] == one_place(total.irrigation)
    and row[4 + extra] == one_place(total.evaporation)
    and row[5 + extra] == one_place(total.uptake)
    and row[6 + extra] == one_place(total.drainage)
    and row[7 + extra] == one_place(total.end)
}

// Whether the text is the nearest tenth to this many thousandths, with a half rounded up.
spec fn is_rounded(shown: [u8], thousandths: Int) -> Bool {
  if 0 < thousandths < 50 { return shown == "<0.1" }
  tenths = thousandths / 100 + if thousandths % 100 >= 50 { 1 } else { 0 }
  shown == signed_decimal(tenths / 10) + ['.'] + signed_decimal(tenths % 10)
}

// The number of rows that the calendar needs for the first `day_count` days.
spec fn row_count(calendar: [Turns], day_count: Int) -> Int {
  range_list(0, day_count).sum(day => calendar.count(turns => (turns.get(day) else 0) > 0))
}

// The number of plots that are short of their minimum, among the first `plot_count`.
spec fn short_count(plots: [Plot], calendar: [Turns], plot_count: Int) -> Int {
  range_list(0, plot_count).count(at => {
    at < plots.size and at < calendar.size and is_below_minimum(plots[at], calendar[at])
  })
}
