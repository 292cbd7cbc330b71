// The terms in which record.stet states its claims. None of this is built into the program.
part of record

spec fn differ_only_in_past(recorded: [Plot], plots: [Plot], season: Season) -> Bool {
  recorded.size == plots.size and every at, plot in recorded {
    plot.past.size == season.days.size and plot == Plot { ..plots[at], past: plot.past }
  }
}

// Whether a plot of the entry's name has just the entry's number of turns on its date.
spec fn has_turns(plots: [Plot], season: Season, entry: TurnEntry) -> Bool {
  any at in 0..plots.size {
    name_key(plots[at].name) == name_key(entry.plot) and any day in 0..season.days.size {
      season.days[day].date == entry.date and plots[at].taken_on(day) == entry.count
    }
  }
}

// Whether the plot's turns are all before `plan_from`, and none of its readings is after it.
spec fn ends_by(plot: Plot, season: Season, plan_from: time.Date) -> Bool {
  plot.past.size == season.days.size and every day, noted in plot.past {
    (noted.turns == 0 or season.days[day].date < plan_from)
      and (noted.reading is none or season.days[day].date <= plan_from)
  }
}
