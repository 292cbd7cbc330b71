// The terms in which schedule.stet states its claims. None of this is built into the program.
part of schedule

// The number of turns that are planned for all the plots on one day.
spec fn planned_on(calendar: [Turns], day: Int) -> Int {
  calendar.sum(turns => turns.get(day) else 0)
}

// Whether this is a water day, and not before `plan_from`.
spec fn is_water_day_ahead(season: Season, day: Int) -> Bool {
  season.water.days.has(season.days[day].date)
    and if season.plan_from is some(from) { season.days[day].date >= from }
}

// What one more turn on this day would save the plot.
spec fn gain(plot: Plot, season: Season, turns: [Size], day: Size) -> Int {
  if not is_water_day_ahead(season, day) { return 0 }
  loss(plot, season, turns) - loss(plot, season, with_turn(turns, day))
}

spec fn wastes_nothing(plot: Plot, season: Season, turns: [Size]) -> Bool {
  every day, count in turns {
    if count > 0 {
      loss(plot, season, without_turn(turns, day)) > loss(plot, season, turns)
    }
  }
}

// Whether the calendar could take one more turn on this day, if the ration allowed it.
spec fn is_open(season: Season, calendar: [Turns], day: Size) -> Bool {
  is_water_day_ahead(season, day)
    and if season.water.turns_per_day is some(limit) { planned_on(calendar, day) < limit }
}

spec fn no_turn_saves_more(most: Int, plots: [Plot], season: Season, calendar: [Turns]) -> Bool {
  every at, plot in plots {
    every day in 0..season.days.size {
      if is_open(season, calendar, day) { gain(plot, season, calendar[at], day) <= most }
    }
  }
}

// Whether the plot is short and has no planned turn, though one on this day would save it oil.
spec fn is_waiting(plot: Plot, season: Season, turns: [Size], day: Size) -> Bool {
  turns == no_turns(season) and is_below_minimum(plot, turns) and gain(plot, season, turns, day) > 0
}

// Whether no planned turn takes a plot beyond its minimum.
spec fn has_no_extra_turns(plots: [Plot], calendar: [Turns]) -> Bool {
  every at, plot in plots {
    calendar[at].sum() == 0
      or plot.past.sum(day => day.turns) + calendar[at].sum() <= plot.min_turns
  }
}

spec fn passes_nobody_over(plots: [Plot], season: Season, calendar: [Turns]) -> Bool {
  every at, plot in plots {
    every day in 0..season.days.size {
      if is_waiting(plot, season, calendar[at], day) { has_no_extra_turns(plots, calendar) }
    }
  }
}

// A plot that is still waiting after a step was waiting before it. So the step was a single turn
// for a short plot, which can't take that plot beyond its minimum.
proof fn step_passes_nobody_over(before: Planner, after: Planner, served: Size) {
  require after.plots == before.plots and after.season == before.season
  require served < before.plots.size
  require every at, turns in after.calendar {
    if at != served { turns == before.calendar[at] }
  }

  require after.calendar[served] != no_turns(before.season)
  require before.no_short_plot_saves_more(0)
    or (before.is_short(served)
      and after.calendar[served].sum() <= before.calendar[served].sum() + 1)
  claim if before.season.water.turns_per_day is none
      and passes_nobody_over(before.plots, before.season, before.calendar) {
    passes_nobody_over(after.plots, after.season, after.calendar)
  }
}

spec fn Planner.is_short(self, plot: Int) -> Bool {
  is_below_minimum(@plots[plot], @calendar[plot])
}

spec fn Planner.no_short_plot_saves_more(self, most: Int) -> Bool {
  every at, plot in @plots {
    every day in 0..@season.days.size {
      if @is_short(at) and is_open(@season, @calendar, day) {
        gain(plot, @season, @calendar[at], day) <= most
      }
    }
  }
}

spec fn Planner.no_turn_helps(self, plot: Size) -> Bool {
  every day in 0..@season.days.size {
    if is_open(@season, @calendar, day) { gain(@plots[plot], @season, @calendar[plot], day) <= 0 }
  }
}

// Whether the turn saves oil, and is the best for any short plot. If its own plot isn't short, it
// has to be the best of all, and no turn may help a short one.
spec fn Planner.is_best(self, turn: Turn) -> Bool {
  if turn.plot >= @plots.size or turn.day >= @season.days.size { return false }
  saved = gain(@plots[turn.plot], @season, @calendar[turn.plot], turn.day)
  is_open(@season, @calendar, turn.day)
    and saved > 0
    and if @is_short(turn.plot) {
      @no_short_plot_saves_more(saved)
    } else {
      @no_short_plot_saves_more(0) and no_turn_saves_more(saved, @plots, @season, @calendar)
    }
}

// Whether each open turn on an earlier plot, or earlier on this plot, would save less. A short plot
// only has to beat the other short ones.
spec fn Planner.wins_ties(self, turn: Turn) -> Bool {
  saved = gain(@plots[turn.plot], @season, @calendar[turn.plot], turn.day)
  every at in 0..=turn.plot {
    every day in 0..@season.days.size {
      if is_open(@season, @calendar, day)
          and (at < turn.plot or day < turn.day)
          and (@is_short(at) or not @is_short(turn.plot)) {
        gain(@plots[at], @season, @calendar[at], day) < saved
      }
    }
  }
}

spec fn Planner.has_room_for(self, day: Int, count: Int) -> Bool {
  (count == 0 or is_water_day_ahead(@season, day))
    and if @season.water.turns_per_day is some(limit) { @spent_on[day] + count <= limit }
}

// Whether these further turns keep within the ration, the water days and each day's limit.
spec fn Planner.can_take(self, plot: Size, added: [Size]) -> Bool {
  plot < @plots.size
    and added.size == @season.days.size
    and @spent + added.sum() <= @season.water.ration
    and every day, count in added { @has_room_for(day, count) }
}

// Whether the batch is allowed and saves a litre, on a plot that no single turn would help.
spec fn Planner.is_fit_batch(self, choice: Choice) -> Bool {
  @can_take(choice.plot, choice.turns)
    and @no_turn_helps(choice.plot)
    and loss_with(@plots[choice.plot], @season, @calendar[choice.plot], choice.turns) + 1000
      <= @loss_of(choice.plot)
}

spec fn Planner.differs_only_in_offers(self, before: Planner) -> Bool {
  @plots == before.plots
    and @season == before.season
    and @calendar == before.calendar
    and @spent == before.spent
    and @spent_on == before.spent_on
    and @savings == before.savings
}

spec fn Planner.loss_of(self, plot: Size) -> Int { loss(@plots[plot], @season, @calendar[plot]) }

// The rest describe the search of `savings`, in `best_turn`.
spec fn Planner.is_among(self, plot: Int, rivals: Rivals) -> Bool {
  rivals is :all_plots or @is_short(plot)
}

spec fn Planner.is_candidate(self, choice: Turn?, rivals: Rivals) -> Bool {
  turn = choice else return true
  turn.plot < @plots.size
    and @is_among(turn.plot, rivals)
    and turn.day < @season.days.size
    and @has_room(turn.day)
    and @saving_of(turn) > 0
}

spec fn Planner.saving_of(self, choice: Turn?) -> Int {
  if choice is some(turn) { @savings[turn.plot][turn.day] } else { 0 }
}

spec fn Planner.beats_earlier(self, choice: Turn?, rivals: Rivals) -> Bool {
  turn = choice else return true
  @saves_at_most(@saving_of(turn) - 1, rivals, turn.plot) and every day in 0..turn.day {
    if @has_room(day) { @savings[turn.plot][day] < @saving_of(turn) }
  }
}

// Whether no turn that has room, on a rival among the first `plot_count` plots, saves more than
// `most`.
spec fn Planner.saves_at_most(self, most: Int, rivals: Rivals, plot_count: Int) -> Bool {
  every plot in 0..plot_count {
    every day, saving in @savings[plot] {
      if @is_among(plot, rivals) and @has_room(day) { saving <= most }
    }
  }
}
