// Spends the rest of the ration one turn at a time, each where it saves the most oil, starting with
// the plots that are short of their minimum. A plot that no single turn would help competes with a
// batch of them. The turns already taken are in each plot's past, where the planner can't change
// them.
part schedule_terms

import ./batch { loss_with, with_added }
import ./grove { Count, Plot, is_below_minimum, turns_taken }
import ./harvest { loss }
import ./offers { Choice, Contender, Offers }
import ./season { Season }

// One plot's number of planned turns on each day of the season.
pub type Turns = List<Size>

// Both are positions, in the grove's plots and in the season's days.
data Turn { plot: Size, day: Size }

type Step = turn(Turn) | batch(Choice)

// The plots that compete for a turn or a batch.
type Rivals = short_plots | all_plots

pub fn no_turns(season: Season) -> Turns {
  claim result.size == season.days.size and every count in result { count == 0 }

  List.filled(season.days.size, 0)
}

fn with_turn(turns: [Size], day: Size) -> Turns {
  claim result.size == turns.size and result.sum() == turns.sum() + 1
  claim every at, count in turns {
    result[at] == if at == day { count + 1 } else { count }
  }

  var more = copy turns
  more[day] += 1
  more
}

fn without_turn(turns: [Size], day: Size) -> Turns {
  claim result.size == turns.size
  claim every at, count in turns {
    result[at] == if at == day { count - 1 } else { count }
  }

  var fewer = copy turns
  fewer[day] -= 1
  fewer
}

// Returns the oil that the plot would lose by missing one of its turns on this day.
pub fn cost_of_missing(plot: Plot, season: Season, turns: [Size], day: Size) -> Int {
  claim loss(plot, season, turns) + result == loss(plot, season, without_turn(turns, day))

  loss(plot, season, without_turn(turns, day)) - loss(plot, season, turns)
}

// Returns the first day with a turn that the plot could miss at no cost.
fn needless_day(plot: Plot, season: Season, turns: [Size]) -> Size? {
  claim if result is some(day) {
    day < turns.size
      and turns[day] > 0
      and loss(plot, season, without_turn(turns, day)) <= loss(plot, season, turns)
  } else {
    wastes_nothing(plot, season, turns)
  }

  for day, count in turns {
    if count > 0 and cost_of_missing(plot, season, turns, day) <= 0 { return day }
  }

  none
}

fn can_plan_on(season: Season, day: Size) -> Bool { season.can_plan_on(season.days[day].date) }

// Returns, for each day, the oil that one more turn would save. It is 0 if no turn can go there.
fn savings_of(plot: Plot, season: Season, turns: [Size]) -> List<Int> {
  claim result.size == season.days.size
  claim every day, saving in result { saving == gain(plot, season, turns, day) }

  current = loss(plot, season, turns)
  List.filled_by(season.days.size, day => {
    if can_plan_on(season, day) { current - loss(plot, season, with_turn(turns, day)) } else { 0 }
  })
}

type Planner {
  plots: List<Plot>,
  season: Season,
  calendar: List<Turns>,
  spent: Int,  // taken and planned
  spent_on: List<Int>,

  // These are remembered for speed. Plots don't share soil, so a turn changes only its own plot's.
  savings: List<List<Int>>,
  offers: Offers,
}
  claim @calendar.size == @plots.size and @savings.size == @plots.size
  claim @spent_on.size == @season.days.size
  claim every turns in @calendar { turns.size == @season.days.size }
  claim every by_day in @savings { by_day.size == @season.days.size }
  claim @spent == turns_taken(@plots) + @calendar.sum(turns => turns.sum())
  claim @spent <= @season.water.ration
  claim every day, count in @spent_on { count == planned_on(@calendar, day) }
  claim if @season.water.turns_per_day is some(limit) {
    every count in @spent_on { count <= limit }
  }
  claim every turns in @calendar {
    every day, count in turns {
      if count > 0 { can_plan_on(@season, day) }
    }
  }
  claim every at, plot in @plots { wastes_nothing(plot, @season, @calendar[at]) }
  claim every at, by_day in @savings {
    every day, saving in by_day { saving == gain(@plots[at], @season, @calendar[at], day) }
  }
  claim @offers.is_true_of(@plots, @season, @calendar)

fn Planner.new(plots: [Plot], season: Season) -> Planner {
  require turns_taken(plots) <= season.water.ration
  claim result.plots == plots and result.season == season
  claim every turns in result.calendar { turns == no_turns(season) }

  calendar = List.filled(plots.size, no_turns(season))
  Planner {
    plots: copy plots,
    season,
    calendar,
    spent: turns_taken(plots),
    spent_on: List.filled(season.days.size, 0),
    savings: plots.map(plot => savings_of(plot, season, no_turns(season))),
    offers: Offers.new(plots, season, calendar),
  }
}

// This is rule 4 in NOTES.md. A short plot that nothing would help holds nobody up.
fn Planner.next_step(edit self) -> Step? {
  claim @differs_only_in_offers(old self)
  claim match result {
    some(:turn(turn)) => @is_best(turn) and @wins_ties(turn)
    some(:batch(choice)) => @is_fit_batch(choice) and @no_short_plot_saves_more(0)
    none => no_turn_saves_more(0, @plots, @season, @calendar)
  }

  // 1. The best single turn among the short plots.
  if @best_turn(:short_plots) is some(turn) { return :turn(turn) }

  // 2. The best batch among them.
  if @best_batch(:short_plots) is some(choice) { return :batch(choice) }

  // 3. Among all the plots, the single turn or batch that saves the most per turn.
  turn = @best_turn(:all_plots) else return :batch(try @best_batch(:all_plots))
  saving = @savings[turn.plot][turn.day]
  if @best_batch(:all_plots, to_match: saving) is some(choice)
      and choice.beats_turn(turn.plot, saving) {
    :batch(choice)
  } else {
    :turn(turn)
  }
}

// Returns none if no turn saves the rivals anything. A tie goes to the earlier plot, and then the
// earlier day.
fn Planner.best_turn(self, rivals: Rivals) -> Turn? {
  claim @is_candidate(result, rivals) and @saves_at_most(@saving_of(result), rivals, @plots.size)
  claim @beats_earlier(result, rivals)

  var best: Turn? = none, most = 0
  for plot, by_day in @savings {
    invariant @is_candidate(best, rivals) and most == @saving_of(best)

    // No rival so far beats `best`.
    invariant @saves_at_most(most, rivals, plot)

    if not @is_rival(plot, rivals) { continue }
    for day, saving in by_day {
      invariant @is_candidate(best, rivals) and most == @saving_of(best)
      invariant @saves_at_most(most, rivals, plot)
      invariant every earlier in 0..day {
        if @has_room(earlier) { by_day[earlier] <= most }
      }

      if saving > most and @has_room(day) { (best, most) = (Turn { plot, day }, saving) }
    }
  }

  best
}

// Returns the batch that saves the most per turn, among the rivals that no single turn would help.
// Weighing takes most of the time, so it may miss one that saves less than `to_match` per turn.
fn Planner.best_batch(edit self, rivals: Rivals, to_match: Int? = none) -> Choice? {
  claim @differs_only_in_offers(old self)
  claim if result is some(choice) { @is_fit_batch(choice) }

  var contenders = List<Contender>()
  for plot in 0..@plots.size {
    if not @is_rival(plot, rivals) or not @is_stalled(plot) { continue }
    if @offers.contender(plot, to_match) is some(contender) { contenders.push(contender) }
  }

  if contenders.is_empty() { return none }
  (room, left) = (@room(), @left())
  @offers.best(contenders, @plots, @season, @calendar, room, left)
}

fn Planner.has_room(self, day: Size) -> Bool {
  limit = @season.water.turns_per_day else return true
  @spent_on[day] < limit
}

fn Planner.is_rival(self, plot: Size, rivals: Rivals) -> Bool {
  rivals is :all_plots or @plots[plot].is_short(@calendar[plot])
}

fn Planner.left(self) -> Count { @season.water.ration - @spent }

// Returns the number of turns that each day can still take.
fn Planner.room(self) -> List<Count> {
  claim result.size == @season.days.size
  claim every day, count in result { @has_room_for(day, count) }

  List.filled_by(@season.days.size, day => {
    if not can_plan_on(@season, day) { return 0 }
    if @season.water.turns_per_day is some(limit) { limit - @spent_on[day] } else { @left() }
  })
}

// Whether no single turn would save the plot anything, so that it is weighed for batches.
fn Planner.is_stalled(self, plot: Size) -> Bool {
  claim result == @no_turn_helps(plot)

  every day, saving in @savings[plot] { saving <= 0 or not @has_room(day) }
}

fn Planner.spend(edit self, turn: Turn) {
  proved require @spent < @season.water.ration and @is_best(turn)
  proved require @wins_ties(turn)
  claim terminates
  claim @plots == old @plots and @season == old @season

  // The plot gets this turn and no other, and its loss falls by at least what the turn saves.
  claim every at, turns in @calendar {
    if at != turn.plot { turns == (old @calendar)[at] }
  }

  claim every day, count in @calendar[turn.plot] {
    count <= (old @calendar)[turn.plot][day] + if day == turn.day { 1 } else { 0 }
  }

  claim @calendar[turn.plot].sum() <= (old @calendar)[turn.plot].sum() + 1
  claim @loss_of(turn.plot) <= (old self).loss_of(turn.plot) - (old self).saving_of(turn)

  added = with_turn(no_turns(@season), turn.day)
  prove added.sum() == 1
  @give(turn.plot, added)
}

fn Planner.spend_batch(edit self, plot: Size, added: [Size]) {
  // No single turn would help this plot or a short one, and the batch saves a litre.
  proved require @can_take(plot, added) and @no_turn_helps(plot) and @no_short_plot_saves_more(0)
  proved require loss_with(@plots[plot], @season, @calendar[plot], added) + 1000 <= @loss_of(plot)
  claim @plots == old @plots and @season == old @season
  claim every at, turns in @calendar {
    if at != plot { turns == (old @calendar)[at] }
  }

  claim @loss_of(plot) + 1000 <= (old self).loss_of(plot)

  @give(plot, added)
}

// Adds to a plot's turns on each day.
fn Planner.give(edit self, plot: Size, added: [Size]) {
  proved require @can_take(plot, added)
  claim @plots == old @plots and @season == old @season
  claim every at, turns in @calendar {
    if at != plot { turns == (old @calendar)[at] }
  }

  claim every day, count in @calendar[plot] { count <= (old @calendar)[plot][day] + added[day] }
  claim @calendar[plot].sum() <= (old @calendar)[plot].sum() + added.sum()
  claim @loss_of(plot) <= loss_with(@plots[plot], @season, (old @calendar)[plot], added)

  @calendar[plot] = with_added(@calendar[plot], added)
  for day, count in added { @spent_on[day] += count }
  @spent += added.sum()
  spec loss_with_all = @loss_of(plot)

  // Later turns can do all of an earlier one's work, and then it goes back to the ration. Planning
  // still ends, since spending turns lowers the loss and taking one back never raises it.
  while needless_day(@plots[plot], @season, @calendar[plot]) is some(day) {
    decreases @calendar[plot].sum()
    invariant @loss_of(plot) <= loss_with_all

    spec fewer = without_turn(@calendar[plot], day)
    prove loss(@plots[plot], @season, fewer) <= @loss_of(plot)
    @calendar[plot][day] -= 1
    @spent_on[day] -= 1
    @spent -= 1
    prove @calendar[plot] == fewer
  }

  @savings[plot] = savings_of(@plots[plot], @season, @calendar[plot])
  @offers.reset(plot, @plots[plot], @season, @calendar[plot])
}

// Returns each plot's planned turns.
pub fn plan(plots: [Plot], season: Season) -> List<Turns> {
  claim terminates
  claim result.size == plots.size and every turns in result { turns.size == season.days.size }
  claim turns_taken(plots) + result.sum(turns => turns.sum()) <= season.water.ration
  claim if season.water.turns_per_day is some(limit) {
    every day in 0..season.days.size { planned_on(result, day) <= limit }
  }

  claim every turns in result {
    every day, count in turns {
      if count > 0 { season.water.days.has(season.days[day].date) }
    }
  }

  claim if season.plan_from is some(from) {
    every turns in result {
      every day, count in turns {
        if count > 0 { season.days[day].date >= from }
      }
    }
  }

  claim every at, plot in plots { wastes_nothing(plot, season, result[at]) }
  claim if turns_taken(plots) + result.sum(turns => turns.sum()) < season.water.ration {
    no_turn_saves_more(0, plots, season, result)
  }

  // No plot is left worse off than if nobody watered it again.
  claim every at, plot in plots {
    loss(plot, season, result[at]) <= loss(plot, season, no_turns(season))
  }

  // A short plot isn't left dry while others get more than their minimum. A daily limit is left
  // out, as a day may have been full when they got it.
  claim if season.water.turns_per_day is none { passes_nobody_over(plots, season, result) }

  var planner = Planner.new(plots, season)

  // Each plot's loss stays under its ceiling, and every turn or batch lowers one ceiling.
  spec var ceilings = plots.map(plot => plot.oil_litres.units)
  while planner.spent < season.water.ration {
    invariant ceilings.size == plots.size
    invariant every at, ceiling in ceilings { 0 <= ceiling and planner.loss_of(at) <= ceiling }

    // No step raises a plot's loss.
    invariant every at, plot in plots {
      planner.loss_of(at) <= loss(plot, season, no_turns(season))
    }

    invariant if season.water.turns_per_day is none {
      passes_nobody_over(plots, season, planner.calendar)
    }

    decreases ceilings.sum()

    spec before = planner
    match planner.next_step() {
      some(:turn(turn)) => {
        planner.spend(turn)
        proof step_passes_nobody_over(before, planner, turn.plot)
        spec ceilings[turn.plot] -= 1
      }
      some(:batch(choice)) => {
        planner.spend_batch(choice.plot, choice.turns)
        proof step_passes_nobody_over(before, planner, choice.plot)
        prove planner.loss_of(choice.plot) >= 0
        spec ceilings[choice.plot] -= 1
      }
      none => break  // This is the only way to stop with turns left over.
    }
  }

  planner.calendar
}
