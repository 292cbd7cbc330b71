// A slow, plain planner to compare the real one with. It must share no code with that one.
import ./grove { Plot }
import ./harvest { loss }
import ./season { Season }

fn grove_loss(plots: [Plot], season: Season, calendar: [List<Size>]) -> Int {
  var total = 0
  for at, plot in plots { total += loss(plot, season, calendar[at]) }
  total
}

fn without_a_needless_turn(
  plots: [Plot],
  season: Season,
  calendar: [List<Size>],
) -> List<List<Size>>? {
  for plot, turns in calendar {
    for day, count in turns {
      if count == 0 { continue }
      var fewer = copy calendar
      fewer[plot][day] -= 1
      if grove_loss(plots, season, fewer) <= grove_loss(plots, season, calendar) { return fewer }
    }
  }

  none
}

fn has_room(season: Season, calendar: [List<Size>], day: Size) -> Bool {
  season.water.days.has(season.days[day].date)
    and season.days[day].date >= (season.plan_from else season.days[0].date)
    and season.water.turns_per_day != calendar.sum(turns => turns[day])
}

fn has_ration_left(plots: [Plot], season: Season, calendar: [List<Size>]) -> Bool {
  taken = plots.sum(plot => plot.past.sum(day => day.turns))
  taken + calendar.sum(turns => turns.sum()) < season.water.ration
}

// Returns the calendar with each batch that the plot could start on this day, from the smallest up.
pub fn with_each_batch(
  plots: [Plot],
  season: Season,
  calendar: [List<Size>],
  plot: Size,
  start: Size,
) -> List<List<List<Size>>> {
  if not has_room(season, calendar, start) { return [] }
  var grown = copy calendar, choices = List<List<List<Size>>>()
  for day in start..season.days.size {
    while has_room(season, grown, day) and has_ration_left(plots, season, grown) {
      grown[plot][day] += 1
      choices.push(grown)
    }
  }

  // One turn isn't a batch.
  if not choices.is_empty() { choices.remove(0) }
  choices
}

// Some more turns for one plot: the calendar with them, how many they are and what they save.
data Step { calendar: List<List<Size>>, size: Int, saving: Int }

// Returns each allowed turn that saves the plot oil, by day.
fn single_turns(plots: [Plot], season: Season, calendar: [List<Size>], plot: Size) -> List<Step> {
  before = grove_loss(plots, season, calendar)
  var steps = List<Step>()
  for day in 0..season.days.size {
    if not has_room(season, calendar, day) { continue }
    var choice = copy calendar
    choice[plot][day] += 1
    saving = before - grove_loss(plots, season, choice)
    if saving > 0 { steps.push(Step { calendar: choice, size: 1, saving }) }
  }

  steps
}

// Returns the plot's smallest batch from each day that saves a litre, unless one turn would help
// it.
fn batches(plots: [Plot], season: Season, calendar: [List<Size>], plot: Size) -> List<Step> {
  if not single_turns(plots, season, calendar, plot).is_empty() { return [] }
  before = grove_loss(plots, season, calendar)
  var steps = List<Step>()
  for start in 0..season.days.size {
    choices = with_each_batch(plots, season, calendar, plot, start)
    choice =
      choices.first_where(one => before - grove_loss(plots, season, one) >= 1000) else continue
    size = choice[plot].sum() - calendar[plot].sum()
    steps.push(Step { calendar: choice, size, saving: before - grove_loss(plots, season, choice) })
  }

  steps
}

// Returns the first of the steps that save the most per turn.
fn best_of(steps: [Step]) -> Step? {
  steps.first_where(
    step => steps.all(other => step.saving * other.size >= other.saving * step.size)
  )
}

// Tries every turn on the short plots each time, then every batch on them, and then both on the
// whole grove. It remembers nothing.
pub fn slow_plan(plots: [Plot], season: Season) -> List<List<Size>> {
  var calendar = plots.map(_ => season.days.map(_ => Size(0)))
  while has_ration_left(plots, season, calendar) {
    everyone = List.filled_by(plots.size, at => Size(at))
    short = everyone.filter(at => {
      plots[at].past.sum(day => day.turns) + calendar[at].sum() < plots[at].min_turns
    })

    step = best_of(short.flat_map(at => single_turns(plots, season, calendar, at)))
      else best_of(short.flat_map(at => batches(plots, season, calendar, at)))
      else best_of(everyone.flat_map(at => {
        single_turns(plots, season, calendar, at) + batches(plots, season, calendar, at)
      }))
      else break
    calendar = step.calendar
    while without_a_needless_turn(plots, season, calendar) is some(fewer) { calendar = fewer }
  }

  calendar
}
