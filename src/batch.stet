// Finds the fewest turns that save one plot a litre together, where one alone saves nothing.
//
// `largest` is always the largest batch that may start on some day, as its number of turns on each
// day of the season. Any other batch with that start is the first part of it.
part batch_terms

import ./grove { Count, Plot, Stage }
import ./harvest { full_stress, loss, stress_in }
import ./ledger { turn_depth }
import ./season { Season }
import ./soil { Soil }
import ./units { Millilitres, Water }

const litre: Millilitres = 1000

// More water never leaves the trees thirstier, except by the model's rounding. That seldom comes to
// more than half of this in a stage.
const rounding: Water = 10

// Where a batch ends. It has all of `largest` before this day, and `count` turns on it.
pub data End { day: Size, count: Count }

// The end of a batch that has no turns yet.
pub const beginning = End { day: 0, count: 0 }

pub fn end_of(largest: [Count]) -> End {
  End { day: largest.size - 1, count: largest[largest.size - 1] }
}

// Returns the number of turns in the batch that ends here.
pub fn End.size_in(self, largest: [Count]) -> Count {
  largest[..@day].sum() + min(@count, largest[@day])
}

pub data Batch { end: End, size: Count, saving: Millilitres }

// What is known of one plot's batches from one start.
pub type Finding =
  | smallest(Batch)  // the smallest that saves a litre
  | all_fall_short
  | hopeless  // none saves a litre, and none will while no day of `largest` gains a turn

// What holds for all of a plot's smallest batches, whatever the room.
pub data Limits { most_saved: Millilitres, fewest_turns: Count }

// Returns the size of the largest batch that could save `least` per turn, or 0 if none could.
pub fn Limits.max_size(self, least: Int) -> Count {
  if @most_saved == 0 { return 0 }
  size = if least > 0 { @most_saved / least } else { Int.max_value() }
  if size < @fewest_turns { 0 } else { size }
}

pub fn Batch.saves_more_per_turn(self, other: Batch) -> Bool {
  i128(@saving) * other.size > i128(other.saving) * @size
}

// `room` has the number of turns that each day can still take, and `left` is the rest of the
// ration.
pub fn largest_from(start: Size, room: [Count], left: Count) -> List<Count> {
  claim fits(result, room, left)

  var largest: List<Count> = List.filled(room.size, 0), unplaced = left
  for day in start..room.size {
    largest[day] = min(room[day], unplaced)
    unplaced -= largest[day]
  }

  largest
}

// Returns the most turns that can matter on one day. They would fill even an empty soil, so any
// more just drain. This keeps a huge ration from making the search long, or the water overflow.
fn most_in_a_day(plot: Plot, season: Season) -> Size {
  depth = turn_depth(plot, season.water)
  if depth == 0 { return 0 }
  Soil.new(plot.layers, plot.root_depth_cm).capacity().ceil_div(depth)
}

// Returns how many more turns the plot could get, on any days, and still have its topsoil no wetter
// than the wilting point when the last stage ends. So few can't save anything.
fn too_few(plot: Plot, season: Season, turns: [Size]) -> Size {
  depth = turn_depth(plot, season.water)
  if depth == 0 { return 0 }
  rain = season.days.sum(day => {
    if season.is_past(day.date) or day.date > season.crop.oil_formation.to { 0 } else { day.rain }
  })

  // The record may have wetted or dried the topsoil, and every planned turn comes after it.
  shortfall = ledger.soil_after_record(plot, season).top_shortfall() - rain
  max(shortfall / depth - turns.sum(), 0)
}

// Returns the turns on each day of the batch that ends here. It leaves out those beyond `most` in a
// day, which could only drain, and so would go straight back to the ration.
fn End.turns_in(self, largest: [Count], most: Size) -> List<Size> {
  claim result.size == largest.size
  claim every day, count in result {
    count == min(if day < @day { largest[day] } else if day == @day { @count } else { 0 }, most)
  }

  List.filled_by(largest.size, day => {
    count = if day < @day { largest[day] } else if day == @day { @count } else { 0 }
    min(count, most)
  })
}

pub fn Batch.turns(self, plot: Plot, season: Season, largest: [Count]) -> List<Size> {
  @end.turns_in(largest, most_in_a_day(plot, season))
}

pub fn with_added(turns: [Size], added: [Size]) -> List<Size> {
  require added.size == turns.size
  claim result.size == turns.size and result.sum() == turns.sum() + added.sum()
  claim every day, count in result { count == turns[day] + added[day] }

  List.filled_by(turns.size, day => turns[day] + added[day])
}

pub fn loss_with(plot: Plot, season: Season, turns: [Size], added: [Size]) -> Int {
  loss(plot, season, with_added(turns, added))
}

// Returns the oil that the plot would lose to this stage alone, if it got no water in it.
fn at_stake(stage: Stage, plot: Plot, season: Season) -> Int {
  plot.oil_litres.units * season.crop.period(stage).sensitivity.units / 1000
}

// Returns the most oil that the trees could save by drinking this much more in the stage.
fn worth_in(stage: Stage, plot: Plot, season: Season, water: Water) -> Int {
  demand = season.days.sum(day => {
    if day.stage == stage { day.et0 * plot.crop_coefficient.units / 1000 } else { 0 }
  })

  if demand == 0 { return 0 }
  Int((i128(at_stake(stage, plot, season)) * min(water, demand) + demand - 1) / demand)
}

// Returns the oil that `rounding` is worth in all the stages together.
fn rounding_in_oil(plot: Plot, season: Season) -> Int {
  Stage.all.sum(stage => worth_in(stage, plot, season, rounding))
}

// Returns the most that any one turn of a batch could save, if those before it leave the plot no
// more than `oil_left`. At best the trees drink all of it, in the stage where it counts most.
fn most_from_one_turn(plot: Plot, season: Season, turns: [Size], oil_left: Int) -> Int {
  entries = ledger.daily(plot, season, turns)
  oil = plot.oil_litres.units
  var of_whole_crop = 0, of_oil_left = 0
  for stage in Stage.all {
    worth = worth_in(stage, plot, season, turn_depth(plot, season.water))
    of_whole_crop = max(of_whole_crop, worth)

    // The stages' parts are multiplied, so raising one raises what is left in proportion. Taking
    // `worth` from the divisor allows for a turn that raises several.
    kept = oil - at_stake(stage, plot, season) * stress_in(stage, season, entries) / full_stress
    scaled = if kept > 2 * worth { Int(i128(oil_left) * worth / (kept - worth)) + 1 } else { oil }
    of_oil_left = max(of_oil_left, scaled)
  }

  min(of_whole_crop, of_oil_left)
}

pub fn limits_of(plot: Plot, season: Season, turns: [Size]) -> Limits {
  // The oil is rounded too, by a few millilitres in each stage.
  slack = rounding_in_oil(plot, season) + 10
  current = loss(plot, season, turns)
  one_turn =
    most_from_one_turn(plot, season, turns, plot.oil_litres.units - current + litre + slack)
  if current < litre or one_turn == 0 { return Limits { most_saved: 0, fewest_turns: 0 } }

  // A smallest batch saves a litre, and without its last turn it saves less.
  fewest = too_few(plot, season, turns) + max((litre - slack) / one_turn, 1)
  Limits { most_saved: litre + one_turn + slack, fewest_turns: max(fewest, 2) }
}

// Returns `from`, or a later count up to `to` that is far short, and within a few of the last such.
fn leap(from: Size, to: Size, is_far_short: fn(Size) -> Bool) -> Size {
  var count = from, stride = 4
  while count + stride <= to and is_far_short(count + stride) {
    decreases to - count

    count += stride
    stride *= 2
  }

  while stride > 4 {
    stride /= 2
    if count + stride <= to and is_far_short(count + stride) { count += stride }
  }

  count
}

// Tries batches from one start on a plot, on top of the turns that it has.
type Trial {
  plot: read Plot,
  season: read Season,
  turns: [Size],
  largest: [Count],
  loss_before: Int,
  most_in_a_day: Size,
}

fn Trial.new(plot: Plot, season: Season, turns: [Size], largest: [Count]) -> Trial {
  Trial {
    plot,
    season,
    turns,
    largest,
    loss_before: loss(plot, season, turns),
    most_in_a_day: most_in_a_day(plot, season),
  }
}

fn Trial.saving_with(self, added: [Size]) -> Int {
  @loss_before - loss_with(@plot, @season, @turns, added)
}

fn Trial.saving_until(self, end: End) -> Int {
  @saving_with(end.turns_in(@largest, @most_in_a_day))
}

// If the largest batch is short only by what rounding could explain, a smaller one might not be.
// There is hope then, unless even filling the soil on each of its days would fall short.
fn Trial.is_hopeless(self, far_short: Int) -> Bool {
  at_most = @saving_until(end_of(@largest))
  if at_most < far_short { return true }
  if at_most >= litre { return false }
  filling: List<Size> = @largest.map(count => if count > 0 { @most_in_a_day } else { 0 })
  @saving_with(filling) < litre
}

// Looks for the smallest batch that saves a litre, on top of the plot's `turns`. The planner only
// asks once no single turn saves that plot anything, so the batch has at least two.
//
// Rounding can make a batch save a little less than a smaller one, so halving the sizes could miss
// the smallest. This leaps only over those that fall far short, and tries the rest in order.
//
// Every batch that ends by `mark` falls far short, so the search begins there, and moves it on. A
// mark stays true while no day of `largest` gains a turn, since less water saves no more.
pub fn weigh(
  plot: Plot,
  season: Season,
  turns: [Size],
  largest: [Count],
  edit mark: End,
) -> Finding {
  claim if result is :smallest(found) { found.is_true_of(plot, season, turns, largest) }

  skipped = max(too_few(plot, season, turns), mark.size_in(largest))
  if largest.sum() <= skipped { return :hopeless }

  trial = Trial.new(plot, season, turns, largest)
  far_short = litre - rounding_in_oil(plot, season)
  if trial.is_hopeless(far_short) { return :hopeless }

  var placed = 0
  for day, room in largest {
    poured = min(room, trial.most_in_a_day)
    from = max(skipped - placed, 0)
    passed = leap(from, poured, count => trial.saving_until(End { day, count }) < far_short)
    if passed > from { mark = End { day, count: passed } }

    for count in passed + 1..=poured {
      end = End { day, count }
      saving = trial.saving_until(end)
      if saving >= litre {
        return :smallest(Batch { end, size: placed + count, saving })
      }

      if saving < far_short { mark = end }
    }

    placed += room
  }

  :all_fall_short
}
