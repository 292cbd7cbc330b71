// Finds a plot's smallest batch from one start. The plain way is to try each size in order, and all
// else here is a shortcut past sizes that can't save a litre.
import ./batch { Batch, End, end_of, litre, loss_with, most_in_a_day }
import ./batch_bounds { nearly_a_litre, too_few }
import ./grove { Count, Plot }
import ./harvest { loss }
import ./season { Season }

// What is known of one plot's batches from one start.
pub type Finding =
  | smallest(Batch)  // the smallest that saves a litre
  | all_fall_short
  | hopeless  // none saves a litre, and none will while no day of `largest` gains a turn

// Looks for the smallest batch that saves a litre, on top of the plot's `turns`. The planner only
// asks once no single turn saves that plot anything, so the batch has at least two.
//
// Rounding can make a batch save a little less than a smaller one, so halving the sizes could miss
// the smallest. This leaps only over those that fall far short, and tries the rest in order.
//
// Every batch that ends by `mark` falls far short, so the search begins there, and moves it on. A
// mark stays true while no day of `largest` gains a turn, since less water saves no more.
pub fn weigh(
  plot: Plot,
  season: Season,
  turns: [Size],
  largest: [Count],
  edit mark: End,
) -> Finding {
  claim if result is :smallest(found) { found.is_true_of(plot, season, turns, largest) }

  skipped = max(too_few(plot, season, turns), mark.size_in(largest))
  if largest.sum() <= skipped { return :hopeless }

  trial = Trial.new(plot, season, turns, largest)
  nearly_enough = nearly_a_litre(plot, season)
  if trial.is_hopeless(nearly_enough) { return :hopeless }

  var placed = 0
  for day, room in largest {
    poured = min(room, trial.most_in_a_day)
    from = max(skipped - placed, 0)
    passed = leap(from, poured, count => trial.saving_until(End { day, count }) < nearly_enough)
    if passed > from { mark = End { day, count: passed } }

    for count in passed + 1..=poured {
      end = End { day, count }
      saving = trial.saving_until(end)
      if saving >= litre {
        return :smallest(Batch { end, size: placed + count, saving })
      }

      if saving < nearly_enough { mark = end }
    }

    placed += room
  }

  :all_fall_short
}

// This is only for speed. A leap that goes too far wastes a trial, so it doesn't pay over the last
// few sizes.
const shortest_leap = 4

// Returns `from`, or a later count up to `to` that is far short, and within a few of the last such.
fn leap(from: Size, to: Size, is_far_short: fn(Size) -> Bool) -> Size {
  var count = from, stride = shortest_leap
  while count + stride <= to and is_far_short(count + stride) {
    decreases to - count

    count += stride
    stride *= 2
  }

  while stride > shortest_leap {
    stride /= 2
    if count + stride <= to and is_far_short(count + stride) { count += stride }
  }

  count
}

// Tries batches from one start on a plot, on top of the turns that it has.
type Trial {
  plot: read Plot,
  season: read Season,
  turns: [Size],
  largest: [Count],
  loss_before: Int,
  most_in_a_day: Size,
}

fn Trial.new(plot: Plot, season: Season, turns: [Size], largest: [Count]) -> Trial {
  Trial {
    plot,
    season,
    turns,
    largest,
    loss_before: loss(plot, season, turns),
    most_in_a_day: most_in_a_day(plot, season),
  }
}

fn Trial.saving_with(self, added: [Size]) -> Int {
  @loss_before - loss_with(@plot, @season, @turns, added)
}

fn Trial.saving_until(self, end: End) -> Int {
  @saving_with(end.turns_in(@largest, @most_in_a_day))
}

// If the largest batch is short only by what rounding could explain, a smaller one might not be.
// There is hope then, unless even filling the soil on each of its days would fall short.
fn Trial.is_hopeless(self, nearly_enough: Int) -> Bool {
  at_most = @saving_until(end_of(@largest))
  if at_most < nearly_enough { return true }
  if at_most >= litre { return false }
  filling: List<Size> = @largest.map(count => if count > 0 { @most_in_a_day } else { 0 })
  @saving_with(filling) < litre
}
