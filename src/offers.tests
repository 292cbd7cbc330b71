import random
import ./fixtures { short_season, thin_plot }
import ./random_groves { random_dry_grove }

const unwatered: List<Turns> = [[0, 0, 0, 0, 0, 0]]
const only_plot = [Contender { plot: 0, max_size: 9 }]

test "a batch is weighed again when its room changes" {
  (plots, season) = ([thin_plot("Bour")], short_season(9, [1, 2]))
  var kept = Offers.new(plots, season, unwatered)
  expect kept.best(only_plot, plots, season, unwatered, [3, 3, 0, 0, 0, 0], 9)?.turns
    == [3, 0, 0, 0, 0, 0]
  expect kept.best(only_plot, plots, season, unwatered, [2, 1, 0, 0, 0, 0], 9)?.turns
    == [2, 1, 0, 0, 0, 0]
  expect kept.best(only_plot, plots, season, unwatered, [2, 1, 0, 0, 0, 0], 2) is none
}

test "a start that had too little is weighed again when turns go back to the ration" {
  (plots, season) = ([thin_plot("Bour")], short_season(9, [1]))
  var kept = Offers.new(plots, season, unwatered)
  expect kept.best(only_plot, plots, season, unwatered, [9, 0, 0, 0, 0, 0], each(1, 2)) is none
  expect kept.best(only_plot, plots, season, unwatered, [9, 0, 0, 0, 0, 0], 3)?.turns
    == [3, 0, 0, 0, 0, 0]
}

fn Offers.batches(self) -> List<Batch?> {
  @starts.filter_map(start => start).flat_map(start => start.searches).map(search => {
    if search.finding is some(:smallest(found)) { found } else { none }
  })
}

test "the batches that are kept are those that weighing afresh would find" (seed: u64) {
  (plots, season) = random_dry_grove(seed)
  var rng = random.new(seed), left = 12
  var calendar = plots.map(_ => schedule.no_turns(season))
  var kept = Offers.new(plots, season, calendar)
  var room: List<Count> = season.days.map(_ => if rng.below(2) == 0 { 0 } else { rng.below(6) })
  for _ in 0..24 {
    match rng.below(4) {
      0 => {
        at = rng.below(plots.size)
        calendar[at][rng.below(room.size)] = rng.below(5)
        kept.reset(at, plots[at], season, calendar[at])
      }
      1 => left = 1 + rng.below(20)
      else => room[rng.below(room.size)] = rng.below(6)
    }

    // A plot's findings may be from long ago, as it isn't weighed while it is no contender.
    everyone = List.filled_by(plots.size, plot => Contender { plot })
    if rng.below(2) == 0 {
      few = everyone
        .filter(_ => rng.below(4) > 0)
        .map(one => Contender { ..one, max_size: 1 + rng.below(3) })
      _ = kept.best(few, plots, season, calendar, room, left)
      continue
    }

    var afresh = Offers.new(plots, season, calendar)
    expect kept.best(everyone, plots, season, calendar, room, left)
      == afresh.best(everyone, plots, season, calendar, room, left)
    expect kept.batches() == afresh.batches() and kept.limits == afresh.limits
  }
}
