import random
import ./fixtures { short_season, thin_plot }
import ./random_groves { random_dry_grove }

const unwatered: List<Turns> = [[0, 0, 0, 0, 0, 0]]

test "a batch is weighed again when its room changes" {
  plots = [thin_plot("Bour")]
  season = short_season(9, [1, 2])
  roomy = Offers.new().updated(plots, season, unwatered, [3, 3, 0, 0, 0, 0], 9, [9])
  expect roomy.best(plots, season, [9])?.turns == [3, 0, 0, 0, 0, 0]

  tight = roomy.updated(plots, season, unwatered, [2, 1, 0, 0, 0, 0], 9, [9])
  expect tight.best(plots, season, [9])?.turns == [2, 1, 0, 0, 0, 0]
  expect tight.updated(plots, season, unwatered, [2, 1, 0, 0, 0, 0], 2, [9])
      .best(plots, season, [9])
    is none
}

test "a start that had too little is weighed again when turns go back to the ration" {
  plots = [thin_plot("Bour")]
  season = short_season(9, [1])
  short = Offers.new().updated(plots, season, unwatered, [9, 0, 0, 0, 0, 0], each(1, 2), [9])
  expect short.best(plots, season, [9]) is none

  enough = short.updated(plots, season, unwatered, [9, 0, 0, 0, 0, 0], 3, [9])
  expect enough.best(plots, season, [9])?.turns == [3, 0, 0, 0, 0, 0]
}

fn Offers.batches(self) -> List<Batch?> {
  @starts.filter_map(start => start).flat_map(start => start.findings).map(finding => {
    if finding is some(:smallest(found)) { found } else { none }
  })
}

test "the batches that are kept are those that weighing afresh would find" (seed: u64) {
  (plots, season) = random_dry_grove(seed)
  var rng = random.new(seed), kept = Offers.new(), left = 12
  var calendar = plots.map(_ => schedule.no_turns(season))
  var room: List<Count> = season.days.map(_ => if rng.below(2) == 0 { 0 } else { rng.below(6) })
  for _ in 0..24 {
    match rng.below(4) {
      0 => calendar[rng.below(plots.size)][rng.below(room.size)] = rng.below(5)
      1 => left = 1 + rng.below(20)
      else => room[rng.below(room.size)] = rng.below(6)
    }

    // A plot's findings may be from long ago, as it isn't weighed while it is no rival.
    if rng.below(2) == 0 {
      kept = kept.updated(plots, season, calendar, room, left, plots.map(_ => Count(rng.below(4))))
      continue
    }

    everyone = plots.map(_ => Count(Int.max_value()))
    kept = kept.updated(plots, season, calendar, room, left, everyone)
    afresh = Offers.new().updated(plots, season, calendar, room, left, everyone)
    expect kept.batches() == afresh.batches()
  }
}
