import random
import ./batch { Case, any_case, largest_from, slow_smallest }
import ./fixtures { short_season, thin_plot }
import ./schedule { no_turns }

test "every smallest batch keeps within its plot's limits" (seed: u64) {
  var rng = random.new(seed)
  (turn_litres, oil_doublings) = (100 << rng.below(12), 10 - rng.below(18))
  Case { plot, season, turns, first_day } = any_case(seed, turn_litres, oil_doublings, edit rng)
  known = limits_of(plot, season, turns)
  room: List<Count> = season.days.map(_ => rng.below(1 << rng.below(7)))
  for start in first_day..room.size {
    found = slow_smallest(plot, season, turns, largest_from(start, room, 100)) else continue
    if found.size == 1 { continue }
    limits = known else panic("the plot was said to have no batch")
    expect found.saving <= limits.most_saved and found.size >= limits.fewest_turns
    expect limits.max_size(found.saving / found.size) is some(most) and found.size <= most
  }
}

test "a plot with less than a litre to save, or turns too shallow to measure, has no batch" {
  var season = short_season(9, [1])
  expect limits_of(Plot { ..thin_plot("Bour"), oil_litres: 1 }, season, no_turns(season)) is none
  season.water.turn_m3 = 0.001
  expect limits_of(thin_plot("Bour"), season, no_turns(season)) is none
}
