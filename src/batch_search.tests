import random
import ./batch { Case, any_case, beginning, largest_from, slow_smallest }
import ./fixtures { season_of, short_season, thin_plot, turns_on }
import ./random_groves { random_dry_grove }
import ./schedule { no_turns }

fn weigh_afresh(plot: Plot, season: Season, turns: [Size], largest: [Count]) -> Finding {
  var mark = beginning
  weigh(plot, season, turns, largest, edit mark)
}

test "a batch counts if it saves exactly a litre" {
  // Three turns save 9.6% of the crop.
  season = short_season(3, [1])
  enough = Plot { ..thin_plot("Bour"), oil_litres: 10.418 }
  expect weigh_afresh(enough, season, no_turns(season), [3, 0, 0, 0, 0, 0])
    == :smallest(Batch { end: End { day: 0, count: 3 }, size: 3, saving: 1000 })

  too_little = Plot { ..enough, oil_litres: 10.4 }
  expect weigh_afresh(too_little, season, no_turns(season), [3, 0, 0, 0, 0, 0]) is :all_fall_short
}

test "turns that could only drain count toward a batch's size, but aren't put on the calendar" {
  // The 4th's water is gone by the 5th, and either day alone saves less than a litre.
  var plot = Plot { ..thin_plot("Bour"), oil_litres: 6 }
  var season = short_season(Int.max_value(), [4, 5])
  plot.layers[0].field_capacity_pct = 16
  largest: List<Count> = [0, 0, 0, 1_000_000_000_000, 1_000_000_000_000, 0]
  :smallest(found) = weigh_afresh(plot, season, no_turns(season), largest) else panic("no batch")
  expect found.size == 1_000_000_000_001
    and found.turns(plot, season, largest) == [0, 0, 0, 6, 1, 0]
}

test "turns that can't lift the topsoil past the wilting point are hopeless, however rich the plot" {
  season = short_season(2, [1])
  expect weigh_afresh(thin_plot("Bour"), season, no_turns(season), [2, 0, 0, 0, 0, 0]) is :hopeless
}

test "turns too shallow to measure save nothing" {
  var season = short_season(Int.max_value(), [1])
  season.water.turn_m3 = 0.001
  expect weigh_afresh(thin_plot("Bour"), season, no_turns(season), [Int.max_value(), 0, 0, 0, 0, 0])
    is :hopeless
}

test "finds the batch that trying every size would, however shallow the turns" (seed: u64) {
  var rng = random.new(seed)
  (turn_litres, oil_doublings) = (10 << rng.below(15), rng.below(6))
  Case { plot, season, turns, first_day } = any_case(seed, turn_litres, oil_doublings, edit rng)
  limit = 1 << rng.below(10)
  room: List<Count> = season.days.map(_ => if rng.below(3) == 0 { rng.below(limit + 1) } else { 0 })
  largest = largest_from(first_day + rng.below(room.size - first_day), room, rng.below(600))

  found = if weigh_afresh(plot, season, turns, largest) is :smallest(batch) { batch } else { none }
  expect found == slow_smallest(plot, season, turns, largest)
}

test "a search that goes on from its mark, as the room shrinks, finds the same batch" (seed: u64) {
  (plots, drawn) = random_dry_grove(seed)
  var rng = random.new(seed), season = copy drawn, mark = beginning
  season.water.turn_m3 = grove.CubicMetres.units(100 << rng.below(8))
  turns = no_turns(season)
  var largest: List<Count> = season.days.map(_ => rng.below(1 << rng.below(6)))
  for _ in 0..8 {
    finding = weigh(plots[0], season, turns, largest, edit mark)
    found = if finding is :smallest(batch) { batch } else { none }
    expect found == slow_smallest(plots[0], season, turns, largest)

    day = rng.below(largest.size)
    largest[day] = rng.below(largest[day] + 1)
  }
}

const rounded_grove: [u8] = embed "samples/rounded_batch.json"
const rounded_weather: [u8] = embed "samples/rounded_batch.csv"

test "finds a batch that saves a litre, though by rounding a larger one doesn't" {
  plot = grove.parse(rounded_grove.utf8_lossy()).plots[0]
  season = season_of(rounded_grove.utf8_lossy(), rounded_weather.utf8_lossy())
  turns = turns_on([2])[..18]
  largest: List<Count> = List.filled_by(18, day => if day == 7 { 36 } else { 0 })
  expect weigh_afresh(plot, season, turns, largest)
    == :smallest(Batch { end: End { day: 7, count: 22 }, size: 22, saving: 1063 })

  all = List.filled_by(18, day => Size(turns[day] + largest[day]))
  expect loss(plot, season, turns) - loss(plot, season, all) < 1000
}
