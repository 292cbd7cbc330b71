import random
import ./random_groves { random_dry_grove, with_any_record }
import ./schedule { no_turns }

test "the largest batch takes each day's room until the ration runs out" {
  expect largest_from(1, [5, 2, 0, 3, 3], 6) == [0, 2, 0, 3, 1]
  expect largest_from(1, [5, 2, 0, 3, 3], 99) == [0, 2, 0, 3, 3]
}

// Tries every size, with no shortcuts. The search and its bounds are compared with this.
pub fn slow_smallest(plot: Plot, season: Season, turns: [Size], largest: [Count]) -> Batch? {
  current = loss(plot, season, turns)
  var wetter = copy turns, size = 0
  for day, room in largest {
    for count in 1..=room {
      wetter[day] += 1
      size += 1
      saving = current - loss(plot, season, wetter)
      if saving >= 1000 { return Batch { end: End { day, count }, size, saving } }
    }
  }

  none
}

// A plot to weigh, its turns so far, and the first day that can be planned.
pub data Case { plot: Plot, season: Season, turns: List<Size>, first_day: Size }

// Draws a dry plot with up to two turns, without a record and with one. Its oil is doubled
// `oil_doublings` times, or halved if that is negative.
pub fn any_case(seed: u64, turn_litres: Int, oil_doublings: Int, edit rng: random.Rng) -> Case {
  (plots, drawn) = with_any_record(random_dry_grove(seed), seed)
  var season = copy drawn, plot = copy plots[0], turns = no_turns(drawn)
  season.water.turn_m3 = grove.CubicMetres.units(turn_litres)
  plot.oil_litres = grove.Litres.units((plot.oil_litres.units << 10) >> (10 - oil_doublings))
  first_day = season.days.count(day => season.is_past(day.date))
  turns[first_day + rng.below(turns.size - first_day)] = rng.below(3)
  Case { plot, season, turns, first_day }
}
