// Finds the fewest turns that save one plot a litre together, where one alone saves nothing.
//
// `largest` is always the largest batch that may start on some day, as its number of turns on each
// day of the season. Any other batch with that start is the first part of it.
import ./grove { Count, Plot }
import ./harvest { loss }
import ./ledger { turn_depth }
import ./season { Season }
import ./soil { Soil }
import ./units { Millilitres }

const litre: Millilitres = 1000

pub data Batch { last_day: Size, on_last_day: Count, size: Count, saving: Millilitres }

// What is known of one plot's batches from one start.
pub type Finding =
  | smallest(Batch)  // the smallest that saves a litre
  | all_fall_short
  | hopeless  // and so is any start that has no more turns on any day

pub fn Batch.saves_more_per_turn(self, other: Batch) -> Bool {
  i128(@saving) * other.size > i128(other.saving) * @size
}

// `room` has the number of turns that each day can still take, and `left` is the rest of the
// ration.
pub fn largest_from(start: Size, room: [Count], left: Count) -> List<Count> {
  var largest: List<Count> = List.filled(room.size, 0), unplaced = left
  for day in start..room.size {
    largest[day] = min(room[day], unplaced)
    unplaced -= largest[day]
  }

  largest
}

// Returns the most turns that can matter on one day. They would fill even an empty soil, so any
// more just drain. This keeps a huge ration from making the search long, or the water overflow.
fn most_in_a_day(plot: Plot, season: Season) -> Size {
  depth = turn_depth(plot, season.water)
  if depth == 0 { return 0 }
  Soil.new(plot.layers, plot.root_depth_cm).capacity().ceil_div(depth)
}

// Returns how many more turns the plot could get, on any days, and still have its topsoil no wetter
// than the wilting point when the last stage ends. So few can't save anything.
fn too_few(plot: Plot, season: Season, turns: [Size]) -> Size {
  depth = turn_depth(plot, season.water)
  if depth == 0 { return 0 }
  rain = season.days.sum(day => if day.date <= season.crop.oil_formation.to { day.rain } else { 0 })
  shortfall = Soil.new(plot.layers, plot.root_depth_cm).top_shortfall() - rain
  max(shortfall / depth - turns.sum(), 0)
}

// Returns the batch's turns on each day. It leaves out those that could only drain, since they
// would go straight back to the ration.
pub fn Batch.turns(self, plot: Plot, season: Season, largest: [Count]) -> List<Size> {
  most = most_in_a_day(plot, season)
  List.filled_by(largest.size, day => {
    count = if day < @last_day { largest[day] } else if day == @last_day { @on_last_day } else { 0 }
    min(count, most)
  })
}

fn with_twice(plot: Plot, season: Season, turns: [Size], largest: [Count]) -> List<Size> {
  most = most_in_a_day(plot, season)
  List.filled_by(turns.size, day => turns[day] + 2 * min(largest[day], most))
}

// Looks for the smallest batch that saves a litre, on top of the plot's `turns`. Rounding can make
// a batch save a little less than a smaller one, so halving the sizes could miss it. The planner
// only asks once no single turn saves anything, so the batch has at least two.
pub fn weigh(plot: Plot, season: Season, turns: [Size], largest: [Count]) -> Finding {
  current = loss(plot, season, turns)

  // More water never costs oil, except by rounding. Twice the water leaves a margin for that.
  if current - loss(plot, season, with_twice(plot, season, turns, largest)) < litre {
    return :hopeless
  }

  most = most_in_a_day(plot, season)
  skipped = too_few(plot, season, turns)
  var wetter = copy turns, placed = 0
  for day, room in largest {
    for count in max(skipped - placed, 0) + 1..=min(room, most) {
      wetter[day] = turns[day] + count
      saving = current - loss(plot, season, wetter)
      if saving >= litre {
        return :smallest(Batch { last_day: day, on_last_day: count, size: placed + count, saving })
      }
    }

    wetter[day] = turns[day] + min(room, most)
    placed += room
  }

  :all_fall_short
}
