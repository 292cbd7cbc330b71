// What a batch is: turns for one plot that save a litre together, where one alone saves nothing. It
// starts on some day, and takes all of each day's room until it has its size.
//
// `largest` is always the largest batch that may start on some day, as its number of turns on each
// day of the season. Any other batch with that start is the first part of it. Only the smallest
// that saves a litre counts, and batch_search.stet finds that one.
part batch_terms

import ./grove { Count, Plot }
import ./harvest { loss }
import ./ledger { turn_depth }
import ./season { Season }
import ./soil { Soil }
import ./units { Millilitres }

pub const litre: Millilitres = 1000

// Where a batch ends. It has all of `largest` before this day, and `count` turns on it.
pub data End { day: Size, count: Count }

// The end of a batch that has no turns yet.
pub const beginning = End { day: 0, count: 0 }

pub fn end_of(largest: [Count]) -> End {
  End { day: largest.size - 1, count: largest[largest.size - 1] }
}

// Returns the number of turns in the batch that ends here.
pub fn End.size_in(self, largest: [Count]) -> Count {
  largest[..@day].sum() + min(@count, largest[@day])
}

pub data Batch { end: End, size: Count, saving: Millilitres }

pub fn Batch.saves_more_per_turn(self, other: Batch) -> Bool {
  i128(@saving) * other.size > i128(other.saving) * @size
}

// `room` has the number of turns that each day can still take, and `left` is the rest of the
// ration.
pub fn largest_from(start: Size, room: [Count], left: Count) -> List<Count> {
  claim fits(result, room, left)

  var largest: List<Count> = List.filled(room.size, 0), unplaced = left
  for day in start..room.size {
    largest[day] = min(room[day], unplaced)
    unplaced -= largest[day]
  }

  largest
}

// Returns the most turns that can matter on one day. They would fill even an empty soil, so any
// more just drain. This keeps a huge ration from making the search long, or the water overflow.
pub fn most_in_a_day(plot: Plot, season: Season) -> Size {
  depth = turn_depth(plot, season.water)
  if depth == 0 { return 0 }
  Soil.new(plot.layers, plot.root_depth_cm).capacity().ceil_div(depth)
}

// Returns the turns on each day of the batch that ends here. It leaves out those beyond `most` in a
// day, which could only drain, and so would go straight back to the ration.
pub fn End.turns_in(self, largest: [Count], most: Size) -> List<Size> {
  claim result.size == largest.size
  claim every day, count in result {
    count == min(if day < @day { largest[day] } else if day == @day { @count } else { 0 }, most)
  }

  List.filled_by(largest.size, day => {
    count = if day < @day { largest[day] } else if day == @day { @count } else { 0 }
    min(count, most)
  })
}

pub fn Batch.turns(self, plot: Plot, season: Season, largest: [Count]) -> List<Size> {
  @end.turns_in(largest, most_in_a_day(plot, season))
}

pub fn with_added(turns: [Size], added: [Size]) -> List<Size> {
  require added.size == turns.size
  claim result.size == turns.size and result.sum() == turns.sum() + added.sum()
  claim every day, count in result { count == turns[day] + added[day] }

  List.filled_by(turns.size, day => turns[day] + added[day])
}

pub fn loss_with(plot: Plot, season: Season, turns: [Size], added: [Size]) -> Int {
  loss(plot, season, with_added(turns, added))
}
