// The terms in which batch.stet states its claims. None of this is built into the program.
part of batch

// Whether these turns on each day keep within the room and the ration.
pub spec fn fits(added: [Int], room: [Count], left: Count) -> Bool {
  added.size == room.size
    and added.sum() <= left
    and every day, count in added { 0 <= count <= room[day] }
}

// Whether the batch is a part of `largest`, and saves the plot what it says, which is a litre or
// more.
pub spec fn Batch.is_true_of(
  self,
  plot: Plot,
  season: Season,
  turns: [Size],
  largest: [Count],
) -> Bool {
  @end.day < largest.size
    and @end.count <= largest[@end.day]
    and @saving >= 1000
    and @saving
      == loss(plot, season, turns) - loss_with(plot, season, turns, @turns(plot, season, largest))
}
