// Chooses among the plots' batches. The planner may ask before every turn, and little changes in
// between, so all that was found out about batches is kept here for as long as it holds.
part offers_terms

import ./batch { Batch, End }
import ./batch_bounds { Limits, limits_of }
import ./batch_search { Finding, weigh }
import ./grove { Count, Plot }
import ./harvest { loss }
import ./schedule { Turns }
import ./season { Season }

// How far the search for one plot's batch from one start has got.
data Search {
  finding: Finding? = none,     // none if it has to be weighed
  mark: End = batch.beginning,  // where weighing goes on from
}

// The batches that start on one day, with a search for each plot.
data Start { largest: List<Count>, searches: List<Search> }

pub type Offers {
  limits: List<Limits?>,  // for each plot, or none if it can have no batch
  starts: List<Start?>,   // for each day, or none if it has no room
}

// A plot whose batch could be chosen, and the size beyond which it couldn't, if there is one.
pub data Contender { plot: Size, max_size: Count? = none }

// A batch to spend, with the plot's position and its turns on each day.
pub data Choice { plot: Size, batch: Batch, turns: Turns }

pub fn Offers.new(plots: [Plot], season: Season, calendar: [Turns]) -> Offers {
  require calendar.size == plots.size
  claim result.is_true_of(plots, season, calendar)

  Offers {
    limits: List.filled_by(plots.size, at => limits_of(plots[at], season, calendar[at])),
    starts: List.filled(season.days.size, none),
  }
}

// Begins again for the plot at this position, whose turns have changed.
pub fn Offers.reset(edit self, at: Size, plot: Plot, season: Season, turns: [Size]) {
  claim @starts.size == old @starts.size and every day, entry in @starts {
    if entry is some(start) {
      (old @starts)[day] is some(before) and start.is_reset_from(before, at)
    }
  }

  @limits[at] = limits_of(plot, season, turns)
  for edit entry in @starts {
    if edit entry is some(start) { start.searches[at] = Search {} }
  }
}

// Returns none if the plot can have no batch, or none that saves `to_match` per turn.
pub fn Offers.contender(self, plot: Size, to_match: Int?) -> Contender? {
  claim if result is some(contender) { contender.plot == plot }

  limits = try @limits[plot]
  saving = to_match else return Contender { plot }
  Contender { plot, max_size: try limits.max_size(saving) }
}

// Returns the contenders' batch that saves the most per turn. `room` has the number of turns that
// each day can still take, and `left` is the rest of the ration.
pub fn Offers.best(
  edit self,
  contenders: [Contender],
  plots: [Plot],
  season: Season,
  calendar: [Turns],
  room: [Count],
  left: Count,
) -> Choice? {
  proved require @is_true_of(plots, season, calendar) and room.size == season.days.size
  claim @is_true_of(plots, season, calendar)
  claim if result is some(choice) {
    choice.is_for_one_of(contenders)
      and choice.saves_a_litre(plots, season, calendar)
      and batch.fits(choice.turns, room, left)
  }

  for day, count in room {
    if count == 0 {
      @starts[day] = none
      continue
    }

    largest = batch.largest_from(day, room, left)
    var start = @starts[day].take()
      else Start { largest, searches: List.filled(plots.size, Search {}) }
    start.set_largest(largest)
    start.weigh_unknown(contenders, plots, season, calendar)
    @starts[day] = start
  }

  choice = try @best_known(contenders, plots, season, calendar)

  // The choice is part of its start's largest batch, so it keeps within the room and the ration.
  proof choice_fits(self, choice, room, left)
  choice
}

// Keeps what each search found only if it holds for the new `largest` too.
fn Start.set_largest(edit self, take largest: List<Count>) {
  claim @largest == old largest and @searches.size == old @searches.size

  // A batch is kept only if it has the same turns as before.
  claim every at, search in @searches {
    if search.finding is some(:smallest(found)) {
      (old @searches)[at].finding == search.finding
        and found.end.day < @largest.size
        and found.end.count <= @largest[found.end.day]
        and every day in 0..found.end.day { @largest[day] == (old @largest)[day] }
    }
  }

  var alike = 0
  while alike < largest.size and largest[alike] == @largest[alike] { alike += 1 }
  has_grown = any day, count in largest { count > @largest[day] }
  for edit search in @searches {
    if has_grown { search.mark = batch.beginning }
    finding = search.finding else continue
    holds = match finding {
      :smallest(found) => found.end.day <= alike and found.end.count <= largest[found.end.day]
      :all_fall_short => alike == largest.size
      :hopeless => not has_grown
    }

    if not holds { search.finding = none }
  }

  @largest = largest
}

// Weighs each contender that has no finding, unless its batch is known to be too large to be
// chosen.
fn Start.weigh_unknown(
  edit self,
  contenders: [Contender],
  plots: [Plot],
  season: Season,
  calendar: [Turns],
) {
  proved require @is_true_of(plots, season, calendar)
  claim @is_true_of(plots, season, calendar) and @largest == old @largest

  for Contender { plot, max_size } in contenders {
    edit search = @searches[plot]
    if search.finding is not none { continue }
    if max_size is some(size) and search.mark.size_in(@largest) >= size { continue }
    search.finding = weigh(plots[plot], season, calendar[plot], @largest, edit search.mark)
  }
}

// A tie goes to the earlier contender, and then the earlier start. Only the claims need `calendar`.
fn Offers.best_known(
  self,
  contenders: [Contender],
  plots: [Plot],
  season: Season,
  calendar: [Turns],
) -> Choice? {
  proved require @is_true_of(plots, season, calendar)
  claim if result is some(choice) {
    choice.is_for_one_of(contenders)
      and choice.saves_a_litre(plots, season, calendar)
      and @includes(choice)
  }

  var best: Choice? = none
  for Contender { plot, .. } in contenders {
    for entry in @starts {
      start = entry else continue
      some(:smallest(found)) = start.searches[plot].finding else continue
      if best is some(rival) and not found.saves_more_per_turn(rival.batch) { continue }
      best = Choice { plot, batch: found, turns: found.turns(plots[plot], season, start.largest) }
    }
  }

  best
}

// Whether the batch comes before a single turn that would save this much on another plot.
pub fn Choice.beats_turn(self, plot: Size, saving: Int) -> Bool {
  singly = i128(saving) * @batch.size
  @batch.saving > singly or (@batch.saving == singly and @plot < plot)
}
