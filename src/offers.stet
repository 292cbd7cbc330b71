// Chooses among the plots' batches. The planner may ask before every turn, and little changes in
// between, so this keeps what it found last time wherever that still holds.
part offers_terms

import ./batch { Batch, End }
import ./batch_search { Finding, weigh }
import ./grove { Count, Plot }
import ./harvest { loss }
import ./schedule { Turns }
import ./season { Season }

// The batches that start on one day, with a mark for each plot, and a finding if it was weighed.
data Start { largest: List<Count>, findings: List<Finding?>, marks: List<End> }

pub type Offers {
  calendar: List<Turns> = [],  // as it was when the batches were weighed
  starts: List<Start?> = [],   // for each day, or none if it has no room
}

// A batch to spend, with the plot's position and its turns on each day.
pub data Choice { plot: Size, batch: Batch, turns: Turns }

pub fn Offers.new() -> Offers { Offers {} }

fn Start.has_grown(self, largest: [Count]) -> Bool {
  any day, count in largest { count > @largest[day] }
}

// Returns each plot's finding from before, if it holds for this `largest` too.
fn Start.still_true(self, largest: [Count]) -> List<Finding?> {
  claim result.size == @findings.size
  claim every at, kept in result {
    if kept is some(:smallest(found)) {
      @findings[at] == kept
        and found.end.day < largest.size
        and found.end.count <= largest[found.end.day]
        and every day in 0..found.end.day { largest[day] == @largest[day] }
    }
  }

  var alike = 0
  while alike < largest.size and largest[alike] == @largest[alike] { alike += 1 }
  has_grown = @has_grown(largest)
  @findings.map(known => {
    finding = try known
    holds = match finding {
      :smallest(found) => found.end.day <= alike and found.end.count <= largest[found.end.day]
      :all_fall_short => alike == largest.size
      :hopeless => not has_grown
    }

    if holds { finding } else { none }
  })
}

// Weighs each plot that has no finding, unless its batch is known to be too large to be chosen.
fn Start.weigh_unknown(
  edit self,
  plots: [Plot],
  season: Season,
  calendar: [Turns],
  max_sizes: [Count],
) {
  proved require @is_true_of(plots, season, calendar)
  claim @is_true_of(plots, season, calendar) and @largest == old @largest

  for at, plot in plots {
    if @findings[at] is none and @marks[at].size_in(@largest) < max_sizes[at] {
      @findings[at] = weigh(plot, season, calendar[at], @largest, edit @marks[at])
    }
  }
}

// `room` has the number of turns that each day can still take, and `left` is the rest of the
// ration. `max_sizes` has each plot's largest batch that could be chosen, or 0 if it is no rival.
pub fn Offers.updated(
  self,
  plots: [Plot],
  season: Season,
  calendar: [Turns],
  room: [Count],
  left: Count,
  max_sizes: [Count],
) -> Offers {
  proved require @is_true_of(plots, season)
  proved require calendar.size == plots.size and room.size == season.days.size
  claim result.is_true_of(plots, season) and result.is_for(calendar, room, left)

  is_unchanged =
    List.filled_by(plots.size, at => at < @calendar.size and @calendar[at] == calendar[at])
  var starts = List<Start?>()
  for day, count in room {
    if count == 0 {
      starts.push(none)
      continue
    }

    largest = batch.largest_from(day, room, left)
    var known = List.filled<Finding?>(plots.size, none)
    var marks = List.filled(plots.size, batch.beginning)
    if @starts.get(day) is some(some(before)) {
      known = before.still_true(largest)
      if not before.has_grown(largest) { marks = before.marks }
    }

    var start = Start {
      largest,
      findings: List.filled_by(plots.size, at => if is_unchanged[at] { known[at] } else { none }),
      marks: List.filled_by(plots.size, at => if is_unchanged[at] {
        marks[at]
      } else {
        batch.beginning
      }),
    }

    start.weigh_unknown(plots, season, calendar, max_sizes)
    starts.push(start)
  }

  Offers { calendar: copy calendar, starts }
}

// Returns the rivals' batch that saves the most per turn. A tie goes to the earlier plot, and then
// the earlier start.
pub fn Offers.best(self, plots: [Plot], season: Season, max_sizes: [Count]) -> Choice? {
  proved require @is_true_of(plots, season)
  claim if result is some(choice) {
    @includes(choice, plots, season) and max_sizes[choice.plot] > 0
  }

  var best: Choice? = none
  for at, plot in plots {
    if max_sizes[at] == 0 { continue }
    for entry in @starts {
      start = entry else continue
      some(:smallest(found)) = start.findings[at] else continue
      if best is some(rival) and not found.saves_more_per_turn(rival.batch) { continue }
      best = Choice { plot: at, batch: found, turns: found.turns(plot, season, start.largest) }
    }
  }

  best
}

// Whether the batch comes before a single turn that would save this much on another plot.
pub fn Choice.beats_turn(self, plot: Size, saving: Int) -> Bool {
  singly = i128(saving) * @batch.size
  @batch.saving > singly or (@batch.saving == singly and @plot < plot)
}
