// Chooses among all the plots' batches. Planning can stall hundreds of times, and little changes in
// between, so this keeps what it found last time wherever that still holds.
part offers_terms

import ./batch { Batch, Finding }
import ./grove { Count, Plot }
import ./harvest { loss }
import ./schedule { Turns }
import ./season { Season }

// The batches that start on one day, with a finding for each plot.
data Start { largest: List<Count>, findings: List<Finding> }

pub type Offers {
  calendar: List<Turns> = [],  // as it was when the batches were weighed
  starts: List<Start?> = [],   // for each day, or none if it has no room
}

// A batch to spend, as the plot's position and its turns on each day.
pub data Choice { plot: Size, turns: Turns }

pub fn Offers.new() -> Offers { Offers {} }

// Returns each plot's finding from before, if it holds for this `largest` too.
fn Start.still_true(self, largest: [Count]) -> List<Finding?> {
  claim result.size == @findings.size
  claim every at, kept in result {
    if kept is some(:smallest(found)) {
      @findings[at] == :smallest(found)
        and found.last_day < largest.size
        and found.on_last_day <= largest[found.last_day]
        and every day in 0..found.last_day { largest[day] == @largest[day] }
    }
  }

  var alike = 0
  while alike < largest.size and largest[alike] == @largest[alike] { alike += 1 }
  has_grown = any day in alike..largest.size { largest[day] > @largest[day] }
  @findings.map(finding => {
    holds = match finding {
      :smallest(found) => found.last_day <= alike and found.on_last_day <= largest[found.last_day]
      :all_fall_short => alike == largest.size
      :hopeless => not has_grown
    }

    if holds { finding } else { none }
  })
}

// `room` has the number of turns that each day can still take, and `left` is the rest of the
// ration.
pub fn Offers.updated(
  self,
  plots: [Plot],
  season: Season,
  calendar: [Turns],
  room: [Count],
  left: Count,
) -> Offers {
  proved require @is_true_of(plots, season)
  proved require calendar.size == plots.size and room.size == season.days.size
  claim result.is_true_of(plots, season) and result.is_for(calendar, room, left)

  is_unchanged =
    List.filled_by(plots.size, at => at < @calendar.size and @calendar[at] == calendar[at])
  var starts = List<Start?>()
  for day, count in room {
    if count == 0 {
      starts.push(none)
      continue
    }

    largest = batch.largest_from(day, room, left)
    known = if @starts.get(day) is some(some(before)) {
      before.still_true(largest)
    } else {
      List.filled<Finding?>(plots.size, none)
    }

    findings = List.filled_by(plots.size, at => {
      if is_unchanged[at] and known[at] is some(finding) { return finding }
      batch.weigh(plots[at], season, calendar[at], largest)
    })

    starts.push(Start { largest, findings })
  }

  Offers { calendar: copy calendar, starts }
}

// Returns the batch that saves the most per turn. A tie goes to the earlier plot, and then the
// earlier start.
pub fn Offers.best(self, plots: [Plot], season: Season) -> Choice? {
  proved require @is_true_of(plots, season)
  claim if result is some(choice) { @includes(choice, plots, season) }

  var best: Batch? = none, choice: Choice? = none
  for at, plot in plots {
    for entry in @starts {
      start = entry else continue
      :smallest(found) = start.findings[at] else continue
      if best is some(rival) and not found.saves_more_per_turn(rival) { continue }
      (best, choice) = (found, Choice { plot: at, turns: found.turns(plot, season, start.largest) })
    }
  }

  choice
}
