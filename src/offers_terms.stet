// The terms in which offers.stet states its claims. None of this is built into the program.
part of offers

spec fn Start.is_true_of(self, plots: [Plot], season: Season, calendar: [Turns]) -> Bool {
  @searches.size == plots.size
    and calendar.size == plots.size
    and @largest.size == season.days.size
    and every at, search in @searches {
      if search.finding is some(:smallest(found)) {
        found.is_true_of(plots[at], season, calendar[at], @largest)
      }
    }
}

// Whether this plot has no finding, and all else is as it was.
spec fn Start.is_reset_from(self, before: Start, plot: Size) -> Bool {
  @largest == before.largest
    and @searches.size == before.searches.size
    and every at, search in @searches {
      if at == plot { search.finding is none } else { search == before.searches[at] }
    }
}

// Whether every batch that is kept saves what it says, on top of this calendar.
pub spec fn Offers.is_true_of(self, plots: [Plot], season: Season, calendar: [Turns]) -> Bool {
  calendar.size == plots.size and @starts.size == season.days.size and every entry in @starts {
    if entry is some(start) { start.is_true_of(plots, season, calendar) }
  }
}

// Whether the choice is a part of some start's largest batch.
spec fn Offers.includes(self, choice: Choice) -> Bool {
  any entry in @starts {
    entry is some(start)
      and choice.turns.size == start.largest.size
      and every day, count in choice.turns { count <= start.largest[day] }
  }
}

pub spec fn Choice.is_for_one_of(self, contenders: [Contender]) -> Bool {
  any contender in contenders { contender.plot == @plot }
}

pub spec fn Choice.saves_a_litre(self, plots: [Plot], season: Season, calendar: [Turns]) -> Bool {
  @plot < plots.size
    and @plot < calendar.size
    and loss(plots[@plot], season, calendar[@plot])
        - batch.loss_with(plots[@plot], season, calendar[@plot], @turns)
      >= 1000
}

// A part of a batch that fits the room and the ration fits them too.
proof fn choice_fits(kept: Offers, choice: Choice, room: [Count], left: Count) {
  require kept.includes(choice) and every entry in kept.starts {
    if entry is some(start) { batch.fits(start.largest, room, left) }
  }

  claim batch.fits(choice.turns, room, left)
}
