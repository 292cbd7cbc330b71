// The terms in which offers.stet states its claims. None of this is built into the program.
part of offers

spec fn Start.is_true_of(self, plots: [Plot], season: Season, calendar: [Turns]) -> Bool {
  @searches.size == plots.size
    and calendar.size == plots.size
    and @largest.size == season.days.size
    and every at, search in @searches {
      if search.finding is some(:smallest(found)) {
        found.is_true_of(plots[at], season, calendar[at], @largest)
      }
    }
}

// Whether every batch that is kept saves what it says, on top of this calendar.
pub spec fn Offers.is_true_of(self, plots: [Plot], season: Season, calendar: [Turns]) -> Bool {
  calendar.size == plots.size and @starts.size == season.days.size and every entry in @starts {
    if entry is some(start) { start.is_true_of(plots, season, calendar) }
  }
}

// Whether the choice is a batch that is kept for its plot, from some start.
spec fn Offers.includes(self, choice: Choice, plots: [Plot], season: Season) -> Bool {
  choice.plot < plots.size and any entry in @starts {
    entry is some(start)
      and choice.plot < start.searches.size
      and start.searches[choice.plot].finding is some(:smallest(found))
      and choice.turns == found.turns(plots[choice.plot], season, start.largest)
  }
}

pub spec fn Choice.is_for_one_of(self, contenders: [Contender]) -> Bool {
  any contender in contenders { contender.plot == @plot }
}

pub spec fn Choice.saves_a_litre(self, plots: [Plot], season: Season, calendar: [Turns]) -> Bool {
  @plot < plots.size
    and @plot < calendar.size
    and loss(plots[@plot], season, calendar[@plot])
        - batch.loss_with(plots[@plot], season, calendar[@plot], @turns)
      >= 1000
}

// A batch that is kept saves a litre. It is part of one that fits the room and the ration, so it
// fits them too.
proof fn choice_is_sound(
  kept: Offers,
  choice: Choice,
  plots: [Plot],
  season: Season,
  calendar: [Turns],
  room: [Count],
  left: Count,
) {
  require kept.is_true_of(plots, season, calendar) and kept.includes(choice, plots, season)
  require every entry in kept.starts {
    if entry is some(start) { batch.fits(start.largest, room, left) }
  }

  claim choice.saves_a_litre(plots, season, calendar) and batch.fits(choice.turns, room, left)
}
