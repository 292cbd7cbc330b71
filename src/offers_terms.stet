// The terms in which offers.stet states its claims. None of this is built into the program.
part of offers

spec fn Start.is_true_of(self, plots: [Plot], season: Season, calendar: [Turns]) -> Bool {
  @findings.size == plots.size
    and calendar.size == plots.size
    and @largest.size == season.days.size
    and every at, finding in @findings {
      if finding is some(:smallest(found)) {
        found.is_true_of(plots[at], season, calendar[at], @largest)
      }
    }
}

// Whether every batch that is kept saves what it says.
pub spec fn Offers.is_true_of(self, plots: [Plot], season: Season) -> Bool {
  every entry in @starts {
    if entry is some(start) { start.is_true_of(plots, season, @calendar) }
  }
}

// Whether the batches were weighed against this calendar, and fit this room and ration.
pub spec fn Offers.is_for(self, calendar: [Turns], room: [Count], left: Count) -> Bool {
  @calendar == calendar and every entry in @starts {
    if entry is some(start) { batch.fits(start.largest, room, left) }
  }
}

// Whether the choice saves a litre, and is a part of some start's largest batch.
pub spec fn Offers.includes(self, choice: Choice, plots: [Plot], season: Season) -> Bool {
  choice.plot < plots.size
    and choice.plot < @calendar.size
    and loss(plots[choice.plot], season, @calendar[choice.plot])
        - batch.loss_with(plots[choice.plot], season, @calendar[choice.plot], choice.turns)
      >= 1000
    and any entry in @starts {
      entry is some(start)
        and choice.turns.size == start.largest.size
        and every day, count in choice.turns { count <= start.largest[day] }
    }
}

// A part of a batch that fits the room and the ration fits them too.
pub proof fn choice_fits(
  batches: Offers,
  choice: Choice,
  plots: [Plot],
  season: Season,
  calendar: [Turns],
  room: [Count],
  left: Count,
) {
  require batches.is_for(calendar, room, left) and batches.includes(choice, plots, season)
  claim batch.fits(choice.turns, room, left)
}
