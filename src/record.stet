// The record of the season so far: the turns that were taken, and the soil's readings.
part record_terms

import json { Json }
import time
import ./grove { PastDay, Plot, name_key, total_taken }
import ./ledger
import ./season { Season }
import ./soil { Reading }

pub data Record {
  plan_from: time.Date,
  turns: List<TurnEntry> = [],
  readings: List<ReadingEntry> = [],
}

pub Record is Json

pub data TurnEntry { plot: Text, date: time.Date, count: TurnCount = 1 }
pub data ReadingEntry { plot: Text, date: time.Date, moisture_pct: Reading }
pub type TurnCount = Int where it >= 1, "must be at least 1"

// A plot's ledger can't count much more water than this, in micrometres.
const most_irrigation = 9_000_000_000_000_000_000

pub table Problem | message: LogLine {
  unknown_plot    | "the grove has no such plot"
  no_weather      | "the weather doesn't cover that date"
  repeated        | "that plot and date are listed twice"
  not_water_day   | "that isn't a water day"
  not_past        | "a turn must be before plan_from"
  over_ration     | "its count makes more turns than the ration"
  too_much_water  | "its count makes more water than can be added up"
  after_plan_from | "a reading can't be after plan_from"
  wrong_layers    | "moisture_pct must have one figure for each of the plot's layers"
}

pub type Mistake =
  | field(path: Text, reason: LogLine)
  | plan_from(time.Date)
  | turn(plot: Text, date: time.Date, Problem)
  | reading(plot: Text, date: time.Date, Problem)

Mistake is Shown {
  fn text(self) -> LogLine {
    match self {
      :field(path, reason) => "{path}: {reason}"
      :plan_from(date) => "plan_from: the weather doesn't cover {date}"
      :turn(plot, date, problem) => "turns: {plot} on {date}: {problem.message}"
      :reading(plot, date, problem) => "readings: {plot} on {date}: {problem.message}"
    }
  }
}

// Refuses a field that it doesn't know, as the grove does.
pub fn parse(text: Str) -> Record {
  json.decode_strict<Record>(text) catch e {
    if e.path.is_empty() { fail e }

    // The error's own text often leaves out the name of an unknown field.
    fail Mistake.field(e.path, e.reason)
  }
}

// Returns the plots with their pasts, and the season to be planned from `plan_from`.
pub fn Record.applied_to(self, plots: [Plot], season: Season) -> (List<Plot>, Season) {
  claim if succeeds { result.1 == Season { ..season, plan_from: @plan_from } }
  claim if succeeds { differ_only_in_past(result.0, plots, season) }

  // Every turn that was taken stays, no other is made up, and they are within the ration.
  claim if succeeds {
    every entry in @turns { has_turns(result.0, season, entry) }
  }

  claim if succeeds {
    total_taken(result.0) == @turns.sum(entry => entry.count)
      and total_taken(result.0) <= season.water.ration
  }

  claim if succeeds {
    every plot in result.0 { ends_by(plot, season, @plan_from) }
  }

  if season.position_of(@plan_from) is none { fail Mistake.plan_from(@plan_from) }

  rest = Season { ..season, plan_from: @plan_from }
  names = plots.map(plot => name_key(plot.name))
  var recorded = plots.map(plot => Plot { ..plot, past: List.filled(season.days.size, PastDay {}) })
  var left = season.water.ration
  for done, entry in @turns {
    invariant differ_only_in_past(recorded, plots, season)
    invariant every plot in recorded { ends_by(plot, season, @plan_from) }
    invariant every earlier in 0..done { has_turns(recorded, season, @turns[earlier]) }
    invariant total_taken(recorded) == @turns[..done].sum(earlier => earlier.count)
    invariant 0 <= left and total_taken(recorded) + left == season.water.ration

    {
      at = names.find(name_key(entry.plot)) else fail Problem.unknown_plot
      add_turns(edit recorded[at], rest, entry, left)
    } catch problem {
      fail Mistake.turn(entry.plot, entry.date, problem)
    }

    left -= entry.count
  }

  for entry in @readings {
    {
      at = names.find(name_key(entry.plot)) else fail Problem.unknown_plot
      add_reading(edit recorded[at], rest, entry, @plan_from)
    } catch problem {
      fail Mistake.reading(entry.plot, entry.date, problem)
    }
  }

  (recorded, rest)
}

// `left` is what the earlier entries have left of the ration.
fn add_turns(edit plot: Plot, season: Season, entry: TurnEntry, left: Int) {
  claim if succeeds {
    plot.past.sum(day => day.turns) == (old plot).past.sum(day => day.turns) + entry.count
  }

  day = season.position_of(entry.date) else fail Problem.no_weather
  if not season.water.days.has(entry.date) { fail Problem.not_water_day }
  if not season.is_past(entry.date) { fail Problem.not_past }
  if plot.past[day].turns > 0 { fail Problem.repeated }
  if entry.count > left { fail Problem.over_ration }

  irrigation = i128(plot.taken() + entry.count) * ledger.turn_depth(plot, season.water)
  if irrigation > most_irrigation { fail Problem.too_much_water }
  plot.past[day].turns = entry.count
}

fn add_reading(edit plot: Plot, season: Season, entry: ReadingEntry, plan_from: time.Date) {
  claim plot.past.sum(day => day.turns) == (old plot).past.sum(day => day.turns)
  claim if ends_by(old plot, season, plan_from) { ends_by(plot, season, plan_from) }

  day = season.position_of(entry.date) else fail Problem.no_weather
  if entry.date > plan_from { fail Problem.after_plan_from }
  if entry.moisture_pct.size != plot.layers.size { fail Problem.wrong_layers }
  if plot.past[day].reading is not none { fail Problem.repeated }
  plot.past[day].reading = entry.moisture_pct
}
