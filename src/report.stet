// Writes the calendar, and what it means for each plot, for a person to read.
part report_terms

import unicode { Align }
import ./grove { Plot, Stage, is_below_minimum, turns_taken }
import ./harvest { full_stress }
import ./ledger
import ./schedule { Turns }
import ./season { Season }

table LossColumn    | heading: Str {
  plot              | "Plot"
  turns             | "Turns"
  taken             | "Taken"
  planned           | "Planned"
  flowering         | Stage.flowering.title
  pit_hardening     | Stage.pit_hardening.title
  oil_formation     | Stage.oil_formation.title
  share             | "Loss"
  litres            | "Litres lost"
  unwatered         | "Lost if unwatered"
  not_watered_again | "Lost if not watered again"
}

table LedgerColumn | heading: Str {
  plot             | "Plot"
  start            | "Start"
  correction       | "+ Correction"
  rain             | "+ Rain"
  irrigation       | "+ Turns"
  evaporation      | "- Evaporation"
  uptake           | "- Uptake"
  drainage         | "- Drainage"
  end              | "= End"
}

// A table's header and its rows are made from the same list of columns.
data Layout { saved_against: Text, losses: List<LossColumn>, ledger: List<LedgerColumn> }

const without_record = Layout {
  saved_against: "not watering",
  losses: [:plot, :turns, :flowering, :pit_hardening, :oil_formation, :share, :litres, :unwatered],
  ledger: [:plot, :start, :rain, :irrigation, :evaporation, :uptake, :drainage, :end],
}

const with_record = Layout {
  saved_against: "not watering again",
  losses: [
    :plot,
    :taken,
    :planned,
    :flowering,
    :pit_hardening,
    :oil_formation,
    :share,
    :litres,
    :not_watered_again,
  ],
  ledger: [:plot, :start, :correction, :rain, :irrigation, :evaporation, :uptake, :drainage, :end],
}

fn layout_of(season: Season) -> Layout {
  if season.has_record() { with_record } else { without_record }
}

// Shows a count of thousandths to one decimal place. An amount that is too small to show is marked,
// so that a turn never seems to save nothing.
fn one_place(thousandths: Int) -> Text {
  require thousandths >= 0
  claim is_rounded(result, thousandths)

  tenths = (thousandths + 50) / 100
  if tenths == 0 and thousandths > 0 { "<0.1" } else { "{tenths / 10}.{tenths % 10}" }
}

fn signed_one_place(thousandths: Int) -> Text {
  claim if thousandths >= 0 {
    is_rounded(result, thousandths)
  } else {
    result.size > 0 and result[0] == '-' and is_rounded(result.bytes[1..], -thousandths)
  }

  if thousandths < 0 { "-{one_place(-thousandths)}" } else { one_place(thousandths) }
}

fn percent(part: Int, whole: Int) -> Text {
  claim (result == "0.0%") == (part == 0)

  if part == 0 { return "0.0%" }
  share = part.mul_div(100_000, whole, :down) else panic("a part is no more than its whole")

  // The division can round a small part down to nothing.
  "{one_place(max(share, 1))}%"
}

// These are the blocks that Unicode keeps for such scripts.
fn is_right_to_left(c: Char) -> Bool {
  Int(c) is 0x590..=0x8ff | 0xfb1d..=0xfdff | 0xfe70..=0xfeff | 0x1_0800..=0x1_0fff
    | 0x1_e800..=0x1_efff
}

// Figures that follow an Arabic name would be shown as part of it, from last to first. An invisible
// left-to-right mark ends the name, and another keeps the whole row from starting on the right.
fn in_column_order(row: Str) -> Text {
  (through_letter, rest) = unicode.split_suffix_where(row, c => not is_right_to_left(c))
  if through_letter.is_empty() { return "{row}" }
  (end_of_name, some(figures)) = rest.cut_text("  ") else panic("figures follow each name")
  "\u{200e}{through_letter}{end_of_name}\u{200e}  {figures}"
}

// The first `word_columns` columns are words, and the rest are numbers.
fn section(title: Str, rows: [List<Text>], word_columns: Size) -> Text {
  alignments =
    List.filled_by(rows[0].size, at => if at < word_columns { Align.left } else { Align.right })
  var shown = "{title}\n"
  for row in unicode.format_table(rows, alignments).lines() {
    shown.add("{in_column_order(row)}\n")
  }

  shown
}

fn grove_loss(plots: [Plot], season: Season, calendar: [Turns]) -> Int {
  require calendar.size == plots.size
  claim result == range_list(0, plots.size).sum(at => harvest.loss(plots[at], season, calendar[at]))
  claim 0 <= result <= plots.sum(plot => plot.oil_litres.units)

  var loss = 0
  for at, plot in plots { loss += harvest.loss(plot, season, calendar[at]) }
  loss
}

fn why_left(season: Season) -> Str {
  if season.plan_from is some(from) and season.water.days.all(date => date < from) {
    "no water day remains"
  } else if season.water.turns_per_day is none {
    "no turn saves oil"
  } else {
    "no turn saves oil on a day that has room"
  }
}

fn turns_used(plots: [Plot], season: Season, calendar: [Turns]) -> Text {
  claim if season.has_record() {
    result.starts_with(
      "{turns_taken(plots)} taken and {calendar.sum(turns => turns.sum())} planned"
    )
  } else {
    result.starts_with("{calendar.sum(turns => turns.sum())} of ")
  }

  (taken, planned) = (turns_taken(plots), calendar.sum(turns => turns.sum()))
  ration = season.water.ration
  left = ration - taken - planned
  unspent = if left == 0 { "" } else { ", and {left} left because {why_left(season)}" }
  if season.has_record() {
    "{taken} taken and {planned} planned of {ration}{unspent}"
  } else {
    "{planned} of {ration} spent{unspent}"
  }
}

fn short_row(plot: Plot, turns: [Size]) -> List<Text> {
  claim result.size == 1
  claim result[0] == "Short   {plot.name} gets {plot.taken() + turns.sum()} of its {plot.min_turns}"

  ["Short   {plot.name} gets {plot.taken() + turns.sum()} of its {plot.min_turns}"]
}

// The lines go through a table of one column, so that a name can't break its line or control the
// terminal.
fn shortfalls(plots: [Plot], calendar: [Turns]) -> Text {
  require calendar.size == plots.size

  // Each plot that is short has a row, and there are no other rows.
  claim last unicode.format_table returned shown and result == shown
  claim before unicode.format_table(rows, _) {
    rows.size == short_count(plots, calendar, plots.size) and every at, plot in plots {
      if is_below_minimum(plot, calendar[at]) {
        rows[short_count(plots, calendar, at)] == short_row(plot, calendar[at])
      }
    }
  }

  var rows = List<List<Text>>()
  for at, plot in plots {
    if plot.is_short(calendar[at]) { rows.push(short_row(plot, calendar[at])) }
  }

  unicode.format_table(rows, [])
}

fn summary(plots: [Plot], season: Season, calendar: [Turns]) -> Text {
  claim result.contains("\nLoss    {one_place(grove_loss(plots, season, calendar))} of ")
  claim result.contains("\nTurns   {turns_used(plots, season, calendar)}\n")
  claim result.ends_with("\n{shortfalls(plots, calendar)}")

  full_yield = plots.sum(plot => plot.oil_litres.units)
  loss = grove_loss(plots, season, calendar)
  unwatered_loss = grove_loss(plots, season, List.filled(plots.size, schedule.no_turns(season)))
  used = turns_used(plots, season, calendar)
  from = if season.plan_from is some(date) { "\nFrom    {date}" } else { "" }
  """
    Season  {season.days[0].date} to {season.days[season.days.size - 1].date}{from}
    Turns   {used}
    Loss    {one_place(loss)} of {one_place(full_yield)} litres ({percent(loss, full_yield)})
    Saved   {one_place(unwatered_loss - loss)} litres, against {layout_of(season).saved_against}
    {shortfalls(plots, calendar)}
    """
}

fn turn_row(plot: Plot, season: Season, turns: [Size], day: Size) -> List<Text> {
  claim result.size == 6 and result[0] == "{season.days[day].date}" and result[2] == plot.name
  claim result[3] == "{turns[day]}"

  [
    "{season.days[day].date}",
    season.days[day].stage?.title else "-",
    plot.name,
    "{turns[day]}",
    one_place(turns[day] * ledger.turn_depth(plot, season.water)),
    one_place(schedule.cost_of_missing(plot, season, turns, day)),
  ]
}

fn watering(plots: [Plot], season: Season, calendar: [Turns]) -> Text {
  require calendar.size == plots.size

  // Each plot has a row for each day when it has turns, and there are no other rows.
  claim if section called {
    last section returned shown and result == shown
  } else {
    row_count(calendar, season.days.size) == 0
  }

  claim before section(_, rows, _) { rows.size == 1 + row_count(calendar, season.days.size) }
  claim before section(_, rows, _) {
    every at, plot in plots {
      every day in 0..season.days.size {
        if calendar[at][day] > 0 { rows.has(turn_row(plot, season, calendar[at], day)) }
      }
    }
  }

  var rows: List<List<Text>> = [
    ["Date", "Stage", "Plot", "Turns", "mm", "Litres lost if one is missed"],
  ]
  for day in 0..season.days.size {
    for plot_at, plot in plots {
      turns = calendar[plot_at]
      if turns[day] > 0 { rows.push(turn_row(plot, season, turns, day)) }
    }
  }

  if rows.size == 1 { return "Watering calendar\nNo turns.\n" }
  section("Watering calendar", rows, 3)
}

fn loss_row(plot: Plot, season: Season, turns: [Size]) -> List<Text> {
  claim shows_loss(result, plot, season, turns)

  entries = ledger.daily(plot, season, turns)
  loss = harvest.loss(plot, season, turns)
  unwatered_loss = harvest.loss(plot, season, schedule.no_turns(season))
  layout_of(season).losses.map(column => match column {
    :plot => plot.name
    :taken => "{plot.taken()}"
    :turns | :planned => "{turns.sum()}"
    :flowering => percent(harvest.stress_in(:flowering, season, entries), full_stress)
    :pit_hardening => percent(harvest.stress_in(:pit_hardening, season, entries), full_stress)
    :oil_formation => percent(harvest.stress_in(:oil_formation, season, entries), full_stress)
    :share => percent(loss, plot.oil_litres.units)
    :litres => one_place(loss)
    :unwatered | :not_watered_again => one_place(unwatered_loss)
  })
}

fn losses(plots: [Plot], season: Season, calendar: [Turns]) -> Text {
  claim last section returned shown and result == shown
  claim before section(_, rows, _) {
    rows.size == plots.size + 1
      and every at, plot in plots { rows[at + 1] == loss_row(plot, season, calendar[at]) }
  }

  var rows: List<List<Text>> = [layout_of(season).losses.map(column => "{column.heading}")]
  for at, plot in plots { rows.push(loss_row(plot, season, calendar[at])) }
  section("Stress in each stage, and expected loss of oil", rows, 1)
}

fn ledger_row(plot: Plot, season: Season, turns: [Size]) -> List<Text> {
  claim shows_ledger(result, plot, season, turns)

  total = ledger.total(ledger.daily(plot, season, turns))
  layout_of(season).ledger.map(column => match column {
    :plot => plot.name
    :start => one_place(total.start)
    :correction => signed_one_place(total.correction)
    :rain => one_place(total.rain)
    :irrigation => one_place(total.irrigation)
    :evaporation => one_place(total.evaporation)
    :uptake => one_place(total.uptake)
    :drainage => one_place(total.drainage)
    :end => one_place(total.end)
  })
}

fn ledgers(plots: [Plot], season: Season, calendar: [Turns]) -> Text {
  claim last section returned shown and result == shown
  claim before section(_, rows, _) {
    rows.size == plots.size + 1
      and every at, plot in plots { rows[at + 1] == ledger_row(plot, season, calendar[at]) }
  }

  var rows: List<List<Text>> = [layout_of(season).ledger.map(column => "{column.heading}")]
  for at, plot in plots { rows.push(ledger_row(plot, season, calendar[at])) }
  section("Water ledger, in mm", rows, 1)
}

pub fn text(plots: [Plot], season: Season, calendar: [Turns]) -> Text {
  claim result
    == summary(plots, season, calendar)
      + "\n"
      + watering(plots, season, calendar)
      + "\n"
      + losses(plots, season, calendar)
      + "\n"
      + ledgers(plots, season, calendar)

  [
    summary(plots, season, calendar),
    watering(plots, season, calendar),
    losses(plots, season, calendar),
    ledgers(plots, season, calendar),
  ].join("\n")
}
