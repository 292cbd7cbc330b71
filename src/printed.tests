// Reads what the command prints, and checks NOTES.md's rules on that. It is given no calendar, so
// every figure is held to the record and the turns that were printed.
import csv
import ./grove { Plot, Stage }
import ./harvest
import ./ledger { Ledger }
import ./season { Season }

// Each plot's number of planned turns on each day.
pub type Calendar = List<List<Size>>

// Columns are at least two spaces apart, and a cell may have single ones. A direction mark is
// invisible, so it is part of no cell.
pub fn cells_of(row: Str) -> List<Text> {
  row.replace("\u{200e}", "")
    .split_text("  ")
    .map(cell => "{cell.trim()}")
    .filter(cell => not cell.is_empty())
}

// Returns the rows below a table's title and header.
fn table_of(report: Str, title: Str) -> List<List<Text>> {
  section = report.split_text("\n\n").first_where(part => part.starts_with(title))
    else panic("the report has no {title}")
  section.lines()[2..].map(row => cells_of(row))
}

fn number(cell: Str) -> F64 { cell.to_float() else panic("not a number: {cell}") }

fn expect_rounded(cell: Str, exact: F64) {
  expect cell.starts_with("-") == (exact < 0.0)
  if exact < 0.0 { return expect_rounded(cell[1..], -exact) }
  match cell {
    "0.0" => expect exact == 0.0
    "<0.1" => expect 0.0 < exact < 0.05
    else => expect (number(cell) - exact).abs() < 0.050_001
  }
}

// The model counts thousandths of a litre, and of a millimetre.
fn expect_amount(cell: Str, thousandths: Int) { expect_rounded(cell, F64(thousandths) / 1000.0) }

fn expect_percent(cell: Str, part: Int, whole: Int) {
  expect cell.ends_with("%")
  expect_rounded(cell.trim_suffix("%"), if whole == 0 { 0.0 } else { F64(100 * part) / F64(whole) })
}

fn unwatered_loss(plot: Plot, season: Season) -> Int {
  harvest.loss(plot, season, season.days.map(_ => Size(0)))
}

fn taken_by(plot: Plot) -> Int { plot.past.sum(day => day.turns) }

pub fn calendar_in(report: Str, plots: [Plot], season: Season) -> Calendar {
  var calendar = plots.map(_ => season.days.map(_ => Size(0)))
  for cells in table_of(report, "Watering calendar") {
    day = season.days.find_where(day => "{day.date}" == cells[0]) else panic("no day {cells[0]}")
    plot = plots.find_where(plot => plot.name == cells[2]) else panic("no plot {cells[2]}")
    calendar[plot][day] += cells[3].to_int() else panic("{cells[3]} isn't a whole number of turns")
  }

  calendar
}

// Checks the order of the calendar's rows, and what each says of its turns.
pub fn expect_turns_add_up(report: Str, plots: [Plot], season: Season) {
  calendar = calendar_in(report, plots, season)
  var rows = table_of(report, "Watering calendar").reversed()
  for day_at, day in season.days {
    for plot_at, plot in plots {
      turns = calendar[plot_at]
      if turns[day_at] == 0 { continue }
      some([date, stage, name, _, mm, cost]) = rows.pop() else panic("a row lacks a cell")
      expect date == "{day.date}" and stage == (day.stage?.title else "-") and name == plot.name
      expect_amount(mm, ledger.daily(plot, season, turns)[day_at].irrigation)

      var fewer = copy turns
      fewer[day_at] -= 1
      expect_amount(cost, harvest.loss(plot, season, fewer) - harvest.loss(plot, season, turns))
      expect cost != "0.0"
    }
  }

  expect rows.is_empty()
}

// Rule 6, for each plot.
pub fn expect_losses_of_calendar(report: Str, plots: [Plot], season: Season) {
  calendar = calendar_in(report, plots, season)
  rows = table_of(report, "Stress in each stage")
  expect rows.size == plots.size
  for at, plot in plots {
    var row = copy rows[at]
    if season.has_record() { expect row.remove(1) == "{taken_by(plot)}" }
    [name, turns, _, _, _, share, litres, unwatered] = row else panic("a row lacks a cell")
    expect name == plot.name and turns == "{calendar[at].sum()}"

    entries = ledger.daily(plot, season, calendar[at])
    for stage in Stage.all {
      stress = harvest.stress_in(stage, season, entries)
      expect_percent(row[2 + Int(stage)], stress, harvest.full_stress)
    }

    loss = harvest.loss(plot, season, calendar[at])
    expect_percent(share, loss, plot.oil_litres.units)
    expect_amount(litres, loss)
    expect_amount(unwatered, unwatered_loss(plot, season))
  }
}

// Rules 6 and 8, for the whole grove.
pub fn expect_summary_of_calendar(report: Str, plots: [Plot], season: Season) {
  calendar = calendar_in(report, plots, season)
  var lines = report.lines()
  if season.plan_from is some(from) { expect lines.remove(1) == "From    {from}" }

  (taken, planned) = (plots.sum(plot => taken_by(plot)), calendar.sum(turns => turns.sum()))
  used = if season.has_record() {
    "Turns   {taken} taken and {planned} planned of {season.water.ration}"
  } else {
    "Turns   {planned} of {season.water.ration} spent"
  }

  left = season.water.ration - taken - planned
  expect left >= 0
  expect if left == 0 { lines[1] == used } else { lines[1].starts_with("{used}, and {left} left ") }

  loss = List.filled_by(plots.size, at => harvest.loss(plots[at], season, calendar[at])).sum()
  crop = plots.sum(plot => plot.oil_litres.units)
  ["Loss", lost, "of", whole, "litres", share] = lines[2].words().list() else panic("{lines[2]}")
  expect_amount(lost, loss)
  expect_amount(whole, crop)
  expect_percent(share.trim_prefix("(").trim_suffix(")"), loss, crop)

  ["Saved", saved, ..] = lines[3].words().list() else panic("{lines[3]}")
  expect_amount(saved, plots.sum(plot => unwatered_loss(plot, season)) - loss)

  var short_lines = List<Text>()
  for at, plot in plots {
    turns = taken_by(plot) + calendar[at].sum()
    if turns < plot.min_turns {
      short_lines.push("Short   {plot.name} gets {turns} of its {plot.min_turns}")
    }
  }

  expect lines[4..].map(line => "{line}").first_items(short_lines.size + 2)
    == short_lines + ["", "Watering calendar"]
}

// The terms of the balance but the correction, in the order of the printed headers.
fn terms_of(entry: Ledger) -> List<Int> {
  [
    entry.start,
    entry.rain,
    entry.irrigation,
    entry.evaporation,
    entry.uptake,
    entry.drainage,
    entry.end,
  ]
}

// Rule 5. A ledger for the wrong turns balances too, so this ties each to its plot's printed turns.
pub fn expect_ledgers_of_calendar(report: Str, plots: [Plot], season: Season) {
  calendar = calendar_in(report, plots, season)
  rows = table_of(report, "Water ledger")
  expect rows.size == plots.size
  for at, plot in plots {
    var row = copy rows[at]
    entries = ledger.daily(plot, season, calendar[at])
    if season.has_record() {
      expect_amount(row.remove(2), entries.sum(entry => entry.correction))
    }

    expect row.size == 8 and row[0] == plot.name

    days = entries.map(entry => terms_of(entry))
    expect_amount(row[1], days[0][0])
    for term in 1..=5 { expect_amount(row[1 + term], days.sum(terms => terms[term])) }

    expect_amount(row[7], days[days.size - 1][6])

    // Ten cubic metres on a hectare are a millimetre, and a turn's depth is rounded to 0.001 mm.
    turns = F64(taken_by(plot) + calendar[at].sum())
    mm = turns * F64(season.water.turn_m3) / F64(plot.hectares) / 10.0
    expect (number(row[3]) - mm).abs() < 0.050_001 + 0.001 * turns
  }
}

type Millimetres = Decimal(3)

data DailyRow {
  plot: Text,
  date: Text,
  stage: Text?,
  turns: Size,
  start_mm: Millimetres,
  rain_mm: Millimetres,
  irrigation_mm: Millimetres,
  evaporation_mm: Millimetres,
  uptake_mm: Millimetres,
  drainage_mm: Millimetres,
  end_mm: Millimetres,
  stress_pct: F64,
}

DailyRow is csv.Csv

data Corrected { correction_mm: Millimetres }
Corrected is csv.Csv

// Rule 5, for the output of --daily. Its turns have to be those of the record and the report.
pub fn expect_diary_of_calendar(diary: Str, report: Str, plots: [Plot], season: Season) {
  calendar = calendar_in(report, plots, season)
  expect diary.lines()[0].ends_with(",stress_pct,correction_mm") == season.has_record()
  var reader = csv.named_reader(diary, ',')
  for at, plot in plots {
    entries = ledger.daily(plot, season, calendar[at])
    for day_at, day in season.days {
      expect reader.next()
      row = reader.decode<DailyRow>()
      expect row.plot == plot.name and row.date == "{day.date}"
      expect (row.stage else "") == (day.stage?.name else "")
      expect row.turns == (plot.past.get(day_at)?.turns else 0) + calendar[at][day_at]

      correction_mm: Millimetres = if season.has_record() {
        reader.decode<Corrected>().correction_mm
      } else {
        0
      }

      expect row.start_mm + correction_mm + row.rain_mm + row.irrigation_mm
        == row.evaporation_mm + row.uptake_mm + row.drainage_mm + row.end_mm

      entry = entries[day_at]
      amounts = [
        row.start_mm,
        row.rain_mm,
        row.irrigation_mm,
        row.evaporation_mm,
        row.uptake_mm,
        row.drainage_mm,
        row.end_mm,
      ]
      expect amounts.map(mm => mm.units) == terms_of(entry)
      expect correction_mm.units == entry.correction

      met = if entry.demand == 0 { 1.0 } else { F64(entry.uptake) / F64(entry.demand) }
      expect (row.stress_pct - 100.0 * (1.0 - met)).abs() < 0.000_101
    }
  }

  expect not reader.next()
}
