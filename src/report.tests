import unicode
import ./fixtures { dry_season, small_plot, turns_on }
import ./random_groves { NamePiece, name_of, random_grove, with_any_record }
import ./printed { calendar_in, cells_of }

expect [0, 1, 49, 50, 149, 150, 12_960].map(n => one_place(n))
  == ["0.0", "<0.1", "<0.1", "0.1", "0.1", "0.2", "13.0"]

expect [-1, -49, -50, -149, -150, 0, 150].map(n => signed_one_place(n))
  == ["-<0.1", "-<0.1", "-0.1", "-0.1", "-0.2", "0.0", "0.2"]

expect percent(123_499, 1_000_000) == "12.3%" and percent(0, 0) == "0.0%"

test "a loss or a stress that would round away isn't shown as none" {
  expect percent(each(1, 9, 10, 499), 1_000_000) == "<0.1%"
  expect percent(1, 1_000_000_000_000) == "<0.1%"
  expect percent(0, 1_000_000) == "0.0%" and percent(500, 1_000_000) == "0.1%"
}

test "says when turns are left unspent" {
  barren = Plot { ..small_plot(), oil_litres: 0 }
  shown = text([barren], dry_season(), [turns_on([])])
  expect shown.contains("0 of 2 spent, and 2 left because no turn saves oil\n")
  expect shown.contains("Watering calendar\nNo turns.\n")
}

test "says when turns are left because the days that need them are full" {
  var season = dry_season()
  season.water.turns_per_day = 0
  expect text([small_plot()], season, [turns_on([])])
    .contains("0 of 2 spent, and 2 left because no turn saves oil on a day that has room\n")
}

test "no water day remains only if there is a record, and none is on or after plan_from" {
  var season = dry_season()
  season.water.turns_per_day = 0
  season.plan_from = season.days[24].date
  expect why_left(season) == "no turn saves oil on a day that has room"
  season.plan_from = season.days[25].date
  expect why_left(season) == "no water day remains"
  season.water.days = []
  expect why_left(season) == "no water day remains"
  season.plan_from = none
  expect why_left(season) == "no turn saves oil on a day that has room"
}

test "a plot's name can't break the table or control the terminal" {
  plot = Plot { ..small_plot(), name: "a\nb\u{1b}[2J", min_turns: each(0, 2) }
  shown = text([plot], dry_season(), [turns_on([25])])
  expect not shown.contains("a\nb") and not shown.contains("\u{1b}")
}

test "a short plot has one line, with its name as the tables show it" {
  (name, seen) =
    each(("عين 2", "عين 2"), ("a\nShort b", "a\u{fffd}Short b"), ("\u{2067}a", "\u{fffd}a"))
  plot = Plot { ..small_plot(), name, min_turns: Int.max_value() }
  expect shortfalls([plot], [turns_on([25])])
    == "Short   {seen} gets 1 of its 9223372036854775807\n"
}

test "a plot that has its minimum, or more, isn't named" {
  plot = Plot { ..small_plot(), min_turns: each(0, 1, 2) }
  expect shortfalls([plot], [turns_on([5, 25])]) == ""
}

fn number(cell: Str) -> F64 {
  cell.replace("<", "").to_float() else panic("not a number: {cell}")
}

test "each printed ledger balances within its rounding" (seed: u64) {
  (plots, season) = with_any_record(random_grove(seed), seed)
  shown = ledgers(plots, season, schedule.plan(plots, season))
  rows = shown.lines()
  expect rows.size == 2 + plots.size
  for row in rows[2..] {
    cells = cells_of(row)
    mm = cells[1..].map(cell => number(cell))

    // Rounding moves a cell by up to 0.05 mm, and "<0.1" is read here as 0.1.
    allowed = 0.05 * F64(mm.size + row.count("<"))
    expect mm.size == if season.has_record() { 8 } else { 7 }
    expect (mm[..mm.size - 4].sum() - mm[mm.size - 4..].sum()).abs() <= allowed
  }
}

test "the printed calendar has every turn, for its own plot and on water days only" (seed: u64) {
  (plots, season) = random_grove(seed)
  calendar = schedule.plan(plots, season)
  shown = watering(plots, season, calendar)
  expect calendar_in(shown, plots, season) == calendar
  for row in shown.lines()[2..] {
    expect season.water.days.any(date => "{date}" == cells_of(row)[0])
  }
}

// U+200E is an invisible left-to-right letter. Without it, the figures after an Arabic name join
// the name's run of text, and are shown in reverse order.
test "an Arabic name leaves each figure under its own header" {
  plot = Plot { ..small_plot(), name: "عين 2" }
  rows = text([plot], dry_season(), [turns_on([25])]).lines().filter(row => row.contains("عين"))
  expect rows.size == 3
  for row in rows {
    expect row.starts_with("\u{200e}") and row.contains("عين 2\u{200e}  ")
  }
}

// Returns the direction that a character gives to the digits and spaces after it, by UAX #9.
fn direction_of(c: Char) -> Direction? {
  if c is '\u{200f}' | '\u{2067}' { return :right_to_left }
  if c == '\u{200e}' { return :left_to_right }
  if not unicode.is_letter(c) { return none }
  if unicode.script(c) is :arabic | :hebrew | :adlam { :right_to_left } else { :left_to_right }
}

type Direction = left_to_right | right_to_left

test "whatever a plot is called, its rows and their figures run from left to right" (
  pieces: List<NamePiece>,
) {
  name = name_of(pieces) else return
  shown = text([Plot { ..small_plot(), name }], dry_season(), [turns_on([25])])

  // Each table ends with the plot's row, and the row with this many figures.
  tables = shown.split_text("\n\n").list()
  for (table_at, figure_count) in [(1, 3), (2, 7), (3, 7)] {
    some(row) = tables[table_at].lines().last() else panic("a table has rows")
    expect row.chars.filter_map(c => direction_of(c)).first() != :right_to_left

    var before: Str = row
    for _ in 0..figure_count {
      before = before.cut_last(' ').0.trim_end()
      expect before.chars.filter_map(c => direction_of(c)).last() != :right_to_left
    }
  }
}

// Returns what a reader can see of the name in a plot's printed ledger, which starts with 150 mm.
fn seen_name(name: grove.Name) -> Text {
  shown = ledgers([Plot { ..small_plot(), name }], dry_season(), [turns_on([])])
  row = shown.lines()[2].cut_text("150.0").0
  seen = row.chars.filter(c => not unicode.is_default_ignorable(c)).map(c => "{c}").join("")
  unicode.words(seen).join(" ")
}

test "an accepted name can be seen, and told from every other accepted name" (
  pieces: List<NamePiece>,
  at: u8,
) {
  name = name_of(pieces) else return
  expect not seen_name(name).is_empty()

  // The two names differ in one place.
  (start, end) = (pieces[..Int(at) % (pieces.size + 1)], pieces[Int(at) % (pieces.size + 1)..])
  names = NamePiece.all.filter_map(piece => name_of(start + [piece] + end)) + [name]
  seen = names.map(one => seen_name(one))
  for first in 0..names.size {
    for second in 0..first {
      if seen[first] != seen[second] { continue }
      plots = [names[first], names[second]].map(one => Plot { ..small_plot(), name: one })
      expect grove.Plots.of(plots) is none
    }
  }
}
