fn refusal_of(text: Str) -> Text {
  _ = parse(text) catch e { return "{e}" }
  "accepted"
}

fn refusal(rows: Str) -> Text { refusal_of("date,rain_mm,et0_mm\n{rows}") }

test "reads a spreadsheet's export, to the nearest micrometre" {
  days =
    parse("\u{feff}ET0_mm, Date,rain_mm,wind\r\n4.56789, 2028-02-29,0,3\r\n5,2028-03-01,1.1,\r\n")
  expect days.map(day => "{day.date} {day.rain} {day.et0}")
    == ["2028-02-29 0 4568", "2028-03-01 1100 5000"]
}

test "refuses days that are missing, repeated or out of order" {
  expect refusal("") == "it lists no days"
  next = each("2027-05-04", "2027-05-02", "2027-05-01")
  expect refusal("2027-05-02,0,5\n{next},0,5") == "line 3: {next} isn't the day after 2027-05-02"
}

test "refuses a reading that can't be real" {
  reading = each("-99", "9999", "", "NaN", "inf", "dry")
  expect refusal("2027-05-02,{reading},5").contains("rain_mm")
  expect refusal("2027-05-02,0,{reading}").contains("et0_mm")
}

test "refuses a row of bare commas" {
  expect refusal("2027-05-02,0,5\n,,\n") == "date: must be a date, such as 2026-01-02, on line 3"
}

test "refuses a file that lacks a column" {
  expect parse("date,rain_mm\n2027-05-02,0") fails csv.RecordError { column: "et0_mm", .. }
}

test "a reading is accepted at its limit, and refused just past it" {
  expect refusal("2027-05-02,2000,50") == "accepted" and refusal("2027-05-02,0,0") == "accepted"
  expect refusal("2027-05-02,{each("2000.001", "-0.001")},5").contains("rain_mm")
  expect refusal("2027-05-02,0,{each("50.001", "-0.001")}").contains("et0_mm")
}

test "a station's export may follow each reading with a column of the same name" {
  days = parse("date,rain_mm,flag,et0_mm,flag\n2027-05-02,1,ok,5,ok\n")
  expect days.map(day => "{day.date} {day.rain} {day.et0}") == ["2027-05-02 1000 5000"]
}

table ExtraColumn | heading: Str {
  flag            | "flag"
  padded_flag     | " Flag "
  unnamed         | ""
  space           | " "
  near_miss       | "rain"
  semicolons      | "note;date;rain_mm;et0_mm"
  two_lines       | "\"wind,\nm/s\""
}

// Returns a header and two rows, with each extra column put in at its drawn position.
fn with_columns(extras: [(ExtraColumn, u8)], take columns: List<List<Text>>) -> Text {
  for (extra, at) in extras {
    columns.insert(Int(at) % (columns.size + 1), ["{extra.heading}", "7", "n/a"])
  }

  List.filled_by(3, line => columns.map(cells => cells[line]).join(",")).join("\n")
}

fn needed_columns() -> List<List<Text>> {
  [["Date", "2027-05-02", "2027-05-03"], ["rain_mm", "1", "2"], [" et0_mm", "5", "6"]]
}

test "no extra columns change the weather that is read" (extras: List<(ExtraColumn, u8)>) {
  expect parse(with_columns(extras, needed_columns())) == parse(with_columns([], needed_columns()))
}

test "a column that is needed can't come twice" (extras: List<(ExtraColumn, u8)>) {
  again: List<Text> = [each("date", "rain_mm", " Rain_MM", "et0_mm"), "3", "4"]
  expect parse(with_columns(extras, needed_columns() + [again])) fails csv.ParseError {
    kind: :duplicate_column,
    ..,
  }
}

// The ways in which spreadsheets differ, when they put semicolons between columns.
data Export { has_mark: Bool, has_quotes: Bool, has_crlf: Bool, has_points: Bool, is_french: Bool }

test "any export with semicolons is refused for them" (export: Export, extras: List<(Bool, u8)>) {
  var columns: List<List<Text>> = [
    ["date", "2027-05-02"],
    [if export.is_french { "pluie" } else { "rain_mm" }, "0"],
    ["et0_mm", if export.has_points { "4.5" } else { "4,5" }],
  ]

  for (has_comma, at) in extras {
    heading = if has_comma { "vent (m/s, max)" } else { "vent" }
    columns.insert(Int(at) % (columns.size + 1), ["{heading}", "1,5"])
  }

  quote = if export.has_quotes { "\"" } else { "" }
  lines = List.filled_by(2, line => columns.map(cells => "{quote}{cells[line]}{quote}").join(";"))
  mark = if export.has_mark { "\u{feff}" } else { "" }
  expect refusal_of(mark + lines.join(if export.has_crlf { "\r\n" } else { "\n" }))
    == "it has semicolons, and needs commas between columns and points in decimals"
}

test "a file with commas isn't blamed for a semicolon in a cell" {
  expect refusal_of("date,rain_mm,et0_mm,a;b\n2027-05-02,0,5,c;d") == "accepted"
  expect refusal_of("date,rain_mm,a;b\n2027-05-02,0,c;d").contains("et0_mm")
  expect refusal_of("date,rain_mm,et0_mm,a;b\n2027-05-02,0,5").contains("number of cells")
  expect refusal_of("date,rain_mm,et0_mm,\"a;b\n2027-05-02,0,5,c").contains("quote")
}
