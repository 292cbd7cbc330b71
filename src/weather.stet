// Reads the season's weather from CSV.
import csv
import time
import ./units { Water }

pub data Weather {
  date: time.Date,
  rain: Water,
  et0: Water,  // reference evapotranspiration, which is how much a watered lawn would use
}

// Both limits are beyond any record. They catch the 9999 or -99 that stations write for no reading.
type RainMm = F64 where 0.0 <= it <= 2000.0, "must be 0 to 2000"
type Et0Mm = F64 where 0.0 <= it <= 50.0, "must be 0 to 50"

data Row { date: time.Date, rain_mm: RainMm, et0_mm: Et0Mm }
Row is csv.Csv

pub type WeatherError =
  | semicolons
  | no_days
  | not_next_day(line: Int, date: time.Date, previous: time.Date)

WeatherError is Shown {
  fn text(self) -> LogLine {
    match self {
      :semicolons => "it has semicolons, and needs commas between columns and points in decimals"
      :no_days => "it lists no days"
      :not_next_day(line, date, previous) => "line {line}: {date} isn't the day after {previous}"
    }
  }
}

fn to_water(mm: F64) -> Water {
  (mm * 1000.0).round().to_int() else panic("Row limits its numbers")
}

fn column_name(heading: Str) -> Text { heading.trim().lower_ascii() }

// Returns the first row, or nothing if it can't be read with this separator.
fn headings(text: Str, separator: csv.Separator) -> List<Text> {
  var header = csv.reader(text, separator)
  _ = header.next() catch csv.ParseError(_) { return [] }
  header.row
}

// A file with commas may have a semicolon in a heading, so this is false if commas find any column
// that is needed.
fn has_semicolons_between_columns(text: Str) -> Bool {
  needed = csv.column_names<Row>()
  headings(text, ';').size > 1
    and not headings(text, ',').any(heading => needed.has(column_name(heading)))
}

// The CSV reader refuses any repeated heading, but a station may put a "flag" after each reading.
// So a column that isn't needed gets a number if its heading has come before.
fn with_repeats_numbered(text: Str) -> Text {
  var header = csv.reader(text, ','), earlier = Set<Text>(), changes = List<csv.Change>()
  if not header.next() { return "{text}" }
  needed = csv.column_names<Row>()
  for at, heading in header.row {
    name = column_name(heading)
    if heading.is_empty() or needed.has(name) or earlier.add(name) { continue }
    changes.push(:set(header.row_number, at, "{heading} (column {at + 1})"))
  }

  csv.with_changes(text, csv.Writer.for_programs(','), changes) catch csv.MissingRow(_) {
    panic("the header is a row")
  }
}

// Returns at least one day, and the days follow each other with no gap.
pub fn parse(text: Str) -> List<Weather> {
  claim if succeeds {
    not result.is_empty() and every at in 1..result.size {
      time.days_between(result[at - 1].date, result[at].date) == 1
    }
  }

  if has_semicolons_between_columns(text) { fail WeatherError.semicolons }

  readable = with_repeats_numbered(text)
  var reader = csv.named_reader(readable, ','), days = List<Weather>()
  reader.rename_columns(heading => column_name(heading))
  while reader.next() {
    row = reader.decode<Row>(csv.RecordOptions { trim_cells: true })
    if days.last() is some(previous) and time.days_between(previous.date, row.date) != 1 {
      fail WeatherError.not_next_day(reader.line, row.date, previous.date)
    }

    days.push(Weather { date: row.date, rain: to_water(row.rain_mm), et0: to_water(row.et0_mm) })
  }

  if days.is_empty() { fail WeatherError.no_days }
  days
}
