// Writes each plot's ledger for each day as CSV, for a spreadsheet.
import csv
import ./grove { Plot }
import ./harvest
import ./ledger { Ledger }
import ./schedule { Turns }
import ./season { Day, Season }

// Each name is its column's heading.
type Column =
  | plot
  | date
  | stage
  | turns
  | start_mm
  | rain_mm
  | irrigation_mm
  | evaporation_mm
  | uptake_mm
  | drainage_mm
  | end_mm
  | stress_pct
  | correction_mm

fn columns_of(season: Season) -> List<Column> {
  Column.all.filter(column => column is not :correction_mm or season.has_record())
}

// The model counts in thousandths of a millimetre, so the rows balance exactly.
type Millimetres = Decimal(3)
type Percentage = Decimal(4)

// A plot's name as a cell that a spreadsheet won't run or change. After a name that needs such
// care, the next cells are quoted too, so that a spreadsheet can't join them to it.
data NameCell { text: Text, quotes_row: Bool }

// The CSV writer decides both, on a row of two cells. It can't write the real rows, because it
// would put a negative correction in quotes. Their other cells never need escaping.
fn NameCell.new(name: Str) -> NameCell {
  var writer = csv.Writer.for_people(',', [:words])
  writer.write_cell(name)
  writer.write_cell("0")
  sample = writer.take_text()
  (text, some(next)) = sample.cut_last(',') else panic("the row has two cells")
  NameCell { text, quotes_row: next.starts_with("\"") }
}

// One plot's day. Its turns are both the taken and the planned ones.
data Row { name: read NameCell, day: Day, turns: Int, entry: Ledger }

fn Row.cell(self, column: Column) -> Text {
  text: Text = match column {
    :plot => @name.text
    :date => "{@day.date}"
    :stage => @day.stage?.name else ""
    :turns => "{@turns}"
    :start_mm => "{Millimetres.units(@entry.start)}"
    :rain_mm => "{Millimetres.units(@entry.rain)}"
    :irrigation_mm => "{Millimetres.units(@entry.irrigation)}"
    :evaporation_mm => "{Millimetres.units(@entry.evaporation)}"
    :uptake_mm => "{Millimetres.units(@entry.uptake)}"
    :drainage_mm => "{Millimetres.units(@entry.drainage)}"
    :end_mm => "{Millimetres.units(@entry.end)}"
    :stress_pct => "{Percentage.units(harvest.stress_of(@entry.uptake, @entry.demand))}"
    :correction_mm => "{Millimetres.units(@entry.correction)}"
  }

  // The name has its own quotes, and the correction never has any.
  if @name.quotes_row and column is not :plot | :correction_mm { "\"{text}\"" } else { text }
}

// Passes the text to `add` one plot at a time, as a large grove's can be long.
pub fn write<E>(plots: [Plot], season: Season, calendar: [Turns], add: fn([u8]) fails E) {
  // The plots are stepped in order, each with its own turns.
  claim before ledger.daily(plot, same_season, turns) {
    ledger.daily.calls.size < plots.size
      and plot == plots[ledger.daily.calls.size]
      and turns == calendar[ledger.daily.calls.size]
      and same_season == season
  }

  columns = columns_of(season)
  add(columns.map(column => column.name).join(",") + "\n")
  for plot_at, plot in plots {
    name = NameCell.new(plot.name)
    planned = calendar[plot_at]
    var lines = ""
    for at, entry in ledger.daily(plot, season, planned) {
      row = Row { name, day: season.days[at], turns: plot.taken_on(at) + planned[at], entry }
      lines.add(columns.map(column => row.cell(column)).join(","))
      lines.push('\n')
    }

    add(lines)
  }
}
