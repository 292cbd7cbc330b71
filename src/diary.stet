// Writes each plot's ledger for each day as CSV, for a spreadsheet.
import csv
import ./grove { Plot }
import ./harvest
import ./ledger
import ./schedule { Turns }
import ./season { Season }

const header: List<Text> = [
  "plot", "date", "stage", "turns", "start_mm", "rain_mm", "irrigation_mm", "evaporation_mm",
  "uptake_mm", "drainage_mm", "end_mm", "stress_pct",
]

// The model counts in thousandths of a millimetre, so the rows balance exactly.
type Millimetres = Decimal(3)
type Percentage = Decimal(4)

// Passes the text to `add` one plot at a time, as a large grove's can be long.
pub fn write<E>(plots: [Plot], season: Season, calendar: [Turns], add: fn([u8]) fails E) {
  // The plots are stepped in order, each with its own turns.
  claim before ledger.daily(plot, same_season, turns) {
    ledger.daily.calls.size < plots.size
      and plot == plots[ledger.daily.calls.size]
      and turns == calendar[ledger.daily.calls.size]
      and same_season == season
  }

  var out = csv.Writer.for_people(',', [:words], line_ending: :lf)
  for heading in header { out.write_cell(heading) }
  if season.has_record() { out.write_cell("correction_mm") }
  out.end_row()
  add(out.take_text())
  for plot_at, plot in plots {
    turns = calendar[plot_at]
    for at, entry in ledger.daily(plot, season, turns) {
      day = season.days[at]
      out.write_cell(plot.name)
      out.write_cell("{day.date}")
      out.write_cell(day.stage?.name else "")
      out.write_cell("{plot.taken_on(at) + turns[at]}")
      for amount in entry.amounts() { out.write_cell("{Millimetres.units(amount)}") }
      out.write_cell("{Percentage.units(harvest.stress_of(entry.uptake, entry.demand))}")
      out.end_row()
      if season.has_record() {
        // The writer would put a negative number in quotes, which the last cell doesn't need.
        add("{out.take_text().trim_suffix("\n")},{Millimetres.units(entry.correction)}\n")
      }
    }

    add(out.take_text())
  }
}
