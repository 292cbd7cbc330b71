// Writes a test's plots and season as the files that the command reads.
import json
import ./grove { Grove, Plot }
import ./record
import ./season { Season }

// Returns the two files that describe a grove: its JSON, and its weather's CSV.
pub fn files_of(plots: [Plot], season: Season) -> (Text, Text) {
  var weather_csv = "date,rain_mm,et0_mm\n"
  for day in season.days {
    weather_csv.add("{day.date},{F64(day.rain) / 1000.0},{F64(day.et0) / 1000.0}\n")
  }

  (json.encode(Grove { water: season.water, crop: season.crop, plots: copy plots }), weather_csv)
}

// Returns the record's JSON, with the latest entries first, or none if there is no record.
pub fn record_of(plots: [Plot], season: Season) -> Text? {
  var so_far = record.Record { plan_from: try season.plan_from }
  for at, day in reverse season.days {
    for plot in plots {
      past = plot.past[at]
      if past.turns > 0 {
        so_far.turns.push(record.TurnEntry { plot: plot.name, date: day.date, count: past.turns })
      }

      if past.reading is some(moisture_pct) {
        so_far.readings.push(record.ReadingEntry { plot: plot.name, date: day.date, moisture_pct })
      }
    }
  }

  json.encode(so_far)
}
