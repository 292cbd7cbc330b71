import time
import ./grove { Count, CubicMetres, Litres, PastDay, Plot }
import ./season { Season }
import ./soil { Percent }
import ./units { Fraction }
import ./weather

// A grove that is small enough to work out by hand. Its one plot's roots can reach 100 mm of water,
// which lasts ten days at the 10 mm a day of `dry_weather`. A turn gives it 30 mm.
pub const small_grove = """
  \{
    "water": \{"ration": 2, "turn_m3": 300, "days": ["2027-05-05", "2027-05-15", "2027-05-25"]},
    "crop": \{
      "flowering": \{"from": "2027-05-01", "to": "2027-05-10", "sensitivity": 0.6},
      "pit_hardening": \{"from": "2027-05-11", "to": "2027-05-20", "sensitivity": 0.2},
      "oil_formation": \{"from": "2027-05-21", "to": "2027-05-30", "sensitivity": 0.5},
      "depletion_fraction": 1
    },
    "plots": [\{
      "name": "Aïn", "hectares": 1, "oil_litres": 1000, "root_depth_cm": 50,
      "crop_coefficient": 1, "evaporation_coefficient": 0,
      "layers": [
        \{"thickness_cm": 50, "field_capacity_pct": 30, "wilting_point_pct": 10, "moisture_pct": 30}
      ]
    }]
  }
  """

// Oued is twice as large and as rich as Aïn, and its roots start with half the water.
pub fn two_plot_grove() -> Text {
  oued = """
    }, \{
    "name": "Oued", "hectares": 2, "oil_litres": 2000, "root_depth_cm": 50,
    "crop_coefficient": 1, "evaporation_coefficient": 0,
    "layers": [
      \{"thickness_cm": 50, "field_capacity_pct": 30, "wilting_point_pct": 10, "moisture_pct": 20}
    ]}]
    """

  small_grove.replace("}]", oued).replace(`"ration": 2`, `"ration": 3, "turns_per_day": 2`)
}

// Thirty days without rain.
pub fn dry_weather() -> Text {
  var text = "date,rain_mm,et0_mm\n"
  for day in 1..=30 { text.add("2027-05-{day.zero_pad(2)},0,10\n") }
  text
}

pub fn season_of(grove_json: Str, weather_csv: Str) -> Season {
  parsed = grove.parse(grove_json)
  Season.new(parsed.crop, parsed.water, weather.parse(weather_csv))
}

pub fn dry_season() -> Season { season_of(small_grove, dry_weather()) }

pub fn small_plot() -> Plot { grove.parse(small_grove).plots[0] }

// Returns the number of turns on each day of May, given the dates that have one.
pub fn turns_on(dates: [Int]) -> List<Size> {
  List.filled_by(30, day => dates.count(date => date == day + 1))
}

// Returns the plot with a record that has only this, on a date in May.
pub fn with_past(plot: Plot, date: Int, noted: PastDay) -> Plot {
  Plot {
    ..plot,
    past: List.filled_by(date, day => if day + 1 == date { noted } else { PastDay {} }),
  }
}

// A plot of 10 ha whose 10 cm of soil are at the wilting point at 14%. A percent is a millimetre.
pub fn thin_plot(name: Str, moisture_pct: Percent = 8) -> Plot {
  Plot {
    name,
    hectares: 10,
    oil_litres: 10_000,
    root_depth_cm: 10,
    crop_coefficient: 0.5,
    evaporation_coefficient: 0,
    layers: [
      soil.Layer { thickness_cm: 10, field_capacity_pct: 30, wilting_point_pct: 14, moisture_pct },
    ],
  }
}

// A `thin_plot` at the wilting point, so that single turns help it. Each gives it 1 mm.
pub fn wide_plot(name: Str, oil_litres: Litres, min_turns: Count = 0) -> Plot {
  Plot { ..thin_plot(name, 14), hectares: 30, oil_litres, min_turns }
}

// A hectare with 10 cm of soil, at the wilting point at 10%. A percent is a millimetre.
pub fn hectare(
  name: Str,
  oil_litres: Litres,
  moisture_pct: Percent = 10,
  min_turns: Count = 0,
) -> Plot {
  var plot = Plot { ..thin_plot(name, moisture_pct), hectares: 1, oil_litres, min_turns }
  plot.layers[0].wilting_point_pct = 10
  plot
}

// The setting of a `short_season`. At 4 mm of ET0, a `thin_plot` or a `hectare` wants 2 mm a day.
pub data Month {
  number: Int,
  sensitivities: [Fraction; 3],
  turn_m3: CubicMetres,
  et0_mm: List<Int> = [4, 4, 4, 4, 4, 4],  // for each day from the 1st
}

// A turn gives a `thin_plot` 3 mm.
pub const may = Month { number: 5, sensitivities: [0.4, 0.2, 0.6], turn_m3: 300 }

// A turn gives a `hectare` 4 mm.
pub const june = Month { number: 6, sensitivities: [0.5, 0.2, 0.4], turn_m3: 40 }
pub const july = Month { ..june, number: 7 }

// The first days of the month, with no rain, and water on these dates. Each stage has a third of
// the days, and any that are left over come first.
pub fn short_season(
  ration: Count,
  dates: [Int],
  turns_per_day: Count? = none,
  month: Month = may,
) -> Season {
  forecast = List.filled_by(month.et0_mm.size, at => weather.Weather {
    date: time.Date { year: 2027, month: month.number, day: at + 1 },
    rain: 0,
    et0: month.et0_mm[at] * 1000,
  })

  (third, left_over) = (forecast.size / 3, forecast.size % 3)
  periods = List.filled_by(3, at => grove.Period {
    from: forecast[left_over + at * third].date,
    to: forecast[left_over + (at + 1) * third - 1].date,
    sensitivity: month.sensitivities[at],
  })

  crop = grove.Crop {
    flowering: periods[0],
    pit_hardening: periods[1],
    oil_formation: periods[2],
    depletion_fraction: 1,
  }

  days = dates.map(date => forecast[date - 1].date)
  Season.new(crop, grove.Supply { ration, turn_m3: month.turn_m3, days, turns_per_day }, forecast)
}

pub const example_grove: Str = embed "../example/grove.json"
pub const example_weather: Str = embed "../example/weather.csv"
pub const example_record: Str = embed "../example/record.json"
