import ./grove { Count, PastDay, Plot }
import ./season { Season }
import ./soil { Percent }
import ./weather

// A grove that is small enough to work out by hand. Its one plot's roots can reach 100 mm of water,
// which lasts ten days at the 10 mm a day of `dry_weather`. A turn gives it 30 mm.
pub const small_grove = """
  \{
    "water": \{"ration": 2, "turn_m3": 300, "days": ["2027-05-05", "2027-05-15", "2027-05-25"]},
    "crop": \{
      "flowering": \{"from": "2027-05-01", "to": "2027-05-10", "sensitivity": 0.6},
      "pit_hardening": \{"from": "2027-05-11", "to": "2027-05-20", "sensitivity": 0.2},
      "oil_formation": \{"from": "2027-05-21", "to": "2027-05-30", "sensitivity": 0.5},
      "depletion_fraction": 1
    },
    "plots": [\{
      "name": "Aïn", "hectares": 1, "oil_litres": 1000, "root_depth_cm": 50,
      "crop_coefficient": 1, "evaporation_coefficient": 0,
      "layers": [
        \{"thickness_cm": 50, "field_capacity_pct": 30, "wilting_point_pct": 10, "moisture_pct": 30}
      ]
    }]
  }
  """

// Oued is twice as large and as rich as Aïn, and its roots start with half the water.
pub fn two_plot_grove() -> Text {
  oued = """
    }, \{
    "name": "Oued", "hectares": 2, "oil_litres": 2000, "root_depth_cm": 50,
    "crop_coefficient": 1, "evaporation_coefficient": 0,
    "layers": [
      \{"thickness_cm": 50, "field_capacity_pct": 30, "wilting_point_pct": 10, "moisture_pct": 20}
    ]}]
    """

  small_grove.replace("}]", oued).replace(`"ration": 2`, `"ration": 3, "turns_per_day": 2`)
}

// Thirty days without rain.
pub fn dry_weather() -> Text {
  var text = "date,rain_mm,et0_mm\n"
  for day in 1..=30 { text.add("2027-05-{day.zero_pad(2)},0,10\n") }
  text
}

pub fn season_of(grove_json: Str, weather_csv: Str) -> Season {
  parsed = grove.parse(grove_json)
  Season.new(parsed.crop, parsed.water, weather.parse(weather_csv))
}

pub fn dry_season() -> Season { season_of(small_grove, dry_weather()) }

pub fn small_plot() -> Plot { grove.parse(small_grove).plots[0] }

// Returns the number of turns on each day of May, given the dates that have one.
pub fn turns_on(dates: [Int]) -> List<Size> {
  List.filled_by(30, day => dates.count(date => date == day + 1))
}

// Returns the plot with a record that has only this, on a date in May.
pub fn with_past(plot: Plot, date: Int, noted: PastDay) -> Plot {
  Plot {
    ..plot,
    past: List.filled_by(date, day => if day + 1 == date { noted } else { PastDay {} }),
  }
}

// A plot of 10 ha whose 10 cm of soil are at the wilting point at 14%. A percent is a millimetre.
pub fn thin_plot(name: Str, moisture_pct: Percent = 8) -> Plot {
  Plot {
    name,
    hectares: 10,
    oil_litres: 10_000,
    root_depth_cm: 10,
    crop_coefficient: 0.5,
    evaporation_coefficient: 0,
    layers: [
      soil.Layer { thickness_cm: 10, field_capacity_pct: 30, wilting_point_pct: 14, moisture_pct },
    ],
  }
}

// The first six days of May, with two for each stage. A `thin_plot` wants 2 mm a day, and a turn
// gives it 3.
pub fn short_season(ration: Count, dates: [Int], turns_per_day: Count? = none) -> Season {
  may = dry_season().days.map(day => day.date)
  crop = grove.Crop {
    flowering: grove.Period { from: may[0], to: may[1], sensitivity: 0.4 },
    pit_hardening: grove.Period { from: may[2], to: may[3], sensitivity: 0.2 },
    oil_formation: grove.Period { from: may[4], to: may[5], sensitivity: 0.6 },
    depletion_fraction: 1,
  }

  water = grove.Supply { ration, turn_m3: 300, days: dates.map(at => may[at - 1]), turns_per_day }
  Season.new(crop, water, may[..6].map(date => weather.Weather { date, rain: 0, et0: 4000 }))
}
