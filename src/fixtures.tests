import ./grove { Plot }
import ./season { Season }
import ./weather

// A grove that is small enough to work out by hand. Its one plot's roots can reach 100 mm of water,
// which lasts ten days at the 10 mm a day of `dry_weather`. A turn gives it 30 mm.
pub const small_grove = """
  \{
    "water": \{"ration": 2, "turn_m3": 300, "days": ["2027-05-05", "2027-05-15", "2027-05-25"]},
    "crop": \{
      "flowering": \{"from": "2027-05-01", "to": "2027-05-10", "sensitivity": 0.6},
      "pit_hardening": \{"from": "2027-05-11", "to": "2027-05-20", "sensitivity": 0.2},
      "oil_formation": \{"from": "2027-05-21", "to": "2027-05-30", "sensitivity": 0.5},
      "depletion_fraction": 1
    },
    "plots": [\{
      "name": "Aïn", "hectares": 1, "oil_litres": 1000, "root_depth_cm": 50,
      "crop_coefficient": 1, "evaporation_coefficient": 0,
      "layers": [
        \{"thickness_cm": 50, "field_capacity_pct": 30, "wilting_point_pct": 10, "moisture_pct": 30}
      ]
    }]
  }
  """

// Oued is twice as large and as rich as Aïn, and its roots start with half the water.
pub fn two_plot_grove() -> Text {
  oued = """
    }, \{
    "name": "Oued", "hectares": 2, "oil_litres": 2000, "root_depth_cm": 50,
    "crop_coefficient": 1, "evaporation_coefficient": 0,
    "layers": [
      \{"thickness_cm": 50, "field_capacity_pct": 30, "wilting_point_pct": 10, "moisture_pct": 20}
    ]}]
    """

  small_grove.replace("}]", oued).replace(`"ration": 2`, `"ration": 3, "turns_per_day": 2`)
}

// Thirty days without rain.
pub fn dry_weather() -> Text {
  var text = "date,rain_mm,et0_mm\n"
  for day in 1..=30 { text.add("2027-05-{day.zero_pad(2)},0,10\n") }
  text
}

pub fn season_of(grove_json: Str, weather_csv: Str) -> Season {
  parsed = grove.parse(grove_json)
  Season.new(parsed.crop, parsed.water, weather.parse(weather_csv))
}

pub fn dry_season() -> Season { season_of(small_grove, dry_weather()) }

pub fn small_plot() -> Plot { grove.parse(small_grove).plots[0] }

// Returns the number of turns on each day of May, given the dates that have one.
pub fn turns_on(dates: [Int]) -> List<Size> {
  List.filled_by(30, day => dates.count(date => date == day + 1))
}
