// A grove's calendar, lined up with its weather.
import time
import ./grove { Crop, Stage, Supply }
import ./units { Water }
import ./weather { Weather }

pub data Day { date: time.Date, rain: Water, et0: Water, stage: Stage? }

// A date in the grove file that the weather doesn't cover.
pub type NoWeather = water_day(time.Date) | stage(Stage, time.Date)

NoWeather is Shown {
  fn text(self) -> LogLine {
    match self {
      :water_day(date) => "it doesn't cover {date}, which is a water day"
      :stage(stage, date) => "it doesn't cover {date}, which is in {stage.name}"
    }
  }
}

pub data Season {
  days: List<Day>,
  crop: Crop,
  water: Supply,
  plan_from: time.Date? = none,  // none if there is no record, and the whole season is planned
}

// Returns none if the weather doesn't cover the date.
pub fn Season.position_of(self, date: time.Date) -> Size? {
  @days.find_where(day => day.date == date)
}

pub fn Season.has_record(self) -> Bool { @plan_from is not none }

pub fn Season.is_past(self, date: time.Date) -> Bool { @plan_from is some(from) and date < from }

// Whether this is a water day that isn't past.
pub fn Season.can_plan_on(self, date: time.Date) -> Bool {
  not @is_past(date) and @water.days.has(date)
}

// The season lasts as long as the weather, which must have no gaps.
pub fn Season.new(crop: Crop, water: Supply, forecast: [Weather]) -> Season {
  claim if succeeds {
    result.crop == crop and result.water == water and result.days.size == forecast.size
  }

  claim if succeeds {
    every at, day in result.days {
      day.date == forecast[at].date
        and day.rain == forecast[at].rain
        and day.et0 == forecast[at].et0
    }
  }

  claim if succeeds {
    every day in result.days {
      (day.stage == :flowering) == (crop.flowering.from <= day.date <= crop.flowering.to)
        and (day.stage == :pit_hardening)
          == (crop.pit_hardening.from <= day.date <= crop.pit_hardening.to)
        and (day.stage == :oil_formation)
          == (crop.oil_formation.from <= day.date <= crop.oil_formation.to)
    }
  }

  dates = Set.of(forecast.map(day => day.date))
  for stage in Stage.all {
    period = crop.period(stage)
    for date in [period.from, period.to] {
      if not dates.has(date) { fail NoWeather.stage(stage, date) }
    }
  }

  for date in water.days {
    if not dates.has(date) { fail NoWeather.water_day(date) }
  }

  days = forecast.map(day => {
    stage = Stage.all.first_where(stage => crop.period(stage).has(day.date))
    Day { date: day.date, rain: day.rain, et0: day.et0, stage }
  })

  Season { days, crop, water }
}
