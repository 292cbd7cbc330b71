import cli
import io
import ./diary
import ./grove
import ./record
import ./report
import ./schedule
import ./season { Season }
import ./weather

// Spends a ration of irrigation turns on the olive plots and days where they save the most oil.
data Options {
  grove: cli.File,    // JSON that describes the plots, the crop and the water
  weather: cli.File,  // CSV with the columns date, rain_mm and et0_mm
  so_far: cli.File?,  // plan the rest of the season, given this JSON of turns taken and readings
  daily: Bool,        // print each plot's ledger for each day as CSV, in place of the report
}

Options is cli.Cli {
  grove as "GROVE", weather as "WEATHER", so_far as "--so-far RECORD"
}

type Failure { exit_code: u8, message: LogLine }

fn invalid(file: cli.File, reason: LogLine) -> Failure {
  Failure { exit_code: 1, message: "{file}: {reason}" }
}

fn read_input(file: cli.File) -> Text {
  io.read_text(file.path()) catch e { fail Failure { exit_code: 2, message: "{file}: {e.reason}" } }
}

fn run(options: Options) {
  // With a record, the planner is given the plots and the season that the record made.
  claim before schedule.plan(plots, season) {
    if options.so_far is not none {
      last record.Record.applied_to returned made and made.0 == plots and made.1 == season
    }
  }

  // What is printed is the planner's calendar for the same plots and season.
  claim before report.text(plots, season, calendar) {
    schedule.plan(plots, season) returned calendar
  }

  claim before diary.write(plots, season, calendar, _) {
    schedule.plan(plots, season) returned calendar
  }

  grove_text = read_input(options.grove)
  weather_text = read_input(options.weather)
  parsed_grove = grove.parse(grove_text) catch e { fail invalid(options.grove, "{e}") }
  whole_season = Season.new(
    parsed_grove.crop,
    parsed_grove.water,
    weather.parse(weather_text),
  ) catch e {
    fail invalid(options.weather, "{e}")
  }

  (plots, season) = if options.so_far is some(file) {
    record_text = read_input(file)
    record.parse(record_text).applied_to(parsed_grove.plots, whole_season) catch e {
      fail invalid(file, "{e}")
    }
  } else {
    (parsed_grove.plots, whole_season)
  }

  calendar = schedule.plan(plots, season)
  io.with_stdout(add => {
    if options.daily {
      diary.write(plots, season, calendar, add)
    } else {
      add(report.text(plots, season, calendar))
    }
  }) catch e {
    fail Failure { exit_code: 3, message: "the output is incomplete: {e}" }
  }
}

fn main() -> u8 {
  options = cli.read<Options>("olive-turns", reject_repeats: true) catch e { return cli.report(e) }
  run(options) catch e { return io.report(e.exit_code, "olive-turns: {e.message}") }

  0
}
