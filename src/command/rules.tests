// The rules that hold of what is printed, tried on drawn groves and on extreme ones.
import server/scenarios
import ../fixtures { dry_weather, season_of, two_plot_grove }
import ../grove { Plot }
import ../grove_files { record_of }
import ../main { run_on, with_tool }
import ../printed
import ../random_groves { any_grove, with_any_record }
import ../record
import ../schedule
import ../season { Season }
import ../slow_planner { slow_plan }

// Returns what the command prints, given the record that is in the plots' pasts.
fn output_for(plots: [Plot], season: Season, options: Str = "") -> Text {
  outcome = run_on(plots, season, record_of(plots, season), options)
  expect outcome.exit_code == 0 and outcome.stderr.is_empty()
  outcome.stdout
}

test "the printed losses are those of the printed calendar" (seed: u64) with scenarios {
  (plots, season) = with_any_record(any_grove(seed), seed)
  with_tool(() => {
    shown = output_for(plots, season)
    expect printed.calendar_in(shown, plots, season) == slow_plan(plots, season)
    printed.expect_turns_add_up(shown, plots, season)
    printed.expect_losses_of_calendar(shown, plots, season)
    printed.expect_summary_of_calendar(shown, plots, season)
  })
}

test "the printed ledgers are those of the printed calendar" (seed: u64) with scenarios {
  (plots, season) = with_any_record(any_grove(seed), seed)
  with_tool(() => {
    shown = output_for(plots, season)
    printed.expect_ledgers_of_calendar(shown, plots, season)
    printed.expect_diary_of_calendar(output_for(plots, season, "--daily"), shown, plots, season)
  })
}

test "a record of following the calendar so far leaves the past as it was" (seed: u64, day: u8)
    with scenarios {
  (plots, season) = any_grove(seed)
  from = Int(day) % season.days.size
  var followed = copy plots
  for at, turns in schedule.plan(plots, season) {
    followed[at].past = List.filled_by(turns.size, on => grove.PastDay {
      turns: if on < from { turns[on] } else { 0 },
    })
  }

  with_tool(() => {
    first = output_for(plots, season, "--daily")
    again = output_for(followed, Season { ..season, plan_from: season.days[from].date }, "--daily")
    expect again.lines().size == first.lines().size
    for at, row in first.lines()[1..] {
      if at % season.days.size < from { expect again.lines()[at + 1] == "{row},0.000" }
    }
  })
}

fn with_extreme_record(drawn: (List<Plot>, Season)) -> (List<Plot>, Season) {
  parsed = record.parse("""
    \{"plan_from": "2027-05-15",
     "turns": [\{"plot": "Aïn", "date": "2027-05-05"}],
     "readings": [\{"plot": "Aïn", "date": "2027-05-02", "moisture_pct": [0]},
                  \{"plot": "Aïn", "date": "2027-05-03", "moisture_pct": [100]},
                  \{"plot": "Aïn", "date": "2027-05-04", "moisture_pct": [100]},
                  \{"plot": "Aïn", "date": "2027-05-15", "moisture_pct": [0.01]}]}
    """)

  parsed.applied_to(drawn.0, drawn.1)
}

test "the printed figures hold at the ends of every range" with scenarios {
  grove_json = two_plot_grove()
    .replace(`"turn_m3": 300`, `"turn_m3": ` + each("0.001", "1000000"))
    .replace(`"hectares": 1,`, `"hectares": ` + each("0.0001,", "1000000,"))
    .replace(`"oil_litres": 1000`, `"oil_litres": ` + each("0.001", "1000000000"))
    .replace(`_cm": 50`, `_cm": ` + each("0.1", "10000"))
    .replace(
      `"crop_coefficient": 1, "evaporation_coefficient": 0`,
      `"crop_coefficient": 2, "evaporation_coefficient": 2`,
    )
  weather_csv = dry_weather().replace(",10\n", ",50\n").replace("05-20,0,", "05-20,2000,")
  drawn = (grove.parse(grove_json).plots, season_of(grove_json, weather_csv))
  (plots, season) = if each(false, true) { with_extreme_record(drawn) } else { drawn }
  with_tool(() => {
    shown = output_for(plots, season)
    printed.expect_turns_add_up(shown, plots, season)
    printed.expect_losses_of_calendar(shown, plots, season)
    printed.expect_summary_of_calendar(shown, plots, season)
    printed.expect_ledgers_of_calendar(shown, plots, season)
    printed.expect_diary_of_calendar(output_for(plots, season, "--daily"), shown, plots, season)
  })
}
