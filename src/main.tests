import server/scenarios { CommandResult, run_command, write_file }
import ./fixtures {
  Month, dry_weather, example_grove, example_record, example_weather, hectare, june, short_season,
  small_grove, thin_plot, two_plot_grove,
}
import ./grove { Plot }
import ./grove_files { files_of, record_of }
import ./printed
import ./random_groves { any_grove, with_any_record }
import ./slow_planner { slow_plan }
import ./soil

fn with_tool(scene: fn()) {
  scenarios.run(main, autostart: false, () => {
    write_file("grove.json", small_grove)
    write_file("weather.csv", dry_weather())
    scene()
  })
}

// Writes the grove's files, and the record's JSON if there is one, and runs the command on them.
fn run_on(plots: [Plot], season: Season, so_far: Str? = none, options: Str = "") -> CommandResult {
  (grove_json, weather_csv) = files_of(plots, season)
  write_file("grove.json", grove_json)
  write_file("weather.csv", weather_csv)
  record_json = so_far else return run_command("grove.json weather.csv {options}")
  write_file("record.json", record_json)
  run_command("grove.json weather.csv --so-far record.json {options}")
}

test "prints the calendar, the losses and the ledger" with scenarios {
  expected = """
    Season  2027-05-01 to 2027-05-30
    Turns   2 of 2 spent
    Loss    360.0 of 1000.0 litres (36.0%)
    Saved   240.0 litres, against not watering

    Watering calendar
    Date        Stage          Plot  Turns    mm  Litres lost if one is missed
    2027-05-25  Oil formation  Aïn       2  60.0                         120.0

    Stress in each stage, and expected loss of oil
    Plot  Turns  Flowering  Pit hardening  Oil formation   Loss  Litres lost  Lost if unwatered
    Aïn       2       0.0%         100.0%          40.0%  36.0%        360.0              600.0

    Water ledger, in mm
    Plot  Start  + Rain  + Turns  - Evaporation  - Uptake  - Drainage  = End
    Aïn   150.0     0.0     60.0            0.0     160.0         0.0   50.0

    """

  with_tool(() => {
    expect run_command("grove.json weather.csv") == CommandResult { stdout: expected }
  })
}

test "each plot has its own turns, loss and ledger" with scenarios {
  // Aïn fills the 25th. Oued's turn cuts its stress at flowering from 50% to 35%, so it keeps
  // 0.79 × 0.8 × 0.5 of its oil, and not 0.7 × 0.8 × 0.5.
  expected = """
    Season  2027-05-01 to 2027-05-30
    Turns   3 of 3 spent
    Loss    1728.0 of 3000.0 litres (57.6%)
    Saved   312.0 litres, against not watering

    Watering calendar
    Date        Stage          Plot  Turns    mm  Litres lost if one is missed
    2027-05-05  Flowering      Oued      1  15.0                          72.0
    2027-05-25  Oil formation  Aïn       2  60.0                         120.0

    Stress in each stage, and expected loss of oil
    Plot  Turns  Flowering  Pit hardening  Oil formation   Loss  Litres lost  Lost if unwatered
    Aïn       2       0.0%         100.0%          40.0%  36.0%        360.0              600.0
    Oued      1      35.0%         100.0%         100.0%  68.4%       1368.0             1440.0

    Water ledger, in mm
    Plot  Start  + Rain  + Turns  - Evaporation  - Uptake  - Drainage  = End
    Aïn   150.0     0.0     60.0            0.0     160.0         0.0   50.0
    Oued  100.0     0.0     15.0            0.0      65.0         0.0   50.0

    """

  with_tool(() => {
    write_file("two.json", two_plot_grove())
    expect run_command("two.json weather.csv") == CommandResult { stdout: expected }
  })
}

// Returns what the command prints, given the record that is in the plots' pasts.
fn output_for(plots: [Plot], season: Season, options: Str = "") -> Text {
  outcome = run_on(plots, season, record_of(plots, season), options)
  expect outcome.exit_code == 0 and outcome.stderr.is_empty()
  outcome.stdout
}

test "the printed losses are those of the printed calendar" (seed: u64) with scenarios {
  (plots, season) = with_any_record(any_grove(seed), seed)
  with_tool(() => {
    shown = output_for(plots, season)
    expect printed.calendar_in(shown, plots, season) == slow_plan(plots, season)
    printed.expect_turns_add_up(shown, plots, season)
    printed.expect_losses_of_calendar(shown, plots, season)
    printed.expect_summary_of_calendar(shown, plots, season)
  })
}

test "the printed ledgers are those of the printed calendar" (seed: u64) with scenarios {
  (plots, season) = with_any_record(any_grove(seed), seed)
  with_tool(() => {
    shown = output_for(plots, season)
    printed.expect_ledgers_of_calendar(shown, plots, season)
    printed.expect_diary_of_calendar(output_for(plots, season, "--daily"), shown, plots, season)
  })
}

fn with_extreme_record(drawn: (List<Plot>, Season)) -> (List<Plot>, Season) {
  parsed = record.parse("""
    \{"plan_from": "2027-05-15",
     "turns": [\{"plot": "Aïn", "date": "2027-05-05"}],
     "readings": [\{"plot": "Aïn", "date": "2027-05-02", "moisture_pct": [0]},
                  \{"plot": "Aïn", "date": "2027-05-03", "moisture_pct": [100]},
                  \{"plot": "Aïn", "date": "2027-05-04", "moisture_pct": [100]},
                  \{"plot": "Aïn", "date": "2027-05-15", "moisture_pct": [0.01]}]}
    """)

  parsed.applied_to(drawn.0, drawn.1)
}

test "the printed figures hold at the ends of every range" with scenarios {
  grove_json = two_plot_grove()
    .replace(`"turn_m3": 300`, `"turn_m3": ` + each("0.001", "1000000"))
    .replace(`"hectares": 1,`, `"hectares": ` + each("0.0001,", "1000000,"))
    .replace(`"oil_litres": 1000`, `"oil_litres": ` + each("0.001", "1000000000"))
    .replace(`_cm": 50`, `_cm": ` + each("0.1", "10000"))
    .replace(
      `"crop_coefficient": 1, "evaporation_coefficient": 0`,
      `"crop_coefficient": 2, "evaporation_coefficient": 2`,
    )
  weather_csv = dry_weather().replace(",10\n", ",50\n").replace("05-20,0,", "05-20,2000,")
  drawn = (grove.parse(grove_json).plots, fixtures.season_of(grove_json, weather_csv))
  (plots, season) = if each(false, true) { with_extreme_record(drawn) } else { drawn }
  with_tool(() => {
    shown = output_for(plots, season)
    printed.expect_turns_add_up(shown, plots, season)
    printed.expect_losses_of_calendar(shown, plots, season)
    printed.expect_summary_of_calendar(shown, plots, season)
    printed.expect_ledgers_of_calendar(shown, plots, season)
    printed.expect_diary_of_calendar(output_for(plots, season, "--daily"), shown, plots, season)
  })
}

test "--daily steps each plot with its own turns" with scenarios {
  with_tool(() => {
    write_file("two.json", two_plot_grove())
    output = run_command("two.json weather.csv --daily").stdout
    expect output.lines()[1..].filter(row => row.split(',').get(3) != "0") == [
      "Aïn,2027-05-25,oil_formation,2,50.000,0.000,60.000,0.000,10.000,0.000,100.000,0.0000",
      "Oued,2027-05-05,flowering,1,60.000,0.000,15.000,0.000,10.000,0.000,65.000,0.0000",
    ]
  })
}

test "--daily prints a row for each day" with scenarios {
  with_tool(() => {
    output = run_command("grove.json weather.csv --daily").stdout
    rows = output.lines()
    expect rows.size == 31 and rows[0].starts_with("plot,date,stage,turns,start_mm,rain_mm,")
    expect rows[24]
      == "Aïn,2027-05-24,oil_formation,0,50.000,0.000,0.000,0.000,0.000,0.000,50.000,100.0000"
    expect rows[25]
      == "Aïn,2027-05-25,oil_formation,2,50.000,0.000,60.000,0.000,10.000,0.000,100.000,0.0000"
  })
}

test "--daily doesn't let a spreadsheet run a plot's name" with scenarios {
  with_tool(() => {
    write_file("odd.json", small_grove.replace("Aïn", "=1+1"))
    expect run_command("odd.json weather.csv --daily").stdout.contains("'=1+1")
  })
}

fn refused(exit_code: u8, message: Str) -> CommandResult {
  CommandResult { exit_code, stderr: "olive-turns: {message}\n" }
}

test "a mistake in a file names the file and the place" with scenarios {
  with_tool(() => {
    write_file("bad.json", small_grove.replace("0.6", "6"))
    expect run_command("bad.json weather.csv")
      == refused(1, `bad.json: "crop.flowering.sensitivity": must be 0 to 1`)

    write_file("gap.csv", dry_weather().replace("2027-05-02,0,10\n", ""))
    expect run_command("grove.json gap.csv")
      == refused(1, "gap.csv: line 3: 2027-05-03 isn't the day after 2027-05-01")

    write_file("short.csv", dry_weather().replace("2027-05-30,0,10\n", ""))
    expect run_command("grove.json short.csv")
      == refused(1, "short.csv: it doesn't cover 2027-05-30, which is in oil_formation")
  })
}

test "a minimum that isn't a whole number from 0 up is refused by name" with scenarios {
  wrong = each("-1", "2.5", `"3"`, "null", "true", "[3]", "\{}", "9223372036854775808")
  with_tool(() => {
    write_file(
      "bad.json",
      small_grove.replace(`"hectares"`, "\"min_turns\": {wrong}, \"hectares\""),
    )
    outcome = run_command("bad.json weather.csv")
    expect outcome.exit_code == 1 and outcome.stdout.is_empty()
    expect outcome.stderr.contains("plots[0].min_turns")
  })
}

test "a missing file or a wrong command line exits with 2" with scenarios {
  with_tool(() => {
    expect run_command("none.json weather.csv") == refused(2, "none.json: no such file or folder")
    expect run_command("grove.json").exit_code == 2
  })
}

test "a batch starts a dry plot, and single turns follow it" with scenarios {
  plots = [thin_plot("Bour")]
  expected = """
    Season  2027-05-01 to 2027-05-06
    Turns   4 of 4 spent
    Loss    6400.0 of 10000.0 litres (64.0%)
    Saved   1680.0 litres, against not watering

    Watering calendar
    Date        Stage      Plot  Turns    mm  Litres lost if one is missed
    2027-05-01  Flowering  Bour      4  12.0                         720.0

    Stress in each stage, and expected loss of oil
    Plot  Turns  Flowering  Pit hardening  Oil formation   Loss  Litres lost  Lost if unwatered
    Bour      4       0.0%          50.0%         100.0%  64.0%       6400.0             8080.0

    Water ledger, in mm
    Plot  Start  + Rain  + Turns  - Evaporation  - Uptake  - Drainage  = End
    Bour    8.0     0.0     12.0            0.0       6.0         0.0   14.0

    """

  with_tool(() => {
    expect run_on(plots, short_season(4, [1])) == CommandResult { stdout: expected }
  })
}

test "a batch is never larger than the ration" with scenarios {
  plots = [thin_plot("Bour")]
  expected = """
    Season  2027-05-01 to 2027-05-06
    Turns   0 of 2 spent, and 2 left because no turn saves oil
    Loss    8080.0 of 10000.0 litres (80.8%)
    Saved   0.0 litres, against not watering

    Watering calendar
    No turns.

    Stress in each stage, and expected loss of oil
    Plot  Turns  Flowering  Pit hardening  Oil formation   Loss  Litres lost  Lost if unwatered
    Bour      0     100.0%         100.0%         100.0%  80.8%       8080.0             8080.0

    Water ledger, in mm
    Plot  Start  + Rain  + Turns  - Evaporation  - Uptake  - Drainage  = End
    Bour    8.0     0.0      0.0            0.0       0.0         0.0    8.0

    """

  with_tool(() => {
    expect run_on(plots, short_season(2, [1])) == CommandResult { stdout: expected }
  })
}

test "a batch goes on through the following water days" with scenarios {
  plots = [thin_plot("Bour")]
  expected = """
    Season  2027-05-01 to 2027-05-06
    Turns   3 of 3 spent
    Loss    5920.0 of 10000.0 litres (59.2%)
    Saved   2160.0 litres, against not watering

    Watering calendar
    Date        Stage          Plot  Turns   mm  Litres lost if one is missed
    2027-05-02  Flowering      Bour      1  3.0                        2160.0
    2027-05-03  Pit hardening  Bour      1  3.0                        2160.0
    2027-05-05  Oil formation  Bour      1  3.0                        2160.0

    Stress in each stage, and expected loss of oil
    Plot  Turns  Flowering  Pit hardening  Oil formation   Loss  Litres lost  Lost if unwatered
    Bour      3     100.0%         100.0%          25.0%  59.2%       5920.0             8080.0

    Water ledger, in mm
    Plot  Start  + Rain  + Turns  - Evaporation  - Uptake  - Drainage  = End
    Bour    8.0     0.0      9.0            0.0       3.0         0.0   14.0

    """

  with_tool(() => {
    expect run_on(plots, short_season(3, [1, 2, 3, 5], 1)) == CommandResult { stdout: expected }
  })
}

test "the batch that saves the most per turn is spent" with scenarios {
  plots = [thin_plot("Bour"), Plot { ..thin_plot("Oued", 11), oil_litres: 8000 }]
  expected = """
    Season  2027-05-01 to 2027-05-06
    Turns   3 of 3 spent
    Loss    12240.0 of 18000.0 litres (68.0%)
    Saved   2304.0 litres, against not watering

    Watering calendar
    Date        Stage          Plot  Turns   mm  Litres lost if one is missed
    2027-05-05  Oil formation  Oued      3  9.0                         576.0

    Stress in each stage, and expected loss of oil
    Plot  Turns  Flowering  Pit hardening  Oil formation   Loss  Litres lost  Lost if unwatered
    Bour      0     100.0%         100.0%         100.0%  80.8%       8080.0             8080.0
    Oued      3     100.0%         100.0%           0.0%  52.0%       4160.0             6464.0

    Water ledger, in mm
    Plot  Start  + Rain  + Turns  - Evaporation  - Uptake  - Drainage  = End
    Bour    8.0     0.0      0.0            0.0       0.0         0.0    8.0
    Oued   11.0     0.0      9.0            0.0       4.0         0.0   16.0

    """

  with_tool(() => {
    expect run_on(plots, short_season(3, [5])) == CommandResult { stdout: expected }
  })
}

test "a tie between batches goes to the first plot, and then to the earlier start" with scenarios {
  plots = [thin_plot("Bour"), thin_plot("Oued")]
  expected = """
    Season  2027-05-01 to 2027-05-06
    Turns   3 of 3 spent
    Loss    15200.0 of 20000.0 litres (76.0%)
    Saved   960.0 litres, against not watering

    Watering calendar
    Date        Stage      Plot  Turns   mm  Litres lost if one is missed
    2027-05-01  Flowering  Bour      3  9.0                         960.0

    Stress in each stage, and expected loss of oil
    Plot  Turns  Flowering  Pit hardening  Oil formation   Loss  Litres lost  Lost if unwatered
    Bour      3      25.0%         100.0%         100.0%  71.2%       7120.0             8080.0
    Oued      0     100.0%         100.0%         100.0%  80.8%       8080.0             8080.0

    Water ledger, in mm
    Plot  Start  + Rain  + Turns  - Evaporation  - Uptake  - Drainage  = End
    Bour    8.0     0.0      9.0            0.0       3.0         0.0   14.0
    Oued    8.0     0.0      0.0            0.0       0.0         0.0    8.0

    """

  with_tool(() => {
    expect run_on(plots, short_season(3, [1, 2])) == CommandResult { stdout: expected }
  })
}

test "a single turn comes before a batch that saves less per turn" with scenarios {
  plots = [thin_plot("Bour"), Plot { ..thin_plot("Jnane", 14), hectares: 2, oil_litres: 1000 }]
  expected = """
    Season  2027-05-01 to 2027-05-06
    Turns   4 of 4 spent
    Loss    7120.0 of 11000.0 litres (64.7%)
    Saved   1768.0 litres, against not watering

    Watering calendar
    Date        Stage      Plot   Turns    mm  Litres lost if one is missed
    2027-05-01  Flowering  Bour       3   9.0                         960.0
    2027-05-01  Flowering  Jnane      1  15.0                         808.0

    Stress in each stage, and expected loss of oil
    Plot   Turns  Flowering  Pit hardening  Oil formation   Loss  Litres lost  Lost if unwatered
    Bour       3      25.0%         100.0%         100.0%  71.2%       7120.0             8080.0
    Jnane      1       0.0%           0.0%           0.0%   0.0%          0.0              808.0

    Water ledger, in mm
    Plot   Start  + Rain  + Turns  - Evaporation  - Uptake  - Drainage  = End
    Bour     8.0     0.0      9.0            0.0       3.0         0.0   14.0
    Jnane   14.0     0.0     15.0            0.0      12.0         0.0   17.0

    """

  with_tool(() => {
    expect run_on(plots, short_season(4, [1])) == CommandResult { stdout: expected }
  })
}

test "a batch that saves less than a litre isn't spent" with scenarios {
  plots = [Plot { ..thin_plot("Bour"), oil_litres: 5 }]
  expected = """
    Season  2027-05-01 to 2027-05-06
    Turns   0 of 3 spent, and 3 left because no turn saves oil
    Loss    4.0 of 5.0 litres (80.8%)
    Saved   0.0 litres, against not watering

    Watering calendar
    No turns.

    Stress in each stage, and expected loss of oil
    Plot  Turns  Flowering  Pit hardening  Oil formation   Loss  Litres lost  Lost if unwatered
    Bour      0     100.0%         100.0%         100.0%  80.8%          4.0                4.0

    Water ledger, in mm
    Plot  Start  + Rain  + Turns  - Evaporation  - Uptake  - Drainage  = End
    Bour    8.0     0.0      0.0            0.0       0.0         0.0    8.0

    """

  with_tool(() => {
    expect run_on(plots, short_season(3, [1])) == CommandResult { stdout: expected }
  })
}

test "a billion tiny turns that help nobody are left" with scenarios {
  plots = [thin_plot("Bour")]
  var season = short_season(1_000_000_000, [6])
  season.water.turn_m3 = 0.1
  season.crop.oil_formation.to = season.days[4].date
  season.days[5].stage = none
  expected = """
    Season  2027-05-01 to 2027-05-06
    Turns   0 of 1000000000 spent, and 1000000000 left because no turn saves oil
    Loss    8080.0 of 10000.0 litres (80.8%)
    Saved   0.0 litres, against not watering

    Watering calendar
    No turns.

    Stress in each stage, and expected loss of oil
    Plot  Turns  Flowering  Pit hardening  Oil formation   Loss  Litres lost  Lost if unwatered
    Bour      0     100.0%         100.0%         100.0%  80.8%       8080.0             8080.0

    Water ledger, in mm
    Plot  Start  + Rain  + Turns  - Evaporation  - Uptake  - Drainage  = End
    Bour    8.0     0.0      0.0            0.0       0.0         0.0    8.0

    """

  with_tool(() => {
    expect run_on(plots, season) == CommandResult { stdout: expected }
  })
}

fn oued_and_koudia() -> List<Plot> { [hectare("Oued", 1000), hectare("Koudia", 700)] }

test "the rest of the ration is planned from plan_from" with scenarios {
  plots = oued_and_koudia()
  season = short_season(3, [1, 3, 5], month: june)
  so_far = """
    \{"plan_from": "2027-06-03",
     "turns": [\{"plot": "Koudia", "date": "2027-06-01"}]}
    """

  expected = """
    Season  2027-06-01 to 2027-06-06
    From    2027-06-03
    Turns   1 taken and 2 planned of 3
    Loss    740.0 of 1700.0 litres (43.5%)
    Saved   384.0 litres, against not watering again

    Watering calendar
    Date        Stage          Plot    Turns   mm  Litres lost if one is missed
    2027-06-05  Oil formation  Oued        1  4.0                         160.0
    2027-06-05  Oil formation  Koudia      1  4.0                         224.0

    Stress in each stage, and expected loss of oil
    Plot    Taken  Planned  Flowering  Pit hardening  Oil formation   Loss  Litres lost  Lost if not watered again
    Oued        0        1     100.0%         100.0%           0.0%  60.0%        600.0                      760.0
    Koudia      1        1       0.0%         100.0%           0.0%  20.0%        140.0                      364.0

    Water ledger, in mm
    Plot    Start  + Correction  + Rain  + Turns  - Evaporation  - Uptake  - Drainage  = End
    Oued     10.0           0.0     0.0      4.0            0.0       4.0         0.0   10.0
    Koudia   10.0           0.0     0.0      8.0            0.0       8.0         0.0   10.0

    """

  with_tool(() => {
    expect run_on(plots, season, so_far) == CommandResult { stdout: expected }
  })
}

test "taken turns stay, though they saved nothing and went over the limit" with scenarios {
  plots = [hectare("Oued", 1000, 30), hectare("Koudia", 700, 14)]
  var season = short_season(5, [1, 3, 5], month: june)
  season.water.turns_per_day = 1
  so_far = """
    \{"plan_from": "2027-06-02",
     "turns": [\{"plot": "oued", "date": "2027-06-01", "count": 2}]}
    """

  expected = """
    Season  2027-06-01 to 2027-06-06
    From    2027-06-02
    Turns   2 taken and 2 planned of 5, and 1 left because no turn saves oil on a day that has room
    Loss    0.0 of 1700.0 litres (0.0%)
    Saved   364.0 litres, against not watering again

    Watering calendar
    Date        Stage          Plot    Turns   mm  Litres lost if one is missed
    2027-06-03  Pit hardening  Koudia      1  4.0                         140.0
    2027-06-05  Oil formation  Koudia      1  4.0                         280.0

    Stress in each stage, and expected loss of oil
    Plot    Taken  Planned  Flowering  Pit hardening  Oil formation  Loss  Litres lost  Lost if not watered again
    Oued        2        0       0.0%           0.0%           0.0%  0.0%          0.0                        0.0
    Koudia      0        2       0.0%           0.0%           0.0%  0.0%          0.0                      364.0

    Water ledger, in mm
    Plot    Start  + Correction  + Rain  + Turns  - Evaporation  - Uptake  - Drainage  = End
    Oued     30.0           0.0     0.0      8.0            0.0      12.0         8.0   18.0
    Koudia   14.0           0.0     0.0      8.0            0.0      12.0         0.0   10.0

    """

  with_tool(() => {
    expect run_on(plots, season, so_far) == CommandResult { stdout: expected }
  })
}

test "readings correct the ledger, and the plan follows them" with scenarios {
  var oued = hectare("Oued", 1000, 20)
  oued.layers = [oued.layers[0], oued.layers[0]]
  oued.root_depth_cm = 20
  plots = [oued, hectare("Koudia", 700, 14)]
  season = short_season(1, [3, 5], month: june)
  so_far = """
    \{"plan_from": "2027-06-05",
     "readings": [\{"plot": "Oued", "date": "2027-06-02", "moisture_pct": [null, 10]},
                  \{"plot": "Oued", "date": "2027-06-05", "moisture_pct": [11, null]},
                  \{"plot": "Koudia", "date": "2027-06-03", "moisture_pct": [17]}]}
    """

  expected = """
    Season  2027-06-01 to 2027-06-06
    From    2027-06-05
    Turns   0 taken and 1 planned of 1
    Loss    70.0 of 1700.0 litres (4.1%)
    Saved   300.0 litres, against not watering again

    Watering calendar
    Date        Stage          Plot  Turns   mm  Litres lost if one is missed
    2027-06-05  Oil formation  Oued      1  4.0                         300.0

    Stress in each stage, and expected loss of oil
    Plot    Taken  Planned  Flowering  Pit hardening  Oil formation   Loss  Litres lost  Lost if not watered again
    Oued        0        1       0.0%           0.0%           0.0%   0.0%          0.0                      300.0
    Koudia      0        0       0.0%           0.0%          25.0%  10.0%         70.0                       70.0

    Water ledger, in mm
    Plot    Start  + Correction  + Rain  + Turns  - Evaporation  - Uptake  - Drainage  = End
    Oued     40.0         -11.0     0.0      4.0            0.0      12.0         0.0   21.0
    Koudia   14.0           7.0     0.0      0.0            0.0      11.0         0.0   10.0

    """

  with_tool(() => {
    expect run_on(plots, season, so_far) == CommandResult { stdout: expected }
  })
}

test "--daily counts both kinds of turn, and ends with the correction" with scenarios {
  var oued = Plot { ..hectare("Oued", 1000, 20), evaporation_coefficient: 0.5 }
  oued.layers[0].thickness_cm = 20
  oued.root_depth_cm = 20
  plots = [oued, hectare("Koudia", 700, 12)]
  season = short_season(2, [1, 2], month: Month { ..june, turn_m3: 100, et0_mm: [0, 5, 0] })
  so_far = """
    \{"plan_from": "2027-06-02",
     "turns": [\{"plot": "Oued", "date": "2027-06-01"}],
     "readings": [\{"plot": "Oued", "date": "2027-06-02", "moisture_pct": [15]},
                  \{"plot": "Koudia", "date": "2027-06-02", "moisture_pct": [10.5]}]}
    """

  expected = """
    plot,date,stage,turns,start_mm,rain_mm,irrigation_mm,evaporation_mm,uptake_mm,drainage_mm,end_mm,stress_pct,correction_mm
    Oued,2027-06-01,flowering,1,40.000,0.000,10.000,0.000,0.000,0.000,50.000,0.0000,0.000
    Oued,2027-06-02,pit_hardening,0,50.000,0.000,0.000,1.250,2.500,0.000,26.250,0.0000,-20.000
    Oued,2027-06-03,oil_formation,0,26.250,0.000,0.000,0.000,0.000,0.000,26.250,0.0000,0.000
    Koudia,2027-06-01,flowering,0,12.000,0.000,0.000,0.000,0.000,0.000,12.000,0.0000,0.000
    Koudia,2027-06-02,pit_hardening,1,12.000,0.000,10.000,0.000,2.500,0.000,18.000,0.0000,-1.500
    Koudia,2027-06-03,oil_formation,0,18.000,0.000,0.000,0.000,0.000,0.000,18.000,0.0000,0.000

    """

  with_tool(() => {
    expect run_on(plots, season, so_far, "--daily") == CommandResult { stdout: expected }
  })
}

test "a batch starts from the soil as it was read" with scenarios {
  plots = [hectare("Oued", 1000, 1)]
  var season = short_season(6, [1, 3, 5], month: june)
  season.water.turn_m3 = 10
  season.water.turns_per_day = 3
  so_far = """
    \{"plan_from": "2027-06-03",
     "turns": [\{"plot": "Oued", "date": "2027-06-01"}],
     "readings": [\{"plot": "Oued", "date": "2027-06-03", "moisture_pct": [8]}]}
    """

  expected = """
    Season  2027-06-01 to 2027-06-06
    From    2027-06-03
    Turns   1 taken and 5 planned of 6
    Loss    640.0 of 1000.0 litres (64.0%)
    Saved   120.0 litres, against not watering again

    Watering calendar
    Date        Stage          Plot  Turns   mm  Litres lost if one is missed
    2027-06-03  Pit hardening  Oued      2  2.0                          40.0
    2027-06-05  Oil formation  Oued      3  3.0                          40.0

    Stress in each stage, and expected loss of oil
    Plot  Taken  Planned  Flowering  Pit hardening  Oil formation   Loss  Litres lost  Lost if not watered again
    Oued      1        5     100.0%         100.0%          25.0%  64.0%        640.0                      760.0

    Water ledger, in mm
    Plot  Start  + Correction  + Rain  + Turns  - Evaporation  - Uptake  - Drainage  = End
    Oued    1.0           6.0     0.0      6.0            0.0       3.0         0.0   10.0

    """

  with_tool(() => {
    expect run_on(plots, season, so_far) == CommandResult { stdout: expected }
  })
}

test "says when turns are left because no water day remains" with scenarios {
  plots = oued_and_koudia()
  var season = short_season(4, [1, 3, 5], month: june)
  season.days[1].rain = 1000
  so_far = """
    \{"plan_from": "2027-06-06",
     "turns": [\{"plot": "Oued", "date": "2027-06-01"},
               \{"plot": "Oued", "date": "2027-06-05"},
               \{"plot": "Koudia", "date": "2027-06-03"}]}
    """

  expected = """
    Season  2027-06-01 to 2027-06-06
    From    2027-06-06
    Turns   3 taken and 0 planned of 4, and 1 left because no water day remains
    Loss    587.5 of 1700.0 litres (34.6%)
    Saved   0.0 litres, against not watering again

    Watering calendar
    No turns.

    Stress in each stage, and expected loss of oil
    Plot    Taken  Planned  Flowering  Pit hardening  Oil formation   Loss  Litres lost  Lost if not watered again
    Oued        2        0       0.0%          75.0%           0.0%  15.0%        150.0                      150.0
    Koudia      1        0      75.0%           0.0%         100.0%  62.5%        437.5                      437.5

    Water ledger, in mm
    Plot    Start  + Correction  + Rain  + Turns  - Evaporation  - Uptake  - Drainage  = End
    Oued     10.0           0.0     1.0      8.0            0.0       9.0         0.0   10.0
    Koudia   10.0           0.0     1.0      4.0            0.0       5.0         0.0   10.0

    """

  with_tool(() => {
    expect run_on(plots, season, so_far) == CommandResult { stdout: expected }
  })
}

test "a turn on the day of plan_from is refused" with scenarios {
  so_far = """
    \{"plan_from": "2027-06-03",
     "turns": [\{"plot": "Koudia", "date": "2027-06-01"},
               \{"plot": "Oued", "date": "2027-06-03"}]}
    """

  with_tool(() => {
    expect run_on(oued_and_koudia(), short_season(3, [1, 3, 5], month: june), so_far)
      == refused(1, "record.json: turns: Oued on 2027-06-03: a turn must be before plan_from")
  })
}

test "more turns than the ration are refused" with scenarios {
  so_far = """
    \{"plan_from": "2027-06-04",
     "turns": [\{"plot": "Koudia", "date": "2027-06-01", "count": 2},
               \{"plot": "Oued", "date": "2027-06-03", "count": 2}]}
    """

  with_tool(() => {
    expect run_on(oued_and_koudia(), short_season(3, [1, 3, 5], month: june), so_far) == refused(
      1,
      "record.json: turns: Oued on 2027-06-03: its count makes more turns than the ration",
    )
  })
}

test "a record that isn't JSON exits with 1, and one that can't be read with 2" with scenarios {
  with_tool(() => {
    write_file("record.json", each("", "[]", `{"plan_from": "2027-05-20"`, `{"plan_from": "May"}`))
    outcome = run_command("grove.json weather.csv --so-far record.json")
    expect outcome.exit_code == 1 and outcome.stdout.is_empty()
    expect outcome.stderr.starts_with("olive-turns: record.json: ")
    expect run_command("grove.json weather.csv --so-far none.json")
      == refused(2, "none.json: no such file or folder")
  })
}

test "a second record is refused, and doesn't replace the first" with scenarios {
  with_tool(() => {
    write_file(
      "turns.json",
      """
        \{"plan_from": "2027-05-10", "turns": [\{"plot": "Aïn", "date": "2027-05-05", "count": 2}]}
        """,
    )
    write_file(
      "readings.json",
      """
        \{"plan_from": "2027-05-10",
         "readings": [\{"plot": "Aïn", "date": "2027-05-10", "moisture_pct": [14]}]}
        """,
    )

    second = each("--so-far readings.json", "--so-far=readings.json", "--daily --so-far turns.json")
    outcome = run_command("grove.json weather.csv --so-far turns.json {second}")
    expect outcome.exit_code == 2 and outcome.stdout.is_empty()
    expect outcome.stderr.contains("--so-far")
  })
}

test "--daily may be given twice" with scenarios {
  with_tool(() => {
    expect run_command("grove.json weather.csv --daily --daily")
      == run_command("grove.json weather.csv --daily")
  })
}

test "a record of following the calendar so far leaves the past as it was" (seed: u64, day: u8)
    with scenarios {
  (plots, season) = any_grove(seed)
  from = Int(day) % season.days.size
  var followed = copy plots
  for at, turns in schedule.plan(plots, season) {
    followed[at].past = List.filled_by(turns.size, on => grove.PastDay {
      turns: if on < from { turns[on] } else { 0 },
    })
  }

  with_tool(() => {
    first = output_for(plots, season, "--daily")
    again = output_for(followed, Season { ..season, plan_from: season.days[from].date }, "--daily")
    expect again.lines().size == first.lines().size
    for at, row in first.lines()[1..] {
      if at % season.days.size < from { expect again.lines()[at + 1] == "{row},0.000" }
    }
  })
}

test "each short plot is served, and then the rest of the ration goes where it saves most"
    with scenarios {
  plots = [hectare("Oued", 1000, min_turns: 1), hectare("Koudia", 200, min_turns: 1)]
  season = short_season(3, [1, 3, 5], month: june)
  expected = """
    Season  2027-06-01 to 2027-06-06
    Turns   3 of 3 spent
    Loss    304.0 of 1200.0 litres (25.3%)
    Saved   608.0 litres, against not watering

    Watering calendar
    Date        Stage          Plot    Turns   mm  Litres lost if one is missed
    2027-06-01  Flowering      Oued        1  4.0                         400.0
    2027-06-01  Flowering      Koudia      1  4.0                          48.0
    2027-06-05  Oil formation  Oued        1  4.0                         320.0

    Stress in each stage, and expected loss of oil
    Plot    Turns  Flowering  Pit hardening  Oil formation   Loss  Litres lost  Lost if unwatered
    Oued        2       0.0%         100.0%           0.0%  20.0%        200.0              760.0
    Koudia      1       0.0%         100.0%         100.0%  52.0%        104.0              152.0

    Water ledger, in mm
    Plot    Start  + Rain  + Turns  - Evaporation  - Uptake  - Drainage  = End
    Oued     10.0     0.0      8.0            0.0       8.0         0.0   10.0
    Koudia   10.0     0.0      4.0            0.0       4.0         0.0   10.0

    """

  with_tool(() => {
    expect run_on(plots, season) == CommandResult { stdout: expected }
  })
}

test "minimums beyond the ration go to the short plot that saves the most" with scenarios {
  plots = [
    hectare("Koudia", 200, min_turns: 2),
    hectare("Oued", 1000, min_turns: 0),
    hectare("Jnane", 300, min_turns: 3),
  ]
  season = short_season(2, [1, 3, 5], month: june)
  expected = """
    Season  2027-06-01 to 2027-06-06
    Turns   2 of 2 spent
    Loss    972.0 of 1500.0 litres (64.8%)
    Saved   168.0 litres, against not watering
    Short   Koudia gets 0 of its 2
    Short   Jnane gets 2 of its 3

    Watering calendar
    Date        Stage          Plot   Turns   mm  Litres lost if one is missed
    2027-06-01  Flowering      Jnane      1  4.0                         120.0
    2027-06-05  Oil formation  Jnane      1  4.0                          96.0

    Stress in each stage, and expected loss of oil
    Plot    Turns  Flowering  Pit hardening  Oil formation   Loss  Litres lost  Lost if unwatered
    Koudia      0     100.0%         100.0%         100.0%  76.0%        152.0              152.0
    Oued        0     100.0%         100.0%         100.0%  76.0%        760.0              760.0
    Jnane       2       0.0%         100.0%           0.0%  20.0%         60.0              228.0

    Water ledger, in mm
    Plot    Start  + Rain  + Turns  - Evaporation  - Uptake  - Drainage  = End
    Koudia   10.0     0.0      0.0            0.0       0.0         0.0   10.0
    Oued     10.0     0.0      0.0            0.0       0.0         0.0   10.0
    Jnane    10.0     0.0      8.0            0.0       8.0         0.0   10.0

    """

  with_tool(() => {
    expect run_on(plots, season) == CommandResult { stdout: expected }
  })
}

test "a tie between short plots goes to the first" with scenarios {
  plots = [
    hectare("Oued", 1000),
    hectare("Koudia", 200, min_turns: 1),
    hectare("Jnane", 200, min_turns: 1),
  ]
  season = short_season(1, [1, 3, 5], month: june)
  expected = """
    Season  2027-06-01 to 2027-06-06
    Turns   1 of 1 spent
    Loss    1016.0 of 1400.0 litres (72.6%)
    Saved   48.0 litres, against not watering
    Short   Jnane gets 0 of its 1

    Watering calendar
    Date        Stage      Plot    Turns   mm  Litres lost if one is missed
    2027-06-01  Flowering  Koudia      1  4.0                          48.0

    Stress in each stage, and expected loss of oil
    Plot    Turns  Flowering  Pit hardening  Oil formation   Loss  Litres lost  Lost if unwatered
    Oued        0     100.0%         100.0%         100.0%  76.0%        760.0              760.0
    Koudia      1       0.0%         100.0%         100.0%  52.0%        104.0              152.0
    Jnane       0     100.0%         100.0%         100.0%  76.0%        152.0              152.0

    Water ledger, in mm
    Plot    Start  + Rain  + Turns  - Evaporation  - Uptake  - Drainage  = End
    Oued     10.0     0.0      0.0            0.0       0.0         0.0   10.0
    Koudia   10.0     0.0      4.0            0.0       4.0         0.0   10.0
    Jnane    10.0     0.0      0.0            0.0       0.0         0.0   10.0

    """

  with_tool(() => {
    expect run_on(plots, season) == CommandResult { stdout: expected }
  })
}

test "a plot ends short when the water days are full" with scenarios {
  plots = [hectare("Oued", 1000), hectare("Koudia", 200, min_turns: 3)]
  var season = short_season(5, [1, 5], month: june)
  season.water.turns_per_day = 1
  expected = """
    Season  2027-06-01 to 2027-06-06
    Turns   2 of 5 spent, and 3 left because no turn saves oil on a day that has room
    Loss    800.0 of 1200.0 litres (66.7%)
    Saved   112.0 litres, against not watering
    Short   Koudia gets 2 of its 3

    Watering calendar
    Date        Stage          Plot    Turns   mm  Litres lost if one is missed
    2027-06-01  Flowering      Koudia      1  4.0                          80.0
    2027-06-05  Oil formation  Koudia      1  4.0                          64.0

    Stress in each stage, and expected loss of oil
    Plot    Turns  Flowering  Pit hardening  Oil formation   Loss  Litres lost  Lost if unwatered
    Oued        0     100.0%         100.0%         100.0%  76.0%        760.0              760.0
    Koudia      2       0.0%         100.0%           0.0%  20.0%         40.0              152.0

    Water ledger, in mm
    Plot    Start  + Rain  + Turns  - Evaporation  - Uptake  - Drainage  = End
    Oued     10.0     0.0      0.0            0.0       0.0         0.0   10.0
    Koudia   10.0     0.0      8.0            0.0       8.0         0.0   10.0

    """

  with_tool(() => {
    expect run_on(plots, season) == CommandResult { stdout: expected }
  })
}

test "a taken turn counts toward the minimum" with scenarios {
  plots = [hectare("Oued", 1000), hectare("Koudia", 200, min_turns: 2)]
  season = short_season(3, [1, 3, 5], month: june)
  so_far = """
    \{"plan_from": "2027-06-03",
     "turns": [\{"plot": "Koudia", "date": "2027-06-01"}]}
    """

  expected = """
    Season  2027-06-01 to 2027-06-06
    From    2027-06-03
    Turns   1 taken and 2 planned of 3
    Loss    640.0 of 1200.0 litres (53.3%)
    Saved   224.0 litres, against not watering again

    Watering calendar
    Date        Stage          Plot    Turns   mm  Litres lost if one is missed
    2027-06-05  Oil formation  Oued        1  4.0                         160.0
    2027-06-05  Oil formation  Koudia      1  4.0                          64.0

    Stress in each stage, and expected loss of oil
    Plot    Taken  Planned  Flowering  Pit hardening  Oil formation   Loss  Litres lost  Lost if not watered again
    Oued        0        1     100.0%         100.0%           0.0%  60.0%        600.0                      760.0
    Koudia      1        1       0.0%         100.0%           0.0%  20.0%         40.0                      104.0

    Water ledger, in mm
    Plot    Start  + Correction  + Rain  + Turns  - Evaporation  - Uptake  - Drainage  = End
    Oued     10.0           0.0     0.0      4.0            0.0       4.0         0.0   10.0
    Koudia   10.0           0.0     0.0      8.0            0.0       8.0         0.0   10.0

    """

  with_tool(() => {
    expect run_on(plots, season, so_far) == CommandResult { stdout: expected }
  })
}

test "a plot ends short when no water day remains" with scenarios {
  plots = [hectare("Oued", 1000, min_turns: 1), hectare("Koudia", 200, min_turns: 2)]
  season = short_season(4, [1, 3, 5], month: june)
  so_far = """
    \{"plan_from": "2027-06-06",
     "turns": [\{"plot": "Koudia", "date": "2027-06-01"},
               \{"plot": "Oued", "date": "2027-06-05"}]}
    """

  expected = """
    Season  2027-06-01 to 2027-06-06
    From    2027-06-06
    Turns   2 taken and 0 planned of 4, and 2 left because no water day remains
    Loss    704.0 of 1200.0 litres (58.7%)
    Saved   0.0 litres, against not watering again
    Short   Koudia gets 1 of its 2

    Watering calendar
    No turns.

    Stress in each stage, and expected loss of oil
    Plot    Taken  Planned  Flowering  Pit hardening  Oil formation   Loss  Litres lost  Lost if not watered again
    Oued        1        0     100.0%         100.0%           0.0%  60.0%        600.0                      600.0
    Koudia      1        0       0.0%         100.0%         100.0%  52.0%        104.0                      104.0

    Water ledger, in mm
    Plot    Start  + Correction  + Rain  + Turns  - Evaporation  - Uptake  - Drainage  = End
    Oued     10.0           0.0     0.0      4.0            0.0       4.0         0.0   10.0
    Koudia   10.0           0.0     0.0      4.0            0.0       4.0         0.0   10.0

    """

  with_tool(() => {
    expect run_on(plots, season, so_far) == CommandResult { stdout: expected }
  })
}

// A `thin_plot` at the wilting point, so that single turns help it. Each gives it 1 mm.
fn wide_plot(name: Str, oil_litres: grove.Litres, min_turns: grove.Count = 0) -> Plot {
  Plot { ..thin_plot(name, 14), hectares: 30, oil_litres, min_turns }
}

test "a batch comes before single turns that save less" with scenarios {
  plots = [wide_plot("Jnane", 100), thin_plot("Bour")]
  expected = """
    Season  2027-05-01 to 2027-05-06
    Turns   4 of 4 spent
    Loss    6480.8 of 10100.0 litres (64.2%)
    Saved   1680.0 litres, against not watering

    Watering calendar
    Date        Stage      Plot  Turns    mm  Litres lost if one is missed
    2027-05-01  Flowering  Bour      4  12.0                         720.0

    Stress in each stage, and expected loss of oil
    Plot   Turns  Flowering  Pit hardening  Oil formation   Loss  Litres lost  Lost if unwatered
    Jnane      0     100.0%         100.0%         100.0%  80.8%         80.8               80.8
    Bour       4       0.0%          50.0%         100.0%  64.0%       6400.0             8080.0

    Water ledger, in mm
    Plot   Start  + Rain  + Turns  - Evaporation  - Uptake  - Drainage  = End
    Jnane   14.0     0.0      0.0            0.0       0.0         0.0   14.0
    Bour     8.0     0.0     12.0            0.0       6.0         0.0   14.0

    """

  with_tool(() => {
    expect run_on(plots, short_season(4, [1])) == CommandResult { stdout: expected }
  })
}

test "a tie between a batch and a single turn goes to the first plot" with scenarios {
  plots = [thin_plot("Bour"), wide_plot("Jnane", 12_500)]
  expected = """
    Season  2027-05-01 to 2027-05-06
    Turns   7 of 7 spent
    Loss    15620.0 of 22500.0 litres (69.4%)
    Saved   2560.0 litres, against not watering

    Watering calendar
    Date        Stage      Plot   Turns   mm  Litres lost if one is missed
    2027-05-01  Flowering  Bour       3  9.0                         960.0
    2027-05-01  Flowering  Jnane      4  4.0                         400.0

    Stress in each stage, and expected loss of oil
    Plot   Turns  Flowering  Pit hardening  Oil formation   Loss  Litres lost  Lost if unwatered
    Bour       3      25.0%         100.0%         100.0%  71.2%       7120.0             8080.0
    Jnane      4       0.0%         100.0%         100.0%  68.0%       8500.0            10100.0

    Water ledger, in mm
    Plot   Start  + Rain  + Turns  - Evaporation  - Uptake  - Drainage  = End
    Bour     8.0     0.0      9.0            0.0       3.0         0.0   14.0
    Jnane   14.0     0.0      4.0            0.0       4.0         0.0   14.0

    """

  with_tool(() => {
    expect run_on(plots, short_season(7, [1])) == CommandResult { stdout: expected }
  })
}

test "a short plot's batch comes before other plots' turns, and may pass its minimum"
    with scenarios {
  plots = [
    wide_plot("Oued", 20_000),
    Plot { ..thin_plot("Bour"), min_turns: 2 },
    wide_plot("Jnane", 100, 1),
  ]
  expected = """
    Season  2027-05-01 to 2027-05-06
    Turns   4 of 4 spent
    Loss    23357.6 of 30100.0 litres (77.6%)
    Saved   963.2 litres, against not watering

    Watering calendar
    Date        Stage      Plot   Turns   mm  Litres lost if one is missed
    2027-05-01  Flowering  Bour       3  9.0                         960.0
    2027-05-01  Flowering  Jnane      1  1.0                           3.2

    Stress in each stage, and expected loss of oil
    Plot   Turns  Flowering  Pit hardening  Oil formation   Loss  Litres lost  Lost if unwatered
    Oued       0     100.0%         100.0%         100.0%  80.8%      16160.0            16160.0
    Bour       3      25.0%         100.0%         100.0%  71.2%       7120.0             8080.0
    Jnane      1      75.0%         100.0%         100.0%  77.6%         77.6               80.8

    Water ledger, in mm
    Plot   Start  + Rain  + Turns  - Evaporation  - Uptake  - Drainage  = End
    Oued    14.0     0.0      0.0            0.0       0.0         0.0   14.0
    Bour     8.0     0.0      9.0            0.0       3.0         0.0   14.0
    Jnane   14.0     0.0      1.0            0.0       1.0         0.0   14.0

    """

  with_tool(() => {
    expect run_on(plots, short_season(4, [1])) == CommandResult { stdout: expected }
  })
}

test "a short plot's single turn comes before another's batch" with scenarios {
  plots = [
    wide_plot("Oued", 20_000),
    Plot { ..thin_plot("Bour"), min_turns: 2 },
    wide_plot("Jnane", 100, 1),
  ]
  expected = """
    Season  2027-05-01 to 2027-05-06
    Turns   3 of 3 spent
    Loss    23037.6 of 30100.0 litres (76.5%)
    Saved   1283.2 litres, against not watering
    Short   Bour gets 0 of its 2

    Watering calendar
    Date        Stage      Plot   Turns   mm  Litres lost if one is missed
    2027-05-01  Flowering  Oued       2  2.0                         640.0
    2027-05-01  Flowering  Jnane      1  1.0                           3.2

    Stress in each stage, and expected loss of oil
    Plot   Turns  Flowering  Pit hardening  Oil formation   Loss  Litres lost  Lost if unwatered
    Oued       2      50.0%         100.0%         100.0%  74.4%      14880.0            16160.0
    Bour       0     100.0%         100.0%         100.0%  80.8%       8080.0             8080.0
    Jnane      1      75.0%         100.0%         100.0%  77.6%         77.6               80.8

    Water ledger, in mm
    Plot   Start  + Rain  + Turns  - Evaporation  - Uptake  - Drainage  = End
    Oued    14.0     0.0      2.0            0.0       2.0         0.0   14.0
    Bour     8.0     0.0      0.0            0.0       0.0         0.0    8.0
    Jnane   14.0     0.0      1.0            0.0       1.0         0.0   14.0

    """

  with_tool(() => {
    expect run_on(plots, short_season(3, [1])) == CommandResult { stdout: expected }
  })
}

test "--daily follows the minimums, and has no line for a short plot" with scenarios {
  plots = [hectare("Oued", 1000), hectare("Koudia", 200, min_turns: 3)]
  season = short_season(2, [1, 3, 5], month: june)
  expected = """
    plot,date,stage,turns,start_mm,rain_mm,irrigation_mm,evaporation_mm,uptake_mm,drainage_mm,end_mm,stress_pct
    Oued,2027-06-01,flowering,0,10.000,0.000,0.000,0.000,0.000,0.000,10.000,100.0000
    Oued,2027-06-02,flowering,0,10.000,0.000,0.000,0.000,0.000,0.000,10.000,100.0000
    Oued,2027-06-03,pit_hardening,0,10.000,0.000,0.000,0.000,0.000,0.000,10.000,100.0000
    Oued,2027-06-04,pit_hardening,0,10.000,0.000,0.000,0.000,0.000,0.000,10.000,100.0000
    Oued,2027-06-05,oil_formation,0,10.000,0.000,0.000,0.000,0.000,0.000,10.000,100.0000
    Oued,2027-06-06,oil_formation,0,10.000,0.000,0.000,0.000,0.000,0.000,10.000,100.0000
    Koudia,2027-06-01,flowering,1,10.000,0.000,4.000,0.000,2.000,0.000,12.000,0.0000
    Koudia,2027-06-02,flowering,0,12.000,0.000,0.000,0.000,2.000,0.000,10.000,0.0000
    Koudia,2027-06-03,pit_hardening,0,10.000,0.000,0.000,0.000,0.000,0.000,10.000,100.0000
    Koudia,2027-06-04,pit_hardening,0,10.000,0.000,0.000,0.000,0.000,0.000,10.000,100.0000
    Koudia,2027-06-05,oil_formation,1,10.000,0.000,4.000,0.000,2.000,0.000,12.000,0.0000
    Koudia,2027-06-06,oil_formation,0,12.000,0.000,0.000,0.000,2.000,0.000,10.000,0.0000

    """

  with_tool(() => {
    expect run_on(plots, season, options: "--daily") == CommandResult { stdout: expected }
  })
}

test "README.md's example of a record runs" with scenarios {
  with_tool(() => {
    write_file("grove.json", example_grove)
    write_file("weather.csv", example_weather)
    write_file("record.json", example_record)
    outcome = run_command("grove.json weather.csv --so-far record.json")
    expect outcome.exit_code == 0
    expect outcome.stdout.contains("\nTurns   6 taken and 12 planned of 18\n")
  })
}

test "nothing drains after a reading of exactly field capacity" with scenarios {
  with_tool(() => {
    write_file("grove.json", example_grove)
    write_file("weather.csv", example_weather)
    write_file(
      "record.json",
      """
        \{"plan_from": "2027-08-01",
         "readings": [\{"plot": "Aïn Zitoun", "date": "2027-08-01", "moisture_pct": [30, 34]}]}
        """,
    )

    output = run_command("grove.json weather.csv --so-far record.json --daily").stdout
    row = output.lines().first_where(line => line.starts_with("Aïn Zitoun,2027-08-01,"))
      else panic("the day has no row")
    expect output.split(',').get(9) == "drainage_mm" and row.split(',').get(9) == "0.000"
  })
}

test "a reading fills the depths that have room, and only its excess drains" with scenarios {
  layer = soil.Layer {
    thickness_cm: 20,
    field_capacity_pct: 30,
    wilting_point_pct: 10,
    moisture_pct: 30,
  }

  names: List<Text> = ["Full", "Nearly", "Over", "Dry"]
  plots =
    names.map(name => Plot { ..thin_plot(name), hectares: 1, oil_litres: 1000, layers: [layer] })
  var season = short_season(0, [1])
  season.crop.oil_formation.sensitivity = 1
  for edit day in season.days { day.et0 = 10_000 }
  so_far = """
    \{"plan_from": "2027-05-03",
     "readings": [\{"plot": "Full", "date": "2027-05-03", "moisture_pct": [30]},
                  \{"plot": "Nearly", "date": "2027-05-03", "moisture_pct": [28]},
                  \{"plot": "Over", "date": "2027-05-03", "moisture_pct": [31]},
                  \{"plot": "Dry", "date": "2027-05-03", "moisture_pct": [20]}]}
    """

  expected = """
    Season  2027-05-01 to 2027-05-06
    From    2027-05-03
    Turns   0 taken and 0 planned of 0
    Loss    1400.0 of 4000.0 litres (35.0%)
    Saved   0.0 litres, against not watering again

    Watering calendar
    No turns.

    Stress in each stage, and expected loss of oil
    Plot    Taken  Planned  Flowering  Pit hardening  Oil formation    Loss  Litres lost  Lost if not watered again
    Full        0        0       0.0%           0.0%           0.0%    0.0%          0.0                        0.0
    Nearly      0        0       0.0%           0.0%          40.0%   40.0%        400.0                      400.0
    Over        0        0       0.0%           0.0%           0.0%    0.0%          0.0                        0.0
    Dry         0        0       0.0%          40.0%         100.0%  100.0%       1000.0                     1000.0

    Water ledger, in mm
    Plot    Start  + Correction  + Rain  + Turns  - Evaporation  - Uptake  - Drainage  = End
    Full     60.0          10.0     0.0      0.0            0.0      30.0         0.0   40.0
    Nearly   60.0           6.0     0.0      0.0            0.0      26.0         0.0   40.0
    Over     60.0          12.0     0.0      0.0            0.0      30.0         2.0   40.0
    Dry      60.0         -10.0     0.0      0.0            0.0      16.0         0.0   34.0

    """

  with_tool(() => {
    expect run_on(plots, season, so_far) == CommandResult { stdout: expected }
  })
}

test "weather with semicolons is refused for its semicolons" with scenarios {
  with_tool(() => {
    write_file("french.csv", "date;rain_mm;et0_mm\n2027-05-01;0;4,5\n2027-05-02;0;4,5\n")
    expect run_command("grove.json french.csv") == refused(
      1,
      "french.csv: it has semicolons, and needs commas between columns and points in decimals",
    )
  })
}

test "a sensitivity of 1 in two stages is refused, and 0.99 is suggested" with scenarios {
  with_tool(() => {
    write_file("total.json", small_grove.replace("0.6", "1").replace("0.5", "1"))
    outcome = run_command("total.json weather.csv")
    expect outcome.exit_code == 1 and outcome.stdout.is_empty()
    expect outcome.stderr.contains("sensitivity") and outcome.stderr.contains("0.99")
  })
}
