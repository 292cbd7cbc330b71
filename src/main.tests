// Runs the whole command on a simulated machine. The cases for each feature are in command/.
import server/scenarios { CommandResult, run_command, write_file }
import ./fixtures {
  Month, dry_weather, example_grove, example_record, example_weather, hectare, july, short_season,
  small_grove, two_plot_grove,
}
import ./grove { Plot }
import ./grove_files { files_of }

// The scene starts with the small grove and its dry weather on the disk.
pub fn with_tool(scene: fn()) {
  scenarios.run(main, autostart: false, () => {
    write_file("grove.json", small_grove)
    write_file("weather.csv", dry_weather())
    scene()
  })
}

// Writes the grove's files, and the record's JSON if there is one, and runs the command on them.
pub fn run_on(
  plots: [Plot],
  season: Season,
  so_far: Str? = none,
  options: Str = "",
) -> CommandResult {
  (grove_json, weather_csv) = files_of(plots, season)
  write_file("grove.json", grove_json)
  write_file("weather.csv", weather_csv)
  record_json = so_far else return run_command("grove.json weather.csv {options}")
  write_file("record.json", record_json)
  run_command("grove.json weather.csv --so-far record.json {options}")
}

test "prints the calendar, the losses and the ledger" with scenarios {
  expected = """
    Season  2027-05-01 to 2027-05-30
    Turns   2 of 2 spent
    Loss    360.0 of 1000.0 litres (36.0%)
    Saved   240.0 litres, against not watering

    Watering calendar
    Date        Stage          Plot  Turns    mm  Litres lost if one is missed
    2027-05-25  Oil formation  Aïn       2  60.0                         120.0

    Stress in each stage, and expected loss of oil
    Plot  Turns  Flowering  Pit hardening  Oil formation   Loss  Litres lost  Lost if unwatered
    Aïn       2       0.0%         100.0%          40.0%  36.0%        360.0              600.0

    Water ledger, in mm
    Plot  Start  + Rain  + Turns  - Evaporation  - Uptake  - Drainage  = End
    Aïn   150.0     0.0     60.0            0.0     160.0         0.0   50.0

    """

  with_tool(() => {
    expect run_command("grove.json weather.csv") == CommandResult { stdout: expected }
  })
}

test "each plot has its own turns, loss and ledger" with scenarios {
  // Aïn fills the 25th. Oued's turn cuts its stress at flowering from 50% to 35%, so it keeps
  // 0.79 × 0.8 × 0.5 of its oil, and not 0.7 × 0.8 × 0.5.
  expected = """
    Season  2027-05-01 to 2027-05-30
    Turns   3 of 3 spent
    Loss    1728.0 of 3000.0 litres (57.6%)
    Saved   312.0 litres, against not watering

    Watering calendar
    Date        Stage          Plot  Turns    mm  Litres lost if one is missed
    2027-05-05  Flowering      Oued      1  15.0                          72.0
    2027-05-25  Oil formation  Aïn       2  60.0                         120.0

    Stress in each stage, and expected loss of oil
    Plot  Turns  Flowering  Pit hardening  Oil formation   Loss  Litres lost  Lost if unwatered
    Aïn       2       0.0%         100.0%          40.0%  36.0%        360.0              600.0
    Oued      1      35.0%         100.0%         100.0%  68.4%       1368.0             1440.0

    Water ledger, in mm
    Plot  Start  + Rain  + Turns  - Evaporation  - Uptake  - Drainage  = End
    Aïn   150.0     0.0     60.0            0.0     160.0         0.0   50.0
    Oued  100.0     0.0     15.0            0.0      65.0         0.0   50.0

    """

  with_tool(() => {
    write_file("two.json", two_plot_grove())
    expect run_command("two.json weather.csv") == CommandResult { stdout: expected }
  })
}

test "a turn may come before the stages, with the weather from a station's export" with scenarios {
  plots = [hectare("Oued", 1000), hectare("Jnane", 500, 35)]
  season = short_season(2, [1], month: Month { ..july, turn_m3: 60, et0_mm: [4, 4, 4, 4, 4, 4, 4] })
  export = """
    \u{feff}ET0_mm,flag,Date,rain_mm,flag
    4,ok,2027-07-01,0,ok
    4,ok,2027-07-02,0,ok
    4,ok,2027-07-03,0,ok
    4,ok,2027-07-04,0,ok
    4,ok,2027-07-05,0,ok
    4,ok,2027-07-06,1,ok
    4,ok,2027-07-07,0,ok

    """

  expected = """
    Season  2027-07-01 to 2027-07-07
    Turns   2 of 2 spent
    Loss    100.0 of 1500.0 litres (6.7%)
    Saved   620.0 litres, against not watering

    Watering calendar
    Date        Stage  Plot  Turns    mm  Litres lost if one is missed
    2027-07-01  -      Oued      2  12.0                         340.0

    Stress in each stage, and expected loss of oil
    Plot   Turns  Flowering  Pit hardening  Oil formation   Loss  Litres lost  Lost if unwatered
    Oued       2       0.0%           0.0%          25.0%  10.0%        100.0              720.0
    Jnane      0       0.0%           0.0%           0.0%   0.0%          0.0                0.0

    Water ledger, in mm
    Plot   Start  + Rain  + Turns  - Evaporation  - Uptake  - Drainage  = End
    Oued    10.0     1.0     12.0            0.0      13.0         0.0   10.0
    Jnane   35.0     1.0      0.0            0.0      14.0         5.0   17.0

    """

  with_tool(() => {
    write_file("grove.json", files_of(plots, season).0)
    write_file("weather.csv", export.replace("\n", "\r\n"))
    expect run_command("grove.json weather.csv") == CommandResult { stdout: expected }
  })
}

test "a turn that proves needless is given back, and goes to another plot" with scenarios {
  // Oued's best first turn is on the 4th, and those on the 3rd and the 5th then do all its work.
  var plots = [hectare("Oued", 1000, 14), hectare("Koudia", 100, 14)]
  for edit plot in plots { plot.layers[0].field_capacity_pct = 14 }
  season = short_season(3, [3, 4, 5], 1, Month { ..july, sensitivities: [0.5, 0.4, 0.4] })
  expected = """
    Season  2027-07-01 to 2027-07-06
    Turns   3 of 3 spent
    Loss    36.0 of 1100.0 litres (3.3%)
    Saved   668.0 litres, against not watering

    Watering calendar
    Date        Stage          Plot    Turns   mm  Litres lost if one is missed
    2027-07-03  Pit hardening  Oued        1  4.0                         400.0
    2027-07-04  Pit hardening  Koudia      1  4.0                          28.0
    2027-07-05  Oil formation  Oued        1  4.0                         400.0

    Stress in each stage, and expected loss of oil
    Plot    Turns  Flowering  Pit hardening  Oil formation   Loss  Litres lost  Lost if unwatered
    Oued        2       0.0%           0.0%           0.0%   0.0%          0.0              640.0
    Koudia      1       0.0%          50.0%          50.0%  36.0%         36.0               64.0

    Water ledger, in mm
    Plot    Start  + Rain  + Turns  - Evaporation  - Uptake  - Drainage  = End
    Oued     14.0     0.0      8.0            0.0      12.0         0.0   10.0
    Koudia   14.0     0.0      4.0            0.0       8.0         0.0   10.0

    """

  with_tool(() => {
    expect run_on(plots, season) == CommandResult { stdout: expected }
  })
}

test "amounts that would round away are marked" with scenarios {
  plots = [hectare("Oued", 1000, 30), hectare("Pot", 0.1)]
  season = short_season(1, [1], month: july)
  so_far = """
    \{"plan_from": "2027-07-01",
     "readings": [\{"plot": "Oued", "date": "2027-07-01", "moisture_pct": [29.98]}]}
    """

  expected = """
    Season  2027-07-01 to 2027-07-06
    From    2027-07-01
    Turns   0 taken and 1 planned of 1
    Loss    0.1 of 1000.1 litres (<0.1%)
    Saved   <0.1 litres, against not watering again

    Watering calendar
    Date        Stage      Plot  Turns   mm  Litres lost if one is missed
    2027-07-01  Flowering  Pot       1  4.0                          <0.1

    Stress in each stage, and expected loss of oil
    Plot  Taken  Planned  Flowering  Pit hardening  Oil formation   Loss  Litres lost  Lost if not watered again
    Oued      0        0       0.0%           0.0%           0.0%   0.0%          0.0                        0.0
    Pot       0        1       0.0%         100.0%         100.0%  52.0%          0.1                        0.1

    Water ledger, in mm
    Plot  Start  + Correction  + Rain  + Turns  - Evaporation  - Uptake  - Drainage  = End
    Oued   30.0         -<0.1     0.0      0.0            0.0      12.0         0.0   18.0
    Pot    10.0           0.0     0.0      4.0            0.0       4.0         0.0   10.0

    """

  with_tool(() => {
    expect run_on(plots, season, so_far) == CommandResult { stdout: expected }
  })
}

test "an Arabic name has direction marks in the tables, and none in the summary" with scenarios {
  plots = [hectare("عين", 1000, min_turns: 2), hectare("Oued", 500)]
  season = short_season(1, [1], month: july)
  expected = """
    Season  2027-07-01 to 2027-07-06
    Turns   1 of 1 spent
    Loss    900.0 of 1500.0 litres (60.0%)
    Saved   240.0 litres, against not watering
    Short   عين gets 1 of its 2

    Watering calendar
    Date        Stage      Plot  Turns   mm  Litres lost if one is missed
    \u{200e}2027-07-01  Flowering  عين\u{200e}       1  4.0                         240.0

    Stress in each stage, and expected loss of oil
    Plot  Turns  Flowering  Pit hardening  Oil formation   Loss  Litres lost  Lost if unwatered
    \u{200e}عين\u{200e}       1       0.0%         100.0%         100.0%  52.0%        520.0              760.0
    Oued      0     100.0%         100.0%         100.0%  76.0%        380.0              380.0

    Water ledger, in mm
    Plot  Start  + Rain  + Turns  - Evaporation  - Uptake  - Drainage  = End
    \u{200e}عين\u{200e}    10.0     0.0      4.0            0.0       4.0         0.0   10.0
    Oued   10.0     0.0      0.0            0.0       0.0         0.0   10.0

    """

  with_tool(() => {
    expect run_on(plots, season) == CommandResult { stdout: expected }
  })
}

const readme: Str = embed "../README.md"

test "README.md shows what its example prints" with scenarios {
  with_tool(() => {
    write_file("grove.json", example_grove)
    write_file("weather.csv", example_weather)
    output = run_command("grove.json weather.csv").stdout
    indented =
      output.lines().map(line => if line.is_empty() { "\n" } else { "    {line}\n" }).join("")
    expect readme.contains("It prints this report:\n\n{indented}\n")
  })
}

test "README.md's example of a record runs" with scenarios {
  with_tool(() => {
    write_file("grove.json", example_grove)
    write_file("weather.csv", example_weather)
    write_file("record.json", example_record)
    outcome = run_command("grove.json weather.csv --so-far record.json")
    expect outcome.exit_code == 0
    expect outcome.stdout.contains("\nTurns   6 taken and 12 planned of 18\n")
  })
}
