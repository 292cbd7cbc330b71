// Runs the whole command on a simulated machine. The cases for each feature are in command/.
import server/scenarios { CommandResult, run_command, write_file }
import ./fixtures {
  dry_weather, example_grove, example_record, example_weather, small_grove, two_plot_grove,
}
import ./grove { Plot }
import ./grove_files { files_of }

// The scene starts with the small grove and its dry weather on the disk.
pub fn with_tool(scene: fn()) {
  scenarios.run(main, autostart: false, () => {
    write_file("grove.json", small_grove)
    write_file("weather.csv", dry_weather())
    scene()
  })
}

// Writes the grove's files, and the record's JSON if there is one, and runs the command on them.
pub fn run_on(
  plots: [Plot],
  season: Season,
  so_far: Str? = none,
  options: Str = "",
) -> CommandResult {
  (grove_json, weather_csv) = files_of(plots, season)
  write_file("grove.json", grove_json)
  write_file("weather.csv", weather_csv)
  record_json = so_far else return run_command("grove.json weather.csv {options}")
  write_file("record.json", record_json)
  run_command("grove.json weather.csv --so-far record.json {options}")
}

test "prints the calendar, the losses and the ledger" with scenarios {
  expected = """
    Season  2027-05-01 to 2027-05-30
    Turns   2 of 2 spent
    Loss    360.0 of 1000.0 litres (36.0%)
    Saved   240.0 litres, against not watering

    Watering calendar
    Date        Stage          Plot  Turns    mm  Litres lost if one is missed
    2027-05-25  Oil formation  Aïn       2  60.0                         120.0

    Stress in each stage, and expected loss of oil
    Plot  Turns  Flowering  Pit hardening  Oil formation   Loss  Litres lost  Lost if unwatered
    Aïn       2       0.0%         100.0%          40.0%  36.0%        360.0              600.0

    Water ledger, in mm
    Plot  Start  + Rain  + Turns  - Evaporation  - Uptake  - Drainage  = End
    Aïn   150.0     0.0     60.0            0.0     160.0         0.0   50.0

    """

  with_tool(() => {
    expect run_command("grove.json weather.csv") == CommandResult { stdout: expected }
  })
}

test "each plot has its own turns, loss and ledger" with scenarios {
  // Aïn fills the 25th. Oued's turn cuts its stress at flowering from 50% to 35%, so it keeps
  // 0.79 × 0.8 × 0.5 of its oil, and not 0.7 × 0.8 × 0.5.
  expected = """
    Season  2027-05-01 to 2027-05-30
    Turns   3 of 3 spent
    Loss    1728.0 of 3000.0 litres (57.6%)
    Saved   312.0 litres, against not watering

    Watering calendar
    Date        Stage          Plot  Turns    mm  Litres lost if one is missed
    2027-05-05  Flowering      Oued      1  15.0                          72.0
    2027-05-25  Oil formation  Aïn       2  60.0                         120.0

    Stress in each stage, and expected loss of oil
    Plot  Turns  Flowering  Pit hardening  Oil formation   Loss  Litres lost  Lost if unwatered
    Aïn       2       0.0%         100.0%          40.0%  36.0%        360.0              600.0
    Oued      1      35.0%         100.0%         100.0%  68.4%       1368.0             1440.0

    Water ledger, in mm
    Plot  Start  + Rain  + Turns  - Evaporation  - Uptake  - Drainage  = End
    Aïn   150.0     0.0     60.0            0.0     160.0         0.0   50.0
    Oued  100.0     0.0     15.0            0.0      65.0         0.0   50.0

    """

  with_tool(() => {
    write_file("two.json", two_plot_grove())
    expect run_command("two.json weather.csv") == CommandResult { stdout: expected }
  })
}

test "README.md's example of a record runs" with scenarios {
  with_tool(() => {
    write_file("grove.json", example_grove)
    write_file("weather.csv", example_weather)
    write_file("record.json", example_record)
    outcome = run_command("grove.json weather.csv --so-far record.json")
    expect outcome.exit_code == 0
    expect outcome.stdout.contains("\nTurns   6 taken and 12 planned of 18\n")
  })
}
