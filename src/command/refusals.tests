// Mistakes in the command line, and then in the grove, the weather and the record.
import server/scenarios { CommandResult, run_command, write_file }
import ../fixtures { dry_weather, hectare, june, short_season, small_grove, two_plot_grove }
import ../main { run_on, with_tool }

fn refused(exit_code: u8, message: Str) -> CommandResult {
  CommandResult { exit_code, stderr: "olive-turns: {message}\n" }
}

test "a missing file or a wrong command line exits with 2" with scenarios {
  with_tool(() => {
    expect run_command("none.json weather.csv") == refused(2, "none.json: no such file or folder")
    expect run_command("grove.json").exit_code == 2
  })
}

test "a second record is refused, and doesn't replace the first" with scenarios {
  with_tool(() => {
    write_file(
      "turns.json",
      """
        \{"plan_from": "2027-05-10", "turns": [\{"plot": "Aïn", "date": "2027-05-05", "count": 2}]}
        """,
    )
    write_file(
      "readings.json",
      """
        \{"plan_from": "2027-05-10",
         "readings": [\{"plot": "Aïn", "date": "2027-05-10", "moisture_pct": [14]}]}
        """,
    )

    second = each("--so-far readings.json", "--so-far=readings.json", "--daily --so-far turns.json")
    outcome = run_command("grove.json weather.csv --so-far turns.json {second}")
    expect outcome.exit_code == 2 and outcome.stdout.is_empty()
    expect outcome.stderr.contains("--so-far")
  })
}

test "a mistake in a file names the file and the place" with scenarios {
  with_tool(() => {
    write_file("bad.json", small_grove.replace("0.6", "6"))
    expect run_command("bad.json weather.csv")
      == refused(1, `bad.json: "crop.flowering.sensitivity": must be 0 to 1`)

    write_file("gap.csv", dry_weather().replace("2027-05-02,0,10\n", ""))
    expect run_command("grove.json gap.csv")
      == refused(1, "gap.csv: line 3: 2027-05-03 isn't the day after 2027-05-01")

    write_file("short.csv", dry_weather().replace("2027-05-30,0,10\n", ""))
    expect run_command("grove.json short.csv")
      == refused(1, "short.csv: it doesn't cover 2027-05-30, which is in oil_formation")
  })
}

test "two names that print alike are refused" with scenarios {
  alike = two_plot_grove().replace("Aïn", "Aïn Zitoun").replace("Oued", " aïn  zitoun")
  with_tool(() => {
    write_file("alike.json", alike)
    expect run_command("alike.json weather.csv")
      == refused(1, `alike.json: "plots": two plots have the same name`)
  })
}

test "a minimum that isn't a whole number from 0 up is refused by name" with scenarios {
  wrong = each("-1", "2.5", `"3"`, "null", "true", "[3]", "\{}", "9223372036854775808")
  with_tool(() => {
    write_file(
      "bad.json",
      small_grove.replace(`"hectares"`, "\"min_turns\": {wrong}, \"hectares\""),
    )
    outcome = run_command("bad.json weather.csv")
    expect outcome.exit_code == 1 and outcome.stdout.is_empty()
    expect outcome.stderr.contains("plots[0].min_turns")
  })
}

test "a sensitivity of 1 in two stages is refused, and 0.99 is suggested" with scenarios {
  with_tool(() => {
    write_file("total.json", small_grove.replace("0.6", "1").replace("0.5", "1"))
    outcome = run_command("total.json weather.csv")
    expect outcome.exit_code == 1 and outcome.stdout.is_empty()
    expect outcome.stderr.contains("sensitivity") and outcome.stderr.contains("0.99")
  })
}

test "weather with semicolons is refused for its semicolons" with scenarios {
  with_tool(() => {
    write_file("french.csv", "date;rain_mm;et0_mm\n2027-05-01;0;4,5\n2027-05-02;0;4,5\n")
    expect run_command("grove.json french.csv") == refused(
      1,
      "french.csv: it has semicolons, and needs commas between columns and points in decimals",
    )
  })
}

test "a record that isn't JSON exits with 1, and one that can't be read with 2" with scenarios {
  with_tool(() => {
    write_file("record.json", each("", "[]", `{"plan_from": "2027-05-20"`, `{"plan_from": "May"}`))
    outcome = run_command("grove.json weather.csv --so-far record.json")
    expect outcome.exit_code == 1 and outcome.stdout.is_empty()
    expect outcome.stderr.starts_with("olive-turns: record.json: ")
    expect run_command("grove.json weather.csv --so-far none.json")
      == refused(2, "none.json: no such file or folder")
  })
}

test "a turn on the day of plan_from is refused" with scenarios {
  plots = [hectare("Oued", 1000), hectare("Koudia", 700)]
  season = short_season(3, [1, 3, 5], month: june)
  so_far = """
    \{"plan_from": "2027-06-03",
     "turns": [\{"plot": "Koudia", "date": "2027-06-01"},
               \{"plot": "Oued", "date": "2027-06-03"}]}
    """

  with_tool(() => {
    expect run_on(plots, season, so_far)
      == refused(1, "record.json: turns: Oued on 2027-06-03: a turn must be before plan_from")
  })
}

test "more turns than the ration are refused" with scenarios {
  plots = [hectare("Oued", 1000), hectare("Koudia", 700)]
  season = short_season(3, [1, 3, 5], month: june)
  so_far = """
    \{"plan_from": "2027-06-04",
     "turns": [\{"plot": "Koudia", "date": "2027-06-01", "count": 2},
               \{"plot": "Oued", "date": "2027-06-03", "count": 2}]}
    """

  with_tool(() => {
    expect run_on(plots, season, so_far) == refused(
      1,
      "record.json: turns: Oued on 2027-06-03: its count makes more turns than the ration",
    )
  })
}
