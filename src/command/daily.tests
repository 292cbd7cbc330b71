// The CSV that --daily prints.
import server/scenarios { CommandResult, run_command, write_file }
import ../fixtures { Month, hectare, july, june, short_season, small_grove, two_plot_grove }
import ../grove { Plot }
import ../main { run_on, with_tool }

test "--daily prints a row for each day" with scenarios {
  with_tool(() => {
    output = run_command("grove.json weather.csv --daily").stdout
    rows = output.lines()
    expect rows.size == 31 and rows[0].starts_with("plot,date,stage,turns,start_mm,rain_mm,")
    expect rows[24]
      == "Aïn,2027-05-24,oil_formation,0,50.000,0.000,0.000,0.000,0.000,0.000,50.000,100.0000"
    expect rows[25]
      == "Aïn,2027-05-25,oil_formation,2,50.000,0.000,60.000,0.000,10.000,0.000,100.000,0.0000"
  })
}

test "--daily steps each plot with its own turns" with scenarios {
  with_tool(() => {
    write_file("two.json", two_plot_grove())
    output = run_command("two.json weather.csv --daily").stdout
    expect output.lines()[1..].filter(row => row.split(',').get(3) != "0") == [
      "Aïn,2027-05-25,oil_formation,2,50.000,0.000,60.000,0.000,10.000,0.000,100.000,0.0000",
      "Oued,2027-05-05,flowering,1,60.000,0.000,15.000,0.000,10.000,0.000,65.000,0.0000",
    ]
  })
}

test "--daily follows the minimums, and has no line for a short plot" with scenarios {
  plots = [hectare("Oued", 1000), hectare("Koudia", 200, min_turns: 3)]
  season = short_season(2, [1, 3, 5], month: june)
  expected = """
    plot,date,stage,turns,start_mm,rain_mm,irrigation_mm,evaporation_mm,uptake_mm,drainage_mm,end_mm,stress_pct
    Oued,2027-06-01,flowering,0,10.000,0.000,0.000,0.000,0.000,0.000,10.000,100.0000
    Oued,2027-06-02,flowering,0,10.000,0.000,0.000,0.000,0.000,0.000,10.000,100.0000
    Oued,2027-06-03,pit_hardening,0,10.000,0.000,0.000,0.000,0.000,0.000,10.000,100.0000
    Oued,2027-06-04,pit_hardening,0,10.000,0.000,0.000,0.000,0.000,0.000,10.000,100.0000
    Oued,2027-06-05,oil_formation,0,10.000,0.000,0.000,0.000,0.000,0.000,10.000,100.0000
    Oued,2027-06-06,oil_formation,0,10.000,0.000,0.000,0.000,0.000,0.000,10.000,100.0000
    Koudia,2027-06-01,flowering,1,10.000,0.000,4.000,0.000,2.000,0.000,12.000,0.0000
    Koudia,2027-06-02,flowering,0,12.000,0.000,0.000,0.000,2.000,0.000,10.000,0.0000
    Koudia,2027-06-03,pit_hardening,0,10.000,0.000,0.000,0.000,0.000,0.000,10.000,100.0000
    Koudia,2027-06-04,pit_hardening,0,10.000,0.000,0.000,0.000,0.000,0.000,10.000,100.0000
    Koudia,2027-06-05,oil_formation,1,10.000,0.000,4.000,0.000,2.000,0.000,12.000,0.0000
    Koudia,2027-06-06,oil_formation,0,12.000,0.000,0.000,0.000,2.000,0.000,10.000,0.0000

    """

  with_tool(() => {
    expect run_on(plots, season, options: "--daily") == CommandResult { stdout: expected }
  })
}

test "--daily counts both kinds of turn, and ends with the correction" with scenarios {
  var oued = Plot { ..hectare("Oued", 1000, 20), evaporation_coefficient: 0.5 }
  oued.layers[0].thickness_cm = 20
  oued.root_depth_cm = 20
  plots = [oued, hectare("Koudia", 700, 12)]
  season = short_season(2, [1, 2], month: Month { ..june, turn_m3: 100, et0_mm: [0, 5, 0] })
  so_far = """
    \{"plan_from": "2027-06-02",
     "turns": [\{"plot": "Oued", "date": "2027-06-01"}],
     "readings": [\{"plot": "Oued", "date": "2027-06-02", "moisture_pct": [15]},
                  \{"plot": "Koudia", "date": "2027-06-02", "moisture_pct": [10.5]}]}
    """

  expected = """
    plot,date,stage,turns,start_mm,rain_mm,irrigation_mm,evaporation_mm,uptake_mm,drainage_mm,end_mm,stress_pct,correction_mm
    Oued,2027-06-01,flowering,1,40.000,0.000,10.000,0.000,0.000,0.000,50.000,0.0000,0.000
    Oued,2027-06-02,pit_hardening,0,50.000,0.000,0.000,1.250,2.500,0.000,26.250,0.0000,-20.000
    Oued,2027-06-03,oil_formation,0,26.250,0.000,0.000,0.000,0.000,0.000,26.250,0.0000,0.000
    Koudia,2027-06-01,flowering,0,12.000,0.000,0.000,0.000,0.000,0.000,12.000,0.0000,0.000
    Koudia,2027-06-02,pit_hardening,1,12.000,0.000,10.000,0.000,2.500,0.000,18.000,0.0000,-1.500
    Koudia,2027-06-03,oil_formation,0,18.000,0.000,0.000,0.000,0.000,0.000,18.000,0.0000,0.000

    """

  with_tool(() => {
    expect run_on(plots, season, so_far, "--daily") == CommandResult { stdout: expected }
  })
}

test "--daily quotes a name that needs it, and not a negative correction" with scenarios {
  plots = [hectare(`Oued, "bas"`, 1000, 20)]
  season = short_season(2, [1, 5], month: Month { ..july, et0_mm: [4, 4, 4, 4, 4, 4, 4] })
  so_far = """
    \{"plan_from": "2027-07-04",
     "turns": [\{"plot": "Oued, \\"bas\\"", "date": "2027-07-01"}],
     "readings": [\{"plot": "Oued, \\"bas\\"", "date": "2027-07-03", "moisture_pct": [14]}]}
    """

  expected = """
    plot,date,stage,turns,start_mm,rain_mm,irrigation_mm,evaporation_mm,uptake_mm,drainage_mm,end_mm,stress_pct,correction_mm
    "Oued, ""bas""\",2027-07-01,,1,20.000,0.000,4.000,0.000,2.000,0.000,22.000,0.0000,0.000
    "Oued, ""bas""\",2027-07-02,flowering,0,22.000,0.000,0.000,0.000,2.000,0.000,20.000,0.0000,0.000
    "Oued, ""bas""\",2027-07-03,flowering,0,20.000,0.000,0.000,0.000,2.000,0.000,12.000,0.0000,-6.000
    "Oued, ""bas""\",2027-07-04,pit_hardening,0,12.000,0.000,0.000,0.000,2.000,0.000,10.000,0.0000,0.000
    "Oued, ""bas""\",2027-07-05,pit_hardening,1,10.000,0.000,4.000,0.000,2.000,0.000,12.000,0.0000,0.000
    "Oued, ""bas""\",2027-07-06,oil_formation,0,12.000,0.000,0.000,0.000,2.000,0.000,10.000,0.0000,0.000
    "Oued, ""bas""\",2027-07-07,oil_formation,0,10.000,0.000,0.000,0.000,0.000,0.000,10.000,100.0000,0.000

    """

  with_tool(() => {
    expect run_on(plots, season, so_far, "--daily") == CommandResult { stdout: expected }
  })
}

test "--daily doesn't let a spreadsheet run a plot's name" with scenarios {
  with_tool(() => {
    write_file("odd.json", small_grove.replace("Aïn", "=1+1"))
    expect run_command("odd.json weather.csv --daily").stdout.contains("'=1+1")
  })
}

test "--daily quotes the row of a name that a spreadsheet might misread, up to the correction"
    with scenarios {
  (name, cell) = each(("007", "'007"), ("12/3", "'12/3"), ("=1+1", "'=1+1"), ("(bas)", "(bas)"))
  season = short_season(0, [], month: Month { ..july, et0_mm: [4, 4, 4, 4] })
  so_far = """
    \{"plan_from": "2027-07-01",
     "readings": [\{"plot": "{name}", "date": "2027-07-01", "moisture_pct": [14]}]}
    """

  quoted = `"2027-07-01","","0","20.000","0.000","0.000","0.000","2.000","0.000","12.000","0.0000"`
  with_tool(() => {
    output = run_on([hectare(name, 1000, 20)], season, so_far, "--daily").stdout
    expect output.lines()[1] == "\"{cell}\",{quoted},-6.000"
  })
}

test "--daily may be given twice" with scenarios {
  with_tool(() => {
    expect run_command("grove.json weather.csv --daily --daily")
      == run_command("grove.json weather.csv --daily")
  })
}
