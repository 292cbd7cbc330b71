// Planning again with --so-far, from the turns that were taken and the soil's readings.
import server/scenarios { CommandResult, run_command, write_file }
import ../fixtures { example_grove, example_weather, hectare, june, short_season, thin_plot }
import ../grove { Plot }
import ../main { run_on, with_tool }
import ../soil

test "the rest of the ration is planned from plan_from" with scenarios {
  plots = [hectare("Oued", 1000), hectare("Koudia", 700)]
  season = short_season(3, [1, 3, 5], month: june)
  so_far = """
    \{"plan_from": "2027-06-03",
     "turns": [\{"plot": "Koudia", "date": "2027-06-01"}]}
    """

  expected = """
    Season  2027-06-01 to 2027-06-06
    From    2027-06-03
    Turns   1 taken and 2 planned of 3
    Loss    740.0 of 1700.0 litres (43.5%)
    Saved   384.0 litres, against not watering again

    Watering calendar
    Date        Stage          Plot    Turns   mm  Litres lost if one is missed
    2027-06-05  Oil formation  Oued        1  4.0                         160.0
    2027-06-05  Oil formation  Koudia      1  4.0                         224.0

    Stress in each stage, and expected loss of oil
    Plot    Taken  Planned  Flowering  Pit hardening  Oil formation   Loss  Litres lost  Lost if not watered again
    Oued        0        1     100.0%         100.0%           0.0%  60.0%        600.0                      760.0
    Koudia      1        1       0.0%         100.0%           0.0%  20.0%        140.0                      364.0

    Water ledger, in mm
    Plot    Start  + Correction  + Rain  + Turns  - Evaporation  - Uptake  - Drainage  = End
    Oued     10.0           0.0     0.0      4.0            0.0       4.0         0.0   10.0
    Koudia   10.0           0.0     0.0      8.0            0.0       8.0         0.0   10.0

    """

  with_tool(() => {
    expect run_on(plots, season, so_far) == CommandResult { stdout: expected }
  })
}

test "taken turns stay, though they saved nothing and went over the limit" with scenarios {
  plots = [hectare("Oued", 1000, 30), hectare("Koudia", 700, 14)]
  var season = short_season(5, [1, 3, 5], month: june)
  season.water.turns_per_day = 1
  so_far = """
    \{"plan_from": "2027-06-02",
     "turns": [\{"plot": "oued", "date": "2027-06-01", "count": 2}]}
    """

  expected = """
    Season  2027-06-01 to 2027-06-06
    From    2027-06-02
    Turns   2 taken and 2 planned of 5, and 1 left because no turn saves oil on a day that has room
    Loss    0.0 of 1700.0 litres (0.0%)
    Saved   364.0 litres, against not watering again

    Watering calendar
    Date        Stage          Plot    Turns   mm  Litres lost if one is missed
    2027-06-03  Pit hardening  Koudia      1  4.0                         140.0
    2027-06-05  Oil formation  Koudia      1  4.0                         280.0

    Stress in each stage, and expected loss of oil
    Plot    Taken  Planned  Flowering  Pit hardening  Oil formation  Loss  Litres lost  Lost if not watered again
    Oued        2        0       0.0%           0.0%           0.0%  0.0%          0.0                        0.0
    Koudia      0        2       0.0%           0.0%           0.0%  0.0%          0.0                      364.0

    Water ledger, in mm
    Plot    Start  + Correction  + Rain  + Turns  - Evaporation  - Uptake  - Drainage  = End
    Oued     30.0           0.0     0.0      8.0            0.0      12.0         8.0   18.0
    Koudia   14.0           0.0     0.0      8.0            0.0      12.0         0.0   10.0

    """

  with_tool(() => {
    expect run_on(plots, season, so_far) == CommandResult { stdout: expected }
  })
}

test "says when turns are left because no water day remains" with scenarios {
  plots = [hectare("Oued", 1000), hectare("Koudia", 700)]
  var season = short_season(4, [1, 3, 5], month: june)
  season.days[1].rain = 1000
  so_far = """
    \{"plan_from": "2027-06-06",
     "turns": [\{"plot": "Oued", "date": "2027-06-01"},
               \{"plot": "Oued", "date": "2027-06-05"},
               \{"plot": "Koudia", "date": "2027-06-03"}]}
    """

  expected = """
    Season  2027-06-01 to 2027-06-06
    From    2027-06-06
    Turns   3 taken and 0 planned of 4, and 1 left because no water day remains
    Loss    587.5 of 1700.0 litres (34.6%)
    Saved   0.0 litres, against not watering again

    Watering calendar
    No turns.

    Stress in each stage, and expected loss of oil
    Plot    Taken  Planned  Flowering  Pit hardening  Oil formation   Loss  Litres lost  Lost if not watered again
    Oued        2        0       0.0%          75.0%           0.0%  15.0%        150.0                      150.0
    Koudia      1        0      75.0%           0.0%         100.0%  62.5%        437.5                      437.5

    Water ledger, in mm
    Plot    Start  + Correction  + Rain  + Turns  - Evaporation  - Uptake  - Drainage  = End
    Oued     10.0           0.0     1.0      8.0            0.0       9.0         0.0   10.0
    Koudia   10.0           0.0     1.0      4.0            0.0       5.0         0.0   10.0

    """

  with_tool(() => {
    expect run_on(plots, season, so_far) == CommandResult { stdout: expected }
  })
}

test "readings correct the ledger, and the plan follows them" with scenarios {
  var oued = hectare("Oued", 1000, 20)
  oued.layers = [oued.layers[0], oued.layers[0]]
  oued.root_depth_cm = 20
  plots = [oued, hectare("Koudia", 700, 14)]
  season = short_season(1, [3, 5], month: june)
  so_far = """
    \{"plan_from": "2027-06-05",
     "readings": [\{"plot": "Oued", "date": "2027-06-02", "moisture_pct": [null, 10]},
                  \{"plot": "Oued", "date": "2027-06-05", "moisture_pct": [11, null]},
                  \{"plot": "Koudia", "date": "2027-06-03", "moisture_pct": [17]}]}
    """

  expected = """
    Season  2027-06-01 to 2027-06-06
    From    2027-06-05
    Turns   0 taken and 1 planned of 1
    Loss    70.0 of 1700.0 litres (4.1%)
    Saved   300.0 litres, against not watering again

    Watering calendar
    Date        Stage          Plot  Turns   mm  Litres lost if one is missed
    2027-06-05  Oil formation  Oued      1  4.0                         300.0

    Stress in each stage, and expected loss of oil
    Plot    Taken  Planned  Flowering  Pit hardening  Oil formation   Loss  Litres lost  Lost if not watered again
    Oued        0        1       0.0%           0.0%           0.0%   0.0%          0.0                      300.0
    Koudia      0        0       0.0%           0.0%          25.0%  10.0%         70.0                       70.0

    Water ledger, in mm
    Plot    Start  + Correction  + Rain  + Turns  - Evaporation  - Uptake  - Drainage  = End
    Oued     40.0         -11.0     0.0      4.0            0.0      12.0         0.0   21.0
    Koudia   14.0           7.0     0.0      0.0            0.0      11.0         0.0   10.0

    """

  with_tool(() => {
    expect run_on(plots, season, so_far) == CommandResult { stdout: expected }
  })
}

test "a batch starts from the soil as it was read" with scenarios {
  plots = [hectare("Oued", 1000, 1)]
  var season = short_season(6, [1, 3, 5], month: june)
  season.water.turn_m3 = 10
  season.water.turns_per_day = 3
  so_far = """
    \{"plan_from": "2027-06-03",
     "turns": [\{"plot": "Oued", "date": "2027-06-01"}],
     "readings": [\{"plot": "Oued", "date": "2027-06-03", "moisture_pct": [8]}]}
    """

  expected = """
    Season  2027-06-01 to 2027-06-06
    From    2027-06-03
    Turns   1 taken and 5 planned of 6
    Loss    640.0 of 1000.0 litres (64.0%)
    Saved   120.0 litres, against not watering again

    Watering calendar
    Date        Stage          Plot  Turns   mm  Litres lost if one is missed
    2027-06-03  Pit hardening  Oued      2  2.0                          40.0
    2027-06-05  Oil formation  Oued      3  3.0                          40.0

    Stress in each stage, and expected loss of oil
    Plot  Taken  Planned  Flowering  Pit hardening  Oil formation   Loss  Litres lost  Lost if not watered again
    Oued      1        5     100.0%         100.0%          25.0%  64.0%        640.0                      760.0

    Water ledger, in mm
    Plot  Start  + Correction  + Rain  + Turns  - Evaporation  - Uptake  - Drainage  = End
    Oued    1.0           6.0     0.0      6.0            0.0       3.0         0.0   10.0

    """

  with_tool(() => {
    expect run_on(plots, season, so_far) == CommandResult { stdout: expected }
  })
}

test "a reading fills the depths that have room, and only its excess drains" with scenarios {
  layer = soil.Layer {
    thickness_cm: 20,
    field_capacity_pct: 30,
    wilting_point_pct: 10,
    moisture_pct: 30,
  }

  names: List<Text> = ["Full", "Nearly", "Over", "Dry"]
  plots =
    names.map(name => Plot { ..thin_plot(name), hectares: 1, oil_litres: 1000, layers: [layer] })
  var season = short_season(0, [1])
  season.crop.oil_formation.sensitivity = 1
  for edit day in season.days { day.et0 = 10_000 }
  so_far = """
    \{"plan_from": "2027-05-03",
     "readings": [\{"plot": "Full", "date": "2027-05-03", "moisture_pct": [30]},
                  \{"plot": "Nearly", "date": "2027-05-03", "moisture_pct": [28]},
                  \{"plot": "Over", "date": "2027-05-03", "moisture_pct": [31]},
                  \{"plot": "Dry", "date": "2027-05-03", "moisture_pct": [20]}]}
    """

  expected = """
    Season  2027-05-01 to 2027-05-06
    From    2027-05-03
    Turns   0 taken and 0 planned of 0
    Loss    1400.0 of 4000.0 litres (35.0%)
    Saved   0.0 litres, against not watering again

    Watering calendar
    No turns.

    Stress in each stage, and expected loss of oil
    Plot    Taken  Planned  Flowering  Pit hardening  Oil formation    Loss  Litres lost  Lost if not watered again
    Full        0        0       0.0%           0.0%           0.0%    0.0%          0.0                        0.0
    Nearly      0        0       0.0%           0.0%          40.0%   40.0%        400.0                      400.0
    Over        0        0       0.0%           0.0%           0.0%    0.0%          0.0                        0.0
    Dry         0        0       0.0%          40.0%         100.0%  100.0%       1000.0                     1000.0

    Water ledger, in mm
    Plot    Start  + Correction  + Rain  + Turns  - Evaporation  - Uptake  - Drainage  = End
    Full     60.0          10.0     0.0      0.0            0.0      30.0         0.0   40.0
    Nearly   60.0           6.0     0.0      0.0            0.0      26.0         0.0   40.0
    Over     60.0          12.0     0.0      0.0            0.0      30.0         2.0   40.0
    Dry      60.0         -10.0     0.0      0.0            0.0      16.0         0.0   34.0

    """

  with_tool(() => {
    expect run_on(plots, season, so_far) == CommandResult { stdout: expected }
  })
}

test "nothing drains after a reading of exactly field capacity" with scenarios {
  with_tool(() => {
    write_file("grove.json", example_grove)
    write_file("weather.csv", example_weather)
    write_file(
      "record.json",
      """
        \{"plan_from": "2027-08-01",
         "readings": [\{"plot": "Aïn Zitoun", "date": "2027-08-01", "moisture_pct": [30, 34]}]}
        """,
    )

    output = run_command("grove.json weather.csv --so-far record.json --daily").stdout
    row = output.lines().first_where(line => line.starts_with("Aïn Zitoun,2027-08-01,"))
      else panic("the day has no row")
    expect output.split(',').get(9) == "drainage_mm" and row.split(',').get(9) == "0.000"
  })
}
