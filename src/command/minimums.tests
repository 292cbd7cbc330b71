// Who is served first when plots have a minimum, and who is said to be short.
import server/scenarios { CommandResult }
import ../fixtures { hectare, july, june, short_season, thin_plot, wide_plot }
import ../grove { Plot }
import ../main { run_on, with_tool }

test "each short plot is served, and then the rest of the ration goes where it saves most"
    with scenarios {
  plots = [hectare("Oued", 1000, min_turns: 1), hectare("Koudia", 200, min_turns: 1)]
  season = short_season(3, [1, 3, 5], month: june)
  expected = """
    Season  2027-06-01 to 2027-06-06
    Turns   3 of 3 spent
    Loss    304.0 of 1200.0 litres (25.3%)
    Saved   608.0 litres, against not watering

    Watering calendar
    Date        Stage          Plot    Turns   mm  Litres lost if one is missed
    2027-06-01  Flowering      Oued        1  4.0                         400.0
    2027-06-01  Flowering      Koudia      1  4.0                          48.0
    2027-06-05  Oil formation  Oued        1  4.0                         320.0

    Stress in each stage, and expected loss of oil
    Plot    Turns  Flowering  Pit hardening  Oil formation   Loss  Litres lost  Lost if unwatered
    Oued        2       0.0%         100.0%           0.0%  20.0%        200.0              760.0
    Koudia      1       0.0%         100.0%         100.0%  52.0%        104.0              152.0

    Water ledger, in mm
    Plot    Start  + Rain  + Turns  - Evaporation  - Uptake  - Drainage  = End
    Oued     10.0     0.0      8.0            0.0       8.0         0.0   10.0
    Koudia   10.0     0.0      4.0            0.0       4.0         0.0   10.0

    """

  with_tool(() => {
    expect run_on(plots, season) == CommandResult { stdout: expected }
  })
}

test "minimums beyond the ration go to the short plot that saves the most" with scenarios {
  plots = [
    hectare("Koudia", 200, min_turns: 2),
    hectare("Oued", 1000, min_turns: 0),
    hectare("Jnane", 300, min_turns: 3),
  ]
  season = short_season(2, [1, 3, 5], month: june)
  expected = """
    Season  2027-06-01 to 2027-06-06
    Turns   2 of 2 spent
    Loss    972.0 of 1500.0 litres (64.8%)
    Saved   168.0 litres, against not watering
    Short   Koudia gets 0 of its 2
    Short   Jnane gets 2 of its 3

    Watering calendar
    Date        Stage          Plot   Turns   mm  Litres lost if one is missed
    2027-06-01  Flowering      Jnane      1  4.0                         120.0
    2027-06-05  Oil formation  Jnane      1  4.0                          96.0

    Stress in each stage, and expected loss of oil
    Plot    Turns  Flowering  Pit hardening  Oil formation   Loss  Litres lost  Lost if unwatered
    Koudia      0     100.0%         100.0%         100.0%  76.0%        152.0              152.0
    Oued        0     100.0%         100.0%         100.0%  76.0%        760.0              760.0
    Jnane       2       0.0%         100.0%           0.0%  20.0%         60.0              228.0

    Water ledger, in mm
    Plot    Start  + Rain  + Turns  - Evaporation  - Uptake  - Drainage  = End
    Koudia   10.0     0.0      0.0            0.0       0.0         0.0   10.0
    Oued     10.0     0.0      0.0            0.0       0.0         0.0   10.0
    Jnane    10.0     0.0      8.0            0.0       8.0         0.0   10.0

    """

  with_tool(() => {
    expect run_on(plots, season) == CommandResult { stdout: expected }
  })
}

test "a tie between short plots goes to the first" with scenarios {
  plots = [
    hectare("Oued", 1000),
    hectare("Koudia", 200, min_turns: 1),
    hectare("Jnane", 200, min_turns: 1),
  ]
  season = short_season(1, [1, 3, 5], month: june)
  expected = """
    Season  2027-06-01 to 2027-06-06
    Turns   1 of 1 spent
    Loss    1016.0 of 1400.0 litres (72.6%)
    Saved   48.0 litres, against not watering
    Short   Jnane gets 0 of its 1

    Watering calendar
    Date        Stage      Plot    Turns   mm  Litres lost if one is missed
    2027-06-01  Flowering  Koudia      1  4.0                          48.0

    Stress in each stage, and expected loss of oil
    Plot    Turns  Flowering  Pit hardening  Oil formation   Loss  Litres lost  Lost if unwatered
    Oued        0     100.0%         100.0%         100.0%  76.0%        760.0              760.0
    Koudia      1       0.0%         100.0%         100.0%  52.0%        104.0              152.0
    Jnane       0     100.0%         100.0%         100.0%  76.0%        152.0              152.0

    Water ledger, in mm
    Plot    Start  + Rain  + Turns  - Evaporation  - Uptake  - Drainage  = End
    Oued     10.0     0.0      0.0            0.0       0.0         0.0   10.0
    Koudia   10.0     0.0      4.0            0.0       4.0         0.0   10.0
    Jnane    10.0     0.0      0.0            0.0       0.0         0.0   10.0

    """

  with_tool(() => {
    expect run_on(plots, season) == CommandResult { stdout: expected }
  })
}

test "a short plot's single turn comes before another's batch" with scenarios {
  plots = [
    wide_plot("Oued", 20_000),
    Plot { ..thin_plot("Bour"), min_turns: 2 },
    wide_plot("Jnane", 100, 1),
  ]
  expected = """
    Season  2027-05-01 to 2027-05-06
    Turns   3 of 3 spent
    Loss    23037.6 of 30100.0 litres (76.5%)
    Saved   1283.2 litres, against not watering
    Short   Bour gets 0 of its 2

    Watering calendar
    Date        Stage      Plot   Turns   mm  Litres lost if one is missed
    2027-05-01  Flowering  Oued       2  2.0                         640.0
    2027-05-01  Flowering  Jnane      1  1.0                           3.2

    Stress in each stage, and expected loss of oil
    Plot   Turns  Flowering  Pit hardening  Oil formation   Loss  Litres lost  Lost if unwatered
    Oued       2      50.0%         100.0%         100.0%  74.4%      14880.0            16160.0
    Bour       0     100.0%         100.0%         100.0%  80.8%       8080.0             8080.0
    Jnane      1      75.0%         100.0%         100.0%  77.6%         77.6               80.8

    Water ledger, in mm
    Plot   Start  + Rain  + Turns  - Evaporation  - Uptake  - Drainage  = End
    Oued    14.0     0.0      2.0            0.0       2.0         0.0   14.0
    Bour     8.0     0.0      0.0            0.0       0.0         0.0    8.0
    Jnane   14.0     0.0      1.0            0.0       1.0         0.0   14.0

    """

  with_tool(() => {
    expect run_on(plots, short_season(3, [1])) == CommandResult { stdout: expected }
  })
}

test "a short plot's batch comes before other plots' turns, and may pass its minimum"
    with scenarios {
  plots = [
    wide_plot("Oued", 20_000),
    Plot { ..thin_plot("Bour"), min_turns: 2 },
    wide_plot("Jnane", 100, 1),
  ]
  expected = """
    Season  2027-05-01 to 2027-05-06
    Turns   4 of 4 spent
    Loss    23357.6 of 30100.0 litres (77.6%)
    Saved   963.2 litres, against not watering

    Watering calendar
    Date        Stage      Plot   Turns   mm  Litres lost if one is missed
    2027-05-01  Flowering  Bour       3  9.0                         960.0
    2027-05-01  Flowering  Jnane      1  1.0                           3.2

    Stress in each stage, and expected loss of oil
    Plot   Turns  Flowering  Pit hardening  Oil formation   Loss  Litres lost  Lost if unwatered
    Oued       0     100.0%         100.0%         100.0%  80.8%      16160.0            16160.0
    Bour       3      25.0%         100.0%         100.0%  71.2%       7120.0             8080.0
    Jnane      1      75.0%         100.0%         100.0%  77.6%         77.6               80.8

    Water ledger, in mm
    Plot   Start  + Rain  + Turns  - Evaporation  - Uptake  - Drainage  = End
    Oued    14.0     0.0      0.0            0.0       0.0         0.0   14.0
    Bour     8.0     0.0      9.0            0.0       3.0         0.0   14.0
    Jnane   14.0     0.0      1.0            0.0       1.0         0.0   14.0

    """

  with_tool(() => {
    expect run_on(plots, short_season(4, [1])) == CommandResult { stdout: expected }
  })
}

test "a taken turn counts toward the minimum" with scenarios {
  plots = [hectare("Oued", 1000), hectare("Koudia", 200, min_turns: 2)]
  season = short_season(3, [1, 3, 5], month: june)
  so_far = """
    \{"plan_from": "2027-06-03",
     "turns": [\{"plot": "Koudia", "date": "2027-06-01"}]}
    """

  expected = """
    Season  2027-06-01 to 2027-06-06
    From    2027-06-03
    Turns   1 taken and 2 planned of 3
    Loss    640.0 of 1200.0 litres (53.3%)
    Saved   224.0 litres, against not watering again

    Watering calendar
    Date        Stage          Plot    Turns   mm  Litres lost if one is missed
    2027-06-05  Oil formation  Oued        1  4.0                         160.0
    2027-06-05  Oil formation  Koudia      1  4.0                          64.0

    Stress in each stage, and expected loss of oil
    Plot    Taken  Planned  Flowering  Pit hardening  Oil formation   Loss  Litres lost  Lost if not watered again
    Oued        0        1     100.0%         100.0%           0.0%  60.0%        600.0                      760.0
    Koudia      1        1       0.0%         100.0%           0.0%  20.0%         40.0                      104.0

    Water ledger, in mm
    Plot    Start  + Correction  + Rain  + Turns  - Evaporation  - Uptake  - Drainage  = End
    Oued     10.0           0.0     0.0      4.0            0.0       4.0         0.0   10.0
    Koudia   10.0           0.0     0.0      8.0            0.0       8.0         0.0   10.0

    """

  with_tool(() => {
    expect run_on(plots, season, so_far) == CommandResult { stdout: expected }
  })
}

test "a plot ends short when the water days are full" with scenarios {
  plots = [hectare("Oued", 1000), hectare("Koudia", 200, min_turns: 3)]
  var season = short_season(5, [1, 5], month: june)
  season.water.turns_per_day = 1
  expected = """
    Season  2027-06-01 to 2027-06-06
    Turns   2 of 5 spent, and 3 left because no turn saves oil on a day that has room
    Loss    800.0 of 1200.0 litres (66.7%)
    Saved   112.0 litres, against not watering
    Short   Koudia gets 2 of its 3

    Watering calendar
    Date        Stage          Plot    Turns   mm  Litres lost if one is missed
    2027-06-01  Flowering      Koudia      1  4.0                          80.0
    2027-06-05  Oil formation  Koudia      1  4.0                          64.0

    Stress in each stage, and expected loss of oil
    Plot    Turns  Flowering  Pit hardening  Oil formation   Loss  Litres lost  Lost if unwatered
    Oued        0     100.0%         100.0%         100.0%  76.0%        760.0              760.0
    Koudia      2       0.0%         100.0%           0.0%  20.0%         40.0              152.0

    Water ledger, in mm
    Plot    Start  + Rain  + Turns  - Evaporation  - Uptake  - Drainage  = End
    Oued     10.0     0.0      0.0            0.0       0.0         0.0   10.0
    Koudia   10.0     0.0      8.0            0.0       8.0         0.0   10.0

    """

  with_tool(() => {
    expect run_on(plots, season) == CommandResult { stdout: expected }
  })
}

test "a plot ends short when no water day remains" with scenarios {
  plots = [hectare("Oued", 1000, min_turns: 1), hectare("Koudia", 200, min_turns: 2)]
  season = short_season(4, [1, 3, 5], month: june)
  so_far = """
    \{"plan_from": "2027-06-06",
     "turns": [\{"plot": "Koudia", "date": "2027-06-01"},
               \{"plot": "Oued", "date": "2027-06-05"}]}
    """

  expected = """
    Season  2027-06-01 to 2027-06-06
    From    2027-06-06
    Turns   2 taken and 0 planned of 4, and 2 left because no water day remains
    Loss    704.0 of 1200.0 litres (58.7%)
    Saved   0.0 litres, against not watering again
    Short   Koudia gets 1 of its 2

    Watering calendar
    No turns.

    Stress in each stage, and expected loss of oil
    Plot    Taken  Planned  Flowering  Pit hardening  Oil formation   Loss  Litres lost  Lost if not watered again
    Oued        1        0     100.0%         100.0%           0.0%  60.0%        600.0                      600.0
    Koudia      1        0       0.0%         100.0%         100.0%  52.0%        104.0                      104.0

    Water ledger, in mm
    Plot    Start  + Correction  + Rain  + Turns  - Evaporation  - Uptake  - Drainage  = End
    Oued     10.0           0.0     0.0      4.0            0.0       4.0         0.0   10.0
    Koudia   10.0           0.0     0.0      4.0            0.0       4.0         0.0   10.0

    """

  with_tool(() => {
    expect run_on(plots, season, so_far) == CommandResult { stdout: expected }
  })
}

test "a plot ends short when its turns would save nothing" with scenarios {
  plots = [
    hectare("Young", 0, min_turns: 2),
    hectare("Jnane", 500, 30, min_turns: 1),
    hectare("Oued", 1000),
  ]
  season = short_season(4, [1, 3, 5], month: july)
  expected = """
    Season  2027-07-01 to 2027-07-06
    Turns   3 of 4 spent, and 1 left because no turn saves oil
    Loss    0.0 of 1500.0 litres (0.0%)
    Saved   760.0 litres, against not watering
    Short   Young gets 0 of its 2
    Short   Jnane gets 0 of its 1

    Watering calendar
    Date        Stage          Plot  Turns   mm  Litres lost if one is missed
    2027-07-01  Flowering      Oued      2  8.0                         200.0
    2027-07-05  Oil formation  Oued      1  4.0                         400.0

    Stress in each stage, and expected loss of oil
    Plot   Turns  Flowering  Pit hardening  Oil formation  Loss  Litres lost  Lost if unwatered
    Young      0     100.0%         100.0%         100.0%  0.0%          0.0                0.0
    Jnane      0       0.0%           0.0%           0.0%  0.0%          0.0                0.0
    Oued       3       0.0%           0.0%           0.0%  0.0%          0.0              760.0

    Water ledger, in mm
    Plot   Start  + Rain  + Turns  - Evaporation  - Uptake  - Drainage  = End
    Young   10.0     0.0      0.0            0.0       0.0         0.0   10.0
    Jnane   30.0     0.0      0.0            0.0      12.0         0.0   18.0
    Oued    10.0     0.0     12.0            0.0      12.0         0.0   10.0

    """

  with_tool(() => {
    expect run_on(plots, season) == CommandResult { stdout: expected }
  })
}
