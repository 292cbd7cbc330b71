// Plots that are too dry for single turns, and where their batches come among other plots' turns.
import server/scenarios { CommandResult }
import ../fixtures { hectare, july, short_season, thin_plot, wide_plot }
import ../grove { Plot }
import ../main { run_on, with_tool }

test "a batch starts a dry plot, and single turns follow it" with scenarios {
  plots = [thin_plot("Bour")]
  expected = """
    Season  2027-05-01 to 2027-05-06
    Turns   4 of 4 spent
    Loss    6400.0 of 10000.0 litres (64.0%)
    Saved   1680.0 litres, against not watering

    Watering calendar
    Date        Stage      Plot  Turns    mm  Litres lost if one is missed
    2027-05-01  Flowering  Bour      4  12.0                         720.0

    Stress in each stage, and expected loss of oil
    Plot  Turns  Flowering  Pit hardening  Oil formation   Loss  Litres lost  Lost if unwatered
    Bour      4       0.0%          50.0%         100.0%  64.0%       6400.0             8080.0

    Water ledger, in mm
    Plot  Start  + Rain  + Turns  - Evaporation  - Uptake  - Drainage  = End
    Bour    8.0     0.0     12.0            0.0       6.0         0.0   14.0

    """

  with_tool(() => {
    expect run_on(plots, short_season(4, [1])) == CommandResult { stdout: expected }
  })
}

test "a batch is never larger than the ration" with scenarios {
  plots = [thin_plot("Bour")]
  expected = """
    Season  2027-05-01 to 2027-05-06
    Turns   0 of 2 spent, and 2 left because no turn saves oil
    Loss    8080.0 of 10000.0 litres (80.8%)
    Saved   0.0 litres, against not watering

    Watering calendar
    No turns.

    Stress in each stage, and expected loss of oil
    Plot  Turns  Flowering  Pit hardening  Oil formation   Loss  Litres lost  Lost if unwatered
    Bour      0     100.0%         100.0%         100.0%  80.8%       8080.0             8080.0

    Water ledger, in mm
    Plot  Start  + Rain  + Turns  - Evaporation  - Uptake  - Drainage  = End
    Bour    8.0     0.0      0.0            0.0       0.0         0.0    8.0

    """

  with_tool(() => {
    expect run_on(plots, short_season(2, [1])) == CommandResult { stdout: expected }
  })
}

test "a batch goes on through the following water days" with scenarios {
  plots = [thin_plot("Bour")]
  expected = """
    Season  2027-05-01 to 2027-05-06
    Turns   3 of 3 spent
    Loss    5920.0 of 10000.0 litres (59.2%)
    Saved   2160.0 litres, against not watering

    Watering calendar
    Date        Stage          Plot  Turns   mm  Litres lost if one is missed
    2027-05-02  Flowering      Bour      1  3.0                        2160.0
    2027-05-03  Pit hardening  Bour      1  3.0                        2160.0
    2027-05-05  Oil formation  Bour      1  3.0                        2160.0

    Stress in each stage, and expected loss of oil
    Plot  Turns  Flowering  Pit hardening  Oil formation   Loss  Litres lost  Lost if unwatered
    Bour      3     100.0%         100.0%          25.0%  59.2%       5920.0             8080.0

    Water ledger, in mm
    Plot  Start  + Rain  + Turns  - Evaporation  - Uptake  - Drainage  = End
    Bour    8.0     0.0      9.0            0.0       3.0         0.0   14.0

    """

  with_tool(() => {
    expect run_on(plots, short_season(3, [1, 2, 3, 5], 1)) == CommandResult { stdout: expected }
  })
}

test "a batch that saves less than a litre isn't spent" with scenarios {
  plots = [Plot { ..thin_plot("Bour"), oil_litres: 5 }]
  expected = """
    Season  2027-05-01 to 2027-05-06
    Turns   0 of 3 spent, and 3 left because no turn saves oil
    Loss    4.0 of 5.0 litres (80.8%)
    Saved   0.0 litres, against not watering

    Watering calendar
    No turns.

    Stress in each stage, and expected loss of oil
    Plot  Turns  Flowering  Pit hardening  Oil formation   Loss  Litres lost  Lost if unwatered
    Bour      0     100.0%         100.0%         100.0%  80.8%          4.0                4.0

    Water ledger, in mm
    Plot  Start  + Rain  + Turns  - Evaporation  - Uptake  - Drainage  = End
    Bour    8.0     0.0      0.0            0.0       0.0         0.0    8.0

    """

  with_tool(() => {
    expect run_on(plots, short_season(3, [1])) == CommandResult { stdout: expected }
  })
}

test "a billion tiny turns that help nobody are left" with scenarios {
  plots = [thin_plot("Bour")]
  var season = short_season(1_000_000_000, [6])
  season.water.turn_m3 = 0.1
  season.crop.oil_formation.to = season.days[4].date
  season.days[5].stage = none
  expected = """
    Season  2027-05-01 to 2027-05-06
    Turns   0 of 1000000000 spent, and 1000000000 left because no turn saves oil
    Loss    8080.0 of 10000.0 litres (80.8%)
    Saved   0.0 litres, against not watering

    Watering calendar
    No turns.

    Stress in each stage, and expected loss of oil
    Plot  Turns  Flowering  Pit hardening  Oil formation   Loss  Litres lost  Lost if unwatered
    Bour      0     100.0%         100.0%         100.0%  80.8%       8080.0             8080.0

    Water ledger, in mm
    Plot  Start  + Rain  + Turns  - Evaporation  - Uptake  - Drainage  = End
    Bour    8.0     0.0      0.0            0.0       0.0         0.0    8.0

    """

  with_tool(() => {
    expect run_on(plots, season) == CommandResult { stdout: expected }
  })
}

test "the batch that saves the most per turn is spent" with scenarios {
  plots = [thin_plot("Bour"), Plot { ..thin_plot("Oued", 11), oil_litres: 8000 }]
  expected = """
    Season  2027-05-01 to 2027-05-06
    Turns   3 of 3 spent
    Loss    12240.0 of 18000.0 litres (68.0%)
    Saved   2304.0 litres, against not watering

    Watering calendar
    Date        Stage          Plot  Turns   mm  Litres lost if one is missed
    2027-05-05  Oil formation  Oued      3  9.0                         576.0

    Stress in each stage, and expected loss of oil
    Plot  Turns  Flowering  Pit hardening  Oil formation   Loss  Litres lost  Lost if unwatered
    Bour      0     100.0%         100.0%         100.0%  80.8%       8080.0             8080.0
    Oued      3     100.0%         100.0%           0.0%  52.0%       4160.0             6464.0

    Water ledger, in mm
    Plot  Start  + Rain  + Turns  - Evaporation  - Uptake  - Drainage  = End
    Bour    8.0     0.0      0.0            0.0       0.0         0.0    8.0
    Oued   11.0     0.0      9.0            0.0       4.0         0.0   16.0

    """

  with_tool(() => {
    expect run_on(plots, short_season(3, [5])) == CommandResult { stdout: expected }
  })
}

test "a tie between batches goes to the first plot, and then to the earlier start" with scenarios {
  plots = [thin_plot("Bour"), thin_plot("Oued")]
  expected = """
    Season  2027-05-01 to 2027-05-06
    Turns   3 of 3 spent
    Loss    15200.0 of 20000.0 litres (76.0%)
    Saved   960.0 litres, against not watering

    Watering calendar
    Date        Stage      Plot  Turns   mm  Litres lost if one is missed
    2027-05-01  Flowering  Bour      3  9.0                         960.0

    Stress in each stage, and expected loss of oil
    Plot  Turns  Flowering  Pit hardening  Oil formation   Loss  Litres lost  Lost if unwatered
    Bour      3      25.0%         100.0%         100.0%  71.2%       7120.0             8080.0
    Oued      0     100.0%         100.0%         100.0%  80.8%       8080.0             8080.0

    Water ledger, in mm
    Plot  Start  + Rain  + Turns  - Evaporation  - Uptake  - Drainage  = End
    Bour    8.0     0.0      9.0            0.0       3.0         0.0   14.0
    Oued    8.0     0.0      0.0            0.0       0.0         0.0    8.0

    """

  with_tool(() => {
    expect run_on(plots, short_season(3, [1, 2])) == CommandResult { stdout: expected }
  })
}

test "a single turn comes before a batch that saves less per turn" with scenarios {
  plots = [thin_plot("Bour"), Plot { ..thin_plot("Jnane", 14), hectares: 2, oil_litres: 1000 }]
  expected = """
    Season  2027-05-01 to 2027-05-06
    Turns   4 of 4 spent
    Loss    7120.0 of 11000.0 litres (64.7%)
    Saved   1768.0 litres, against not watering

    Watering calendar
    Date        Stage      Plot   Turns    mm  Litres lost if one is missed
    2027-05-01  Flowering  Bour       3   9.0                         960.0
    2027-05-01  Flowering  Jnane      1  15.0                         808.0

    Stress in each stage, and expected loss of oil
    Plot   Turns  Flowering  Pit hardening  Oil formation   Loss  Litres lost  Lost if unwatered
    Bour       3      25.0%         100.0%         100.0%  71.2%       7120.0             8080.0
    Jnane      1       0.0%           0.0%           0.0%   0.0%          0.0              808.0

    Water ledger, in mm
    Plot   Start  + Rain  + Turns  - Evaporation  - Uptake  - Drainage  = End
    Bour     8.0     0.0      9.0            0.0       3.0         0.0   14.0
    Jnane   14.0     0.0     15.0            0.0      12.0         0.0   17.0

    """

  with_tool(() => {
    expect run_on(plots, short_season(4, [1])) == CommandResult { stdout: expected }
  })
}

test "a batch comes before single turns that save less" with scenarios {
  plots = [wide_plot("Jnane", 100), thin_plot("Bour")]
  expected = """
    Season  2027-05-01 to 2027-05-06
    Turns   4 of 4 spent
    Loss    6480.8 of 10100.0 litres (64.2%)
    Saved   1680.0 litres, against not watering

    Watering calendar
    Date        Stage      Plot  Turns    mm  Litres lost if one is missed
    2027-05-01  Flowering  Bour      4  12.0                         720.0

    Stress in each stage, and expected loss of oil
    Plot   Turns  Flowering  Pit hardening  Oil formation   Loss  Litres lost  Lost if unwatered
    Jnane      0     100.0%         100.0%         100.0%  80.8%         80.8               80.8
    Bour       4       0.0%          50.0%         100.0%  64.0%       6400.0             8080.0

    Water ledger, in mm
    Plot   Start  + Rain  + Turns  - Evaporation  - Uptake  - Drainage  = End
    Jnane   14.0     0.0      0.0            0.0       0.0         0.0   14.0
    Bour     8.0     0.0     12.0            0.0       6.0         0.0   14.0

    """

  with_tool(() => {
    expect run_on(plots, short_season(4, [1])) == CommandResult { stdout: expected }
  })
}

test "a tie between a batch and a single turn goes to the first plot" with scenarios {
  plots = [thin_plot("Bour"), wide_plot("Jnane", 12_500)]
  expected = """
    Season  2027-05-01 to 2027-05-06
    Turns   7 of 7 spent
    Loss    15620.0 of 22500.0 litres (69.4%)
    Saved   2560.0 litres, against not watering

    Watering calendar
    Date        Stage      Plot   Turns   mm  Litres lost if one is missed
    2027-05-01  Flowering  Bour       3  9.0                         960.0
    2027-05-01  Flowering  Jnane      4  4.0                         400.0

    Stress in each stage, and expected loss of oil
    Plot   Turns  Flowering  Pit hardening  Oil formation   Loss  Litres lost  Lost if unwatered
    Bour       3      25.0%         100.0%         100.0%  71.2%       7120.0             8080.0
    Jnane      4       0.0%         100.0%         100.0%  68.0%       8500.0            10100.0

    Water ledger, in mm
    Plot   Start  + Rain  + Turns  - Evaporation  - Uptake  - Drainage  = End
    Bour     8.0     0.0      9.0            0.0       3.0         0.0   14.0
    Jnane   14.0     0.0      4.0            0.0       4.0         0.0   14.0

    """

  with_tool(() => {
    expect run_on(plots, short_season(7, [1])) == CommandResult { stdout: expected }
  })
}

test "a single turn wins a tie with a later plot's batch" with scenarios {
  plots = [Plot { ..hectare("Jnane", 1000), hectares: 2 }, hectare("Bour", 1000, 6)]
  season = short_season(2, [1], month: july)
  expected = """
    Season  2027-07-01 to 2027-07-06
    Turns   2 of 2 spent
    Loss    1280.0 of 2000.0 litres (64.0%)
    Saved   240.0 litres, against not watering

    Watering calendar
    Date        Stage      Plot   Turns   mm  Litres lost if one is missed
    2027-07-01  Flowering  Jnane      2  4.0                         120.0

    Stress in each stage, and expected loss of oil
    Plot   Turns  Flowering  Pit hardening  Oil formation   Loss  Litres lost  Lost if unwatered
    Jnane      2       0.0%         100.0%         100.0%  52.0%        520.0              760.0
    Bour       0     100.0%         100.0%         100.0%  76.0%        760.0              760.0

    Water ledger, in mm
    Plot   Start  + Rain  + Turns  - Evaporation  - Uptake  - Drainage  = End
    Jnane   10.0     0.0      4.0            0.0       4.0         0.0   10.0
    Bour     6.0     0.0      0.0            0.0       0.0         0.0    6.0

    """

  with_tool(() => {
    expect run_on(plots, season) == CommandResult { stdout: expected }
  })
}
