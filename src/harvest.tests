import ./fixtures { dry_season, dry_weather, season_of, small_grove, small_plot, turns_on }
import ./random_groves { Date, drawn_turns, random_grove, with_any_record }
import ./slow_soil { slow_days, slow_loss }

test "each stage takes its part of what the earlier ones left" {
  // Flowering has water. Then 20% of 1,000 litres is lost, and then half of the other 800.
  expect loss(small_plot(), dry_season(), turns_on([])) == 600_000
}

test "a turn is worth most in the stage that is both dry and sensitive" {
  // Three of a stage's ten days get water, so its stress falls to 70%.
  entries = ledger.daily(small_plot(), dry_season(), turns_on([15]))
  expect Stage.all.map(stage => Int(stress_in(stage, dry_season(), entries)))
    == [0, 700_000, 1_000_000]
  expect loss(small_plot(), dry_season(), turns_on([15])) == 570_000
  expect loss(small_plot(), dry_season(), turns_on([25])) == 480_000
}

test "thirst between stages costs nothing" {
  season = season_of(small_grove.replace("2027-05-21", "2027-05-28"), dry_weather())
  expect loss(small_plot(), season, turns_on([11, 14, 17, 20, 28])) == 0
}

test "trees that ask for no water lose no oil" {
  expect loss(Plot { ..small_plot(), crop_coefficient: 0 }, dry_season(), turns_on([])) == 0
}

test "the largest yield doesn't overflow" {
  plot = Plot { ..small_plot(), oil_litres: 1_000_000_000 }
  expect loss(plot, dry_season(), turns_on([])) == 600_000_000_000
}

test "matches the formulas in floating point, to a litre in a thousand" (
  seed: u64,
  dates: List<Date>,
) {
  (plots, season) = with_any_record(random_grove(seed), seed)
  plot = Plot { ..plots[0], oil_litres: 1000 }
  turns = drawn_turns(dates)

  // Water is rounded to 0.001 mm, which is a larger part of the demand of trees that ask for
  // little.
  var allowed = if plot.crop_coefficient >= 0.65 {
    0.001
  } else {
    0.002 / F64(plot.crop_coefficient)
  }

  for stage in Stage.all {
    days = slow_days(plot, season, turns).filter(day => season.crop.period(stage).has(day.date))
    demand = days.sum(day => day.demand)
    if demand > 0.0 { allowed += days[days.size - 1].magnified_rounding / demand }
  }

  expect (F64(loss(plot, season, turns)) / 1e6 - slow_loss(plot, season, turns)).abs() < allowed
}

test "one more turn never leaves the trees thirstier, beyond rounding" (
  seed: u64,
  dates: List<Date>,
  extra: Date,
) {
  (plots, season) = random_grove(seed)
  drier = ledger.daily(plots[0], season, drawn_turns(dates))
  wetter = ledger.daily(plots[0], season, drawn_turns(dates + [extra]))
  for day, entry in drier { expect wetter[day].uptake >= entry.uptake - 10 }
}
