import ./fixtures { dry_weather, season_of, small_grove }

test "a stage includes both of its dates, and a day between stages has none" {
  days = season_of(small_grove.replace("2027-05-11", "2027-05-12"), dry_weather()).days
  expect days[0].stage == :flowering and days[9].stage == :flowering
  expect days[10].stage is none
  expect days[11].stage == :pit_hardening and days[29].stage == :oil_formation
}

fn refusal(right: Str, wrong: Str) -> Text {
  _ = season_of(small_grove.replace(right, wrong), dry_weather()) catch e { return "{e}" }
  "accepted"
}

test "refuses a stage or a water day that has no weather" {
  expect refusal("2027-05-01", "2027-04-30") == "it doesn't cover 2027-04-30, which is in flowering"
  expect refusal("2027-05-30", "2027-05-31").ends_with("2027-05-31, which is in oil_formation")
  expect refusal("2027-05-15", "9999-05-15") == "it doesn't cover 9999-05-15, which is a water day"
}
