import ./fixtures { small_grove }

fn refusal(right: Str, wrong: Str) -> Text {
  _ = parse(small_grove.replace(right, wrong)) catch e { return "{e.path}: {e.reason}" }
  "accepted"
}

test "reads a grove" {
  grove = parse(small_grove)
  expect grove.water.ration == 2 and grove.water.turns_per_day is none
  expect grove.crop.period(:pit_hardening).sensitivity == 0.2
  expect grove.plots[0].name == "Aïn" and grove.plots[0].layers[0].thickness_cm == 50
}

test "refuses a number that is out of range, and says where" {
  expect refusal(`"ration": 2`, `"ration": -1`) == "water.ration: can't be negative"
  expect refusal(`"ration": 2`, `"ration": 2.5`).starts_with("water.ration: ")
  expect refusal(`"hectares": 1`, `"hectares": 0`)
    == "plots[0].hectares: must be more than 0 and at most 1000000"
  expect refusal(`"hectares": 1`, `"hectares": 1.00001`).starts_with("plots[0].hectares: ")
  expect refusal("0.6", "1.6") == "crop.flowering.sensitivity: must be 0 to 1"
}

test "refuses soil that can't be" {
  expect refusal(`"wilting_point_pct": 10`, `"wilting_point_pct": 30`)
    == "plots[0].layers[0]: the wilting point must be below field capacity"
  expect refusal(`"root_depth_cm": 50`, `"root_depth_cm": 50.1`)
    == "plots[0]: the layers must reach at least as deep as the roots"
}

test "refuses stages that are backward or overlap" {
  expect refusal("2027-05-30", "2027-05-20") == "crop.oil_formation: ends before it begins"
  expect refusal(each("2027-05-11", "2027-05-21"), "2027-05-10").ends_with("without overlapping")
}

test "refuses a repeated water day or plot" {
  expect refusal("2027-05-15", "2027-05-05") == "water.days: lists a day twice"

  plot = parse(small_grove).plots[0]
  expect has_distinct_names([plot, Plot { ..plot, name: "Oued" }])
  expect not has_distinct_names([plot, Plot { ..plot, name: " aïn" }])
}

test "refuses a misspelled field" {
  expect refusal("crop_coefficient", "crop_coeficient").ends_with("mean crop_coefficient?")
}
