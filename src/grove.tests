import ./fixtures { small_grove, two_plot_grove }

fn refusal_of(text: Str) -> Text {
  _ = parse(text) catch e { return "{e.path}: {e.reason}" }
  "accepted"
}

fn refusal(right: Str, wrong: Str) -> Text { refusal_of(small_grove.replace(right, wrong)) }

test "reads a grove" {
  grove = parse(small_grove)
  expect grove.water.ration == 2 and grove.water.turns_per_day is none
  expect grove.crop.period(:pit_hardening).sensitivity == 0.2
  expect grove.plots[0].name == "Aïn" and grove.plots[0].layers[0].thickness_cm == 50
}

test "refuses a number that is out of range, and says where" {
  expect refusal(`"ration": 2`, `"ration": -1`) == "water.ration: can't be negative"
  expect refusal(`"ration": 2`, `"ration": 2.5`).starts_with("water.ration: ")
  expect refusal(`"hectares": 1`, `"hectares": 0`)
    == "plots[0].hectares: must be more than 0 and at most 1000000"
  expect refusal(`"hectares": 1`, `"hectares": 1.00001`).starts_with("plots[0].hectares: ")
  expect refusal("0.6", "1.6") == "crop.flowering.sensitivity: must be 0 to 1"
}

test "refuses soil that can't be" {
  expect refusal(`"wilting_point_pct": 10`, `"wilting_point_pct": 30`)
    == "plots[0].layers[0]: the wilting point must be below field capacity"
  expect refusal(`"root_depth_cm": 50`, `"root_depth_cm": 50.1`)
    == "plots[0]: the layers must reach at least as deep as the roots"
}

test "refuses stages that are backward or overlap" {
  expect refusal("2027-05-30", "2027-05-20") == "crop.oil_formation: ends before it begins"
  expect refusal(each("2027-05-11", "2027-05-21"), "2027-05-10").ends_with("without overlapping")
}

test "refuses a repeated water day or plot" {
  expect refusal("2027-05-15", "2027-05-05") == "water.days: lists a day twice"

  plot = parse(small_grove).plots[0]
  expect has_distinct_names([plot, Plot { ..plot, name: "Oued" }])
  expect not has_distinct_names([plot, Plot { ..plot, name: " aïn" }])
}

test "refuses a misspelled field" {
  expect refusal("crop_coefficient", "crop_coeficient").ends_with("mean crop_coefficient?")
}

test "a plot's past can't be given in the grove" {
  expect refusal(`"hectares"`, `"past": [], "hectares"`).starts_with("plots[0].past: ")
}

test "a field that is left out has the default that README.md gives" {
  grove = parse(
    small_grove
      .replace(`"crop_coefficient": 1, "evaporation_coefficient": 0,`, "")
      .replace(",\n    \"depletion_fraction\": 1", "")
  )
  expect grove.crop.depletion_fraction == 0.65
  expect grove.plots[0].crop_coefficient == 0.65 and grove.plots[0].evaporation_coefficient == 0.5
  expect grove.plots[0].min_turns == 0
}

test "a minimum is any whole number from 0 up, even one beyond the ration" {
  minimum = each(0, 3, Int.max_value())
  grove = parse(small_grove.replace(`"hectares"`, "\"min_turns\": {minimum}, \"hectares\""))
  expect grove.plots[0].min_turns == minimum
}

test "each number is accepted at its limit, and refused just past it" {
  (field, usual, limit, past) = each(
    ("turn_m3", "300", "1000000", "1000000.001"),
    ("turn_m3", "300", "0.001", "0"),
    ("hectares", "1", "1000000", "1000000.0001"),
    ("hectares", "1", "0.0001", "0"),
    ("oil_litres", "1000", "1000000000", "1000000000.001"),
    ("oil_litres", "1000", "0", "-0.001"),
    ("crop_coefficient", "1", "2", "2.001"),
    ("evaporation_coefficient", "0", "0", "-0.001"),
    ("thickness_cm", "50", "10000", "10000.1"),
    ("root_depth_cm", "50", "0.1", "0"),
    ("moisture_pct", "30", "100", "100.01"),
    ("moisture_pct", "30", "0", "-0.01"),
    ("depletion_fraction", "1", "1", "1.001"),
  )
  key = "\"{field}\": "
  expect small_grove.contains(key + usual)
  expect refusal(key + usual, key + limit) == "accepted"
  expect refusal(key + usual, key + past).contains("{field}: ")
}

test "refuses a file with a blank name or two plots of one name" {
  expect refusal("Aïn", " ") == "plots[0].name: can't be blank"
  expect refusal_of(two_plot_grove().replace("Oued", "AÏN "))
    == "plots: two plots have the same name"
}

test "a direction mark that was pasted with a name doesn't make it another name" {
  expect refusal_of(two_plot_grove().replace("Aïn", "عين").replace("Oued", "عين\u{200f}"))
    == "plots: two plots have the same name"
  expect refusal("Aïn", "\u{200f}") == "plots[0].name: can't be blank"
}

test "names that differ in a letter, a digit or a space between them are accepted" {
  (first, second) = each(("Aïn", "Ain"), ("عين 1", "عين 2"), ("1 12", "11 2"), ("ⴰⵣ", "ⵣⴰ"))
  expect refusal_of(two_plot_grove().replace("Aïn", first).replace("Oued", second)) == "accepted"
}
