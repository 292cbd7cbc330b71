import ./fixtures { dry_weather, season_of, two_plot_grove }

// The ration is 3, and the water days are the 5th, the 15th and the 25th.
const so_far = """
  \{
    "plan_from": "2027-05-20",
    "turns": [
      \{"plot": "Oued", "date": "2027-05-15", "count": 2},
      \{"plot": "Aïn", "date": "2027-05-05"}
    ],
    "readings": [
      \{"plot": "Oued", "date": "2027-05-18", "moisture_pct": [12.5]},
      \{"plot": "Oued", "date": "2027-05-01", "moisture_pct": [null]}
    ]
  }
  """

fn applied(text: Str, grove_json: Str = two_plot_grove()) -> (List<Plot>, Season) {
  parse(text).applied_to(grove.parse(grove_json).plots, season_of(grove_json, dry_weather()))
}

fn refusal(right: Str, wrong: Str, grove_json: Str = two_plot_grove()) -> Text {
  expect so_far.contains(right)
  _ = applied(so_far.replace(right, wrong), grove_json) catch e { return "{e}" }
  "accepted"
}

test "each entry goes to its own plot and day, in whatever order they come" {
  (plots, season) = applied(so_far)
  expect season.plan_from == season.days[19].date
  expect plots[0].past[4] == PastDay { turns: 1 } and plots[1].past[14] == PastDay { turns: 2 }
  expect plots[1].past[17] == PastDay { reading: [12.5] }
  expect plots[1].past[0] == PastDay { reading: [none] }
  expect plots.sum(plot => plot.past.count(day => day != PastDay {})) == 4
}

test "either list may be left out, but not plan_from" {
  (plots, _) = applied(`{"plan_from": "2027-05-30"}`)
  expect plots.all(plot => plot.past.all(day => day == PastDay {}))
  expect refusal(`"plan_from": "2027-05-20",`, "").contains("plan_from")
}

test "a name matches a plot if the grove would call them the same" {
  name = each(" AÏN ", "Aïn\u{200f}", "A\u{ad}ïn", `aïn\t`, "Ai\u{308}n")
  expect applied(so_far.replace("Aïn", name)) == applied(so_far)
}

test "refuses an unknown field or plot" {
  expect refusal(`"turns"`, `"irrigations"`).starts_with(`"irrigations": `)
  expect refusal(`"count"`, `"cuont"`).starts_with(`"turns[0].cuont": `)
  expect refusal(`[12.5]`, `[12.5], "depth": 1`).starts_with(`"readings[0].depth": `)
  expect refusal("Aïn", "Ain") == "turns: Ain on 2027-05-05: the grove has no such plot"
  expect refusal(`"Oued", "date": "2027-05-18"`, `"عين", "date": "2027-05-18"`)
    == `readings: "عين" on 2027-05-18: the grove has no such plot`
}

test "refuses a date that the weather doesn't cover" {
  date = each("2027-04-30", "2027-05-31", "9999-05-15")
  expect refusal("2027-05-20", date) == "plan_from: the weather doesn't cover {date}"
  expect refusal("2027-05-15", date) == "turns: Oued on {date}: the weather doesn't cover that date"
  expect refusal("2027-05-18", date)
    == "readings: Oued on {date}: the weather doesn't cover that date"
}

test "refuses a turn that isn't on a water day before plan_from" {
  expect refusal("2027-05-15", "2027-05-14") == "turns: Oued on 2027-05-14: that isn't a water day"
  expect refusal("2027-05-15", "2027-05-25").ends_with("25: a turn must be before plan_from")
  expect refusal("2027-05-20", "2027-05-15").ends_with("15: a turn must be before plan_from")
}

test "refuses a count that isn't a whole number of at least 1" {
  expect refusal(": 2}", each(": 0}", ": -1}", ": 1.5}", `: "2"}`, ": null}", ": 1e30}"))
    .starts_with(`"turns[0].count": `)
}

test "refuses more turns than the ration, however many" {
  expect refusal(": 2}", ": 3}")
    == `turns: "Aïn" on 2027-05-05: its count makes more turns than the ration`
  expect refusal(`05"}`, `05", "count": 9223372036854775807}`).ends_with("than the ration")
}

test "refuses turns whose water would overflow the ledger" {
  // A turn gives Oued 15 mm.
  endless = two_plot_grove().replace(`"ration": 3`, `"ration": 9223372036854775807`)
  expect refusal(": 2}", ": 600000000000000}", endless) == "accepted"
  expect refusal(": 2}", ": 600000000000001}", endless).ends_with("than can be added up")
}

test "refuses a reading after plan_from, but not one on that day" {
  expect refusal("2027-05-18", "2027-05-20") == "accepted"
  expect refusal("2027-05-18", "2027-05-21")
    == "readings: Oued on 2027-05-21: a reading can't be after plan_from"
}

test "refuses a reading with the wrong number of layers, or a moisture that the grove would" {
  expect refusal("[12.5]", each("[]", "[12.5, null]"))
    .starts_with("readings: Oued on 2027-05-18: moisture_pct must have one figure for each")
  expect refusal("12.5", each("0", "100", "12.55")) == "accepted"
  expect refusal("12.5", each("-0.01", "100.01", "12.555"))
    .starts_with(`"readings[0].moisture_pct[0]": `)
}

test "refuses two entries in one list for the same plot and date" {
  expect refusal(`"Aïn", "date": "2027-05-05"`, `"oued ", "date": "2027-05-15"`)
    == `turns: "oued " on 2027-05-15: that plot and date are listed twice`
  expect refusal("2027-05-18", "2027-05-01")
    == "readings: Oued on 2027-05-01: that plot and date are listed twice"
  expect refusal("2027-05-18", "2027-05-15") == "accepted"
}
