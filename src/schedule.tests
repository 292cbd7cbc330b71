import ./fixtures {
  dry_season, dry_weather, example_grove, example_weather, season_of, short_season, small_grove,
  small_plot, thin_plot, turns_on, with_past,
}
import ./grove { PastDay }
import ./random_groves {
  any_grove, random_dry_grove, random_grove, random_mixed_grove, with_any_record,
  with_random_minimums,
}
import ./slow_planner { slow_plan, with_each_batch }

fn dry_season_with(ration: grove.Count, turns_per_day: grove.Count? = none) -> Season {
  var season = dry_season()
  season.water.ration = ration
  season.water.turns_per_day = turns_per_day
  season
}

test "a turn goes to the day when it saves most" {
  expect plan([small_plot()], dry_season_with(1)) == [turns_on([25])]
}

test "a turn goes to the plot where it saves most, and a tie to the first" {
  rich = Plot { ..small_plot(), oil_litres: 1_001 }
  expect plan([small_plot(), rich], dry_season_with(1)) == [turns_on([]), turns_on([25])]
  expect plan([rich, rich], dry_season_with(1)) == [turns_on([25]), turns_on([])]
}

test "a full day sends the next turn to another" {
  expect plan([small_plot()], dry_season_with(2)) == [turns_on([25, 25])]

  // The 5th and the 15th tie, as either gives three days' water at pit hardening.
  expect plan([small_plot()], dry_season_with(2, 1)) == [turns_on([5, 25])]
}

test "turns that would save nothing are left unspent" {
  barren = Plot { ..small_plot(), oil_litres: 0 }
  expect plan([barren], dry_season_with(9)) == [turns_on([])]

  // The soil has room for 40 mm on the 5th and 100 on the 15th, and needs 60 on the 25th.
  turns = plan([small_plot()], dry_season_with(Int.max_value()))[0]
  expect loss(small_plot(), dry_season(), turns) == 0
  expect turns == turns_on([5, 5, 15, 15, 15, 15, 25, 25])
}

test "with no ration, no room, no water days or no plots, nothing is spent" {
  var no_days = dry_season()
  no_days.water.days = []
  expect plan([small_plot()], each(dry_season_with(0), dry_season_with(5, 0), no_days))
    == [turns_on([])]
  expect plan([], dry_season()).is_empty()
}

test "matches a planner that tries everything each time" (seed: u64) {
  (plots, season) = with_any_record(any_grove(seed), seed)
  expect plan(plots, season) == slow_plan(plots, season)
}

test "matches it where batches and single turns compete" (seed: u64) {
  drawn = random_mixed_grove(seed)
  (plots, season) = if each(false, true) { with_random_minimums(drawn, seed) } else { drawn }
  expect plan(plots, season) == slow_plan(plots, season)
}

fn expect_no_wasted_turn(plots: [Plot], season: Season) {
  for at, turns in plan(plots, season) {
    for day, count in turns {
      if count == 0 { continue }
      var fewer = copy turns
      fewer[day] -= 1
      expect loss(plots[at], season, fewer) > loss(plots[at], season, turns)
    }
  }
}

test "every turn on the calendar saves oil" (seed: u64) {
  (plots, season) = with_any_record(any_grove(seed), seed)
  expect_no_wasted_turn(plots, season)
}

test "no water is left over while some of it would save a litre" (seed: u64) {
  (plots, season) = with_any_record(any_grove(seed), seed)
  calendar = plan(plots, season)
  for at, plot in plots {
    for start in 0..season.days.size {
      for wetter in with_each_batch(plots, season, calendar, at, start) {
        expect loss(plot, season, calendar[at]) - loss(plot, season, wetter[at]) < 1000
      }
    }
  }
}

test "no grove that is accepted loses its whole crop, with water to spare in every stage" {
  sensitivities = List.filled_by(3, _ => each("0", "0.5", "0.9", "0.99", "1"))
  var grove_json = small_grove
    .replace(`"ration": 2`, `"ration": 99`)
    .replace(`"moisture_pct": 30`, `"moisture_pct": 10`)
  for at, usual in ["0.6}", "0.2}", "0.5}"] {
    grove_json = grove_json.replace(usual, "{sensitivities[at]} }")
  }

  olives = grove.parse(grove_json) catch _ {
    expect sensitivities.count(sensitivity => sensitivity == "1") > 1
    return
  }

  // Each water day fills the soil for ten days, so the trees could drink from the 5th on.
  season = season_of(grove_json, dry_weather())
  turns = plan(olives.plots, season)[0]
  expect loss(olives.plots[0], season, turns) <= 400_000
}

const needless_grove: [u8] = embed "samples/needless_turn.json"
const needless_weather: [u8] = embed "samples/needless_turn.csv"

test "a grove that once kept a needless turn" {
  (grove_json, weather_csv) = (needless_grove.utf8_lossy(), needless_weather.utf8_lossy())
  plots = grove.parse(grove_json).plots
  season = season_of(grove_json, weather_csv)
  expect_no_wasted_turn(plots, season)

  // The needless turn was the third plot's, on the 11th.
  expect plan(plots, season)[2] == turns_on([8, 8, 8])[..18]
}

test "a turn that later ones make needless goes back to the ration" {
  // Here a turn lasts ten days. The best first one straddles two stages, and the next two cover it.
  var season = dry_season_with(3)
  season.crop.pit_hardening.sensitivity = 0.5
  season.water.turn_m3 = 1000
  season.water.days = [season.days[10].date, season.days[15].date, season.days[20].date]
  expect plan([small_plot()], season) == [turns_on([11, 21])]

  // The freed turn, and its place in the day, then go to a poorer plot.
  season.water.turns_per_day = 1
  poor = Plot { ..small_plot(), oil_litres: 10 }
  expect plan([small_plot(), poor], season) == [turns_on([11, 21]), turns_on([16])]
}

test "a large, dry plot is watered, though each turn gives it only 3 mm" {
  large = Plot { ..small_plot(), hectares: 10, evaporation_coefficient: 2 }
  turns = plan([large], dry_season_with(20))[0]
  expect turns.sum() == 20
}

// The example with no rain. Its first plot is so large and dry that one turn does nothing for it.
fn dry_example() -> (List<Plot>, Season) {
  var season = season_of(example_grove, example_weather)
  for edit day in season.days { day.rain = 0 }
  var plots: List<Plot> = grove.parse(example_grove).plots
  plots[0].hectares = 10
  plots[0].oil_litres = 12_500
  plots[0].layers[0].moisture_pct = 8
  (plots, season)
}

test "a large plot is watered, though one turn can't lift its topsoil to the wilting point" {
  (plots, season) = dry_example()
  var plot = copy plots[0]

  // A turn is 6 mm, and the top 10 cm are 5 or 6 mm short of the wilting point.
  plot.layers[0].moisture_pct = each(9, 8)
  turns = plan([plot], season)[0]
  expect turns.sum() == 18
  expect 265_000 < loss(plot, season, no_turns(season)) - loss(plot, season, turns) < 275_000
}

test "a dry plot gets its minimum, though other plots could use the turns singly" {
  (plots, season) = dry_example()
  expect plan([Plot { ..plots[0], min_turns: 6 }, plots[1], plots[2]], season)[0].sum() == 6
}

test "a dry plot's batch comes before single turns that save millilitres" {
  (plots, season) = dry_example()
  turns = plan([plots[0], Plot { ..plots[2], oil_litres: 1 }], season)[0]
  expect turns.sum() == 18
  expect 268_000
    < loss(plots[0], season, no_turns(season)) - loss(plots[0], season, turns)
    < 270_000
}

test "a tenth of the drawn dry groves are watered though no single turn saves oil" {
  watered = List.filled_by(400, seed => random_dry_grove(u64(seed))).filter(((plots, season)) => {
    Planner.new(plots, season).best_turn(:all_plots) is none
      and plan(plots, season).any(turns => turns.sum() > 0)
  })

  expect watered.size >= 40
  expect watered.any(((_, season)) => season.water.turns_per_day == 1)
  expect watered.any(((_, season)) => season.water.turns_per_day is none)
}

test "a batch's needless turns go back to the ration, however many there are" {
  // Either day alone saves less than a litre, so the batch takes all of the 4th's room.
  var plot = Plot { ..thin_plot("Bour"), oil_litres: 6 }
  plot.layers[0].field_capacity_pct = 16
  season = short_season(Int.max_value(), [4, 5], each(5, 1_000_000_000_000))
  expect plan([plot], season) == [[0, 0, 0, 3, 1, 0]]
}

fn Season.planned_from(self, date: Int) -> Season {
  Season { ..self, plan_from: @days[date - 1].date }
}

test "taken turns count against the ration, even if they saved nothing or went over the limit" {
  full = with_past(small_plot(), 5, PastDay { turns: 4 })
  expect plan([full], dry_season_with(5, 1).planned_from(6)) == [turns_on([25])]
  expect plan([full], dry_season_with(4, 1).planned_from(6)) == [turns_on([])]
}

test "turns are planned on the day of plan_from, and not before it" {
  expect plan([small_plot()], dry_season_with(3, 1).planned_from(15)) == [turns_on([15, 25])]
  expect plan([small_plot()], dry_season_with(3, 1).planned_from(16)) == [turns_on([25])]
  expect plan([small_plot()], dry_season_with(3, 1).planned_from(26)) == [turns_on([])]
}

test "a batch is no larger than it need be after a reading has wetted the topsoil" {
  // The grove says 13 mm below the wilting point, but the reading says 4, so two turns help.
  plot = with_past(thin_plot("Bour", 1), each(1, 3), PastDay { reading: [10] })
  expect plan([plot], short_season(2, [3]).planned_from(3)) == [[0, 0, 2, 0, 0, 0]]
}

test "a batch is no larger than it need be after taken turns have wetted the topsoil" {
  plot = with_past(thin_plot("Bour", 1), 1, PastDay { turns: 3 })
  expect plan([plot], short_season(5, [1, 3]).planned_from(3)) == [[0, 0, 2, 0, 0, 0]]
}

fn poor_plot(min_turns: Count) -> Plot { Plot { ..small_plot(), oil_litres: 10, min_turns } }

test "a short plot comes before a richer one, until it has its minimum" {
  expect plan([small_plot(), poor_plot(1)], dry_season_with(1)) == [turns_on([]), turns_on([25])]
  expect plan([small_plot(), poor_plot(1)], dry_season_with(2)) == [turns_on([25]), turns_on([25])]
}

test "among short plots the saving decides and then the order, and not how short they are" {
  rich = Plot { ..small_plot(), min_turns: 1 }
  expect plan([poor_plot(9), rich], dry_season_with(1)) == [turns_on([]), turns_on([25])]
  expect plan([poor_plot(1), poor_plot(9)], dry_season_with(1)) == [turns_on([25]), turns_on([])]
}

test "a plot may get more than its minimum" {
  rich = Plot { ..small_plot(), min_turns: 1 }
  expect plan([rich, poor_plot(1)], dry_season_with(3)) == [turns_on([25, 25]), turns_on([25])]
}

test "taken turns count toward a minimum, even if they saved nothing" {
  season = dry_season_with(5).planned_from(6)
  met = with_past(poor_plot(each(3, 4)), 5, PastDay { turns: 4 })
  expect plan([small_plot(), met], season) == [turns_on([25]), turns_on([])]
  expect plan([small_plot(), Plot { ..met, min_turns: 5 }], season)
    == [turns_on([]), turns_on([25])]
}

test "a short plot gets no turn that saves nothing, and the others get the water" {
  barren = Plot { ..small_plot(), oil_litres: 0, min_turns: 2 }
  expect plan([barren, small_plot()], dry_season_with(2)) == [turns_on([]), turns_on([25, 25])]

  // Eight turns end all its thirst.
  expect plan([poor_plot(Int.max_value()), small_plot()], dry_season_with(9))
    == [turns_on([5, 5, 15, 15, 15, 15, 25, 25]), turns_on([25])]
}

test "a turn that goes back to the ration no longer counts toward a minimum" {
  // The second and third turns make the first needless, and then the plot needs one for flowering.
  var season = dry_season_with(3)
  season.crop.flowering.sensitivity = 0.01
  season.crop.pit_hardening.sensitivity = 0.5
  season.water.turn_m3 = 1000
  season.water.days = [0, 10, 15, 20].map(day => season.days[day].date)
  var dry = poor_plot(3)
  dry.layers[0].moisture_pct = 10
  expect plan([small_plot(), dry], season) == [turns_on([]), turns_on([1, 11, 21])]
}

test "a short plot's batch comes before other plots' turns and batches" {
  short = Plot { ..thin_plot("Bour"), min_turns: 3 }
  expect plan([thin_plot("Oued", each(14, 8)), short], short_season(3, [1]))
    == [[0, 0, 0, 0, 0, 0], [3, 0, 0, 0, 0, 0]]
}

test "no plot gets more than its minimum while a short one that a turn would help gets none" (
  seed: u64,
) {
  (plots, drawn_season) = with_any_record(any_grove(seed), seed)
  var season = drawn_season
  season.water.turns_per_day = none
  calendar = plan(plots, season)
  for at, plot in plots {
    if plot.taken() >= plot.min_turns or calendar[at].sum() > 0 { continue }
    if savings_of(plot, season, calendar[at]).all(saving => saving <= 0) { continue }
    for other, turns in calendar {
      expect turns.sum() <= max(plots[other].min_turns - plots[other].taken(), 0)
    }
  }
}

test "a plot with the only minimum gets water, if it would with no other plots" (seed: u64) {
  (plots, season) = with_any_record(random_mixed_grove(seed), seed)
  for at, plot in plots {
    var with_minimum = copy plots
    with_minimum[at].min_turns = plot.taken() + 1

    var alone = copy season
    alone.water.ration -= turns_taken(plots) - plot.taken()
    if plan([plot], alone)[0].sum() > 0 { expect plan(with_minimum, season)[at].sum() > 0 }
  }
}

test "the drawn minimums change a tenth of the calendars" {
  changed = List.filled_by(400, seed => u64(seed)).count(seed => {
    (plots, season) = random_grove(seed)
    plan(with_random_minimums((plots, season), seed).0, season) != plan(plots, season)
  })

  expect changed >= 40
}
