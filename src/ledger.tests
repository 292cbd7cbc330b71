import ./fixtures {
  dry_season, dry_weather, season_of, small_grove, small_plot, turns_on, with_past,
}
import ./random_groves { Date, drawn_turns, random_grove, with_any_record }
import ./slow_soil { slow_days }

test "a turn is shallower on a larger plot" {
  expect turn_depth(small_plot(), dry_season().water) == 30_000
  expect turn_depth(Plot { ..small_plot(), hectares: 2.5 }, dry_season().water) == 12_000
}

test "with no water, the trees drink for ten days" {
  entries = daily(small_plot(), dry_season(), turns_on([]))
  expect entries[9].uptake == 10_000 and entries[10].uptake == 0
  expect total(entries) == Ledger { start: 150_000, uptake: 100_000, end: 50_000, demand: 300_000 }
}

test "turns and rain count on their own day, and what doesn't fit drains" {
  wet = season_of(small_grove, dry_weather().replace("05-30,0,", "05-30,12.5,"))
  entries = daily(small_plot(), wet, turns_on([5, 5]))
  expect entries[4].irrigation == 60_000 and entries[4].drainage == 20_000
  expect total(entries) == Ledger {
    start: 150_000,
    rain: 12_500,
    irrigation: 60_000,
    uptake: 150_000,
    drainage: 20_000,
    end: 52_500,
    demand: 300_000,
  }
}

test "the coefficients scale the day's ET0" {
  plot = Plot { ..small_plot(), crop_coefficient: 0.6, evaporation_coefficient: 0.25 }
  first = daily(plot, dry_season(), turns_on([]))[0]
  expect first.uptake == 6_000 and first.evaporation == 2_500
}

test "a taken turn wets its plot as a planned one does" {
  expect daily(with_past(small_plot(), 5, PastDay { turns: 2 }), dry_season(), turns_on([15]))
    == daily(small_plot(), dry_season(), turns_on([5, 5, 15]))
}

test "a reading corrects its own morning, before the turns, and leaves earlier days alone" {
  entries =
    daily(with_past(small_plot(), 5, PastDay { reading: [14] }), dry_season(), turns_on([5]))
  expect entries[..4] == daily(small_plot(), dry_season(), turns_on([]))[..4]
  expect entries[4] == Ledger {
    start: 110_000,
    correction: -40_000,
    irrigation: 30_000,
    uptake: 10_000,
    end: 90_000,
    demand: 10_000,
  }

  expect total(entries).correction == -40_000
}

test "a reading above field capacity soaks down that day" {
  fifth =
    daily(with_past(small_plot(), 5, PastDay { reading: [40] }), dry_season(), turns_on([]))[4]
  expect fifth.correction == 90_000 and fifth.drainage == 50_000 and fifth.end == 140_000
}

test "a reading that agrees with the model, or has no figure, changes nothing" {
  plot = with_past(small_plot(), 5, PastDay { reading: each<soil.Reading>([22], [none]) })
  expect daily(plot, dry_season(), turns_on([])) == daily(small_plot(), dry_season(), turns_on([]))
}

test "each day's amounts match the formulas in floating point" (seed: u64, dates: List<Date>) {
  expect_amounts_match(seed, dates)
}

test "they match after readings that nearly empty a layer and then fill it" {
  expect_amounts_match(each<u64>(2001, 12_693_274_743_229_111_966), [])
}

fn expect_amounts_match(seed: u64, dates: [Date]) {
  (plots, season) = with_any_record(random_grove(seed), seed)
  turns = drawn_turns(dates)

  // Each turn, and each of a day's steps, rounds away up to 0.001 mm.
  allowed_mm = 0.05 + 0.001 * F64(dates.size)
  for plot in plots {
    slow = slow_days(plot, season, turns)
    for day, entry in daily(plot, season, turns) {
      for (micrometres, mm) in [
        (entry.start, slow[day].start),
        (entry.correction, slow[day].correction),
        (entry.irrigation, slow[day].irrigation),
        (entry.evaporation, slow[day].evaporation),
        (entry.uptake, slow[day].uptake),
        (entry.drainage, slow[day].drainage),
        (entry.end, slow[day].end),
        (entry.demand, slow[day].demand),
      ] {
        expect (F64(micrometres) / 1000.0 - mm).abs() < allowed_mm + slow[day].magnified_rounding
      }
    }
  }
}
