// Generated groves, and a slow planner that is written from SPEC.md to compare the real one with.
import random
import time
import ./grove { Crop, Period, Plot, Supply }
import ./harvest { loss }
import ./season { Season }
import ./soil { Layer }
import ./units { Fraction }
import ./weather { Weather }

fn date(day: Int) -> time.Date { time.Date.from_day_number(21_000 + day) }

fn random_fraction(edit rng: random.Rng) -> Fraction { Fraction.units(rng.below(11) * 100) }

fn random_plot(edit rng: random.Rng) -> Plot {
  layers = List.filled_by(1 + rng.below(3), _ => Layer {
    thickness_cm: soil.Centimetres(5 + rng.below(20)),
    field_capacity_pct: soil.Percent(20 + rng.below(15)),
    wilting_point_pct: soil.Percent(5 + rng.below(10)),
    moisture_pct: soil.Percent(5 + rng.below(30)),
  })

  Plot {
    name: "plot",
    hectares: grove.Hectares(1 + rng.below(3)),
    oil_litres: grove.Litres(500 * rng.below(4)),
    root_depth_cm: layers[..1 + rng.below(layers.size)].sum(layer => layer.thickness_cm),
    layers,
    evaporation_coefficient: grove.Coefficient.units(rng.below(1000)),
  }
}

// Returns up to three plots with thin soil, in a season so short and dry that turns compete.
pub fn random_grove(seed: u64) -> (List<Plot>, Season) {
  var rng = random.new(seed)
  forecast = List.filled_by(18, day => Weather {
    date: date(day),
    rain: if rng.below(9) == 0 { rng.below(30_000) } else { 0 },
    et0: rng.below(12_000),
  })

  crop = Crop {
    flowering: Period { from: date(1), to: date(5), sensitivity: random_fraction(edit rng) },
    pit_hardening: Period { from: date(7), to: date(11), sensitivity: random_fraction(edit rng) },
    oil_formation: Period { from: date(12), to: date(16), sensitivity: random_fraction(edit rng) },
    depletion_fraction: random_fraction(edit rng),
  }

  var days = forecast.map(day => day.date)
  rng.shuffle(edit days)
  water = Supply {
    ration: rng.below(12),
    turn_m3: grove.CubicMetres(50 + rng.below(500)),
    days: copy days[..rng.below(9)],
    turns_per_day: if rng.below(2) == 0 { none } else { 1 + rng.below(2) },
  }

  (List.filled_by(1 + rng.below(3), _ => random_plot(edit rng)), Season.new(crop, water, forecast))
}

fn grove_loss(plots: [Plot], season: Season, calendar: [List<Size>]) -> Int {
  var total = 0
  for at, plot in plots { total += loss(plot, season, calendar[at]) }
  total
}

fn without_a_needless_turn(
  plots: [Plot],
  season: Season,
  calendar: [List<Size>],
) -> List<List<Size>>? {
  for plot, turns in calendar {
    for day, count in turns {
      if count == 0 { continue }
      var fewer = copy calendar
      fewer[plot][day] -= 1
      if grove_loss(plots, season, fewer) <= grove_loss(plots, season, calendar) { return fewer }
    }
  }

  none
}

// Tries every turn on the whole grove each time, and remembers nothing.
pub fn slow_plan(plots: [Plot], season: Season) -> List<List<Size>> {
  var calendar = plots.map(_ => season.days.map(_ => Size(0)))
  while calendar.sum(turns => turns.sum()) < season.water.ration {
    var choices: List<List<List<Size>>> = [calendar]
    for plot in 0..plots.size {
      for at, day in season.days {
        if not season.water.days.has(day.date) { continue }
        if season.water.turns_per_day == calendar.sum(turns => turns[at]) { continue }
        var choice = calendar
        choice[plot][at] += 1
        choices.push(choice)
      }
    }

    best = choices.find_min_by(choice => grove_loss(plots, season, choice)) else panic("not empty")
    if best == 0 { break }
    calendar = choices[best]
    while without_a_needless_turn(plots, season, calendar) is some(fewer) { calendar = fewer }
  }

  calendar
}
