// Generated groves, and slow versions of the planner and the soil to compare the real ones with.
import random
import time
import ./grove { Crop, Period, Plot, Supply }
import ./harvest { loss }
import ./season { Season }
import ./soil { Layer }
import ./units { Fraction }
import ./weather { Weather }

fn date(day: Int) -> time.Date { time.Date.from_day_number(21_000 + day) }

fn random_fraction(edit rng: random.Rng) -> Fraction { Fraction.units(rng.below(11) * 100) }

fn random_plot(edit rng: random.Rng) -> Plot {
  layers = List.filled_by(1 + rng.below(3), _ => Layer {
    thickness_cm: soil.Centimetres(5 + rng.below(20)),
    field_capacity_pct: soil.Percent(20 + rng.below(15)),
    wilting_point_pct: soil.Percent(5 + rng.below(10)),
    moisture_pct: soil.Percent(5 + rng.below(30)),
  })

  Plot {
    name: "plot",
    hectares: grove.Hectares(1 + rng.below(3)),
    oil_litres: grove.Litres(500 * rng.below(4)),
    root_depth_cm: layers[..1 + rng.below(layers.size)].sum(layer => layer.thickness_cm),
    layers,
    evaporation_coefficient: grove.Coefficient.units(rng.below(1000)),
  }
}

// Returns up to three plots with thin soil, in a season so short and dry that turns compete.
pub fn random_grove(seed: u64) -> (List<Plot>, Season) {
  var rng = random.new(seed)
  forecast = List.filled_by(18, day => Weather {
    date: date(day),
    rain: if rng.below(9) == 0 { rng.below(30_000) } else { 0 },
    et0: rng.below(12_000),
  })

  crop = Crop {
    flowering: Period { from: date(1), to: date(5), sensitivity: random_fraction(edit rng) },
    pit_hardening: Period { from: date(7), to: date(11), sensitivity: random_fraction(edit rng) },
    oil_formation: Period { from: date(12), to: date(16), sensitivity: random_fraction(edit rng) },
    depletion_fraction: random_fraction(edit rng),
  }

  var days = forecast.map(day => day.date)
  rng.shuffle(edit days)
  water = Supply {
    ration: rng.below(12),
    turn_m3: grove.CubicMetres(50 + rng.below(500)),
    days: copy days[..rng.below(9)],
    turns_per_day: if rng.below(2) == 0 { none } else { 1 + rng.below(2) },
  }

  (List.filled_by(1 + rng.below(3), _ => random_plot(edit rng)), Season.new(crop, water, forecast))
}

fn grove_loss(plots: [Plot], season: Season, calendar: [List<Size>]) -> Int {
  var total = 0
  for at, plot in plots { total += loss(plot, season, calendar[at]) }
  total
}

fn without_a_needless_turn(
  plots: [Plot],
  season: Season,
  calendar: [List<Size>],
) -> List<List<Size>>? {
  for plot, turns in calendar {
    for day, count in turns {
      if count == 0 { continue }
      var fewer = copy calendar
      fewer[plot][day] -= 1
      if grove_loss(plots, season, fewer) <= grove_loss(plots, season, calendar) { return fewer }
    }
  }

  none
}

// Tries every turn on the whole grove each time, and remembers nothing.
pub fn slow_plan(plots: [Plot], season: Season) -> List<List<Size>> {
  var calendar = plots.map(_ => season.days.map(_ => Size(0)))
  while calendar.sum(turns => turns.sum()) < season.water.ration {
    var choices: List<List<List<Size>>> = [calendar]
    for plot in 0..plots.size {
      for at, day in season.days {
        if not season.water.days.has(day.date) { continue }
        if season.water.turns_per_day == calendar.sum(turns => turns[at]) { continue }
        var choice = calendar
        choice[plot][at] += 1
        choices.push(choice)
      }
    }

    best = choices.find_min_by(choice => grove_loss(plots, season, choice)) else panic("not empty")
    if best == 0 { break }
    calendar = choices[best]
    while without_a_needless_turn(plots, season, calendar) is some(fewer) { calendar = fewer }
  }

  calendar
}

// A bucket of soil for `slow_loss`, in mm.
type Bucket { bottom: Int, water: F64, full: F64, wilting: F64 }

// Takes water from the buckets above `depth_mm`, and returns how much.
fn slow_draw(edit buckets: List<Bucket>, depth_mm: Int, easy: F64, demand: F64) -> F64 {
  var available = 0.0, most = 0.0
  for bucket in buckets.filter(one => one.bottom <= depth_mm) {
    available += max(bucket.water - bucket.wilting, 0.0)
    most += bucket.full - bucket.wilting
  }

  if available <= 0.0 { return 0.0 }
  taken = min(demand * min(1.0, available / ((1.0 - easy) * most)), available)
  for edit bucket in buckets {
    if bucket.bottom > depth_mm { break }
    bucket.water -= taken * max(bucket.water - bucket.wilting, 0.0) / available
  }

  taken
}

// Returns the part of a plot's oil that is lost, by the textbook's formulas in floating point.
pub fn slow_loss(plot: Plot, season: Season, turns: [Size]) -> F64 {
  root_mm = plot.root_depth_cm.units
  var buckets = List<Bucket>(), depth = 0
  for layer in plot.layers {
    for mm in 0..layer.thickness_cm.units {
      if mm == 0 or depth == 100 or depth == root_mm {
        buckets.push(Bucket { bottom: depth, water: 0.0, full: 0.0, wilting: 0.0 })
      }

      depth += 1
      edit bucket = buckets[buckets.size - 1]
      bucket.bottom = depth
      bucket.water += F64(layer.moisture_pct) / 100.0
      bucket.full += F64(layer.field_capacity_pct) / 100.0
      bucket.wilting += F64(layer.wilting_point_pct) / 100.0
    }
  }

  turn_mm = F64(season.water.turn_m3) / F64(plot.hectares) / 10.0
  var drunk = List<(time.Date, F64, F64)>()
  for at, day in season.days {
    var inflow = F64(day.rain) / 1000.0 + F64(turns[at]) * turn_mm
    for edit bucket in buckets {
      kept = min(inflow, bucket.full - bucket.water)
      bucket.water += kept
      inflow -= kept
    }

    et0 = F64(day.et0) / 1000.0
    demand = et0 * F64(plot.crop_coefficient)
    uptake = slow_draw(edit buckets, root_mm, F64(season.crop.depletion_fraction), demand)
    _ = slow_draw(edit buckets, 100, 0.4, et0 * F64(plot.evaporation_coefficient))
    drunk.push((day.date, uptake, demand))
  }

  var kept = 1.0
  for period in [season.crop.flowering, season.crop.pit_hardening, season.crop.oil_formation] {
    days = drunk.filter(day => period.from <= day.0 <= period.to)
    kept *= 1.0 - F64(period.sensitivity) * (1.0 - days.sum(day => day.1) / days.sum(day => day.2))
  }

  1.0 - kept
}
