// The soil and the loss in floating point, to compare the real ones with. It must share no code
// with those.
import time
import ./grove { PastDay, Plot }
import ./season { Season }

// A bucket of soil for `slow_days`, in mm.
type Bucket { layer: Size, mm: F64 = 0.0, bottom: Int, water: F64, full: F64, wilting: F64 }

// Fills each bucket whose share wouldn't fit, and shares the rest among the others. Returns what
// the reading multiplies their water by, or 0 if they had none or the whole layer is full.
fn slow_correct(edit buckets: List<Bucket>, layer: Size, moisture_pct: F64) -> F64 {
  own = List.filled_by(buckets.size, at => at).filter(at => buckets[at].layer == layer)
  var open = copy own, left = own.sum(at => buckets[at].mm) * moisture_pct / 100.0
  while not open.is_empty() {
    (held, mm) = (open.sum(at => buckets[at].water), open.sum(at => buckets[at].mm))
    shares = buckets.map(one => left * if held > 0.0 { one.water / held } else { one.mm / mm })
    overfull = open.first_where(at => shares[at] > buckets[at].full) else {
      for at in open { buckets[at].water = shares[at] }
      return if held > 0.0 { left / held } else { 0.0 }
    }

    buckets[overfull].water = buckets[overfull].full
    left -= buckets[overfull].full
    open.retain(at => at != overfull)
  }

  buckets[own[0]].water += left
  0.0
}

// Takes water from the buckets above `depth_mm`, and returns how much.
fn slow_draw(edit buckets: List<Bucket>, depth_mm: Int, easy: F64, demand: F64) -> F64 {
  var available = 0.0, most = 0.0
  for bucket in buckets.filter(one => one.bottom <= depth_mm) {
    available += max(bucket.water - bucket.wilting, 0.0)
    most += bucket.full - bucket.wilting
  }

  if available <= 0.0 { return 0.0 }
  taken = min(demand * min(1.0, available / ((1.0 - easy) * most)), available)
  for edit bucket in buckets {
    if bucket.bottom > depth_mm { break }
    bucket.water -= taken * max(bucket.water - bucket.wilting, 0.0) / available
  }

  taken
}

// One plot's day, in mm.
pub data SlowDay {
  date: time.Date,
  start: F64,
  correction: F64,
  irrigation: F64,
  evaporation: F64,
  uptake: F64,
  drainage: F64,
  end: F64,
  demand: F64,

  // The real model keeps each depth's water to 0.001 mm, and a reading that multiplies a nearly
  // empty layer multiplies that rounding too. This is what it may have come to by this day.
  magnified_rounding: F64,
}

// Steps a plot through the season by the textbook's formulas, in floating point.
pub fn slow_days(plot: Plot, season: Season, turns: [Size]) -> List<SlowDay> {
  root_mm = plot.root_depth_cm.units
  var buckets = List<Bucket>(), depth = 0
  for at, layer in plot.layers {
    for mm in 0..layer.thickness_cm.units {
      if mm == 0 or depth == 100 or depth == root_mm {
        buckets.push(Bucket { layer: at, bottom: depth, water: 0.0, full: 0.0, wilting: 0.0 })
      }

      depth += 1
      edit bucket = buckets[buckets.size - 1]
      bucket.bottom = depth
      bucket.mm += 1.0
      bucket.water += F64(layer.moisture_pct) / 100.0
      bucket.full += F64(layer.field_capacity_pct) / 100.0
      bucket.wilting += F64(layer.wilting_point_pct) / 100.0
    }
  }

  turn_mm = F64(season.water.turn_m3) / F64(plot.hectares) / 10.0
  var days = List<SlowDay>(), magnified_rounding = 0.0

  // Sharing a layer's water among three depths can misplace 0.002 mm.
  var misplaced = plot.layers.map(_ => 0.002)
  for at, day in season.days {
    start = buckets.sum(bucket => bucket.water)
    past = plot.past.get(at) else PastDay {}
    for layer, figure in past.reading else [] {
      moisture = figure else continue
      factor = slow_correct(edit buckets, layer, F64(moisture))
      magnified_rounding += misplaced[layer] * max(factor - 1.0, 0.0)
      misplaced[layer] = misplaced[layer] * factor + 0.002
    }

    correction = buckets.sum(bucket => bucket.water) - start
    irrigation = F64(past.turns + turns[at]) * turn_mm
    var inflow = F64(day.rain) / 1000.0 + irrigation
    for edit bucket in buckets {
      kept = min(inflow, bucket.full - bucket.water)
      bucket.water += kept
      inflow -= kept
    }

    et0 = F64(day.et0) / 1000.0
    demand = et0 * F64(plot.crop_coefficient)
    uptake = slow_draw(edit buckets, root_mm, F64(season.crop.depletion_fraction), demand)
    evaporation = slow_draw(edit buckets, 100, 0.4, et0 * F64(plot.evaporation_coefficient))
    end = buckets.sum(bucket => bucket.water)
    days.push(SlowDay {
      date: day.date,
      start,
      correction,
      irrigation,
      evaporation,
      uptake,
      drainage: inflow,
      end,
      demand,
      magnified_rounding,
    })
  }

  days
}

// Returns the part of a plot's oil that is lost.
pub fn slow_loss(plot: Plot, season: Season, turns: [Size]) -> F64 {
  all_days = slow_days(plot, season, turns)
  var kept = 1.0
  for period in [season.crop.flowering, season.crop.pit_hardening, season.crop.oil_formation] {
    days = all_days.filter(day => period.from <= day.date <= period.to)
    demand = days.sum(day => day.demand)
    if demand == 0.0 { continue }
    kept *= 1.0 - F64(period.sensitivity) * (1.0 - days.sum(day => day.uptake) / demand)
  }

  1.0 - kept
}
