// Generated groves, and slow versions of the planner and the soil to compare the real ones with.
import json
import random
import time
import ./grove { Crop, Grove, PastDay, Period, Plot, Supply }
import ./harvest { loss }
import ./record
import ./season { Season }
import ./soil { Layer }
import ./units { Fraction }
import ./weather { Weather }

fn date(day: Int) -> time.Date { time.Date.from_day_number(21_000 + day) }

fn random_fraction(edit rng: random.Rng) -> Fraction { Fraction.units(rng.below(11) * 100) }

// Returns one for each stage. A grove may have only one of 1, so any other is 0.99.
fn random_sensitivities(edit rng: random.Rng) -> List<Fraction> {
  var drawn = List<Fraction>()
  for _ in 0..3 {
    sensitivity = random_fraction(edit rng)
    drawn.push(if sensitivity == 1 and drawn.has(1) { 0.99 } else { sensitivity })
  }

  drawn
}

// Returns a number below `limit`. Half of them are multiples of `step`, so that depths meet at the
// same boundary and savings tie.
fn often_round(edit rng: random.Rng, limit: Int, step: Int) -> Int {
  if rng.below(2) == 0 { rng.below(limit / step) * step } else { rng.below(limit) }
}

fn random_plot(edit rng: random.Rng, name: Str) -> Plot {
  layers = List.filled_by(1 + rng.below(3), _ => Layer {
    thickness_cm: soil.Centimetres.units(50 + often_round(edit rng, 200, 10)),
    field_capacity_pct: soil.Percent.units(2000 + often_round(edit rng, 1500, 100)),
    wilting_point_pct: soil.Percent.units(500 + often_round(edit rng, 1000, 100)),
    moisture_pct: soil.Percent.units(500 + often_round(edit rng, 3000, 100)),
  })

  // The roots end at the bottom of this layer, or anywhere above that.
  bottom_mm = layers[..1 + rng.below(layers.size)].sum(layer => layer.thickness_cm.units)
  root_mm = if rng.below(3) == 0 { bottom_mm } else { 1 + rng.below(bottom_mm) }
  Plot {
    name,
    hectares: grove.Hectares.units(10_000 + often_round(edit rng, 30_000, 10_000)),
    oil_litres: grove.Litres.units(often_round(edit rng, 2_000_000, 500_000)),
    root_depth_cm: soil.Centimetres.units(root_mm),
    layers,
    crop_coefficient: grove.Coefficient.units(often_round(edit rng, 2001, 100)),
    evaporation_coefficient: grove.Coefficient.units(often_round(edit rng, 2001, 100)),
  }
}

// What a name can be made of, whether it is typed or pasted.
pub table NamePiece | text: Str {
  latin             | "Aïn"
  tifinagh          | "ⴰⵣⵎⵎⵓⵔ"
  arabic            | "عين"
  arabic_ligature   | "\u{fefb}"
  hebrew_ligature   | "\u{fb4f}"
  hebrew            | "זית"
  adlam             | "\u{1e900}"
  digit             | "2"
  arabic_digit      | "٢"
  bracket           | "("
  space             | " "
  no_break_space    | "\u{a0}"
  zero_width_space  | "\u{200b}"
  soft_hyphen       | "\u{ad}"
  direction_mark    | "\u{200f}"
  direction_isolate | "\u{2067}"
  tab               | "\t"
  escape            | "\u{1b}"
}

// Returns none if the grove file would refuse the name.
pub fn name_of(pieces: [NamePiece]) -> grove.Name? {
  grove.Name.of(pieces.map(piece => piece.text).join(""))
}

// The names come in any order. Some plots differ from the one before only in name, and so tie.
fn random_plots(edit rng: random.Rng) -> List<Plot> {
  var names: List<Text> = ["Aïn Zitoun", "Koudia", "Oued", "الكدية 2"], plots = List<Plot>()
  rng.shuffle(edit names)
  for name in names[..1 + rng.below(3)] {
    plot = if plots.last() is some(previous) and rng.below(6) == 0 {
      Plot { ..previous, name }
    } else {
      random_plot(edit rng, name)
    }

    plots.push(plot)
  }

  plots
}

// Returns up to three plots with thin soil, in a season so short and dry that turns compete.
pub fn random_grove(seed: u64) -> (List<Plot>, Season) {
  var rng = random.new(seed)
  forecast = List.filled_by(18, day => Weather {
    date: date(day),
    rain: if rng.below(9) == 0 { rng.below(30_000) } else { 0 },
    et0: rng.below(12_000),
  })

  sensitivities = random_sensitivities(edit rng)
  crop = Crop {
    flowering: Period { from: date(1), to: date(5), sensitivity: sensitivities[0] },
    pit_hardening: Period { from: date(7), to: date(11), sensitivity: sensitivities[1] },
    oil_formation: Period { from: date(12), to: date(16), sensitivity: sensitivities[2] },
    depletion_fraction: random_fraction(edit rng),
  }

  var days = forecast.map(day => day.date)
  rng.shuffle(edit days)
  water = Supply {
    ration: rng.below(12),
    turn_m3: grove.CubicMetres(50 + rng.below(500)),
    days: copy days[..rng.below(9)],
    turns_per_day: if rng.below(2) == 0 { none } else { 1 + rng.below(2) },
  }

  (random_plots(edit rng), Season.new(crop, water, forecast))
}

// Returns a grove whose turns are shallow and whose topsoil is mostly below the wilting point, so
// that one turn often does nothing. Some plots have so little oil that a litre is hard to save.
pub fn random_dry_grove(seed: u64) -> (List<Plot>, Season) {
  var rng = random.new(seed)
  (drawn_plots, drawn_season) = random_grove(u64(rng.below(1_000_000_000)))
  var plots = drawn_plots, season = drawn_season
  dryness = if rng.below(2) == 0 { 500 } else { rng.below(500) }
  for edit plot in plots {
    edit top = plot.layers[0]
    if rng.below(8) > 0 {
      top.moisture_pct = soil.Percent.units(top.wilting_point_pct.units - dryness)
    }

    if rng.below(4) == 0 {
      plot.oil_litres = grove.Litres.units(plot.oil_litres.units / 50)
    }
  }

  if rng.below(3) > 0 {
    for edit day in season.days { day.rain /= 20 }
  }

  season.water.ration = rng.below(25)
  season.water.turn_m3 = grove.CubicMetres(5 + rng.below(40))
  if rng.below(2) == 0 { season.water.turns_per_day = 1 + rng.below(6) }
  (plots, season)
}

// Returns a dry grove with a moist plot somewhere in its list, so that batches and single turns
// compete. That plot may be much the poorest.
pub fn random_mixed_grove(seed: u64) -> (List<Plot>, Season) {
  var rng = random.new(seed +% 2)
  (dry_plots, dry_season) = random_dry_grove(seed)
  var moist = random_plot(edit rng, "Jnane"), plots = dry_plots, season = dry_season
  for edit day in season.days { day.rain /= 20 }
  season.water.ration += 5
  for edit layer in moist.layers { layer.moisture_pct = layer.wilting_point_pct }
  moist.oil_litres = grove.Litres.units(moist.oil_litres.units >> rng.below(6))
  plots.insert(rng.below(plots.size + 1), moist)
  (plots, season)
}

// Gives most plots a minimum. Together they may be more than the ration.
pub fn with_random_minimums(drawn: (List<Plot>, Season), seed: u64) -> (List<Plot>, Season) {
  var rng = random.new(seed +% 1), plots = copy drawn.0
  for edit plot in plots {
    if rng.below(3) > 0 { plot.min_turns = 1 + rng.below(1 + drawn.1.water.ration / 2) }
  }

  (plots, drawn.1)
}

// Returns a grove of each kind in turn, without minimums and with them.
pub fn any_grove(seed: u64) -> (List<Plot>, Season) {
  drawn = match each(0..3) {
    0 => random_grove(seed)
    1 => random_dry_grove(seed)
    else => random_mixed_grove(seed)
  }

  if each(false, true) { with_random_minimums(drawn, seed) } else { drawn }
}

// Gives the plots readings up to a drawn `plan_from`, and some of the ration on the water days
// before it, whatever the daily limit.
pub fn with_random_record(drawn: (List<Plot>, Season), seed: u64) -> (List<Plot>, Season) {
  var rng = random.new(~seed), plots = copy drawn.0, season = copy drawn.1
  from = rng.below(season.days.size)
  season.plan_from = season.days[from].date
  var left = season.water.ration
  for edit plot in plots {
    plot.past = season.days.map(_ => PastDay {})
    for at in 0..=from {
      if at < from and season.water.days.has(season.days[at].date) and rng.below(3) == 0 {
        plot.past[at].turns = min(1 + rng.below(3), left)
        left -= plot.past[at].turns
      }

      if rng.below(if at == from { 2 } else { 6 }) == 0 {
        plot.past[at].reading = plot.layers.map(layer => random_figure(edit rng, layer))
      }
    }
  }

  (plots, season)
}

// Half of the figures are just below the wilting point, where it takes a batch to help.
fn random_figure(edit rng: random.Rng, layer: Layer) -> soil.Percent? {
  match rng.below(6) {
    0 => none
    1 | 2 => soil.Percent.units(often_round(edit rng, 4000, 1000))
    else => soil.Percent.units(layer.wilting_point_pct.units - rng.below(500))
  }
}

// Returns the grove as it is, and then with a record.
pub fn with_any_record(drawn: (List<Plot>, Season), seed: u64) -> (List<Plot>, Season) {
  if each(false, true) { with_random_record(drawn, seed) } else { drawn }
}

// Returns the two files that describe a grove: its JSON, and its weather's CSV.
pub fn files_of(plots: [Plot], season: Season) -> (Text, Text) {
  var weather_csv = "date,rain_mm,et0_mm\n"
  for day in season.days {
    weather_csv.add("{day.date},{F64(day.rain) / 1000.0},{F64(day.et0) / 1000.0}\n")
  }

  (json.encode(Grove { water: season.water, crop: season.crop, plots: copy plots }), weather_csv)
}

// Returns the record's JSON, with the latest entries first, or none if there is no record.
pub fn record_of(plots: [Plot], season: Season) -> Text? {
  var so_far = record.Record { plan_from: try season.plan_from }
  for at, day in reverse season.days {
    for plot in plots {
      past = plot.past[at]
      if past.turns > 0 {
        so_far.turns.push(record.TurnEntry { plot: plot.name, date: day.date, count: past.turns })
      }

      if past.reading is some(moisture_pct) {
        so_far.readings.push(record.ReadingEntry { plot: plot.name, date: day.date, moisture_pct })
      }
    }
  }

  json.encode(so_far)
}

fn layer_bottoms_mm(plot: Plot) -> List<Int> {
  List.filled_by(plot.layers.size, at => plot.layers[..at + 1].sum(one => one.thickness_cm.units))
}

test "the drawn groves have each kind of plot, under names that differ" {
  groves = List.filled_by(100, seed => random_grove(u64(seed)).0)
  expect groves.all(plots => Set.of(plots.map(plot => plot.name)).size == plots.size)
  expect groves.any(plots => plots.size > 1 and plots[0].layers == plots[1].layers)

  plots = groves.flat_map(some_plots => some_plots)
  at_bottom = plots.count(plot => layer_bottoms_mm(plot).has(plot.root_depth_cm.units))
  expect 20 < at_bottom < plots.size - 20
  expect plots.any(plot => plot.root_depth_cm < 10) and plots.any(plot => plot.root_depth_cm > 40)
  expect plots.any(plot => plot.crop_coefficient == 0)
  expect plots.any(plot => plot.crop_coefficient > 1.5)
  expect plots.any(plot => plot.oil_litres == 0)
}

fn grove_loss(plots: [Plot], season: Season, calendar: [List<Size>]) -> Int {
  var total = 0
  for at, plot in plots { total += loss(plot, season, calendar[at]) }
  total
}

fn without_a_needless_turn(
  plots: [Plot],
  season: Season,
  calendar: [List<Size>],
) -> List<List<Size>>? {
  for plot, turns in calendar {
    for day, count in turns {
      if count == 0 { continue }
      var fewer = copy calendar
      fewer[plot][day] -= 1
      if grove_loss(plots, season, fewer) <= grove_loss(plots, season, calendar) { return fewer }
    }
  }

  none
}

fn has_room(season: Season, calendar: [List<Size>], day: Size) -> Bool {
  season.water.days.has(season.days[day].date)
    and season.days[day].date >= (season.plan_from else season.days[0].date)
    and season.water.turns_per_day != calendar.sum(turns => turns[day])
}

fn has_ration_left(plots: [Plot], season: Season, calendar: [List<Size>]) -> Bool {
  taken = plots.sum(plot => plot.past.sum(day => day.turns))
  taken + calendar.sum(turns => turns.sum()) < season.water.ration
}

// Returns the calendar with each batch that the plot could start on this day, from the smallest up.
pub fn with_each_batch(
  plots: [Plot],
  season: Season,
  calendar: [List<Size>],
  plot: Size,
  start: Size,
) -> List<List<List<Size>>> {
  if not has_room(season, calendar, start) { return [] }
  var grown = copy calendar, choices = List<List<List<Size>>>()
  for day in start..season.days.size {
    while has_room(season, grown, day) and has_ration_left(plots, season, grown) {
      grown[plot][day] += 1
      choices.push(grown)
    }
  }

  // One turn isn't a batch.
  if not choices.is_empty() { choices.remove(0) }
  choices
}

// Some more turns for one plot: the calendar with them, how many they are and what they save.
data Step { calendar: List<List<Size>>, size: Int, saving: Int }

// Returns each allowed turn that saves the plot oil, by day.
fn single_turns(plots: [Plot], season: Season, calendar: [List<Size>], plot: Size) -> List<Step> {
  before = grove_loss(plots, season, calendar)
  var steps = List<Step>()
  for day in 0..season.days.size {
    if not has_room(season, calendar, day) { continue }
    var choice = copy calendar
    choice[plot][day] += 1
    saving = before - grove_loss(plots, season, choice)
    if saving > 0 { steps.push(Step { calendar: choice, size: 1, saving }) }
  }

  steps
}

// Returns the plot's smallest batch from each day that saves a litre, unless one turn would help
// it.
fn batches(plots: [Plot], season: Season, calendar: [List<Size>], plot: Size) -> List<Step> {
  if not single_turns(plots, season, calendar, plot).is_empty() { return [] }
  before = grove_loss(plots, season, calendar)
  var steps = List<Step>()
  for start in 0..season.days.size {
    choices = with_each_batch(plots, season, calendar, plot, start)
    choice =
      choices.first_where(one => before - grove_loss(plots, season, one) >= 1000) else continue
    size = choice[plot].sum() - calendar[plot].sum()
    steps.push(Step { calendar: choice, size, saving: before - grove_loss(plots, season, choice) })
  }

  steps
}

// Returns the first of the steps that save the most per turn.
fn best_of(steps: [Step]) -> Step? {
  steps.first_where(
    step => steps.all(other => step.saving * other.size >= other.saving * step.size)
  )
}

// Tries every turn on the short plots each time, then every batch on them, and then both on the
// whole grove. It remembers nothing.
pub fn slow_plan(plots: [Plot], season: Season) -> List<List<Size>> {
  var calendar = plots.map(_ => season.days.map(_ => Size(0)))
  while has_ration_left(plots, season, calendar) {
    everyone = List.filled_by(plots.size, at => Size(at))
    short = everyone.filter(at => {
      plots[at].past.sum(day => day.turns) + calendar[at].sum() < plots[at].min_turns
    })

    step = best_of(short.flat_map(at => single_turns(plots, season, calendar, at)))
      else best_of(short.flat_map(at => batches(plots, season, calendar, at)))
      else best_of(everyone.flat_map(at => {
        single_turns(plots, season, calendar, at) + batches(plots, season, calendar, at)
      }))
      else break
    calendar = step.calendar
    while without_a_needless_turn(plots, season, calendar) is some(fewer) { calendar = fewer }
  }

  calendar
}

// A bucket of soil for `slow_days`, in mm.
type Bucket { layer: Size, mm: F64 = 0.0, bottom: Int, water: F64, full: F64, wilting: F64 }

// Fills each bucket whose share wouldn't fit, and shares the rest among the others. Returns what
// the reading multiplies their water by, or 0 if they had none or the whole layer is full.
fn slow_correct(edit buckets: List<Bucket>, layer: Size, moisture_pct: F64) -> F64 {
  own = List.filled_by(buckets.size, at => at).filter(at => buckets[at].layer == layer)
  var open = copy own, left = own.sum(at => buckets[at].mm) * moisture_pct / 100.0
  while not open.is_empty() {
    (held, mm) = (open.sum(at => buckets[at].water), open.sum(at => buckets[at].mm))
    shares = buckets.map(one => left * if held > 0.0 { one.water / held } else { one.mm / mm })
    overfull = open.first_where(at => shares[at] > buckets[at].full) else {
      for at in open { buckets[at].water = shares[at] }
      return if held > 0.0 { left / held } else { 0.0 }
    }

    buckets[overfull].water = buckets[overfull].full
    left -= buckets[overfull].full
    open.retain(at => at != overfull)
  }

  buckets[own[0]].water += left
  0.0
}

// Takes water from the buckets above `depth_mm`, and returns how much.
fn slow_draw(edit buckets: List<Bucket>, depth_mm: Int, easy: F64, demand: F64) -> F64 {
  var available = 0.0, most = 0.0
  for bucket in buckets.filter(one => one.bottom <= depth_mm) {
    available += max(bucket.water - bucket.wilting, 0.0)
    most += bucket.full - bucket.wilting
  }

  if available <= 0.0 { return 0.0 }
  taken = min(demand * min(1.0, available / ((1.0 - easy) * most)), available)
  for edit bucket in buckets {
    if bucket.bottom > depth_mm { break }
    bucket.water -= taken * max(bucket.water - bucket.wilting, 0.0) / available
  }

  taken
}

// One plot's day, in mm.
pub data SlowDay {
  date: time.Date,
  start: F64,
  correction: F64,
  irrigation: F64,
  evaporation: F64,
  uptake: F64,
  drainage: F64,
  end: F64,
  demand: F64,

  // The real model keeps each depth's water to 0.001 mm, and a reading that multiplies a nearly
  // empty layer multiplies that rounding too. This is what it may have come to by this day.
  magnified_rounding: F64,
}

// Steps a plot through the season by the textbook's formulas, in floating point.
pub fn slow_days(plot: Plot, season: Season, turns: [Size]) -> List<SlowDay> {
  root_mm = plot.root_depth_cm.units
  var buckets = List<Bucket>(), depth = 0
  for at, layer in plot.layers {
    for mm in 0..layer.thickness_cm.units {
      if mm == 0 or depth == 100 or depth == root_mm {
        buckets.push(Bucket { layer: at, bottom: depth, water: 0.0, full: 0.0, wilting: 0.0 })
      }

      depth += 1
      edit bucket = buckets[buckets.size - 1]
      bucket.bottom = depth
      bucket.mm += 1.0
      bucket.water += F64(layer.moisture_pct) / 100.0
      bucket.full += F64(layer.field_capacity_pct) / 100.0
      bucket.wilting += F64(layer.wilting_point_pct) / 100.0
    }
  }

  turn_mm = F64(season.water.turn_m3) / F64(plot.hectares) / 10.0
  var days = List<SlowDay>(), magnified_rounding = 0.0

  // Sharing a layer's water among three depths can misplace 0.002 mm.
  var misplaced = plot.layers.map(_ => 0.002)
  for at, day in season.days {
    start = buckets.sum(bucket => bucket.water)
    past = plot.past.get(at) else PastDay {}
    for layer, figure in past.reading else [] {
      moisture = figure else continue
      factor = slow_correct(edit buckets, layer, F64(moisture))
      magnified_rounding += misplaced[layer] * max(factor - 1.0, 0.0)
      misplaced[layer] = misplaced[layer] * factor + 0.002
    }

    correction = buckets.sum(bucket => bucket.water) - start
    irrigation = F64(past.turns + turns[at]) * turn_mm
    var inflow = F64(day.rain) / 1000.0 + irrigation
    for edit bucket in buckets {
      kept = min(inflow, bucket.full - bucket.water)
      bucket.water += kept
      inflow -= kept
    }

    et0 = F64(day.et0) / 1000.0
    demand = et0 * F64(plot.crop_coefficient)
    uptake = slow_draw(edit buckets, root_mm, F64(season.crop.depletion_fraction), demand)
    evaporation = slow_draw(edit buckets, 100, 0.4, et0 * F64(plot.evaporation_coefficient))
    end = buckets.sum(bucket => bucket.water)
    days.push(SlowDay {
      date: day.date,
      start,
      correction,
      irrigation,
      evaporation,
      uptake,
      drainage: inflow,
      end,
      demand,
      magnified_rounding,
    })
  }

  days
}

// Returns the part of a plot's oil that is lost.
pub fn slow_loss(plot: Plot, season: Season, turns: [Size]) -> F64 {
  all_days = slow_days(plot, season, turns)
  var kept = 1.0
  for period in [season.crop.flowering, season.crop.pit_hardening, season.crop.oil_formation] {
    days = all_days.filter(day => period.from <= day.date <= period.to)
    demand = days.sum(day => day.demand)
    if demand == 0.0 { continue }
    kept *= 1.0 - F64(period.sensitivity) * (1.0 - days.sum(day => day.uptake) / demand)
  }

  1.0 - kept
}
