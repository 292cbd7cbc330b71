// Bounds on what a plot's batches can save. They are only shortcuts, which rule batches out without
// trying them. They aren't proved, so the tests compare them with trying every size.
import ./batch { litre }
import ./grove { Count, Plot, Stage }
import ./harvest { full_stress, loss, stress_in }
import ./ledger { turn_depth }
import ./season { Season }
import ./units { Millilitres, Water }

// More water never leaves the trees thirstier, except by the model's rounding. That seldom comes to
// more than half of this in a stage.
const rounding: Water = 10

// Returns how many more turns the plot could get, on any days, and still have its topsoil no wetter
// than the wilting point when the last stage ends. So few can't save anything.
pub fn too_few(plot: Plot, season: Season, turns: [Size]) -> Size {
  depth = turn_depth(plot, season.water)
  if depth == 0 { return 0 }
  rain = season.days.sum(day => {
    if season.is_past(day.date) or day.date > season.crop.oil_formation.to { 0 } else { day.rain }
  })

  // The record may have wetted or dried the topsoil, and every planned turn comes after it.
  shortfall = ledger.soil_after_record(plot, season).top_shortfall() - rain
  max(shortfall / depth - turns.sum(), 0)
}

// Returns the oil that the plot would lose to this stage alone, if it got no water in it.
fn at_stake(stage: Stage, plot: Plot, season: Season) -> Int {
  plot.oil_litres.units * season.crop.period(stage).sensitivity.units / 1000
}

// Returns the most oil that the trees could save by drinking this much more in the stage.
fn worth_in(stage: Stage, plot: Plot, season: Season, water: Water) -> Int {
  demand = season.days.sum(day => {
    if day.stage == stage { day.et0 * plot.crop_coefficient.units / 1000 } else { 0 }
  })

  if demand == 0 { return 0 }
  Int((i128(at_stake(stage, plot, season)) * min(water, demand) + demand - 1) / demand)
}

// Returns the oil that `rounding` is worth in all the stages together.
fn rounding_in_oil(plot: Plot, season: Season) -> Int {
  Stage.all.sum(stage => worth_in(stage, plot, season, rounding))
}

// A batch that saves less than this is far short of a litre: rounding can't explain the gap, so no
// smaller batch saves a litre either.
pub fn nearly_a_litre(plot: Plot, season: Season) -> Int { litre - rounding_in_oil(plot, season) }

// Returns the most that any one turn of a batch could save, if those before it leave the plot no
// more than `oil_left`. At best the trees drink all of it, in the stage where it counts most.
fn most_from_one_turn(plot: Plot, season: Season, turns: [Size], oil_left: Int) -> Int {
  entries = ledger.daily(plot, season, turns)
  oil = plot.oil_litres.units
  var of_whole_crop = 0, of_oil_left = 0
  for stage in Stage.all {
    worth = worth_in(stage, plot, season, turn_depth(plot, season.water))
    of_whole_crop = max(of_whole_crop, worth)

    // The stages' parts are multiplied, so raising one raises what is left in proportion. Taking
    // `worth` from the divisor allows for a turn that raises several.
    kept = oil - at_stake(stage, plot, season) * stress_in(stage, season, entries) / full_stress

    // Where one turn could double what is left, the divisor may be zero or less, or so small that
    // its rounding matters. The whole crop is a safe bound there.
    scaled = if kept > 2 * worth { Int(i128(oil_left) * worth / (kept - worth)) + 1 } else { oil }
    of_oil_left = max(of_oil_left, scaled)
  }

  min(of_whole_crop, of_oil_left)
}

// What holds for all of a plot's smallest batches, whatever the room.
pub data Limits { most_saved: Millilitres, fewest_turns: Count }

// Returns the size of the largest batch that could save this much per turn, or none if none could.
pub fn Limits.max_size(self, per_turn: Int) -> Count? {
  require per_turn > 0

  size = @most_saved / per_turn
  if size < @fewest_turns { none } else { size }
}

// Returns none if no batch could save the plot a litre.
pub fn limits_of(plot: Plot, season: Season, turns: [Size]) -> Limits? {
  // The oil is rounded too, by a few millilitres in each stage.
  slack = rounding_in_oil(plot, season) + 10
  current = loss(plot, season, turns)
  one_turn =
    most_from_one_turn(plot, season, turns, plot.oil_litres.units - current + litre + slack)
  if current < litre or one_turn == 0 { return none }

  // A smallest batch saves a litre, and without its last turn it saves less.
  fewest = too_few(plot, season, turns) + max((litre - slack) / one_turn, 1)
  Limits { most_saved: litre + one_turn + slack, fewest_turns: max(fewest, 2) }
}
