// Each 10 cm of this loam holds 30 mm when full, of which roots can take 20.
fn loam(thickness_cm: Centimetres, moisture_pct: Percent) -> Layer {
  Layer { thickness_cm, field_capacity_pct: 30, wilting_point_pct: 10, moisture_pct }
}

fn Soil.waters(self) -> List<Int> { @slices.map(slice => Int(slice.water)) }

test "a layer is cut at the surface's depth and at the roots'" {
  expect Soil.new([loam(100, 20)], 60).waters() == [20_000, 100_000, 80_000]
  expect Soil.new([loam(100, 20)], 5).waters() == [10_000, 10_000, 180_000]
  expect Soil.new([loam(10, 20), loam(50, 30)], 60).waters() == [20_000, 150_000]
}

test "water fills the layers from the top, and then drains" {
  var soil = Soil.new([loam(10, 20), loam(10, 20)], 20)
  expect soil.soak(15_000) == 0
  expect soil.waters() == [30_000, 25_000]
  expect soil.soak(8_000) == 3_000
  expect soil.waters() == [30_000, 30_000]
}

test "soil that starts above field capacity drains with no rain" {
  var soil = Soil.new([loam(10, 35)], 10)
  expect soil.soak(0) == 5_000
}

test "roots get all they ask until the easy water is gone, and then less" {
  var moist = Soil.new([loam(100, 20)], 100), dry = Soil.new([loam(100, 15)], 100)
  expect moist.drink(4_000, 0.5) == 4_000
  expect dry.drink(4_000, 0.5) == 2_000
}

test "roots drink from each layer in proportion to its water, and not from below their depth" {
  var soil = Soil.new([loam(10, 20), loam(10, 30), loam(10, 30)], 20)
  expect soil.drink(3_000, 0.5) == 3_000
  expect soil.waters() == [19_000, 28_000, 30_000]
}

test "roots stop at the wilting point" {
  var soil = Soil.new([loam(10, 11), loam(10, 5)], 20)
  expect soil.drink(9_000, 1) == 1_000
  expect soil.drink(9_000, 1) == 0
}

test "the air dries only the top 10 cm, ever more slowly, to the wilting point" {
  var soil = Soil.new([loam(100, 30)], 100)
  expect soil.evaporate(8_000) == 8_000
  expect soil.evaporate(6_000) == 6_000
  expect soil.evaporate(4_000) == 2_000
  expect soil.evaporate(90_000) == 4_000
  expect soil.waters() == [10_000, 270_000]
}

test "no soil makes or loses water, or holds more than its capacity" (
  layers: List<Layer>,
  root_depth: Centimetres,
  easy: Fraction,
  days: List<(u16, u16, u16)>,
) {
  var soil = Soil.new(layers, root_depth), expected = soil.stored()
  for (inflow, air, roots) in days {
    expected += Int(inflow) - soil.soak(inflow)
    expected -= soil.evaporate(air)
    expected -= soil.drink(roots, easy)
    expect soil.stored() == expected
    expect soil.slices.all(slice => slice.water <= slice.capacity)
  }
}

test "a reading sets the layers that it has a figure for, and leaves the others" {
  var soil = Soil.new([loam(20, 20), loam(10, 20), loam(20, 20)], 40)
  soil.correct([15, none, 35])
  expect soil.waters() == [15_000, 15_000, 20_000, 30_000, 40_000]
}

test "depths within a layer keep their shares of a reading" {
  var soil = Soil.new([loam(40, 30)], 40)
  expect soil.evaporate(20_000) == 20_000

  // The layer holds 100 mm in 40 cm, so this agrees with the model.
  soil.correct([25])
  expect soil.waters() == [10_000, 90_000]
  soil.correct([12.5])
  expect soil.waters() == [5_000, 45_000]
}

test "a layer that had no water shares a reading by thickness" {
  var soil = Soil.new([loam(100, 0)], 60)
  soil.correct([20])
  expect soil.waters() == [20_000, 100_000, 80_000]
}

test "a depth that had no water gets none of a reading, until the rest of its layer is full" {
  var soil = Soil.new([loam(20, 0)], 20)
  expect soil.soak(5_000) == 0
  soil.correct([15])
  expect soil.waters() == [30_000, 0]
  soil.correct([20])
  expect soil.waters() == [30_000, 10_000]
}

test "what a depth can't hold goes to the others by their shares, or else by thickness" {
  var soil = Soil.new([loam(40, 0)], 20)
  expect soil.soak(5_000) == 0
  soil.correct([15])
  expect soil.waters() == [30_000, 10_000, 20_000]

  expect soil.evaporate(15_000) == 15_000
  soil.correct([26.25])
  expect soil.waters() == [30_000, 25_000, 50_000]
}

test "a reading of the first morning's moisture changes nothing, however the layers are cut" (
  layers: List<Layer>,
  root_depth: Centimetres,
) {
  var soil = Soil.new(layers, root_depth)
  soil.correct(layers.map(layer => layer.moisture_pct))
  expect soil == Soil.new(layers, root_depth)
}

test "a layer holds what was read, and each depth its share, to within rounding" (
  layer: Layer,
  root_depth: Centimetres,
  day: (u16, u16, u16),
  moisture: Percent,
) {
  var soil = Soil.new([layer], root_depth)
  _ = soil.soak(day.0)
  _ = soil.drink(day.1, 1)
  _ = soil.evaporate(day.2)
  before = copy soil
  soil.correct([moisture])
  expect 0 <= layer.thickness_cm.units * moisture.units / 10 - soil.stored() <= 2

  // The depths that aren't full keep their shares of the rest.
  open = List.filled_by(soil.slices.size, at => at).filter(at => soil.slices[at].has_room())
  (had, has) = (open.sum(at => before.waters()[at]), open.sum(at => soil.waters()[at]))
  for at, slice in soil.slices {
    over_share = slice.water * had - before.waters()[at] * has
    if slice.has_room() { expect over_share.abs() <= 2 * had }
  }
}

fn after_days(layers: [Layer], root_depth: Centimetres, days: [(u16, u16, u16)]) -> Soil {
  var soil = Soil.new(layers, root_depth)
  for (inflow, roots, air) in days {
    _ = soil.soak(inflow)
    _ = soil.drink(roots, 1)
    _ = soil.evaporate(air)
  }

  soil
}

test "no reading at or below field capacity makes any water move" (
  measured: List<(Layer, Percent)>,
  root_depth: Centimetres,
  days: List<(u16, u16, u16)>,
) {
  var soil = after_days(measured.map(((layer, _)) => layer), root_depth, days)
  soil.correct(measured.map(((layer, moisture)) => min(moisture, layer.field_capacity_pct)))
  as_read = copy soil
  expect soil.soak(0) == 0 and soil == as_read
}

test "any reading leaves its layer with what was read, or else full" (
  layer: Layer,
  root_depth: Centimetres,
  days: List<(u16, u16, u16)>,
  moisture: Percent,
) {
  var soil = after_days([layer], root_depth, days)
  soil.correct([moisture])
  as_read = soil.stored()
  expect soil.soak(0) == max(as_read - soil.capacity(), 0)
}
