// Each 10 cm of this loam holds 30 mm when full, of which roots can take 20.
fn loam(thickness_cm: Centimetres, moisture_pct: Percent) -> Layer {
  Layer { thickness_cm, field_capacity_pct: 30, wilting_point_pct: 10, moisture_pct }
}

fn Soil.waters(self) -> List<Int> { @slices.map(slice => Int(slice.water)) }

test "a layer is cut at the surface's depth and at the roots'" {
  expect Soil.new([loam(100, 20)], 60).waters() == [20_000, 100_000, 80_000]
  expect Soil.new([loam(100, 20)], 5).waters() == [10_000, 10_000, 180_000]
  expect Soil.new([loam(10, 20), loam(50, 30)], 60).waters() == [20_000, 150_000]
}

test "water fills the layers from the top, and then drains" {
  var soil = Soil.new([loam(10, 20), loam(10, 20)], 20)
  expect soil.soak(15_000) == 0
  expect soil.waters() == [30_000, 25_000]
  expect soil.soak(8_000) == 3_000
  expect soil.waters() == [30_000, 30_000]
}

test "soil that starts above field capacity drains with no rain" {
  var soil = Soil.new([loam(10, 35)], 10)
  expect soil.soak(0) == 5_000
}

test "roots get all they ask until the easy water is gone, and then less" {
  var moist = Soil.new([loam(100, 20)], 100), dry = Soil.new([loam(100, 15)], 100)
  expect moist.drink(4_000, 0.5) == 4_000
  expect dry.drink(4_000, 0.5) == 2_000
}

test "roots drink from each layer in proportion to its water, and not from below their depth" {
  var soil = Soil.new([loam(10, 20), loam(10, 30), loam(10, 30)], 20)
  expect soil.drink(3_000, 0.5) == 3_000
  expect soil.waters() == [19_000, 28_000, 30_000]
}

test "roots stop at the wilting point" {
  var soil = Soil.new([loam(10, 11), loam(10, 5)], 20)
  expect soil.drink(9_000, 1) == 1_000
  expect soil.drink(9_000, 1) == 0
}

test "the air dries only the top 10 cm, ever more slowly, to the wilting point" {
  var soil = Soil.new([loam(100, 30)], 100)
  expect soil.evaporate(8_000) == 8_000
  expect soil.evaporate(6_000) == 6_000
  expect soil.evaporate(4_000) == 2_000
  expect soil.evaporate(90_000) == 4_000
  expect soil.waters() == [10_000, 270_000]
}

test "no soil makes or loses water, or holds more than its capacity" (
  layers: List<Layer>,
  root_depth: Centimetres,
  easy: Fraction,
  days: List<(u16, u16, u16)>,
) {
  var soil = Soil.new(layers, root_depth), expected = soil.stored()
  for (inflow, air, roots) in days {
    expected += Int(inflow) - soil.soak(inflow)
    expected -= soil.evaporate(air)
    expected -= soil.drink(roots, easy)
    expect soil.stored() == expected
    expect soil.slices.all(slice => slice.water <= slice.capacity)
  }
}
