// The water in one plot's soil, as a stack of buckets that each overflow into the next.
import ./units { Fraction, Water, fraction_of }

// The air dries only the top of the soil. It dries it at the full rate until this much of the water
// that can evaporate is gone (FAO-56, chapter 7).
const surface_depth_mm = 100
const easily_evaporated: Fraction = 0.4

pub type Centimetres = Decimal(1) where 0 < it <= 10_000

// Water as a percentage of the soil's volume.
pub type Percent = Decimal(2) where 0 <= it <= 100

pub data Layer {
  thickness_cm: Centimetres,
  field_capacity_pct: Percent,
  wilting_point_pct: Percent,
  moisture_pct: Percent,  // on the first morning
} where wilting_point_pct < field_capacity_pct, "the wilting point must be below field capacity"

// A moisture for each layer from the top, or none for one that wasn't measured.
pub type Reading = List<Percent?>

// Where water goes when it leaves the soil upward.
type Sink = air | roots

// A part of a layer, cut so that each sink reaches all of it or none of it.
type Slice {
  water: Water,
  capacity: Water,
  wilting: Water,
  is_surface: Bool,
  is_rooted: Bool,
  thickness_mm: u32,
  ends_layer: Bool,
}

// Returns how much of `held` the sink could take. FAO-56 lets the air go on to half the wilting
// point, but a shallow turn on soil that dry would save nothing by itself, and so a large plot
// would never get its first one.
fn Slice.within_reach(self, sink: Sink, held: Water) -> Water {
  claim if @is_in_reach(sink) and held > @wilting { result + @wilting == held } else { result == 0 }

  is_reached = match sink {
    :air => @is_surface
    :roots => @is_rooted
  }

  if is_reached { max(held - @wilting, 0) } else { 0 }
}

spec fn Slice.is_in_reach(self, sink: Sink) -> Bool {
  if sink is :air { @is_surface } else { @is_rooted }
}

// Whether the sink may bring this slice's water down to `left`.
spec fn Slice.may_leave(self, sink: Sink, left: Int) -> Bool {
  left == @water or (@is_in_reach(sink) and @wilting <= left < @water)
}

fn Slice.has_room(self) -> Bool { @water < @capacity }

spec fn Slice.can_hold(self, moisture: Percent) -> Bool {
  @thickness_mm * moisture.units / 10 <= @capacity
}

pub type Soil { slices: List<Slice> }

fn water_in(thickness_mm: Size, moisture: Percent) -> Water { thickness_mm * moisture.units / 10 }

// The layers are listed from the top down.
pub fn Soil.new(layers: [Layer], root_depth: Centimetres) -> Soil {
  root_depth_mm = root_depth.units
  cuts = [min(surface_depth_mm, root_depth_mm), max(surface_depth_mm, root_depth_mm)]
  var slices = List<Slice>(), top = 0
  for layer in layers {
    layer_bottom = top + layer.thickness_cm.units
    while top < layer_bottom {
      bottom = cuts.first_where(cut => top < cut < layer_bottom) else layer_bottom
      slices.push(Slice {
        water: water_in(bottom - top, layer.moisture_pct),
        capacity: water_in(bottom - top, layer.field_capacity_pct),
        wilting: water_in(bottom - top, layer.wilting_point_pct),
        is_surface: bottom <= surface_depth_mm,
        is_rooted: bottom <= root_depth_mm,
        thickness_mm: u32(bottom - top),
        ends_layer: bottom == layer_bottom,
      })

      top = bottom
    }
  }

  Soil { slices }
}

pub fn Soil.stored(self) -> Water { @slices.sum(slice => slice.water) }

// The same total for claims, where it can't overflow.
pub spec fn Soil.total(self) -> Int { @slices.sum(slice => slice.water) }

pub fn Soil.capacity(self) -> Water { @slices.sum(slice => slice.capacity) }

// Returns how much the top of the soil soaks up before the roots or the air can take any of it.
pub fn Soil.top_shortfall(self) -> Water { max(@slices[0].wilting - @slices[0].water, 0) }

// Sets the water of each layer that was measured. Any above field capacity stays until `soak`.
pub fn Soil.correct(edit self, reading: Reading) {
  var first = 0, layer = 0
  for at in 0..@slices.size {
    if not @slices[at].ends_layer { continue }
    if reading[layer] is some(moisture) { set_moisture(edit @slices[first..at + 1], moisture) }
    first = at + 1
    layer += 1
  }
}

// Any water that the layer can't hold is left in its lowest slice.
fn set_moisture(edit layer: [Slice], moisture: Percent) {
  // A reading at or below field capacity leaves no slice above it, so `soak` has nothing to move.
  claim if (old layer).all(slice => slice.can_hold(moisture) and slice.water <= slice.capacity) {
    every slice in layer { slice.water <= slice.capacity }
  }

  // `Soil.new` rounds each slice down, so a layer at this very moisture may hold a little less than
  // `whole`. That includes a layer at field capacity, where the difference mustn't drain.
  whole = water_in(layer.sum(slice => Int(slice.thickness_mm)), moisture)
  by_slice = layer.sum(slice => water_in(slice.thickness_mm, moisture))
  capacity = layer.sum(slice => slice.capacity)
  measured = if by_slice <= capacity { min(whole, capacity) } else { whole }
  if by_slice <= layer.sum(slice => slice.water) <= measured { return }

  refill(edit layer, min(measured, capacity))
  if measured > capacity { layer[layer.size - 1].water += measured - capacity }
}

// Replaces the layer's water with an amount that it can hold. The slices keep their shares. What
// one can't hold goes to those with room, by their shares, or by thickness if they had none.
fn refill(edit layer: [Slice], amount: Water) {
  claim every slice in layer { slice.water <= slice.capacity }

  had = layer.map(slice => slice.water)
  for edit slice in layer { slice.water = 0 }

  // Each round shares what the full slices leave among the others. If some of it doesn't fit, one
  // more slice is full, so there are no more rounds than slices.
  for _ in 0..layer.size {
    var unshared = amount, held = 0, thickness_mm = 0
    for at, slice in layer {
      if slice.has_room() {
        held += had[at]
        thickness_mm += slice.thickness_mm
      } else {
        unshared -= slice.water
      }
    }

    // The rounding of each share falls to the slices below it.
    var weight_left = if held > 0 { held } else { thickness_mm }
    for at, edit slice in layer {
      weight = if held > 0 { had[at] } else { Int(slice.thickness_mm) }
      if weight == 0 or not slice.has_room() { continue }
      share = unshared * weight / weight_left
      slice.water = min(share, slice.capacity)
      unshared -= share
      weight_left -= weight
    }

    if layer.sum(slice => slice.water) == amount { break }
  }
}

// Pours water on the top, and returns what drains from the bottom.
pub fn Soil.soak(edit self, inflow: Water) -> Water {
  claim @total() == (old self).total() + inflow - result

  // No slice is left above field capacity. Unless one began above it, nothing drains while one has
  // room.
  claim every slice in @slices { slice.water <= slice.capacity }
  claim if result > 0 and (old @slices).all(slice => slice.water <= slice.capacity) {
    every slice in @slices { slice.water == slice.capacity }
  }

  var passing = inflow
  for edit slice in @slices {
    held = slice.water + passing
    slice.water = min(held, slice.capacity)
    passing = held - slice.water
  }

  passing
}

// What the sink gets, by FAO-56: all that it asks until the `easy` part of its water is gone, then
// a part that shrinks with the water, and never more than there is.
spec fn Soil.yield_to(self, sink: Sink, demand: Int, easy: Fraction) -> Int {
  there = @slices.sum(slice => slice.within_reach(sink, slice.water))
  when_full = @slices.sum(slice => slice.within_reach(sink, slice.capacity))
  hard = when_full - when_full * easy.units / 1000
  min(there, if there < hard { demand * there / hard } else { demand })
}

// Returns how much of `demand` evaporates.
pub fn Soil.evaporate(edit self, demand: Water) -> Water {
  claim @total() == (old self).total() - result
  claim result <= demand
  claim result == (old self).yield_to(:air, demand, easily_evaporated)

  @draw(:air, demand, easily_evaporated)
}

// Returns how much of `demand` the roots get. They get all of it until the `easy` part of the water
// that they can reach is gone.
pub fn Soil.drink(edit self, demand: Water, easy: Fraction) -> Water {
  claim @total() == (old self).total() - result
  claim result <= demand
  claim result == (old self).yield_to(:roots, demand, easy)

  @draw(:roots, demand, easy)
}

fn Soil.draw(edit self, sink: Sink, demand: Water, easy: Fraction) -> Water {
  claim @total() == (old self).total() - result
  claim result <= demand
  claim result == (old self).yield_to(sink, demand, easy)

  // No water is taken from below the wilting point, or from a depth that the sink doesn't reach.
  claim @slices.size == (old @slices).size
  claim every at, slice in old @slices { slice.may_leave(sink, @slices[at].water) }

  var available = @slices.sum(slice => slice.within_reach(sink, slice.water))
  when_full = @slices.sum(slice => slice.within_reach(sink, slice.capacity))
  threshold = when_full - fraction_of(when_full, easy)
  wanted = if available >= threshold { demand } else { demand * available / threshold }

  // Each slice gives in proportion to what it has, and the rounding falls to those below it.
  var taken = 0
  spec due = min(wanted, available)
  for at, edit slice in @slices {
    invariant available == (old @slices)[at..].sum(below => below.within_reach(sink, below.water))
    invariant taken <= wanted
    invariant taken + min(wanted - taken, available) == due
    invariant every later in at..@slices.size { @slices[later] == (old @slices)[later] }
    invariant every done in 0..at { (old @slices)[done].may_leave(sink, @slices[done].water) }

    here = slice.within_reach(sink, slice.water)
    if here == 0 { continue }
    share = min((wanted - taken) * here / available, here)
    slice.water -= share
    taken += share
    available -= here
  }

  taken
}
