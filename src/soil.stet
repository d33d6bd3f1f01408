// Moves water through layers of soil. Each layer is a bucket that spills into the one below.

import ./units { Depth, Share, portion, whole }
import ./weather { DailyWater }

// One layer of soil. Its three shares are of its volume.
pub data Layer {
  // How far below the surface it ends. It begins where the layer above it ends.
  bottom: Depth,
  // Neither roots nor the sun can dry it further than this.
  wilting_point: Share,
  // Water beyond this drains out of it the same day.
  field_capacity: Share,
  // The water in it at sowing.
  moisture: Share,
} where bottom > 0, wilting_point < field_capacity

// A field's soil, from the surface down. Only its first layer is dried by the sun.
pub data Soil {
  layers: List<Layer>,
  // The most rain that soaks in during a day. The rest runs off.
  intake: DailyWater,
} where layers.size > 0, every i in 1..layers.size { layers[i - 1].bottom < layers[i].bottom }

// What the weather and the crop ask of the soil in one day.
pub data Demand {
  rain: DailyWater,
  // What wet soil would lose to the sun.
  evaporation: Depth,
  // What the crop would drink if it could.
  uptake: Depth,
  root_depth: Depth,
  // How much of the water that its root zone can offer the crop uses up before it goes short.
  easy_water: Share,
}

// Where a day's water went, in micrometers.
pub data Flows {
  runoff: Depth,
  // Out of the bottom of the lowest layer.
  drainage: Size,
  // From the soil's surface.
  evaporation: Depth,
  // Through the crop's roots.
  uptake: Depth,
}

// The soil at the end of a day. `supply` is how much of the crop's need it met.
pub data SoilDay { water: List<Depth>, flows: Flows, supply: Share }

pub spec fn Flows.total(self) -> Int { @runoff + @drainage + @evaporation + @uptake }

// Says that `supply` is what a crop got over what it needed, to within a micrometer of water. It's
// whole just when the crop got all of its need, even if that was nothing.
pub spec fn is_supply(supply: Share, got: Int, need: Int) -> Bool {
  got <= need
    and (supply == whole) == (got == need)
    and (got - 1) * whole < need * supply < (got + 1) * whole
}

// Says that `water` has an amount for each layer, which fits in it.
pub spec fn Soil.holds(self, water: [Depth]) -> Bool {
  water.size == @layers.size and every i in 0..water.size { water[i] <= @thickness(i) }
}

// Says that a day's runoff and drainage are what the soil couldn't take in and couldn't hold, and
// that no layer ended the day above its field capacity, or was dried below its wilting point.
pub spec fn Soil.explains(self, flows: Flows, before: [Depth], after: [Depth], rain: Int) -> Bool {
  @is_drained(after)
    and @is_not_overdrawn(before, after)
    and flows.runoff == max(rain - @intake, 0)
    and if @is_drained(before) {
      flows.drainage == max(before.sum() + rain - flows.runoff - @capacity(@layers.size), 0)
    }
}

// Says that the layers that lie wholly below `depth` lost only what they couldn't hold. The first
// layer is left out, since the sun dries it.
pub spec fn Soil.is_untapped_below(self, depth: Int, before: [Depth], after: [Depth]) -> Bool {
  before.size == @layers.size and after.size == @layers.size and every i in 1..after.size {
    if @top(i) >= depth { after[i] >= min(before[i], @full(i)) }
  }
}

// Says that no layer is partly above `depth` and partly below it.
pub spec fn Soil.is_cut_at(self, depth: Int) -> Bool {
  every i, layer in @layers { layer.bottom <= depth or @top(i) >= depth }
}

// Says that two soils end at the same depth, and are made of the same stuff all the way down.
pub spec fn Soil.is_same_ground(self, other: Soil) -> Bool {
  @intake == other.intake
    and @top(@layers.size) == other.top(other.layers.size)
    and every i, layer in @layers {
      every j, beside in other.layers {
        if @top(i) < beside.bottom and other.top(j) < layer.bottom {
          layer == Layer { ..beside, bottom: layer.bottom }
        }
      }
    }
}

// Says that a day's rain fills every layer, and that the roots then reach at least `need` of water.
pub spec fn Soil.has_plenty(
  self,
  before: [Depth],
  rain: Int,
  root_depth: Depth,
  need: Int,
) -> Bool {
  @is_drained(before)
    and before.sum() + min(rain, @intake) >= @capacity(@layers.size)
    and need <= @root_zone(@layers.size, root_depth)
}

// Only the soil at sowing can be wetter than this.
spec fn Soil.is_drained(self, water: [Depth]) -> Bool {
  water.size == @layers.size and every i in 0..water.size { water[i] <= @full(i) }
}

spec fn Soil.is_full(self, water: [Depth]) -> Bool {
  water.size == @layers.size and every i in 0..water.size { water[i] == @full(i) }
}

spec fn Soil.is_not_overdrawn(self, before: [Depth], after: [Depth]) -> Bool {
  before.size == @layers.size
    and after.size == @layers.size
    and every i in 0..after.size { after[i] >= min(before[i], @wilted(i)) }
}

// Returns the water in layer `i` at its field capacity.
spec fn Soil.full(self, i: Int) -> Int {
  require 0 <= i < @layers.size
  claim @wilted(i) <= result

  portion(@thickness(i), @layers[i].field_capacity)
}

// Returns the water in layer `i` at its wilting point.
spec fn Soil.wilted(self, i: Int) -> Int {
  require 0 <= i < @layers.size

  portion(@thickness(i), @layers[i].wilting_point)
}

// Returns the water that the top `count` layers hold when they're full.
spec fn Soil.capacity(self, count: Int) -> Int {
  require count <= @layers.size

  if count <= 0 { 0 } else { @capacity(count - 1) + @full(count - 1) }
}

// Returns the water above the wilting point that roots reach in the top `count` layers, if those
// are full.
spec fn Soil.root_zone(self, count: Int, root_depth: Depth) -> Int {
  require count <= @layers.size

  if count <= 0 { return 0 }
  i = count - 1
  @root_zone(i, root_depth) + portion(@full(i) - @wilted(i), @rooted(i, root_depth))
}

// Returns this soil, with any layer that spans `depth` cut in two there.
pub fn Soil.cut_at(self, depth: Depth) -> Soil {
  claim result.is_cut_at(depth) and result.is_same_ground(self)
  claim if @is_cut_at(depth) { result == self }

  i = @layers.find_where(layer => layer.bottom > depth) else return self
  if @top(i) == depth { return self }

  var layers = copy @layers
  layers.insert(i, Layer { ..@layers[i], bottom: depth })
  Soil { layers, intake: @intake }
}

pub fn Soil.water_at_sowing(self) -> List<Depth> {
  claim @holds(result)

  var water = List<Depth>()
  for i, layer in @layers { water.push(portion(@thickness(i), layer.moisture)) }
  water
}

// Rain soaks in, then the roots drink, and then the sun dries the surface. If the sun came first,
// it could empty a thin topsoil, and leave a seedling short on a day of rain.
pub fn Soil.pass_day(self, before: [Depth], demand: Demand) -> SoilDay {
  proved require @holds(before)
  claim @holds(result.water)
  claim result.water.sum() + result.flows.total() == before.sum() + demand.rain
  claim @explains(result.flows, before, result.water, demand.rain)
  claim @is_untapped_below(demand.root_depth, before, result.water)
  claim result.flows.evaporation <= demand.evaporation
  claim is_supply(result.supply, result.flows.uptake, demand.uptake)
  claim if @has_plenty(before, demand.rain, demand.root_depth, demand.uptake) {
    result.supply == whole
  }

  var water = copy before
  soaked = min(demand.rain, @intake)
  drainage = @soak(edit water, soaked)
  (uptake, crop_supply) = @drink(edit water, demand)

  surface = @available(0, water[0])
  evaporation = portion(demand.evaporation, supply(surface, @offer(0), demand.evaporation))
  water[0] -= evaporation

  flows = Flows { runoff: demand.rain - soaked, drainage, evaporation, uptake }
  SoilDay { water, flows, supply: crop_supply }
}

// Fills the layers from the top, and returns what leaves the lowest.
fn Soil.soak(self, edit water: List<Depth>, rain: DailyWater) -> Size {
  proved require @holds(water)
  claim @holds(water)
  claim water.sum() + result == (old water).sum() + rain
  claim every i in 0..water.size { min((old water)[i], @full(i)) <= water[i] <= @full(i) }
  claim if @is_drained(old water) {
    result == max((old water).sum() + rain - @capacity(@layers.size), 0)
  }

  claim if @is_drained(old water) and (old water).sum() + rain >= @capacity(@layers.size) {
    @is_full(water)
  }

  var sinking: Int = rain
  for i, layer in @layers {
    // The layers above have only lost what they couldn't hold.
    invariant every j in 0..i { min((old water)[j], @full(j)) <= water[j] <= @full(j) }

    // What's still sinking is what the layers above had no room for.
    invariant if @is_drained(old water) {
      (old water)[..i].sum() <= @capacity(i)
        and sinking == max((old water)[..i].sum() + rain - @capacity(i), 0)
    }

    invariant if @is_drained(old water) and (old water)[..i].sum() + rain >= @capacity(i) {
      every j in 0..i { water[j] == @full(j) }
    }

    arrived = water[i] + sinking
    water[i] = min(arrived, portion(@thickness(i), layer.field_capacity))
    sinking = arrived - water[i]
  }

  sinking
}

// Returns what the roots took, and how much of the crop's need that is.
fn Soil.drink(self, edit water: List<Depth>, demand: Demand) -> (Depth, Share) {
  proved require @holds(water)
  claim @holds(water)
  claim water.sum() + result.0 == (old water).sum()
  claim @is_not_overdrawn(old water, water)
  claim every i in 0..water.size { water[i] <= (old water)[i] }
  claim every i in 0..water.size {
    if @top(i) >= demand.root_depth { water[i] == (old water)[i] }
  }

  claim is_supply(result.1, result.0, demand.uptake)
  claim if @is_full(old water) and demand.uptake <= @root_zone(@layers.size, demand.root_depth) {
    result.1 == whole
  }

  if demand.uptake == 0 { return (0, whole) }

  var reachable = List<Depth>(), total = 0, when_full = 0
  for i in 0..@layers.size {
    invariant 0 <= total <= @top(i) and 0 <= when_full <= @top(i)
    invariant reachable.size == i and every j in 0..i { reachable[j] <= @available(j, water[j]) }
    invariant every j in 0..i {
      if @top(j) >= demand.root_depth { reachable[j] == 0 }
    }

    invariant if @is_full(water) {
      total == when_full and total == @root_zone(i, demand.root_depth)
    }

    rooted = @rooted(i, demand.root_depth)
    reachable.push(portion(@available(i, water[i]), rooted))
    total += reachable[i]
    when_full += portion(@offer(i), rooted)
  }

  met = supply(total, portion(when_full, whole - demand.easy_water), demand.uptake)

  // Rounding mustn't hide that the crop went short.
  uptake = if met == whole {
    demand.uptake
  } else {
    min(portion(demand.uptake, met), demand.uptake - 1)
  }

  draw(edit water, reachable, total, uptake)
  (uptake, met)
}

// Takes `amount` from the layers in proportion to what the roots can reach in each. Each layer's
// rounding is passed on to those below it, so that exactly `amount` is taken.
fn draw(edit water: List<Depth>, reachable: [Depth], total: Depth, amount: Depth) {
  proved require reachable.size == water.size and amount <= total and total == reachable.sum()
  proved require every i in 0..water.size { reachable[i] <= water[i] }
  claim water.size == (old water).size and water.sum() + amount == (old water).sum()
  claim every i in 0..water.size { (old water)[i] - reachable[i] <= water[i] <= (old water)[i] }

  var wanted: Int = amount, left: Int = total
  for i, here in reachable {
    invariant water.size == reachable.size and water.sum() + amount == (old water).sum() + wanted
    invariant 0 <= wanted <= left <= total and left == reachable[i..].sum()

    if here == 0 { continue }
    taken = wanted * here / left
    water[i] -= taken
    wanted -= taken
    left -= here
  }
}

// Returns how much of a need is met. That's all of it while there's `plenty` available, and then
// falls in a straight line as the soil dries.
fn supply(available: Depth, plenty: Depth, need: Depth) -> Share {
  claim portion(need, result) <= available

  enough = max(plenty, need)
  if available >= enough { whole } else { available * whole / enough }
}

// Returns the depth at which layer `i` begins, or for one past the last, where the soil ends.
fn Soil.top(self, i: Size) -> Depth {
  proved require i <= @layers.size

  if i == 0 { 0 } else { @layers[i - 1].bottom }
}

fn Soil.thickness(self, i: Size) -> Depth {
  proved require i < @layers.size
  claim result > 0
  claim result == @layers[i].bottom - if i == 0 { 0 } else { @layers[i - 1].bottom }

  @layers[i].bottom - @top(i)
}

// Returns how much of a layer the roots have grown through.
fn Soil.rooted(self, i: Size, root_depth: Depth) -> Share {
  proved require i < @layers.size

  spec reached = min(root_depth, @layers[i].bottom) - min(root_depth, @top(i))

  claim result * @thickness(i) <= reached * whole < (result + 1) * @thickness(i)

  (root_depth - @top(i)).clamp(0, @thickness(i)) * whole / @thickness(i)
}

// Returns the part of a layer's water that's above its wilting point.
fn Soil.available(self, i: Size, water: Depth) -> Depth {
  proved require i < @layers.size

  max(water - portion(@thickness(i), @layers[i].wilting_point), 0)
}

// Returns what's available in a layer that's full.
fn Soil.offer(self, i: Size) -> Depth {
  proved require i < @layers.size

  @available(i, portion(@thickness(i), @layers[i].field_capacity))
}
