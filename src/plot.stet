// Grows one version of a field by a day.

import ./crop { Crop, Growth }
import ./hail { Charts, Damage, Harm }
import ./soil { Demand, Flows, Soil, is_supply }
import ./units { Depth, Share, portion, whole }
import ./weather { Weather }

// One version of the field, at the end of a day. If its crop ripened with no more trouble, it
// would give `yield_kept` of whatever `yield_built` had then reached.
pub data Condition {
  // The leaves that a living plant has, out of those that an undamaged one would.
  leaves: Share,
  // The plants that are alive.
  plants: Share,
  // The ground that they fill, out of what an undamaged stand would. Neighbors fill the gaps that
  // killed plants leave, so it only falls by what the plant chart charges.
  stand: Share,
  // How much of the expected harvest it has earned so far.
  yield_built: Share,
  // How much of its harvest has escaped lasting harm.
  yield_kept: Share,
  // How much of the water that it needed today it got. It's whole if it needed none.
  water_supply: Share,
  // The water in each layer of its soil.
  water: List<Depth>,
  flows: Flows,
}

// A `watered` crop draws on its soil as a `rainfed` one does, and is given whatever it then lacks.
pub type Watering = rainfed | watered

pub fn Condition.at_sowing(soil: Soil) -> Condition {
  Condition {
    leaves: whole,
    plants: whole,
    stand: whole,
    yield_built: 0,
    yield_kept: whole,
    water_supply: whole,
    water: soil.water_at_sowing(),
    flows: Flows { runoff: 0, drainage: 0, evaporation: 0, uptake: 0 },
  }
}

// Returns the condition after one more day of weather.
pub fn Condition.grown(
  self,
  soil: Soil,
  crop: Crop,
  weather: Weather,
  growth: Growth,
  watering: Watering,
) -> Condition {
  proved require soil.holds(@water) and @yield_built + growth.yield_gain <= whole
  claim soil.holds(result.water)
  claim result.water.sum() + result.flows.total() == @water.sum() + weather.rain
  claim soil.explains(result.flows, @water, result.water, weather.rain)
  claim soil.is_untapped_below(growth.root_depth, @water, result.water)
  claim result.flows.evaporation <= weather.evaporation
  claim @yield_built <= result.yield_built <= @yield_built + growth.yield_gain
  claim result.yield_kept <= @yield_kept and result.plants == @plants and result.stand == @stand
  claim result.leaves >= @leaves and if growth.regrowth == 0 { result.leaves == @leaves }
  claim if @plants == 0 {
    result.leaves == @leaves and result.yield_built == @yield_built
  }

  claim if result.water_supply == whole { result.yield_kept == @yield_kept }
  claim if watering is :watered { result.water_supply == whole }
  claim if soil.has_plenty(@water, weather.rain, growth.root_depth, @need(weather, growth)) {
    result.water_supply == whole
  }

  claim result.flows.uptake <= @need(weather, growth)
  claim if watering is :rainfed {
    is_supply(result.water_supply, result.flows.uptake, @need(weather, growth))
  }

  day = soil.pass_day(@water, @demand(crop, weather, growth))
  supply: Share = match watering {
    :rainfed => day.supply
    :watered => whole
  }

  // Missing plants don't slow growth while any are left, since the loss chart has charged for them.
  pace: Share = if @plants == 0 { 0 } else { supply }

  Condition {
    leaves: min(@leaves + portion(growth.regrowth, pace), whole),
    plants: @plants,
    stand: @stand,
    yield_built: @yield_built + portion(portion(growth.yield_gain, @leaves), pace),
    yield_kept: portion(@yield_kept, whole - portion(growth.drought_harm, whole - supply)),
    water_supply: supply,
    water: day.water,
    flows: day.flows,
  }
}

// Applies a storm, whose lasting `harm` was read from the charts.
pub fn Condition.strike(edit self, damage: Damage, harm: Harm) {
  claim if damage.is_none() and harm == Harm { total: 0, plants: 0 } { identical(self, old self) }
  claim self == (old self).struck(damage, harm)
  claim @leaves <= old @leaves and @plants <= old @plants
  claim @yield_kept == portion(old @yield_kept, whole - harm.total)

  @leaves = portion(@leaves, whole - damage.leaves)
  @plants = portion(@plants, whole - damage.plants)
  @stand = portion(@stand, whole - harm.plants)
  @yield_kept = portion(@yield_kept, whole - harm.total)
}

// A storm takes its share of the leaves, the plants, their ground and the harvest, and changes
// nothing else.
pub spec fn Condition.struck(self, damage: Damage, harm: Harm) -> Condition {
  Condition {
    ..self,
    leaves: portion(@leaves, whole - damage.leaves),
    plants: portion(@plants, whole - damage.plants),
    stand: portion(@stand, whole - harm.plants),
    yield_kept: portion(@yield_kept, whole - harm.total),
  }
}

// Returns the water that the crop would drink today if it could. Bare plants still need a trace, or
// a storm that took every leaf would let them regrow in dry soil, and spare them a drought's harm.
pub fn Condition.need(self, weather: Weather, growth: Growth) -> Depth {
  spec exact = weather.evaporation * @cover(growth) * growth.thirst

  claim if @plants > 0 {
    (result - 2) * whole * whole < exact < (result + 2) * whole * whole
  }

  claim (result == 0)
    == (weather.evaporation == 0 or growth.thirst == 0 or growth.cover == 0 or @plants == 0)

  if weather.evaporation == 0 or growth.thirst == 0 or growth.cover == 0 or @plants == 0 {
    return 0
  }

  max((portion(weather.evaporation, @cover(growth)) * growth.thirst + whole / 2) / whole, 1)
}

// Leaves drink for the ground that they cover, and the sun dries the rest.
fn Condition.demand(self, crop: Crop, weather: Weather, growth: Growth) -> Demand {
  Demand {
    rain: weather.rain,
    evaporation: portion(weather.evaporation, whole - @cover(growth)),
    uptake: @need(weather, growth),
    root_depth: growth.root_depth,
    easy_water: crop.easy_water,
  }
}

// Returns how much of the ground is covered by the leaves that are left, to within a billionth.
fn Condition.cover(self, growth: Growth) -> Share {
  spec exact = growth.cover * @leaves * @stand

  claim (result - 1) * whole * whole <= exact <= (result + 1) * whole * whole

  portion(portion(growth.cover, @leaves), @stand)
}

pub spec fn Condition.is_no_better_than(self, other: Condition) -> Bool {
  @leaves <= other.leaves
    and @plants <= other.plants
    and @yield_built <= other.yield_built
    and @yield_kept <= other.yield_kept
}

// Says that no more of the ground has been bared than of the harvest has been lost for good, and
// that a dead crop fills none.
pub spec fn Condition.has_paid_for_gaps(self) -> Bool {
  @yield_kept <= @stand and if @plants == 0 { @stand == 0 }
}

pub proof fn watering_never_hurts(
  dry: Condition,
  wet: Condition,
  soil: Soil,
  crop: Crop,
  weather: Weather,
  growth: Growth,
) {
  require dry.is_no_better_than(wet) and wet.yield_built + growth.yield_gain <= whole
  require soil.holds(dry.water) and soil.holds(wet.water)

  spec rainfed = dry.grown(soil, crop, weather, growth, :rainfed)
  spec watered = wet.grown(soil, crop, weather, growth, :watered)

  claim rainfed.is_no_better_than(watered)
}

pub proof fn a_storm_keeps_the_order(
  worse: Condition,
  better: Condition,
  damage: Damage,
  harm: Harm,
) {
  require worse.is_no_better_than(better)
  claim worse.struck(damage, harm).is_no_better_than(better.struck(damage, harm))
}

pub proof fn a_storm_pays_for_its_gaps(before: Condition, charts: Charts, damage: Damage) {
  require before.has_paid_for_gaps()

  spec harm = charts.harm(damage, before.leaves, before.plants)

  claim before.struck(damage, harm).has_paid_for_gaps()

  prove harm.plants <= harm.total
}
