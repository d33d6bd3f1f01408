import ./samples { mild_day, sample_crop, sample_soil }
import ./units { degree, percent }

// Grows the sample crop for a rainless day, from this many degree-days.
fn day_after(degree_days: Int, condition: Condition, watering: Watering) -> Condition {
  growth = sample_crop().growth(degree_days * degree, mild_day(0))
  condition.grown(sample_soil(), sample_crop(), mild_day(0), growth, watering)
}

fn moist() -> Condition { Condition.at_sowing(sample_soil()) }

// Its soil can meet half of a fully rooted crop's need.
fn dry() -> Condition { Condition { ..moist(), water: [15_000, 45_000] } }

test "a crop with enough water earns all that its table says" {
  next = day_after(100, moist(), :rainfed)
  expect next.yield_built == 3 * percent and next.yield_kept == whole
  expect next.flows.uptake == 5000 and next.flows.evaporation == 0
}

test "a dry day slows growth, and at flowering it does lasting harm too" {
  flowering = day_after(100, dry(), :rainfed)
  expect flowering.yield_built == 15 * percent / 10 and flowering.yield_kept == 975 * percent / 10

  filling = day_after(200, dry(), :rainfed)
  expect filling.yield_built == 25 * percent / 10 and filling.yield_kept == whole
}

test "a watered crop never goes short, and takes no more from its soil" {
  next = day_after(100, dry(), :watered)
  expect next.yield_built == 3 * percent and next.yield_kept == whole
  expect next.water == day_after(100, dry(), :rainfed).water
}

test "missing leaves slow growth, save water and bare the soil" {
  next = day_after(100, Condition { ..moist(), leaves: 40 * percent }, :rainfed)
  expect next.yield_built == 12 * percent / 10

  // The roots take 0.5 of the topsoil's 20 mm, so the sun gets 97.5 percent of its 3 mm.
  expect next.flows.uptake == 2000 and next.flows.evaporation == 2925
}

test "a thin stand drinks for the ground that it fills, and shades it" {
  thin = Condition { ..moist(), plants: 10 * percent, stand: 40 * percent }
  next = day_after(100, thin, :rainfed)
  expect next.flows.uptake == 2000 and next.flows.evaporation == 2925
  expect next.yield_built == 3 * percent
  expect day_after(100, Condition { ..thin, leaves: 50 * percent }, :rainfed).flows.uptake == 1000
}

test "living plants that fill no ground need a trace of water, and dead ones need none" {
  expect day_after(100, Condition { ..moist(), plants: 1, stand: 0 }, :rainfed).flows.uptake == 1
  expect day_after(100, Condition { ..moist(), plants: 0, stand: 0 }, :rainfed).flows.uptake == 0
}

test "leaves regrow while the crop is leafing, up to a full canopy, and not later" {
  stripped = Condition { ..moist(), leaves: 40 * percent }
  expect day_after(50, stripped, :rainfed).leaves == 50 * percent
  expect day_after(100, stripped, :rainfed).leaves == 40 * percent
  expect day_after(50, Condition { ..moist(), leaves: 95 * percent }, :rainfed).leaves == whole
}

test "even a bare plant needs water to regrow" {
  parched = Condition { ..moist(), leaves: 0, water: [10_000, 30_000] }
  expect day_after(50, parched, :rainfed).leaves == 0
  expect day_after(50, parched, :watered).leaves == 10 * percent
}

test "losing its last leaves doesn't spare a plant from drought" {
  bare = day_after(100, Condition { ..dry(), leaves: 0, water: [10_000, 50_000] }, :rainfed)
  expect bare.water_supply == 50 * percent and bare.yield_kept == 975 * percent / 10
}

test "a ripe crop, a dead one and one that hasn't come up are never short" {
  expect day_after(300, dry(), :rainfed).water_supply == whole
  expect day_after(100, Condition { ..dry(), plants: 0 }, :rainfed).water_supply == whole

  frost = Weather { ..mild_day(0), low: -5 * degree, high: 0 }
  unsprouted = sample_crop().growth(0, frost)
  expect dry().grown(sample_soil(), sample_crop(), frost, unsprouted, :rainfed).water_supply
    == whole
}

test "a second storm takes its share of what the first one left" {
  var condition = moist()
  damage = Damage { leaves: 50 * percent, plants: 20 * percent }
  for _ in 0..2 {
    condition.strike(damage, Harm { total: 30 * percent, plants: 10 * percent })
  }

  expect condition == Condition {
    ..moist(),
    leaves: 25 * percent,
    plants: 64 * percent,
    stand: 81 * percent,
    yield_kept: 49 * percent,
  }
}
