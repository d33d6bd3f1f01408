// Compares the library with a plain version in floating point, which grows one twin at a time and
// calls none of the library's code.

import random
import /hailtwin
import /src/crop { Crop }
import /src/hail { Chart, Charts, Damage }
import /src/plot { Condition }
import /src/season { Day, DayReport, Twins }
import ./cases { Case, draw_case, draw_uneven_case, with_sightings }

// Shares are fractions here, water is in millimeters and warmth is in degree-days.
data Plain {
  warmth: F64 = 0.0,
  stage: Int = 0,
  leaves: F64 = 1.0,
  // The leaves that it would have if it had never been short of water.
  watered_leaves: F64 = 1.0,
  plants: F64 = 1.0,
  stand: F64 = 1.0,
  built: F64 = 0.0,
  kept: F64 = 1.0,
  water: List<F64>,
  runoff: F64 = 0.0,
  drainage: F64 = 0.0,
  evaporation: F64 = 0.0,
  uptake: F64 = 0.0,
  supply: F64 = 1.0,
  // How far rounding the water could move `supply`. It's 0 if the soil had no say in it.
  supply_tolerance: F64 = 0.0,
  hail_harm: F64 = 0.0,
  // How much further rounding could move `hail_harm`. It's 0 if nothing was missing before.
  harm_tolerance: F64 = 0.0,
}

data Bucket { top: F64, thickness: F64, dry: F64, full: F64, at_sowing: F64 }

fn fraction(share: Int) -> F64 { F64(share) / 1e9 }
fn mm(depth: Int) -> F64 { F64(depth) / 1000.0 }
fn degrees(hundredths: Int) -> F64 { F64(hundredths) / 100.0 }

// A bucket ends wherever a layer does, and where the deepest roots do.
fn buckets_of(case: Case) -> List<Bucket> {
  var buckets = List<Bucket>(), top = 0, roots = 0
  for stage in case.crop.stages { roots = max(roots, stage.root_depth) }
  for layer in case.field.soil.layers {
    for bottom in [min(roots, layer.bottom), layer.bottom] {
      if bottom <= top { continue }
      thickness = mm(bottom - top)
      buckets.push(Bucket {
        top: mm(top),
        thickness,
        dry: thickness * fraction(layer.wilting_point),
        full: thickness * fraction(layer.field_capacity),
        at_sowing: thickness * fraction(layer.moisture),
      })

      top = bottom
    }
  }

  buckets
}

// Reads the line that runs from the origin through the points.
fn read_line(points: [(F64, F64)], x: F64) -> F64 {
  var left = 0.0, low = 0.0
  for (right, high) in points {
    if x <= right { return low + (high - low) * (x - left) / (right - left) }
    (left, low) = (right, high)
  }

  panic("the line ends too soon")
}

fn read_chart(chart: Chart, missing: F64) -> F64 {
  read_line(List.filled_by(10, i => (F64(i + 1) / 10.0, fraction(chart.losses[i]))), missing)
}

// Returns the share of the harvest that's taken by this much damage to what was `standing`.
fn taken(chart: Chart, standing: F64, damage: Int) -> F64 {
  if damage == 0 or standing == 0.0 { return 0.0 }
  before = read_chart(chart, 1.0 - standing)
  after = read_chart(chart, 1.0 - standing * (1.0 - fraction(damage)))
  if before == 1.0 { 1.0 } else { (after - before) / (1.0 - before) }
}

// What a storm leaves standing is rounded by half a billionth, which is five on the steepest chart,
// and a reading by one more. `taken` divides that by what the earlier damage had left.
fn rounding_in_taken(chart: Chart, standing: F64, damage: Int) -> F64 {
  left = 1.0 - read_chart(chart, 1.0 - standing)
  if damage == 0 or standing == 1.0 or left == 0.0 { 0.0 } else { 6e-9 / left }
}

fn plain_season(case: Case, has_hail: Bool, has_drought: Bool) -> List<Plain> {
  var now = plain_sowing(case), history = List<Plain>()
  for day in case.days {
    now = plain_day(case, now, day, has_hail, has_drought)
    history.push(now)
  }

  history
}

fn plain_sowing(case: Case) -> Plain {
  Plain { water: buckets_of(case).map(bucket => bucket.at_sowing) }
}

fn plain_day(case: Case, eve: Plain, day: Day, has_hail: Bool, has_drought: Bool) -> Plain {
  crop = case.crop
  buckets = buckets_of(case)
  yields = crop.stages.map(stage => (degrees(stage.ends_at), fraction(stage.yield_built)))
  covers = crop.stages.map(stage => (degrees(stage.ends_at), fraction(stage.cover)))
  depths = crop.stages.map(stage => (degrees(stage.ends_at), mm(stage.root_depth)))
  ripe = yields[yields.size - 1].0

  var now = Plain {
    leaves: eve.leaves,
    watered_leaves: eve.watered_leaves,
    plants: eve.plants,
    stand: eve.stand,
    built: eve.built,
    kept: eve.kept,
    water: eve.water,
  }

  var mean = 0.0
  for temperature in [day.weather.low, day.weather.high] {
    above = min(temperature, crop.top_temperature) - crop.base_temperature
    if above > 0 { mean += F64(above) / 2.0 }
  }

  // Only whole hundredths count.
  now.warmth = min(((eve.warmth * 100.0).round() + mean.floor()) / 100.0, ripe)
  while now.stage + 1 < yields.size and now.warmth >= yields[now.stage].0 { now.stage += 1 }

  // These are the degree-days that the weather gave, which a sighting doesn't add to or take from.
  var gained = now.warmth - eve.warmth
  if day.seen_stage is some(seen) and seen != now.stage {
    now.warmth = if seen > now.stage {
      yields[seen - 1].0
    } else {
      degrees(crop.stages[seen].ends_at - 1)
    }

    now.stage = seen
    gained = mean.floor() / 100.0
  }

  stage = crop.stages[now.stage]

  full_cover = read_line(covers, now.warmth)
  canopy = now.leaves * now.stand
  sun = mm(day.weather.evaporation)
  full_need = if eve.warmth < ripe { sun * full_cover * fraction(crop.thirst) } else { 0.0 }
  need = if full_need * now.plants > 0.0 { max(full_need * canopy, mm(1)) } else { 0.0 }
  rain = mm(min(day.weather.rain, case.field.soil.intake))
  now.runoff = mm(day.weather.rain) - rain
  now.wet(buckets, rain)
  if need > 0.0 {
    now.drink(buckets, crop, read_line(depths, now.warmth), need)
  }

  now.dry(buckets[0], sun * (1.0 - full_cover * canopy))

  if not has_drought { (now.supply, now.supply_tolerance) = (1.0, 0.0) }

  now.kept *= 1.0 - fraction(stage.drought_harm) * gained * (1.0 - now.supply)
  if now.plants > 0.0 {
    now.built += (read_line(yields, now.warmth) - read_line(yields, eve.warmth)) * now.leaves
      * now.supply
    now.leaves = min(now.leaves + fraction(stage.regrowth) * gained * now.supply, 1.0)
    now.watered_leaves = min(now.watered_leaves + fraction(stage.regrowth) * gained, 1.0)
  }

  if has_hail { now.strike(stage.charts, day.hail) }
  now
}

fn Plain.strike(edit self, charts: Charts, hail: Damage) {
  thinning = taken(charts.plants, @plants, hail.plants)
  escaped = (1.0 - taken(charts.leaves, @watered_leaves, hail.leaves)) * (1.0 - thinning)
    * (1.0 - read_chart(charts.grain, fraction(hail.grain)))
  @hail_harm = 1.0 - escaped
  @harm_tolerance = rounding_in_taken(charts.leaves, @watered_leaves, hail.leaves)
    + rounding_in_taken(charts.plants, @plants, hail.plants)
  @leaves *= 1.0 - fraction(hail.leaves)
  @watered_leaves *= 1.0 - fraction(hail.leaves)
  @plants *= 1.0 - fraction(hail.plants)
  @stand *= 1.0 - thinning
  @kept *= escaped
}

fn Plain.wet(edit self, buckets: [Bucket], rain: F64) {
  @water[0] += rain
  for i, bucket in buckets {
    spill = max(@water[i] - bucket.full, 0.0)
    @water[i] -= spill
    if i + 1 < @water.size { @water[i + 1] += spill } else { @drainage = spill }
  }
}

fn Plain.dry(edit self, surface: Bucket, sun: F64) {
  spare = max(@water[0] - surface.dry, 0.0)
  @evaporation = min(sun * spare / (surface.full - surface.dry), spare)
  @water[0] -= @evaporation
}

fn Plain.drink(edit self, buckets: [Bucket], crop: Crop, roots: F64, need: F64) {
  var reach = List<F64>(), capacity = 0.0
  for i, bucket in buckets {
    rooted = ((roots - bucket.top) / bucket.thickness).clamp(0.0, 1.0)
    reach.push(max(@water[i] - bucket.dry, 0.0) * rooted)
    capacity += (bucket.full - bucket.dry) * rooted
  }

  total = reach.sum()
  wanted = max(capacity * (1.0 - fraction(crop.easy_water)), need)
  @supply = min(total / wanted, 1.0)
  @supply_tolerance = one_day_water_tolerance / wanted
  @uptake = need * @supply
  for i, here in reach {
    if here > 0.0 { @water[i] -= @uptake * here / total }
  }
}

// The library rounds water to a micrometer at each step, which adds up over a season.
const share_tolerance = 0.001
const water_tolerance = 0.2

// In very shallow soil a micrometer shows in the water supply, and fast regrowth multiplies it.
const leaf_tolerance = 0.005

// In a single day, only a few micrometers and a few billionths are lost to rounding.
const one_day_water_tolerance = 0.01
const one_day_share_tolerance = 1e-8

// Whether each has the hail, and the drought.
const every_twin = [(true, true), (false, true), (true, false), (false, false)]

fn twin_of<T: Copy>(twins: Twins<T>, has_hail: Bool, has_drought: Bool) -> T {
  match (has_hail, has_drought) {
    (true, true) => twins.actual
    (false, true) => twins.without_hail
    (true, false) => twins.without_drought
    (false, false) => twins.without_either
  }
}

fn expect_same_water(condition: Condition, plain: Plain, tolerance: F64) {
  flows = condition.flows
  expect (mm(flows.runoff) - plain.runoff).abs() < tolerance
  expect (mm(flows.drainage) - plain.drainage).abs() < tolerance
  expect (mm(flows.evaporation) - plain.evaporation).abs() < tolerance
  expect (mm(flows.uptake) - plain.uptake).abs() < tolerance
  for i, water in condition.water { expect (mm(water) - plain.water[i]).abs() < tolerance }
}

fn expect_close(condition: Condition, plain: Plain) {
  expect (fraction(condition.leaves) - plain.leaves).abs() < leaf_tolerance
  expect (fraction(condition.plants) - plain.plants).abs() < share_tolerance
  expect (fraction(condition.stand) - plain.stand).abs() < share_tolerance
  expect (fraction(condition.yield_built) - plain.built).abs() < share_tolerance
  expect (fraction(condition.yield_kept) - plain.kept).abs() < share_tolerance
  expect_same_water(condition, plain, water_tolerance)
}

// Compares every twin, each day and at harvest.
fn expect_agreement(case: Case) {
  assessment = hailtwin.assess_so_far(case.field, case.crop, case.days)
  expected = F64(case.field.area) / 10_000.0 * F64(case.field.expected_yield)

  for (has_hail, has_drought) in every_twin {
    history = plain_season(case, has_hail, has_drought)
    for i, report in assessment.days {
      expect degrees(report.warmth) == history[i].warmth and report.stage == history[i].stage
      expect_close(twin_of(report.twins, has_hail, has_drought), history[i])
    }

    last = history[history.size - 1]
    error =
      F64(twin_of(assessment.harvests, has_hail, has_drought)) - expected * last.built * last.kept
    expect error.abs() < 1.0 + expected * share_tolerance
  }
}

// Starts each plain day from the library's day before, so that rounding can't add up, and the two
// can be held far closer than over a season.
fn expect_daily_agreement(case: Case) {
  assessment = hailtwin.assess_so_far(case.field, case.crop, case.days)
  expected = F64(case.field.area) / 10_000.0 * F64(case.field.expected_yield)

  for (has_hail, has_drought) in every_twin {
    var eve = plain_sowing(case)
    for i, report in assessment.days {
      plain = plain_day(case, eve, case.days[i], has_hail, has_drought)
      condition = twin_of(report.twins, has_hail, has_drought)
      harm_tolerance = one_day_share_tolerance + plain.harm_tolerance
      if has_hail {
        expect (fraction(report.hail_harm) - plain.hail_harm).abs() < harm_tolerance
      }

      expect_same_water(condition, plain, one_day_water_tolerance)

      supply_error = (fraction(condition.water_supply) - plain.supply).abs()
      expect supply_error <= plain.supply_tolerance

      // No share moves faster than the supply that it depends on.
      eve = as_plain(report, has_hail, has_drought)
      expect (eve.leaves - plain.leaves).abs() < one_day_share_tolerance + supply_error
      expect (eve.built - plain.built).abs() < one_day_share_tolerance + supply_error
      expect (eve.kept - plain.kept).abs() < harm_tolerance + supply_error
      expect (eve.plants - plain.plants).abs() < one_day_share_tolerance
      expect (eve.stand - plain.stand).abs() < harm_tolerance
    }

    // The milligram allows for floating point.
    dropped =
      expected * eve.built * eve.kept - F64(twin_of(assessment.harvests, has_hail, has_drought))
    expect -1e-6 < dropped < 1.0 + 1e-6
  }
}

fn as_plain(report: DayReport, has_hail: Bool, has_drought: Bool) -> Plain {
  condition = twin_of(report.twins, has_hail, has_drought)
  Plain {
    warmth: degrees(report.warmth),
    leaves: fraction(condition.leaves),
    watered_leaves: fraction(twin_of(report.twins, has_hail, has_drought: false).leaves),
    plants: fraction(condition.plants),
    stand: fraction(condition.stand),
    built: fraction(condition.yield_built),
    kept: fraction(condition.yield_kept),
    water: condition.water.map(water => mm(water)),
  }
}

test "the library agrees with the plain version" (seed: u64) {
  expect_agreement(draw_case(seed))
  expect_agreement(draw_uneven_case(seed))
  expect_agreement(with_sightings(draw_uneven_case(seed), seed))
}

test "each day agrees closely with the plain version's" (seed: u64) {
  expect_daily_agreement(draw_case(seed))
  expect_daily_agreement(draw_uneven_case(seed))
  expect_daily_agreement(with_sightings(draw_uneven_case(seed), seed))
}

// Returns the case with a few sightings and blank grain charts, whether or not they can be right.
fn with_doubts(take case: Case, seed: u64) -> Case {
  var rng = random.new(seed +% 3)
  for _ in 0..rng.below(3) {
    case.days[rng.below(case.days.size)].seen_stage = rng.below(case.crop.stages.size + 1)
  }

  for edit stage in case.crop.stages {
    if rng.below(3) == 0 { stage.charts.grain = Chart { losses: [0; 10] } }
  }

  case
}

fn plain_accepts(case: Case) -> Bool {
  stages = case.crop.stages
  quarter = F64(stages[stages.size - 1].ends_at) / 4.0
  var eve = plain_sowing(case)
  for day in case.days {
    if day.seen_stage is some(seen) and not (eve.stage <= seen < stages.size) { return false }
    unseen = plain_day(case, eve, Day { ..day, seen_stage: none }, true, true)
    now = plain_day(case, eve, day, true, true)
    if ((now.warmth - unseen.warmth) * 100.0).round() > quarter { return false }
    if day.hail.grain > 0 and stages[now.stage].charts.grain.losses.sum() == 0 { return false }
    eve = now
  }

  true
}

test "the two refuse the same seasons, and agree on the rest" (seed: u64) {
  case = with_doubts(draw_uneven_case(seed), seed)
  is_accepted = season.sightings_can_be_right(case.crop, case.days)
    and season.lost_grain_can_be_right(case.crop, case.days)
  expect is_accepted == plain_accepts(case)
  if is_accepted { expect_daily_agreement(case) }
}

// This season regrows its leaves in a long drought, and drifted when water was rounded down.
test "rounding doesn't drift over a dry season" {
  case = draw_case(9_999_999_999_999)
  plain = plain_season(case, has_hail: true, has_drought: true)
  for i, report in hailtwin.assess_so_far(case.field, case.crop, case.days).days {
    expect (fraction(report.twins.actual.leaves) - plain[i].leaves).abs() < share_tolerance
  }
}

test "the two agree in 118 mm of soil" { expect_agreement(draw_case(10_523_909_027_467_421_421)) }
