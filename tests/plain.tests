// Compares the library with a plain version in floating point, which grows one twin at a time and
// calls none of the library's code.

import /hailtwin
import /src/crop { Crop }
import /src/hail { Chart }
import /src/plot { Condition }
import /src/soil { Soil }
import ./cases { Case, draw_case, draw_uneven_case }

// Shares are fractions here, water is in millimeters and warmth is in degree-days.
data Plain {
  warmth: F64 = 0.0,
  stage: Int = 0,
  leaves: F64 = 1.0,
  plants: F64 = 1.0,
  built: F64 = 0.0,
  kept: F64 = 1.0,
  water: List<F64>,
}

data Bucket { top: F64, thickness: F64, dry: F64, full: F64, at_sowing: F64 }

fn fraction(share: Int) -> F64 { F64(share) / 1e9 }
fn mm(depth: Int) -> F64 { F64(depth) / 1000.0 }
fn degrees(hundredths: Int) -> F64 { F64(hundredths) / 100.0 }

fn buckets_of(soil: Soil) -> List<Bucket> {
  var buckets = List<Bucket>(), top = 0.0
  for layer in soil.layers {
    thickness = mm(layer.bottom) - top
    buckets.push(Bucket {
      top,
      thickness,
      dry: thickness * fraction(layer.wilting_point),
      full: thickness * fraction(layer.field_capacity),
      at_sowing: thickness * fraction(layer.moisture),
    })

    top += thickness
  }

  buckets
}

// Reads the line that runs from the origin through the points.
fn read_line(points: [(F64, F64)], x: F64) -> F64 {
  var left = 0.0, low = 0.0
  for (right, high) in points {
    if x <= right { return low + (high - low) * (x - left) / (right - left) }
    (left, low) = (right, high)
  }

  panic("the line ends too soon")
}

fn spared(chart: Chart, damage: Int) -> F64 {
  points = List.filled_by(10, i => (F64(i + 1) / 10.0, fraction(chart.losses[i])))
  1.0 - read_line(points, fraction(damage))
}

fn plain_season(case: Case, has_hail: Bool, has_drought: Bool) -> List<Plain> {
  crop = case.crop
  buckets = buckets_of(case.field.soil)
  yields = crop.stages.map(stage => (degrees(stage.ends_at), fraction(stage.yield_built)))
  covers = crop.stages.map(stage => (degrees(stage.ends_at), fraction(stage.cover)))
  depths = crop.stages.map(stage => (degrees(stage.ends_at), mm(stage.root_depth)))
  ripe = yields[yields.size - 1].0

  var now = Plain { water: buckets.map(bucket => bucket.at_sowing) }, history = List<Plain>()
  for day in case.days {
    before = now.warmth
    var mean = 0.0
    for temperature in [day.weather.low, day.weather.high] {
      above = min(temperature, crop.top_temperature) - crop.base_temperature
      if above > 0 { mean += F64(above) / 2.0 }
    }

    // Only whole hundredths count.
    now.warmth = min(((before * 100.0).round() + mean.floor()) / 100.0, ripe)
    while now.stage + 1 < yields.size and now.warmth >= yields[now.stage].0 { now.stage += 1 }
    stage = crop.stages[now.stage]

    cover = read_line(covers, now.warmth) * now.leaves * now.plants
    sun = mm(day.weather.evaporation)
    full_need = if before < ripe {
      sun * read_line(covers, now.warmth) * fraction(crop.thirst)
    } else {
      0.0
    }

    need = if full_need * now.plants > 0.0 {
      max(full_need * now.leaves * now.plants, mm(1))
    } else {
      0.0
    }

    rain = mm(min(day.weather.rain, case.field.soil.intake))
    wet_and_dry(edit now.water, buckets, rain, sun * (1.0 - cover))
    met = drink(edit now.water, buckets, crop, read_line(depths, now.warmth), need)
    supply = if has_drought { met } else { 1.0 }

    gained = now.warmth - before
    now.built += (read_line(yields, now.warmth) - read_line(yields, before)) * now.leaves * supply
    now.kept *= 1.0 - fraction(stage.drought_harm) * gained * (1.0 - supply)
    now.leaves = min(now.leaves + fraction(stage.regrowth) * gained * supply, 1.0)
    if has_hail {
      now.leaves *= 1.0 - fraction(day.hail.leaves)
      now.plants *= 1.0 - fraction(day.hail.plants)
      now.kept *= spared(stage.charts.leaves, day.hail.leaves)
      now.kept *= spared(stage.charts.plants, day.hail.plants)
      now.kept *= spared(stage.charts.grain, day.hail.grain)
    }

    history.push(now)
  }

  history
}

fn wet_and_dry(edit water: List<F64>, buckets: [Bucket], rain: F64, sun: F64) {
  water[0] += rain
  for i, bucket in buckets {
    spill = max(water[i] - bucket.full, 0.0)
    water[i] -= spill
    if i + 1 < water.size { water[i + 1] += spill }
  }

  spare = max(water[0] - buckets[0].dry, 0.0)
  water[0] -= min(sun * spare / (buckets[0].full - buckets[0].dry), spare)
}

// Returns how much of the need was met.
fn drink(edit water: List<F64>, buckets: [Bucket], crop: Crop, roots: F64, need: F64) -> F64 {
  if need == 0.0 { return 1.0 }

  var reach = List<F64>(), capacity = 0.0
  for i, bucket in buckets {
    rooted = ((roots - bucket.top) / bucket.thickness).clamp(0.0, 1.0)
    reach.push(max(water[i] - bucket.dry, 0.0) * rooted)
    capacity += (bucket.full - bucket.dry) * rooted
  }

  total = reach.sum()
  var met = 1.0
  for wanted in [capacity * (1.0 - fraction(crop.easy_water)), need] {
    if total < wanted { met = min(met, total / wanted) }
  }

  for i, here in reach {
    if here > 0.0 { water[i] -= need * met * here / total }
  }

  met
}

// The library rounds water to a micrometer at each step, which adds up over a season.
const share_tolerance = 0.001
const water_tolerance = 0.2

// In very shallow soil a micrometer shows in the water supply, and fast regrowth multiplies it.
const leaf_tolerance = 0.005

fn expect_close(condition: Condition, plain: Plain) {
  expect (fraction(condition.leaves) - plain.leaves).abs() < leaf_tolerance
  expect (fraction(condition.plants) - plain.plants).abs() < share_tolerance
  expect (fraction(condition.yield_built) - plain.built).abs() < share_tolerance
  expect (fraction(condition.yield_kept) - plain.kept).abs() < share_tolerance
  for i, water in condition.water { expect (mm(water) - plain.water[i]).abs() < water_tolerance }
}

// Compares every twin, each day and at harvest.
fn expect_agreement(case: Case) {
  assessment = hailtwin.assess_so_far(case.field, case.crop, case.days)
  expected = F64(case.field.area) / 10_000.0 * F64(case.field.expected_yield)

  for (has_hail, has_drought, harvest) in [
    (true, true, assessment.harvests.actual),
    (false, true, assessment.harvests.without_hail),
    (true, false, assessment.harvests.without_drought),
    (false, false, assessment.harvests.without_either),
  ] {
    history = plain_season(case, has_hail, has_drought)
    for i, report in assessment.days {
      expect degrees(report.warmth) == history[i].warmth and report.stage == history[i].stage
      condition = match (has_hail, has_drought) {
        (true, true) => report.twins.actual
        (false, true) => report.twins.without_hail
        (true, false) => report.twins.without_drought
        (false, false) => report.twins.without_either
      }

      expect_close(condition, history[i])
    }

    last = history[history.size - 1]
    error = F64(harvest) - expected * last.built * last.kept
    expect error.abs() < 1.0 + expected * share_tolerance
  }
}

test "the library agrees with the plain version" (seed: u64) {
  expect_agreement(draw_case(seed))
  expect_agreement(draw_uneven_case(seed))
}

// This season regrows its leaves in a long drought, and drifted when water was rounded down.
test "rounding doesn't drift over a dry season" {
  case = draw_case(9_999_999_999_999)
  plain = plain_season(case, has_hail: true, has_drought: true)
  for i, report in hailtwin.assess_so_far(case.field, case.crop, case.days).days {
    expect (fraction(report.twins.actual.leaves) - plain[i].leaves).abs() < share_tolerance
  }
}

test "the two agree in 118 mm of soil" { expect_agreement(draw_case(10_523_909_027_467_421_421)) }
