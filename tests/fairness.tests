// What a farmer or an insurer would object to, tried by assessing one field in two ways.

import /hailtwin { Assessment }
import /src/hail { Damage }
import /src/harvest { Field }
import /src/samples { straight_chart }
import /src/season { Day }
import /src/soil { Layer, Soil }
import /src/units { Depth, Share, whole }
import ./cases { Case, draw_case, with_sightings }

fn assessed(case: Case, days: [Day]) -> Assessment {
  hailtwin.assess_so_far(case.field, case.crop, days)
}

test "the undamaged twin is the field that a season without hail would have grown" (seed: u64) {
  case = draw_case(seed)
  stormy = assessed(case, case.days)
  calm = assessed(case, case.days.map(day => Day { weather: day.weather }))

  expect stormy.harvests.without_hail == calm.harvests.actual
  expect stormy.days.map(day => day.twins.without_hail) == calm.days.map(day => day.twins.actual)
}

test "later weather and storms never change what an earlier day reported" (seed: u64, cut: u8) {
  case = draw_case(seed)
  known = Int(cut) % case.days.size
  expect assessed(case, case.days[..known]).days == assessed(case, case.days).days[..known]
}

test "sightings that agree with the warmth change nothing" (seed: u64, spacing: u8) {
  case = draw_case(seed)
  unseen = assessed(case, case.days)
  var days = copy case.days
  for i, report in unseen.days {
    if i % (Int(spacing) % 5 + 1) == 0 { days[i].seen_stage = report.stage }
  }

  expect assessed(case, days) == unseen
}

test "a later sighting never changes what an earlier day reported" (seed: u64, cut: u8) {
  case = with_sightings(draw_case(seed), seed)
  known = Int(cut) % case.days.size
  expect assessed(case, case.days[..known]).days == assessed(case, case.days).days[..known]
}

// A storm can spare the crop a later one's charge for the same leaves or plants. See NOTES.md.
test "with enough water, one more storm never raises the harvest, if none later does the same" (
  seed: u64,
  at: u8,
  hail: Damage,
) {
  case = draw_case(seed)
  storm_day = Int(at) % case.days.size
  var days = copy case.days
  days[storm_day].hail = Damage {}
  for edit later in days[storm_day..] {
    if hail.leaves > 0 { later.hail.leaves = 0 }
    if hail.plants > 0 { later.hail.plants = 0 }
  }

  before = assessed(case, days).harvests.without_drought

  days[storm_day].hail = hail
  expect assessed(case, days).harvests.without_drought <= before
}

// Returns the damage that takes what's standing from `before` to `after`.
fn damage_between(before: Share, after: Share) -> Share {
  if before == 0 { 0 } else { whole - (after * whole + before / 2) / before }
}

// The storms come on top of whatever the season had already done, at any stage.
test "storms in one stage with no regrowth do the harm of one that leaves as much" (
  seed: u64,
  at: u8,
  storms: List<Damage>,
) {
  var case = draw_case(seed)
  stages = assessed(case, case.days).days.map(day => day.stage)
  first = Int(at) % stages.size
  count = min(storms.size, stages[first..].count(stage => stage == stages[first]))
  case.crop.stages[stages[first]].regrowth = 0

  var days = copy case.days[..first + max(count, 1)]
  for edit day in days[first..] { day.hail = Damage {} }
  last = days.size - 1
  before = assessed(case, days).days[last].twins.without_drought

  var stormy = copy days
  for i in 0..count { stormy[first + i].hail = Damage { ..storms[i], grain: 0 } }
  several = assessed(case, stormy).days[last].twins.without_drought

  days[first].hail = Damage {
    leaves: damage_between(before.leaves, several.leaves),
    plants: damage_between(before.plants, several.plants),
  }

  one = assessed(case, days).days[last].twins.without_drought
  expect one.leaves == several.leaves and one.plants == several.plants

  // Each storm, and the one that stands for them, is rounded by up to three billionths.
  expect (several.yield_kept - one.yield_kept).abs() <= 3 * (count + 1)
}

// On a chart that's one for one, no neighbor fills a gap, so the share that's charged is the share
// of the ground that's bared.
test "killed plants save only as much water as the chart charged for them" (
  seed: u64,
  at: u8,
  hail: Damage,
) {
  case = draw_case(seed)
  storm_day = Int(at) % case.days.size
  var days = copy case.days
  for edit day in days { day.hail.plants = 0 }
  days[storm_day].hail = hail
  thinned = assessed(case, days)

  var unfilled = copy case
  edit charts = unfilled.crop.stages[thinned.days[storm_day].stage].charts
  days[storm_day].hail.plants = charts.plants.loss_at(hail.plants)
  charts.plants = straight_chart(100)
  bared = assessed(unfilled, days)

  expect thinned.harvests == bared.harvests

  // If the chart took everything, the plants that live still need their trace of water.
  if days[storm_day].hail.plants < whole or hail.plants == whole {
    expect thinned.days.map(day => day.twins.actual.flows)
      == bared.days.map(day => day.twins.actual.flows)
  }
}

test "dead plants give nothing, and hail is charged with all that the twin gave" (
  seed: u64,
  at: u8,
) {
  case = draw_case(seed)
  var days = copy case.days
  days[Int(at) % days.size].hail.plants = whole

  assessment = assessed(case, days)
  expect assessment.harvests.actual == 0
  expect assessment.losses.hail == assessment.harvests.without_hail
}

// Returns the same case with nothing but rock below `depth`.
fn on_bedrock(case: Case, depth: Depth) -> Case {
  var layers = List<Layer>()
  for layer in case.field.soil.layers {
    layers.push(Layer { ..layer, bottom: min(layer.bottom, depth) })
    if layer.bottom >= depth { break }
  }

  Case { ..case, field: Field { ..case.field, soil: Soil { ..case.field.soil, layers } } }
}

test "the soil below the deepest roots changes no harvest" (seed: u64) {
  case = draw_case(seed)
  deepest = case.crop.stages.map(stage => stage.root_depth).max() else panic("a crop has stages")
  shallow = on_bedrock(case, deepest)
  for days in [case.days, with_sightings(case, seed).days] {
    expect assessed(case, days).harvests == assessed(shallow, days).harvests
  }
}

// These days aren't believable: they reach the ends of every range.
test "drought never earns a gain, in any weather" (seed: u64, days: List<Day>) {
  case = draw_case(seed)
  unseen = days.map(day => Day { ..day, seen_stage: none })
  expect assessed(case, unseen).losses.drought >= 0
  expect assessed(case, with_sightings(Case { ..case, days }, seed).days).losses.drought >= 0
}
