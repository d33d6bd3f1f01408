import ./samples { mild_season, sample_crop, sample_soil, straight_chart }
import ./units { degree, percent }

const half_stripped = Damage { leaves: 50 * percent }

fn struck_on(storm_day: Size, rain_mm: Int) -> List<DayReport> {
  var days = mild_season(rain_mm)
  days[storm_day].hail = half_stripped
  grow(sample_soil(), sample_crop(), days)
}

test "the twins part on the day of the storm, and no sooner" {
  storm_day = each(0, 14, 29)
  for day, report in struck_on(storm_day, rain_mm: 0) {
    twins = report.twins
    expect (twins.actual == twins.without_hail) == (day < storm_day)
    expect (twins.without_drought == twins.without_either) == (day < storm_day)
  }
}

// Returns the lasting harm, in percent. The crop begins to flower at the end of day 9, and to fill
// at the end of day 19.
fn harm_on(storm_day: Size) -> Int {
  struck_on(storm_day, rain_mm: 5)[storm_day].hail_harm / percent
}

test harm_on {
  8  => 0
  9  => 40
  18 => 40
  19 => 5
  29 => 5
}

test "a storm that comes half a hundredth of a degree-day before flowering isn't judged at it" {
  var days = mild_season(5)
  days[9] = Day {
    weather: Weather { ..days[9].weather, low: 15 * degree - 1 },
    hail: half_stripped,
  }

  report = grow(sample_soil(), sample_crop(), days)[9]
  expect report.warmth == 100 * degree - 1 and report.stage == 0 and report.hail_harm == 0
}

test "leaves that are stripped early grow back, and those stripped late don't" {
  leaves = struck_on(2, rain_mm: 5).map(report => report.twins.actual.leaves / percent)
  expect leaves[..9] == [100, 100, 50, 60, 70, 80, 90, 100, 100]
  expect struck_on(12, rain_mm: 5)[29].twins.actual.leaves == 50 * percent
}

test "a second storm is judged by the leaves that enough water had regrown, that day's included" {
  var crop = sample_crop(), days = mild_season(0), soil = sample_soil()
  crop.stages[0].charts.leaves = straight_chart(100)
  crop.stages[0].charts.leaves.losses[0] = 0
  for edit layer in soil.layers { layer.moisture = layer.wilting_point }
  days[2].hail = Damage { leaves: 30 * percent }
  days[4].hail = half_stripped

  // The chart goes from nothing, at 10 percent missing, to 55. The field itself regrew no leaves.
  report = grow(soil, crop, days)[4]
  expect report.hail_harm == 55 * percent and report.twins.actual.leaves == 35 * percent
}

test "regrowth stops short when the stage that allows it ends" {
  expect struck_on(6, rain_mm: 5)[29].twins.actual.leaves == 70 * percent
}

test "a field with no plants left grows no leaves, and earns nothing more" {
  var days = mild_season(5)
  days[2].hail = Damage { leaves: whole, plants: whole }
  twins = grow(sample_soil(), sample_crop(), days)[29].twins
  for dead in [twins.actual, twins.without_drought] {
    expect dead.leaves == 0 and dead.yield_built == 6 * percent
  }
}

test "a frost holds the crop at its stage" {
  var days = mild_season(5)
  for edit day in days[10..] {
    day.weather = Weather { ..day.weather, low: -9 * degree, high: 0 }
  }

  last = grow(sample_soil(), sample_crop(), days)[29]
  expect last.stage == 1 and last.warmth == 100 * degree
}

test "hail on a ripe crop is judged at the last stage" {
  days = mild_season(5) + mild_season(5) + [Day { ..mild_season(5)[0], hail: half_stripped }]
  last = grow(sample_soil(), sample_crop(), days)[60]
  expect last.stage == 2 and last.hail_harm == 5 * percent
}

test "a storm is judged at the stage that was seen, and later days go on from there" {
  var early = mild_season(5), late = mild_season(5)
  early[4] = Day { ..early[4], hail: half_stripped, seen_stage: 1 }
  ahead = grow(sample_soil(), sample_crop(), early)
  expect ahead[4].hail_harm == 40 * percent and ahead[5].warmth == 110 * degree

  late[9] = Day { ..late[9], hail: half_stripped, seen_stage: 0 }
  behind = grow(sample_soil(), sample_crop(), late)
  expect behind[9].hail_harm == 0 and behind[10].warmth == 110 * degree - 1
}

// Each pair is a day and the stage that was seen on it. Left alone, the crop flowers on day 9, and
// fills on day 19. A quarter of its season is seven and a half days.
fn can_have_sightings(sightings: [(Int, Int)]) -> Bool {
  var days = mild_season(5)
  for (day, stage) in sightings { days[day].seen_stage = stage }
  sightings_can_be_right(sample_crop(), days)
}

test can_have_sightings {
  [(0, 2)]          => false
  [(1, 1)]          => false
  [(2, 1)]          => true
  [(11, 2)]         => false
  [(12, 2)]         => true
  [(2, 1), (4, 2)]  => false
  [(2, 1), (5, 2)]  => true
  [(0, 3)]          => false
  [(29, 3)]         => false
  [(9, 0)]          => true
  [(10, 0)]         => false
  [(9, 0), (10, 0)] => true
  [(9, 0), (11, 0)] => false
  [(2, 1), (3, 0)]  => false
  [(2, 1), (12, 1)] => true
  [(2, 1), (13, 1)] => false
}

// The crop has no grain until it flowers, which it does on day 9 if it's left alone.
fn can_lose_grain(day: Size, seen: Size?) -> Bool {
  var days = mild_season(5)
  days[day] = Day { ..days[day], hail: Damage { grain: 1 }, seen_stage: seen }
  lost_grain_can_be_right(sample_crop(), days)
}

test can_lose_grain {
  0, none  => false
  8, none  => false
  8, 1     => true
  9, none  => true
  9, 0     => false
  29, none => true
}

test "a grain chart counts if any of it is above 0, at whichever stage" {
  var crop = sample_crop(), days = mild_season(5)
  days[29].hail.grain = percent
  crop.stages[2].charts.grain = straight_chart(0)
  expect not lost_grain_can_be_right(crop, days)

  crop.stages[2].charts.grain.losses[9] = 1
  expect lost_grain_can_be_right(crop, days)
}

test "no days give no reports" { expect grow(sample_soil(), sample_crop(), []).is_empty() }
