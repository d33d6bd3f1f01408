import ./samples { mild_day, sample_crop }
import ./units { millimeter }

fn degree_days(low: Int, high: Int) -> Int {
  sample_crop().warmth_of(Weather { ..mild_day(0), low: low * degree, high: high * degree })
    / degree
}

test degree_days {
  15, 25  => 10
  -20, 10 => 0
  0, 20   => 5
  20, 45  => 15
  35, 45  => 20
}

// The same, in hundredths.
fn hundredths(low: Temperature, high: Temperature) -> Warmth {
  sample_crop().warmth_of(Weather { ..mild_day(0), low, high })
}

test hundredths {
  1000, 1001 => 0
  1000, 1002 => 1
  1499, 2500 => 999
  -501, 1003 => 1
  2999, 3001 => 1999
}

test "a stage begins exactly where the one before it ends, and the last never ends" {
  stages = [0, 9999, 10_000, 19_999, 20_000, 30_000].map(warmth => sample_crop().stage_at(warmth))
  expect stages == [0, 0, 1, 1, 2, 2]
}

test "cover, roots and yield grow steadily through a stage" {
  expect sample_crop().growth(40 * degree, mild_day(0)) == Growth {
    warmth: 50 * degree,
    stage: 0,
    yield_gain: 2 * percent,
    cover: 50 * percent,
    root_depth: 200 * millimeter,
    thirst: whole,
    regrowth: 10 * percent,
    drought_harm: 0,
  }
}

test "a day that crosses into a stage earns yield from both, and has the new one's rates" {
  growth = sample_crop().growth(95 * degree, mild_day(0))
  expect growth.stage == 1 and growth.yield_gain == 25 * percent / 10
  expect growth.regrowth == 0 and growth.drought_harm == 5 * percent
}

test "one day can pass several short stages" {
  var stages = sample_crop().stages
  stages[0].ends_at = 1
  stages[1].ends_at = 2
  expect Crop { ..sample_crop(), stages }.growth(0, mild_day(0)).stage == 2
}

test "a ripe crop stops growing and drinking" {
  crop = sample_crop()
  last_day = crop.growth(295 * degree, mild_day(0))
  expect last_day.warmth == crop.ripe_at() and last_day.thirst == whole

  later = crop.growth(crop.ripe_at(), mild_day(0))
  expect later.warmth == crop.ripe_at() and later.yield_gain == 0 and later.thirst == 0
}

// Returns the warmth after a day that gives 1000 hundredths. The stages end every 10,000.
fn warmth_when_seen(before: Warmth, seen: Size) -> Warmth {
  sample_crop().warmth_after(before, mild_day(0), seen)
}

test warmth_when_seen {
  0, 0      => 1000
  0, 1      => 10_000
  0, 2      => 20_000
  8999, 0   => 9999
  8999, 1   => 10_000
  9000, 0   => 9999
  9000, 1   => 10_000
  9999, 0   => 9999
  9999, 1   => 10_999
  29_500, 2 => 30_000
  30_000, 2 => 30_000
}

fn is_in_sequence(before: Warmth, seen: Size) -> Bool { sample_crop().is_in_sequence(before, seen) }

test is_in_sequence {
  0, 2      => true
  0, 3      => false
  9999, 0   => true
  10_000, 0 => false
  10_000, 1 => true
  30_000, 1 => false
  30_000, 2 => true
  30_000, 3 => false
}

// The day gives 1000 hundredths, and flowering begins at 10,000.
fn reaches_flowering(before: Warmth, ripe_at: Warmth) -> Bool {
  var crop = sample_crop()
  crop.stages[2].ends_at = ripe_at
  crop.is_within_reach(before, mild_day(0), 1)
}

test reaches_flowering {
  1499, 30_000   => false
  1500, 30_000   => true
  1500, 29_999   => false
  1499, 30_003   => false
  1499, 30_004   => true
  19_999, 30_000 => true
}

test "a crop that's seen ahead earns what it skipped, and has the rates for the weather alone" {
  expect sample_crop().growth(40 * degree, mild_day(0), seen: 1) == Growth {
    warmth: 100 * degree,
    stage: 1,
    yield_gain: 12 * percent,
    cover: whole,
    root_depth: 400 * millimeter,
    thirst: whole,
    regrowth: 0,
    drought_harm: 5 * percent,
  }
}

test "a crop that's held back earns nothing, and has the rates for all of the day's weather" {
  leafing = sample_crop().growth(100 * degree - 1, mild_day(0), seen: 0)
  expect leafing.yield_gain == 0 and leafing.regrowth == 10 * percent and leafing.drought_harm == 0

  // The weather alone would have ripened this one, with degree-days to spare.
  var crop = sample_crop()
  crop.stages[2].ends_at = 201 * degree
  flowering = crop.growth(200 * degree - 1, mild_day(0), seen: 1)
  expect flowering.yield_gain == 0 and flowering.drought_harm == 5 * percent
}

test "the rates stop at ripeness, whether or not the last stage is seen" {
  var crop = sample_crop()
  crop.stages[2].drought_harm = percent
  expect crop.growth(296 * degree, mild_day(0)).drought_harm == 4 * percent
  expect crop.growth(296 * degree, mild_day(0), seen: 2).drought_harm == 4 * percent
  expect crop.growth(300 * degree, mild_day(0), seen: 2).drought_harm == 0
}

test "a rate comes to no more than everything" {
  expect accumulated(percent, 250) == 25 * percent / 10
  expect accumulated(whole, 20 * degree) == whole
}
