// What's proved by comparing two assessments of one field.

import ./hailtwin { Field, assess_so_far }
import ./src/crop { Crop }
import ./src/plot { Condition }
import ./src/season { Day, DayReport, eve_of, grow, is_hail_free, is_never_short }
import ./src/soil { Soil }

// The undamaged twins are what a season with the same weather and no hail would have grown, so the
// hail loss is the gap between the two seasons' harvests.
pub proof fn the_twin_is_a_season_without_hail(field: Field, crop: Crop, days: [Day], calm: [Day]) {
  require is_hail_free(calm) and has_same_weather(days, calm)

  spec stormy = assess_so_far(field, crop, days)
  spec spared = assess_so_far(field, crop, calm)

  claim every i in 0..days.size {
    stormy.days[i].twins.without_hail == spared.days[i].twins.actual
      and stormy.days[i].twins.without_either == spared.days[i].twins.without_drought
  }

  claim stormy.harvests.without_hail == spared.harvests.actual
  claim stormy.harvests.without_either == spared.harvests.without_drought
  claim stormy.losses.hail == spared.harvests.actual - stormy.harvests.actual

  prove every n in 0..=days.size {
    agree(eve_of(n, stormy.days, stormy.soil), eve_of(n, spared.days, spared.soil))
  } by {
    hail_never_reaches_the_twins(stormy.soil, crop, days, calm, n)
  }
}

spec fn has_same_weather(days: [Day], others: [Day]) -> Bool {
  days.size == others.size and every i in 0..days.size { days[i].weather == others[i].weather }
}

spec fn agree(one: DayReport, other: DayReport) -> Bool {
  one.warmth == other.warmth
    and one.twins.without_hail == other.twins.without_hail
    and one.twins.without_either == other.twins.without_either
}

proof fn hail_never_reaches_the_twins(soil: Soil, crop: Crop, days: [Day], others: [Day], n: Size) {
  require has_same_weather(days, others) and n <= days.size
  claim agree(eve_of(n, grow(soil, crop, days), soil), eve_of(n, grow(soil, crop, others), soil))

  if n > 0 {
    hail_never_reaches_the_twins(soil, crop, days, others, n - 1)
  }
}

// The watered twin gives what the field would have given in any season that had the same warmth and
// hail and never left it short, whatever that season's rain, evaporation and soil.
pub proof fn the_watered_twin_is_a_season_without_drought(
  field: Field,
  crop: Crop,
  days: [Day],
  wet_soil: Soil,
  wet_days: [Day],
) {
  require has_same_warmth_and_hail(days, wet_days)

  spec dry = assess_so_far(field, crop, days)
  spec wet = assess_so_far(Field { ..field, soil: wet_soil }, crop, wet_days)

  claim if is_never_short(wet.days) { dry.harvests.without_drought == wet.harvests.actual }

  water_never_reaches_the_watered_twin(dry.soil, wet.soil, crop, days, wet_days, days.size)
}

spec fn has_same_warmth_and_hail(days: [Day], others: [Day]) -> Bool {
  days.size == others.size and every i, day in days {
    day.weather.low == others[i].weather.low
      and day.weather.high == others[i].weather.high
      and day.hail == others[i].hail
  }
}

spec fn has_same_crop(one: Condition, other: Condition) -> Bool {
  one.leaves == other.leaves
    and one.plants == other.plants
    and one.stand == other.stand
    and one.yield_built == other.yield_built
    and one.yield_kept == other.yield_kept
}

proof fn water_never_reaches_the_watered_twin(
  soil: Soil,
  other_soil: Soil,
  crop: Crop,
  days: [Day],
  others: [Day],
  n: Size,
) {
  require has_same_warmth_and_hail(days, others) and n <= days.size

  spec one = eve_of(n, grow(soil, crop, days), soil)
  spec other = eve_of(n, grow(other_soil, crop, others), other_soil)

  claim one.warmth == other.warmth
    and has_same_crop(one.twins.without_drought, other.twins.without_drought)

  if n > 0 {
    water_never_reaches_the_watered_twin(soil, other_soil, crop, days, others, n - 1)
  }
}
