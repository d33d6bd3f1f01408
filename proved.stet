// What's proved by comparing two assessments of one field.

import ./hailtwin { Field, assess_so_far }
import ./src/crop { Crop }
import ./src/season { Day, DayReport, eve_of, grow, is_hail_free }
import ./src/soil { Soil }

// The undamaged twins are what a season with the same weather and no hail would have grown, so the
// hail loss is the gap between the two seasons' harvests.
pub proof fn the_twin_is_a_season_without_hail(field: Field, crop: Crop, days: [Day], calm: [Day]) {
  require is_hail_free(calm) and has_same_weather(days, calm)

  spec stormy = assess_so_far(field, crop, days)
  spec spared = assess_so_far(field, crop, calm)

  claim every i in 0..days.size {
    stormy.days[i].twins.without_hail == spared.days[i].twins.actual
      and stormy.days[i].twins.without_either == spared.days[i].twins.without_drought
  }

  claim stormy.harvests.without_hail == spared.harvests.actual
  claim stormy.harvests.without_either == spared.harvests.without_drought
  claim stormy.losses.hail == spared.harvests.actual - stormy.harvests.actual

  prove every n in 0..=days.size {
    agree(eve_of(n, stormy.days, field.soil), eve_of(n, spared.days, field.soil))
  } by {
    hail_never_reaches_the_twins(field.soil, crop, days, calm, n)
  }
}

spec fn has_same_weather(days: [Day], others: [Day]) -> Bool {
  days.size == others.size and every i in 0..days.size { days[i].weather == others[i].weather }
}

spec fn agree(one: DayReport, other: DayReport) -> Bool {
  one.warmth == other.warmth
    and one.twins.without_hail == other.twins.without_hail
    and one.twins.without_either == other.twins.without_either
}

proof fn hail_never_reaches_the_twins(soil: Soil, crop: Crop, days: [Day], others: [Day], n: Size) {
  require has_same_weather(days, others) and n <= days.size
  claim agree(eve_of(n, grow(soil, crop, days), soil), eve_of(n, grow(soil, crop, others), soil))

  if n > 0 {
    hail_never_reaches_the_twins(soil, crop, days, others, n - 1)
  }
}
