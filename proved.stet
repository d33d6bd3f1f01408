// What's proved by comparing two assessments of one field, a forecast with an assessment, or
// several storms with one. Each `pub` function is a result, and is followed by what serves it.

part proofs/storms

import ./hailtwin { assess_so_far, forecast }
import ./proofs/rounding { Spared, chart_error, harvest_error }
import ./src/crop { Crop }
import ./src/hail { Chart, Charts, Damage }
import ./src/harvest { Field }
import ./src/outlook { Outlook, max_outlooks }
import ./src/plot { Condition }
import ./src/season {
  Day, DayReport, can_be_right, carried_on, eve_of, grow, is_hail_free, is_never_short,
  sightings_can_be_right, warmth_by,
}
import ./src/soil { Soil }
import ./src/units { Share, portion, whole }
import ./src/weather { Weather }

// The undamaged twins are what a season with the same weather and sightings and no hail would have
// grown, so the hail loss is the gap between the two seasons' harvests.
pub proof fn the_twin_is_a_season_without_hail(field: Field, crop: Crop, days: [Day], calm: [Day]) {
  require is_hail_free(calm) and has_same_weather_and_sightings(days, calm)
  require can_be_right(crop, days) and sightings_can_be_right(crop, calm)

  spec stormy = assess_so_far(field, crop, days)
  spec spared = assess_so_far(field, crop, calm)

  claim every i in 0..days.size {
    stormy.days[i].twins.without_hail == spared.days[i].twins.actual
      and stormy.days[i].twins.without_either == spared.days[i].twins.without_drought
  }

  claim stormy.harvests.without_hail == spared.harvests.actual
  claim stormy.harvests.without_either == spared.harvests.without_drought
  claim stormy.losses.hail == spared.harvests.actual - stormy.harvests.actual

  prove every n in 0..=days.size {
    agree(eve_of(n, stormy.days, stormy.soil), eve_of(n, spared.days, spared.soil))
  } by {
    hail_never_reaches_the_twins(stormy.soil, crop, days, calm, n)
  }
}

spec fn has_same_weather_and_sightings(days: [Day], others: [Day]) -> Bool {
  days.size == others.size and every i, day in days {
    day.weather == others[i].weather and day.seen_stage == others[i].seen_stage
  }
}

spec fn agree(one: DayReport, other: DayReport) -> Bool {
  one.warmth == other.warmth
    and one.twins.without_hail == other.twins.without_hail
    and one.twins.without_either == other.twins.without_either
}

proof fn hail_never_reaches_the_twins(soil: Soil, crop: Crop, days: [Day], others: [Day], n: Size) {
  require has_same_weather_and_sightings(days, others) and n <= days.size
  require sightings_can_be_right(crop, days) and sightings_can_be_right(crop, others)
  claim agree(eve_of(n, grow(soil, crop, days), soil), eve_of(n, grow(soil, crop, others), soil))

  if n > 0 {
    hail_never_reaches_the_twins(soil, crop, days, others, n - 1)
  }
}

// The watered twin gives what the field would have given in any season that had the same
// temperatures, sightings and hail and never left it short, whatever that season's rain,
// evaporation and soil.
pub proof fn the_watered_twin_is_a_season_without_drought(
  field: Field,
  crop: Crop,
  days: [Day],
  wet_soil: Soil,
  wet_days: [Day],
) {
  require has_same_temperatures_sightings_and_hail(days, wet_days)
  require can_be_right(crop, days) and can_be_right(crop, wet_days)

  spec dry = assess_so_far(field, crop, days)
  spec wet = assess_so_far(Field { ..field, soil: wet_soil }, crop, wet_days)

  claim if is_never_short(wet.days) { dry.harvests.without_drought == wet.harvests.actual }

  water_never_reaches_the_watered_twin(dry.soil, wet.soil, crop, days, wet_days, days.size)
}

spec fn has_same_temperatures_sightings_and_hail(days: [Day], others: [Day]) -> Bool {
  days.size == others.size and every i, day in days {
    day.weather.low == others[i].weather.low
      and day.weather.high == others[i].weather.high
      and day.seen_stage == others[i].seen_stage
      and day.hail == others[i].hail
  }
}

spec fn has_same_crop(one: Condition, other: Condition) -> Bool {
  one.leaves == other.leaves
    and one.plants == other.plants
    and one.stand == other.stand
    and one.yield_built == other.yield_built
    and one.yield_kept == other.yield_kept
}

proof fn water_never_reaches_the_watered_twin(
  soil: Soil,
  other_soil: Soil,
  crop: Crop,
  days: [Day],
  others: [Day],
  n: Size,
) {
  require has_same_temperatures_sightings_and_hail(days, others) and n <= days.size
  require sightings_can_be_right(crop, days) and sightings_can_be_right(crop, others)

  spec one = eve_of(n, grow(soil, crop, days), soil)
  spec other = eve_of(n, grow(other_soil, crop, others), other_soil)

  claim one.warmth == other.warmth
    and has_same_crop(one.twins.without_drought, other.twins.without_drought)

  if n > 0 {
    water_never_reaches_the_watered_twin(soil, other_soil, crop, days, others, n - 1)
  }
}

// A season with no sightings is never refused for them. Adding ones that agree with its warmth
// isn't refused either, and changes no answer.
pub proof fn agreeing_sightings_change_nothing(
  field: Field,
  crop: Crop,
  unseen: [Day],
  days: [Day],
) {
  require every day in unseen { day.seen_stage is none }

  claim sightings_can_be_right(crop, unseen)
  claim if can_be_right(crop, unseen)
      and only_adds_agreeing_sightings(days, unseen, assess_so_far(field, crop, unseen).days) {
    can_be_right(crop, days)
      and assess_so_far(field, crop, days) == assess_so_far(field, crop, unseen)
  }

  if not can_be_right(crop, unseen) { return }
  plain = assess_so_far(field, crop, unseen)
  if only_adds_agreeing_sightings(days, unseen, plain.days) {
    prove every n in 0..=days.size { warmth_by(n, crop, days) == warmth_by(n, crop, unseen) } by {
      agreeing_sightings_move_no_warmth(plain.soil, crop, unseen, days, n)
    }

    prove can_be_right(crop, days)
    prove every i in 0..days.size { grow(plain.soil, crop, days)[i] == plain.days[i] } by {
      the_same_warmth_grows_the_same(plain.soil, crop, unseen, days, i + 1)
    }
  }
}

// Says that `days` is the `unseen` ones, some of them with the stage that their report gave.
spec fn only_adds_agreeing_sightings(days: [Day], unseen: [Day], reports: [DayReport]) -> Bool {
  days.size == unseen.size and reports.size == unseen.size and every i, day in days {
    unseen[i] == Day { ..day, seen_stage: none }
      and (day.seen_stage is none or day.seen_stage == reports[i].stage)
  }
}

proof fn agreeing_sightings_move_no_warmth(
  soil: Soil,
  crop: Crop,
  unseen: [Day],
  days: [Day],
  n: Size,
) {
  require sightings_can_be_right(crop, unseen) and n <= days.size
  require only_adds_agreeing_sightings(days, unseen, grow(soil, crop, unseen))
  claim warmth_by(n, crop, days) == warmth_by(n, crop, unseen)

  if n > 0 {
    agreeing_sightings_move_no_warmth(soil, crop, unseen, days, n - 1)
  }
}

proof fn the_same_warmth_grows_the_same(
  soil: Soil,
  crop: Crop,
  unseen: [Day],
  days: [Day],
  n: Size,
) {
  require sightings_can_be_right(crop, unseen) and sightings_can_be_right(crop, days)
  require only_adds_agreeing_sightings(days, unseen, grow(soil, crop, unseen)) and n <= days.size
  claim eve_of(n, grow(soil, crop, days), soil) == eve_of(n, grow(soil, crop, unseen), soil)

  if n > 0 {
    the_same_warmth_grows_the_same(soil, crop, unseen, days, n - 1)
  }
}

// One more day is refused just if the stage seen on it isn't in the table, is earlier than the one
// that was reported for the day before, or begins more than a quarter of the season beyond the
// day's warmth, or if grain is lost at a stage whose chart has none.
pub proof fn only_impossible_days_are_refused(field: Field, crop: Crop, known: [Day], days: [Day]) {
  require can_be_right(crop, known)
  require days.size == known.size + 1 and begins_with(days, known)

  spec so_far = assess_so_far(field, crop, known)
  spec eve = eve_of(known.size, so_far.days, so_far.soil)
  spec day = days[known.size]
  spec by_weather = min(eve.warmth + crop.warmth_of(day.weather), crop.ripe_at())
  spec stage = day.seen_stage else crop.stage_at(by_weather)

  claim sightings_can_be_right(crop, days)
    == if day.seen_stage is some(seen) {
      eve.stage <= seen < crop.stages.size
        and (seen == 0 or 4 * (crop.stages[seen - 1].ends_at - by_weather) <= crop.ripe_at())
    }

  claim if sightings_can_be_right(crop, days) {
    can_be_right(crop, days)
      == (day.hail.grain == 0 or any loss in crop.stages[stage].charts.grain.losses { loss > 0 })
  }

  prove every n in 0..=known.size { warmth_by(n, crop, days) == warmth_by(n, crop, known) }

  // The known days' sightings are still accepted, so only the new day's can be refused.
  prove every i in 0..known.size {
    before = warmth_by(i, crop, days)
    crop.is_in_sequence(before, days[i].seen_stage)
      and crop.is_within_reach(before, days[i].weather, days[i].seen_stage)
  }
}

spec fn begins_with(days: [Day], known: [Day]) -> Bool {
  known.size <= days.size and every i, day in known { days[i] == day }
}

// An outlook ends just as an assessment of the known days followed by its remaining ones does,
// whatever other outlooks are given. If that crop ripens, the forecast doesn't fail.
//
// Unlike its neighbors, this is ordinary code that returns whether the rule held, because
// `forecast` can fail. A `proof fn` can't return from a `catch`, and when one only asks whether the
// call succeeds, the prover can't show that a failure means an unripe crop.
pub fn an_outlook_is_a_whole_season(
  field: Field,
  crop: Crop,
  known: [Day],
  outlooks: [Outlook],
  i: Size,
  days: [Day],
) -> ProofOnly<Bool> {
  proved require i < outlooks.size <= max_outlooks and is_joined(days, known, outlooks[i].weather)
  proved require can_be_right(crop, known)
  claim result

  // The whole season isn't refused either, so there's always an assessment to compare with.
  prove can_be_right(crop, days) by {
    prove every n in 0..=known.size { warmth_by(n, crop, days) == warmth_by(n, crop, known) }
  }

  season = assess_so_far(field, crop, days)
  proof finishing_is_growing(season.soil, crop, known, outlooks[i].weather, days, days.size)
  ahead = forecast(field, crop, known, outlooks) catch _ {
    return proof_only(every report in season.days { report.warmth < crop.ripe_at() })
  }

  outcome = ahead.outcomes[i]
  proof if outcome.ripened_on is some(day) {
    finishing_is_growing(season.soil, crop, known, outlooks[i].weather, days, day - 1)
    finishing_is_growing(season.soil, crop, known, outlooks[i].weather, days, day)
  }

  proof_only(
    outcome.harvests == season.harvests
      and outcome.losses == season.losses
      and outcome.weight == outlooks[i].weight
      and match outcome.ripened_on {
        some(day) => 1 <= day <= days.size
          and eve_of(day - 1, season.days, season.soil).warmth < crop.ripe_at()
          and season.days[day - 1].warmth == crop.ripe_at()
        none => every report in season.days { report.warmth < crop.ripe_at() }
      }
  )
}

// Says that `days` is the known days, and then the rest of the year's weather with no hail and no
// sightings.
spec fn is_joined(days: [Day], known: [Day], year: [Weather]) -> Bool {
  days.size == max(known.size, year.size) and every i, day in days {
    if i < known.size { day == known[i] } else { day == Day { weather: year[i] } }
  }
}

proof fn finishing_is_growing(
  soil: Soil,
  crop: Crop,
  known: [Day],
  year: [Weather],
  days: [Day],
  n: Size,
) {
  require is_joined(days, known, year) and n <= days.size
  require sightings_can_be_right(crop, known) and sightings_can_be_right(crop, days)
  claim carried_on(n, soil, crop, grow(soil, crop, known), year)
    == eve_of(n, grow(soil, crop, days), soil)

  if n > 0 { finishing_is_growing(soil, crop, known, year, days, n - 1) }
}

// Within one stage, with no regrowth between them, the storms from day `first` to day `last` do the
// same lasting harm to leaves and plants as `one` storm that leaves as much standing, to within 8
// billionths for each day after the first. It's measured in the watered twin, where nothing else
// does lasting harm.
pub proof fn several_storms_do_the_harm_of_one(
  field: Field,
  crop: Crop,
  days: [Day],
  first: Size,
  last: Size,
  one: Damage,
) {
  require first <= last < days.size and one.grain == 0 and can_be_right(crop, days)

  spec assessment = assess_so_far(field, crop, days)
  spec before = before_hail(first, assessment.days, assessment.soil, crop, days)
  spec charts = crop.stages[assessment.days[first].stage].charts
  spec once = before.struck(one, charts.harm(one, before.leaves, before.plants))
  spec several = assessment.days[last].twins.without_drought

  claim if is_one_spell(first, last, assessment.days, assessment.soil, crop, days)
      and once.leaves == several.leaves
      and once.plants == several.plants {
    (several.yield_kept - once.yield_kept).abs() <= 8 * (last - first)
  }

  if is_one_spell(first, last, assessment.days, assessment.soil, crop, days) {
    a_spell_is_charged_from_end_to_end(assessment.soil, crop, days, first, last)
    a_storm_is_charged_from_end_to_end(charts, before, one)
  }
}

// Returns the watered twin after day `i`'s growth, as that day's storm finds it.
spec fn before_hail(
  i: Size,
  reports: [DayReport],
  soil: Soil,
  crop: Crop,
  days: [Day],
) -> Condition {
  require i < days.size
    and reports.size == days.size
    and eve_of(i, reports, soil).is_sound(soil, crop)
    and crop.is_in_sequence(eve_of(i, reports, soil).warmth, days[i].seen_stage)

  eve = eve_of(i, reports, soil)
  growth = crop.growth(eve.warmth, days[i].weather, days[i].seen_stage)
  eve.twins.without_drought.grown(soil, crop, days[i].weather, growth, :watered)
}

// Says that these days are in one stage and lose no grain, and that no leaves grow back between
// them.
spec fn is_one_spell(
  first: Size,
  last: Size,
  reports: [DayReport],
  soil: Soil,
  crop: Crop,
  days: [Day],
) -> Bool {
  require first <= last < days.size and sightings_can_be_right(crop, days)
  require reports == grow(soil, crop, days)

  (every i in first..=last {
    reports[i].stage == reports[first].stage and days[i].hail.grain == 0
  })
    and every i in first..last {
      before_hail(i + 1, reports, soil, crop, days).leaves
        == reports[i].twins.without_drought.leaves
    }
}
