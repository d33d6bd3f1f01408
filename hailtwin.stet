// Separates the yield that a field lost to hail from the yield that it lost to dry weather.

must not panic

import ./src/crop { Crop }
import ./src/harvest { Field }
import ./src/loss { Kilograms, Losses }
import ./src/outlook { Outcome, Outlook, Weight, max_outlooks }
import ./src/season { Day, DayReport, Ending, Twins }
import ./src/soil { Soil }
import ./src/units { Warmth }

pub data Assessment {
  // The layers that each day's `water` is in. They're the field's, except that one which goes on
  // below the crop's deepest roots is cut in two there.
  soil: Soil,
  // One report for each day that was given.
  days: List<DayReport>,
  harvests: Twins<Kilograms>,
  losses: Losses,
}

pub data Forecast {
  // The layers that each day's `water` is in, as in an Assessment.
  soil: Soil,
  // One report for each known day.
  days: List<DayReport>,
  // One for each outlook, in the order given.
  outcomes: List<Outcome>,
  // The total weight of the outlooks in which the crop didn't ripen.
  unripe_weight: Int,
  // The expected settlement. Each harvest is the weighted mean of the outlooks', rounded down, and
  // the losses are worked out from those four.
  harvests: Twins<Kilograms>,
  losses: Losses,
  // Indexes into `outcomes`, from 0. Going up by hail loss, with ties in the order given, these are
  // the first at which the weights so far reach 10, 50 and 90 percent of the total.
  low: Size,
  middle: Size,
  high: Size,
}

// The days ran out when the crop had had `warmth`, and it needs `needed` to ripen.
pub data NotRipe { warmth: Warmth, needed: Warmth }

// Assesses a finished season. `days` runs from sowing to harvest, with none left out.
export fn assess(field: Field, crop: Crop, days: [Day]) -> Assessment fails NotRipe {
  require season.sightings_can_be_right(crop, days)
  require season.lost_grain_can_be_right(crop, days)

  spec so_far = assess_so_far(field, crop, days)

  claim succeeds == ripens(crop, so_far.days)
  claim if succeeds { result == so_far }
  claim if succeeds { result.harvests.without_either == field.expected_harvest() }
  claim if succeeds and season.is_hail_free(days) and season.is_never_short(result.days) {
    result.harvests.actual == field.expected_harvest()
  }

  assessment = assess_so_far(field, crop, days)
  warmth = assessment.days.last()?.warmth else 0
  if warmth < crop.ripe_at() { fail NotRipe { warmth, needed: crop.ripe_at() } }
  assessment
}

// Assesses a season whose crop may not have ripened. Its harvests are only what has been earned by
// the last day, so its losses aren't a forecast.
export fn assess_so_far(field: Field, crop: Crop, days: [Day]) -> Assessment {
  require season.sightings_can_be_right(crop, days)
  require season.lost_grain_can_be_right(crop, days)

  spec harvests = result.harvests
  spec losses = result.losses
  spec at_end = season.eve_of(result.days.size, result.days, result.soil).twins

  // The claims on `grow` are about these reports, and those on `cut_at` are about this soil.
  claim result.days == season.grow(result.soil, crop, days)
  claim result.soil == field.soil.cut_at(crop.deepest_roots())

  // A day's stage, whose charts judge its storm, is the one that was seen.
  claim every i, day in days {
    if day.seen_stage is some(seen) { result.days[i].stage == seen }
  }

  // No day takes the crop more than a quarter of the season further than its weather would.
  claim every i, report in result.days {
    gained = report.warmth - season.eve_of(i, result.days, result.soil).warmth
    4 * (gained - crop.warmth_of(days[i].weather)) <= crop.ripe_at()
  }

  // Lost grain is never settled by a chart that couldn't charge for any.
  claim every i, day in days {
    if day.hail.grain > 0 {
      any charge in crop.stages[result.days[i].stage].charts.grain.losses { charge > 0 }
    }
  }

  // Each harvest is its own twin's, as that twin stood on the last day.
  claim field.yields(at_end.actual, harvests.actual)
  claim field.yields(at_end.without_hail, harvests.without_hail)
  claim field.yields(at_end.without_drought, harvests.without_drought)
  claim field.yields(at_end.without_either, harvests.without_either)

  claim losses.hail + losses.drought + losses.shared == losses.total
  claim harvests.actual + losses.total == harvests.without_either
  claim harvests.actual + losses.hail == harvests.without_hail
  claim harvests.actual + losses.drought == harvests.without_drought

  // No cause is blamed that wasn't there, or for more than the field could have given.
  claim if season.is_hail_free(days) { losses.hail == 0 and losses.shared == 0 }
  claim if season.is_never_short(result.days) { losses.drought == 0 }
  claim if season.got_all_it_needed(result.days, days, result.soil, crop) { losses.drought == 0 }
  claim if days.all(day => day.weather.evaporation == 0) { losses.drought == 0 }
  claim 0 <= losses.drought <= losses.total and losses.hail <= losses.total
  claim harvests.without_either <= field.expected_harvest()
  claim if ripens(crop, result.days) { harvests.without_either == field.expected_harvest() }

  // Water spreads evenly through a layer, so roots that ended inside one would drain all of it.
  soil = field.soil.cut_at(crop.deepest_roots())
  reports = season.grow(soil, crop, days)
  last = reports.last() else DayReport.at_sowing(soil)
  weighed = field.harvests(last.twins)

  // The claims on `grow` are about the supply, and not the need.
  prove if season.got_all_it_needed(reports, days, soil, crop) { season.is_never_short(reports) }

  Assessment { soil, days: reports, harvests: weighed, losses: loss.split(weighed) }
}

// Finishes a season in the weather of other years, with no more hail. `known` is the days so far,
// from sowing, and as many of each outlook's days are skipped. If the crop ripens in no outlook, it
// fails with the most warmth that any reached.
export fn forecast(field: Field, crop: Crop, known: [Day], outlooks: [Outlook]) -> Forecast
    fails NotRipe {
  require 1 <= outlooks.size <= max_outlooks
  require season.sightings_can_be_right(crop, known)
  require season.lost_grain_can_be_right(crop, known)

  spec so_far = assess_so_far(field, crop, known)

  claim succeeds
    == any year in outlooks { outcome_in(field, year, crop, so_far).ripened_on is not none }
  claim if succeeds { result.soil == so_far.soil and result.days == so_far.days }
  claim if succeeds {
    result.outcomes.size == outlooks.size
      and every i, year in outlooks { result.outcomes[i] == outcome_in(field, year, crop, so_far) }
  }

  claim if succeeds {
    result.unripe_weight == result.outcomes
      .filter(outcome => outcome.ripened_on is none)
      .sum(outcome => outcome.weight)
  }

  claim if succeeds { outlook.are_means(result.harvests, result.outcomes) }
  claim if succeeds { result.losses == loss.split(result.harvests) }
  claim if succeeds {
    outlook.is_percentile(result.low, result.outcomes, 10)
      and outlook.is_percentile(result.middle, result.outcomes, 50)
      and outlook.is_percentile(result.high, result.outcomes, 90)
  }

  // Taking means and rounding them never makes a settlement that no season could have had.
  claim if succeeds { outlook.lie_between(result.harvests, result.outcomes) }
  claim if succeeds {
    result.losses.hail + result.losses.drought + result.losses.shared == result.losses.total
  }

  claim if succeeds {
    0 <= result.losses.drought <= result.losses.total and result.losses.hail <= result.losses.total
  }

  claim if succeeds and season.is_hail_free(known) {
    result.losses.hail == 0 and result.losses.shared == 0
  }

  claim if succeeds and result.outcomes.all(outcome => outcome.losses.drought == 0) {
    result.losses.drought == 0
  }

  Assessment { soil, days, .. } = assess_so_far(field, crop, known)
  var outcomes = List<Outcome>(), warmth: Warmth = 0
  for at, year in outlooks {
    invariant outcomes.size == at
    invariant every i in 0..at { outcomes[i] == outcome_in(field, outlooks[i], crop, so_far) }
    invariant every outcome in outcomes { outlook.is_in_order(outcome.harvests) }
    invariant if season.is_hail_free(known) {
      every outcome in outcomes { outlook.shows_no_hail(outcome.harvests) }
    }

    invariant (warmth >= crop.ripe_at())
      == any outcome in outcomes { outcome.ripened_on is not none }

    ending = season.finish(soil, crop, days, year.weather)
    outcomes.push(outcome_of(field, ending, year.weight))
    warmth = max(warmth, ending.last.warmth)
  }

  if warmth < crop.ripe_at() { fail NotRipe { warmth, needed: crop.ripe_at() } }
  expected = outlook.expected_harvests(outcomes)
  Forecast {
    soil,
    days,
    outcomes,
    unripe_weight: outlook.unripe_weight(outcomes),
    harvests: expected,
    losses: loss.split(expected),
    low: outlook.percentile(outcomes, 10),
    middle: outlook.percentile(outcomes, 50),
    high: outlook.percentile(outcomes, 90),
  }
}

fn outcome_of(field: Field, ending: Ending, weight: Weight) -> Outcome {
  harvests = field.harvests(ending.last.twins)
  Outcome { weight, harvests, losses: loss.split(harvests), ripened_on: ending.ripened_on }
}

spec fn outcome_in(field: Field, year: Outlook, crop: Crop, so_far: Assessment) -> Outcome {
  require every report in so_far.days { report.is_sound(so_far.soil, crop) }
  require every report in so_far.days {
    report.warmth <= season.eve_of(so_far.days.size, so_far.days, so_far.soil).warmth
  }

  outcome_of(field, season.finish(so_far.soil, crop, so_far.days, year.weather), year.weight)
}

spec fn ripens(crop: Crop, reports: [DayReport]) -> Bool {
  reports.last() is some(last) and last.warmth == crop.ripe_at()
}
