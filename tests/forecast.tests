// Compares a forecast with a slow one, which assesses each outlook's whole season from sowing.

import /hailtwin { Assessment, Forecast, NotRipe }
import /src/loss { Kilograms }
import /src/outlook { Outcome, Outlook }
import /src/season { Day, Twins }
import ./cases { Case, draw_case, draw_outlooks, with_sightings }

// Returns the assessment of the known days followed by the outlook's remaining ones.
fn whole_season(case: Case, outlook: Outlook) -> Assessment {
  var days = copy case.days
  for i, weather in outlook.weather {
    if i >= case.days.size { days.push(Day { weather }) }
  }

  hailtwin.assess_so_far(case.field, case.crop, days)
}

fn slow_outcome(case: Case, outlook: Outlook) -> Outcome {
  season = whole_season(case, outlook)
  unripe_days = season.days.count(day => day.warmth < case.crop.ripe_at())
  Outcome {
    weight: outlook.weight,
    harvests: season.harvests,
    losses: season.losses,
    ripened_on: if unripe_days < season.days.size { unripe_days + 1 } else { none },
  }
}

// Counts each harvest as many times as its weight.
fn slow_mean(outcomes: [Outcome], twin: fn(Twins<Kilograms>) -> Int) -> Int {
  harvests = outcomes.flat_map(outcome => List.filled(outcome.weight, twin(outcome.harvests)))
  harvests.sum() / harvests.size
}

// Lines up a ticket for each unit of weight, taking the least hail loss that's left each time.
fn slow_percentile(outcomes: [Outcome], percent: Int) -> Int {
  var tickets = List<Int>()
  for _ in outcomes {
    var least: Int? = none
    for i, outcome in outcomes {
      if tickets.has(i) { continue }
      if least is some(j) and outcomes[j].losses.hail <= outcome.losses.hail { continue }
      least = i
    }

    next = least else panic("one is left")
    tickets.grow_by(outcomes[next].weight, next)
  }

  tickets[(tickets.size * percent).ceil_div(100) - 1]
}

fn forecast_of(case: Case, outlooks: [Outlook]) -> Forecast {
  hailtwin.forecast(case.field, case.crop, case.days, outlooks)
}

fn expect_agreement(take case: Case, seed: u64, known: u8) {
  case.days.truncate(Int(known) % (case.days.size + 1))
  outlooks = draw_outlooks(seed)
  outcomes = outlooks.map(outlook => slow_outcome(case, outlook))

  if outcomes.all(outcome => outcome.ripened_on is none) {
    var most = 0
    for outlook in outlooks {
      for day in whole_season(case, outlook).days { most = max(most, day.warmth) }
    }

    expect forecast_of(case, outlooks) fails NotRipe { warmth: most, needed: case.crop.ripe_at() }
    return
  }

  forecast = forecast_of(case, outlooks)
  so_far = hailtwin.assess_so_far(case.field, case.crop, case.days)
  expect forecast.soil == so_far.soil and forecast.days == so_far.days
  expect forecast.outcomes == outcomes
  expect forecast.unripe_weight
    == outcomes.filter(outcome => outcome.ripened_on is none).sum(outcome => outcome.weight)

  expect forecast.harvests.actual == slow_mean(outcomes, twins => twins.actual)
  expect forecast.harvests.without_hail == slow_mean(outcomes, twins => twins.without_hail)
  expect forecast.harvests.without_drought == slow_mean(outcomes, twins => twins.without_drought)
  expect forecast.harvests.without_either == slow_mean(outcomes, twins => twins.without_either)
  expect forecast.losses == loss.split(forecast.harvests)

  expect forecast.low == slow_percentile(outcomes, 10)
  expect forecast.middle == slow_percentile(outcomes, 50)
  expect forecast.high == slow_percentile(outcomes, 90)
}

test "a forecast agrees with the slow one" (seed: u64, known: u8) {
  expect_agreement(draw_case(seed), seed, known)
  expect_agreement(with_sightings(draw_case(seed), seed), seed, known)
}
