// Tests the forecasts that the owner gave for the maize in maize.h. It reads dry-summer.txt from
// standard input. Days are counted from 1, and kilograms are exact.
#include "summers.h"

// The sample as it's known ten days after its storm.
static const hailtwin_DaySlice after_the_storm = {sample.days, 86};

// An outlook has only a summer's weather.
typedef hailtwin_Weather Year[summer_days];
static Year dry_year, wet_year, rainless_year, cool_year;

static void copy_weather(Year year, const Summer *summer) {
  for (size_t i = 0; i < summer_days; i++) year[i] = summer->days[i].weather;
}

#define YEAR(days, how_likely) {.weather = {days, summer_days, 0}, .weight = how_likely}
#define SHORT_YEAR {.weather = {dry_year, 50, 0}, .weight = 1}
#define ARRAY(...) ((hailtwin_Outlook[]){__VA_ARGS__})
#define OUTLOOKS(...) ((hailtwin_OutlookSlice){ARRAY(__VA_ARGS__), COUNT(ARRAY(__VA_ARGS__))})

// The wet, the rainless and the dry year, with these weights.
#define THREE_YEARS(a, b, c) OUTLOOKS(YEAR(wet_year, a), YEAR(rainless_year, b), YEAR(dry_year, c))

static hailtwin_ForecastOrNotRipe try_forecast(hailtwin_DaySlice known,
                                               hailtwin_OutlookSlice outlooks) {
  return hailtwin_forecast(&twelve_hectares, &maize, known, outlooks);
}

static hailtwin_Forecast latest;

static void forecast(hailtwin_DaySlice known, hailtwin_OutlookSlice outlooks) {
  hailtwin_ForecastOrNotRipe result = try_forecast(known, outlooks);
  assert(result.kind == hailtwin_ForecastOrNotRipe_ok);
  if (latest.outcomes.size > 0) hailtwin_drop_Forecast(&latest);
  latest = result.ok;
  assert(latest.days.size == known.size && latest.outcomes.size == outlooks.size);
}

// Outlooks are counted from 1 here, as the owner counts them.
static const hailtwin_Outcome *outcome(size_t number) { return &latest.outcomes.data[number - 1]; }

static bool range_is(int64_t low, int64_t middle, int64_t high) {
  return latest.low + 1 == low && latest.middle + 1 == middle && latest.high + 1 == high;
}

static bool losses_are(hailtwin_Losses losses, int64_t total, int64_t hail, int64_t drought,
                       int64_t shared) {
  return losses.total == total && losses.hail == hail && losses.drought == drought &&
         losses.shared == shared;
}

static bool is_the_sample_settlement(hailtwin_TwinsKilograms harvests, hailtwin_Losses losses) {
  return harvests_are(harvests, 44142, 78300, 66573, 132000) &&
         losses_are(losses, 87858, 34158, 22431, 31269);
}

static void expect_all_end_as_the_sample_did(void) {
  for (size_t i = 1; i <= latest.outcomes.size; i++) {
    assert(is_the_sample_settlement(outcome(i)->harvests, outcome(i)->losses));
    assert(outcome(i)->ripened_on.is_some && outcome(i)->ripened_on.value == 141);
  }
  assert(latest.unripe_weight == 0 && is_the_sample_settlement(latest.harvests, latest.losses));
}

static bool is_same_condition(hailtwin_Condition a, hailtwin_Condition b) {
  return a.leaves == b.leaves && a.plants == b.plants && a.stand == b.stand &&
         a.yield_built == b.yield_built && a.yield_kept == b.yield_kept &&
         a.water_supply == b.water_supply && memcmp(&a.flows, &b.flows, sizeof a.flows) == 0 &&
         a.water.size == b.water.size &&
         memcmp(a.water.data, b.water.data, a.water.size * sizeof *a.water.data) == 0;
}

static void expect_same_days(hailtwin_DayReportList reports, hailtwin_DayReportList others) {
  assert(reports.size == others.size);
  for (size_t i = 0; i < reports.size; i++) {
    hailtwin_DayReport a = reports.data[i], b = others.data[i];
    assert(a.warmth == b.warmth && a.stage == b.stage && a.hail_harm == b.hail_harm);
    assert(is_same_condition(a.twins.actual, b.twins.actual));
    assert(is_same_condition(a.twins.without_hail, b.twins.without_hail));
    assert(is_same_condition(a.twins.without_drought, b.twins.without_drought));
    assert(is_same_condition(a.twins.without_either, b.twins.without_either));
  }
}

static void test_the_dry_outlook_alone(void) {
  forecast(after_the_storm, OUTLOOKS(YEAR(dry_year, 1)));
  expect_all_end_as_the_sample_did();
  assert(range_is(1, 1, 1));

  hailtwin_Assessment so_far = hailtwin_assess_so_far(&twelve_hectares, &maize, after_the_storm);
  assert(so_far.losses.hail == 16467);
  expect_same_days(latest.days, so_far.days);
  hailtwin_drop_Assessment(&so_far);
}

static void test_three_years(void) {
  forecast(after_the_storm, THREE_YEARS(1, 1, 1));
  assert(harvests_are(outcome(1)->harvests, 52925, 105101, 66573, 132000));
  assert(harvests_are(outcome(2)->harvests, 37093, 57272, 66573, 132000));
  assert(outcome(1)->losses.hail == 52176 && outcome(2)->losses.hail == 20179);
  assert(is_the_sample_settlement(outcome(3)->harvests, outcome(3)->losses));
  assert(latest.unripe_weight == 0);
  assert(harvests_are(latest.harvests, 44720, 80224, 66573, 132000));
  assert(losses_are(latest.losses, 87280, 35504, 21853, 29923) && range_is(2, 3, 1));
}

static void test_unequal_weights(void) {
  forecast(after_the_storm, THREE_YEARS(1, 1, 8));
  assert(losses_are(latest.losses, 87685, 34562, 22258, 30865) && range_is(2, 3, 3));

  forecast(after_the_storm, THREE_YEARS(2, 1, 8));
  assert(latest.losses.hail == 36163 && range_is(3, 3, 1));
}

static void test_a_storm_that_is_a_gain_in_some_years(void) {
  Summer stripped = dry;
  stripped.days[54 - 1].hail.leaves = PERCENT(30);
  forecast(first_days(&stripped, 60), THREE_YEARS(1, 1, 1));
  assert(outcome(1)->losses.hail == 3442);
  assert(outcome(2)->losses.hail == -952 && outcome(3)->losses.hail == -2060);
  assert(harvests_are(latest.harvests, 83795, 83938, 128558, 132000));
  assert(latest.losses.hail == 143 && range_is(3, 2, 1));
}

static void test_years_that_dont_ripen(void) {
  forecast(after_the_storm, OUTLOOKS(YEAR(dry_year, 3), YEAR(cool_year, 1)));
  assert(outcome(1)->ripened_on.is_some && !outcome(2)->ripened_on.is_some);
  assert(harvests_are(outcome(2)->harvests, 42190, 72871, 61991, 118710));
  assert(latest.unripe_weight == 1);
  assert(harvests_are(latest.harvests, 43654, 76942, 65427, 128677));
  assert(losses_are(latest.losses, 85023, 33288, 21773, 29962));

  hailtwin_ForecastOrNotRipe result =
      try_forecast(after_the_storm, OUTLOOKS(YEAR(cool_year, 1), SHORT_YEAR));
  assert(result.kind == hailtwin_ForecastOrNotRipe_failed);
  assert(result.failed.warmth == DEGREES(12822) / 10 && result.failed.needed == DEGREES(1450));
}

static void test_no_days_known(void) {
  forecast(first_days(&sample, 0), THREE_YEARS(1, 1, 1));
  assert(outcome(1)->harvests.actual == 132000 && outcome(2)->harvests.actual == 27490);
  assert(outcome(3)->harvests.actual == 78300);
  for (size_t i = 1; i <= 3; i++) assert(outcome(i)->losses.hail == 0);
  assert(losses_are(latest.losses, 52737, 0, 52737, 0) && range_is(1, 2, 3));
}

static void test_every_day_known(void) {
  forecast(all_days(&sample), OUTLOOKS(YEAR(wet_year, 1), YEAR(rainless_year, 1), SHORT_YEAR));
  expect_all_end_as_the_sample_did();
}

static hailtwin_Assessment assess(const Summer *summer) {
  hailtwin_AssessmentOrNotRipe result = hailtwin_assess(&twelve_hectares, &maize, all_days(summer));
  assert(result.kind == hailtwin_AssessmentOrNotRipe_ok);
  return result.ok;
}

static void test_sightings_that_agree_with_the_warmth(void) {
  Summer visited = sample;
  see(visited.days, 1, seedling);
  see(visited.days, 76, silking);
  see(visited.days, 143, denting);
  hailtwin_Assessment unseen = assess(&sample), seen = assess(&visited);
  expect_same_days(seen.days, unseen.days);
  assert(is_the_sample_settlement(seen.harvests, seen.losses));

  forecast(first_days(&visited, 86), OUTLOOKS(YEAR(dry_year, 1)));
  expect_all_end_as_the_sample_did();
  hailtwin_drop_Assessment(&seen);
  hailtwin_drop_Assessment(&unseen);
}

static void test_a_forecast_goes_on_from_a_sighting(void) {
  Summer early = sample;
  see(early.days, 60, silking);
  hailtwin_Assessment season = assess(&early);
  forecast(first_days(&early, 86), OUTLOOKS(YEAR(dry_year, 1)));
  assert(memcmp(&latest.harvests, &season.harvests, sizeof season.harvests) == 0);
  assert(outcome(1)->ripened_on.is_some && outcome(1)->ripened_on.value == 119);
  hailtwin_drop_Assessment(&season);
}

static void expect_outlooks_refused(hailtwin_OutlookSlice outlooks, const char *reason) {
  EXPECT_REFUSAL(try_forecast(after_the_storm, outlooks), reason);
}

static void test_the_limits(void) {
  static hailtwin_Outlook many[1001];
  for (size_t i = 0; i < COUNT(many); i++) many[i] = (hailtwin_Outlook)YEAR(dry_year, 1000);
  forecast(after_the_storm, (hailtwin_OutlookSlice){many, 1000});
  expect_all_end_as_the_sample_did();
  assert(range_is(100, 500, 900));

  expect_outlooks_refused((hailtwin_OutlookSlice){many, 0}, "outlooks.size");
  expect_outlooks_refused((hailtwin_OutlookSlice){many, 1001}, "outlooks.size");
  expect_outlooks_refused(OUTLOOKS(YEAR(dry_year, 1), YEAR(dry_year, 0)), "isn't a valid Weight");
  expect_outlooks_refused(OUTLOOKS(YEAR(dry_year, 1001)), "isn't a valid Weight");

  // A day is checked even if it's skipped, as day 5 is, or comes after the crop is ripe.
  for (size_t i = 0; i < summer_days; i++) {
    Year marked;
    hailtwin_OutlookSlice outlooks = OUTLOOKS(YEAR(dry_year, 1), YEAR(marked, 1));
    copy_weather(marked, &dry);
    marked[i].rain = MM(9999) / 10;
    expect_outlooks_refused(outlooks, "isn't a valid DailyRain");
    marked[i] = dry_year[i];
    marked[i].low = marked[i].high + 1;
    expect_outlooks_refused(outlooks, "isn't a valid Weather");
  }
}

int main(void) {
  read_summers();
  copy_weather(dry_year, &dry);
  copy_weather(wet_year, &wet);
  copy_weather(rainless_year, &rainless);
  copy_weather(cool_year, &cool);

  test_the_dry_outlook_alone();
  test_three_years();
  test_unequal_weights();
  test_a_storm_that_is_a_gain_in_some_years();
  test_years_that_dont_ripen();
  test_no_days_known();
  test_every_day_known();
  test_sightings_that_agree_with_the_warmth();
  test_a_forecast_goes_on_from_a_sighting();
  test_the_limits();
  hailtwin_drop_Forecast(&latest);
  puts("the forecasts come out as they should");
}
