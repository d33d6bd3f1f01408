// Tests the settlements that the owner gave for the maize in maize.h. It reads dry-summer.txt from
// standard input. Days are counted from 1, and shares are in percent.
#undef NDEBUG
#include <assert.h>
#include <math.h>
#include <stdio.h>
#include <string.h>

#include "hailtwin.h"
#include "maize.h"

enum { summer_days = 143 };
enum { seedling, leafing, stretching, silking, filling, denting };

// `tolerance` is how many kilograms a summer's figures may be off by.
typedef struct {
  hailtwin_Day days[summer_days];
  int64_t tolerance;
} Summer;

typedef struct {
  int day;
  double leaves, plants, grain;
} Storm;

// None of these has a storm.
static Summer dry = {.tolerance = 20}, wet = {.tolerance = 2}, rainless = {.tolerance = 20};

static void read_summers(void) {
  char line[200];
  size_t count = 0;
  while (fgets(line, sizeof line, stdin) != NULL) {
    if (line[0] == '#') continue;
    double low, high, rain, evaporation;
    assert(count < summer_days);
    assert(sscanf(line, "%lf %lf %lf %lf", &low, &high, &rain, &evaporation) == 4);
    dry.days[count].weather = (hailtwin_Weather){
        .low = llround(low * hailtwin_degree),
        .high = llround(high * hailtwin_degree),
        .rain = llround(rain * hailtwin_millimeter),
        .evaporation = llround(evaporation * hailtwin_millimeter),
    };
    wet.days[count] = rainless.days[count] = dry.days[count];
    wet.days[count].weather.rain = MM(20);
    rainless.days[count].weather.rain = 0;
    count++;
  }
  assert(count == summer_days);
}

// The latest settlement, and its summer's tolerance.
static hailtwin_Assessment settled;
static int64_t tolerance;

static void strike(Summer *summer, Storm storm) {
  summer->days[storm.day - 1].hail = (hailtwin_Damage){.leaves = PERCENT(storm.leaves),
                                                       .plants = PERCENT(storm.plants),
                                                       .grain = PERCENT(storm.grain)};
}

// A storm on day 0 ends the list.
static void settle(const hailtwin_Crop *crop, Summer summer, const Storm *storms) {
  for (; storms->day != 0; storms++) strike(&summer, *storms);
  hailtwin_AssessmentOrNotRipe result =
      hailtwin_assess(&twelve_hectares, crop, (hailtwin_DaySlice){summer.days, summer_days});
  assert(result.kind == hailtwin_AssessmentOrNotRipe_ok);
  if (settled.days.size > 0) hailtwin_drop_Assessment(&settled);
  settled = result.ok;
  tolerance = summer.tolerance;
}

#define SETTLE(crop, summer, ...) settle(&crop, summer, (Storm[]){__VA_ARGS__, {0}})

static const hailtwin_DayReport *on(int day) { return &settled.days.data[day - 1]; }

static bool weighs(int64_t kilograms, int64_t expected) {
  return expected - tolerance <= kilograms && kilograms <= expected + tolerance;
}

static bool rounds_to(int64_t share, double expected, int places) {
  return fabs((double)share / hailtwin_percent - expected) <= 0.5 * pow(10, -places);
}

static bool harm_is(int day, double expected) { return rounds_to(on(day)->hail_harm, expected, 4); }

static void test_two_storms_at_silking(void) {
  SETTLE(maize, wet, {76, .leaves = 50}, {77, .leaves = 50});
  assert(harm_is(76, 12) && harm_is(77, 30.1136));
  assert(rounds_to(on(summer_days)->twins.actual.yield_kept, 61.5, 4));
  assert(weighs(settled.losses.hail, 88347));

  SETTLE(maize, wet, {76, .leaves = 75});
  assert(rounds_to(on(summer_days)->twins.actual.yield_kept, 61.5, 4));
  assert(weighs(settled.losses.hail, 88642));
}

static void test_a_storm_on_bare_plants(void) {
  SETTLE(maize, wet, {90, .leaves = 100});
  hailtwin_Assessment alone = {.harvests = settled.harvests};
  assert(weighs(settled.losses.hail, 74626));

  SETTLE(maize, wet, {90, .leaves = 100}, {91, .leaves = 100});
  assert(harm_is(90, 25) && on(91)->hail_harm == 0);
  assert(memcmp(&settled.harvests, &alone.harvests, sizeof alone.harvests) == 0);

  SETTLE(maize, wet, {90, .leaves = 95}, {91, .leaves = 100});
  assert(harm_is(90, 22) && harm_is(91, 3.8462) && weighs(settled.losses.hail, 74553));
}

static void test_storms_at_two_stages(void) {
  SETTLE(maize, wet, {76, .leaves = 50}, {90, .leaves = 50});
  assert(harm_is(90, 8.3333) && weighs(settled.losses.hail, 69786));

  hailtwin_Stage stages[COUNT(maize_stages)];
  hailtwin_Crop tender = maize;
  tender.stages.data = memcpy(stages, maize_stages, sizeof stages);
  stages[4].charts.leaves = (hailtwin_Chart)CHART(20, 40, 60, 80, 100, 100, 100, 100, 100, 100);
  SETTLE(tender, wet, {76, .leaves = 50}, {90, .leaves = 10});
  assert(on(90)->hail_harm == hailtwin_whole);
}

static void test_an_earlier_storm_can_lower_the_loss(void) {
  SETTLE(maize, wet, {76, .leaves = 100});
  assert(weighs(settled.losses.hail, 129500));

  SETTLE(maize, wet, {70, .leaves = 100}, {76, .leaves = 100});
  assert(weighs(settled.losses.hail, 110509));
}

static void test_leaves_that_grow_back_between_storms(void) {
  SETTLE(maize, wet, {60, .leaves = 60}, {76, .leaves = 50});
  assert(rounds_to(hailtwin_whole - on(75)->twins.actual.leaves, 39.5025, 4));
  assert(harm_is(76, 25.6713) && weighs(settled.harvests.actual, 39799));

  SETTLE(maize, rainless, {60, .leaves = 60}, {76, .leaves = 50});
  assert(rounds_to(on(76)->twins.actual.leaves, 26.9, 1));
  assert(rounds_to(on(76)->twins.without_drought.leaves, 30.2, 1));
  assert(harm_is(76, 25.6713) && weighs(settled.harvests.without_drought, 39799));
  assert(weighs(settled.losses.hail, 10202));

  SETTLE(maize, wet, {20, .leaves = 60}, {76, .leaves = 50});
  assert(on(75)->twins.actual.leaves == hailtwin_whole && harm_is(76, 12));
}

static void test_seedlings_killed_on_two_days(void) {
  SETTLE(maize, wet, {20, .plants = 50}, {21, .plants = 50});
  assert(harm_is(20, 26) && harm_is(21, 37.8378) && weighs(settled.losses.hail, 71280));
}

static void test_a_thinned_stand_in_the_dry_summer(void) {
  SETTLE(maize, dry, {20, .plants = 40});
  assert(harm_is(20, 18) && on(summer_days)->twins.actual.plants == PERCENT(60));
  assert(weighs(settled.harvests.without_drought, 108240));
  assert(weighs(settled.harvests.actual, 74233) && weighs(settled.losses.hail, 4073));
}

static Summer seen(Summer summer, int day, int stage) {
  summer.days[day - 1].seen_stage = (hailtwin_IntOrNone){.is_some = true, .value = stage};
  return summer;
}

static bool harvests_are(int64_t actual, int64_t without_hail, int64_t without_drought) {
  hailtwin_TwinsKilograms harvests = settled.harvests;
  return weighs(harvests.actual, actual) && weighs(harvests.without_hail, without_hail) &&
         weighs(harvests.without_drought, without_drought) && harvests.without_either == 132000;
}

static bool first_ripe_on(int day) {
  return on(day - 1)->warmth < DEGREES(1450) && on(day)->warmth == DEGREES(1450);
}

static void test_silking_seen_before_the_warmth_says(void) {
  SETTLE(maize, wet, {68, .leaves = 80});
  tolerance = 0;
  assert(on(68)->warmth == 68660 && harm_is(68, 28) && settled.losses.hail == 89372);

  SETTLE(maize, seen(wet, 68, silking), {68, .leaves = 80});
  tolerance = 0;
  assert(on(68)->warmth == 72000 && on(69)->warmth == 73385 && harm_is(68, 46));
  assert(harvests_are(31363, 132000, 31363) && settled.losses.hail == 100637);
  assert(first_ripe_on(134));

  SETTLE(maize, seen(dry, 68, silking), {68, .leaves = 55, .plants = 5, .grain = 4});
  tolerance = 15;
  assert(harm_is(68, 23.392) && harvests_are(46993, 79215, 62190));
}

static void test_a_sighting_that_skips_a_stage(void) {
  settle(&maize, seen(wet, 60, filling), (Storm[]){{0}});
  tolerance = 0;
  assert(on(60)->warmth == DEGREES(900) && on(60)->twins.actual.yield_built == PERCENT(48));
  for (int day = 1; day <= summer_days; day++) assert(on(day)->stage != silking);
  assert(first_ripe_on(102) && harvests_are(132000, 132000, 132000));

  hailtwin_Losses losses = settled.losses;
  assert(!losses.total && !losses.hail && !losses.drought && !losses.shared);
}

static void test_leaves_regrow_only_for_the_weathers_warmth(void) {
  SETTLE(maize, seen(wet, 50, stretching), {45, .leaves = 60});
  assert(rounds_to(on(49)->twins.actual.leaves, 60.94, 4));
  assert(rounds_to(on(50)->twins.actual.leaves, 62.875, 4) && on(50)->warmth == DEGREES(500));
  assert(settled.harvests.actual == 114220);
}

static void test_a_sighting_moves_a_later_storm_into_another_stage(void) {
  SETTLE(maize, seen(dry, 60, silking), {76, .leaves = 55, .plants = 5, .grain = 4});
  tolerance = 15;
  assert(on(76)->stage == filling && on(76)->warmth == 94030 && harm_is(76, 13.816));
  assert(harvests_are(61579, 87499, 84108));
}

// The warmth alone has it silking from day 71, and the summer has only 13 degree-days to spare.
static void test_a_crop_that_is_held_back(void) {
  Summer late = seen(wet, 71, stretching);
  SETTLE(maize, late, {71, .leaves = 80});
  assert(on(71)->warmth == 71999 && harm_is(71, 28));
  assert(on(72)->warmth == 73439 && on(72)->stage == silking);

  Summer later = seen(late, 72, stretching);
  hailtwin_AssessmentOrNotRipe result =
      hailtwin_assess(&twelve_hectares, &maize, (hailtwin_DaySlice){later.days, summer_days});
  assert(result.kind == hailtwin_AssessmentOrNotRipe_failed && result.failed.warmth == 143884);
}

static void expect_every_call_refuses(const hailtwin_Day *first, size_t count) {
  const hailtwin_Field *field = &twelve_hectares;
  hailtwin_DaySlice days = {first, count};
  hailtwin_OutlookSlice outlooks = {&(hailtwin_Outlook){.weight = 1}, 1};
  hailtwin_Heap heaps[3] = {0};
  assert(hailtwin_TRY(&heaps[0], hailtwin_assess(field, &maize, days)) == hailtwin_PANICKED);
  assert(hailtwin_TRY(&heaps[1], hailtwin_assess_so_far(field, &maize, days)) == hailtwin_PANICKED);
  assert(hailtwin_TRY(&heaps[2], hailtwin_forecast(field, &maize, days, outlooks)) ==
         hailtwin_PANICKED);
}

static void expect_refusal(Summer summer, Storm storm) {
  strike(&summer, storm);
  expect_every_call_refuses(summer.days, summer_days);
}

// The warmth alone has it silking from day 71, and there's no grain to lose before that.
static void test_grain_lost_as_silking_begins(void) {
  expect_refusal(dry, (Storm){70, .grain = 50});
  expect_refusal(seen(dry, 71, stretching), (Storm){71, .grain = 50});

  SETTLE(maize, seen(dry, 70, silking), {70, .grain = 50});
  tolerance = 0;
  assert(harvests_are(38939, 77878, 66000));

  SETTLE(maize, dry, {71, .grain = 50});
  tolerance = 0;
  assert(harvests_are(39150, 78300, 66000));
}

static void test_leaves_lost_where_their_chart_has_none(void) {
  SETTLE(maize, wet, {20, .leaves = 60});
  assert(on(20)->hail_harm == 0 && settled.harvests.actual == 131778);
}

// A quarter of the season is 362.5 degree-days. The weather leaves day 82 short of denting by
// 370.1, and day 83 by 357.3.
static void test_denting_seen_too_early(void) {
  const Storm storm = {76, .leaves = 55, .plants = 5, .grain = 4};
  expect_refusal(seen(dry, 1, denting), storm);
  expect_refusal(seen(dry, 76, denting), storm);
  expect_refusal(seen(dry, 82, denting), storm);

  SETTLE(maize, seen(dry, 83, denting), storm);
  tolerance = 0;
  assert(on(82)->warmth == 87990 && harvests_are(47277, 87174, 66573));
}

// The weather gives 137.5 degree-days, and stretching begins at 500.
static void test_a_sighting_that_adds_exactly_a_quarter(void) {
  hailtwin_Day days[11];
  for (size_t i = 0; i < COUNT(days); i++) {
    days[i] = (hailtwin_Day){.weather = {.low = DEGREES(15), .high = DEGREES(30)}};
  }
  days[10].seen_stage = (hailtwin_IntOrNone){.is_some = true, .value = stretching};

  hailtwin_Assessment so_far =
      hailtwin_assess_so_far(&twelve_hectares, &maize, (hailtwin_DaySlice){days, COUNT(days)});
  hailtwin_TwinsKilograms alike = {15840, 15840, 15840, 15840};
  assert(so_far.days.data[10].warmth == DEGREES(500));
  assert(memcmp(&so_far.harvests, &alike, sizeof alike) == 0);
  hailtwin_drop_Assessment(&so_far);

  days[10].weather.high = 2998;
  expect_every_call_refuses(days, COUNT(days));
}

int main(void) {
  read_summers();
  test_two_storms_at_silking();
  test_a_storm_on_bare_plants();
  test_storms_at_two_stages();
  test_an_earlier_storm_can_lower_the_loss();
  test_leaves_that_grow_back_between_storms();
  test_seedlings_killed_on_two_days();
  test_a_thinned_stand_in_the_dry_summer();
  test_silking_seen_before_the_warmth_says();
  test_a_sighting_that_skips_a_stage();
  test_leaves_regrow_only_for_the_weathers_warmth();
  test_a_sighting_moves_a_later_storm_into_another_stage();
  test_a_crop_that_is_held_back();
  test_grain_lost_as_silking_begins();
  test_leaves_lost_where_their_chart_has_none();
  test_denting_seen_too_early();
  test_a_sighting_that_adds_exactly_a_quarter();
  hailtwin_drop_Assessment(&settled);
  puts("the summers settle as they should");
}
