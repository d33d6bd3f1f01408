// Tests the settlements that the owner gave for the maize in maize.h. It reads dry-summer.txt from
// standard input. Days are counted from 1, and shares are in percent.
#include "summers.h"

// How many kilograms the owner lets a figure be off by: in the wet summer, in the dry or the
// rainless one, and in the dry one with a sighting. Other figures are exact.
enum { wet_tolerance = 2, dry_tolerance = 20, sighting_tolerance = 15 };

typedef struct {
  int day;
  double leaves, plants, grain;
} Storm;

// The latest settlement.
static hailtwin_Assessment settled;

static void strike(Summer *summer, Storm storm) {
  summer->days[storm.day - 1].hail = (hailtwin_Damage){.leaves = PERCENT(storm.leaves),
                                                       .plants = PERCENT(storm.plants),
                                                       .grain = PERCENT(storm.grain)};
}

// A storm on day 0 ends the list.
static void settle(const hailtwin_Crop *crop, Summer summer, const Storm *storms) {
  for (; storms->day != 0; storms++) strike(&summer, *storms);
  hailtwin_AssessmentOrNotRipe result = hailtwin_assess(&twelve_hectares, crop, all_days(&summer));
  assert(result.kind == hailtwin_AssessmentOrNotRipe_ok);
  if (settled.days.size > 0) hailtwin_drop_Assessment(&settled);
  settled = result.ok;
}

static const Storm no_more_storms[] = {{0}};

#define SETTLE(crop, summer, ...) settle(&crop, summer, (Storm[]){__VA_ARGS__, {0}})

static const hailtwin_DayReport *on(int day) { return &settled.days.data[day - 1]; }

static bool weighs(int64_t kilograms, int64_t expected, int64_t tolerance) {
  return expected - tolerance <= kilograms && kilograms <= expected + tolerance;
}

static bool rounds_to(int64_t share, double expected, int places) {
  return fabs((double)share / hailtwin_percent - expected) <= 0.5 * pow(10, -places);
}

static bool harm_is(int day, double expected) { return rounds_to(on(day)->hail_harm, expected, 4); }

static void test_two_storms_at_silking(void) {
  SETTLE(maize, wet, {76, .leaves = 50}, {77, .leaves = 50});
  assert(harm_is(76, 12) && harm_is(77, 30.1136));
  assert(rounds_to(on(summer_days)->twins.actual.yield_kept, 61.5, 4));
  assert(weighs(settled.losses.hail, 88347, wet_tolerance));

  SETTLE(maize, wet, {76, .leaves = 75});
  assert(rounds_to(on(summer_days)->twins.actual.yield_kept, 61.5, 4));
  assert(weighs(settled.losses.hail, 88642, wet_tolerance));
}

static void test_a_storm_on_bare_plants(void) {
  SETTLE(maize, wet, {90, .leaves = 100});
  hailtwin_Assessment alone = {.harvests = settled.harvests};
  assert(weighs(settled.losses.hail, 74626, wet_tolerance));

  SETTLE(maize, wet, {90, .leaves = 100}, {91, .leaves = 100});
  assert(harm_is(90, 25) && on(91)->hail_harm == 0);
  assert(memcmp(&settled.harvests, &alone.harvests, sizeof alone.harvests) == 0);

  SETTLE(maize, wet, {90, .leaves = 95}, {91, .leaves = 100});
  assert(harm_is(90, 22) && harm_is(91, 3.8462));
  assert(weighs(settled.losses.hail, 74553, wet_tolerance));
}

static void test_storms_at_two_stages(void) {
  SETTLE(maize, wet, {76, .leaves = 50}, {90, .leaves = 50});
  assert(harm_is(90, 8.3333) && weighs(settled.losses.hail, 69786, wet_tolerance));

  hailtwin_Stage stages[COUNT(maize_stages)];
  hailtwin_Crop tender = maize;
  tender.stages.data = memcpy(stages, maize_stages, sizeof stages);
  stages[filling].charts.leaves =
      (hailtwin_Chart)CHART(20, 40, 60, 80, 100, 100, 100, 100, 100, 100);
  SETTLE(tender, wet, {76, .leaves = 50}, {90, .leaves = 10});
  assert(on(90)->hail_harm == hailtwin_whole);
}

static void test_an_earlier_storm_can_lower_the_loss(void) {
  SETTLE(maize, wet, {76, .leaves = 100});
  assert(weighs(settled.losses.hail, 129500, wet_tolerance));

  SETTLE(maize, wet, {70, .leaves = 100}, {76, .leaves = 100});
  assert(weighs(settled.losses.hail, 110509, wet_tolerance));
}

static void test_leaves_that_grow_back_between_storms(void) {
  SETTLE(maize, wet, {60, .leaves = 60}, {76, .leaves = 50});
  assert(rounds_to(hailtwin_whole - on(75)->twins.actual.leaves, 39.5025, 4));
  assert(harm_is(76, 25.6713) && weighs(settled.harvests.actual, 39799, wet_tolerance));

  SETTLE(maize, rainless, {60, .leaves = 60}, {76, .leaves = 50});
  assert(rounds_to(on(76)->twins.actual.leaves, 26.9, 1));
  assert(rounds_to(on(76)->twins.without_drought.leaves, 30.2, 1));
  assert(harm_is(76, 25.6713) && weighs(settled.harvests.without_drought, 39799, dry_tolerance));
  assert(weighs(settled.losses.hail, 10202, dry_tolerance));

  SETTLE(maize, wet, {20, .leaves = 60}, {76, .leaves = 50});
  assert(on(75)->twins.actual.leaves == hailtwin_whole && harm_is(76, 12));
}

static void test_seedlings_killed_on_two_days(void) {
  SETTLE(maize, wet, {20, .plants = 50}, {21, .plants = 50});
  assert(harm_is(20, 26) && harm_is(21, 37.8378));
  assert(weighs(settled.losses.hail, 71280, wet_tolerance));
}

static void test_a_thinned_stand_in_the_dry_summer(void) {
  SETTLE(maize, dry, {20, .plants = 40});
  assert(harm_is(20, 18) && on(summer_days)->twins.actual.plants == PERCENT(60));
  assert(weighs(settled.harvests.without_drought, 108240, dry_tolerance));
  assert(weighs(settled.harvests.actual, 74233, dry_tolerance));
  assert(weighs(settled.losses.hail, 4073, dry_tolerance));
}

static bool first_ripe_on(int day) {
  return on(day - 1)->warmth < DEGREES(1450) && on(day)->warmth == DEGREES(1450);
}

static void test_silking_seen_before_the_warmth_says(void) {
  SETTLE(maize, wet, {68, .leaves = 80});
  assert(on(68)->warmth == 68660 && harm_is(68, 28) && settled.losses.hail == 89372);

  Summer early = wet;
  see(early.days, 68, silking);
  SETTLE(maize, early, {68, .leaves = 80});
  assert(on(68)->warmth == 72000 && on(69)->warmth == 73385 && harm_is(68, 46));
  assert(harvests_are(settled.harvests, 31363, 132000, 31363, 132000));
  assert(settled.losses.hail == 100637 && first_ripe_on(134));

  early = dry;
  see(early.days, 68, silking);
  SETTLE(maize, early, {68, .leaves = 55, .plants = 5, .grain = 4});
  assert(harm_is(68, 23.392));
  assert(weighs(settled.harvests.actual, 46993, sighting_tolerance));
  assert(weighs(settled.harvests.without_hail, 79215, sighting_tolerance));
  assert(weighs(settled.harvests.without_drought, 62190, sighting_tolerance));
  assert(settled.harvests.without_either == 132000);
}

static void test_a_sighting_that_skips_a_stage(void) {
  Summer early = wet;
  see(early.days, 60, filling);
  settle(&maize, early, no_more_storms);
  assert(on(60)->warmth == DEGREES(900) && on(60)->twins.actual.yield_built == PERCENT(48));
  for (int day = 1; day <= summer_days; day++) assert(on(day)->stage != silking);
  assert(first_ripe_on(102) && harvests_are(settled.harvests, 132000, 132000, 132000, 132000));

  hailtwin_Losses losses = settled.losses;
  assert(!losses.total && !losses.hail && !losses.drought && !losses.shared);
}

static void test_leaves_regrow_only_for_the_weathers_warmth(void) {
  Summer early = wet;
  see(early.days, 50, stretching);
  SETTLE(maize, early, {45, .leaves = 60});
  assert(rounds_to(on(49)->twins.actual.leaves, 60.94, 4));
  assert(rounds_to(on(50)->twins.actual.leaves, 62.875, 4) && on(50)->warmth == DEGREES(500));
  assert(settled.harvests.actual == 114220);
}

static void test_a_sighting_moves_a_later_storm_into_another_stage(void) {
  Summer early = dry;
  see(early.days, 60, silking);
  SETTLE(maize, early, {76, .leaves = 55, .plants = 5, .grain = 4});
  assert(on(76)->stage == filling && on(76)->warmth == 94030 && harm_is(76, 13.816));
  assert(weighs(settled.harvests.actual, 61579, sighting_tolerance));
  assert(weighs(settled.harvests.without_hail, 87499, sighting_tolerance));
  assert(weighs(settled.harvests.without_drought, 84108, sighting_tolerance));
  assert(settled.harvests.without_either == 132000);
}

// The warmth alone has it silking from day 71, and the summer has only 13 degree-days to spare.
static void test_a_crop_that_is_held_back(void) {
  Summer late = wet;
  see(late.days, 71, stretching);
  SETTLE(maize, late, {71, .leaves = 80});
  assert(on(71)->warmth == 71999 && harm_is(71, 28));
  assert(on(72)->warmth == 73439 && on(72)->stage == silking);

  see(late.days, 72, stretching);
  hailtwin_AssessmentOrNotRipe result = hailtwin_assess(&twelve_hectares, &maize, all_days(&late));
  assert(result.kind == hailtwin_AssessmentOrNotRipe_failed && result.failed.warmth == 143884);
}

static void expect_storm_refused(Summer summer, Storm storm) {
  strike(&summer, storm);
  expect_every_call_refuses(&twelve_hectares, &maize, all_days(&summer), "lost_grain_can_be_right");
}

// The warmth alone has it silking from day 71, and there's no grain to lose before that.
static void test_grain_lost_as_silking_begins(void) {
  Summer late = dry, early = dry;
  see(late.days, 71, stretching);
  see(early.days, 70, silking);
  expect_storm_refused(dry, (Storm){70, .grain = 50});
  expect_storm_refused(late, (Storm){71, .grain = 50});

  SETTLE(maize, early, {70, .grain = 50});
  assert(harvests_are(settled.harvests, 38939, 77878, 66000, 132000));

  SETTLE(maize, dry, {71, .grain = 50});
  assert(harvests_are(settled.harvests, 39150, 78300, 66000, 132000));
}

static void test_grain_lost_after_an_earlier_days_sighting(void) {
  Summer early = wet;
  see(early.days, 60, silking);
  SETTLE(maize, early, {62, .grain = 50});
  assert(harvests_are(settled.harvests, 66000, 132000, 66000, 132000));
}

static void test_grain_lost_from_a_ripe_crop(void) {
  SETTLE(maize, dry, {143, .grain = 10});
  assert(first_ripe_on(141) && settled.losses.hail == 7830);
  assert(harvests_are(settled.harvests, 70470, 78300, 118800, 132000));
}

static void test_leaves_lost_where_their_chart_has_none(void) {
  SETTLE(maize, wet, {20, .leaves = 60});
  assert(on(20)->hail_harm == 0 && settled.harvests.actual == 131778);
}

// A quarter of the season is 362.5 degree-days. The weather leaves day 82 short of denting by
// 370.1, and day 83 by 357.3.
static void test_denting_seen_too_early(void) {
  const int too_early[] = {1, 76, 82};
  for (size_t i = 0; i < COUNT(too_early); i++) {
    Summer wrong = sample;
    see(wrong.days, too_early[i], denting);
    expect_every_call_refuses(&twelve_hectares, &maize, all_days(&wrong), "sightings_can_be_right");
  }

  Summer early = sample;
  see(early.days, 83, denting);
  settle(&maize, early, no_more_storms);
  assert(on(82)->warmth == 87990 && harvests_are(settled.harvests, 47277, 87174, 66573, 132000));
}

// The weather gives 137.5 degree-days, and stretching begins at 500.
static void test_a_sighting_that_adds_exactly_a_quarter(void) {
  hailtwin_Day days[11];
  for (size_t i = 0; i < COUNT(days); i++) {
    days[i] = (hailtwin_Day){.weather = {.low = DEGREES(15), .high = DEGREES(30)}};
  }
  see(days, 11, stretching);

  hailtwin_DaySlice known = {days, COUNT(days)};
  hailtwin_Assessment so_far = hailtwin_assess_so_far(&twelve_hectares, &maize, known);
  assert(so_far.days.data[10].warmth == DEGREES(500));
  assert(harvests_are(so_far.harvests, 15840, 15840, 15840, 15840));
  hailtwin_drop_Assessment(&so_far);

  days[10].weather.high = 2998;
  expect_every_call_refuses(&twelve_hectares, &maize, known, "sightings_can_be_right");
}

int main(void) {
  read_summers();
  test_two_storms_at_silking();
  test_a_storm_on_bare_plants();
  test_storms_at_two_stages();
  test_an_earlier_storm_can_lower_the_loss();
  test_leaves_that_grow_back_between_storms();
  test_seedlings_killed_on_two_days();
  test_a_thinned_stand_in_the_dry_summer();
  test_silking_seen_before_the_warmth_says();
  test_a_sighting_that_skips_a_stage();
  test_leaves_regrow_only_for_the_weathers_warmth();
  test_a_sighting_moves_a_later_storm_into_another_stage();
  test_a_crop_that_is_held_back();
  test_grain_lost_as_silking_begins();
  test_grain_lost_after_an_earlier_days_sighting();
  test_grain_lost_from_a_ripe_crop();
  test_leaves_lost_where_their_chart_has_none();
  test_denting_seen_too_early();
  test_a_sighting_that_adds_exactly_a_quarter();
  hailtwin_drop_Assessment(&settled);
  puts("the summers settle as they should");
}
