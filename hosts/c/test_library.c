// Tests what only a caller in C can see: refusals, memory, threads and large inputs.
#include <pthread.h>
#include <stdio.h>
#include <stdlib.h>

#include "testing.h"

enum { season_days = 150, storm_day = 80 };

// A claim whose tables can be edited. It points into itself, so it mustn't be moved.
typedef struct {
  hailtwin_Field field;
  hailtwin_Crop crop;
  hailtwin_Layer layers[COUNT(loam)];
  hailtwin_Stage stages[COUNT(maize_stages)];
  hailtwin_Day days[season_days];
} Claim;

// Each day gives 10 degree-days, so the storm strikes at 800, while the maize is silking.
static void fill_claim(Claim *claim, int rain_mm) {
  *claim = (Claim){.field = twelve_hectares, .crop = maize};
  claim->field.soil.layers.data = memcpy(claim->layers, loam, sizeof loam);
  claim->crop.stages.data = memcpy(claim->stages, maize_stages, sizeof maize_stages);
  for (size_t i = 0; i < season_days; i++) {
    claim->days[i].weather = (hailtwin_Weather){
        .low = DEGREES(15), .high = DEGREES(25), .rain = MM(rain_mm), .evaporation = MM(4)};
  }
  claim->days[storm_day - 1].hail.grain = PERCENT(25);
}

static hailtwin_AssessmentOrNotRipe assess(const Claim *claim, size_t days) {
  return hailtwin_assess(&claim->field, &claim->crop, (hailtwin_DaySlice){claim->days, days});
}

static void test_a_wet_year(void) {
  Claim claim;
  fill_claim(&claim, 6);
  hailtwin_AssessmentOrNotRipe result = assess(&claim, season_days);
  assert(result.kind == hailtwin_AssessmentOrNotRipe_ok);

  hailtwin_Losses losses = result.ok.losses;
  assert(result.ok.harvests.actual == 99000 && result.ok.harvests.without_hail == 132000);
  assert(losses.total == 33000 && losses.hail == 33000 && !losses.drought && !losses.shared);
  assert(result.ok.days.size == season_days);
  assert(result.ok.days.data[storm_day - 1].stage == silking);
  hailtwin_drop_Assessment(&result.ok);
}

static void test_an_unfinished_season(void) {
  Claim claim;
  fill_claim(&claim, 6);
  hailtwin_AssessmentOrNotRipe result = assess(&claim, 90);
  assert(result.kind == hailtwin_AssessmentOrNotRipe_failed);
  assert(result.failed.warmth == DEGREES(900) && result.failed.needed == DEGREES(1450));

  hailtwin_Assessment so_far =
      hailtwin_assess_so_far(&claim.field, &claim.crop, (hailtwin_DaySlice){claim.days, 90});
  assert(so_far.harvests.without_either == 63360 && so_far.losses.hail == 15840);
  hailtwin_drop_Assessment(&so_far);
}

// This once charged 98,514 kg to dry weather.
static void test_dry_soil_that_is_never_asked_for_water(void) {
  Claim claim;
  fill_claim(&claim, 0);
  claim.days[storm_day - 1].hail.grain = 0;
  for (size_t i = 0; i < COUNT(loam); i++) claim.layers[i].moisture = PERCENT(17);
  for (size_t i = 0; i < season_days; i++) claim.days[i].weather.evaporation = 0;

  hailtwin_AssessmentOrNotRipe result = assess(&claim, season_days);
  assert(result.kind == hailtwin_AssessmentOrNotRipe_ok);
  assert(result.ok.harvests.actual == 132000 && result.ok.losses.drought == 0);
  for (size_t i = 0; i < season_days; i++) {
    assert(result.ok.days.data[i].twins.actual.water_supply == hailtwin_whole);
  }
  hailtwin_drop_Assessment(&result.ok);
}

// The maize's roots stop at 1200 mm, so the result has a fourth layer, which stays as it was sown.
static void test_a_layer_that_goes_on_below_the_roots(void) {
  Claim claim;
  fill_claim(&claim, 0);
  claim.layers[2].bottom = MM(2000);

  hailtwin_AssessmentOrNotRipe result = assess(&claim, season_days);
  assert(result.kind == hailtwin_AssessmentOrNotRipe_ok);
  hailtwin_LayerList layers = result.ok.soil.layers;
  assert(layers.size == 4 && layers.data[2].bottom == MM(1200) && layers.data[3].bottom == MM(2000));
  hailtwin_IntList water = result.ok.days.data[season_days - 1].twins.actual.water;
  assert(water.size == 4 && water.data[3] == MM(800) * 28 / 100);
  hailtwin_drop_Assessment(&result.ok);
}

static void expect_refused(const Claim *claim, const char *reason) {
  hailtwin_DaySlice days = {claim->days, season_days};
  expect_every_call_refuses(&claim->field, &claim->crop, days, reason);
}

#define REFUSES(edit, type)                        \
  do {                                             \
    Claim claim;                                   \
    fill_claim(&claim, 6);                         \
    claim.edit;                                    \
    expect_refused(&claim, "isn't a valid " type); \
  } while (0)

static void test_bad_data(void) {
  REFUSES(field.area = -1, "SquareMeters");
  REFUSES(field.expected_yield = INT64_MAX, "KilogramsPerHectare");
  REFUSES(field.soil.layers.size = 0, "Soil");
  REFUSES(layers[1].bottom = claim.layers[0].bottom, "Soil");
  REFUSES(layers[2].wilting_point = PERCENT(30), "Layer");
  REFUSES(layers[0].bottom = 0, "Layer");
  REFUSES(crop.thirst = PERCENT(200) + 1, "Thirst");
  REFUSES(stages[0].ends_at = 0, "Stage");
  REFUSES(stages[5].root_depth = -1, "Depth");
  REFUSES(crop.top_temperature = DEGREES(10), "Crop");
  REFUSES(crop.stages.size = 0, "Crop");
  REFUSES(stages[2].ends_at = DEGREES(500), "Crop");
  REFUSES(stages[2].yield_built = PERCENT(11), "Crop");
  REFUSES(stages[5].yield_built = PERCENT(99), "Crop");
  REFUSES(stages[3].charts.leaves.losses.data[9] = 0, "Chart ");
  REFUSES(stages[0].charts.plants.losses.data[9] = PERCENT(99), "Charts");
  REFUSES(days[season_days - 1].weather.low = DEGREES(26), "Weather");
  REFUSES(days[0].weather.rain = -1, "DailyRain");
  REFUSES(days[0].weather.evaporation = -9999, "DailyEvaporation");
  REFUSES(days[storm_day - 1].hail.leaves = hailtwin_whole + 1, "Share");
}

static void expect_accepted(const Claim *claim) {
  hailtwin_AssessmentOrNotRipe result = assess(claim, season_days);
  assert(result.kind == hailtwin_AssessmentOrNotRipe_ok);
  hailtwin_drop_Assessment(&result.ok);

  hailtwin_DaySlice days = {claim->days, season_days};
  hailtwin_Assessment so_far = hailtwin_assess_so_far(&claim->field, &claim->crop, days);
  hailtwin_drop_Assessment(&so_far);

  hailtwin_ForecastOrNotRipe finished = forecast_no_further(&claim->field, &claim->crop, days);
  assert(finished.kind == hailtwin_ForecastOrNotRipe_ok);
  hailtwin_drop_Forecast(&finished.ok);
}

// The limits hold on every day, even once the crop is ripe.
static void test_the_limits_on_a_days_water(void) {
  for (size_t i = 0; i < season_days; i++) {
    Claim wettest;
    fill_claim(&wettest, 6);
    wettest.field.soil.intake = MM(10000);
    wettest.days[i].weather.rain = MM(900);
    wettest.days[i].weather.evaporation = MM(40);
    expect_accepted(&wettest);

    REFUSES(days[i].weather.rain = MM(900) + 1, "DailyRain");
    REFUSES(days[i].weather.evaporation = MM(40) + 1, "DailyEvaporation");
  }

  const int64_t markers[] = {MM(999), MM(9999) / 10, MM(9999), MM(99999) / 10, INT64_MAX};
  for (size_t i = 0; i < COUNT(markers); i++) {
    REFUSES(days[storm_day - 1].weather.rain = markers[i], "DailyRain");
    REFUSES(days[storm_day - 1].weather.evaporation = markers[i], "DailyEvaporation");
  }

  REFUSES(field.soil.intake = MM(10000) + 1, "DailyWater");
}

// On any day, even once the crop is ripe, a sighting has to be in the table, and no earlier than
// the day before's stage. Its stage has to begin within 362.5 degree-days of the day's warmth.
static void test_sightings_that_cant_be_right(void) {
  const int64_t stage_count = COUNT(maize_stages);
  Claim claim;
  fill_claim(&claim, 6);
  hailtwin_Assessment unseen = assess(&claim, season_days).ok;

  for (size_t day = 1; day <= season_days; day++) {
    int64_t earliest = day == 1 ? seedling : unseen.days.data[day - 2].stage;
    for (int64_t stage = 0; stage <= stage_count; stage++) {
      fill_claim(&claim, 6);
      see(claim.days, day, stage);
      int64_t ahead = (stage == 0 ? 0 : maize_stages[stage - 1].ends_at) - DEGREES(10 * day);
      if (earliest <= stage && stage < stage_count && ahead <= 36250) {
        expect_accepted(&claim);
      } else {
        expect_refused(&claim, "sightings_can_be_right");
      }
    }
  }
  hailtwin_drop_Assessment(&unseen);

  fill_claim(&claim, 6);
  see(claim.days, storm_day, -1);
  expect_refused(&claim, "isn't a valid Size");
  see(claim.days, storm_day, INT64_MAX);
  expect_refused(&claim, "isn't a valid Size");

  // The warmth alone would allow the second of these.
  fill_claim(&claim, 6);
  see(claim.days, 21, stretching);
  expect_accepted(&claim);
  see(claim.days, 22, leafing);
  expect_refused(&claim, "sightings_can_be_right");
}

// The maize has no grain until it silks, at 720 degree-days. It can lose the rest on any day.
static void test_grain_that_cant_be_lost(void) {
  for (size_t i = 0; i < season_days; i++) {
    Claim claim;
    fill_claim(&claim, 6);
    claim.days[i].hail = (hailtwin_Damage){.leaves = PERCENT(60), .plants = PERCENT(5)};
    expect_accepted(&claim);

    claim.days[i].hail.grain = 1;
    if (10 * (i + 1) >= 720) {
      expect_accepted(&claim);
    } else {
      expect_refused(&claim, "lost_grain_can_be_right");
    }
  }
}

static void test_a_wrong_sighting_is_named_before_an_earlier_days_grain(void) {
  Claim claim;
  fill_claim(&claim, 6);
  claim.days[0].hail.grain = 1;
  see(claim.days, storm_day, seedling);
  expect_refused(&claim, "sightings_can_be_right");
}

static void test_memory(void) {
  Claim claim;
  fill_claim(&claim, 1);
  hailtwin_Heap small = {.limit = 10000};
  assert(hailtwin_TRY(&small, assess(&claim, season_days)) == hailtwin_OUT_OF_MEMORY);

  hailtwin_Heap heap = {0};
  hailtwin_AssessmentOrNotRipe result;
  assert(hailtwin_TRY(&heap, result = assess(&claim, season_days)) == hailtwin_RETURNED);
  assert(heap.size > 0);
  hailtwin_free_heap(&heap);
  assert(heap.size == 0);
}

static void test_a_freed_heap_is_lost_until_it_is_zeroed(void) {
  Claim claim;
  fill_claim(&claim, 6);
  hailtwin_Heap heap = {0};
  hailtwin_AssessmentOrNotRipe result;
  assert(hailtwin_TRY(&heap, result = assess(&claim, season_days)) == hailtwin_RETURNED);
  assert(result.kind == hailtwin_AssessmentOrNotRipe_ok && result.ok.losses.hail == 33000);
  hailtwin_free_heap(&heap);
  assert(hailtwin_TRY(&heap, assess(&claim, season_days)) == hailtwin_HEAP_LOST);

  heap = (hailtwin_Heap){0};
  assert(hailtwin_TRY(&heap, result = assess(&claim, season_days)) == hailtwin_RETURNED);
  assert(result.kind == hailtwin_AssessmentOrNotRipe_ok && result.ok.losses.hail == 33000);
  hailtwin_free_heap(&heap);
}

static hailtwin_Losses losses_of(const Claim *claim) {
  hailtwin_AssessmentOrNotRipe result = assess(claim, season_days);
  assert(result.kind == hailtwin_AssessmentOrNotRipe_ok);
  hailtwin_Losses losses = result.ok.losses;
  hailtwin_drop_Assessment(&result.ok);
  return losses;
}

static Claim shared_claim;
static hailtwin_Weather shared_weather[season_days];
static const hailtwin_Outlook shared_year = {
    .weather = {shared_weather, season_days, 0}, .weight = 1};

static void *assess_repeatedly(void *expected) {
  for (int i = 0; i < 200; i++) {
    hailtwin_Losses losses = losses_of(&shared_claim);
    assert(memcmp(&losses, expected, sizeof losses) == 0);

    hailtwin_DaySlice known = {shared_claim.days, storm_day};
    hailtwin_ForecastOrNotRipe result = hailtwin_forecast(
        &shared_claim.field, &shared_claim.crop, known, (hailtwin_OutlookSlice){&shared_year, 1});
    assert(result.kind == hailtwin_ForecastOrNotRipe_ok);
    assert(memcmp(&result.ok.losses, expected, sizeof losses) == 0);
    hailtwin_drop_Forecast(&result.ok);
  }
  return NULL;
}

static void test_threads_share_tables(void) {
  fill_claim(&shared_claim, 1);
  for (size_t i = 0; i < season_days; i++) shared_weather[i] = shared_claim.days[i].weather;
  hailtwin_Losses expected = losses_of(&shared_claim);
  assert(expected.hail > 0 && expected.drought > 0 && expected.shared > 0);

  pthread_t threads[4];
  for (size_t i = 0; i < COUNT(threads); i++) {
    assert(pthread_create(&threads[i], NULL, assess_repeatedly, &expected) == 0);
  }
  for (size_t i = 0; i < COUNT(threads); i++) assert(pthread_join(threads[i], NULL) == 0);
}

// A century of the most extreme days, on the largest field, with 100 meters of soil in 100 layers.
static void test_the_largest_claim(void) {
  enum { day_count = 36500, layer_count = 100, stage_count = 1000 };
  static hailtwin_Day days[day_count];
  static hailtwin_Layer layers[layer_count];
  static hailtwin_Stage stages[stage_count];

  for (size_t i = 0; i < day_count; i++) {
    days[i].weather = (hailtwin_Weather){.low = DEGREES(-90), .high = DEGREES(70),
                                         .rain = i % 30 ? 0 : MM(900), .evaporation = MM(40)};
    days[i].hail = (hailtwin_Damage){.leaves = PERCENT(1), .plants = 100, .grain = 100};
  }
  for (size_t i = 0; i < layer_count; i++) {
    layers[i] = (hailtwin_Layer){
        .bottom = MM(1000 * (i + 1)), .field_capacity = PERCENT(90), .moisture = hailtwin_whole};
  }
  for (size_t i = 0; i < stage_count; i++) {
    stages[i] = maize_stages[0];
    stages[i].ends_at = DEGREES(100 * (i + 1));
    stages[i].yield_built = hailtwin_whole / stage_count * (i + 1);
    stages[i].cover = hailtwin_whole;
    stages[i].charts.grain = (hailtwin_Chart)ONE_FOR_ONE;
    stages[i].root_depth = MM(100000);
  }

  hailtwin_Field field = {.area = 10000000000, .expected_yield = 1000000,
                          .soil = {.layers = {layers, layer_count, 0}, .intake = MM(10000)}};
  hailtwin_Crop crop = maize;
  crop.thirst = PERCENT(200);
  crop.stages = (hailtwin_StageList){stages, stage_count, 0};

  hailtwin_AssessmentOrNotRipe result =
      hailtwin_assess(&field, &crop, (hailtwin_DaySlice){days, day_count});
  assert(result.kind == hailtwin_AssessmentOrNotRipe_ok && result.ok.days.size == day_count);

  hailtwin_Losses losses = result.ok.losses;
  assert(result.ok.harvests.without_either == 1000000000000);
  assert(losses.hail > 0 && losses.drought > 0);
  assert(losses.hail + losses.drought + losses.shared == losses.total);
  hailtwin_drop_Assessment(&result.ok);

  // The most outlooks, at the greatest weight, each finish the century's last ten days. The known
  // days are only grown once, and only their reports are kept.
  static hailtwin_Weather weather[day_count];
  static hailtwin_Outlook outlooks[hailtwin_max_outlooks];
  for (size_t i = 0; i < day_count; i++) weather[i] = days[i].weather;
  for (size_t i = 0; i < COUNT(outlooks); i++) {
    outlooks[i] = (hailtwin_Outlook){.weather = {weather, day_count, 0}, .weight = 1000};
  }

  hailtwin_DaySlice known = {days, day_count - 10};
  hailtwin_OutlookSlice years = {outlooks, COUNT(outlooks)};
  hailtwin_Heap heap = {.limit = 200 << 20};
  hailtwin_ForecastOrNotRipe finished;
  assert(hailtwin_TRY(&heap, finished = hailtwin_forecast(&field, &crop, known, years)) ==
         hailtwin_RETURNED);
  assert(finished.kind == hailtwin_ForecastOrNotRipe_ok);
  assert(finished.ok.harvests.without_either == 1000000000000);
  assert(memcmp(&finished.ok.losses, &finished.ok.outcomes.data[0].losses, sizeof losses) == 0);
  hailtwin_free_heap(&heap);
}

int main(void) {
  test_a_wet_year();
  test_an_unfinished_season();
  test_dry_soil_that_is_never_asked_for_water();
  test_a_layer_that_goes_on_below_the_roots();
  test_bad_data();
  test_the_limits_on_a_days_water();
  test_sightings_that_cant_be_right();
  test_grain_that_cant_be_lost();
  test_a_wrong_sighting_is_named_before_an_earlier_days_grain();
  test_memory();
  test_a_freed_heap_is_lost_until_it_is_zeroed();
  test_threads_share_tables();
  test_the_largest_claim();
  puts("the library's tests in C passed");
}
