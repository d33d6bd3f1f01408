// What the tests in C share. Days are counted from 1, as the owner counts them.
#ifndef TESTING_H
#define TESTING_H

#undef NDEBUG
#include <assert.h>
#include <string.h>

#include "hailtwin.h"
#include "maize.h"

// The stages in maize.h.
enum { seedling, leafing, stretching, silking, filling, denting };

static inline void see(hailtwin_Day *days, size_t day, int64_t stage) {
  days[day - 1].seen_stage = (hailtwin_IntOrNone){.is_some = true, .value = stage};
}

static inline bool harvests_are(hailtwin_TwinsKilograms harvests, int64_t actual,
                                int64_t without_hail, int64_t without_drought,
                                int64_t without_either) {
  return harvests.actual == actual && harvests.without_hail == without_hail &&
         harvests.without_drought == without_drought && harvests.without_either == without_either;
}

// Expects the library to refuse a call, with a message that contains `reason`.
#define EXPECT_REFUSAL(call, reason)                        \
  do {                                                      \
    hailtwin_Heap heap = {0};                               \
    assert(hailtwin_TRY(&heap, call) == hailtwin_PANICKED); \
    assert(strstr(hailtwin_stopped(), reason) != NULL);     \
  } while (0)

// Forecasts with one outlook, which adds no days to the known ones.
static inline hailtwin_ForecastOrNotRipe forecast_no_further(const hailtwin_Field *field,
                                                             const hailtwin_Crop *crop,
                                                             hailtwin_DaySlice known) {
  hailtwin_Outlook outlook = {.weight = 1};
  return hailtwin_forecast(field, crop, known, (hailtwin_OutlookSlice){&outlook, 1});
}

static inline void expect_every_call_refuses(const hailtwin_Field *field, const hailtwin_Crop *crop,
                                             hailtwin_DaySlice days, const char *reason) {
  EXPECT_REFUSAL(hailtwin_assess(field, crop, days), reason);
  EXPECT_REFUSAL(hailtwin_assess_so_far(field, crop, days), reason);
  EXPECT_REFUSAL(forecast_no_further(field, crop, days), reason);
}

#endif
