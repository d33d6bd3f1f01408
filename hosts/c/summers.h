// The sample summer in dry-summer.txt, and the others that the tests make from it.
#ifndef SUMMERS_H
#define SUMMERS_H

#include <math.h>
#include <stdio.h>

#include "testing.h"

enum { summer_days = 143 };

typedef struct {
  hailtwin_Day days[summer_days];
} Summer;

// Only the sample has a storm. A test that needs to change one of these takes a copy.
static Summer sample, dry, wet, rainless, cool;

static inline hailtwin_DaySlice first_days(const Summer *summer, size_t count) {
  return (hailtwin_DaySlice){summer->days, count};
}

static inline hailtwin_DaySlice all_days(const Summer *summer) {
  return first_days(summer, summer_days);
}

static inline hailtwin_Day parse_sample_day(const char *line) {
  double low, high, rain, evaporation, leaves = 0, plants = 0, grain = 0;
  assert(sscanf(line, "%lf %lf %lf %lf %lf %lf %lf", &low, &high, &rain, &evaporation, &leaves,
                &plants, &grain) >= 4);
  return (hailtwin_Day){
      .weather = {.low = llround(low * hailtwin_degree),
                  .high = llround(high * hailtwin_degree),
                  .rain = llround(rain * hailtwin_millimeter),
                  .evaporation = llround(evaporation * hailtwin_millimeter)},
      .hail = {.leaves = PERCENT(leaves), .plants = PERCENT(plants), .grain = PERCENT(grain)},
  };
}

// Reads the sample from standard input, and makes the other summers.
static inline void read_summers(void) {
  char line[200];
  size_t count = 0;
  while (fgets(line, sizeof line, stdin) != NULL) {
    if (line[0] == '#') continue;
    assert(count < summer_days);
    sample.days[count++] = parse_sample_day(line);
  }
  assert(count == summer_days);

  for (size_t i = 0; i < summer_days; i++) {
    dry.days[i] = (hailtwin_Day){.weather = sample.days[i].weather};
    wet.days[i] = rainless.days[i] = cool.days[i] = dry.days[i];
    wet.days[i].weather.rain = MM(20);
    rainless.days[i].weather.rain = 0;
    cool.days[i].weather.low -= DEGREES(4);
    cool.days[i].weather.high -= DEGREES(4);
  }
}

#endif
