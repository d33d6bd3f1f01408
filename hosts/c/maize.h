// The tables that a claims program would keep. These are illustrations, and no insurer's.
#ifndef MAIZE_H
#define MAIZE_H

#include "hailtwin.h"

#define PERCENT(n) ((int64_t)((n) * (double)hailtwin_percent + 0.5))
#define DEGREES(n) ((int64_t)(n) * hailtwin_degree)
#define MM(n) ((int64_t)(n) * hailtwin_millimeter)
#define COUNT(array) (sizeof(array) / sizeof((array)[0]))

// The percent of the harvest that's lost for good at 10, 20, ... 100 percent damage.
#define CHART(a, b, c, d, e, f, g, h, i, j)                                                  \
  {.losses = {{PERCENT(a), PERCENT(b), PERCENT(c), PERCENT(d), PERCENT(e), PERCENT(f),       \
               PERCENT(g), PERCENT(h), PERCENT(i), PERCENT(j)}}}
#define NO_LOSS CHART(0, 0, 0, 0, 0, 0, 0, 0, 0, 0)
#define ONE_FOR_ONE CHART(10, 20, 30, 40, 50, 60, 70, 80, 90, 100)
#define NEIGHBORS_FILL_IN CHART(3, 7, 12, 18, 26, 35, 47, 61, 78, 100)

static const char *const maize_stage_names[] = {
    "seedling", "leafing", "stretching", "silking", "filling", "denting",
};

static hailtwin_Stage maize_stages[] = {
    {.ends_at = DEGREES(250), .yield_built = PERCENT(2), .cover = PERCENT(15),
     .root_depth = MM(400), .regrowth = PERCENT(1), .drought_harm = 0,
     .charts = {.leaves = NO_LOSS, .plants = NEIGHBORS_FILL_IN, .grain = NO_LOSS}},
    {.ends_at = DEGREES(500), .yield_built = PERCENT(12), .cover = PERCENT(65),
     .root_depth = MM(800), .regrowth = PERCENT(0.4), .drought_harm = PERCENT(0.02),
     .charts = {.leaves = CHART(0, 0, 0, 1, 2, 4, 6, 8, 10, 12),
                .plants = NEIGHBORS_FILL_IN, .grain = NO_LOSS}},
    {.ends_at = DEGREES(720), .yield_built = PERCENT(30), .cover = PERCENT(95),
     .root_depth = MM(1100), .regrowth = PERCENT(0.15), .drought_harm = PERCENT(0.05),
     .charts = {.leaves = CHART(0, 1, 3, 6, 10, 15, 21, 28, 36, 45),
                .plants = ONE_FOR_ONE, .grain = NO_LOSS}},
    {.ends_at = DEGREES(900), .yield_built = PERCENT(48), .cover = PERCENT(95),
     .root_depth = MM(1200), .regrowth = 0, .drought_harm = PERCENT(0.25),
     .charts = {.leaves = CHART(0, 1, 3, 7, 12, 20, 31, 46, 66, 95),
                .plants = ONE_FOR_ONE, .grain = ONE_FOR_ONE}},
    {.ends_at = DEGREES(1250), .yield_built = PERCENT(88), .cover = PERCENT(85),
     .root_depth = MM(1200), .regrowth = 0, .drought_harm = PERCENT(0.03),
     .charts = {.leaves = CHART(0, 0, 1, 2, 4, 7, 10, 14, 19, 25),
                .plants = ONE_FOR_ONE, .grain = ONE_FOR_ONE}},
    {.ends_at = DEGREES(1450), .yield_built = PERCENT(100), .cover = PERCENT(35),
     .root_depth = MM(1200), .regrowth = 0, .drought_harm = 0,
     .charts = {.leaves = NO_LOSS, .plants = ONE_FOR_ONE, .grain = ONE_FOR_ONE}},
};

_Static_assert(COUNT(maize_stage_names) == COUNT(maize_stages), "each stage needs a name");

// A list of the caller's own has a capacity of 0, so the library only reads it.
static const hailtwin_Crop maize = {
    .base_temperature = DEGREES(10),
    .top_temperature = DEGREES(30),
    .thirst = PERCENT(115),
    .easy_water = PERCENT(55),
    .stages = {.data = maize_stages, .size = COUNT(maize_stages), .capacity = 0},
};

static hailtwin_Layer loam[] = {
    {.bottom = MM(150), .wilting_point = PERCENT(12), .field_capacity = PERCENT(30),
     .moisture = PERCENT(26)},
    {.bottom = MM(600), .wilting_point = PERCENT(14), .field_capacity = PERCENT(31),
     .moisture = PERCENT(29)},
    {.bottom = MM(1200), .wilting_point = PERCENT(15), .field_capacity = PERCENT(30),
     .moisture = PERCENT(28)},
};

static const hailtwin_Field twelve_hectares = {
    .area = 120000,
    .expected_yield = 11000,
    .soil = {.layers = {.data = loam, .size = COUNT(loam), .capacity = 0}, .intake = MM(40)},
};

#endif
