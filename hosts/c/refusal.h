// How adjust.c says what's wrong with its input. The library names the rule that was broken but not
// the day, so this finds that day by asking about shorter seasons.
#ifndef REFUSAL_H
#define REFUSAL_H

#include <stdio.h>
#include <string.h>

#include "hailtwin.h"
#include "input.h"
#include "maize.h"

// Returns the rule by which the library refuses a season's first `count` days, or NULL.
static const char *broken_rule(const Season *season, size_t count) {
  hailtwin_Heap heap = {0};
  hailtwin_TryStatus status;
  if (season->name == NULL) {
    hailtwin_DaySlice days = first_days(season, count);
    status = hailtwin_TRY(&heap, hailtwin_assess_so_far(&twelve_hectares, &maize, days));
  } else {
    hailtwin_Outlook outlook = as_outlook(season, count);
    hailtwin_OutlookSlice alone = {&outlook, 1};
    hailtwin_DaySlice none = {0};
    status = hailtwin_TRY(&heap, hailtwin_forecast(&twelve_hectares, &maize, none, alone));
  }
  hailtwin_free_heap(&heap);
  return status == hailtwin_PANICKED ? hailtwin_stopped() : NULL;
}

// Returns the index of the first day that the library refuses, or the season's count. Later days
// never mend an earlier one, so it searches by halves.
static size_t first_refused_day(const Season *season) {
  size_t accepted = 0, refused = season->count;
  if (broken_rule(season, refused) == NULL) return season->count;
  if (broken_rule(season, accepted) != NULL) return season->count;  // The tables are at fault.

  while (refused - accepted > 1) {
    size_t middle = accepted + (refused - accepted) / 2;
    if (broken_rule(season, middle) == NULL) {
      accepted = middle;
    } else {
      refused = middle;
    }
  }
  return accepted;
}

static void explain_sighting(const Season *season, size_t day, hailtwin_DayReportList reports) {
  int64_t seen = season->days[day].seen_stage.value;
  const char *stage = maize_stage_names[seen];
  for (size_t i = 0; i < day; i++) {
    if (reports.data[i].stage <= seen) continue;
    fprintf(stderr, "the crop passed %s on line %zu, and can't go back\n", stage, season->lines[i]);
    return;
  }
  fprintf(stderr, "the stage is too far ahead of the warmth, so %s can't be right\n", stage);
}

// Says why the library refuses a day. To learn the crop's stages, it takes the fault out of that
// day, and grows the season up to there.
static void explain_refusal(Season *season, size_t day) {
  const char *rule = broken_rule(season, day + 1);
  bool is_sighting = strstr(rule, "sightings_can_be_right") != NULL;
  if (!is_sighting && strstr(rule, "lost_grain_can_be_right") == NULL) {
    fprintf(stderr, "can't use this day: %s\n", rule);
    return;
  }

  season->days[day].hail.grain = 0;
  if (is_sighting) season->days[day].seen_stage.is_some = false;
  hailtwin_DaySlice days = first_days(season, day + 1);
  hailtwin_Heap heap = {0};
  hailtwin_Assessment so_far;
  if (hailtwin_TRY(&heap, so_far = hailtwin_assess_so_far(&twelve_hectares, &maize, days)) !=
      hailtwin_RETURNED) {
    fprintf(stderr, "this day is refused, but can't say why: %s\n", hailtwin_stopped());
  } else if (is_sighting) {
    explain_sighting(season, day, so_far.days);
  } else {
    fprintf(stderr, "grain can't be lost while %s, so the stage or the figure is wrong\n",
            maize_stage_names[so_far.days.data[day].stage]);
  }
  hailtwin_free_heap(&heap);
}

// Reports the first refused day or unreadable line, in the order read. Returns false if there's
// none.
static bool report_first_problem(Season *seasons, size_t count) {
  for (Season *season = seasons; season < seasons + count; season++) {
    size_t day = first_refused_day(season);
    if (day == season->count && season->problem[0] == '\0') continue;

    if (season->name != NULL) fprintf(stderr, "%s: ", season->name);
    if (day < season->count) {
      fprintf(stderr, "line %zu: ", season->lines[day]);
      explain_refusal(season, day);
    } else {
      fprintf(stderr, "%s\n", season->problem);
    }
    return true;
  }
  return false;
}

#endif
