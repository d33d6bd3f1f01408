// How adjust.c says what's wrong with its input. The library names the rule that was broken but not
// the day, so this finds that day by asking about shorter seasons.
#ifndef REFUSAL_H
#define REFUSAL_H

#include <stdio.h>
#include <stdlib.h>
#include <string.h>

#include "hailtwin.h"
#include "input.h"
#include "maize.h"

// Returns the rule by which the library refuses the first `count` days of a Season or of a Year, or
// NULL if it accepts them.
typedef const char *RuleFinder(const void *days, size_t count);

static const char *rule_broken_by_season(const void *season, size_t count) {
  hailtwin_DaySlice days = first_days(season, count);
  hailtwin_Heap heap = {0};
  hailtwin_TryStatus status =
      hailtwin_TRY(&heap, hailtwin_assess_so_far(&twelve_hectares, &maize, days));
  hailtwin_free_heap(&heap);
  return status == hailtwin_PANICKED ? hailtwin_stopped() : NULL;
}

static const char *rule_broken_by_year(const void *year, size_t count) {
  hailtwin_Outlook outlook = as_outlook(year, count);
  hailtwin_OutlookSlice alone = {&outlook, 1};
  hailtwin_DaySlice none = {0};
  hailtwin_Heap heap = {0};
  hailtwin_TryStatus status =
      hailtwin_TRY(&heap, hailtwin_forecast(&twelve_hectares, &maize, none, alone));
  hailtwin_free_heap(&heap);
  return status == hailtwin_PANICKED ? hailtwin_stopped() : NULL;
}

// Returns the index of the first day that the library refuses, or `count`. Later days never mend an
// earlier one, so it searches by halves.
static size_t first_refused_day(RuleFinder *broken_rule, const void *days, size_t count) {
  size_t accepted = 0, refused = count;
  if (broken_rule(days, refused) == NULL) return count;
  if (broken_rule(days, accepted) != NULL) return count;  // The tables are at fault.

  while (refused - accepted > 1) {
    size_t middle = accepted + (refused - accepted) / 2;
    if (broken_rule(days, middle) == NULL) {
      accepted = middle;
    } else {
      refused = middle;
    }
  }
  return accepted;
}

static void explain_sighting(const Season *season, size_t day, hailtwin_DayReportList reports) {
  int64_t seen = season->days[day].seen_stage.value;
  const char *stage = maize_stage_names[seen];
  for (size_t i = 0; i < day; i++) {
    if (reports.data[i].stage <= seen) continue;
    fprintf(stderr, "the crop passed %s on line %zu, and can't go back\n", stage,
            season->reading.lines[i]);
    return;
  }
  fprintf(stderr, "the stage is too far ahead of the warmth, so %s can't be right\n", stage);
}

// Says why the library refuses a day. To learn the crop's stages, it grows a copy of the season up
// to that day, with the fault taken out.
static void explain_refusal(const Season *season, size_t day) {
  const char *rule = rule_broken_by_season(season, day + 1);
  bool is_sighting = strstr(rule, "sightings_can_be_right") != NULL;
  if (!is_sighting && strstr(rule, "lost_grain_can_be_right") == NULL) {
    fprintf(stderr, "can't use this day: %s\n", rule);
    return;
  }

  hailtwin_Day *mended = malloc((day + 1) * sizeof *mended);
  if (mended == NULL) {
    fputs("this day is refused, but can't say why: out of memory\n", stderr);
    return;
  }
  memcpy(mended, season->days, (day + 1) * sizeof *mended);
  mended[day].hail.grain = 0;
  if (is_sighting) mended[day].seen_stage.is_some = false;

  hailtwin_DaySlice days = {mended, day + 1};
  hailtwin_Heap heap = {0};
  hailtwin_Assessment so_far;
  if (hailtwin_TRY(&heap, so_far = hailtwin_assess_so_far(&twelve_hectares, &maize, days)) !=
      hailtwin_RETURNED) {
    fprintf(stderr, "this day is refused, but can't say why: %s\n", hailtwin_stopped());
  } else if (is_sighting) {
    explain_sighting(season, day, so_far.days);
  } else {
    fprintf(stderr, "grain can't be lost while %s, so the stage or the figure is wrong\n",
            maize_stage_names[so_far.days.data[day].stage]);
  }
  hailtwin_free_heap(&heap);
  free(mended);
}

static bool report_season_problem(const Season *season) {
  const Reading *reading = &season->reading;
  size_t day = first_refused_day(rule_broken_by_season, season, reading->count);
  if (day < reading->count) {
    fprintf(stderr, "line %zu: ", reading->lines[day]);
    explain_refusal(season, day);
    return true;
  }

  if (reading->problem[0] == '\0') return false;
  fprintf(stderr, "%s\n", reading->problem);
  return true;
}

static bool report_year_problem(const Year *year) {
  const Reading *reading = &year->reading;
  size_t day = first_refused_day(rule_broken_by_year, year, reading->count);
  if (day < reading->count) {
    fprintf(stderr, "%s: line %zu: can't use this day: %s\n", year->name, reading->lines[day],
            rule_broken_by_year(year, day + 1));
    return true;
  }

  if (reading->problem[0] == '\0') return false;
  fprintf(stderr, "%s: %s\n", year->name, reading->problem);
  return true;
}

// Reports the first refused day or unreadable line, in the order read. Returns false if there's
// none.
static bool report_first_problem(const Input *input) {
  if (report_season_problem(&input->season)) return true;
  for (size_t i = 0; i < input->year_count; i++) {
    if (report_year_problem(&input->years[i])) return true;
  }
  return false;
}

// Says why a call stopped. If no line is at fault, that's `problem` and the library's own reason.
static void report_stopped_call(const char *problem, const Input *input) {
  if (!report_first_problem(input)) fprintf(stderr, "%s: %s\n", problem, hailtwin_stopped());
}

#endif
