// A small claims program. It reads a season from standard input, grows the field in maize.h, and
// prints its condition and its losses. Each line is one day, and lines that begin with # are notes:
//
//     LOW_C HIGH_C RAIN_MM EVAPORATION_MM [LEAVES_% PLANTS_% GRAIN_%] [STAGE]
//
// STAGE is the one that was seen in the field that day, as the report spells it.
//
// Given the names of other years' seasons, it forecasts instead. Those are outlooks of equal
// weight, and its input is the days known so far.
#define _POSIX_C_SOURCE 200809L

#include <stdio.h>
#include <stdlib.h>

#include "hailtwin.h"
#include "input.h"
#include "maize.h"
#include "refusal.h"
#include "report.h"

static bool adjust(Season *season) {
  hailtwin_DaySlice days = first_days(season, season->count);

  // Outside hailtwin_TRY, a number that's out of range would abort the program.
  hailtwin_Heap heap = {0};
  hailtwin_AssessmentOrNotRipe result;
  if (hailtwin_TRY(&heap, result = hailtwin_assess(&twelve_hectares, &maize, days)) !=
      hailtwin_RETURNED) {
    if (report_first_problem(season, 1)) return false;
    fprintf(stderr, "can't assess this season: %s\n", hailtwin_stopped());
    return false;
  }

  bool is_ripe = result.kind == hailtwin_AssessmentOrNotRipe_ok;
  if (is_ripe) {
    print_days(result.ok.days, days.data);
    putchar('\n');
    print_settlement(result.ok.harvests, result.ok.losses);
  } else {
    report_unripe("the crop isn't ripe: it has had", result.failed);
  }

  hailtwin_free_heap(&heap);  // This frees the result.
  return is_ripe;
}

// `seasons` has the known days, and then each outlook's file.
static bool forecast(Season *seasons, hailtwin_OutlookSlice outlooks, char **names) {
  hailtwin_DaySlice known = first_days(&seasons[0], seasons[0].count);
  hailtwin_Heap heap = {0};
  hailtwin_ForecastOrNotRipe result;
  if (hailtwin_TRY(&heap, result = hailtwin_forecast(&twelve_hectares, &maize, known, outlooks)) !=
      hailtwin_RETURNED) {
    if (report_first_problem(seasons, 1 + outlooks.size)) return false;
    fprintf(stderr, "can't forecast this season: %s\n", hailtwin_stopped());
    return false;
  }

  bool ripens = result.kind == hailtwin_ForecastOrNotRipe_ok;
  if (ripens) {
    print_days(result.ok.days, known.data);
    print_forecast(&result.ok, outlooks.data, names);
  } else {
    report_unripe("the crop isn't ripe in any of these years: it has at most", result.failed);
  }

  hailtwin_free_heap(&heap);
  return ripens;
}

static bool forecast_from_files(Season *seasons, size_t count, char **names) {
  hailtwin_Outlook *outlooks = calloc(count - 1, sizeof *outlooks);
  if (outlooks == NULL) {
    fputs("out of memory\n", stderr);
    return false;
  }

  for (size_t i = 1; i < count; i++) outlooks[i - 1] = as_outlook(&seasons[i], seasons[i].count);
  bool succeeded = forecast(seasons, (hailtwin_OutlookSlice){outlooks, count - 1}, names);
  free(outlooks);
  return succeeded;
}

int main(int argc, char **argv) {
  size_t count = argc > 1 ? (size_t)argc : 1;
  Season *seasons = calloc(count, sizeof *seasons);  // Standard input's, and then each file's.
  if (seasons == NULL) {
    fputs("out of memory\n", stderr);
    return 1;
  }

  bool succeeded = read_seasons(seasons, count, argv);
  if (succeeded) {
    succeeded = count > 1 ? forecast_from_files(seasons, count, argv + 1) : adjust(seasons);
  } else {
    report_first_problem(seasons, count);
  }

  for (size_t i = 0; i < count; i++) {
    free(seasons[i].lines);
    free(seasons[i].days);
    free(seasons[i].weather);
  }
  free(seasons);
  if (fflush(stdout) != 0 || ferror(stdout)) {
    perror("can't write the report");
    return 1;
  }
  return succeeded ? 0 : 1;
}
