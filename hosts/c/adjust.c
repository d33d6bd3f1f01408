// A small claims program. It reads a season from standard input, grows the field in maize.h, and
// prints its condition and its losses. Each line is one day, and lines that begin with # are notes:
//
//     LOW_C HIGH_C RAIN_MM EVAPORATION_MM [LEAVES_% PLANTS_% GRAIN_%] [STAGE]
//
// STAGE is the one that was seen in the field that day, as the report spells it.
//
// Given the names of other years' seasons, it forecasts instead. Those are outlooks of equal
// weight, and its input is the days known so far.
#define _POSIX_C_SOURCE 200809L

#include <stdio.h>
#include <stdlib.h>

#include "hailtwin.h"
#include "input.h"
#include "maize.h"
#include "refusal.h"
#include "report.h"

// Settles the claim for a finished season.
static bool adjust(const Input *input) {
  hailtwin_DaySlice days = {input->season.days, input->season.reading.count};

  // Outside hailtwin_TRY, a number that's out of range would abort the program.
  hailtwin_Heap heap = {0};
  hailtwin_AssessmentOrNotRipe result;
  if (hailtwin_TRY(&heap, result = hailtwin_assess(&twelve_hectares, &maize, days)) !=
      hailtwin_RETURNED) {
    report_stopped_call("can't assess this season", input);
    return false;
  }

  bool is_ripe = result.kind == hailtwin_AssessmentOrNotRipe_ok;
  if (is_ripe) {
    print_days(result.ok.days, days.data);
    putchar('\n');
    print_settlement(result.ok.harvests, result.ok.losses);
  } else {
    report_unripe("the crop isn't ripe: it has had", result.failed);
  }

  hailtwin_free_heap(&heap);  // This frees the result.
  return is_ripe;
}

// Forecasts the claim, by finishing the season in each other year's weather.
static bool forecast(const Input *input) {
  hailtwin_Outlook *years = calloc(input->year_count, sizeof *years);
  if (years == NULL) {
    fputs("out of memory\n", stderr);
    return false;
  }
  for (size_t i = 0; i < input->year_count; i++) {
    years[i] = as_outlook(&input->years[i], input->years[i].reading.count);
  }

  hailtwin_DaySlice known = {input->season.days, input->season.reading.count};
  hailtwin_OutlookSlice outlooks = {years, input->year_count};
  hailtwin_Heap heap = {0};
  hailtwin_ForecastOrNotRipe result;
  hailtwin_TryStatus status =
      hailtwin_TRY(&heap, result = hailtwin_forecast(&twelve_hectares, &maize, known, outlooks));
  free(years);
  if (status != hailtwin_RETURNED) {
    report_stopped_call("can't forecast this season", input);
    return false;
  }

  bool ripens = result.kind == hailtwin_ForecastOrNotRipe_ok;
  if (ripens) {
    print_days(result.ok.days, known.data);
    print_forecast(&result.ok, input->years);
  } else {
    report_unripe("the crop isn't ripe in any of these years: it has at most", result.failed);
  }

  hailtwin_free_heap(&heap);
  return ripens;
}

int main(int argc, char **argv) {
  Input input = {0};
  bool succeeded = read_input(&input, argv + 1, argc > 1 ? (size_t)argc - 1 : 0);
  if (succeeded) {
    succeeded = input.year_count == 0 ? adjust(&input) : forecast(&input);
  } else {
    report_first_problem(&input);
  }
  free_input(&input);

  if (fflush(stdout) != 0 || ferror(stdout)) {
    perror("can't write the report");
    return 1;
  }
  return succeeded ? 0 : 1;
}
