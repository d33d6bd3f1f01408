// How adjust.c prints what the library returns.
#ifndef REPORT_H
#define REPORT_H

#include <inttypes.h>
#include <stdio.h>

#include "hailtwin.h"
#include "input.h"
#include "maize.h"

static double as_percent(int64_t share) { return (double)share / hailtwin_percent; }

static void print_condition(const hailtwin_Condition *condition) {
  int64_t water = 0;
  for (size_t i = 0; i < condition->water.size; i++) water += condition->water.data[i];
  printf(" | %5.0f%% %4.0f mm %5.0f%%", as_percent(condition->leaves),
         (double)water / hailtwin_millimeter, as_percent(condition->water_supply));
}

// Prints every tenth day, the last, and each that had hail.
static void print_days(hailtwin_DayReportList reports, const hailtwin_Day *days) {
  puts("               | the field             | its undamaged twin");
  puts("day stage      | leaves    soil supply | leaves    soil supply");
  for (size_t i = 0; i < reports.size; i++) {
    const hailtwin_DayReport *report = &reports.data[i];
    bool had_hail = days[i].hail.leaves || days[i].hail.plants || days[i].hail.grain;
    if (!had_hail && (i + 1) % 10 != 0 && i + 1 != reports.size) continue;

    printf("%3zu %-10s", i + 1, maize_stage_names[report->stage]);
    print_condition(&report->twins.actual);
    print_condition(&report->twins.without_hail);
    if (had_hail) printf("  hail: %.1f%% lost for good", as_percent(report->hail_harm));
    putchar('\n');
  }
}

static void print_weight(const char *label, int64_t kilograms) {
  printf("%-28s %7" PRId64 " kg\n", label, kilograms);
}

static void print_settlement(hailtwin_TwinsKilograms harvests, hailtwin_Losses losses) {
  print_weight("Harvest", harvests.actual);
  print_weight("  without the hail", harvests.without_hail);
  print_weight("  without the dry weather", harvests.without_drought);
  print_weight("  without either", harvests.without_either);
  print_weight("Loss", losses.total);
  print_weight("  to hail", losses.hail);
  print_weight("  to dry weather", losses.drought);
  print_weight("  shared", losses.shared);
}

static void print_hail_loss(const char *label, hailtwin_OutcomeList outcomes, const Year *years,
                            size_t i) {
  printf("%-28s %7" PRId64 " kg  %s\n", label, outcomes.data[i].losses.hail, years[i].name);
}

static void print_forecast(const hailtwin_Forecast *forecast, const Year *years) {
  puts("\nFORECAST: the expected settlement, if there's no more hail");
  print_settlement(forecast->harvests, forecast->losses);

  putchar('\n');
  print_hail_loss("Low hail loss", forecast->outcomes, years, forecast->low);
  print_hail_loss("Middle hail loss", forecast->outcomes, years, forecast->middle);
  print_hail_loss("High hail loss", forecast->outcomes, years, forecast->high);

  // Each year's weight is 1.
  printf("%" PRId64 " of %zu years didn't ripen\n", forecast->unripe_weight,
         forecast->outcomes.size);
  for (size_t i = 0; i < forecast->outcomes.size; i++) {
    if (forecast->outcomes.data[i].ripened_on.is_some) continue;
    printf("  %s: %zu days\n", years[i].name, years[i].reading.count);
  }
}

static void report_unripe(const char *problem, hailtwin_NotRipe crop) {
  fprintf(stderr, "%s %" PRId64 " of %" PRId64 " degree-days\n", problem,
          crop.warmth / hailtwin_degree, crop.needed / hailtwin_degree);
}

#endif
