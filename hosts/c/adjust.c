// A small claims program. It reads a season from standard input, grows the field in maize.h, and
// prints its condition and its losses. Each line is one day, and lines that begin with # are notes:
//
//     LOW_C HIGH_C RAIN_MM EVAPORATION_MM [LEAVES_% PLANTS_% GRAIN_%]
#define _POSIX_C_SOURCE 200809L

#include <inttypes.h>
#include <math.h>
#include <stdio.h>
#include <stdlib.h>
#include <string.h>

#include "hailtwin.h"
#include "maize.h"

enum { weather_columns = 4, all_columns = 7 };

static const char blanks[] = " \t\r\n";

// This only makes sure that each number fits in an int64_t. The library checks their ranges.
static bool parse_day(const char *line, hailtwin_Day *day) {
  static const double units[all_columns] = {
      hailtwin_degree,  hailtwin_degree,  hailtwin_millimeter, hailtwin_millimeter,
      hailtwin_percent, hailtwin_percent, hailtwin_percent,
  };
  int64_t values[all_columns] = {0};
  size_t count = 0;

  while (*(line += strspn(line, blanks)) != '\0') {
    if (count == all_columns) return false;
    char *end;
    double value = strtod(line, &end) * units[count];
    if (end != line + strcspn(line, blanks) || !(fabs(value) < 0x1p63)) return false;
    values[count++] = llround(value);
    line = end;
  }

  *day = (hailtwin_Day){
      .weather = {.low = values[0], .high = values[1], .rain = values[2], .evaporation = values[3]},
      .hail = {.leaves = values[4], .plants = values[5], .grain = values[6]},
  };
  return count == weather_columns || count == all_columns;
}

// Adds to `*days`, which the caller frees. Says why and returns false if it can't read them all.
static bool read_days(hailtwin_Day **days, size_t *count) {
  char *line = NULL;
  size_t line_capacity = 0, line_number = 0, capacity = 0;
  ssize_t length;
  const char *problem = NULL;

  while (problem == NULL && (length = getline(&line, &line_capacity, stdin)) >= 0) {
    line_number++;
    if (strlen(line) != (size_t)length) {  // What follows it, such as a storm, would go unread.
      problem = "has a zero byte";
      break;
    }
    if (line[0] == '#' || line[strspn(line, blanks)] == '\0') continue;
    if (*count == capacity) {
      capacity = 2 * capacity + 64;
      hailtwin_Day *larger = realloc(*days, capacity * sizeof **days);
      if (larger == NULL) {
        problem = "out of memory";
        break;
      }
      *days = larger;
    }
    if (!parse_day(line, &(*days)[(*count)++])) problem = "expected 4 or 7 numbers";
  }

  free(line);
  if (problem == NULL && !feof(stdin)) problem = "can't read any further";
  if (problem != NULL) fprintf(stderr, "line %zu: %s\n", line_number, problem);
  return problem == NULL;
}

static double as_percent(int64_t share) { return (double)share / hailtwin_percent; }

static void print_condition(const hailtwin_Condition *condition) {
  int64_t water = 0;
  for (size_t i = 0; i < condition->water.size; i++) water += condition->water.data[i];
  printf(" | %5.0f%% %4.0f mm %5.0f%%", as_percent(condition->leaves),
         (double)water / hailtwin_millimeter, as_percent(condition->water_supply));
}

// Prints every tenth day, the last, and each that had hail.
static void print_days(hailtwin_DayReportList reports, const hailtwin_Day *days) {
  puts("               | the field             | its undamaged twin");
  puts("day stage      | leaves    soil supply | leaves    soil supply");
  for (size_t i = 0; i < reports.size; i++) {
    const hailtwin_DayReport *report = &reports.data[i];
    bool had_hail = days[i].hail.leaves || days[i].hail.plants || days[i].hail.grain;
    if (!had_hail && (i + 1) % 10 != 0 && i + 1 != reports.size) continue;

    printf("%3zu %-10s", i + 1, maize_stage_names[report->stage]);
    print_condition(&report->twins.actual);
    print_condition(&report->twins.without_hail);
    if (had_hail) printf("  hail: %.1f%% lost for good", as_percent(report->hail_harm));
    putchar('\n');
  }
}

static void print_weight(const char *label, int64_t kilograms) {
  printf("%-28s %7" PRId64 " kg\n", label, kilograms);
}

static void print_settlement(const hailtwin_Assessment *assessment) {
  putchar('\n');
  print_weight("Harvest", assessment->harvests.actual);
  print_weight("  without the hail", assessment->harvests.without_hail);
  print_weight("  without the dry weather", assessment->harvests.without_drought);
  print_weight("  without either", assessment->harvests.without_either);
  print_weight("Loss", assessment->losses.total);
  print_weight("  to hail", assessment->losses.hail);
  print_weight("  to dry weather", assessment->losses.drought);
  print_weight("  shared", assessment->losses.shared);
}

static bool adjust(hailtwin_DaySlice days) {
  // Outside hailtwin_TRY, a number that's out of range would abort the program.
  hailtwin_Heap heap = {0};
  hailtwin_AssessmentOrNotRipe result;
  if (hailtwin_TRY(&heap, result = hailtwin_assess(&twelve_hectares, &maize, days)) !=
      hailtwin_RETURNED) {
    fprintf(stderr, "can't assess this season: %s\n", hailtwin_stopped());
    return false;
  }

  bool is_ripe = result.kind == hailtwin_AssessmentOrNotRipe_ok;
  if (is_ripe) {
    print_days(result.ok.days, days.data);
    print_settlement(&result.ok);
  } else {
    fprintf(stderr, "the crop isn't ripe: it has had %" PRId64 " of %" PRId64 " degree-days\n",
            result.failed.warmth / hailtwin_degree, result.failed.needed / hailtwin_degree);
  }

  hailtwin_free_heap(&heap);  // This frees the result.
  return is_ripe;
}

int main(void) {
  hailtwin_Day *days = NULL;
  size_t count = 0;
  bool succeeded = read_days(&days, &count) && adjust((hailtwin_DaySlice){days, count});
  free(days);
  if (fflush(stdout) != 0 || ferror(stdout)) {
    perror("can't write the report");
    return 1;
  }
  return succeeded ? 0 : 1;
}
