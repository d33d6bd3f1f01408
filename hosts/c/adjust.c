// A small claims program. It reads a season from standard input, grows the field in maize.h, and
// prints its condition and its losses. Each line is one day, and lines that begin with # are notes:
//
//     LOW_C HIGH_C RAIN_MM EVAPORATION_MM [LEAVES_% PLANTS_% GRAIN_%] [STAGE]
//
// STAGE is the one that was seen in the field that day, as the report spells it.
//
// Given the names of other years' seasons, it forecasts instead. Those are outlooks of equal
// weight, and its input is the days known so far.
#define _POSIX_C_SOURCE 200809L

#include <errno.h>
#include <inttypes.h>
#include <math.h>
#include <stdio.h>
#include <stdlib.h>
#include <string.h>

#include "hailtwin.h"
#include "maize.h"

enum { weather_columns = 4, all_columns = 7 };

static const char blanks[] = " \t\r\n";

// Returns the stage that the rest of a line names, if that's all that it has.
static hailtwin_IntOrNone parse_stage(const char *rest) {
  for (size_t i = 0; i < COUNT(maize_stage_names); i++) {
    size_t length = strlen(maize_stage_names[i]);
    if (strncmp(rest, maize_stage_names[i], length) != 0) continue;
    if (rest[length + strspn(rest + length, blanks)] != '\0') continue;
    return (hailtwin_IntOrNone){.is_some = true, .value = (int64_t)i};
  }
  return (hailtwin_IntOrNone){.is_some = false};
}

// This only makes sure that each number fits in an int64_t. The library checks their ranges.
static bool parse_day(const char *line, hailtwin_Day *day) {
  static const double units[all_columns] = {
      hailtwin_degree,  hailtwin_degree,  hailtwin_millimeter, hailtwin_millimeter,
      hailtwin_percent, hailtwin_percent, hailtwin_percent,
  };
  int64_t values[all_columns] = {0};
  size_t count = 0;
  hailtwin_IntOrNone seen_stage = {.is_some = false};

  while (*(line += strspn(line, blanks)) != '\0') {
    if (count == weather_columns || count == all_columns) seen_stage = parse_stage(line);
    if (seen_stage.is_some) break;
    if (count == all_columns) return false;
    char *end;
    double value = strtod(line, &end) * units[count];
    if (end != line + strcspn(line, blanks) || !(fabs(value) < 0x1p63)) return false;
    values[count++] = llround(value);
    line = end;
  }

  *day = (hailtwin_Day){
      .weather = {.low = values[0], .high = values[1], .rain = values[2], .evaporation = values[3]},
      .hail = {.leaves = values[4], .plants = values[5], .grain = values[6]},
      .seen_stage = seen_stage,
  };
  return count == weather_columns || count == all_columns;
}

// Adds to `*days`, which the caller frees. Says why and returns false if it can't read them all.
// Standard input's `name` is NULL.
static bool read_days(FILE *file, const char *name, hailtwin_Day **days, size_t *count) {
  char *line = NULL;
  size_t line_capacity = 0, line_number = 0, capacity = 0;
  ssize_t length;
  const char *problem = NULL;

  while (problem == NULL && (length = getline(&line, &line_capacity, file)) >= 0) {
    line_number++;
    if (strlen(line) != (size_t)length) {  // What follows it, such as a storm, would go unread.
      problem = "has a zero byte";
      break;
    }
    const char *rest = line + strcspn(line, "\r");
    if (rest[strspn(rest, blanks)] != '\0') {  // It may be other days, which a note would swallow.
      problem = "has more text after a carriage return";
      break;
    }
    if (line[0] == '#' || line[strspn(line, blanks)] == '\0') continue;
    if (*count == capacity) {
      capacity = 2 * capacity + 64;
      hailtwin_Day *larger = realloc(*days, capacity * sizeof **days);
      if (larger == NULL) {
        problem = "out of memory";
        break;
      }
      *days = larger;
    }
    if (!parse_day(line, &(*days)[(*count)++])) {
      problem = "expected 4 or 7 numbers, and then at most a stage's name";
    }
  }

  free(line);
  if (problem == NULL && !feof(file)) problem = "can't read any further";
  if (problem != NULL && name != NULL) fprintf(stderr, "%s: ", name);
  if (problem != NULL) fprintf(stderr, "line %zu: %s\n", line_number, problem);
  return problem == NULL;
}

// Reads a season's weather, which the caller frees, and leaves out its hail and its sightings. Says
// why and returns false if it can't.
static bool read_outlook(const char *name, hailtwin_Outlook *outlook) {
  FILE *file = fopen(name, "r");
  if (file == NULL) {
    fprintf(stderr, "%s: %s\n", name, strerror(errno));
    return false;
  }

  hailtwin_Day *days = NULL;
  size_t count = 0;
  bool succeeded = read_days(file, name, &days, &count);
  fclose(file);
  if (succeeded && count == 0) {  // The library would count it as a crop that failed.
    fprintf(stderr, "%s: has no days\n", name);
    succeeded = false;
  }

  hailtwin_Weather *weather = malloc(count * sizeof *weather);
  if (weather == NULL && count > 0) {
    fprintf(stderr, "%s: out of memory\n", name);
    succeeded = false;
  }
  for (size_t i = 0; succeeded && i < count; i++) weather[i] = days[i].weather;
  free(days);

  *outlook = (hailtwin_Outlook){.weather = {weather, count, 0}, .weight = 1};
  return succeeded;
}

static double as_percent(int64_t share) { return (double)share / hailtwin_percent; }

static void print_condition(const hailtwin_Condition *condition) {
  int64_t water = 0;
  for (size_t i = 0; i < condition->water.size; i++) water += condition->water.data[i];
  printf(" | %5.0f%% %4.0f mm %5.0f%%", as_percent(condition->leaves),
         (double)water / hailtwin_millimeter, as_percent(condition->water_supply));
}

// Prints every tenth day, the last, and each that had hail.
static void print_days(hailtwin_DayReportList reports, const hailtwin_Day *days) {
  puts("               | the field             | its undamaged twin");
  puts("day stage      | leaves    soil supply | leaves    soil supply");
  for (size_t i = 0; i < reports.size; i++) {
    const hailtwin_DayReport *report = &reports.data[i];
    bool had_hail = days[i].hail.leaves || days[i].hail.plants || days[i].hail.grain;
    if (!had_hail && (i + 1) % 10 != 0 && i + 1 != reports.size) continue;

    printf("%3zu %-10s", i + 1, maize_stage_names[report->stage]);
    print_condition(&report->twins.actual);
    print_condition(&report->twins.without_hail);
    if (had_hail) printf("  hail: %.1f%% lost for good", as_percent(report->hail_harm));
    putchar('\n');
  }
}

static void print_weight(const char *label, int64_t kilograms) {
  printf("%-28s %7" PRId64 " kg\n", label, kilograms);
}

static void print_settlement(hailtwin_TwinsKilograms harvests, hailtwin_Losses losses) {
  print_weight("Harvest", harvests.actual);
  print_weight("  without the hail", harvests.without_hail);
  print_weight("  without the dry weather", harvests.without_drought);
  print_weight("  without either", harvests.without_either);
  print_weight("Loss", losses.total);
  print_weight("  to hail", losses.hail);
  print_weight("  to dry weather", losses.drought);
  print_weight("  shared", losses.shared);
}

static void print_hail_loss(const char *label, hailtwin_OutcomeList years, char **names, size_t i) {
  printf("%-28s %7" PRId64 " kg  %s\n", label, years.data[i].losses.hail, names[i]);
}

static void print_forecast(const hailtwin_Forecast *forecast, const hailtwin_Outlook *outlooks,
                           char **names) {
  puts("\nFORECAST: the expected settlement, if there's no more hail");
  print_settlement(forecast->harvests, forecast->losses);

  putchar('\n');
  print_hail_loss("Low hail loss", forecast->outcomes, names, forecast->low);
  print_hail_loss("Middle hail loss", forecast->outcomes, names, forecast->middle);
  print_hail_loss("High hail loss", forecast->outcomes, names, forecast->high);

  // Each year's weight is 1.
  printf("%" PRId64 " of %zu years didn't ripen\n", forecast->unripe_weight,
         forecast->outcomes.size);
  for (size_t i = 0; i < forecast->outcomes.size; i++) {
    if (forecast->outcomes.data[i].ripened_on.is_some) continue;
    printf("  %s: %zu days\n", names[i], outlooks[i].weather.size);
  }
}

static void report_unripe(const char *problem, hailtwin_NotRipe crop) {
  fprintf(stderr, "%s %" PRId64 " of %" PRId64 " degree-days\n", problem,
          crop.warmth / hailtwin_degree, crop.needed / hailtwin_degree);
}

static bool adjust(hailtwin_DaySlice days) {
  // Outside hailtwin_TRY, a number that's out of range would abort the program.
  hailtwin_Heap heap = {0};
  hailtwin_AssessmentOrNotRipe result;
  if (hailtwin_TRY(&heap, result = hailtwin_assess(&twelve_hectares, &maize, days)) !=
      hailtwin_RETURNED) {
    fprintf(stderr, "can't assess this season: %s\n", hailtwin_stopped());
    return false;
  }

  bool is_ripe = result.kind == hailtwin_AssessmentOrNotRipe_ok;
  if (is_ripe) {
    print_days(result.ok.days, days.data);
    putchar('\n');
    print_settlement(result.ok.harvests, result.ok.losses);
  } else {
    report_unripe("the crop isn't ripe: it has had", result.failed);
  }

  hailtwin_free_heap(&heap);  // This frees the result.
  return is_ripe;
}

static bool forecast(hailtwin_DaySlice known, hailtwin_OutlookSlice outlooks, char **names) {
  hailtwin_Heap heap = {0};
  hailtwin_ForecastOrNotRipe result;
  if (hailtwin_TRY(&heap, result = hailtwin_forecast(&twelve_hectares, &maize, known, outlooks)) !=
      hailtwin_RETURNED) {
    fprintf(stderr, "can't forecast this season: %s\n", hailtwin_stopped());
    return false;
  }

  bool ripens = result.kind == hailtwin_ForecastOrNotRipe_ok;
  if (ripens) {
    print_days(result.ok.days, known.data);
    print_forecast(&result.ok, outlooks.data, names);
  } else {
    report_unripe("the crop isn't ripe in any of these years: it has at most", result.failed);
  }

  hailtwin_free_heap(&heap);
  return ripens;
}

static bool forecast_from_files(hailtwin_DaySlice known, char **names, size_t count) {
  if (known.size == 0) {  // The season itself may have been named, and its hail would be ignored.
    fputs("standard input has no days: this program's arguments are other years, "
          "and the known days go on its input\n", stderr);
    return false;
  }

  hailtwin_Outlook *outlooks = calloc(count, sizeof *outlooks);
  if (outlooks == NULL) {
    fputs("out of memory\n", stderr);
    return false;
  }

  bool succeeded = true;
  for (size_t i = 0; succeeded && i < count; i++) succeeded = read_outlook(names[i], &outlooks[i]);
  succeeded = succeeded && forecast(known, (hailtwin_OutlookSlice){outlooks, count}, names);

  for (size_t i = 0; i < count; i++) free(outlooks[i].weather.data);
  free(outlooks);
  return succeeded;
}

int main(int argc, char **argv) {
  hailtwin_Day *days = NULL;
  size_t count = 0;
  bool succeeded = read_days(stdin, NULL, &days, &count);
  if (succeeded) {
    hailtwin_DaySlice given = {days, count};
    succeeded = argc > 1 ? forecast_from_files(given, argv + 1, (size_t)argc - 1) : adjust(given);
  }
  free(days);
  if (fflush(stdout) != 0 || ferror(stdout)) {
    perror("can't write the report");
    return 1;
  }
  return succeeded ? 0 : 1;
}
