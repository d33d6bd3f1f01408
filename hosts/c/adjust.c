// A small claims program. It reads a season from standard input, grows the field in maize.h, and
// prints its condition and its losses. Each line is one day, and lines that begin with # are notes:
//
//     LOW_C HIGH_C RAIN_MM EVAPORATION_MM [LEAVES_% PLANTS_% GRAIN_%] [STAGE]
//
// STAGE is the one that was seen in the field that day, as the report spells it.
//
// Given the names of other years' seasons, it forecasts instead. Those are outlooks of equal
// weight, and its input is the days known so far.
#define _POSIX_C_SOURCE 200809L

#include <errno.h>
#include <inttypes.h>
#include <math.h>
#include <stdio.h>
#include <stdlib.h>
#include <string.h>

#include "hailtwin.h"
#include "maize.h"

enum { weather_columns = 4, all_columns = 7 };

static const char blanks[] = " \t\r\n";

// Standard input or a file, as far as it could be read.
typedef struct {
  const char *name;           // Standard input's is NULL.
  size_t count;               // How many days it has.
  size_t *lines;              // The line that each day is on.
  hailtwin_Day *days;         // Only standard input's are kept.
  hailtwin_Weather *weather;  // A file has this instead.
  char problem[128];          // Why the reading stopped short, or empty.
} Season;

// Returns the stage that the rest of a line names, if that's all that it has.
static hailtwin_IntOrNone parse_stage(const char *rest) {
  for (size_t i = 0; i < COUNT(maize_stage_names); i++) {
    size_t length = strlen(maize_stage_names[i]);
    if (strncmp(rest, maize_stage_names[i], length) != 0) continue;
    if (rest[length + strspn(rest + length, blanks)] != '\0') continue;
    return (hailtwin_IntOrNone){.is_some = true, .value = (int64_t)i};
  }
  return (hailtwin_IntOrNone){.is_some = false};
}

// This only makes sure that each number fits in an int64_t. The library checks their ranges.
static bool parse_day(const char *line, hailtwin_Day *day) {
  static const double units[all_columns] = {
      hailtwin_degree,  hailtwin_degree,  hailtwin_millimeter, hailtwin_millimeter,
      hailtwin_percent, hailtwin_percent, hailtwin_percent,
  };
  int64_t values[all_columns] = {0};
  size_t count = 0;
  hailtwin_IntOrNone seen_stage = {.is_some = false};

  while (*(line += strspn(line, blanks)) != '\0') {
    if (count == weather_columns || count == all_columns) seen_stage = parse_stage(line);
    if (seen_stage.is_some) break;
    if (count == all_columns) return false;
    char *end;
    double value = strtod(line, &end) * units[count];
    if (end != line + strcspn(line, blanks) || !(fabs(value) < 0x1p63)) return false;
    values[count++] = llround(value);
    line = end;
  }

  *day = (hailtwin_Day){
      .weather = {.low = values[0], .high = values[1], .rain = values[2], .evaporation = values[3]},
      .hail = {.leaves = values[4], .plants = values[5], .grain = values[6]},
      .seen_stage = seen_stage,
  };
  return count == weather_columns || count == all_columns;
}

// Returns false, for a reader to pass on.
static bool give_up(Season *season, const char *problem) {
  snprintf(season->problem, sizeof season->problem, "%s", problem);
  return false;
}

static bool make_room(Season *season, size_t capacity) {
  hailtwin_Day *days = realloc(season->days, capacity * sizeof *days);
  if (days != NULL) season->days = days;
  size_t *lines = realloc(season->lines, capacity * sizeof *lines);
  if (lines != NULL) season->lines = lines;
  return days != NULL && lines != NULL;
}

// Returns false if it can't read them all, and keeps the days that came before the problem.
static bool read_days(FILE *file, Season *season) {
  char *line = NULL;
  size_t line_capacity = 0, line_number = 0, capacity = 0;
  ssize_t length;
  const char *problem = NULL;

  while ((length = getline(&line, &line_capacity, file)) >= 0) {
    line_number++;
    if (strlen(line) != (size_t)length) {  // What follows it, such as a storm, would go unread.
      problem = "has a zero byte";
      break;
    }
    const char *rest = line + strcspn(line, "\r");
    if (rest[strspn(rest, blanks)] != '\0') {  // It may be other days, which a note would swallow.
      problem = "has more text after a carriage return";
      break;
    }
    if (line[0] == '#' || line[strspn(line, blanks)] == '\0') continue;
    if (season->count == capacity) {
      capacity = 2 * capacity + 64;
      if (!make_room(season, capacity)) {
        problem = "out of memory";
        break;
      }
    }
    if (!parse_day(line, &season->days[season->count])) {
      problem = "expected 4 or 7 numbers, and then at most a stage's name";
      break;
    }
    season->lines[season->count++] = line_number;
  }

  free(line);
  if (problem == NULL && !feof(file)) problem = "can't read any further";
  if (problem == NULL) return true;
  snprintf(season->problem, sizeof season->problem, "line %zu: %s", line_number, problem);
  return false;
}

// Reads a season's weather, and leaves out its hail and its sightings.
static bool read_outlook(const char *name, Season *year) {
  year->name = name;
  FILE *file = fopen(name, "r");
  if (file == NULL) return give_up(year, strerror(errno));
  bool succeeded = read_days(file, year);
  fclose(file);

  // The library would count it as a crop that failed.
  if (succeeded && year->count == 0) return give_up(year, "has no days");

  year->weather = malloc(year->count * sizeof *year->weather);
  if (year->weather == NULL && year->count > 0) {
    year->count = 0;
    return give_up(year, "out of memory");
  }
  for (size_t i = 0; i < year->count; i++) year->weather[i] = year->days[i].weather;
  free(year->days);
  year->days = NULL;
  return succeeded;
}

// Reads standard input and then each file, up to the first that can't be used.
static bool read_seasons(Season *seasons, size_t count, char **names) {
  if (!read_days(stdin, &seasons[0])) return false;

  // The season itself may have been named, and its hail would be ignored.
  if (count > 1 && seasons[0].count == 0) {
    return give_up(&seasons[0], "standard input has no days: this program's arguments are other "
                                "years, and the known days go on its input");
  }
  for (size_t i = 1; i < count; i++) {
    if (!read_outlook(names[i], &seasons[i])) return false;
  }
  return true;
}

static hailtwin_DaySlice first_days(const Season *season, size_t count) {
  return (hailtwin_DaySlice){season->days, count};
}

static hailtwin_Outlook as_outlook(const Season *year, size_t count) {
  return (hailtwin_Outlook){.weather = {year->weather, count, 0}, .weight = 1};
}

// Returns the rule by which the library refuses a season's first `count` days, or NULL.
static const char *broken_rule(const Season *season, size_t count) {
  hailtwin_Heap heap = {0};
  hailtwin_TryStatus status;
  if (season->name == NULL) {
    hailtwin_DaySlice days = first_days(season, count);
    status = hailtwin_TRY(&heap, hailtwin_assess_so_far(&twelve_hectares, &maize, days));
  } else {
    hailtwin_Outlook outlook = as_outlook(season, count);
    hailtwin_OutlookSlice alone = {&outlook, 1};
    hailtwin_DaySlice none = {0};
    status = hailtwin_TRY(&heap, hailtwin_forecast(&twelve_hectares, &maize, none, alone));
  }
  hailtwin_free_heap(&heap);
  return status == hailtwin_PANICKED ? hailtwin_stopped() : NULL;
}

// Returns the index of the first day that the library refuses, or the season's count. Later days
// never mend an earlier one, so it searches by halves.
static size_t first_refused_day(const Season *season) {
  size_t accepted = 0, refused = season->count;
  if (broken_rule(season, refused) == NULL) return season->count;
  if (broken_rule(season, accepted) != NULL) return season->count;  // The tables are at fault.

  while (refused - accepted > 1) {
    size_t middle = accepted + (refused - accepted) / 2;
    if (broken_rule(season, middle) == NULL) {
      accepted = middle;
    } else {
      refused = middle;
    }
  }
  return accepted;
}

static void explain_sighting(const Season *season, size_t day, hailtwin_DayReportList reports) {
  int64_t seen = season->days[day].seen_stage.value;
  const char *stage = maize_stage_names[seen];
  for (size_t i = 0; i < day; i++) {
    if (reports.data[i].stage <= seen) continue;
    fprintf(stderr, "the crop passed %s on line %zu, and can't go back\n", stage, season->lines[i]);
    return;
  }
  fprintf(stderr, "the stage is too far ahead of the warmth, so %s can't be right\n", stage);
}

// Says why the library refuses a day. To learn the crop's stages, it takes the fault out of that
// day, and grows the season up to there.
static void explain_refusal(Season *season, size_t day) {
  const char *rule = broken_rule(season, day + 1);
  bool is_sighting = strstr(rule, "sightings_can_be_right") != NULL;
  if (!is_sighting && strstr(rule, "lost_grain_can_be_right") == NULL) {
    fprintf(stderr, "can't use this day: %s\n", rule);
    return;
  }

  season->days[day].hail.grain = 0;
  if (is_sighting) season->days[day].seen_stage.is_some = false;
  hailtwin_DaySlice days = first_days(season, day + 1);
  hailtwin_Heap heap = {0};
  hailtwin_Assessment so_far;
  if (hailtwin_TRY(&heap, so_far = hailtwin_assess_so_far(&twelve_hectares, &maize, days)) !=
      hailtwin_RETURNED) {
    fprintf(stderr, "this day is refused, but can't say why: %s\n", hailtwin_stopped());
  } else if (is_sighting) {
    explain_sighting(season, day, so_far.days);
  } else {
    fprintf(stderr, "grain can't be lost while %s, so the stage or the figure is wrong\n",
            maize_stage_names[so_far.days.data[day].stage]);
  }
  hailtwin_free_heap(&heap);
}

// Reports the first refused day or unreadable line, in the order read. Returns false if there's
// none.
static bool report_first_problem(Season *seasons, size_t count) {
  for (Season *season = seasons; season < seasons + count; season++) {
    size_t day = first_refused_day(season);
    if (day == season->count && season->problem[0] == '\0') continue;

    if (season->name != NULL) fprintf(stderr, "%s: ", season->name);
    if (day < season->count) {
      fprintf(stderr, "line %zu: ", season->lines[day]);
      explain_refusal(season, day);
    } else {
      fprintf(stderr, "%s\n", season->problem);
    }
    return true;
  }
  return false;
}

static double as_percent(int64_t share) { return (double)share / hailtwin_percent; }

static void print_condition(const hailtwin_Condition *condition) {
  int64_t water = 0;
  for (size_t i = 0; i < condition->water.size; i++) water += condition->water.data[i];
  printf(" | %5.0f%% %4.0f mm %5.0f%%", as_percent(condition->leaves),
         (double)water / hailtwin_millimeter, as_percent(condition->water_supply));
}

// Prints every tenth day, the last, and each that had hail.
static void print_days(hailtwin_DayReportList reports, const hailtwin_Day *days) {
  puts("               | the field             | its undamaged twin");
  puts("day stage      | leaves    soil supply | leaves    soil supply");
  for (size_t i = 0; i < reports.size; i++) {
    const hailtwin_DayReport *report = &reports.data[i];
    bool had_hail = days[i].hail.leaves || days[i].hail.plants || days[i].hail.grain;
    if (!had_hail && (i + 1) % 10 != 0 && i + 1 != reports.size) continue;

    printf("%3zu %-10s", i + 1, maize_stage_names[report->stage]);
    print_condition(&report->twins.actual);
    print_condition(&report->twins.without_hail);
    if (had_hail) printf("  hail: %.1f%% lost for good", as_percent(report->hail_harm));
    putchar('\n');
  }
}

static void print_weight(const char *label, int64_t kilograms) {
  printf("%-28s %7" PRId64 " kg\n", label, kilograms);
}

static void print_settlement(hailtwin_TwinsKilograms harvests, hailtwin_Losses losses) {
  print_weight("Harvest", harvests.actual);
  print_weight("  without the hail", harvests.without_hail);
  print_weight("  without the dry weather", harvests.without_drought);
  print_weight("  without either", harvests.without_either);
  print_weight("Loss", losses.total);
  print_weight("  to hail", losses.hail);
  print_weight("  to dry weather", losses.drought);
  print_weight("  shared", losses.shared);
}

static void print_hail_loss(const char *label, hailtwin_OutcomeList years, char **names, size_t i) {
  printf("%-28s %7" PRId64 " kg  %s\n", label, years.data[i].losses.hail, names[i]);
}

static void print_forecast(const hailtwin_Forecast *forecast, const hailtwin_Outlook *outlooks,
                           char **names) {
  puts("\nFORECAST: the expected settlement, if there's no more hail");
  print_settlement(forecast->harvests, forecast->losses);

  putchar('\n');
  print_hail_loss("Low hail loss", forecast->outcomes, names, forecast->low);
  print_hail_loss("Middle hail loss", forecast->outcomes, names, forecast->middle);
  print_hail_loss("High hail loss", forecast->outcomes, names, forecast->high);

  // Each year's weight is 1.
  printf("%" PRId64 " of %zu years didn't ripen\n", forecast->unripe_weight,
         forecast->outcomes.size);
  for (size_t i = 0; i < forecast->outcomes.size; i++) {
    if (forecast->outcomes.data[i].ripened_on.is_some) continue;
    printf("  %s: %zu days\n", names[i], outlooks[i].weather.size);
  }
}

static void report_unripe(const char *problem, hailtwin_NotRipe crop) {
  fprintf(stderr, "%s %" PRId64 " of %" PRId64 " degree-days\n", problem,
          crop.warmth / hailtwin_degree, crop.needed / hailtwin_degree);
}

static bool adjust(Season *season) {
  hailtwin_DaySlice days = first_days(season, season->count);

  // Outside hailtwin_TRY, a number that's out of range would abort the program.
  hailtwin_Heap heap = {0};
  hailtwin_AssessmentOrNotRipe result;
  if (hailtwin_TRY(&heap, result = hailtwin_assess(&twelve_hectares, &maize, days)) !=
      hailtwin_RETURNED) {
    if (report_first_problem(season, 1)) return false;
    fprintf(stderr, "can't assess this season: %s\n", hailtwin_stopped());
    return false;
  }

  bool is_ripe = result.kind == hailtwin_AssessmentOrNotRipe_ok;
  if (is_ripe) {
    print_days(result.ok.days, days.data);
    putchar('\n');
    print_settlement(result.ok.harvests, result.ok.losses);
  } else {
    report_unripe("the crop isn't ripe: it has had", result.failed);
  }

  hailtwin_free_heap(&heap);  // This frees the result.
  return is_ripe;
}

// `seasons` has the known days, and then each outlook's file.
static bool forecast(Season *seasons, hailtwin_OutlookSlice outlooks, char **names) {
  hailtwin_DaySlice known = first_days(&seasons[0], seasons[0].count);
  hailtwin_Heap heap = {0};
  hailtwin_ForecastOrNotRipe result;
  if (hailtwin_TRY(&heap, result = hailtwin_forecast(&twelve_hectares, &maize, known, outlooks)) !=
      hailtwin_RETURNED) {
    if (report_first_problem(seasons, 1 + outlooks.size)) return false;
    fprintf(stderr, "can't forecast this season: %s\n", hailtwin_stopped());
    return false;
  }

  bool ripens = result.kind == hailtwin_ForecastOrNotRipe_ok;
  if (ripens) {
    print_days(result.ok.days, known.data);
    print_forecast(&result.ok, outlooks.data, names);
  } else {
    report_unripe("the crop isn't ripe in any of these years: it has at most", result.failed);
  }

  hailtwin_free_heap(&heap);
  return ripens;
}

static bool forecast_from_files(Season *seasons, size_t count, char **names) {
  hailtwin_Outlook *outlooks = calloc(count - 1, sizeof *outlooks);
  if (outlooks == NULL) {
    fputs("out of memory\n", stderr);
    return false;
  }

  for (size_t i = 1; i < count; i++) outlooks[i - 1] = as_outlook(&seasons[i], seasons[i].count);
  bool succeeded = forecast(seasons, (hailtwin_OutlookSlice){outlooks, count - 1}, names);
  free(outlooks);
  return succeeded;
}

int main(int argc, char **argv) {
  size_t count = argc > 1 ? (size_t)argc : 1;
  Season *seasons = calloc(count, sizeof *seasons);  // Standard input's, and then each file's.
  if (seasons == NULL) {
    fputs("out of memory\n", stderr);
    return 1;
  }

  bool succeeded = read_seasons(seasons, count, argv);
  if (succeeded) {
    succeeded = count > 1 ? forecast_from_files(seasons, count, argv + 1) : adjust(seasons);
  } else {
    report_first_problem(seasons, count);
  }

  for (size_t i = 0; i < count; i++) {
    free(seasons[i].lines);
    free(seasons[i].days);
    free(seasons[i].weather);
  }
  free(seasons);
  if (fflush(stdout) != 0 || ferror(stdout)) {
    perror("can't write the report");
    return 1;
  }
  return succeeded ? 0 : 1;
}
