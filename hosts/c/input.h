// How adjust.c reads a season, and the other years' files.
#ifndef INPUT_H
#define INPUT_H

#include <errno.h>
#include <math.h>
#include <stdio.h>
#include <stdlib.h>
#include <string.h>

#include "hailtwin.h"
#include "maize.h"

enum { weather_columns = 4, all_columns = 7 };

static const char blanks[] = " \t\r\n";

// How far standard input or a file could be read.
typedef struct {
  size_t count;       // How many days were read.
  size_t *lines;      // The line that each is on.
  char problem[128];  // Why the reading stopped short, or empty.
} Reading;

// Days with their hail and sightings.
typedef struct {
  hailtwin_Day *days;
  Reading reading;
} Season;

// Another year's weather, and the name of its file.
typedef struct {
  const char *name;
  hailtwin_Weather *weather;
  Reading reading;
} Year;

// The season on standard input, and the years that the arguments name.
typedef struct {
  Season season;
  Year *years;
  size_t year_count;
} Input;

// Returns the stage that the rest of a line names, if that's all that it has.
static hailtwin_IntOrNone parse_stage(const char *rest) {
  for (size_t i = 0; i < COUNT(maize_stage_names); i++) {
    size_t length = strlen(maize_stage_names[i]);
    if (strncmp(rest, maize_stage_names[i], length) != 0) continue;
    if (rest[length + strspn(rest + length, blanks)] != '\0') continue;
    return (hailtwin_IntOrNone){.is_some = true, .value = (int64_t)i};
  }
  return (hailtwin_IntOrNone){.is_some = false};
}

// This only makes sure that each number fits in an int64_t. The library checks their ranges.
static bool parse_day(const char *line, hailtwin_Day *day) {
  static const double units[all_columns] = {
      hailtwin_degree,  hailtwin_degree,  hailtwin_millimeter, hailtwin_millimeter,
      hailtwin_percent, hailtwin_percent, hailtwin_percent,
  };
  int64_t values[all_columns] = {0};
  size_t count = 0;
  hailtwin_IntOrNone seen_stage = {.is_some = false};

  while (*(line += strspn(line, blanks)) != '\0') {
    if (count == weather_columns || count == all_columns) seen_stage = parse_stage(line);
    if (seen_stage.is_some) break;
    if (count == all_columns) return false;
    char *end;
    double value = strtod(line, &end) * units[count];
    if (end != line + strcspn(line, blanks) || !(fabs(value) < 0x1p63)) return false;
    values[count++] = llround(value);
    line = end;
  }

  *day = (hailtwin_Day){
      .weather = {.low = values[0], .high = values[1], .rain = values[2], .evaporation = values[3]},
      .hail = {.leaves = values[4], .plants = values[5], .grain = values[6]},
      .seen_stage = seen_stage,
  };
  return count == weather_columns || count == all_columns;
}

// Returns false, for a reader to pass on.
static bool give_up(Reading *reading, const char *problem) {
  snprintf(reading->problem, sizeof reading->problem, "%s", problem);
  return false;
}

static bool make_room(Season *season, size_t capacity) {
  hailtwin_Day *days = realloc(season->days, capacity * sizeof *days);
  if (days != NULL) season->days = days;
  size_t *lines = realloc(season->reading.lines, capacity * sizeof *lines);
  if (lines != NULL) season->reading.lines = lines;
  return days != NULL && lines != NULL;
}

// Returns false if it can't read them all, and keeps the days that came before the problem.
static bool read_days(FILE *file, Season *season) {
  Reading *reading = &season->reading;
  char *line = NULL;
  size_t line_capacity = 0, line_number = 0, capacity = 0;
  ssize_t length;
  const char *problem = NULL;

  while ((length = getline(&line, &line_capacity, file)) >= 0) {
    line_number++;
    if (strlen(line) != (size_t)length) {  // What follows it, such as a storm, would go unread.
      problem = "has a zero byte";
      break;
    }
    const char *rest = line + strcspn(line, "\r");
    if (rest[strspn(rest, blanks)] != '\0') {  // It may be other days, which a note would swallow.
      problem = "has more text after a carriage return";
      break;
    }
    if (line[0] == '#' || line[strspn(line, blanks)] == '\0') continue;
    if (reading->count == capacity) {
      capacity = 2 * capacity + 64;
      if (!make_room(season, capacity)) {
        problem = "out of memory";
        break;
      }
    }
    if (!parse_day(line, &season->days[reading->count])) {
      problem = "expected 4 or 7 numbers, and then at most a stage's name";
      break;
    }
    reading->lines[reading->count++] = line_number;
  }

  free(line);
  if (problem == NULL && !feof(file)) problem = "can't read any further";
  if (problem == NULL) return true;
  snprintf(reading->problem, sizeof reading->problem, "line %zu: %s", line_number, problem);
  return false;
}

// Reads a season's weather, and leaves out its hail and its sightings.
static bool read_year(const char *name, Year *year) {
  year->name = name;
  FILE *file = fopen(name, "r");
  if (file == NULL) return give_up(&year->reading, strerror(errno));
  Season season = {0};
  bool succeeded = read_days(file, &season);
  fclose(file);

  year->reading = season.reading;
  size_t count = season.reading.count;
  year->weather = malloc(count * sizeof *year->weather);
  if (year->weather != NULL) {
    for (size_t i = 0; i < count; i++) year->weather[i] = season.days[i].weather;
  }
  free(season.days);
  if (year->weather == NULL && count > 0) {
    year->reading.count = 0;
    return give_up(&year->reading, "out of memory");
  }

  // The library would count it as a crop that failed.
  if (succeeded && count == 0) return give_up(&year->reading, "has no days");
  return succeeded;
}

// Reads standard input and then each file, up to the first that can't be used.
static bool read_input(Input *input, char **names, size_t name_count) {
  if (!read_days(stdin, &input->season)) return false;
  if (name_count == 0) return true;

  // The season itself may have been named, and its hail would be ignored.
  Reading *known = &input->season.reading;
  if (known->count == 0) {
    return give_up(known, "standard input has no days: this program's arguments are other years, "
                          "and the known days go on its input");
  }

  input->years = calloc(name_count, sizeof *input->years);
  if (input->years == NULL) return give_up(known, "out of memory");
  for (size_t i = 0; i < name_count; i++) {
    input->year_count++;
    if (!read_year(names[i], &input->years[i])) return false;
  }
  return true;
}

static void free_input(Input *input) {
  free(input->season.days);
  free(input->season.reading.lines);
  for (size_t i = 0; i < input->year_count; i++) {
    free(input->years[i].weather);
    free(input->years[i].reading.lines);
  }
  free(input->years);
}

static hailtwin_DaySlice first_days(const Season *season, size_t count) {
  return (hailtwin_DaySlice){season->days, count};
}

static hailtwin_Outlook as_outlook(const Year *year, size_t count) {
  return (hailtwin_Outlook){.weather = {year->weather, count, 0}, .weight = 1};
}

#endif
