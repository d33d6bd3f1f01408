#!/bin/sh
# Tests what the sample caller says when the library won't settle a season.
. test/helpers.sh

a_number_out_of_range_is_refused() {
  sample_with '5s/.*/-9999 20 0 4/' | refuses "isn't a valid Temperature"
  sample_with '82s/5.8$/999.9/' | refuses "isn't a valid DailyEvaporation"
  sample_with '82s/ 0 / 999.9 /' | refuses "isn't a valid DailyRain"
  sample_with '5s/.*/10 20 0 4 101 0 0/' | refuses "isn't a valid Share"
}

an_unripe_crop_is_refused() {
  sample_with '100,$d' | refuses "the crop isn't ripe"
  refuses 'it has had 0 of 1450 degree-days' < /dev/null
}

a_refused_day_is_named_by_its_line() {
  sample_with '62s/$/ leafing/' | refuses 'line 62: the crop passed leafing on line 57'
  sample_with "$no_storm; 74s/\$/ 80 0 0 stretching/" |
    refuses 'line 74: the crop passed stretching on line 73'
  sample_with "$no_storm; 72s/\$/ 0 0 50/" | refuses "line 72: grain can't be lost while stretching"
  sample_with '78s/$/ denting/' | refuses 'line 78: the stage is too far ahead of the warmth'
  sample_with '82s/5.8$/999.9/' | refuses 'line 82: '
  sample_with '82s/5.8$/999.9/; 62s/$/ denting/' |
    refuses 'line 62: the stage is too far ahead of the warmth'
}

# Works out from a season's temperatures which sightings and lost grain are refused on each day.
# Prints LINE|ENDING|WHY for each.
list_wrong_endings() {
  awk '
    function useful(t) { return t < 10 ? 0 : t > 30 ? 2000 : int(t * 100 + 0.5) - 1000 }
    function refuse(ending, why) { print NR "|" ending "|" why }
    BEGIN {
      split("seedling leafing stretching silking filling denting", name)
      split("0 25000 50000 72000 90000 125000", begins)
      stage = 1
    }
    /^#/ || NF == 0 { next }
    {
      warmth += int((useful($1) + useful($2)) / 2)
      for (seen = 1; seen <= 6; seen++) {
        if (seen < stage) refuse(name[seen], "the crop passed " name[seen] " on line " passed[seen])
        ahead = begins[seen] - warmth
        if (ahead > 36250) refuse(name[seen], "the stage is too far ahead of the warmth")
      }
      if (stage == 3) refuse("0 0 1 stretching", "grain can\047t be lost while stretching")
      while (stage < 6 && warmth >= begins[stage + 1]) passed[stage++] = NR
      if (stage < 4) refuse("0 0 1", "grain can\047t be lost while " name[stage])
    }' "$1"
}

# With a blank after each line, no line's number is its day's.
every_wrong_sighting_or_grain_is_explained() {
  sample_with G > spaced
  list_wrong_endings spaced > wrong
  while IFS='|' read -r line ending why; do
    sed "${line}s/\$/ $ending/" spaced | refuses "line $line: $why,"
  done < wrong
}

# The crop can also pass a stage by being seen in a later one, or be held back from passing it.
a_sighting_moves_the_line_where_a_stage_was_passed() {
  sample_with '62s/$/ filling/; 70s/$/ silking/' |
    refuses 'line 70: the crop passed silking on line 62,'
  sample_with '73s/$/ stretching/; 76s/$/ stretching/' |
    refuses 'line 76: the crop passed stretching on line 74,'
}

no_line_is_blamed_for_wrong_tables() {
  cp "$project"/hosts/c/adjust.c "$project"/hosts/c/*.h .
  sed 's/.area = 120000/.area = -1/' "$project/hosts/c/maize.h" > maize.h
  compile adjust.c adjust
  refuses "can't assess this season: Where at src/harvest.stet" < "$sample"
}

a_number_is_blamed_first_then_the_sighting_then_the_grain() {
  sample_with '22s/.*/10 20 999.9 4 0 0 50 denting/' | refuses "isn't a valid DailyRain"
  has_line message 'line 22: .*'
  sample_with '22s/.*/10 20 0 4 0 0 50 denting/' |
    refuses 'line 22: the stage is too far ahead of the warmth'
  sample_with '22s/.*/10 20 0 4 0 0 50 leafing/' |
    refuses "line 22: grain can't be lost while leafing"
}

run_checks \
  a_number_out_of_range_is_refused \
  an_unripe_crop_is_refused \
  a_refused_day_is_named_by_its_line \
  every_wrong_sighting_or_grain_is_explained \
  a_sighting_moves_the_line_where_a_stage_was_passed \
  no_line_is_blamed_for_wrong_tables \
  a_number_is_blamed_first_then_the_sighting_then_the_grain
