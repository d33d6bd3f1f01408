#!/bin/sh
# Tests the sample caller's forecasts.
. test/helpers.sh

# Writes the files that a check starts from. `known` is the sample's first 86 days, and `dry` is all
# of it, with its storm. The other years have only weather, and no notes.
write_years() {
  cp "$sample" dry
  head -n 88 dry > known
  awk '!/^#/ { print $1, $2, 20, $4 }' dry > wet
  awk '!/^#/ { print $1, $2, 0, $4 }' dry > rainless
  awk '!/^#/ { print $1 - 4, $2 - 4, $3, $4 }' dry > cool
  head -n 52 dry > spring
  : > empty
}

three_years_are_forecast() {
  write_years
  ./adjust wet rainless dry < known > report
  diff "$project/hosts/c/forecast.expected" report
}

# That's so even if the hail is out of range, or the sighting couldn't be right.
another_years_hail_and_sightings_are_ignored() {
  write_years
  cp wet calm
  for change in '100s/$/ 80 20 10/' '100s/$/ 101 0 0/' '90s/$/ denting/' '90s/$/ seedling/' \
    '90s/$/ 80 20 10 denting/'; do
    sed "$change" calm > wet
    ./adjust wet rainless dry < known > report
    diff "$project/hosts/c/forecast.expected" report
  done
}

a_sighting_on_a_known_day_counts() {
  sample_with '62s/$/ silking/' > seen
  ./adjust < seen | grep -A 7 '^Harvest' > settled
  head -n 88 seen | ./adjust "$sample" | grep -A 7 '^Harvest' | diff settled -
}

one_year_has_to_ripen() {
  write_years
  ./adjust dry cool spring < known > report
  has_line report "2 of 3 years didn't ripen"
  refuses "isn't ripe in any of these years: it has at most 1282 of 1450" cool spring < known
}

there_may_be_1000_years() {
  write_years
  ./adjust $(yes dry | head -n 1000) < known > report
  has_line report "0 of 1000 years didn't ripen"
  refuses 'outlooks.size' $(yes dry | head -n 1001) < known
}

a_file_that_cant_be_read_is_named() {
  write_years
  refuses 'missing: No such file' wet missing dry < known
  refuses ".: line 0: can't read any further" wet . < known
  sample_with '9s/^./@/' > zeroed
  refuses 'zeroed: line 9: has a zero byte' wet zeroed < known
  sed '7s/.*/abc/' rainless > unreadable
  refuses 'unreadable: line 7: expected 4 or 7 numbers' wet unreadable dry < known
  sed '90s/$/ tasseling/' rainless > misnamed
  refuses 'misnamed: line 90: expected 4 or 7 numbers' wet misnamed < known
}

the_known_days_have_to_be_readable() {
  sample_with '89s/.*/abc/; 89q' | refuses 'line 89: expected 4 or 7 numbers' "$sample"
}

# It's found on any line of a year, even one that's skipped.
a_number_out_of_range_is_found() {
  write_years
  sed '5s/ 20 / 999.9 /' wet > marked
  refuses "isn't a valid DailyRain" dry marked < known
  awk 'NR == 5 { $3 = 999.9 } 1' dry | tee second > third
  refuses 'second: line 5: ' dry second third < known

  for line in $(seq 3 145); do
    sample_with "${line}s/.*/10 20 999.9 4/" > marked
    refuses "marked: line $line: " wet marked dry < known
  done
}

# Whatever is wrong with two lines, only the first is named: the input's, and then each file's. A
# file's hail and sightings are ignored, so only the input can have those wrong.
the_first_wrong_line_is_named() {
  write_years
  set -- '10 20 999.9 4' '20 10 0 4' 'abc' "#$cr#"
  for later in "$@"; do
    sample_with "4s/.*/$later/" > later
    for first in "$@" '10 20 0 4 0 0 101' '10 20 0 4 0 0 50' '10 20 0 4 denting'; do
      sample_with "50s/.*/$first/; 51s/.*/$later/; 88q" | refuses 'line 50: ' later empty missing
      has_line message 'line 50: .*'
    done
    for first in "$@"; do
      sample_with "40s/\$/ 0 0 101 denting/; 50s/.*/$first/; 51s/.*/$later/" > first
      refuses 'first: line 50: ' wet first later empty missing < known
    done
  done
}

a_year_that_wasnt_read_isnt_a_failed_crop() {
  write_years
  refuses 'empty: has no days' dry empty < known
  grep '^#' dry > notes
  refuses 'notes: has no days' dry notes < known
  tr '\n' '\r' < dry > returns
  refuses 'returns: line 1: has more text after a carriage return' dry returns < known

  awk '{ printf "%s\r\n", $0 }' dry > crlf
  ./adjust dry crlf < known > report
  has_line report '  to hail  *34158 kg'
}

# It can't be told from an early frost.
a_year_that_is_cut_short_counts() {
  write_years
  head -n 102 dry > short
  ./adjust dry short < known > report
  has_line report '  to hail  *27560 kg'
  printf '%s\n' "1 of 2 years didn't ripen" '  short: 100 days' > listed
  tail -n 2 report | diff listed -
}

# Wherever a year is cut, it's listed with its days unless it ripens, which the sample does on day
# 141. The cool year is whole, and is listed as often as it's given.
each_unripe_year_is_listed() {
  write_years
  for days in $(seq 143); do
    head -n $((days + 2)) dry > cut
    { echo '  cool: 143 days'
      [ $days -ge 141 ] || echo "  cut: $days days"
      echo '  cool: 143 days'; } > listed
    ./adjust cool wet cut cool < known > report
    sed "1,/^$(grep -c . listed) of 4 years didn't ripen/d" report | diff listed -
  done
}

# Writes every mix of two lines that aren't days, with or without a last line feed.
write_dayless_files() {
  mkdir dayless
  count=0
  for first in '' '\n' ' \t\n' '\r\n' '# a note\n' '#10 20 0 4\r\n'; do
    for second in '' ' ' '\r' '\n' '#' '# a note\n'; do
      count=$((count + 1))
      printf "$first$second" > dayless/$count
    done
  done
}

# There's none if the season is given as an argument, with the < forgotten. One is enough.
a_forecast_needs_a_known_day() {
  write_years
  write_dayless_files
  for file in dayless/*; do
    refuses 'the known days go on its input' dry < "$file"
    refuses 'the known days go on its input' wet rainless dry < "$file"
    { sed -n 3p dry; cat "$file"; } | ./adjust dry > report
    has_line report 'Harvest  *78300 kg'
  done
}

each_year_needs_a_day() {
  write_years
  write_dayless_files
  for file in dayless/*; do
    refuses "$file: has no days" "$file" dry < known
    refuses "$file: has no days" wet dry "$file" < known
  done
}

a_negative_loss_has_its_sign() {
  write_years
  sample_with '56s/$/ 30 0 0/; 62q' | ./adjust wet rainless dry > report
  has_line report '  to hail  *143 kg'
  has_line report 'Low hail loss  *-2060 kg  dry'
  has_line report 'Middle hail loss  *-952 kg  rainless'
  has_line report 'High hail loss  *3442 kg  wet'
}

a_finished_season_is_forecast_as_it_was_settled() {
  sed -n 3p "$sample" > first-day
  ./adjust first-day < "$sample" > report
  grep -A 7 '^Harvest' "$sample_report" > settled
  grep -A 7 '^Harvest' report | diff settled -
  has_line report '  to hail  *34158 kg'
  has_line report "0 of 1 years didn't ripen"
}

run_checks \
  three_years_are_forecast \
  another_years_hail_and_sightings_are_ignored \
  a_sighting_on_a_known_day_counts \
  one_year_has_to_ripen \
  there_may_be_1000_years \
  a_file_that_cant_be_read_is_named \
  the_known_days_have_to_be_readable \
  a_number_out_of_range_is_found \
  the_first_wrong_line_is_named \
  a_year_that_wasnt_read_isnt_a_failed_crop \
  a_year_that_is_cut_short_counts \
  each_unripe_year_is_listed \
  a_forecast_needs_a_known_day \
  each_year_needs_a_day \
  a_negative_loss_has_its_sign \
  a_finished_season_is_forecast_as_it_was_settled
