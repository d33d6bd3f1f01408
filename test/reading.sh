#!/bin/sh
# Tests which lines the sample caller can read, and the report that it writes from them.
. test/helpers.sh

prints_the_samples_report() {
  ./adjust > report
  diff "$sample_report" report
}

# Expects standard input to give these four harvests, to within 15 kg.
gives_harvests() {
  ./adjust > report
  grep -A 3 '^Harvest' report | awk -v expected="$1" '
    BEGIN { split(expected, kilograms) }
    ($(NF - 1) - kilograms[NR]) ^ 2 <= 15 ^ 2 { right++ }
    END { exit right != 4 }' || fail "expected harvests of $1 in:" "$(cat report)"
}

the_sample_is_settled() {
  prints_the_samples_report < "$sample"
}

a_day_has_4_or_7_numbers() {
  for day in '10 20 0' '10 20 0 4 1 2 3 4' '10 20 none 4' '10 20 0-4' '10 20 nan 4' \
    '10 20 1e30 4'; do
    sample_with "5s/.*/$day/" | refuses 'line 5: expected 4 or 7 numbers'
  done
}

only_a_stages_name_may_follow_them() {
  for ending in tasseling Silking silk silkings 'silking silking' 'silking 55 5 4' '55 silking' \
    '55 5 4 1 silking' '55 5 4silking' '55 5 4 tasseling'; do
    sample_with "62s/\$/ $ending/" | refuses 'line 62: expected 4 or 7 numbers'
  done
  sample_with '62s/.*/silking/' | refuses 'line 62: expected 4 or 7 numbers'
}

a_sighting_is_read() {
  sample_with "$no_storm; 70s/\$/ 55 5 4 silking/" | gives_harvests '46993 79215 62190 132000'
  sample_with '62s/$/ silking/' | gives_harvests '61579 87499 84108 132000'
  sample_with "62s/\$/$(printf '\tsilking \r')/" | gives_harvests '61579 87499 84108 132000'
}

# These agree with the warmth, so they change nothing.
every_stages_name_is_read() {
  sample_with '3s/$/ seedling/; 42s/$/ leafing/; 62s/$/ stretching/; 78s/$/ silking/
    92s/$/ filling/; 145s/$/ denting/' | prints_the_samples_report
}

# Zeros can land on any line, even a note, and can swallow its end and the day that follows. So can
# a carriage return, which other programs take for a line's end.
no_stray_byte_hides_a_day() {
  sample_with '78s/ 55/@55/' | refuses 'line 78: has a zero byte'
  for line in $(seq $(($(wc -l < "$sample") - 1))); do
    for zeros in 's/^./@/' 's/.$/@/' 'N;s/\n/@/' 'N;s/./@/g'; do
      sample_with "$line{$zeros;}" | refuses "line $line: has a zero byte"
    done
    for stray in "s/^/$cr/" "s/ /$cr/" "s/\$/$cr # a note/" "N;s/\\n/$cr/"; do
      sample_with "$line{$stray;}" | refuses "line $line: has more text after a carriage return"
    done
  done
}

blanks_may_follow_a_carriage_return() {
  for ending in "$cr" "$cr$cr" "$cr "; do
    sample_with "s/\$/$ending/" | prints_the_samples_report
  done
}

no_damage_and_no_last_line_feed_change_nothing() {
  printf %s "$(sample_with '40s/$/ 0 0 0/')" | prints_the_samples_report
}

a_note_has_to_begin_its_line() {
  sample_with '2s/^/ /' | refuses 'line 2: expected 4 or 7 numbers'
}

a_report_that_cant_be_written_is_a_failure() {
  status=0
  ./adjust < "$sample" > /dev/full 2> message || status=$?
  [ $status -eq 1 ] || fail "it exited with $status"
  has_line message "can't write the report: .*"
}

run_checks \
  the_sample_is_settled \
  a_day_has_4_or_7_numbers \
  only_a_stages_name_may_follow_them \
  a_sighting_is_read \
  every_stages_name_is_read \
  no_stray_byte_hides_a_day \
  blanks_may_follow_a_carriage_return \
  no_damage_and_no_last_line_feed_change_nothing \
  a_note_has_to_begin_its_line \
  a_report_that_cant_be_written_is_a_failure
