#!/bin/sh
# Tests the README's examples and the sample caller's forecasts.
. test/helpers.sh

work=$build
season=$sample

# The README's forecast runs as shown. Its first four indented lines are commands, and the rest are
# the end of what they print.
sed -n '/^## Forecast/,/^## When the caller/s/^    //p' README.md > "$work/shown"
mkdir -p "$work/dist" "$work/hosts/c"
cp "$work/adjust" "$work/dist"
cp $season "$work/hosts/c"
(cd "$work" && head -n 4 shown | sh -e > report)
sed -n '/^FORECAST/,$p' "$work/report" | grep . > "$work/printed"
tail -n +5 "$work/shown" | diff - "$work/printed"

# So does its sighting, which has one command.
sed -n '/^## Give the stage/,/^## Forecast/s/^    //p' README.md > "$work/shown"
(cd "$work" && head -n 1 shown | sh -e | sed -n '/^Harvest/,$p' > printed)
tail -n +2 "$work/shown" | diff - "$work/printed"

# The other forecasts are run in the work folder, so that reports have only the files' own names.
expected=$PWD/hosts/c/forecast.expected
cp $season "$work/dry"
cd "$work"
head -n 88 dry > known
awk '!/^#/ { print $1, $2, 20, $4 }' dry > wet
awk '!/^#/ { print $1, $2, 0, $4 }' dry > rainless
awk '!/^#/ { print $1 - 4, $2 - 4, $3, $4 }' dry > cool
head -n 52 dry > spring
: > empty

./adjust wet rainless dry < known > report
diff "$expected" report

# Another year's hail is ignored, even if it's out of range.
cp wet calm
for storm in '80 20 10' '101 0 0'; do
  sed "100s/\$/ $storm/" calm > wet
  ./adjust wet rainless dry < known > report
  diff "$expected" report
done

# So is a stage that was seen in it, even one that couldn't be right.
for ending in denting seedling '80 20 10 denting'; do
  sed "90s/\$/ $ending/" calm > wet
  ./adjust wet rainless dry < known > report
  diff "$expected" report
done

# A sighting on a known day counts.
sed '62s/$/ silking/' dry > seen
./adjust < seen | grep -A 7 '^Harvest' > settled
head -n 88 seen | ./adjust dry | grep -A 7 '^Harvest' | diff settled -

./adjust dry cool spring < known > report
grep -qx "2 of 3 years didn't ripen" report
./adjust $(yes dry | head -n 1000) < known > report
grep -qx "0 of 1000 years didn't ripen" report

# Expects a forecast from these files to be refused with one message and no report.
refuses_forecast() {
  message=$1
  shift
  status=0
  ./adjust "$@" < known > report 2> message || status=$?
  if [ $status -ne 1 ] || [ -s report ] || ! says message "$message"; then
    echo "expected '$message', but it exited with $status and said: $(cat message)"
    exit 1
  fi
}

refuses_forecast 'missing: No such file' wet missing dry
refuses_forecast ".: line 0: can't read any further" wet .
refuses_forecast "isn't ripe in any of these years: it has at most 1282 of 1450" cool spring
refuses_forecast 'outlooks.size' $(yes dry | head -n 1001)

sed '5s/ 20 / 999.9 /' calm > marked
refuses_forecast "isn't a valid DailyRain" dry marked
awk 'NR == 5 { $3 = 999.9 } 1' dry | tee second > third
refuses_forecast 'second: line 5: ' dry second third
sed '9s/^./@/' dry | tr @ '\000' > zeroed
refuses_forecast 'zeroed: line 9: has a zero byte' wet zeroed
sed '7s/.*/abc/' rainless > unreadable
refuses_forecast 'unreadable: line 7: expected 4 or 7 numbers' wet unreadable dry
sed '90s/$/ tasseling/' rainless > misnamed
refuses_forecast 'misnamed: line 90: expected 4 or 7 numbers' wet misnamed

# A number that's out of range is found on any line of a year, even one that's skipped.
for line in $(seq 3 145); do
  sed "${line}s/.*/10 20 999.9 4/" dry > marked
  refuses_forecast "marked: line $line: " wet marked dry
done

# Whatever is wrong with two lines, only the first is named: the input's, and then each file's. A
# file's hail and sightings are ignored, so only the input can have those wrong.
set -- '10 20 999.9 4' '20 10 0 4' 'abc' "#$cr#"
for first in "$@" '10 20 0 4 0 0 101' '10 20 0 4 0 0 50' '10 20 0 4 denting'; do
  for later in "$@"; do
    sed "4s/.*/$later/" dry > later
    sed "50s/.*/$first/; 51s/.*/$later/; 88q" dry > known
    refuses_forecast 'line 50: ' later empty missing
    grep -q '^line 50: ' message
  done
done

head -n 88 dry > known
for first in "$@"; do
  for later in "$@"; do
    sed "4s/.*/$later/" dry > later
    sed "40s/\$/ 0 0 101 denting/; 50s/.*/$first/; 51s/.*/$later/" dry > first
    refuses_forecast 'first: line 50: ' wet first later empty missing
  done
done

# A year that wasn't read mustn't count as a failed crop.
refuses_forecast 'empty: has no days' dry empty
grep '^#' dry > notes
refuses_forecast 'notes: has no days' dry notes
tr '\n' '\r' < dry > returns
refuses_forecast 'returns: line 1: has more text after a carriage return' dry returns

awk '{ printf "%s\r\n", $0 }' dry > crlf
./adjust dry crlf < known > report
grep -qx '  to hail  *34158 kg' report

# One that's cut short can't be told from an early frost, so it counts, and is listed.
head -n 102 dry > short
./adjust dry short < known > report
grep -qx '  to hail  *27560 kg' report
printf '%s\n' "1 of 2 years didn't ripen" '  short: 100 days' > listed
tail -n 2 report | diff listed -

echo abc >> known
refuses_forecast 'line 89: expected 4 or 7 numbers' dry

# The season is given as an argument, with the < forgotten.
: > known
refuses_forecast 'the known days go on its input' dry

# Every mix of two lines that aren't days, with or without a last line feed.
mkdir dayless
count=0
for first in '' '\n' ' \t\n' '\r\n' '# a note\n' '#10 20 0 4\r\n'; do
  for second in '' ' ' '\r' '\n' '#' '# a note\n'; do
    count=$((count + 1))
    printf "$first$second" > dayless/$count
  done
done

# A forecast needs a known day, however the input is laid out, and one is enough.
for file in dayless/*; do
  cp "$file" known
  refuses_forecast 'the known days go on its input' dry
  refuses_forecast 'the known days go on its input' wet rainless dry
  { sed -n 3p dry; cat "$file"; } | ./adjust dry > report
  grep -qx 'Harvest  *78300 kg' report
done

# So does each year, wherever it's given.
head -n 88 dry > known
for file in dayless/*; do
  refuses_forecast "$file: has no days" "$file" dry
  refuses_forecast "$file: has no days" wet dry "$file"
done

# Wherever a year is cut, it's listed with its days unless it ripens, which the sample does on day
# 141. The cool year is whole, and is listed as often as it's given.
for days in $(seq 143); do
  head -n $((days + 2)) dry > cut
  { echo '  cool: 143 days'
    [ $days -ge 141 ] || echo "  cut: $days days"
    echo '  cool: 143 days'; } > listed
  ./adjust cool wet cut cool < known > report
  sed "1,/^$(grep -c . listed) of 4 years didn't ripen/d" report | diff listed -
done
