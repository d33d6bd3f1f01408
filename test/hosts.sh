#!/bin/sh
# Builds the library for C, and tests it from there. It runs in the package's folder.
set -eu

work=$(mktemp -d)
trap 'rm -rf "$work"' EXIT
stet build --lib c hailtwin.stet -o "$work"

compile() {
  cc -O2 -Wall -Wextra -Werror -iquote "$work" "hosts/c/$1.c" "$work/libhailtwin.a" \
    -pthread -lm -o "$work/$1"
}

compile test_library
"$work/test_library"

season=hosts/c/dry-summer.txt
compile test_summers
"$work/test_summers" < $season

compile test_forecasts
"$work/test_forecasts" < $season

compile adjust
"$work/adjust" < $season > "$work/report"
diff hosts/c/dry-summer.expected "$work/report"

# Succeeds if a file has just one line, which contains this text.
says() {
  { read -r said && ! read -r _; } < "$2" && [ "${said#*"$1"}" != "$said" ]
}

# Expects the season, changed by a sed command, to be refused with one message and no report.
# An @ stands for a zero byte.
refuses() {
  status=0
  sed "$1" $season | tr @ '\000' | "$work/adjust" > "$work/report" 2> "$work/message" ||
    status=$?
  if [ $status -ne 1 ] || [ -s "$work/report" ] || ! says "$2" "$work/message"; then
    echo "after '$1', expected '$2', but it exited with $status and said: $(cat "$work/message")"
    exit 1
  fi
}

refuses '5s/.*/10 20 0/' 'line 5: expected 4 or 7 numbers'
refuses '5s/.*/10 20 0 4 1 2 3 4/' 'line 5: expected 4 or 7 numbers'
refuses '5s/.*/10 20 none 4/' 'line 5: expected 4 or 7 numbers'
refuses '5s/.*/10 20 0-4/' 'line 5: expected 4 or 7 numbers'
refuses '5s/.*/10 20 nan 4/' 'line 5: expected 4 or 7 numbers'
refuses '5s/.*/10 20 1e30 4/' 'line 5: expected 4 or 7 numbers'
refuses '5s/.*/-9999 20 0 4/' "isn't a valid Temperature"
refuses '82s/5.8$/999.9/' "isn't a valid DailyEvaporation"
refuses '82s/ 0 / 999.9 /' "isn't a valid DailyRain"
refuses '5s/.*/10 20 0 4 101 0 0/' "isn't a valid Share"
refuses '78s/ 55/@55/' 'line 78: has a zero byte'
refuses '100,$d' "the crop isn't ripe"
refuses 'd' 'it has had 0 of 1450 degree-days'

# Two lines of notes come first, so line 62 is day 60.
for ending in tasseling Silking silk silkings 'silking silking' 'silking 55 5 4' '55 silking' \
  '55 5 4 1 silking' '55 5 4silking' '55 5 4 tasseling'; do
  refuses "62s/\$/ $ending/" 'line 62: expected 4 or 7 numbers'
done
refuses '62s/.*/silking/' 'line 62: expected 4 or 7 numbers'
refuses '62s/$/ leafing/' 'line 62: the crop passed leafing on line 57'

# A day that the library refuses is named by its line.
no_storm='78s/ 55 5 4$//'
refuses "$no_storm; 74s/\$/ 80 0 0 stretching/" 'line 74: the crop passed stretching on line 73'
refuses "$no_storm; 72s/\$/ 0 0 50/" "line 72: grain can't be lost while stretching"
refuses '78s/$/ denting/' 'line 78: the stage is too far ahead of the warmth'
refuses '82s/5.8$/999.9/' 'line 82: '
refuses '82s/5.8$/999.9/; 62s/$/ denting/' 'line 62: the stage is too far ahead of the warmth'

# On every day, each stage is seen and grain is lost. This works out from the temperatures which of
# those are refused, and why. With a blank after each line, no line's number is its day's.
sed G $season | awk '
  function useful(t) { return t < 10 ? 0 : t > 30 ? 2000 : int(t * 100 + 0.5) - 1000 }
  function refuse(ending, why) { print NR "|" ending "|" why }
  BEGIN {
    split("seedling leafing stretching silking filling denting", name)
    split("0 25000 50000 72000 90000 125000", begins)
    stage = 1
  }
  /^#/ || NF == 0 { next }
  {
    warmth += int((useful($1) + useful($2)) / 2)
    for (seen = 1; seen <= 6; seen++) {
      if (seen < stage) refuse(name[seen], "the crop passed " name[seen] " on line " passed[seen])
      ahead = begins[seen] - warmth
      if (ahead > 36250) refuse(name[seen], "the stage is too far ahead of the warmth")
    }
    if (stage == 3) refuse("0 0 1 stretching", "grain can\047t be lost while stretching")
    while (stage < 6 && warmth >= begins[stage + 1]) passed[stage++] = NR
    if (stage < 4) refuse("0 0 1", "grain can\047t be lost while " name[stage])
  }' > "$work/wrong"

sed G $season > "$work/spaced"
sample=$season season=$work/spaced
while IFS='|' read -r line ending why; do
  refuses "${line}s/\$/ $ending/" "line $line: $why,"
done < "$work/wrong"
season=$sample

# The crop can also pass a stage by being seen in a later one, or be held back from passing it.
refuses '62s/$/ filling/; 70s/$/ silking/' 'line 70: the crop passed silking on line 62,'
refuses '73s/$/ stretching/; 76s/$/ stretching/' 'line 76: the crop passed stretching on line 74,'

# Expects the season, changed by a sed command, to give these four harvests, to within 15 kg.
harvests() {
  sed "$1" $season | "$work/adjust" > "$work/report"
  grep -A 3 '^Harvest' "$work/report" | awk -v expected="$2" '
    BEGIN { split(expected, kilograms) }
    ($(NF - 1) - kilograms[NR]) ^ 2 <= 15 ^ 2 { right++ }
    END { exit right != 4 }' || { echo "after '$1', expected $2: $(cat "$work/report")"; exit 1; }
}

harvests '78s/ 55 5 4$//; 70s/$/ 55 5 4 silking/' '46993 79215 62190 132000'
harvests '62s/$/ silking/' '61579 87499 84108 132000'
harvests "62s/\$/$(printf '\tsilking \r')/" '61579 87499 84108 132000'

# Every stage's name is read, and sightings that agree with the warmth change nothing.
sed '3s/$/ seedling/; 42s/$/ leafing/; 62s/$/ stretching/; 78s/$/ silking/; 92s/$/ filling/
  145s/$/ denting/' $season | "$work/adjust" > "$work/report"
diff hosts/c/dry-summer.expected "$work/report"

# Zeros can land on any line, even a note, and can swallow its end and the day that follows. So can
# a carriage return, which other programs take for a line's end.
cr=$(printf '\r')
line=1
while [ $line -lt "$(wc -l < $season)" ]; do
  for zeros in 's/^./@/' 's/.$/@/' 'N;s/\n/@/' 'N;s/./@/g'; do
    refuses "$line{$zeros;}" "line $line: has a zero byte"
  done
  for stray in "s/^/$cr/" "s/ /$cr/" "s/\$/$cr # a note/" "N;s/\\n/$cr/"; do
    refuses "$line{$stray;}" "line $line: has more text after a carriage return"
  done
  line=$((line + 1))
done

# Only blanks follow these, so nothing goes unread.
for ending in "$cr" "$cr$cr" "$cr "; do
  sed "s/\$/$ending/" $season | "$work/adjust" | diff hosts/c/dry-summer.expected -
done

# If the tables are at fault, no line is blamed.
mkdir "$work/wrong-tables"
sed 's/.area = 120000/.area = -1/' hosts/c/maize.h > "$work/wrong-tables/maize.h"
cp hosts/c/adjust.c "$work/wrong-tables"
(cd "$work/wrong-tables" && cc -iquote .. adjust.c ../libhailtwin.a -pthread -lm -o adjust)
(work=$work/wrong-tables && refuses '' "can't assess this season: Where at hailtwin.stet")

# The README's forecast runs as shown. Its first four indented lines are commands, and the rest are
# the end of what they print.
sed -n '/^## Forecast/,/^## When the caller/s/^    //p' README.md > "$work/shown"
mkdir -p "$work/dist" "$work/hosts/c"
cp "$work/adjust" "$work/dist"
cp $season "$work/hosts/c"
(cd "$work" && head -n 4 shown | sh -e > report)
sed -n '/^FORECAST/,$p' "$work/report" | grep . > "$work/printed"
tail -n +5 "$work/shown" | diff - "$work/printed"

# So does its sighting, which has one command.
sed -n '/^## Give the stage/,/^## Forecast/s/^    //p' README.md > "$work/shown"
(cd "$work" && head -n 1 shown | sh -e | sed -n '/^Harvest/,$p' > printed)
tail -n +2 "$work/shown" | diff - "$work/printed"

# The other forecasts are run in the work folder, so that reports have only the files' own names.
expected=$PWD/hosts/c/forecast.expected
cp $season "$work/dry"
cd "$work"
head -n 88 dry > known
awk '!/^#/ { print $1, $2, 20, $4 }' dry > wet
awk '!/^#/ { print $1, $2, 0, $4 }' dry > rainless
awk '!/^#/ { print $1 - 4, $2 - 4, $3, $4 }' dry > cool
head -n 52 dry > spring
: > empty

./adjust wet rainless dry < known > report
diff "$expected" report

# Another year's hail is ignored, even if it's out of range.
cp wet calm
for storm in '80 20 10' '101 0 0'; do
  sed "100s/\$/ $storm/" calm > wet
  ./adjust wet rainless dry < known > report
  diff "$expected" report
done

# So is a stage that was seen in it, even one that couldn't be right.
for ending in denting seedling '80 20 10 denting'; do
  sed "90s/\$/ $ending/" calm > wet
  ./adjust wet rainless dry < known > report
  diff "$expected" report
done

# A sighting on a known day counts.
sed '62s/$/ silking/' dry > seen
./adjust < seen | grep -A 7 '^Harvest' > settled
head -n 88 seen | ./adjust dry | grep -A 7 '^Harvest' | diff settled -

./adjust dry cool spring < known > report
grep -qx "2 of 3 years didn't ripen" report
./adjust $(yes dry | head -n 1000) < known > report
grep -qx "0 of 1000 years didn't ripen" report

# Expects a forecast from these files to be refused with one message and no report.
refuses_forecast() {
  message=$1
  shift
  status=0
  ./adjust "$@" < known > report 2> message || status=$?
  if [ $status -ne 1 ] || [ -s report ] || ! says "$message" message; then
    echo "expected '$message', but it exited with $status and said: $(cat message)"
    exit 1
  fi
}

refuses_forecast 'missing: No such file' wet missing dry
refuses_forecast ".: line 0: can't read any further" wet .
refuses_forecast "isn't ripe in any of these years: it has at most 1282 of 1450" cool spring
refuses_forecast 'outlooks.size' $(yes dry | head -n 1001)

sed '5s/ 20 / 999.9 /' calm > marked
refuses_forecast "isn't a valid DailyRain" dry marked
awk 'NR == 5 { $3 = 999.9 } 1' dry | tee second > third
refuses_forecast 'second: line 5: ' dry second third
sed '9s/^./@/' dry | tr @ '\000' > zeroed
refuses_forecast 'zeroed: line 9: has a zero byte' wet zeroed
sed '7s/.*/abc/' rainless > unreadable
refuses_forecast 'unreadable: line 7: expected 4 or 7 numbers' wet unreadable dry
sed '90s/$/ tasseling/' rainless > misnamed
refuses_forecast 'misnamed: line 90: expected 4 or 7 numbers' wet misnamed

# A number that's out of range is found on any line of a year, even one that's skipped.
for line in $(seq 3 145); do
  sed "${line}s/.*/10 20 999.9 4/" dry > marked
  refuses_forecast "marked: line $line: " wet marked dry
done

# Whatever is wrong with two lines, only the first is named: the input's, and then each file's. A
# file's hail and sightings are ignored, so only the input can have those wrong.
set -- '10 20 999.9 4' '20 10 0 4' 'abc' "#$cr#"
for first in "$@" '10 20 0 4 0 0 101' '10 20 0 4 0 0 50' '10 20 0 4 denting'; do
  for later in "$@"; do
    sed "4s/.*/$later/" dry > later
    sed "50s/.*/$first/; 51s/.*/$later/; 88q" dry > known
    refuses_forecast 'line 50: ' later empty missing
    grep -q '^line 50: ' message
  done
done

head -n 88 dry > known
for first in "$@"; do
  for later in "$@"; do
    sed "4s/.*/$later/" dry > later
    sed "40s/\$/ 0 0 101 denting/; 50s/.*/$first/; 51s/.*/$later/" dry > first
    refuses_forecast 'first: line 50: ' wet first later empty missing
  done
done

# A year that wasn't read mustn't count as a failed crop.
refuses_forecast 'empty: has no days' dry empty
grep '^#' dry > notes
refuses_forecast 'notes: has no days' dry notes
tr '\n' '\r' < dry > returns
refuses_forecast 'returns: line 1: has more text after a carriage return' dry returns

awk '{ printf "%s\r\n", $0 }' dry > crlf
./adjust dry crlf < known > report
grep -qx '  to hail  *34158 kg' report

# One that's cut short can't be told from an early frost, so it counts, and is listed.
head -n 102 dry > short
./adjust dry short < known > report
grep -qx '  to hail  *27560 kg' report
printf '%s\n' "1 of 2 years didn't ripen" '  short: 100 days' > listed
tail -n 2 report | diff listed -

echo abc >> known
refuses_forecast 'line 89: expected 4 or 7 numbers' dry

# The season is given as an argument, with the < forgotten.
: > known
refuses_forecast 'the known days go on its input' dry

# Every mix of two lines that aren't days, with or without a last line feed.
mkdir dayless
count=0
for first in '' '\n' ' \t\n' '\r\n' '# a note\n' '#10 20 0 4\r\n'; do
  for second in '' ' ' '\r' '\n' '#' '# a note\n'; do
    count=$((count + 1))
    printf "$first$second" > dayless/$count
  done
done

# A forecast needs a known day, however the input is laid out, and one is enough.
for file in dayless/*; do
  cp "$file" known
  refuses_forecast 'the known days go on its input' dry
  refuses_forecast 'the known days go on its input' wet rainless dry
  { sed -n 3p dry; cat "$file"; } | ./adjust dry > report
  grep -qx 'Harvest  *78300 kg' report
done

# So does each year, wherever it's given.
head -n 88 dry > known
for file in dayless/*; do
  refuses_forecast "$file: has no days" "$file" dry
  refuses_forecast "$file: has no days" wet dry "$file"
done

# Wherever a year is cut, it's listed with its days unless it ripens, which the sample does on day
# 141. The cool year is whole, and is listed as often as it's given.
for days in $(seq 143); do
  head -n $((days + 2)) dry > cut
  { echo '  cool: 143 days'
    [ $days -ge 141 ] || echo "  cut: $days days"
    echo '  cool: 143 days'; } > listed
  ./adjust cool wet cut cool < known > report
  sed "1,/^$(grep -c . listed) of 4 years didn't ripen/d" report | diff listed -
done
