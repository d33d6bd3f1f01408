#!/bin/sh
# Tests the README's examples.
. test/helpers.sh

work=$build
season=$sample

# The README's forecast runs as shown. Its first four indented lines are commands, and the rest are
# the end of what they print.
sed -n '/^## Forecast/,/^## When the caller/s/^    //p' README.md > "$work/shown"
mkdir -p "$work/dist" "$work/hosts/c"
cp "$work/adjust" "$work/dist"
cp $season "$work/hosts/c"
(cd "$work" && head -n 4 shown | sh -e > report)
sed -n '/^FORECAST/,$p' "$work/report" | grep . > "$work/printed"
tail -n +5 "$work/shown" | diff - "$work/printed"

# So does its sighting, which has one command.
sed -n '/^## Give the stage/,/^## Forecast/s/^    //p' README.md > "$work/shown"
(cd "$work" && head -n 1 shown | sh -e | sed -n '/^Harvest/,$p' > printed)
tail -n +2 "$work/shown" | diff - "$work/printed"
