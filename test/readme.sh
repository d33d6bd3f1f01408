#!/bin/sh
# Tests that the README's examples run as shown.
. test/helpers.sh

# block HEADING LANGUAGE prints what's fenced in that language under that heading.
block() {
  awk -v heading="$1" -v language="$2" '
    /^```/ { fence = substr($0, 4); next }
    fence == "" && sub(/^#+ /, "") { section = $0 }
    section == heading && fence == language { print; found = 1 }
    END { exit !found }' "$project/README.md" || fail "README.md has no $2 block under '$1'"
}

# Expects what a section's commands print to end with its text. They run in a copy of what the
# README has built by then, with this script's build standing in for the release.
runs_as_shown() {
  mkdir dist
  ln -s "$build" dist/c
  ln -s "$project/hosts" hosts
  cp adjust dist

  block "$1" sh > commands
  block "$1" text > shown
  sh -e commands > printed
  tail -n "$(wc -l < shown)" printed | diff shown -
}

the_c_program_runs() {
  block 'Settle a claim' c > claim.c
  runs_as_shown 'Settle a claim'
}

the_sample_caller_runs() { runs_as_shown 'Try the sample caller'; }

the_sighting_runs() { runs_as_shown 'Give the stage that was seen'; }

the_forecast_runs() { runs_as_shown 'Forecast before harvest'; }

run_checks the_c_program_runs the_sample_caller_runs the_sighting_runs the_forecast_runs
