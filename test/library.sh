#!/bin/sh
# Runs the library's tests in C.
. test/helpers.sh

for name in test_library test_summers test_forecasts; do
  compile "hosts/c/$name.c" "$build/$name"
  "$build/$name" < "$sample"
done
