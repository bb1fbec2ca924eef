#!/bin/sh
# Runs the optimized demo on boards with 1.1e23 and 5.5e38 tilings, in pools from roomy to too small.
set -e

work=$(mktemp -d)
trap 'rm -rf "$work"' EXIT
stet build demo/main.stet -o "$work/dominoes"

# The largest pool never sweeps, and the smallest does so many times.
for capacity in 4294967294 2000000 500000; do
  "$work/dominoes" 14 "$capacity" > "$work/out"
  test "$(head -n 1 "$work/out")" = "112202208776036178000000 tilings, in a diagram of 362211 nodes"
done

# This board's ids outgrow 24 bits partway through, and it's swept before and after that.
"$work/dominoes" 18 20000000 > "$work/out"
test "$(head -n 1 "$work/out")" = \
  "548943583215388338077567813208427340288 tilings, in a diagram of 8690631 nodes"

status=0
"$work/dominoes" 14 362210 > "$work/out" 2> "$work/error" || status=$?
test "$status" = 1
test ! -s "$work/out"
grep -q "the pool is full" "$work/error"
