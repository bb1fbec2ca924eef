#!/bin/sh
# Runs the optimized benchmark's batch, and checks its counts.
set -e

work=$(mktemp -d)
trap 'rm -rf "$work"' EXIT
stet build bench/main.stet -o "$work/bench"
"$work/bench" > "$work/out"

grep -qx "dominoes: 2444888770250892795802079170816" "$work/out"
grep -qx "trominoes: 458324092996867592192" "$work/out"
grep -qx "forward: 112202208776036178000000" "$work/out"
grep -qx "listed: 200000" "$work/out"

# This also covers the strip's count, which has hundreds of digits. It's from the first version of
# the package, which had none of the fast paths.
test "$(cksum < "$work/out")" = "1200063335 896"
