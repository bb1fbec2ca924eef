#!/bin/sh
# Runs the optimized benchmark's batch, and checks its counts.
set -e

work=$(mktemp -d)
trap 'rm -rf "$work"' EXIT
stet build bench/main.stet -o "$work/bench"
"$work/bench" > "$work/out"

grep -qx "dominoes: 2444888770250892795802079170816" "$work/out"
grep -qx "trominoes: 458324092996867592192" "$work/out"
grep -qx "forward: 112202208776036178000000" "$work/out"
grep -qx "listed: 200000" "$work/out"

# This also covers the strip's count, which has hundreds of digits. It's from the first version of
# the package, which had none of the fast paths.
test "$(cksum < "$work/out")" = "1200063335 896"

# A job that's released and done again is revived whole.
"$work/bench" dominoes_twice forward_twice listed_twice > "$work/out"
test "$(grep -cx "the repeat computed 0" "$work/out")" = 3
grep -qx "dominoes_twice: 112202208776036178000000" "$work/out"
grep -qx "forward_twice: 112202208776036178000000" "$work/out"
grep -qx "listed_twice: 20000" "$work/out"
