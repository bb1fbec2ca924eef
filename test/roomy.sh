#!/bin/sh
# Times small calls in a pool of 20 million nodes, which needs an optimized build.
set -e

work=$(mktemp -d)
trap 'rm -rf "$work"' EXIT
stet build tests/roomy/main.stet -o "$work/roomy"
"$work/roomy"
