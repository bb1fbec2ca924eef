#!/bin/sh
# Times pairs of related jobs in one pool and in two, which needs an optimized build.
set -e

work=$(mktemp -d)
trap 'rm -rf "$work"' EXIT
stet build tests/pairs/main.stet -o "$work/pairs"
"$work/pairs"
