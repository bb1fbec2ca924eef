#!/bin/sh
# Times the calls that read large families or take a listing back, which needs an optimized build.
set -e

work=$(mktemp -d)
trap 'rm -rf "$work"' EXIT
stet build tests/reading/main.stet -o "$work/reading"
"$work/reading"
