#!/bin/sh
# Compares handles across the id 2^24. That takes a minute unless it's optimized.
set -e

work=$(mktemp -d)
trap 'rm -rf "$work"' EXIT
stet build tests/wide/main.stet -o "$work/wide"
"$work/wide"
