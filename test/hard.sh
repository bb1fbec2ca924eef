#!/bin/sh
# Runs an intersection with 43 million results, which takes about 6 s and 1.2 GB if it's optimized.
set -e

work=$(mktemp -d)
trap 'rm -rf "$work"' EXIT
stet build tests/hard/main.stet -o "$work/hard"
timeout 120 "$work/hard"
