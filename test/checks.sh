#!/bin/sh
# Limits the time and memory for checking lists against rules, which needs an optimized build.
set -e

work=$(mktemp -d)
trap 'rm -rf "$work"' EXIT
stet build tests/checks/main.stet -o "$work/checks"
"$work/checks"
