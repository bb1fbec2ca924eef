#!/bin/sh
# Builds and runs each tests/NAME/main.stet, or just those that are named. They're tests of time,
# memory or size, which need an optimized build. Each says at its top what it's for.
set -e

work=$(mktemp -d)
trap 'rm -rf "$work"' EXIT
names=${*:-$(for main in tests/*/main.stet; do basename "$(dirname "$main")"; done)}

# They run side by side. The time limit is for tests/hard, which would never end if it went wrong.
for name in $names; do
  (
    stet build "tests/$name/main.stet" -o "$work/$name" &&
      timeout 120 "$work/$name" &&
      touch "$work/$name.passed"
  ) > "$work/$name.log" 2>&1 &
done
wait

status=0
for name in $names; do
  if [ -e "$work/$name.passed" ]; then verdict=passed; else verdict=FAILED; status=1; fi
  echo "tests/$name $verdict"
  cat "$work/$name.log"
done
exit "$status"
