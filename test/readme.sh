#!/bin/sh
# Runs each example in README.md as a user would, and checks that it prints what it says.
set -e

work=$(mktemp -d)
trap 'rm -rf "$work"' EXIT
package=$(pwd)
stet new "$work/user" tool empty
cd "$work/user"
stet add "$package" local/zdd

for number in 1 2; do
  awk -v wanted="$number" '/^```/ { fences += 1; next } fences == 2 * wanted - 1' \
    "$package/README.md" > src/main.stet
  expected=$(sed -n 's/.*This prints "\(.*\)"\.$/\1/p' src/main.stet)
  test -n "$expected"
  test "$(stet run src/main.stet)" = "$expected"
done
