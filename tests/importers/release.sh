#!/bin/sh
# Usage, from the package's folder: tests/importers/release.sh WHAT_IT_PRINTS < PROGRAM
#
# Makes the program a project of its own, as a user would, and proves and releases it there. Its
# release and its ordinary build both have to print what's given.
#
# An importer proves the package's claims again, by stricter rules than the package's own checks
# use. A program inside the package, such as the demo, doesn't get those rules.
set -eu

package=$PWD
scratch=$(mktemp -d)
trap 'rm -rf "$scratch"' EXIT
printf '%s\n' "$1" > "$scratch/expected"

quietly() {
  "$@" > "$scratch/log" 2>&1 < /dev/null || { cat "$scratch/log"; exit 1; }
}

quietly stet new "$scratch/program" tool
cd "$scratch/program"
rm src/rules.stet src/main.tests
sed 's|^import deckpick|import ship/deckpick|' > src/main.stet
quietly stet add "$package" ship/deckpick

quietly stet prove
quietly stet release
quietly stet build
for program in out/main tmp/main; do
  "$program" > "$scratch/printed"
  diff -u "$scratch/expected" "$scratch/printed"
done
