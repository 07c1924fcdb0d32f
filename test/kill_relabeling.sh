#!/bin/sh
# Kills the built program, $PROGRAM, as it commits and relabels, and checks what's left each time.
set -e
. "$(dirname "$0")/helpers.sh"

printf 'ann: begin\nann: insert a at end\nann: insert z at end\nann: commit\n' |
  "$PROGRAM" run hill > out 2>&1

# Version n puts a stop called n just after a, which keeps crowding the labels there.
expect_version() {
  { echo a; seq "$1" -1 2; echo z; } > expected
  "$PROGRAM" show hill "$1" | awk 'NR > 1 { print $2 }' | cmp - expected
}

version=1
for round in 1 2 3 4 5; do
  seq $((version + 1)) $((version + 200000)) |
    awk '{ print "bo: begin\nbo: insert " $1 " after a\nbo: commit" }' > script
  : > out
  "$PROGRAM" run hill script >> out &
  kill_after $((round * 30)) committed

  reported=$((version + $(grep -c committed out)))
  version=$("$PROGRAM" history hill | grep -c '^version')
  [ "$version" -ge "$reported" ]
  [ "$version" -le $((reported + 1)) ]
  expect_version "$version"
  expect_version $((version / 2))
done
