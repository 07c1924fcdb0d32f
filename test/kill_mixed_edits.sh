#!/bin/sh
# Kills the built program, $PROGRAM, amid commits that each hold every kind of edit, while another
# session has edits open. Checks what's left against a list that awk edits in the same way.
set -e
. "$(dirname "$0")/helpers.sh"

# `model FROM TO script` prints the lines that lead from one version to the other, and
# `model TO TO route` prints the route that they lead to.
model() {
  awk -v from="$1" -v to="$2" -v output="$3" '
    function say(line) { if (version > from) print line }
    function swap(i, j,  stop) { stop = at[i]; at[i] = at[j]; at[j] = stop }
    function flip(i, j) { while (i < j) swap(i++, j--) }

    # Moves the stops from i through j to just after the earlier stop k.
    function move(i, j, k) {
      say("bo: move " at[i] " through " at[j] " after " at[k])
      flip(k + 1, i - 1); flip(i, j); flip(k + 1, j)
    }

    BEGIN {
      for (version = 1; version <= to; version++) {
        say("bo: begin\ncy: begin\ncy: insert never-committed at start")
        if (version == 1) for (i = 1; i <= 12; i++) { at[i] = "s" i; say("bo: insert s" i " at end") }

        # One stop takes the place of another, so half a commit would have too few or too many.
        i = 2 + version % 11
        say("bo: remove " at[i] "\nbo: insert " version " after " at[i - 1])
        at[i] = version

        i = 2 + version % 5
        say("bo: reverse " at[i] " through " at[i + 4])
        flip(i, i + 4)

        # Two stops leapfrog into the first gap and crowd it, and then a stretch is moved in.
        for (i = 0; i < 10; i++) move(3, 3, 1)
        move(8 + version % 3, 12, 1)
        say("bo: commit\ncy: abort")
      }

      if (output == "route") for (i = 1; i <= 12; i++) print at[i]
    }'
}

expect_version() {
  model "$1" "$1" route > expected
  "$PROGRAM" show hill "$1" | awk 'NR > 1 { print $2 }' | cmp - expected
}

model 0 1 script | "$PROGRAM" run hill > out 2>&1

version=1
for round in 1 2 3 4 5 6 7 8; do
  : > out
  model $version $((version + 1000000)) script | "$PROGRAM" run hill >> out &
  kill_after $((round * 20)) 'committed version'

  reported=$((version + $(grep -c 'committed version' out)))
  "$PROGRAM" history hill > history
  version=$(grep -c '^version' history)
  [ "$version" -ge "$reported" ]
  [ "$version" -le $((reported + 1)) ]

  # Each version has all 14 of its edits, after the 12 that set the route up.
  [ "$(grep -c '^  ' history)" = $((12 + 14 * version)) ]
  expect_version $((version / 2))
  expect_version $((version - 1))
  expect_version "$version"
  "$PROGRAM" labels hill | LC_ALL=C sort | awk '{ print $2 }' | cmp - expected
done
