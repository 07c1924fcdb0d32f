#!/bin/sh
# Kills the built program, $PROGRAM, as it parks work and commits it, and checks what's left.
set -e
. "$(dirname "$0")/helpers.sh"

version=0
for round in 1 2 3 4 5 6 7 8; do
  # Version n adds a stop called n, which was parked first.
  : > out
  seq $((version + 1)) $((version + 1000000)) |
    awk '{ print "bo: begin\nbo: insert " $1 " at end\nbo: park\nbo: resume\nbo: commit" }' |
    "$PROGRAM" run hill >> out 2> err &
  kill_after $((round * 10)) committed

  # Each park and each commit is one save, and only the last save may have gone unreported.
  reported=$((2 * version + $(grep -c -e parked -e committed out)))
  version=$("$PROGRAM" history hill | grep -c '^version')
  "$PROGRAM" parked hill > parked
  saved=$((2 * version + $(wc -l < parked)))
  [ $saved -ge $reported ]
  [ $saved -le $((reported + 1)) ]

  if [ -s parked ]; then
    echo "bo: 1 edit at version $version" | cmp - parked
    printf 'bo: resume\nbo: commit\n' | "$PROGRAM" run hill > out
    version=$((version + 1))
  fi

  seq $version > expected
  "$PROGRAM" show hill | awk 'NR > 1 { print $2 }' | cmp - expected
done
