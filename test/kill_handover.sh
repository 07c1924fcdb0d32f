#!/bin/sh
# Kills the built program, $PROGRAM, as carriers hand work down a line, and checks what's left.
set -e
. "$(dirname "$0")/helpers.sh"

# Carrier n holds the stops 1 to n, and adds the next before handing them on.
printf '0: begin\n0: park\n' | "$PROGRAM" run hill > out 2> err
holder=0
for round in 1 2 3 4 5 6 7 8; do
  : > out
  seq $holder $((holder + 1000000)) |
    awk '{ print $1 ": resume\n" $1 ": insert " $1 + 1 " at end\n" $1 ": park for " $1 + 1 }' |
    "$PROGRAM" run hill >> out 2> err &
  kill_after $((round * 5)) parked

  # Just one carrier has the work, and only the last handover may have gone unreported.
  reported=$((holder + $(grep -c parked out)))
  "$PROGRAM" parked hill > parked
  [ "$(wc -l < parked)" -eq 1 ]
  holder=$(cut -d: -f1 parked)
  [ $holder -ge $reported ]
  [ $holder -le $((reported + 1)) ]

  seq $holder > expected
  printf '%s: resume\n%s: show\n' $holder $holder | "$PROGRAM" run hill 2> err |
    awk 'NR > 2 { print $2 }' | cmp - expected
done
