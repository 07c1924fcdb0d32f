#!/bin/sh
# Runs each command of the built program, $PROGRAM, on a route far longer than anyone could walk.
set -e
stops=100000

# Every stop goes into the same gap, which is the worst case for labels. Then come a reversal of
# them all, and pairs of sessions that compete for a gap.
awk -v stops=$stops 'BEGIN {
  print "ann: begin\nann: insert a at end\nann: insert z at end"
  for (n = 1; n <= stops; n++) {
    print "ann: insert " n " after a"
    if (n % 1000 == 0) print "ann: commit\nann: begin"
  }
  print "ann: reverse " stops " through 1\nann: commit"
  for (n = 1; n <= 500; n++) {
    print "ann: begin\nbo: begin\nann: insert x" n " after " n "\nbo: insert y" n " after " n
    print "ann: commit\nbo: commit"
  }
}' > script
code=0
"$PROGRAM" run hill script > out 2> err || code=$?
[ $code = 1 ]
[ "$(grep -c '^bo: conflict' out)" = 500 ]

{ echo a; seq $stops | awk '{ print } $1 <= 500 { print "x" $1 }'; echo z; } > expected
"$PROGRAM" show hill | awk 'NR > 1 { print $2 }' | cmp - expected
"$PROGRAM" labels hill | LC_ALL=C sort | awk '{ print $2 }' | cmp - expected

{ echo a; seq 1000 -1 1; echo z; } > expected
"$PROGRAM" show hill 1 | awk 'NR > 1 { print $2 }' | cmp - expected
[ "$("$PROGRAM" history hill | grep -c '^version')" = $((stops / 1000 + 501)) ]

# An edit at every stop is parked. A rival then spoils one in ten, and a later run keeps the rest.
awk -v stops=$stops 'BEGIN {
  print "ann: begin"
  for (n = 1; n <= stops; n++) print "ann: insert p" n " before " n
  print "ann: park\nbo: begin"
  for (n = 10; n <= stops; n += 10) print "bo: insert q" n " before " n
  print "bo: commit"
}' | "$PROGRAM" run hill > out
[ "$("$PROGRAM" parked hill)" = "ann: 100,000 edits at version $((stops / 1000 + 501))" ]

# A handover to a relief who has work leaves it all with the giver.
code=0
printf 'cy: begin\nann: resume\nann: park for cy\n' | "$PROGRAM" run hill > out 2> err || code=$?
[ $code = 2 ]
grep -q '^ann: parked 100,000 edits' out

# It's handed over, and in another run handed back.
printf 'ann: resume\nann: park for cy\n' | "$PROGRAM" run hill > out
[ "$("$PROGRAM" parked hill)" = "cy: 100,000 edits at version $((stops / 1000 + 501))" ]
printf 'cy: resume\ncy: park for ann\n' | "$PROGRAM" run hill > out

code=0
printf 'ann: resume\nann: update\nann: commit\n' | "$PROGRAM" run hill > out || code=$?
[ $code = 1 ]
[ "$(grep -c '^  wanted to' out)" = $((stops / 10)) ]
{
  echo a
  seq $stops | awk '{ print ($1 % 10 ? "p" : "q") $1; print } $1 <= 500 { print "x" $1 }'
  echo z
} > expected
"$PROGRAM" show hill | awk 'NR > 1 { print $2 }' | cmp - expected
