#!/bin/sh
# Tries the built program, $PROGRAM, on a real disk. It runs in an empty folder.
set -e

"$PROGRAM" run hill > out <<'END'
ann: begin
ann: insert "blue stairs" at end
ann: insert bakery before "blue stairs"
ann: commit
END
grep -qx 'ann: committed version 1' out

"$PROGRAM" show hill > out
diff - out <<'END'
version 1: 2 stops
  1. bakery
  2. blue stairs
END
