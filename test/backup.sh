#!/bin/sh
# Follows README.md's steps for a backup, just as it prints them, with the built program, $PROGRAM.
set -e

steps=$(awk '/^## Backups/ { found = 1 } found && /^    / { print; begun = 1; next } begun { exit }' \
  "$(dirname "$0")/../README.md")
[ -n "$steps" ]
mkdir bin
ln -s "$PROGRAM" bin/walk
PATH=$PWD/bin:$PATH

follow_steps() { sh -c "$steps" > said 2>&1; }

fail() {
  echo "$*" >&2
  exit 1
}

park_for() {
  printf 'ann: begin\nann: insert kiosk at end\nann: park for %s\n' "$2" | walk run "$1" > out
}

# Makes a route with one version and one parked edit.
make_route() {
  printf 'ann: begin\nann: insert well at end\nann: commit\n' | walk run "$1" > out 2>&1
  park_for "$1" bo
}

# The route is named by a link.
make_route real
ln -s real hill
follow_steps
rm -r real hill
walk show backup | grep -qx '  1. well' || fail "the backup went with the real folder"
[ "$(walk parked backup)" = "bo: 1 edit at version 1" ]

# The steps are followed twice.
rm -r backup
make_route hill
follow_steps
cp -R backup first
park_for hill cy
if follow_steps; then fail "the steps passed, though the destination held an earlier backup"; fi
diff -r first backup
