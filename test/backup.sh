#!/bin/sh
# Follows README.md's steps for a backup, just as it prints them, with the built program, $PROGRAM.
set -e
. "$(dirname "$0")/helpers.sh"

steps=$(readme_block Backups 1)
[ -n "$steps" ]
mkdir bin
ln -s "$PROGRAM" bin/walk
PATH=$PWD/bin:$PATH

follow_steps() { sh -c "$steps" > said 2>&1; }

fail() {
  echo "$*" >&2
  exit 1
}

park_for() {
  printf 'ann: begin\nann: insert kiosk at end\nann: park for %s\n' "$2" | walk run "$1" > out
}

# Makes a route with one version and one parked edit.
make_route() {
  printf 'ann: begin\nann: insert well at end\nann: commit\n' | walk run "$1" > out 2>&1
  park_for "$1" bo
}

# Everything in a folder, with links followed.
contents_of() { find -L "$1" -type f -exec cksum {} + 2> /dev/null | sort; }

state_of() { printf 'history\nparked\nbo: resume\nbo: show\n' | walk run "$1"; }

# Turns the route in "real" into the source, "hill".
set_up_source() {
  case $1 in
    folder) mv real hill ;;
    link) ln -s real hill ;;
    link_to_link) ln -s "$PWD/real" other && ln -s other hill ;;
    linked_tally) mv real hill && mv hill/route.tally real && ln -s "$PWD/real" hill/route.tally ;;
    cut_short) mv real hill && : > hill/route.0 && : > hill/route.1 ;;
    no_route) mkdir hill ;;
  esac
}

set_up_destination() {
  case $1 in
    free) ;;
    earlier_backup) make_route backup ;;
    empty_folder) mkdir backup ;;
    link_to_source) ln -s hill backup ;;
    dangling_link) ln -s nowhere backup ;;
    file) echo notes > backup ;;
  esac
}

# Puts a cp on the PATH that goes wrong without saying so.
set_up_copy() {
  case $1 in
    whole) return ;;
    cut_log) slip='head -c 60 hill/route.0 > backup/route.0' ;;
    stale) slip='for file in stale/*; do cat "$file" > "backup/${file#stale/}"; done' ;;
  esac
  make_route stale
  mkdir bin
  printf '#!/bin/sh\n%s "$@"\n%s\n' "$(command -v cp)" "$slip" > bin/cp
  chmod +x bin/cp
  PATH=$PWD/bin:$PATH
}

# The steps either give a separate, whole copy, or fail aloud and spoil nothing.
try() (
  mkdir "$1.$2.$3"
  cd "$1.$2.$3"
  make_route real
  park_for real cy
  expected=$(state_of real)
  set_up_source "$1"
  set_up_destination "$2"
  set_up_copy "$3"
  source=$(contents_of hill)
  earlier=$(contents_of backup)

  code=0
  follow_steps || code=$?
  [ "$(contents_of hill)" = "$source" ] || fail "$*: the steps changed the route"
  if [ $code = 0 ]; then
    rm -rf hill real other
    [ "$(state_of backup)" = "$expected" ] || fail "$*: the backup differs from the route"
  else
    case $* in folder\ free\ whole | link\ free\ whole | link_to_link\ free\ whole)
      fail "$*: the steps failed: $(cat said)" ;;
    esac
    [ -s said ] || fail "$*: the steps failed without a word"
    [ "$2" = free ] || [ "$(contents_of backup)" = "$earlier" ] || fail "$*: the backup was spoiled"
  fi
)

for source in folder link link_to_link linked_tally cut_short no_route; do
  for destination in free earlier_backup empty_folder link_to_source dangling_link file; do
    try $source $destination whole
  done
done

for copy in cut_log stale; do try folder free $copy; done

# The route is named by a link.
make_route real
ln -s real hill
follow_steps
rm -r real hill
walk show backup | grep -qx '  1. well' || fail "the backup went with the real folder"
[ "$(walk parked backup)" = "bo: 1 edit at version 1" ]

# The steps are followed twice.
rm -r backup
make_route hill
follow_steps
cp -R backup first
park_for hill cy
if follow_steps; then fail "the steps passed, though the destination held an earlier backup"; fi
diff -r first backup
