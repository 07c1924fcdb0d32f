#!/bin/sh
# Follows README.md's first run, just as it prints it, with the built program, $PROGRAM.
set -e
. "$(dirname "$0")/helpers.sh"

mkdir tmp
ln -s "$PROGRAM" tmp/walk
steps=$(readme_block "A first run" 1)

code=0
sh -c "$steps" > out 2> err || code=$?
[ $code = 1 ]
readme_block "A first run" 2 | diff - out

# It needs a new folder.
code=0
sh -c "$steps" > out 2> err || code=$?
[ $code = 2 ]
grep -q '"gate" is already on the route' err
