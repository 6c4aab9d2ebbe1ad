#!/bin/sh
# Runs the built program, $PROGRAM, in an empty folder.
set -eu

code=0
"$PROGRAM" replay down:8 > out || code=$?
test "$code" = 1
grep -q '^Not won after 8 frames' out
