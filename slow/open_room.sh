#!/bin/sh
# Solves the maze with about the most states there can be, which has to take under a minute.
# Run it from the project's top. It isn't in test/, since an unoptimized build takes minutes over it.
set -eu
. test/helpers.sh
time_limit=60

stet build -o tmp/speedrun
PROGRAM=$PWD/tmp/speedrun
cd tmp

# The goal is behind two walls.
open_room '###' '###' '##G' > sealed.txt
run 1 --maze sealed.txt solve
[ "$(cat out)" = "No route wins." ]
echo "The open room is solved at the default limit."
