#!/bin/sh
# Gives the built program, $PROGRAM, a maze of the largest size.
set -eu
. "$(dirname "$0")/helpers.sh"
time_limit=120

# One corridor that winds through the whole of 64 by 64, and takes over 1,000 frames.
{
  echo "$(repeat '#' 64)"
  echo "#S$(repeat . 61)#"
  for turn in $(seq 15); do
    printf '%s\n' "$(repeat '#' 62).#" "#$(repeat . 62)#" "#.$(repeat '#' 62)" "#$(repeat . 62)#"
  done
  echo "$(repeat '#' 62)G#"
  echo "$(repeat '#' 64)"
} > winding.txt

for command in search solve; do
  run 0 --maze winding.txt "$command"
  frames=$(sed -n 's/^[A-Za-z]* route, \([0-9]\)\([0-9]\{3\}\) frames:$/\1,\2/p' out)
  run 0 --maze winding.txt replay $(holds)
  [ "$(tail -n 1 out)" = "Won in $frames frames, slipping through no walls." ]
done
