#!/bin/sh
# Gives the built program, $PROGRAM, a maze of the largest size, and files that are no maze at all.
set -eu

# Runs the program, saves all that it prints in the file out, and checks its exit code.
run() {
  expected=$1
  shift
  code=0
  timeout 120 "$PROGRAM" "$@" > out 2>&1 || code=$?
  [ "$code" = "$expected" ] || { echo "$*: exited with $code, not $expected"; exit 1; }
}

# Prints a symbol some number of times.
repeat() { printf "%$2s" '' | tr ' ' "$1"; }

# One corridor that winds through the whole of 64 by 64, and takes over 1,000 frames.
{
  echo "$(repeat '#' 64)"
  echo "#S$(repeat . 61)#"
  for turn in $(seq 15); do
    printf '%s\n' "$(repeat '#' 62).#" "#$(repeat . 62)#" "#.$(repeat '#' 62)" "#$(repeat . 62)#"
  done
  echo "$(repeat '#' 62)G#"
  echo "$(repeat '#' 64)"
} > winding.txt

for command in search solve; do
  run 0 --maze winding.txt "$command"
  frames=$(sed -n 's/^[A-Za-z]* route, \([0-9]\)\([0-9]\{3\}\) frames:$/\1,\2/p' out)
  run 0 --maze winding.txt replay $(grep '^  [a-z]' out)
  [ "$(tail -n 1 out)" = "Won in $frames frames, slipping through no walls." ]
done

# A file with no end is refused at its first bad row, and a folder can't be read.
run 2 --maze /dev/zero
grep -q '/dev/zero.*line 1' out
mkdir levels
run 2 --maze levels
grep -q 'levels' out
