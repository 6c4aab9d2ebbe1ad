#!/bin/sh
# Gives the built program, $PROGRAM, mazes that don't end, which it has to refuse without waiting.
set -eu

# Reads this file as the maze, and checks the exit code and the message.
expect_refusal() {
  code=0
  timeout 20 "$PROGRAM" --maze "$1" > out 2>&1 || code=$?
  [ "$code" = 2 ] && grep -q "^speedrun: $1: $2" out || {
    echo "$1: exited with $code, and not with 2 and '$2':"
    cat out
    exit 1
  }
}

# Prints this many bytes of wall.
walls() { yes '####' | head -c "$1"; }

# The writer is cut off. It does have an end, so that a failure can't take all the memory.
{ walls 50000000 && touch finished; } | expect_refusal /dev/stdin 'too large to be a maze'
[ ! -e finished ]

# These pipes are never closed, so the answer has to come from what has been written.
mkfifo full stray
exec 3<> full 4<> stray
yes '####' | timeout 20 head -c 1000001 >&3 &
expect_refusal full 'too large to be a maze'
wait
printf '####\n#x' >&4
expect_refusal stray 'line 2: a row may only'

# One byte fewer is read to its end.
walls 1000000 | expect_refusal /dev/stdin '.* but this has 200000$'
