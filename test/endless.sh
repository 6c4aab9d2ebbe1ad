#!/bin/sh
# Gives the built program, $PROGRAM, mazes that don't end, which it has to refuse without waiting.
set -eu

# Reads this file as the maze, and checks the exit code and the message.
expect_refusal() {
  code=0
  timeout 20 "$PROGRAM" --maze "$1" > out 2>&1 || code=$?
  [ "$code" = 2 ] && grep -q "^speedrun: $1: $2" out || {
    echo "$1: exited with $code, and not with 2 and '$2':"
    cat out
    exit 1
  }
}

# Prints this many bytes of wall.
walls() { yes '####' | head -c "$1"; }

# The writer is cut off. It does have an end, so that a failure can't take all the memory.
{ walls 50000000 && touch finished; } | expect_refusal /dev/stdin 'too large to be a maze'
[ ! -e finished ]
