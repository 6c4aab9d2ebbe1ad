#!/bin/sh
# Gives the built program, $PROGRAM, files that don't end or can't be read, which it has to refuse
# without waiting.
set -eu
. "$(dirname "$0")/helpers.sh"
time_limit=20

# Reads this file as the maze, and checks that it's refused with this message.
expect_refusal() {
  run 2 --maze "$1"
  expect_line "speedrun: $1: $2" err
}

bad_symbol='a row may only have the symbols #, \., S and G'

# Prints this many bytes of wall.
walls() { yes '####' | head -c "$1"; }

# The writer is cut off. It does have an end, so that a failure can't take all the memory.
{ walls 50000000 && touch finished; } | expect_refusal /dev/stdin 'too large to be a maze'
[ ! -e finished ]

# These pipes are never closed, so the answer has to come from what has been written.
mkfifo full stray
exec 3<> full 4<> stray
yes '####' | timeout 20 head -c 1000001 >&3 &
expect_refusal full 'too large to be a maze'
wait
printf '####\n#x' >&4
expect_refusal stray "line 2: $bad_symbol"

# One byte fewer is read to its end.
walls 1000000 | expect_refusal /dev/stdin 'a maze has 3 to 64 rows, but this has 200000'

# A file with no end is refused at its first bad row.
expect_refusal /dev/zero "line 1: $bad_symbol"

# A folder can't be read.
mkdir levels
run 2 --maze levels
expect_line 'speedrun: "levels": .*' err
