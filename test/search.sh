#!/bin/sh
# Searches the built-in maze in the built program, $PROGRAM, and replays the routes that it prints.
set -eu
. "$(dirname "$0")/helpers.sh"
time_limit=10

# Checks that the route in out wins at the frame claimed and no sooner, given these options.
check_route() {
  frames=$(sed -n 's/^Best route, \([0-9]*\) frames:$/\1/p' out)
  route=$(holds)
  [ "$(printf '%s\n' $route | awk -F: '{ total += $2 } END { print total }')" = "$frames" ]
  run 0 "$@" replay $route
  expect_line "Won in $frames frames, .*"
}

# The robot plays over a million frames, and finds the slip.
run 0
expect_line 'Played 1,[0-9]\{3\},[0-9]\{3\} frames in .*'
expect_line 'Won in 116 frames, slipping through 1 wall (\*\*)\.'
mv out first
run 0 search
cmp first out
check_route

# That route needs the flaw, and without it the robot goes the long way round.
run 1 --patched replay $route
run 0 --patched
expect_line 'Won in 294 frames, slipping through no walls\.'
check_route --patched

# A crowded archive stays within its limit, and its route still wins.
run 0 search --archive 64
expect_line 'Kept .* states, at most 64 at once\.'
check_route

# A day of play is replayed without keeping its states.
run 1 replay $(yes wait:999 | head -n 5000)
expect_line 'Not won after 4,995,000 frames, .*'
