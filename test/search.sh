#!/bin/sh
# Searches the built-in maze in the built program, $PROGRAM, and replays the routes that it prints.
set -eu
. "$(dirname "$0")/helpers.sh"
time_limit=10

# Checks that the route in out wins at the frame claimed and no sooner, given these options.
check_route() {
  frames=$(sed -n 's/^Best route, \([0-9]*\) frames:$/\1/p' out)
  route=$(holds)
  [ "$(printf '%s\n' $route | awk -F: '{ total += $2 } END { print total }')" = "$frames" ]
  run 0 "$@" replay $route
  expect_line "Won in $frames frames, .*"
}

# The robot plays over a million frames, and finds the slip.
run 0
diff - out <<'END'
Played 1,223,864 frames in 337,856 branches.
Kept 1,399 states, at most 217 at once.

Best route, 116 frames:
  down+a:3 right+a:1 right+a+b:5 down+a:4 left+a:2 left+a+b:4
  down+a:4 right:1 right+a:2 down+a:4 left:1 left+a:2
  down+a:4 right:1 right+a:2 down+a:4 left:1 left+a:2
  down+a+b:9 right+a:1 right+a+b:13 right+b:2 right+a+b:8 up:1
  up+a+b:8 right+a:4 up+a:3 left+a:3 up+a:4 right+a:2
  right+a+b:4 up+a:1 up+a+b:6

██████████████████████████████████████████████████████████████████████████████
██S ██          ██              ██      ██  ██              ██              ██
██↓ ██████████  ██  ██  ██████  ██  ██  ██  ██  ██████  ██  ██████  ██████  ██
██→ → → → ↓ ██      ██  ██  ██      ██  ██  ██  ██  ██  ██          ██      ██
██████████↓ ██  ██████  ██  ██████████  ██  ██  ██  ██  ██████████████  ██████
██↓ ← ← ← ← ██      ██  ██  ██          ██      ██  ██    G ██      ██      ██
██↓ ██████████████████  ██  ██  ██████████  ██████  ██████↑ ██  ██  ██████  ██
██→ → ↓ ██          ██  ██  ██          ██  ██          ██↑ ██  ██      ██  ██
██████↓ ██  ██████  ██  ██  ██████████  ██  ██  ██████████↑ ██████████  ██  ██
██↓ ← ← ██  ██  ██  ██  ██          ██  ██      ██→ → → → ↑ ██          ██  ██
██↓ ██████  ██  ██  ██  ██  ██  ██████  ██████  ██↑ ██████████  ██████████  ██
██→ → ↓ ██  ██      ██  ██  ██      ██  ██  ██  ██↑ ← ← ██      ██          ██
██████↓ ██  ██████  ██  ██████████  ██  ██  ██  ██████↑ ██████  ██  ██████████
██↓ ← ← ██      ██      ██      ██      ██      ██→ → ↑ ██      ██  ██      ██
██↓ ██████████  ██████████  ██  ██  ██████████████↑ ██████  ██████  ██  ██  ██
██↓ ██          ██      ██  ██  ██              ██↑ ██              ██  ██  ██
██↓ ██  ██████████  ██  ██  ██  ██████████████  ██↑ ██  ██████████████  ██  ██
██↓ ██              ██      ██      ██      ██  ██↑ ██                  ██  ██
██↓ ██████████████████████████████  ██  ██████  ██↑ ██████████████████████  ██
██→ → → → → → → → → → → → → → → → → **→ → → → → → ↑ ██                      ██
██████████████████████████████████████████████████████████████████████████████
Won in 116 frames, slipping through 1 wall (**).
END
mv out first
run 0 search
cmp first out
check_route

# That route needs the flaw, and without it the robot goes the long way round.
run 1 --patched replay $route
run 0 --patched
expect_line 'Won in 294 frames, slipping through no walls\.'
check_route --patched

# A crowded archive stays within its limit, and its route still wins.
run 0 search --archive 64
expect_line 'Kept .* states, at most 64 at once\.'
check_route

# In the patched edition it finds the usual time, but warns that it was full.
run 0 --archive 64 --patched
diff - out <<'END'
Played 1,462,197 frames in 416,448 branches.
Kept 1,718 states, at most 64 at once.
The archive filled up. A larger --archive may find a faster route.

Best route, 294 frames:
  down+a:3 right+a:1 right+a+b:5 down+a:4 left+a:2 left+a+b:4
  down+a:4 right:1 right+a:2 down+a:4 left:1 left+a:2
  down+a:4 right:1 right+a:2 down+a:4 left:1 left+a:2
  down+a+b:9 right:1 right+a+b:10 right+b:8 up+a:4 left+a:3
  up+a:2 up+a+b:4 left+a:4 down+a:2 down+a+b:4 left+a:4
  up:1 up+a:2 left+a:4 down:1 down+a:2 left+a+b:9
  up:1 up+a:2 right+a:2 right+a+b:4 up+a:4 left:1
  left+a:2 up+a+b:9 right:1 right+a+b:6 down:1 down+a+b:8
  right+a:4 up+a+b:8 up+b:1 up+a+b:6 right+a:2 right+a+b:4
  down:1 down+a:2 right+a:4 up:1 up+a:2 right+a:4
  down+a:2 down+a+b:4 left+a:2 left+a+b:4 down+a:4 right+a:2
  right+a+b:4 down:1 down+a+b:9 left:1 left+a:2 down+a:3
  right:1 right+a+b:8 down+a:3 down+a+b:4 right+a:3 up:1
  up+a+b:8 right+a:4 up+a:3 left:1 left+a:2 up+a:4
  right+a:2 right+a+b:4 up+a:1 up+a+b:6

██████████████████████████████████████████████████████████████████████████████
██S ██          ██    → → → → ↓ ██→ → ↓ ██  ██              ██              ██
██↓ ██████████  ██  ██↑ ██████↓ ██↑ ██↓ ██  ██  ██████  ██  ██████  ██████  ██
██→ → → → ↓ ██      ██↑ ██  ██→ → ↑ ██↓ ██  ██  ██  ██  ██          ██      ██
██████████↓ ██  ██████↑ ██  ██████████↓ ██  ██  ██  ██  ██████████████  ██████
██↓ ← ← ← ← ██      ██↑ ██  ██↓ ← ← ← ← ██      ██  ██    G ██      ██      ██
██↓ ██████████████████↑ ██  ██↓ ██████████  ██████  ██████↑ ██  ██  ██████  ██
██→ → ↓ ██→ → → → ↓ ██↑ ██  ██→ → → → ↓ ██  ██          ██↑ ██  ██      ██  ██
██████↓ ██↑ ██████↓ ██↑ ██  ██████████↓ ██  ██  ██████████↑ ██████████  ██  ██
██↓ ← ← ██↑ ██  ██↓ ██↑ ██          ██↓ ██      ██→ → → → ↑ ██          ██  ██
██↓ ██████↑ ██  ██↓ ██↑ ██  ██  ██████↓ ██████  ██↑ ██████████  ██████████  ██
██→ → ↓ ██↑ ██    ↓ ██↑ ██  ██      ██↓ ██  ██  ██↑ ← ← ██      ██          ██
██████↓ ██↑ ██████↓ ██↑ ██████████  ██↓ ██  ██  ██████↑ ██████  ██  ██████████
██↓ ← ← ██↑ ← ← ██→ → ↑ ██↓ ← ← ██↓ ← ← ██      ██→ → ↑ ██      ██  ██      ██
██↓ ██████████↑ ██████████↓ ██↑ ██↓ ██████████████↑ ██████  ██████  ██  ██  ██
██↓ ██→ → → → ↑ ██↓ ← ← ██↓ ██↑ ██→ → → → → → ↓ ██↑ ██              ██  ██  ██
██↓ ██↑ ██████████↓ ██↑ ██↓ ██↑ ██████████████↓ ██↑ ██  ██████████████  ██  ██
██↓ ██↑ ← ← ← ← ← ← ██↑ ← ← ██↑ ← ← ██      ██↓ ██↑ ██                  ██  ██
██↓ ██████████████████████████████↑ ██  ██████↓ ██↑ ██████████████████████  ██
██→ → → → → → → → → → → → → → → → ↑ ██        → → ↑ ██                      ██
██████████████████████████████████████████████████████████████████████████████
Won in 294 frames, slipping through no walls.
END

# A day of play is replayed without keeping its states.
run 1 replay $(yes wait:999 | head -n 5000)
expect_line 'Not won after 4,995,000 frames, .*'
