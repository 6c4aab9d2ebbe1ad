#!/bin/sh
# Solves the built-in maze in the built program, $PROGRAM.
set -eu
. "$(dirname "$0")/helpers.sh"
time_limit=30

run 0 solve
diff - out <<'END'
Fastest route, 108 frames:
  down+a:4 right+a:1 right+a+b:5 down+a:3 left:1 left+a+b:5
  down:1 down+a+b:4 right:1 right+a:2 down+a:3 left:1
  down+a:1 left+a:2 down+a:3 right:1 down+a:1 right+a:2
  down+a:3 left:1 left+a:2 down+a:1 down+a+b:8 right:1
  right+b:1 right+a+b:17 right+b:4 right+a+b:2 up:1 up+b:11
  up+a+b:3 right+a:1 right+a+b:5 up+a:1 up+a+b:5

██████████████████████████████████████████████████████████████████████████████
██S ██          ██              ██      ██  ██              ██              ██
██↓ ██████████  ██  ██  ██████  ██  ██  ██  ██  ██████  ██  ██████  ██████  ██
██→ → → → ↓ ██      ██  ██  ██      ██  ██  ██  ██  ██  ██          ██      ██
██████████↓ ██  ██████  ██  ██████████  ██  ██  ██  ██  ██████████████  ██████
██↓ ← ← ← ← ██      ██  ██  ██          ██      ██  ██    G ██      ██      ██
██↓ ██████████████████  ██  ██  ██████████  ██████  ██████↑ ██  ██  ██████  ██
██→ → ↓ ██          ██  ██  ██          ██  ██          ██↑ ██  ██      ██  ██
██████↓ ██  ██████  ██  ██  ██████████  ██  ██  ██████████↑ ██████████  ██  ██
██↓ ← ← ██  ██  ██  ██  ██          ██  ██      ██→ → → → ↑ ██          ██  ██
██↓ ██████  ██  ██  ██  ██  ██  ██████  ██████  ██↑ ██████████  ██████████  ██
██→ → ↓ ██  ██      ██  ██  ██      ██  ██  ██  ██↑     ██      ██          ██
██████↓ ██  ██████  ██  ██████████  ██  ██  ██  ██**██  ██████  ██  ██████████
██↓ ← ← ██      ██      ██      ██      ██      ██↑     ██      ██  ██      ██
██↓ ██████████  ██████████  ██  ██  ██████████████↑ ██████  ██████  ██  ██  ██
██↓ ██          ██      ██  ██  ██              ██↑ ██              ██  ██  ██
██↓ ██  ██████████  ██  ██  ██  ██████████████  ██↑ ██  ██████████████  ██  ██
██↓ ██              ██      ██      ██      ██  ██↑ ██                  ██  ██
██↓ ██████████████████████████████  ██  ██████  ██↑ ██████████████████████  ██
██→ → → → → → → → → → → → → → → → → **→ → → → → → ↑ ██                      ██
██████████████████████████████████████████████████████████████████████████████
Won in 108 frames, slipping through 2 walls (**).
END

# A model that was written apart from the program gave this time too.
run 0 --patched solve
expect_line 'Fastest route, 293 frames:'
run 0 --patched replay $(holds)
expect_line 'Won in 293 frames, slipping through no walls\.'

run 0 solve down:8 right+b:10
diff - out <<'END'
Fastest route with this opening, 116 frames:
  down:8 right+b:10 down+a:4 left+a:1 left+a+b:5 down+a:3
  right:1 down+a:1 right+a:2 down+a:3 left:1 down+a:1
  left+a:2 down+a:3 right:1 down+a:1 right+a:2 down+a:3
  left:1 left+a:2 down+a:1 down+a+b:8 right:1 right+b:1
  right+a+b:17 right+b:4 right+a+b:2 up:1 up+b:11 up+a+b:3
  right+a:1 right+a+b:5 up+a:1 up+a+b:5

██████████████████████████████████████████████████████████████████████████████
██S ██          ██              ██      ██  ██              ██              ██
██↓ ██████████  ██  ██  ██████  ██  ██  ██  ██  ██████  ██  ██████  ██████  ██
██→ → → → ↓ ██      ██  ██  ██      ██  ██  ██  ██  ██  ██          ██      ██
██████████↓ ██  ██████  ██  ██████████  ██  ██  ██  ██  ██████████████  ██████
██↓ ← ← ← ← ██      ██  ██  ██          ██      ██  ██    G ██      ██      ██
██↓ ██████████████████  ██  ██  ██████████  ██████  ██████↑ ██  ██  ██████  ██
██→ → ↓ ██          ██  ██  ██          ██  ██          ██↑ ██  ██      ██  ██
██████↓ ██  ██████  ██  ██  ██████████  ██  ██  ██████████↑ ██████████  ██  ██
██↓ ← ← ██  ██  ██  ██  ██          ██  ██      ██→ → → → ↑ ██          ██  ██
██↓ ██████  ██  ██  ██  ██  ██  ██████  ██████  ██↑ ██████████  ██████████  ██
██→ → ↓ ██  ██      ██  ██  ██      ██  ██  ██  ██↑     ██      ██          ██
██████↓ ██  ██████  ██  ██████████  ██  ██  ██  ██**██  ██████  ██  ██████████
██↓ ← ← ██      ██      ██      ██      ██      ██↑     ██      ██  ██      ██
██↓ ██████████  ██████████  ██  ██  ██████████████↑ ██████  ██████  ██  ██  ██
██↓ ██          ██      ██  ██  ██              ██↑ ██              ██  ██  ██
██↓ ██  ██████████  ██  ██  ██  ██████████████  ██↑ ██  ██████████████  ██  ██
██↓ ██              ██      ██      ██      ██  ██↑ ██                  ██  ██
██↓ ██████████████████████████████  ██  ██████  ██↑ ██████████████████████  ██
██→ → → → → → → → → → → → → → → → → **→ → → → → → ↑ ██                      ██
██████████████████████████████████████████████████████████████████████████████
Won in 116 frames, slipping through 2 walls (**).
END

# A day's wait changes nothing but the time, and the whole route replays in just that many frames.
time_limit=60
run 0 solve $(yes wait:999 | head -n 5000)
expect_line 'Fastest route with this opening, 4995108 frames:'
run 0 replay $(holds)
expect_line 'Won in 4,995,108 frames, slipping through 2 walls (\*\*)\.'
