#!/bin/sh
# Searches a room that fills the default archive, in the built program, $PROGRAM.
set -eu
. "$(dirname "$0")/helpers.sh"
time_limit=60

open_room G > room.txt
run 0 --maze room.txt
head -n 8 out > top
diff - top <<'END'
Played 5,285,405 frames in 3,207,360 branches.
Kept 26,726 states, at most 1,024 at once.
The archive filled up. A larger --archive may find a faster route.

Best route, 67 frames:
  down:1 down+a+b:13 right+a:1 right+a+b:19 right+b:1 right+a+b:2
  right+b:2 right+a+b:4 down+a:8 down+a+b:6 down+b:2 down+a+b:8

END

# The rest is the drawing and the verdict.
[ "$(tail -n +9 out | cksum)" = "2011103887 9427" ]

# With room to spare, it finds a faster route and gives no warning.
run 0 --maze room.txt search --archive 100000
head -n 4 out > top
diff - top <<'END'
Played 24,888,735 frames in 6,652,608 branches.
Kept 26,040 states, at most 7,633 at once.

Best route, 58 frames:
END
