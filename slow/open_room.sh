#!/bin/sh
# Solves the maze with about the most states there can be, which has to take under a minute.
# Run it from the project's top. It isn't in test/, since an unoptimized build takes minutes over it.
set -eu

stet build -o tmp/speedrun

# Prints a symbol some number of times.
repeat() { printf "%$2s" '' | tr ' ' "$1"; }

# An open room of 64 by 64, with the start in the middle and the goal behind two walls.
{
  echo "$(repeat '#' 64)"
  for row in $(seq 59); do
    if [ "$row" = 32 ]; then middle=S; else middle=.; fi
    echo "#$(repeat . 31)$middle$(repeat . 30)#"
  done
  for corner in '###' '###' '##G'; do echo "#$(repeat . 59)$corner#"; done
  echo "$(repeat '#' 64)"
} > tmp/sealed.txt

[ "$(timeout 60 tmp/speedrun --maze tmp/sealed.txt solve)" = "No route wins." ]
echo "The open room is solved at the default limit."
