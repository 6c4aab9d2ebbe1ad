#!/bin/sh
# Searches both editions at many archive sizes in the built program, $PROGRAM, and replays each
# route. All that's printed has to match the checksums below, which come from the plain search.
set -eu

# Prints a search with these options, and then the replay of its route.
search_and_replay() {
  size=$1
  shift
  timeout 10 "$PROGRAM" "$@" search --archive "$size" > found || echo "exited with $?"
  cat found
  timeout 10 "$PROGRAM" "$@" replay $(grep '^  [a-z]' found) || echo "exited with $?"
}

checksum() { search_and_replay "$@" | cksum | cut -d ' ' -f 1; }

for size in 1 2 3 5 8 $(seq 16 16 256) 1024 9000000000000000000; do
  echo "$size $(checksum "$size") $(checksum "$size" --patched)"
done > checksums

# Each line has an archive size, and the checksums for the original and the patched edition.
diff - checksums <<END
1 750396373 4158145837
2 2520199119 2274019959
3 3980633682 3855224721
5 3991003155 1040434841
8 1593350366 3805687263
16 75709466 1478938763
32 2633669774 3244419331
48 2000101262 1038316698
64 4098895014 2192576883
80 3415009707 2534862206
96 517919978 913879222
112 3476594754 1148444681
128 3637772533 1148444681
144 155304092 1148444681
160 3706638781 1148444681
176 3450719974 1148444681
192 180301956 1148444681
208 3771304220 1148444681
224 1098669515 1148444681
240 1098669515 1148444681
256 1098669515 1148444681
1024 1098669515 1148444681
9000000000000000000 1098669515 1148444681
END
