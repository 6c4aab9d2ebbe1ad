#!/bin/sh
# Searches both editions at many archive sizes in the built program, $PROGRAM, and replays each
# route. All that's printed has to match the checksums below, which come from the plain search.
set -eu
. "$(dirname "$0")/helpers.sh"
time_limit=10

# Prints a search with these options, and then the replay of its route. Some searches fail, so an
# exit code is printed for the checksum, and isn't checked by `run`.
search_and_replay() {
  size=$1
  shift
  timeout "$time_limit" "$PROGRAM" "$@" search --archive "$size" > out || echo "exited with $?"
  cat out
  timeout "$time_limit" "$PROGRAM" "$@" replay $(holds) || echo "exited with $?"
}

checksum() { search_and_replay "$@" | cksum | cut -d ' ' -f 1; }

for size in 1 2 3 5 8 $(seq 16 16 256) 1024 9000000000000000000; do
  echo "$size $(checksum "$size") $(checksum "$size" --patched)"
done > checksums

# Each line has an archive size, and the checksums for the original and the patched edition.
diff - checksums <<END
1 750396373 4158145837
2 2520199119 2274019959
3 3980633682 3855224721
5 3991003155 1040434841
8 1593350366 3805687263
16 2281535086 2333292598
32 4116675949 2669340764
48 245486273 3500341615
64 1513208321 3980609978
80 1595803933 1326948433
96 298786320 2291490447
112 1875585394 1148444681
128 1631412461 1148444681
144 2580771802 1148444681
160 855603586 1148444681
176 1954250150 1148444681
192 2536849261 1148444681
208 2138517643 1148444681
224 1098669515 1148444681
240 1098669515 1148444681
256 1098669515 1148444681
1024 1098669515 1148444681
9000000000000000000 1098669515 1148444681
END
