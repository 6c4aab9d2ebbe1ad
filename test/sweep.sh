#!/bin/sh
# Searches both editions at many archive sizes in the built program, $PROGRAM, and replays each
# route. All that's printed has to match the checksums below, which come from the plain search.
set -eu

# Prints a search with these options, and then the replay of its route.
search_and_replay() {
  size=$1
  shift
  timeout 10 "$PROGRAM" "$@" search --archive "$size" > found || echo "exited with $?"
  cat found
  timeout 10 "$PROGRAM" "$@" replay $(grep '^  [a-z]' found) || echo "exited with $?"
}

checksum() { search_and_replay "$@" | cksum | cut -d ' ' -f 1; }

for size in 1 2 3 5 8 $(seq 16 16 256) 1024 9000000000000000000; do
  echo "$size $(checksum "$size") $(checksum "$size" --patched)"
done > checksums

# Each line has an archive size, and the checksums for the original and the patched edition.
diff - checksums <<END
1 4158145837 83094824
2 2274019959 1956733554
3 510135895 4101499433
5 516573206 800989985
8 2916298971 3046923911
16 3686294111 1832364905
32 4003109839 2314836896
48 4283457865 2717690232
64 845930727 2416130891
80 3628111273 2382077646
96 412884316 617323150
112 2541181936 2999597079
128 2157706055 2999597079
144 1359887150 2999597079
160 1371549204 2999597079
176 628998704 2999597079
192 1391512374 2999597079
208 3095818926 2999597079
224 422815353 2999597079
240 422815353 2999597079
256 422815353 2999597079
1024 422815353 2999597079
9000000000000000000 422815353 2999597079
END
