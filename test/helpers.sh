# Helpers for the scripts in test/ and slow/, which try the built program, $PROGRAM. A script sets
# time_limit to the seconds that each run may take.

# Runs the program with the arguments after the first, which is the exit code that it has to give.
# What it prints is saved in the file out, and its errors in err.
run() {
  expected=$1
  shift
  code=0
  timeout "$time_limit" "$PROGRAM" "$@" > out 2> err || code=$?
  [ "$code" = "$expected" ] || { echo "$*: exited with $code, not $expected"; cat err; exit 1; }
}

# Checks that a whole line matches a pattern, in out or else in the file that's named after it.
expect_line() {
  grep -qx -- "$1" "${2:-out}" || { echo "expected the line '$1' in:"; cat "${2:-out}"; exit 1; }
}

# Prints the holds of the route in out.
holds() { grep '^  [a-z]' out; }

# Prints a symbol some number of times.
repeat() { printf "%$2s" '' | tr ' ' "$1"; }

# Prints an open room of 64 by 64, with the start in the middle. The arguments are the tiles in its
# bottom right corner, a row at a time.
open_room() {
  echo "$(repeat '#' 64)"
  for row in $(seq $((62 - $#))); do
    if [ "$row" = 32 ]; then middle=S; else middle=.; fi
    echo "#$(repeat . 31)$middle$(repeat . 30)#"
  done
  for corner; do echo "#$(repeat . $((62 - ${#corner})))$corner#"; done
  echo "$(repeat '#' 64)"
}
