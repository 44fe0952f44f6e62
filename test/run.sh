#!/bin/sh
# Checks every phase of some large tables from the built program, $PROGRAM.
set -eu

check_table() {
  "$PROGRAM" --dry-run --phases "$1" --taps "$2" --window "$3" --ratio "$4" > table.csv
  awk -F, -v phases="$1" -v taps="$2" '
    {
      sum = 0
      for (i = 1; i <= NF; i++) {
        sum += $i
        # The same headroom as in src/design.tests.
        if ($i < -4400 || $i > 17200) { print "line " NR " has the tap " $i; bad = 1 }
      }
      if (NF != taps || sum != 16384) { print "line " NR " has " NF " taps that sum to " sum; bad = 1 }
    }
    END { exit bad || NR != phases }
  ' table.csv
}

check_table 4096 256 lanczos 3840:1280
check_table 500000 2 blackman 1:1
check_table 2 30000 rectangular 1000000:1

for window in lanczos hann hamming blackman rectangular; do
  for ratio in 1:1 1001:1000 1080:1024 4:3 3:2 2:1 4:1 16:1 1000:1; do
    for taps in 2 3 4 5 6 8 25 32 63 128; do check_table 256 "$taps" "$window" "$ratio"; done
    check_table 3 20001 "$window" "$ratio"
  done
done
