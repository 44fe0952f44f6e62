#!/bin/sh
# Checks every phase of some large tables from the built program, $PROGRAM, with and without
# --symmetric.
set -eu

check_sums() {
  awk -F, -v phases="$1" -v taps="$2" '
    {
      sum = 0
      for (i = 1; i <= NF; i++) {
        sum += $i
        # The same headroom as in src/design.tests.
        if ($i < -4400 || $i > 17200) { print "line " NR " has the tap " $i; bad = 1 }
      }
      if (NF != taps || sum != 16384) { print "line " NR " has " NF " taps that sum to " sum; bad = 1 }
    }
    END { exit bad || NR != phases }
  ' "$3"
}

check_symmetry() {
  awk -F, -v phases="$1" '
    {
      phase = NR - 1
      lines[phase] = $0
      if (phase == 0) {
        for (i = 1; i < NF; i++) if ($i != $(NF - i)) { print "phase 0 is lopsided"; exit 1 }
      } else if (2 * phase >= phases) {
        split(lines[phases - phase], opposite, ",")
        for (i = 1; i <= NF; i++) {
          if ($i != opposite[NF + 1 - i]) { print "phase " phase " is not mirrored"; exit 1 }
        }
      }
    }
  ' "$2"
}

check_table() {
  design="--phases $1 --taps $2 --window $3 --ratio $4"
  "$PROGRAM" --dry-run $design > table.csv
  check_sums "$1" "$2" table.csv

  "$PROGRAM" --dry-run $design --symmetric > symmetric.csv
  check_sums "$1" "$2" symmetric.csv
  check_symmetry "$1" symmetric.csv
}

check_table 4096 256 lanczos 3840:1280
check_table 500000 2 blackman 1:1
check_table 2 30000 rectangular 1000000:1
check_table 2 30001 rectangular 1000000000000000:1

for window in lanczos hann hamming blackman rectangular; do
  for ratio in 1:1 1001:1000 1080:1024 4:3 3:2 2:1 4:1 16:1 1000:1; do
    for taps in 2 3 4 5 6 8 25 32 63 128; do check_table 256 "$taps" "$window" "$ratio"; done
    check_table 3 20001 "$window" "$ratio"
  done
done
