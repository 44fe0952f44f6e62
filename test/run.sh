#!/bin/sh
# Checks every phase of some large tables from the built program, $PROGRAM.
set -eu

check_table() {
  "$PROGRAM" --dry-run --phases "$1" --taps "$2" --window "$3" --ratio "$4" > table.csv
  awk -F, -v phases="$1" -v taps="$2" '
    {
      sum = 0
      for (i = 1; i <= NF; i++) sum += $i
      if (NF != taps || sum != 16384) { print "line " NR " has " NF " taps that sum to " sum; bad = 1 }
    }
    END { exit bad || NR != phases }
  ' table.csv
}

check_table 4096 256 lanczos 3840:1280
check_table 500000 2 blackman 1:1
check_table 2 30000 rectangular 1000000:1
