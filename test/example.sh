#!/bin/sh
# Runs the built program on the example, and works out one of its billed rates again with sort.
set -eu

example=$(dirname "$0")/../example
sh "$example/traffic.sh" > samples.csv
"$PROGRAM" "$example/case.json" samples.csv > report.txt
diff "$example/report.txt" report.txt

# March has 8,928 slots, so the 446 busiest are discarded.
rate=$(awk -F, '$2 ~ /^2026-03/ { sum[$2] += $3 } END { for (t in sum) printf "%.6f\n", sum[t] / 1e6 }' \
  samples.csv | LC_ALL=C sort -rn | sed -n 447p)
grep -q "^original .* $rate " report.txt
