#!/bin/sh
# Runs the built program on the example, and works out one of its billed rates again with sort.
set -eu

example=$(dirname "$0")/../example
sh "$example/traffic.sh" > samples.csv
"$PROGRAM" "$example/case.json" samples.csv > report.txt
diff "$example/report.txt" report.txt

# March has 8,928 slots, so the 446 busiest are discarded.
rate=$(awk -F, '$2 ~ /^2026-03/ { sum[$2] += $3 } END { for (t in sum) printf "%.6f\n", sum[t] / 1e6 }' \
  samples.csv | LC_ALL=C sort -rn | sed -n 447p)
grep -q "^original .* $rate " report.txt

# README.md shows its first example's two files and its report, each in a block of its own kind.
shown() { sed -n "/^\`\`\`$1\$/,/^\`\`\`\$/{/^\`/!p;}" "$example/../README.md"; }
shown csv | diff "$example/first.csv" -
shown json | diff "$example/first.json" -
"$PROGRAM" "$example/first.json" "$example/first.csv" > report.txt
shown text | diff report.txt -

# It links to the whole report for each term of the example with directions.
for term in higher_percentile higher_sample; do
  sed "s/higher_percentile/$term/" "$example/directions.json" > case.json
  "$PROGRAM" case.json "$example/directions.csv" | diff "$example/$term.txt" -
done

# A report that can't be written isn't a success.
if [ -w /dev/full ]; then
  status=0
  "$PROGRAM" "$example/case.json" samples.csv > /dev/full 2> error.txt || status=$?
  test "$status" = 3
  grep -q 'the output is incomplete' error.txt
fi
