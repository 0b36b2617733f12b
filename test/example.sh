#!/bin/sh
# Runs the built program on the example, and works out one of its billed rates again with sort.
set -eu

example=$(dirname "$0")/../example
sh "$example/traffic.sh" > samples.csv
"$PROGRAM" "$example/case.json" samples.csv > report.txt
diff "$example/report.txt" report.txt

# March has 8,928 slots, so the 446 busiest are discarded.
rate=$(awk -F, '$2 ~ /^2026-03/ { sum[$2] += $3 } END { for (t in sum) printf "%.6f\n", sum[t] / 1e6 }' \
  samples.csv | LC_ALL=C sort -rn | sed -n 447p)
grep -q "^original .* $rate " report.txt

# README.md shows the whole report for each term of the example with directions.
sed -n '/^## Inbound/,/^## Which/p' "$example/../README.md" \
  | sed -n '/^    2026-03: /,/^    Total credit: /{s/^    //;p;}' > shown.txt
for term in higher_percentile higher_sample; do
  sed "s/higher_percentile/$term/" "$example/directions.json" > case.json
  "$PROGRAM" case.json "$example/directions.csv"
done | diff shown.txt -

# A report that can't be written isn't a success.
if [ -w /dev/full ]; then
  status=0
  "$PROGRAM" "$example/case.json" samples.csv > /dev/full 2> error.txt || status=$?
  test "$status" = 3
  grep -q 'the output is incomplete' error.txt
fi
