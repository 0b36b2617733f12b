#!/bin/sh
# Rebills a year of 20 pooled links, which is 2.1 million samples, with 56 disputes in each month.
set -eu

# Each link carries about 100 Mbps, but link 1 has 900 more on the first two days of each month.
awk 'BEGIN {
  print "link,time,bps"
  split("31 28 31 30 31 30 31 31 30 31 30 31", days, " ")
  for (month = 1; month <= 12; month++) for (day = 1; day <= days[month]; day++) {
    for (slot = 0; slot < 288; slot++) for (link = 1; link <= 20; link++) {
      rate = 1e8 - int(rand() * 40000) + (link == 1 && day <= 2 ? 9e8 : 0)
      printf "%d,2026-%02d-%02dT%02d:%02d:00Z,%d\n", link, month, day, slot / 12, slot % 12 * 5, rate
    }
  }
}' > samples.csv

# Those two days are excused, and the other disputes shift an hour of another link.
awk '
function dispute(id, link, from, to, remedy) {
  printf "%s{\"id\": \"%s\", \"links\": [\"%d\"], ", count++ ? "," : "", id, link
  printf "\"from\": \"%s:00:00Z\", \"to\": \"%s:00:00Z\", \"remedy\": %s}\n", from, to, remedy
}

BEGIN {
  print "{\"contract\": {\"percentile\": 95, \"gap_rule\": \"previous\","
  printf "\"tariff\": {\"price_per_mbps\": 1, \"step_mbps\": 1}}, \"links\": [\"1\""
  for (link = 2; link <= 20; link++) printf ", \"%d\"", link
  printf "], \"months\": [{\"month\": \"2026-01\"}"
  for (month = 2; month <= 12; month++) printf ", {\"month\": \"2026-%02d\"}", month
  print "], \"disputes\": ["
  for (month = 1; month <= 12; month++) {
    name = sprintf("2026-%02d", month)
    dispute(name, 1, name "-01T00", name "-03T00", "\"excuse\"")
    for (n = 0; n < 55; n++) {
      date = sprintf("%s-%02d", name, 3 + n % 25)
      dispute(name "-" n, 2 + n % 19, date "T10", date "T11", "{\"shift_minutes\": 10}")
    }
  }
  print "]}"
}' > case.json

"$PROGRAM" case.json samples.csv > report.txt
test "$(grep -c ': credit 900.00$' report.txt)" = 12
test "$(grep -c ' decisive ' report.txt)" = 12
test "$(grep -c ' no_effect ' report.txt)" = 660
grep -qx 'Total credit: 10800.00' report.txt

# Under idle, the credit is the same, and each 31-day month still ranks all of its slots.
sed 's/"gap_rule"/"excuse_rule": "idle", &/' case.json > idle.json
"$PROGRAM" idle.json samples.csv > report.txt
test "$(grep -c '^corrected .* 576  *8928  *446 ' report.txt)" = 7
grep -qx 'Total credit: 10800.00' report.txt

# Link 1's rates are negative on its excused days, and links 2 and 3 are stamped three minutes apart.
sed -e '/^1,.*-0[12]T/s/Z,/Z,-/' -e '/^2,/s/Z/+00:01/' -e '/^3,/s/Z/-00:02/' samples.csv > faulty.csv
"$PROGRAM" case.json faulty.csv > report.txt
test "$(grep -c '^original  *576 .* 2000.00$' report.txt)" = 12
test "$(grep -c '^Pooled samples .* apart in 8928 slots' report.txt)" = 7
grep -qx 'Total credit: 0.00' report.txt

# With those as the inbound rates, link 1 also sends 300 Mbps more than the rest, which limits the credit.
awk -F, 'NR == 1 { print "link,time,in_bps,out_bps"; next }
  { printf "%s,%d\n", $0, 1e8 - int(rand() * 40000) + ($1 == 1 ? 3e8 : 0) }' samples.csv > two_way.csv
for term in higher_percentile higher_sample; do
  sed -e "s/\"gap_rule\"/\"directions\": \"$term\", &/" -e 's/"excuse"/&, "direction": "in"/' \
    case.json > "$term.json"
  "$PROGRAM" "$term.json" two_way.csv > report.txt
  test "$(grep -c '^original  *in .* 2900.00$' report.txt)" = 12
  test "$(grep -c '^corrected  *out .* 2300.00$' report.txt)" = 12
  test "$(grep -c ' in .* decisive ' report.txt)" = 12
  test "$(grep -c ' both .* no_effect ' report.txt)" = 660
  grep -qx 'Total credit: 7200.00' report.txt
done
