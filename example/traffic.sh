#!/bin/sh
# Prints made-up samples for two pooled links in March and April 2026, with the faults that case.json
# disputes.
set -e

awk '
function mbps(slot, base, swing,    from_peak) {
  from_peak = (slot + 60) % 288 - 144
  if (from_peak < 0) from_peak = -from_peak
  return base + swing * from_peak / 144 + (slot * slot * 31 + slot * base) % 9973 / 100
}

BEGIN {
  print "link,time,bps"
  for (slot = 0; slot < 61 * 288; slot++) {
    day = int(slot / 288) + 1
    month = 3
    if (day > 31) { day -= 31; month = 4 }
    time = sprintf("2026-%02d-%02dT%02d:%02d:00Z", month, day, slot % 288 / 12, slot % 12 * 5)

    # The west link peaks eight hours after the east one.
    east = mbps(slot, 300, 700)
    west = mbps(slot + 192, 200, 600)

    if (time >= "2026-03-09T06" && time < "2026-03-11T06") east += 600
    if (time == "2026-03-20T20:05:00Z") west = 491913175298
    if (time >= "2026-04-06T00" && time < "2026-04-13T00") west = mbps(slot + 288, 200, 600)

    printf "east,%s,%.0f\n", time, east * 1e6
    if (time < "2026-04-13T00" || time >= "2026-04-13T08") printf "west,%s,%.0f\n", time, west * 1e6
  }
}'
