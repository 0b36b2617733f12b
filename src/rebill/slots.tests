import tzdata

fn at(clock: Str) -> time.Timestamp { time.Timestamp.parse("1970-01-01T{clock}") }

fn slots_in(year: time.Year, month: time.Month, zone_name: Str) -> Int {
  time_zone = tzdata.load(zone_name) else panic("that's a zone")
  Period.of_month(time.YearMonth { year, month }, time_zone).size()
}

test "a poll that's early or late belongs to the nearest slot" {
  expect nearest(at("00:04:58Z").moment()) == 1
  expect nearest(at("00:07:29Z").moment()) == 1
  expect nearest(at("00:07:30Z").moment()) == 2
  expect nearest(at("00:54:00+01:00").moment()) == -1
}

test "a slot's start is in that slot" (slot: Slot) { expect nearest(start_of(slot)) == slot }

test "a period covers every slot that it touches" {
  expect Period.covering(at("00:05:00Z"), at("00:15:00Z")) == Period { from: 1, to: 3 }
  expect Period.covering(at("00:04:59Z"), at("00:15:00.001Z")) == Period { from: 0, to: 4 }
  expect Period.covering(at("00:06:00Z"), at(each("00:06:00Z", "00:05:00Z"))) is none
}

test "periods that only meet don't overlap" {
  expect not Period { from: 0, to: 2 }.overlaps(Period { from: 2, to: 4 })
  expect Period { from: 0, to: 3 }.overlaps(Period { from: 2, to: 4 })
}

test "a month follows leap years and clock changes" {
  expect slots_in(2026, 4, "UTC") == 30 * 288
  expect slots_in(2028, 2, "UTC") == 29 * 288
  expect slots_in(2026, 3, "Europe/Amsterdam") == 31 * 288 - 12
  expect slots_in(2026, 10, "Europe/Amsterdam") == 31 * 288 + 12
}

test "the calendar's first and last months are whole" {
  zone_name = each("UTC", "Asia/Tokyo", "America/New_York")
  expect slots_in(0, 1, zone_name) == 31 * 288
  expect slots_in(9999, 12, zone_name) == 31 * 288
}
