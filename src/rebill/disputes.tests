import ./fixtures { dispute_on, only, series_from }

fn conflict(a: Dispute, b: Dispute) -> Bool {
  expect a.conflicts_with(b) == b.conflicts_with(a)
  a.conflicts_with(b)
}

test "a shift touches the period that it leaves and the one that it lands in" {
  shift = dispute_on("a", 8, 10, :shift(12))
  expect shift.touches(Period { from: 0, to: 10 })
  expect not shift.touches(Period { from: 10, to: 20 })
  expect shift.touches(Period { from: 20, to: 30 })
}

test "recoveries conflict if they overlap on one link" {
  recover = Remedy.recover(series_from(0, []))
  expect conflict(dispute_on("a", 0, 3, recover), dispute_on("a", 2, 4, recover))
  expect not conflict(dispute_on("a", 0, 2, recover), dispute_on("a", 2, 4, recover))
  expect not conflict(dispute_on("a", 0, 3, recover), dispute_on("b", 2, 4, recover))
  expect not conflict(
    dispute_on("a", 0, 3, recover),
    dispute_on("a", 0, 3, each(:excuse, :shift(1))),
  )
}

test "shifts conflict if they move the same slot, or land on the same one" {
  shift = dispute_on("a", 0, 2, :shift(3))
  expect conflict(shift, dispute_on("a", 1, 2, :shift(9)))
  expect conflict(shift, dispute_on("a", 6, 8, :shift(-2)))
  expect not conflict(shift, dispute_on("a", 3, 5, :shift(2)))
}

test "disputes only conflict if they share a direction" {
  both = dispute_on("a", 0, 2, each(Remedy.shift(3), :recover(series_from(0, []))))
  direction = each(Direction.all)
  expect conflict(only(direction, both), only(direction, both))
  expect conflict(only(direction, both), both)
  expect not conflict(only(:inbound, both), only(:outbound, both))
}

fn period_of(remedy: Remedy, from: Str, to: Str) -> Period {
  remedy.period_between(Timestamp.parse("1970-01-01T{from}Z"), Timestamp.parse("1970-01-01T{to}Z"))
}

test "only an excuse may barely reach a slot" {
  expect period_of(:excuse, "00:07:30", "00:12:29") == Period { from: 1, to: 3 }

  remedy = each(Remedy.shift(1), :recover(series_from(0, [])))
  expect period_of(remedy, "00:07:30", "00:15:00") fails InvalidPeriod.barely_reached(1)
  expect period_of(remedy, "00:05:00", "00:12:29") fails InvalidPeriod.barely_reached(2)
  expect period_of(remedy, each("00:05:00", "00:07:29"), each("00:12:30", "00:14:59", "00:15:00"))
    == Period { from: 1, to: 3 }
}
