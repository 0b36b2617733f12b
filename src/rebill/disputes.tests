import ./fixtures { dispute_on, series_from }

fn conflict(a: Dispute, b: Dispute) -> Bool {
  expect a.conflicts_with(b) == b.conflicts_with(a)
  a.conflicts_with(b)
}

test "a shift touches the period that it leaves and the one that it lands in" {
  shift = dispute_on("a", 8, 10, :shift(12))
  expect shift.touches(Period { from: 0, to: 10 })
  expect not shift.touches(Period { from: 10, to: 20 })
  expect shift.touches(Period { from: 20, to: 30 })
}

test "recoveries conflict if they overlap on one link" {
  recover = Remedy.recover(series_from(0, []))
  expect conflict(dispute_on("a", 0, 3, recover), dispute_on("a", 2, 4, recover))
  expect not conflict(dispute_on("a", 0, 2, recover), dispute_on("a", 2, 4, recover))
  expect not conflict(dispute_on("a", 0, 3, recover), dispute_on("b", 2, 4, recover))
  expect not conflict(
    dispute_on("a", 0, 3, recover),
    dispute_on("a", 0, 3, each(:excuse, :shift(1))),
  )
}

test "shifts conflict if they move the same slot, or land on the same one" {
  shift = dispute_on("a", 0, 2, :shift(3))
  expect conflict(shift, dispute_on("a", 1, 2, :shift(9)))
  expect conflict(shift, dispute_on("a", 6, 8, :shift(-2)))
  expect not conflict(shift, dispute_on("a", 3, 5, :shift(2)))
}
