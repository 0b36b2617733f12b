import ../fixtures { contract_at, dispute_on, link_with, series_from }

test "a dispute that changes nothing isn't one to press too" {
  // The outage lowers the first period's price. Without the spike, it would raise the second's.
  case = Case(
    contract_at(75),
    [link_with("a", [10, 20, 30, 40, 10, 20, 30, 40])],
    [
      dispute_on("a", 5, 6, :recover(series_from(5, [20])), "idle"),
      dispute_on("a", 7, 8, :excuse, "spike"),
      dispute_on("a", 2, 5, :excuse, "outage"),
    ],
  )
  expect case.also_to_press(["outage"], [four_slots, Period { from: 4, to: 8 }]) == ["spike"]
}

test "a period with no corrected price needs nothing pressed" {
  // The excuse covers the second period's gap, and the recovery leaves another.
  case = Case(
    contract_at(100, :refuse),
    [link_with("a", [10, 10, 10, 90, none, 10, 10, 10])],
    [dispute_on("a", 3, 5, :excuse, "tests"), dispute_on("a", 6, 7, :recover(series_from(6, [])))],
  )
  periods = [four_slots, Period { from: 4, to: 8 }]
  expect case.also_to_press(["tests"], periods).is_empty()
  expect case.also_to_press([], periods) == ["tests"]
}
