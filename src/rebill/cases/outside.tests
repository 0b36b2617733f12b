import ../fixtures { dispute_on }

test "periods may overlap or be out of order, and a dispute may run off the calendar" {
  calendar = Period { from: -1_921_535_841, to: 1_921_535_841 }
  case = case_with([
    dispute_on("a", calendar.from, calendar.to, :excuse, "always"),
    dispute_on("a", 1, 2, :shift(calendar.to), "far"),
    dispute_on("a", 0, 6, :excuse, "near"),
  ])
  periods = [Period { from: 3, to: 6 }, Period { from: 1, to: 2 }, four_slots]
  expect case.reaching_outside(periods) == ["always", "far"]
  expect case.reaching_outside(periods[..2]) == ["always", "far", "near"]
  expect case.reaching_outside([calendar]) == ["far"]
  expect case.reaching_outside([]).is_empty()
}
