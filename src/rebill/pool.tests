test "simultaneous samples are added up" {
  columns: List<Column> = [[:measured(1), :measured(20)], [:measured(300), :measured(0)]]
  expect total_at(columns, 0) == :measured(301)
  expect total_at(columns, 1) == :measured(20)
}

test "one missing link makes the slot missing" {
  expect total_at([[:measured(9)], [:missing]], 0) == :missing
}

test "one excused link excuses the slot" {
  other = each(Reading.measured(9), Reading.missing)
  expect total_at([[other], [:excused]], 0) == :excused
  expect total_at([[:excused], [other]], 0) == :excused
}

test "a sum can be wider than a rate" {
  busiest: Column = [:measured(Int.max_value())]
  expect total_at([busiest, busiest], 0) == :measured(i128(Int.max_value()) * 2)
}
