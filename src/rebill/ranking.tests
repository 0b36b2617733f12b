test "the 95th percentile of a 30-day month discards 36 hours" {
  expect discard_count(8640, 95) == 432
}

test "part of a sample is never discarded" {
  expect discard_count(8928, 95) == 446
  expect discard_count(19, 95) == 0
  expect discard_count(20, 95) == 1
  expect discard_count(1000, 99.9) == 1
}

test "the ends of the range give the busiest and the quietest rate" {
  expect highest_left([5, 9, 1], 100) == 9
  expect highest_left([5, 9, 1], 0.0001) == 1
}

test "a median is one of the rates, and not the mean of two" {
  expect highest_left([10, 40, 20, 30], 50) == 20
}

test "rates that tie are discarded one at a time" {
  expect highest_left([7, 7, 1, 1], 75) == 7
  expect highest_left([7, 7, 1, 1], 50) == 1
}

test "no rates have no percentile" { expect highest_left([], 95) is none }

test "idle slots add to the count, and rank below every rate" {
  expect highest_left([10, 40, 20, 30], 50, idle: 1) == 20
  expect highest_left([10, 40, 20, 30], 50, idle: 2) == 10
  expect highest_left([0], 100, idle: 9) == 0
}

test "an idle slot has no rate to bill" {
  expect highest_left([10, 40, 20, 30], 50, idle: 4) is none
  expect highest_left([], 100, idle: 1) is none
}
