const patchy: List<Total> = [
  :missing,
  :measured(5),
  :measured(9),
  :measured(2),
  :measured(7),
  :excused,
  :missing,
]

test "each rule has its own stand-in" {
  expect rates_to_rank(patchy, :refuse) is none
  expect rates_to_rank(patchy, :skip) == [5, 9, 2, 7]
  expect rates_to_rank(patchy, :previous) == [5, 5, 9, 2, 7, 7]
  expect rates_to_rank(patchy, :quietest) == [2, 5, 9, 2, 7, 2]
  expect rates_to_rank(patchy, :busiest) == [9, 5, 9, 2, 7, 9]
}

test "a measured zero is ranked, and an excused slot isn't a gap" {
  expect rates_to_rank([:measured(0), :excused], each(GapRule.all)) == [0]
}

test "nothing stands in when nothing was measured" {
  expect rates_to_rank([:missing, :excused], each(:skip, :previous, :quietest, :busiest)) == []
}
