// Takes pairs of seconds and octets, and returns pairs of slot and rate.
fn recovered_from(readings: [(Int, u64)]) -> List<(Int, Int)> {
  polls = readings.map(((seconds, octets)) => Poll { time: Moment.from_seconds(seconds), octets })
  recover(polls).samples.map(sample => (Int(sample.slot), Int(sample.rate)))
}

test "the slot in which the counter reset has no sample" {
  expect recovered_from([(0, 9000), (300, 12_000), (600, 75), (900, 75)]) == [(0, 80), (2, 0)]
}

test "a rate goes by the time that really passed" {
  expect recovered_from([(-10, 0), (310, 4000)]) == [(0, 100)]
}

test "traffic isn't spread over a missed poll" {
  expect recovered_from([(0, 0), (600, 6000), (900, 9000)]) == [(2, 80)]
}

test "polls in neighboring slots give no sample if they're far from five minutes apart" {
  expect recovered_from([(149, 0), (151, 6000)]).is_empty()
  expect recovered_from([(-149, 0), (449, 6000)]).is_empty()
}

test "polls may be repeated or out of order, but mustn't disagree" {
  expect recovered_from([(300, 3000), (0, 0), (300, 3000)]) == [(0, 80)]
  expect recovered_from([(300, 3000), (301, 3010)]) fails Contradiction { slot: 1 }
  expect recovered_from([]).is_empty()
}

test "a counter's whole range fits in a rate" {
  expect recovered_from([(0, 0), (150, u64.max_value())]) == [(0, 983_826_350_597_842_752)]
}
