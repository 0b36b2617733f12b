// Takes pairs of seconds and octets, and returns pairs of slot and rate.
fn recovered_from(
  readings: [(Int, u64)],
  period: Period = Period { from: 0, to: 3 },
) -> List<(Int, Int)> {
  polls = readings.map(((seconds, octets)) => Poll { time: Moment.from_seconds(seconds), octets })
  recover(polls, period).samples.map(sample => (Int(sample.slot), Int(sample.rate)))
}

test "the slot in which the counter reset has no sample" {
  expect recovered_from([(0, 9000), (300, 12_000), (600, 75), (900, 75)]) == [(0, 80), (2, 0)]
}

test "a rate goes by the time that really passed" {
  expect recovered_from([(-10, 0), (310, 4000)]) == [(0, 100)]
}

test "traffic isn't spread over a missed poll" {
  expect recovered_from([(0, 0), (600, 6000), (900, 9000)]) == [(2, 80)]
  expect recovered_from([(149, 0), (450, 6000)]) fails UselessReadings {}
}

test "polls in neighboring slots give no sample if they're far from five minutes apart" {
  expect recovered_from([(149, 0), (151, 6000)]) fails UselessReadings {}
  expect recovered_from([(-149, 0), (449, 6000)]) fails UselessReadings {}
  expect recovered_from([(100, 0), (249, 6000)]) fails UselessReadings {}
  expect recovered_from([(-50, 0), (400, 6000)]) fails UselessReadings {}
  expect recovered_from([(-50, 0), (399, 6000)]) == [(0, 106)]
  expect recovered_from([(149, 0), (200, 6000), (600, 9000)]) == [(1, 60)]
}

test "polls have to span a slot of the period, even if the counter went down in it" {
  expect recovered_from([(300, 5000), (600, 100)], Period { from: 1, to: 2 }).is_empty()

  beside = each(Period { from: 0, to: 1 }, Period { from: 2, to: 3 })
  expect recovered_from([(300, 5000), (600, each(100, 9000))], beside) fails UselessReadings {}
}

test "polls may be repeated or out of order, but mustn't disagree" {
  expect recovered_from([(300, 3000), (0, 0), (300, 3000)]) == [(0, 80)]
  expect recovered_from([(300, 3000), (301, 3010)]) fails Contradiction { slot: 1 }
  expect recovered_from([]) fails UselessReadings {}
}

test "a counter's whole range fits in a rate" {
  expect recovered_from([(0, 0), (150, u64.max_value())]) == [(0, 983_826_350_597_842_752)]
}

// A poll near the start of one of four slots. A counter has few values, so that it often goes down.
data NearPoll { slot: PollSlot, lateness: Lateness, thousands: Thousands }
type PollSlot = Int where 0 <= it <= 3
type Lateness = Int where -150 <= it < 150
type Thousands = Int where 0 <= it <= 3
type NearPolls = List<NearPoll> where it.size <= 5

test "every two polls in neighboring slots give their sample, in any order" (
  polls: NearPolls,
  ends: (PollSlot, PollSlot),
) {
  period = Period { from: min(ends.0, ends.1), to: max(ends.0, ends.1) + 1 }
  readings = polls.map(poll => (poll.slot * 300 + poll.lateness, u64(poll.thousands * 1000)))
  if polls.any(one => polls.any(other => one.slot == other.slot and one != other)) {
    expect recovered_from(readings, period) fails Contradiction { .. }
    return
  }

  var expected = List<(Int, Int)>(), spanned = List<Int>()
  for slot in 0..3 {
    earlier = polls.first_where(poll => poll.slot == slot) else continue
    later = polls.first_where(poll => poll.slot == slot + 1) else continue
    seconds = 300 + later.lateness - earlier.lateness
    bits = (later.thousands - earlier.thousands) * 8000
    if not (150 <= seconds < 450) { continue }
    spanned.push(slot)
    if bits >= 0 { expected.push((slot, bits / seconds)) }
  }

  if spanned.any(slot => period.from <= slot < period.to) {
    expect recovered_from(readings, period) == expected
  } else {
    expect recovered_from(readings, period) fails UselessReadings {}
  }
}
