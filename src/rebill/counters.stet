// Recovers samples from the raw readings of an interface's octet counter.
import ./samples { Contradiction, Rate, Sample, Series }
import ./slots { Period }

pub data Poll { time: Moment, octets: u64 }

pub data UselessReadings {}

pub UselessReadings is Shown {
  fn text(self) -> Text {
    "needs a counter reading at both ends of a slot of its period, "
      + "at least 2.5 but under 7.5 minutes apart"
  }
}

spec fn is_measured_by(sample: Sample, polls: [Poll]) -> Bool {
  any earlier in polls {
    any later in polls {
      slots.nearest(earlier.time) == sample.slot
        and slots.nearest(later.time) == sample.slot + 1
        and is_mean_rate(sample.rate, earlier, later)
    }
  }
}

// True if the counter went up at this many bits per second, rounded down.
spec fn is_mean_rate(rate: Int, earlier: Poll, later: Poll) -> Bool {
  micros = (later.time - earlier.time).micros()
  bits = (later.octets - earlier.octets) * 8
  rate * micros <= bits * 1_000_000 < (rate + 1) * micros
}

// True if some slot of the period has a poll at both ends, about five minutes apart. Those tell
// either its rate or that the counter was reset.
pub spec fn span_a_slot(polls: [Poll], period: Period) -> Bool {
  any earlier in polls {
    any later in polls { are_ends_of_a_slot(earlier, later, period) }
  }
}

spec fn are_ends_of_a_slot(earlier: Poll, later: Poll, period: Period) -> Bool {
  period.from <= slots.nearest(earlier.time) < period.to
    and slots.nearest(later.time) == slots.nearest(earlier.time) + 1
    and 150s <= later.time - earlier.time < 450s
}

// Takes polls in any order, and returns a sample for each slot that has one at both ends. Two
// different polls for one slot are refused, since choosing either could change the bill. So are
// polls that say nothing about any slot of the period, since they would just strike it out.
pub fn recover(polls: [Poll], period: Period) -> Series {
  claim if succeeds { span_a_slot(polls, period) }
  claim if fails UselessReadings(_) { not span_a_slot(polls, period) }

  // Each sample is the mean rate between a poll at the start of its slot and one at the end, so
  // it's never made up, or taken across a reset.
  claim if succeeds {
    every sample in result.samples { is_measured_by(sample, polls) }
  }

  var ordered = polls.sorted_by(poll => poll.time), recovered = List<Sample>(), is_useful = false
  ordered.dedup()
  for at in 1..ordered.size {
    invariant every sample in recovered { is_measured_by(sample, polls) }
    invariant if is_useful { span_a_slot(polls, period) }
    invariant every done in 1..at {
      is_useful or not are_ends_of_a_slot(ordered[done - 1], ordered[done], period)
    }

    slot = slots.nearest(ordered[at - 1].time)
    next_slot = slots.nearest(ordered[at].time)
    if next_slot == slot { fail Contradiction { slot } }
    if next_slot != slot + 1 or not are_one_slot_apart(ordered[at - 1], ordered[at]) { continue }
    if period.has(slot) { is_useful = true }
    if rate_between(ordered[at - 1], ordered[at]) is some(rate) {
      recovered.push(Sample { slot, rate })
    }
  }

  proof ends_are_neighbors(ordered, period)
  prove every poll in polls { ordered.has(poll) }
  if not is_useful { fail UselessReadings {} }
  Series.of(recovered)
}

// If each poll is in a later slot than the last, there's no poll between the ends of a slot.
proof fn ends_are_neighbors(polls: [Poll], period: Period) {
  require every at in 1..polls.size {
    slots.nearest(polls[at - 1].time) < slots.nearest(polls[at].time)
  }

  claim if span_a_slot(polls, period) {
    any at in 1..polls.size { are_ends_of_a_slot(polls[at - 1], polls[at], period) }
  }

  prove every last in 0..polls.size {
    every first in 0..=last {
      slots.nearest(polls[last].time) - slots.nearest(polls[first].time) >= last - first
    }
  }
}

// True if the time between the polls is one slot, to the nearest slot.
fn are_one_slot_apart(earlier: Poll, later: Poll) -> Bool {
  150s <= later.time - earlier.time < 450s
}

// The mean rate, rounded down. It's none unless the polls are one slot apart, to the nearest slot.
fn rate_between(earlier: Poll, later: Poll) -> Rate? {
  // A counter that went down was reset, so the traffic is unknown. It's neither a spike nor a zero.
  claim (result is none)
    == (later.octets < earlier.octets or not (150s <= later.time - earlier.time < 450s))
  claim if result is some(rate) { is_mean_rate(rate, earlier, later) }

  if later.octets < earlier.octets or not are_one_slot_apart(earlier, later) { return none }
  bits = i128(later.octets - earlier.octets) * 8
  Int(bits * 1_000_000 / (later.time - earlier.time).micros())
}
