// Recovers samples from the raw readings of an interface's octet counter.
import ./samples { Contradiction, Rate, Sample, Series }
import ./slots { Period }

pub data Poll { time: Moment, octets: u64 }

spec fn is_measured_by(sample: Sample, polls: [Poll]) -> Bool {
  any earlier in polls {
    any later in polls {
      slots.nearest(earlier.time) == sample.slot
        and slots.nearest(later.time) == sample.slot + 1
        and is_mean_rate(sample.rate, earlier, later)
    }
  }
}

// True if the counter went up at this many bits per second, rounded down.
spec fn is_mean_rate(rate: Int, earlier: Poll, later: Poll) -> Bool {
  micros = (later.time - earlier.time).micros()
  bits = (later.octets - earlier.octets) * 8
  rate * micros <= bits * 1_000_000 < (rate + 1) * micros
}

// True if some slot of the period has a poll at both ends, about five minutes apart. Those tell
// either its rate or that the counter was reset.
pub spec fn span_a_slot(polls: [Poll], period: Period) -> Bool {
  any earlier in polls {
    any later in polls {
      period.from <= slots.nearest(earlier.time) < period.to
        and slots.nearest(later.time) == slots.nearest(earlier.time) + 1
        and 150s <= later.time - earlier.time < 450s
    }
  }
}

// Takes polls in any order, and returns a sample for each slot that has one at both ends. Two
// different polls for one slot are refused, since choosing either could change the bill.
pub fn recover(polls: [Poll]) -> Series {
  // Each sample is the mean rate between a poll at the start of its slot and one at the end, so
  // it's never made up, or taken across a reset.
  claim if succeeds {
    every sample in result.samples { is_measured_by(sample, polls) }
  }

  var ordered = polls.sorted_by(poll => poll.time), recovered = List<Sample>()
  ordered.dedup()
  for at in 1..ordered.size {
    invariant every sample in recovered { is_measured_by(sample, polls) }

    slot = slots.nearest(ordered[at - 1].time)
    next_slot = slots.nearest(ordered[at].time)
    if next_slot == slot { fail Contradiction { slot } }
    if next_slot == slot + 1 and rate_between(ordered[at - 1], ordered[at]) is some(rate) {
      recovered.push(Sample { slot, rate })
    }
  }

  Series.of(recovered)
}

// The mean rate, rounded down. It's none unless the polls are one slot apart, to the nearest slot.
fn rate_between(earlier: Poll, later: Poll) -> Rate? {
  // A counter that went down was reset, so the traffic is unknown. It's neither a spike nor a zero.
  claim (result is none)
    == (later.octets < earlier.octets or not (150s <= later.time - earlier.time < 450s))
  claim if result is some(rate) { is_mean_rate(rate, earlier, later) }

  elapsed = later.time - earlier.time
  if later.octets < earlier.octets or not (150s <= elapsed < 450s) { return none }
  bits = i128(later.octets - earlier.octets) * 8
  Int(bits * 1_000_000 / elapsed.micros())
}
