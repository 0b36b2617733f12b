// Recovers samples from the raw readings of an interface's octet counter.
import ./samples { Contradiction, Rate, Sample, Series }
import ./slots

pub data Poll { time: Moment, octets: u64 }

// Takes polls in any order, and returns a sample for each slot that has one at both ends. Two
// different polls for one slot are refused, since choosing either could change the bill.
pub fn recover(polls: [Poll]) -> Series {
  var ordered = polls.sorted_by(poll => poll.time), recovered = List<Sample>()
  ordered.dedup()
  for at in 1..ordered.size {
    slot = slots.nearest(ordered[at - 1].time)
    next_slot = slots.nearest(ordered[at].time)
    if next_slot == slot { fail Contradiction { slot } }
    if next_slot == slot + 1 and rate_between(ordered[at - 1], ordered[at]) is some(rate) {
      recovered.push(Sample { slot, rate })
    }
  }

  Series.of(recovered)
}

// The mean rate, rounded down. It's none unless the polls are one slot apart, to the nearest slot.
fn rate_between(earlier: Poll, later: Poll) -> Rate? {
  // A counter that went down was reset, so the traffic is unknown. It's neither a spike nor a zero.
  claim if later.octets < earlier.octets { result is none }

  elapsed = later.time - earlier.time
  if later.octets < earlier.octets or not (150s <= elapsed < 450s) { return none }
  bits = i128(later.octets - earlier.octets) * 8
  Int(bits * 1_000_000 / elapsed.micros())
}
