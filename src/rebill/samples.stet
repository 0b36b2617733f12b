// A link's traffic samples, as they were recorded or recovered.
import ./directions { Direction }
import ./slots { Period, Slot }

// Bits per second.
pub type Rate = Int where it >= 0, "can't be negative"

pub data Sample { slot: Slot, rate: Rate }

// One link's samples in time order, with at most one in each slot.
pub type Series { pub readonly samples: List<Sample> }
  claim @samples.strictly_sorted((a, b) => a.slot < b.slot)

pub data Contradiction { slot: Slot }

// Takes samples in any order. An exact repeat counts once, as where two exports overlap. Two rates
// for one slot are refused, since choosing either could change the bill.
pub fn Series.of(samples: [Sample]) -> Series fails Contradiction {
  claim fails == any one in samples {
    any other in samples { one.slot == other.slot and one.rate != other.rate }
  }

  claim if succeeds {
    every sample in samples { result.samples.has(sample) }
  }

  claim if succeeds {
    every sample in result.samples { samples.has(sample) }
  }

  var kept = List<Sample>()
  for sample in samples.sorted_by(sample => sample.slot) {
    if kept.last() is some(last) and last.slot == sample.slot {
      if last.rate != sample.rate { fail Contradiction { slot: sample.slot } }
    } else {
      kept.push(sample)
    }
  }

  // This keeps the proof of when it fails quick.
  proof one_rate_for_each_slot(kept)
  Series { samples: kept }
}

proof fn one_rate_for_each_slot(samples: [Sample]) {
  require samples.strictly_sorted((a, b) => a.slot < b.slot)

  claim every one in samples {
    every other in samples { one.slot != other.slot or one.rate == other.rate }
  }
}

pub proof fn order_and_repeats_are_ignored(a: [Sample], b: [Sample]) {
  require a.all(sample => b.has(sample)), b.all(sample => a.has(sample))

  claim if Series.of(a) returns series { Series.of(b) == series }

  if Series.of(a) returns one and Series.of(b) returns other {
    same_members_sorted(one.samples, other.samples, (x, y) => x.slot < y.slot)
  }
}

pub fn Series.within(self, period: Period) -> [Sample] {
  claim every sample in result { period.has(sample.slot) and @samples.has(sample) }
  claim every sample in @samples {
    if period.has(sample.slot) { result.has(sample) }
  }

  start = @samples.partition_point(sample => sample.slot < period.from)
  end = @samples.partition_point(sample => sample.slot < period.to)
  @samples[start..end]
}

// A link, and what was recorded for it when it was first billed. A contract with `directions` takes
// two of these with the same name, one for each direction.
pub data Link { name: Text, recorded: Series, direction: Direction? = none }

pub spec fn Link.swapped(self) -> Link {
  Link { ..self, direction: directions.swapped(@direction) }
}
