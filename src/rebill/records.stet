// A link's record as it was kept, in which a counter reset can leave a negative rate, and a clock
// that was set back can give one slot two rates.
import ./directions { Direction }
import ./disputes { Dispute }
import ./samples { Link, Rate, Sample, Series }
import ./slots { Period, Slot }
import ./repair

// Bits per second, which may be negative here.
pub data RawSample { slot: Slot, rate: Int }

// The samples may be in any order.
pub data Record { name: Text, samples: List<RawSample>, direction: Direction? = none }

// A slot that has no negative rate is unusable for having two different ones.
pub data UnusableSlot { link: Text, direction: Direction?, slot: Slot, has_negative_rate: Bool }

pub UnusableSlot is Shown {
  fn text(self) -> Text {
    rate = if @direction is some(known) { "{known.name} rate" } else { "rate" }
    fault = if @has_negative_rate { "a negative {rate}" } else { "two {rate}s" }
    "link \"{@link}\" has {fault} for {slots.timestamp_of(@slot)}. "
      + "An excuse or a recovery for that slot would let it pass"
  }
}

// The link to bill for these periods. A slot with a negative rate or two different ones is a gap,
// whatever else it has. But it's refused if one of the periods would bill it, and no dispute
// excuses or recovers it, since the gap would then change the bill unnoticed.
pub fn Record.to_link(self, disputes: [Dispute], periods: [Period]) -> Link fails UnusableSlot {
  claim fails == any raw in @samples {
    is_unusable(raw.slot, @samples) and not @allows_gap(raw.slot, disputes, periods)
  }

  claim if succeeds { result.name == @name and result.direction == @direction }

  // No rate that's negative or contradicted is left to set a bill, and none is made up.
  claim if succeeds {
    every sample in result.recorded.samples {
      (any raw in @samples { raw.slot == sample.slot })
        and every raw in @samples { raw.slot != sample.slot or raw.rate == sample.rate }
    }
  }

  // No other is lost.
  claim if succeeds {
    every raw in @samples {
      is_unusable(raw.slot, @samples) or repair.has_sample(result.recorded, raw.slot, raw.rate)
    }
  }

  unusable = unusable_slots(@samples)
  usable = @samples.filter_map(raw => if unusable.has(raw.slot) {
    none
  } else {
    Sample { slot: raw.slot, rate: raw.rate }
  })

  recorded = Series.of(usable) catch _ { panic("a usable slot has one rate") }
  link = Link { name: @name, recorded, direction: @direction }

  own = disputes.filter(dispute => dispute.applies_to(link))
  prove every slot in unusable {
    may_be_a_gap(slot, own, periods) == @allows_gap(slot, disputes, periods)
  }

  if unusable.keys().filter(slot => not may_be_a_gap(slot, own, periods)).min() is some(slot) {
    has_negative_rate = @samples.any(raw => raw.slot == slot and raw.rate < 0)
    fail UnusableSlot { link: @name, direction: @direction, slot, has_negative_rate }
  }

  link
}

spec fn is_unusable(slot: Int, samples: [RawSample]) -> Bool {
  any one in samples {
    one.slot == slot
      and (one.rate < 0 or any other in samples { other.slot == slot and other.rate != one.rate })
  }
}

// True if an excuse or a recovery covers the slot, or it's outside the periods and no shift brings
// it into one.
spec fn Record.allows_gap(self, slot: Int, disputes: [Dispute], periods: [Period]) -> Bool {
  is_repaired = any dispute in disputes {
    dispute.remedy is :excuse | :recover(_) and @is_covered(slot, dispute)
  }

  stays_outside = every dispute in disputes {
    if dispute.remedy is :shift(offset) and @is_covered(slot, dispute) {
      slots.is_outside(slot + offset, periods)
    }
  }

  is_repaired or (slots.is_outside(slot, periods) and stays_outside)
}

spec fn Record.is_covered(self, slot: Int, dispute: Dispute) -> Bool {
  dispute.links.has(@name)
    and (dispute.direction is none or dispute.direction == @direction)
    and dispute.period.from <= slot < dispute.period.to
}

fn unusable_slots(samples: [RawSample]) -> Set<Slot> {
  claim every slot: Slot { result.has(slot) == is_unusable(slot, samples) }

  var first_rates = Map<Slot, Int>(), unusable = Set<Slot>()
  for at, raw in samples {
    invariant every slot, rate in first_rates {
      any done in samples { done.slot == slot and done.rate == rate }
    }

    invariant every slot in unusable { is_unusable(slot, samples) }
    invariant every done in samples[..at] {
      unusable.has(done.slot) or (done.rate >= 0 and first_rates.get(done.slot) == done.rate)
    }

    first_rate = first_rates.get_or_insert(raw.slot, raw.rate)
    if raw.rate < 0 or raw.rate != first_rate { unusable.add(raw.slot) }
  }

  unusable
}

// The disputes are those for the slot's link and direction.
fn may_be_a_gap(slot: Slot, disputes: [Dispute], periods: [Period]) -> Bool {
  if disputes.any(dispute => dispute.remedy is not :shift(_) and dispute.period.has(slot)) {
    return true
  }

  is_brought_in = disputes.any(
    dispute => dispute.remedy is :shift(offset)
      and dispute.period.has(slot)
      and periods.any(period => period.has(slot + offset))
  )
  not is_brought_in and not periods.any(period => period.has(slot))
}
