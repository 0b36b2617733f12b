// What was learned after the bill: a period, its links, and how to put it right.
import time { Timestamp }
import ./directions { Direction }
import ./samples { Link, Series }
import ./slots { Period, Slot }

// A number of slots later, or earlier if it's negative. A shift is by whole slots, since a part of
// one would mean making up samples.
pub type Offset = Slot

pub type Remedy =
  | excuse           // The traffic isn't the customer's to pay for.
  | recover(Series)  // The record is wrong, and these are the only true samples of the period.
  | shift(Offset)    // The samples stamped in the period were really taken this much later.

pub data Dispute {
  id: Text,
  links: List<Text>,
  period: Period,
  remedy: Remedy,
  direction: Direction? = none,  // Without one, it's about all of those links' traffic.
}

pub fn Dispute.applies_to(self, link: Link) -> Bool {
  @links.has(link.name) and (@direction is none or @direction == link.direction)
}

pub spec fn Dispute.swapped(self) -> Dispute {
  Dispute { ..self, direction: directions.swapped(@direction) }
}

pub type InvalidPeriod = empty | barely_reached(Slot)

pub InvalidPeriod is Shown {
  fn text(self) -> Text {
    match self {
      :empty => "has to end after it starts"
      :barely_reached(slot) =>
        "barely reaches the slot at {slots.timestamp_of(slot)}, so round its times to five minutes"
    }
  }
}

// The period of a dispute with this remedy, which is every slot that its times touch. Only an
// excuse may barely reach one.
pub fn Remedy.period_between(self, from: Timestamp, to: Timestamp) -> Period fails InvalidPeriod {
  claim if succeeds { Period.covering(from, to) == result }
  claim if self is :excuse { succeeds == (from < to) }

  if self is not :excuse { return period_to_repair(from, to) }
  Period.covering(from, to) else fail :empty
}

// The period of a shift or a recovery. If its times start in the second half of a slot or end in
// the first half, that slot's sample could be wholly outside them. They're then refused, since they
// could take away a good sample.
pub fn period_to_repair(from: Timestamp, to: Timestamp) -> Period fails InvalidPeriod {
  period = Period.covering(from, to) else fail :empty
  if slots.nearest(from.moment()) != period.from { fail :barely_reached(period.from) }
  if slots.nearest(to.moment()) != period.to { fail :barely_reached(period.to - 1) }
  period
}

// The part of the dispute's period that falls in `period` once it's moved by `offset`.
pub fn Dispute.part_landing_in(self, period: Period, offset: Offset) -> Period? {
  from = max(@period.from, period.from - offset)
  to = min(@period.to, period.to - offset)
  if from < to { Period { from, to } } else { none }
}

// True if the slot is in the dispute's period, or is where a shift takes a slot of that period.
pub spec fn Dispute.reaches(self, slot: Int) -> Bool {
  @period.from <= slot < @period.to or @lands_on(slot)
}

spec fn Dispute.lands_on(self, slot: Int) -> Bool {
  @remedy is :shift(offset) and @period.from <= slot - offset < @period.to
}

// True if the dispute could change a slot of this period. A shift can carry samples into it.
pub fn Dispute.touches(self, period: Period) -> Bool {
  claim result == any slot in period.from..period.to { @reaches(slot) }

  spec first = max(@period.from, period.from)
  spec first_landed =
    max(@period.from + (if @remedy is :shift(offset) { offset } else { 0 }), period.from)
  prove if @period.overlaps(period) { @reaches(first) }
  prove if @remedy is :shift(offset) and @part_landing_in(period, offset) is not none {
    @reaches(first_landed)
  }

  @period.overlaps(period)
    or (@remedy is :shift(offset) and @part_landing_in(period, offset) is not none)
}

// True if the dispute could change a slot that's in none of these periods.
pub fn Dispute.reaches_outside(self, periods: [Period]) -> Bool {
  claim result == any slot: Int { @reaches(slot) and slots.is_outside(slot, periods) }

  slots.first_outside(periods, @period.from) < @period.to
    or (@remedy is :shift(offset)
      and slots.first_outside(periods, @period.from + offset) < @period.to + offset)
}

// True if the two give different accounts of one slot or one sample, so that their order would
// decide the bill.
pub fn Dispute.conflicts_with(self, other: Dispute) -> Bool {
  spec share_a_slot = max(@period.from, other.period.from) < min(@period.to, other.period.to)

  claim result
    == (@links.any(link => other.links.has(link))
      and (@direction is none or other.direction is none or @direction == other.direction)
      and if @remedy is :shift(_) and other.remedy is :shift(_) {
        share_a_slot or any slot: Int { @lands_on(slot) and other.lands_on(slot) }
      } else {
        share_a_slot and @remedy is :recover(_) and other.remedy is :recover(_)
      })

  if not @links.any(link => other.links.has(link)) { return false }
  if @direction is some(own) and other.direction is some(others) and own != others { return false }
  match @remedy {
    :excuse => false
    :recover(_) => other.remedy is :recover(_) and @period.overlaps(other.period)
    :shift(offset) => {
      :shift(other_offset) = other.remedy else return false
      land_together = @period.from + offset < other.period.to + other_offset
        and other.period.from + other_offset < @period.to + offset
      spec first = max(@period.from + offset, other.period.from + other_offset)
      prove if land_together { @lands_on(first) and other.lands_on(first) }
      @period.overlaps(other.period) or land_together
    }
  }
}

pub spec fn have_no_conflict(disputes: [Dispute]) -> Bool {
  every at, dispute in disputes {
    every earlier in 0..at { not disputes[earlier].conflicts_with(dispute) }
  }
}

pub spec fn have_distinct_ids(disputes: [Dispute]) -> Bool {
  every at, dispute in disputes {
    every earlier in 0..at { disputes[earlier].id != dispute.id }
  }
}
