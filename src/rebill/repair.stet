// Applies disputes to one link's samples.
import ./disputes { Dispute, Offset, have_no_conflict }
import ./pool { Column, Reading }
import ./samples { Link, Series }
import ./slots { Period }

pub spec fn covers(dispute: Dispute, link: Link, slot: Int) -> Bool {
  dispute.links.has(link.name)
    and (dispute.direction is none or dispute.direction == link.direction)
    and dispute.period.from <= slot < dispute.period.to
}

pub spec fn excuses(dispute: Dispute, link: Link, slot: Int) -> Bool {
  dispute.remedy is :excuse and covers(dispute, link, slot)
}

pub spec fn has_sample(series: Series, slot: Int, rate: Int) -> Bool {
  any sample in series.samples { sample.slot == slot and sample.rate == rate }
}

// True if the dispute recovers this sample, or moves a recorded one to this slot.
pub spec fn supplies(dispute: Dispute, link: Link, slot: Int, rate: Int) -> Bool {
  match dispute.remedy {
    :excuse => false
    :recover(recovered) => covers(dispute, link, slot) and has_sample(recovered, slot, rate)
    :shift(offset) =>
      covers(dispute, link, slot - offset) and has_sample(link.recorded, slot - offset, rate)
  }
}

// True if this sample was taken in this slot, for all that the disputes say. A recorded sample
// isn't one if any dispute covers it or puts another in its place, and in a period that's
// recovered, only a recovered sample is.
pub spec fn is_actual_sample(link: Link, disputes: [Dispute], slot: Int, rate: Int) -> Bool {
  if disputes.any(dispute => dispute.remedy is :recover(_) and covers(dispute, link, slot)) {
    return disputes.any(
      dispute => dispute.remedy is :recover(_) and supplies(dispute, link, slot, rate)
    )
  }

  disputes.any(dispute => supplies(dispute, link, slot, rate))
    or (has_sample(link.recorded, slot, rate)
      and not disputes.any(dispute => covers(dispute, link, slot))
      and not disputes.any(dispute => shifted_by(dispute, link, slot) is not none))
}

// What the link truly has in this slot, with these disputes upheld. An excuse wins over a recovery,
// that over a shifted sample, and that over a recorded one.
pub spec fn true_reading(link: Link, disputes: [Dispute], slot: Int) -> Reading {
  claim (result is :excused) == any dispute in disputes { excuses(dispute, link, slot) }
  claim if result is :measured(rate) { is_actual_sample(link, disputes, slot, rate) }

  if disputes.any(dispute => excuses(dispute, link, slot)) { return :excused }
  last_recovered(link, disputes, slot) else realigned_reading(link, disputes, slot)
}

spec fn realigned_reading(link: Link, disputes: [Dispute], slot: Int) -> Reading {
  last_shifted(link, disputes, slot) else unshifted_reading(link, disputes, slot)
}

spec fn unshifted_reading(link: Link, disputes: [Dispute], slot: Int) -> Reading {
  is_moved = disputes.any(dispute => dispute.remedy is :shift(_) and covers(dispute, link, slot))
  if is_moved { :missing } else { reading_in(link.recorded, slot) }
}

spec fn reading_in(series: Series, slot: Int) -> Reading {
  claim result is not :excused
  claim if result is :measured(rate) { has_sample(series, slot, rate) }
  claim every sample in series.samples {
    if sample.slot == slot { result == :measured(sample.rate) }
  }

  sample = series.samples.first_where(sample => sample.slot == slot) else return :missing
  :measured(sample.rate)
}

// What the dispute recovers for this slot, which may be a gap.
spec fn recovered_by(dispute: Dispute, link: Link, slot: Int) -> Reading? {
  :recover(recovered) = dispute.remedy else return none
  if covers(dispute, link, slot) { reading_in(recovered, slot) } else { none }
}

// The sample that the dispute moves to this slot. A gap that it moves there overwrites nothing.
spec fn shifted_by(dispute: Dispute, link: Link, slot: Int) -> Reading? {
  :shift(offset) = dispute.remedy else return none
  moved = reading_in(link.recorded, slot - offset)
  if covers(dispute, link, slot - offset) and moved is :measured(_) { moved } else { none }
}

// A Case has at most one recovery and one shift for a slot. In any other list, the last one wins.
spec fn last_recovered(link: Link, disputes: [Dispute], slot: Int) -> Reading? {
  claim (result is none) == every dispute in disputes { recovered_by(dispute, link, slot) is none }
  claim result is none or any dispute in disputes { recovered_by(dispute, link, slot) == result }

  last = try disputes.last()
  recovered_by(last, link, slot) else last_recovered(link, disputes[..disputes.size - 1], slot)
}

spec fn last_shifted(link: Link, disputes: [Dispute], slot: Int) -> Reading? {
  claim (result is none) == every dispute in disputes { shifted_by(dispute, link, slot) is none }
  claim result is none or any dispute in disputes { shifted_by(dispute, link, slot) == result }

  last = try disputes.last()
  shifted_by(last, link, slot) else last_shifted(link, disputes[..disputes.size - 1], slot)
}

// The link's readings for the period. However the disputes are listed, shifts come first, then
// recoveries, and then excuses.
pub fn repaired(link: Link, disputes: [Dispute], period: Period) -> Column {
  claim result.size == period.size()
  claim every at, reading in result { reading == true_reading(link, disputes, period.from + at) }

  var column = realigned(link, disputes, period)
  for done, dispute in disputes {
    invariant every at, reading in column {
      reading
        == (last_recovered(link, disputes[..done], period.from + at)
          else realigned_reading(link, disputes, period.from + at))
    }

    if dispute.remedy is :recover(recovered) and dispute.applies_to(link) {
      part = dispute.part_landing_in(period, 0) else continue
      overwrite(edit column, period, part, :missing)
      place(edit column, period, recovered, part, 0)
    }
  }

  spec unexcused = column
  for done, dispute in disputes {
    invariant every at, reading in column {
      is_excused = disputes[..done].any(earlier => excuses(earlier, link, period.from + at))
      reading == if is_excused { :excused } else { unexcused[at] }
    }

    if dispute.remedy is :excuse and dispute.applies_to(link) {
      overwrite(edit column, period, dispute.period, :excused)
    }
  }

  column
}

// How many recorded samples are lost because a shifted one lands on them. A wrong clock normally
// leaves a gap to land in, so these suggest that a shift's period or offset is wrong.
pub fn overwritten_count(link: Link, disputes: [Dispute], period: Period) -> Size {
  column = unshifted(link, disputes, period)
  var count = 0
  for dispute in disputes {
    if dispute.remedy is :shift(offset) and dispute.applies_to(link) {
      source = dispute.part_landing_in(period, offset) else continue
      moved = link.recorded.within(source)
      count += moved.count(sample => column[sample.slot + offset - period.from] is :measured(_))
    }
  }

  count
}

// The recorded samples, each at its true time.
fn realigned(link: Link, disputes: [Dispute], period: Period) -> Column {
  claim result.size == period.size()
  claim every at, reading in result {
    reading == realigned_reading(link, disputes, period.from + at)
  }

  var column = unshifted(link, disputes, period)
  for done, dispute in disputes {
    invariant every at, reading in column {
      reading
        == (last_shifted(link, disputes[..done], period.from + at)
          else unshifted_reading(link, disputes, period.from + at))
    }

    if dispute.remedy is :shift(offset) and dispute.applies_to(link) {
      source = dispute.part_landing_in(period, offset) else continue
      place(edit column, period, link.recorded, source, offset)
    }
  }

  column
}

// The recorded samples that no shift moves.
fn unshifted(link: Link, disputes: [Dispute], period: Period) -> Column {
  claim result.size == period.size()
  claim every at, reading in result {
    reading == unshifted_reading(link, disputes, period.from + at)
  }

  var column = List.filled(period.size(), Reading.missing)
  place(edit column, period, link.recorded, period, 0)
  for done, dispute in disputes {
    invariant every at, reading in column {
      reading == unshifted_reading(link, disputes[..done], period.from + at)
    }

    if dispute.remedy is :shift(_) and dispute.applies_to(link) {
      overwrite(edit column, period, dispute.period, :missing)
    }
  }

  column
}

// Sets each of the period's slots that's also in `part`.
fn overwrite(edit column: [Reading], period: Period, part: Period, reading: Reading) {
  proved require column.size == period.size()
  claim every at, now in column {
    now == if part.from <= period.from + at < part.to { reading } else { (old column)[at] }
  }

  for slot in max(period.from, part.from)..min(period.to, part.to) {
    column[slot - period.from] = reading
  }
}

// Writes the series' samples from `source`, each moved by `offset`.
fn place(edit column: [Reading], period: Period, series: Series, source: Period, offset: Offset) {
  proved require column.size == period.size()
  proved require period.from <= source.from + offset, source.to + offset <= period.to
  claim every at, now in column {
    slot = period.from + at - offset
    moved = reading_in(series, slot)
    now
      == if source.from <= slot < source.to and moved is :measured(_) {
        moved
      } else {
        (old column)[at]
      }
  }

  for sample in series.within(source) {
    column[sample.slot + offset - period.from] = :measured(sample.rate)
  }
}

// If disputes don't conflict, a reading depends only on which of them reach its slot.
pub proof fn same_reading(link: Link, a: [Dispute], b: [Dispute], all: [Dispute], slot: Int) {
  require have_no_conflict(all)
  require every dispute in a {
    all.has(dispute) and (b.has(dispute) or not dispute.reaches(slot))
  }

  require every dispute in b {
    all.has(dispute) and (a.has(dispute) or not dispute.reaches(slot))
  }

  claim true_reading(link, a, slot) == true_reading(link, b, slot)

  prove every one in all {
    every other in all { give_one_account(one, other, link, slot) }
  } by {
    no_two_accounts(all, link, slot)
  }

  prove last_recovered(link, a, slot) == last_recovered(link, b, slot)
  prove last_shifted(link, a, slot) == last_shifted(link, b, slot)
}

spec fn give_one_account(a: Dispute, b: Dispute, link: Link, slot: Int) -> Bool {
  (recovered_by(a, link, slot) is none
      or recovered_by(b, link, slot) is none
      or recovered_by(a, link, slot) == recovered_by(b, link, slot))
    and (shifted_by(a, link, slot) is none
      or shifted_by(b, link, slot) is none
      or shifted_by(a, link, slot) == shifted_by(b, link, slot))
}

proof fn no_two_accounts(disputes: [Dispute], link: Link, slot: Int) {
  require have_no_conflict(disputes)

  claim every i in 0..disputes.size {
    every j in 0..disputes.size { give_one_account(disputes[i], disputes[j], link, slot) }
  }
}

// A reading doesn't depend on which direction is called inbound.
pub proof fn same_reading_if_swapped(link: Link, a: [Dispute], b: [Dispute], slot: Int) {
  require b == a.map(dispute => dispute.swapped())

  claim true_reading(link, a, slot) == true_reading(link.swapped(), b, slot)

  prove every count in 0..=a.size {
    last_recovered(link, a[..count], slot) == last_recovered(link.swapped(), b[..count], slot)
  }

  prove every count in 0..=a.size {
    last_shifted(link, a[..count], slot) == last_shifted(link.swapped(), b[..count], slot)
  }
}

pub proof fn excuse_changes_nothing_else(
  link: Link,
  disputes: [Dispute],
  excuse: Dispute,
  slot: Int,
) {
  require excuse.remedy is :excuse

  claim true_reading(link, disputes + [excuse], slot)
    == if excuses(excuse, link, slot) { :excused } else { true_reading(link, disputes, slot) }
}
