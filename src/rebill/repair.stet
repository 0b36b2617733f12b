// Applies disputes to one link's samples.
import ./disputes { Dispute, Offset }
import ./pool { Column, Reading }
import ./samples { Link, Series }
import ./slots { Period }

pub spec fn excuses(dispute: Dispute, link: Link, slot: Int) -> Bool {
  dispute.remedy is :excuse
    and dispute.links.has(link.name)
    and dispute.period.from <= slot < dispute.period.to
}

pub spec fn has_sample(series: Series, slot: Int, rate: Int) -> Bool {
  any sample in series.samples { sample.slot == slot and sample.rate == rate }
}

// True if the dispute recovers this sample, or moves a recorded one to this slot.
pub spec fn supplies(dispute: Dispute, link: Link, slot: Int, rate: Int) -> Bool {
  dispute.links.has(link.name) and match dispute.remedy {
    :excuse => false
    :recover(recovered) => has_sample(recovered, slot, rate)
    :shift(offset) => dispute.period.from <= slot - offset < dispute.period.to
      and has_sample(link.recorded, slot - offset, rate)
  }
}

pub spec fn is_actual_sample(link: Link, disputes: [Dispute], slot: Int, rate: Int) -> Bool {
  has_sample(link.recorded, slot, rate)
    or any dispute in disputes { supplies(dispute, link, slot, rate) }
}

spec fn has_only_actual_samples(
  column: [Reading],
  link: Link,
  disputes: [Dispute],
  period: Period,
) -> Bool {
  every at, reading in column {
    if reading is :measured(rate) { is_actual_sample(link, disputes, period.from + at, rate) }
  }
}

// The link's readings for the period. However the disputes are listed, shifts come first, then
// recoveries, and then excuses.
pub fn repaired(link: Link, disputes: [Dispute], period: Period) -> Column {
  claim result.size == period.size()
  claim has_only_actual_samples(result, link, disputes, period)
  claim every at, reading in result {
    (reading is :excused) == any dispute in disputes { excuses(dispute, link, period.from + at) }
  }

  var column = realigned(link, disputes, period)
  for dispute in disputes {
    invariant has_only_actual_samples(column, link, disputes, period), not column.has(:excused)

    if dispute.remedy is :recover(recovered) and dispute.links.has(link.name) {
      overwrite(edit column, period, dispute.period, :missing)
      place(edit column, period, recovered, period, 0)
    }
  }

  for done, dispute in disputes {
    invariant every at, reading in column {
      (reading is :excused)
        == any earlier in disputes[..done] { excuses(earlier, link, period.from + at) }
    }

    if dispute.remedy is :excuse and dispute.links.has(link.name) {
      overwrite(edit column, period, dispute.period, :excused)
    }
  }

  column
}

// How many recorded samples are lost because a shifted one lands on them. A wrong clock normally
// leaves a gap to land in, so these suggest that a shift's period or offset is wrong.
pub fn overwritten_count(link: Link, disputes: [Dispute], period: Period) -> Size {
  column = unshifted(link, disputes, period)
  var count = 0
  for dispute in disputes {
    if dispute.remedy is :shift(offset) and dispute.links.has(link.name) {
      source = dispute.part_landing_in(period, offset) else continue
      moved = link.recorded.within(source)
      count += moved.count(sample => column[sample.slot + offset - period.from] is :measured(_))
    }
  }

  count
}

// The recorded samples, each at its true time.
fn realigned(link: Link, disputes: [Dispute], period: Period) -> Column {
  claim result.size == period.size(), not result.has(:excused)
  claim has_only_actual_samples(result, link, disputes, period)

  var column = unshifted(link, disputes, period)
  for dispute in disputes {
    if dispute.remedy is :shift(offset) and dispute.links.has(link.name) {
      source = dispute.part_landing_in(period, offset) else continue
      place(edit column, period, link.recorded, source, offset)
    }
  }

  column
}

// The recorded samples that no shift moves.
fn unshifted(link: Link, disputes: [Dispute], period: Period) -> Column {
  claim result.size == period.size(), not result.has(:excused)
  claim has_only_actual_samples(result, link, disputes, period)

  var column = List.filled(period.size(), Reading.missing)
  place(edit column, period, link.recorded, period, 0)
  for dispute in disputes {
    if dispute.remedy is :shift(_) and dispute.links.has(link.name) {
      overwrite(edit column, period, dispute.period, :missing)
    }
  }

  column
}

// Sets each of the period's slots that's also in `part`.
fn overwrite(edit column: [Reading], period: Period, part: Period, reading: Reading) {
  proved require column.size == period.size()
  claim every at, now in column {
    now == if part.from <= period.from + at < part.to { reading } else { (old column)[at] }
  }

  for slot in max(period.from, part.from)..min(period.to, part.to) {
    column[slot - period.from] = reading
  }
}

// Writes the series' samples from `source`, each moved by `offset`.
fn place(edit column: [Reading], period: Period, series: Series, source: Period, offset: Offset) {
  proved require column.size == period.size()
  proved require period.from <= source.from + offset, source.to + offset <= period.to
  claim every at, now in column {
    now == (old column)[at]
      or (now is :measured(rate)
        and source.from <= period.from + at - offset < source.to
        and has_sample(series, period.from + at - offset, rate))
  }

  for sample in series.within(source) {
    column[sample.slot + offset - period.from] = :measured(sample.rate)
  }
}
