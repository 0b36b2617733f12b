// The grid of five-minute slots that lines up every link's samples.
import time
import zone

pub const slot_seconds = 300

// Five minutes, numbered from the start of 1970 in UTC. The range is that of a Moment.
pub type Slot = Int where -1_921_535_841 <= it <= 1_921_535_841

// The slots from `from` up to `to`, which isn't included.
pub data Period { from: Slot, to: Slot } where from < to

// The slot that starts nearest to this time, since pollers run a few seconds early or late.
pub fn nearest(moment: Moment) -> Slot {
  claim result * 300 - 150 <= moment.seconds() < result * 300 + 150

  (moment.seconds() + slot_seconds / 2).floor_div(slot_seconds)
}

pub fn start_of(slot: Slot) -> Moment { Moment.from_seconds(slot * slot_seconds) }

pub fn timestamp_of(slot: Slot) -> time.Timestamp { time.Timestamp.of(start_of(slot)) }

spec fn nanos_of(timestamp: time.Timestamp) -> Int {
  (seconds, nanos) = timestamp.to_parts()
  seconds * 1_000_000_000 + nanos
}

// Every slot that has some of the time from `from` up to `to`, or none unless `to` is later.
internal fn Period.covering(from: time.Timestamp, to: time.Timestamp) -> Period? {
  claim if result is some(period) {
    period.from * 300_000_000_000 <= nanos_of(from) < (period.from + 1) * 300_000_000_000
      and (period.to - 1) * 300_000_000_000 < nanos_of(to) <= period.to * 300_000_000_000
  }

  claim (result is none) == (to <= from)

  if to <= from { return none }
  (from_seconds, _) = from.to_parts()
  (to_seconds, to_nanos) = to.to_parts()
  Period {
    from: from_seconds.floor_div(slot_seconds),
    to: (to_seconds + to_nanos.sign()).ceil_div(slot_seconds),
  }
}

// A calendar month, from midnight to midnight in this zone.
pub fn Period.of_month(month: time.YearMonth, time_zone: zone.Zone) -> Period {
  last_day = month.last_day()
  end = match last_day.plus_days(1) {
    some(next_day) => time_zone.start_of_day(next_day)
    none => time_zone.start_of_day(last_day) + 24h  // Dates end with the year 9999.
  }

  Period { from: nearest(time_zone.start_of_day(month.first_day())), to: nearest(end) }
}

pub fn Period.size(self) -> Size { @to - @from }

pub fn Period.has(self, slot: Int) -> Bool { @from <= slot < @to }

pub fn Period.overlaps(self, other: Period) -> Bool { @from < other.to and other.from < @to }

pub spec fn is_outside(slot: Int, periods: [Period]) -> Bool {
  every period in periods { slot < period.from or period.to <= slot }
}

// The first slot from `start` on that's in none of the periods, which may be in any order.
pub fn first_outside(periods: [Period], start: Int) -> Int {
  claim start <= result, is_outside(result, periods)
  claim every earlier in start..result { not is_outside(earlier, periods) }

  var slot = start
  for period in periods.sorted_by(period => period.from) {
    if period.has(slot) { slot = period.to }
  }

  slot
}
