// Reads the contract, the months to reopen and the disputes, from JSON.
import json { Json }
import time { Timestamp, YearMonth }
import tzdata
import /rebill {
  Contract, Contradiction, Direction, Dispute, InvalidPeriod, Offset, Period, Poll, Price, Rate,
  Remedy, Sample, Series, UselessReadings,
}

pub data Month { name: YearMonth, period: Period, invoiced: Price? }

pub data CaseFile {
  contract: Contract,
  link_names: List<Text>,
  months: List<Month>,
  disputes: List<Dispute>,
}

pub data InvalidEntry { message: Text }

InvalidEntry is Shown {
  fn text(self) -> Text { @message }
}

data Document {
  contract: Contract,
  links: List<Text>,
  time_zone: Text = "UTC",
  months: List<MonthEntry>,
  disputes: List<DisputeEntry> = [],
}

data MonthEntry { month: YearMonth, invoiced: Price? }

data DisputeEntry {
  id: Text,
  links: List<Text>,
  from: Timestamp,
  to: Timestamp,
  remedy: RemedyEntry,
  direction: Direction?,
}

data SampleEntry { time: Timestamp, bps: Rate }

type RemedyEntry =
  | excuse
  | shift_minutes(Int)
  | recover_samples(List<SampleEntry>)
  | recover_counters(List<Poll>)

Document is Json

pub fn parse(source: [u8]) -> CaseFile {
  // This is strict because a misspelled term would otherwise take its default, and change the
  // price.
  document = json.decode_strict<Document>(source)
  CaseFile {
    contract: document.contract,
    link_names: document.links,
    months: months_in(document.time_zone, document.months),
    disputes: document.disputes.map(dispute_from),
  }
}

fn months_in(zone_name: Str, entries: [MonthEntry]) -> List<Month> {
  time_zone = tzdata.load(zone_name)
    else fail InvalidEntry { message: "unknown time zone \"{zone_name}\"" }
  var months = List<Month>(), seen = Set<YearMonth>()
  for entry in entries {
    // A month that's listed twice would be credited twice.
    if seen.has(entry.month) {
      fail InvalidEntry { message: "month {entry.month} is listed twice" }
    }

    seen.add(entry.month)
    period = Period.of_month(entry.month, time_zone)
    months.push(Month { name: entry.month, period, invoiced: entry.invoiced })
  }

  months
}

fn dispute_from(entry: DisputeEntry) -> Dispute {
  // A sample is for the five minutes from its stamp. Wherever that falls in a slot, a dispute
  // covers a sample that's wholly inside its times, and never moves or replaces one that's wholly
  // outside.
  claim if succeeds {
    every stamp: Moment {
      if result.period.has(rebill.nearest_slot(stamp)) {
        result.remedy is :excuse or (entry.from.moment() - stamp < 5m and stamp < entry.to.moment())
      } else {
        stamp < entry.from.moment() or entry.to.moment() - stamp < 5m
      }
    }
  }

  // Counter readings that say nothing about any slot of their period never get to change a price.
  claim if succeeds and entry.remedy is :recover_counters(polls) {
    rebill.span_a_slot(polls, result.period)
  }

  remedy = remedy_from(entry) catch failure {
    fail match failure {
      InvalidEntry(e) => e
      Contradiction(e) => entry.invalid("has two readings for {rebill.timestamp_of(e.slot)}")
      InvalidPeriod(e) => entry.invalid("{e}")
      UselessReadings(e) => entry.invalid("{e}")
    }
  }

  period = remedy.period_between(entry.from, entry.to) catch e { fail entry.invalid("{e}") }
  Dispute { id: entry.id, links: entry.links, period, remedy, direction: entry.direction }
}

fn remedy_from(entry: DisputeEntry) -> Remedy {
  match entry.remedy {
    :excuse => :excuse
    :shift_minutes(minutes) => {
      if minutes % 5 != 0 {
        fail entry.invalid("has to shift by a multiple of five minutes")
      }

      :shift(Offset.of(minutes / 5) else fail entry.invalid("shifts its samples off the calendar"))
    }
    :recover_samples(found) => :recover(Series.of(found.map(sample_from)))
    :recover_counters(polls) => {
      period = rebill.period_to_repair(entry.from, entry.to)
      :recover(rebill.series_from_counters(polls, period))
    }
  }
}

fn sample_from(entry: SampleEntry) -> Sample {
  Sample { slot: rebill.nearest_slot(entry.time.moment()), rate: entry.bps }
}

fn DisputeEntry.invalid(self, problem: Str) -> InvalidEntry {
  InvalidEntry { message: "dispute \"{@id}\" {problem}" }
}
