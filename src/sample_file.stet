// Reads the recorded samples, from CSV with the columns link, time, and bps or else in_bps and
// out_bps.
import csv
import time
import unicode
import /rebill { RawSample, Record, Slot }
import ./stamps { Stamps }

// A row with a stray space or no name would be ignored as another link's, and its sample lost.
type LinkName = Text
  where not it.is_empty() and unicode.trim(it).size == it.size,
    "can't be empty, or begin or end with white space"

// An empty bps cell is a missing sample, just as an absent row is.
data Row { link: LinkName, time: time.Timestamp, bps: Int? }

Row is csv.Csv

data TwoWayRow { link: LinkName, time: time.Timestamp, in_bps: Int?, out_bps: Int? }

TwoWayRow is csv.Csv

data TwoWaySamples { inbound: List<RawSample> = [], outbound: List<RawSample> = [] }

pub data SampleFile {
  records: List<Record>,
  slots_apart: List<Slot>,  // Where those links' rows are stamped too far apart to be simultaneous.
}

pub type InvalidSamples = cut_short | absent_link(name: Text)

InvalidSamples is Shown {
  fn text(self) -> Text {
    match self {
      :cut_short => "the last line has no line ending, so the file may be cut short. "
        + "If it's whole, add the line ending"
      :absent_link(name) => "link \"{name}\" has no rows"
    }
  }
}

// What's left of a rate that was cut is still a number, so only the line ending shows that a row is
// whole. A file in another encoding is left to be refused for that.
pub fn check_ending(file: [u8]) {
  if file.is_empty() or file.ends_with("\n") { return }
  if file.trim_partial_char().utf8() is not none { fail InvalidSamples.cut_short }
}

// Returns the named links' records, in that order. The file may hold other contracts' links too.
pub fn parse(text: Str, names: [Text]) -> SampleFile {
  var by_link = Map<Text, List<RawSample>>(), stamped = Stamps(names)
  var reader = csv.named_reader(text, ',')
  while reader.next() {
    row = reader.decode<Row>()
    stamped.add(row.link, row.time)
    edit recorded = by_link.get_or_insert(row.link, [])
    if row.bps is some(rate) {
      recorded.push(RawSample { slot: rebill.nearest_slot(row.time.moment()), rate })
    }
  }

  records = names.map(name => {
    // This is most likely a misspelled name, which would otherwise make every slot a gap.
    found = by_link.get(name) else fail InvalidSamples.absent_link(name)
    Record { name, samples: found }
  })

  SampleFile { records, slots_apart: stamped.slots_apart() }
}

// The same for a contract with `directions`, so each link comes twice: inbound and then outbound.
pub fn parse_two_way(text: Str, names: [Text]) -> SampleFile {
  var by_link = Map<Text, TwoWaySamples>(), stamped = Stamps(names)
  var reader = csv.named_reader(text, ',')
  while reader.next() {
    row = reader.decode<TwoWayRow>()
    stamped.add(row.link, row.time)
    edit recorded = by_link.get_or_insert(row.link, TwoWaySamples {})
    slot = rebill.nearest_slot(row.time.moment())
    if row.in_bps is some(rate) { recorded.inbound.push(RawSample { slot, rate }) }
    if row.out_bps is some(rate) { recorded.outbound.push(RawSample { slot, rate }) }
  }

  var records = List<Record>()
  for name in names {
    found = by_link.get(name) else fail InvalidSamples.absent_link(name)
    records.push(Record { name, samples: found.inbound, direction: :inbound })
    records.push(Record { name, samples: found.outbound, direction: :outbound })
  }

  SampleFile { records, slots_apart: stamped.slots_apart() }
}
