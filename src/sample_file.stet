// Reads the recorded samples, from CSV with the columns link, time, and bps or else in_bps and
// out_bps.
import csv
import time { Timestamp }
import unicode
import /rebill { Direction, Link, RawSample, Record, Slot }
import ./case_file { CaseFile }
import ./stamps { Stamps }

// A row with a stray space or no name would be ignored as another link's, and its sample lost.
type LinkName = Text
  where not it.is_empty() and unicode.trim(it).size == it.size,
    "can't be empty, or begin or end with white space"

// An empty cell is a missing sample, just as an absent row is.
data OneWayRow { link: LinkName, time: Timestamp, bps: Int? }
data TwoWayRow { link: LinkName, time: Timestamp, in_bps: Int?, out_bps: Int? }

OneWayRow is csv.Csv
TwoWayRow is csv.Csv

pub data SampleFile {
  links: List<Link>,
  slots_apart: List<Slot>,  // Where those links' rows are stamped too far apart to be simultaneous.
}

pub data NotUtf8 {}

pub type InvalidSamples = cut_short | absent_link(name: Text)

InvalidSamples is Shown {
  fn text(self) -> Text {
    match self {
      :cut_short => "the last line has no line ending, so the file may be cut short. "
        + "If it's whole, add the line ending"
      :absent_link(name) => "link \"{name}\" has no rows"
    }
  }
}

// Returns the links that the case bills, in its order. Under a contract with `directions`, each
// comes twice: inbound and then outbound. The file may hold other contracts' links too.
pub fn parse(file: [u8], case: CaseFile) -> SampleFile {
  (records, slots_apart) = read_records(whole_text(file), case)
  periods = case.months.map(month => month.period)
  SampleFile { links: records.map(record => record.to_link(case.disputes, periods)), slots_apart }
}

// What's left of a rate that was cut is still a number, so only the line ending shows that a row is
// whole. A cut can fall inside a character, but a file in another encoding is refused as that.
fn whole_text(file: [u8]) -> Str {
  lacks_ending = not file.is_empty() and not file.ends_with("\n")
  if lacks_ending and file.trim_partial_char().utf8() is not none { fail InvalidSamples.cut_short }
  file.utf8() else fail NotUtf8 {}
}

// Every link's rows. A link has a list of samples for each of the directions.
type Rows {
  directions: List<Direction?>,
  by_link: Map<Text, List<List<RawSample>>> = Map(),
  stamps: Stamps,
}

// The billed links' records, and the slots in which their rows are stamped apart.
fn read_records(text: Str, case: CaseFile) -> (List<Record>, List<Slot>) {
  is_two_way = case.contract.directions is not none
  var rows = Rows {
    directions: if is_two_way { [:inbound, :outbound] } else { [none] },
    stamps: Stamps(case.link_names),
  }

  var reader = csv.named_reader(text, ',')
  while reader.next() {
    if is_two_way {
      row = reader.decode<TwoWayRow>()
      rows.add(row.link, row.time, [row.in_bps, row.out_bps])
    } else {
      row = reader.decode<OneWayRow>()
      rows.add(row.link, row.time, [row.bps])
    }
  }

  (case.link_names.flat_map(name => rows.records_of(name)), rows.stamps.slots_apart())
}

// Takes a row, which has a cell for each of the directions. It's inline because it runs for
// each of millions of rows.
inline fn Rows.add(edit self, link: Str, stamp: Timestamp, cells: [Int?]) {
  @stamps.add(link, stamp)
  slot = rebill.nearest_slot(stamp.moment())
  edit samples = @by_link.get_or_insert_by(link, () => List.filled(cells.size, List<RawSample>()))
  for at, cell in cells {
    if cell is some(rate) { samples[at].push(RawSample { slot, rate }) }
  }
}

fn Rows.records_of(self, name: Text) -> List<Record> {
  // This is most likely a misspelled name, which would otherwise make every slot a gap.
  found = @by_link.get(name) else fail InvalidSamples.absent_link(name)
  List.filled_by(found.size, at => Record { name, samples: found[at], direction: @directions[at] })
}
