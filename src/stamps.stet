// Finds the slots in which pooled links' rows are stamped far apart. Wherever the boundary between
// two slots falls, it can part samples that were taken together, and pool ones that weren't.
import time { Timestamp }
import /rebill { Slot }

pub const max_seconds_apart = 150

// The earliest and the latest stamp in one slot.
data Span { earliest: Timestamp, latest: Timestamp }

pub type Stamps { billed: Set<Text>, spans: Map<Slot, Span> }

pub fn Stamps.new(billed: [Text]) -> Stamps { Stamps { billed: Set.of(billed), spans: Map() } }

// Takes any row's stamp, and keeps it if that link is billed together with another.
pub fn Stamps.add(edit self, link: Str, stamp: Timestamp) {
  if @billed.size < 2 or not @billed.has(link) { return }
  slot = rebill.nearest_slot(stamp.moment())
  edit span = @spans.get_or_insert(slot, Span { earliest: stamp, latest: stamp })
  if stamp < span.earliest { span.earliest = stamp }
  if stamp > span.latest { span.latest = stamp }
}

pub fn Stamps.slots_apart(self) -> List<Slot> {
  @spans.filter_map((slot, span) => if span.is_too_wide() { slot } else { none })
}

fn Span.is_too_wide(self) -> Bool {
  (seconds, nanos) = @earliest.to_parts()
  @latest.to_parts() > (seconds + max_seconds_apart, nanos)
}
