// Short ways to build the values that several modules' tests need.
import ./disputes { Dispute, Remedy }
import ./samples { Link, Rate, Sample, Series }
import ./slots { Period, Slot }

// Samples in consecutive slots, starting at `from`. A none leaves a gap.
pub fn series_from(from: Slot, rates: [Rate?]) -> Series {
  var samples = List<Sample>()
  for at, rate in rates {
    if rate is some(measured) { samples.push(Sample { slot: from + at, rate: measured }) }
  }

  Series.of(samples) catch _ { panic("each sample has its own slot") }
}

pub fn link_with(name: Str, rates: [Rate?]) -> Link {
  Link { name, recorded: series_from(0, rates) }
}

pub fn dispute_on(link: Str, from: Slot, to: Slot, remedy: Remedy, id: Str = "d") -> Dispute {
  Dispute { id, links: [link], period: Period { from, to }, remedy }
}
