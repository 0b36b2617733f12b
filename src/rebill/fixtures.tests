// Short ways to build the values that several modules' tests need.
import ./billing { Contract }
import ./directions { Direction, DirectionRule }
import ./disputes { Dispute, Remedy }
import ./gaps { GapRule }
import ./ranking { Percentile }
import ./samples { Link, Rate, Sample, Series }
import ./slots { Period, Slot }
import ./tariff { Tariff }

// Samples in consecutive slots, starting at `from`. A none leaves a gap.
pub fn series_from(from: Slot, rates: [Rate?]) -> Series {
  var samples = List<Sample>()
  for at, rate in rates {
    if rate is some(measured) { samples.push(Sample { slot: from + at, rate: measured }) }
  }

  Series.of(samples) catch _ { panic("each sample has its own slot") }
}

pub fn link_with(name: Str, rates: [Rate?]) -> Link {
  Link { name, recorded: series_from(0, rates) }
}

// One link, in both of its directions.
pub fn two_way(name: Str, inbound: [Rate?], outbound: [Rate?]) -> List<Link> {
  [
    Link { ..link_with(name, inbound), direction: :inbound },
    Link { ..link_with(name, outbound), direction: :outbound },
  ]
}

pub fn dispute_on(link: Str, from: Slot, to: Slot, remedy: Remedy, id: Str = "d") -> Dispute {
  Dispute { id, links: [link], period: Period { from, to }, remedy }
}

pub fn only(direction: Direction?, dispute: Dispute) -> Dispute { Dispute { ..dispute, direction } }

// A contract whose price is the same number as the billed rate.
pub fn contract_at(percentile: Percentile, gap_rule: GapRule = :skip) -> Contract {
  Contract { percentile, gap_rule, tariff: Tariff { price_per_mbps: 1_000_000 } }
}

pub fn contract_by(
  rule: DirectionRule,
  percentile: Percentile,
  gap_rule: GapRule = :skip,
) -> Contract {
  Contract { ..contract_at(percentile, gap_rule), directions: rule }
}

pub fn with_idle(contract: Contract) -> Contract { Contract { ..contract, excuse_rule: :idle } }
