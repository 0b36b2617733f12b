// Inbound and outbound traffic, for a contract that bills the busier of the two.
import json { Json }
import ./pool { Total }

pub table Direction | label: Str {
  inbound           | "in"
  outbound          | "out"
}

pub Direction is Json {
  inbound as "in"
  outbound as "out"
}

pub fn Direction.opposite(self) -> Direction {
  claim result != self

  if self is :inbound { :outbound } else { :inbound }
}

pub spec fn swapped(direction: Direction?) -> Direction? { direction?.opposite() }

pub type DirectionRule =
  | higher_percentile  // Each direction is ranked by itself, and the higher rate is billed.
  | higher_sample      // Each slot counts as the higher of its two totals, and those are ranked.

// What a slot counts as under `higher_sample`.
pub fn higher_total(inbound: Total, outbound: Total) -> Total {
  claim (result is :excused) == (inbound is :excused and outbound is :excused)

  // A direction that's missing could have been the higher one.
  claim (result is :missing) == (inbound is :missing or outbound is :missing)
  claim result == inbound or result == outbound
  claim if result is :measured(higher) {
    (if inbound is :measured(rate) { rate <= higher })
      and (if outbound is :measured(rate) { rate <= higher })
  }

  if inbound is :excused { return outbound }
  if outbound is :excused { return inbound }
  :measured(rate_in) = inbound else return :missing
  :measured(rate_out) = outbound else return :missing
  :measured(max(rate_in, rate_out))
}
