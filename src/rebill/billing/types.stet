// The contract that a bill is worked out from, and what a bill holds.
part of billing

pub type ExcuseRule =
  | skip  // An excused slot isn't ranked.
  | idle  // An excused slot is ranked as idle time, below every other slot.

// The first three have no defaults, since a guess at any would change the price unnoticed.
pub data Contract {
  percentile: Percentile,
  gap_rule: GapRule,
  tariff: Tariff,
  directions: DirectionRule? = none,  // Without this, a sample is one rate and has no direction.
  excuse_rule: ExcuseRule = :skip,
}

// How many of the pool's slots are of each kind.
pub data Coverage { measured: Size, missing: Size, excused: Size }

// The highest rate that's left once the busiest are discarded, and the earliest slot that has it.
pub data Peak { slot: Slot, rate: Rate, ranked: Size, discarded: Size }

// A peak and its price. The peak's four fields are repeated here because the library's callers use
// them by these names. Only the two functions below copy them.
pub data Charge {
  direction: Direction? = none,  // This is none only if the contract has no `directions`.
  slot: Slot,  // The earliest slot whose total is the billed rate.
  link_rates: List<Rate>,  // The samples in that slot, in the order of that direction's links.
  rate: Rate,
  ranked: Size,  // This includes the stand-ins for gaps, and any idle slots.
  discarded: Size,
  price: Price,
}

fn Peak.charged(self, direction: Direction?, take link_rates: List<Rate>, price: Price) -> Charge {
  claim result.peak() == self

  Charge {
    direction,
    slot: @slot,
    link_rates,
    rate: @rate,
    ranked: @ranked,
    discarded: @discarded,
    price,
  }
}

pub fn Charge.peak(self) -> Peak {
  Peak { slot: @slot, rate: @rate, ranked: @ranked, discarded: @discarded }
}

// `no_samples` means that none is left to bill. Either none was measured, or under `idle`, all of
// them were discarded. `Bill.has_only_idle_time_left` tells which.
pub table Unpriced | reason: Str {
  has_gaps         | "the gap rule refuses a month with missing samples"
  no_samples       | "there are no samples to rank"
  too_large        | "the rate or the price is too large to work out"
}

pub type Outcome = priced(Charge) | unpriced(Unpriced)

pub type Rank = rated(Peak) | unrated(Unpriced)

// One direction, ranked by itself.
pub data Ranking { direction: Direction, coverage: Coverage, rank: Rank }

// Under `higher_percentile`, `rankings` has inbound and then outbound, and the coverage is that of
// the direction which decided the outcome. Otherwise there are no rankings.
pub data Bill { coverage: Coverage, outcome: Outcome, rankings: List<Ranking> = [] }

pub fn Bill.price(self) -> Price? {
  if @outcome is :priced(charge) { charge.price } else { none }
}

// True if there's no price because every sample was discarded, and not for want of samples.
pub fn Bill.has_only_idle_time_left(self) -> Bool {
  @outcome == :unpriced(:no_samples) and @coverage.measured > 0
}
