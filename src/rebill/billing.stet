// Works out one period's bill: repair, pool, fill the gaps, rank and price.
import ./disputes { Dispute }
import ./gaps { GapRule }
import ./pool { Column, Total }
import ./ranking { Percentile }
import ./repair
import ./samples { Link, Rate }
import ./slots { Period, Slot }
import ./tariff { Price, Tariff }

// There are no defaults, since a guess at any of these would change the price unnoticed.
pub data Contract { percentile: Percentile, gap_rule: GapRule, tariff: Tariff }

// How many of the pool's slots are of each kind.
pub data Coverage { measured: Size, missing: Size, excused: Size }

pub data Charge {
  slot: Slot,              // The earliest slot whose total is the billed rate.
  link_rates: List<Rate>,  // Each link's sample in that slot, in the order of the links.
  rate: Rate,
  ranked: Size,  // This includes the stand-ins for gaps.
  discarded: Size,
  price: Price,
}

pub table Unpriced | reason: Str {
  has_gaps         | "the gap rule refuses a month with missing samples"
  no_samples       | "there are no samples to rank"
  too_large        | "the rate or the price is too large to work out"
}

pub type Outcome = priced(Charge) | unpriced(Unpriced)

pub data Bill { coverage: Coverage, outcome: Outcome }

pub fn Bill.price(self) -> Price? {
  if @outcome is :priced(charge) { charge.price } else { none }
}

// The bill for a pool of links, with these disputes upheld.
pub fn bill(contract: Contract, links: [Link], disputes: [Dispute], period: Period) -> Bill {
  // The billed rate is the sum of an actual sample from each link, all from one slot of the period.
  claim if result.outcome is :priced(charge) {
    period.from <= charge.slot < period.to
      and charge.rate == charge.link_rates.sum()
      and charge.link_rates.size == links.size
      and every index, link in links {
        repair.is_actual_sample(link, disputes, charge.slot, charge.link_rates[index])
      }
  }

  // No link is excused in that slot.
  claim if result.outcome is :priced(charge) {
    every link in links {
      every dispute in disputes { not repair.excuses(dispute, link, charge.slot) }
    }
  }

  claim if result.outcome is :priced(charge) {
    charge.price.units == tariff.exact_cents(contract.tariff, charge.rate)
  }

  columns = links.map(link => repair.repaired(link, disputes, period))
  totals = pool.totals_of(columns, period.size())
  Bill { coverage: coverage_of(totals), outcome: outcome_of(contract, columns, totals, period) }
}

fn coverage_of(totals: [Total]) -> Coverage {
  Coverage {
    measured: totals.count(total => total is :measured(_)),
    missing: totals.count(total => total is :missing),
    excused: totals.count(total => total is :excused),
  }
}

fn outcome_of(contract: Contract, columns: [Column], totals: [Total], period: Period) -> Outcome {
  proved require totals.size == period.size()
  proved require every at, total in totals {
    if total is :measured(sum) { pool.is_simultaneous_sum(sum, columns, at) }
  }

  claim if result is :priced(charge) {
    gaps.rates_to_rank(totals, contract.gap_rule) is some(rates)
      and charge.ranked == rates.size
      and charge.discarded == ranking.discard_count(rates.size, contract.percentile)
      and ranking.is_highest_left(charge.rate, rates, charge.discarded)
  }

  rates = gaps.rates_to_rank(totals, contract.gap_rule) else return :unpriced(:has_gaps)
  billed = ranking.highest_left(rates, contract.percentile) else return :unpriced(:no_samples)
  rate = Rate.of(billed) else return :unpriced(:too_large)
  price = contract.tariff.price(rate) else return :unpriced(:too_large)
  at = totals.find(:measured(billed)) else panic("every ranked rate was measured")
  :priced(Charge {
    slot: period.from + at,
    link_rates: pool.rates_at(columns, at),
    rate,
    ranked: rates.size,
    discarded: ranking.discard_count(rates.size, contract.percentile),
    price,
  })
}
