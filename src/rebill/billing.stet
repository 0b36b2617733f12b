// Works out one period's bill: repair, pool, fill the gaps, rank and price.
import ./directions { Direction, DirectionRule, higher_total }
import ./disputes { Dispute, have_no_conflict }
import ./gaps { GapRule }
import ./pool { Column, Total }
import ./ranking { Percentile }
import ./repair { true_reading }
import ./samples { Link, Rate }
import ./slots { Period, Slot }
import ./tariff { Price, Tariff }

part billing/types, billing/specification
part billing/proofs/touching_disputes, billing/proofs/link_order
part billing/proofs/swapping, billing/proofs/idle_excuses

// The bill for a pool of links, with these disputes upheld.
pub fn bill(contract: Contract, links: [Link], disputes: [Dispute], period: Period) -> Bill {
  claim result.follows(contract, billed_totals(contract, links, disputes, period), period)
  claim result.is_for_real_traffic(contract, links, disputes, period)
  claim result.weighs_both_directions(contract, links, disputes, period)
  claim result.ranks_each_direction(contract, links, disputes, period)

  rule = contract.directions else {
    traffic = traffic_in(links, none, disputes, period)
    outcome = outcome_of(contract, rank_of(contract, traffic.totals, period), traffic, period)
    return Bill { coverage: coverage_of(traffic.totals), outcome }
  }

  inbound = traffic_in(links, :inbound, disputes, period)
  outbound = traffic_in(links, :outbound, disputes, period)
  match rule {
    :higher_percentile => bill_higher_percentile(contract, inbound, outbound, period)
    :higher_sample => bill_higher_sample(contract, inbound, outbound, period)
  }
}

// One direction of the pool, with a column for each link.
type Traffic { direction: Direction?, columns: List<Column>, totals: List<Total> }
  claim every at, total in @totals {
    if total is :measured(sum) { pool.is_simultaneous_sum(sum, @columns, at) }
  }

fn traffic_in(
  links: [Link],
  direction: Direction?,
  disputes: [Dispute],
  period: Period,
) -> Traffic {
  claim result.direction == direction, result.is_of(links, disputes, period)
  claim can_be_ranked(result.totals, period)

  spec pooled = links_in(links, direction)
  columns = links.filter_map(link => if link.direction == direction {
    repair.repaired(link, disputes, period)
  } else {
    none
  })

  prove columns.size == pooled.size
  prove every index, column in columns { is_column_of(column, pooled[index], disputes, period) }
  totals = pool.totals_of(columns, period.size())
  prove every at, total in totals { total == true_total(pooled, disputes, period.from + at) }
  Traffic { direction, columns, totals }
}

fn bill_higher_percentile(
  contract: Contract,
  inbound: Traffic,
  outbound: Traffic,
  period: Period,
) -> Bill {
  proved require can_be_ranked(inbound.totals, period), can_be_ranked(outbound.totals, period)
  proved require inbound.direction == :inbound, outbound.direction == :outbound
  proved require contract.directions == :higher_percentile
  claim result.ranks(contract, inbound.totals, outbound.totals, period)
  claim result.weighs(:inbound, contract, inbound.totals, period)
  claim result.weighs(:outbound, contract, outbound.totals, period)
  claim result.follows(contract, deciding_totals(contract, inbound.totals, outbound.totals), period)
  claim inbound.accounts_for(result.outcome, period)
    or outbound.accounts_for(result.outcome, period)

  ranking_in = ranking_of(contract, :inbound, inbound.totals, period)
  ranking_out = ranking_of(contract, :outbound, outbound.totals, period)
  is_inbound = inbound_decides(ranking_in.rank, ranking_out.rank)
  decider = if is_inbound { ranking_in } else { ranking_out }
  Bill {
    coverage: decider.coverage,
    outcome: outcome_of(
      contract,
      decider.rank,
      if is_inbound { inbound } else { outbound },
      period,
    ),
    rankings: [ranking_in, ranking_out],
  }
}

// A direction with no rate could have been the higher one, so it decides that there's no price.
fn inbound_decides(inbound: Rank, outbound: Rank) -> Bool {
  :rated(peak_in) = inbound else return true
  :rated(peak_out) = outbound else return false
  peak_in.rate >= peak_out.rate
}

fn ranking_of(
  contract: Contract,
  direction: Direction,
  totals: [Total],
  period: Period,
) -> Ranking {
  proved require can_be_ranked(totals, period)

  Ranking { direction, coverage: coverage_of(totals), rank: rank_of(contract, totals, period) }
}

fn bill_higher_sample(
  contract: Contract,
  inbound: Traffic,
  outbound: Traffic,
  period: Period,
) -> Bill {
  proved require can_be_ranked(inbound.totals, period), can_be_ranked(outbound.totals, period)
  proved require inbound.direction == :inbound, outbound.direction == :outbound
  proved require contract.directions == :higher_sample
  claim result.weighs(:inbound, contract, inbound.totals, period)
  claim result.weighs(:outbound, contract, outbound.totals, period)
  claim result.follows(contract, higher_totals(inbound.totals, outbound.totals), period)
  claim inbound.accounts_for(result.outcome, period)
    or outbound.accounts_for(result.outcome, period)

  totals =
    List.filled_by(period.size(), at => higher_total(inbound.totals[at], outbound.totals[at]))
  prove totals == higher_totals(inbound.totals, outbound.totals)
  rank = rank_of(contract, totals, period)
  is_inbound =
    rank is :rated(peak) and inbound.totals[peak.slot - period.from] == :measured(peak.rate)
  outcome = outcome_of(contract, rank, if is_inbound { inbound } else { outbound }, period)
  Bill { coverage: coverage_of(totals), outcome }
}

fn coverage_of(totals: [Total]) -> Coverage {
  Coverage {
    measured: totals.count(total => total is :measured(_)),
    missing: totals.count(total => total is :missing),
    excused: totals.count(total => total is :excused),
  }
}

fn rank_of(contract: Contract, totals: [Total], period: Period) -> Rank {
  proved require can_be_ranked(totals, period)
  claim is_rank_for(result, contract, totals, period)

  rates = gaps.rates_to_rank(totals, contract.gap_rule) else return :unrated(:has_gaps)
  idle = if contract.excuse_rule is :idle { totals.count(total => total is :excused) } else { 0 }
  billed = ranking.highest_left(rates, contract.percentile, idle) else return :unrated(:no_samples)
  rate = Rate.of(billed) else return :unrated(:too_large)
  at = totals.find(:measured(billed)) else panic("every ranked rate was measured")
  ranked = rates.size + idle
  :rated(Peak {
    slot: period.from + at,
    rate,
    ranked,
    discarded: ranking.discard_count(ranked, contract.percentile),
  })
}

// Prices a rate that was measured in this direction.
fn outcome_of(contract: Contract, rank: Rank, traffic: Traffic, period: Period) -> Outcome {
  proved require if rank is :rated(peak) {
    period.has(peak.slot) and traffic.totals.get(peak.slot - period.from) == :measured(peak.rate)
  }

  claim traffic.accounts_for(result, period)

  peak = match rank {
    :rated(found) => found
    :unrated(why) => return :unpriced(why)
  }

  price = contract.tariff.price(peak.rate) else return :unpriced(:too_large)
  link_rates = pool.rates_at(traffic.columns, peak.slot - period.from)
  :priced(peak.charged(traffic.direction, link_rates, price))
}

// ## What the helpers above tell each other, so that the claims on `bill` can be proved

// True if this is what the links truly have in its direction.
spec fn Traffic.is_of(self, links: [Link], disputes: [Dispute], period: Period) -> Bool {
  pooled = links_in(links, @direction)
  @totals == true_totals(pooled, disputes, period)
    and @columns.size == pooled.size
    and every index, column in @columns { is_column_of(column, pooled[index], disputes, period) }
}

spec fn is_column_of(column: Column, link: Link, disputes: [Dispute], period: Period) -> Bool {
  column.size == period.size()
    and every at, reading in column { reading == true_reading(link, disputes, period.from + at) }
}

// True unless the outcome is priced for something other than one slot of this traffic.
spec fn Traffic.accounts_for(self, outcome: Outcome, period: Period) -> Bool {
  :priced(charge) = outcome else return true
  charge.direction == @direction
    and period.has(charge.slot)
    and charge.rate == charge.link_rates.sum()
    and charge.link_rates.size == @columns.size
    and every index, rate in charge.link_rates {
      @columns[index].get(charge.slot - period.from) == :measured(rate)
    }
}

// True if there's a total for each slot of the period, and none is negative.
spec fn can_be_ranked(totals: [Total], period: Period) -> Bool {
  totals.size == period.size() and every total in totals {
    if total is :measured(sum) { sum >= 0 }
  }
}
