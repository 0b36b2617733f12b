// Works out one period's bill: repair, pool, fill the gaps, rank and price.
import ./directions { Direction, DirectionRule, higher_total }
import ./disputes { Dispute, have_no_conflict }
import ./gaps { GapRule }
import ./pool { Column, Total }
import ./ranking { Percentile }
import ./repair { true_reading }
import ./samples { Link, Rate }
import ./slots { Period, Slot }
import ./tariff { Price, Tariff }

pub type ExcuseRule =
  | skip  // An excused slot isn't ranked.
  | idle  // An excused slot is ranked as idle time, below every other slot.

// The first three have no defaults, since a guess at any would change the price unnoticed.
pub data Contract {
  percentile: Percentile,
  gap_rule: GapRule,
  tariff: Tariff,
  directions: DirectionRule? = none,  // Without this, a sample is one rate and has no direction.
  excuse_rule: ExcuseRule = :skip,
}

// How many of the pool's slots are of each kind.
pub data Coverage { measured: Size, missing: Size, excused: Size }

pub data Charge {
  direction: Direction? = none,  // This is none only if the contract has no `directions`.
  slot: Slot,  // The earliest slot whose total is the billed rate.
  link_rates: List<Rate>,  // The samples in that slot, in the order of that direction's links.
  rate: Rate,
  ranked: Size,  // This includes the stand-ins for gaps, and any idle slots.
  discarded: Size,
  price: Price,
}

// Under `idle`, there are also no samples once all of them are discarded.
pub table Unpriced | reason: Str {
  has_gaps         | "the gap rule refuses a month with missing samples"
  no_samples       | "there are no samples to rank"
  too_large        | "the rate or the price is too large to work out"
}

pub type Outcome = priced(Charge) | unpriced(Unpriced)

// The highest rate that's left once the busiest are discarded, and the earliest slot that has it.
pub data Peak { slot: Slot, rate: Rate, ranked: Size, discarded: Size }

pub type Rank = rated(Peak) | unrated(Unpriced)

// One direction, ranked by itself.
pub data Ranking { direction: Direction, coverage: Coverage, rank: Rank }

// Under `higher_percentile`, `rankings` has inbound and then outbound, and the coverage is that of
// the direction which decided the outcome. Otherwise there are no rankings.
pub data Bill { coverage: Coverage, outcome: Outcome, rankings: List<Ranking> = [] }

pub fn Bill.price(self) -> Price? {
  if @outcome is :priced(charge) { charge.price } else { none }
}

// What the pool truly has in this slot, with these disputes upheld.
pub spec fn true_total(links: [Link], disputes: [Dispute], slot: Int) -> Total {
  if links.any(link => true_reading(link, disputes, slot) is :excused) { return :excused }
  if links.any(link => true_reading(link, disputes, slot) is :missing) { return :missing }

  // No pool that fits in memory has a sum too wide for a Total.
  sum = links.sum(link => pool.rate_in(true_reading(link, disputes, slot)))
  if i128.of(sum) is some(total) { :measured(total) } else { :missing }
}

pub spec fn true_totals(links: [Link], disputes: [Dispute], period: Period) -> [Total] {
  range_list(period.from, period.to).map(slot => true_total(links, disputes, slot))
}

spec fn links_in(links: [Link], direction: Direction?) -> [Link] {
  links.filter(link => link.direction == direction)
}

// The totals whose rank sets the bill.
pub spec fn billed_totals(
  contract: Contract,
  links: [Link],
  disputes: [Dispute],
  period: Period,
) -> [Total] {
  rule = contract.directions else return true_totals(links_in(links, none), disputes, period)
  inbound = true_totals(links_in(links, :inbound), disputes, period)
  outbound = true_totals(links_in(links, :outbound), disputes, period)
  match rule {
    :higher_percentile => deciding_totals(contract, inbound, outbound)
    :higher_sample => higher_totals(inbound, outbound)
  }
}

// Those of the first direction with no rate, or else of the one with the higher rate.
spec fn deciding_totals(contract: Contract, inbound: [Total], outbound: [Total]) -> [Total] {
  rate_in = rate_for(contract, inbound) else return inbound
  rate_out = rate_for(contract, outbound) else return outbound
  if rate_in >= rate_out { inbound } else { outbound }
}

spec fn higher_totals(inbound: [Total], outbound: [Total]) -> [Total] {
  require inbound.size == outbound.size

  range_list(0, inbound.size).map(at => higher_total(inbound[at], outbound[at]))
}

// How many of these totals the contract ranks as idle time.
spec fn idle_in(contract: Contract, totals: [Total]) -> Int {
  if contract.excuse_rule is :idle { totals.count(total => total is :excused) } else { 0 }
}

// The highest rate that's left once the contract's share of these totals is discarded, if any is.
spec fn rate_left(contract: Contract, totals: [Total]) -> i128? {
  rates = gaps.ranked_rates(totals, contract.gap_rule, totals.size)
  ranking.rate_at_rank(rates, contract.percentile, idle_in(contract, totals))
}

// Why the contract gives these totals no rate, or none if it gives one.
spec fn why_unrated(contract: Contract, totals: [Total]) -> Unpriced? {
  if contract.gap_rule is :refuse and totals.has(:missing) { return :has_gaps }
  rate = rate_left(contract, totals) else return :no_samples
  if rate > Int.max_value() { :too_large } else { none }
}

spec fn rate_for(contract: Contract, totals: [Total]) -> i128? {
  if why_unrated(contract, totals) is not none { return none }
  rate_left(contract, totals)
}

// Why the contract gives these totals no price, or none if it gives one.
spec fn why_unpriced(contract: Contract, totals: [Total]) -> Unpriced? {
  if contract.gap_rule is :refuse and totals.has(:missing) { return :has_gaps }
  rate = rate_left(contract, totals) else return :no_samples
  if tariff.is_too_large(contract.tariff, rate) { :too_large } else { none }
}

// The price in cents that the contract gives these totals.
pub spec fn cents_for(contract: Contract, totals: [Total]) -> Int? {
  if why_unpriced(contract, totals) is not none { return none }
  tariff.exact_cents(contract.tariff, try rate_left(contract, totals))
}

// True if the rank is what the contract makes of these totals, which are the period's.
spec fn is_rank_for(rank: Rank, contract: Contract, totals: [Total], period: Period) -> Bool {
  rates = gaps.ranked_rates(totals, contract.gap_rule, totals.size)
  match rank {
    :unrated(why) => why_unrated(contract, totals) == why
    :rated(peak) => rate_for(contract, totals) == peak.rate
      and peak.ranked == rates.size + idle_in(contract, totals)
      and peak.discarded == ranking.free_count(peak.ranked, contract.percentile)
      and ranking.is_highest_left(peak.rate, rates, peak.discarded)
      and totals.find_where(total => total == :measured(peak.rate)) == peak.slot - period.from
  }
}

// True if the outcome is what the contract makes of these totals, which are the period's.
spec fn is_outcome_for(
  outcome: Outcome,
  contract: Contract,
  totals: [Total],
  period: Period,
) -> Bool {
  rates = gaps.ranked_rates(totals, contract.gap_rule, totals.size)
  match outcome {
    :unpriced(why) => why_unpriced(contract, totals) == why
    :priced(charge) => why_unpriced(contract, totals) is none
      and charge.ranked == rates.size + idle_in(contract, totals)
      and charge.discarded == ranking.free_count(charge.ranked, contract.percentile)
      and ranking.is_highest_left(charge.rate, rates, charge.discarded)
      and totals.find_where(total => total == :measured(charge.rate)) == charge.slot - period.from
      and charge.price.units == tariff.exact_cents(contract.tariff, charge.rate)
  }
}

// True if the bill follows the contract's gap rule, percentile and tariff, and counts its slots.
internal spec fn Bill.follows(self, contract: Contract, totals: [Total], period: Period) -> Bool {
  is_outcome_for(@outcome, contract, totals, period)
    and @price()?.units == cents_for(contract, totals)
    and @coverage.counts(totals)
}

spec fn Coverage.counts(self, totals: [Total]) -> Bool {
  @measured == totals.count(total => total is :measured(_))
    and @missing == totals.count(total => total is :missing)
    and @excused == totals.count(total => total is :excused)
}

// True unless the bill is for something other than the sum of an actual sample from each link, all
// from one direction and one slot of the period, in which no link is excused.
pub spec fn Bill.is_for_real_traffic(
  self,
  contract: Contract,
  links: [Link],
  disputes: [Dispute],
  period: Period,
) -> Bool {
  :priced(charge) = @outcome else return true
  billed = links_in(links, charge.direction)
  (charge.direction is none) == (contract.directions is none)
    and period.from <= charge.slot < period.to
    and charge.rate == charge.link_rates.sum()
    and charge.link_rates.size == billed.size
    and every index, link in billed {
      repair.is_actual_sample(link, disputes, charge.slot, charge.link_rates[index])
        and not disputes.any(dispute => repair.excuses(dispute, link, charge.slot))
    }
}

// True unless the bill passes over a direction that was higher, or could have been.
pub spec fn Bill.weighs_both_directions(
  self,
  contract: Contract,
  links: [Link],
  disputes: [Dispute],
  period: Period,
) -> Bool {
  contract.directions is none or every direction: Direction {
    @weighs(direction, contract, true_totals(links_in(links, direction), disputes, period), period)
  }
}

// True if any price was set knowing that this direction, with these totals, didn't beat it.
spec fn Bill.weighs(
  self,
  direction: Direction,
  contract: Contract,
  totals: [Total],
  period: Period,
) -> Bool {
  :priced(charge) = @outcome else return true
  if contract.gap_rule is :refuse and totals.has(:missing) { return false }
  if contract.directions is some(:higher_percentile) {
    return rate_for(contract, totals) is some(rate) and charge.allows(direction, rate)
  }

  match totals.get(charge.slot - period.from) {
    some(:measured(rate)) => charge.allows(direction, rate)
    some(:excused) => charge.direction != direction
    some(:missing) | none => false
  }
}

// True if the direction is billed at this rate, or loses with it. A tie goes to inbound.
spec fn Charge.allows(self, direction: Direction, rate: Int) -> Bool {
  if @direction == direction { return rate == @rate }
  if direction is :inbound { rate < @rate } else { rate <= @rate }
}

// True if the bill ranks each direction by itself under `higher_percentile`, and none otherwise.
pub spec fn Bill.ranks_each_direction(
  self,
  contract: Contract,
  links: [Link],
  disputes: [Dispute],
  period: Period,
) -> Bool {
  if contract.directions is not some(:higher_percentile) { return @rankings.size == 0 }
  inbound = true_totals(links_in(links, :inbound), disputes, period)
  outbound = true_totals(links_in(links, :outbound), disputes, period)
  @ranks(contract, inbound, outbound, period)
}

spec fn Bill.ranks(
  self,
  contract: Contract,
  inbound: [Total],
  outbound: [Total],
  period: Period,
) -> Bool {
  @rankings.size == 2
    and @rankings[0].is_for(:inbound, contract, inbound, period)
    and @rankings[1].is_for(:outbound, contract, outbound, period)
}

spec fn Ranking.is_for(
  self,
  direction: Direction,
  contract: Contract,
  totals: [Total],
  period: Period,
) -> Bool {
  @direction == direction
    and @coverage.counts(totals)
    and is_rank_for(@rank, contract, totals, period)
}

// The bill for a pool of links, with these disputes upheld.
pub fn bill(contract: Contract, links: [Link], disputes: [Dispute], period: Period) -> Bill {
  claim result.follows(contract, billed_totals(contract, links, disputes, period), period)
  claim result.is_for_real_traffic(contract, links, disputes, period)
  claim result.weighs_both_directions(contract, links, disputes, period)
  claim result.ranks_each_direction(contract, links, disputes, period)

  rule = contract.directions else {
    traffic = traffic_in(links, none, disputes, period)
    outcome = outcome_of(contract, rank_of(contract, traffic.totals, period), traffic, period)
    return Bill { coverage: coverage_of(traffic.totals), outcome }
  }

  inbound = traffic_in(links, :inbound, disputes, period)
  outbound = traffic_in(links, :outbound, disputes, period)
  match rule {
    :higher_percentile => bill_higher_percentile(contract, inbound, outbound, period)
    :higher_sample => bill_higher_sample(contract, inbound, outbound, period)
  }
}

// One direction of the pool, with a column for each link.
type Traffic { direction: Direction?, columns: List<Column>, totals: List<Total> }
  claim every at, total in @totals {
    if total is :measured(sum) { pool.is_simultaneous_sum(sum, @columns, at) }
  }

// True if this is what the links truly have in its direction.
spec fn Traffic.is_of(self, links: [Link], disputes: [Dispute], period: Period) -> Bool {
  pooled = links_in(links, @direction)
  @totals == true_totals(pooled, disputes, period)
    and @columns.size == pooled.size
    and every index, column in @columns { is_column_of(column, pooled[index], disputes, period) }
}

spec fn is_column_of(column: Column, link: Link, disputes: [Dispute], period: Period) -> Bool {
  column.size == period.size()
    and every at, reading in column { reading == true_reading(link, disputes, period.from + at) }
}

// True unless the outcome is priced for something other than one slot of this traffic.
spec fn Traffic.accounts_for(self, outcome: Outcome, period: Period) -> Bool {
  :priced(charge) = outcome else return true
  charge.direction == @direction
    and period.has(charge.slot)
    and charge.rate == charge.link_rates.sum()
    and charge.link_rates.size == @columns.size
    and every index, rate in charge.link_rates {
      @columns[index].get(charge.slot - period.from) == :measured(rate)
    }
}

// True if there's a total for each slot of the period, and none is negative.
spec fn can_be_ranked(totals: [Total], period: Period) -> Bool {
  totals.size == period.size() and every total in totals {
    if total is :measured(sum) { sum >= 0 }
  }
}

fn traffic_in(
  links: [Link],
  direction: Direction?,
  disputes: [Dispute],
  period: Period,
) -> Traffic {
  claim result.direction == direction, result.is_of(links, disputes, period)
  claim can_be_ranked(result.totals, period)

  spec pooled = links_in(links, direction)
  columns = links.filter_map(link => if link.direction == direction {
    repair.repaired(link, disputes, period)
  } else {
    none
  })

  prove columns.size == pooled.size
  prove every index, column in columns { is_column_of(column, pooled[index], disputes, period) }
  totals = pool.totals_of(columns, period.size())
  prove every at, total in totals { total == true_total(pooled, disputes, period.from + at) }
  Traffic { direction, columns, totals }
}

fn bill_higher_percentile(
  contract: Contract,
  inbound: Traffic,
  outbound: Traffic,
  period: Period,
) -> Bill {
  proved require can_be_ranked(inbound.totals, period), can_be_ranked(outbound.totals, period)
  proved require inbound.direction == :inbound, outbound.direction == :outbound
  proved require contract.directions == :higher_percentile
  claim result.ranks(contract, inbound.totals, outbound.totals, period)
  claim result.weighs(:inbound, contract, inbound.totals, period)
  claim result.weighs(:outbound, contract, outbound.totals, period)
  claim result.follows(contract, deciding_totals(contract, inbound.totals, outbound.totals), period)
  claim inbound.accounts_for(result.outcome, period)
    or outbound.accounts_for(result.outcome, period)

  ranking_in = ranking_of(contract, :inbound, inbound.totals, period)
  ranking_out = ranking_of(contract, :outbound, outbound.totals, period)
  is_inbound = inbound_decides(ranking_in.rank, ranking_out.rank)
  decider = if is_inbound { ranking_in } else { ranking_out }
  Bill {
    coverage: decider.coverage,
    outcome: outcome_of(
      contract,
      decider.rank,
      if is_inbound { inbound } else { outbound },
      period,
    ),
    rankings: [ranking_in, ranking_out],
  }
}

// A direction with no rate could have been the higher one, so it decides that there's no price.
fn inbound_decides(inbound: Rank, outbound: Rank) -> Bool {
  :rated(peak_in) = inbound else return true
  :rated(peak_out) = outbound else return false
  peak_in.rate >= peak_out.rate
}

fn ranking_of(
  contract: Contract,
  direction: Direction,
  totals: [Total],
  period: Period,
) -> Ranking {
  proved require can_be_ranked(totals, period)

  Ranking { direction, coverage: coverage_of(totals), rank: rank_of(contract, totals, period) }
}

fn bill_higher_sample(
  contract: Contract,
  inbound: Traffic,
  outbound: Traffic,
  period: Period,
) -> Bill {
  proved require can_be_ranked(inbound.totals, period), can_be_ranked(outbound.totals, period)
  proved require inbound.direction == :inbound, outbound.direction == :outbound
  proved require contract.directions == :higher_sample
  claim result.weighs(:inbound, contract, inbound.totals, period)
  claim result.weighs(:outbound, contract, outbound.totals, period)
  claim result.follows(contract, higher_totals(inbound.totals, outbound.totals), period)
  claim inbound.accounts_for(result.outcome, period)
    or outbound.accounts_for(result.outcome, period)

  totals =
    List.filled_by(period.size(), at => higher_total(inbound.totals[at], outbound.totals[at]))
  prove totals == higher_totals(inbound.totals, outbound.totals)
  rank = rank_of(contract, totals, period)
  is_inbound =
    rank is :rated(peak) and inbound.totals[peak.slot - period.from] == :measured(peak.rate)
  outcome = outcome_of(contract, rank, if is_inbound { inbound } else { outbound }, period)
  Bill { coverage: coverage_of(totals), outcome }
}

fn coverage_of(totals: [Total]) -> Coverage {
  Coverage {
    measured: totals.count(total => total is :measured(_)),
    missing: totals.count(total => total is :missing),
    excused: totals.count(total => total is :excused),
  }
}

fn rank_of(contract: Contract, totals: [Total], period: Period) -> Rank {
  proved require can_be_ranked(totals, period)
  claim is_rank_for(result, contract, totals, period)

  rates = gaps.rates_to_rank(totals, contract.gap_rule) else return :unrated(:has_gaps)
  idle = if contract.excuse_rule is :idle { totals.count(total => total is :excused) } else { 0 }
  billed = ranking.highest_left(rates, contract.percentile, idle) else return :unrated(:no_samples)
  rate = Rate.of(billed) else return :unrated(:too_large)
  at = totals.find(:measured(billed)) else panic("every ranked rate was measured")
  ranked = rates.size + idle
  :rated(Peak {
    slot: period.from + at,
    rate,
    ranked,
    discarded: ranking.discard_count(ranked, contract.percentile),
  })
}

// Prices a rate that was measured in this direction.
fn outcome_of(contract: Contract, rank: Rank, traffic: Traffic, period: Period) -> Outcome {
  proved require if rank is :rated(peak) {
    period.has(peak.slot) and traffic.totals.get(peak.slot - period.from) == :measured(peak.rate)
  }

  claim traffic.accounts_for(result, period)

  peak = match rank {
    :rated(found) => found
    :unrated(why) => return :unpriced(why)
  }

  price = contract.tariff.price(peak.rate) else return :unpriced(:too_large)
  :priced(Charge {
    direction: traffic.direction,
    slot: peak.slot,
    link_rates: pool.rates_at(traffic.columns, peak.slot - period.from),
    rate: peak.rate,
    ranked: peak.ranked,
    discarded: peak.discarded,
    price,
  })
}

// If disputes don't conflict, a period's totals depend only on which of them touch it.
pub proof fn same_totals(
  contract: Contract,
  links: [Link],
  a: [Dispute],
  b: [Dispute],
  all: [Dispute],
  period: Period,
) {
  require have_no_conflict(all)
  require every dispute in a {
    all.has(dispute) and (b.has(dispute) or not dispute.touches(period))
  }

  require every dispute in b {
    all.has(dispute) and (a.has(dispute) or not dispute.touches(period))
  }

  claim every direction: Direction? {
    true_totals(links_in(links, direction), a, period)
      == true_totals(links_in(links, direction), b, period)
  } by {
    pooled = links_in(links, direction)
    prove every slot in period.from..period.to {
      true_total(pooled, a, slot) == true_total(pooled, b, slot)
    } by {
      prove every link in pooled { true_reading(link, a, slot) == true_reading(link, b, slot) } by {
        repair.same_reading(link, a, b, all, slot)
      }
    }
  }

  claim billed_totals(contract, links, a, period) == billed_totals(contract, links, b, period)
}

pub proof fn order_of_links_is_ignored(
  contract: Contract,
  a: [Link],
  b: [Link],
  disputes: [Dispute],
  period: Period,
) {
  require is_permutation(a, b)

  claim billed_totals(contract, a, disputes, period) == billed_totals(contract, b, disputes, period)

  prove every direction: Direction? {
    true_totals(links_in(a, direction), disputes, period)
      == true_totals(links_in(b, direction), disputes, period)
  } by {
    prove is_permutation(links_in(a, direction), links_in(b, direction))
  }
}

pub proof fn swapping_is_ignored(
  contract: Contract,
  links: [Link],
  disputes: [Dispute],
  period: Period,
) {
  spec other_links = links.map(link => link.swapped())
  spec other_disputes = disputes.map(dispute => dispute.swapped())

  claim cents_for(contract, billed_totals(contract, links, disputes, period))
    == cents_for(contract, billed_totals(contract, other_links, other_disputes, period))

  totals_are_swapped(links, none, disputes, period)
  totals_are_swapped(links, :inbound, disputes, period)
  totals_are_swapped(links, :outbound, disputes, period)
  inbound = true_totals(links_in(links, :inbound), disputes, period)
  outbound = true_totals(links_in(links, :outbound), disputes, period)
  prove higher_totals(inbound, outbound) == higher_totals(outbound, inbound)
}

proof fn totals_are_swapped(
  links: [Link],
  direction: Direction?,
  disputes: [Dispute],
  period: Period,
) {
  spec pooled = links_in(links, direction)
  spec other_pooled = links_in(links.map(link => link.swapped()), directions.swapped(direction))
  spec other_disputes = disputes.map(dispute => dispute.swapped())

  claim true_totals(pooled, disputes, period) == true_totals(other_pooled, other_disputes, period)

  prove other_pooled == pooled.map(link => link.swapped())
  prove every slot in period.from..period.to {
    true_total(pooled, disputes, slot) == true_total(other_pooled, other_disputes, slot)
  } by {
    prove every at, link in pooled {
      true_reading(link, disputes, slot) == true_reading(other_pooled[at], other_disputes, slot)
    } by {
      repair.same_reading_if_swapped(link, disputes, other_disputes, slot)
    }
  }
}

pub spec fn has_no_gaps(links: [Link], disputes: [Dispute], period: Period) -> Bool {
  every direction: Direction? {
    not true_totals(links_in(links, direction), disputes, period).has(:missing)
  }
}

// True if neither has a gap, and no slot ranks higher in `after` than it does in `before`.
spec fn is_no_busier(after: [Total], before: [Total]) -> Bool {
  after.size == before.size and every at, total in after {
    match total {
      :measured(rate) => before[at] is :measured(earlier) and rate <= earlier
      :excused => before[at] is not :missing
      :missing => false
    }
  }
}

// True if `before` has no price, `after` has no sample to bill, or else `after` costs no more.
internal spec fn costs_no_more(contract: Contract, after: [Total], before: [Total]) -> Bool {
  limit = cents_for(contract, before) else return true
  cents = cents_for(contract, after) else return why_unpriced(contract, after) == :no_samples
  cents <= limit
}

pub proof fn idle_excuse_costs_nothing(
  contract: Contract,
  links: [Link],
  disputes: [Dispute],
  excuse: Dispute,
  period: Period,
) {
  require contract.excuse_rule is :idle, excuse.remedy is :excuse
  require has_no_gaps(links, disputes, period)

  spec before = billed_totals(contract, links, disputes, period)
  spec after = billed_totals(contract, links, disputes + [excuse], period)

  claim costs_no_more(contract, after, before)

  excuse_is_no_busier(links_in(links, none), disputes, excuse, period)
  excuse_is_no_busier(links_in(links, :inbound), disputes, excuse, period)
  excuse_is_no_busier(links_in(links, :outbound), disputes, excuse, period)
  if contract.directions is some(:higher_percentile) {
    idle_rate_is_no_higher(
      contract,
      true_totals(links_in(links, :inbound), disputes + [excuse], period),
      true_totals(links_in(links, :inbound), disputes, period),
    )
    idle_rate_is_no_higher(
      contract,
      true_totals(links_in(links, :outbound), disputes + [excuse], period),
      true_totals(links_in(links, :outbound), disputes, period),
    )
  } else {
    idle_rate_is_no_higher(contract, after, before)
  }

  if rate_left(contract, after) is some(lower) and rate_left(contract, before) is some(higher) {
    if cents_for(contract, before) is not none and why_unpriced(contract, after) != :no_samples {
      tariff.lower_rate_never_costs_more(contract.tariff, lower, higher)
    }
  }
}

proof fn excuse_is_no_busier(links: [Link], disputes: [Dispute], excuse: Dispute, period: Period) {
  require excuse.remedy is :excuse, not true_totals(links, disputes, period).has(:missing)

  claim is_no_busier(
    true_totals(links, disputes + [excuse], period),
    true_totals(links, disputes, period),
  )

  prove every slot in period.from..period.to {
    true_total(links, disputes + [excuse], slot) is :excused
      or true_total(links, disputes + [excuse], slot) == true_total(links, disputes, slot)
  } by {
    prove every link in links {
      true_reading(link, disputes + [excuse], slot) is :excused
        or true_reading(link, disputes + [excuse], slot) == true_reading(link, disputes, slot)
    } by {
      repair.excuse_changes_nothing_else(link, disputes, excuse, slot)
    }
  }
}

// Both have every slot ranked, so both discard as many.
proof fn idle_rate_is_no_higher(contract: Contract, after: [Total], before: [Total]) {
  require contract.excuse_rule is :idle, is_no_busier(after, before)

  claim not after.has(:missing)
  claim if rate_left(contract, after) is some(lower)
      and rate_left(contract, before) is some(higher) {
    lower <= higher
  }

  if rate_left(contract, after) is some(lower) and rate_left(contract, before) is some(higher) {
    gaps.ranked_without_gaps(after, contract.gap_rule, lower - 1)
    gaps.ranked_without_gaps(before, contract.gap_rule, higher)
    rates_after = gaps.ranked_rates(after, contract.gap_rule, after.size)
    rates_before = gaps.ranked_rates(before, contract.gap_rule, before.size)
    discarded = ranking.free_count(after.size, contract.percentile)
    prove ranking.is_highest_left(lower, rates_after, discarded)
    prove ranking.is_highest_left(higher, rates_before, discarded)
  }
}
