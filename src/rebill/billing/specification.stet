// What a bill has to be, for claims to name. None of this is built. It may look like a copy of the
// code in billing.stet, but keep the two apart, or one slip would change both.
part of billing

// What the pool truly has in this slot, with these disputes upheld.
pub spec fn true_total(links: [Link], disputes: [Dispute], slot: Int) -> Total {
  if links.any(link => true_reading(link, disputes, slot) is :excused) { return :excused }
  if links.any(link => true_reading(link, disputes, slot) is :missing) { return :missing }

  // No pool that fits in memory has a sum too wide for a Total.
  sum = links.sum(link => pool.rate_in(true_reading(link, disputes, slot)))
  if i128.of(sum) is some(total) { :measured(total) } else { :missing }
}

pub spec fn true_totals(links: [Link], disputes: [Dispute], period: Period) -> [Total] {
  range_list(period.from, period.to).map(slot => true_total(links, disputes, slot))
}

spec fn links_in(links: [Link], direction: Direction?) -> [Link] {
  links.filter(link => link.direction == direction)
}

// The totals whose rank sets the bill.
pub spec fn billed_totals(
  contract: Contract,
  links: [Link],
  disputes: [Dispute],
  period: Period,
) -> [Total] {
  rule = contract.directions else return true_totals(links_in(links, none), disputes, period)
  inbound = true_totals(links_in(links, :inbound), disputes, period)
  outbound = true_totals(links_in(links, :outbound), disputes, period)
  match rule {
    :higher_percentile => deciding_totals(contract, inbound, outbound)
    :higher_sample => higher_totals(inbound, outbound)
  }
}

// Those of the first direction with no rate, or else of the one with the higher rate.
spec fn deciding_totals(contract: Contract, inbound: [Total], outbound: [Total]) -> [Total] {
  rate_in = rate_for(contract, inbound) else return inbound
  rate_out = rate_for(contract, outbound) else return outbound
  if rate_in >= rate_out { inbound } else { outbound }
}

spec fn higher_totals(inbound: [Total], outbound: [Total]) -> [Total] {
  require inbound.size == outbound.size

  range_list(0, inbound.size).map(at => higher_total(inbound[at], outbound[at]))
}

// How many of these totals the contract ranks as idle time.
spec fn idle_in(contract: Contract, totals: [Total]) -> Int {
  if contract.excuse_rule is :idle { totals.count(total => total is :excused) } else { 0 }
}

// The highest rate that's left once the contract's share of these totals is discarded, if any is.
spec fn rate_left(contract: Contract, totals: [Total]) -> i128? {
  rates = gaps.ranked_rates(totals, contract.gap_rule, totals.size)
  ranking.rate_at_rank(rates, contract.percentile, idle_in(contract, totals))
}

// Why the contract gives these totals no rate, or none if it gives one.
spec fn why_unrated(contract: Contract, totals: [Total]) -> Unpriced? {
  if contract.gap_rule is :refuse and totals.has(:missing) { return :has_gaps }
  rate = rate_left(contract, totals) else return :no_samples
  if rate > Int.max_value() { :too_large } else { none }
}

spec fn rate_for(contract: Contract, totals: [Total]) -> i128? {
  if why_unrated(contract, totals) is not none { return none }
  rate_left(contract, totals)
}

// Why the contract gives these totals no price, or none if it gives one.
spec fn why_unpriced(contract: Contract, totals: [Total]) -> Unpriced? {
  if contract.gap_rule is :refuse and totals.has(:missing) { return :has_gaps }
  rate = rate_left(contract, totals) else return :no_samples
  if tariff.is_too_large(contract.tariff, rate) { :too_large } else { none }
}

// The price in cents that the contract gives these totals.
pub spec fn cents_for(contract: Contract, totals: [Total]) -> Int? {
  if why_unpriced(contract, totals) is not none { return none }
  tariff.exact_cents(contract.tariff, try rate_left(contract, totals))
}

// True if the rank is what the contract makes of these totals, which are the period's.
spec fn is_rank_for(rank: Rank, contract: Contract, totals: [Total], period: Period) -> Bool {
  rates = gaps.ranked_rates(totals, contract.gap_rule, totals.size)
  match rank {
    :unrated(why) => why_unrated(contract, totals) == why
    :rated(peak) => rate_for(contract, totals) == peak.rate
      and peak.ranked == rates.size + idle_in(contract, totals)
      and peak.discarded == ranking.free_count(peak.ranked, contract.percentile)
      and ranking.is_highest_left(peak.rate, rates, peak.discarded)
      and totals.find_where(total => total == :measured(peak.rate)) == peak.slot - period.from
  }
}

// True if the outcome is what the contract makes of these totals, which are the period's.
spec fn is_outcome_for(
  outcome: Outcome,
  contract: Contract,
  totals: [Total],
  period: Period,
) -> Bool {
  rates = gaps.ranked_rates(totals, contract.gap_rule, totals.size)
  match outcome {
    :unpriced(why) => why_unpriced(contract, totals) == why
    :priced(charge) => why_unpriced(contract, totals) is none
      and charge.ranked == rates.size + idle_in(contract, totals)
      and charge.discarded == ranking.free_count(charge.ranked, contract.percentile)
      and ranking.is_highest_left(charge.rate, rates, charge.discarded)
      and totals.find_where(total => total == :measured(charge.rate)) == charge.slot - period.from
      and charge.price.units == tariff.exact_cents(contract.tariff, charge.rate)
  }
}

// True if the bill follows the contract's gap rule, percentile and tariff, and counts its slots.
internal spec fn Bill.follows(self, contract: Contract, totals: [Total], period: Period) -> Bool {
  is_outcome_for(@outcome, contract, totals, period)
    and @price()?.units == cents_for(contract, totals)
    and @coverage.counts(totals)
}

spec fn Coverage.counts(self, totals: [Total]) -> Bool {
  @measured == totals.count(total => total is :measured(_))
    and @missing == totals.count(total => total is :missing)
    and @excused == totals.count(total => total is :excused)
}

// True unless the bill is for something other than the sum of an actual sample from each link, all
// from one direction and one slot of the period, in which no link is excused.
pub spec fn Bill.is_for_real_traffic(
  self,
  contract: Contract,
  links: [Link],
  disputes: [Dispute],
  period: Period,
) -> Bool {
  :priced(charge) = @outcome else return true
  billed = links_in(links, charge.direction)
  (charge.direction is none) == (contract.directions is none)
    and period.from <= charge.slot < period.to
    and charge.rate == charge.link_rates.sum()
    and charge.link_rates.size == billed.size
    and every index, link in billed {
      repair.is_actual_sample(link, disputes, charge.slot, charge.link_rates[index])
        and not disputes.any(dispute => repair.excuses(dispute, link, charge.slot))
    }
}

// True unless the bill passes over a direction that was higher, or could have been.
pub spec fn Bill.weighs_both_directions(
  self,
  contract: Contract,
  links: [Link],
  disputes: [Dispute],
  period: Period,
) -> Bool {
  contract.directions is none or every direction: Direction {
    @weighs(direction, contract, true_totals(links_in(links, direction), disputes, period), period)
  }
}

// True if any price was set knowing that this direction, with these totals, didn't beat it.
spec fn Bill.weighs(
  self,
  direction: Direction,
  contract: Contract,
  totals: [Total],
  period: Period,
) -> Bool {
  :priced(charge) = @outcome else return true
  if contract.gap_rule is :refuse and totals.has(:missing) { return false }
  if contract.directions is some(:higher_percentile) {
    return rate_for(contract, totals) is some(rate) and charge.allows(direction, rate)
  }

  match totals.get(charge.slot - period.from) {
    some(:measured(rate)) => charge.allows(direction, rate)
    some(:excused) => charge.direction != direction
    some(:missing) | none => false
  }
}

// True if the direction is billed at this rate, or loses with it. A tie goes to inbound.
spec fn Charge.allows(self, direction: Direction, rate: Int) -> Bool {
  if @direction == direction { return rate == @rate }
  if direction is :inbound { rate < @rate } else { rate <= @rate }
}

// True if the bill ranks each direction by itself under `higher_percentile`, and none otherwise.
pub spec fn Bill.ranks_each_direction(
  self,
  contract: Contract,
  links: [Link],
  disputes: [Dispute],
  period: Period,
) -> Bool {
  if contract.directions is not some(:higher_percentile) { return @rankings.size == 0 }
  inbound = true_totals(links_in(links, :inbound), disputes, period)
  outbound = true_totals(links_in(links, :outbound), disputes, period)
  @ranks(contract, inbound, outbound, period)
}

spec fn Bill.ranks(
  self,
  contract: Contract,
  inbound: [Total],
  outbound: [Total],
  period: Period,
) -> Bool {
  @rankings.size == 2
    and @rankings[0].is_for(:inbound, contract, inbound, period)
    and @rankings[1].is_for(:outbound, contract, outbound, period)
}

spec fn Ranking.is_for(
  self,
  direction: Direction,
  contract: Contract,
  totals: [Total],
  period: Period,
) -> Bool {
  @direction == direction
    and @coverage.counts(totals)
    and is_rank_for(@rank, contract, totals, period)
}
