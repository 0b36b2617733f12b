// Under `idle`, one more excuse never raises the price of a period that has no gaps.
part of billing

pub spec fn has_no_gaps(links: [Link], disputes: [Dispute], period: Period) -> Bool {
  every direction: Direction? {
    not true_totals(links_in(links, direction), disputes, period).has(:missing)
  }
}

// True if neither has a gap, and no slot ranks higher in `after` than it does in `before`.
spec fn is_no_busier(after: [Total], before: [Total]) -> Bool {
  after.size == before.size and every at, total in after {
    match total {
      :measured(rate) => before[at] is :measured(earlier) and rate <= earlier
      :excused => before[at] is not :missing
      :missing => false
    }
  }
}

// True if `before` has no price, `after` has no sample to bill, or else `after` costs no more.
internal spec fn costs_no_more(contract: Contract, after: [Total], before: [Total]) -> Bool {
  limit = cents_for(contract, before) else return true
  cents = cents_for(contract, after) else return why_unpriced(contract, after) == :no_samples
  cents <= limit
}

pub proof fn idle_excuse_costs_nothing(
  contract: Contract,
  links: [Link],
  disputes: [Dispute],
  excuse: Dispute,
  period: Period,
) {
  require contract.excuse_rule is :idle, excuse.remedy is :excuse
  require has_no_gaps(links, disputes, period)

  spec before = billed_totals(contract, links, disputes, period)
  spec after = billed_totals(contract, links, disputes + [excuse], period)

  claim costs_no_more(contract, after, before)

  excuse_is_no_busier(links_in(links, none), disputes, excuse, period)
  excuse_is_no_busier(links_in(links, :inbound), disputes, excuse, period)
  excuse_is_no_busier(links_in(links, :outbound), disputes, excuse, period)
  if contract.directions is some(:higher_percentile) {
    idle_rate_is_no_higher(
      contract,
      true_totals(links_in(links, :inbound), disputes + [excuse], period),
      true_totals(links_in(links, :inbound), disputes, period),
    )
    idle_rate_is_no_higher(
      contract,
      true_totals(links_in(links, :outbound), disputes + [excuse], period),
      true_totals(links_in(links, :outbound), disputes, period),
    )
  } else {
    idle_rate_is_no_higher(contract, after, before)
  }

  if rate_left(contract, after) is some(lower) and rate_left(contract, before) is some(higher) {
    if cents_for(contract, before) is not none and why_unpriced(contract, after) != :no_samples {
      tariff.lower_rate_never_costs_more(contract.tariff, lower, higher)
    }
  }
}

proof fn excuse_is_no_busier(links: [Link], disputes: [Dispute], excuse: Dispute, period: Period) {
  require excuse.remedy is :excuse, not true_totals(links, disputes, period).has(:missing)

  claim is_no_busier(
    true_totals(links, disputes + [excuse], period),
    true_totals(links, disputes, period),
  )

  prove every slot in period.from..period.to {
    true_total(links, disputes + [excuse], slot) is :excused
      or true_total(links, disputes + [excuse], slot) == true_total(links, disputes, slot)
  } by {
    prove every link in links {
      true_reading(link, disputes + [excuse], slot) is :excused
        or true_reading(link, disputes + [excuse], slot) == true_reading(link, disputes, slot)
    } by {
      repair.excuse_changes_nothing_else(link, disputes, excuse, slot)
    }
  }
}

// Both have every slot ranked, so both discard as many.
proof fn idle_rate_is_no_higher(contract: Contract, after: [Total], before: [Total]) {
  require contract.excuse_rule is :idle, is_no_busier(after, before)

  claim not after.has(:missing)
  claim if rate_left(contract, after) is some(lower)
      and rate_left(contract, before) is some(higher) {
    lower <= higher
  }

  if rate_left(contract, after) is some(lower) and rate_left(contract, before) is some(higher) {
    gaps.ranked_without_gaps(after, contract.gap_rule, lower - 1)
    gaps.ranked_without_gaps(before, contract.gap_rule, higher)
    rates_after = gaps.ranked_rates(after, contract.gap_rule, after.size)
    rates_before = gaps.ranked_rates(before, contract.gap_rule, before.size)
    discarded = ranking.free_count(after.size, contract.percentile)
    prove ranking.is_highest_left(lower, rates_after, discarded)
    prove ranking.is_highest_left(higher, rates_before, discarded)
  }
}
