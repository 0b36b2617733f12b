// Rules that compare the prices of two whole cases. Each rests on one in billing/proofs/.
part of cases

pub proof fn order_doesnt_change_a_price(a: Case, b: Case, period: Period) {
  require a.contract == b.contract
  require is_permutation(a.links, b.links), is_permutation(a.disputes, b.disputes)

  claim if a.reopen(period) returns one and b.reopen(period) returns other {
    one.original.price() == other.original.price()
      and one.corrected.price() == other.corrected.price()
  }

  billing.same_totals(a.contract, a.links, a.disputes, b.disputes, a.disputes, period)
  billing.order_of_links_is_ignored(a.contract, a.links, b.links, [], period)
  billing.order_of_links_is_ignored(a.contract, a.links, b.links, b.disputes, period)
}

pub proof fn swapping_directions_doesnt_change_a_price(a: Case, b: Case, period: Period) {
  require a.contract == b.contract
  require b.links == a.links.map(link => link.swapped())
  require b.disputes == a.disputes.map(dispute => dispute.swapped())

  claim if a.reopen(period) returns one and b.reopen(period) returns other {
    one.original.price() == other.original.price()
      and one.corrected.price() == other.corrected.price()
  }

  billing.swapping_is_ignored(a.contract, a.links, [], period)
  billing.swapping_is_ignored(a.contract, a.links, a.disputes, period)
}

// Under `idle`, in a period with no gaps, one more excuse never raises the price. It can only take
// the price away by leaving no sample to bill.
pub proof fn idle_excuse_never_raises_a_price(a: Case, b: Case, excuse: Dispute, period: Period) {
  require a.contract == b.contract, a.contract.excuse_rule is :idle, a.links == b.links
  require excuse.remedy is :excuse, b.disputes == a.disputes + [excuse]
  require billing.has_no_gaps(a.links, a.disputes, period)

  claim if a.reopen(period) returns one and b.reopen(period) returns other {
    if one.corrected.price() is some(before) {
      match other.corrected.outcome {
        :priced(charge) => charge.price <= before
        :unpriced(why) => why is :no_samples
      }
    }
  }

  billing.idle_excuse_costs_nothing(a.contract, a.links, a.disputes, excuse, period)
}
