// The order of the links doesn't change a bill.
part of billing

pub proof fn order_of_links_is_ignored(
  contract: Contract,
  a: [Link],
  b: [Link],
  disputes: [Dispute],
  period: Period,
) {
  require is_permutation(a, b)

  claim billed_totals(contract, a, disputes, period) == billed_totals(contract, b, disputes, period)

  prove every direction: Direction? {
    true_totals(links_in(a, direction), disputes, period)
      == true_totals(links_in(b, direction), disputes, period)
  } by {
    prove is_permutation(links_in(a, direction), links_in(b, direction))
  }
}
