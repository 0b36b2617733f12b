// Swapping inbound and outbound everywhere doesn't change a price.
part of billing

pub proof fn swapping_is_ignored(
  contract: Contract,
  links: [Link],
  disputes: [Dispute],
  period: Period,
) {
  spec other_links = links.map(link => link.swapped())
  spec other_disputes = disputes.map(dispute => dispute.swapped())

  claim cents_for(contract, billed_totals(contract, links, disputes, period))
    == cents_for(contract, billed_totals(contract, other_links, other_disputes, period))

  totals_are_swapped(links, none, disputes, period)
  totals_are_swapped(links, :inbound, disputes, period)
  totals_are_swapped(links, :outbound, disputes, period)
  inbound = true_totals(links_in(links, :inbound), disputes, period)
  outbound = true_totals(links_in(links, :outbound), disputes, period)
  prove higher_totals(inbound, outbound) == higher_totals(outbound, inbound)
}

proof fn totals_are_swapped(
  links: [Link],
  direction: Direction?,
  disputes: [Dispute],
  period: Period,
) {
  spec pooled = links_in(links, direction)
  spec other_pooled = links_in(links.map(link => link.swapped()), directions.swapped(direction))
  spec other_disputes = disputes.map(dispute => dispute.swapped())

  claim true_totals(pooled, disputes, period) == true_totals(other_pooled, other_disputes, period)

  prove other_pooled == pooled.map(link => link.swapped())
  prove every slot in period.from..period.to {
    true_total(pooled, disputes, slot) == true_total(other_pooled, other_disputes, slot)
  } by {
    prove every at, link in pooled {
      true_reading(link, disputes, slot) == true_reading(other_pooled[at], other_disputes, slot)
    } by {
      repair.same_reading_if_swapped(link, disputes, other_disputes, slot)
    }
  }
}
