// Only the disputes that touch a period can change its bill, and their order can't.
part of billing

// If disputes don't conflict, a period's totals depend only on which of them touch it.
pub proof fn same_totals(
  contract: Contract,
  links: [Link],
  a: [Dispute],
  b: [Dispute],
  all: [Dispute],
  period: Period,
) {
  require have_no_conflict(all)
  require every dispute in a {
    all.has(dispute) and (b.has(dispute) or not dispute.touches(period))
  }

  require every dispute in b {
    all.has(dispute) and (a.has(dispute) or not dispute.touches(period))
  }

  claim every direction: Direction? {
    true_totals(links_in(links, direction), a, period)
      == true_totals(links_in(links, direction), b, period)
  } by {
    pooled = links_in(links, direction)
    prove every slot in period.from..period.to {
      true_total(pooled, a, slot) == true_total(pooled, b, slot)
    } by {
      prove every link in pooled { true_reading(link, a, slot) == true_reading(link, b, slot) } by {
        repair.same_reading(link, a, b, all, slot)
      }
    }
  }

  claim billed_totals(contract, links, a, period) == billed_totals(contract, links, b, period)
}
