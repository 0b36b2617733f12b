// Bills one period again, and works out its credit.
part of cases

pub data Rebill {
  original: Bill,   // From the samples as they were recorded.
  corrected: Bill,  // With every dispute upheld.
  invoiced: Price?,
  credit: Money?,  // This is negative if more is owed, and none if either price is unknown.
  findings: List<Finding>,  // One for each dispute that touches the period.
  overwritten: Size,  // How many recorded samples had a shifted one land on them.
}

pub spec fn Rebill.has_finding_on(self, id: Text) -> Bool {
  any finding in @findings { finding.dispute_id == id }
}

// The period with all of the case's disputes, whether or not they touch it.
spec fn Case.hearing_of(self, period: Period) -> Hearing {
  Hearing { contract: @contract, links: @links, disputes: @disputes, period }
}

// Bills the period again. The credit is against `invoiced`, or without it, the original bill.
pub fn Case.reopen(self, period: Period, invoiced: Price? = none) -> Rebill {
  spec whole = @hearing_of(period)

  // Each bill follows the contract, for the samples as recorded and with every dispute upheld.
  claim result.original.follows(@contract, billed_totals(@contract, @links, [], period), period)
  claim result.corrected.follows(
    @contract,
    billed_totals(@contract, @links, @disputes, period),
    period,
  )

  // Neither is for traffic that was made up, and no sample that's disputed sets the corrected one.
  claim result.original.is_for_real_traffic(@contract, @links, [], period)
  claim result.corrected.is_for_real_traffic(@contract, @links, @disputes, period)

  // Each is for the busier direction, and never takes one that's missing to be the quieter.
  claim result.original.weighs_both_directions(@contract, @links, [], period)
  claim result.corrected.weighs_both_directions(@contract, @links, @disputes, period)
  claim result.original.ranks_each_direction(@contract, @links, [], period)
  claim result.corrected.ranks_each_direction(@contract, @links, @disputes, period)

  claim result.invoiced == invoiced
  claim if (invoiced else result.original.price()) is some(before)
      and result.corrected.price() is some(after) {
    result.credit is some(credit) and credit.units == before.units - after.units
  } else {
    result.credit is none
  }

  // Each dispute that touches the period has a finding, with the right prices and verdict.
  claim result.findings.map(finding => (finding.dispute_id, finding.period, finding.direction))
    == @disputes
      .filter(dispute => dispute.touches(period))
      .map(dispute => (dispute.id, dispute.period, dispute.direction))
  claim every dispute in @disputes { result.has_finding_on(dispute.id) == dispute.touches(period) }
  claim every finding in result.findings { whole.bears_out(finding, result.findings) }

  // Pressing only the disputes that mattered gets the corrected price.
  claim whole.cents_if(id => mattered_in(result.findings, id)) == result.corrected.price()?.units

  relevant = @disputes.filter(dispute => dispute.touches(period))
  proof billing.same_totals(@contract, @links, relevant, @disputes, @disputes, period)
  original = billing.bill(@contract, @links, [], period)
  corrected = billing.bill(@contract, @links, relevant, period)
  credit = credit_for(invoiced else original.price(), corrected.price())
  hearing = Hearing { contract: @contract, links: @links, disputes: relevant, period }
  overwritten = @links.sum(link => repair.overwritten_count(link, relevant, period))
  findings = hearing.findings()
  proof untouched_are_ignored(whole, hearing, id => mattered_in(findings, id))
  prove every finding in findings { whole.bears_out(finding, findings) } by {
    untouched_are_ignored(whole, hearing, id => id == finding.dispute_id)
    untouched_are_ignored(whole, hearing, id => id != finding.dispute_id)
    untouched_are_ignored(
      whole,
      hearing,
      id => id != finding.dispute_id and mattered_in(findings, id),
    )
  }

  Rebill { original, corrected, invoiced, credit, findings, overwritten }
}

fn credit_for(paid: Price?, owed: Price?) -> Money? { (try paid) - (try owed) }
