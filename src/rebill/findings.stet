// Finds the disputes that mattered, by billing the period again with only some of them upheld.
//
// Disputes don't add up. Two may each win the same credit, and three may win nothing alone although
// any two of them win it all. So it's not enough to try each alone, or to leave each out.
import ./billing { Contract, billed_totals, cents_for }
import ./directions { Direction }
import ./disputes { Dispute, have_distinct_ids, have_no_conflict }
import ./samples { Link }
import ./slots { Period }
import ./tariff { Price }

pub table Verdict | mattered: Bool {
  decisive        | true  // Rejecting just this dispute changes the price.
  joint           | true  // Others could replace it, but it's needed if they aren't pressed.
  redundant       | false  // It would change the price alone, but adds nothing to those that mattered.
  no_effect       | false  // It changes nothing alone, and isn't needed.
  unknown         | false  // The period has no corrected price. It may matter once there is one.
}

// A price is none if the period would have none.
pub data Finding {
  dispute_id: Text,
  period: Period,                // The dispute's own, which may run past the one that's billed.
  direction: Direction? = none,  // The one that the dispute names, if any.
  verdict: Verdict,
  price_alone: Price?,    // If only this dispute is upheld.
  price_without: Price?,  // If only this dispute is rejected.
}

// One period of a contract, and the disputes to weigh. A ruling has a Bool for each of those, which
// is true if it's upheld.
pub data Hearing { contract: Contract, links: [Link], disputes: [Dispute], period: Period }

// The contract's price in cents, if just these disputes are upheld.
pub spec fn Hearing.cents_with(self, upheld: [Dispute]) -> Int? {
  cents_for(@contract, billed_totals(@contract, @links, upheld, @period))
}

// The same, if just those disputes are upheld whose ids pass the test.
pub spec fn Hearing.cents_if(self, is_upheld: fn(Text) -> Bool) -> Int? {
  @cents_with(@disputes.filter(dispute => is_upheld(dispute.id)))
}

pub spec fn mattered_in(findings: [Finding], id: Text) -> Bool {
  any finding in findings { finding.dispute_id == id and finding.verdict.mattered }
}

// True if the finding, which is one of `findings`, has the right prices and the right verdict.
pub spec fn Hearing.bears_out(self, finding: Finding, findings: [Finding]) -> Bool {
  original = @cents_with([])
  corrected = @cents_with(@disputes)
  alone = @cents_if(id => id == finding.dispute_id)
  without = @cents_if(id => id != finding.dispute_id)
  rest_that_mattered = @cents_if(id => id != finding.dispute_id and mattered_in(findings, id))

  // It takes a known price to show that a dispute isn't needed.
  keeps_the_price = corrected is not none and without == corrected
  finding.price_alone?.units == alone
    and finding.price_without?.units == without
    and match finding.verdict {
      :decisive => without != corrected
      :joint => without == corrected and rest_that_mattered != corrected
      :redundant => keeps_the_price and alone != original
      :no_effect => keeps_the_price and alone == original
      :unknown => corrected is none and without is none
    }
}

// The disputes that the ruling upholds. A slip here can't get past `picks_by_id`, which proves that
// it's a plain filter.
spec fn picked(ruling: [Bool], disputes: [Dispute]) -> [Dispute] {
  last = disputes.last() else return []
  earlier = picked(ruling, disputes[..disputes.size - 1])
  if ruling.get(disputes.size - 1) == true { earlier + [last] } else { earlier }
}

spec fn Hearing.cents_under(self, ruling: [Bool]) -> Int? { @cents_with(picked(ruling, @disputes)) }

pub fn Hearing.price_under(self, ruling: [Bool]) -> Price? {
  claim result?.units == @cents_under(ruling)

  billing.bill(@contract, @links, upheld_by(ruling, @disputes), @period).price()
}

fn upheld_by(ruling: [Bool], disputes: [Dispute]) -> List<Dispute> {
  require ruling.size == disputes.size
  claim result == picked(ruling, disputes)

  var upheld = List<Dispute>()
  for at, dispute in disputes {
    if ruling[at] { upheld.push(dispute) }
  }

  upheld
}

// A finding for each dispute, in their order.
pub fn Hearing.findings(self) -> List<Finding> {
  proved require have_distinct_ids(@disputes)
  claim result.size == @disputes.size
  claim every at, finding in result {
    finding.dispute_id == @disputes[at].id
      and finding.period == @disputes[at].period
      and finding.direction == @disputes[at].direction
  }

  claim every finding in result { @bears_out(finding, result) }

  // Those that mattered win the same price as all of them do.
  claim @cents_if(id => mattered_in(result, id)) == @cents_with(@disputes)

  count = @disputes.size
  original = @price_under(List.filled(count, false))
  corrected = @price_under(List.filled(count, true))
  prices_without =
    List.filled_by(count, at => @price_under(List.filled_by(count, other => other != at)))
  proof picks_by_id(self, List.filled(count, false), _ => false)
  proof picks_by_id(self, List.filled(count, true), _ => true)
  prove original?.units == @cents_with([]), corrected?.units == @cents_with(@disputes)
  prove every at, dispute in @disputes {
    prices_without[at]?.units == @cents_if(id => id != dispute.id)
  } by {
    picks_by_id(self, List.filled_by(count, other => other != at), id => id != dispute.id)
  }

  is_decisive = prices_without.map(price => price != corrected)
  is_needed = @needed_for(corrected, is_decisive)

  var findings = List<Finding>()
  for at, dispute in @disputes {
    invariant findings.size == at
    invariant every index, finding in findings { @is_finding_at(finding, index, is_needed) }

    price_alone = @price_under(List.filled_by(count, other => other == at))
    proof picks_by_id(self, List.filled_by(count, other => other == at), id => id == dispute.id)
    verdict =
      verdict_for(is_needed[at], is_decisive[at], corrected is not none, price_alone != original)
    findings.push(Finding {
      dispute_id: dispute.id,
      period: dispute.period,
      direction: dispute.direction,
      verdict,
      price_alone,
      price_without: prices_without[at],
    })
  }

  prove every at, dispute in @disputes { mattered_in(findings, dispute.id) == is_needed[at] }
  proof picks_by_id(self, is_needed, id => mattered_in(findings, id))
  prove every at, finding in findings { @bears_out(finding, findings) } by {
    picks_by_id(
      self,
      is_needed.with_item_at(at, false),
      id => id != finding.dispute_id and mattered_in(findings, id),
    )
  }

  findings
}

// Starts from all the disputes, and drops one at a time for as long as the price stays the same.
// Later ones go first, so of two that do the same job, the first is kept. Dropping one can make
// another unnecessary, if they pull in opposite directions, so this can take several passes.
fn Hearing.needed_for(self, corrected: Price?, is_decisive: [Bool]) -> List<Bool> {
  proved require @cents_under(List.filled(@disputes.size, true)) == corrected?.units
  proved require is_decisive.size == @disputes.size
  claim result.size == @disputes.size, @cents_under(result) == corrected?.units
  claim every at, is_needed in result {
    if is_decisive[at] {
      is_needed
    } else {
      not is_needed or @cents_under(result.with_item_at(at, false)) != corrected?.units
    }
  }

  var ruling = List.filled(@disputes.size, true), is_settled = false
  while not is_settled {
    invariant ruling.size == @disputes.size, @cents_under(ruling) == corrected?.units

    is_settled = true
    for at in reverse 0..@disputes.size {
      invariant every index, is_needed in ruling {
        if is_decisive[index] {
          is_needed
        } else {
          index < at
            or not is_settled
            or not is_needed
            or @cents_under(ruling.with_item_at(index, false)) != corrected?.units
        }
      }

      if is_decisive[at] or not ruling[at] { continue }
      var narrower = copy ruling
      narrower[at] = false
      if @price_under(narrower) == corrected {
        ruling = narrower
        is_settled = false
      }
    }
  }

  ruling
}

table verdict_for(
  is_needed: Bool,
  is_decisive: Bool,
  is_priced: Bool,
  changes_price_alone: Bool,
) -> Verdict {
  true  | true  | _     | _     => :decisive
  true  | false | _     | _     => :joint
  false | _     | true  | true  => :redundant
  false | _     | true  | false => :no_effect
  false | _     | false | _     => :unknown
}

// What `findings` knows of a finding before it has made the rest.
spec fn Hearing.is_finding_at(self, finding: Finding, at: Int, is_needed: [Bool]) -> Bool {
  dispute = @disputes.get(at) else return false
  alone = @cents_if(id => id == dispute.id)
  without = @cents_if(id => id != dispute.id)
  finding.dispute_id == dispute.id
    and finding.period == dispute.period
    and finding.direction == dispute.direction
    and finding.price_alone?.units == alone
    and finding.price_without?.units == without
    and finding.verdict == verdict_for(
      is_needed.get(at) == true,
      without != @cents_with(@disputes),
      @cents_with(@disputes) is not none,
      alone != @cents_with([]),
    )
}

proof fn picks_by_id(hearing: Hearing, ruling: [Bool], is_upheld: fn(Text) -> Bool) {
  require ruling.size == hearing.disputes.size
  require every at, dispute in hearing.disputes { ruling[at] == is_upheld(dispute.id) }

  claim hearing.cents_under(ruling) == hearing.cents_if(is_upheld)

  prove every count in 0..=ruling.size {
    picked(ruling, hearing.disputes[..count])
      == hearing.disputes[..count].filter(dispute => is_upheld(dispute.id))
  }
}

// Disputes that don't touch the period make no difference to a price.
pub proof fn untouched_are_ignored(whole: Hearing, heard: Hearing, is_upheld: fn(Text) -> Bool) {
  require have_no_conflict(whole.disputes)
  require heard.contract == whole.contract, heard.links == whole.links, heard.period == whole.period
  require heard.disputes == whole.disputes.filter(dispute => dispute.touches(whole.period))

  claim heard.cents_if(is_upheld) == whole.cents_if(is_upheld)

  billing.same_totals(
    whole.contract,
    whole.links,
    heard.disputes.filter(dispute => is_upheld(dispute.id)),
    whole.disputes.filter(dispute => is_upheld(dispute.id)),
    whole.disputes,
    whole.period,
  )
}
