// Finds the disputes that mattered, by billing the period again with only some of them upheld.
//
// Disputes don't add up. Two may each win the same credit, and three may win nothing alone although
// any two of them win it all. So it's not enough to try each alone, or to leave each out.
import ./billing { Contract }
import ./disputes { Dispute }
import ./samples { Link }
import ./slots { Period }
import ./tariff { Price }

pub table Verdict | mattered: Bool {
  decisive        | true  // Rejecting just this dispute changes the price.
  joint           | true  // Others could replace it, but it's needed if they aren't pressed.
  redundant       | false  // It would change the price alone, but adds nothing to those that mattered.
  no_effect       | false  // It changes nothing alone, and isn't needed.
}

// A price is none if the period would have none.
pub data Finding {
  dispute_id: Text,
  period: Period,  // The dispute's own, which may run past the one that's billed.
  verdict: Verdict,
  price_alone: Price?,    // If only this dispute is upheld.
  price_without: Price?,  // If only this dispute is rejected.
}

// One period of a contract, and the disputes to weigh. A ruling has a Bool for each of those, which
// is true if it's upheld.
pub data Hearing { contract: Contract, links: [Link], disputes: [Dispute], period: Period }

pub fn Hearing.price_under(self, ruling: [Bool]) -> Price? {
  billing.bill(@contract, @links, upheld_by(ruling, @disputes), @period).price()
}

fn upheld_by(ruling: [Bool], disputes: [Dispute]) -> List<Dispute> {
  require ruling.size == disputes.size
  claim if not ruling.has(false) { result == disputes }
  claim result.size == ruling.count(is_upheld => is_upheld)
  claim every at, dispute in disputes {
    if ruling[at] { result.has(dispute) }
  }

  var upheld = List<Dispute>()
  for at, dispute in disputes {
    if ruling[at] { upheld.push(dispute) }
  }

  upheld
}

// A finding for each dispute, in their order.
pub fn Hearing.findings(self) -> List<Finding> {
  claim result.size == @disputes.size
  claim every at, finding in result { finding.dispute_id == @disputes[at].id }

  // Those that mattered win the same price as all of them do.
  claim @price_under(result.map(finding => finding.verdict.mattered))
    == billing.bill(@contract, @links, @disputes, @period).price()

  count = @disputes.size
  original = @price_under(List.filled(count, false))
  corrected = @price_under(List.filled(count, true))
  prices_without =
    List.filled_by(count, at => @price_under(List.filled_by(count, other => other != at)))
  is_decisive = prices_without.map(price => price != corrected)
  is_needed = @needed_for(corrected, is_decisive)

  var findings = List<Finding>()
  for at, dispute in @disputes {
    invariant findings.map(finding => finding.verdict.mattered) == is_needed[..at]

    price_alone = @price_under(List.filled_by(count, other => other == at))
    verdict = verdict_for(is_needed[at], is_decisive[at], price_alone != original)
    findings.push(Finding {
      dispute_id: dispute.id,
      period: dispute.period,
      verdict,
      price_alone,
      price_without: prices_without[at],
    })
  }

  findings
}

// Starts from all the disputes, and drops one at a time for as long as the price stays the same.
// Later ones go first, so of two that do the same job, the first is kept. Dropping one can make
// another unnecessary, if they pull in opposite directions, so this can take several passes.
fn Hearing.needed_for(self, corrected: Price?, is_decisive: [Bool]) -> List<Bool> {
  proved require @price_under(List.filled(@disputes.size, true)) == corrected
  claim result.size == @disputes.size, @price_under(result) == corrected

  var ruling = List.filled(@disputes.size, true), is_settled = false
  while not is_settled {
    is_settled = true
    for at in reverse 0..@disputes.size {
      if is_decisive[at] or not ruling[at] { continue }
      var narrower = copy ruling
      narrower[at] = false
      if @price_under(narrower) == corrected {
        ruling = narrower
        is_settled = false
      }
    }
  }

  ruling
}

table verdict_for(is_needed: Bool, is_decisive: Bool, changes_price_alone: Bool) -> Verdict {
  true  | true  | _     => :decisive
  true  | false | _     => :joint
  false | _     | true  => :redundant
  false | _     | false => :no_effect
}
