// Checks a case, and reopens its billing periods.
import ./billing { Bill, Contract, billed_totals }
import ./directions { Direction }
import ./disputes { Dispute, have_distinct_ids, have_no_conflict }
import ./findings { Finding, Hearing, mattered_in, untouched_are_ignored }
import ./repair
import ./samples { Link }
import ./slots { Period }
import ./tariff { Money, Price }

// One contract, the links that it bills together, and the disputes over their samples.
pub type Case {
  pub readonly contract: Contract,
  pub readonly links: List<Link>,
  pub readonly disputes: List<Dispute>,
}
  claim is_valid_case(@contract, @links, @disputes)

spec fn is_valid_case(contract: Contract, links: [Link], disputes: [Dispute]) -> Bool {
  links.size > 0
    and (every at, link in links { not is_listed(links[..at], link.name, link.direction) })
    and links.all(link => has_its_directions(link, contract, links))
    and have_distinct_ids(disputes)
    and disputes.all(dispute => is_usable(dispute, contract, links))
    and have_no_conflict(disputes)
}

spec fn is_listed(links: [Link], name: Text, direction: Direction?) -> Bool {
  links.any(link => link.name == name and link.direction == direction)
}

// True if the link is listed in both directions, or has none if the contract has no `directions`.
spec fn has_its_directions(link: Link, contract: Contract, links: [Link]) -> Bool {
  if contract.directions is none { return link.direction is none }
  link.direction is not none
    and is_listed(links, link.name, :inbound)
    and is_listed(links, link.name, :outbound)
}

// True if the dispute is about the contract's links and directions, and each sample that it
// recovers has one place.
spec fn is_usable(dispute: Dispute, contract: Contract, links: [Link]) -> Bool {
  if dispute.links.size == 0 { return false }
  if not dispute.links.all(name => links.any(link => link.name == name)) { return false }
  if contract.directions is none and dispute.direction is not none { return false }
  :recover(recovered) = dispute.remedy else return true
  if contract.directions is not none and dispute.direction is none { return false }
  every sample in recovered.samples {
    dispute.links.size == 1 and dispute.period.from <= sample.slot < dispute.period.to
  }
}

pub table Flaw    | message: Str {
  repeated_id     | "has the same id as another"
  no_links        | "names no link"
  unknown_link    | "names a link that the contract doesn't bill"
  shared_recovery | "recovers the same samples for more than one link"
  stray_sample    | "recovers a sample outside its period"
  stray_direction | "names a direction, but the contract has no `directions`"
  no_direction    | "has to name the direction that it recovers"
}

pub type InvalidCase =
  | no_links
  | repeated_link(name: Text)
  | wrong_directions(name: Text)
  | flawed_dispute(id: Text, flaw: Flaw)
  | conflict(first_id: Text, second_id: Text)

InvalidCase is Shown {
  fn text(self) -> Text {
    match self {
      :no_links => "the contract bills no link"
      :repeated_link(name) => "link \"{name}\" is listed twice"
      :wrong_directions(name) =>
        "link \"{name}\" doesn't have the directions that the contract bills"
      :flawed_dispute(id, flaw) => "dispute \"{id}\" {flaw.message}"
      :conflict(first, second) => "disputes \"{first}\" and \"{second}\" correct the same slot"
    }
  }
}

// Refuses a case that could be read in two ways, or that has a correction which wouldn't be used.
pub fn Case.new(contract: Contract, take links: List<Link>, take disputes: List<Dispute>) -> Case
    fails InvalidCase {
  claim succeeds == is_valid_case(contract, old links, old disputes)
  claim if succeeds {
    result.contract == contract and result.links == old links and result.disputes == old disputes
  }

  if links.is_empty() { fail InvalidCase.no_links }
  var listed = Set<(Text, Direction?)>()
  for at, link in links {
    invariant every name: Text {
      every direction: Direction? {
        listed.has((name, direction)) == is_listed(links[..at], name, direction)
      }
    }

    invariant every index in 0..at {
      not is_listed(links[..index], links[index].name, links[index].direction)
    }

    if listed.has((link.name, link.direction)) { fail InvalidCase.repeated_link(link.name) }
    listed.add((link.name, link.direction))
  }

  for link in links {
    is_complete = match link.direction {
      none => contract.directions is none
      some(own) => contract.directions is not none and listed.has((link.name, own.opposite()))
    }

    if not is_complete { fail InvalidCase.wrong_directions(link.name) }
  }

  link_names = Set.of(links.map(link => link.name))
  for at, dispute in disputes {
    earlier = disputes[..at]
    if flaw_in(dispute, contract, earlier, link_names) is some(flaw) {
      fail InvalidCase.flawed_dispute(dispute.id, flaw)
    }

    if earlier.first_where(other => other.conflicts_with(dispute)) is some(rival) {
      fail InvalidCase.conflict(rival.id, dispute.id)
    }
  }

  Case { contract, links, disputes }
}

fn flaw_in(
  dispute: Dispute,
  contract: Contract,
  earlier: [Dispute],
  link_names: Set<Text>,
) -> Flaw? {
  if earlier.any(other => other.id == dispute.id) { return :repeated_id }
  if dispute.links.is_empty() { return :no_links }
  if not dispute.links.all(name => link_names.has(name)) { return :unknown_link }
  if contract.directions is none and dispute.direction is not none { return :stray_direction }
  :recover(recovered) = dispute.remedy else return none
  if contract.directions is not none and dispute.direction is none { return :no_direction }
  if dispute.links.size > 1 and not recovered.samples.is_empty() { return :shared_recovery }
  if not recovered.samples.all(sample => dispute.period.has(sample.slot)) { return :stray_sample }
  none
}

pub data Rebill {
  original: Bill,   // From the samples as they were recorded.
  corrected: Bill,  // With every dispute upheld.
  invoiced: Price?,
  credit: Money?,  // This is negative if more is owed, and none if either price is unknown.
  findings: List<Finding>,  // One for each dispute that touches the period.
  overwritten: Size,  // How many recorded samples had a shifted one land on them.
}

pub spec fn Rebill.has_finding_on(self, id: Text) -> Bool {
  any finding in @findings { finding.dispute_id == id }
}

// The period with all of the case's disputes, whether or not they touch it.
spec fn Case.hearing_of(self, period: Period) -> Hearing {
  Hearing { contract: @contract, links: @links, disputes: @disputes, period }
}

// Bills the period again. The credit is against `invoiced`, or without it, the original bill.
pub fn Case.reopen(self, period: Period, invoiced: Price? = none) -> Rebill {
  spec whole = @hearing_of(period)

  // Each bill follows the contract, for the samples as recorded and with every dispute upheld.
  claim result.original.follows(@contract, billed_totals(@contract, @links, [], period), period)
  claim result.corrected.follows(
    @contract,
    billed_totals(@contract, @links, @disputes, period),
    period,
  )

  // Neither is for traffic that was made up, and no sample that's disputed sets the corrected one.
  claim result.original.is_for_real_traffic(@contract, @links, [], period)
  claim result.corrected.is_for_real_traffic(@contract, @links, @disputes, period)

  // Each is for the busier direction, and never takes one that's missing to be the quieter.
  claim result.original.weighs_both_directions(@contract, @links, [], period)
  claim result.corrected.weighs_both_directions(@contract, @links, @disputes, period)
  claim result.original.ranks_each_direction(@contract, @links, [], period)
  claim result.corrected.ranks_each_direction(@contract, @links, @disputes, period)

  claim result.invoiced == invoiced
  claim if (invoiced else result.original.price()) is some(before)
      and result.corrected.price() is some(after) {
    result.credit is some(credit) and credit.units == before.units - after.units
  } else {
    result.credit is none
  }

  // Each dispute that touches the period has a finding, with the right prices and verdict.
  claim result.findings.map(finding => (finding.dispute_id, finding.period, finding.direction))
    == @disputes
      .filter(dispute => dispute.touches(period))
      .map(dispute => (dispute.id, dispute.period, dispute.direction))
  claim every dispute in @disputes { result.has_finding_on(dispute.id) == dispute.touches(period) }
  claim every finding in result.findings { whole.bears_out(finding, result.findings) }

  // Pressing only the disputes that mattered gets the corrected price.
  claim whole.cents_if(id => mattered_in(result.findings, id)) == result.corrected.price()?.units

  relevant = @disputes.filter(dispute => dispute.touches(period))
  proof billing.same_totals(@contract, @links, relevant, @disputes, @disputes, period)
  original = billing.bill(@contract, @links, [], period)
  corrected = billing.bill(@contract, @links, relevant, period)
  credit = credit_for(invoiced else original.price(), corrected.price())
  hearing = Hearing { contract: @contract, links: @links, disputes: relevant, period }
  overwritten = @links.sum(link => repair.overwritten_count(link, relevant, period))
  findings = hearing.findings()
  proof untouched_are_ignored(whole, hearing, id => mattered_in(findings, id))
  prove every finding in findings { whole.bears_out(finding, findings) } by {
    untouched_are_ignored(whole, hearing, id => id == finding.dispute_id)
    untouched_are_ignored(whole, hearing, id => id != finding.dispute_id)
    untouched_are_ignored(
      whole,
      hearing,
      id => id != finding.dispute_id and mattered_in(findings, id),
    )
  }

  Rebill { original, corrected, invoiced, credit, findings, overwritten }
}

fn credit_for(paid: Price?, owed: Price?) -> Money? { (try paid) - (try owed) }

// The ids of the disputes that touch one of the periods and also reach a slot that's in none, in
// the case's order. The periods' credits leave out whatever these disputes change there.
pub fn Case.reaching_outside(self, periods: [Period]) -> List<Text> {
  claim result
    == @disputes.filter(dispute => straddles(dispute, periods)).map(dispute => dispute.id)

  @disputes
    .filter(
      dispute => periods.any(period => dispute.touches(period)) and dispute.reaches_outside(periods)
    )
    .map(dispute => dispute.id)
}

spec fn straddles(dispute: Dispute, periods: [Period]) -> Bool {
  reaches_in = any slot: Int {
    dispute.reaches(slot) and not slots.is_outside(slot, periods)
  }

  reaches_out = any slot: Int { dispute.reaches(slot) and slots.is_outside(slot, periods) }
  reaches_in and reaches_out
}

// The ids of the disputes to press beside `pressed`, so that every period that has a corrected
// price gets it. A verdict is for one period, and a dispute that mattered in one can change the
// price of another, where it then takes more disputes to offset it.
pub fn Case.also_to_press(self, pressed: [Text], periods: [Period]) -> List<Text> {
  claim every period in periods { @is_won_by(pressed + result, period) }
  claim if periods.all(period => @is_won_by(pressed, period)) { result.size == 0 }
  claim every id in result { @needs(id, pressed, result, periods) }

  if periods.all(period => @wins(pressed, period)) { return [] }

  // As for a verdict, this starts from all the others and drops any that it can, later ones first.
  var others = @disputes.map(dispute => dispute.id).filter(id => not pressed.has(id))
  prove every period in periods { @is_won_by(pressed + others, period) } by {
    prove @disputes.filter(dispute => (pressed + others).has(dispute.id)) == @disputes
  }

  var is_settled = false
  while not is_settled {
    invariant every period in periods { @is_won_by(pressed + others, period) }
    invariant others.all(id => @disputes.any(known => known.id == id))
    invariant if is_settled { others.all(id => @needs(id, pressed, others, periods)) }

    is_settled = true
    for at, dispute in reverse @disputes {
      invariant every period in periods { @is_won_by(pressed + others, period) }
      invariant others.all(id => @disputes.any(known => known.id == id))
      invariant if is_settled {
        every done in @disputes[at..] {
          not others.has(done.id) or @needs(done.id, pressed, others, periods)
        }
      }

      if not others.has(dispute.id) { continue }
      fewer = others.filter(id => id != dispute.id)
      prove every period in periods {
        if not dispute.touches(period) { @is_won_by(pressed + fewer, period) }
      } by {
        same_price(self, id => (pressed + fewer).has(id), id => (pressed + others).has(id), period)
      }

      ids = pressed + copy fewer
      if periods.all(period => not dispute.touches(period) or @wins(ids, period)) {
        others = fewer
        is_settled = false
      }
    }
  }

  others
}

// True if some period loses its corrected price when this one of `others` isn't pressed.
spec fn Case.needs(self, id: Text, pressed: [Text], others: [Text], periods: [Period]) -> Bool {
  not periods.all(period => @is_won_by(pressed + others.filter(other => other != id), period))
}

// True if pressing just these disputes gets the period's corrected price, or it has none to get.
pub spec fn Case.is_won_by(self, ids: [Text], period: Period) -> Bool {
  @hearing_of(period).cents_with(@disputes) is none or @costs_the_same_with(ids, period)
}

// True if just these disputes give the price that all of them do, or both leave it without one.
spec fn Case.costs_the_same_with(self, ids: [Text], period: Period) -> Bool {
  whole = @hearing_of(period)
  whole.cents_if(id => ids.has(id)) == whole.cents_with(@disputes)
}

// True if any period apart from these costs the same with no dispute pressed as with all of them.
pub spec fn Case.changes_no_price_outside(self, periods: [Period]) -> Bool {
  every other: Period {
    periods.any(period => period.overlaps(other)) or @costs_the_same_with([], other)
  }
}

fn Case.wins(self, ids: [Text], period: Period) -> Bool {
  claim result == @is_won_by(ids, period)

  corrected = billing.bill(@contract, @links, @disputes, period).price() else return true
  pressed = Set.of(ids)
  upheld = @disputes.filter(dispute => pressed.has(dispute.id))
  billing.bill(@contract, @links, upheld, period).price() == corrected
}

// A price depends only on which of the disputes that touch the period are upheld.
proof fn same_price(case: Case, a: fn(Text) -> Bool, b: fn(Text) -> Bool, period: Period) {
  require every dispute in case.disputes {
    if dispute.touches(period) { a(dispute.id) == b(dispute.id) }
  }

  claim case.hearing_of(period).cents_if(a) == case.hearing_of(period).cents_if(b)

  billing.same_totals(
    case.contract,
    case.links,
    case.disputes.filter(dispute => a(dispute.id)),
    case.disputes.filter(dispute => b(dispute.id)),
    case.disputes,
    period,
  )
}

// Disputes that stay within some periods change the price of no other.
pub proof fn Case.other_prices_are_unchanged(self, periods: [Period]) {
  require every dispute in @disputes { not dispute.reaches_outside(periods) }

  claim @changes_no_price_outside(periods)

  prove every other: Period {
    if not periods.any(period => period.overlaps(other)) { @costs_the_same_with([], other) }
  } by {
    billing.same_totals(@contract, @links, [], @disputes, @disputes, other)
  }
}

pub proof fn order_doesnt_change_a_price(a: Case, b: Case, period: Period) {
  require a.contract == b.contract
  require is_permutation(a.links, b.links), is_permutation(a.disputes, b.disputes)

  claim if a.reopen(period) returns one and b.reopen(period) returns other {
    one.original.price() == other.original.price()
      and one.corrected.price() == other.corrected.price()
  }

  billing.same_totals(a.contract, a.links, a.disputes, b.disputes, a.disputes, period)
  billing.order_of_links_is_ignored(a.contract, a.links, b.links, [], period)
  billing.order_of_links_is_ignored(a.contract, a.links, b.links, b.disputes, period)
}

pub proof fn swapping_directions_doesnt_change_a_price(a: Case, b: Case, period: Period) {
  require a.contract == b.contract
  require b.links == a.links.map(link => link.swapped())
  require b.disputes == a.disputes.map(dispute => dispute.swapped())

  claim if a.reopen(period) returns one and b.reopen(period) returns other {
    one.original.price() == other.original.price()
      and one.corrected.price() == other.corrected.price()
  }

  billing.swapping_is_ignored(a.contract, a.links, [], period)
  billing.swapping_is_ignored(a.contract, a.links, a.disputes, period)
}

// Under `idle`, in a period with no gaps, one more excuse never raises the price. It can only take
// the price away by leaving no sample to bill.
pub proof fn idle_excuse_never_raises_a_price(a: Case, b: Case, excuse: Dispute, period: Period) {
  require a.contract == b.contract, a.contract.excuse_rule is :idle, a.links == b.links
  require excuse.remedy is :excuse, b.disputes == a.disputes + [excuse]
  require billing.has_no_gaps(a.links, a.disputes, period)

  claim if a.reopen(period) returns one and b.reopen(period) returns other {
    if one.corrected.price() is some(before) {
      match other.corrected.outcome {
        :priced(charge) => charge.price <= before
        :unpriced(why) => why is :no_samples
      }
    }
  }

  billing.idle_excuse_costs_nothing(a.contract, a.links, a.disputes, excuse, period)
}
