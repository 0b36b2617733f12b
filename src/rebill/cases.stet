// A case, and the checks that it has to pass. What can be done with one is in the parts.
import ./billing { Bill, Contract, billed_totals }
import ./directions { Direction }
import ./disputes { Dispute, have_distinct_ids, have_no_conflict }
import ./findings { Finding, Hearing, mattered_in, untouched_are_ignored }
import ./repair
import ./samples { Link }
import ./slots { Period }
import ./tariff { Money, Price }

part cases/reopening, cases/pressing, cases/outside, cases/proofs

// One contract, the links that it bills together, and the disputes over their samples.
pub type Case {
  pub readonly contract: Contract,
  pub readonly links: List<Link>,
  pub readonly disputes: List<Dispute>,
}
  claim is_valid_case(@contract, @links, @disputes)

spec fn is_valid_case(contract: Contract, links: [Link], disputes: [Dispute]) -> Bool {
  links.size > 0
    and (every at, link in links { not is_listed(links[..at], link.name, link.direction) })
    and links.all(link => has_its_directions(link, contract, links))
    and have_distinct_ids(disputes)
    and disputes.all(dispute => is_usable(dispute, contract, links))
    and have_no_conflict(disputes)
}

spec fn is_listed(links: [Link], name: Text, direction: Direction?) -> Bool {
  links.any(link => link.name == name and link.direction == direction)
}

// True if the link is listed in both directions, or has none if the contract has no `directions`.
spec fn has_its_directions(link: Link, contract: Contract, links: [Link]) -> Bool {
  if contract.directions is none { return link.direction is none }
  link.direction is not none
    and is_listed(links, link.name, :inbound)
    and is_listed(links, link.name, :outbound)
}

// True if the dispute is about the contract's links and directions, and each sample that it
// recovers has one place.
spec fn is_usable(dispute: Dispute, contract: Contract, links: [Link]) -> Bool {
  if dispute.links.size == 0 { return false }
  if not dispute.links.all(name => links.any(link => link.name == name)) { return false }
  if contract.directions is none and dispute.direction is not none { return false }
  :recover(recovered) = dispute.remedy else return true
  if contract.directions is not none and dispute.direction is none { return false }
  every sample in recovered.samples {
    dispute.links.size == 1 and dispute.period.from <= sample.slot < dispute.period.to
  }
}

pub table Flaw    | message: Str {
  repeated_id     | "has the same id as another"
  no_links        | "names no link"
  unknown_link    | "names a link that the contract doesn't bill"
  shared_recovery | "recovers the same samples for more than one link"
  stray_sample    | "recovers a sample outside its period"
  stray_direction | "names a direction, but the contract has no `directions`"
  no_direction    | "has to name the direction that it recovers"
}

pub type InvalidCase =
  | no_links
  | repeated_link(name: Text)
  | wrong_directions(name: Text)
  | flawed_dispute(id: Text, flaw: Flaw)
  | conflict(first_id: Text, second_id: Text)

InvalidCase is Shown {
  fn text(self) -> Text {
    match self {
      :no_links => "the contract bills no link"
      :repeated_link(name) => "link \"{name}\" is listed twice"
      :wrong_directions(name) =>
        "link \"{name}\" doesn't have the directions that the contract bills"
      :flawed_dispute(id, flaw) => "dispute \"{id}\" {flaw.message}"
      :conflict(first, second) => "disputes \"{first}\" and \"{second}\" correct the same slot"
    }
  }
}

// Refuses a case that could be read in two ways, or that has a correction which wouldn't be used.
pub fn Case.new(contract: Contract, take links: List<Link>, take disputes: List<Dispute>) -> Case
    fails InvalidCase {
  claim succeeds == is_valid_case(contract, old links, old disputes)
  claim if succeeds {
    result.contract == contract and result.links == old links and result.disputes == old disputes
  }

  if links.is_empty() { fail InvalidCase.no_links }
  var listed = Set<(Text, Direction?)>()
  for at, link in links {
    invariant every name: Text {
      every direction: Direction? {
        listed.has((name, direction)) == is_listed(links[..at], name, direction)
      }
    }

    invariant every index in 0..at {
      not is_listed(links[..index], links[index].name, links[index].direction)
    }

    if listed.has((link.name, link.direction)) { fail InvalidCase.repeated_link(link.name) }
    listed.add((link.name, link.direction))
  }

  for link in links {
    is_complete = match link.direction {
      none => contract.directions is none
      some(own) => contract.directions is not none and listed.has((link.name, own.opposite()))
    }

    if not is_complete { fail InvalidCase.wrong_directions(link.name) }
  }

  link_names = Set.of(links.map(link => link.name))
  for at, dispute in disputes {
    earlier = disputes[..at]
    if flaw_in(dispute, contract, earlier, link_names) is some(flaw) {
      fail InvalidCase.flawed_dispute(dispute.id, flaw)
    }

    if earlier.first_where(other => other.conflicts_with(dispute)) is some(rival) {
      fail InvalidCase.conflict(rival.id, dispute.id)
    }
  }

  Case { contract, links, disputes }
}

fn flaw_in(
  dispute: Dispute,
  contract: Contract,
  earlier: [Dispute],
  link_names: Set<Text>,
) -> Flaw? {
  if earlier.any(other => other.id == dispute.id) { return :repeated_id }
  if dispute.links.is_empty() { return :no_links }
  if not dispute.links.all(name => link_names.has(name)) { return :unknown_link }
  if contract.directions is none and dispute.direction is not none { return :stray_direction }
  :recover(recovered) = dispute.remedy else return none
  if contract.directions is not none and dispute.direction is none { return :no_direction }
  if dispute.links.size > 1 and not recovered.samples.is_empty() { return :shared_recovery }
  if not recovered.samples.all(sample => dispute.period.has(sample.slot)) { return :stray_sample }
  none
}
