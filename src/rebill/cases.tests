import ./directions { DirectionRule }
import ./fixtures { contract_at, contract_by, dispute_on, link_with, only, series_from, two_way }

const four_slots = Period { from: 0, to: 4 }

// The 75th percentile of this link is 30.
fn case_with(take disputes: List<Dispute>) -> Case {
  Case(contract_at(75), [link_with("a", [10, 20, 30, 40])], disputes)
}

test "a pool has each link once" {
  link = link_with("a", [1])
  expect Case(contract_at(95), [], []) fails :no_links
  expect Case(contract_at(95), [link, link], []) fails :repeated_link("a")
}

test "a flawed dispute is refused" {
  excuse = dispute_on("a", 0, 1, :excuse)
  expect case_with([excuse, excuse]) fails :flawed_dispute("d", :repeated_id)
  expect case_with([Dispute { ..excuse, links: [] }]) fails :flawed_dispute("d", :no_links)
  expect case_with([dispute_on("A", 0, 1, :excuse)]) fails :flawed_dispute("d", :unknown_link)

  too_long = dispute_on("a", 0, 1, :recover(series_from(0, [1, 2])))
  expect case_with([too_long]) fails :flawed_dispute("d", :stray_sample)
}

test "links can be struck out together, but can't share recovered samples" {
  links = [link_with("a", [1]), link_with("b", [1])]
  struck = Dispute {
    id: "d",
    links: ["a", "b"],
    period: four_slots,
    remedy: :recover(series_from(0, [])),
  }

  expect Case(contract_at(95), links, [struck]).reopen(four_slots).corrected.coverage.missing == 4

  recovered = Dispute { ..struck, remedy: :recover(series_from(0, [1])) }
  expect Case(contract_at(95), links, [recovered]) fails :flawed_dispute("d", :shared_recovery)
}

test "disputes that conflict are refused" {
  shifts = [dispute_on("a", 0, 2, :shift(1), "fast"), dispute_on("a", 1, 3, :shift(-1), "slow")]
  expect case_with(shifts) fails :conflict("fast", "slow")
}

test "a direction is refused under a contract without directions" {
  excuse = dispute_on("a", 0, 1, :excuse)
  expect case_with([only(:inbound, excuse)]) fails :flawed_dispute("d", :stray_direction)

  link = Link { ..link_with("a", [1]), direction: :outbound }
  expect Case(contract_at(95), [link], []) fails :wrong_directions("a")
}

test "a contract with directions takes each link once in each" {
  contract = contract_by(each(DirectionRule.all), 95)
  links = two_way("a", [1], [2]) + two_way("b", [3], [4])
  expect Case(contract, links, []) succeeds
  expect Case(contract, links[..3], []) fails :wrong_directions("b")
  expect Case(contract, links[1..], []) fails :wrong_directions("a")
  expect Case(contract, links + [link_with("a", [1])], []) fails :wrong_directions("a")
  expect Case(contract, links + [links[1]], []) fails :repeated_link("a")
}

test "under a contract with directions, even an empty recovery has to name one" {
  contract = contract_by(each(DirectionRule.all), 95)
  links = two_way("a", [1], [2])
  struck = dispute_on("a", 0, 1, :recover(series_from(0, [])))
  expect Case(contract, links, [struck]) fails :flawed_dispute("d", :no_direction)
  expect Case(contract, links, [only(:outbound, struck)]) succeeds
}
