import ./directions { DirectionRule }
import ./fixtures { contract_at, contract_by, dispute_on, link_with, only, series_from, two_way }

const four_slots = Period { from: 0, to: 4 }

// The 75th percentile of this link is 30.
fn case_with(take disputes: List<Dispute>) -> Case {
  Case(contract_at(75), [link_with("a", [10, 20, 30, 40])], disputes)
}

test "the credit is the original price less the corrected one" {
  expect case_with([]).reopen(four_slots).credit == 0
  expect case_with([dispute_on("a", 2, 4, :excuse)]).reopen(four_slots).credit == 10
}

test "an invoice takes the place of the original price" {
  expect case_with([dispute_on("a", 2, 4, :excuse)]).reopen(four_slots, 33.5).credit == 13.5
}

test "excusing a quiet slot can raise the bill" {
  expect case_with([dispute_on("a", 0, 1, :excuse)]).reopen(four_slots).credit == -10
}

test "there's no credit without a corrected price" {
  expect case_with([dispute_on("a", 0, 4, :excuse)]).reopen(four_slots, 30).credit is none
}

test "a recovery can price a period that the gap rule refused" {
  recovery = dispute_on("a", 1, 2, :recover(series_from(1, [8])))
  case = Case(contract_at(100, :refuse), [link_with("a", [1, none, 3, 4])], [recovery])
  expect case.reopen(four_slots).credit is none
  expect case.reopen(four_slots, 20).credit == 12
}

test "samples that a shift overwrites are counted" {
  expect case_with([dispute_on("a", 0, 2, :shift(2))]).reopen(four_slots).overwritten == 2
  expect case_with([dispute_on("a", 0, 2, :shift(1))]).reopen(four_slots).overwritten == 1
  expect case_with([dispute_on("a", 0, 4, :shift(1))]).reopen(four_slots).overwritten == 0
}

test "overwritten samples are counted on every link" {
  links = ["a", "b", "c"].map(name => link_with(name, [1, 2, 3, 4]))
  shifts = [dispute_on("b", 0, 1, :shift(1), "one"), dispute_on("c", 0, 2, :shift(2), "two")]
  expect Case(contract_at(95), links, shifts).reopen(four_slots).overwritten == 3
}

test "a dispute that changes nothing isn't one to press too" {
  // The outage lowers the first period's price. Without the spike, it would raise the second's.
  case = Case(
    contract_at(75),
    [link_with("a", [10, 20, 30, 40, 10, 20, 30, 40])],
    [
      dispute_on("a", 5, 6, :recover(series_from(5, [20])), "idle"),
      dispute_on("a", 7, 8, :excuse, "spike"),
      dispute_on("a", 2, 5, :excuse, "outage"),
    ],
  )
  expect case.also_to_press(["outage"], [four_slots, Period { from: 4, to: 8 }]) == ["spike"]
}

test "a period with no corrected price needs nothing pressed" {
  // The excuse covers the second period's gap, and the recovery leaves another.
  case = Case(
    contract_at(100, :refuse),
    [link_with("a", [10, 10, 10, 90, none, 10, 10, 10])],
    [dispute_on("a", 3, 5, :excuse, "tests"), dispute_on("a", 6, 7, :recover(series_from(6, [])))],
  )
  periods = [four_slots, Period { from: 4, to: 8 }]
  expect case.also_to_press(["tests"], periods).is_empty()
  expect case.also_to_press([], periods) == ["tests"]
}

test "periods may overlap or be out of order, and a dispute may run off the calendar" {
  calendar = Period { from: -1_921_535_841, to: 1_921_535_841 }
  case = case_with([
    dispute_on("a", calendar.from, calendar.to, :excuse, "always"),
    dispute_on("a", 1, 2, :shift(calendar.to), "far"),
    dispute_on("a", 0, 6, :excuse, "near"),
  ])
  periods = [Period { from: 3, to: 6 }, Period { from: 1, to: 2 }, four_slots]
  expect case.reaching_outside(periods) == ["always", "far"]
  expect case.reaching_outside(periods[..2]) == ["always", "far", "near"]
  expect case.reaching_outside([calendar]) == ["far"]
  expect case.reaching_outside([]).is_empty()
}

test "a pool has each link once" {
  link = link_with("a", [1])
  expect Case(contract_at(95), [], []) fails :no_links
  expect Case(contract_at(95), [link, link], []) fails :repeated_link("a")
}

test "a flawed dispute is refused" {
  excuse = dispute_on("a", 0, 1, :excuse)
  expect case_with([excuse, excuse]) fails :flawed_dispute("d", :repeated_id)
  expect case_with([Dispute { ..excuse, links: [] }]) fails :flawed_dispute("d", :no_links)
  expect case_with([dispute_on("A", 0, 1, :excuse)]) fails :flawed_dispute("d", :unknown_link)

  too_long = dispute_on("a", 0, 1, :recover(series_from(0, [1, 2])))
  expect case_with([too_long]) fails :flawed_dispute("d", :stray_sample)
}

test "links can be struck out together, but can't share recovered samples" {
  links = [link_with("a", [1]), link_with("b", [1])]
  struck = Dispute {
    id: "d",
    links: ["a", "b"],
    period: four_slots,
    remedy: :recover(series_from(0, [])),
  }

  expect Case(contract_at(95), links, [struck]).reopen(four_slots).corrected.coverage.missing == 4

  recovered = Dispute { ..struck, remedy: :recover(series_from(0, [1])) }
  expect Case(contract_at(95), links, [recovered]) fails :flawed_dispute("d", :shared_recovery)
}

test "disputes that conflict are refused" {
  shifts = [dispute_on("a", 0, 2, :shift(1), "fast"), dispute_on("a", 1, 3, :shift(-1), "slow")]
  expect case_with(shifts) fails :conflict("fast", "slow")
}

test "a direction is refused under a contract without directions" {
  excuse = dispute_on("a", 0, 1, :excuse)
  expect case_with([only(:inbound, excuse)]) fails :flawed_dispute("d", :stray_direction)

  link = Link { ..link_with("a", [1]), direction: :outbound }
  expect Case(contract_at(95), [link], []) fails :wrong_directions("a")
}

test "a contract with directions takes each link once in each" {
  contract = contract_by(each(DirectionRule.all), 95)
  links = two_way("a", [1], [2]) + two_way("b", [3], [4])
  expect Case(contract, links, []) succeeds
  expect Case(contract, links[..3], []) fails :wrong_directions("b")
  expect Case(contract, links[1..], []) fails :wrong_directions("a")
  expect Case(contract, links + [link_with("a", [1])], []) fails :wrong_directions("a")
  expect Case(contract, links + [links[1]], []) fails :repeated_link("a")
}

test "under a contract with directions, even an empty recovery has to name one" {
  contract = contract_by(each(DirectionRule.all), 95)
  links = two_way("a", [1], [2])
  struck = dispute_on("a", 0, 1, :recover(series_from(0, [])))
  expect Case(contract, links, [struck]) fails :flawed_dispute("d", :no_direction)
  expect Case(contract, links, [only(:outbound, struck)]) succeeds
}
