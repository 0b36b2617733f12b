import ./fixtures { contract_at, contract_by, dispute_on, link_with, only, two_way, with_idle }

const four_slots = Period { from: 0, to: 4 }

test "a pool is ranked by its sums, and not by each link's own percentile" {
  links = [link_with("a", [90, 50, 1, 2]), link_with("b", [1, 3, 40, 30])]
  expect bill(contract_at(75), links, [], four_slots) == Bill {
    coverage: Coverage { measured: 4, missing: 0, excused: 0 },
    outcome: :priced(Charge {
      slot: 1,
      link_rates: [50, 3],
      rate: 53,
      ranked: 4,
      discarded: 1,
      price: 53,
    }),
  }
}

test "realigning a clock stops a failover from being counted twice" {
  links = [link_with("a", [80, 80, 0, 0]), link_with("b", [0, 80, 80, 80])]
  expect bill(contract_at(100), links, [], four_slots).price() == 160
  expect bill(contract_at(100), links, [dispute_on("b", 0, 4, :shift(1))], four_slots).price() == 80
}

test "an excused sample doesn't stand in for the gap after it" {
  contract = contract_at(100, each(:skip, :previous, :quietest, :busiest))
  links = [link_with("a", [3, 99, none, 2])]
  expect bill(contract, links, [dispute_on("a", 1, 2, :excuse)], four_slots).price() == 3
}

test "an excused sample isn't named even if it ties with the billed one" {
  links = [link_with("a", [5, 1, 5, 5])]
  outcome = bill(contract_at(100), links, [dispute_on("a", 0, 1, :excuse)], four_slots).outcome
  expect outcome is :priced(Charge { slot: 2, .. })
}

test "a period with nothing to rank has no price" {
  links = [link_with("a", [1, 2])]
  nothing_left = bill(contract_at(95), links, [dispute_on("a", 0, 3, :excuse)], four_slots)
  expect nothing_left.outcome == :unpriced(:no_samples)
  expect nothing_left.coverage == Coverage { measured: 0, missing: 1, excused: 3 }
  expect bill(contract_at(95, :refuse), links, [], four_slots).outcome == :unpriced(:has_gaps)
}

test "a huge spike only stops a bill that it would set" {
  links = ["a", "b"].map(name => link_with(name, [Int.max_value(), 1, 2, 3]))
  expect bill(contract_at(75), links, [], four_slots).price() == 6
  expect bill(contract_at(100), links, [], four_slots).outcome == :unpriced(:too_large)
}

test "the higher sample is the higher of the pool's totals, and not of each link's rates" {
  links = two_way("a", [9, 1, 1, 1], [1, 2, 1, 1]) + two_way("b", [1, 1, 1, 1], [7, 9, 1, 1])
  expect bill(contract_by(:higher_sample, 100), links, [], four_slots).outcome == :priced(Charge {
    direction: :outbound,
    slot: 1,
    link_rates: [2, 9],
    rate: 11,
    ranked: 4,
    discarded: 0,
    price: 11,
  })
}

test "of samples that tie, the earliest slot is named, and then inbound unless it's excused" {
  contract = contract_by(:higher_sample, 100)
  expect bill(contract, two_way("a", [1, 5], [5, 1]), [], four_slots).outcome
    is :priced(Charge { direction: :outbound, slot: 0, .. })

  links = two_way("a", [1, 5], [1, 5])
  expect bill(contract, links, [], four_slots).outcome
    is :priced(Charge { direction: :inbound, slot: 1, .. })
  expect bill(contract, links, [only(:inbound, dispute_on("a", 1, 2, :excuse))], four_slots).outcome
    is :priced(Charge { direction: :outbound, slot: 1, .. })
}

test "under the higher percentile, each direction has its own gaps, excuses and discards" {
  links = two_way("a", [9, 8, 3, 2], [none, 1, 99, 4])
  excuse = only(:outbound, dispute_on("a", 2, 3, :excuse))
  found = bill(contract_by(:higher_percentile, 50), links, [excuse], four_slots)
  expect found.outcome is :priced(Charge { direction: :inbound, link_rates: [3], price: 3, .. })
  expect found.rankings == [
    Ranking {
      direction: :inbound,
      coverage: Coverage { measured: 4, missing: 0, excused: 0 },
      rank: :rated(Peak { slot: 2, rate: 3, ranked: 4, discarded: 2 }),
    },
    Ranking {
      direction: :outbound,
      coverage: Coverage { measured: 2, missing: 1, excused: 1 },
      rank: :rated(Peak { slot: 1, rate: 1, ranked: 2, discarded: 1 }),
    },
  ]
}

test "percentiles that tie go to inbound, even if its slot is later" {
  expect bill(
    contract_by(:higher_percentile, 100),
    two_way("a", [1, 5], [5, 1]),
    [],
    four_slots,
  ).outcome is :priced(Charge { direction: :inbound, slot: 1, .. })
}

test "the first direction with no rate gives the reason for no price" {
  contract = contract_by(:higher_percentile, 100, :refuse)
  links = two_way("a", [1, none, 3, 4], [1, 2, none, 4])
  excuse = dispute_on("a", 0, 4, :excuse)
  expect bill(contract, links, [only(:inbound, excuse)], four_slots).outcome
    == :unpriced(:no_samples)
  expect bill(contract, links, [only(:outbound, excuse)], four_slots).outcome
    == :unpriced(:has_gaps)
}

test "a direction whose rate is too large has none, but one whose price is too large keeps it" {
  contract = contract_by(:higher_percentile, 100)
  huge = two_way("a", [Int.max_value()], [2])
  too_wide = bill(contract, huge + two_way("b", [1], [none]), [], four_slots)
  expect too_wide.outcome == :unpriced(:too_large)
  expect too_wide.rankings.map(found => found.rank) == [:unrated(:too_large), :unrated(:no_samples)]

  too_dear = bill(contract, huge, [], four_slots)
  expect too_dear.outcome == :unpriced(:too_large)
  expect too_dear.rankings.all(found => found.rank is :rated(_))
  expect bill(contract, huge + two_way("b", [0], [none]), [], four_slots).outcome
    == :unpriced(:no_samples)
}

test "an idle slot is counted as excused and as ranked, even if it has no sample" {
  links = [link_with("a", [each(99, 1, none), 20, 40, 30])]
  expect bill(with_idle(contract_at(75)), links, [dispute_on("a", 0, 1, :excuse)], four_slots)
    == Bill {
      coverage: Coverage { measured: 3, missing: 0, excused: 1 },
      outcome: :priced(Charge {
        slot: 3,
        link_rates: [30],
        rate: 30,
        ranked: 4,
        discarded: 1,
        price: 30,
      }),
    }
}

test "an idle slot doesn't stand in for a gap" {
  contract = with_idle(contract_at(50, each(:previous, :quietest)))
  links = [link_with("a", [3, 1, none, 7])]
  expect bill(contract, links, [dispute_on("a", 1, 2, :excuse)], four_slots).outcome
    is :priced(Charge { slot: 0, rate: 3, ranked: 4, discarded: 2, .. })
}

test "a period with only idle time left has no price, but one with a measured zero has" {
  links = [link_with("a", [10, 20, 0, 40])]
  contract = with_idle(contract_at(75))
  expect bill(contract, links, [dispute_on("a", 0, 2, :excuse)], four_slots).outcome
    is :priced(Charge { slot: 2, rate: 0, .. })
  expect bill(contract, links, [dispute_on("a", 0, each(3, 4), :excuse)], four_slots).outcome
    == :unpriced(:no_samples)
}

test "a bill tells samples that were all discarded from having none" {
  links = [link_with("a", [10, 20, 30, 40])]
  (excused, is_only_idle) = each((2, false), (3, true), (4, false))
  found =
    bill(with_idle(contract_at(75)), links, [dispute_on("a", 0, excused, :excuse)], four_slots)
  expect found.has_only_idle_time_left() == is_only_idle

  gapped = bill(contract_at(75, :refuse), [link_with("a", [10])], [], four_slots)
  expect not gapped.has_only_idle_time_left()
}

test "a direction with only idle time left has no rate" {
  contract = with_idle(contract_by(:higher_percentile, 75))
  links = two_way("a", [1, 2, 3, 4], [5, 6, 7, 8])
  found = bill(contract, links, [only(:inbound, dispute_on("a", 0, 3, :excuse))], four_slots)
  expect found.outcome == :unpriced(:no_samples)
  expect found.rankings.map(ranking => ranking.rank)
    == [:unrated(:no_samples), :rated(Peak { slot: 2, rate: 7, ranked: 4, discarded: 1 })]
}
