import ./fixtures { dispute_on, link_with, only }

const listed = [Period { from: 8, to: 10 }, Period { from: 0, to: 4 }]

fn record_of(samples: [(Slot, Int)]) -> Record {
  Record { name: "a", samples: samples.map(((slot, rate)) => RawSample { slot, rate }) }
}

test "an unusable slot is a gap, whatever other rates it has" {
  rates = each<List<Int>>([-1], [-1, -1], [5, -1], [-1, 5], [5, 6, 5], [5, 5, 0])
  record = record_of([(2, 0), (0, 7), (0, 7)] + rates.map(rate => (1, rate)))
  expect record.to_link([dispute_on("a", 1, 2, :excuse)], listed) == link_with("a", [7, none, 0])
  expect record.to_link([], []) == link_with("a", [7, none, 0])
}

test "the earliest slot that can't be a gap is named" {
  record = record_of([(9, -1), (3, 1), (3, 2), (-1, -1)])
  expect record.to_link([], listed) fails UnusableSlot { slot: 3, has_negative_rate: false, .. }
  expect record.to_link([], listed[..1]) fails UnusableSlot { slot: 9, has_negative_rate: true, .. }
}

test "a slot has to be excused where it's stamped, wherever it's shifted" {
  shifted_in = dispute_on("a", 5, 6, :shift(3), "in")
  record = record_of([(5, -1)])
  expect record.to_link([shifted_in, dispute_on("a", 5, 6, :excuse)], listed) succeeds
  expect record.to_link([shifted_in, dispute_on("a", 8, 9, :excuse)], listed) fails UnusableSlot {
    ..,
  }

  shifted_out = dispute_on("a", 3, 4, :shift(2))
  expect record_of([(3, -1)]).to_link([shifted_out], listed) fails UnusableSlot { .. }
}

test "only a shift of its own link and direction brings a slot in" {
  record = Record { ..record_of([(5, -1)]), direction: :inbound }
  shift = dispute_on("a", 5, 6, :shift(3))
  expect record.to_link(
    [only(:outbound, shift), Dispute { ..shift, links: ["b"] }],
    listed,
  ) succeeds
  expect record.to_link([only(:inbound, shift)], listed) fails UnusableSlot { .. }
}
