const mbps = 1_000_000
const burstable = Tariff { base_fee: 500, commit_mbps: 1000, price_per_mbps: 0.6 }

test "the base fee pays for any rate up to the commit" {
  expect burstable.price(each(0, 1000 * mbps)) == 500
  expect burstable.price(1250 * mbps) == 650
}

test "a step that's begun is charged in full" {
  stepped = Tariff { ..burstable, step_mbps: 100 }
  expect stepped.price(each(1000 * mbps + 1, 1100 * mbps)) == 560
  expect stepped.price(1100 * mbps + 1) == 620
}

test "half a cent rounds up" {
  tariff = Tariff { price_per_mbps: 1 }
  expect tariff.price(4999) == 0
  expect tariff.price(5000) == 0.01
}

test "a price that doesn't fit is none" {
  expect Tariff { price_per_mbps: 1_000_000 }.price(Int.max_value()) is none
  expect Tariff { price_per_mbps: 1, step_mbps: 1 }.price(Int.max_value()) is none
  expect Tariff { base_fee: Money.units(Int.max_value()), price_per_mbps: 1 }.price(mbps) is none
}
