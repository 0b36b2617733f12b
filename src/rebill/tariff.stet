// Turns a billed rate into a price.
import ./samples { Rate }

pub type Money = Decimal(2)
pub type Price = Money where it >= 0, "can't be negative"

// One unit of this is one bit per second, as a Rate's is.
pub type Mbps = Decimal(6)
pub type Commit = Mbps where it >= 0, "can't be negative"
pub type Step = Mbps where it > 0, "must be above 0"

pub type FineMoney = Decimal(6)
pub type UnitPrice = FineMoney where it >= 0, "can't be negative"

// The base fee pays for any rate up to the commit. The rest is charged in whole steps.
pub data Tariff {
  base_fee: Price = 0,
  commit_mbps: Commit = 0,
  price_per_mbps: UnitPrice,
  step_mbps: Step = 0.000001,
}

// A Rate times a UnitPrice's units is in trillionths.
const trillionths_per_cent = 10_000_000_000

// The price in cents, worked out with numbers of any size. Half a cent rounds up.
pub spec fn exact_cents(tariff: Tariff, rate: Int) -> Int {
  steps = max(rate - tariff.commit_mbps.units, 0).ceil_div(tariff.step_mbps.units)
  trillionths = steps * tariff.step_mbps.units * tariff.price_per_mbps.units
  tariff.base_fee.units + (trillionths + 5_000_000_000) / 10_000_000_000
}

// True if the rate, rounded up to a step, or its price in cents needs more than 64 bits.
pub spec fn is_too_large(tariff: Tariff, rate: Int) -> Bool {
  steps = max(rate - tariff.commit_mbps.units, 0).ceil_div(tariff.step_mbps.units)
  max(rate, max(steps * tariff.step_mbps.units, exact_cents(tariff, rate))) > Int.max_value()
}

// Returns none if the amounts are too large for 64 bits.
pub fn Tariff.price(self, rate: Rate) -> Price? {
  claim (result is none) == is_too_large(self, rate)
  claim if result is some(price) { price.units == exact_cents(self, rate) }
  claim if rate <= @commit_mbps.units { result == @base_fee }

  if rate <= @commit_mbps.units { return @base_fee }
  steps = (rate - @commit_mbps.units).ceil_div(@step_mbps.units)
  charged = try steps.checked_mul(@step_mbps.units)
  cents = try charged.mul_div(@price_per_mbps.units, trillionths_per_cent, :half_up)
  Money.units(try cents.checked_add(@base_fee.units))
}

pub proof fn lower_rate_never_costs_more(tariff: Tariff, lower: Int, higher: Int) {
  require lower <= higher

  claim exact_cents(tariff, lower) <= exact_cents(tariff, higher)
  claim if is_too_large(tariff, lower) { is_too_large(tariff, higher) }
}
