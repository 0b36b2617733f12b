// Chooses a percentile by exact rank. There are no floats, and nothing is interpolated.

pub type Percent = Decimal(4)
pub type Percentile = Percent where 0 < it <= 100, "must be above 0 and at most 100"

// 100%, in a Percentile's units.
const whole = 1_000_000

// How many of the busiest rates are free. Part of a sample is never discarded.
pub fn discard_count(count: Size, percentile: Percentile) -> Size {
  // It's as many as fit in the share above the percentile, and one more wouldn't fit.
  claim result * whole <= count * (whole - percentile.units) < (result + 1) * whole
  claim result < count or count == 0

  count.mul_div(whole - percentile.units, whole, :floor) else never
}

// True if `rate` is the highest that's left once the `discarded` busiest rates are gone.
pub spec fn is_highest_left(rate: Int, rates: [i128], discarded: Int) -> Bool {
  rates.count(other => other > rate) <= discarded < rates.count(other => other >= rate)
}

// Discards the busiest rates and returns the highest one left, or none if there are no rates.
pub fn highest_left(rates: [i128], percentile: Percentile) -> i128? {
  claim (result is none) == rates.is_empty()
  claim if result is some(rate) { rates.has(rate) }
  claim if result is some(rate) {
    is_highest_left(rate, rates, discard_count(rates.size, percentile))
  }

  if rates.is_empty() { return none }
  ascending = rates.sorted()
  at = rates.size - 1 - discard_count(rates.size, percentile)
  ascending[at]
}
