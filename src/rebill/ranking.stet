// Chooses a percentile by exact rank. There are no floats, and nothing is interpolated.

pub type Percent = Decimal(4)
pub type Percentile = Percent where 0 < it <= 100, "must be above 0 and at most 100"

// 100%, in a Percentile's units.
const whole = 1_000_000

// How many of the busiest rates are free. Part of a sample is never discarded.
pub fn discard_count(count: Size, percentile: Percentile) -> Size {
  // It's as many as fit in the share above the percentile, and one more wouldn't fit.
  claim result * whole <= count * (whole - percentile.units) < (result + 1) * whole
  claim result == free_count(count, percentile)
  claim result < count or count == 0

  count.mul_div(whole - percentile.units, whole, :floor) else never
}

// True if `rate` is the highest that's left once the `discarded` busiest rates are gone.
pub spec fn is_highest_left(rate: Int, rates: [i128], discarded: Int) -> Bool {
  rates.count(other => other > rate) <= discarded < rates.count(other => other >= rate)
}

// The most of `count` rates that fit in the share above the percentile.
pub spec fn free_count(count: Int, percentile: Percentile) -> Int {
  count * (1_000_000 - percentile.units) / 1_000_000
}

// The rate that the contract bills if `idle` slots rank below these rates, or none if no rate is
// left.
pub spec fn rate_at_rank(rates: [i128], percentile: Percentile, idle: Int) -> i128? {
  rates.first_where(rate => is_highest_left(rate, rates, free_count(rates.size + idle, percentile)))
}

// Discards the busiest rates and returns the highest one left, or none if no rate is left. The
// `idle` slots rank below every rate, and have none of their own.
pub fn highest_left(rates: [i128], percentile: Percentile, idle: Size = 0) -> i128? {
  claim result == rate_at_rank(rates, percentile, idle)

  // No proof needs these two. They guard against a slip in `rate_at_rank`, which mustn't make up a
  // rate, or give none while any is left.
  claim if result is some(rate) { rates.has(rate) }
  claim (result is none) == (free_count(rates.size + idle, percentile) >= rates.size)

  discarded = discard_count(rates.size + idle, percentile)
  if discarded >= rates.size { return none }
  ascending = rates.sorted()
  at = rates.size - 1 - discarded
  proof only_one_rate_has_the_rank(ascending[at], rates, percentile, idle)
  ascending[at]
}

proof fn only_one_rate_has_the_rank(rate: i128, rates: [i128], percentile: Percentile, idle: Int) {
  require rates.has(rate), is_highest_left(rate, rates, free_count(rates.size + idle, percentile))

  claim rate_at_rank(rates, percentile, idle) == rate
}
