// The contract's rule for slots that have no sample.
import ./pool { Total }

// A stand-in is always a copy of a measured total, so whatever is billed was really measured.
pub type GapRule =
  | refuse    // A month with a gap has no price.
  | skip      // Gaps aren't ranked.
  | previous  // A gap repeats the last total before it, or else the month's first.
  | quietest  // A gap ranks as the month's quietest total.
  | busiest   // A gap ranks as the month's busiest total.

spec fn measured_in(totals: [Total]) -> [i128] {
  totals.filter_map(total => if total is :measured(rate) { rate } else { none })
}

// What stands in for a gap at this position, if anything does.
spec fn stand_in_at(totals: [Total], rule: GapRule, at: Int) -> i128? {
  require 0 <= at <= totals.size

  measured = measured_in(totals)
  match rule {
    :refuse | :skip => none
    :previous => measured_in(totals[..at]).last() else measured.first()
    :quietest => measured.first_where(rate => measured.all(other => rate <= other))
    :busiest => measured.first_where(rate => measured.all(other => rate >= other))
  }
}

// The rates that the contract ranks, for the first `count` slots.
pub spec fn ranked_rates(totals: [Total], rule: GapRule, count: Int) -> [i128] {
  require 0 <= count <= totals.size

  if count == 0 { return [] }
  earlier = ranked_rates(totals, rule, count - 1)
  match totals[count - 1] {
    :measured(rate) => earlier + [rate]
    :missing => if stand_in_at(totals, rule, count - 1) is some(rate) {
      earlier + [rate]
    } else {
      earlier
    }
    :excused => earlier
  }
}

fn measured_rates(totals: [Total]) -> List<i128> {
  claim result == measured_in(totals)

  // These are steps that keep the proofs of the three guards on `rates_to_rank` quick.
  claim result.size == totals.count(total => total is :measured(_))
  claim every rate in result { totals.has(:measured(rate)) }
  claim every rate: i128 {
    result.count(ranked => ranked == rate) == totals.count(total => total == :measured(rate))
  }

  totals.filter_map(total => if total is :measured(rate) { rate } else { none })
}

// The measured totals and the stand-ins for missing ones, or none if the rule refuses a gap.
pub fn rates_to_rank(totals: [Total], rule: GapRule) -> List<i128>? {
  spec measured_count = totals.count(total => total is :measured(_))
  spec missing_count = totals.count(total => total is :missing)

  // The exact result.
  claim (result is none) == (rule is :refuse and totals.has(:missing))
  claim if result is some(rates) { rates == ranked_rates(totals, rule, totals.size) }

  // The other three claims guard against a slip in `ranked_rates`. First, no rate is made up, so a
  // gap never becomes a zero. The proof of billing's `rank_of` needs this one too.
  claim if result is some(rates) {
    every rate in rates { totals.has(:measured(rate)) }
  }

  // Either every gap has one stand-in or none has, and an excused slot never has one.
  claim if result is some(rates) {
    rates.size
      == measured_count + if rule is :skip or measured_count == 0 { 0 } else { missing_count }
  }

  // No measured total is left out, or replaced by a stand-in.
  claim if result is some(rates) {
    every rate: i128 {
      rates.count(ranked => ranked == rate) >= totals.count(total => total == :measured(rate))
    }
  }

  if rule is :refuse and totals.has(:missing) { return none }
  measured = measured_rates(totals)
  first_stand_in: i128? = match rule {
    :refuse | :skip => none
    :previous => measured.first()
    :quietest => measured.min()
    :busiest => measured.max()
  }

  prove if first_stand_in is none {
    every count in 0..=totals.size {
      ranked_rates(totals, rule, count) == measured_in(totals[..count])
    }
  }

  var stand_in = first_stand_in else return measured
  var rates = List<i128>()
  for at, total in totals {
    invariant rates == ranked_rates(totals, rule, at), stand_in_at(totals, rule, at) == stand_in
    invariant rates.size
      == totals[..at].count(done => done is :measured(_))
        + totals[..at].count(done => done is :missing)

    match total {
      :measured(rate) => {
        rates.push(rate)
        if rule is :previous { stand_in = rate }
      }
      :missing => rates.push(stand_in)
      :excused => {}
    }
  }

  rates
}

// With no gaps, just the measured totals are ranked.
pub proof fn ranked_without_gaps(totals: [Total], rule: GapRule, limit: Int) {
  require not totals.has(:missing)

  spec rates = ranked_rates(totals, rule, totals.size)

  claim rates.size + totals.count(total => total is :excused) == totals.size
  claim rates.count(rate => rate > limit)
    == totals.count(total => total is :measured(rate) and rate > limit)
}
