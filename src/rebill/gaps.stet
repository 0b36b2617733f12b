// The contract's rule for slots that have no sample.
import ./pool { Total }

// A stand-in is always a copy of a measured total, so whatever is billed was really measured.
pub type GapRule =
  | refuse    // A month with a gap has no price.
  | skip      // Gaps aren't ranked.
  | previous  // A gap repeats the last total before it, or else the month's first.
  | quietest  // A gap ranks as the month's quietest total.
  | busiest   // A gap ranks as the month's busiest total.

fn measured_rates(totals: [Total]) -> List<i128> {
  claim result.size == totals.count(total => total is :measured(_))
  claim every rate in result { totals.has(:measured(rate)) }
  claim every rate: i128 {
    result.count(ranked => ranked == rate) == totals.count(total => total == :measured(rate))
  }

  totals.filter_map(total => if total is :measured(rate) { rate } else { none })
}

// The measured totals and the stand-ins for missing ones, or none if the rule refuses a gap.
pub fn rates_to_rank(totals: [Total], rule: GapRule) -> List<i128>? {
  spec measured_count = totals.count(total => total is :measured(_))
  spec missing_count = totals.count(total => total is :missing)

  claim (result is none) == (rule is :refuse and totals.has(:missing))
  claim if result is some(rates) {
    every rate in rates { totals.has(:measured(rate)) }
  }

  claim if result is some(rates) {
    rates.size
      == measured_count + if rule is :skip or measured_count == 0 { 0 } else { missing_count }
  }

  // No measured total is left out, or replaced by a stand-in.
  claim if result is some(rates) {
    every rate: i128 {
      rates.count(ranked => ranked == rate) >= totals.count(total => total == :measured(rate))
    }
  }

  if rule is :refuse and totals.has(:missing) { return none }
  measured = measured_rates(totals)
  first_stand_in: i128? = match rule {
    :refuse | :skip => none
    :previous => measured.first()
    :quietest => measured.min()
    :busiest => measured.max()
  }

  var stand_in = first_stand_in else return measured
  var rates = List<i128>()
  for at, total in totals {
    invariant rates.size
      == totals[..at].count(done => done is :measured(_))
        + totals[..at].count(done => done is :missing)

    match total {
      :measured(rate) => {
        rates.push(rate)
        if rule is :previous { stand_in = rate }
      }
      :missing => rates.push(stand_in)
      :excused => {}
    }
  }

  rates
}
