import /rebill { Case, Contract, Period, Rate }
import ./rebill/fixtures { contract_by, dispute_on, only, two_way, with_idle }

// What can leave a direction of two pooled links without a rate.
table Trouble | reason: Str {
  gap         | "the gap rule refuses a month with missing samples"
  all_excused | "there are no samples to rank"
  only_idle   | "every sample is discarded, and only idle time is left"
  huge        | "the rate or the price is too large to work out"
}

const troubles: List<Trouble?> = [none, :gap, :all_excused, :only_idle, :huge]

fn rates_with(trouble: Trouble?) -> List<Rate?> {
  rate: Rate = if trouble == :huge { Int.max_value() } else { 1 }
  [if trouble == :gap { none } else { rate }, rate, rate, rate]
}

fn reopened_with(contract: Contract, inbound: Trouble?, outbound: Trouble?) -> Rebill {
  links = ["a", "b"].flat_map(name => two_way(name, rates_with(inbound), rates_with(outbound)))
  excuses = [(Direction.inbound, inbound), (Direction.outbound, outbound)].filter_map(
    ((direction, trouble)) => {
      until = if trouble == :all_excused {
        4
      } else if trouble == :only_idle {
        3
      } else {
        return none
      }

      only(direction, dispute_on("a", 0, until, :excuse, direction.name))
    }
  )
  Case(contract, links, excuses).reopen(Period { from: 0, to: 4 })
}

fn notes_on(reopened: Rebill) -> Text {
  month = YearMonth.read("1970-01") else panic("that's a month")
  notes(MonthResult { month, rebill: reopened, slots_apart: 0 })
}

fn expected_note(bill: Str, inbound: Trouble?, outbound: Trouble?) -> Text {
  first = (inbound else outbound) else return ""
  ending = if outbound is none {
    " (inbound)"
  } else if inbound is none {
    " (outbound)"
  } else {
    ""
  }

  "No {bill} price: {first.reason}{ending}.\n"
}

fn without_excuses(trouble: Trouble?) -> Trouble? {
  if trouble is some(:all_excused | :only_idle) { none } else { trouble }
}

test "each bill's reason names a direction just when only that one has no rate" {
  inbound = each(troubles)
  outbound = each(troubles)
  contract = with_idle(contract_by(:higher_percentile, 75, :refuse))
  expect notes_on(reopened_with(contract, inbound, outbound))
    == expected_note("original", without_excuses(inbound), without_excuses(outbound))
      + expected_note("corrected", inbound, outbound)
}

test "no direction is named if both have a rate, and only the price is too large" {
  links = two_way("a", [Int.max_value()], [1])
  reopened = Case(contract_by(:higher_percentile, 75), links, []).reopen(Period { from: 0, to: 1 })
  expect notes_on(reopened).count("too large to work out.\n") == 2
}

test "under the higher sample, a direction has no rate of its own to lack" {
  reopened = reopened_with(contract_by(:higher_sample, 75, :refuse), none, :gap)
  expect notes_on(reopened).count("missing samples.\n") == 2
}
