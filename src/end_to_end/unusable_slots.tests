// Slots with a negative rate or two different ones, which are gaps or else are refused.
import random
import time
import server/scenarios { CommandResult }
import ./command {
  Case, Dispute, Reading, Remedy, Sample, at, by_percentile, by_sample, dispute, lines_of, month,
  refused, row, rows, run, summary_of, unusable,
}
import ./traffic { eight }

with scenarios

// The eight rates, but with a negative one at 00:10.
const with_reset: List<Int?> = [10, 20, -90, 80, 70, 30, 40, 60]

test "a negative rate can be excused" {
  result = run(Case { disputes: [dispute("reset", "00:10", "00:15")] }, rows("a", with_reset))
  expect lines_of(result, "original") == ["8921 0 7 1 00:20 70.000000 70.00"]
  expect lines_of(result, "corrected") == ["8920 1 7 1 00:20 70.000000 70.00"]
  expect lines_of(result, "reset") == ["00:10 00:15 no_effect 70.00 70.00"]
  expect run(Case {}, rows("a", with_reset)) == unusable("a negative rate", at("00:10"))
}

test "a negative rate has to be excused in its own direction" {
  case = Case { directions: by_percentile }
  samples = rows("a", with_reset, out: [50; 8])
  inbound = dispute("reset", "00:10", "00:15", direction: "in")
  outbound = Dispute { ..inbound, direction: "out" }
  expect lines_of(run(case.disputing([inbound]), samples), "corrected")
    == ["in 8920 1 7 1 00:20 70.000000 70.00", "out 8920 0 8 2 00:00 50.000000"]
  expect run(case.disputing([outbound]), samples)
    == unusable("a negative inbound rate", at("00:10"))
}

test "a negative rate can be recovered from counters" {
  counters = Remedy.recover_counters([
    Reading { time: at("00:10"), octets: 0 },
    Reading { time: at("00:15"), octets: 937_500_000 },
  ])
  reset = dispute("reset", "00:10", "00:15", counters)
  result = run(Case { disputes: [reset] }, rows("a", with_reset))
  expect lines_of(result, "original") == ["8921 0 7 1 00:20 70.000000 70.00"]
  expect lines_of(result, "corrected") == ["8920 0 8 2 00:35 60.000000 60.00"]
  expect lines_of(result, "reset") == ["00:10 00:15 decisive 60.00 70.00"]
  expect summary_of(result) == "Total credit: 10.00\n"
}

test "slots that a clock stamped twice can be recovered" {
  case = Case { months: [month("03", invoiced: 70)] }
  samples = rows("a", eight) + rows("a", [11, 12], from: at("00:10"))
  first = Sample { time: at("00:10"), bps: 11_000_000 }
  second = Sample { time: at("00:15"), bps: 12_000_000 }
  both = dispute("clock", "00:10", "00:20", :recover_samples([first, second]))
  result = run(case.disputing([both]), samples)
  expect lines_of(result, "original") == ["8922 0 6 1 00:35 60.000000 60.00"]
  expect lines_of(result, "corrected") == ["8920 0 8 2 00:30 40.000000 40.00"]
  expect lines_of(result, "clock") == ["00:10 00:20 decisive 40.00 60.00"]
  expect result.stdout.contains("The credit is against the invoice's 70.00")
  expect summary_of(result) == "Total credit: 30.00\n"

  one = dispute("clock", "00:10", "00:15", :recover_samples([first]))
  shift = dispute("clock", "00:10", "00:20", :shift_minutes(60))
  expect run(case.disputing([one]), samples) == unusable("two rates", at("00:15"))
  expect run(case.disputing([shift]), samples) == unusable("two rates", at("00:10"))
}

test "unusable rates don't stop a bill that they have no part in" {
  samples = rows("a", eight)
    + row("z", at("00:00"), [-5])
    + row("a", at("02-28T23:55"), [1])
    + row("a", at("02-28T23:55"), [2])
  shift = dispute("clock", "02-28T23:55", "03-01T00:00", :shift_minutes(60))
  expect run(Case {}, samples) == run(Case {}, rows("a", eight))
  expect run(Case { disputes: [shift] }, samples) == unusable("two rates", at("02-28T23:55"))
}

test "an unusable slot is weighed against every listed month, in any order" {
  samples = rows("a", eight) + rows("a", [20, -5], from: at("04-01T00:00"))
  march = "8920 0 8 2 00:20 70.000000 70.00"
  expect lines_of(run(Case {}, samples), "corrected") == [march]

  case = Case { months: each([month("03"), month("04")], [month("04"), month("03")]) }
  expect run(case, samples) == unusable("a negative rate", at("04-01T00:05"))

  excused = run(case.disputing([dispute("reset", "04-01T00:05", "04-01T00:10")]), samples)
  expect lines_of(excused, "original").sorted()
    == ["8639 0 1 0 2026-04-01T00:00 20.000000 20.00", march]
  expect lines_of(excused, "corrected").sorted()
    == ["8638 1 1 0 2026-04-01T00:00 20.000000 20.00", march]
}

test "the time zone decides whether an unusable slot is in a listed month" {
  samples = rows("a", eight) + row("a", at("02-28T23:30"), [-5])
  expect lines_of(run(Case {}, samples), "corrected") == ["8920 0 8 2 00:20 70.000000 70.00"]
  expect run(Case { time_zone: "Europe/Amsterdam" }, samples)
    == unusable("a negative rate", at("02-28T23:30"))
}

test "a refusal names the earliest slot of the first link and direction with one" {
  samples = rows("a", [10, -1, 10, 10, 10, 10, 10, 10], out: [10; 8])
    + rows("b", [10, 10, 10, 10, -1, 10, -1, 10], out: [10, 10, -1, 10, 10, 10, 10, 10])
  expect run(Case { directions: by_sample, links: ["b", "a"] }, samples)
    == unusable("a negative inbound rate", at("00:20"), "b")
  expect run(Case { directions: by_sample, links: ["a", "b"] }, samples)
    == unusable("a negative inbound rate", at("00:05"), "a")
}

test "an unusable slot is refused before a dispute over a link that isn't billed" {
  case = Case { disputes: [Dispute { ..dispute("x", "00:00", "00:05"), links: ["q"] }] }
  expect run(case, rows("a", with_reset)) == unusable("a negative rate", at("00:10"))
  expect run(case, rows("a", eight))
    == refused(`in the case: dispute "x" names a link that the contract doesn't bill`)
}

// ## Drawn files, against a plain model

// Slots count from the start of March. There's a rate for each of the file's columns.
data DrawnRow { link: Text, slot: Int, rates: List<Int?> }

const column_names: List<Text> = ["in", "out"]

fn draw_rows(edit rng: random.Rng, columns: Int) -> List<DrawnRow> {
  var drawn = List<DrawnRow>()
  for link in ["a", "b", "z"] {
    for slot in -3..3 {
      usual = List.filled_by(columns, _ => rng.below(9))
      odd: List<Int?> = [none, -1, 0, 9]
      for _ in 0..1 + rng.below(3) {
        rates =
          usual.map(rate => if rng.below(12 * columns) == 0 { odd[rng.below(4)] } else { rate })
        drawn.push(DrawnRow { link, slot, rates })
      }
    }
  }

  drawn
}

fn draw_dispute(edit rng: random.Rng, id: Text, columns: Int) -> Dispute {
  from = rng.below(6) - 4
  remedies: List<Remedy> = [:excuse, :recover_samples([]), :shift_minutes((rng.below(7) - 3) * 5)]
  remedy = remedies[rng.below(3)]
  link = ["a", "b"][rng.below(2)]
  is_directed = columns == 2 and (remedy is :recover_samples(_) or rng.below(2) == 0)
  Dispute {
    id,
    links: [link],
    direction: if is_directed { column_names[rng.below(2)] } else { none },
    from: at("00:00", 5m * from),
    to: at("00:00", 5m * (from + 1 + rng.below(6))),
    remedy,
  }
}

fn DrawnRow.start(self) -> time.Timestamp { at("00:00", 5m * @slot) }

fn run_drawn(case: Case, drawn: [DrawnRow]) -> CommandResult {
  run(case, drawn.map(one => row(one.link, one.start(), one.rates)).join(""))
}

// If just March is listed, an unusable slot is a gap when it's excused or recovered, when it stays
// outside March, or when its link isn't billed.
fn may_be_a_gap(one: DrawnRow, column: Int, disputes: [Dispute]) -> Bool {
  covering = disputes.filter(
    entry => entry.links.has(one.link)
      and (entry.direction is none or entry.direction == column_names[column])
      and entry.from <= one.start() < entry.to
  )
  is_brought_in =
    covering.any(entry => entry.remedy is :shift_minutes(minutes) and one.slot * 5 + minutes >= 0)
  covering.any(entry => entry.remedy is not :shift_minutes(_))
    or (one.slot < 0 and not is_brought_in)
    or one.link == "z"
}

test "an unusable slot is billed as a gap or is refused, in any order of the rows" (seed: u32) {
  var rng = random.new(seed)
  terms: List<Text?> = [none, by_percentile, by_sample]
  directions = terms[rng.below(3)]
  columns = if directions is none { 1 } else { 2 }
  var drawn = draw_rows(edit rng, columns)
  disputes = List.filled_by(rng.below(5), id => draw_dispute(edit rng, "{id}", columns))

  var emptied = copy drawn, refusals = List<CommandResult>()
  for index, one in drawn {
    for column in 0..columns {
      rates = drawn
        .filter(other => other.link == one.link and other.slot == one.slot)
        .filter_map(other => other.rates[column])
      if rates.all(rate => rate >= 0 and rate == rates[0]) { continue }
      emptied[index].rates[column] = none
      if may_be_a_gap(one, column, disputes) { continue }
      direction = if directions is none { "" } else { ["inbound ", "outbound "][column] }
      is_negative = rates.any(rate => rate < 0)
      fault = if is_negative { "a negative {direction}rate" } else { "two {direction}rates" }
      refusals.push(unusable(fault, one.start(), one.link))
    }
  }

  case = Case { directions, links: ["a", "b"], disputes }
  result = run_drawn(case, drawn)
  if refusals.is_empty() {
    expect result == run_drawn(case, emptied)
  } else {
    expect refusals.has(result)
  }

  rng.shuffle(edit drawn)
  expect run_drawn(case, drawn) == result
}
