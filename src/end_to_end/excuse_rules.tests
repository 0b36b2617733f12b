// How excused time is ranked under `skip` and under `idle`.
import server/scenarios { CommandResult }
import ./command {
  Case, Dispute, by_percentile, by_sample, dispute, lines_of, outside_heading, refused, rows, run,
  summary_of,
}
import ./traffic { eight }

with scenarios

const skip = Case { excuse_rule: "skip" }
const idle = Case { excuse_rule: "idle" }
const eight_rows = rows("a", eight)
const two_way_rows = rows("a", eight, out: [65, 55, 5, 5, 5, 75, 50, 15])

// These excuse the two quietest slots, and the busiest.
const night = dispute("night", "00:00", "00:10")
const peak = dispute("tests", "00:10", "00:15")

test "with no dispute, both excuse rules give the same bill" {
  expect lines_of(run(each(skip, idle), eight_rows), "corrected")
    == ["8920 0 8 2 00:20 70.000000 70.00"]
}

test "an unknown excuse rule is refused" {
  expect run(Case { excuse_rule: "zero" }, eight_rows)
    == refused(`in the case: "contract.excuse_rule": must be skip or idle`)
}

test "excusing quiet slots raises the bill under skip, which is the default" {
  result = run(skip.disputing([night]), eight_rows)
  expect lines_of(result, "corrected") == ["8920 2 6 1 00:15 80.000000 80.00"]
  expect lines_of(result, "night") == ["00:00 00:10 decisive 80.00 70.00"]
  expect summary_of(result) == "Total credit: -10.00\n"
  expect run(Case { disputes: [night] }, eight_rows) == result
}

test "excusing quiet slots costs nothing under idle" {
  expected = """
    2026-03: credit 0.00

    Bill       Missing  Excused  Ranked  Discarded  Set at                     Mbps  Price
    original      8920        0       8          2  2026-03-01T00:20:00Z  70.000000  70.00
    corrected     8920        2       8          2  2026-03-01T00:20:00Z  70.000000  70.00

    Dispute  From                  To                    Verdict    Price alone  Price without
    night    2026-03-01T00:00:00Z  2026-03-01T00:10:00Z  no_effect        70.00          70.00

    Total credit: 0.00

    """
  expect run(idle.disputing([night]), eight_rows) == CommandResult { stdout: expected }
}

test "a busy slot that's idle frees another, whatever quiet ones are excused" {
  expect summary_of(run(skip.disputing([peak]), eight_rows)) == "Total credit: 0.00\n"

  alone = run(idle.disputing([peak]), eight_rows)
  expect lines_of(alone, "corrected") == ["8920 1 8 2 00:35 60.000000 60.00"]
  expect summary_of(alone) == "Total credit: 10.00\n"

  both = run(idle.disputing([peak, night]), eight_rows)
  expect lines_of(both, "corrected") == ["8920 3 8 2 00:35 60.000000 60.00"]
  expect lines_of(both, "tests") == ["00:10 00:15 decisive 60.00 70.00"]
  expect lines_of(both, "night") == ["00:00 00:10 no_effect 70.00 60.00"]
  expect summary_of(both) == "Total credit: 10.00\n"
}

test "a slot is idle once, however many disputes or links excuse it" {
  longer = dispute("night", "02-28T23:00", "03-01T00:10")
  again = Dispute { ..night, id: "again", links: ["a", "b"] }
  case = Case { ..idle, links: ["a", "b"], disputes: [longer, again] }
  result = run(case, eight_rows + rows("b", [5; 8]))
  expect lines_of(result, "original") == ["8920 0 8 2 00:20 75.000000 75.00"]
  expect lines_of(result, "corrected") == ["8920 2 8 2 00:20 75.000000 75.00"]
  expect lines_of(result, "night") == ["2026-02-28T23:00 00:10 no_effect 75.00 75.00"]
  expect lines_of(result, "again") == ["00:00 00:10 no_effect 75.00 75.00"]
  expect summary_of(result) == "{outside_heading}\nnight\n\nTotal credit: 0.00\n"
}

test "a whole month keeps its 446 discards under idle" {
  rising: List<Int?> = List.filled_by(8928, slot => slot + 1)
  first_days = dispute("tests", "03-01T00:00", "03-06T00:00")
  last_day = dispute("tests", "03-31T00:00", "04-01T00:00")
  (excuse, rule, counts, credit) = each(
    (first_days, skip, "0 1440 7488 374 ", "-72.00"),
    (first_days, idle, "0 1440 8928 446 ", "0.00"),
    (last_day, skip, "0 288 8640 432 ", "274.00"),
    (last_day, idle, "0 288 8928 446 ", "288.00"),
  )
  case = Case { ..rule, percentile: 95, gap_rule: "refuse", disputes: [excuse] }
  result = run(case, rows("a", rising))
  expect lines_of(result, "original")[0].ends_with(" 8482.00")
  expect lines_of(result, "corrected")[0].starts_with(counts)
  expect summary_of(result) == "Total credit: {credit}\n"
}

test "under the higher percentile, each direction has its own idle slots" {
  peak_in = Dispute { ..peak, direction: "in" }
  result = run(Case { ..idle, directions: by_percentile, disputes: [peak_in] }, two_way_rows)
  expect lines_of(result, "corrected")
    == ["in 8920 1 8 2 00:35 60.000000 60.00", "out 8920 0 8 2 00:05 55.000000"]
  expect summary_of(result) == "Total credit: 10.00\n"
}

test "under the higher sample, a slot is only idle if both directions are excused" {
  peak_in = Dispute { ..peak, direction: "in" }
  one = run(Case { ..idle, directions: by_sample, disputes: [peak_in] }, two_way_rows)
  expect lines_of(one, "corrected") == ["in 8920 0 8 2 00:20 70.000000 70.00"]
  expect summary_of(one) == "Total credit: 5.00\n"

  both = run(Case { ..idle, directions: by_sample, disputes: [peak] }, two_way_rows)
  expect lines_of(both, "corrected") == ["in 8920 1 8 2 00:20 70.000000 70.00"]
  expect summary_of(both) == "Total credit: 5.00\n"

  skipped = run(Case { ..skip, directions: by_sample, disputes: [peak] }, two_way_rows)
  expect lines_of(skipped, "corrected") == ["out 8920 1 7 1 00:25 75.000000 75.00"]
  expect summary_of(skipped) == "Total credit: 0.00\n"
}

test "a month with only idle time left has no price, and the report says why" {
  directions = each<Text?>(none, by_percentile, by_sample)
  samples = if directions is none { eight_rows } else { two_way_rows }
  (until, reason) = each(
    ("00:30", "every sample is discarded, and only idle time is left"),
    ("00:40", "there are no samples to rank"),
  )
  result = run(Case { ..idle, directions, disputes: [dispute("outage", "00:00", until)] }, samples)
  expect result.exit_code == 1
  expect result.stdout.contains("No corrected price: {reason}.\n")
  expect result.stdout.ends_with("Total credit: unknown\n")
}
