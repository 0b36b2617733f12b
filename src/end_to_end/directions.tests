// Contracts that bill the busier of inbound and outbound traffic.
import server/scenarios { CommandResult }
import ./command {
  Case, Dispute, Reading, Remedy, Sample, at, by_percentile, by_sample, dispute, lines_of,
  one_way_header, refused, row, rows, run, run_on_file, summary_of, unusable,
}
import ./traffic { eight, six_in, six_out }

with scenarios

const percentiles = Case { directions: by_percentile }
const higher_sample = Case { directions: by_sample }
const six_rows = rows("a", six_in, out: six_out)

// This excuses the two busiest inbound slots.
const tests_in = dispute("tests", "00:00", "00:10", direction: "in")
const tests_both = Dispute { ..tests_in, direction: none }

test "the higher percentile has a row for each direction, and a price in one" {
  expected = """
    2026-03: credit 20.00

    Bill       Direction  Missing  Excused  Ranked  Discarded  Set at                     Mbps  Price
    original   in            8922        0       6          1  2026-03-01T00:05:00Z  80.000000  80.00
    original   out           8922        0       6          1  2026-03-01T00:15:00Z  60.000000
    corrected  in            8922        2       4          1  2026-03-01T00:10:00Z  30.000000
    corrected  out           8922        0       6          1  2026-03-01T00:15:00Z  60.000000  60.00

    Dispute  Direction  From                  To                    Verdict   Price alone  Price without
    tests    in         2026-03-01T00:00:00Z  2026-03-01T00:10:00Z  decisive        60.00          80.00

    Total credit: 20.00

    """
  expect run(percentiles.disputing([tests_in]), six_rows) == CommandResult { stdout: expected }
}

test "the higher sample has one row, and excuses a slot only if both directions do" {
  one = run(higher_sample.disputing([tests_in]), six_rows)
  expect lines_of(one, "original") == ["out 8922 0 6 1 00:10 85.000000 85.00"]
  expect lines_of(one, "corrected") == ["out 8922 0 6 1 00:15 60.000000 60.00"]
  expect summary_of(one) == "Total credit: 25.00\n"

  both = run(higher_sample.disputing([tests_both]), six_rows)
  expect lines_of(both, "corrected") == ["out 8922 2 4 1 00:15 60.000000 60.00"]
  expect lines_of(both, "tests") == ["both 00:00 00:10 decisive 60.00 85.00"]
  expect summary_of(both) == "Total credit: 25.00\n"
}

test "each term bills its own rate, whether a slot's two rates share a row or not" {
  split = rows("a", six_in, out: [none; 6]) + rows("a", [none; 6], out: six_out)
  samples = each(six_rows, split)
  expect lines_of(run(percentiles, samples), "corrected")
    == ["in 8922 0 6 1 00:05 80.000000 80.00", "out 8922 0 6 1 00:15 60.000000"]
  expect lines_of(run(higher_sample, samples), "corrected")
    == ["out 8922 0 6 1 00:10 85.000000 85.00"]
}

test "equal directions are billed as inbound" {
  samples = rows("a", six_in, out: six_in)
  billed = "in 8922 0 6 1 00:05 80.000000 80.00"
  expect lines_of(run(percentiles, samples), "corrected")
    == [billed, "out 8922 0 6 1 00:05 80.000000"]
  expect lines_of(run(higher_sample, samples), "corrected") == [billed]
}

test "links are pooled in each direction before the higher is chosen" {
  samples = six_rows + rows("b", [0; 6], out: [30; 6])
  expect lines_of(run(Case { ..percentiles, links: ["a", "b"] }, samples), "corrected")
    == ["in 8922 0 6 1 00:05 80.000000", "out 8922 0 6 1 00:15 90.000000 90.00"]
  expect lines_of(run(Case { ..higher_sample, links: ["a", "b"] }, samples), "corrected")
    == ["in 8922 0 6 1 00:00 90.000000 90.00"]
}

test "an empty cell follows the gap rule, even if the other direction is excused" {
  samples = rows("a", six_in, out: [none, 20, 85, 60, 50, 15])
  expect lines_of(run(percentiles, samples), "corrected")
    == ["in 8922 0 6 1 00:05 80.000000 80.00", "out 8923 0 5 1 00:15 60.000000"]
  expect lines_of(run(higher_sample, samples), "corrected")
    == ["in 8923 0 5 1 00:05 80.000000 80.00"]

  excused = run(higher_sample.disputing([tests_in]), samples)
  expect lines_of(excused, "corrected") == ["out 8923 0 5 1 00:15 60.000000 60.00"]
  expect summary_of(excused) == "Total credit: 20.00\n"

  expect lines_of(run(Case { ..percentiles, gap_rule: "previous" }, samples), "corrected")
    == ["in 8922 0 8928 2232 00:25 40.000000 40.00", "out 8923 0 8928 2232 00:25 15.000000"]
  expect lines_of(run(Case { ..higher_sample, gap_rule: "previous" }, samples), "corrected")
    == ["in 8923 0 8928 2232 00:25 40.000000 40.00"]
}

test "a direction with no samples leaves the month without a price" {
  samples = rows("a", six_in, out: [none; 6])
  apart = run(percentiles, samples)
  higher = run(higher_sample, samples)
  for bill in ["original", "corrected"] {
    expect lines_of(apart, bill, exit_code: 1) == ["in 8922 0 6 1 00:05 80.000000", "out 8928 0"]
    expect lines_of(higher, bill, exit_code: 1) == ["- 8928 0"]
    note = "No {bill} price: there are no samples to rank"
    expect apart.stdout.contains("{note} (outbound).\n")
    expect higher.stdout.contains("{note}.\n")
  }
}

test "the report says which direction has no samples to rank" {
  (direction, ending) =
    each<(Text?, Str)>(("in", " (inbound)."), ("out", " (outbound)."), (none, "."))
  march = dispute("march", "03-01T00:00", "04-01T00:00", :excuse, direction)
  result = run(percentiles.disputing([march]), rows("a", eight, out: [50; 8]))
  expect lines_of(result, "No", exit_code: 1)
    == ["corrected price: there are no samples to rank{ending}"]
}

test "a dispute over the quieter direction only matters beside one over the other" {
  backup = dispute("backup", "00:10", "00:20", direction: "out")
  alone = run(percentiles.disputing([backup]), six_rows)
  expect lines_of(alone, "backup") == ["out 00:10 00:20 no_effect 80.00 80.00"]
  expect summary_of(alone) == "Total credit: 0.00\n"

  together = run(percentiles.disputing([tests_in, backup]), six_rows)
  expect lines_of(together, "tests") == ["in 00:00 00:10 decisive 60.00 80.00"]
  expect lines_of(together, "backup") == ["out 00:10 00:20 decisive 80.00 60.00"]
  expect summary_of(together) == "Total credit: 50.00\n"

  higher = run(higher_sample.disputing([tests_in, backup]), six_rows)
  expect lines_of(higher, "corrected") == ["in 8922 0 6 1 00:25 40.000000 40.00"]
  expect summary_of(higher) == "Total credit: 45.00\n"
}

test "a shift moves and overwrites the direction that it names, or else both" {
  both = dispute("clock", "00:10", "00:15", :shift_minutes(-10))
  outbound = Dispute { ..both, direction: "out" }
  (case, clock, lost, credit) = each(
    (percentiles, outbound, "1 recorded sample", "0.00"),
    (higher_sample, outbound, "1 recorded sample", "5.00"),
    (percentiles, both, "2 recorded samples", "20.00"),
    (higher_sample, both, "2 recorded samples", "5.00"),
  )
  result = run(case.disputing([clock]), six_rows)
  expect result.stdout.contains("Shifts overwrote {lost}.")
  expect summary_of(result) == "Total credit: {credit}\n"
}

test "each direction of a slot has its own recovery, which has to name it" {
  found = Sample { time: at("00:05"), bps: 25_000_000 }
  log = dispute("log", "00:05", "00:10", :recover_samples([found]), "in")
  counters = Remedy.recover_counters([
    Reading { time: at("00:05"), octets: 0 },
    Reading { time: at("00:10"), octets: 2_812_500_000 },
  ])
  reset = dispute("reset", "00:05", "00:10", counters)
  case = each(percentiles, higher_sample)
  result = run(case.disputing([log, Dispute { ..reset, direction: "out" }]), six_rows)
  if case == percentiles {
    expect lines_of(result, "corrected")[1] == "out 8922 0 6 1 00:05 75.000000 75.00"
    expect summary_of(result) == "Total credit: 5.00\n"
  } else {
    expect summary_of(result) == "Total credit: 0.00\n"
  }

  expect run(case.disputing([log, Dispute { ..reset, direction: "in" }]), six_rows)
    == refused(`in the case: disputes "log" and "reset" correct the same slot`)
  expect run(case.disputing([reset]), six_rows)
    == refused(`in the case: dispute "reset" has to name the direction that it recovers`)
}

test "samples that contradict or lack a direction are refused, as is an unknown term" {
  case = each(percentiles, higher_sample)
  expect run(case, six_rows + row("a", at("00:00"), [90, 11]))
    == unusable("two outbound rates", at("00:00"))
  expect run_on_file(case, "{one_way_header}{rows("a", six_in)}") == refused(
    `in the samples: in_bps: there's no column with this name (no field matches 'bps'), on line 2`
  )
  expect run(Case { directions: "sum" }, six_rows)
    == refused(`in the case: "contract.directions": must be higher_percentile or higher_sample`)
}

test "without directions, a dispute can't name one, and the report has none" {
  expect run(Case { disputes: [tests_in] }, rows("a", six_in)) == refused(
    "in the case: dispute \"tests\" names a direction, but the contract has no `directions`"
  )

  result = run(Case { disputes: [tests_both] }, rows("a", six_in))
  expect lines_of(result, "corrected") == ["8922 2 4 1 00:10 30.000000 30.00"]
  expect lines_of(result, "tests") == ["00:00 00:10 decisive 30.00 80.00"]
  expect summary_of(result) == "Total credit: 50.00\n"
}
