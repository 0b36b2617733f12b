// Each month's credit and notes, and the total.
import server/scenarios { CommandResult }
import ./command { Case, Sample, at, dispute, month, rows, run, summary_of }
import ./traffic { february, february_rows }

with scenarios

test "the report has both bills, the credit and the verdicts" {
  expected = """
    2026-02: credit 20.00

    Bill       Missing  Excused  Ranked  Discarded  Set at                     Mbps  Price
    original      8060        0       4          1  2026-02-01T00:10:00Z  30.000000  60.00
    corrected     8060        2       2          0  2026-02-01T00:05:00Z  20.000000  40.00

    Dispute  From                  To                    Verdict   Price alone  Price without
    tests    2026-02-01T00:10:00Z  2026-02-01T00:20:00Z  decisive        40.00          60.00

    Total credit: 20.00

    """
  expect run(february, february_rows) == CommandResult { stdout: expected }
}

test "a month with no price has no credit, and nor has the total" {
  result = run(Case { ..february, months: [month("02"), month("03")] }, february_rows)
  expect result.exit_code == 1
  expect result.stdout.starts_with("2026-02: credit 20.00\n")
  expect result.stdout.contains("2026-03: credit unknown\n")
  expect result.stdout.contains("No corrected price: there are no samples to rank.\n")
  expect result.stdout.ends_with("Total credit: unknown\n")
}

test "a month that only has a corrected price has no credit, wherever it's listed" {
  found = Sample { time: at("01-01T00:10"), bps: 5_000_000 }
  recovery = dispute("tests", "01-01T00:10", "01-01T00:20", :recover_samples([found]))
  case = Case { ..february, months: [month("01"), month("02")], disputes: [recovery] }
  result = run(case, february_rows)
  expect result.exit_code == 1
  expect result.stdout.starts_with("2026-01: credit unknown\n")
  expect result.stdout.contains("No original price: there are no samples to rank.\n")
  expect not result.stdout.contains("No corrected price")
  expect result.stdout.ends_with("Total credit: unknown\n")
}

test "an invoice that the samples reproduce gets no remark" {
  expect run(Case { ..february, months: [month("02", invoiced: 60)] }, february_rows)
    == run(february, february_rows)
}

test "an invoice that the samples don't reproduce is pointed out" {
  printed = run(Case { ..february, months: [month("02", invoiced: 35)] }, february_rows).stdout
  expect printed.starts_with("2026-02: credit -5.00\n")
  expect printed.contains("the invoice's 35.00, which the samples don't reproduce")
}

test "a month in which more is owed lowers the total" {
  case = Case { ..february, months: [month("02"), month("03", invoiced: 70)] }
  result = run(case, february_rows + rows("a", [50]))
  expect result.exit_code == 0
  expect result.stdout.starts_with("2026-02: credit 20.00\n")
  expect result.stdout.contains("2026-03: credit -30.00\n")
  expect result.stdout.ends_with("Total credit: -10.00\n")
}

test "a total is only too large if the whole sum is" {
  // February's credit is 40.00 under the largest amount, March's is 100.00 and April's is -100.00.
  months = [
    month("02", invoiced: 92233720368547758.07),
    month("03", invoiced: 100),
    month("04", invoiced: 0),
  ]
  samples = february_rows + rows("a", [0]) + rows("a", [50], from: at("04-01T00:00"))
  expect run(Case { ..february, months: months[..2] }, samples).stdout
    .ends_with("Total credit: too large to add up\n")
  expect run(Case { ..february, months }, samples).stdout
    .ends_with("Total credit: 92233720368547718.07\n")
}

test "a month's notes come in order, and only the count of samples has a comma" {
  samples =
    rows("a", [10; 2880], from: at("00:00", -2s)) + rows("b", [5; 2880], from: at("00:00", 149s))
  clock = dispute("clock", "00:00", "03-06T00:00", :shift_minutes(7200))
  case = Case { links: ["a", "b"], months: [month("03", invoiced: 20)], disputes: [clock] }
  result = run(case, samples)
  lines = result.stdout.split_text("\n\n").list()[1].lines()
  expect lines[1].ends_with("  15.00") and lines[2].ends_with("  15.00")
  expect lines[3..] == [
    "The credit is against the invoice's 20.00, which the samples don't reproduce.",
    "Shifts overwrote 1,440 recorded samples. Check their periods and offsets.",
    "Pooled samples are stamped over 150 seconds apart in 2880 slots. Check the links' clocks.",
  ]
  expect summary_of(result) == "Total credit: 5.00\n"
}
