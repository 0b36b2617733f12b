// The list of disputes to press too, beside those that mattered in some month.
import server/scenarios
import ./command { Case, Sample, at, dispute, lines_of, month, rows, run, summary_of }
import ./traffic { february, february_rows }

with scenarios

test "a dispute that raises another month's price is offset" {
  // The outage lowers February's price. Alone it would raise March's, as it excuses a quiet slot.
  spike = dispute("spike", "00:15", "00:20")
  same_spike = dispute("same spike", "00:15", "00:20")
  outage = dispute("outage", "02-01T00:10", "03-01T00:05")
  case = Case { ..february, months: [month("02"), month("03")] }
  samples = february_rows + rows("a", [10, 20, 30, 40])
  expect run(case.disputing([spike, same_spike, outage]), samples).stdout
    .ends_with("affects another:\nspike\n\nTotal credit: 20.00\n")
  expect run(case.disputing([outage]), samples).stdout.ends_with("Total credit: 0.00\n")
  expect run(case.disputing([spike, outage]), samples).stdout.ends_with("Total credit: 20.00\n")
}

test "a dispute that only takes a price away isn't one to press too" {
  // Every slot of March and April has a row, except April's first.
  samples = rows("a", [10; 29 * 288])
    + rows("a", [90; 2 * 288], from: at("03-30T00:00"))
    + rows("a", [10; 30 * 288 - 1], from: at("04-01T00:05"))
  case = Case {
    percentile: 95,
    gap_rule: "refuse",
    months: [month("03", invoiced: 90), month("04", invoiced: 15)],
    disputes: [
      dispute("tests", "03-30T00:00", "04-01T01:00"),
      dispute("reset-1", "04-10T00:00", "04-10T00:05", :recover_samples([])),
      dispute("reset-2", "04-20T00:00", "04-20T00:05", :recover_samples([])),
    ],
  }

  result = run(case, samples)
  expect lines_of(result, "2026-03:", exit_code: 1) == ["credit 80.00"]
  expect result.stdout.contains("No corrected price: the gap rule refuses")
  verdicts = ["tests", "reset-1", "reset-2"]
    .flat_map(id => lines_of(result, id, exit_code: 1))
    .map(line => "{line.words().list()[2]}")
  expect verdicts == ["decisive", "unknown", "unknown", "unknown"]
  expect not result.stdout.contains("Press these too")
}

test "the three lists of disputes come in order, just before the total" {
  samples = rows("a", [10, 20, 30, 40]) + rows("a", [10, 20, 30, 40], from: at("04-01T00:00"))
  found = Sample { time: at("00:00"), bps: 10_000_000 }
  disputes = [
    dispute("spike", "04-01T00:15", "04-01T00:20"),
    dispute("same", "04-01T00:15", "04-01T00:20"),
    dispute("outage", "03-01T00:10", "04-01T00:05"),
    dispute("typo", "06-01T00:00", "06-01T01:00"),
    dispute("early", "02-28T23:00", "03-01T00:05", :recover_samples([found])),
  ]
  expected = """
    Press these too, as a dispute that mattered in one month affects another:
    spike

    Disputes that touch none of these months:
    typo

    Disputes that also reach outside these months, where the total doesn't count them:
    early

    Total credit: 10.00

    """
  result = run(Case { months: [month("03"), month("04")], disputes }, samples)
  expect lines_of(result, "2026-03:") == ["credit 10.00"]
  expect lines_of(result, "2026-04:") == ["credit 0.00"]
  expect summary_of(result) == expected
}
