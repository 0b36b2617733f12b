// The lists of disputes that touch none of the listed months, or also reach outside them.
import server/scenarios
import ./command { Case, Dispute, at, dispute, month, outside_heading, rows, run, summary_of }
import ./traffic { february, february_rows, month_end, month_end_rows }

with scenarios

fn summary_for(months: [Str], disputes: [Dispute], samples: Str = month_end_rows) -> Text {
  summary_of(run(Case { ..month_end, months: months.map(name => month(name)), disputes }, samples))
}

test "a dispute that touches no month is pointed out" {
  year = 365 * 24h
  tests = february.disputes[0]
  last_year = Dispute { ..tests, from: at("02-01T00:10", -year), to: at("02-01T00:20", -year) }
  expect run(february.disputing([last_year]), february_rows).stdout
    .ends_with("none of these months:\ntests\n\nTotal credit: 0.00\n")
}

test "a shift is pointed out unless both of its months are listed" {
  clock = dispute("clock", "03-31T23:55", "04-01T00:00", :shift_minutes(5))
  listed = "{outside_heading}\nclock\n\n"
  expect summary_for(["03"], [clock]) == "{listed}Total credit: 50.00\n"
  expect summary_for(["04"], [clock]) == "{listed}Total credit: -70.00\n"
  expect summary_for(["03", "04"], [clock]) == "Total credit: -20.00\n"
  expect summary_for(["04", "03"], [clock]) == "Total credit: -20.00\n"
}

test "an excuse that runs past the months is listed after one that touches none" {
  inside = dispute("tests", "03-31T23:55", "04-01T00:00")
  longer = dispute("tests", "03-31T23:55", "04-01T00:05")
  typo = dispute("typo", "06-01T00:00", "06-01T01:00")
  ending = "{outside_heading}\ntests\n\nTotal credit: 50.00\n"
  expect summary_for(["03"], [inside]) == "Total credit: 50.00\n"
  expect summary_for(["03"], [longer]) == ending
  expect summary_for(["03"], [longer, typo])
    == "Disputes that touch none of these months:\ntypo\n\n{ending}"
}

test "an excuse reaches the month between its ends, but a shift skips it" {
  samples = month_end_rows + rows("a", [30, 5], from: at("05-01T00:00"))
  excuse = dispute("tests", "03-31T23:55", "05-01T00:05")
  shift = dispute("clock", "03-31T23:55", "04-01T00:00", :shift_minutes(43215))
  expect summary_for(["03", "05"], [excuse], samples)
    == "{outside_heading}\ntests\n\nTotal credit: 75.00\n"
  expect summary_for(["03", "05"], [shift], samples) == "Total credit: -10.00\n"
}

test "disputes that reach outside are in the case's order, even with no effect" {
  struck = dispute("struck", "02-28T23:55", "00:05", :recover_samples([]))
  quiet = dispute("quiet", "02-01T00:00", "03-02T00:00")
  expect summary_for(["03"], [struck, quiet])
    == "{outside_heading}\nstruck\nquiet\n\nTotal credit: 0.00\n"
}
