// Which samples an excuse, a shift or a recovery covers, and which counter readings are of use.
import server/scenarios
import ./command { Dispute, Reading, Remedy, at, dispute, refused, rows, run, summary_of }
import ./traffic { february, february_rows, month_end, month_end_rows }

with scenarios

test "an excuse goes by slots, and by the true time after shifts" {
  samples = month_end_rows + rows("a", [100], from: at("00:13"))
  before = dispute("tests", "00:10", "00:15")
  after = dispute("tests", "00:15", "00:20")
  clock = dispute("clock", "00:15", "00:20", :shift_minutes(-5))
  expect summary_of(run(month_end.disputing([before]), samples)) == "Total credit: 0.00\n"
  expect summary_of(run(month_end.disputing([after]), samples)) == "Total credit: 10.00\n"
  expect summary_of(run(month_end.disputing([before, clock]), samples)) == "Total credit: 10.00\n"
  expect summary_of(run(month_end.disputing([after, clock]), samples)) == "Total credit: 0.00\n"
}

test "a shift that overwrites samples is pointed out" {
  shift = dispute("tests", "02-01T00:10", "02-01T00:20", :shift_minutes(-5))
  expect run(february.disputing([shift]), february_rows).stdout
    .contains("Shifts overwrote 1 recorded sample.")
}

test "a shift or a recovery doesn't take a sample from outside its period" {
  // The poller runs two seconds early. The dispute is for just the last sample, by its own stamp.
  samples =
    rows("a", [10, 20], from: at("02-01T00:00")) + rows("a", [30, 40], from: at("02-01T00:10", -2s))
  remedy = each<Remedy>(:shift_minutes(-60), :recover_samples([]))
  rounded = dispute("tests", "02-01T00:15", "02-01T00:20", remedy)
  by_stamp = Dispute { ..rounded, from: at("02-01T00:15", -2s) }
  problem = `dispute "tests" barely reaches the slot at 2026-02-01T00:10:00Z`
  expect run(february.disputing([by_stamp]), samples)
    == refused("in the case: {problem}, so round its times to five minutes")
  expect run(february.disputing([rounded]), samples).stdout.ends_with("Total credit: 0.00\n")
}

// Recovers the end of March.
fn run_recovery(from: Str, remedy: Remedy) -> scenarios.CommandResult {
  run(month_end.disputing([dispute("reset", from, "04-01T00:00", remedy)]), month_end_rows)
}

const useless_readings =
  `in the case: dispute "reset" needs a counter reading at both ends of a slot`
    + " of its period, at least 2.5 but under 7.5 minutes apart"

test "counter readings that say nothing about any slot earn no credit" {
  readings = [
    Reading { time: at("03-31T23:50"), octets: 0 },
    Reading { time: at("04-01T00:00"), octets: 4_875_000_000 },
  ]
  expect run_recovery("03-31T23:50", :recover_counters(readings[..each(2, 1, 0)]))
    == refused(useless_readings)
}

test "one slot with a counter reading at both ends is enough" {
  readings = [
    Reading { time: at("03-31T23:50"), octets: 0 },
    Reading { time: at("03-31T23:55"), octets: 1_500_000_000 },
    Reading { time: at("04-01T00:00"), octets: 4_875_000_000 },
  ]
  both_slots = run_recovery("03-31T23:50", :recover_counters(readings))
  one_slot = run_recovery("03-31T23:50", :recover_counters(readings[..2]))
  expect summary_of(both_slots) == "Total credit: 0.00\n"
  expect summary_of(one_slot) == "Total credit: 50.00\n"
}

test "a counter that went down leaves a gap, but only if that was in the period" {
  inside = Remedy.recover_counters([
    Reading { time: at("03-31T23:55"), octets: 5000 },
    Reading { time: at("04-01T00:00"), octets: 100 },
  ])
  day_before = Remedy.recover_counters([
    Reading { time: at("03-30T23:55"), octets: 5000 },
    Reading { time: at("03-31T00:00"), octets: 100 },
  ])
  expect summary_of(run_recovery("03-31T23:55", inside)) == "Total credit: 50.00\n"
  expect summary_of(run_recovery("03-31T23:55", :recover_samples([]))) == "Total credit: 50.00\n"
  expect run_recovery("03-31T23:55", day_before) == refused(useless_readings)
}
