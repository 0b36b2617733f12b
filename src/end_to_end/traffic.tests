// The cases and samples that the tests of several rules share. Rates are in Mbps.
import ./command { Case, at, dispute, month, rows }

// Four samples in February. They cost 60.00, or 40.00 once the last two are excused.
pub const february = Case {
  price_per_mbps: 2,
  months: [month("02")],
  disputes: [dispute("tests", "02-01T00:10", "02-01T00:20")],
}

pub const february_rows = rows("a", [10, 20, 30, 40], from: at("02-01T00:00"))

// A month costs as much as its highest sample, which here is 90.00 for March and 20.00 for April.
pub const month_end = Case { percentile: 100 }

pub const month_end_rows =
  rows("a", [10, 40, 90], from: at("03-31T23:45")) + rows("a", [20], from: at("04-01T00:05"))
