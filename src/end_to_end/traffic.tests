// The cases and samples that the tests of several rules share. Rates are in Mbps.
import ./command { Case, at, dispute, month, rows }

// Four samples in February. They cost 60.00, or 40.00 once the last two are excused.
pub const february = Case {
  price_per_mbps: 2,
  months: [month("02")],
  disputes: [dispute("tests", "02-01T00:10", "02-01T00:20")],
}

pub const february_rows = rows("a", [10, 20, 30, 40], from: at("02-01T00:00"))

// A month costs as much as its highest sample, which here is 90.00 for March and 20.00 for April.
pub const month_end = Case { percentile: 100 }

pub const month_end_rows =
  rows("a", [10, 40, 90], from: at("03-31T23:45")) + rows("a", [20], from: at("04-01T00:05"))

// The first six slots of March, in each direction.
pub const six_in: List<Int?> = [90, 80, 30, 20, 10, 40]
pub const six_out: List<Int?> = [10, 20, 85, 60, 50, 15]

// The first eight slots of March, which cost 70.00 under a plain `Case {}`.
pub const eight: List<Int?> = [10, 20, 90, 80, 70, 30, 40, 60]
