// The cases and samples that the tests of several rules share. Rates are in Mbps.
import ./command { Case, at, dispute, month, rows }

// Four samples in February. They cost 60.00, or 40.00 once the last two are excused.
pub const february = Case {
  price_per_mbps: 2,
  months: [month("02")],
  disputes: [dispute("tests", "02-01T00:10", "02-01T00:20")],
}

pub const february_rows = rows("a", [10, 20, 30, 40], from: at("02-01T00:00"))
