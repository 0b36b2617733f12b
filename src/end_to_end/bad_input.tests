// Files that are refused, such as one that's cut short. Slots with bad rates are in unusable_slots.
import server/scenarios
import ./command {
  Case, at, by_percentile, by_sample, lines_of, one_way_header, refused, rows, run, run_on_file,
  summary_of, unusable,
}
import ./traffic { eight, february, february_rows, month_end, month_end_rows }

with scenarios

const cut_short = "in the samples: the last line has no line ending, so the file may be cut short."
  + " If it's whole, add the line ending"

test "bad input is refused, and no report is printed" {
  expect run(Case { ..february, links: ["a", "a"] }, february_rows)
    == refused(`in the case: link "a" is listed twice`)
  expect run(Case { ..february, percentile: 101 }, february_rows)
    == refused(`in the case: "contract.percentile": must be above 0 and at most 100`)
  expect run(february, february_rows.replace("a,", "b,"))
    == refused(`in the samples: link "a" has no rows`)
  expect run(february, february_rows.replace("00:15", "00:05"))
    == unusable("two rates", at("02-01T00:05"))
}

test "of several faults, the one that's met first in reading the files is named" {
  pool = Case { links: ["a", "b"] }
  negative = "{one_way_header}{rows("a", [-1])}"
  bad_row = "{negative}a,2026-03-01T00:05:00Z,x\n"
  cut = "{bad_row}a,2026"
  expect run_on_file(Case { ..pool, percentile: 101 }, cut).stderr.contains("in the case")
  expect run_on_file(pool, cut) == refused(cut_short)
  expect run_on_file(pool, bad_row).stderr.ends_with("on line 3\n")
  expect run_on_file(pool, negative) == refused(`in the samples: link "b" has no rows`)
}

// The busiest of March's rows, which is on line 4, names this link.
fn with_peak_on(link: Str) -> Text {
  month_end_rows.replace("a,2026-03-31T23:55", "{link},2026-03-31T23:55")
}

test "a link with a stray space doesn't lose its sample" {
  expect run(month_end, with_peak_on(each("a ", "", "\ta", "other ")))
    == refused(`in the samples: link: can't be empty, or begin or end with white space, on line 4`)
}

test "a row for another link is ignored" {
  result = run(month_end, with_peak_on(each("other", "other link")))
  expect summary_of(result) == "Total credit: 0.00\n"
  expect result.stdout.count("  40.00\n") == 2
}

test "a samples file that was cut short isn't billed" {
  case = Case { gap_rule: "previous" }
  whole = "{one_way_header}{rows("a", eight)}"
  for file in [whole, whole.replace("\n", "\r\n")] {
    expect lines_of(run_on_file(case, file), "corrected")
      == ["8920 0 8928 2232 00:35 60.000000 60.00"]
  }

  for lost in [4, 1] {
    expect run_on_file(case, whole[..whole.size - lost]) == refused(cut_short)
  }
}

test "a file that's cut at any byte is refused, unless that's between lines" {
  // The first link's name has a character of two bytes.
  (directions, lines) = each<(Text?, [Str])>(
    (none, ["link,time,bps", "é,2026-03-01T00:00:00Z,1", "a,2026-03-01T00:00:00Z,25"]),
    (by_sample, ["link,in_bps,out_bps,time", "a,1,25,2026-03-01T00:00:00Z"]),
    (by_percentile, ["time,link,in_bps,out_bps", `2026-03-01T00:00:00Z,a,"1",25`]),
  )
  ending = each("\n", "\r\n")
  case = Case { directions }
  whole = lines.map(line => "{line}{ending}").join("")
  expect run_on_file(case, whole).exit_code == 0
  for size in 1..whole.size {
    is_between_lines = whole[size - 1] == '\n'
    expect (run_on_file(case, whole.bytes[..size]) == refused(cut_short)) == not is_between_lines
  }
}

test "a samples file in another encoding isn't taken to be cut short" {
  utf16: List<u8> = [0xff, 0xfe, 'a', 0, '\n', 0]
  expect run_on_file(february, utf16) == refused(`"samples": it isn't UTF-8 text`)
}
