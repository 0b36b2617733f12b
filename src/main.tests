// Most of the command's tests are in end_to_end/, with a file for each kind of rule.
import server/scenarios { run_command }
import ./end_to_end/command { by_percentile, by_sample, refused, rows, two_way_header }
import ./end_to_end/traffic { february, six_in, six_out }

test "a file that's missing is refused" with scenarios {
  scenarios.run(main, autostart: false, files: [("case", february.file())], () => {
    expect run_command("case absent") == refused(`"absent": no such file or folder`)
  })
}

// The report doesn't show these, but a caller of the library gets them.
test "a bill has each link's rate in the direction that set it" {
  (directions, rates) =
    each((by_percentile, [60_000_000, 30_000_000]), (by_sample, [90_000_000, 0]))
  file = case_file.parse(command.Case { directions, links: ["a", "b"] }.file())
  pool = rows("a", six_in, out: six_out) + rows("b", [0; 6], out: [30; 6])
  samples = samples_for(file, "{two_way_header}{pool}")
  case = Case(file.contract, links_for(file, samples.records), file.disputes)
  :priced(charge) = case.reopen(file.months[0].period).corrected.outcome else panic("no price")
  expect charge.link_rates == rates
}
