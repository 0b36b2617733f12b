// Most of the command's tests are in end_to_end/, with a file for each kind of rule.
import system { FakeDisk }
import server/scenarios { run_command }
import ./end_to_end/command { by_percentile, by_sample, refused, rows, two_way_header }
import ./end_to_end/traffic { february, six_in, six_out }

test "a file that's missing is refused" with scenarios {
  scenarios.run(main, autostart: false, files: [("case", february.file())], () => {
    expect run_command("case absent") == refused(`"absent": no such file or folder`)
  })
}

// The report doesn't show these, but a caller of the library gets them.
test "a bill has each link's rate in the direction that set it"
    with Fs, Disk, FileInfo, FileControl = FakeDisk.new() {
  (directions, rates) =
    each((by_percentile, [60_000_000, 30_000_000]), (by_sample, [90_000_000, 0]))
  pool = rows("a", six_in, out: six_out) + rows("b", [0; 6], out: [30; 6])
  io.save("case", command.Case { directions, links: ["a", "b"] }.file())
  io.save("samples", "{two_way_header}{pool}")
  outcome = reopen_months("case", "samples").months[0].rebill.corrected.outcome
  expect outcome is :priced(charge) and charge.link_rates == rates
}
