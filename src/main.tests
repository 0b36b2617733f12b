// These tests run the real main on a simulated machine.
import random
import time
import server/scenarios { CommandResult, run_command, write_file }

const case_json = """
  \{
    "contract": \{"percentile": 75, "gap_rule": "skip", "tariff": \{"price_per_mbps": 2}},
    "links": ["a"],
    "months": [\{"month": "2026-02"}],
    "disputes": [\{
      "id": "tests", "links": ["a"], "from": "2026-02-01T00:10:00Z", "to": "2026-02-01T00:20:00Z",
      "remedy": "excuse"
    }]
  }
  """

const samples_csv = """
  link,time,bps
  a,2026-02-01T00:00:00Z,10000000
  a,2026-02-01T00:05:00Z,20000000
  a,2026-02-01T00:10:00Z,30000000
  a,2026-02-01T00:15:00Z,40000000

  """

fn with_tool(scene: fn()) {
  scenarios.run(
    main,
    autostart: false,
    files: [("case", case_json), ("samples", samples_csv)],
    scene,
  )
}

fn refused(message: Str) -> CommandResult {
  CommandResult { exit_code: 2, stderr: "rebill: {message}\n" }
}

test "a file that is missing is refused" with scenarios {
  with_tool(() => {
    expect run_command("case absent") == refused(`"absent": no such file or folder`)
  })
}

// A dispute over link a, whose times are in 2026.
fn dispute_json(id: Str, from: Str, to: Str, remedy: Str) -> Text {
  period = "\"from\": \"2026-{from}:00Z\", \"to\": \"2026-{to}:00Z\""
  "\{\"id\": \"{id}\", \"links\": [\"a\"], {period}, \"remedy\": {remedy}}"
}

// What a successful run prints after its months, which is any lists and then the total.
fn summary_of(result: CommandResult) -> Text {
  expect result.exit_code == 0 and result.stderr == ""
  blocks = result.stdout.split_text("\n\n").list()
  last_table = blocks.find_last_where(block => block.contains("  Price")) else panic("no table")
  blocks[last_table + 1..].join("\n\n")
}

const two_way_csv = """
  link,time,in_bps,out_bps
  a,2026-03-01T00:00:00Z,90000000,10000000
  a,2026-03-01T00:05:00Z,80000000,20000000
  a,2026-03-01T00:10:00Z,30000000,85000000
  a,2026-03-01T00:15:00Z,20000000,60000000
  a,2026-03-01T00:20:00Z,10000000,50000000
  a,2026-03-01T00:25:00Z,40000000,15000000

  """

// Each row of those samples, made again from its link and time, and its two rates.
fn rewritten_rows(rewrite: fn(Str, Str, Str) -> Text) -> Text {
  two_way_csv.lines()[1..]
    .map(line => {
      cells = line.split(',').list()
      rewrite("{cells[0]},{cells[1]}", cells[2], cells[3]) + "\n"
    })
    .join("")
}

const two_way_header = "link,time,in_bps,out_bps\n"

// A dispute over link a on 2026-03-01.
fn directed_json(id: Str, direction: Str?, from: Str, to: Str, remedy: Str = `"excuse"`) -> Text {
  dispute = dispute_json(id, "03-01T{from}", "03-01T{to}", remedy)
  named = direction else return dispute
  dispute.replace(`"remedy"`, "\"direction\": \"{named}\", \"remedy\"")
}

// Reopens March 2026 unless other months are given, at 1.00 for each Mbps.
fn run_march(
  term: Str?,
  disputes: [Text],
  samples: Str = two_way_csv,
  gap_rule: Str = "skip",
  links: Str = `["a"]`,
  excuse_rule: Str? = none,
  percentile: Int = 75,
  months: Str = `[{"month": "2026-03"}]`,
) -> CommandResult {
  directions = if term is some(name) { ", \"directions\": \"{name}\"" } else { "" }
  excuses = if excuse_rule is some(name) { ", \"excuse_rule\": \"{name}\"" } else { "" }
  write_file("samples", samples)
  write_file(
    "case",
    """
      \{
        "contract": \{
          "percentile": {percentile}, "gap_rule": "{gap_rule}",
          "tariff": \{"price_per_mbps": 1}{directions}{excuses}
        },
        "links": {links}, "months": {months}, "disputes": [{disputes.join(", ")}]
      }
      """,
  )
  run_command("case samples")
}

// The report's lines that begin with this word, without it. They have single spaces, and their
// times have just the hour and the minute.
fn rows_of(result: CommandResult, first: Str, exit_code: Int = 0) -> List<Text> {
  expect result.exit_code == exit_code and result.stderr == ""
  brief = result.stdout.replace("2026-03-01T", "").replace(":00Z", "")
  brief.lines()
    .filter_map(line => line.strip_prefix("{first} "))
    .map(rest => rest.words().list().join(" "))
}

const by_percentile = "higher_percentile"
const by_sample = "higher_sample"

test "a bill has each link's rate in the direction that set it" with scenarios {
  other = rewritten_rows((start, _, _) => "{start.replace("a,", "b,")},0,30000000")
  samples = two_way_csv + other
  pool = `["a", "b"]`
  with_tool(() => {
    expect rows_of(run_march(by_percentile, [], samples, links: pool), "corrected")
      == ["in 8922 0 6 1 00:05 80.000000", "out 8922 0 6 1 00:15 90.000000 90.00"]
    expect link_rates_of_last_run() == [60_000_000, 30_000_000]

    expect rows_of(run_march(by_sample, [], samples, links: pool), "corrected")
      == ["in 8922 0 6 1 00:00 90.000000 90.00"]
    expect link_rates_of_last_run() == [90_000_000, 0]
  })
}

// The report doesn't show these, but a caller of the library gets them.
fn link_rates_of_last_run() -> List<rebill.Rate> {
  file = case_file.parse(scenarios.read_file("case") else panic("not written"))
  samples = samples_for(file, scenarios.read_file("samples") else panic("not written"))
  case = Case(file.contract, links_for(file, samples.records), file.disputes)
  :priced(charge) = case.reopen(file.months[0].period).corrected.outcome else return []
  charge.link_rates
}

// The rates of the first eight slots of March, in Mbps.
const eight_in = [10, 20, 90, 80, 70, 30, 40, 60]

// When this slot of March 2026 starts.
fn march_time(slot: Int) -> Text {
  hour = slot % 288 / 12
  "2026-03-{(1 + slot / 288).zero_pad(2)}T{hour.zero_pad(2)}:{(slot % 12 * 5).zero_pad(2)}:00Z"
}

// Rows for the first slots of March, from rates in Mbps.
fn march_rows(link: Str, rates: [Int]) -> Text {
  List.filled_by(rates.size, at => "{link},{march_time(at)},{rates[at] * 1_000_000}\n").join("")
}

fn eight_csv() -> Text { "link,time,bps\n" + march_rows("a", eight_in) }

fn march_moment(seconds: Int) -> Moment { Moment.from_seconds(1_772_323_200 + seconds) }

// `rates` is "two rates" or "a negative rate", with any direction, and `time` is in 2026.
fn unusable(rates: Str, time: Str, link: Str = "a") -> CommandResult {
  refused(
    "in the samples: link \"{link}\" has {rates} for 2026-{time}:00Z. "
      + "An excuse or a recovery for that slot would let it pass"
  )
}

test "slots that a clock stamped twice can be recovered" with scenarios {
  samples = eight_csv() + "a,2026-03-01T00:10:00Z,11000000\na,2026-03-01T00:15:00Z,12000000\n"
  first = `{"time": "2026-03-01T00:10:00Z", "bps": 11000000}`
  second = `{"time": "2026-03-01T00:15:00Z", "bps": 12000000}`
  both =
    directed_json("clock", none, "00:10", "00:20", "\{\"recover_samples\": [{first}, {second}]}")
  one = directed_json("clock", none, "00:10", "00:15", "\{\"recover_samples\": [{first}]}")
  shift = directed_json("clock", none, "00:10", "00:20", `{"shift_minutes": 60}`)
  months = `[{"month": "2026-03", "invoiced": 70}]`
  with_tool(() => {
    result = run_march(none, [both], samples, months: months)
    expect rows_of(result, "original") == ["8922 0 6 1 00:35 60.000000 60.00"]
    expect rows_of(result, "corrected") == ["8920 0 8 2 00:30 40.000000 40.00"]
    expect rows_of(result, "clock") == ["00:10 00:20 decisive 40.00 60.00"]
    expect result.stdout.contains("The credit is against the invoice's 70.00")
    expect summary_of(result) == "Total credit: 30.00\n"

    expect run_march(none, [one], samples, months: months) == unusable("two rates", "03-01T00:15")
    expect run_march(none, [shift], samples, months: months) == unusable("two rates", "03-01T00:10")
  })
}

fn reset_at_peak(direction: Str?) -> Text { directed_json("reset", direction, "00:10", "00:15") }

test "a negative rate can be excused" with scenarios {
  samples = eight_csv().replace(",90000000", ",-90000000")
  with_tool(() => {
    result = run_march(none, [reset_at_peak(none)], samples)
    expect rows_of(result, "original") == ["8921 0 7 1 00:20 70.000000 70.00"]
    expect rows_of(result, "corrected") == ["8920 1 7 1 00:20 70.000000 70.00"]
    expect rows_of(result, "reset") == ["00:10 00:15 no_effect 70.00 70.00"]
    expect run_march(none, [], samples) == unusable("a negative rate", "03-01T00:10")
  })
}

// The eight rates are inbound, and outbound is 50 Mbps in each of their slots.
fn steady_out_csv() -> Text {
  two_way_header + march_rows("a", eight_in).replace("\n", ",50000000\n")
}

test "a negative rate has to be excused in its own direction" with scenarios {
  samples = steady_out_csv().replace(",90000000", ",-90000000")
  with_tool(() => {
    expect rows_of(run_march(by_percentile, [reset_at_peak("in")], samples), "corrected")
      == ["in 8920 1 7 1 00:20 70.000000 70.00", "out 8920 0 8 2 00:00 50.000000"]
    expect run_march(by_percentile, [reset_at_peak("out")], samples)
      == unusable("a negative inbound rate", "03-01T00:10")
  })
}

test "unusable rates don't stop a bill that they have no part in" with scenarios {
  samples = eight_csv()
    + "z,2026-03-01T00:00:00Z,-5000000\n"
    + "a,2026-02-28T23:55:00Z,1000000\na,2026-02-28T23:55:00Z,2000000\n"
  shift = dispute_json("clock", "02-28T23:55", "03-01T00:00", `{"shift_minutes": 60}`)
  with_tool(() => {
    expect run_march(none, [], samples) == run_march(none, [], eight_csv())
    expect run_march(none, [shift], samples) == unusable("two rates", "02-28T23:55")
  })
}

// Slots count from the start of March. Rates are in Mbps, with one for each of the file's columns.
data DrawnRow { link: Text, slot: Int, rates: List<Int?> }

// Without a shift, it's an excuse or an empty recovery. Without a column, it's for all of them.
data DrawnDispute { link: Text, column: Int?, from: Int, to: Int, shift: Int?, remedy: Text }

fn draw_rows(edit rng: random.Rng, columns: Int) -> List<DrawnRow> {
  var rows = List<DrawnRow>()
  for link in ["a", "b", "z"] {
    for slot in -3..3 {
      usual = List.filled_by(columns, _ => rng.below(9))
      odd: List<Int?> = [none, -1, 0, 9]
      for _ in 0..1 + rng.below(3) {
        rates =
          usual.map(rate => if rng.below(12 * columns) == 0 { odd[rng.below(4)] } else { rate })
        rows.push(DrawnRow { link, slot, rates })
      }
    }
  }

  rows
}

fn draw_dispute(edit rng: random.Rng, columns: Int) -> DrawnDispute {
  from = rng.below(6) - 4
  offset = rng.below(7) - 3
  kind = rng.below(3)
  remedies: List<Text> = [
    `"excuse"`,
    `{"recover_samples": []}`,
    "\{\"shift_minutes\": {offset * 5}}",
  ]
  DrawnDispute {
    link: ["a", "b"][rng.below(2)],
    column: if columns == 2 and (kind == 1 or rng.below(2) == 0) { rng.below(2) } else { none },
    from,
    to: from + 1 + rng.below(6),
    shift: if kind == 2 { offset } else { none },
    remedy: remedies[kind],
  }
}

fn slot_time(slot: Int) -> time.Timestamp { time.Timestamp.of(march_moment(slot * 300)) }

fn DrawnDispute.json(self, id: Int) -> Text {
  direction = if @column is some(at) { "\"direction\": \"{["in", "out"][at]}\"," } else { "" }
  """
    \{
      "id": "{id}", "links": ["{@link}"], {direction}
      "from": "{slot_time(@from)}", "to": "{slot_time(@to)}", "remedy": {@remedy}
    }
    """
}

fn drawn_csv(rows: [DrawnRow]) -> Text {
  var text: Text = if rows[0].rates.size == 1 { "link,time,bps\n" } else { two_way_header }
  for row in rows {
    cells = row.rates.map(rate => if rate is some(mbps) { "{mbps * 1_000_000}" } else { "" })
    text.add("{row.link},{slot_time(row.slot)},{cells.join(",")}\n")
  }

  text
}

// The ticket's three reasons to count an unusable slot as a gap, if just March is listed.
fn may_be_a_gap(row: DrawnRow, column: Int, disputes: [DrawnDispute]) -> Bool {
  covering = disputes.filter(
    dispute => dispute.link == row.link
      and (dispute.column is none or dispute.column == column)
      and dispute.from <= row.slot < dispute.to
  )
  is_brought_in = covering.any(dispute => dispute.shift is some(offset) and row.slot + offset >= 0)
  covering.any(dispute => dispute.shift is none)
    or (row.slot < 0 and not is_brought_in)
    or row.link == "z"
}

test "an unusable slot is billed as a gap or is refused, in any order of the rows" (seed: u32)
    with scenarios {
  var rng = random.new(seed)
  terms: List<Str?> = [none, by_percentile, by_sample]
  term = terms[rng.below(3)]
  columns = if term is none { 1 } else { 2 }
  var rows = draw_rows(edit rng, columns)
  disputes = List.filled_by(rng.below(5), _ => draw_dispute(edit rng, columns))

  var emptied = copy rows, refusals = List<CommandResult>()
  for at, row in rows {
    for column in 0..columns {
      rates = rows
        .filter(other => other.link == row.link and other.slot == row.slot)
        .filter_map(other => other.rates[column])
      if rates.all(rate => rate >= 0 and rate == rates[0]) { continue }
      emptied[at].rates[column] = none
      if may_be_a_gap(row, column, disputes) { continue }
      direction = if term is none { "" } else { ["inbound ", "outbound "][column] }
      is_negative = rates.any(rate => rate < 0)
      fault = if is_negative { "a negative {direction}rate" } else { "two {direction}rates" }
      refusals.push(unusable(fault, "{slot_time(row.slot)}"[5..16], row.link))
    }
  }

  entries = List.filled_by(disputes.size, at => disputes[at].json(at))
  pool = `["a", "b"]`
  with_tool(() => {
    result = run_march(term, entries, drawn_csv(rows), links: pool)
    if refusals.is_empty() {
      expect result == run_march(term, entries, drawn_csv(emptied), links: pool)
    } else {
      expect refusals.has(result)
    }

    rng.shuffle(edit rows)
    expect run_march(term, entries, drawn_csv(rows), links: pool) == result
  })
}

test "an unusable slot is weighed against every listed month, in any order" with scenarios {
  samples = eight_csv() + "a,2026-04-01T00:00:00Z,20000000\na,2026-04-01T00:05:00Z,-5000000\n"
  reset = dispute_json("reset", "04-01T00:05", "04-01T00:10", `"excuse"`)
  months = each(
    `[{"month": "2026-03"}, {"month": "2026-04"}]`,
    `[{"month": "2026-04"}, {"month": "2026-03"}]`,
  )
  with_tool(() => {
    expect rows_of(run_march(none, [], samples), "corrected")
      == ["8920 0 8 2 00:20 70.000000 70.00"]
    expect run_march(none, [], samples, months: months)
      == unusable("a negative rate", "04-01T00:05")

    excused = run_march(none, [reset], samples, months: months)
    expect rows_of(excused, "original").sorted()
      == ["8639 0 1 0 2026-04-01T00:00 20.000000 20.00", "8920 0 8 2 00:20 70.000000 70.00"]
    expect rows_of(excused, "corrected").sorted()
      == ["8638 1 1 0 2026-04-01T00:00 20.000000 20.00", "8920 0 8 2 00:20 70.000000 70.00"]
  })
}

test "the time zone decides whether an unusable slot is in a listed month" with scenarios {
  samples = eight_csv() + "a,2026-02-28T23:30:00Z,-5000000\n"
  in_amsterdam = `[{"month": "2026-03"}], "time_zone": "Europe/Amsterdam"`
  with_tool(() => {
    expect rows_of(run_march(none, [], samples), "corrected")
      == ["8920 0 8 2 00:20 70.000000 70.00"]
    expect run_march(none, [], samples, months: in_amsterdam)
      == unusable("a negative rate", "02-28T23:30")
  })
}

test "a refusal names the earliest slot of the first link and direction with one" with scenarios {
  var samples = copy two_way_header
  for slot in 0..8 {
    a_in = if slot == 1 { -1 } else { 10 }
    b_in = if slot is 4 | 6 { -1 } else { 10 }
    b_out = if slot == 2 { -1 } else { 10 }
    samples.add("a,{march_time(slot)},{a_in}000000,10000000\n")
    samples.add("b,{march_time(slot)},{b_in}000000,{b_out}000000\n")
  }

  with_tool(() => {
    expect run_march(by_sample, [], samples, links: `["b", "a"]`)
      == unusable("a negative inbound rate", "03-01T00:20", "b")
    expect run_march(by_sample, [], samples, links: `["a", "b"]`)
      == unusable("a negative inbound rate", "03-01T00:05", "a")
  })
}

test "a negative rate can be recovered from counters" with scenarios {
  samples = eight_csv().replace(",90000000", ",-90000000")
  first = `{"time": "2026-03-01T00:10:00Z", "octets": 0}`
  second = `{"time": "2026-03-01T00:15:00Z", "octets": 937500000}`
  reset =
    directed_json("reset", none, "00:10", "00:15", "\{\"recover_counters\": [{first}, {second}]}")
  with_tool(() => {
    result = run_march(none, [reset], samples)
    expect rows_of(result, "original") == ["8921 0 7 1 00:20 70.000000 70.00"]
    expect rows_of(result, "corrected") == ["8920 0 8 2 00:35 60.000000 60.00"]
    expect rows_of(result, "reset") == ["00:10 00:15 decisive 60.00 70.00"]
    expect summary_of(result) == "Total credit: 10.00\n"
  })
}

test "an unusable slot is refused before a dispute over a link that isn't billed" with scenarios {
  stray = directed_json("x", none, "00:00", "00:05").replace(`["a"]`, `["q"]`)
  with_tool(() => {
    expect run_march(none, [stray], eight_csv().replace(",90000000", ",-90000000"))
      == unusable("a negative rate", "03-01T00:10")
    expect run_march(none, [stray], eight_csv())
      == refused(`in the case: dispute "x" names a link that the contract doesn't bill`)
  })
}
