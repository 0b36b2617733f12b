// The helpers for this folder's tests, which run the real main on a simulated machine. A test
// describes a `Case`, writes its samples with `rows`, and passes both to `run`.
import json { Json }
import time { Timestamp }
import server/scenarios { CommandResult, run_command }
import ../main

// ## Times

// A time in UTC, such as "00:10" on March 1 of 2026, or "04-01T00:10" on another day of that year.
pub fn at(time: Str, later: Duration = 0s) -> Timestamp {
  day_and_time = if time.contains("T") { time } else { "03-01T{time}" }
  parsed = Timestamp.parse("2026-{day_and_time}:00Z") catch _ { panic("that isn't a time") }
  Timestamp.of(parsed.moment() + later)
}

// ## The case file

// A term that's none is left out of the file.
pub data Case {
  percentile: Int = 75,
  gap_rule: Text = "skip",
  price_per_mbps: Int = 1,
  directions: Text? = none,
  excuse_rule: Text? = none,
  links: List<Text> = ["a"],
  time_zone: Text? = none,
  months: List<Month> = [month("03")],
  disputes: List<Dispute> = [],
}

pub const by_percentile = "higher_percentile"
pub const by_sample = "higher_sample"

pub type Money = Decimal(2)
pub data Month { month: Text, invoiced: Money? }

// A month of 2026.
pub fn month(number: Str, invoiced: Money? = none) -> Month {
  Month { month: "2026-{number}", invoiced }
}

pub data Dispute {
  id: Text,
  links: List<Text>,
  direction: Text?,
  from: Timestamp,
  to: Timestamp,
  remedy: Remedy,
}

pub type Remedy =
  | excuse
  | shift_minutes(Int)
  | recover_samples(List<Sample>)
  | recover_counters(List<Reading>)

pub data Sample { time: Timestamp, bps: Int }
pub data Reading { time: Timestamp, octets: Int }

// A dispute over link a, between two times that are written as for `at`.
pub fn dispute(
  id: Str,
  from: Str,
  to: Str,
  remedy: Remedy = :excuse,
  direction: Text? = none,
) -> Dispute {
  Dispute { id, links: ["a"], direction, from: at(from), to: at(to), remedy }
}

pub fn Case.disputing(self, disputes: [Dispute]) -> Case { Case { ..self, disputes } }

// The file's layout is written out again here, so that a slip in case_file's can't change both.
data Document is Json {
  contract: Contract,
  links: List<Text>,
  time_zone: Text?,
  months: List<Month>,
  disputes: List<Dispute>,
}

data Contract {
  percentile: Int,
  gap_rule: Text,
  tariff: Tariff,
  directions: Text?,
  excuse_rule: Text?,
}

data Tariff { price_per_mbps: Int }

pub fn Case.file(self) -> Text {
  contract = Contract {
    percentile: @percentile,
    gap_rule: @gap_rule,
    tariff: Tariff { price_per_mbps: @price_per_mbps },
    directions: @directions,
    excuse_rule: @excuse_rule,
  }

  json.encode(Document {
    contract,
    links: @links,
    time_zone: @time_zone,
    months: @months,
    disputes: @disputes,
  })
}

// ## The samples file

pub const one_way_header = "link,time,bps\n"
pub const two_way_header = "link,time,in_bps,out_bps\n"

// One row, with a cell for each of these rates. A none leaves its cell empty.
pub fn row(link: Str, time: Timestamp, mbps: [Int?]) -> Text {
  cells = mbps.map(rate => if rate is some(known) { "{known * 1_000_000}" } else { "" })
  "{link},{time},{cells.join(",")}\n"
}

// A row for each of these rates, five minutes apart. With `out`, they're the inbound ones.
pub fn rows(link: Str, mbps: [Int?], out: [Int?] = [], from: Timestamp = at("00:00")) -> Text {
  var text = ""
  for slot, rate in mbps {
    time = Timestamp.of(from.moment() + 5m * slot)
    text.add(
      if out.is_empty() { row(link, time, [rate]) } else { row(link, time, [rate, out[slot]]) }
    )
  }

  text
}

// ## Running the command

// Runs it on these rows, below the header that the contract needs.
pub fn run(case: Case, samples: Str) -> CommandResult {
  header = if case.directions is none { one_way_header } else { two_way_header }
  run_on_file(case, "{header}{samples}")
}

// Runs it on a samples file that has just these bytes.
pub fn run_on_file(case: Case, file: [u8]) -> CommandResult {
  var result = CommandResult {}
  scenarios.run(
    main.main,
    autostart: false,
    files: [("case", case.file()), ("samples", file)],
    () => { result = run_command("case samples") },
  )

  result
}

// ## What it prints

pub fn refused(message: Str) -> CommandResult {
  CommandResult { exit_code: 2, stderr: "rebill: {message}\n" }
}

// The refusal of a slot. `rates` is "two rates" or "a negative rate", with any direction.
pub fn unusable(rates: Str, start: Timestamp, link: Str = "a") -> CommandResult {
  refused(
    "in the samples: link \"{link}\" has {rates} for {start}. "
      + "An excuse or a recovery for that slot would let it pass"
  )
}

pub const outside_heading =
  "Disputes that also reach outside these months, where the total doesn't count them:"

// What a successful run prints after its months, which is any lists and then the total.
pub fn summary_of(result: CommandResult) -> Text {
  expect result.exit_code == 0 and result.stderr == ""
  blocks = result.stdout.split_text("\n\n").list()
  last_table = blocks.find_last_where(block => block.contains("  Price")) else panic("no table")
  blocks[last_table + 1..].join("\n\n")
}

// The report's lines that begin with this word, without it. They have single spaces, and their
// times on March 1 have just the hour and the minute.
pub fn lines_of(result: CommandResult, first: Str, exit_code: Int = 0) -> List<Text> {
  expect result.exit_code == exit_code and result.stderr == ""
  brief = result.stdout.replace("2026-03-01T", "").replace(":00Z", "")
  brief.lines()
    .filter_map(line => line.strip_prefix("{first} "))
    .map(rest => rest.words().list().join(" "))
}
