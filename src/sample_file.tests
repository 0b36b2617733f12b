import time { YearMonth }
import /rebill { Contract, Period, Sample, UnusableSlot }
import ./case_file { Month }
import ./rebill/fixtures { contract_at, contract_by, two_way }

const one_way_contract = contract_at(95)
const two_way_contract = contract_by(:higher_sample, 95)

// The links in a file with these lines, if the first day of 1970 is billed and there's no dispute.
fn links_in(lines: Str, names: [Text], contract: Contract = one_way_contract) -> List<Link> {
  name = YearMonth.read("1970-01") else panic("that's a month")
  month = Month { name, period: Period { from: 0, to: 288 }, invoiced: none }
  parse("{lines}\n", CaseFile { contract, link_names: names, months: [month], disputes: [] }).links
}

fn link_a(rows: Str) -> List<Sample> {
  links_in("link,time,bps\n{rows}", ["a"])[0].recorded.samples
}

fn two_way_a(rows: Str) -> List<Link> {
  links_in("link,time,in_bps,out_bps\n{rows}", ["a"], two_way_contract)
}

test "an empty cell is a gap, and a zero is a sample" {
  rows = """
    a,1970-01-01T01:10:02+01:00,70
    b,1970-01-01T00:05:00Z,99
    a,1970-01-01T00:05:00Z,
    a,1970-01-01T00:00:00Z,0
    """
  expect link_a(rows) == [Sample { slot: 0, rate: 0 }, Sample { slot: 2, rate: 70 }]
}

const bad_rates: List<Text> = ["1.5", "-1.5", "NaN", "9223372036854775808", "-9223372036854775809"]

test "a bad rate is refused, with its line" {
  rate = each(bad_rates)
  expect link_a("a,1970-01-01T00:00:00Z,{rate}") fails csv.RecordError {
    column: "bps",
    line: 2,
    ..,
  }
}

test "a time needs its offset from UTC" {
  expect link_a("a,1970-01-01 00:00:00,1") fails csv.RecordError { column: "time", .. }
}

test "a file without the bps column isn't read as all gaps" {
  expect links_in("link,time,mbps\na,1970-01-01T00:00:00Z,1", ["a"]) fails csv.RecordError {
    column: "bps",
    ..,
  }
}

test "a link needs rows, and they have to agree" {
  expect link_a("b,1970-01-01T00:00:00Z,1") fails InvalidSamples.absent_link("a")
  expect link_a("a,1970-01-01T00:00:00Z,1\na,1970-01-01T00:01:00Z,2") fails UnusableSlot {
    link: "a",
    slot: 0,
    direction: none,
    ..,
  }
}

test "a row goes to the slot that starts nearest to its time" {
  clock = each("00:02:30", "00:04:58", "00:05:02", "00:07:29.999")
  expect link_a("a,1970-01-01T{clock}Z,7") == [Sample { slot: 1, rate: 7 }]
}

test "links come back in the order asked for, each with only its own rows" {
  text = """
    link,time,bps
    a,1970-01-01T00:00:00Z,1
    A,1970-01-01T00:00:00Z,2
    b,1970-01-01T00:00:00Z,3
    """
  links = links_in(text, ["b", "A", "a"])
  expect links.map(link => link.name) == ["b", "A", "a"]
  expect links.map(link => link.recorded.samples.map(sample => sample.rate)) == [[3], [2], [1]]
}

test "a link whose rates are all empty is all gaps" {
  expect link_a("a,1970-01-01T00:00:00Z,").is_empty()
}

test "a bad row is refused after good ones, even if it's another link's" {
  rows = "a,1970-01-01T00:00:00Z,1\n{each("a", "b")},1970-01-01T00:05:00Z,1.5"
  expect link_a(rows) fails csv.RecordError { column: "bps", line: 3, .. }
}

// Every cell is quoted, so that it can hold a line break.
fn quoted_rows(rows: [List<Text>]) -> Text {
  rows.map(row => row.map(cell => "\"{cell}\"").join(",")).join("\n")
}

test "white space around any cell is refused with its line, or loses no sample" {
  var rows: List<List<Text>> = [
    ["a", "1970-01-01T00:00:00Z", "1"],
    ["a", "1970-01-01T00:05:00Z", "2"],
  ]
  intact = link_a(quoted_rows(rows))
  spaces = List
    .filled_by(0x3001, code => Char.of(u32(code)) else panic("that's a character"))
    .filter(c => c.is_space())
  space = each(spaces)
  at = each(0..2)
  column = each(0..3)
  cell = rows[at][column]
  rows[at][column] = each("{space}{cell}", "{cell}{space}")
  found = link_a(quoted_rows(rows)) catch csv.RecordError(e) {
    expect e.line == at + 2
    return
  }

  expect found == intact
}

test "a bad link is refused with its line in the file, even if its rate is empty" {
  link = each("", `""`, " ", "b\u{a0}")
  rows = "a,1970-01-01T00:00:00Z,1\n\n\"b\nc\",1970-01-01T00:00:00Z,1\n{link},1970-01-01T00:05:00Z,"
  expect link_a(rows) fails csv.RecordError { column: "link", line: 6, .. }
}

test "an empty cell is a gap in its own direction, which another row may fill" {
  rows = """
    a,1970-01-01T00:00:00Z,1,
    a,1970-01-01T00:04:58Z,,0
    b,1970-01-01T00:05:00Z,99,99
    a,1970-01-01T00:10:00Z,3,
    a,1970-01-01T00:10:02Z,,4
    a,1970-01-01T00:10:00Z,3,4
    """
  expect two_way_a(rows) == two_way("a", [1, none, 3], [none, 0, 4])
}

test "both directions of each link come back in the order asked for, and bps is ignored" {
  text = """
    out_bps,bps,in_bps,link,time
    2,junk,1,a,1970-01-01T00:00:00Z
    4,junk,3,b,1970-01-01T00:00:00Z
    """
  expect links_in(text, ["b", "a"], two_way_contract)
    == two_way("b", [3], [4]) + two_way("a", [1], [2])
  expect links_in(text, ["a", "c"], two_way_contract) fails InvalidSamples.absent_link("c")
}

test "rows have to agree in each direction" {
  first = "a,1970-01-01T00:00:00Z,1,2\na,1970-01-01T00:01:00Z"
  expect two_way_a("{first},9,2") fails UnusableSlot {
    link: "a",
    slot: 0,
    direction: some(:inbound),
    ..,
  }

  expect two_way_a("{first},1,9") fails UnusableSlot {
    link: "a",
    slot: 0,
    direction: some(:outbound),
    ..,
  }
}

test "a row with two rates is checked as any other is, even if it's another link's" {
  start = "{each("a", "b")},1970-01-01T00:00:00Z"
  rate = each(bad_rates)
  expect two_way_a("{start},{rate},1") fails csv.RecordError { column: "in_bps", line: 2, .. }
  expect two_way_a("{start},1,{rate}") fails csv.RecordError { column: "out_bps", line: 2, .. }
  expect two_way_a(" {start},1,1") fails csv.RecordError { column: "link", line: 2, .. }
}

test "a direction without its column isn't read as all gaps" {
  row = "a,1970-01-01T00:00:00Z,1,1"
  expect links_in("link,time,bps,out_bps\n{row}", ["a"], two_way_contract) fails csv.RecordError {
    column: "in_bps",
    ..,
  }

  expect links_in("link,time,in_bps,bps\n{row}", ["a"], two_way_contract) fails csv.RecordError {
    column: "out_bps",
    ..,
  }
}
