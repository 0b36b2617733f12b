import ./rebill/fixtures { series_from }

const valid = """
  \{
    "contract": \{"percentile": 95, "gap_rule": "skip", "tariff": \{"price_per_mbps": 0.5}},
    "links": ["a"],
    "time_zone": "Europe/Amsterdam",
    "months": [\{"month": "1970-01", "invoiced": 12.34}],
    "disputes": [\{
      "id": "d", "links": ["a"], "from": "1970-01-01T00:00:00Z", "to": "1970-01-01T00:11:00Z",
      "remedy": "excuse"
    }]
  }
  """

fn remedy_of(text: Str) -> Remedy {
  parse(valid.replace("00:11:00", "00:15:00").replace(`"excuse"`, text)).disputes[0].remedy
}

// Why the valid file is refused once `part` is replaced.
fn refusal(part: Str, replacement: Str) -> Text {
  _ = parse(valid.replace(part, replacement)) catch e { return "{e}" }
  "accepted"
}

test "a month starts at midnight in the contract's zone" {
  file = parse(valid)
  expect file.months[0].period == Period { from: -12, to: 31 * 288 - 12 }
  expect file.months[0].invoiced == 12.34
  expect file.disputes[0].period == Period { from: 0, to: 3 }
}

test "a month starts at midnight in UTC if no zone is given" {
  // This is in summer, when London's clocks aren't on UTC.
  july = valid.replace(`"time_zone": "Europe/Amsterdam",`, "").replace(`"1970-01"`, `"2026-07"`)
  period = parse(july).months[0].period
  expect "{rebill.timestamp_of(period.from)}" == "2026-07-01T00:00:00Z"
  expect "{rebill.timestamp_of(period.to)}" == "2026-08-01T00:00:00Z"
}

test "a zone may be part of an hour from UTC" {
  file = parse(valid.replace("Europe/Amsterdam", "Asia/Kolkata"))
  expect file.months[0].period == Period { from: -66, to: 31 * 288 - 66 }
}

test "every link is kept, in its order" {
  file = parse(valid.replace(`["a"]`, `["c", "a", "b"]`))
  expect file.link_names == ["c", "a", "b"]
  expect file.disputes[0].links == ["c", "a", "b"]
}

test "a dispute covers a slot that it only just touches" {
  file = parse(valid.replace("00:00:00Z", "00:04:59Z").replace("00:11:00Z", "00:10:01Z"))
  expect file.disputes[0].period == Period { from: 0, to: 3 }
}

test "each remedy is read" {
  expect remedy_of(`"excuse"`) == :excuse
  expect remedy_of(`{"shift_minutes": -60}`) == :shift(-12)
  expect remedy_of(`{"recover_samples": [{"time": "1970-01-01T00:05:00Z", "bps": 7}]}`)
    == :recover(series_from(1, [7]))

  first = `{"time": "1970-01-01T00:00:00Z", "octets": 0}`
  second = `{"time": "1970-01-01T00:05:00Z", "octets": 300}`
  expect remedy_of("\{\"recover_counters\": [{first}, {second}]}") == :recover(series_from(0, [8]))
}

test "a recovered sample goes to the slot that starts nearest to its time" {
  clock = each("00:02:30", "00:04:58", "00:05:02", "00:07:29.999")
  expect remedy_of("\{\"recover_samples\": [\{\"time\": \"1970-01-01T{clock}Z\", \"bps\": 7}]}")
    == :recover(series_from(1, [7]))
}

test "a term that's absent, misspelled or out of range is refused" {
  expect refusal(`"gap_rule": "skip",`, "") == `"contract.gap_rule": is needed`
  expect refusal("0.5", `0.5, "comit_mbps": 9`)
    == `"contract.tariff": line 2: comit_mbps isn't allowed here. Did you mean commit_mbps?`
  expect refusal("95", "0") == `"contract.percentile": must be above 0 and at most 100`
  expect refusal("12.34", "12.345")
    == `"months[0].invoiced": must have at most 2 digits after the point`
}

test "an amount can't be negative" {
  expect refusal("12.34", "-0.01") == `"months[0].invoiced": can't be negative`
  expect refusal("0.5", "-0.5") == `"contract.tariff.price_per_mbps": can't be negative`

  term = each("base_fee", "commit_mbps")
  expect refusal("0.5", "0.5, \"{term}\": -1") == "\"contract.tariff.{term}\": can't be negative"
}

test "months have to be distinct, and in a known zone" {
  expect refusal("Europe/Amsterdam", "Mars") == `unknown time zone "Mars"`
  expect refusal("12.34}", `1}, {"month": "1970-01"}`) == "month 1970-01 is listed twice"
  expect refusal("12.34}", `1}, {"month": "1970-02"}, {"month": "1970-01"}`)
    == "month 1970-01 is listed twice"
}

test "a dispute that can't be applied is refused" {
  expect refusal("00:11", "00:00") == `dispute "d" has to end after it starts`
  expect refusal(`"excuse"`, each(`{"shift_minutes": 7}`, `{"shift_minutes": -7}`))
    == `dispute "d" has to shift by a multiple of five minutes`
  expect refusal(`"excuse"`, `{"shift_minutes": 50000000000}`)
    == `dispute "d" shifts its samples off the calendar`

  sample = `{"time": "1970-01-01T00:05:00Z", "bps":`
  expect refusal(`"excuse"`, "\{\"recover_samples\": [{sample} 1}, {sample} 2}]}")
    == `dispute "d" has two readings for 1970-01-01T00:05:00Z`
  expect refusal(`"excuse"`, "\{\"recover_samples\": [{sample} -1}]}")
    .ends_with("can't be negative")
}

test "a recovery from counters needs usable times too" {
  first = `{"time": "1970-01-01T00:00:00Z", "octets": 0}`
  second = `{"time": "1970-01-01T00:05:00Z", "octets": 300}`
  expect refusal(`"excuse"`, "\{\"recover_counters\": [{first}, {second}]}")
    == `dispute "d" barely reaches the slot at 1970-01-01T00:10:00Z,`
      + " so round its times to five minutes"
}

test "the directions of a contract and of a dispute are read, and are optional" {
  expect parse(valid).contract.directions is none
  expect parse(valid).disputes[0].direction is none

  rule = each(rebill.DirectionRule.all)
  direction = each(Direction.all)
  file = parse(
    valid
      .replace("95", "95, \"directions\": \"{rule.name}\"")
      .replace(`"excuse"`, "\"excuse\", \"direction\": \"{direction.label}\"")
  )
  expect file.contract.directions == rule
  expect file.disputes[0].direction == direction
}

test "an unknown value of either is refused" {
  expect refusal("95", `95, "directions": "sum"`)
    == `"contract.directions": must be higher_percentile or higher_sample`
  expect refusal(`"excuse"`, "\"excuse\", \"direction\": \"{each("both", "inbound", "IN", "")}\"")
    == `"disputes[0].direction": must be in or out`
}

test "the excuse rule is read, and is skip unless it's given" {
  expect parse(valid).contract.excuse_rule == :skip

  rule = each(rebill.ExcuseRule.all)
  expect parse(valid.replace("95", "95, \"excuse_rule\": \"{rule.name}\"")).contract.excuse_rule
    == rule
}

test "any other excuse rule is refused" {
  expect refusal("95", "95, \"excuse_rule\": \"{each("zero", "Idle", "")}\"")
    == `"contract.excuse_rule": must be skip or idle`
}
