// The report for people: each month's bills, its credit, and a verdict on each dispute.
import time { YearMonth }
import unicode { Align }
import /rebill {
  Bill, Coverage, Direction, Finding, Mbps, Money, Peak, Price, Rebill, mattered_in, timestamp_of,
}
import ./stamps { max_seconds_apart }

pub data MonthResult {
  month: YearMonth,
  rebill: Rebill,
  slots_apart: Size,  // In how many slots the pooled links' rows are stamped far apart.
}

pub data Report {
  has_directions: Bool,
  months: List<MonthResult>,
  dispute_ids: List<Text>,
  also_to_press: List<Text>,  // Some corrected price needs these, though they mattered in no month.
  reaching_outside: List<Text>,  // These may also change the price of a month that isn't listed.
}

// The ids of the disputes that mattered in any of the months.
pub fn mattered_ids(months: [MonthResult]) -> List<Text> {
  claim every id: Text {
    result.has(id) == months.any(month => mattered_in(month.rebill.findings, id))
  }

  months.flat_map(
    month => month.rebill.findings
      .filter(finding => finding.verdict.mattered)
      .map(finding => finding.dispute_id)
  )
}

pub fn Report.as_text(self) -> Text {
  @months.map(month => month_section(month, @has_directions)).join("")
    + id_list(
      "Press these too, as a dispute that mattered in one month affects another:",
      @also_to_press,
    )
    + id_list("Disputes that touch none of these months:", @unheard_ids())
    + id_list(
      "Disputes that also reach outside these months, where the total doesn't count them:",
      @reaching_outside,
    )
    + total_line(@months)
}

// Without this, a dispute with a mistyped date would just be absent from the report.
pub fn Report.unheard_ids(self) -> List<Text> {
  claim every id: Text {
    result.has(id)
      == (@dispute_ids.has(id) and not @months.any(month => month.rebill.has_finding_on(id)))
  }

  heard =
    Set.of(@months.flat_map(month => month.rebill.findings.map(finding => finding.dispute_id)))
  @dispute_ids.filter(id => not heard.has(id))
}

fn id_list(title: Str, ids: [Text]) -> Text {
  if ids.is_empty() { return "" }
  rows: List<List<Text>> = ids.map(id => [id])
  "{title}\n{unicode.format_table(rows, [])}\n"
}

fn month_section(result: MonthResult, has_directions: Bool) -> Text {
  reopened = result.rebill
  var blocks: List<Text> = [
    "{result.month}: credit {amount(reopened.credit)}\n",
    bill_table(reopened, has_directions) + notes(result),
  ]
  if not reopened.findings.is_empty() {
    blocks.push(finding_table(reopened.findings, has_directions))
  }

  blocks.join("\n") + "\n"
}

table BillColumn | heading: Str | align: Align {
  bill           | "Bill"       | :left
  direction      | "Direction"  | :left
  missing        | "Missing"    | :right
  excused        | "Excused"    | :right
  ranked         | "Ranked"     | :right
  discarded      | "Discarded"  | :right
  set_at         | "Set at"     | :left
  mbps           | "Mbps"       | :right
  price          | "Price"      | :right
}

// A whole bill, or one of its directions if each is ranked by itself.
data BillRow {
  label: Text,
  direction: Direction?,
  coverage: Coverage,
  peak: Peak?,
  price: Price?,  // Only the row that's billed has one.
}

fn bill_table(reopened: Rebill, has_directions: Bool) -> Text {
  columns = BillColumn.all.filter(column => has_directions or column is not :direction)
  rows = bill_rows("original", reopened.original) + bill_rows("corrected", reopened.corrected)
  headings: List<Text> = columns.map(column => column.heading)
  unicode.format_table(
    [headings] + rows.map(row => columns.filter_map(column => row.cell(column))),
    columns.map(column => column.align),
  )
}

fn bill_rows(label: Str, bill: Bill) -> List<BillRow> {
  charge = if bill.outcome is :priced(found) { found } else { none }
  if bill.rankings.is_empty() {
    return [
      BillRow {
        label,
        direction: charge?.direction,
        coverage: bill.coverage,
        peak: charge?.peak(),
        price: charge?.price,
      },
    ]
  }

  bill.rankings.map(ranking => BillRow {
    label,
    direction: ranking.direction,
    coverage: ranking.coverage,
    peak: if ranking.rank is :rated(peak) { peak } else { none },
    price: if charge?.direction == ranking.direction { charge?.price } else { none },
  })
}

// A row with no peak or no price ends early, so the columns for those have to come last.
fn BillRow.cell(self, column: BillColumn) -> Text? {
  match column {
    :bill => @label
    :direction => @direction?.label else "-"
    :missing => "{@coverage.missing}"
    :excused => "{@coverage.excused}"
    :ranked => @peak.map(peak => "{peak.ranked}")
    :discarded => @peak.map(peak => "{peak.discarded}")
    :set_at => @peak.map(peak => "{timestamp_of(peak.slot)}")
    :mbps => @peak.map(peak => "{Mbps.units(peak.rate)}")
    :price => @price.map(price => "{price}")
  }
}

fn notes(result: MonthResult) -> Text {
  reopened = result.rebill
  var lines = ""
  if no_price_reason(reopened.original) is some(why) { lines.add("No original price: {why}.\n") }
  if no_price_reason(reopened.corrected) is some(why) { lines.add("No corrected price: {why}.\n") }

  if reopened.invoiced is some(invoiced) and reopened.original.price() != invoiced {
    lines.add(
      "The credit is against the invoice's {invoiced}, which the samples don't reproduce.\n"
    )
  }

  if reopened.overwritten > 0 {
    lost = reopened.overwritten.with_noun("recorded sample", "recorded samples")
    lines.add("Shifts overwrote {lost}. Check their periods and offsets.\n")
  }

  if result.slots_apart > 0 {
    // Unlike the count of samples above, this has no thousands separator. It counts slots, and so
    // it's written as the table of bills writes them.
    slots = if result.slots_apart == 1 { "1 slot" } else { "{result.slots_apart} slots" }
    lines.add("Pooled samples are stamped over {max_seconds_apart} seconds apart in {slots}. ")
    lines.add("Check the links' clocks.\n")
  }

  lines
}

fn no_price_reason(bill: Bill) -> Text? {
  :unpriced(why) = bill.outcome else return none
  reason = if bill.has_only_idle_time_left() {
    "every sample is discarded, and only idle time is left"
  } else {
    why.reason
  }

  unrated = bill.rankings.filter(ranking => ranking.rank is :unrated(_))
  if unrated is [only] { "{reason} ({only.direction.name})" } else { reason }
}

table FindingColumn | heading: Str    | align: Align {
  dispute           | "Dispute"       | :left
  direction         | "Direction"     | :left
  from              | "From"          | :left
  to                | "To"            | :left
  verdict           | "Verdict"       | :left
  price_alone       | "Price alone"   | :right
  price_without     | "Price without" | :right
}

fn finding_table(findings: [Finding], has_directions: Bool) -> Text {
  columns = FindingColumn.all.filter(column => has_directions or column is not :direction)
  headings: List<Text> = columns.map(column => column.heading)
  unicode.format_table(
    [headings] + findings.map(finding => columns.map(column => finding_cell(finding, column))),
    columns.map(column => column.align),
  )
}

fn finding_cell(finding: Finding, column: FindingColumn) -> Text {
  match column {
    :dispute => finding.dispute_id
    :direction => finding.direction?.label else "both"
    :from => "{timestamp_of(finding.period.from)}"
    :to => "{timestamp_of(finding.period.to)}"
    :verdict => finding.verdict.name
    :price_alone => amount(finding.price_alone)
    :price_without => amount(finding.price_without)
  }
}

fn total_line(results: [MonthResult]) -> Text {
  cents = total_cents(results) else return "Total credit: unknown\n"
  total = Int.of(cents) else return "Total credit: too large to add up\n"
  "Total credit: {Money.units(total)}\n"
}

// The sum is wide, so that the order of the months can't decide whether it fits.
fn total_cents(results: [MonthResult]) -> i128? {
  claim (result is none) == results.any(month => month.rebill.credit is none)
  claim if result is some(total) {
    total == results.sum(month => month.rebill.credit?.units else 0)
  }

  var total: i128 = 0
  for month in results { total += (try month.rebill.credit).units }
  total
}

fn amount(money: Money?) -> Text {
  if money is some(known) { "{known}" } else { "unknown" }
}
