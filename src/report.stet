// The report for people: each month's bills, its credit, and a verdict on each dispute.
import time { YearMonth }
import unicode
import /rebill {
  Bill, Coverage, Direction, Finding, Mbps, Money, Peak, Ranking, Rebill, mattered_in, timestamp_of,
}
import ./stamps { max_seconds_apart }

pub data MonthResult {
  month: YearMonth,
  rebill: Rebill,
  slots_apart: Size,  // In how many slots the pooled links' rows are stamped far apart.
}

pub data Report {
  has_directions: Bool,
  months: List<MonthResult>,
  dispute_ids: List<Text>,
  also_to_press: List<Text>,     // The whole credit needs these, though they mattered in no month.
  reaching_outside: List<Text>,  // These may also change the price of a month that isn't listed.
}

// The ids of the disputes that mattered in any of the months.
pub fn mattered_ids(months: [MonthResult]) -> List<Text> {
  claim every id: Text {
    result.has(id) == months.any(month => mattered_in(month.rebill.findings, id))
  }

  months.flat_map(
    month => month.rebill.findings
      .filter(finding => finding.verdict.mattered)
      .map(finding => finding.dispute_id)
  )
}

pub fn Report.as_text(self) -> Text {
  @months.map(month => month_section(month, @has_directions)).join("")
    + id_list(
      "Press these too, as a dispute that mattered in one month affects another:",
      @also_to_press,
    )
    + id_list("Disputes that touch none of these months:", @unheard_ids())
    + id_list(
      "Disputes that also reach outside these months, where the total doesn't count them:",
      @reaching_outside,
    )
    + total_line(@months)
}

// Without this, a dispute with a mistyped date would just be absent from the report.
pub fn Report.unheard_ids(self) -> List<Text> {
  claim every id: Text {
    result.has(id)
      == (@dispute_ids.has(id) and not @months.any(month => month.rebill.has_finding_on(id)))
  }

  heard =
    Set.of(@months.flat_map(month => month.rebill.findings.map(finding => finding.dispute_id)))
  @dispute_ids.filter(id => not heard.has(id))
}

fn id_list(title: Str, ids: [Text]) -> Text {
  if ids.is_empty() { return "" }
  rows: List<List<Text>> = ids.map(id => [id])
  "{title}\n{unicode.format_table(rows, [])}\n"
}

fn month_section(result: MonthResult, has_directions: Bool) -> Text {
  reopened = result.rebill
  var blocks: List<Text> = [
    "{result.month}: credit {amount(reopened.credit)}\n",
    bill_table(reopened, has_directions) + notes(result),
  ]
  if not reopened.findings.is_empty() {
    blocks.push(finding_table(reopened.findings, has_directions))
  }

  blocks.join("\n") + "\n"
}

// Lays out rows whose second column is the direction, which only a contract with directions shows.
fn table_of(
  take rows: List<List<Text>>,
  take alignments: List<unicode.Align>,
  has_directions: Bool,
) -> Text {
  if not has_directions {
    for edit row in rows { _ = row.remove(1) }
    _ = alignments.remove(1)
  }

  unicode.format_table(rows, alignments)
}

fn bill_table(reopened: Rebill, has_directions: Bool) -> Text {
  heading: List<List<Text>> = [
    ["Bill", "Direction", "Missing", "Excused", "Ranked", "Discarded", "Set at", "Mbps", "Price"],
  ]
  table_of(
    heading + bill_rows("original", reopened.original) + bill_rows("corrected", reopened.corrected),
    [:left, :left, :right, :right, :right, :right, :left, :right, :right],
    has_directions,
  )
}

fn bill_rows(label: Str, bill: Bill) -> List<List<Text>> {
  if bill.rankings.is_empty() { return [bill_row(label, bill)] }
  bill.rankings.map(ranking => {
    is_billed = bill.outcome is :priced(charge) and charge.direction == ranking.direction
    if is_billed { bill_row(label, bill) } else { unbilled_row(label, ranking) }
  })
}

fn bill_row(label: Str, bill: Bill) -> List<Text> {
  :priced(charge) = bill.outcome else return count_cells(label, none, bill.coverage)
  count_cells(label, charge.direction, bill.coverage)
    + peak_cells(charge.peak())
    + ["{charge.price}"]
}

fn unbilled_row(label: Str, ranking: Ranking) -> List<Text> {
  counts = count_cells(label, ranking.direction, ranking.coverage)
  if ranking.rank is :rated(peak) { counts + peak_cells(peak) } else { counts }
}

fn count_cells(label: Str, direction: Direction?, coverage: Coverage) -> List<Text> {
  [label, direction?.label else "-", "{coverage.missing}", "{coverage.excused}"]
}

fn peak_cells(peak: Peak) -> List<Text> {
  ["{peak.ranked}", "{peak.discarded}", "{timestamp_of(peak.slot)}", "{Mbps.units(peak.rate)}"]
}

fn notes(result: MonthResult) -> Text {
  reopened = result.rebill
  var lines = ""
  if why_unpriced(reopened.original) is some(why) { lines.add("No original price: {why}.\n") }
  if why_unpriced(reopened.corrected) is some(why) { lines.add("No corrected price: {why}.\n") }

  if reopened.invoiced is some(invoiced) and reopened.original.price() != invoiced {
    lines.add(
      "The credit is against the invoice's {invoiced}, which the samples don't reproduce.\n"
    )
  }

  if reopened.overwritten > 0 {
    lost = reopened.overwritten.with_noun("recorded sample", "recorded samples")
    lines.add("Shifts overwrote {lost}. Check their periods and offsets.\n")
  }

  if result.slots_apart > 0 {
    slots = if result.slots_apart == 1 { "1 slot" } else { "{result.slots_apart} slots" }
    lines.add("Pooled samples are stamped over {max_seconds_apart} seconds apart in {slots}. ")
    lines.add("Check the links' clocks.\n")
  }

  lines
}

fn why_unpriced(bill: Bill) -> Text? {
  :unpriced(why) = bill.outcome else return none
  reason = if bill.has_only_idle_time_left() {
    "every sample is discarded, and only idle time is left"
  } else {
    why.reason
  }

  unrated = bill.rankings.filter(ranking => ranking.rank is :unrated(_))
  if unrated is [only] { "{reason} ({only.direction.name})" } else { reason }
}

fn finding_table(findings: [Finding], has_directions: Bool) -> Text {
  var rows: List<List<Text>> = [
    ["Dispute", "Direction", "From", "To", "Verdict", "Price alone", "Price without"],
  ]
  for finding in findings {
    rows.push([
      finding.dispute_id,
      finding.direction?.label else "both",
      "{timestamp_of(finding.period.from)}",
      "{timestamp_of(finding.period.to)}",
      finding.verdict.name,
      amount(finding.price_alone),
      amount(finding.price_without),
    ])
  }

  table_of(rows, [:left, :left, :left, :left, :left, :right, :right], has_directions)
}

fn total_line(results: [MonthResult]) -> Text {
  cents = total_cents(results) else return "Total credit: unknown\n"
  total = Int.of(cents) else return "Total credit: too large to add up\n"
  "Total credit: {Money.units(total)}\n"
}

// The sum is wide, so that the order of the months can't decide whether it fits.
fn total_cents(results: [MonthResult]) -> i128? {
  claim (result is none) == results.any(month => month.rebill.credit is none)
  claim if result is some(total) {
    total == results.sum(month => month.rebill.credit?.units else 0)
  }

  var total: i128 = 0
  for month in results { total += (try month.rebill.credit).units }
  total
}

fn amount(money: Money?) -> Text {
  if money is some(known) { "{known}" } else { "unknown" }
}
