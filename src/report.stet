// The report for people: each month's bills, its credit, and a verdict on each dispute.
import time { YearMonth }
import unicode
import /rebill { Bill, Finding, Mbps, Money, Rebill, mattered_in, timestamp_of }

pub data MonthResult { month: YearMonth, rebill: Rebill }

pub data Report {
  months: List<MonthResult>,
  dispute_ids: List<Text>,
  also_to_press: List<Text>,     // The whole credit needs these, though they mattered in no month.
  reaching_outside: List<Text>,  // These may also change the price of a month that isn't listed.
}

// The ids of the disputes that mattered in any of the months.
pub fn mattered_ids(months: [MonthResult]) -> List<Text> {
  claim every id: Text {
    result.has(id) == months.any(month => mattered_in(month.rebill.findings, id))
  }

  months.flat_map(
    month => month.rebill.findings
      .filter(finding => finding.verdict.mattered)
      .map(finding => finding.dispute_id)
  )
}

pub fn Report.as_text(self) -> Text {
  @months.map(month_section).join("")
    + id_list(
      "Press these too, as a dispute that mattered in one month affects another:",
      @also_to_press,
    )
    + id_list("Disputes that touch none of these months:", @unheard_ids())
    + id_list(
      "Disputes that also reach outside these months, where the total doesn't count them:",
      @reaching_outside,
    )
    + total_line(@months)
}

// Without this, a dispute with a mistyped date would just be absent from the report.
pub fn Report.unheard_ids(self) -> List<Text> {
  claim every id: Text {
    result.has(id)
      == (@dispute_ids.has(id) and not @months.any(month => month.rebill.has_finding_on(id)))
  }

  heard =
    Set.of(@months.flat_map(month => month.rebill.findings.map(finding => finding.dispute_id)))
  @dispute_ids.filter(id => not heard.has(id))
}

fn id_list(title: Str, ids: [Text]) -> Text {
  if ids.is_empty() { return "" }
  rows: List<List<Text>> = ids.map(id => [id])
  "{title}\n{unicode.format_table(rows, [])}\n"
}

fn month_section(result: MonthResult) -> Text {
  reopened = result.rebill
  var blocks: List<Text> = [
    "{result.month}: credit {amount(reopened.credit)}\n",
    bill_table(reopened) + notes(reopened),
  ]
  if not reopened.findings.is_empty() { blocks.push(finding_table(reopened.findings)) }
  blocks.join("\n") + "\n"
}

fn bill_table(reopened: Rebill) -> Text {
  rows: List<List<Text>> = [
    ["Bill", "Missing", "Excused", "Ranked", "Discarded", "Set at", "Mbps", "Price"],
    bill_row("original", reopened.original),
    bill_row("corrected", reopened.corrected),
  ]
  unicode.format_table(rows, [:left, :right, :right, :right, :right, :left, :right, :right])
}

fn bill_row(label: Str, bill: Bill) -> List<Text> {
  counts: List<Text> = [label, "{bill.coverage.missing}", "{bill.coverage.excused}"]
  :priced(charge) = bill.outcome else return counts
  counts + [
    "{charge.ranked}",
    "{charge.discarded}",
    "{timestamp_of(charge.slot)}",
    "{Mbps.units(charge.rate)}",
    "{charge.price}",
  ]
}

fn notes(reopened: Rebill) -> Text {
  var lines = ""
  if reopened.original.outcome is :unpriced(why) { lines.add("No original price: {why.reason}.\n") }
  if reopened.corrected.outcome is :unpriced(why) {
    lines.add("No corrected price: {why.reason}.\n")
  }

  if reopened.invoiced is some(invoiced) and reopened.original.price() != invoiced {
    lines.add(
      "The credit is against the invoice's {invoiced}, which the samples don't reproduce.\n"
    )
  }

  if reopened.overwritten > 0 {
    lost = reopened.overwritten.with_noun("recorded sample", "recorded samples")
    lines.add("Shifts overwrote {lost}. Check their periods and offsets.\n")
  }

  lines
}

fn finding_table(findings: [Finding]) -> Text {
  var rows: List<List<Text>> = [
    ["Dispute", "From", "To", "Verdict", "Price alone", "Price without"],
  ]
  for finding in findings {
    rows.push([
      finding.dispute_id,
      "{timestamp_of(finding.period.from)}",
      "{timestamp_of(finding.period.to)}",
      finding.verdict.name,
      amount(finding.price_alone),
      amount(finding.price_without),
    ])
  }

  unicode.format_table(rows, [:left, :left, :left, :left, :right, :right])
}

fn total_line(results: [MonthResult]) -> Text {
  cents = total_cents(results) else return "Total credit: unknown\n"
  total = Int.of(cents) else return "Total credit: too large to add up\n"
  "Total credit: {Money.units(total)}\n"
}

// The sum is wide, so that the order of the months can't decide whether it fits.
fn total_cents(results: [MonthResult]) -> i128? {
  claim (result is none) == results.any(month => month.rebill.credit is none)
  claim if result is some(total) {
    total == results.sum(month => month.rebill.credit?.units else 0)
  }

  var total: i128 = 0
  for month in results { total += (try month.rebill.credit).units }
  total
}

fn amount(money: Money?) -> Text {
  if money is some(known) { "{known}" } else { "unknown" }
}
