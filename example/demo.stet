// Uses the library directly, on a billing period of just four slots.
import /rebill { Case, Contract, Dispute, Link, Period, Rate, Sample, Series, Tariff }

fn summary() -> Text {
  rates: List<Rate> = [10_000_000, 20_000_000, 80_000_000, 90_000_000]
  recorded = Series.of(List.filled_by(4, slot => Sample { slot, rate: rates[slot] }))
  contract = Contract { percentile: 75, gap_rule: :skip, tariff: Tariff { price_per_mbps: 2 } }
  tests = Dispute {
    id: "tests",
    links: ["east"],
    period: Period { from: 2, to: 4 },
    remedy: :excuse,
  }

  case = Case(contract, [Link { name: "east", recorded }], [tests])
  reopened = case.reopen(Period { from: 0, to: 4 })

  credit = reopened.credit else return "the credit is unknown"
  mattered = reopened.findings.filter(finding => finding.verdict.mattered)
  "credit {credit}, thanks to {mattered.map(finding => finding.dispute_id).join(", ")}"
}

expect summary() == "credit 120.00, thanks to tests"

fn main() { Console.print(summary()) }
