import ./fixtures { contract_at, dispute_on, link_with, series_from }
import ./samples { Rate }
import ./tariff { Tariff }

fn findings_for(contract: Contract, rates: [Rate?], disputes: [Dispute]) -> List<Finding> {
  links = [link_with("a", rates)]
  Hearing { contract, links, disputes, period: Period { from: 0, to: rates.size } }.findings()
}

fn verdicts_for(contract: Contract, rates: [Rate?], disputes: [Dispute]) -> List<Verdict> {
  findings_for(contract, rates, disputes).map(finding => finding.verdict)
}

fn correction(slot: u8, rate: Rate) -> Dispute {
  dispute_on("a", slot, slot + 1, :recover(series_from(slot, [rate])), "slot {slot}")
}

test "a spike that's discarded anyway doesn't matter" {
  expect findings_for(contract_at(75), [10, 20, 30, 999], [correction(3, 40), correction(2, 25)])
    == [
      Finding {
        dispute_id: "slot 3",
        period: Period { from: 3, to: 4 },
        verdict: :no_effect,
        price_alone: 30,
        price_without: 25,
      },
      Finding {
        dispute_id: "slot 2",
        period: Period { from: 2, to: 3 },
        verdict: :decisive,
        price_alone: 25,
        price_without: 30,
      },
    ]
}

test "a lower rate doesn't matter within the commit" {
  tariff = Tariff { base_fee: 100, commit_mbps: 1, price_per_mbps: 5 }
  contract = Contract { ..contract_at(100), tariff }
  expect verdicts_for(contract, [10, 99], [correction(1, 10)]) == [:no_effect]
}

test "two disputes that only work together are both decisive" {
  disputes = [correction(1, 1), correction(2, 1)]
  expect verdicts_for(contract_at(100), [1, 9, 9], disputes) == [:decisive, :decisive]
}

test "of two that each win the whole credit, the first is kept" {
  disputes = [correction(2, 1), correction(3, 1)]
  expect verdicts_for(contract_at(75), [1, 1, 9, 9], disputes) == [:joint, :redundant]
}

test "if any two of three win the credit, two mattered" {
  disputes = [correction(1, 1), correction(2, 1), correction(3, 1)]
  expect verdicts_for(contract_at(75), [1, 9, 9, 9], disputes) == [:joint, :joint, :no_effect]
}

test "a dispute that only offsets a dropped one is dropped too" {
  disputes = [correction(0, 9), correction(1, 1), correction(2, 1)]
  expect verdicts_for(contract_at(75), [1, 9, 9, 1], disputes) == [:no_effect, :decisive, :decisive]
  expect verdicts_for(contract_at(50), [1, 9, 9, 1], disputes)
    == [:redundant, :no_effect, :no_effect]  // Alone, the first would raise the median to 9.
}

test "a dispute that raises the price, or gives the period one, is decisive" {
  expect verdicts_for(contract_at(100), [1, 2], [correction(0, 7)]) == [:decisive]
  expect verdicts_for(contract_at(100, :refuse), [none, 2], [correction(0, 1)]) == [:decisive]
}

test "a dispute isn't dismissed in a period that has no corrected price" {
  // The spike would win a credit of 8 once the gap is filled.
  contract = contract_at(100, :refuse)
  expect verdicts_for(contract, [none, 1, 9], [correction(2, 1)]) == [:unknown]

  struck = dispute_on("a", 0, 1, :recover(series_from(0, [])))
  expect verdicts_for(contract, [1, 1, 9], [correction(2, 1), struck]) == [:unknown, :decisive]
}

test "the decisive and joint disputes are those that mattered" {
  expect Verdict.all.filter(verdict => verdict.mattered) == [:decisive, :joint]
}
