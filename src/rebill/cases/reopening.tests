import ../fixtures { contract_at, dispute_on, link_with, series_from }

test "the credit is the original price less the corrected one" {
  expect case_with([]).reopen(four_slots).credit == 0
  expect case_with([dispute_on("a", 2, 4, :excuse)]).reopen(four_slots).credit == 10
}

test "an invoice takes the place of the original price" {
  expect case_with([dispute_on("a", 2, 4, :excuse)]).reopen(four_slots, 33.5).credit == 13.5
}

test "excusing a quiet slot can raise the bill" {
  expect case_with([dispute_on("a", 0, 1, :excuse)]).reopen(four_slots).credit == -10
}

test "there's no credit without a corrected price" {
  expect case_with([dispute_on("a", 0, 4, :excuse)]).reopen(four_slots, 30).credit is none
}

test "a recovery can price a period that the gap rule refused" {
  recovery = dispute_on("a", 1, 2, :recover(series_from(1, [8])))
  case = Case(contract_at(100, :refuse), [link_with("a", [1, none, 3, 4])], [recovery])
  expect case.reopen(four_slots).credit is none
  expect case.reopen(four_slots, 20).credit == 12
}

test "samples that a shift overwrites are counted" {
  expect case_with([dispute_on("a", 0, 2, :shift(2))]).reopen(four_slots).overwritten == 2
  expect case_with([dispute_on("a", 0, 2, :shift(1))]).reopen(four_slots).overwritten == 1
  expect case_with([dispute_on("a", 0, 4, :shift(1))]).reopen(four_slots).overwritten == 0
}

test "overwritten samples are counted on every link" {
  links = ["a", "b", "c"].map(name => link_with(name, [1, 2, 3, 4]))
  shifts = [dispute_on("b", 0, 1, :shift(1), "one"), dispute_on("c", 0, 2, :shift(2), "two")]
  expect Case(contract_at(95), links, shifts).reopen(four_slots).overwritten == 3
}
