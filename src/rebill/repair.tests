import ./directions { Direction }
import ./disputes { Remedy }
import ./fixtures { dispute_on, link_with, only, series_from }

// Repairs a link that recorded 1 to 5 and then a gap. A gap shows as -, and an excused slot as x.
fn after(disputes: [Dispute], period: Period = Period { from: 0, to: 6 }) -> Text {
  link = link_with("a", [1, 2, 3, 4, 5, none])
  column = repaired(link, disputes, period)
  expect repaired(link, disputes.reversed(), period) == column
  column.map(symbol).join(" ")
}

fn symbol(reading: Reading) -> Text {
  match reading {
    :measured(rate) => "{rate}"
    :missing => "-"
    :excused => "x"
  }
}

test "another link's dispute changes nothing" {
  remedy = each(Remedy.excuse, :shift(1), :recover(series_from(0, [9])))
  expect after([dispute_on("b", 0, 6, remedy)]) == "1 2 3 4 5 -"
}

test "an excuse covers gaps too, and may run past the period" {
  expect after([dispute_on("a", 4, 99, :excuse)]) == "1 2 3 4 x x"
}

test "what a recovery can't replace is missing" {
  expect after([dispute_on("a", 1, 4, :recover(series_from(1, [7, none, 0])))]) == "1 7 - 0 5 -"
}

test "a recovery changes nothing outside its period" {
  expect after([dispute_on("a", 1, 2, :recover(series_from(0, [7, 8, 9])))]) == "1 8 3 4 5 -"
}

test "a shift leaves a gap behind" {
  expect after([dispute_on("a", 2, 5, :shift(1))]) == "1 2 - 3 4 5"
}

test "a shifted sample overwrites a recorded one, and a shifted gap doesn't" {
  expect after([dispute_on("a", 4, 6, :shift(-3))]) == "1 5 3 4 - -"
}

test "a sample is shifted only once" {
  expect after([dispute_on("a", 0, 2, :shift(2)), dispute_on("a", 2, 4, :shift(-2))])
    == "3 4 1 2 5 -"
}

test "a shift carries samples from one period to the next" {
  shift = dispute_on("a", 3, 5, :shift(2))
  expect after([shift]) == "1 2 3 - - 4"
  expect after([shift], Period { from: 6, to: 8 }) == "5 -"
}

test "an excuse wins over a recovery, which wins over a shift" {
  shift = dispute_on("a", 0, 5, :shift(1))
  recovery = dispute_on("a", 2, 4, :recover(series_from(2, [8, 9])))
  expect after([dispute_on("a", 3, 5, :excuse), recovery, shift]) == "- 1 8 x x 5"
}

test "a dispute changes the direction that it names, or else both" {
  link = Link { ..link_with("a", [1, 2, 3]), direction: :outbound }
  period = Period { from: 0, to: 3 }
  dispute = dispute_on("a", 0, 2, each(Remedy.excuse, :shift(1), :recover(series_from(0, [9]))))
  changed = repaired(link_with("a", [1, 2, 3]), [dispute], period)
  expect repaired(link, [only(each(none, Direction.outbound), dispute)], period) == changed
  expect repaired(link, [only(:inbound, dispute)], period) == repaired(link, [], period)
  expect overwritten_count(link, [only(:inbound, dispute)], period) == 0
}
