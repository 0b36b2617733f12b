const early = Sample { slot: 1, rate: 50 }
const late = Sample { slot: 4, rate: 0 }

test "samples are put in time order, and a repeat counts once" {
  expect Series.of([late, early, late]).samples == [early, late]
}

test "two rates for one slot are refused" {
  expect Series.of([early, late, Sample { slot: 1, rate: 51 }]) fails Contradiction { slot: 1 }
}

test "a period has its first slot's sample, and not its end's" {
  series = Series.of([early, late])
  expect series.within(Period { from: 1, to: 4 }) == [early]
  expect series.within(Period { from: 5, to: 9 }).is_empty()
}
