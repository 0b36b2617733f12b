# Percentile Bandwidth Rebilled

A library, with a small command, that reopens percentile bandwidth bills. It excuses, recovers and
shifts five-minute samples, adds up the links that are billed together, and ranks them again. It
returns each month's credit, and says which disputes mattered.

    stet build
    sh example/traffic.sh > tmp/samples.csv
    tmp/main example/case.json tmp/samples.csv

That prints [example/report.txt](example/report.txt), which begins:

    2026-03: credit 126.35

    Bill       Missing  Excused  Ranked  Discarded  Set at                       Mbps    Price
    original         0        0    8928        446  2026-03-10T09:20:00Z  1649.814444  1417.50
    corrected        1      576    8351        417  2026-03-14T00:50:00Z  1516.228889  1291.15

    Dispute         From                  To                    Verdict    Price alone  Price without
    provider-tests  2026-03-09T06:00:00Z  2026-03-11T06:00:00Z  decisive       1291.15        1417.50
    counter-reset   2026-03-20T20:00:00Z  2026-03-20T20:15:00Z  no_effect      1417.50        1291.15

The command exits with 1 if a month's credit is unknown, 2 for bad input, and 3 if output was lost.

## Input

**The samples** are CSV, with the columns `link`, `time` and `bps`. The time is the start of the five
minutes, in RFC 3339. The rate is whole bits per second. An absent row or an empty rate is a gap.
A contract with `directions` needs the columns `in_bps` and `out_bps` in place of `bps`.
A row whose link is empty, or begins or ends with white space, is refused, whichever contract it's for.

A file whose last line has no line ending is refused, as it may be cut short. If it's whole, add one.
**A cut between lines can't be seen,** and the rows that were lost are then gaps.

A counter reset can leave a negative rate, and a clock that's set back can give a slot two different
ones. Such a slot has no usable rate for that link and direction, whatever other rows it has. It's a gap
in the record, in the original bill too, if any of these is so. Otherwise the file is refused.

- An excuse or a recovery for that link and direction covers the slot where it's stamped. Keep that
  dispute in the case, whatever its verdict.
- It's outside the listed months, and no shift brings it into one.
- Its link isn't billed.

Each row goes to the slot that starts nearest to its time, so **pooled samples can be nearly five
minutes apart,** and two that are a second apart can land in different slots. If several links are
billed, a month's last note counts the slots in which their rows are stamped more than 150 seconds
apart. That goes by the file alone, whatever the rates, directions or disputes, and changes no price.

**The case** is JSON for one contract, as in [example/case.json](example/case.json).

| Field | Meaning |
|-|-|
| `contract.percentile` | Above 0 and at most 100. At 95, the busiest 5% of slots are discarded, rounded down |
| `contract.gap_rule` | See below |
| `contract.tariff` | `base_fee` pays for up to `commit_mbps`. The rest is rounded up to a multiple of `step_mbps`, and costs `price_per_mbps`. Only the last is required |
| `contract.directions` | Optional. `higher_percentile` or `higher_sample`, to [bill the busier direction](#inbound-and-outbound) |
| `contract.excuse_rule` | Optional. `skip`, the default, or `idle`, for [how excused time is ranked](#excused-time) |
| `links` | The links that are billed together, or just one |
| `time_zone` | Where months start, such as `Europe/Amsterdam`. The default is UTC |
| `months` | Each has a `month`, and may have the amount that was `invoiced`. The credit is against that amount, or else against the price of the samples as recorded |
| `disputes` | Each has an `id`, `links`, a period `from` and up `to`, and a `remedy`. Under `directions`, it may have a `direction` |

| Gap rule | A slot in which any link has no sample |
|-|-|
| `refuse` | leaves the month without a price |
| `skip` | isn't ranked |
| `previous` | repeats the last measured total, or at the start of the month, the first |
| `quietest`, `busiest` | ranks as the month's quietest or busiest measured total |

| Remedy | Meaning |
|-|-|
| `"excuse"` | The period can't set the bill. It isn't ranked, or [ranks as idle time](#excused-time) |
| `{"shift_minutes": 60}` | The samples recorded in the period's slots were really taken this much later, or earlier if it's negative |
| `{"recover_samples": [{"time": …, "bps": …}]}` | These replace all of the period's samples, and any slot without one is a gap. So an empty list strikes the period out |
| `{"recover_counters": [{"time": …, "octets": …}]}` | The same, from raw counter readings. A slot in which the counter went down is a gap |

An excuse goes by slots and by the true time, after shifts. **A sample stamped 00:13 belongs to the
slot of 00:15, so an excuse ending at 00:15 doesn't cover it.** Nor does an excuse cover a sample
that's shifted out of its period. A recovery goes by the true time too, and a shift by the wrong clock.

A slot has a counter reading at both ends if one is nearest to its start and one to its end, and
they're at least 2.5 but under 7.5 minutes apart. Any other slot is a gap. A recovery from counters is
refused unless some slot of its period has such a pair, which counts even if the counter went down.

Counters are taken to be 64 bits wide, and one that goes down to have been reset. A wrap or a reset
can't be seen if the counter has passed its old value by the next reading, so **a 32-bit counter can
give too low a rate above 114 Mbps.**

## Excused time

| Excuse rule | A slot that's counted as excused |
|-|-|
| `skip` | isn't ranked. Fewer slots are then discarded, so excusing quiet hours can raise the price |
| `idle` | stays in the ranking as idle time, below every other slot. It counts once in `Excused` and once in `Ranked`, so the share that's discarded is worked out from a count that includes it |

Say that four quiet hours are excused on each night of March, at percentile 95. `skip` ranks 7440 slots
and discards 372, while `idle` ranks all 8928 and discards 446.

Under `higher_percentile`, each direction has its own idle slots. Under `higher_sample`, only a slot
that's excused in both directions is idle.

An idle slot has no rate, so it never sets the bill or stands in for a gap. **If so much is excused that
every sample is discarded and only idle time is left, the month has no price.** Under
`higher_percentile`, that's so even if it happens in just one direction.

## Inbound and outbound

Under a contract with `directions`, the links are repaired and pooled in each direction separately.
The bill is then for one direction in one slot.

| Term | What's billed |
|-|-|
| `higher_percentile` | Each direction is ranked by itself, with its own gaps, stand-ins, excused slots and discards, and the higher rate is billed. If either has no rate, the month has no price, and the reason is the first such direction's, `in` before `out`. If just one has none, the report's reason ends with "(inbound)" or "(outbound)" |
| `higher_sample` | Each slot counts as the higher of its two totals, and those are ranked. A slot that's excused in one direction counts as whatever the other has, even a gap, so it's only excused if both are. Otherwise a gap in either makes it a gap |

A tie goes to `in`. Under `higher_sample`, the earliest slot with the billed rate is chosen first.

An empty cell is a gap in that direction only, so a slot's two rates may be on separate rows.

A dispute with a `direction`, `in` or `out`, changes only that one. Without it, an excuse or a shift
applies to both, and a recovery is refused. A recovered sample's rate is still called `bps`. Two
disputes only conflict if they share a direction, and each direction's overwritten sample counts as
one. Credits and verdicts go by the month's one price.

In [example/directions.json](example/directions.json), ten minutes of inbound traffic are excused.
The inbound samples alone would promise 50.00, but the outbound traffic then sets the bill.

    tmp/main example/directions.json example/directions.csv

Each bill has a row for each direction. Only the billed one has a price, and one with no rate ends
after `Excused`.

    2026-03: credit 20.00

    Bill       Direction  Missing  Excused  Ranked  Discarded  Set at                     Mbps  Price
    original   in            8922        0       6          1  2026-03-01T00:05:00Z  80.000000  80.00
    original   out           8922        0       6          1  2026-03-01T00:15:00Z  60.000000
    corrected  in            8922        2       4          1  2026-03-01T00:10:00Z  30.000000
    corrected  out           8922        0       6          1  2026-03-01T00:15:00Z  60.000000  60.00

    Dispute  Direction  From                  To                    Verdict   Price alone  Price without
    tests    in         2026-03-01T00:00:00Z  2026-03-01T00:10:00Z  decisive        60.00          80.00

    Total credit: 20.00

Under `higher_sample`, each bill has one row, with the direction that set it, or `-` if it has no price.

    sed s/higher_percentile/higher_sample/ example/directions.json > tmp/case.json
    tmp/main tmp/case.json example/directions.csv

That prints:

    2026-03: credit 25.00

    Bill       Direction  Missing  Excused  Ranked  Discarded  Set at                     Mbps  Price
    original   out           8922        0       6          1  2026-03-01T00:10:00Z  85.000000  85.00
    corrected  out           8922        0       6          1  2026-03-01T00:15:00Z  60.000000  60.00

    Dispute  Direction  From                  To                    Verdict   Price alone  Price without
    tests    in         2026-03-01T00:00:00Z  2026-03-01T00:10:00Z  decisive        60.00          85.00

    Total credit: 25.00

## Which disputes mattered

*Price alone* is the month's price if only that dispute is upheld, and *price without* is its price if
only that one is rejected. The `decisive` and `joint` disputes together give the whole credit.

| Verdict | Meaning |
|-|-|
| `decisive` | Rejecting just this one changes the price, for better or worse |
| `joint` | Others could replace it, but it's needed if they aren't pressed |
| `redundant` | It would change the price alone, but isn't needed beside those that mattered |
| `no_effect` | It changes nothing alone, and isn't needed beside those that mattered |
| `unknown` | The month has no corrected price, so it may yet matter. In such a month, the `decisive` and `joint` disputes are those that take the price away |

A verdict is for one month. A dispute that mattered in one month can also change another's price,
and it then takes more disputes to offset it there. The report lists any such under "Press these too".
A month with no corrected price needs nothing pressed for it.

The total credit is only for the months that are listed. Just before it, the report names any
disputes that touch none of them, and then any that touch one but also reach outside them, whatever
their verdicts. A shift reaches the slots that it leaves and those that it lands on, but not those
between. To see what such a dispute costs in its other months, list those too.

## The library

In another project, run `stet add THIS_FOLDER lab/rebill`, and write `import lab/rebill`.
[rebill.stet](rebill.stet) lists what that gives you. It reads and prints nothing. Build a
`Case(contract, links, disputes)`, and call `case.reopen(period)` for each billing period, which
`Period.of_month` gives for a calendar month. Besides what the report shows, the result has each
link's sample in the slot that set the bill. For several periods, give the disputes that mattered to
`case.also_to_press`, which returns any others that the corrected prices need.
`case.reaching_outside(periods)` returns the disputes that touch them and also reach outside them.
`remedy.period_between(from, to)` gives a dispute's period from its times. To recover from counters,
get the dispute's period first, from `period_to_repair(from, to)`, and pass it to
`series_from_counters(polls, period)`, which refuses readings that say nothing about it.
For samples that may have negative or contradicted rates, make a `Record` of `RawSample`s, and get the
`Link` from `record.to_link(disputes, periods)`. Reopen only those periods with it.
[example/demo.stet](example/demo.stet) is a whole program to start from, once you change its import.

For idle time, give the `Contract` `excuse_rule: :idle`. A bill with only idle time left is unpriced
with `:no_samples`, though its `coverage` may count measured slots.

If the `Contract` has `directions`, list each link twice, as `Link { name, recorded, direction }` with
`:inbound` and `:outbound`. A `Dispute` and its `Finding` have a `direction` too. A bill's `Charge` has
the `direction` that set it, and `link_rates` has that direction's samples, in the order in which its
links were listed. Under `higher_percentile`, `bill.rankings` has each direction's counts, slot and
rate, and `bill.coverage` is that of the direction that was billed, or that had no rate.

The time that it takes grows with the links times the disputes, and faster once there are thousands of
disputes. A year of 20 links with 672 disputes takes the command about two seconds, and 160 MB.
With `directions`, it takes about twice the time, and 260 MB.

## What's proved, and what's tested

**Proved of both bills,** the original with no dispute upheld, and the corrected one with all of them:

- The billed rate is the sum of one actual sample from each link, all in one direction and one slot of
  that month. No link is excused in that direction and slot. A sample that was replaced, moved away or
  overwritten can't set the bill in its old slot.
- Each slot has just the sample that the disputes for its direction give it. An excuse comes first, then
  a recovery, then a shifted sample, and then the recorded one. The counts of measured, missing and
  excused slots are exact.
- Every measured total is ranked, and each gap is treated as the contract's gap rule says. A stand-in
  is a copy of a measured total, so a gap never becomes a made-up zero.
- Exactly the contract's share of the ranked slots is discarded, rounded down, and the highest left is
  billed. The earliest slot with that rate is named. Under `idle`, each excused slot is ranked once,
  below the rest, and under `skip` none is.
- Under `directions`, what's ranked and billed is as the term says, and a tie goes to `in`. Under
  `higher_percentile`, each direction's own counts, slot and rate are exact too.
- A missing direction is never taken to be the lower one. A price under `higher_percentile` needs a rate
  in both, and one under `higher_sample` is set in a slot with no gap in either. Under `refuse`, a gap in
  either leaves no price.
- The price is the tariff's, to the cent, and a lower rate never costs more.
- A month has no price only if `refuse` meets a gap, no sample is left to bill, or an amount needs more
  than 64 bits, and the bill says which.
- The price doesn't depend on the order of the links or the disputes. Swapping inbound and outbound in
  all of them doesn't change it either.

**Proved of the credits and the disputes:**

- A month's credit is the invoice, or else the original price, less the corrected price. The total is
  the sum of every month's, and is unknown if any of those is.
- Each dispute that touches a month is listed there once, with the right verdict, price alone and price
  without.
- A month's `decisive` and `joint` disputes give it the same price as all the disputes do. Dropping any
  one that's `joint` would lose that price.
- Every month's `decisive` and `joint` disputes, with those under "Press these too", get the corrected
  price of every month that has one, all at once. Dropping any one under "Press these too" would lose one
  of those prices, and that list is empty if it isn't needed.
- The disputes listed as reaching outside the months are just those that reach both a slot inside them
  and a slot outside. If there are none, and every dispute touches a listed month, the disputes change
  no other month's price.
- Under `idle`, adding an excuse never raises the price of a month that had no gap in any direction. It
  can take the price away, but only by leaving no sample to bill.

**Proved of the input:**

- Once the files are read, `Case.new` refuses the links and disputes for just these reasons:
  - There's no link, or a link or an id is repeated.
  - A link or a dispute has directions that don't fit the contract, or a recovery lacks one that it needs.
  - A dispute names no link, or one that isn't billed.
  - Recovered samples are for several links, or are outside their dispute's period.
  - In one direction of one link, two recoveries overlap, or two shifts move or land on the same slot.
- Once a billed link's samples are read, a slot with a negative rate or two different ones is left as a
  gap, so none of its rates can set a bill. Every other slot keeps its rate. The samples are refused just
  when such a slot is neither excused nor recovered, and is in a listed month or is shifted into one.
- Once a recovery's samples are read, they're refused only if two give one slot different rates.
  Otherwise all are kept, and their order and any repeats make no difference.
- `nearest_slot` gives the slot that starts nearest to a time, and `period_between` gives just the slots
  that a dispute's times touch.
- A dispute in a case file covers every sample whose five minutes are wholly inside its times. A shift
  or a recovery covers none that's wholly outside them, but an excuse can.
- A sample from counters is the mean rate between two readings in neighboring slots, rounded down, and
  the second reading is never lower than the first. That doesn't rule out an unseen wrap or reset.
- Counter readings are accepted only if some slot of their period has one at both ends, and they're
  refused as useless only if none has.

**In these rules:**

- An excuse covers slots, at their true time. So a sample can still set the bill if it's shifted out of
  the excuse, or is stamped so near the end that it belongs to the next slot.
- A slot in which any link is excused is excused for the whole pool. It isn't a gap, even if that link
  or another has no sample there. So `refuse` lets it pass, and `idle` ranks it below every sample.
- Under `higher_percentile`, "no sample to bill" may be true of just one direction. The month then has
  no price, whatever the other direction carried.
- The disputes that you're told to press are enough, but aren't always the fewest that would do.

The proofs cover the work between reading the files and writing the report. They're about calls that
return, and rely on the claims of Stet's standard library. `stet prove --list-claims` prints them.

**Checked on every call:** the indexes and arithmetic that aren't proved safe.

**Only tested, against a plain model on generated cases:** the count of overwritten samples, the count
of slots whose rows are stamped apart, that the command weighs each unusable slot against the listed
months and disputes, which one a refusal names, and which counter readings give a sample or contradict
each other. A model also checks the bills, credits, findings and disputes that reach outside, under each
`directions` term and without one, and under both excuse rules, in case a claim misstates its rule. That
swapping the directions changes no verdict is only tested too, on the same cases.

**Only tested, by examples:** reading the files (including that each row and recovered sample is put in
its nearest slot and its own direction, which links are refused, that a file cut inside a line is
refused, and the defaults), that a shift or a recovery with usable times is accepted, where a month
starts and ends, which of several equivalent disputes is kept, that the command gives each month its own
period and invoice, the report's text, and the exit codes.
