# Percentile Bandwidth Rebilled

A library, with a small command, that reopens percentile bandwidth bills. It excuses, recovers and
shifts five-minute samples, adds up the links that are billed together, and ranks them again. It
returns each month's credit, and says which disputes mattered.

    stet build
    sh example/traffic.sh > tmp/samples.csv
    tmp/main example/case.json tmp/samples.csv

That prints [example/report.txt](example/report.txt), which begins:

    2026-03: credit 126.35

    Bill       Missing  Excused  Ranked  Discarded  Set at                       Mbps    Price
    original         0        0    8928        446  2026-03-10T09:20:00Z  1649.814444  1417.50
    corrected        1      576    8351        417  2026-03-14T00:50:00Z  1516.228889  1291.15

    Dispute         From                  To                    Verdict    Price alone  Price without
    provider-tests  2026-03-09T06:00:00Z  2026-03-11T06:00:00Z  decisive       1291.15        1417.50
    counter-reset   2026-03-20T20:00:00Z  2026-03-20T20:15:00Z  no_effect      1417.50        1291.15

The command exits with 1 if a month's credit is unknown, 2 for bad input, and 3 if output was lost.

## Input

**The samples** are CSV, with the columns `link`, `time` and `bps`. The time is the start of the five
minutes, in RFC 3339. The rate is whole bits per second. An absent row or an empty rate is a gap.

**The case** is JSON for one contract, as in [example/case.json](example/case.json).

| Field | Meaning |
|-|-|
| `contract.percentile` | Above 0 and at most 100. At 95, the busiest 5% of slots are discarded, rounded down |
| `contract.gap_rule` | See below |
| `contract.tariff` | `base_fee` pays for up to `commit_mbps`. The rest is rounded up to a multiple of `step_mbps`, and costs `price_per_mbps`. Only the last is required |
| `links` | The links that are billed together, or just one |
| `time_zone` | Where months start, such as `Europe/Amsterdam`. The default is UTC |
| `months` | Each has a `month`, and may have the amount that was `invoiced`. The credit is against that amount, or else against the price of the samples as recorded |
| `disputes` | Each has an `id`, `links`, a period `from` and up `to`, and a `remedy` |

| Gap rule | A slot in which any link has no sample |
|-|-|
| `refuse` | leaves the month without a price |
| `skip` | isn't ranked |
| `previous` | repeats the last measured total, or at the start of the month, the first |
| `quietest`, `busiest` | ranks as the month's quietest or busiest measured total |

| Remedy | Meaning |
|-|-|
| `"excuse"` | The period isn't ranked |
| `{"shift_minutes": 60}` | The samples stamped in the period were really taken this much later, or earlier if it's negative |
| `{"recover_samples": [{"time": …, "bps": …}]}` | These replace all of the period's samples, and any slot without one is a gap. So an empty list strikes the period out |
| `{"recover_counters": [{"time": …, "octets": …}]}` | The same, from raw counter readings. A slot in which the counter went down is a gap |

## Which disputes mattered

*Price alone* is the month's price if only that dispute is upheld, and *price without* is its price if
only that one is rejected. The `decisive` and `joint` disputes together give the whole credit.

| Verdict | Meaning |
|-|-|
| `decisive` | Rejecting just this one changes the price, for better or worse |
| `joint` | Others could replace it, but it's needed if they aren't pressed |
| `redundant` | It would change the price alone, but isn't needed beside those that mattered |
| `no_effect` | It changes nothing alone, and isn't needed beside those that mattered |

A verdict is for one month. A dispute that mattered in one month can also change another's price,
and it then takes more disputes to offset it there. The report lists any such under "Press these too".

## The library

The library is the folder src/rebill/, which reads and prints nothing. Build a
`Case(contract, links, disputes)`, and call `case.reopen(period)` for each billing period, which
`Period.of_month` gives for a calendar month. Besides what the report shows, the result has each
link's sample in the slot that set the bill. For several periods, give the disputes that mattered to
`case.also_to_press`, which returns any others that the whole credit needs.
[example/demo.stet](example/demo.stet) is a whole program
to start from.

The time that it takes grows with the links, times the disputes in each month. A year of 20 links with
672 disputes takes the command under two seconds, and 160 MB.

## What's proved, and what's tested

Proved, for any month that gets a price:

- The billed rate is the sum of one actual sample from each link, all in one slot of that month. An
  actual sample is one that was recorded in that slot, shifted to it or recovered for it.
- No link is excused in that slot.
- Every measured total is ranked, and nothing else is but copies of them that stand in for gaps. So a
  gap never becomes a made-up zero. Each gap has one stand-in, except that `skip` has none, and
  `refuse` allows no gap.
- Exactly the percentile's share of the ranked rates is discarded, and the highest left is billed.
- The price is the tariff's, to the cent, and a lower rate never costs more.
- The credit is the invoice, or else the original price, less the corrected price.
- The disputes that mattered give the same price as all those that touch the month.

Only tested, against a plain model on generated cases: which sample each slot gets after shifts and
recoveries, which stand-in a gap gets, when a month has no price, which disputes touch a month, the
verdicts (including that no `joint` dispute could be dropped), and that the order of links and disputes
doesn't change a bill.

Only tested, by examples: reading the files, the calendar, rates from counters, refusing disputes that
conflict, counting overwritten samples, and the report. Indexes and arithmetic that aren't proved safe
are checked at run time.
