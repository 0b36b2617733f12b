# Percentile Bandwidth Rebilled

Many providers bill for bandwidth by a percentile. They take a sample of the traffic every five minutes,
discard the busiest few percent of the month's samples, and charge for the highest one that's left.

Sometimes you learn later that a counter was reset, that a clock was wrong, or that the provider's own
tests inflated some hours. This program repairs the samples and works out the bill again. It tells you
each month's credit, and which of your disputes mattered. It's a library, with a small command.

## A first example

The command reads two files. The **samples** file is CSV, and gives each link's traffic in bits per
second. This is [example/first.csv](example/first.csv):

```csv
link,time,bps
a,2026-03-01T00:00:00Z,10000000
a,2026-03-01T00:05:00Z,20000000
a,2026-03-01T00:10:00Z,90000000
a,2026-03-01T00:15:00Z,80000000
a,2026-03-01T00:20:00Z,70000000
a,2026-03-01T00:25:00Z,30000000
a,2026-03-01T00:30:00Z,40000000
a,2026-03-01T00:35:00Z,60000000
```

The **case** file is JSON. It gives the contract, the months to reopen and your disputes. In
[example/first.json](example/first.json), the provider ran tests for ten minutes, which you want excused:

```json
{
  "contract": {"percentile": 75, "gap_rule": "skip", "tariff": {"price_per_mbps": 1}},
  "links": ["a"],
  "months": [{"month": "2026-03"}],
  "disputes": [{
    "id": "tests", "links": ["a"], "remedy": "excuse",
    "from": "2026-03-01T00:10:00Z", "to": "2026-03-01T00:20:00Z"
  }]
}
```

Build the command, and run it:

    stet build
    tmp/main example/first.json example/first.csv

It prints this report:

```text
2026-03: credit 10.00

Bill       Missing  Excused  Ranked  Discarded  Set at                     Mbps  Price
original      8920        0       8          2  2026-03-01T00:20:00Z  70.000000  70.00
corrected     8920        2       6          1  2026-03-01T00:35:00Z  60.000000  60.00

Dispute  From                  To                    Verdict   Price alone  Price without
tests    2026-03-01T00:10:00Z  2026-03-01T00:20:00Z  decisive        60.00          70.00

Total credit: 10.00
```

A **slot** is five minutes on the clock, such as 00:10 to 00:15, and a slot with no sample is a **gap**.
March has 8928 slots, so 8920 are missing here, and this contract skips them. At percentile 75, the
original bill discards two of the eight samples, which leaves 70 Mbps as the highest. The corrected bill
ranks six and discards one, which leaves 60. The credit is the difference in price.

The exit code is 0 for success, 1 if a month's credit is unknown, 2 for bad input, and 3 if output was lost.

A larger example has two full months and every kind of dispute. It prints [this report](example/report.txt).

    sh example/traffic.sh > tmp/samples.csv
    tmp/main example/case.json tmp/samples.csv

## The case file

| Field | Meaning |
|-|-|
| `contract.percentile` | This is above 0 and at most 100. At 95, the busiest 5% of the ranked slots are discarded, rounded down. |
| `contract.gap_rule` | This says how [gaps](#gaps) are ranked. |
| `contract.tariff` | `base_fee` pays for up to `commit_mbps`. The rest is rounded up to a multiple of `step_mbps`, and costs `price_per_mbps`. Only the last is required. |
| `contract.excuse_rule` | This is optional, and says how [excused time](#excused-time) is ranked. |
| `contract.directions` | This is optional, and [bills the busier direction](#inbound-and-outbound). |
| `links` | These are billed together, as a **pool**. Their samples are added up in each slot, and the totals are ranked. |
| `time_zone` | This says where months start, as in `Europe/Amsterdam`. The default is UTC. |
| `months` | Each has a `month`, and may have the amount that was `invoiced`. The credit is against that amount, or else against the original price. |
| `disputes` | Each has an `id`, `links`, a period `from` and up `to`, and a `remedy`. |

### Gaps

A pool has a gap wherever any of its links has one. Some rules fill a gap with a **stand-in**, which is a
copy of a total that was really measured.

| Gap rule | What happens to a gap |
|-|-|
| `refuse` | It leaves the month without a price. |
| `skip` | It isn't ranked. |
| `previous` | The last measured total stands in, or at the start of the month, the first. |
| `quietest`, `busiest` | The month's quietest or busiest measured total stands in. |

### Remedies

| Remedy | Meaning |
|-|-|
| `"excuse"` | The period can't set the bill. Excusing one link excuses the whole pool in those slots. |
| `{"shift_minutes": 60}` | The period's samples were really taken this much later, or earlier if it's negative. |
| `{"recover_samples": [{"time": …, "bps": …}]}` | These replace all of the period's samples. A slot without one is a gap, so an empty list strikes the period out. |
| `{"recover_counters": [{"time": …, "octets": …}]}` | This does the same from raw counter readings. A slot in which the counter went down is a gap. |

A dispute covers every slot that its period touches. A shift's period goes by the wrong clock, while an
excuse's or a recovery's goes by the true time, after any shifts.

### Excused time

| Excuse rule | What happens to an excused slot |
|-|-|
| `skip`, the default | It isn't ranked. Fewer slots are then discarded. |
| `idle` | It's ranked as idle time, below every other slot, so it still counts when the share to discard is worked out. It has no rate, and never sets the bill or stands in for a gap. |

### Inbound and outbound

A contract with `directions` bills one direction in one slot. Its samples file has the columns `in_bps`
and `out_bps` in place of `bps`. A dispute may then have a `direction`, which is `in` or `out`. Without
one, an excuse or a shift applies to both, and a recovery is refused.

| Term | What's billed |
|-|-|
| `higher_percentile` | Each direction is ranked by itself, and the higher rate is billed. The report has a row for each. |
| `higher_sample` | Each slot counts as the higher of its two totals, and those are ranked. |

The next example prints [this report](example/higher_percentile.txt), or [this one](example/higher_sample.txt)
if you change its term to `higher_sample`.

    tmp/main example/directions.json example/directions.csv

## The samples file

A row's time is the start of its five minutes, in RFC 3339, and the row goes to the slot that starts
nearest to that time. A rate is a whole number. An absent row or an empty rate is a gap. A file whose last
line has no line ending is refused, as it may have been cut short.

A slot is **unusable** if it has a negative rate, as after a counter reset, or two different rates, as
after a clock was set back. It counts as a gap, even in the original bill, if any of the following is
true. Otherwise the file is refused.

- An excuse or a recovery for that link and direction covers the slot where it's stamped. Keep that
  dispute in the case, whatever its verdict.
- It's outside the listed months, and no shift brings it into one.
- Its link isn't billed.

## Which disputes mattered

Each dispute gets a verdict for each month that it touches. *Price alone* is the month's price if only
that dispute is upheld, and *price without* is its price if only that one is rejected.

| Verdict | Meaning |
|-|-|
| `decisive` | Rejecting just this one changes the price, for better or worse. |
| `joint` | Others could replace it, but it's needed if they aren't pressed. |
| `redundant` | It would change the price alone, but isn't needed beside those that mattered. |
| `no_effect` | It changes nothing alone, and isn't needed beside those that mattered. |
| `unknown` | The month has no corrected price, so it may yet matter. The `decisive` and `joint` disputes are then those that take the price away. |

Press the `decisive` and `joint` disputes to get the whole credit. One of them can also change another
month's price, and the report lists any that are needed to offset that under "Press these too".

The total is only for the listed months. So the report also names the disputes that touch none of them,
and those that reach outside them. To see what such a dispute costs in its other months, list those too.

## Limits to know about

- **A file that's cut between lines can't be told from a whole one.** The rows that were lost are gaps.
- **Pooled samples can be nearly five minutes apart,** and two that are a second apart can land in
  different slots. A note in the report counts the slots whose rows are over 150 seconds apart.
- **An excuse can miss its sample.** One that's stamped 00:13 belongs to the slot of 00:15, so an excuse
  that ends at 00:15 doesn't cover it. Nor does an excuse cover a sample that's shifted out of its period.
- **A 32-bit counter can give too low a rate above 114 Mbps.** Counters are taken to be 64 bits wide, and a
  wrap or a reset can't be seen if the counter has passed its old value by the next reading.
- **Under `skip`, excusing quiet hours can raise the price.** The credit is then negative.
- **Under `idle`, excusing too much leaves no price.** That happens once every sample is discarded.
- **Under `higher_percentile`, a month has no price if either direction has no rate,** whatever the other
  direction carried.
- **An excuse on one link hides a gap on any.** The slot counts as excused, so `refuse` lets it pass.
- **The disputes that you're told to press are enough, but aren't always the fewest that would do.**
- **The time grows with the links times the disputes,** and faster once there are thousands of disputes. A
  year of 20 links with 672 disputes takes about two seconds and 160 MB. With `directions`, it takes about
  twice as long, and 260 MB.

[NOTES.md](NOTES.md) has the finer rules, such as how ties are broken and which input is refused.

## Using the library

In another project, run `stet add THIS_FOLDER lab/rebill`, and write `import lab/rebill`. The library reads
and prints nothing. [rebill.stet](rebill.stet) lists what it gives you, and
[example/demo.stet](example/demo.stet) is a whole program to start from, once you change its import.

1. Make a `Link` for each link, with its samples from `Series.of`. If the `Contract` has `directions`, list
   each link twice, once as `:inbound` and once as `:outbound`.
2. Build a `Case(contract, links, disputes)`.
3. Call `case.reopen(period)` for each billing period. It returns both bills, the credit and the verdicts.
   A bill that has a price also has each link's sample in the slot that set it.

| To get | Call |
|-|-|
| the period of a calendar month | `Period.of_month(month, time_zone)` |
| a dispute's period from its times | `remedy.period_between(from, to)` |
| recovered samples from counter readings | `series_from_counters(polls, period_to_repair(from, to))` |
| a `Link` from samples that may be unusable | `record.to_link(disputes, periods)`, and then reopen only those periods |
| the disputes to press too | `case.also_to_press(ids_that_mattered, periods)` |
| the disputes that reach outside the periods | `case.reaching_outside(periods)` |
| whether `:no_samples` means that all were discarded | `bill.has_only_idle_time_left()` |

## What's proved, and what's only tested

The proofs cover the work between reading the files and writing the report. They're about calls that
return, and rely on the claims of Stet's standard library. `stet prove --list-claims` prints them all.

**These are proved of both bills,** the original with no dispute upheld and the corrected one with all of them:

- The billed rate is the sum of one actual sample from each link, in one direction and one slot of that
  month. No link is excused there. A sample that was replaced, moved away or overwritten can't set the bill
  in its old slot.
- Each slot has just the sample that the disputes give it, and the counts of slots are exact.
- Every measured total is ranked, and each gap and excused slot is treated as the contract says. A gap
  never becomes a made-up zero.
- Exactly the contract's share is discarded, and the highest rate that's left is billed.
- Under `directions`, the bill follows the term. A missing direction is never taken to be the lower one.
- The price is the tariff's, to the cent, and a lower rate never costs more.
- A month has no price only if `refuse` meets a gap, no sample is left to bill, or an amount needs more
  than 64 bits, and the bill says which.
- The price doesn't depend on the order of the links or the disputes, or on which direction is inbound.

**These are proved of the credits and the disputes:**

- A month's credit is the invoice, or else the original price, less the corrected price. The total is the
  sum of the credits, and is unknown if any of them is.
- Each dispute that touches a month is listed there once, with the right verdict and prices.
- A month's `decisive` and `joint` disputes give it the same price as all the disputes do. Together with
  those under "Press these too", they get every corrected price at once, and none on that list can be dropped.
- The list of disputes that reach outside the months is exact. If it's empty, and every dispute touches a
  listed month, the disputes change no other month's price.
- Under `idle`, one more excuse never raises the price of a month that had no gap in any direction. It can
  take the price away, but only by leaving no sample to bill.

**These are proved of the input, once it has been read:**

- `Case.new` refuses links and disputes just when they break its rules, which NOTES.md lists.
- No rate of an unusable slot is left to set a bill, and every other slot keeps its rate. A billed link's
  samples are refused just when such a slot may not count as a gap.
- Recovered samples are all kept, in any order, unless two give one slot different rates.
- `nearest_slot` gives the slot that starts nearest to a time, and `period_between` gives just the slots that
  a dispute's times touch.
- A dispute in a case file covers every sample whose five minutes are wholly inside its times. A shift or a
  recovery covers none that's wholly outside them, but an excuse can.
- A sample from counters is the mean rate between two readings in neighboring slots, rounded down, and the
  counter didn't go down between them. Readings are accepted only if some slot of their period has one at
  both ends, and are refused as useless only if none has.

Any index or arithmetic that isn't proved safe is **checked on every call.**

**These are only tested, on generated cases:**

- A plain model checks the counts of overwritten samples and of slots whose rows are stamped apart, and which
  counter readings give a sample or contradict each other.
- Another checks that the command weighs each unusable slot against the case's months and disputes.
- Swapping the directions changes no verdict.
- A model checks the bills, credits and verdicts again too, in case a claim misstates its rule.

**These are only tested, by examples:**

- The files are read rightly. That includes each row's slot and direction, the defaults, a file that's cut
  short, and which fault a refusal names.
- A shift or a recovery with usable times is accepted.
- Each month starts and ends where it should, and gets its own invoice.
- Of several disputes that could replace each other, the first is kept.
- The report's text and the exit codes are as shown here.
