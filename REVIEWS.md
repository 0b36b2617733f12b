# Reviews

## 2027-01-08, at 8e8e6c8

**No bug found.**

### What I tried

- 3,000 generated cases against a separate model, which agreed on every bill, credit, what-if price and
  exit code, and bore out the verdicts. They mixed every gap rule, excuse rule, `directions` term and
  remedy, with pools, ties and jittered, shuffled rows, across a month's end in seven time zones. 120
  had two full months of samples.
- About 90 odd inputs: missing and repeated columns and fields, byte order marks, stray quotes, a file
  cut short or given twice, numbers at their limits, the years 0 and 9999, control characters in an id,
  other values of `excuse_rule`, a symbolic link, the report as input, and a full disk.
- The last slot that `idle` can excuse and still leave a price, the library from another project, and
  months with up to 100 links or 14,880 disputes.

### For the owner to decide

Each of these follows from README.md or NOTES.md, but could hurt a user. Unless it says otherwise, the
input is link `a` with 10, 20, 90, 80, 70, 30, 40 and 60 Mbps from 00:00 on 2026-03-01, at percentile 75,
the gap rule `skip` and 1.00 per Mbps. That costs 70.00.

1. **Winning a large excuse can leave no price.** Under `idle` at percentile 95, a full March has a
   price with 8481 slots excused, and none with 8482. Under `higher_percentile`, excusing all of `in`
   leaves none either, though `out` is a steady 50 Mbps. The report then says "there are no samples to
   rank" just below `out`'s rate. Both are open questions in NOTES.md.
2. **Under `idle`, excusing time that has no samples earns a credit.** Excusing 00:40 to 01:00 earns
   10.00, since four gaps now rank below every sample, as zeros would. Excusing 01:00 to 03:00 takes
   the price away.
3. **Excusing one link excuses the whole pool.** Pool `a` with a link `b` that carries nothing. Under
   `idle`, excusing only `b` from 00:10 to 00:25 earns 40.00, all of it for `a`'s traffic. It also hides
   another link's gap: under `refuse`, a month that lacks only `b`'s first sample gets a price once `a`
   is excused in that slot, and shows 0 missing.
4. **Thousands of disputes take minutes.** One month of 20 links, with a five-minute excuse for each
   link in each hour, is 14,880 disputes and took 167 s. As 744 disputes that each name all the links,
   it gave the same credit in 4 s. A month of 100 links, each with its own nightly excuse, took 76 s.
5. **A file that's cut inside its last rate is accepted.** Without its last four bytes, 60 Mbps reads
   as 0.06. Under `previous`, that stands in for the rest of the month, which then costs 0.06. The exit
   code is 0, and only `Missing` hints at it.
6. **A row with a slightly wrong link is dropped without a word.** With `A` on the row of 80, and a
   zero-width space after `a` on the row of 90, the price is 60.00.
7. **An excuse can miss its sample, or take in others.** At percentile 100, excusing 00:10 to 00:15
   leaves 90 as the bill if it's stamped 00:13, or if the samples are also shifted by an hour. An
   excuse of two seconds around 00:15 removes two samples, and earns 20.00.
8. **Counter readings can earn a credit that isn't due.** A 32-bit counter that wraps at 200 Mbps is
   recovered as 85.47. A recovery of 00:00 to 00:30, with readings for just its first slot, strikes out
   five good samples and earns 10.00.
9. **Under `idle`, an excuse can still raise the price of a month with gaps.** Under `previous`, with
   1 in place of the last sample, excusing that sample takes the price from 1.00 to 40.00.

## 2027-01-08, again, at a6182a9

**One small bug, in the advice on what to press.** I found no wrong price or credit.

### Bug: "Press these too" can name a dispute that only takes a price away

**Input.** Link `a` in UTC, at percentile 95, the gap rule `refuse` and 1.00 per Mbps. The months are
2026-03, invoiced at 90, and 2026-04, invoiced at 15. Every slot of both has 10 Mbps, except that March 30
and 31 have 90, and 2026-04-01T00:00Z has no row. The disputes are all on `a`:

| Id | From | To | Remedy |
|-|-|-|-|
| `tests` | 2026-03-30T00:00:00Z | 2026-04-01T01:00:00Z | `"excuse"` |
| `reset-1` | 2026-04-10T00:00:00Z | 2026-04-10T00:05:00Z | `{"recover_samples": []}` |
| `reset-2` | 2026-04-20T00:00:00Z | 2026-04-20T00:05:00Z | `{"recover_samples": []}` |

**The right answer** has nothing under "Press these too". README.md says, as proved, that dropping any
dispute from that list "would lose a price, and that list is empty if it isn't needed". The only corrected
price is March's 10.00, and `tests` gets that alone.

**What it did.** It rightly gives March a credit of 80.00, with `tests` as `decisive`, and April no price,
with all three `unknown`. But then it prints:

    Press these too, as a dispute that mattered in one month affects another:
    reset-1

Dropping `reset-1` loses no price, and gains one. A case with just `tests` has a total credit of 85.00.
With `tests` and `reset-1`, as advised, the total is unknown. If the owner does want a month with no price
kept that way, then it's README.md's sentence that is wrong.

### What I tried

- Where each month starts and ends, from 2005 to 2030 and in 2040, in 598 time zones. All agree with
  Python's `zoneinfo`. The 13 for which its data differs agree once it's given the program's, which is newer.
- 6,000 generated cases of three months in any order, with disputes across their ends. Of those, 4,451
  had no conflict, and gave the same prices when run again with just the disputes to press. Only 13 had
  any under "Press these too", and each of those was needed. The bug above was built by hand.
- About 100 ways to write a time, a rate, an amount, a remedy, a zone or a line ending, and disputes with
  no real start or end. Each was read rightly or refused.
- Pipes for both files, one that stalls for 70 s, and a 4.5 GB file of other contracts' rows (21 s, 6 GB).
- Up to 36 months at once. A year with 8,795 excuses took 14 to 31 s for one link, and 84 s for 20.
- The library on one period of a year, with known answers: rising, falling, shuffled and tied rates.

### For the owner to decide

These follow from README.md or NOTES.md too. The input is that of the first review, unless it says otherwise.

10. **A fast clock that's set back can't be repaired.** It stamps some slots twice. Add rows of 11 and 12
    Mbps at 00:10 and 00:15, and the samples are refused, even if a shift, a recovery or an excuse covers
    those slots. One such pair in 2025-10, which isn't listed, stops March too. A negative rate from a
    counter reset is also refused though it's excused. So the user has to edit the record first.
11. **Samples that are a second apart can be pooled as five minutes apart.** At percentile 100, `a` and `b`
    each have 10, 100, 10 and 10, five minutes apart. If both start at 00:02:29, the price is 200.00. If `b`
    starts at 00:02:30, it's 110.00, and only one more `Missing` hints at it.
12. **A shift can carry a bad sample out of its recovery.** At percentile 100, shift 00:00 to 00:40 by an
    hour, and recover 00:10 as 5 Mbps. The 90 stamped 00:10 still sets the bill, at 01:10, and the 5 is
    ranked as a ninth sample. Nothing points out that the recovery replaced no sample.
13. **A month with almost no samples still earns a credit.** Under `previous`, also list 2026-04, invoiced
    at 70, and add one row of 1 Mbps at 2026-03-31T23:58:00Z. That belongs to April's first slot, and
    stands in for the other 8639. So a file that ends in March gives April a credit of 69.00. The report
    says that the samples don't reproduce the invoice, and the exit code is 0.
