# Reviews

## 2027-01-08, at 8e8e6c8

**No bug found.**

### What I tried

- 3,000 generated cases against a separate model, which agreed on every bill, credit, what-if price and
  exit code, and bore out the verdicts. They mixed every gap rule, excuse rule, `directions` term and
  remedy, with pools, ties and jittered, shuffled rows, across a month's end in seven time zones. 120
  had two full months of samples.
- About 90 odd inputs: missing and repeated columns and fields, byte order marks, stray quotes, a file
  cut short or given twice, numbers at their limits, the years 0 and 9999, control characters in an id,
  other values of `excuse_rule`, a symbolic link, the report as input, and a full disk.
- The last slot that `idle` can excuse and still leave a price, the library from another project, and
  months with up to 100 links or 14,880 disputes.

### For the owner to decide

Each of these follows from README.md or NOTES.md, but could hurt a user. Unless it says otherwise, the
input is link `a` with 10, 20, 90, 80, 70, 30, 40 and 60 Mbps from 00:00 on 2026-03-01, at percentile 75,
the gap rule `skip` and 1.00 per Mbps. That costs 70.00.

1. **Winning a large excuse can leave no price.** Under `idle` at percentile 95, a full March has a
   price with 8481 slots excused, and none with 8482. Under `higher_percentile`, excusing all of `in`
   leaves none either, though `out` is a steady 50 Mbps. The report then says "there are no samples to
   rank" just below `out`'s rate. Both are open questions in NOTES.md.
2. **Under `idle`, excusing time that has no samples earns a credit.** Excusing 00:40 to 01:00 earns
   10.00, since four gaps now rank below every sample, as zeros would. Excusing 01:00 to 03:00 takes
   the price away.
3. **Excusing one link excuses the whole pool.** Pool `a` with a link `b` that carries nothing. Under
   `idle`, excusing only `b` from 00:10 to 00:25 earns 40.00, all of it for `a`'s traffic. It also hides
   another link's gap: under `refuse`, a month that lacks only `b`'s first sample gets a price once `a`
   is excused in that slot, and shows 0 missing.
4. **Thousands of disputes take minutes.** One month of 20 links, with a five-minute excuse for each
   link in each hour, is 14,880 disputes and took 167 s. As 744 disputes that each name all the links,
   it gave the same credit in 4 s. A month of 100 links, each with its own nightly excuse, took 76 s.
5. **A file that's cut inside its last rate is accepted.** Without its last four bytes, 60 Mbps reads
   as 0.06. Under `previous`, that stands in for the rest of the month, which then costs 0.06. The exit
   code is 0, and only `Missing` hints at it.
6. **A row with a slightly wrong link is dropped without a word.** With `A` on the row of 80, and a
   zero-width space after `a` on the row of 90, the price is 60.00.
7. **An excuse can miss its sample, or take in others.** At percentile 100, excusing 00:10 to 00:15
   leaves 90 as the bill if it's stamped 00:13, or if the samples are also shifted by an hour. An
   excuse of two seconds around 00:15 removes two samples, and earns 20.00.
8. **Counter readings can earn a credit that isn't due.** A 32-bit counter that wraps at 200 Mbps is
   recovered as 85.47. A recovery of 00:00 to 00:30, with readings for just its first slot, strikes out
   five good samples and earns 10.00.
9. **Under `idle`, an excuse can still raise the price of a month with gaps.** Under `previous`, with
   1 in place of the last sample, excusing that sample takes the price from 1.00 to 40.00.
