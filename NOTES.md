# Notes

## Open questions about the spec

- **Do one link's own rows count as stamped apart?** For now they do, if several links are billed. A
  slot counts when the earliest and the latest of all their rows in it are over 150 seconds apart, even
  if both are one link's.
- **Should a reason name a direction under `higher_sample` too?** For now it doesn't, even if all the gaps
  are in one direction. Only `higher_percentile` gives each direction a rate of its own.

## Rules that must always hold

1. I'm billed for traffic that was really measured: one sample, or the sum of every pooled link's
   sample for the same five minutes. It's never an average or an interpolation, or a sample that a
   recovery replaced or a shift moved out of that slot.
2. Exactly the busiest share that my contract allows is discarded, and the highest one left is billed.
3. A missing sample follows my contract's gap rule, and never turns into a zero.
4. An excused sample never sets my bill, even as a stand-in for a missing one.
5. My credit is what I was billed less the corrected price, to the cent, and a lower rate never
   costs more.
6. If I press only the disputes that I'm told mattered, I get the whole credit. That holds for each
   month by its verdicts, and for all that have a corrected price at once, with any that I'm told to
   press too.
7. The order in which I list samples, links or disputes doesn't change a price.
8. If no dispute is listed as reaching outside my months or as touching none, my disputes change no
   other month's price.
9. Counter readings that say nothing about any slot of their period never change my price.
10. I'm billed for one direction in one slot. The rate never mixes one link's inbound with another's
    outbound, and is never from a direction that's excused in that slot.
11. A missing direction follows my gap rule. It's never taken as zero, or assumed to be the lower one.
12. Swapping inbound and outbound in all my samples and disputes changes no price or verdict.
13. Under `idle`, in a month that has no gaps without it, an excuse never raises my price.
14. A contract without `excuse_rule` gets the same answers and report as one with `skip`.
15. A recorded rate never sets my bill if its line was cut short, it's negative, or another row
    contradicts it, whatever the order of the rows.
16. Dropping any one dispute under "Press these too" loses a corrected price that the report shows.

## Other rules that a user would notice

- A recovered sample or a counter reading, like a row, belongs to the slot that starts nearest to it.
- A repeated sample counts once. A recovered sample that's negative, or that another contradicts, is
  refused.
- A refusal for an unusable slot names the start of the slot, and not the row's own stamp. It's the
  earliest, in the first link and direction that has one.
- A recorded rate that isn't a whole number or doesn't fit in 64 bits is a bad row, even if it's negative.
  No dispute lets it pass.
- Rows for other links are checked and then ignored. A listed link with no rows at all is refused.
- White space around a link is any of Unicode's, such as a no-break space. A zero-width space isn't
  one of those, so a name that has one is another link's.
- Under the excuse rule `skip`, excused slots leave the count that's ranked. Fewer slots means fewer
  discarded, so excusing quiet hours can *raise* a bill. The credit is then negative.
- Under `idle`, each slot that's counted as excused is ranked once, below every other slot, even a
  measured zero. That includes a slot that has no sample. An idle slot never stands in for a gap.
- One excused or missing link makes its pool's whole slot excused or missing, in that direction.
- A rate column that the contract doesn't use, such as `bps` under `directions`, isn't read or checked.
- Under `higher_percentile`, excusing all of one direction's month leaves it with no rate, and so the
  month has no price.
- Under `higher_percentile`, a direction whose rate is too large for 64 bits has no rate. If only the
  price is too large, both rows show their rates, and neither has a price.
- Even a recovery with no samples has to name its direction, so it takes two to strike out both.
- A dispute covers every slot that its period touches. A shift or a recovery is refused if it starts
  in the second half of a slot or ends in the first half, as that slot's sample could be outside it.
- A shift has to be a multiple of five minutes. The slots that it leaves are gaps.
- A shifted sample wins over a recorded one, and the result says how many were overwritten.
- In one direction of one link, two recoveries can't overlap, and two shifts can't move or land on the
  same slot.
- Recovered samples are for one link, and have to be inside their dispute's period.
- A rate from counters is rounded down to a whole bit per second.
- If several slots have the billed rate, the earliest is named. A tie between directions goes to `in`.
- A price is rounded once, and half a cent rounds up. A rate or a price too large for 64 bits leaves
  the month without a price.
- A month with nothing to rank has no price, not even the base fee, and so its credit is unknown.
- Among disputes that could replace each other, those listed first are tried last for dropping, so the
  order can change which are `joint`. They aren't always the fewest that would do, and a `no_effect`
  dispute may still help if one that mattered is rejected.
- The disputes to press too are chosen in the same way, so they aren't always the fewest either.
