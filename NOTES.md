# Notes

## Open questions about the spec

SPEC.md is a short brief. Each of these can change a price, so check the answer against the contract.

- **Do excused slots still count toward the number that's ranked?** Here they don't. Fewer slots
  means fewer discarded, so excusing quiet hours can *raise* a bill. The credit is then negative.
- **What if only one pooled link is excused or missing?** The whole slot is excused or missing, since
  a sum of the other links would treat that one as zero.
- **Which clock does a dispute go by?** A shift names its period by the wrong clock. An excuse or a
  recovery names the true time, and applies to whatever is there after the shifts. So a sample that's
  excused by its wrong stamp can be shifted out of the excuse, and set the bill.
- **Is a sample excused if it's only partly in the excuse?** Here it is if the excuse touches its
  nearest slot. So one stamped 00:13 can set the bill under an excuse that ends at 00:15, and one
  stamped 00:09:58 is excused by one that starts at 00:14:58. Going by each sample's own stamp would
  avoid both, but a poller that's a second early would then change what's excused.
- **Are all the counters 64 bits wide?** That's assumed. A counter that went down is taken as reset, and
  a wrap or a reset can't be seen if it has passed its old value by the next reading. A 32-bit counter
  can do that above 114 Mbps, and the recovered rate is then too low.
- **What if a shifted sample lands on one that wasn't shifted?** The shifted one wins, and the result
  says how many samples were overwritten.
- **Inbound, outbound or both?** A sample is one rate, in whichever direction is billed. A contract
  that bills the higher of two directions' percentiles needs a run for each.
- **Is a dispute upheld month by month, or once for all the months that it touches?** Each month has
  its own verdicts. In case it's once for all, the report also names any further disputes that the
  whole credit would then need.
- **Which gap rules and tariffs are there?** The spec names none. README.md lists those chosen.

## Rules that must always hold

1. I'm billed for traffic that was really measured: one sample, or the sum of every pooled link's
   sample for the same five minutes. It's never an average or an interpolation, or a sample that a
   recovery replaced or a shift moved out of that slot.
2. Exactly the busiest share that my contract allows is discarded, and the highest one left is billed.
3. A missing sample follows my contract's gap rule, and never turns into a zero.
4. An excused sample never sets my bill, even as a stand-in for a missing one.
5. My credit is what I was billed less the corrected price, to the cent, and a lower rate never
   costs more.
6. If I press only the disputes that I'm told mattered, I get the whole credit. That holds for each
   month by its verdicts, and for all of them at once with any that I'm told to press too.
7. The order in which I list samples, links or disputes doesn't change a price.
8. If no dispute is listed as reaching outside my months or as touching none, my disputes change no
   other month's price.
9. Counter readings that say nothing about any slot of their period never change my price.

## Other rules that a user would notice

- A sample or a counter reading belongs to the slot that starts nearest to its time.
- A repeated sample counts once. Two different ones for the same link and slot are refused.
- Rows for other links are checked and then ignored. A listed link with no rows at all is refused.
- White space around a link is any of Unicode's, such as a no-break space. A zero-width space isn't
  one of those, so a name that has one is another link's.
- A dispute covers every slot that its period touches. A shift or a recovery is refused if it starts
  in the second half of a slot or ends in the first half, as that slot's sample could be outside it.
- A shift has to be a multiple of five minutes. The slots that it leaves are gaps.
- On one link, two recoveries can't overlap, and two shifts can't move or land on the same slot.
- Recovered samples are for one link, and have to be inside their dispute's period.
- A rate from counters is rounded down to a whole bit per second.
- If several slots have the billed rate, the earliest is named.
- A price is rounded once, and half a cent rounds up. A rate or a price too large for 64 bits leaves
  the month without a price.
- A month with nothing to rank has no price, not even the base fee, and so its credit is unknown.
- Among disputes that could replace each other, those listed first are tried last for dropping, so the
  order can change which are `joint`. They aren't always the fewest that would do, and a `no_effect`
  dispute may still help if one that mattered is rejected.
- The disputes to press too are chosen in the same way, so they aren't always the fewest either.
