# Notes

## Rules that must always hold

1. I'm billed for traffic that was really measured, in one direction and one slot: one sample, or the
   sum of every pooled link's sample there. It's never an average or an interpolation. It never uses a
   sample that's excused, even as a stand-in, or one that a recovery replaced or a shift moved out of
   that slot. Nor does it use a recorded rate that's cut short, negative or contradicted by another row.
2. Exactly the busiest share that my contract allows is discarded, and the highest one left is billed.
3. A missing sample follows my contract's gap rule. It never turns into a zero, and a missing direction
   is never assumed to be the lower one.
4. My credit is what I was billed less the corrected price, to the cent, and a lower rate never
   costs more.
5. If I press only the disputes that I'm told mattered, I get the whole credit. That holds for each
   month by its verdicts, and for all that have a corrected price at once, with any that I'm told to
   press too. Dropping any one under "Press these too" loses a corrected price that the report shows.
6. The order in which I list samples, links or disputes doesn't change a price. Swapping inbound and
   outbound in all my samples and disputes changes no price or verdict.
7. If no dispute is listed as reaching outside my months or as touching none, my disputes change no
   other month's price.
8. Counter readings that say nothing about any slot of their period never change my price.
9. Under `idle`, in a month that has no gaps without it, an excuse never raises my price.

## Other rules that a user would notice

- A repeated sample counts once. A recovered sample that's negative, or that another contradicts, is
  refused.
- A refusal for an unusable slot names the start of the slot, and not the row's own stamp. It's the
  earliest, in the first link and direction that has one.
- A recorded rate that isn't a whole number or doesn't fit in 64 bits is a bad row, even if it's negative.
  No dispute lets it pass.
- Rows for other links are checked and then ignored. A listed link with no rows at all is refused.
- White space around a link is any of Unicode's, such as a no-break space. A zero-width space isn't
  one of those, so a name that has one is another link's.
- If several links are billed, a slot counts as stamped apart when the earliest and the latest of all
  their rows in it are over 150 seconds apart, even if both are one link's.
- A rate column that the contract doesn't use, such as `bps` under `directions`, isn't read or checked.
- Under `idle`, an idle slot ranks below even a measured zero.
- One missing link makes its pool's whole slot missing, in that direction.
- Only `higher_percentile` names a direction in the reason for no price. `higher_sample` doesn't, even
  if all the gaps are in one direction.
- Under `higher_percentile`, a direction whose rate is too large for 64 bits has no rate. If only the
  price is too large, both rows show their rates, and neither has a price.
- Even a recovery with no samples has to name its direction, so it takes two to strike out both.
- A shift or a recovery is refused if it starts in the second half of a slot or ends in the first half,
  as that slot's sample could be outside it.
- A shift has to be a multiple of five minutes. The slots that it leaves are gaps.
- A price is rounded once, and half a cent rounds up.
- A month with nothing to rank isn't charged even the base fee.
- Among disputes that could replace each other, those listed first are tried last for dropping, so the
  order can change which are `joint` and which are to be pressed too. A `no_effect` dispute may still
  help if one that mattered is rejected.
