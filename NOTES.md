# Notes

## Rules that must always hold

1. I'm billed for traffic that was really measured, in one direction and one slot: one sample, or the
   sum of every pooled link's sample there. It's never an average or an interpolation. It never uses a
   sample that's excused, even as a stand-in, or one that a recovery replaced or a shift moved out of
   that slot. Nor does it use a recorded rate that's cut short, negative or contradicted by another row.
2. Exactly the busiest share that my contract allows is discarded, and the highest one left is billed.
3. A missing sample follows my contract's gap rule. It never turns into a zero, and a missing direction
   is never assumed to be the lower one.
4. My credit is what I was billed less the corrected price, to the cent, and a lower rate never
   costs more.
5. If I press only the disputes that I'm told mattered, I get the whole credit. That holds for each
   month by its verdicts, and for all that have a corrected price at once, with any that I'm told to
   press too. Dropping any one under "Press these too" loses a corrected price that the report shows.
6. The order in which I list samples, links or disputes doesn't change a price. Swapping inbound and
   outbound in all my samples and disputes changes no price or verdict.
7. If no dispute is listed as reaching outside my months or as touching none, my disputes change no
   other month's price.
8. Counter readings that say nothing about any slot of their period never change my price.
9. Under `idle`, in a month that has no gaps without it, an excuse never raises my price.

## Other rules that a user would notice

### Samples

- A repeated sample counts once.
- Rows for other links are checked and then ignored. A listed link with no rows at all is refused.
- A row whose link is empty, or begins or ends with white space, is refused, whichever contract it's for.
  White space is any of Unicode's, such as a no-break space. A zero-width space isn't one of those, so a
  name that has one is another link's.
- A recorded rate that isn't a whole number or doesn't fit in 64 bits is a bad row, even if it's negative.
  No dispute lets it pass.
- A rate column that the contract doesn't use, such as `bps` under `directions`, isn't read or checked.
- An empty cell is a gap in that direction only, so a slot's two rates may be on separate rows.
- A slot is unusable for just one link and direction, but whatever other rows it has there. A refusal names
  the start of the slot, and not the row's own stamp. It's the earliest, in the first link and direction
  that has one.
- The note on clocks is a month's last, and only appears if several links are billed. A slot counts when
  the earliest and the latest of all their rows in it are over 150 seconds apart, even if both are one
  link's. That goes by the file alone, whatever the rates, directions or disputes, and changes no price.

### Disputes

- `Case.new` refuses links and disputes for just these reasons:
  - There's no link, or a link or an id is repeated.
  - A link or a dispute has directions that don't fit the contract, or a recovery lacks one that it needs.
    Even a recovery with no samples needs one, so it takes two to strike out both directions.
  - A dispute names no link, or one that isn't billed.
  - Recovered samples are for several links, or are outside their dispute's period.
  - In one direction of one link, two recoveries overlap, or two shifts move or land on the same slot.
- A shift or a recovery is refused if it starts in the second half of a slot or ends in the first half,
  as that slot's sample could be outside it.
- In any one slot, an excuse comes first, then a recovery, then a shifted sample, and then the recorded one.
- A shift has to be a multiple of five minutes, and the slots that it leaves are gaps. It reaches those and
  the slots that it lands on, but not those between.
- The result says how many recorded samples were overwritten by shifted ones. Each direction's counts as one.
- A recovered sample or a counter reading, like a row, belongs to the slot that starts nearest to it.
- A recovered sample's rate is called `bps` in either direction. One that's negative is refused.
- A slot has a counter reading at both ends if those are at least 2.5 but under 7.5 minutes apart. Any
  other slot of the recovery is a gap.
- Among disputes that could replace each other, those listed first are tried last for dropping, so the
  order can change which are `joint` and which are to be pressed too. A `no_effect` dispute may still
  help if one that mattered is rejected.
- A month with no corrected price needs nothing pressed for it.
- Just before the total, the report lists the disputes to press too, then those that touch none of the
  months, and then those that reach outside them, whatever their verdicts.

### Bills

- If several slots have the billed rate, the earliest is named. A tie between directions goes to `in`,
  though under `higher_sample` the earliest slot is chosen first.
- A price is rounded once, and half a cent rounds up.
- A month with nothing to rank isn't charged even the base fee.
- Under `idle`, an excused slot counts once in `Excused` and once in `Ranked`, even if it has no sample.
  It ranks below even a measured zero.
- Under `higher_sample`, a slot that's excused in one direction counts as whatever the other has, even a
  gap. So it's only excused, or idle, if both are. Otherwise a gap in either makes it a gap. The report
  shows the direction that set the bill, or `-` if there's no price.
- Under `higher_percentile`, each direction has its own gaps, stand-ins, excused or idle slots, and discards.
  Only the billed row has a price, and a row with no rate ends after `Excused`. A direction whose rate is too
  large for 64 bits has no rate. If only the price is too large, both rows show their rates.
- Under `higher_percentile`, the reason for no price is that of the first direction with no rate, `in` before
  `out`. If just one has none, the reason ends with "(inbound)" or "(outbound)". `higher_sample` never names
  a direction there, even if all the gaps are in one.
- For a caller of the library, `bill.rankings` has each direction's counts, slot and rate under
  `higher_percentile`, and `bill.coverage` is that of the direction that was billed or had no rate. A
  charge's `link_rates` are in the order in which its direction's links were listed.
