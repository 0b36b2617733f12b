// Compares the library with a slow, plain model, on small pools with many overlapping disputes. The
// model is written from SPEC.md and NOTES.md, and uses the library's types but none of its code.
import random
import ./billing { Bill, Contract }
import ./disputes { Dispute, Remedy }
import ./fixtures { series_from }
import ./gaps { GapRule }
import ./ranking { Percent }
import ./rebill { Case }
import ./samples { Link, Rate, Series }
import ./slots { Period }
import ./tariff { Mbps, Tariff }

// Samples and disputes run past both ends of the month.
const slot_count = 20
const month = Period { from: 4, to: 16 }

fn rate_of(series: Series, slot: Int) -> Int? {
  series.samples.first_where(sample => sample.slot == slot)?.rate
}

fn covers(dispute: Dispute, link: Link, slot: Int) -> Bool {
  dispute.links.has(link.name) and dispute.period.from <= slot < dispute.period.to
}

fn true_rate(link: Link, disputes: [Dispute], slot: Int) -> Int? {
  for dispute in disputes {
    if dispute.remedy is :recover(series) and covers(dispute, link, slot) {
      return rate_of(series, slot)
    }
  }

  for dispute in disputes {
    if dispute.remedy is :shift(offset) and covers(dispute, link, slot - offset) {
      if rate_of(link.recorded, slot - offset) is some(rate) { return rate }
    }
  }

  was_moved = disputes.any(dispute => dispute.remedy is :shift(_) and covers(dispute, link, slot))
  if was_moved { none } else { rate_of(link.recorded, slot) }
}

// True if a shifted sample lands on a recorded one that stays where it is.
fn is_overwritten(link: Link, disputes: [Dispute], slot: Int) -> Bool {
  was_moved = disputes.any(dispute => dispute.remedy is :shift(_) and covers(dispute, link, slot))
  rate_of(link.recorded, slot) is not none
    and not was_moved
    and disputes.any(
      dispute => dispute.remedy is :shift(offset)
        and covers(dispute, link, slot - offset)
        and rate_of(link.recorded, slot - offset) is not none
    )
}

// The pool's total for each slot that isn't excused, with none for a gap.
fn model_totals(links: [Link], disputes: [Dispute]) -> List<Int?> {
  excuses = disputes.filter(dispute => dispute.remedy is :excuse)
  var totals = List<Int?>()
  for slot in month.from..month.to {
    if excuses.any(excuse => links.any(link => covers(excuse, link, slot))) { continue }
    rates = links.filter_map(link => true_rate(link, disputes, slot))
    totals.push(if rates.size == links.size { rates.sum() } else { none })
  }

  totals
}

fn model_rate(case: Case, disputes: [Dispute]) -> Int? {
  totals = model_totals(case.links, disputes)
  measured = totals.filter_map(total => total)
  var ranked = copy measured
  for at, total in totals {
    if total is not none { continue }
    match case.contract.gap_rule {
      :refuse => return none
      :skip => {}
      :previous =>
        ranked.push(try (totals[..at].filter_map(earlier => earlier).last() else measured.first()))
      :quietest => ranked.push(try measured.min())
      :busiest => ranked.push(try measured.max())
    }
  }

  // The lowest rate that at least this share of the slots stay within.
  share = case.contract.percentile.units
  ranked
    .filter(rate => ranked.count(other => other <= rate) * 1_000_000 >= ranked.size * share)
    .min()
}

// The generated tariffs charge a cent for each bit per second.
fn model_cents(case: Case, disputes: [Dispute]) -> Int? {
  rate = try model_rate(case, disputes)
  tariff = case.contract.tariff
  var cents = tariff.base_fee.units, paid_for = tariff.commit_mbps.units
  while paid_for < rate {
    paid_for += tariff.step_mbps.units
    cents += tariff.step_mbps.units
  }

  cents
}

fn draw_series(edit rng: random.Rng, from: Int, to: Int) -> Series {
  var rates = List<Rate?>()
  for _ in from..to {
    rates.push(if rng.below(12) == 0 { none } else { rng.below(9) })
  }

  series_from(from, rates)
}

fn draw_dispute(edit rng: random.Rng, id: Str, names: [Text]) -> Dispute {
  from = rng.below(slot_count)
  to = from + 1 + rng.below(5)
  remedy: Remedy = match rng.below(3) {
    0 => :excuse
    1 => :recover(draw_series(edit rng, from, to))
    else => :shift(rng.below(9) - 4)
  }

  is_shared = remedy is not :recover(_) and rng.below(4) == 0
  links: List<Text> = if is_shared { copy names } else { [names[rng.below(names.size)]] }
  Dispute { id, links, period: Period { from, to }, remedy }
}

fn draw_case(seed: u32) -> Case {
  var rng = random.new(seed), links = List<Link>(), disputes = List<Dispute>()
  names = List.filled_by(1 + rng.below(3), at => "link {at}")
  for name in names {
    links.push(Link { name, recorded: draw_series(edit rng, 0, slot_count) })
  }

  for number in 0..rng.below(8) {
    dispute = draw_dispute(edit rng, "dispute {number}", names)
    if not disputes.any(other => other.conflicts_with(dispute)) { disputes.push(dispute) }
  }

  tariff = Tariff {
    base_fee: 1,
    commit_mbps: Mbps.units(rng.below(6)),
    price_per_mbps: 10_000,
    step_mbps: Mbps.units(1 + rng.below(2)),
  }

  percentile = Percent.units(25_000 * (1 + rng.below(40)))
  gap_rule = GapRule.all[rng.below(GapRule.all.size)]
  Case(Contract { percentile, gap_rule, tariff }, links, disputes)
}

fn billed_rate(bill: Bill) -> Int? {
  if bill.outcome is :priced(charge) { charge.rate } else { none }
}

test "bills and credits match the model" (seed: u32) {
  case = draw_case(seed)
  result = case.reopen(month)
  expect billed_rate(result.original) == model_rate(case, [])
  expect billed_rate(result.corrected) == model_rate(case, case.disputes)

  totals = model_totals(case.links, case.disputes)
  expect result.corrected.coverage.measured == totals.count(total => total is not none)
  expect result.corrected.coverage.missing == totals.count(total => total is none)
  expect result.corrected.coverage.excused == 12 - totals.size

  if model_cents(case, []) is some(before) and model_cents(case, case.disputes) is some(after) {
    expect result.credit?.units == before - after
  } else {
    expect result.credit is none
  }
}

test "the count of overwritten samples matches the model" (seed: u32) {
  case = draw_case(seed)
  var count = 0
  for slot in month.from..month.to {
    count += case.links.count(link => is_overwritten(link, case.disputes, slot))
  }

  expect case.reopen(month).overwritten == count
}

test "findings match the model" (seed: u32) {
  case = draw_case(seed)
  findings = case.reopen(month).findings
  original = model_cents(case, [])
  corrected = model_cents(case, case.disputes)
  var pressed = List<Dispute>()
  for dispute in case.disputes {
    alone = model_cents(case, [dispute])
    without = model_cents(case, case.disputes.filter(other => other.id != dispute.id))
    finding = findings.first_where(candidate => candidate.dispute_id == dispute.id) else {
      expect alone == original and without == corrected
      continue
    }

    expect finding.price_alone?.units == alone
    expect finding.price_without?.units == without
    expect (finding.verdict is :decisive) == (without != corrected)
    if finding.verdict is :decisive | :joint {
      pressed.push(dispute)
    } else if corrected is none {
      expect finding.verdict == :unknown
    } else {
      expect finding.verdict == if alone == original { :no_effect } else { :redundant }
    }
  }

  expect model_cents(case, pressed) == corrected
  for finding in findings.filter(candidate => candidate.verdict is :joint) {
    expect model_cents(case, pressed.filter(other => other.id != finding.dispute_id)) != corrected
  }
}

test "any disputes can be added to until they win every period's price" (seed: u32, chosen: u8) {
  case = draw_case(seed)
  periods = [Period { from: 0, to: 4 }, month, Period { from: 16, to: slot_count }]
  var ids = List<Text>()
  for at, dispute in case.disputes {
    if ((chosen >> at) & 1) == 1 { ids.push(dispute.id) }
  }

  added = case.also_to_press(ids, periods)
  expect not added.any(id => ids.has(id))
  pressed = case.disputes.filter(dispute => ids.has(dispute.id) or added.has(dispute.id))
  expect model_cents(case, pressed) == model_cents(case, case.disputes)
  for period in periods {
    expect Case(case.contract, case.links, pressed).reopen(period).credit
      == case.reopen(period).credit
  }
}

// The slots of the dispute's period, and any that it shifts them to.
fn reached_slots(dispute: Dispute) -> List<Int> {
  var reached = List<Int>()
  for slot in dispute.period.from..dispute.period.to {
    reached.push(slot)
    if dispute.remedy is :shift(offset) { reached.push(slot + offset) }
  }

  reached
}

test "the disputes that reach outside some periods match the model" (seed: u32, layout: u32) {
  case = draw_case(seed)
  var rng = random.new(layout), periods = List<Period>()
  for _ in 0..rng.below(5) {
    from = rng.below(slot_count)
    periods.push(Period { from, to: from + 1 + rng.below(8) })
  }

  expected = case.disputes.filter(dispute => {
    is_inside =
      reached_slots(dispute).map(slot => periods.any(period => period.from <= slot < period.to))
    is_inside.has(true) and is_inside.has(false)
  })

  expect case.reaching_outside(periods) == expected.map(dispute => dispute.id)
}

test "the order of links and disputes doesn't change the bill" (seed: u32, order: u32) {
  case = draw_case(seed)
  var rng = random.new(order), links = copy case.links, disputes = copy case.disputes
  rng.shuffle(edit links)
  rng.shuffle(edit disputes)
  shuffled = Case(case.contract, links, disputes).reopen(month)
  expect billed_rate(shuffled.corrected) == billed_rate(case.reopen(month).corrected)
}

test "the generated cases reach every verdict" {
  var seen = Set<Text>()
  for seed in 0..300 {
    for finding in draw_case(u32(seed)).reopen(month).findings { seen.add(finding.verdict.name) }
  }

  expect seen.size == 5
}
