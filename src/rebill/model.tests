// Compares the library with a slow, plain model, on small pools with many overlapping disputes. The
// model is written from SPEC.md, README.md and NOTES.md, and uses the library's types but none of
// its code.
import random
import ./billing { Bill, Contract, Coverage, ExcuseRule }
import ./directions { Direction, DirectionRule }
import ./disputes { Dispute, Remedy }
import ./fixtures { series_from }
import ./gaps { GapRule }
import ./ranking { Percent }
import ./cases { Case }
import ./samples { Link, Rate, Series }
import ./slots { Period }
import ./tariff { Mbps, Tariff }

// Samples and disputes run past both ends of the month.
const slot_count = 20
const month = Period { from: 4, to: 16 }

fn rate_of(series: Series, slot: Int) -> Int? {
  series.samples.first_where(sample => sample.slot == slot)?.rate
}

fn covers(dispute: Dispute, link: Link, slot: Int) -> Bool {
  if dispute.direction is some(named) and link.direction != named { return false }
  dispute.links.has(link.name) and dispute.period.from <= slot < dispute.period.to
}

fn true_rate(link: Link, disputes: [Dispute], slot: Int) -> Int? {
  for dispute in disputes {
    if dispute.remedy is :recover(series) and covers(dispute, link, slot) {
      return rate_of(series, slot)
    }
  }

  for dispute in disputes {
    if dispute.remedy is :shift(offset) and covers(dispute, link, slot - offset) {
      if rate_of(link.recorded, slot - offset) is some(rate) { return rate }
    }
  }

  was_moved = disputes.any(dispute => dispute.remedy is :shift(_) and covers(dispute, link, slot))
  if was_moved { none } else { rate_of(link.recorded, slot) }
}

// True if a shifted sample lands on a recorded one that stays where it is.
fn is_overwritten(link: Link, disputes: [Dispute], slot: Int) -> Bool {
  was_moved = disputes.any(dispute => dispute.remedy is :shift(_) and covers(dispute, link, slot))
  rate_of(link.recorded, slot) is not none
    and not was_moved
    and disputes.any(
      dispute => dispute.remedy is :shift(offset)
        and covers(dispute, link, slot - offset)
        and rate_of(link.recorded, slot - offset) is not none
    )
}

fn links_in(case: Case, direction: Direction?) -> List<Link> {
  case.links.filter(link => link.direction == direction)
}

fn is_excused(links: [Link], disputes: [Dispute], slot: Int) -> Bool {
  disputes.any(
    dispute => dispute.remedy is :excuse and links.any(link => covers(dispute, link, slot))
  )
}

fn pooled_rate(links: [Link], disputes: [Dispute], slot: Int) -> Int? {
  rates = links.filter_map(link => true_rate(link, disputes, slot))
  if rates.size == links.size { rates.sum() } else { none }
}

// The highest total of these directions for each slot that isn't excused in all of them, with none
// for a gap.
fn model_totals(case: Case, directions: [Direction?], disputes: [Dispute]) -> List<Int?> {
  pools = directions.map(direction => links_in(case, direction))
  var totals = List<Int?>()
  for slot in month.from..month.to {
    counted = pools.filter(links => not is_excused(links, disputes, slot))
    if counted.is_empty() { continue }
    rates = counted.filter_map(links => pooled_rate(links, disputes, slot))
    totals.push(if rates.size == counted.size { rates.max() } else { none })
  }

  totals
}

// The directions that are ranked together, for each ranking that the contract makes.
fn ranked_together(case: Case) -> List<List<Direction?>> {
  match case.contract.directions {
    none => [[none]]
    some(:higher_percentile) => [[:inbound], [:outbound]]
    some(:higher_sample) => [[:inbound, :outbound]]
  }
}

fn model_rate(case: Case, disputes: [Dispute]) -> Int? {
  rates = ranked_together(case).map(group => ranked_rate(case, model_totals(case, group, disputes)))
  if rates.has(none) { none } else { rates.filter_map(rate => rate).max() }
}

// The direction and the slot that set the corrected bill.
fn model_setter(case: Case) -> (Direction?, Int)? {
  rate = try model_rate(case, case.disputes)
  group = try ranked_together(case)
    .first_where(group => ranked_rate(case, model_totals(case, group, case.disputes)) == rate)
  for slot in month.from..month.to {
    counted =
      group.filter(direction => not is_excused(links_in(case, direction), case.disputes, slot))
    rates = counted.map(direction => pooled_rate(links_in(case, direction), case.disputes, slot))
    if rates.has(none) or rates.filter_map(total => total).max() != rate { continue }
    return (counted[try rates.find(rate)], slot)
  }

  none
}

// This is below every rate.
const idle_time = -1

fn ranked_rate(case: Case, totals: [Int?]) -> Int? {
  measured = totals.filter_map(total => total)
  var ranked = copy measured
  for at, total in totals {
    if total is not none { continue }
    match case.contract.gap_rule {
      :refuse => return none
      :skip => {}
      :previous =>
        ranked.push(try (totals[..at].filter_map(earlier => earlier).last() else measured.first()))
      :quietest => ranked.push(try measured.min())
      :busiest => ranked.push(try measured.max())
    }
  }

  // The month's slots that have no place in `totals` are the excused ones.
  if case.contract.excuse_rule is :idle {
    for _ in totals.size..12 { ranked.push(idle_time) }
  }

  // The lowest rate that at least this share of the slots stay within.
  share = case.contract.percentile.units
  lowest = try ranked
    .filter(rate => ranked.count(other => other <= rate) * 1_000_000 >= ranked.size * share)
    .min()
  if lowest == idle_time { none } else { lowest }
}

// The generated tariffs charge a cent for each bit per second.
fn model_cents(case: Case, disputes: [Dispute]) -> Int? {
  rate = try model_rate(case, disputes)
  tariff = case.contract.tariff
  var cents = tariff.base_fee.units, paid_for = tariff.commit_mbps.units
  while paid_for < rate {
    paid_for += tariff.step_mbps.units
    cents += tariff.step_mbps.units
  }

  cents
}

fn draw_series(edit rng: random.Rng, from: Int, to: Int) -> Series {
  var rates = List<Rate?>()
  for _ in from..to {
    rates.push(if rng.below(12) == 0 { none } else { rng.below(9) })
  }

  series_from(from, rates)
}

fn draw_dispute(edit rng: random.Rng, id: Str, names: [Text]) -> Dispute {
  from = rng.below(slot_count)
  to = from + 1 + rng.below(5)
  remedy: Remedy = match rng.below(3) {
    0 => :excuse
    1 => :recover(draw_series(edit rng, from, to))
    else => :shift(rng.below(9) - 4)
  }

  is_shared = remedy is not :recover(_) and rng.below(4) == 0
  links: List<Text> = if is_shared { copy names } else { [names[rng.below(names.size)]] }
  Dispute { id, links, period: Period { from, to }, remedy }
}

const rules: List<DirectionRule?> = [none, :higher_percentile, :higher_sample]

fn draw_case(seed: u32, rule: DirectionRule?, excuse_rule: ExcuseRule) -> Case {
  directions: List<Direction?> = if rule is none { [none] } else { [:inbound, :outbound] }
  var rng = random.new(seed), links = List<Link>(), disputes = List<Dispute>()
  names = List.filled_by(1 + rng.below(3), at => "link {at}")
  for name in names {
    for direction in directions {
      links.push(Link { name, recorded: draw_series(edit rng, 0, slot_count), direction })
    }
  }

  for number in 0..rng.below(8) {
    var dispute = draw_dispute(edit rng, "dispute {number}", names)
    if rule is not none and (dispute.remedy is :recover(_) or rng.below(3) > 0) {
      dispute.direction = directions[rng.below(2)]
    }

    if not disputes.any(other => other.conflicts_with(dispute)) { disputes.push(dispute) }
  }

  tariff = Tariff {
    base_fee: 1,
    commit_mbps: Mbps.units(rng.below(6)),
    price_per_mbps: 10_000,
    step_mbps: Mbps.units(1 + rng.below(2)),
  }

  percentile = Percent.units(25_000 * (1 + rng.below(40)))
  gap_rule = GapRule.all[rng.below(GapRule.all.size)]
  Case(Contract { percentile, gap_rule, tariff, directions: rule, excuse_rule }, links, disputes)
}

fn billed_rate(bill: Bill) -> Int? {
  if bill.outcome is :priced(charge) { charge.rate } else { none }
}

test "bills and credits match the model" (seed: u32) {
  case = draw_case(seed, each(rules), each(ExcuseRule.all))
  result = case.reopen(month)
  expect billed_rate(result.original) == model_rate(case, [])
  expect billed_rate(result.corrected) == model_rate(case, case.disputes)

  coverages: List<Coverage> = if case.contract.directions is some(:higher_percentile) {
    result.corrected.rankings.map(ranking => ranking.coverage)
  } else {
    [result.corrected.coverage]
  }

  for at, group in ranked_together(case) {
    totals = model_totals(case, group, case.disputes)
    expect coverages[at].measured == totals.count(total => total is not none)
    expect coverages[at].missing == totals.count(total => total is none)
    expect coverages[at].excused == 12 - totals.size
  }

  if model_cents(case, []) is some(before) and model_cents(case, case.disputes) is some(after) {
    expect result.credit?.units == before - after
  } else {
    expect result.credit is none
  }
}

test "the direction, the slot and the samples that set a bill match the model" (seed: u32) {
  case = draw_case(seed, each(rules), each(ExcuseRule.all))
  outcome = case.reopen(month).corrected.outcome
  (direction, slot) = model_setter(case) else {
    expect outcome is :unpriced(_)
    return
  }

  link_rates = links_in(case, direction).filter_map(link => true_rate(link, case.disputes, slot))
  expect outcome is :priced(charge)
    and charge.direction == direction
    and charge.slot == slot
    and charge.link_rates == link_rates
}

test "each direction's own rate matches the model" (seed: u32) {
  case = draw_case(seed, :higher_percentile, each(ExcuseRule.all))
  rankings = case.reopen(month).corrected.rankings
  expect rankings.map(ranking => ranking.direction) == [:inbound, :outbound]
  for ranking in rankings {
    rate: Int? = if ranking.rank is :rated(peak) { peak.rate } else { none }
    expect rate == ranked_rate(case, model_totals(case, [ranking.direction], case.disputes))
  }
}

test "swapping the directions changes no price or verdict" (seed: u32) {
  case = draw_case(seed, each(DirectionRule.all), each(ExcuseRule.all))
  links = case.links.map(link => Link { ..link, direction: link.direction?.opposite() })
  disputes =
    case.disputes.map(dispute => Dispute { ..dispute, direction: dispute.direction?.opposite() })
  result = case.reopen(month)
  swapped = Case(case.contract, links, disputes).reopen(month)
  expect swapped.original.price() == result.original.price()
  expect swapped.corrected.price() == result.corrected.price()
  expect swapped.findings.map(found => (found.verdict, found.price_alone, found.price_without))
    == result.findings.map(found => (found.verdict, found.price_alone, found.price_without))
}

test "the count of overwritten samples matches the model" (seed: u32) {
  case = draw_case(seed, each(rules), each(ExcuseRule.all))
  var count = 0
  for slot in month.from..month.to {
    count += case.links.count(link => is_overwritten(link, case.disputes, slot))
  }

  expect case.reopen(month).overwritten == count
}

test "findings match the model" (seed: u32) {
  case = draw_case(seed, each(rules), each(ExcuseRule.all))
  findings = case.reopen(month).findings
  original = model_cents(case, [])
  corrected = model_cents(case, case.disputes)
  var pressed = List<Dispute>()
  for dispute in case.disputes {
    alone = model_cents(case, [dispute])
    without = model_cents(case, case.disputes.filter(other => other.id != dispute.id))
    finding = findings.first_where(candidate => candidate.dispute_id == dispute.id) else {
      expect alone == original and without == corrected
      continue
    }

    expect finding.price_alone?.units == alone
    expect finding.price_without?.units == without
    expect (finding.verdict is :decisive) == (without != corrected)
    if finding.verdict is :decisive | :joint {
      pressed.push(dispute)
    } else if corrected is none {
      expect finding.verdict == :unknown
    } else {
      expect finding.verdict == if alone == original { :no_effect } else { :redundant }
    }
  }

  expect model_cents(case, pressed) == corrected
  for finding in findings.filter(candidate => candidate.verdict is :joint) {
    expect model_cents(case, pressed.filter(other => other.id != finding.dispute_id)) != corrected
  }
}

const three_periods = [Period { from: 0, to: 4 }, month, Period { from: 16, to: slot_count }]

// The ids of the disputes whose bits are set.
fn chosen_ids(case: Case, chosen: u8) -> List<Text> {
  var ids = List<Text>()
  for at, dispute in case.disputes {
    if ((chosen >> at) & 1) == 1 { ids.push(dispute.id) }
  }

  ids
}

test "any disputes can be added to until they win every period's price" (seed: u32, chosen: u8) {
  case = draw_case(seed, each(rules), each(ExcuseRule.all))
  ids = chosen_ids(case, chosen)
  added = case.also_to_press(ids, three_periods)
  expect not added.any(id => ids.has(id))
  pressed = case.disputes.filter(dispute => ids.has(dispute.id) or added.has(dispute.id))
  if model_cents(case, case.disputes) is some(cents) { expect model_cents(case, pressed) == cents }
  for period in three_periods {
    reopened = case.reopen(period)
    if reopened.corrected.price() is none { continue }
    expect Case(case.contract, case.links, pressed).reopen(period).credit == reopened.credit
  }
}

test "each dispute to press too is needed for a corrected price" (seed: u32, chosen: u8) {
  case = draw_case(seed, each(rules), each(ExcuseRule.all))
  ids = chosen_ids(case, chosen)
  added = case.also_to_press(ids, three_periods)
  for id in added {
    rest = case.disputes.filter(dispute => dispute.id != id and (ids + added).has(dispute.id))
    expect three_periods.any(
      period => case.reopen(period).corrected.price() is some(price)
        and Case(case.contract, case.links, rest).reopen(period).corrected.price() != price
    )
  }
}

// The slots of the dispute's period, and any that it shifts them to.
fn reached_slots(dispute: Dispute) -> List<Int> {
  var reached = List<Int>()
  for slot in dispute.period.from..dispute.period.to {
    reached.push(slot)
    if dispute.remedy is :shift(offset) { reached.push(slot + offset) }
  }

  reached
}

test "the disputes that reach outside some periods match the model" (seed: u32, layout: u32) {
  case = draw_case(seed, each(rules), each(ExcuseRule.all))
  var rng = random.new(layout), periods = List<Period>()
  for _ in 0..rng.below(5) {
    from = rng.below(slot_count)
    periods.push(Period { from, to: from + 1 + rng.below(8) })
  }

  expected = case.disputes.filter(dispute => {
    is_inside =
      reached_slots(dispute).map(slot => periods.any(period => period.from <= slot < period.to))
    is_inside.has(true) and is_inside.has(false)
  })

  expect case.reaching_outside(periods) == expected.map(dispute => dispute.id)
}

test "the order of links and disputes doesn't change the bill" (seed: u32, order: u32) {
  case = draw_case(seed, each(rules), each(ExcuseRule.all))
  var rng = random.new(order), links = copy case.links, disputes = copy case.disputes
  rng.shuffle(edit links)
  rng.shuffle(edit disputes)
  shuffled = Case(case.contract, links, disputes).reopen(month)
  expect billed_rate(shuffled.corrected) == billed_rate(case.reopen(month).corrected)
}

test "the generated cases reach every verdict" {
  rule = each(rules)
  excuse_rule = each(ExcuseRule.all)
  var seen = Set<Text>()
  for seed in 0..300 {
    for finding in draw_case(u32(seed), rule, excuse_rule).reopen(month).findings {
      seen.add(finding.verdict.name)
    }
  }

  expect seen.size == 5
}

test "under idle, an excuse never raises the price of a month with no gaps" (seed: u32) {
  drawn = draw_case(seed, each(rules), :idle)
  var rng = random.new(seed)
  links = drawn.links.map(link => Link {
    ..link,
    recorded: series_from(0, List.filled_by(slot_count, _ => rng.below(9))),
  })

  for excuse in drawn.disputes.filter(dispute => dispute.remedy is :excuse) {
    others = drawn.disputes.filter(dispute => dispute.id != excuse.id)
    before = Case(drawn.contract, links, others).reopen(month).corrected
    if before.coverage.missing > 0 or before.rankings.any(one => one.coverage.missing > 0) {
      continue
    }

    price_before = before.price() else continue
    match Case(drawn.contract, links, drawn.disputes).reopen(month).corrected.outcome {
      :priced(charge) => { expect charge.price <= price_before }
      :unpriced(why) => { expect why == :no_samples }
    }
  }
}
