// Reopens percentile bandwidth bills. Build a Case, and then reopen each billing period.
//
// This is all that another project can import. The code is in src/rebill/.
pub module

import time
import ./src/rebill/billing
import ./src/rebill/counters
import ./src/rebill/directions
import ./src/rebill/disputes
import ./src/rebill/findings
import ./src/rebill/gaps
import ./src/rebill/ranking
import ./src/rebill/cases
import ./src/rebill/records
import ./src/rebill/samples
import ./src/rebill/slots
import ./src/rebill/tariff

pub type Case = cases.Case
pub type InvalidCase = cases.InvalidCase
pub type Flaw = cases.Flaw

// The contract.
pub type Contract = billing.Contract
pub type Percent = ranking.Percent
pub type Percentile = ranking.Percentile
pub type GapRule = gaps.GapRule
pub type ExcuseRule = billing.ExcuseRule
pub type DirectionRule = directions.DirectionRule
pub type Tariff = tariff.Tariff
pub type Money = tariff.Money
pub type Price = tariff.Price
pub type FineMoney = tariff.FineMoney
pub type UnitPrice = tariff.UnitPrice
pub type Mbps = tariff.Mbps
pub type Commit = tariff.Commit
pub type Step = tariff.Step

// The traffic.
pub type Link = samples.Link
pub type Direction = directions.Direction
pub type Series = samples.Series
pub type Sample = samples.Sample
pub type Rate = samples.Rate
pub type Contradiction = samples.Contradiction
pub type Record = records.Record
pub type RawSample = records.RawSample
pub type UnusableSlot = records.UnusableSlot
pub type Poll = counters.Poll
pub type UselessReadings = counters.UselessReadings
pub type Slot = slots.Slot
pub type Period = slots.Period

// The disputes.
pub type Dispute = disputes.Dispute
pub type Remedy = disputes.Remedy
pub type Offset = disputes.Offset
pub type InvalidPeriod = disputes.InvalidPeriod

// What reopening a period returns.
pub type Rebill = cases.Rebill
pub type Bill = billing.Bill
pub type Coverage = billing.Coverage
pub type Outcome = billing.Outcome
pub type Charge = billing.Charge
pub type Unpriced = billing.Unpriced
pub type Ranking = billing.Ranking
pub type Rank = billing.Rank
pub type Peak = billing.Peak
pub type Finding = findings.Finding
pub type Verdict = findings.Verdict

// The slot of a sample that's stamped with this time.
pub fn nearest_slot(moment: Moment) -> Slot { slots.nearest(moment) }

// When the slot starts.
pub fn timestamp_of(slot: Slot) -> time.Timestamp { slots.timestamp_of(slot) }

// The period of a shift or a recovery between these times, for when it's needed before the remedy.
pub fn period_to_repair(from: time.Timestamp, to: time.Timestamp) -> Period fails InvalidPeriod {
  disputes.period_to_repair(from, to)
}

// The samples that these raw counter readings give, for a recovery of this period.
pub fn series_from_counters(polls: [Poll], period: Period) -> Series
    fails Contradiction | UselessReadings {
  counters.recover(polls, period)
}

// True if some slot of the period has a reading at both ends, 2.5 to under 7.5 minutes apart.
pub spec fn span_a_slot(polls: [Poll], period: Period) -> Bool {
  counters.span_a_slot(polls, period)
}

// True if one of these findings says that the dispute mattered.
pub spec fn mattered_in(found: [Finding], id: Text) -> Bool { findings.mattered_in(found, id) }
