// Finds the disputes that reach outside some periods, and so may change another's price.
part of cases

// The ids of the disputes that touch one of the periods and also reach a slot that's in none, in
// the case's order. The periods' credits leave out whatever these disputes change there.
pub fn Case.reaching_outside(self, periods: [Period]) -> List<Text> {
  claim result
    == @disputes.filter(dispute => straddles(dispute, periods)).map(dispute => dispute.id)

  @disputes
    .filter(
      dispute => periods.any(period => dispute.touches(period)) and dispute.reaches_outside(periods)
    )
    .map(dispute => dispute.id)
}

spec fn straddles(dispute: Dispute, periods: [Period]) -> Bool {
  reaches_in = any slot: Int {
    dispute.reaches(slot) and not slots.is_outside(slot, periods)
  }

  reaches_out = any slot: Int { dispute.reaches(slot) and slots.is_outside(slot, periods) }
  reaches_in and reaches_out
}

// True if any period apart from these costs the same with no dispute pressed as with all of them.
pub spec fn Case.changes_no_price_outside(self, periods: [Period]) -> Bool {
  every other: Period {
    periods.any(period => period.overlaps(other)) or @has_same_price_or_none_with([], other)
  }
}

// Disputes that stay within some periods change the price of no other.
pub proof fn Case.other_prices_are_unchanged(self, periods: [Period]) {
  require every dispute in @disputes { not dispute.reaches_outside(periods) }

  claim @changes_no_price_outside(periods)

  prove every other: Period {
    if not periods.any(period => period.overlaps(other)) { @has_same_price_or_none_with([], other) }
  } by {
    billing.same_totals(@contract, @links, [], @disputes, @disputes, other)
  }
}
