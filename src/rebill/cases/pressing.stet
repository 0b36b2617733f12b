// Searches for the disputes to press too, beside those that mattered in some period.
part of cases

// The ids of the disputes to press beside `pressed`, so that every period that has a corrected
// price gets it. A verdict is for one period, and a dispute that mattered in one can change the
// price of another, where it then takes more disputes to offset it.
pub fn Case.also_to_press(self, pressed: [Text], periods: [Period]) -> List<Text> {
  claim every period in periods { @loses_no_price_with(pressed + result, period) }
  claim if periods.all(period => @loses_no_price_with(pressed, period)) { result.size == 0 }
  claim every id in result { @needs(id, pressed, result, periods) }

  if periods.all(period => @rebills_without_loss(pressed, period)) { return [] }

  // As for a verdict, this starts from all the others and drops any that it can, later ones first.
  var others = @disputes.map(dispute => dispute.id).filter(id => not pressed.has(id))
  prove every period in periods { @loses_no_price_with(pressed + others, period) } by {
    prove @disputes.filter(dispute => (pressed + others).has(dispute.id)) == @disputes
  }

  var is_settled = false
  while not is_settled {
    invariant every period in periods { @loses_no_price_with(pressed + others, period) }
    invariant others.all(id => @disputes.any(known => known.id == id))
    invariant if is_settled { others.all(id => @needs(id, pressed, others, periods)) }

    is_settled = true
    for at, dispute in reverse @disputes {
      invariant every period in periods { @loses_no_price_with(pressed + others, period) }
      invariant others.all(id => @disputes.any(known => known.id == id))
      invariant if is_settled {
        every done in @disputes[at..] {
          not others.has(done.id) or @needs(done.id, pressed, others, periods)
        }
      }

      if not others.has(dispute.id) { continue }
      fewer = others.filter(id => id != dispute.id)
      prove every period in periods {
        if not dispute.touches(period) { @loses_no_price_with(pressed + fewer, period) }
      } by {
        only_touching_disputes_count(
          self,
          id => (pressed + fewer).has(id),
          id => (pressed + others).has(id),
          period,
        )
      }

      ids = pressed + copy fewer
      if periods.all(period => not dispute.touches(period) or @rebills_without_loss(ids, period)) {
        others = fewer
        is_settled = false
      }
    }
  }

  others
}

// True if some period loses its corrected price when this one of `others` isn't pressed.
spec fn Case.needs(self, id: Text, pressed: [Text], others: [Text], periods: [Period]) -> Bool {
  not periods.all(
    period => @loses_no_price_with(pressed + others.filter(other => other != id), period)
  )
}

// True if pressing just these disputes gets the period's corrected price. A period with no
// corrected price has none to lose, so then it's true of any disputes.
pub spec fn Case.loses_no_price_with(self, ids: [Text], period: Period) -> Bool {
  @hearing_of(period).cents_with(@disputes) is none or @has_same_price_or_none_with(ids, period)
}

// The first name of `loses_no_price_with`, which is kept for the claims of the library's callers.
pub spec fn Case.is_won_by(self, ids: [Text], period: Period) -> Bool {
  @loses_no_price_with(ids, period)
}

// True if just these disputes give the price that all of them do, or both leave it without one.
// That's stricter than losing no price, as it's false if they give a price where all give none.
spec fn Case.has_same_price_or_none_with(self, ids: [Text], period: Period) -> Bool {
  whole = @hearing_of(period)
  whole.cents_if(id => ids.has(id)) == whole.cents_with(@disputes)
}

// Works out `loses_no_price_with` at run time, by billing the period with all the disputes and with
// just these.
fn Case.rebills_without_loss(self, ids: [Text], period: Period) -> Bool {
  claim result == @loses_no_price_with(ids, period)

  corrected = billing.bill(@contract, @links, @disputes, period).price() else return true
  pressed = Set.of(ids)
  upheld = @disputes.filter(dispute => pressed.has(dispute.id))
  billing.bill(@contract, @links, upheld, period).price() == corrected
}

// A price depends only on which of the disputes that touch the period are upheld.
proof fn only_touching_disputes_count(
  case: Case,
  a: fn(Text) -> Bool,
  b: fn(Text) -> Bool,
  period: Period,
) {
  require every dispute in case.disputes {
    if dispute.touches(period) { a(dispute.id) == b(dispute.id) }
  }

  claim case.hearing_of(period).cents_if(a) == case.hearing_of(period).cents_if(b)

  billing.same_totals(
    case.contract,
    case.links,
    case.disputes.filter(dispute => a(dispute.id)),
    case.disputes.filter(dispute => b(dispute.id)),
    case.disputes,
    period,
  )
}
