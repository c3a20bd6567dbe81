// What's proved of the claims when the traveler skips stops, or makes others.
import ../blame
import ../charter { Charter }
import ../claims { settle }
import ../compensation
import ../giving_up { Refund }
import ../journey { Leg, RouteIndex }
import ../receipts { Receipt }
import ../waits

// On one booking, a leg that skips stops gives the same awards, refunds, cover and allowances as it
// would if it had been booked straight through.
pub proof fn a_skip_pays_as_one_leg(
  skipping: [Leg],
  direct: [Leg],
  skip: RouteIndex,
  receipt: Receipt,
  terms: Charter,
) {
  require skip < skipping.size and direct.size == skipping.size
  require blame.stays_on_booking(skipping[skip])
  require every i, leg in skipping {
    direct[i] == if i == skip { Leg { ..leg, skipped: [] } } else { leg }
  }

  claim every index in 0..direct.size {
    blame.answerable(skipping, index, terms) == blame.answerable(direct, index, terms)
  }

  claim every source in 0..direct.size {
    compensation.award(skipping, source, terms) == compensation.award(direct, source, terms)
  }

  claim every refund: Refund {
    giving_up.is_due(refund, skipping, terms) == giving_up.is_due(refund, direct, terms)
  }

  claim every source in 0..direct.size {
    receipts.is_covered(receipt, source, skipping, terms)
      == receipts.is_covered(receipt, source, direct, terms)
  }

  claim waits.allowed_at(skipping, receipt.stop, receipt.kind)
    == waits.allowed_at(direct, receipt.stop, receipt.kind)
}

pub proof fn unbooked_stops_change_no_compensation_or_blame(
  stopping: [Leg],
  nonstop: [Leg],
  terms: Charter,
) {
  require nonstop.size == stopping.size
  require every i, leg in stopping { nonstop[i] == Leg { ..leg, stops: [] } }

  claim every index in 0..nonstop.size {
    blame.answerable(stopping, index, terms) == blame.answerable(nonstop, index, terms)
  }

  claim every source in 0..nonstop.size {
    compensation.award(stopping, source, terms) == compensation.award(nonstop, source, terms)
  }
}

// Unless a skip is known to stay on its booking, no carrier up to it is charged for its stops, its
// arrival or anything after it. While it's in doubt, it earns no compensation or refund either.
pub proof fn a_way_of_ones_own_is_charged_to_nobody(
  legs: [Leg],
  entered: [Receipt],
  terms: Charter,
  skip: RouteIndex,
) {
  require skip < legs.size and any stop in legs[skip].skipped { stop.link != :together }

  spec settled = settle(legs, entered, terms)
  claim every made in settled.claims {
    every award in made.awards {
      if award.source <= skip <= award.end { award.end == skip and giving_up.had_cause(legs[skip]) }
    }
  }

  claim every made in settled.claims {
    every refund in made.refunds {
      if refund.source <= skip <= refund.end {
        refund.end == skip and giving_up.had_cause(legs[skip])
      }
    }
  }

  claim every ruling in settled.rulings {
    if ruling.verdict is :covered(source, _)
        and ruling.receipt.stop.route_index() is some(index)
        and source <= skip <= index {
      ruling.receipt.stop == :booked(skip)
    }
  }
}
