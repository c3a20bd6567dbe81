// What's proved of the claims when a connection is broken.
import ../blame
import ../charter { Charter }
import ../claims { settle }
import ../compensation
import ../giving_up { Refund }
import ../journey { Leg, RouteIndex, Stop }
import ../receipts { Receipt }
import ../waits

// When a connection between separate bookings is missed and the charter doesn't cover it, no claim
// has anything for that leg, and nothing after it is charged to a leg before it.
pub proof fn separate_bookings_stay_apart(
  legs: [Leg],
  entered: [Receipt],
  terms: Charter,
  missed: RouteIndex,
) {
  require blame.is_own_risk(legs, missed, terms)

  spec settled = settle(legs, entered, terms)
  claim every made in settled.claims {
    every award in made.awards { not (award.source <= missed <= award.end) }
  }

  claim every made in settled.claims {
    every refund in made.refunds { not (refund.source <= missed <= refund.end) }
  }

  claim every ruling in settled.rulings {
    if ruling.verdict is :covered(source, _) and ruling.receipt.stop.route_index() is some(index) {
      not (source <= missed <= index)
    }
  }
}

// On one booking, a leg that was due out before the traveler came in gives the same awards,
// refunds, cover and allowances whether they call it canceled, for any reason, or missed.
pub proof fn a_lost_leg_pays_the_same_by_either_name(
  canceled: [Leg],
  missed: [Leg],
  lost: RouteIndex,
  receipt: Receipt,
  terms: Charter,
) {
  require 0 < lost < canceled.size and missed.size == canceled.size
  require canceled[lost].fate == :canceled
  require blame.was_already_lost(canceled[lost - 1], canceled[lost])
  require every i, leg in canceled {
    missed[i]
      == if i == lost { Leg { ..leg, fate: :missed, reason: missed[i].reason } } else { leg }
  }

  claim every index in 0..missed.size {
    blame.answerable(canceled, index, terms) == blame.answerable(missed, index, terms)
  }

  claim every source in 0..missed.size {
    compensation.award(canceled, source, terms) == compensation.award(missed, source, terms)
  }

  claim every refund: Refund {
    giving_up.is_due(refund, canceled, terms) == giving_up.is_due(refund, missed, terms)
  }

  claim every source in 0..missed.size {
    receipts.is_covered(receipt, source, canceled, terms)
      == receipts.is_covered(receipt, source, missed, terms)
  }

  claim every stop: Stop {
    waits.allowed_at(canceled, stop, receipt.kind) == waits.allowed_at(missed, stop, receipt.kind)
  }

  prove every i, leg in canceled {
    giving_up.had_cause(leg) == giving_up.had_cause(missed[i])
      and leg.keeps_booking() == missed[i].keeps_booking()
      and blame.bears(canceled, i) == blame.bears(missed, i)
  }
}
