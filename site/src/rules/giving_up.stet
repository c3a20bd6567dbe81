// When giving a booking up earns more than receipts, and who refunds its fare.
import ./blame
import ./charter { Cents, Charter }
import ./journey { Leg, RouteIndex }

// The carrier of the leg at `source` refunds the booking that was given up at the leg at `end`.
pub data Refund { source: RouteIndex, end: RouteIndex, amount: Cents }

// This is false while it turns on a time that isn't known.
pub fn is_justified(leg: Leg) -> Bool {
  claim result == had_cause(leg)

  leg.gives_up_booking()
    and (leg.fate != :delayed
      or (leg.minutes_overdue() is some(minutes) and minutes >= charter.wait_before_giving_up))
}

// The booking was given up or skipped out of, and not over a mere delay of under three hours.
pub spec fn had_cause(leg: Leg) -> Bool {
  (leg.is_given_up or any stop in leg.skipped { stop.link == :separate })
    and if leg.fate == :delayed {
      leg.left is some(left) and left.instant() - leg.due_out.instant() >= 180
    }
}

// The leg whose carrier has to refund this leg's booking, whatever its fare was.
pub fn refunder(legs: [Leg], end: RouteIndex, terms: Charter) -> RouteIndex? {
  require end < legs.size

  if is_justified(legs[end]) { blame.answerable(legs, end, terms) } else { none }
}

pub fn refunds_from(carrier: Str, legs: [Leg], terms: Charter) -> List<Refund> {
  claim every refund in result {
    is_due(refund, legs, terms) and legs[refund.source].carrier == carrier
  }

  claim every refund: Refund {
    if is_due(refund, legs, terms) and legs[refund.source].carrier == carrier { result.has(refund) }
  }

  claim every later in 0..result.size {
    every earlier in 0..later { result[earlier].end < result[later].end }
  }

  var refunds = List<Refund>()
  for end, leg in legs {
    amount = leg.fare else continue
    source = refunder(legs, end, terms) else continue
    if amount > 0 and legs[source].carrier == carrier {
      refunds.push(Refund { source, end, amount })
    }
  }

  refunds
}

// Whoever answers for the leg refunds the whole unused fare, whatever their reason.
pub spec fn is_due(refund: Refund, legs: [Leg], terms: Charter) -> Bool {
  blame.answers_for(legs, refund.source, refund.end, terms)
    and had_cause(legs[refund.end])
    and legs[refund.end].fare == refund.amount
    and refund.amount > 0
}
