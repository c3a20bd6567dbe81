// Tells the traveler what each delay led to, and what the charter makes of it.
import ../rules/blame { Miss }
import ../rules/charter { Band, Charter, compensation_for }
import ../rules/claims { Settlement }
import ../rules/clock { elapsed }
import ../rules/compensation
import ../rules/giving_up
import ../rules/journey { Leg, RouteIndex, Stop, UnbookedStop, booked_layover, time_to_change }
import ./figures { from_departure, lateness, listed, money, span, unbroken }

pub fn headline(legs: [Leg], terms: Charter) -> Text {
  last = legs.last() else return "There's no journey yet."
  var ending = "You gave up in {last.from}."
  if not last.is_given_up {
    minutes = last.minutes_late() else return ask_for_arrival(legs)
    ending = "You reached {last.to} {unbroken(lateness(minutes))}."
    if minutes <= 0 { return ending }
  }

  index = blame.decisive_leg(legs, terms) else return "{ending} {ask_for_arrival(legs)}"
  "{ending} It goes back to {trouble(legs[index], blame.miss(legs, index, terms))}."
}

// A delay is traced backward, so it's the last unknown arrival that's in the way.
fn ask_for_arrival(legs: [Leg]) -> Text {
  unknown = legs.last_where(leg => leg.arrived is none and not leg.is_given_up)
    else panic("an arrival is missing")
  "Say when you reached {unknown.to}, to see which delay mattered."
}

fn trouble(leg: Leg, miss: Miss?) -> Text {
  match leg.fate {
    :canceled => "{leg.carrier}'s cancellation in {leg.from}"
    :bumped => "{leg.carrier}'s overbooking in {leg.from}"
    :missed if miss == :sold_too_tight => "the connection in {leg.from}, which was sold too tight"
    :missed => "the missed departure in {leg.from}"
    :delayed if leg.is_given_up or not leg.skipped.is_empty() =>
      "{leg.carrier}'s delay in {leg.from}"
    :delayed | :on_time | :unanswered =>
      "{leg.carrier}'s {unbroken(span(leg.minutes_late() else 0))} delay into {leg.to}"
  }
}

pub fn tell_leg(settled: Settlement, index: RouteIndex) -> Text {
  leg = settled.legs[index]
  var opening = match leg.fate {
    :unanswered => return "You haven't said what became of this leg."
    :on_time => return "It ran on time."
    :delayed => "It was delayed{given_reason(leg)}."
    :canceled => tell_cancellation(settled, index)
    :bumped => "It was overbooked, and left without you."
    :missed => tell_miss(settled, index)
  }

  if leg.is_given_up { return "{opening} You gave up in {leg.from}." }
  if not leg.skipped.is_empty() { opening += " You skipped {skipped_stops(leg)}." }
  for stop in leg.stops { opening += tell_stop(stop) }

  minutes = leg.minutes_late() else return "{opening} It isn't known when you arrived."
  means = if leg.fate.is_rerouted() { "Rerouted, you" } else { "You" }
  "{opening} {means} reached {leg.to} {lateness(minutes)}."
    + tell_clock_change(leg)
    + tell_absorption(settled.legs, index)
}

pub fn skipped_stops(leg: Leg) -> Text { listed(leg.skipped.map(stop => stop.name)) }

fn tell_stop(stop: UnbookedStop) -> Text {
  stopped = " You stopped in {stop.label()}"
  (some(arrived), some(left)) = (stop.arrived, stop.left) else return "{stopped}."
  "{stopped} for {span(elapsed(arrived, left))}."
}

pub fn given_reason(leg: Leg) -> Text {
  if leg.reason == :unknown {
    " for {leg.reason.phrase}"
  } else {
    " because of {leg.reason.phrase}"
  }
}

fn tell_clock_change(leg: Leg) -> Text {
  arrived = leg.arrived else return ""
  if arrived.offset == leg.due_in.offset { return "" }
  direction = if arrived.offset < leg.due_in.offset { "back" } else { "forward" }
  " The clocks went {direction} meanwhile, so it looks like {lateness(arrived.face() - leg.due_in.face())}."
}

fn tell_absorption(legs: [Leg], index: RouteIndex) -> Text {
  onward = legs.get(index + 1) else return ""
  if onward.fate == :missed { return "" }
  time_left = time_to_change(legs[index], onward) else return ""

  // The guarantee is only about legs that were missed.
  needed = blame.time_needed(legs[index], onward, Charter { has_guarantee: false })
  if not legs[index].is_late() or time_left < needed { return "" }
  " Your layover of {span(booked_layover(legs[index], onward))} absorbed that, so it went no further."
}

fn tell_cancellation(settled: Settlement, index: RouteIndex) -> Text {
  leg = settled.legs[index]
  canceled = "It was canceled{given_reason(leg)}."
  match blame.miss(settled.legs, index, settled.terms) {
    none => canceled
    some(:unexplained) => "{canceled} Who answers for it depends on when you reached {leg.from}."
    some(:booking_unsure) =>
      "{canceled} On one booking, it would count as missed. {tell_miss(settled, index)}"
    some(_) => "{canceled} But it counts as missed. {tell_miss(settled, index)}"
  }
}

fn tell_miss(settled: Settlement, index: RouteIndex) -> Text {
  onward = settled.legs[index]
  inbound = settled.legs.get(index - 1) else return "You missed it."
  time_left = time_to_change(inbound, onward) else return "You missed it."
  needed = span(blame.time_needed(inbound, onward, settled.terms))
  miss = blame.miss(settled.legs, index, settled.terms)
  squeeze = if miss == :sold_too_tight {
    "The booking gave you {span(booked_layover(inbound, onward))} to change, and the charter allows {needed}."
  } else if time_left < 0 {
    "You came in {span(time_left)} after it was due to leave."
  } else {
    "You had {span(time_left)} to change, and the charter allows {needed}."
  }

  "{squeeze} {conclusion(miss, inbound)}"
}

fn conclusion(miss: Miss?, inbound: Leg) -> Text {
  match miss else :unexplained {
    :knock_on => "So missing it was a knock-on effect of the leg from {inbound.from}."
    :separate_booking =>
      "But it counts as a separate booking, so missing it isn't charged to {inbound.carrier}."
    :sold_too_tight => "So you missed it because the connection was sold too tight."
    :no_show => "So no carrier answers for your missing it."
    :unexplained => "You missed it."
    :own_way => "But you had given up the booking from {inbound.from}, so no carrier answers for your missing it."
    :way_unsure =>
      "No carrier is charged for that while it isn't sure {extent_of_booking(inbound)}."
    :booking_unsure => "No carrier is charged for that while it isn't sure how it was booked."
  }
}

// What's owed for the booking that ends with the leg at `end`, and why.
pub fn tell_booking(settled: Settlement, end: RouteIndex) -> Text {
  legs = settled.legs
  if legs[end].is_given_up { return tell_giving_up(settled, end) }
  if legs[end].gives_up_booking() {
    return "{legs[end].to} is past the end of this booking. {tell_giving_up(settled, end)}"
      + " Nobody answers for any stops or lateness on the way there."
  }

  if legs[end].is_booking_in_doubt() and blame.answerable(legs, end, settled.terms) is not none {
    return "What's owed depends on {extent_of_booking(legs[end])}."
  }

  minutes =
    legs[end].minutes_late() else return "Compensation depends on when you reached {legs[end].to}."
  if minutes <= 0 {
    return "This booking didn't end late, so no compensation is due."
  }

  ending = "This booking ended {minutes.with_noun("minute", "minutes")} late"
  if compensation_for(minutes) == 0 {
    return "{ending}, and compensation begins at {Band.short.minutes}."
  }

  "{ending}. {tell_award(settled, end)}"
}

fn tell_giving_up(settled: Settlement, end: RouteIndex) -> Text {
  (leg, minutes) = (settled.legs[end], settled.legs[end].minutes_overdue())
  when = if minutes is some(known) { " {from_departure(known)}" } else { "" }
  opening = "You gave this booking up{when}."
  source = blame.answerable(settled.legs, end, settled.terms)
    else return "{opening} {tell_award(settled, end)}"
  carrier = settled.legs[source].carrier
  if not giving_up.is_justified(leg) {
    if minutes is none { return "{opening} What {carrier} owes depends on when." }
    return "{opening} It was only delayed, so before {charter.wait_before_giving_up} minutes {carrier} owes only meals and lodging."
  }

  refund = match leg.fare {
    none => "{carrier} refunds the unused fare, once you say what it was."
    some(0) => "There's no unused fare to refund."
    some(fare) => "{carrier} refunds the unused fare of {money(fare)}."
  }

  compensated = if blame.liability(settled.legs, source, settled.terms) == :care_only {
    "The cause was {settled.legs[source].reason.phrase}, so no compensation is due."
  } else if minutes is none {
    "Compensation depends on when."
  } else {
    tell_award(settled, end)
  }

  "{opening} {compensated} {refund}"
}

fn tell_award(settled: Settlement, end: RouteIndex) -> Text {
  (legs, terms) = (settled.legs[..], settled.terms)
  if deciding_fact(settled, end) is some(fact) { return "Who answers depends on {fact}." }

  source = blame.answerable(legs, end, terms) else return "No carrier answers for that."
  culprit = legs[source]
  award = compensation.award(legs, source, terms)
    else return "The cause was {culprit.reason.phrase}, so {culprit.carrier} owes only meals and lodging."
  if award.end != end {
    other = legs[award.end]
    claimed = if other.gives_up_booking() {
      "for giving up in {other.from}"
    } else {
      "at {other.to}"
    }

    return "A delay is paid for once, and this one is claimed {claimed}."
  }

  sum = money(award.amount) + (if legs[end].gives_up_booking() { " in compensation" } else { "" })
  if not award.is_confirmed {
    return "{culprit.carrier} may owe {sum}, but a fact is still needed."
  }

  "{culprit.carrier} owes {sum}."
}

// The missing fact, if there is one, without which it can't be said who answers for this leg.
pub fn deciding_fact(settled: Settlement, index: RouteIndex) -> Text? {
  source = blame.origin(settled.legs, index, settled.terms)
  match try blame.miss(settled.legs, source, settled.terms) {
    :unexplained => "when you reached {settled.legs[source].from}"
    :booking_unsure => "how you bought the leg from {settled.legs[source].from}"
    :way_unsure => extent_of_booking(settled.legs[source - 1])
    :knock_on | :separate_booking | :sold_too_tight | :no_show | :own_way => none
  }
}

// The same, for a wait at this stop.
pub fn deciding_fact_at(settled: Settlement, stop: Stop) -> Text? {
  index = try stop.route_index()
  leg = settled.legs[index]
  if stop is :unbooked(_, _) {
    if leg.gives_up_booking() { return none }
    if leg.is_booking_in_doubt()
        and blame.answerable(settled.legs, index, settled.terms) is not none {
      return extent_of_booking(leg)
    }
  }

  deciding_fact(settled, index)
}

fn extent_of_booking(leg: Leg) -> Text {
  "whether your booking from {leg.from} went as far as {leg.to}"
}
