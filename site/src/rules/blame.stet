// Follows a delay back through the connections that it broke, to the leg where it began.
import ./charter { Charter, Liability }
import ./journey { Leg, RouteIndex, booked_layover, time_to_change }

// Why a leg was missed, or counts as missed.
pub type Miss =
  | knock_on          // The leg before came in too late, and the charter protects the connection.
  | separate_booking  // There was too little time, and nothing protects the connection.
  | sold_too_tight    // The one booking allowed too little time, and no delay outlasted it.
  | no_show           // There was time enough.
  | unexplained       // It isn't known when the leg before came in.
  | booking_unsure    // It depends on how the two legs were bought, which isn't known.
  | own_way           // There was too little time, after skipping past the end of a booking.
  | way_unsure        // It depends on whether the leg before skipped past the end of its booking.

// The guarantee gives one booking as long to change as it gives two.
pub fn time_needed(inbound: Leg, onward: Leg, terms: Charter) -> Int {
  if onward.link == :together and not is_guaranteed(inbound, onward, terms) {
    charter.change_together
  } else {
    charter.change_separately
  }
}

fn is_guaranteed(inbound: Leg, onward: Leg, terms: Charter) -> Bool {
  terms.has_guarantee and booked_layover(inbound, onward) >= charter.guaranteed_layover
}

// Returns none unless the leg was missed, or may count as missed. A canceled one does if it was due
// out before the traveler came in on the same booking.
pub fn miss(legs: [Leg], index: RouteIndex, terms: Charter) -> Miss? {
  require index < legs.size

  onward = legs[index]
  may_count = onward.fate == :canceled and index > 0 and onward.link != :separate
  if onward.fate != :missed and not may_count { return none }
  if index == 0 { return :no_show }

  inbound = legs[index - 1]
  time_left = time_to_change(inbound, onward) else return :unexplained
  if onward.fate == :canceled {
    if time_left >= 0 { return none }
    if onward.link == :unsure { return :booking_unsure }
  }

  // A layover that's too short is the cause, unless a delay ran on past the departure.
  is_overrun = time_left < 0 and inbound.is_late()
  if booked_layover(inbound, onward) < charter.change_together and not is_overrun {
    if onward.link == :together { return :sold_too_tight }
    if onward.link == :unsure { return :booking_unsure }
  }

  if time_left >= time_needed(inbound, onward, terms) { return :no_show }
  if inbound.gives_up_booking() { return :own_way }
  if onward.link == :together or is_guaranteed(inbound, onward, terms) {
    return if inbound.keeps_booking() { :knock_on } else { :way_unsure }
  }

  if onward.link == :unsure and time_left < charter.change_together { return :booking_unsure }
  :separate_booking
}

// What the charter asks before one leg's delay may be blamed for the next one's. It's worked out
// from the times alone, so that it shares no slip with `miss`.
pub spec fn passes_on(inbound: Leg, onward: Leg, terms: Charter) -> Bool {
  arrived = inbound.arrived else return false
  is_late = arrived.instant() > inbound.due_in.instant()
  left = onward.due_out.instant() - arrived.instant()
  booked = onward.due_out.instant() - inbound.due_in.instant()
  is_covered = (onward.link == :together and left < (if booked < 45 { 0 } else { 45 }))
    or (terms.has_guarantee and booked >= 180 and left < 90)
  counts_as_missed(inbound, onward) and is_late and is_covered and stays_on_booking(inbound)
}

// The traveler took the leg, and any that they skipped with it are known to be on its booking.
pub spec fn stays_on_booking(leg: Leg) -> Bool {
  not leg.is_given_up and every stop in leg.skipped { stop.link == :together }
}

spec fn counts_as_missed(inbound: Leg, onward: Leg) -> Bool {
  onward.fate == :missed or (onward.fate == :canceled and was_already_lost(inbound, onward))
}

// The legs are on one booking, and the second was due out before the traveler came in.
pub spec fn was_already_lost(inbound: Leg, onward: Leg) -> Bool {
  arrived = inbound.arrived else return false
  onward.link == :together and arrived.instant() > onward.due_out.instant()
}

// The leg whose own trouble led to this leg's.
pub fn origin(legs: [Leg], index: RouteIndex, terms: Charter) -> RouteIndex {
  require index < legs.size
  claim result <= index
  claim every step in result..index { passes_on(legs[step], legs[step + 1], terms) }
  claim result == 0 or not passes_on(legs[result - 1], legs[result], terms)

  if miss(legs, index, terms) == :knock_on { origin(legs, index - 1, terms) } else { index }
}

// The leg whose trouble made the whole journey end late, or be given up. This follows a delay even
// between separate bookings, since it says what happened, and not who pays. It's none while that
// depends on an arrival that isn't known.
pub fn decisive_leg(legs: [Leg], terms: Charter) -> RouteIndex? {
  claim (result is not none)
    == (legs.last() is some(last) and ended_badly(last) and not is_trail_lost(legs, terms))
  claim if result is some(index) { index < legs.size }
  claim if result is some(index) {
    (index == 0 or not breaks_connection(legs[index - 1], legs[index], terms))
      and every step in index..legs.size - 1 {
        breaks_connection(legs[step], legs[step + 1], terms)
      }
  }

  // A leg that came in on time is never named, and nor is a delay that was made up later.
  claim if result is some(index) {
    every step in index..legs.size { ended_badly(legs[step]) }
  }

  final = try legs.last()
  if not final.is_late() and not final.is_given_up { return none }

  var index = legs.size - 1
  while index > 0 and legs[index - 1].is_late() {
    is_broken = match miss(legs, index, terms) {
      some(:knock_on | :separate_booking | :own_way | :way_unsure) => true
      // It's told as a separate booking's would be, where a cancellation is its own cause.
      some(:booking_unsure) => legs[index].fate == :missed
      else => false
    }

    if not is_broken { break }
    index -= 1
  }

  if miss(legs, index, terms) == :unexplained { none } else { index }
}

// The broken connections lead back to a leg that was missed, or may count as missed, and it isn't
// known when the one before came in.
spec fn is_trail_lost(legs: [Leg], terms: Charter) -> Bool {
  any index in 1..legs.size {
    (legs[index].fate == :missed
        or (legs[index].fate == :canceled and legs[index].link != :separate))
      and legs[index - 1].arrived is none
      and every step in index..legs.size - 1 {
        breaks_connection(legs[step], legs[step + 1], terms)
      }
  }
}

spec fn ended_badly(leg: Leg) -> Bool { leg.is_given_up or came_in_late(leg) }

spec fn came_in_late(leg: Leg) -> Bool {
  leg.arrived is some(arrived) and arrived.instant() > leg.due_in.instant()
}

// A late leg left too little time for the next, which was missed, whoever has to pay for that.
spec fn breaks_connection(inbound: Leg, onward: Leg, terms: Charter) -> Bool {
  arrived = inbound.arrived else return false
  booked = onward.due_out.instant() - inbound.due_in.instant()
  needed = if onward.link != :together or (terms.has_guarantee and booked >= 180) { 90 } else { 45 }
  counts_as_missed(inbound, onward)
    and came_in_late(inbound)
    and not was_sold_too_tight(inbound, onward)
    and onward.due_out.instant() - arrived.instant() < needed
}

// What a leg's own carrier bears for the trouble that began on that leg.
pub fn liability(legs: [Leg], index: RouteIndex, terms: Charter) -> Liability {
  require index < legs.size
  claim result == bears(legs, index)

  if miss(legs, index, terms) is some(cause) {
    return if cause == :sold_too_tight { :full } else { :nothing }
  }

  leg = legs[index]
  match leg.fate {
    :unanswered | :on_time | :missed => :nothing
    :delayed | :canceled => leg.reason.liability
    :bumped => :full
  }
}

// The charter's own list of what a carrier answers for, which shares no slip with Reason's table.
pub spec fn bears(legs: [Leg], index: Int) -> Liability {
  leg = legs.get(index) else return :nothing
  if legs.get(index - 1) is some(inbound) {
    if counts_as_missed(inbound, leg) and was_sold_too_tight(inbound, leg) { return :full }
    if leg.fate == :canceled and not is_own_cancellation(inbound, leg) { return :nothing }
  }

  match (leg.fate, leg.reason) {
    (:delayed | :canceled, :technical | :crew | :operations | :own_strike) => :full
    (:delayed | :canceled, :weather | :traffic_control | :security | :other_strike) => :care_only
    (:delayed | :canceled, :unknown) => :unconfirmed
    (:bumped, _) => :full
    else => :nothing
  }
}

// It's known that the leg was booked separately, or that the traveler was there when it was due
// out.
spec fn is_own_cancellation(inbound: Leg, onward: Leg) -> Bool {
  onward.link == :separate
    or (inbound.arrived is some(arrived) and arrived.instant() <= onward.due_out.instant())
}

// One booking allowed under 45 minutes, and the traveler was there when the next leg was due out.
// Legs that overlap are too tight for anyone who's on time, though the interview refuses those.
spec fn was_sold_too_tight(inbound: Leg, onward: Leg) -> Bool {
  arrived = inbound.arrived else return false
  onward.link == :together
    and onward.due_out.instant() - inbound.due_in.instant() < 45
    and (arrived.instant() <= onward.due_out.instant() or not came_in_late(inbound))
}

// The leg whose carrier answers for this leg's delay, if any carrier does.
pub fn answerable(legs: [Leg], index: RouteIndex, terms: Charter) -> RouteIndex? {
  require index < legs.size

  // The last claim goes over just the real legs, so only this one rules out an index past them.
  claim if result is some(source) { source <= index }
  claim if is_own_risk(legs, index, terms) { result is none }
  claim every source in 0..legs.size {
    (result == source) == answers_for(legs, source, index, terms)
  }

  source = origin(legs, index, terms)
  if liability(legs, source, terms) == :nothing { none } else { source }
}

// The leg at `source` had trouble of its own, which the charter follows as far as `index`.
pub spec fn answers_for(legs: [Leg], source: Int, index: Int, terms: Charter) -> Bool {
  0 <= source <= index < legs.size
    and bears(legs, source) != :nothing
    and every step in source..index { passes_on(legs[step], legs[step + 1], terms) }
}

// A connection that was missed between separate bookings, and that the charter doesn't cover.
pub spec fn is_own_risk(legs: [Leg], index: Int, terms: Charter) -> Bool {
  if index < 1 or index >= legs.size { return false }
  booked = legs[index].due_out.instant() - legs[index - 1].due_in.instant()
  is_covered = terms.has_guarantee and booked >= 180
  legs[index].fate == :missed and legs[index].link != :together and not is_covered
}

// The findings never name one leg while another is charged for a late end, or for giving up.
pub proof fn the_leg_charged_is_the_leg_named(legs: [Leg], terms: Charter) {
  require legs.size > 0 and ended_badly(legs[legs.size - 1])
  claim if answerable(legs, legs.size - 1, terms) is some(source) {
    decisive_leg(legs, terms) == source
  }
}

// A carrier that's charged while some bookings or arrivals aren't known is still charged, whatever
// they turn out to be.
pub proof fn no_charge_rests_on_a_guess(
  legs: [Leg],
  answered: [Leg],
  index: RouteIndex,
  terms: Charter,
) {
  require index < legs.size and answered.size == legs.size
  require every i, leg in legs {
    answered[i] == Leg {
      ..leg,
      link: if leg.link == :unsure { answered[i].link } else { leg.link },
      arrived: leg.arrived else answered[i].arrived,
      skipped: if stays_on_booking(leg) { leg.skipped } else { answered[i].skipped },
    }
  }

  claim if answerable(legs, index, terms) is some(source) {
    answerable(answered, index, terms) == source
  }
}

// A leg that's named while some arrivals aren't known is still the one, whatever they turn out to
// be.
pub proof fn no_leg_is_named_on_a_guess(legs: [Leg], answered: [Leg], terms: Charter) {
  require answered.size == legs.size
  require every i, leg in legs {
    answered[i] == Leg { ..leg, arrived: leg.arrived else answered[i].arrived }
  }

  claim if decisive_leg(legs, terms) is some(index) { decisive_leg(answered, terms) == index }
}

// A missed connection that's protected between separate bookings is protected on one, and the same
// carrier answers for it.
pub proof fn one_booking_is_protected_no_less(
  apart: [Leg],
  joined: [Leg],
  index: RouteIndex,
  terms: Charter,
) {
  require index < apart.size and joined.size == apart.size
  require apart[index].fate == :missed and apart[index].link == :separate
  require every i, leg in apart {
    joined[i] == Leg { ..leg, link: if i == index { :together } else { leg.link } }
  }

  claim if answerable(apart, index, terms) is some(source) {
    answerable(joined, index, terms) == source
  }
}
