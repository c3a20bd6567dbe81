// The fixed sums that are owed for reaching the end of a booking late, or for giving one up.
import ./blame
import ./charter { Band, Cents, Charter, compensation_for }
import ./giving_up
import ./journey { Leg, RouteIndex, ends_booking }

// The trouble began on the leg at `source`, and made the booking that ends at `end` late. Or else
// the booking was given up at `end`, `minutes_late` after that leg was due out. An award that isn't
// confirmed depends on a fact that's still missing.
pub data Award {
  source: RouteIndex,
  end: RouteIndex,
  minutes_late: Int,
  amount: Cents,
  is_confirmed: Bool,
}

// How late the trouble at `source` made the booking that ends at `end`, or 0 if it didn't.
fn delay_caused(legs: [Leg], source: RouteIndex, end: RouteIndex, terms: Charter) -> Int {
  require end < legs.size

  if not ends_booking(legs, end) or blame.answerable(legs, end, terms) != source { return 0 }
  if legs[end].keeps_booking() { legs[end].minutes_late() else 0 } else { 0 }
}

// A delay is paid for once. If the guarantee carries it into a second booking, that's for the
// arrival that was the most late, or for giving up if that pays as much.
pub fn award(legs: [Leg], source: RouteIndex, terms: Charter) -> Award? {
  require source < legs.size
  claim if result is some(found) { found.source == source and is_earned(found, legs, terms) }

  // Nothing that's owed is overlooked.
  claim every end in 0..legs.size {
    if is_owed(legs, source, end, terms) {
      result is some(found) and makes_up_for(found, legs, end)
    }
  }

  liability = blame.liability(legs, source, terms)
  if liability is :care_only | :nothing { return none }

  end = worst_end(legs, source, terms)
  minutes_late = delay_caused(legs, source, end, terms)
  amount = compensation_for(minutes_late)
  if where_given_up(legs, source, terms) is some(last)
      and legs[last].minutes_overdue() is some(minutes) {
    sum = max(Band.short.amount, compensation_for(minutes))
    if sum >= amount {
      return Award {
        source,
        end: last,
        minutes_late: minutes,
        amount: sum,
        is_confirmed: liability == :full,
      }
    }
  }

  if amount == 0 { return none }

  is_confirmed = liability == :full and legs.get(end + 1)?.link != :unsure
  Award { source, end, minutes_late, amount, is_confirmed }
}

// The leg where the trouble at `source` gave cause to give a booking up.
fn where_given_up(legs: [Leg], source: RouteIndex, terms: Charter) -> RouteIndex? {
  claim if result is some(end) { end < legs.size }
  claim every end in 0..legs.size {
    (result == end)
      == (giving_up.had_cause(legs[end]) and blame.answerable(legs, end, terms) == source)
  }

  for end in 0..legs.size {
    if giving_up.refunder(legs, end, terms) == source { return end }
  }

  none
}

fn worst_end(legs: [Leg], source: RouteIndex, terms: Charter) -> RouteIndex {
  require source < legs.size
  claim result < legs.size
  claim every end in 0..legs.size {
    delay_caused(legs, source, end, terms) <= delay_caused(legs, source, result, terms)
  }

  // A tie goes to the earlier end.
  claim every end in 0..result {
    delay_caused(legs, source, end, terms) < delay_caused(legs, source, result, terms)
  }

  var worst: RouteIndex = 0
  for end in 0..legs.size {
    if delay_caused(legs, source, end, terms) > delay_caused(legs, source, worst, terms) {
      worst = end
    }
  }

  worst
}

// An award is for the exact lateness at the end of a booking, or the exact wait before giving one
// up, and every connection between its source and that end is one that the charter lets a delay
// pass through. Its carrier has no excuse, and it's confirmed unless the reason, or whether a late
// booking ended there, isn't known.
pub spec fn is_earned(found: Award, legs: [Leg], terms: Charter) -> Bool {
  found.source <= found.end < legs.size
    and minutes_that_count(legs, found.end) == found.minutes_late
    and found.amount == sum_for(found.minutes_late)
    and blame.bears(legs, found.source) is :full | :unconfirmed
    and found.is_confirmed
      == (blame.bears(legs, found.source) == :full
        and (giving_up.had_cause(legs[found.end]) or legs.get(found.end + 1)?.link != :unsure))
    and not blame.is_own_risk(legs, found.source, terms)
    and every step in found.source..found.end { blame.passes_on(legs[step], legs[step + 1], terms) }
}

// It's none unless a booking was given up at this leg with cause, or ended here three hours late.
spec fn minutes_that_count(legs: [Leg], end: Int) -> Int? {
  leg = try legs.get(end)
  if giving_up.had_cause(leg) { return (try leg.left).instant() - leg.due_out.instant() }
  if not blame.stays_on_booking(leg) { return none }
  minutes = (try leg.arrived).instant() - leg.due_in.instant()
  if legs.get(end + 1)?.link != :together and minutes >= 180 { minutes } else { none }
}

spec fn sum_for(minutes: Int) -> Int {
  if minutes >= 540 { 600_00 } else if minutes >= 360 { 400_00 } else { 250_00 }
}

// A booking ended at least three hours late, or was given up with cause, because of trouble at
// `source` that nothing excuses.
pub spec fn is_owed(legs: [Leg], source: Int, end: Int, terms: Charter) -> Bool {
  blame.answers_for(legs, source, end, terms)
    and blame.bears(legs, source) != :care_only
    and minutes_that_count(legs, end) is not none
}

// The award is at least the sum that this leg earns. Between two late arrivals, it's also for at
// least as many minutes.
pub spec fn makes_up_for(found: Award, legs: [Leg], end: Int) -> Bool {
  minutes = minutes_that_count(legs, end) else return false
  found.end < legs.size
    and found.amount >= sum_for(minutes)
    and (found.minutes_late >= minutes
      or giving_up.had_cause(legs[end])
      or giving_up.had_cause(legs[found.end]))
}
