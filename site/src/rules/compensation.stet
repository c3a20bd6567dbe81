// The fixed sums that are owed for reaching the end of a booking late.
import ./blame
import ./charter { Cents, Charter, compensation_for }
import ./journey { Leg, ends_booking }

// The trouble began on the leg at `source`, and made the booking that ends at `end` late. An award
// that isn't confirmed depends on a fact that's still missing.
pub data Award { source: Size, end: Size, minutes_late: Int, amount: Cents, is_confirmed: Bool }

// How late the trouble at `source` made the booking that ends at `end`, or 0 if it didn't.
fn delay_caused(legs: [Leg], source: Size, end: Size, terms: Charter) -> Int {
  require end < legs.size

  if not ends_booking(legs, end) or blame.answerable(legs, end, terms) != source { return 0 }
  legs[end].minutes_late() else 0
}

// A delay is paid for once. If the guarantee carries it into a second booking, that's for the
// arrival that was the most late.
pub fn award(legs: [Leg], source: Size, terms: Charter) -> Award? {
  require source < legs.size
  claim if result is some(found) { found.source == source and is_earned(found, legs, terms) }

  // Nothing that's owed is overlooked.
  claim if blame.liability(legs, source, terms) is :full | :unconfirmed {
    every end in 0..legs.size {
      compensation_for(delay_caused(legs, source, end, terms)) <= (result?.amount else 0)
    }
  }

  claim every end in 0..legs.size {
    if is_owed(legs, source, end, terms) {
      result is some(found) and makes_up_for(found, legs[end])
    }
  }

  liability = blame.liability(legs, source, terms)
  if liability is :care_only | :nothing { return none }

  end = worst_end(legs, source, terms)
  minutes_late = delay_caused(legs, source, end, terms)
  amount = compensation_for(minutes_late)
  if amount == 0 { return none }

  is_confirmed = liability == :full and legs.get(end + 1)?.link != :unsure
  Award { source, end, minutes_late, amount, is_confirmed }
}

fn worst_end(legs: [Leg], source: Size, terms: Charter) -> Size {
  require source < legs.size
  claim result < legs.size
  claim every end in 0..legs.size {
    delay_caused(legs, source, end, terms) <= delay_caused(legs, source, result, terms)
  }

  // A tie goes to the earlier end.
  claim every end in 0..result {
    delay_caused(legs, source, end, terms) < delay_caused(legs, source, result, terms)
  }

  var worst: Size = 0
  for end in 0..legs.size {
    if delay_caused(legs, source, end, terms) > delay_caused(legs, source, worst, terms) {
      worst = end
    }
  }

  worst
}

// An award is for the exact lateness at the end of a booking, and every connection between its
// source and that end is one that the charter lets a delay pass through. Its carrier has no excuse,
// and it's confirmed unless the reason, or whether the booking ended there, isn't known.
pub spec fn is_earned(found: Award, legs: [Leg], terms: Charter) -> Bool {
  found.source <= found.end < legs.size
    and (found.end == legs.size - 1 or legs[found.end + 1].link != :together)
    and legs[found.end].arrived is some(arrived)
    and found.minutes_late == arrived.instant() - legs[found.end].due_in.instant()
    and found.amount == compensation_for(found.minutes_late)
    and found.amount > 0
    and blame.bears(legs, found.source) is :full | :unconfirmed
    and found.is_confirmed
      == (blame.bears(legs, found.source) == :full and legs.get(found.end + 1)?.link != :unsure)
    and not blame.is_own_risk(legs, found.source, terms)
    and every step in found.source..found.end { blame.passes_on(legs[step], legs[step + 1], terms) }
}

// A booking ended at least three hours late, because of trouble at `source` that nothing excuses.
pub spec fn is_owed(legs: [Leg], source: Int, end: Int, terms: Charter) -> Bool {
  blame.answers_for(legs, source, end, terms)
    and blame.bears(legs, source) != :care_only
    and (end == legs.size - 1 or legs[end + 1].link != :together)
    and legs[end].arrived is some(arrived)
    and arrived.instant() - legs[end].due_in.instant() >= 180
}

// The award is for at least as many minutes as this leg was late.
pub spec fn makes_up_for(found: Award, leg: Leg) -> Bool {
  leg.arrived is some(arrived) and found.minutes_late >= arrived.instant() - leg.due_in.instant()
}
