// Finds out what rides on a link that the traveler isn't sure of. It may take several links to earn
// a claim, so where one changes nothing alone, it's tried with some of the others answered too.
import ./blame
import ./claims { Settlement, settle }
import ./giving_up
import ./journey { Departure, Leg, Link, departures }

// What's supposed of the other unsure links while one is weighed, and the trips that need it.
pub type Supposition =
  // A skip passes several unsure links. It's on one booking only if all of them are, so the totals
  // for one of them tell the traveler most when the rest are.
  | rest_of_skip_together
  // Most trips need nothing: a claim turns on this one link.
  | nothing
  // A delay has to pass through several unsure connections before it earns anything, so all those
  // that matter are on one booking.
  | others_together
  // A canceled leg may begin a booking of its own, which is late only if it ends at this later
  // link. So only the links that matter before that one are on one booking.
  | booking_ends_at(Departure)

// The claims on each answer to one link. `supposed` has that link still open.
pub data Stakes {
  supposition: Supposition,
  supposed: Settlement,
  together: Settlement,
  separate: Settlement,
}

// These are the stakes under the first supposition by which the link matters, if there is one.
pub fn stakes_of(settled: Settlement, asked: Departure) -> Stakes? {
  if asked.link != :unsure { return none }
  for supposition in worth_trying(settled, asked) {
    supposed = suppose(settled, asked, supposition)
    together = settle_again(supposed, relinked(supposed.legs, [asked], :together))
    separate = settle_again(supposed, relinked(supposed.legs, [asked], :separate))
    if together.claims != supposed.claims
        or separate.claims != supposed.claims
        or blank_refunds(together) != blank_refunds(separate) {
      return Stakes { supposition, supposed, together, separate }
    }
  }

  none
}

fn worth_trying(settled: Settlement, asked: Departure) -> List<Supposition> {
  var found = List<Supposition>()
  if not rest_of_skip(settled, asked).is_empty() { found.push(:rest_of_skip_together) }
  found.push(:nothing)

  others = others_that_matter(settled, asked)
  if not others.is_empty() { found.push(:others_together) }
  if may_begin_booking(settled, asked) {
    for end in others {
      if end.route_index >= asked.route_index { found.push(:booking_ends_at(end)) }
    }
  }

  found
}

fn suppose(settled: Settlement, asked: Departure, supposition: Supposition) -> Settlement {
  legs = match supposition {
    :nothing => return settled
    :rest_of_skip_together => relinked(settled.legs, rest_of_skip(settled, asked), :together)
    :others_together => relinked(settled.legs, others_that_matter(settled, asked), :together)
    :booking_ends_at(end) => {
      before =
        others_that_matter(settled, asked).filter(other => other.booked_index < end.booked_index)
      joined = relinked(settled.legs, before, :together)

      // A late booking that ends at an unsure link has an open award, but an unsure skip has none.
      if end.skipped_stop is none { joined } else { relinked(joined, [end], :separate) }
    }
  }

  settle_again(settled, legs)
}

// The other unsure links in the same skip, if this link is in one.
fn rest_of_skip(settled: Settlement, asked: Departure) -> List<Departure> {
  if asked.skipped_stop is none { return [] }
  departures(settled.legs).filter(
    other => other != asked
      and other.route_index == asked.route_index
      and other.skipped_stop is not none
      and other.link == :unsure
  )
}

// The other unsure links that leave it open who answers for a leg, or whether a skip gave up its
// booking.
fn others_that_matter(settled: Settlement, asked: Departure) -> List<Departure> {
  departures(settled.legs).filter(
    other => other != asked
      and if other.skipped_stop is none {
        blame.miss(settled.legs, other.route_index, settled.terms) == :booking_unsure
      } else {
        other.link == :unsure and settled.legs[other.route_index].is_booking_in_doubt()
      }
  )
}

// The link is to a canceled leg that may count as missed, but is its own carrier's if it was bought
// separately.
fn may_begin_booking(settled: Settlement, asked: Departure) -> Bool {
  asked.skipped_stop is none
    and settled.legs[asked.route_index].fate == :canceled
    and blame.miss(settled.legs, asked.route_index, settled.terms) is not none
}

fn relinked(take legs: List<Leg>, answered: [Departure], link: Link) -> List<Leg> {
  for departure in answered {
    edit leg = legs[departure.route_index]
    if departure.skipped_stop is some(stop) {
      leg.skipped[stop].link = link
    } else {
      leg.link = link
    }
  }

  legs
}

fn settle_again(settled: Settlement, legs: [Leg]) -> Settlement {
  settle(legs, settled.rulings.map(ruling => ruling.receipt), settled.terms)
}

// How many refunds are waiting only for their fares.
pub fn blank_refunds(settled: Settlement) -> Int {
  var count = 0
  for end, leg in settled.legs {
    if leg.fare is none and giving_up.refunder(settled.legs, end, settled.terms) is not none {
      count += 1
    }
  }

  count
}
