// The fourth step shows which delay mattered, booking by booking.
import ../rules/blame
import ../rules/charter
import ../rules/claims { Settlement }
import ../rules/journey { BookedIndex, Leg, RouteIndex, booked_layover, booked_index_of, bookings }
import ../saved
import ../words/story
import ./chart { Chart }
import ./charter_sheet { GuaranteeSwitch }

pub view FindingsStep(settled: Settlement) {
  <section class="board verdict">
    <h2>{story.headline(settled.legs, settled.terms)}</h2>
    <Chart answers={saved.answers} journey={saved.journey}/>
  </section>
  <div class="bookings">
    for booking in bookings(settled.legs) key booking.0 {
      <Booking settled={settled} first={booking.0} last={booking.1}/>
    }
  </div>
  if may_want_guarantee(settled.legs) { <GuaranteeSwitch/> }
}

// A connection was missed between bookings, or on one booking after a layover that's long enough.
fn may_want_guarantee(legs: [Leg]) -> Bool {
  for route_index in 1..legs.size {
    onward = legs[route_index]
    is_long = booked_layover(legs[route_index - 1], onward) >= charter.guaranteed_layover
    if onward.fate == :missed and (onward.link != :together or is_long) { return true }
  }

  false
}

view Booking(settled: Settlement, first: RouteIndex, last: RouteIndex) {
  decisive = blame.decisive_leg(settled.legs, settled.terms)

  <section class="ticket booking">
    <BookingHeader
      booked_index={booked_index_of(settled.legs, first)}
      is_given_up={settled.legs[last].gives_up_booking()}
    />
    <ol class="chain">
      for route_index in first..=last {
        leg = settled.legs[route_index]
        <li class.decisive={route_index >= (decisive else settled.legs.size)}>
          <h4>
            "{leg.carrier} to {leg.skipped.first()?.name else leg.to}"
            if decisive == route_index { <span class="badge warning">"This one mattered"</span> }
          </h4>
          <p>{story.tell_leg(settled, route_index)}</p>
        </li>
      }
    </ol>
    <p class="stub outcome">{story.tell_booking(settled, last)}</p>
  </section>
}

// Names the booking that has this leg, by the ends that were on its tickets.
view BookingHeader(booked_index: BookedIndex, is_given_up: Bool) {
  booked = saved.journey.booked
  number = bookings(booked).find_where(((_, last)) => booked_index <= last) else return
  (first, last) = bookings(booked)[number]

  <header>
    <h3>"{booked[first].from} → {booked[last].to}"</h3>
    <span class="muted end">
      "Booking {number + 1}" if is_given_up { ", given up" }
    </span>
  </header>
}
