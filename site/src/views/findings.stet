// The fourth step shows which delay mattered, booking by booking.
import ../rules/blame
import ../rules/charter
import ../rules/claims { Settlement }
import ../rules/journey { Leg, booked_layover, booked_position, bookings, departures }
import ../saved
import ../words/story
import ./chart { Chart }
import ./charter_sheet { GuaranteeSwitch }

pub view FindingsStep(settled: Settlement) {
  <section class="board verdict">
    <h2>{story.headline(settled.legs, settled.terms)}</h2>
    <Chart answers={saved.answers} journey={saved.journey}/>
  </section>
  <div class="bookings">
    for booking in bookings(settled.legs) key booking.0 {
      <Booking settled={settled} first={booking.0} last={booking.1}/>
    }
  </div>
  if may_want_guarantee(settled.legs) { <GuaranteeSwitch/> }
}

// A connection was missed between bookings, or on one booking after a layover that's long enough.
fn may_want_guarantee(legs: [Leg]) -> Bool {
  for index in 1..legs.size {
    onward = legs[index]
    is_long = booked_layover(legs[index - 1], onward) >= charter.guaranteed_layover
    if onward.fate == :missed and (onward.link != :together or is_long) { return true }
  }

  false
}

view Booking(settled: Settlement, first: Size, last: Size) {
  decisive = blame.decisive_leg(settled.legs, settled.terms)

  // A booking that was skipped altogether still has its number.
  number = 1 + departures(settled.legs)[1..booked_position(settled.legs, first) + 1]
    .count(booked => booked.link != :together)

  <section class="ticket booking">
    <header>
      <h3>"{settled.legs[first].from} → {settled.legs[last].to}"</h3>
      if settled.legs[last].is_given_up { <span class="muted">"given up"</span> }
      <span class="muted end">"Booking {number}"</span>
    </header>
    <ol class="chain">
      for index in first..=last {
        leg = settled.legs[index]
        <li class.decisive={index >= (decisive else settled.legs.size)}>
          <h4>
            "{leg.carrier} to {leg.skipped.first()?.name else leg.to}"
            if decisive == index { <span class="badge warning">"This one mattered"</span> }
          </h4>
          <p>{story.tell_leg(settled, index)}</p>
        </li>
      }
    </ol>
    <p class="stub outcome">{story.tell_booking(settled, last)}</p>
  </section>
}
