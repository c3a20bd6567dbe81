// The fourth step shows which delay mattered, booking by booking.
import ../rules/blame
import ../rules/claims { Settlement }
import ../rules/journey { bookings }
import ../saved
import ../words/story
import ./chart { Chart }
import ./charter_sheet { GuaranteeSwitch }

pub view FindingsStep(settled: Settlement) {
  <section class="board verdict">
    <h2>{story.headline(settled.legs)}</h2>
    <Chart answers={saved.answers} legs={settled.legs}/>
  </section>
  <div class="bookings">
    for number, booking in bookings(settled.legs) key number {
      <Booking settled={settled} number={number + 1} first={booking.0} last={booking.1}/>
    }
  </div>
  if bookings(settled.legs).any(((first, _)) => first > 0 and settled.legs[first].fate == :missed) {
    <GuaranteeSwitch/>
  }
}

view Booking(settled: Settlement, number: Int, first: Size, last: Size) {
  decisive = blame.decisive_leg(settled.legs)

  <section class="ticket booking">
    <header>
      <h3>"{settled.legs[first].from} → {settled.legs[last].to}"</h3>
      <span class="muted end">"Booking {number}"</span>
    </header>
    <ol class="chain">
      for index in first..=last {
        leg = settled.legs[index]
        <li class.decisive={index >= (decisive else settled.legs.size)}>
          <h4>
            "{leg.carrier} to {leg.to}"
            if decisive == index { <span class="badge warning">"This one mattered"</span> }
          </h4>
          <p>{story.tell_leg(settled, index)}</p>
        </li>
      }
    </ol>
    <p class="stub outcome">{story.tell_booking(settled, last)}</p>
  </section>
}
