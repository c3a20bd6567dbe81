// Asks for the stops that a leg made on its way, which were on no ticket.
import icons { Icon }
import ../interview/trip { LegAnswers, StopAnswers }
import ../saved
import ./inputs { PlaceField, StampField }

pub view UnbookedStops(leg: LegAnswers) {
  for position, stop in leg.stops {
    // allow(old-index): The number is only shown. Each handler finds its stop by id.
    <StopFields leg_id={leg.id} stop={stop} number={position + 1}/>
  }
  <div class="choices">
    <button class="ghost small add-stop" on.click={saved.change(it => it.add_stop(leg.id))}>
      <Icon name={icons.plus}/>"Add a stop that wasn't booked"
    </button>
  </div>
}

view StopFields(leg_id: Int, stop: StopAnswers, number: Int) {
  <div class="unbooked" role="group" aria-label="Unbooked stop {number}">
    <div class="stop-place">
      <PlaceField
        label="Stop {number} on the way"
        place={stop.place}
        on.change={saved.change_stop(leg_id, stop.id, it => it.place = copy value)}
      />
      <button
        class="ghost icon small"
        aria-label="Remove stop {number}"
        data-tip="Remove this stop"
        on.click={saved.change_leg(leg_id, it => it.stops.retain(other => other.id != stop.id))}
      >
        <Icon name={icons.trash_2}/>
      </button>
    </div>
    <div class="pair">
      <StampField
        label="When you got there"
        stamp={stop.arrived}
        zone={stop.place.zone}
        mistake={saved.journey.mistake_in(stop.id, :arrived)}
        on.change={saved.change_stop(leg_id, stop.id, it => it.set_arrived(value))}
      />
      <StampField
        label="When you left there"
        stamp={stop.left}
        zone={stop.place.zone}
        mistake={saved.journey.mistake_in(stop.id, :left)}
        on.change={saved.change_stop(leg_id, stop.id, it => it.left = value)}
      />
    </div>
  </div>
}
