// The trip that's being worked on, which is kept in the browser, and all that follows from it.
import storage
import widgets/toasts
import ./interview/reading { read_trip }
import ./interview/trip { LegAnswers, StopAnswers, Trip }

// Another tab may have opened a different trip, which Undo mustn't put a receipt into.
live slot = storage.slot("trip", Trip {}, on.outside_change: remove_receipt.stop())

pub live answers = @slot.value
pub live journey = read_trip(@answers)
pub live settlement = @journey.settle(@answers)

pub fn change(make_change: pure fn(edit Trip)) { @slot.change(make_change) }

pub fn replace_trip(next: Trip) {
  remove_receipt.stop()
  @slot.change(it => it = Trip { ..next, serial: it.serial + 1 })
}

// This is for a change that waited in a dialog, while another tab may have opened a different trip.
pub fn change_if_still_open(serial: Int, make_change: pure fn(edit Trip)) {
  change(it => if it.serial == serial { make_change(edit it) })
  if @answers.serial != serial {
    toasts.show(
      "Nothing was changed, since another tab has opened a different trip.",
      kind: :warning,
    )
  }
}

// This does nothing if another tab has removed the leg.
pub fn change_leg(id: Int, make_change: pure fn(edit LegAnswers)) {
  @slot.change(it => if it.find_leg(id) is some(booked_index) {
    make_change(edit it.legs[booked_index])
  })
}

// This does nothing if another tab has removed the stop.
pub fn change_stop(leg_id: Int, id: Int, make_change: pure fn(edit StopAnswers)) {
  change_leg(leg_id, it => if it.stops.find_where(stop => stop.id == id) is some(position) {
    make_change(edit it.stops[position])
  })
}

pub action remove_receipt(id: Int) {
  overlap if running

  position = @answers.receipts.find_where(receipt => receipt.id == id) else return
  removed = copy @answers.receipts[position]
  change(it => it.receipts.retain(receipt => receipt.id != id))
  if await toasts.show_with_button("Removed “{removed.title()}”.", "Undo") {
    change(it => it.receipts.insert(min(position, it.receipts.size), removed))
  }
}
