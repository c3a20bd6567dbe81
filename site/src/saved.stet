// The trip that's being worked on, which is kept in the browser, and all that follows from it.
import storage
import ./interview/reading { read_trip }
import ./interview/trip { LegAnswers, Trip }

live slot = storage.slot("trip", Trip {})

pub live answers = @slot.value
pub live journey = read_trip(@answers)
pub live settlement = @journey.settle(@answers)

pub fn change(make_change: pure fn(edit Trip)) { @slot.change(make_change) }

// This does nothing if another tab has removed the leg.
pub fn change_leg(id: Int, make_change: pure fn(edit LegAnswers)) {
  @slot.change(it => if it.position_of(id) is some(at) { make_change(edit it.legs[at]) })
}
