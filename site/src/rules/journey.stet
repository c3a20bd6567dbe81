// A journey as the rules see it: all that was booked, and as much as is known of what happened.
import json { Json }
import ./charter { Cents, Reason }
import ./clock { When, elapsed }

// How a leg was bought, compared with the leg before it.
pub type Link = together | separate | unsure
pub Link is Json

// What became of a leg. After the last three, the traveler went on by a replacement.
pub type Fate = unanswered | on_time | delayed | canceled | bumped | missed
pub Fate is Json

pub fn Fate.is_disrupted(self) -> Bool { self is not (:unanswered | :on_time) }

pub fn Fate.is_rerouted(self) -> Bool { self is :canceled | :bumped | :missed }

// A stop on the way, which was on no ticket. Its times aren't known until its name and zone are.
pub data UnbookedStop { name: Text, has_zone: Bool, arrived: When?, left: When? }

pub fn UnbookedStop.label(self) -> Text {
  if @name.is_empty() { "an unnamed place" } else { @name }
}

// `left` and `arrived` are the traveler's own times, so after a rerouting they're the
// replacement's. If they gave up, `left` is when they stopped waiting, and `fare` is what they
// didn't use of the booking.
pub data Leg {
  carrier: Text,
  from: Text,
  to: Text,
  link: Link,
  due_out: When,
  due_in: When,
  fate: Fate,
  reason: Reason,
  left: When?,
  arrived: When?,
  stops: List<UnbookedStop> = [],
  is_given_up: Bool = false,
  fare: Cents? = none,
}

// Where a receipt is filed. `leg` is the position of a leg that the traveler took or waited for.
pub type Stop =
  | booked(leg: Size)                    // Where that leg was due to leave from.
  | unbooked(leg: Size, position: Size)  // One of that leg's own stops.
  | never_reached
  | removed
  | unknown

pub fn Stop.leg(self) -> Size? {
  match self {
    :booked(leg) | :unbooked(leg, _) => leg
    else => none
  }
}

pub fn Stop.place(self, legs: [Leg]) -> Text? {
  leg = legs[try @leg()]
  if self is :unbooked(_, position) { leg.stops[position].label() } else { leg.from }
}

// The stops where the traveler may have waited, in order.
pub fn stops_along(legs: [Leg]) -> List<Stop> {
  var found = List<Stop>()
  for index, leg in legs {
    found.push(:booked(index))
    for position in 0..leg.stops.size { found.push(:unbooked(index, position)) }
  }

  found
}

// This is negative for an early arrival, and none while the arrival isn't known.
pub fn Leg.minutes_late(self) -> Int? { elapsed(@due_in, try @arrived) }

pub fn Leg.is_late(self) -> Bool { (@minutes_late() else 0) > 0 }

// How long after the booked departure the traveler left or gave up, which is negative if it was
// before.
pub fn Leg.minutes_overdue(self) -> Int? { elapsed(@due_out, try @left) }

pub fn Leg.gives_up_booking(self) -> Bool { @is_given_up }

pub fn booked_layover(inbound: Leg, onward: Leg) -> Int { elapsed(inbound.due_in, onward.due_out) }

// The time that was really left to change, which is negative if the onward leg was already due out.
pub fn time_to_change(inbound: Leg, onward: Leg) -> Int? {
  elapsed(try inbound.arrived, onward.due_out)
}

// Legs count as separate bookings until the traveler says that they were one.
pub fn ends_booking(legs: [Leg], index: Size) -> Bool {
  index + 1 >= legs.size or legs[index + 1].link != :together
}

// Each booking, as the positions of its first and last legs.
pub fn bookings(legs: [Leg]) -> List<(Size, Size)> {
  var found = List<(Size, Size)>(), first: Size = 0
  for last in 0..legs.size {
    if not ends_booking(legs, last) { continue }
    found.push((first, last))
    first = last + 1
  }

  found
}
