// A journey as the rules see it: all that was booked, and as much as is known of what happened.
import json { Json }
import ./charter { Cents, Reason }
import ./clock { When, elapsed }

// A leg has two indexes, which differ once a stop has been skipped. The booked one counts the legs
// on the tickets, so it's 0 for the page's "Leg 1". The other counts the legs of the route, which
// are those that the traveler took or waited for. Code that needs both calls them `booked_index`
// and `route_index`, and a leg's plain `index` is always on the route.
pub type BookedIndex = Size
pub type RouteIndex = Size

// How a leg was bought, compared with the leg before it.
pub type Link = together | separate | unsure
pub Link is Json

// What became of a leg. After the last three, the traveler went on by a replacement.
pub type Fate = unanswered | on_time | delayed | canceled | bumped | missed
pub Fate is Json

pub fn Fate.is_disrupted(self) -> Bool { self is not (:unanswered | :on_time) }

pub fn Fate.is_rerouted(self) -> Bool { self is :canceled | :bumped | :missed }

// A stop on the way, which was on no ticket. Its times aren't known until its name and zone are.
pub data UnbookedStop { name: Text, has_zone: Bool, arrived: When?, left: When? }

pub fn UnbookedStop.label(self) -> Text {
  if @name.is_empty() { "an unnamed place" } else { @name }
}

// A booked stop that the traveler went past. `link` is that of the leg that was due to leave it.
pub data SkippedStop { name: Text, due_in: When, link: Link }

// A leg that skips booked stops takes the place of all the legs around them.
// `left` and `arrived` are the traveler's own times, so after a rerouting they're the
// replacement's. If they gave up, `left` is when they stopped waiting, and `fare` is what they
// didn't use of the booking.
pub data Leg {
  carrier: Text,
  from: Text,
  to: Text,
  link: Link,
  due_out: When,
  due_in: When,
  fate: Fate,
  reason: Reason,
  left: When?,
  arrived: When?,
  skipped: List<SkippedStop> = [],
  stops: List<UnbookedStop> = [],
  is_given_up: Bool = false,
  fare: Cents? = none,
}

// Where a receipt is filed.
pub type Stop =
  | booked(route_index: RouteIndex)                    // Where that leg was due to leave from.
  | unbooked(route_index: RouteIndex, position: Size)  // One of that leg's own stops.
  | never_reached
  | removed
  | unknown

pub fn Stop.route_index(self) -> RouteIndex? {
  match self {
    :booked(route_index) | :unbooked(route_index, _) => route_index
    else => none
  }
}

pub fn Stop.place(self, legs: [Leg]) -> Text? {
  leg = legs[try @route_index()]
  if self is :unbooked(_, position) { leg.stops[position].label() } else { leg.from }
}

// The stops where the traveler may have waited, in order.
pub fn stops_along(legs: [Leg]) -> List<Stop> {
  var found = List<Stop>()
  for index, leg in legs {
    found.push(:booked(index))
    for position in 0..leg.stops.size { found.push(:unbooked(index, position)) }
  }

  found
}

// This is negative for an early arrival, and none while the arrival isn't known.
pub fn Leg.minutes_late(self) -> Int? { elapsed(@due_in, try @arrived) }

pub fn Leg.is_late(self) -> Bool { (@minutes_late() else 0) > 0 }

// How long after the booked departure the traveler left or gave up, which is negative if it was
// before.
pub fn Leg.minutes_overdue(self) -> Int? { elapsed(@due_out, try @left) }

// Skipping past the end of a booking counts as giving it up.
pub fn Leg.gives_up_booking(self) -> Bool {
  @is_given_up or @skipped.any(stop => stop.link == :separate)
}

// While it isn't sure how a skipped leg was bought, a booking is neither kept nor given up.
pub fn Leg.keeps_booking(self) -> Bool {
  not @is_given_up and @skipped.all(stop => stop.link == :together)
}

pub fn Leg.is_booking_in_doubt(self) -> Bool { not @keeps_booking() and not @gives_up_booking() }

// Makes one leg of the booked legs from `first` to `last`, which skips the stops between them.
pub fn join(booked: [Leg], first: BookedIndex, last: BookedIndex) -> Leg {
  require first <= last < booked.size
  claim result == Leg {
    ..booked[first],
    to: booked[last].to,
    due_in: booked[last].due_in,
    skipped: result.skipped,
  }

  claim result.skipped.size == last - first
  claim every i, stop in result.skipped { stop.link == booked[first + i + 1].link }

  var skipped = List<SkippedStop>()
  for booked_index in first..last {
    skipped.push(SkippedStop {
      name: booked[booked_index].to,
      due_in: booked[booked_index].due_in,
      link: booked[booked_index + 1].link,
    })
  }

  Leg { ..booked[first], to: booked[last].to, due_in: booked[last].due_in, skipped }
}

pub fn booked_layover(inbound: Leg, onward: Leg) -> Int { elapsed(inbound.due_in, onward.due_out) }

// The time that was really left to change, which is negative if the onward leg was already due out.
pub fn time_to_change(inbound: Leg, onward: Leg) -> Int? {
  elapsed(try inbound.arrived, onward.due_out)
}

// Legs count as separate bookings until the traveler says that they were one.
pub fn ends_booking(legs: [Leg], index: RouteIndex) -> Bool {
  index + 1 >= legs.size or legs[index + 1].link != :together or not legs[index].keeps_booking()
}

// Each booking, as the indexes of its first and last legs. They're booked indexes or route indexes,
// as `legs` has the tickets or the route.
pub fn bookings(legs: [Leg]) -> List<(Size, Size)> {
  var found = List<(Size, Size)>(), first: Size = 0
  for last in 0..legs.size {
    if not ends_booking(legs, last) { continue }
    found.push((first, last))
    first = last + 1
  }

  found
}

// Where a booked leg was due to leave from, and how it was bought. On the route, that's the start
// of the leg at `route_index`, or else one of the stops that it skipped.
pub data Departure {
  place: Text,
  link: Link,
  booked_index: BookedIndex,
  route_index: RouteIndex,
  skipped_stop: Size? = none,
}

// There's one for each booked leg, up to where the journey was given up.
pub fn departures(legs: [Leg]) -> List<Departure> {
  var found = List<Departure>()
  for route_index, leg in legs {
    found.push(Departure { place: leg.from, link: leg.link, booked_index: found.size, route_index })
    for skipped_stop, stop in leg.skipped {
      found.push(Departure {
        place: stop.name,
        link: stop.link,
        booked_index: found.size,
        route_index,
        skipped_stop,
      })
    }
  }

  found
}

// The booked leg that the traveler set out on.
pub fn booked_index_of(legs: [Leg], route_index: RouteIndex) -> BookedIndex {
  route_index + legs[..route_index].sum(leg => leg.skipped.size)
}

// The leg that began this one's booking, even if it was skipped.
pub fn booking_start(legs: [Leg], route_index: RouteIndex) -> BookedIndex {
  booked = departures(legs)
  var start = booked_index_of(legs, route_index)
  while start > 0 and booked[start].link == :together { start -= 1 }
  start
}
