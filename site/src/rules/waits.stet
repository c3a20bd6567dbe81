// The time that a traveler was kept waiting at a stop, and what the charter allows for it.
import json { Json }
import ./charter
import ./clock { When, elapsed }
import ./journey { Leg, Stop }

pub table Expense | label: Str {
  meal            | "Meal"
  lodging         | "Lodging"
  other           | "Something else"
}

pub Expense is Json

// `reached` is when the traveler came in, and is none at the journey's first stop.
pub data Wait { start: When, end: When, due_out: When, reached: When? }

// The layover that was booked isn't forced on anyone, so a wait begins when the leg was due out, or
// on arrival if that was later. All the time at an unbooked stop is forced. Returns none while
// either end of the wait isn't known.
pub fn forced_wait(legs: [Leg], stop: Stop) -> Wait? {
  claim every kind: Expense {
    (result?.allowance(kind) else 0) == allowed_at(legs, stop, kind)
  }

  claim every paid: When {
    (result?.includes(paid) else false) == counts_at(legs, stop, paid)
  }

  index = try stop.route_index()
  leg = try legs.get(index)
  if stop is :unbooked(_, position) {
    made = try leg.stops.get(position)
    arrived = try made.arrived
    return Wait { start: arrived, end: try made.left, due_out: arrived, reached: arrived }
  }

  reached = if index == 0 { none } else { some(try legs[index - 1].arrived) }
  start = clock.later(leg.due_out, reached else leg.due_out)
  Wait { start, end: try leg.left, due_out: leg.due_out, reached }
}

pub fn Wait.minutes(self) -> Int { max(0, elapsed(@start, @end)) }

pub fn Wait.includes(self, paid: When) -> Bool {
  if @reached is some(reached) and elapsed(reached, paid) < 0 { return false }
  elapsed(paid, @due_out) <= charter.notice_period and elapsed(paid, @end) >= 0
}

// The most that may be claimed for this kind of expense, in cents.
pub fn Wait.allowance(self, kind: Expense) -> Int {
  claim result >= 0

  minutes = @minutes()
  match kind {
    :meal if minutes >= charter.meal_wait =>
      minutes.ceil_div(charter.meal_period) * charter.meal_allowance
    :lodging if minutes >= charter.lodging_wait =>
      clock.nights_between(@start, @end) * charter.night_allowance
    else => 0
  }
}

// The charter's allowance at a stop, from the times and its own figures, so that it shares no slip
// with a Wait. It's 0 while either end of the wait isn't known.
pub spec fn allowed_at(legs: [Leg], stop: Stop, kind: Expense) -> Int {
  match stop {
    :booked(index) if index < legs.size => {
      leg = legs[index]
      arrival = if index == 0 { some(leg.due_out) } else { legs[index - 1].arrived }
      (some(reached), some(left)) = (arrival, leg.left) else return 0
      start = if reached.instant() > leg.due_out.instant() { reached } else { leg.due_out }
      allowed_between(start, left, kind)
    }
    :unbooked(index, position) if index < legs.size and position < legs[index].stops.size => {
      made = legs[index].stops[position]
      (some(reached), some(left)) = (made.arrived, made.left) else return 0
      allowed_between(reached, left, kind)
    }
    else => 0
  }
}

spec fn allowed_between(start: When, left: When, kind: Expense) -> Int {
  minutes = left.instant() - start.instant()
  first_night = if start.minute < 3 * 60 { start.day } else { start.day + 1 }
  last_night = if left.minute >= 3 * 60 { left.day } else { left.day - 1 }
  match kind {
    :meal if minutes >= 120 => (minutes + 239) / 240 * 30_00
    :lodging if minutes >= 360 => max(0, last_night - first_night + 1) * 180_00
    else => 0
  }
}

// The traveler was at the stop at this time. If it was booked, their leg was due out in two hours
// at most.
pub spec fn counts_at(legs: [Leg], stop: Stop, paid: When) -> Bool {
  match stop {
    :booked(index) if index < legs.size => (index == 0
        or (legs[index - 1].arrived is some(reached) and reached.instant() <= paid.instant()))
      and legs[index].left is some(left)
      and legs[index].due_out.instant() - 120 <= paid.instant() <= left.instant()
    :unbooked(index, position) if index < legs.size and position < legs[index].stops.size =>
      legs[index].stops[position].arrived is some(reached)
        and legs[index].stops[position].left is some(left)
        and reached.instant() <= paid.instant() <= left.instant()
    else => false
  }
}
