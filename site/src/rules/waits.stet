// The time that a traveler was kept waiting at a stop, and what the charter allows for it. A stop
// is known by the position of the leg that leaves it.
import json { Json }
import ./charter
import ./clock { When, elapsed }
import ./journey { Leg }

pub table Expense | label: Str {
  meal            | "Meal"
  lodging         | "Lodging"
  other           | "Something else"
}

pub Expense is Json

// `reached` is when the traveler came in, and is none at the journey's first stop.
pub data Wait { start: When, end: When, due_out: When, reached: When? }

// The layover that was booked isn't forced on anyone, so a wait begins when the leg was due out, or
// on arrival if that was later. Returns none while either end of it isn't known.
pub fn forced_wait(legs: [Leg], stop: Size) -> Wait? {
  leg = try legs.get(stop)
  reached = if stop == 0 { none } else { some(try legs[stop - 1].arrived) }
  start = clock.later(leg.due_out, reached else leg.due_out)
  Wait { start, end: try leg.left, due_out: leg.due_out, reached }
}

pub fn Wait.minutes(self) -> Int { max(0, elapsed(@start, @end)) }

pub fn Wait.includes(self, paid: When) -> Bool {
  if @reached is some(reached) and elapsed(reached, paid) < 0 { return false }
  elapsed(paid, @due_out) <= charter.notice_period and elapsed(paid, @end) >= 0
}

// The most that may be claimed for this kind of expense, in cents.
pub fn Wait.allowance(self, kind: Expense) -> Int {
  claim result >= 0

  minutes = @minutes()
  match kind {
    :meal if minutes >= charter.meal_wait =>
      minutes.ceil_div(charter.meal_period) * charter.meal_allowance
    :lodging if minutes >= charter.lodging_wait =>
      clock.nights_between(@start, @end) * charter.night_allowance
    else => 0
  }
}
