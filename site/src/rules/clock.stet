// Times as a traveler reads them off the nearest clock, and the minutes that pass between them.
import time

pub const minutes_per_day = 24 * 60

// A night is counted each time that the local clock reaches 03:00.
const dead_of_night = 3 * 60

pub type MinuteOfDay = Int where 0 <= it < minutes_per_day

// What a clock showed, and how many minutes that clock was ahead of UTC. A When has no order of its
// own, so two clock faces can't be compared by mistake.
pub data When { day: time.DayNumber, minute: MinuteOfDay, offset: time.Offset }

// The clock's face alone, as minutes since it showed the start of 1970.
pub fn When.face(self) -> Int { @day * minutes_per_day + @minute }

// The instant, as minutes since the start of 1970 in UTC.
pub fn When.instant(self) -> Int { @face() - @offset }

// The minutes that really passed, which are negative if `end` came first.
pub fn elapsed(start: When, end: When) -> Int {
  claim result
    == (end.day - start.day) * 1440 + (end.minute - start.minute) - (end.offset - start.offset)

  end.instant() - start.instant()
}

pub fn later(first: When, second: When) -> When {
  claim result == first or result == second
  claim elapsed(first, result) >= 0 and elapsed(second, result) >= 0

  if elapsed(first, second) > 0 { second } else { first }
}

pub fn nights_between(start: When, end: When) -> Int {
  max(0, night_number(end) - night_number(start))
}

fn night_number(when: When) -> Int { (when.face() - dead_of_night).floor_div(minutes_per_day) }

// Cutting a span in two, at any time in any zone, neither loses a minute nor adds one.
pub proof fn spans_add_up(start: When, middle: When, end: When) {
  claim elapsed(start, middle) + elapsed(middle, end) == elapsed(start, end)
}

pub proof fn midnight_takes_one_minute(before: When, after: When) {
  require before.minute == 1439 and after.minute == 0
  require after.day == before.day + 1 and after.offset == before.offset
  claim elapsed(before, after) == 1
}

// Setting a watch to another zone doesn't make anyone later.
pub proof fn resetting_a_watch_takes_no_time(start: When, here: When, there: When) {
  require there.face() - here.face() == there.offset - here.offset
  claim elapsed(start, here) == elapsed(start, there)
}
