// Turns a date and a time, as they were entered, into an exact time in some place's zone.
import json { Json }
import time
import tzdata
import zone
import ../rules/clock { When }

// When the clocks go back, an hour comes round twice.
pub type Pass = unchosen | first | second
pub Pass is Json

// What holds a date when other answers change. trip/dates.stet has the rules for moving one.
pub type Tie =
  | pinned  // The traveler typed it, and it stays.
  // The page filled it in from that leg's booked times, which it follows.
  | to_booking(leg_id: Int)

// The names in quotes are those in saved trips.
pub Tie is Json {
  pinned as "typed"
  to_booking as "booked"
}

// A date with no `tie` is loose: it follows no booking, but may go with another date on its day.
// That's how it is with every date in a trip that was saved before there were ties.
pub data Stamp {
  date: time.Date? = none,
  time: time.TimeOfDay? = none,
  pass: Pass = :unchosen,
  tie: Tie? = none,
}

pub Stamp is Json { tie as "source" }

pub fn Stamp.with_typed_date(self, date: time.Date?) -> Stamp {
  Stamp { date, time: @time, tie: if date is none { none } else { :pinned } }
}

pub type Unclear = blank | unlikely_year | skipped | repeated

pub fn Stamp.resolve(self, zone_name: Str) -> When fails Unclear {
  face = @face() else fail Unclear.blank
  local_zone = tzdata.load(zone_name) else fail Unclear.blank

  // A date field reports a year such as 0020 while 2026 is being typed.
  if face.date.year < 2000 or face.date.year > 2099 { fail Unclear.unlikely_year }

  moment = match (local_zone.to_moment(face), @pass) {
    (:unique(only), _) => only
    (:ambiguous(first, _), :first) => first
    (:ambiguous(_, second), :second) => second
    (:ambiguous(_, _), :unchosen) => fail Unclear.repeated
    (:skipped(_, _), _) => fail Unclear.skipped
  }

  When {
    day: face.date.day_number(),
    minute: face.time.hour * 60 + face.time.minute,
    offset: local_zone.offset_at(moment).seconds / 60,
  }
}

// Whether the zone's clocks showed this time twice.
pub fn Stamp.is_repeated(self, zone_name: Str) -> Bool {
  face = @face() else return false
  tzdata.load(zone_name)?.to_moment(face) is some(:ambiguous(_, _))
}

fn Stamp.face(self) -> zone.LocalTime? { zone.LocalTime { date: try @date, time: try @time } }

// Reads a stamp that's written in the source, such as "2026-03-09 14:05".
pub fn stamp(written: Str) -> Stamp {
  (date, time_of_day) = written.cut(' ')
  Stamp { date: time.Date.parse(date), time: time.TimeOfDay.parse(time_of_day else "") }
}
