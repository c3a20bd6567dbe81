// Turns a date and a time, as they were entered, into an exact time in some place's zone.
import json { Json }
import time
import tzdata
import zone
import ../rules/clock { When }

// When the clocks go back, an hour comes round twice.
pub type Pass = unchosen | first | second
pub Pass is Json

// The traveler typed a date, or the page filled it in from the booking of the leg with this id.
pub type Source = typed | booked(leg_id: Int)
pub Source is Json

// A date has no `source` if it was suggested in another way, or saved before there were sources.
pub data Stamp {
  date: time.Date? = none,
  time: time.TimeOfDay? = none,
  pass: Pass = :unchosen,
  source: Source? = none,
}

pub Stamp is Json

pub fn Stamp.with_typed_date(self, date: time.Date?) -> Stamp {
  Stamp { date, time: @time, source: if date is none { none } else { :typed } }
}

// `due` is one of the booked times of the leg with this id.
pub fn Stamp.fill_in(edit self, due: Stamp, leg_id: Int) {
  (@date, @source) = (due.date, :booked(leg_id))
}

pub fn Stamp.follow(edit self, due: Stamp, leg_id: Int) {
  if @source == :booked(leg_id) { @date = due.date }
}

// Stays on the same day as another stamp, which is changing from `before` to `after`.
pub fn Stamp.go_with(edit self, before: Stamp, after: Stamp) {
  if @source != :typed and @date == before.date and @date != after.date {
    (@date, @source) = (after.date, none)
  }
}

pub type Unclear = blank | unlikely_year | skipped | repeated

pub fn Stamp.resolve(self, zone_name: Str) -> When fails Unclear {
  face = @face() else fail Unclear.blank
  local_zone = tzdata.load(zone_name) else fail Unclear.blank

  // A date field reports a year such as 0020 while 2026 is being typed.
  if face.date.year < 2000 or face.date.year > 2099 { fail Unclear.unlikely_year }

  moment = match (local_zone.to_moment(face), @pass) {
    (:unique(only), _) => only
    (:ambiguous(first, _), :first) => first
    (:ambiguous(_, second), :second) => second
    (:ambiguous(_, _), :unchosen) => fail Unclear.repeated
    (:skipped(_, _), _) => fail Unclear.skipped
  }

  When {
    day: face.date.day_number(),
    minute: face.time.hour * 60 + face.time.minute,
    offset: local_zone.offset_at(moment).seconds / 60,
  }
}

// Whether the zone's clocks showed this time twice.
pub fn Stamp.is_repeated(self, zone_name: Str) -> Bool {
  face = @face() else return false
  tzdata.load(zone_name)?.to_moment(face) is some(:ambiguous(_, _))
}

fn Stamp.face(self) -> zone.LocalTime? { zone.LocalTime { date: try @date, time: try @time } }

// Reads a stamp that's written in the source, such as "2026-03-09 14:05".
pub fn stamp(written: Str) -> Stamp {
  (date, time_of_day) = written.cut(' ')
  Stamp { date: time.Date.parse(date), time: time.TimeOfDay.parse(time_of_day else "") }
}
