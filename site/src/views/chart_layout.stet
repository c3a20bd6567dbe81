// Lays a journey out as a train graph: time runs from left to right, and the stops from top to
// bottom. An x is a percentage of the width, and a stop is a row's number.
import time
import tzdata
import zone
import ../rules/blame
import ../rules/charter { Charter }
import ../rules/clock { When, minutes_per_day }
import ../rules/journey { Leg }
import ../rules/waits { forced_wait }
import ../words/figures

// This much of the width is left on each side for the times' labels.
const margin = 13.0

// Over a longer journey, the nights would be too thin to see.
const max_days_with_nights = 7

pub data Scale { start: Int, end: Int }

pub fn scale_for(legs: [Leg]) -> Scale {
  instants = legs.flat_map(
    leg => [leg.due_out, leg.due_in, leg.left else leg.due_out, leg.arrived else leg.due_in].map(
      when => when.instant()
    )
  )
  Scale { start: instants.min() else 0, end: instants.max() else 0 }
}

pub fn Scale.x(self, when: When) -> F64 { @x_of_instant(when.instant()) }

fn Scale.x_of_instant(self, instant: Int) -> F64 {
  share = F64(instant - @start) / F64(max(1, @end - @start))
  ((margin + share * (100.0 - 2.0 * margin)) * 100.0).round() / 100.0
}

pub type Stroke = booked | layover | wait | travel

// A segment is decisive if it's part of the chain that made the last arrival late.
pub data Segment {
  stroke: Stroke,
  is_decisive: Bool,
  start: When,
  start_stop: Int,
  end: When,
  end_stop: Int,
}

pub fn segments(legs: [Leg], stop: Size, terms: Charter) -> List<Segment> {
  leg = legs[stop]
  inbound: read Leg? = legs.get(stop - 1)
  wait = forced_wait(legs, :booked(stop))
  spans: List<(Stroke, When?, When?, Int)> = [
    (:booked, if leg.link == :together { inbound?.due_in } else { none }, leg.due_out, stop),
    (:booked, leg.due_out, leg.due_in, stop + 1),
    (:layover, inbound?.arrived, leg.left, stop),
    (:wait, if (wait?.minutes() else 0) > 0 { wait?.start } else { none }, leg.left, stop),
    (:travel, leg.left, leg.arrived, stop + 1),
  ]

  is_decisive = stop >= (blame.decisive_leg(legs, terms) else legs.size)
  spans.filter_map(((stroke, start, end, end_stop)) => some(Segment {
    stroke,
    is_decisive,
    start: try start,
    start_stop: stop,
    end: try end,
    end_stop,
  }))
}

// The hours from 22:00 to 06:00 at one stop, and the name of the day that begins in them.
pub data Night { start: F64, midnight: F64, end: F64, weekday: Text }

pub fn nights(scale: Scale, zone_name: Str) -> List<Night> {
  local_zone = tzdata.load(zone_name) else return []
  (first, last) = (scale.start / minutes_per_day, scale.end / minutes_per_day)
  if last - first > max_days_with_nights { return [] }

  var found = List<Night>()
  for day in first - 2..=last + 3 {
    start = max(0.0, x_at(scale, local_zone, day - 1, 22))
    end = min(100.0, x_at(scale, local_zone, day, 6))
    weekday = figures.weekday(time.Date.from_day_number(day))
    if start < end {
      found.push(Night { start, midnight: x_at(scale, local_zone, day, 0), end, weekday })
    }
  }

  found
}

fn x_at(scale: Scale, local_zone: zone.Zone, day: Int, hour: time.Hour) -> F64 {
  face = zone.LocalTime {
    date: time.Date.from_day_number(day),
    time: time.TimeOfDay { hour, minute: 0, second: 0, ms: 0 },
  }

  match local_zone.to_moment(face) {
    :unique(moment) | :ambiguous(moment, _) | :skipped(_, moment) =>
      scale.x_of_instant(moment.seconds() / 60)
  }
}
