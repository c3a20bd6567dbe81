// Lays a journey out as a train graph: time runs from left to right, and the stops from top to
// bottom. An x is a percentage of the width.
import time
import tzdata
import zone
import ../interview/reading { Reading }
import ../interview/trip { Trip, route_index_of, stretch_over }
import ../rules/blame
import ../rules/clock { When, minutes_per_day }
import ../rules/journey { Leg, RouteIndex }
import ../rules/waits { forced_wait }
import ../words/figures

// This much of the width is left on each side for the times' labels.
const margin = 13.0

// Over a longer journey, the nights would be too thin to see.
const max_days_with_nights = 7

pub data Scale { start: Int, end: Int }

pub fn Layout.scale(self) -> Scale {
  instants = @segments.flat_map(line => [line.start.instant(), line.end.instant()])
    + @marks.map(mark => mark.when.instant())
  Scale { start: instants.min() else 0, end: instants.max() else 0 }
}

pub fn Scale.x(self, when: When) -> F64 { @x_of_instant(when.instant()) }

fn Scale.x_of_instant(self, instant: Int) -> F64 {
  share = F64(instant - @start) / F64(max(1, @end - @start))
  ((margin + share * (100.0 - 2.0 * margin)) * 100.0).round() / 100.0
}

pub type Stroke = booked | layover | wait | travel

// A segment is decisive if it's part of the chain that made the journey end late, or be given up.
pub data Segment {
  stroke: Stroke,
  is_decisive: Bool,
  start: When,
  start_row: Int,
  end: When,
  end_row: Int,
}

pub data Row { name: Text, zone: Text, note: Text? }

pub type Event = arrival | departure | giving_up

// A leg is labeled with its booked times until its real ones are known.
pub data Mark { event: Event, when: When, row: Int, is_real: Bool = true }

// `lost` has the booked departure and the row of each leg that left without the traveler, or not at
// all.
pub data Layout {
  rows: List<Row> = [],
  segments: List<Segment> = [],
  marks: List<Mark> = [],
  lost: List<(When, Int)> = [],
}

pub fn lay_out(answers: Trip, journey: Reading) -> Layout {
  var layout = Layout {}
  booked_rows = layout.add_rows(answers, journey)
  for booked_index, leg in journey.booked {
    row = booked_rows[booked_index]
    if booked_index > 0 and leg.link == :together {
      layout.draw(:booked, journey.booked[booked_index - 1].due_in, row, leg.due_out, row)
    }

    layout.draw(:booked, leg.due_out, row, leg.due_in, booked_rows[booked_index + 1])
  }

  decisive = blame.decisive_leg(journey.legs, answers.terms()) else journey.legs.size
  for route_index, stretch in answers.route()[..journey.legs.size] {
    (top, bottom) = (booked_rows[stretch.first], booked_rows[stretch.last + 1])
    layout.add_wait(journey.legs, route_index, top, is_decisive: route_index >= decisive)
    if not journey.legs[route_index].is_given_up {
      layout.add_travel(
        journey.legs[route_index],
        top,
        bottom,
        is_decisive: route_index >= decisive,
      )
    }
  }

  layout
}

// Returns the row of each booked stop. A leg's unbooked stops come just below the one that it left.
fn Layout.add_rows(edit self, answers: Trip, journey: Reading) -> List<Int> {
  route = answers.route()
  var booked_rows: List<Int> = [0]
  @rows.push(Row { name: journey.booked[0].from, zone: answers.legs[0].from.zone, note: none })
  for booked_index, leg in journey.booked {
    given = answers.legs[booked_index]
    if route_index_of(route, booked_index) is some(route_index)
        and route_index < journey.legs.size {
      for i, stop in journey.legs[route_index].stops {
        @rows.push(Row { name: stop.label(), zone: given.stops[i].place.zone, note: "not booked" })
      }
    }

    note: Text? = match stretch_over(route, booked_index) {
      none => "not reached"
      some(stretch) if booked_index < stretch.last => "skipped"
      some(stretch) if answers.legs[stretch.first].is_given_up() => "not reached"
      some(_) if journey.booked.get(booked_index + 1)?.link is some(:separate | :unsure) =>
        "new booking"
      some(_) => none
    }

    booked_rows.push(@rows.size)
    @rows.push(Row { name: leg.to, zone: given.to.zone, note })
  }

  booked_rows
}

fn Layout.add_wait(edit self, legs: [Leg], route_index: RouteIndex, row: Int, is_decisive: Bool) {
  leg = legs[route_index]
  @draw(:layover, legs.get(route_index - 1)?.arrived, row, leg.left, row)
  if forced_wait(legs, :booked(route_index)) is some(wait) and wait.minutes() > 0 {
    @draw(:wait, wait.start, row, wait.end, row, is_decisive: is_decisive)
  }

  is_real = leg.left is not none
  event: Event = if leg.is_given_up and is_real { :giving_up } else { :departure }
  @marks.push(Mark { event, when: leg.left else leg.due_out, row, is_real })
  if leg.fate.is_rerouted() { @lost.push((leg.due_out, row)) }
}

fn Layout.add_travel(edit self, leg: Leg, top: Int, bottom: Int, is_decisive: Bool) {
  var left = leg.left, row = top
  for stop in leg.stops {
    @draw(:travel, left, row, stop.arrived, row + 1, is_decisive: is_decisive)
    (left, row) = (stop.left, row + 1)
    @draw(:wait, stop.arrived, row, stop.left, row, is_decisive: is_decisive)
    if stop.arrived is some(when) { @marks.push(Mark { event: :arrival, when, row }) }
    if stop.left is some(when) { @marks.push(Mark { event: :departure, when, row }) }
  }

  @draw(:travel, left, row, leg.arrived, bottom, is_decisive: is_decisive)
  is_real = leg.arrived is not none
  @marks.push(Mark { event: :arrival, when: leg.arrived else leg.due_in, row: bottom, is_real })
}

// Nothing is drawn unless both times are known.
fn Layout.draw(
  edit self,
  stroke: Stroke,
  from: When?,
  start_row: Int,
  to: When?,
  end_row: Int,
  is_decisive: Bool = false,
) {
  (some(start), some(end)) = (from, to) else return
  @segments.push(Segment { stroke, is_decisive, start, start_row, end, end_row })
}

// The hours from 22:00 to 06:00 at one stop, and the name of the day that begins in them.
pub data Night { start: F64, midnight: F64, end: F64, weekday: Text }

pub fn nights(scale: Scale, zone_name: Str) -> List<Night> {
  local_zone = tzdata.load(zone_name) else return []
  (first, last) = (scale.start / minutes_per_day, scale.end / minutes_per_day)
  if last - first > max_days_with_nights { return [] }

  var found = List<Night>()
  for day in first - 2..=last + 3 {
    start = max(0.0, x_at(scale, local_zone, day - 1, 22))
    end = min(100.0, x_at(scale, local_zone, day, 6))
    weekday = figures.weekday(time.Date.from_day_number(day))
    if start < end {
      found.push(Night { start, midnight: x_at(scale, local_zone, day, 0), end, weekday })
    }
  }

  found
}

fn x_at(scale: Scale, local_zone: zone.Zone, day: Int, hour: time.Hour) -> F64 {
  face = zone.LocalTime {
    date: time.Date.from_day_number(day),
    time: time.TimeOfDay { hour, minute: 0, second: 0, ms: 0 },
  }

  match local_zone.to_moment(face) {
    :unique(moment) | :ambiguous(moment, _) | :skipped(_, moment) =>
      scale.x_of_instant(moment.seconds() / 60)
  }
}
