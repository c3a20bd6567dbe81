// Reads a traveler's answers as a journey. What happened may be left open, but the booked journey
// has to be whole, and no claim is made from times that contradict each other.
import unicode
import ../rules/claims { Settlement }
import ../rules/clock { When, elapsed }
import ../rules/journey { Fate, Leg, UnbookedStop, join }
import ../rules/receipts { Receipt }
import ./places
import ./stamps { Stamp, Unclear }
import ./trip { Confirmed, LegAnswers, Place, ReceiptAnswers, StopAnswers, Stretch, Trip }

part reading/early_times

pub table Field | label: Str                  | is_booked: Bool {
  from          | "where it starts"           | true
  to            | "where it ends"             | true
  due_out       | "when it was due to leave"  | true
  due_in        | "when it was due to arrive" | true
  carrier       | "the carrier"               | true
  fate          | "what happened"             | false
  skipped_to    | "where you went instead"    | false
  left          | "when you left"             | false
  gave_up       | "when you gave up"          | false
  arrived       | "when you arrived"          | false
}

// `id` is a leg's, or an unbooked stop's. An answer that's only missing has no `mistake`. One
// that's only unlikely can be confirmed.
pub data Problem { id: Int, field: Field, mistake: Text?, can_confirm: Bool }

// `booked` has the legs on the tickets, with nothing of what happened, and `legs` has those that
// the traveler took or waited for. Both go as far as the booked times can be read, even if there
// are problems.
pub data Reading { booked: List<Leg> = [], legs: List<Leg> = [], problems: List<Problem> = [] }

pub fn read_trip(answers: Trip) -> Reading {
  spec route = answers.route()
  claim result.legs.size <= route.size
  claim every i in 0..result.legs.size { is_as_answered(result.legs[i], answers, route[i]) }

  // No leg is left out in silence, and no time runs backward.
  claim if result.problems.is_empty() { result.legs.size == route.size }
  claim if result.problems.is_empty() {
    every leg in result.legs { runs_forward(leg) }
  }

  claim if result.problems.is_empty() {
    every i in 1..result.legs.size { follows_on(result.legs[i - 1], result.legs[i]) }
  }

  claim if result.problems.is_empty() {
    every leg in result.legs { has_stops_in_order(leg) }
  }

  // Nobody is taken to have left or given up hours early unless they said so, of that very time.
  claim if result.problems.is_empty() {
    every i in 0..result.legs.size {
      is_vouched_for(result.legs[i], answers.legs[route[i].first].confirmed)
    }
  }

  var reading = read_tickets(answers)
  for stretch in answers.route() {
    invariant every i, leg in reading.legs {
      route[i].last < reading.booked.size and leg.due_in == reading.booked[route[i].last].due_in
    }

    if stretch.last >= reading.booked.size { break }
    given = answers.legs[stretch.first]
    var leg = join(reading.booked, stretch.first, stretch.last)
    reading.read_outcome(given, answers.legs[stretch.last].to, edit leg)
    reading.check_real_times(given, leg)
    reading.legs.push(leg)
  }

  reading
}

fn read_tickets(answers: Trip) -> Reading {
  claim result.legs.is_empty() and result.booked.size <= answers.legs.size
  claim every i, leg in result.booked { leg.link == answers.legs[i].link and not leg.is_given_up }
  claim if result.problems.is_empty() {
    result.booked.size == answers.legs.size and is_booked_in_order(result.booked)
  }

  var reading = Reading {}
  for booked_index, given in answers.legs {
    invariant if reading.problems.is_empty() {
      reading.booked.size == booked_index and is_booked_in_order(reading.booked)
    }

    leg = reading.read_booked(given, carrier_name(answers, given)) else continue
    if booked_index > reading.booked.size { continue }
    if booked_index > 0
        and gap_between(answers.legs[booked_index - 1].to, given, leg.due_out) is some(gap) {
      reading.report(given.id, :from, gap)
    }

    reading.check_booked_order(given.id, leg)
    reading.booked.push(leg)
  }

  reading
}

// What happened is as it was said of the stretch's first leg. The others give only their links.
spec fn is_as_answered(leg: Leg, answers: Trip, stretch: Stretch) -> Bool {
  given = answers.legs.get(stretch.first) else return false
  leg.link == given.link
    and leg.fate == given.fate
    and leg.reason == given.reason
    and leg.is_given_up == (given.course == :gave_up and given.fate is not (:unanswered | :on_time))
    and leg.fare == given.fare
    and leg.skipped.size == stretch.last - stretch.first
    and every i, stop in leg.skipped { stop.link == answers.legs.get(stretch.first + i + 1)?.link }
}

spec fn is_booked_in_order(booked: [Leg]) -> Bool {
  every later, leg in booked {
    leg.due_out.instant() < leg.due_in.instant()
      and every earlier in 0..later { booked[earlier].due_in.instant() <= leg.due_out.instant() }
  }
}

spec fn runs_forward(leg: Leg) -> Bool {
  leg.due_out.instant() < leg.due_in.instant() and is_in_order(leg.left, leg.arrived)
}

spec fn has_stops_in_order(leg: Leg) -> Bool {
  is_in_order(leg.stops.last()?.left, leg.arrived)
    and every i in 0..leg.stops.size { is_stop_in_order(leg, i) }
}

spec fn is_stop_in_order(leg: Leg, position: Int) -> Bool {
  stop = leg.stops.get(position) else return false
  is_in_order(left_before(leg, position), stop.arrived) and is_in_order(stop.arrived, stop.left)
}

// When the traveler left the place before this stop.
spec fn left_before(leg: Leg, position: Int) -> When? {
  if position == 0 { leg.left } else { leg.stops.get(position - 1)?.left }
}

spec fn follows_on(inbound: Leg, onward: Leg) -> Bool {
  inbound.due_in.instant() <= onward.due_out.instant() and is_in_order(inbound.arrived, onward.left)
}

spec fn is_in_order(first: When?, second: When?) -> Bool {
  start = first else return true
  end = second else return true
  start.instant() <= end.instant()
}

pub fn Reading.settle(self, answers: Trip) -> Settlement? {
  claim (result is not none) == @problems.is_empty()
  claim if result is some(settled) {
    settled.legs == @legs and settled.terms.has_guarantee == answers.has_guarantee
  }

  claim if result is some(settled) {
    settled.rulings.size == answers.receipts.size and every i, given in answers.receipts {
      is_priced_as_answered(settled.rulings[i].receipt, given)
        and settled.rulings[i].receipt.kind == given.kind
    }
  }

  if not @problems.is_empty() { return none }
  entered = answers.receipts.map(receipt => read_receipt(answers, receipt))
  claims.settle(@legs, entered, answers.terms())
}

spec fn is_priced_as_answered(receipt: Receipt, given: ReceiptAnswers) -> Bool {
  match receipt.price {
    :dollars(cents) => given.foreign is none and given.amount == cents
    :foreign(paid) => given.foreign == paid
  }
}

pub fn Reading.mistake_in(self, id: Int, field: Field) -> Text? {
  @problems.first_where(problem => problem.id == id and problem.field == field)?.mistake
}

pub fn Reading.dates_to_confirm(self, id: Int) -> Size {
  @problems.count(problem => problem.id == id and problem.can_confirm)
}

pub fn mistake_in_stamp(entered: Stamp, zone: Str) -> Text? {
  _ = entered.resolve(zone) catch unclear { return try explain(unclear) }
  none
}

table explain(unclear: Unclear) -> Str? {
  :blank         => none
  :unlikely_year => "Check the year. It has to be from 2000 to 2099."
  :skipped       => "The clocks went forward there, and skipped this time."
  :repeated      => "The clocks went back there, so this time came twice. Say which it was."
}

// A carrier keeps its first spelling, so that "KLM" and "klm " get one claim.
fn carrier_name(answers: Trip, given: LegAnswers) -> Text {
  wanted = carrier_key(given.carrier)
  first = answers.legs.first_where(leg => carrier_key(leg.carrier) == wanted) else given
  unicode.trim(first.carrier)
}

fn carrier_key(name: Str) -> Text { unicode.name_key(name).replace(" ", "") }

fn Reading.read_booked(edit self, given: LegAnswers, carrier: Str) -> Leg? {
  due_out = @read_end(given.id, given.from, :from, given.due_out, :due_out)
  due_in = @read_end(given.id, given.to, :to, given.due_in, :due_in)
  if carrier.is_empty() { @report(given.id, :carrier, none) }

  Leg {
    carrier,
    from: given.from.label(),
    to: given.to.label(),
    link: given.link,
    due_out: try due_out,
    due_in: try due_in,
    fate: :unanswered,
    reason: :unknown,
    left: none,
    arrived: none,
  }
}

fn Reading.read_end(
  edit self,
  id: Int,
  place: Place,
  place_field: Field,
  due: Stamp,
  time_field: Field,
) -> When? {
  if place.name.is_blank() { @report(id, place_field, none) }
  if not place.has_zone() { @report(id, place_field, "It needs a time zone.") }
  if due.date is none or due.time is none { @report(id, time_field, none) }
  @read_time(id, time_field, due, place)
}

fn Reading.read_time(edit self, id: Int, field: Field, entered: Stamp, place: Place) -> When? {
  entered.resolve(place.zone) catch unclear {
    if explain(unclear) is some(mistake) { @report(id, field, mistake) }
    return none
  }
}

fn Reading.read_outcome(edit self, given: LegAnswers, end: Place, edit leg: Leg) {
  (leg.fate, leg.reason, leg.fare) = (given.fate, given.reason, given.fare)
  match given.fate {
    :unanswered => {}
    :on_time => (leg.left, leg.arrived) = (some(leg.due_out), some(leg.due_in))
    _ if given.is_given_up() => {
      leg.left = @read_time(given.id, :gave_up, given.gave_up, given.from)
      leg.is_given_up = true
    }
    _ if given.is_skipping() and leg.skipped.is_empty() =>
      @report(given.id, :skipped_to, "That place is no longer in the booked journey. Choose again.")
    :delayed | :canceled | :bumped | :missed => {
      leg.left = @read_time(given.id, :left, given.left, given.from)
      arrived = if given.is_skipping() { given.rejoined } else { given.arrived }
      leg.arrived = @read_time(given.id, :arrived, arrived, end)
      for stop in given.stops { leg.stops.push(@read_stop(stop)) }
    }
  }
}

fn Reading.read_stop(edit self, given: StopAnswers) -> UnbookedStop {
  var stop = UnbookedStop {
    name: given.place.label(),
    has_zone: given.place.has_zone(),
    arrived: none,
    left: none,
  }

  if stop.name.is_empty() { return stop }
  stop.arrived = @read_time(given.id, :arrived, given.arrived, given.place)
  stop.left = @read_time(given.id, :left, given.left, given.place)
  stop
}

// A leg has to start in the city where the one before it ended. Of a place that isn't listed, only
// the clocks are known, so those have to agree when the leg is due out.
fn gap_between(reached: Place, onward: LegAnswers, due_out: When) -> Text? {
  ended = "The leg before ends in {reached.label()}"
  if places.named(reached.name) is some(end) and places.named(onward.from.name) is some(start) {
    if end.shares_city(start) { return none }
    return "{ended}. Check the place, or insert the leg between them."
  }

  due_out_there = some(onward.due_out.resolve(reached.zone)) catch _ { none }
  if due_out_there == due_out { return none }
  "{ended}, on other clocks. Check the time zones, or insert the leg between them."
}

fn Reading.check_booked_order(edit self, id: Int, leg: Leg) {
  if is_before(leg.due_out, @booked.last()?.due_in) {
    @report(id, :due_out, "This is before the previous leg was due to arrive. Check the date.")
  }

  if not is_before(leg.due_out, leg.due_in) {
    @report(
      id,
      :due_in,
      "With the time zones counted, this isn't after the departure. Was it the next day?",
    )
  }
}

fn Reading.check_order(edit self, given: LegAnswers, leg: Leg) {
  (id, last_seen) = (given.id, @last_seen())
  if leg.fate == :on_time {
    if is_before(leg.left, last_seen) {
      @report(id, :fate, "You hadn't arrived yet when this was due to leave. Did you miss it?")
    }
  } else if is_before(leg.left, last_seen) {
    @report(id, end_of_wait(leg), "You hadn't arrived here yet. Check the date.")
  } else if is_before(leg.arrived, leg.left else last_seen) {
    @report(
      id,
      :arrived,
      "With the time zones counted, this is before you left. Was it the next day?",
    )
  }

  @check_stops(given, leg)
}

// The field that `leg.left` was read from.
fn end_of_wait(leg: Leg) -> Field {
  if leg.is_given_up { :gave_up } else { :left }
}

// Each time on the way is compared with the last one before it that's known.
fn Reading.check_stops(edit self, given: LegAnswers, leg: Leg) {
  claim @legs == old @legs and @booked == old @booked
  claim if @problems.is_empty() { old @problems.is_empty() and has_stops_in_order(leg) }

  if leg.stops.is_empty() { return }

  too_soon = "With the time zones counted, this is before you left the last place. Check the date."
  var last_seen = leg.left else @last_seen()
  for position, stop in leg.stops {
    invariant if @problems.is_empty() {
      every i in 0..position { is_stop_in_order(leg, i) }
    }

    invariant if left_before(leg, position) is some(left) { last_seen == left }

    id = given.stops[position].id
    if is_before(stop.arrived, last_seen) { @report(id, :arrived, too_soon) }
    last_seen = stop.arrived else last_seen
    if is_before(stop.left, last_seen) {
      @report(id, :left, "You hadn't arrived here yet. Check the date.")
    }

    last_seen = stop.left else last_seen
  }

  if is_before(leg.arrived, last_seen) { @report(given.id, :arrived, too_soon) }
}

// The last time that's known, in the legs that have been read so far.
fn Reading.last_seen(self) -> When? {
  claim if @legs.last()?.arrived is some(arrived) { result == arrived }

  @legs.filter_map(last_time_on).last()
}

fn last_time_on(leg: Leg) -> When? {
  leg.arrived else leg.stops.filter_map(stop => stop.left else stop.arrived).last() else leg.left
}

// This is false unless both times are known.
fn is_before(first: When?, second: When?) -> Bool {
  first is some(start) and second is some(end) and elapsed(start, end) > 0
}

// A field shows only its first problem.
fn Reading.report(edit self, id: Int, field: Field, mistake: Text?, can_confirm: Bool = false) {
  if @problems.any(problem => problem.id == id and problem.field == field) { return }
  @problems.push(Problem { id, field, mistake, can_confirm })
}

fn read_receipt(answers: Trip, given: ReceiptAnswers) -> Receipt {
  paid = some(given.paid.resolve(answers.zone_at(given.filed_at()))) catch _ { none }
  Receipt {
    what: given.title(),
    kind: given.kind,
    price: given.price(),
    stop: answers.find_stop(given.filed_at()),
    paid,
  }
}
