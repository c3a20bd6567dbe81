// The traveler's answers, just as they were given. Any of them may be blank or mistaken.
import json { Json }
import time
import tzdata
import ../rules/charter { Cents, Charter, Reason }
import ../rules/journey { BookedIndex, Fate, Leg, Link, RouteIndex, Stop }
import ../rules/prices { Currency, Foreign, Price, Rate }
import ../rules/waits { Expense }
import ./places
import ./stamps { Source, Stamp }

pub data Place { name: Text = "", zone: Text = "" }
pub Place is Json

// The times that stood when the traveler said that an early replacement's dates were right, each as
// an instant in minutes.
pub data Confirmed { due_out: Int, left: Int?, arrived: Int? }
pub Confirmed is Json

// A stop that wasn't booked. It never has the same id as a leg.
pub data StopAnswers {
  key id: Int,
  place: Place = Place {},
  arrived: Stamp = Stamp {},
  left: Stamp = Stamp {},
}

pub StopAnswers is Json

// What the traveler did about a disrupted leg.
pub type Course = went_on | skipped | gave_up
pub Course is Json

// Each course has its own times, so that trying another wipes none out. `skipped_to` is the id of
// the last leg that was skipped, and `rejoined` is when the traveler reached its end.
pub data LegAnswers {
  key id: Int,
  carrier: Text = "",
  service: Text = "",
  reference: Text = "",
  link: Link = :unsure,
  from: Place = Place {},
  to: Place = Place {},
  due_out: Stamp = Stamp {},
  due_in: Stamp = Stamp {},
  fate: Fate = :unanswered,
  reason: Reason = :unknown,
  replacement: Text = "",
  left: Stamp = Stamp {},
  arrived: Stamp = Stamp {},
  confirmed: Confirmed? = none,
  stops: List<StopAnswers> = [],
  course: Course = :went_on,
  skipped_to: Int? = none,
  rejoined: Stamp = Stamp {},
  gave_up: Stamp = Stamp {},
  fare: Cents? = none,
  // What was typed for the fare, if that isn't one. The fare is then none.
  mistyped_fare: Text? = none,
}

pub LegAnswers is Json

// `leg_id` is the leg that the traveler was waiting for, or was on if they paid at its `stop_id`.
// `amount` counts only if it wasn't paid in a `foreign` currency.
pub data ReceiptAnswers {
  key id: Int,
  what: Text = "",
  kind: Expense = :meal,
  amount: Cents = 0,
  foreign: Foreign? = none,
  leg_id: Int? = none,
  stop_id: Int? = none,
  paid: Stamp = Stamp {},
  has_copy: Bool = true,
}

pub ReceiptAnswers is Json

pub data Trip {
  traveler: Text = "",
  legs: List<LegAnswers> = [LegAnswers { id: 1 }],
  receipts: List<ReceiptAnswers> = [],
  has_guarantee: Bool = false,
  // No id is used twice, so a removed leg's receipts can't attach themselves to a new one.
  last_id: Int = 1,
  // Each trip that's opened gets the next serial, since ids mean nothing outside their own trip.
  serial: Int = 0,
}

pub Trip is Json

// A place with the zone that its name implies, if the page knows it.
pub fn place(name: Str) -> Place { Place { name, zone: places.named(name)?.zone else "" } }

// A zone that was chosen by hand outlasts a correction to the name, but one that was implied
// doesn't.
pub fn Place.renamed(self, name: Str) -> Place {
  is_by_hand = not @name.is_blank() and places.named(@name) is none and places.named(name) is none
  if is_by_hand { Place { name, zone: @zone } } else { place(name) }
}

// Someone who typed just a code still gets the place's name in their letter.
pub fn Place.label(self) -> Text { places.named(@name)?.name else @name.trim() }

pub fn Place.has_zone(self) -> Bool { tzdata.load(@zone) is not none }

pub fn ReceiptAnswers.title(self) -> Text {
  if @what.is_blank() { @kind.label } else { @what.trim() }
}

pub fn ReceiptAnswers.price(self) -> Price {
  if @foreign is some(paid) { :foreign(paid) } else { :dollars(@amount) }
}

// A booked stop goes by the id of the leg that leaves it, and an unbooked one by its own.
pub fn ReceiptAnswers.filed_at(self) -> Int? { @stop_id else @leg_id }

pub fn Trip.terms(self) -> Charter { Charter { has_guarantee: @has_guarantee } }

pub fn LegAnswers.is_given_up(self) -> Bool { @fate.is_disrupted() and @course == :gave_up }

pub fn LegAnswers.makes_its_stops(self) -> Bool { @fate.is_disrupted() and @course != :gave_up }

pub fn LegAnswers.is_skipping(self) -> Bool { @fate.is_disrupted() and @course == :skipped }

// The leg that this one was said to skip to, unless that's been removed since.
pub fn Trip.last_skipped(self, booked_index: BookedIndex) -> BookedIndex? {
  last = try @find_leg(@legs[booked_index].skipped_to)
  if last > booked_index { last } else { none }
}

fn Trip.end_of_stretch(self, first: BookedIndex) -> BookedIndex {
  require first < @legs.size
  claim first <= result < @legs.size
  claim if result > first {
    @legs[first].is_skipping() and @legs[result].id == @legs[first].skipped_to
  }

  claim every last in first + 1..@legs.size {
    if @legs[first].is_skipping()
        and @legs.find_where(leg => leg.id == @legs[first].skipped_to) == last {
      result == last
    }
  }

  if @legs[first].is_skipping() { @last_skipped(first) else first } else { first }
}

// The traveler set out on the leg at `first`, and skipped any others as far as `last`.
pub data Stretch { first: BookedIndex, last: BookedIndex }

// The stretches that the traveler took or waited for.
pub fn Trip.route(self) -> List<Stretch> {
  claim every stretch in result {
    stretch.first <= stretch.last < @legs.size and stretch.last == @end_of_stretch(stretch.first)
  }

  // They follow one another from the first leg, until the last or until one is given up.
  claim every i, stretch in result {
    stretch.first == if i == 0 { 0 } else { result[i - 1].last + 1 }
  }

  claim every i, stretch in result {
    (i == result.size - 1) == (@legs[stretch.first].is_given_up() or stretch.last == @legs.size - 1)
  }

  claim result.is_empty() == @legs.is_empty()

  var stretches = List<Stretch>(), first: BookedIndex = 0
  while first < @legs.size {
    last = @end_of_stretch(first)
    stretches.push(Stretch { first, last })
    if @legs[first].is_given_up() { break }
    first = last + 1
  }

  stretches
}

// This is none for a leg that was skipped, or comes after giving up.
pub fn route_index_of(route: [Stretch], booked_index: BookedIndex) -> RouteIndex? {
  route.find_where(stretch => stretch.first == booked_index)
}

// The stretch that set out on this leg or skipped it, which is none after giving up.
pub fn stretch_over(route: [Stretch], booked_index: BookedIndex) -> Stretch? {
  route.first_where(stretch => booked_index <= stretch.last)
}

// Nothing that's said of a leg that's skipped, or comes after giving up, changes the route.
pub proof fn only_the_legs_taken_decide_the_route(told: Trip, retold: Trip) {
  require is_retold(told, retold)
  claim retold.route() == told.route()

  routes_agree_as_far_as(told, retold, min(told.route().size, retold.route().size))
}

proof fn routes_agree_as_far_as(told: Trip, retold: Trip, count: Int) {
  require is_retold(told, retold) and count <= min(told.route().size, retold.route().size)
  claim every i in 0..count { retold.route()[i] == told.route()[i] }

  if count > 0 { routes_agree_as_far_as(told, retold, count - 1) }
}

// The trips have the same legs, and differ only in those that the first one's route leaves out.
spec fn is_retold(told: Trip, retold: Trip) -> Bool {
  retold.legs.size == told.legs.size
    and (every i, leg in told.legs { retold.legs[i].id == leg.id })
    and every stretch in told.route() { retold.legs[stretch.first] == told.legs[stretch.first] }
}

// The leg that leaves the stop with this id, or that made that stop on its way.
fn Trip.leg_through(self, id: Int?) -> BookedIndex? {
  @legs.find_where(leg => leg.id == id or leg.stops.any(stop => stop.id == id))
}

// Where the stop with this id lies on the route.
pub fn Trip.find_stop(self, id: Int?) -> Stop {
  if id is none { return :unknown }
  booked_index = @leg_through(id) else return :removed
  route_index = route_index_of(@route(), booked_index) else return :never_reached
  position =
    @legs[booked_index].stops.find_where(stop => stop.id == id) else return :booked(route_index)
  if @legs[booked_index].makes_its_stops() {
    :unbooked(route_index, position)
  } else {
    :never_reached
  }
}

pub fn Trip.place_at(self, id: Int?) -> Place? {
  leg = @legs[try @leg_through(id)]
  leg.stops.first_where(stop => stop.id == id)?.place else leg.from
}

// This is "" if there's no such stop.
pub fn Trip.zone_at(self, id: Int?) -> Text { @place_at(id)?.zone else "" }

// A new leg starts where and on the day that the one before it ends.
pub fn Trip.insert_leg(edit self, wanted: BookedIndex) {
  booked_index = min(wanted, @legs.size)
  var leg = LegAnswers { id: @new_id() }
  if @legs.get(booked_index - 1) is some(before) {
    day = Stamp { date: before.due_in.date }
    (leg.from, leg.due_out, leg.due_in) = (before.to, day, day)
  }

  // The next leg's link was an answer about another pair of legs.
  if booked_index < @legs.size {
    leg.to = @legs[booked_index].from
    @legs[booked_index].link = :unsure
  }

  @legs.insert(booked_index, leg)
}

pub fn Trip.remove_leg(edit self, id: Int) {
  booked_index = @find_leg(id) else return
  if @legs.size == 1 { return }

  removed = @legs.remove(booked_index)
  if @legs.get(booked_index)?.link != :together { return }

  // If the removed leg began a booking that goes on, the next leg begins it now.
  if booked_index == 0 or removed.link != :together {
    @legs[booked_index].link = removed.link
    if not removed.reference.is_blank() { @legs[booked_index].reference = removed.reference }
  }
}

// A skip goes as far as was said before, or else past just the next stop.
pub fn Trip.set_course(edit self, leg_id: Int, course: Course) {
  booked_index = @find_leg(leg_id) else return
  last = @last_skipped(booked_index) else (booked_index + 1)
  match course {
    :went_on => @legs[booked_index].course = :went_on
    :skipped => if last < @legs.size { @skip_to(leg_id, @legs[last].id) }
    :gave_up => @legs[booked_index].give_up()
  }
}

// Until the arrival has a time or a typed date, its date is the one that was booked there. After
// that it stays, but a filled-in date that's right for the new place goes on to follow that one.
pub fn Trip.skip_to(edit self, leg_id: Int, last_id: Int?) {
  (some(booked_index), some(last)) = (@find_leg(leg_id), @find_leg(last_id)) else return
  (due_in, id) = (@legs[last].due_in, @legs[last].id)
  edit leg = @legs[booked_index]
  is_untouched = leg.rejoined.time is none and leg.rejoined.source != :typed
  is_as_booked = leg.rejoined.source is some(:booked(_)) and leg.rejoined.date == due_in.date
  if leg.skipped_to != id and (is_untouched or is_as_booked) { leg.rejoined.fill_in(due_in, id) }
  (leg.course, leg.skipped_to) = (:skipped, last_id)
}

// A new stop begins on the day that the traveler left the place before it.
pub fn Trip.add_stop(edit self, leg_id: Int) {
  booked_index = @find_leg(leg_id) else return
  day = Stamp { date: (@legs[booked_index].stops.last()?.left else @legs[booked_index].left).date }
  id = @new_id()
  @legs[booked_index].stops.push(StopAnswers { id, arrived: day, left: day })
}

pub fn Trip.find_leg(self, leg_id: Int?) -> BookedIndex? {
  @legs.find_where(leg => leg.id == leg_id)
}

// A receipt to fill in, which starts at the first stop where something went wrong.
pub fn Trip.blank_receipt(self) -> ReceiptAnswers {
  disrupted = @legs.first_where(leg => leg.fate.is_disrupted())?.id
  @filed_under(ReceiptAnswers { id: 0 }, disrupted)
}

// Moves a receipt to a stop, and to that stop's day unless it has a time or a date of its own.
pub fn Trip.filed_under(self, receipt: ReceiptAnswers, id: Int?) -> ReceiptAnswers {
  leg_id = @leg_through(id).map(booked_index => @legs[booked_index].id)
  var filed = ReceiptAnswers { ..receipt, leg_id, stop_id: if id == leg_id { none } else { id } }
  is_untouched = receipt.paid == Stamp {}
    or receipt.paid == Stamp { date: @day_of(receipt.filed_at()) }
  if is_untouched and @day_of(id) is some(day) { filed.paid.date = day }
  filed
}

fn Trip.day_of(self, id: Int?) -> time.Date? {
  leg = @legs[try @leg_through(id)]
  (leg.stops.first_where(stop => stop.id == id)?.arrived else leg.due_out).date
}

// The rate of the last listed receipt that has one in this currency.
pub fn Trip.last_rate(self, currency: Currency) -> Rate? {
  @receipts
    .filter_map(receipt => receipt.foreign)
    .last_where(paid => paid.currency == currency and paid.rate is not none)?.rate
}

// Replaces the receipt that has this one's id, or else adds it under a new id.
pub fn Trip.save_receipt(edit self, receipt: ReceiptAnswers) {
  if @receipts.find_where(other => other.id == receipt.id) is some(position) {
    @receipts[position] = receipt
  } else {
    id = @new_id()
    @receipts.push(ReceiptAnswers { ..receipt, id })
  }
}

fn Trip.new_id(edit self) -> Int {
  @last_id += 1
  @last_id
}

// Most legs end on the day they begin, so an arrival's date follows until it's set apart.
pub fn Trip.set_due_out(edit self, leg_id: Int, entered: Stamp) {
  booked_index = @find_leg(leg_id) else return
  var due_in = copy @legs[booked_index].due_in
  due_in.go_with(@legs[booked_index].due_out, entered)
  @rebook(booked_index, entered, due_in)
}

// Entering the departure's own day doesn't set an arrival apart.
pub fn Trip.set_due_in(edit self, leg_id: Int, entered: Stamp) {
  booked_index = @find_leg(leg_id) else return
  due_out = @legs[booked_index].due_out
  @rebook(
    booked_index,
    due_out,
    if entered.date == due_out.date { Stamp { ..entered, source: none } } else { entered },
  )
}

fn Trip.rebook(edit self, booked_index: BookedIndex, due_out: Stamp, due_in: Stamp) {
  require booked_index < @legs.size
  spec from_here = Source.booked(old @legs[booked_index].id)
  claim @legs.size == old @legs.size and @receipts == old @receipts
  claim @legs[booked_index].due_out == due_out and @legs[booked_index].due_in == due_in

  // No date that was filled in from this leg's booking is left behind.
  claim every leg in @legs {
    [leg.left, leg.gave_up].all(real => real.source != from_here or real.date == due_out.date)
      and [leg.arrived, leg.rejoined].all(
        real => real.source != from_here or real.date == due_in.date
      )
  }

  // No other real date moves, and no real time does.
  claim every i, leg in @legs {
    leg.stops == old @legs[i].stops and every k, before in real_stamps(old @legs[i]) {
      real_stamps(leg)[k] == Stamp {
        ..before,
        date: if before.source == from_here { real_stamps(leg)[k].date } else { before.date },
      }
    }
  }

  id = @legs[booked_index].id
  (@legs[booked_index].due_out, @legs[booked_index].due_in) = (due_out, due_in)
  for edit leg in @legs {
    leg.left.follow(due_out, id)
    leg.gave_up.follow(due_out, id)
    leg.arrived.follow(due_in, id)
    leg.rejoined.follow(due_in, id)
  }
}

spec fn real_stamps(leg: LegAnswers) -> [Stamp] {
  [leg.left, leg.gave_up, leg.arrived, leg.rejoined]
}

pub fn LegAnswers.set_left(edit self, entered: Stamp) {
  claim @left == entered
  claim if old @arrived.source == :typed { @arrived == old @arrived }
  claim if old @rejoined.source == :typed { @rejoined == old @rejoined }

  if @arrived.time is none { @arrived.go_with(@left, entered) }
  if @rejoined.time is none { @rejoined.go_with(@left, entered) }
  @left = entered
}

pub fn StopAnswers.set_arrived(edit self, entered: Stamp) {
  claim @arrived == entered
  claim if old @left.source == :typed { @left == old @left }

  if @left.time is none { @left.go_with(@arrived, entered) }
  @arrived = entered
}

// `shown` is the leg as the traveler saw it, which another tab may have changed since.
pub fn LegAnswers.confirm_dates(edit self, shown: Leg) {
  @confirmed = Confirmed {
    due_out: shown.due_out.instant(),
    left: shown.gone_by()?.instant(),
    arrived: shown.arrived?.instant(),
  }
}

pub fn LegAnswers.set_fate(edit self, fate: Fate) {
  // It may fill in a blank date, and changes no other answer.
  claim self == LegAnswers { ..old self, fate, left: @left, arrived: @arrived }
  claim is_kept_or_filled_in(old @left, @left) and is_kept_or_filled_in(old @arrived, @arrived)

  @fate = fate
  if not fate.is_disrupted() { return }
  if @left.date is none { @left.fill_in(@due_out, @id) }
  if @arrived.date is none { @arrived.fill_in(@due_in, @id) }
}

fn LegAnswers.give_up(edit self) {
  // It may fill in a blank date, and changes no other answer.
  claim self == LegAnswers { ..old self, course: :gave_up, gave_up: @gave_up }
  claim is_kept_or_filled_in(old @gave_up, @gave_up)

  @course = :gave_up
  if @gave_up.date is none { @gave_up.fill_in(@due_out, @id) }
}

spec fn is_kept_or_filled_in(before: Stamp, after: Stamp) -> Bool {
  after == before
    or (before.date is none and after == Stamp { ..before, date: after.date, source: after.source })
}
