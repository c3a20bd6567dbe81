// The traveler's answers, just as they were given. Any of them may be blank or mistaken.
import json { Json }
import time
import tzdata
import ../rules/charter { Cents, Charter, Reason }
import ../rules/journey { BookedIndex, Fate, Link, RouteIndex, Stop }
import ../rules/prices { Currency, Foreign, Price, Rate }
import ../rules/waits { Expense }
import ./places
import ./stamps { Stamp, Tie }

part trip/dates, trip/edits, trip/filing, trip/route

pub data Place { name: Text = "", zone: Text = "" }
pub Place is Json

// The times that stood when the traveler said that a leg's early dates were right, each as an
// instant in minutes. `first_time` is when they left or gave up, or while that was blank, the first
// time that was known at an unbooked stop.
pub data Confirmed { due_out: Int, first_time: Int?, arrived: Int? }
pub Confirmed is Json { first_time as "left" }

// A stop that wasn't booked. It never has the same id as a leg.
pub data StopAnswers {
  key id: Int,
  place: Place = Place {},
  arrived: Stamp = Stamp {},
  left: Stamp = Stamp {},
}

pub StopAnswers is Json

// What the traveler did about a disrupted leg.
pub type Course = went_on | skipped | gave_up
pub Course is Json

// Each course has its own times, so that trying another wipes none out. `skipped_to` is the id of
// the last leg that was skipped, and `rejoined` is when the traveler reached its end.
pub data LegAnswers {
  key id: Int,
  carrier: Text = "",
  service: Text = "",
  reference: Text = "",
  link: Link = :unsure,
  from: Place = Place {},
  to: Place = Place {},
  due_out: Stamp = Stamp {},
  due_in: Stamp = Stamp {},
  fate: Fate = :unanswered,
  reason: Reason = :unknown,
  replacement: Text = "",
  left: Stamp = Stamp {},
  arrived: Stamp = Stamp {},
  confirmed: Confirmed? = none,
  stops: List<StopAnswers> = [],
  course: Course = :went_on,
  skipped_to: Int? = none,
  rejoined: Stamp = Stamp {},
  gave_up: Stamp = Stamp {},
  fare: Cents? = none,
  // What was typed for the fare, if that isn't one. The fare is then none.
  mistyped_fare: Text? = none,
}

pub LegAnswers is Json

// `leg_id` is the leg that the traveler was waiting for, or was on if they paid at its `stop_id`.
// `amount` counts only if it wasn't paid in a `foreign` currency.
pub data ReceiptAnswers {
  key id: Int,
  what: Text = "",
  kind: Expense = :meal,
  amount: Cents = 0,
  foreign: Foreign? = none,
  leg_id: Int? = none,
  stop_id: Int? = none,
  paid: Stamp = Stamp {},
  has_copy: Bool = true,
}

pub ReceiptAnswers is Json

pub data Trip {
  traveler: Text = "",
  legs: List<LegAnswers> = [LegAnswers { id: 1 }],
  receipts: List<ReceiptAnswers> = [],
  has_guarantee: Bool = false,
  // No id is used twice, so a removed leg's receipts can't attach themselves to a new one.
  last_id: Int = 1,
  // Each trip that's opened gets the next serial, since ids mean nothing outside their own trip.
  serial: Int = 0,
}

pub Trip is Json

// A place with the zone that its name implies, if the page knows it.
pub fn place(name: Str) -> Place { Place { name, zone: places.named(name)?.zone else "" } }

// A zone that was chosen by hand outlasts a correction to the name, but one that was implied
// doesn't.
pub fn Place.renamed(self, name: Str) -> Place {
  is_by_hand = not @name.is_blank() and places.named(@name) is none and places.named(name) is none
  if is_by_hand { Place { name, zone: @zone } } else { place(name) }
}

// Someone who typed just a code still gets the place's name in their letter.
pub fn Place.label(self) -> Text { places.named(@name)?.name else @name.trim() }

pub fn Place.has_zone(self) -> Bool { tzdata.load(@zone) is not none }

pub fn ReceiptAnswers.title(self) -> Text {
  if @what.is_blank() { @kind.label } else { @what.trim() }
}

pub fn ReceiptAnswers.price(self) -> Price {
  if @foreign is some(paid) { :foreign(paid) } else { :dollars(@amount) }
}

// A booked stop goes by the id of the leg that leaves it, and an unbooked one by its own.
pub fn ReceiptAnswers.filed_at(self) -> Int? { @stop_id else @leg_id }

pub fn Trip.terms(self) -> Charter { Charter { has_guarantee: @has_guarantee } }

pub fn LegAnswers.is_given_up(self) -> Bool { @fate.is_disrupted() and @course == :gave_up }

pub fn LegAnswers.makes_its_stops(self) -> Bool { @fate.is_disrupted() and @course != :gave_up }

pub fn LegAnswers.is_skipping(self) -> Bool { @fate.is_disrupted() and @course == :skipped }

pub fn Trip.find_leg(self, leg_id: Int?) -> BookedIndex? {
  @legs.find_where(leg => leg.id == leg_id)
}

fn Trip.new_id(edit self) -> Int {
  @last_id += 1
  @last_id
}
