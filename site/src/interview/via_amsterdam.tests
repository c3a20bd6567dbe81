// A trip to Rome on one booking, for tests to disrupt. A bare time is on 12 November 2026.
// Each leg's id is its number, and a receipt is filed at the id of the leg that was waited for.
import ../rules/charter { Cents, Reason }
import ../rules/journey { BookedIndex, Fate }
import ../rules/waits { Expense }
import ./stamps { Stamp, stamp }
import ./trip { LegAnswers, ReceiptAnswers, StopAnswers, Trip, place }

pub fn at(written: Str) -> Stamp {
  if written.has(' ') { stamp(written) } else { stamp("2026-11-12 {written}") }
}

// Thistle is due into Amsterdam at 11:30, and these are Meridian's times from there.
pub fn booked_on_at(due_out: Str, due_in: Str) -> Trip {
  thistle = LegAnswers {
    id: 1,
    carrier: "Thistle",
    reference: "TH1",
    from: place("Edinburgh"),
    to: place("Amsterdam"),
    due_out: at("09:00"),
    due_in: at("11:30"),
  }

  meridian = LegAnswers {
    id: 2,
    carrier: "Meridian",
    reference: "MD2",
    link: :together,
    from: place("Amsterdam"),
    to: place("Rome"),
    due_out: at(due_out),
    due_in: at(due_in),
  }

  Trip { legs: [thistle, meridian], last_id: 2 }
}

pub fn disrupt(
  edit leg: LegAnswers,
  fate: Fate,
  left: Str,
  arrived: Str,
  reason: Reason = :unknown,
) {
  (leg.fate, leg.reason, leg.left, leg.arrived) = (fate, reason, at(left), at(arrived))
}

// A technical fault makes Thistle three hours late, so the traveler misses Meridian's 13:00. These
// are their times from Amsterdam to Rome.
pub fn missed_in_amsterdam(left: Str, arrived: Str) -> Trip {
  var answers = booked_on_at("13:00", "15:15")
  disrupt(edit answers.legs[0], :delayed, "12:00", "14:30", reason: :technical)
  disrupt(edit answers.legs[1], :missed, left, arrived)
  answers
}

// Returns the new stop's id.
pub fn stop_in(
  edit answers: Trip,
  booked_index: BookedIndex,
  name: Str,
  arrived: Str,
  left: Str,
) -> Int {
  answers.last_id += 1
  id = answers.last_id
  answers.legs[booked_index].stops.push(StopAnswers {
    id,
    place: place(name),
    arrived: at(arrived),
    left: at(left),
  })

  id
}

pub fn pay(edit answers: Trip, amount: Cents, filed_at: Int, paid: Str, kind: Expense = :meal) {
  receipt = answers.filed_under(ReceiptAnswers { id: 0, kind, amount, paid: at(paid) }, filed_at)
  answers.save_receipt(receipt)
}

pub fn give_up(edit leg: LegAnswers, fate: Fate, when: Str, fare: Cents?) {
  (leg.fate, leg.reason, leg.course, leg.gave_up, leg.fare) =
    (fate, :technical, :gave_up, at(when), fare)
}

pub fn with_lunch(take answers: Trip) -> Trip {
  pay(edit answers, 20_00, 1, "11:30")
  answers
}

// Thistle is canceled for a technical fault, and the traveler has lunch and skips Amsterdam.
pub fn straight_to_rome(take booked: Trip, left: Str, arrived: Str) -> Trip {
  disrupt(edit booked.legs[0], :canceled, left, "", reason: :technical)
  booked.set_course(1, :skipped)
  booked.legs[0].rejoined = at(arrived)
  with_lunch(booked)
}

pub fn booked_on_to_athens() -> Trip {
  var answers = booked_on_at("13:00", "15:15")
  answers.insert_leg(2)
  edit aegis = answers.legs[2]
  (aegis.carrier, aegis.link, aegis.to) = ("Aegis", :together, place("Athens"))
  (aegis.due_out, aegis.due_in) = (at("17:00"), at("20:00"))
  answers
}
