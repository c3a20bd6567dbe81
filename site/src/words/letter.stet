// Writes a claim as a letter that's ready to send.
import ../interview/trip { LegAnswers, Trip }
import ../rules/blame
import ../rules/charter
import ../rules/claims { Claim, Settlement }
import ../rules/compensation { Award }
import ../rules/journey {
  Leg, RouteIndex, UnbookedStop, booked_layover, booked_index_of, time_to_change,
}
import ../rules/receipts { Ruling }
import ./figures { as_printed, from_departure, in_dollars, in_full, money, rate_digits, span }
import ./story { given_reason, skipped_stops }

pub fn write_letter(answers: Trip, settled: Settlement, made: Claim) -> Text {
  references = settled.bookings_behind(made)
    .map(booked_index => or_else(answers.legs[booked_index].reference, "[booking reference]"))
  var paragraphs: List<Text> = [
    "Dear {made.carrier},",
    "I am making a claim under the Sample Passenger Charter for booking {references.join(" and ")}. All times are local.",
  ]

  for route_index in settled.legs_behind(made) {
    paragraphs.push(
      account(answers.legs[booked_index_of(settled.legs, route_index)], settled, route_index)
    )
  }

  if settled.owed_in(made) > 0 { paragraphs.push(demand(answers, settled, made)) }
  for award in made.awards {
    if not award.is_confirmed { paragraphs.push(inquiry(settled, award)) }
  }

  paragraphs.push("Sincerely,\n{or_else(answers.traveler, "[your name]")}")
  paragraphs.join("\n\n")
}

fn or_else(answer: Str, placeholder: Str) -> Text {
  if answer.is_blank() { placeholder } else { answer.trim() }
}

fn account(given: LegAnswers, settled: Settlement, route_index: RouteIndex) -> Text {
  leg = settled.legs[route_index]
  name = if given.service.is_blank() {
    "The {leg.carrier} service"
  } else {
    "{leg.carrier} {given.service.trim()}"
  }

  (to, due_in) =
    (leg.skipped.first()?.name else leg.to, leg.skipped.first()?.due_in else leg.due_in)
  var text = "{name} was due to leave {leg.from} at {in_full(leg.due_out)}"
  text += " and to reach {to} at {in_full(due_in)}. {what_happened(settled, route_index)}"
  if leg.is_given_up {
    when = if leg.left is some(left) { " at {in_full(left)}" } else { "" }
    return "{text} I gave up the journey in {leg.from}{when}."
  }

  if leg.fate.is_rerouted() and not given.replacement.is_blank() {
    text += " I was rerouted ({given.replacement.trim()})."
  }

  if leg.left is some(left) { text += " I left at {in_full(left)}." }
  if not leg.skipped.is_empty() {
    text += " I skipped {skipped_stops(leg)} to go to {leg.to}, where I was due at {in_full(leg.due_in)}."
  }

  if leg.gives_up_booking() {
    text += " That's past the end of this booking, so I gave it up as I left."
  }

  for stop in leg.stops { text += tell_stop(stop) }
  if leg.arrived is some(arrived) {
    there = if leg.stops.is_empty() and leg.skipped.is_empty() { "" } else { " in {leg.to}" }
    text += " I arrived{there} at {in_full(arrived)}."
  }

  text
}

fn tell_stop(stop: UnbookedStop) -> Text {
  var text = " I stopped in {stop.label()}"
  if stop.arrived is some(arrived) { text += " from {in_full(arrived)}" }
  if stop.left is some(left) { text += " until {in_full(left)}" }
  "{text}."
}

fn what_happened(settled: Settlement, route_index: RouteIndex) -> Text {
  leg = settled.legs[route_index]
  is_knock_on = blame.miss(settled.legs, route_index, settled.terms) == :knock_on
  match leg.fate {
    :canceled if is_knock_on =>
      "It was canceled{given_reason(leg)}. But that late arrival came after it was due to leave,"
        + " on the same booking, so it counts as a missed connection."
    :delayed | :canceled => "It was {leg.fate.name}{given_reason(leg)}."
    :bumped => "It was overbooked, and I was refused boarding."
    :missed if not is_knock_on => tell_tight_connection(settled.legs[route_index - 1], leg)
    :missed if leg.link == :together =>
      "I missed it because of that late arrival, on the same booking."
        + cite_guarantee(settled.legs[route_index - 1], leg)
    :missed if leg.link == :separate => "I missed it because of that late arrival. It was booked separately, and the connection guarantee covers it."
    :missed => "I missed it because of that late arrival. With the connection guarantee, that is covered however it was booked."
    :unanswered | :on_time => panic("no claim rests on a leg that had no trouble")
  }
}

// The leg before isn't in this carrier's letter, so its part is told here.
fn tell_tight_connection(inbound: Leg, onward: Leg) -> Text {
  arrived = inbound.arrived else panic("no miss is charged until the arrival before it is known")
  "I missed it because the booking left too little time to change."
    + " It allowed {span(booked_layover(inbound, onward))}, where the charter asks for {span(charter.change_together)},"
    + " and I reached {inbound.to} at {in_full(arrived)}."
}

// One booking needs the guarantee only if its own time to change was left.
fn cite_guarantee(inbound: Leg, onward: Leg) -> Text {
  time_left = time_to_change(inbound, onward) else panic("a knock-on effect has a known arrival")
  if time_left < charter.change_together { "" } else { " The connection guarantee covers it." }
}

fn demand(answers: Trip, settled: Settlement, made: Claim) -> Text {
  var lines: List<Text> = ["Please pay me {money(settled.owed_in(made))}:"]
  for award in made.awards.filter(award => award.is_confirmed) {
    lines.push("- {award_line(settled, award)}")
  }

  for refund in made.refunds {
    lines.push(
      "- {money(refund.amount)} as a refund of the unused fare from {settled.legs[refund.end].from}"
    )
  }

  for position in made.receipts {
    lines.push(receipt_line(settled.rulings[position], answers.receipts[position].has_copy))
  }

  lines.join("\n")
}

fn award_line(settled: Settlement, award: Award) -> Text {
  leg = settled.legs[award.end]
  if leg.gives_up_booking() {
    "{money(award.amount)} for giving up my booking in {leg.from} {from_departure(award.minutes_late)}"
  } else {
    "{money(award.amount)} for reaching {leg.to} {award.minutes_late} minutes late"
  }
}

fn receipt_line(ruling: Ruling, has_copy: Bool) -> Text {
  var notes = List<Text>()
  if ruling.receipt.paid is some(paid) { notes.push("{figures.day(paid)} {figures.hour(paid)}") }
  worth = in_dollars(ruling.receipt.price) else panic("no receipt is claimed without a rate")
  if ruling.receipt.price is :foreign(paid) and paid.rate is some(rate) {
    notes.push(
      "I paid {as_printed(paid)}, worth {worth} at {rate_digits(rate)} dollars per {paid.currency}"
    )
  } else if ruling.is_capped() {
    notes.push("I paid {worth}")
  }

  notes.push(if has_copy { "receipt enclosed" } else { "receipt to follow" })
  "- {money(ruling.amount())} for {ruling.receipt.what} ({notes.join(", ")})"
}

// Asks for whichever facts an award is waiting on.
fn inquiry(settled: Settlement, award: Award) -> Text {
  last = settled.legs[award.end]
  var requests = List<Text>()
  if blame.liability(settled.legs, award.source, settled.terms) == :unconfirmed {
    requests.push("what caused the disruption in {settled.legs[award.source].from}")
  }

  if settled.legs.get(award.end + 1)?.link == :unsure and not last.gives_up_booking() {
    requests.push("whether my booking ended in {last.to}")
  }

  "Please tell me in writing {requests.join(", and ")}."
    + " Depending on your answer, I also claim {award_line(settled, award)}."
}
