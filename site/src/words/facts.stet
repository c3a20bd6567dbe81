// The facts that are still needed, each as a question with the reason for asking it.
import ../interview/trip { Trip }
import ../rules/blame
import ../rules/claims { Claim, Settlement, payer, settle }
import ../rules/giving_up
import ../rules/journey {
  BookedIndex, Departure, Leg, Link, RouteIndex, UnbookedStop, booked_index_of, departures,
}
import ../rules/receipts { Ruling, answerable_at }
import ../steps { Step }
import ./figures { as_printed, money }

// A fact belongs to `carrier`'s claim, if there is one. It's answered in `step`, at the booked leg
// that it's about.
pub data Fact {
  question: Text,
  why: Text,
  carrier: Text?,
  step: Step,
  booked_index: BookedIndex? = none,
}

pub fn still_needed(answers: Trip, settled: Settlement) -> List<Fact> {
  var facts = List<Fact>()
  for asked in departures(settled.legs) {
    if asked.booked_index > 0 and about_link(settled, asked) is some(fact) { facts.push(fact) }
    if asked.skipped_stop is none { facts += about_outcome(settled, asked.route_index) }
  }

  for made in settled.claims {
    facts += about_reasons(settled, made) + about_references(answers, settled, made)
  }

  facts + about_receipts(answers, settled)
}

// The link is asked about only if some answer to it would change the claims. A delay may have to
// pass through several unsure links before it earns anything, so it's tried with those answered
// too.
fn about_link(settled: Settlement, asked: Departure) -> Fact? {
  if asked.link != :unsure { return none }
  if asked.skipped_stop is not none
      and settled.legs[asked.route_index].skipped.count(stop => stop.link == :unsure) > 1 {
    if weigh_link(supposing_rest_of_skip(settled, asked), asked, is_supposed: true) is some(fact) {
      return fact
    }
  }

  weigh_link(settled, asked, is_supposed: false)
    else weigh_link(supposing_others_protect(settled, asked, none), asked, is_supposed: true)
    else weigh_shorter_bookings(settled, asked)
}

// A canceled leg may begin a booking of its own, whose claim needs it to end at a later unsure
// link.
fn weigh_shorter_bookings(settled: Settlement, asked: Departure) -> Fact? {
  if asked.skipped_stop is not none or settled.legs[asked.route_index].fate != :canceled {
    return none
  }

  if blame.miss(settled.legs, asked.route_index, settled.terms) is none { return none }

  for end in departures(settled.legs) {
    if end.route_index < asked.route_index or end == asked or not turns_on_link(settled, end) {
      continue
    }

    var supposed = supposing_others_protect(settled, asked, end)

    // An unsure skip has no award, not even an open one.
    if end.skipped_stop is not none { supposed = supposing(supposed, [end], :separate) }
    if weigh_link(supposed, asked, is_supposed: true) is some(fact) { return fact }
  }

  none
}

fn turns_on_link(settled: Settlement, asked: Departure) -> Bool {
  if asked.skipped_stop is none {
    blame.miss(settled.legs, asked.route_index, settled.terms) == :booking_unsure
  } else {
    asked.link == :unsure and settled.legs[asked.route_index].is_booking_in_doubt()
  }
}

fn weigh_link(settled: Settlement, asked: Departure, is_supposed: Bool) -> Fact? {
  (together, separate) =
    (supposing(settled, [asked], :together), supposing(settled, [asked], :separate))
  if together.claims == settled.claims
      and separate.claims == settled.claims
      and blank_refunds(together) == blank_refunds(separate) {
    return none
  }

  var why = "You could claim {at_best(together)} in all if they were, and {at_best(separate)} if they weren't."
  if is_supposed or together.unconfirmed() > 0 or separate.unconfirmed() > 0 {
    why += " That depends on other facts too."
  }

  Fact {
    question: "Were the legs into and out of {asked.place} on one booking?",
    why,
    carrier: carrier_behind(
      settled,
      if asked.skipped_stop is none { asked.route_index - 1 } else { asked.route_index },
    ),
    step: :booked,
    // It's asked below the booked leg into that place.
    booked_index: asked.booked_index - 1,
  }
}

fn at_best(settled: Settlement) -> Text {
  sum = money(settled.owed() + settled.unconfirmed())
  if blank_refunds(settled) > 0 { "{sum} plus the unused fare" } else { sum }
}

// How many refunds are waiting only for their fares.
fn blank_refunds(settled: Settlement) -> Int {
  var count = 0
  for end, leg in settled.legs {
    if leg.fare is none and giving_up.refunder(settled.legs, end, settled.terms) is not none {
      count += 1
    }
  }

  count
}

// Everything else before `end` that turns on an unsure link is put on one booking, which protects
// it.
fn supposing_others_protect(settled: Settlement, asked: Departure, end: Departure?) -> Settlement {
  var others = List<Departure>()
  for other in departures(settled.legs) {
    if other == end { break }
    if other != asked and turns_on_link(settled, other) { others.push(other) }
  }

  supposing(settled, others, :together)
}

// A skip is on one booking only if all of its links are.
fn supposing_rest_of_skip(settled: Settlement, asked: Departure) -> Settlement {
  rest = departures(settled.legs).filter(
    other => other != asked
      and other.route_index == asked.route_index
      and other.skipped_stop is not none
      and other.link == :unsure
  )
  supposing(settled, rest, :together)
}

fn supposing(settled: Settlement, answered: [Departure], link: Link) -> Settlement {
  var legs = copy settled.legs
  for departure in answered {
    edit leg = legs[departure.route_index]
    if departure.skipped_stop is some(stop) {
      leg.skipped[stop].link = link
    } else {
      leg.link = link
    }
  }

  settle_again(settled, legs)
}

fn settle_again(settled: Settlement, legs: [Leg]) -> Settlement {
  settle(legs, settled.rulings.map(ruling => ruling.receipt), settled.terms)
}

fn about_outcome(settled: Settlement, route_index: RouteIndex) -> List<Fact> {
  leg = settled.legs[route_index]
  var asked = List<(Text, Text)>()
  if leg.fate == :unanswered {
    asked.push(
      (
        "What became of the leg from {leg.from} to {leg.to}?",
        "No delay can be followed through it until you say.",
      )
    )
  } else {
    if leg.left is none {
      verb = if leg.is_given_up { "stop waiting in" } else { "leave" }
      stakes = if leg.gives_up_booking() {
        "What you're owed depends"
      } else {
        "Meals and lodging depend"
      }

      asked.push(("When did you {verb} {leg.from}?", "{stakes} on how long you waited."))
    }

    if not leg.keeps_booking() and leg.fare is none {
      asked.push(
        ("What was your booking's unused fare from {leg.from}?", "Any refund is for that sum.")
      )
    }

    for stop in leg.stops {
      for question in about_stop(stop, leg) {
        asked.push((question, "Meals and lodging there depend on it."))
      }
    }

    if leg.arrived is none and not leg.is_given_up {
      asked.push(("When did you reach {leg.to}?", "A delay is measured on arrival."))
    }
  }

  carrier = carrier_behind(settled, route_index)
  booked_index = booked_index_of(settled.legs, route_index)
  asked.map(((question, why)) => Fact { question, why, carrier, step: :happened, booked_index })
}

fn about_stop(stop: UnbookedStop, leg: Leg) -> List<Text> {
  if stop.name.is_empty() {
    return ["Where did you stop between {leg.from} and {leg.to}?"]
  }

  if not stop.has_zone { return ["Which time zone is {stop.name} in?"] }

  var questions = List<Text>()
  if stop.arrived is none { questions.push("When did you reach {stop.name}?") }
  if stop.left is none { questions.push("When did you leave {stop.name}?") }
  questions
}

fn carrier_behind(settled: Settlement, route_index: RouteIndex) -> Text? {
  settled.legs[try blame.answerable(settled.legs, route_index, settled.terms)].carrier
}

fn about_reasons(settled: Settlement, made: Claim) -> List<Fact> {
  open = made.awards.filter(
    award => blame.liability(settled.legs, award.source, settled.terms) == :unconfirmed
  )
  open.map(award => Fact {
    question: "Why was the leg from {settled.legs[award.source].from} {settled.legs[award.source].fate.name}?",
    why: "{money(award.amount)} depends on the reason, so the letter asks for it.",
    carrier: made.carrier,
    step: :happened,
    booked_index: booked_index_of(settled.legs, award.source),
  })
}

fn about_references(answers: Trip, settled: Settlement, made: Claim) -> List<Fact> {
  blank = settled.bookings_behind(made)
    .filter(booked_index => answers.legs[booked_index].reference.is_blank())
  blank.map(booked_index => Fact {
    question: "What's the reference of your booking from {departures(settled.legs)[booked_index].place}?",
    why: "{made.carrier} needs it to find you.",
    carrier: made.carrier,
    step: :booked,
    booked_index,
  })
}

fn about_receipts(answers: Trip, settled: Settlement) -> List<Fact> {
  var facts = List<Fact>()
  for position, ruling in settled.rulings {
    if about_rate(settled, ruling) is some(fact) { facts.push(fact) }
    carrier = payer(ruling, settled.legs)
    (question, why) = if ruling.verdict is :refused(:undated | :stop_removed) {
      (
        "Where and when did you pay for “{ruling.receipt.what}”?",
        "It's left out until it can be matched to a wait.",
      )
    } else if carrier is not none and not answers.receipts[position].has_copy {
      (
        "Can you get a copy of the receipt for “{ruling.receipt.what}”?",
        "The carrier will want to see it before it pays {money(ruling.amount())}.",
      )
    } else {
      continue
    }

    facts.push(Fact { question, why, carrier, step: :receipts })
  }

  facts
}

fn about_rate(settled: Settlement, ruling: Ruling) -> Fact? {
  receipt = ruling.receipt
  :foreign(paid) = receipt.price else return none
  if receipt.price.worth() is not none or receipt.stop == :never_reached { return none }

  // It's part of a carrier's claim only if nothing else is in its way.
  source = if ruling.verdict == :refused(:no_rate) {
    answerable_at(settled.legs, receipt.stop, settled.terms)
  } else {
    none
  }

  Fact {
    question: "What was the exchange rate for “{receipt.what}”?",
    why: "{as_printed(paid)} can't be claimed without one.",
    carrier: source.map(route_index => settled.legs[route_index].carrier),
    step: :receipts,
  }
}
