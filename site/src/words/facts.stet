// The facts that are still needed, each as a question with the reason for asking it.
import ../interview/trip { Trip }
import ../rules/blame
import ../rules/claims { Claim, Settlement, payer }
import ../rules/journey {
  BookedIndex, Departure, Leg, RouteIndex, UnbookedStop, booked_index_of, departures,
}
import ../rules/receipts { Ruling, answerable_at }
import ../rules/unsure_links { blank_refunds, stakes_of }
import ../steps { Step }
import ./figures { as_printed, money }

// A fact belongs to `carrier`'s claim, if there is one. It's answered in `step`, at the booked leg
// that it's about.
pub data Fact {
  question: Text,
  why: Text,
  carrier: Text?,
  step: Step,
  booked_index: BookedIndex? = none,
}

pub fn still_needed(answers: Trip, settled: Settlement) -> List<Fact> {
  var facts = List<Fact>()
  for asked in departures(settled.legs) {
    if asked.booked_index > 0 and about_link(settled, asked) is some(fact) { facts.push(fact) }
    if asked.skipped_stop is none { facts += about_outcome(settled, asked.route_index) }
  }

  for made in settled.claims {
    facts += about_reasons(settled, made) + about_references(answers, settled, made)
  }

  facts + about_receipts(answers, settled)
}

// A link is asked about only if some answer to it would change the claims.
fn about_link(settled: Settlement, asked: Departure) -> Fact? {
  stakes = try stakes_of(settled, asked)
  var why = "You could claim {at_best(stakes.together)} in all if they were, and {at_best(stakes.separate)} if they weren't."
  if stakes.supposition != :nothing
      or stakes.together.unconfirmed() > 0
      or stakes.separate.unconfirmed() > 0 {
    why += " That depends on other facts too."
  }

  // The question goes with the leg that came into that place, or skipped it.
  inbound = if asked.skipped_stop is none { asked.route_index - 1 } else { asked.route_index }
  Fact {
    question: "Were the legs into and out of {asked.place} on one booking?",
    why,
    carrier: carrier_behind(stakes.supposed, inbound),
    step: :booked,
    booked_index: asked.booked_index - 1,
  }
}

fn at_best(settled: Settlement) -> Text {
  sum = money(settled.owed() + settled.unconfirmed())
  if blank_refunds(settled) > 0 { "{sum} plus the unused fare" } else { sum }
}

fn about_outcome(settled: Settlement, route_index: RouteIndex) -> List<Fact> {
  leg = settled.legs[route_index]
  var asked = List<(Text, Text)>()
  if leg.fate == :unanswered {
    asked.push(
      (
        "What became of the leg from {leg.from} to {leg.to}?",
        "No delay can be followed through it until you say.",
      )
    )
  } else {
    if leg.left is none {
      verb = if leg.is_given_up { "stop waiting in" } else { "leave" }
      stakes = if leg.gives_up_booking() {
        "What you're owed depends"
      } else {
        "Meals and lodging depend"
      }

      asked.push(("When did you {verb} {leg.from}?", "{stakes} on how long you waited."))
    }

    if not leg.keeps_booking() and leg.fare is none {
      asked.push(
        ("What was your booking's unused fare from {leg.from}?", "Any refund is for that sum.")
      )
    }

    for stop in leg.stops {
      for question in about_stop(stop, leg) {
        asked.push((question, "Meals and lodging there depend on it."))
      }
    }

    if leg.arrived is none and not leg.is_given_up {
      asked.push(("When did you reach {leg.to}?", "A delay is measured on arrival."))
    }
  }

  carrier = carrier_behind(settled, route_index)
  booked_index = booked_index_of(settled.legs, route_index)
  asked.map(((question, why)) => Fact { question, why, carrier, step: :happened, booked_index })
}

fn about_stop(stop: UnbookedStop, leg: Leg) -> List<Text> {
  if stop.name.is_empty() {
    return ["Where did you stop between {leg.from} and {leg.to}?"]
  }

  if not stop.has_zone { return ["Which time zone is {stop.name} in?"] }

  var questions = List<Text>()
  if stop.arrived is none { questions.push("When did you reach {stop.name}?") }
  if stop.left is none { questions.push("When did you leave {stop.name}?") }
  questions
}

fn carrier_behind(settled: Settlement, route_index: RouteIndex) -> Text? {
  settled.legs[try blame.answerable(settled.legs, route_index, settled.terms)].carrier
}

fn about_reasons(settled: Settlement, made: Claim) -> List<Fact> {
  open = made.awards.filter(
    award => blame.liability(settled.legs, award.source, settled.terms) == :unconfirmed
  )
  open.map(award => Fact {
    question: "Why was the leg from {settled.legs[award.source].from} {settled.legs[award.source].fate.name}?",
    why: "{money(award.amount)} depends on the reason, so the letter asks for it.",
    carrier: made.carrier,
    step: :happened,
    booked_index: booked_index_of(settled.legs, award.source),
  })
}

fn about_references(answers: Trip, settled: Settlement, made: Claim) -> List<Fact> {
  blank = settled.bookings_behind(made)
    .filter(booked_index => answers.legs[booked_index].reference.is_blank())
  blank.map(booked_index => Fact {
    question: "What's the reference of your booking from {departures(settled.legs)[booked_index].place}?",
    why: "{made.carrier} needs it to find you.",
    carrier: made.carrier,
    step: :booked,
    booked_index,
  })
}

fn about_receipts(answers: Trip, settled: Settlement) -> List<Fact> {
  var facts = List<Fact>()
  for position, ruling in settled.rulings {
    if about_rate(settled, ruling) is some(fact) { facts.push(fact) }
    carrier = payer(ruling, settled.legs)
    (question, why) = if ruling.verdict is :refused(:undated | :stop_removed) {
      (
        "Where and when did you pay for “{ruling.receipt.what}”?",
        "It's left out until it can be matched to a wait.",
      )
    } else if carrier is not none and not answers.receipts[position].has_copy {
      (
        "Can you get a copy of the receipt for “{ruling.receipt.what}”?",
        "The carrier will want to see it before it pays {money(ruling.amount())}.",
      )
    } else {
      continue
    }

    facts.push(Fact { question, why, carrier, step: :receipts })
  }

  facts
}

fn about_rate(settled: Settlement, ruling: Ruling) -> Fact? {
  receipt = ruling.receipt
  :foreign(paid) = receipt.price else return none
  if receipt.price.worth() is not none or receipt.stop == :never_reached { return none }

  // It's part of a carrier's claim only if nothing else is in its way.
  source = if ruling.verdict == :refused(:no_rate) {
    answerable_at(settled.legs, receipt.stop, settled.terms)
  } else {
    none
  }

  Fact {
    question: "What was the exchange rate for “{receipt.what}”?",
    why: "{as_printed(paid)} can't be claimed without one.",
    carrier: source.map(route_index => settled.legs[route_index].carrier),
    step: :receipts,
  }
}
