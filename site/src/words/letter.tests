import ../interview/trip { ReceiptAnswers }
import ../rules/charter { Charter, Reason }
import ../rules/claims { settle }
import ../rules/fixtures { at, guaranteed, late, leg }
import ../rules/journey { Fate, Leg, Link }
import ../rules/receipts { Receipt }
import ./facts { still_needed }

type Carrier = north | south
type Quarters = Int where 0 <= it <= 40

data Plan {
  carrier: Carrier,
  link: Link,
  fate: Fate,
  reason: Reason,
  layover: Quarters,
  delay: Quarters,
  is_timed: Bool,
}

// The traveler has a meal at each stop, just as they leave it.
fn play_out(plans: [Plan], terms: Charter) -> Settlement {
  var legs = List<Leg>(), meals = List<Receipt>(), due_out = 0
  for stop, plan in plans {
    due_out += 60 + plan.layover * 15
    delay = if plan.fate == :on_time { 0 } else { 600 - plan.delay * 15 }
    var next =
      late(leg(plan.carrier.name, due_out, link: plan.link), plan.fate, delay, reason: plan.reason)
    if not plan.is_timed { next.arrived = none }
    legs.push(next)
    meals.push(Receipt {
      what: "meal <{stop}>",
      kind: :meal,
      price: :dollars(12_00),
      stop: :booked(stop),
      paid: at(due_out + delay),
    })
  }

  settle(legs, meals, terms)
}

test "any journey can be told, and each claimed receipt is in just one letter" (
  plans: List<Plan>,
  terms: Charter,
) {
  settled = play_out(plans[..min(plans.size, 8)], terms)
  answers = Trip {
    legs: List.filled_by(settled.legs.size, id => LegAnswers { id }),
    receipts: List.filled_by(settled.legs.size, id => ReceiptAnswers { id }),
  }

  letters = settled.claims.map(made => write_letter(answers, settled, made))
  for index, ruling in settled.rulings {
    expect letters.count(letter => letter.contains(ruling.receipt.what)) == min(1, ruling.amount())
    expect story.tell_leg(settled, index).ends_with(".")
      and story.tell_booking(settled, index).ends_with(".")
  }

  // Compensation is never held back without a question that would settle it.
  needed = still_needed(answers, settled)
  for made in settled.claims.filter(made => made.unconfirmed() > 0) {
    expect needed.any(fact => fact.carrier == made.carrier and fact.why.contains("$"))
  }
}

// The one letter for these legs. A booking's reference has the position of its first leg.
fn letter_for(legs: [Leg]) -> Text {
  settled = settle(legs, [], guaranteed)
  expect settled.claims.size == 1
  answers = Trip { legs: List.filled_by(legs.size, id => LegAnswers { id, reference: "R{id}" }) }
  write_letter(answers, settled, settled.claims[0])
}

test "a letter gives the true cause of each rerouting" {
  (delayed, onward) = (late(leg("A", 0), :delayed, 170), late(leg("B", 240), :missed, 300))
  expect letter_for([delayed, onward]).contains("that late arrival, on the same booking.")
  expect letter_for([delayed, Leg { ..onward, link: :separate }]).contains("guarantee covers it.")
  expect letter_for([leg("A", 140), onward]).contains("the booking left too little time")
  expect letter_for([delayed, Leg { ..onward, fate: :bumped }]).contains("I was refused boarding.")
  expect letter_for([delayed, Leg { ..onward, fate: :canceled }])
    .contains("It was canceled because")
}

test "a letter says how a missed leg was bought just if the traveler did" {
  link = each(Link.together, Link.separate, Link.unsure)
  letter =
    letter_for([late(leg("A", 0), :delayed, 170), late(leg("B", 240, link: link), :missed, 300)])
  expect letter.contains("on the same booking") == (link == :together)
  expect letter.contains("It was booked separately") == (link == :separate)
}

test "a letter about one booking cites the guarantee just if it needs it" {
  (delay, is_cited) = each((135, true), (136, false))
  letter = letter_for([late(leg("A", 0), :delayed, delay), late(leg("B", 240), :missed, 300)])
  expect letter.contains("on the same booking. The connection guarantee covers it.") == is_cited
}

test "a letter cites each booking where its carrier's trouble began, and no other" {
  letter = letter_for([
    late(leg("A", 0), :delayed, 200),
    leg("B", 600, link: :separate),
    leg("B", 900, link: :separate),
    late(leg("A", 1200), :delayed, 200),
  ])
  expect letter.contains("for booking R0 and R2.") and not letter.contains("The B service")
}

test "a letter asks for just the facts that its award waits on" {
  (reason, link, request) = each(
    (Reason.unknown, Link.separate, "what caused the disruption in Here"),
    (Reason.crew, Link.unsure, "whether my booking ended in There"),
    (
      Reason.unknown,
      Link.unsure,
      "what caused the disruption in Here, and whether my booking ended in There",
    ),
  )
  legs = [late(leg("A", 0), :delayed, 200, reason: reason), leg("B", 600, link: link)]
  expect letter_for(legs).contains("Please tell me in writing {request}.")
}
