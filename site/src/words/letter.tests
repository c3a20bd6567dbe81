import ../interview/trip { ReceiptAnswers }
import ../rules/charter { Charter, Reason }
import ../rules/claims { settle }
import ../rules/fixtures { at, late, leg }
import ../rules/journey { Fate, Leg, Link }
import ../rules/receipts { Receipt }
import ./facts { still_needed }

type Carrier = north | south
type Quarters = Int where 0 <= it <= 40

data Plan {
  carrier: Carrier,
  link: Link,
  fate: Fate,
  reason: Reason,
  layover: Quarters,
  delay: Quarters,
  is_timed: Bool,
}

// The traveler has a meal at each stop, just as they leave it.
fn play_out(plans: [Plan], terms: Charter) -> Settlement {
  var legs = List<Leg>(), meals = List<Receipt>(), due_out = 0
  for stop, plan in plans {
    due_out += 60 + plan.layover * 15
    delay = if plan.fate == :on_time { 0 } else { 600 - plan.delay * 15 }
    var next =
      late(leg(plan.carrier.name, due_out, link: plan.link), plan.fate, delay, reason: plan.reason)
    if not plan.is_timed { next.arrived = none }
    legs.push(next)
    meals.push(Receipt {
      what: "meal <{stop}>",
      kind: :meal,
      amount: 12_00,
      stop,
      paid: at(due_out + delay),
    })
  }

  settle(legs, meals, terms)
}

test "any journey can be told, and each claimed receipt is in just one letter" (
  plans: List<Plan>,
  terms: Charter,
) {
  settled = play_out(plans[..min(plans.size, 8)], terms)
  answers = Trip {
    legs: List.filled_by(settled.legs.size, id => LegAnswers { id }),
    receipts: List.filled_by(settled.legs.size, id => ReceiptAnswers { id }),
  }

  letters = settled.claims.map(made => write_letter(answers, settled, made))
  for index, ruling in settled.rulings {
    expect letters.count(letter => letter.contains(ruling.receipt.what)) == min(1, ruling.amount())
    expect story.tell_leg(settled, index).ends_with(".")
      and story.tell_booking(settled, index).ends_with(".")
  }

  // Compensation is never held back without a question that would settle it.
  needed = still_needed(answers, settled)
  for made in settled.claims.filter(made => made.unconfirmed() > 0) {
    expect needed.any(fact => fact.carrier == made.carrier and fact.why.contains("$"))
  }
}
