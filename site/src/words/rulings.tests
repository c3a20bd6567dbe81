import ../rules/claims { settle }
import ../rules/fixtures { at, late, leg, standard }
import ../rules/journey { Leg }
import ../rules/receipts { Receipt }

// What's said of a meal after a second missed connection, and of the wait that it was eaten in.
fn told_of_meal(forget: fn(edit List<Leg>)) -> (Text, Text?) {
  var legs: List<Leg> = [
    late(leg("A", 0), :delayed, 30),
    late(Leg { ..leg("B", 120), from: "Oslo" }, :missed, 100),
    late(leg("C", 240), :missed, 280),
  ]
  forget(edit legs)
  meal = Receipt {
    what: "Soup",
    kind: :meal,
    price: :dollars(10_00),
    stop: :booked(2),
    paid: at(400),
  }

  settled = settle(legs, [meal], standard)
  (explain_ruling(settled.rulings[0], settled), explain_allowance(settled, :booked(2)))
}

test "a receipt isn't called nobody's while an earlier arrival is missing" {
  (ruling, allowance) = told_of_meal(legs => legs[0].arrived = none)
  expect ruling == "Not known until you say when you reached Oslo"
  expect allowance == "Held up 4 h. Who answers depends on when you reached Oslo."
}

test "a receipt isn't called nobody's while it isn't sure how a missed leg was bought" {
  (ruling, allowance) = told_of_meal(legs => legs[1].link = :unsure)
  expect ruling == "Not known until you say how you bought the leg from Oslo"
  expect allowance == "Held up 4 h. Who answers depends on how you bought the leg from Oslo."
}
