import ../samples { Sample }
import ../stamps { stamp }

test "the rate that's offered is the last one that's listed in that currency" {
  listed: List<(Currency, Rate?)> = [
    ("EUR", 1.1), ("EUR", 1.2), ("GBP", 1.3), ("EUR", none), ("CHF", none),
  ]
  var answers = Sample.two_tickets.trip()
  for (currency, rate) in listed {
    answers.save_receipt(ReceiptAnswers {
      id: 0,
      foreign: Foreign { currency, sum: 5, decimals: 0, rate },
    })
  }

  expect answers.last_rate("EUR") == 1.2 and answers.last_rate("GBP") == 1.3
  expect answers.last_rate("CHF") is none and answers.last_rate("USD") is none
}

test "moving a receipt keeps all that the traveler entered" (entered: ReceiptAnswers) {
  answers = Sample.two_tickets.trip()
  (from, to) = (each(none, some(1), some(2)), each(none, some(1), some(2)))
  receipt = ReceiptAnswers {
    ..entered,
    leg_id: from,
    paid: stamp(each("2026-09-20", "2026-09-18 12:00")),
  }

  expect answers.filed_under(receipt, to) == ReceiptAnswers { ..receipt, leg_id: to, stop_id: none }
}
