import ./fixtures { at, guaranteed, late, leg, meal, standard, stop_from }
import ./journey { Link }
import ./prices { Currency, Foreign, Rate, Sum }

// The waits are from minute 0 to 200, which allows $30 of meals, and from 260 to 740, for $60.
fn verdicts(
  receipts: [Receipt],
  link: Link = :together,
  terms: Charter = standard,
) -> List<Verdict> {
  legs = [
    late(leg("A", 0), :delayed, 200, reason: :weather),
    late(leg("B", 240, link: link), :missed, 500),
  ]
  rule_on_all(receipts, legs, terms).map(ruling => ruling.verdict)
}

test "receipts share their stop's allowance, and no other's" {
  expect verdicts([
    meal(45_00, 1, 300), meal(40_00, 0, 100), meal(20_00, 1, 400), meal(5_00, 1, 500),
  ]) == [:covered(0, 45_00), :covered(0, 30_00), :covered(0, 15_00), :refused(:allowance_spent)]
}

test "a receipt that's entered twice is paid once" {
  expect verdicts([meal(9_00, 1, 300), meal(9_00, 1, 300), meal(9_00, 1, 301)])
    == [:covered(0, 9_00), :refused(:duplicate), :covered(0, 9_00)]
}

test "a receipt is one paper wherever it's filed, but another sum or day makes it another" {
  soup = meal(9_00, 1, 300)
  expect is_same_paper(soup, Receipt { ..soup, what: "Room", kind: :lodging, stop: :booked(0) })
  expect is_same_paper(soup, Receipt {
    ..soup,
    stop: :booked(0),
    paid: When { ..at(300), offset: 60 },
  })

  expect not is_same_paper(soup, meal(9_01, 1, 300))
  expect not is_same_paper(soup, meal(9_00, 1, 300 + 1440))

  undated = Receipt { ..soup, paid: none }
  expect verdicts([undated, undated]) == [:refused(:undated), :refused(:undated)]
}

test "a meal after a miss between bookings is paid only under the guarantee" {
  expect verdicts([meal(9_00, 1, 300)], link: :separate) == [:refused(:nobody_answers)]
  expect verdicts([meal(9_00, 1, 300)], link: :separate, terms: guaranteed) == [:covered(0, 9_00)]
}

test "each refusal gives its reason" {
  soup = meal(9_00, 1, 300)
  expect verdicts([Receipt { ..soup, kind: :other }]) == [:refused(:not_care)]
  expect verdicts([Receipt { ..soup, kind: :lodging }]) == [:refused(:wait_too_short)]
  expect verdicts([Receipt { ..soup, paid: none }]) == [:refused(:undated)]
  expect verdicts([Receipt { ..soup, paid: at(741) }]) == [:refused(:outside_wait)]
  expect verdicts([Receipt { ..soup, stop: :booked(2) }]) == [:refused(:wait_unknown)]
  expect verdicts([Receipt { ..soup, stop: :removed }]) == [:refused(:stop_removed)]
}

test "an entry that's refused doesn't keep its receipt from being entered properly" {
  soup = meal(9_00, 1, 300)
  misfiled = each(Receipt { ..soup, stop: :booked(0) }, Receipt { ..soup, kind: :other })
  expect verdicts([misfiled, soup, soup])[1..] == [:covered(0, 9_00), :refused(:duplicate)]
}

test "each unbooked stop has its own allowance, from whoever answers for its leg" {
  stops = [stop_from(500, 620), stop_from(700, 941), stop_from(1000, 1119)]
  legs = [
    late(leg("A", 0), :delayed, 200),
    Leg { ..late(leg("B", 240), :missed, 200), stops, arrived: at(1200) },
  ]
  entered = [
    (Stop.booked(1), 300), (:unbooked(1, 0), 500), (:unbooked(1, 1), 700), (:unbooked(1, 2), 1000),
  ].map(((stop, minute)) => Receipt { ..meal(99_00, 1, minute), stop })
  expect rule_on_all(entered, legs, standard).map(ruling => ruling.verdict)
    == [:covered(0, 30_00), :covered(0, 30_00), :covered(0, 60_00), :refused(:wait_too_short)]
}

fn meal_in(currency: Currency, sum: Sum, rate: Rate?) -> Receipt {
  Receipt { ..meal(0, 1, 300), price: :foreign(Foreign { currency, sum, decimals: 2, rate }) }
}

test "a receipt in another currency draws its worth from the allowance" {
  expect verdicts([meal_in("EUR", 25.90, 1.0825), meal_in("GBP", 30, 1.27)])
    == [:covered(0, 28_04), :covered(0, 31_96)]
}

test "a receipt with no rate is held back, and leaves the allowance to the others" {
  expect verdicts([meal_in("EUR", 50, none), meal(60_00, 1, 400)])
    == [:refused(:no_rate), :covered(0, 60_00)]
}

test "a missing rate doesn't hide a reason that no rate would mend" {
  expect verdicts([Receipt { ..meal_in("EUR", 9, none), paid: at(741) }])
    == [:refused(:outside_wait)]
}

test "another rate, or another way to write the sum, doesn't make another paper" {
  rate = each(some(Rate(1.2)), none)
  first = meal_in("EUR", 10, 1.1)
  again = Receipt {
    ..first,
    price: :foreign(Foreign { currency: "EUR", sum: 10, decimals: 0, rate }),
  }

  expect verdicts([first, again]) == [:covered(0, 11_00), :refused(:duplicate)]
}

test "another foreign currency makes another receipt, even with the same sum and worth" {
  expect verdicts([meal_in("EUR", 10, 1), meal_in("CHF", 10, 1), meal(10_00, 1, 300)])
    == [:covered(0, 10_00), :covered(0, 10_00), :refused(:duplicate)]
}

test "a dollar entry matches a foreign one only by its worth, and at its minute" {
  other = each(meal(10_00, 1, 300), meal(11_01, 1, 300), meal(11_00, 1, 301))
  expect verdicts([meal_in("EUR", 10, 1.1), other]).all(verdict => verdict is :covered(_, _))
}

test "a dollar entry that's refused doesn't keep its paper from being claimed" {
  expect verdicts([meal(11_00, 0, 300), meal_in("EUR", 10, 1.1)])
    == [:refused(:outside_wait), :covered(0, 11_00)]
}

test "a paper at two rates, and its worth at one of them, are claimed once in any order" {
  entries = [meal_in("EUR", 10, 1.1), meal_in("EUR", 10, 1.2), meal(12_00, 1, 300)]
  order = each([0, 1, 2], [0, 2, 1], [1, 0, 2], [1, 2, 0], [2, 0, 1], [2, 1, 0])
  found = verdicts(order.map(i => entries[i]))
  expect found[0] is :covered(_, _) and found[1..] == [:refused(:duplicate), :refused(:duplicate)]
}
