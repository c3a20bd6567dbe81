// Receipts in other currencies, as the page shows them. The trip and most sums are the owner's.
import test_tabs { BrowserTab, css }
import ./driving { claims_shown, letter_to, open_trip }
import ./interview/trip { ReceiptAnswers, Trip }
import ./interview/via_amsterdam { at, booked_on_at, disrupt, straight_to_rome }
import ./rules/prices { Foreign }

with test_tabs

const euros = Foreign { currency: "EUR", sum: 25.90, decimals: 2, rate: 1.0825 }
const rate_question = "What was the exchange rate for “Meal”?"

fn overnight(receipts: [ReceiptAnswers]) -> Trip {
  var answers = booked_on_at("13:00", "15:15")
  disrupt(edit answers.legs[0], :delayed, "12:00", "14:30", reason: :technical)
  disrupt(edit answers.legs[1], :missed, "2026-11-13 07:00", "2026-11-13 09:15")
  for receipt in receipts { answers.save_receipt(receipt) }
  answers
}

fn dinner(foreign: Foreign) -> ReceiptAnswers {
  ReceiptAnswers { id: 0, foreign, leg_id: 2, paid: at("19:00") }
}

fn hotel(foreign: Foreign?) -> ReceiptAnswers {
  ReceiptAnswers { id: 0, kind: :lodging, amount: 140_00, foreign, leg_id: 2, paid: at("21:00") }
}

fn total_so_far(tab: BrowserTab) -> Text? { tab.attribute(css(".so-far .flaps"), "aria-label") }

fn sums_listed(tab: BrowserTab) -> List<Text> { tab.texts(css(".converted > *, td.claimed")) }

test "the list, the claim and the letter show the printed sum beside the dollars" {
  tab = open_trip(overnight([dinner(euros)]), "receipts")
  expect sums_listed(tab) == ["EUR 25.90", "$28.04", "$28.04"]
  expect claims_shown(tab) == ["Thistle", "$628.04"]
  expect tab.texts(css(".items small, .items b"))[2..] == ["Meal in Amsterdam, EUR 25.90", "$28.04"]
  expect tab.count(css(".facts")) == 0
  expect letter_to(tab, "Thistle").contains(
    "- $28.04 for Meal (Thu 12 Nov 19:00, I paid EUR 25.90, worth $28.04 at 1.0825 dollars per EUR, receipt enclosed)"
  )
}

test "a capped receipt is asked for in part, and its whole worth is given" {
  tab = open_trip(overnight([hotel(Foreign { ..euros, sum: 170, decimals: 0 })]), "receipts")
  expect sums_listed(tab) == ["EUR 170", "$184.03", "$180"]
  expect tab.texts(css("td.payer")) == ["Thistle, up to the allowance"]
  expect claims_shown(tab) == ["Thistle", "$780"]
  expect tab.texts(css(".items small"))[1] == "Lodging in Amsterdam, EUR 170, capped from $184.03"
  expect letter_to(tab, "Thistle").contains(
    "- $180 for Lodging (Thu 12 Nov 21:00, I paid EUR 170, worth $184.03 at 1.0825 dollars per EUR,"
  )
}

test "a receipt with a blank rate is held back, and its rate is asked for" {
  tab = open_trip(overnight([dinner(Foreign { ..euros, rate: none }), hotel(none)]), "receipts")
  expect tab.texts(css("td.paid, td.claimed, td.payer"))
    == ["EUR 25.90", "–", "Held back until you give its exchange rate", "$140", "$140", "Thistle"]
  expect claims_shown(tab) == ["Thistle", "$740"]
  expect tab.texts(css(".claim .facts b")) == [rate_question]
  expect not letter_to(tab, "Thistle").contains("EUR")
}

test "a missing rate and a missing time are both asked for" {
  undated = ReceiptAnswers { ..dinner(Foreign { ..euros, rate: none }), paid: at("") }
  expect open_trip(overnight([undated]), "claims").texts(css(".facts b"))
    == [rate_question, "Where and when did you pay for “Meal”?"]
}

test "no rate is asked for at a stop that was never reached" {
  var answers = straight_to_rome(booked_on_at("13:00", "15:15"), "18:00", "22:15")
  answers.save_receipt(dinner(Foreign { ..euros, rate: none }))
  tab = open_trip(answers, "claims")
  expect tab.texts(css(".owed, .facts b")) == ["$420"]
}

test "large sums and small rates are exact, and fit a phone" {
  tab = open_trip(
    overnight([
      hotel(Foreign { currency: "IDR", sum: 1_850_000, decimals: 0, rate: 0.0000625 }),
      dinner(Foreign { currency: "KWD", sum: 8.125, decimals: 3, rate: 3.26 }),
    ]),
    "receipts",
  )
  tab.resize(360, 740)
  expect sums_listed(tab)
    == ["IDR 1,850,000", "$115.63", "$115.63", "KWD 8.125", "$26.49", "$26.49"]
  for part in ["html", ".receipts", "td.paid"] {
    expect not tab.overflows_horizontally(css(part, showing: "IDR"))
  }

  tab.visit("/?step=claims")
  expect tab.texts(css(".owed")) == ["$742.12"]
  for part in ["html", ".items"] { expect not tab.overflows_horizontally(css(part)) }

  tab.visit("/?step=receipts")
  tab.click("Remove Meal")
  expect total_so_far(tab) == "$715.63"
}
