// Receipts in other currencies, as the page shows them.
// The booked times and the ids are in interview/via_amsterdam.tests.
import test_tabs { BrowserTab, css, open_blank_tab }
import ./driving { claims_shown, letter_to, open_trip }
import ./interview/trip { ReceiptAnswers, Trip, place }
import ./interview/via_amsterdam {
  at, booked_on_at, disrupt, missed_in_amsterdam, straight_to_rome,
}
import ./rules/charter { Cents }
import ./rules/prices { Foreign }

with test_tabs

const euros = Foreign { currency: "EUR", sum: 25.90, decimals: 2, rate: 1.0825 }
const rate_question = "What was the exchange rate for “Meal”?"
const repeat = "Nobody: it has the same sum and time as an earlier receipt"

fn overnight(receipts: [ReceiptAnswers]) -> Trip {
  var answers = missed_in_amsterdam("2026-11-13 07:00", "2026-11-13 09:15")
  for receipt in receipts { answers.save_receipt(receipt) }
  answers
}

fn dinner(foreign: Foreign) -> ReceiptAnswers {
  ReceiptAnswers { id: 0, foreign, leg_id: 2, paid: at("19:00") }
}

fn hotel(foreign: Foreign?) -> ReceiptAnswers {
  ReceiptAnswers { id: 0, kind: :lodging, amount: 140_00, foreign, leg_id: 2, paid: at("21:00") }
}

fn total_so_far(tab: BrowserTab) -> Text? { tab.attribute(css(".so-far .flaps"), "aria-label") }

fn sums_listed(tab: BrowserTab) -> List<Text> { tab.texts(css(".converted > *, td.claimed")) }

test "the list, the claim and the letter show the printed sum beside the dollars" {
  tab = open_trip(overnight([dinner(euros)]), "receipts")
  expect sums_listed(tab) == ["EUR 25.90", "$28.04", "$28.04"]
  expect claims_shown(tab) == ["Thistle", "$628.04"]
  expect tab.texts(css(".items small, .items b"))[2..] == ["Meal in Amsterdam, EUR 25.90", "$28.04"]
  expect tab.count(css(".facts")) == 0
  expect letter_to(tab, "Thistle").contains(
    "- $28.04 for Meal (Thu 12 Nov 19:00, I paid EUR 25.90, worth $28.04 at 1.0825 dollars per EUR, receipt enclosed)"
  )
}

test "a capped receipt is asked for in part, and its whole worth is given" {
  tab = open_trip(overnight([hotel(Foreign { ..euros, sum: 170, decimals: 0 })]), "receipts")
  expect sums_listed(tab) == ["EUR 170", "$184.03", "$180"]
  expect tab.texts(css("td.payer")) == ["Thistle, up to the allowance"]
  expect claims_shown(tab) == ["Thistle", "$780"]
  expect tab.texts(css(".items small"))[1] == "Lodging in Amsterdam, EUR 170, capped from $184.03"
  expect letter_to(tab, "Thistle").contains(
    "- $180 for Lodging (Thu 12 Nov 21:00, I paid EUR 170, worth $184.03 at 1.0825 dollars per EUR,"
  )
}

test "a receipt with a blank rate is held back, and its rate is asked for" {
  tab = open_trip(overnight([dinner(Foreign { ..euros, rate: none }), hotel(none)]), "receipts")
  expect tab.texts(css("td.paid, td.claimed, td.payer"))
    == ["EUR 25.90", "–", "Held back until you give its exchange rate", "$140", "$140", "Thistle"]
  expect claims_shown(tab) == ["Thistle", "$740"]
  expect tab.texts(css(".claim .facts b")) == [rate_question]
  expect not letter_to(tab, "Thistle").contains("EUR")

  tab.click("Answer: {rate_question}")
  tab.click("Edit Meal")
  tab.type("Rate, in US dollars for 1 EUR", "1.0825")
  tab.click("Save")
  expect claims_shown(tab) == ["Thistle", "$768.04"]
  expect tab.count(css(".facts")) == 0
}

test "a missing rate and a missing time are both asked for" {
  undated = ReceiptAnswers { ..dinner(Foreign { ..euros, rate: none }), paid: at("") }
  expect open_trip(overnight([undated]), "claims").texts(css(".facts b"))
    == [rate_question, "Where and when did you pay for “Meal”?"]
}

test "no rate is asked for at a stop that was never reached" {
  var answers = straight_to_rome(booked_on_at("13:00", "15:15"), "18:00", "22:15")
  answers.save_receipt(dinner(Foreign { ..euros, rate: none }))
  tab = open_trip(answers, "claims")
  expect tab.texts(css(".owed, .facts b")) == ["$420"]
}

test "large sums and small rates are exact, and fit a phone" {
  tab = open_trip(
    overnight([
      hotel(Foreign { currency: "IDR", sum: 1_850_000, decimals: 0, rate: 0.0000625 }),
      dinner(Foreign { currency: "KWD", sum: 8.125, decimals: 3, rate: 3.26 }),
    ]),
    "receipts",
  )
  tab.resize(360, 740)
  expect sums_listed(tab)
    == ["IDR 1,850,000", "$115.63", "$115.63", "KWD 8.125", "$26.49", "$26.49"]
  for part in ["html", ".receipts", "td.paid"] {
    expect not tab.overflows_horizontally(css(part, showing: "IDR"))
  }

  tab.visit("/?step=claims")
  expect tab.texts(css(".owed")) == ["$742.12"]
  for part in ["html", ".items"] { expect not tab.overflows_horizontally(css(part)) }

  tab.visit("/?step=receipts")
  tab.click("Remove Meal")
  expect total_so_far(tab) == "$715.63"
}

// The sum goes in first, since that's where the focus starts.
fn enter_price(tab: BrowserTab, code: Str, sum: Str, rate: Str) {
  tab.type(css("[name=sum]"), sum)
  tab.type("Currency", code)
  if not rate.is_empty() { tab.type(css(".rate input"), rate) }
}

fn rate_shown(tab: BrowserTab) -> Text { tab.value(css(".rate input")) }

test "a receipt is entered as printed, with its code in either case, and outlasts a reload" {
  set_time_limit(120s)
  (code, sum, rate, printed, total) = each(
    ("eur", "25.90", "1.0825", "EUR 25.90", "$628.04"),
    ("KWD", "8.125", "3.26", "KWD 8.125", "$626.49"),
    ("Idr", "1850000", "0.0000625", "IDR 1,850,000", "$715.63"),
  )
  tab = open_trip(overnight([]), "receipts")
  tab.click("Add a receipt")
  expect tab.value("Currency") == "USD" and tab.count(css(".rate")) == 0
  expect tab.is_focused("Amount in US dollars")
  enter_price(tab, code, sum, rate)
  tab.type("Where you were waiting", "Amsterdam (before leg 2)")
  tab.type("When you paid, time", "19:00")
  tab.click("Save")
  tab.reload()
  expect sums_listed(tab)[0] == printed and total_so_far(tab) == total
  tab.click("Edit Meal")
  expect tab.value("Amount in {code.upper_ascii()}") == sum and rate_shown(tab) == rate
}

test "a rate is filled in from an earlier receipt, which keeps its own" {
  pounds = Foreign { currency: "GBP", sum: 18.50, decimals: 2, rate: 1.27 }
  lunch = ReceiptAnswers { id: 0, foreign: pounds, leg_id: 1, paid: at("11:00") }
  tab = open_trip(overnight([lunch]), "receipts")
  tab.click("Add a receipt")
  tab.type("Currency", "GBP")
  expect rate_shown(tab) == "1.27"
  enter_price(tab, "GBP", "6", "1.30")
  tab.type("When you paid, time", "11:30")
  tab.click("Save")
  expect sums_listed(tab) == ["GBP 18.50", "$23.50", "$23.50", "GBP 6", "$7.80", "$6.50"]
  expect claims_shown(tab) == ["Thistle", "$630"]
}

test "typing a receipt's own code again keeps its own rate" {
  tab = open_trip(overnight([dinner(euros), hotel(Foreign { ..euros, rate: 1.2 })]), "receipts")
  tab.click("Edit Meal")
  for typed in ["", "e", "eu", "eur"] { tab.type("Currency", typed) }
  expect rate_shown(tab) == "1.0825"
}

test "the form says what's wrong with a price, and doesn't save it" {
  set_time_limit(120s)
  tab = open_trip(overnight([dinner(euros)]), "receipts")
  before = tab.stored(:local, "trip")
  tab.click("Edit Meal")
  for (code, sum, rate, complaint) in [
    ("EU", "25.90", "1.0825", "three letters"),
    ("E1R", "25.90", "1.0825", "three letters"),
    ("EUR", "25.90", "0", "a rate above zero"),
    ("EUR", "25.90", "-1", "a rate above zero"),
    ("EUR", "25.90", "1,085", "no commas"),
    ("EUR", "", "1.0825", "required"),
    ("EUR", "25.9001", "1.0825", "up to three decimals"),
    ("JPY", "1", "0.004", "under $0.01"),
    ("EUR", "1000000", "1.01", "over $1,000,000"),
    ("USD", "1850000", "", "from 0.01 to 1000000"),
    ("USD", "10.005", "", "decimal"),
    ("KWD", "10.005", "0", "a rate above zero"),
  ] {
    enter_price(tab, code, sum, rate)
    tab.click("Save")
    said = tab.texts(css("dialog .mistake, dialog .field-error"))
    expect said.size == 1 and said[0].contains(complaint)
    expect tab.stored(:local, "trip") == before
  }

  enter_price(tab, "JPY", "1", "0.005")
  tab.click("Save")
  expect sums_listed(tab) == ["JPY 1", "$0.01", "$0.01"]
}

test "a receipt that's changed to dollars keeps its sum, and has no rate" {
  tab = open_trip(overnight([dinner(euros)]), "receipts")
  tab.click("Edit Meal")
  tab.type("Currency", "usd")
  expect tab.count(css(".rate")) == 0
  tab.click("Save")
  expect tab.texts(css("td.paid")) == ["$25.90"]
  expect claims_shown(tab) == ["Thistle", "$625.90"]
  expect letter_to(tab, "Thistle")
    .contains("- $25.90 for Meal (Thu 12 Nov 19:00, receipt enclosed)")
}

test "a receipt that's changed to another currency doesn't keep the old one's rate" {
  tab = open_trip(overnight([dinner(euros)]), "receipts")
  tab.click("Edit Meal")
  tab.type("Currency", "GBP")
  expect rate_shown(tab) == ""
  tab.click("Save")
  expect sums_listed(tab) == ["GBP 25.90", "–"]
  expect claims_shown(tab) == ["Thistle", "$600"]
  expect tab.texts(css(".facts b")) == [rate_question]
}

test "a sum that's refused in dollars can be saved once its currency is chosen" {
  tab = open_trip(overnight([hotel(none)]), "receipts")
  tab.click("Edit Lodging")
  expect tab.value("Amount in US dollars") == "140.00"
  tab.type("Amount in US dollars", "8.125")
  tab.click("Save")
  expect tab.count(css(".field-error")) == 1
  tab.type("Currency", "KWD")
  expect tab.count(css(".field-error")) == 0 and tab.is_focused("Currency")
  tab.click("Save")
  expect tab.texts(css("td.paid")) == ["KWD 8.125"]
}

test "a sum in dollars is still read in the traveler's language" {
  (language, typed, paid) = each(("en", "1,200", "$1,200"), ("de", "25,90", "$25.90"))
  tab = open_blank_tab()
  tab.set_language(language)
  tab.visit("/?step=receipts")
  tab.click("Add a receipt")
  tab.type("Amount in US dollars", typed)
  tab.press("enter")
  expect tab.texts(css("td.paid")) == [paid]
}

fn on_the_card(amount: Cents) -> ReceiptAnswers {
  ReceiptAnswers { id: 0, what: "Card", amount, leg_id: 2, paid: at("19:00") }
}

test "a dinner that's entered in euros and at its worth in dollars is claimed once" {
  entries = [dinner(euros), on_the_card(28_04)]
  tab = open_trip(
    overnight(if each(true, false) { entries } else { entries.reversed() }),
    "receipts",
  )
  expect tab.texts(css("td.claimed, td.payer")) == ["$28.04", "Thistle", "–", repeat]
  expect claims_shown(tab) == ["Thistle", "$628.04"]
}

test "a dinner with a blank rate has no worth to match until it's given one" {
  tab = open_trip(
    overnight([dinner(Foreign { ..euros, rate: none }), on_the_card(28_04)]),
    "receipts",
  )
  expect tab.texts(css("td.payer")) == ["Held back until you give its exchange rate", "Thistle"]
  expect total_so_far(tab) == "$628.04"
  tab.click("Edit Meal")
  tab.type("Rate, in US dollars for 1 EUR", "1.0825")
  tab.click("Save")
  expect tab.texts(css("td.payer")) == ["Thistle", repeat]
  expect total_so_far(tab) == "$628.04"
}

test "a cent's difference makes another receipt, and so does another foreign currency" {
  (other, owed) =
    each((on_the_card(28_05), "$656.09"), (dinner(Foreign { ..euros, currency: "GBP" }), "$656.08"))
  expect claims_shown(open_trip(overnight([dinner(euros), other]), "receipts")) == ["Thistle", owed]
}

test "a dinner that's entered in two currencies, at two stops, goes to one carrier" {
  var answers = booked_on_at("13:30", "15:00")
  (amsterdam, heathrow) = (place("Amsterdam"), place("London Heathrow"))
  edit thistle = answers.legs[0]
  (thistle.from, thistle.to, thistle.due_in) = (amsterdam, heathrow, at("09:00"))
  disrupt(edit thistle, :delayed, "12:00", "12:00", reason: :technical)
  edit meridian = answers.legs[1]
  (meridian.from, meridian.to, meridian.link) = (heathrow, place("Edinburgh"), :separate)
  disrupt(edit meridian, :delayed, "17:00", "18:30", reason: :technical)
  answers.save_receipt(ReceiptAnswers { ..dinner(euros), leg_id: 1, paid: at("12:00") })
  answers.save_receipt(ReceiptAnswers { ..on_the_card(28_04), paid: at("12:00") })
  expect claims_shown(open_trip(answers, "receipts")) == ["Thistle", "$278.04", "Meridian", "$250"]
}

test "a point that may mark thousands is refused, except in a currency with three decimals" {
  set_time_limit(120s)
  tab = open_trip(overnight([hotel(none), dinner(euros)]), "receipts")
  for (receipt, code, refused, sum, rate, total) in [
    ("Lodging", "IDR", "850.000", "850000", "0.0000625", "$681.17"),
    ("Meal", "EUR", "1.250", "1.25", "1.0825", "$654.48"),
  ] {
    before = tab.stored(:local, "trip")
    tab.click("Edit {receipt}")
    enter_price(tab, code, refused, rate)
    tab.click("Save")
    expect tab.stored(:local, "trip") == before
    expect tab.has_text(css("dialog .mistake"), "Leave out a point that marks thousands")
    enter_price(tab, code, sum, rate)
    tab.click("Save")
    expect total_so_far(tab) == total
  }

  tab.click("Remove Meal")
  expect total_so_far(tab) == "$653.13"
  tab.click("Add a receipt")
  enter_price(tab, "KWD", "8.125", "3.26")
  tab.type("Where you were waiting", "Amsterdam (before leg 2)")
  tab.type("When you paid, time", "19:00")
  tab.click("Save")
  expect claims_shown(tab) == ["Thistle", "$679.62"]
}

test "a receipt that was saved with three decimals keeps its worth" {
  rupiah = Foreign { currency: "IDR", sum: 850, decimals: 3, rate: 0.0000625 }
  tab = open_trip(overnight([hotel(rupiah)]), "receipts")
  expect sums_listed(tab) == ["IDR 850.000", "$0.05", "$0.05"]
  expect claims_shown(tab) == ["Thistle", "$600.05"]
}
