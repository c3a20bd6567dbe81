// Trips in which several rules meet, as the page shows them.
// The booked times and the ids are in interview/via_amsterdam.tests.
import test_tabs { css, open_tab }
import ./driving { claims_shown, enter_time, go_to, letter_to, open_trip }
import ./interview/trip { ReceiptAnswers, Trip }
import ./interview/via_amsterdam {
  at, booked_on_at, booked_on_to_athens, disrupt, missed_in_amsterdam, pay, stop_in,
}
import ./rules/prices { Foreign }

with test_tabs

// Thistle is canceled for a technical fault, and Aegis is due out of Rome at 19:00.
fn skipping_to(last_id: Int, left: Str, arrived: Str) -> Trip {
  var answers = booked_on_to_athens()
  edit aegis = answers.legs[2]
  (aegis.reference, aegis.due_out, aegis.due_in) = ("AE3", at("19:00"), at("22:00"))
  disrupt(edit answers.legs[0], :canceled, left, "", reason: :technical)
  answers.skip_to(1, last_id)
  answers.legs[0].rejoined = at(arrived)
  answers
}

test "after a skip, an unbooked stop's question and its letter go by the third booked leg" {
  var answers = skipping_to(2, "12:30", "17:00")
  answers.legs[2].link = :separate
  disrupt(edit answers.legs[2], :canceled, "21:00", "2026-11-13 09:00", reason: :crew)
  vienna = stop_in(edit answers, 2, "Vienna", "22:30", "")
  pay(edit answers, 120_00, vienna, "23:00", kind: :lodging)
  tab = open_trip(answers, "findings")
  expect claims_shown(tab) == ["Aegis", "$600"]
  expect tab.texts(css(".facts b")) == ["When did you leave Vienna?"]

  tab.click("Answer: When did you leave Vienna?")
  expect tab.is_focused(css("#leg-3"))
  tab.type("When you left there, date", "2026-11-13")
  tab.type("When you left there, time", "06:00")
  expect claims_shown(tab) == ["Aegis", "$720"]
  expect letter_to(tab, "Aegis").contains("for booking AE3.")
}

test "confirming an early stop doesn't cover the departure that's given later" {
  var answers = booked_on_at("13:00", "15:15")
  answers.remove_leg(2)
  disrupt(edit answers.legs[0], :bumped, "", "15:00")
  bristol = stop_in(edit answers, 0, "Bristol", "07:30", "12:00")
  pay(edit answers, 45_00, bristol, "08:00")
  tab = open_trip(answers, "happened")
  expect tab.has_text(css(".mistake"), "Your first stop is well before the booked departure")
  expect claims_shown(tab) == []

  go_to(tab, "What happened")
  tab.click("The date is right")
  expect claims_shown(tab) == ["Thistle", "$295"]

  go_to(tab, "What happened")
  enter_time(tab, ".from", "2026-11-12 06:15")
  expect tab.has_text(css(".mistake"), "This is well before the booked departure")
  expect claims_shown(tab) == []
}

test "a skip over two unsure links asks about each, with both totals" {
  var answers = skipping_to(3, "18:00", "2026-11-13 01:00")
  (answers.legs[0].fare, answers.legs[1].link, answers.legs[2].link) = (120_00, :unsure, :unsure)
  tab = open_trip(answers, "findings")
  stakes = "You could claim $250 in all if they were, and $720 if they weren't. That depends on other facts too."
  expect claims_shown(tab) == []
  expect tab.texts(css(".facts b, .facts small")) == [
    "Were the legs into and out of Amsterdam on one booking?",
    stakes,
    "Were the legs into and out of Rome on one booking?",
    stakes,
  ]
}

test "a dinner's worth at a second rate is a repeat only while that rate is entered" {
  euros = Foreign { currency: "EUR", sum: 25.90, decimals: 2, rate: 1.0825 }
  dinner = ReceiptAnswers { id: 0, foreign: euros, leg_id: 2, paid: at("19:00") }
  again = ReceiptAnswers { ..dinner, foreign: Foreign { ..euros, rate: 1.10 } }
  card = ReceiptAnswers { ..dinner, foreign: none, amount: 28_49 }
  (entries, claimed, owed) = each<(List<ReceiptAnswers>, List<Text>, Text)>(
    ([dinner, again, card], ["$28.04", "–", "–"], "$628.04"),
    ([card, dinner, again], ["$28.49", "–", "–"], "$628.49"),
    ([dinner, card], ["$28.04", "$28.49"], "$656.53"),
  )
  var answers = missed_in_amsterdam("2026-11-13 07:00", "2026-11-13 09:15")
  for entry in entries { answers.save_receipt(entry) }
  tab = open_trip(answers, "receipts")
  expect tab.texts(css("td.claimed")) == claimed
  expect claims_shown(tab) == ["Thistle", owed]
}

test "a wait of two nights allows lodging for both, and nothing for a taxi" {
  var answers = missed_in_amsterdam("2026-11-14 07:00", "2026-11-14 09:15")
  pay(edit answers, 400_00, 2, "21:00", kind: :lodging)
  pay(edit answers, 25_00, 2, "20:30", kind: :other)
  tab = open_trip(answers, "receipts")
  expect tab.texts(css(".allowances dd"))[1]
    == "Held up 40 h 30 min. Thistle owes up to $330 for meals and $360 for lodging."
  expect tab.texts(css("td.claimed")) == ["$360", "–"]
  expect claims_shown(tab) == ["Thistle", "$960"]
}

// This is just what the page saved on 8 January 2027. Thistle is booked for the 13th and canceled,
// and the traveler gave up at 13:00, on the date that was filled in.
const saved_earlier = `{"traveler":"","legs":[{"id":1,"carrier":"Thistle","service":"",`
  + `"reference":"TH1","link":"unsure","from":{"name":"Edinburgh","zone":"Europe/London"},`
  + `"to":{"name":"Amsterdam","zone":"Europe/Amsterdam"},`
  + `"due_out":{"date":"2026-11-13","time":"09:00:00","pass":"unchosen","source":"typed"},`
  + `"due_in":{"date":"2026-11-13","time":"11:30:00","pass":"unchosen"},`
  + `"fate":"canceled","reason":"technical","replacement":"",`
  + `"left":{"date":"2026-11-13","pass":"unchosen","source":{"booked":1}},`
  + `"arrived":{"date":"2026-11-13","pass":"unchosen","source":{"booked":1}},`
  + `"stops":[],"course":"gave_up","rejoined":{"pass":"unchosen"},`
  + `"gave_up":{"date":"2026-11-13","time":"13:00:00","pass":"unchosen","source":{"booked":1}},`
  + `"mistyped_fare":"$410"}],"receipts":[],"has_guarantee":false,"last_id":1,"serial":0}`

test "a saved trip keeps its mistyped fare, and its filled-in date still follows the booking" {
  tab = open_tab("/?step=happened")
  tab.store(:local, "trip", saved_earlier)
  expect tab.value(css(".fare input")) == "$410"
  expect tab.has_text(css(".fare .mistake"), "Enter a sum such as 410.50")
  expect claims_shown(tab) == ["Thistle", "$250"]

  go_to(tab, "Booked")
  tab.type("Due to leave, date", "2026-11-12")
  expect claims_shown(tab) == ["Thistle", "$250"]

  go_to(tab, "What happened")
  expect tab.value("When you stopped waiting, date") == "2026-11-12"
  tab.type(css(".fare input"), "410")
  expect claims_shown(tab) == ["Thistle", "$660"]
}
