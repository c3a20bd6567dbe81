// Stops that weren't booked, as the page shows them.
// The booked times and the ids are in interview/via_amsterdam.tests.
import test_tabs { css, open_tab }
import ../driving { choose, claims_shown, go_to, letter_to, open_trip }
import ../interview/trip { Place, Trip }
import ../interview/via_amsterdam { missed_in_amsterdam, pay, stop_in }

with test_tabs

fn through_lisbon(arrived: Str, left: Str) -> Trip {
  var answers = missed_in_amsterdam("16:00", "2026-11-13 10:00")
  lisbon = stop_in(edit answers, 1, "Lisbon", arrived, "2026-11-13 {left}")
  pay(edit answers, 12_00, 2, "15:00")
  pay(edit answers, 100_00, lisbon, "19:00")
  pay(edit answers, 200_00, lisbon, "21:00", kind: :lodging)
  answers
}

test "a replacement's own stop earns meals and lodging from whoever answers for the leg" {
  tab = open_trip(through_lisbon("18:00", "06:00"), "findings")
  expect tab.has_text(css("h4:has(.badge)"), "Thistle")
  expect tab.texts(css(".chain p"))[1]
    .ends_with("You stopped in Lisbon for 12 h. Rerouted, you reached Rome 18 h 45 min late.")
  expect claims_shown(tab) == ["Thistle", "$870"]
  expect tab.texts(css(".items b")) == ["$600", "$90", "$180"]
  expect tab.texts(css(".items small"))[2] == "Lodging in Lisbon, capped from $200"
  expect letter_to(tab, "Thistle").contains(
    "I stopped in Lisbon from 18:00 on Thu 12 Nov 2026 (UTC) until 06:00 on Fri 13 Nov 2026 (UTC). I arrived in Rome at 10:00"
  )
}

test "a minute more at the stop begins another period of meals" {
  expect claims_shown(open_trip(through_lisbon("18:00", "06:01"), "findings"))
    == ["Thistle", "$880"]
}

test "a blank is asked for, and holds back only that stop's receipts" {
  lisbon = Place { name: "Lisbon", zone: "Europe/Lisbon" }
  (place, arrived, left, question) = each(
    (lisbon, "18:00", "", "When did you leave Lisbon?"),
    (lisbon, "", "06:00", "When did you reach Lisbon?"),
    (Place { name: "Sintra" }, "18:00", "06:00", "Which time zone is Sintra in?"),
    (
      Place { ..lisbon, name: " " },
      "18:00",
      "06:00",
      "Where did you stop between Amsterdam and Rome?",
    ),
  )
  var answers = through_lisbon(arrived, left)
  answers.legs[1].stops[0].place = place
  tab = open_trip(answers, "findings")
  expect claims_shown(tab) == ["Thistle", "$600"]
  expect tab.texts(css(".claim .facts b")) == [question]
}

test "reaching a stop before setting out is a contradiction" {
  tab = open_trip(through_lisbon("14:59", "06:00"), "findings")
  expect claims_shown(tab) == []
  expect tab.has_text(css(".to-do p"), "Leg 2, stop 1, when you arrived:")
  tab.click("Correct")
  expect tab.has_text(css(".unbooked .mistake"), "before you left the last place")
  tab.type("When you got there, time", "15:00")
  expect claims_shown(tab) == ["Thistle", "$880"]
}

test "a stop is entered, given a receipt and removed, and the receipt stays until it's moved" {
  set_time_limit(120s)
  tab = open_trip(missed_in_amsterdam("16:00", "2026-11-13 10:00"), "happened")
  tab.click(css("#leg-2 .add-stop"))
  tab.type("Stop 1 on the way", "lis")
  tab.press("enter")
  tab.type("When you got there, time", "18:00")
  tab.type("When you left there, date", "2026-11-13")
  tab.type("When you left there, time", "06:00")
  go_to(tab, "Receipts")
  expect tab.texts(css(".allowances dt")) == ["Edinburgh", "Amsterdam", "Lisbon"]
  expect tab.texts(css(".allowances dd"))[2]
    == "Held up 12 h. Thistle owes up to $90 for meals and $180 for lodging."
  tab.click("Add a receipt")
  tab.type("Amount in US dollars", "25")
  tab.type("Where you were waiting", "Lisbon (stop 1 on leg 2)")
  tab.type("When you paid, time", "19:00")
  tab.click("Save")
  expect tab.texts(css(".what small, td.claimed, td.payer")) == ["Lisbon, 19:00", "$25", "Thistle"]

  go_to(tab, "What happened")
  tab.click("Remove stop 1")
  tab.click(css("#leg-2 .add-stop"))
  go_to(tab, "Receipts")
  expect tab.texts(css("td.claimed, td.payer")) == ["–", "Nobody: its stop was removed"]
  tab.click("Edit Meal")
  tab.type("Where you were waiting", "Edinburgh (before leg 1)")
  tab.type("When you paid, time", "11:00")
  tab.click("Save")
  expect tab.texts(css("td.claimed, td.payer")) == ["$25", "Thistle"]
}

test "the stops of a leg that ran on time don't count, and aren't forgotten" {
  tab = open_trip(through_lisbon("18:00", "06:00"), "happened")
  choose(tab, "#leg-1", "On time")
  choose(tab, "#leg-2", "On time")
  expect tab.count(css(".unbooked, .add-stop, .mistake, .flaps")) == 0
  choose(tab, "#leg-2", "Overbooked")
  expect claims_shown(tab) == ["Meridian", "$882"]
}

test "two tabs keep each other's stops" {
  first = open_trip(through_lisbon("18:00", "06:00"), "happened")
  second = open_tab("/?step=happened")
  second.click(css("#leg-2 .add-stop"))
  first.click("Remove stop 1")
  second.type("When you got there, time", "07:00")
  expect first.value("When you got there, date") == "2026-11-13"
  expect first.value("When you got there, time") == "07:00"
}
