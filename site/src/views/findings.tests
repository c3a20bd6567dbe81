import test_tabs { css, open_tab }
import ../driving { open_trip }
import ../interview/samples { Sample }
import ../interview/stamps { stamp }

with test_tabs

test "the shorter delay is named as the one that mattered" {
  tab = open_trip(Sample.nine_hours.trip(), "findings")
  expect tab.texts(css(".verdict h2")) == [
    "You reached New York JFK 9 h late. It goes back to Northlight's 1 h 15 min delay into Reykjavík.",
  ]
  expect tab.texts(css(".booking h3")) == ["Edinburgh → Amsterdam", "Amsterdam → New York JFK"]
  expect tab.has_text(css("h4:has(.badge)"), "Northlight")
  expect tab.texts(css(".chain p")) == [
    "It was delayed because of a crew shortage. You reached Amsterdam 3 h 10 min late. Your layover of 7 h absorbed that, so it went no further.",
    "It was delayed because of a technical fault. You reached Reykjavík 1 h 15 min late.",
    "You had 15 min to change, and the charter allows 45 min. So missing it was a knock-on effect of the leg from Amsterdam. Rerouted, you reached New York JFK 9 h late.",
  ]
  expect tab.texts(css(".outcome")) == [
    "This booking ended 190 minutes late. Thistle Air owes $250.",
    "This booking ended 540 minutes late. Northlight owes $600.",
  ]
}

test "a miss between bookings is traced to the first carrier, but not charged to it" {
  tab = open_trip(Sample.two_tickets.trip(), "findings")
  expect tab.has_text(css(".verdict h2"), "Atlas Blue's 3\u{a0}h 50\u{a0}min delay")
  expect tab.texts(css(".outcome")) == [
    "This booking ended 230 minutes late. Atlas Blue owes $250.",
    "This booking ended 690 minutes late. No carrier answers for that.",
  ]
}

test "a booking that earns nothing says why" {
  var answers = Sample.nine_hours.trip()
  answers.legs[0].arrived = stamp("2026-11-12 14:29")
  answers.legs[1].reason = :weather
  expect open_trip(answers, "findings").texts(css(".outcome")) == [
    "This booking ended 179 minutes late, and compensation begins at 180.",
    "This booking ended 540 minutes late. The cause was the weather, so Northlight owes only meals and lodging.",
  ]
}

test "an empty journey says what's missing" {
  tab = open_tab("/?step=findings")
  expect tab.has_text(css(".to-do"), "Leg 1 is missing where it starts")
  tab.click("Fill in")
  expect tab.texts(css("h1")) == ["What did you book?"]
}

test "a contradiction takes the findings away, and leads to its leg" {
  var answers = Sample.nine_hours.trip()
  answers.legs[2].left = stamp("2026-11-12 05:20")
  tab = open_trip(answers, "findings")
  expect tab.count(css(".outcome")) == 0
  tab.click("Correct")
  expect tab.is_focused(css("#leg-3")) and tab.has_text(css("#leg-3 .mistake"), "next day")
}

test "a change of the clocks is counted, and explained" {
  tab = open_trip(Sample.clock_change.trip(), "findings")
  expect tab.has_text(
    css(".chain .decisive"),
    "3 h 20 min late. The clocks went back meanwhile, so it looks like 2 h 20 min late.",
  )
}

test "a place with no time zone isn't reported as missing" {
  var answers = Sample.two_tickets.trip()
  answers.legs[1].to = answers.legs[1].to.renamed("Graz")
  expect open_trip(answers, "findings").texts(css(".to-do p"))
    == ["Leg 2, where it ends: It needs a time zone."]
}

test "no leg is named while the arrival before a missed one isn't known" {
  var answers = Sample.nine_hours.trip()
  answers.legs[1].arrived.time = none
  tab = open_trip(answers, "findings")
  expect tab.texts(css(".verdict h2")) == [
    "You reached New York JFK 9 h late. Say when you reached Reykjavík, to see which delay mattered.",
  ]
  expect tab.count(css("h4 .badge, .decisive")) == 0
}
