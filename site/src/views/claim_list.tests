import test_tabs { css }
import ../driving { choose, go_to, open_trip }
import ../interview/samples { Sample }

with test_tabs

test "each carrier's claim lists its own items, and they add up" {
  tab = open_trip(Sample.nine_hours.trip(), "claims")
  expect tab.texts(css(".claim h2")) == ["Thistle Air", "Northlight"]
  expect tab.texts(css(".claim:first-child .items b")) == ["$250", "$14.50"]
  expect tab.texts(css(".claim:last-child .items b")) == ["$600", "$41.80", "$180"]
  expect tab.texts(css(".claim:last-child .items small")) == [
    "540 minutes late into New York JFK",
    "Meal in Reykjavík",
    "Lodging in Reykjavík, capped from $212",
  ]
  expect tab.texts(css(".owed")) == ["$264.50", "$821.80"]
  expect tab.texts(css(".flaps span")).join("") == "$1,086.30"
  expect tab.count(css(".facts")) == 0
}

test "compensation waits for a missing reason, and is counted once it's given" {
  tab = open_trip(Sample.clock_change.trip(), "claims")
  expect tab.texts(css(".owed")) == ["$26.40"]
  expect tab.texts(css(".maybe")) == ["and $250 more if the facts bear it out"]
  expect tab.texts(css(".claim .facts b")) == [
    "Why was the leg from Denver canceled?",
    "What's the reference of your booking from Seattle?",
    "Can you get a copy of the receipt for “Dinner”?",
  ]
  tab.click("Answer: Why was the leg from Denver canceled?")
  tab.type(css("#leg-2 .reason select"), "Crew shortage")
  expect tab.attribute(css(".so-far .flaps"), "aria-label") == "$276.40"
}

test "an unsure booking counts as separate, and the traveler is told what rides on it" {
  var answers = Sample.two_tickets.trip()
  answers.legs[1].link = :unsure
  tab = open_trip(answers, "claims")
  expect tab.texts(css(".owed")) == ["$22"]
  expect tab.texts(css(".facts small"))
    == ["You could claim $785.50 in all if they were, and $272 if they weren't."]
  tab.click(css(".facts button"))
  choose(tab, "#link-2", "One booking")
  go_to(tab, "Claims")
  expect tab.texts(css(".owed")) == ["$785.50"]
}

test "with no claim yet, the missing facts are still listed" {
  var answers = Sample.two_tickets.trip()
  (answers.legs[0].fate, answers.legs[1].left.time, answers.receipts[1].leg_id) =
    (:unanswered, none, none)
  tab = open_trip(answers, "claims")
  expect tab.count(css(".claim")) == 0
  expect tab.texts(css(".facts b")) == [
    "What became of the leg from Lisbon to Frankfurt?",
    "When did you leave Frankfurt?",
    "Where and when did you pay for “Dinner”?",
  ]
}
