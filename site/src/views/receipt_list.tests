import test_tabs { css }
import ../driving { choose, enter_time, open_trip }
import ../interview/samples { Sample }

with test_tabs

test "each receipt shows how much is claimed, and from whom" {
  tab = open_trip(Sample.nine_hours.trip(), "receipts")
  expect tab.texts(css(".allowances dd")) == [
    "Held up 3 h 10 min. Thistle Air owes up to $30 for meals.",
    "Held up 1 h 20 min, which is too short for meals.",
    "Held up 7 h 5 min. Northlight owes up to $60 for meals and $180 for lodging.",
  ]
  expect tab.texts(css(".what small"))
    == ["Edinburgh, 10:05", "Amsterdam, 19:00", "Reykjavík, 22:40", "Reykjavík, 23:50"]
  expect tab.texts(css("td.paid")) == ["$14.50", "$9.20", "$41.80", "$212"]
  expect tab.texts(css("td.claimed")) == ["$14.50", "–", "$41.80", "$180"]
  expect tab.texts(css("td.payer")) == [
    "Thistle Air",
    "Nobody: the wait was too short for meals",
    "Northlight",
    "Northlight, up to the allowance",
  ]
}

test "a receipt that's entered a second time isn't claimed again" {
  tab = open_trip(Sample.nine_hours.trip(), "receipts")
  tab.click("Add a receipt")
  tab.type("Amount in US dollars", "14.5")
  enter_time(tab, "dialog", "2026-11-12 10:05")
  tab.double_click("Save")
  expect tab.texts(css("td.claimed")) == ["$14.50", "–", "$41.80", "$180", "–"]
}

test "a receipt with no time is kept, and claimed once it has one" {
  tab = open_trip(Sample.nine_hours.trip(), "receipts")
  tab.click("Add a receipt")
  tab.type("Amount in US dollars", "20")
  tab.type("Where you were waiting", "Reykjavík (before leg 3)")
  tab.click("Save")
  expect tab.texts(css("td.payer")).last() == "Not known until you say where and when you paid"
  tab.click("Edit Meal")
  enter_time(tab, "dialog", "2026-11-13 04:30")
  tab.click("Save")
  expect tab.texts(css("td.claimed")) == ["$14.50", "–", "$41.80", "$180", "$18.20"]
}

test "a bad sum isn't saved, and Cancel keeps nothing" {
  tab = open_trip(Sample.clock_change.trip(), "receipts")
  tab.click("Edit Dinner")
  choose(tab, "dialog", "Lodging")
  for typed in ["", "0", "-4", "lots"] {
    tab.type("Amount in US dollars", typed)
    tab.click("Save")
  }

  tab.click("Cancel")
  expect tab.texts(css("td.claimed")) == ["$26.40"]
}

test "Undo puts a removed receipt back in its place" {
  tab = open_trip(Sample.two_tickets.trip(), "receipts")
  tab.click("Remove Lunch")
  expect tab.texts(css(".what b")) == ["Dinner", "Station hotel"]
  tab.click("Undo")
  expect tab.texts(css(".what b")) == ["Lunch", "Dinner", "Station hotel"]
}

test "a wait after a miss between bookings is shown as nobody's" {
  tab = open_trip(Sample.two_tickets.trip(), "receipts")
  expect tab.texts(css(".allowances dd")).last()
    == "Held up 11 h 10 min, but no carrier answers for it."
  nobody = "Nobody: no carrier answers for this wait"
  expect tab.texts(css("td.payer")) == ["Atlas Blue", nobody, nobody]
}
