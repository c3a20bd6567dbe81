import test_tabs { css, open_tab }
import ../driving { choose, enter_first_leg, enter_time, go_to }

with test_tabs

test "a traveler goes from the first screen to a claim" {
  set_time_limit(120s)
  tab = open_tab("/")
  expect tab.texts(css(".showcase ul li"))
    == ["Thistle Air owes $264.50", "Northlight owes $821.80"]
  tab.click("Start with my trip")
  enter_first_leg(tab)
  tab.click("Next: What happened")
  choose(tab, "#leg-1", "Canceled")
  tab.type("What reason were you given?", "Technical fault")
  enter_time(tab, ".from", "2026-01-11 04:30")
  tab.type(css(".to [type=time]"), "16:30")
  tab.click("Next: Receipts")
  tab.click("Add a receipt")
  choose(tab, "dialog", "Lodging")
  tab.type("Amount in US dollars", "99.95")
  tab.type(css("dialog [type=time]"), "23:15")
  tab.click("Save")
  go_to(tab, "Claims")
  expect tab.texts(css(".items b")) == ["$400", "$99.95"]
}

test "a trip of one's own isn't replaced without a question" {
  tab = open_tab("/?step=booked")
  enter_first_leg(tab)
  tab.click("What My Delayed Trip Owes")
  tab.click("Nine hours late")
  tab.click("Cancel")
  tab.click("Continue my trip")
  expect tab.value("Carrier") == "Gannet"
  tab.back()
  tab.click("Start a new trip")
  tab.click("Replace")
  expect tab.value("Carrier") == ""
}

test "an untouched sample is replaced without a question" {
  tab = open_tab("/")
  tab.click("Nine hours late")
  tab.back()
  tab.click("Start with my trip")
  expect tab.value("Carrier") == ""
}

test "Undo can't carry a receipt into another trip" {
  tab = open_tab("/")
  tab.click("Nine hours late")
  go_to(tab, "Receipts")
  tab.click("Remove Breakfast")
  tab.click("What My Delayed Trip Owes")
  expect tab.is_visible("Undo")
  tab.click("Two tickets, one missed train")
  tab.click("Replace")
  expect not tab.is_visible("Undo")
}
