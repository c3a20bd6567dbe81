import test_tabs { css }
import ../driving { go_to, open_trip }
import ../interview/samples { Sample }

with test_tabs

test "the first carrier is charged for a separate booking only while the charter allows it" {
  tab = open_trip(Sample.two_tickets.trip(), "claims")
  expect tab.texts(css(".items b")) == ["$250", "$22"]
  tab.click("The charter")
  expect tab.texts(css(".bands dd")) == ["$250", "$400", "$600"]
  tab.click("Apply the connection guarantee")
  tab.click("Close")
  expect tab.texts(css(".items b")) == ["$600", "$22", "$34.50", "$129"]

  go_to(tab, "Findings")
  expect tab.texts(css(".outcome")) == [
    "This booking ended 230 minutes late. A delay is paid for once, and this one is claimed at Vienna.",
    "This booking ended 690 minutes late. Atlas Blue owes $600.",
  ]
  tab.click("Apply the connection guarantee")
  go_to(tab, "Claims")
  expect tab.texts(css(".items b")) == ["$250", "$22"]
}

test "the charter gives the rules for a broken connection" {
  tab = open_trip(Sample.two_tickets.trip(), "claims")
  tab.click("The charter")
  for phrase in [
    "if the booking itself allowed under 45 min, the onward carrier answers, so long as you came in at or before",
    "A canceled leg counts as missed if you came in after it was due out",
    "on one booking or between two, if the legs were booked at least 3 h apart and a late leg leaves you under 1 h 30 min",
  ] {
    expect tab.has_text(css(".articles"), phrase)
  }
}

test "the charter gives the rules for unbooked stops, giving up and skipping" {
  tab = open_trip(Sample.two_tickets.trip(), "claims")
  tab.click("The charter")
  for phrase in [
    "a wait of its own, from arrival to departure",
    "refunds that booking's unused fare, whatever the reason",
    "by the usual bands but at least $250",
    "you give up under 3 h after it was due out, only receipts are owed",
    "Skipping past the end of a booking counts as giving it up at the minute you left",
  ] {
    expect tab.has_text(css(".articles"), phrase)
  }
}

test "the charter says how a receipt is converted" {
  tab = open_trip(Sample.two_tickets.trip(), "claims")
  tab.click("The charter")
  for phrase in [
    "worth its printed sum times its own rate",
    "to the nearest cent, with half a cent going up",
    "Two with the same currency, sum and time are one receipt",
    "one in dollars and one in another currency, if they have the same worth, to the cent",
  ] {
    expect tab.has_text(css(".articles"), phrase)
  }
}
