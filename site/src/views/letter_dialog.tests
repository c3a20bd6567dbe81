import test_tabs { css }
import ../driving { open_trip }
import ../interview/samples { Sample }

with test_tabs

test "a letter tells the chain of events, and asks for its own items alone" {
  tab = open_trip(Sample.nine_hours.trip(), "claims")
  tab.type("Your name, for the letters", "Ada Byron")
  tab.click("Read the letter to Northlight")
  tab.click("Copy")
  expect tab.copied() == """
    Dear Northlight,

    I am making a claim under the Sample Passenger Charter for booking ZX94RB. All times are local.

    Northlight NL 503 was due to leave Amsterdam at 18:30 on Thu 12 Nov 2026 (UTC+1) and to reach Reykjavík at 20:45 on Thu 12 Nov 2026 (UTC). It was delayed because of a technical fault. I left at 19:50 on Thu 12 Nov 2026 (UTC+1). I arrived at 22:00 on Thu 12 Nov 2026 (UTC).

    Meridian MD 615 was due to leave Reykjavík at 22:15 on Thu 12 Nov 2026 (UTC) and to reach New York JFK at 23:25 on Thu 12 Nov 2026 (UTC−5). I missed it because of that late arrival, on the same booking. I was rerouted (MD 631 via Boston). I left at 05:20 on Fri 13 Nov 2026 (UTC). I arrived at 08:25 on Fri 13 Nov 2026 (UTC−5).

    Please pay me $821.80:
    - $600 for reaching New York JFK 540 minutes late
    - $41.80 for Late dinner (Thu 12 Nov 22:40, receipt enclosed)
    - $180 for Airport hotel (Thu 12 Nov 23:50, I paid $212, receipt enclosed)

    Sincerely,
    Ada Byron
    """
  tab.click("Download")
  expect tab.downloads().size == 1
}

test "a letter asks for what isn't known, and doesn't demand what depends on it" {
  tab = open_trip(Sample.clock_change.trip(), "claims")
  tab.click("Read the letter to Prairie Jet")
  for phrase in [
    "[booking reference]",
    "Please pay me $26.40:",
    "receipt to follow",
    "what caused the disruption in Denver",
    "I also claim $250 for reaching Chicago O'Hare 200 minutes late",
  ] {
    expect tab.has_text(css(".letter"), phrase)
  }
}

test "a letter is printed without the claims that are behind it" {
  set_time_limit(120s)
  tab = open_trip(Sample.nine_hours.trip(), "claims")
  tab.set_printing(true)
  expect tab.is_visible("Thistle Air")
  tab.click("Read the letter to Northlight")
  expect tab.is_visible(css(".letter")) and not tab.is_visible("Thistle Air")

  // The screen's first two lines give its address and the dialog's name.
  printed = tab.screen().lines()[2..].join(" ")
  expect printed.starts_with("Dear Northlight,") and printed.ends_with("Robin Adair")
}
