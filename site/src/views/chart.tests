import test_tabs { BrowserTab, css }
import ../driving { open_trip }
import ../interview/samples { Sample }

with test_tabs

fn has_line(tab: BrowserTab, classes: Str, x1: Str, x2: Str) -> Bool {
  tab.count(css("line{classes}[x1='{x1}%'][x2='{x2}%']")) == 1
}

// The journey runs from 09:00 UTC to 13:25 the next day, so a minute is 74% of the width / 1705.
test "the chart draws each time where it falls in UTC" {
  tab = open_trip(Sample.nine_hours.trip(), "happened")
  expect tab.texts(css(".stops b")) == ["Edinburgh", "Amsterdam", "Reykjavík", "New York JFK"]
  expect tab.texts(css(".time text")) == ["12:10", "14:40", "19:50", "22:00", "05:20", "08:25"]
  expect has_line(tab, ".line-booked", "13", "16.91")
  expect has_line(tab, ".line-booked", "47.5", "63.56")
  expect has_line(tab, ".line-wait.decisive", "47.5", "65.95")
  expect has_line(tab, ".line-travel.decisive", "65.95", "87")
  expect tab.count(css(".line-travel.decisive")) == 2
  expect tab.attribute(css("text.lost"), "x") == "47.5%"
  expect has_line(tab, ":is(.bracket *)", "63.56", "87")
  expect tab.texts(css(".bracket text")) == ["9 h late"]

  // It's midnight in New York at 05:00 UTC.
  expect tab.count(css(".midnight[x='65.08%']")) == 1
}
