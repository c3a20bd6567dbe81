import test_tabs { BrowserTab, css }
import ../driving { open_trip }
import ../interview/samples { Sample }
import ../interview/via_amsterdam {
  booked_on_at, booked_on_to_athens, disrupt, give_up, stop_in, straight_to_rome,
}

with test_tabs

fn has_line(tab: BrowserTab, classes: Str, x1: Str, x2: Str) -> Bool {
  tab.count(css("line{classes}[x1='{x1}%'][x2='{x2}%']")) == 1
}

// The journey runs from 09:00 UTC to 13:25 the next day, so a minute is 74% of the width / 1705.
test "the chart draws each time where it falls in UTC" {
  tab = open_trip(Sample.nine_hours.trip(), "happened")
  expect tab.texts(css(".stops b")) == ["Edinburgh", "Amsterdam", "Reykjavík", "New York JFK"]
  expect tab.texts(css(".time text")) == ["12:10", "14:40", "19:50", "22:00", "05:20", "08:25"]
  expect has_line(tab, ".line-booked", "13", "16.91")
  expect has_line(tab, ".line-booked", "47.5", "63.56")
  expect has_line(tab, ".line-wait.decisive", "47.5", "65.95")
  expect has_line(tab, ".line-travel.decisive", "65.95", "87")
  expect tab.count(css(".line-travel.decisive")) == 2
  expect tab.attribute(css("text.lost"), "x") == "47.5%"
  expect has_line(tab, ":is(.bracket *)", "63.56", "87")
  expect tab.texts(css(".bracket text")) == ["9 h late"]

  // It's midnight in New York at 05:00 UTC.
  expect tab.count(css(".midnight[x='65.08%']")) == 1
}

// This journey runs from 09:00 UTC to 21:15, which is 735 minutes.
test "the real route goes through an unbooked stop, and past a skipped one" {
  var answers = straight_to_rome(booked_on_at("13:00", "15:15"), "14:00", "22:15")
  _ = stop_in(edit answers, 0, "London Heathrow", "15:30", "17:30")
  tab = open_trip(answers, "findings")
  expect tab.texts(css(".stops b, .stops small"))
    == ["Edinburgh", "London Heathrow", "not booked", "Amsterdam", "skipped", "Rome"]
  expect tab.texts(css(".time text")) == ["14:00", "15:30", "17:30", "22:15"]
  expect has_line(tab, ".line-booked[y1='20'][y2='188']", "13", "22.06")
  expect has_line(tab, ".line-travel.decisive[y1='20'][y2='104']", "43.2", "52.27")
  expect has_line(tab, ".line-wait[y1='104']", "52.27", "64.35")
  expect has_line(tab, ".line-travel.decisive[y1='104'][y2='272']", "64.35", "87")
  expect tab.texts(css(".bracket text")) == ["7 h late"]
}

test "the real route ends where it was given up" {
  var answers = booked_on_to_athens()
  disrupt(edit answers.legs[0], :delayed, "12:00", "14:30")
  give_up(edit answers.legs[1], :missed, "22:00", none)
  disrupt(edit answers.legs[2], :canceled, "23:00", "2026-11-13 02:00")
  tab = open_trip(answers, "findings")
  expect tab.texts(css(".stops b, .stops small"))
    == ["Edinburgh", "Amsterdam", "Rome", "not reached", "Athens", "not reached"]
  expect tab.texts(css(".time text")) == ["12:00", "14:30", "gave up 22:00"]
  expect tab.count(css(".line-travel.decisive")) == 1 and tab.count(css(".line-wait.decisive")) == 2
  expect tab.count(css("text.lost")) == 1 and tab.count(css(".bracket")) == 0
}
