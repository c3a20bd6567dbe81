// Correcting a booked date, as the page shows it. The trips and sums are the owner's.
import test_tabs { BrowserTab, css }
import ./driving { choose, claims_shown, go_to, open_trip }
import ./interview/trip { Trip }
import ./interview/via_amsterdam { at, booked_on_at, disrupt }

with test_tabs

// It's booked for the 13th, where the 12th was meant.
fn a_day_out() -> Trip {
  var answers = booked_on_at("2026-11-13 13:00", "2026-11-13 15:15")
  edit thistle = answers.legs[0]
  (thistle.due_out, thistle.due_in) = (at("2026-11-13 09:00"), at("2026-11-13 11:30"))
  answers
}

fn thistle_alone() -> Trip {
  var answers = a_day_out()
  answers.remove_leg(2)
  answers
}

fn open_disrupted(answers: Trip, fate: Str) -> BrowserTab {
  tab = open_trip(answers, "happened")
  choose(tab, "#leg-1", fate)
  tab.type(css(".reason select"), "Technical fault")
  tab
}

fn type_times(tab: BrowserTab, left: Str, arrived: Str) {
  tab.type(css("#leg-1 .from [type=time]"), left)
  tab.type(css("#leg-1 .to [type=time]"), arrived)
}

// A date field reports a blank and other dates while one is typed.
fn correct_booking(tab: BrowserTab, leg: Str) {
  tab.reload()
  go_to(tab, "Booked")
  for date in ["", "2026-11-01", "2026-11-12"] { tab.type(css("{leg} .from [type=date]"), date) }
  go_to(tab, "What happened")
}

fn real_dates(tab: BrowserTab) -> List<Text> {
  ["from", "to"].map(end => tab.value(css("#leg-1 .{end} [type=date]")))
}

test "the real dates that the page filled in follow a corrected booking" {
  tab = open_disrupted(thistle_alone(), "Delayed")
  type_times(tab, "09:20", "11:50")
  correct_booking(tab, "#leg-1")
  expect real_dates(tab) == ["2026-11-12", "2026-11-12"]
  expect tab.texts(css(".ticket .badge")) == ["20 min late"]
  expect claims_shown(tab) == []
}

test "so does the date of giving up" {
  tab = open_disrupted(thistle_alone(), "Canceled")
  choose(tab, "#leg-1", "Gave up the trip")
  tab.type("When you stopped waiting, time", "13:00")
  tab.type(css(".fare input"), "310")
  expect claims_shown(tab) == ["Thistle", "$560"]
  correct_booking(tab, "#leg-1")
  expect claims_shown(tab) == ["Thistle", "$560"]
}

test "an arrival after a skip follows the booked arrival there" {
  tab = open_disrupted(a_day_out(), "Canceled")
  choose(tab, "#leg-1", "Skipped a booked stop")
  type_times(tab, "14:00", "18:15")
  correct_booking(tab, "#leg-1")
  expect real_dates(tab) == ["2026-11-12", "2026-11-13"]
  correct_booking(tab, "#leg-2")
  expect real_dates(tab) == ["2026-11-12", "2026-11-12"]
  expect claims_shown(tab) == ["Thistle", "$250"]
}

test "a date that was typed stays, and so does an arrival that followed it" {
  tab = open_disrupted(thistle_alone(), "Delayed")
  tab.type("When you left Edinburgh, date", "2026-11-14")
  type_times(tab, "09:20", "11:50")
  correct_booking(tab, "#leg-1")
  expect real_dates(tab) == ["2026-11-14", "2026-11-14"]
  expect claims_shown(tab) == ["Thistle", "$600"]
  expect tab.is_visible("2900 minutes late into Amsterdam")
}

test "the real dates of a trip that was saved earlier stay" {
  var answers = thistle_alone()
  disrupt(edit answers.legs[0], :delayed, "2026-11-13 09:20", "2026-11-13 11:50", reason: :crew)
  tab = open_trip(answers, "happened")
  choose(tab, "#leg-1", "Canceled")
  type_times(tab, "09:25", "11:55")
  correct_booking(tab, "#leg-1")
  expect real_dates(tab) == ["2026-11-13", "2026-11-13"]
}

test "the dates of unbooked stops and receipts stay" {
  tab = open_disrupted(thistle_alone(), "Delayed")
  tab.click(css(".add-stop"))
  go_to(tab, "Receipts")
  tab.click("Add a receipt")
  tab.type("Amount in US dollars", "5")
  tab.click("Save")
  correct_booking(tab, "#leg-1")
  expect tab.value("When you got there, date") == "2026-11-13"
  expect tab.value("When you left there, date") == "2026-11-13"
  go_to(tab, "Receipts")
  tab.click("Edit Meal")
  expect tab.value("When you paid, date") == "2026-11-13"
}
