// Correcting a booked date, as the page shows it.
// The booked times and the ids are in interview/via_amsterdam.tests.
import random
import test_tabs { BrowserTab, css, open_tab }
import ./driving { choose, claims_shown, go_to, open_trip }
import ./interview/trip { Trip }
import ./interview/via_amsterdam { at, booked_on_at, disrupt }

with test_tabs

// It's booked for the 13th, where the 12th was meant.
fn a_day_out() -> Trip {
  var answers = booked_on_at("2026-11-13 13:00", "2026-11-13 15:15")
  edit thistle = answers.legs[0]
  (thistle.due_out, thistle.due_in) = (at("2026-11-13 09:00"), at("2026-11-13 11:30"))
  answers
}

fn thistle_alone() -> Trip {
  var answers = a_day_out()
  answers.remove_leg(2)
  answers
}

fn open_disrupted(answers: Trip, fate: Str) -> BrowserTab {
  tab = open_trip(answers, "happened")
  choose(tab, "#leg-1", fate)
  tab.type(css(".reason select"), "Technical fault")
  tab
}

fn type_times(tab: BrowserTab, left: Str, arrived: Str) {
  tab.type(css("#leg-1 .from [type=time]"), left)
  tab.type(css("#leg-1 .to [type=time]"), arrived)
}

// A date field reports a blank and other dates while one is typed.
fn correct_booking(tab: BrowserTab, leg: Str) {
  tab.reload()
  go_to(tab, "Booked")
  for date in ["", "2026-11-01", "2026-11-12"] { tab.type(css("{leg} .from [type=date]"), date) }
  go_to(tab, "What happened")
}

fn date_in(tab: BrowserTab, within: Str) -> Text { tab.value(css("{within} [type=date]")) }

fn real_dates(tab: BrowserTab) -> List<Text> {
  [date_in(tab, "#leg-1 .from"), date_in(tab, "#leg-1 .to")]
}

test "the real dates that the page filled in follow a corrected booking" {
  tab = open_disrupted(thistle_alone(), "Delayed")
  type_times(tab, "09:20", "11:50")
  correct_booking(tab, "#leg-1")
  expect real_dates(tab) == ["2026-11-12", "2026-11-12"]
  expect tab.texts(css(".ticket .badge")) == ["20 min late"]
  expect claims_shown(tab) == []
}

test "so does the date of giving up" {
  tab = open_disrupted(thistle_alone(), "Canceled")
  choose(tab, "#leg-1", "Gave up the trip")
  tab.type("When you stopped waiting, time", "13:00")
  tab.type(css(".fare input"), "310")
  expect claims_shown(tab) == ["Thistle", "$560"]
  correct_booking(tab, "#leg-1")
  expect claims_shown(tab) == ["Thistle", "$560"]
}

test "an arrival after a skip follows the booked arrival there" {
  tab = open_disrupted(a_day_out(), "Canceled")
  choose(tab, "#leg-1", "Skipped a booked stop")
  type_times(tab, "14:00", "18:15")
  correct_booking(tab, "#leg-1")
  expect real_dates(tab) == ["2026-11-12", "2026-11-13"]
  correct_booking(tab, "#leg-2")
  expect real_dates(tab) == ["2026-11-12", "2026-11-12"]
  expect claims_shown(tab) == ["Thistle", "$250"]
}

test "a date that was typed stays, and so does an arrival that followed it" {
  tab = open_disrupted(thistle_alone(), "Delayed")
  tab.type("When you left Edinburgh, date", "2026-11-14")
  type_times(tab, "09:20", "11:50")
  correct_booking(tab, "#leg-1")
  expect real_dates(tab) == ["2026-11-14", "2026-11-14"]
  expect claims_shown(tab) == ["Thistle", "$600"]
  expect tab.is_visible("2900 minutes late into Amsterdam")
}

test "the real dates of a trip that was saved earlier stay" {
  var answers = thistle_alone()
  disrupt(edit answers.legs[0], :delayed, "2026-11-13 09:20", "2026-11-13 11:50", reason: :crew)
  tab = open_trip(answers, "happened")
  choose(tab, "#leg-1", "Canceled")
  type_times(tab, "09:25", "11:55")
  correct_booking(tab, "#leg-1")
  expect real_dates(tab) == ["2026-11-13", "2026-11-13"]
}

test "the dates of unbooked stops and receipts stay" {
  tab = open_disrupted(thistle_alone(), "Delayed")
  tab.click(css(".add-stop"))
  go_to(tab, "Receipts")
  tab.click("Add a receipt")
  tab.type("Amount in US dollars", "5")
  tab.click("Save")
  correct_booking(tab, "#leg-1")
  expect tab.value("When you got there, date") == "2026-11-13"
  expect tab.value("When you left there, date") == "2026-11-13"
  go_to(tab, "Receipts")
  tab.click("Edit Meal")
  expect tab.value("When you paid, date") == "2026-11-13"
}

// Each date that's asked for on the first leg, and the booked one that it's filled in from.
table Asked    | label: Str                   | course: Str                | booked: Str? {
  left         | "When you left Edinburgh"    | "Went on to the next stop" | "#leg-1 .from"
  arrived      | "When you reached Amsterdam" | "Went on to the next stop" | "#leg-1 .to"
  rejoined     | "When you reached Rome"      | "Skipped a booked stop"    | "#leg-2 .to"
  gave_up      | "When you stopped waiting"   | "Gave up the trip"         | "#leg-1 .from"
  stop_arrived | "When you got there"         | "Went on to the next stop" | none
  stop_left    | "When you left there"        | "Went on to the next stop" | none
}

const days: List<Text> = ["2026-11-11", "2026-11-12", "2026-11-13"]
const legs: List<Text> = ["#leg-1", "#leg-2"]

test "in any order of answers and corrections, typed dates stay and filled-in ones follow" {
  set_time_limit(120s)
  seed = each(0..8)
  var rng = random.new(seed)
  happened = open_disrupted(a_day_out(), "Delayed")
  happened.click(css(".add-stop"))
  booked = open_tab("/?step=booked")
  var typed = Map<Asked, Text>(), set_apart = Map<Text, Text>()
  for _ in 0..12 {
    (asked, day) = (Asked.all[rng.below(Asked.all.size)], days[rng.below(3)])
    choose(happened, "#leg-1", asked.course)
    match rng.below(3) {
      0 => {
        happened.type("{asked.label}, date", day)
        typed[asked] = day
      }
      1 if seed % 2 == 1 => happened.type("{asked.label}, time", "12:00")
      else => {}
    }

    (leg, end) = (legs[rng.below(2)], if rng.below(2) == 0 { ".from" } else { ".to" })
    for date in [if rng.below(2) == 0 { "" } else { "2026-11-01" }, days[rng.below(3)]] {
      booked.type(css("{leg} {end} [type=date]"), date)
    }

    // A booked arrival goes with its departure, unless it was typed as another day.
    (due_out, due_in) = (date_in(booked, "{leg} .from"), date_in(booked, "{leg} .to"))
    if end == ".to" {
      if due_in == due_out { _ = set_apart.swap_remove(leg) } else { set_apart[leg] = due_in }
    }

    for other, date in set_apart { expect date_in(booked, "{other} .to") == date }
    if rng.below(6) == 1 { happened.reload() }
    expect_dates(happened, booked, typed)
  }

  // The dates that are out of sight have to follow too.
  for leg in legs { booked.type(css("{leg} .from [type=date]"), "2026-11-20") }
  for asked in [Asked.left, Asked.rejoined, Asked.gave_up] {
    choose(happened, "#leg-1", asked.course)
    expect_dates(happened, booked, typed)
  }
}

fn expect_dates(happened: BrowserTab, booked: BrowserTab, typed: Map<Asked, Text>) {
  for asked in Asked.all {
    if not happened.is_visible("{asked.label}, date") { continue }
    shown = happened.value("{asked.label}, date")

    // An arrival may go with a departure that was typed, and then it isn't the booking's.
    may_follow_departure = asked is :arrived | :rejoined and typed.has(:left)
    if typed.get(asked) is some(date) {
      expect shown == date
    } else if asked.booked is some(within) and not may_follow_departure {
      expect shown == date_in(booked, within)
    }
  }
}
