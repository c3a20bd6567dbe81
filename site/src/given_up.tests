// Giving up, as the page shows it.
// The booked times and the ids are in interview/via_amsterdam.tests.
import json
import test_tabs { css, open_blank_tab, open_tab }
import ./driving { choose, claims_shown, go_to, letter_to, open_trip }
import ./interview/trip { Trip }
import ./interview/via_amsterdam { at, booked_on_at, disrupt, give_up, pay, stop_in, with_lunch }
import ./rules/charter { Cents }
import ./rules/journey { Fate, Link }

with test_tabs

const fare_label = "This booking's unused fare, in US dollars"

const how_to_write =
  "Enter a sum such as 410.50, from 0 to 1000000. Until then, the fare counts as blank."

fn in_edinburgh(fate: Fate, when: Str) -> Trip {
  var answers = with_lunch(booked_on_at("13:00", "15:15"))
  give_up(edit answers.legs[0], fate, when, 310_00)
  answers
}

test "giving up earns compensation, the fare and lunch, however the later leg was booked" {
  var answers = in_edinburgh(:canceled, "13:00")
  answers.legs[1].link = each(Link.together, Link.unsure, Link.separate)
  tab = open_trip(answers, "happened")
  expect tab.count(css("#leg-2 button")) == 0 and not tab.screen().contains("you reached")
  go_to(tab, "Findings")
  expect tab.texts(css(".verdict h2, .chain p, .outcome")) == [
    "You gave up in Edinburgh. It goes back to Thistle's cancellation in Edinburgh.",
    "It was canceled because of a technical fault. You gave up in Edinburgh.",
    "You gave this booking up 240 minutes after the booked departure. Thistle owes $250 in compensation. Thistle refunds the unused fare of $310.",
  ]
  expect claims_shown(tab) == ["Thistle", "$580"]
  expect tab.texts(css(".items small, .items b")) == [
    "Given up in Edinburgh, 240 minutes after the booked departure",
    "$250",
    "The unused fare from Edinburgh",
    "$310",
    "Meal in Edinburgh",
    "$20",
  ]
  expect tab.count(css(".facts")) == 0

  letter = letter_to(tab, "Thistle")
  expect letter.contains("a technical fault. I gave up the journey in Edinburgh at 13:00")
  expect letter.contains("- $250 for giving up my booking in Edinburgh 240 minutes after")
  expect letter.contains("- $310 as a refund of the unused fare") and not letter.contains("arrived")
}

test "what's owed goes by the minute of giving up" {
  (fate, when, owed) = each(
    (Fate.canceled, "09:30", "$560"),
    (Fate.canceled, "15:00", "$730"),
    (Fate.delayed, "12:00", "$580"),
    (Fate.delayed, "11:59", "$20"),
  )
  tab = open_trip(in_edinburgh(fate, when), "findings")
  expect tab.has_text(css(".verdict h2"), "Thistle's delay in Edinburgh") == (fate == :delayed)
  expect tab.has_text(css(".outcome"), "only meals and lodging") == (owed == "$20")
  expect claims_shown(tab) == ["Thistle", owed]
}

test "the fare is refunded whatever the reason" {
  var answers = in_edinburgh(:canceled, "13:00")
  is_known = each(true, false)
  answers.legs[0].reason = if is_known { :weather } else { :unknown }
  tab = open_trip(answers, "findings")
  expect tab.has_text(
    css(".outcome"),
    if is_known { "no compensation is due" } else { "may owe $250" },
  )
  expect claims_shown(tab) == ["Thistle", "$330"]
  expect tab.is_visible("and $250 more if the facts bear it out") != is_known
}

test "a blank fare or time is asked for, and holds back only what depends on it" {
  (field, owed, question) = each(
    (fare_label, "$270", "What was your booking's unused fare from Edinburgh?"),
    ("When you stopped waiting, time", "$310", "When did you stop waiting in Edinburgh?"),
  )
  tab = open_trip(in_edinburgh(:canceled, "13:00"), "happened")
  tab.type(field, "")
  expect claims_shown(tab) == ["Thistle", owed]
  expect tab.texts(css(".claim .facts b")) == [question]
}

fn with_fare(fare: Cents?) -> Trip {
  var answers = booked_on_at("13:00", "15:15")
  give_up(edit answers.legs[0], :canceled, "13:00", fare)
  answers
}

test "a fare is kept though the cursor never leaves its field" {
  tab = open_trip(with_fare(each(some(Cents(310_00)), none)), "claims")
  go_to(tab, "What happened")
  tab.type(fare_label, "410")
  leaving = each("back", "reload", "close")
  match leaving {
    "back" => tab.back()
    "reload" => tab.reload()
    else => tab.close()
  }

  shown = if leaving == "close" { open_tab("/?step=claims") } else { tab }
  expect claims_shown(shown) == ["Thistle", "$660"]
}

test "a fare that isn't a sum counts as blank, and the field says how to write one" {
  typed = each("41x", "lots", "-4", "410.001", "1000000.01")
  tab = open_trip(with_fare(310_00), "happened")
  tab.type(fare_label, typed)
  expect tab.texts(css(".mistake")) == [how_to_write]
  expect claims_shown(tab) == ["Thistle", "$250"]
  expect tab.texts(css(".facts b")) == ["What was your booking's unused fare from Edinburgh?"]

  tab.reload()
  go_to(tab, "What happened")
  expect tab.value(fare_label) == typed and tab.texts(css(".mistake")) == [how_to_write]
  tab.type(fare_label, "")
  expect tab.count(css(".mistake")) == 0
}

test "a fare that's typed key by key is left as it was typed" {
  tab = open_trip(with_fare(none), "happened")
  var typed = ""
  for key in ["4", "1", "0", ".", "5", "0"] {
    tab.press_in(fare_label, key)
    typed += key
    expect tab.value(fare_label) == typed and tab.count(css(".mistake")) == 0
  }

  expect claims_shown(tab) == ["Thistle", "$660.50"]
}

test "a fare is read in the traveler's language" {
  (language, typed, owed) = each(("en", "1,200", "$1,450"), ("de", "410,50", "$660.50"))
  tab = open_blank_tab()
  tab.set_language(language)
  tab.visit("/?step=happened")
  tab.store(:local, "trip", json.encode(with_fare(310_00)))
  tab.type(fare_label, typed)
  expect claims_shown(tab) == ["Thistle", owed]
}

test "two tabs show the fare that was last typed in either" {
  (first, second) = (open_trip(with_fare(310_00), "happened"), open_tab("/?step=happened"))
  first.type(fare_label, "41x")
  expect second.value(fare_label) == "41x"
  second.type(fare_label, "410")
  expect first.value(fare_label) == "410.00" and first.count(css(".mistake")) == 0
  expect claims_shown(first) == ["Thistle", "$660"]
}

test "giving up over an hour early has to be confirmed" {
  (fate, when) = (each(Fate.canceled, Fate.bumped), each("08:00", "07:59"))
  tab = open_trip(in_edinburgh(fate, when), "findings")
  if when == "07:59" {
    expect tab.has_text(css(".to-do p"), "Leg 1, when you gave up: This is well before")
    tab.click("Correct")
    tab.click("The date is right")
    tab.reload()
  }

  expect claims_shown(tab) == ["Thistle", "$560"]
  expect tab.screen().contains("minutes before the booked departure")
}

fn in_amsterdam(when: Str) -> Trip {
  var answers = booked_on_at("16:00", "18:15")
  disrupt(edit answers.legs[0], :delayed, "15:00", "17:30", reason: :technical)
  give_up(edit answers.legs[1], :missed, when, 150_00)
  pay(edit answers, 28_00, 2, "18:00")
  answers
}

test "giving up after a missed connection is charged to the delay, and compensated once" {
  var answers = in_amsterdam("22:00")
  (link, has_guarantee, owed) = each(
    (Link.together, false, "$578"),
    (Link.separate, false, "$400"),
    (Link.separate, true, "$578"),
    (Link.unsure, true, "$578"),
  )
  (answers.legs[1].link, answers.has_guarantee) = (link, has_guarantee)
  tab = open_trip(answers, "findings")
  expect tab.texts(css(".verdict h2"))
    == ["You gave up in Amsterdam. It goes back to Thistle's 6 h delay into Amsterdam."]
  expect claims_shown(tab) == ["Thistle", owed]
  expect tab.count(css(".facts")) == 0
}

test "the findings say where the one compensation is claimed" {
  var answers = Trip { ..in_amsterdam("22:00"), has_guarantee: true }
  answers.legs[1].link = :separate
  expect open_trip(answers, "findings").texts(css(".outcome"))[0]
    == "This booking ended 360 minutes late. A delay is paid for once, and this one is claimed for giving up in Amsterdam."
}

test "nobody can give up at a stop before they came in" {
  tab = open_trip(in_amsterdam("17:29"), "happened")
  expect tab.texts(css("#leg-2 .mistake")) == ["You hadn't arrived here yet. Check the date."]
  expect not tab.is_visible("The date is right") and tab.count(css(".flaps")) == 0
  tab.type("When you stopped waiting, time", "17:30")
  expect claims_shown(tab) == ["Thistle", "$400"]
}

test "what comes after giving up counts for nothing, and is back once that's undone" {
  set_time_limit(120s)
  var answers = booked_on_at("16:00", "18:15")
  disrupt(edit answers.legs[0], :canceled, "10:00", "15:00", reason: :technical)
  disrupt(edit answers.legs[1], :canceled, "20:00", "22:15", reason: :crew)
  bristol = stop_in(edit answers, 0, "Bristol", "11:00", "13:00")
  pay(edit answers, 9_00, bristol, "12:00")
  pay(edit answers, 28_00, 2, "18:00")
  answers.receipts[1].what = "Dinner"
  tab = open_trip(answers, "happened")
  choose(tab, "#leg-1", "Gave up the trip")
  tab.type("When you stopped waiting, time", "13:00")
  for key in ["3", "1", "0", ".", "0", "5"] { tab.press_in(fare_label, key) }
  expect claims_shown(tab) == ["Thistle", "$560.05"]
  expect tab.count(css(".facts")) == 0

  go_to(tab, "Receipts")
  unpaid = "Nobody: you never reached this stop"
  expect tab.texts(css(".what small, td.payer"))
    == ["Bristol, 12:00", unpaid, "Amsterdam, 18:00", unpaid]
  tab.click("Edit Dinner")
  expect tab.texts(css("dialog option"))
    == ["Not sure", "Edinburgh (before leg 1)", "Amsterdam (before leg 2), never reached"]
  tab.click("Save")

  tab.reload()
  go_to(tab, "What happened")
  choose(tab, "#leg-1", "Went on to the next stop")
  expect claims_shown(tab) == ["Thistle", "$9", "Meridian", "$278"]
}
