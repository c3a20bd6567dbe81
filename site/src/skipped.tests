// Skipping booked stops, as the page shows it.
// The booked times and the ids are in interview/via_amsterdam.tests.
import test_tabs { css }
import ./driving { choose, claims_shown, go_to, letter_to, open_trip }
import ./interview/trip { Trip }
import ./interview/via_amsterdam {
  booked_on_at, booked_on_to_athens, disrupt, pay, stop_in, straight_to_rome, with_lunch,
}
import ./rules/journey { Fate, Link }

with test_tabs

test "someone who's flown past their connection is compensated where they landed" {
  var answers = straight_to_rome(booked_on_at("13:00", "15:15"), "18:00", "22:15")
  (fate, trouble) = each((Fate.canceled, "cancellation"), (Fate.delayed, "delay"))
  answers.legs[0].fate = fate
  tab = open_trip(answers, "happened")
  expect tab.count(css("#leg-2 button, .fare")) == 0
  expect tab.texts(css(".ticket .badge")) == ["7 h late into Rome"]
  expect not tab.screen().contains("reached Amsterdam")
  go_to(tab, "Findings")
  expect tab.texts(css(".verdict h2"))
    == ["You reached Rome 7 h late. It goes back to Thistle's {trouble} in Edinburgh."]
  expect tab.has_text(css(".chain p"), "a technical fault. You skipped Amsterdam.")
  expect claims_shown(tab) == ["Thistle", "$420"]
  expect tab.is_visible("420 minutes late into Rome") and tab.count(css(".facts")) == 0
  expect letter_to(tab, "Thistle").contains(
    "to reach Amsterdam at 11:30 on Thu 12 Nov 2026 (UTC+1). It was {fate.name} because of a technical fault."
      + " I left at 18:00 on Thu 12 Nov 2026 (UTC). I skipped Amsterdam to go to Rome, where I was due at 15:15 on Thu 12 Nov 2026 (UTC+1)."
      + " I arrived in Rome at 22:15"
  )
}

test "a skipped leg's answer changes no claim, and is back when the skip is undone" {
  var answers = with_lunch(booked_on_at("13:00", "15:15"))
  disrupt(edit answers.legs[0], :canceled, "18:00", "20:30", reason: :technical)
  disrupt(edit answers.legs[1], :canceled, "05:00", "04:00", reason: :crew)
  tab = open_trip(answers, "happened")
  expect tab.texts(css("#leg-2 .course button")) == ["Went on to the next stop", "Gave up the trip"]
  choose(tab, "#leg-1", "Skipped a booked stop")
  expect tab.value("When you reached Rome, time") == ""
  tab.type("When you reached Rome, time", "22:15")
  expect claims_shown(tab) == ["Thistle", "$420"]

  tab.reload()
  go_to(tab, "What happened")
  choose(tab, "#leg-1", "Went on to the next stop")
  expect tab.texts(css("#leg-2 [aria-pressed=true]"))[0] == "Canceled"
  expect tab.value(css("#leg-2 .reason select")) == "crew"
  expect tab.value("When you reached Amsterdam, time") == "20:30"
}

test "the connection after a skip is judged as usual" {
  (arrived, owed) = each(("16:16", "$760"), ("16:15", "$20"))
  var answers = straight_to_rome(booked_on_to_athens(), "12:30", arrived)
  disrupt(edit answers.legs[2], :missed, "2026-11-13 07:00", "2026-11-13 10:00")
  pay(edit answers, 140_00, 3, "20:00", kind: :lodging)
  tab = open_trip(answers, "happened")
  expect tab.has_text(css("#leg-3 .standing"), "You reached Rome 4")
  expect claims_shown(tab) == ["Thistle", owed]
  expect tab.is_visible("840 minutes late into Athens") == (owed == "$760")
}

test "a question about the leg after a skip leads to that leg" {
  tab = open_trip(straight_to_rome(booked_on_to_athens(), "12:30", "16:16"), "claims")
  tab.click("Answer: What became of the leg from Rome to Athens?")
  expect tab.is_focused(css("#leg-3"))
}

test "several stops can be skipped, and the arrival is read on the clocks where it was" {
  tab = open_trip(straight_to_rome(booked_on_to_athens(), "12:30", "23:00"), "happened")
  tab.type("Where did you go instead?", "Athens (end of leg 3)")
  expect claims_shown(tab) == ["Thistle", "$270"]
  expect tab.is_visible("180 minutes late into Athens") and tab.count(css(".facts")) == 0
}

test "a skip to a leg that's been removed holds back the claims" {
  tab = open_trip(straight_to_rome(booked_on_at("13:00", "15:15"), "18:00", "22:15"), "booked")
  tab.click("Remove leg 2")
  tab.click("Remove")
  expect claims_shown(tab) == []
  tab.click("Correct")
  expect tab.has_text(css(".mistake"), "no longer in the booked journey")
  choose(tab, "#leg-1", "Went on to the next stop")
  expect claims_shown(tab) == ["Thistle", "$20"]
}

test "a leg that skips a stop can make one of its own" {
  (left, owed) = each(("17:30", "$445"), ("17:29", "$420"))
  var answers = straight_to_rome(booked_on_at("13:00", "15:15"), "14:00", "22:15")
  heathrow = stop_in(edit answers, 0, "London Heathrow", "15:30", left)
  pay(edit answers, 25_00, heathrow, "16:00")
  pay(edit answers, 7_00, 2, "14:00")
  tab = open_trip(answers, "findings")
  expect claims_shown(tab) == ["Thistle", owed]
  expect letter_to(tab, "Thistle").contains("I stopped in London Heathrow from 15:30")

  go_to(tab, "What happened")
  tab.click("Remove stop 1")
  expect claims_shown(tab) == ["Thistle", "$420"]
  go_to(tab, "Receipts")
  expect tab.texts(css("td.payer"))
    == ["Thistle", "Nobody: its stop was removed", "Nobody: you never reached this stop"]
}

fn past_amsterdam(link: Link, left: Str, arrived: Str) -> Trip {
  var answers = straight_to_rome(booked_on_at("16:00", "18:15"), left, arrived)
  (answers.legs[0].fare, answers.legs[1].link) = (120_00, link)
  answers
}

test "skipping past the end of a booking gives it up, with the guarantee or without" {
  (left, arrived, owed) = each(("18:00", "22:15", "$740"), ("12:00", "2026-11-13 04:00", "$390"))
  answers = Trip { ..past_amsterdam(:separate, left, arrived), has_guarantee: each(false, true) }
  tab = open_trip(answers, "happened")
  expect tab.value(css(".fare input")) == "120.00"
  go_to(tab, "Findings")
  expect tab.has_text(
    css(".outcome"),
    "Thistle refunds the unused fare of $120. Nobody answers for",
  )
  expect claims_shown(tab) == ["Thistle", owed]
  expect letter_to(tab, "Thistle")
    .contains("past the end of this booking, so I gave it up as I left")
}

test "skipping out of a booking early needs confirming, as giving it up does" {
  link = each(Link.separate, Link.together)
  var answers = past_amsterdam(link, "07:59", "12:00")
  fate = each(Fate.bumped, Fate.missed)
  answers.legs[0].fate = fate
  tab = open_trip(answers, "happened")
  expect tab.has_text(css(".from .mistake"), "well before the booked departure")
  can_confirm = link == :separate or fate == :bumped
  expect tab.is_visible("The date is right") == can_confirm
  if can_confirm {
    tab.click("The date is right")
    expect tab.count(css(".mistake")) == 0
    is_owed = link == :separate and fate == :bumped
    expect claims_shown(tab).join(" ") == if is_owed { "Thistle $370" } else { "" }
  }
}

test "while a skip turns on “Not sure”, only the receipts from before it are demanded" {
  tab = open_trip(past_amsterdam(:unsure, "18:00", "22:15"), "findings")
  expect tab.texts(css(".outcome"))
    == ["What's owed depends on whether your booking from Edinburgh went as far as Rome."]
  expect claims_shown(tab) == ["Thistle", "$20"]
  expect tab.texts(css(".claim .facts b, .claim .facts small")) == [
    "Were the legs into and out of Amsterdam on one booking?",
    "You could claim $270 in all if they were, and $740 if they weren't.",
  ]
  tab.click(css(".facts button"))
  choose(tab, "#link-2", "One booking")
  expect claims_shown(tab) == ["Thistle", "$270"]
}

test "a letter about a later leg cites its own booking, though that began with a skipped leg" {
  var answers = straight_to_rome(booked_on_to_athens(), "12:30", "16:00")
  (answers.legs[1].link, answers.legs[2].service) = (:separate, "AE 3")
  disrupt(edit answers.legs[2], :delayed, "20:00", "23:00", reason: :crew)
  tab = open_trip(answers, "findings")
  expect tab.texts(css(".booking header > *"))
    == ["Edinburgh → Amsterdam", "Booking 1, given up", "Amsterdam → Athens", "Booking 2"]
  expect claims_shown(tab) == ["Thistle", "$270", "Aegis", "$250"]
  expect tab.texts(css(".facts b")) == ["What was your booking's unused fare from Edinburgh?"]
  letter = letter_to(tab, "Aegis")
  expect letter.contains("for booking MD2.") and letter.contains("Aegis AE 3 was due")
}
