// Who answers for a broken connection, as the page shows it.
// The booked times and the ids are in interview/via_amsterdam.tests.
import test_tabs { css }
import ./driving { claims_shown, letter_to, open_trip }
import ./interview/trip { Trip }
import ./interview/via_amsterdam { booked_on_at, disrupt, pay }
import ./rules/charter { Reason }
import ./rules/journey { Fate, Link }

with test_tabs

fn missed_after_long_layover(arrived: Str) -> Trip {
  var answers = booked_on_at("16:00", "18:15")
  disrupt(edit answers.legs[0], :delayed, "12:00", arrived, reason: :technical)
  disrupt(edit answers.legs[1], :missed, "2026-11-13 07:00", "2026-11-13 09:15")
  pay(edit answers, 140_00, 2, "20:00", kind: :lodging)
  Trip { ..answers, has_guarantee: true }
}

test "the guarantee passes a delay on, however the legs were bought" {
  var answers = missed_after_long_layover("15:00")
  answers.legs[1].link = each(Link.together, Link.separate, Link.unsure)
  tab = open_trip(answers, "findings")
  expect tab.texts(css(".verdict h2"))
    == ["You reached Rome 15 h late. It goes back to Thistle's 3 h 30 min delay into Amsterdam."]
  expect tab.has_text(css("h4:has(.badge)"), "Thistle")
  expect tab.count(css(".line-travel.decisive")) == 2
  expect tab.texts(css(".chain p"))[1]
    == "You had 1 h to change, and the charter allows 1 h 30 min. So missing it was a knock-on effect of the leg from Edinburgh. Rerouted, you reached Rome 15 h late."
  expect claims_shown(tab) == ["Thistle", "$740"]
  expect tab.count(css(".facts")) == 0
}

test "one booking has no claim with the guarantee off, or with 90 minutes left" {
  (arrived, is_switched_off) = each(("15:00", true), ("14:30", false))
  tab = open_trip(missed_after_long_layover(arrived), "findings")
  if is_switched_off { tab.click("Apply the connection guarantee") }
  expect tab.has_text(css(".verdict h2"), "the missed departure in Amsterdam")
  expect not tab.screen().contains("absorbed")
  expect claims_shown(tab) == []
}

// Meridian's replacement leaves at 22:00, and the traveler has dinner while they wait for it.
fn rerouted_that_night(due_out: Str, due_in: Str, fate: Fate) -> Trip {
  var answers = booked_on_at(due_out, due_in)
  disrupt(edit answers.legs[1], fate, "22:00", "2026-11-13 00:15")
  pay(edit answers, 28_00, 2, "18:00")
  answers
}

fn missed_in_bad_weather(arrived: Str, due_out: Str, due_in: Str) -> Trip {
  var answers = rerouted_that_night(due_out, due_in, :missed)
  disrupt(edit answers.legs[0], :delayed, "09:01", arrived, reason: :weather)
  answers
}

test "a little bad weather doesn't excuse a connection that was sold too tight" {
  arrived = each("11:31", "12:00")
  tab = open_trip(missed_in_bad_weather(arrived, "12:00", "14:15"), "findings")
  expect tab.texts(css(".verdict h2")) == [
    "You reached Rome 10 h late. It goes back to the connection in Amsterdam, which was sold too tight.",
  ]
  expect tab.has_text(css("h4:has(.badge)"), "Meridian")
  expect tab.texts(css(".chain p"))[1]
    == "The booking gave you 30 min to change, and the charter allows 45 min. So you missed it because the connection was sold too tight. Rerouted, you reached Rome 10 h late."
  expect not tab.screen().contains("on time")
  tab.click("The charter")
  expect not tab.screen().contains("on time")
  tab.click("Close")

  expect claims_shown(tab) == ["Meridian", "$628"]
  letter = letter_to(tab, "Meridian")
  expect letter.contains(
    "It allowed 30 min, where the charter asks for 45 min, and I reached Amsterdam at {arrived}"
  )
  expect letter.contains("$600 for reaching Rome 600 minutes late")
  expect not letter.contains("on time") and not tab.screen().contains("on time")
}

test "it's the weather's doing if it outlasted the layover, or if 45 minutes were booked" {
  (arrived, due_out, due_in) = each(("12:01", "12:00", "14:15"), ("11:31", "12:15", "14:30"))
  tab = open_trip(missed_in_bad_weather(arrived, due_out, due_in), "findings")
  expect tab.has_text(css("h4:has(.badge)"), "Thistle")
  expect claims_shown(tab) == ["Thistle", "$28"]
}

fn canceled_after_a_fault(left: Str, arrived: Str) -> Trip {
  var answers = rerouted_that_night("13:00", "15:15", :canceled)
  answers.legs[1].reason = :weather
  disrupt(edit answers.legs[0], :delayed, left, arrived, reason: :technical)
  answers
}

test "a canceled leg that was already lost is charged to the delay before it" {
  tab = open_trip(canceled_after_a_fault("12:00", "14:30"), "findings")
  expect tab.texts(css(".verdict h2"))
    == ["You reached Rome 9 h late. It goes back to Thistle's 3 h delay into Amsterdam."]
  expect tab.texts(css(".chain p"))[1]
    == "It was canceled because of the weather. But it counts as missed. You came in 1 h 30 min after it was due to leave. So missing it was a knock-on effect of the leg from Edinburgh. Rerouted, you reached Rome 9 h late."
  expect claims_shown(tab) == ["Thistle", "$628"]
  expect letter_to(tab, "Thistle").contains(
    "It was canceled because of the weather. But that late arrival came after it was due to leave"
  )
}

test "a lost leg's own reason doesn't count, even where it would pay more" {
  var answers = canceled_after_a_fault("12:00", "14:30")
  (answers.legs[0].reason, answers.legs[1].reason) =
    (:weather, each(Reason.technical, Reason.unknown))
  tab = open_trip(answers, "findings")
  expect claims_shown(tab) == ["Thistle", "$28"]
  expect tab.count(css(".facts")) == 0
}

test "a canceled leg is lost from the minute after it was due out" {
  (arrived, carrier, owed) = each(("13:00", "Meridian", "$28"), ("13:01", "Thistle", "$628"))
  tab = open_trip(canceled_after_a_fault("10:30", arrived), "findings")
  expect tab.has_text(css("h4:has(.badge)"), carrier)
  expect claims_shown(tab) == [carrier, owed]
}

test "nobody is named or charged for a canceled leg until the arrival before it is known" {
  tab = open_trip(canceled_after_a_fault("10:30", ""), "findings")
  expect tab.texts(css(".verdict h2"))
    == ["You reached Rome 9 h late. Say when you reached Amsterdam, to see which delay mattered."]
  expect tab.count(css("h4 .badge, .decisive")) == 0
  expect tab.texts(css(".chain p"))[1]
    == "It was canceled because of the weather. Who answers for it depends on when you reached Amsterdam. Rerouted, you reached Rome 9 h late."
  expect claims_shown(tab) == []
  expect tab.texts(css(".facts b")) == ["When did you reach Amsterdam?"]
}

test "on separate bookings, each carrier answers for its own leg" {
  var answers = canceled_after_a_fault("12:00", "14:30")
  answers.legs[1].link = :separate
  expect claims_shown(open_trip(answers, "findings")) == ["Thistle", "$250", "Meridian", "$28"]
}

test "nothing is demanded for a canceled leg while it turns on “Not sure”" {
  var answers = canceled_after_a_fault("12:00", "14:30")
  answers.legs[1].link = :unsure
  tab = open_trip(answers, "findings")
  expect tab.texts(css(".outcome"))[1]
    == "This booking ended 540 minutes late. Who answers depends on how you bought the leg from Amsterdam."
  expect claims_shown(tab) == ["Thistle", "$0"]
  expect tab.texts(css(".facts small"))
    == ["You could claim $628 in all if they were, and $278 if they weren't."]
}
