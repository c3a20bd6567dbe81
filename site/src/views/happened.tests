import test_tabs { BrowserTab, css, open_tab }
import ../driving { claims_shown, enter_time, go_to, open_trip }
import ../interview/trip { Trip }
import ../interview/via_amsterdam { booked_on_at, disrupt }
import ../rules/journey { Fate }

with test_tabs

// Thistle's 20:00 was canceled, and its replacement is entered for 07:00 that same day. This is
// how the page saved such a trip before it had confirmations.
const saved_earlier = `{"traveler":"","legs":[{"id":1,"carrier":"Thistle","service":"",`
  + `"reference":"","link":"unsure","from":{"name":"Edinburgh","zone":"Europe/London"},`
  + `"to":{"name":"Amsterdam","zone":"Europe/Amsterdam"},`
  + `"due_out":{"date":"2026-11-12","time":"20:00:00","pass":"unchosen"},`
  + `"due_in":{"date":"2026-11-12","time":"22:30:00","pass":"unchosen"},`
  + `"fate":"canceled","reason":"crew","replacement":"",`
  + `"left":{"date":"2026-11-12","time":"07:00:00","pass":"unchosen"},`
  + `"arrived":{"date":"2026-11-12","time":"09:30:00","pass":"unchosen"}}],`
  + `"receipts":[],"has_guarantee":false,"last_id":1,"serial":0}`

const question =
  "This is well before the booked departure. Is the date right, or was it the next day?"

fn open_early_replacement(step: Str) -> BrowserTab {
  tab = open_tab("/?step={step}")
  tab.store(:local, "trip", saved_earlier)
  tab
}

test "an early replacement holds back the findings until its date is corrected" {
  tab = open_early_replacement("findings")
  expect tab.count(css(".verdict")) == 0
  expect tab.texts(css(".to-do p"))
    == ["Leg 1, when you left: {question}", "Leg 1, when you arrived: {question}"]
  tab.click(css(".to-do li:first-child button"))
  expect tab.has_text(css(".from .mistake"), question)
    and tab.has_text(css(".to .mistake"), question)
  enter_time(tab, ".from", "2026-11-13 07:00")
  enter_time(tab, ".to", "2026-11-13 09:30")
  go_to(tab, "Claims")
  expect tab.texts(css(".claim h2, .owed, .items small"))
    == ["Thistle", "$600", "660 minutes late into Amsterdam"]
}

test "a confirmed date outlasts a reload, but not a change of the time" {
  tab = open_early_replacement("happened")
  tab.click("Both dates are right")
  expect tab.count(css(".mistake")) == 0 and tab.is_focused(css("#leg-1"))
  tab.reload()
  go_to(tab, "Findings")
  expect tab.texts(css(".verdict h2")) == ["You reached Amsterdam 13 h early."]
  go_to(tab, "Claims")
  expect tab.count(css(".claim")) == 0 and tab.attribute(css(".flaps"), "aria-label") == "$0"

  go_to(tab, "What happened")
  tab.type(css(".from [type=time]"), "06:00")
  expect tab.texts(css(".from .mistake")) == [question]
  tab.click("The date is right")
  expect tab.count(css(".mistake")) == 0
}

test "a replacement is asked about from 61 minutes early" {
  (left, is_asked) = each(("19:00", false), ("18:59", true))
  tab = open_early_replacement("happened")
  tab.type(css(".from [type=time]"), left)
  tab.type(css(".to [type=time]"), "21:30")
  expect tab.is_visible(question) == is_asked and tab.is_visible("The date is right") == is_asked
  go_to(tab, "Findings")
  expect tab.is_visible("You reached Amsterdam 1\u{a0}h early.") != is_asked
}

test "a confirmation reaches another tab, and doesn't cover a time that's entered there" {
  (first, second) = (open_early_replacement("happened"), open_tab("/?step=happened"))
  first.click("Both dates are right")
  expect second.count(css(".mistake")) == 0
  second.type(css(".to [type=time]"), "09:45")
  expect first.texts(css(".to .mistake")) == [question]
}

fn moved_earlier(fate: Fate, left: Str, arrived: Str) -> Trip {
  var answers = booked_on_at("13:00", "15:15")
  disrupt(edit answers.legs[0], fate, left, arrived, reason: :technical)
  disrupt(edit answers.legs[1], :canceled, "22:00", "2026-11-13 00:15", reason: :crew)
  answers
}

test "an earlier flight after an overbooking or a delay holds back the claims until it's confirmed" {
  tab = open_trip(moved_earlier(each(Fate.bumped, Fate.delayed), "07:30", "10:00"), "happened")
  expect claims_shown(tab) == []
  expect tab.texts(css(".to-do p")) == ["Leg 1, when you left: {question}"]
  tab.click("Correct")
  tab.click("The date is right")
  expect claims_shown(tab) == ["Meridian", "$600"]
  tab.reload()
  expect tab.texts(css(".claim h2, .owed, .items small"))
    == ["Meridian", "$600", "540 minutes late into Rome"]

  go_to(tab, "What happened")
  tab.type("When you left Edinburgh, time", "07:15")
  expect tab.texts(css(".mistake")) == [question] and tab.is_visible("The date is right")
  expect claims_shown(tab) == []
}

test "one that's only an hour earlier needs no confirming" {
  tab = open_trip(moved_earlier(each(Fate.bumped, Fate.delayed), "08:00", "10:30"), "happened")
  expect claims_shown(tab) == ["Meridian", "$600"]
}

test "an earlier flight after a missed one is refused, and can't be confirmed" {
  tab = open_trip(moved_earlier(:missed, "07:30", "10:00"), "happened")
  expect tab.texts(css(".mistake"))
    == ["This is well before the booked departure. Was it the next day?"]
  expect not tab.is_visible("The date is right") and claims_shown(tab) == []
}
