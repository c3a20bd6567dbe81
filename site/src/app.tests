import test_tabs { css, open_tab, role }
import ./driving {
  choose, claims_shown, enter_end, enter_first_leg, enter_time, go_to, letter_to, open_trip,
}
import ./interview/samples { Sample }
import ./interview/trip { Course, place }
import ./interview/via_amsterdam { booked_on_at }

with test_tabs

test "the trip in README.md earns the claim that it gives" {
  set_time_limit(120s)
  tab = open_tab("/")
  tab.click("Start with my trip")
  enter_end(tab, "#leg-1 .from", "Edinburgh", "2026-11-12 09:00")
  enter_end(tab, "#leg-1 .to", "Amsterdam", "2026-11-12 11:30")
  tab.type("Carrier", "Thistle")
  tab.type("Booking reference", "TH1")
  tab.click("Add the next leg")
  tab.type(css("#leg-2 .from [type=time]"), "13:00")
  enter_end(tab, "#leg-2 .to", "Rome", "2026-11-12 15:15")
  tab.type(css("#leg-2 .carrier input"), "Meridian")
  tab.click("One booking")

  go_to(tab, "What happened")
  choose(tab, "#leg-1", "Delayed")
  tab.type(css(".reason select"), "Technical fault")
  tab.type("When you left Edinburgh, time", "12:00")
  tab.type("When you reached Amsterdam, time", "14:30")
  choose(tab, "#leg-2", "I missed it")
  enter_time(tab, "#leg-2 .from", "2026-11-13 07:00")
  tab.type("When you reached Rome, time", "09:15")

  go_to(tab, "Receipts")
  tab.click("Add a receipt")
  tab.click("Lodging")
  tab.type("Amount in US dollars", "140")
  tab.type("Where you were waiting", "Amsterdam (before leg 2)")
  tab.type("When you checked in, time", "21:00")
  tab.click("Save")

  go_to(tab, "Findings")
  expect tab.texts(css(".verdict h2"))
    == ["You reached Rome 18 h late. It goes back to Thistle's 3 h delay into Amsterdam."]
  expect claims_shown(tab) == ["Thistle", "$740"]
  expect tab.texts(css(".items b")) == ["$600", "$140"] and tab.count(css(".facts")) == 0
  expect letter_to(tab, "Thistle").contains("Please pay me $740:")
}

test "a leg shows its true length, and is still there after a reload" {
  tab = open_tab("/?step=booked")
  enter_first_leg(tab)
  tab.reload()
  expect tab.value(css(".to [role=combobox]")) == "London Heathrow"
  expect tab.texts(css(".length")) == ["7 h · UTC−5 to UTC"]
}

// It finds the fields by itself, so that one that's added later is tried too.
test "every text field saves what's typed in it at once, whether or not that makes sense" {
  set_time_limit(120s)
  var answers = Sample.two_tickets.trip()
  answers.remove_leg(2)
  (answers.legs[0].fate, answers.legs[0].fare) = (:canceled, 310_00)
  answers.legs[0].gave_up = answers.legs[0].left
  answers.add_stop(1)
  (step, course) = each(
    ("booked", Course.went_on),
    ("happened", Course.went_on),
    ("happened", Course.gave_up),
    ("claims", Course.gave_up),
  )
  answers.legs[0].course = course
  tab = open_trip(answers, step)
  labels = tab.texts(css("label:has(input:is(:not([type]), [type=text]))"))
  expect not labels.is_empty()
  for label in labels {
    for typed in ["410.25", "41x"] {
      tab.type(label, typed)
      tab.reload()
      expect tab.value(label) == typed
    }
  }
}

test "forgetting that a flight lands the next day is pointed out" {
  tab = open_tab("/?step=booked")
  enter_first_leg(tab)
  expect tab.count(css(".mistake")) == 0
  enter_time(tab, ".to", "2026-01-10 10:30")
  expect tab.has_text(css(".to .mistake"), "Was it the next day?")
}

test "a place that the page doesn't know is given a zone by hand" {
  tab = open_tab("/?step=booked")
  enter_first_leg(tab)
  tab.type(css(".to [role=combobox]"), "Berge")
  expect tab.count(css(".length")) == 0
  tab.type(css(".zone select"), "Oslo (Europe/Oslo)")
  tab.press_in(css(".to input[role=combobox]"), "n")
  expect tab.value(css(".to input[role=combobox]")) == "Bergen"
  expect tab.texts(css(".length")) == ["6 h · UTC−5 to UTC+1"]
}

test "a second leg goes on from the first, and is removed only after a question" {
  tab = open_tab("/?step=booked")
  enter_first_leg(tab)
  tab.click("Add the next leg")
  tab.type(css("#leg-2 .from [type=time]"), "12:05")
  enter_end(tab, "#leg-2 .to", "Rome", "2026-01-11 15:35")
  expect tab.is_visible("1 h 35 min between them")
  tab.click("Remove leg 1")
  tab.click("Cancel")
  expect tab.count(css(".ticket")) == 2
  tab.click("Remove leg 1")
  tab.click("Remove")
  expect tab.texts(css(".length")) == ["2 h 30 min · UTC to UTC+1"]
}

test "each leg shows how late it was, and how much time was left to catch it" {
  tab = open_trip(Sample.nine_hours.trip(), "happened")
  expect tab.texts(css(".ticket .badge")) == ["3 h 10 min late", "1 h 15 min late", "9 h late"]
  expect tab.texts(css("#leg-3 .schedule"))
    == ["Meridian MD 615 · booked Thu 12 Nov 22:15 to Thu 12 Nov 23:25"]
  expect tab.texts(css(".standing")) == [
    "You reached Amsterdam 3 h 50 min before this leg was due to leave.",
    "You reached Reykjavík 15 min before this leg was due to leave.",
  ]
}

test "changing an answer and changing it back loses no times" {
  tab = open_trip(Sample.two_tickets.trip(), "happened")
  choose(tab, "#leg-2", "On time")
  expect tab.has_text(css("#leg-2 .mistake"), "Did you miss it?")
  choose(tab, "#leg-2", "I missed it")
  expect tab.texts(css("#leg-2 .badge")) == ["11 h 30 min late"]
}

test "a time that came twice is asked about" {
  tab = open_trip(Sample.clock_change.trip(), "happened")
  tab.type(css("#leg-2 .to [type=time]"), "01:30")
  expect tab.has_text(css("#leg-2 .mistake"), "came twice")
  tab.type(css("#leg-2 .to select"), "Before the clocks went back")
  expect tab.texts(css("#leg-2 .badge")) == ["2 h 10 min late"]
  tab.type(css("#leg-2 .to select"), "After the clocks went back")
  expect tab.texts(css("#leg-2 .badge")) == ["3 h 10 min late"]
}

test "the browser's Back returns to the step before" {
  tab = open_tab("/?step=booked")
  tab.click("Next: What happened")
  expect tab.texts(css("h1")) == ["What happened at each stop?"]
  tab.back()
  expect tab.texts(css("h1")) == ["What did you book?"]
}

test "every screen fits a phone" {
  set_time_limit(120s)
  tab = open_trip(Sample.nine_hours.trip(), "booked")
  tab.resize(360, 740)
  for step in ["", "booked", "happened", "receipts", "findings", "claims"] {
    tab.visit("/?step={step}")
    expect not tab.overflows_horizontally(css("html"))
  }
}

test "two tabs keep each other's answers" {
  first = open_trip(Sample.two_tickets.trip(), "booked")
  second = open_tab("/?step=booked")
  first.click("Remove leg 2")
  second.type(css("#leg-1 .carrier input"), "Tern")
  second.click("Insert a leg before leg 1")
  first.click("Remove")
  expect second.count(css(".ticket")) == 2
  expect first.value(css("#leg-2 .carrier input")) == "Tern"
}

test "a receipt that's left open isn't saved over one in a trip that another tab has opened" {
  first = open_trip(Sample.nine_hours.trip(), "receipts")
  first.click("Edit Breakfast")
  open_tab("/").click("Two tickets, one missed train")
  first.click("Save")
  expect first.texts(css(".what b")) == ["Lunch", "Dinner", "Station hotel"]
  expect first.is_visible("Nothing was changed, since another tab has opened a different trip.")
}

test "nothing that's begun on one trip is finished on another" {
  set_time_limit(120s)
  (step, begin, finish) = each(
    ("booked", "Remove leg 2", "Remove"),
    ("receipts", "Add a receipt", "Save"),
    ("receipts", "Edit Airport hotel", "Save"),
    ("receipts", "Remove Breakfast", "Undo"),
  )
  first = open_trip(Sample.nine_hours.trip(), step)
  first.click(begin)
  if finish == "Save" { first.type("Amount in US dollars", "5") }

  second = open_tab("/")
  second.click("Two tickets, one missed train")
  if finish == "Undo" { second.click("Replace") }
  opened = second.stored(:local, "trip")
  if first.is_visible(finish) { first.click(finish) }
  expect first.stored(:local, "trip") == opened
}

test "a removed leg's receipts leave the claims, and are asked about" {
  tab = open_trip(Sample.nine_hours.trip(), "booked")
  tab.click("Remove leg 1")
  tab.click("Remove")
  tab.visit("/?step=claims")
  expect tab.texts(css(".owed")) == ["$821.80"]
  expect tab.texts(css(".facts b")) == ["Where and when did you pay for “Breakfast”?"]
}

test "a gap between legs holds back the claims until it's put right" {
  tab = open_trip(Sample.nine_hours.trip(), "booked")
  tab.type(css("#leg-2 .from [role=combobox]"), "Madrid")
  tab.visit("/?step=claims")
  expect tab.count(css(".claim")) == 0
  tab.click("Correct")
  expect tab.texts(css("#leg-2 .from .mistake"))
    == ["The leg before ends in Amsterdam. Check the place, or insert the leg between them."]
  tab.type(css("#leg-2 .from [role=combobox]"), "Amsterdam")
  tab.visit("/?step=claims")
  expect tab.texts(css(".owed")) == ["$264.50", "$821.80"]
}

test "a leg out of Munich can't follow one into Frankfurt" {
  var answers = booked_on_at("13:00", "15:15")
  (answers.legs[0].to, answers.legs[1].from) = (place("Frankfurt"), place("Munich"))
  tab = open_trip(answers, "claims")
  expect tab.texts(css(".to-do p")) == [
    "Leg 2, where it starts: The leg before ends in Frankfurt. Check the place, or insert the leg between them.",
  ]
  expect tab.count(css(".total, .claim")) == 0
}

test "random use doesn't break the page" {
  set_time_limit(120s)
  step = each("booked", "happened", "receipts", "claims")
  open_trip(Sample.nine_hours.trip(), step).run_random_steps(30)
}
