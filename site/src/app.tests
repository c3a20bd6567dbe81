import test_tabs { css, open_tab, role }
import ./driving { enter_end, enter_first_leg, enter_time }

with test_tabs

test "a leg shows its true length, and is still there after a reload" {
  tab = open_tab("/?step=booked")
  enter_first_leg(tab)
  tab.reload()
  expect tab.value(css(".to [role=combobox]")) == "London Heathrow"
  expect tab.texts(css(".length")) == ["7 h · UTC−5 to UTC"]
}

test "forgetting that a flight lands the next day is pointed out" {
  tab = open_tab("/?step=booked")
  enter_first_leg(tab)
  expect tab.count(css(".mistake")) == 0
  enter_time(tab, ".to", "2026-01-10 10:30")
  expect tab.has_text(css(".to .mistake"), "Was it the next day?")
}

test "a place that the page doesn't know is given a zone by hand" {
  tab = open_tab("/?step=booked")
  enter_first_leg(tab)
  tab.type(css(".to [role=combobox]"), "Berge")
  expect tab.count(css(".length")) == 0
  tab.type(css(".zone select"), "Oslo (Europe/Oslo)")
  tab.press_in(css(".to input[role=combobox]"), "n")
  expect tab.value(css(".to input[role=combobox]")) == "Bergen"
  expect tab.texts(css(".length")) == ["6 h · UTC−5 to UTC+1"]
}

test "a second leg goes on from the first, and is removed only after a question" {
  tab = open_tab("/?step=booked")
  enter_first_leg(tab)
  tab.click("Add the next leg")
  tab.type(css("#leg-2 .from [type=time]"), "12:05")
  enter_end(tab, "#leg-2 .to", "Rome", "2026-01-11 15:35")
  expect tab.is_visible("1 h 35 min between them")
  tab.click("Remove leg 1")
  tab.click("Cancel")
  expect tab.count(css(".ticket")) == 2
  tab.click("Remove leg 1")
  tab.click("Remove")
  expect tab.texts(css(".length")) == ["2 h 30 min · UTC to UTC+1"]
}
