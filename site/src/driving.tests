// Steps that the page tests share.
import json
import test_tabs { BrowserTab, css, open_tab }
import ./interview/trip { Trip }

// Fills in a date and a time, which are given as in "2026-03-09 14:05".
pub fn enter_time(tab: BrowserTab, within: Str, written: Str) {
  (date, time) = written.cut(' ')
  tab.type(css("{within} [type=date]"), date)
  tab.type(css("{within} [type=time]"), time else "")
}

pub fn enter_end(tab: BrowserTab, within: Str, place: Str, written: Str) {
  tab.type(css("{within} [role=combobox]"), place)
  tab.press("enter")
  enter_time(tab, within, written)
}

// An overnight flight of seven hours.
pub fn enter_first_leg(tab: BrowserTab) {
  enter_end(tab, "#leg-1 .from", "jfk", "2026-01-10 22:30")
  enter_end(tab, "#leg-1 .to", "heath", "2026-01-11 10:30")
  tab.type(css("#leg-1 .carrier input"), "Gannet")
}

pub fn open_trip(answers: Trip, step: Str) -> BrowserTab {
  tab = open_tab("/?step={step}")
  tab.store(:local, "trip", json.encode(answers))
  tab
}

pub fn choose(tab: BrowserTab, within: Str, answer: Str) {
  tab.click(css("{within} .choice", text: answer))
}

pub fn go_to(tab: BrowserTab, step: Str) { tab.click(css(".step-name", text: step)) }

// Each claim's carrier, and then its sum.
pub fn claims_shown(tab: BrowserTab) -> List<Text> {
  go_to(tab, "Claims")
  tab.texts(css(".claim h2, .claim .owed"))
}

pub fn letter_to(tab: BrowserTab, carrier: Str) -> Text {
  go_to(tab, "Claims")
  tab.click("Read the letter to {carrier}")
  letter = tab.texts(css(".letter")).join("")
  tab.click("Close")
  letter
}
