// How times, spans and money are written. The letters use these too, so they don't vary by device.
import time
import ../rules/clock { When }
import ../rules/prices { Foreign, Price, Rate }

const weekdays: List<Text> = ["Mon", "Tue", "Wed", "Thu", "Fri", "Sat", "Sun"]

pub fn money(cents: Int) -> Text {
  dollars = "${(cents / 100).with_commas()}"
  if cents % 100 == 0 { dollars } else { "{dollars}.{(cents % 100).zero_pad(2)}" }
}

// This is none while a rate is missing.
pub fn in_dollars(price: Price) -> Text? { money(try price.worth()) }

pub fn as_printed(paid: Foreign) -> Text { "{paid.currency} {sum_digits(paid).with_commas()}" }

pub fn sum_digits(paid: Foreign) -> Text { trim_zeros(paid.sum.text(), paid.decimals) }

pub fn rate_digits(rate: Rate) -> Text { trim_zeros(rate.text(), 2) }

fn trim_zeros(digits: Str, fewest_decimals: Size) -> Text {
  trimmed = digits.without_trailing_zeros()
  (whole, fraction) = trimmed.cut('.')
  decimals = (fraction else "").pad_end(fewest_decimals, fill: '0')
  if decimals.is_empty() { whole } else { "{whole}.{decimals}" }
}

// The length of a span, whichever way it runs.
pub fn span(minutes: Int) -> Text {
  match (minutes.abs() / 60, minutes.abs() % 60) {
    (0, rest) => "{rest} min"
    (hours, 0) => "{hours} h"
    (hours, rest) => "{hours} h {rest} min"
  }
}

pub fn lateness(minutes: Int) -> Text {
  if minutes == 0 {
    "on time"
  } else if minutes > 0 {
    "{span(minutes)} late"
  } else {
    "{span(minutes)} early"
  }
}

// Keeps each number of a span on the same line as its unit.
pub fn unbroken(written: Str) -> Text {
  written.replace(" h", "\u{a0}h").replace(" min", "\u{a0}min")
}

pub fn from_departure(minutes: Int) -> Text {
  side = if minutes < 0 { "before" } else { "after" }
  "{minutes.abs().with_noun("minute", "minutes")} {side} the booked departure"
}

pub fn listed(names: [Text]) -> Text {
  if names.size < 2 { return names.join("") }
  "{names[..names.size - 1].join(", ")} and {names[names.size - 1]}"
}

pub fn hour(when: When) -> Text {
  "{(when.minute / 60).zero_pad(2)}:{(when.minute % 60).zero_pad(2)}"
}

pub fn weekday(date: time.Date) -> Text { weekdays[date.weekday() - 1] }

pub fn day(when: When) -> Text {
  date = time.Date.from_day_number(when.day)
  "{weekday(date)} {date.day} {time.month_names[date.month - 1].first_bytes(3)}"
}

pub fn offset(when: When) -> Text {
  if when.offset == 0 { return "UTC" }
  sign = if when.offset < 0 { "−" } else { "+" }
  (hours, minutes) = (when.offset.abs() / 60, when.offset.abs() % 60)
  if minutes == 0 { "UTC{sign}{hours}" } else { "UTC{sign}{hours}:{minutes.zero_pad(2)}" }
}

pub fn in_full(when: When) -> Text {
  "{hour(when)} on {day(when)} {time.Date.from_day_number(when.day).year} ({offset(when)})"
}

expect [0, 5, 250_00, 1086_30].map(money) == ["$0", "$0.05", "$250", "$1,086.30"]
expect [0, -5, 540, 61].map(lateness) == ["on time", "5 min early", "9 h late", "1 h 1 min late"]
expect [Rate(1.3), Rate(100), Rate(0.0000625)].map(rate_digits) == ["1.30", "100.00", "0.0000625"]
expect listed(["Oslo", "Bern", "Rome"]) == "Oslo, Bern and Rome"
expect in_full(When { day: 0, minute: 65, offset: -210 }) == "01:05 on Thu 1 Jan 1970 (UTC−3:30)"
