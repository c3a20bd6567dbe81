import ../rules/clock { elapsed }

fn minutes(start: Str, start_zone: Str, end: Str, end_zone: Str) -> Int {
  elapsed(stamp(start).resolve(start_zone), stamp(end).resolve(end_zone))
}

test "minutes are exact across zones, midnight and the date line" {
  expect minutes("2026-01-10 22:30", "America/New_York", "2026-01-11 10:31", "Europe/London") == 421
  expect minutes("2026-01-10 23:50", "Asia/Kolkata", "2026-01-11 01:50", "Asia/Kathmandu") == 105
  expect minutes("2026-01-01 10:00", "Pacific/Auckland", "2025-12-31 19:45", "Pacific/Honolulu")
    == 525
}

test "New York is four hours behind London in the weeks when only it has changed its clocks" {
  expect minutes("2026-03-14 22:30", "America/New_York", "2026-03-15 09:30", "Europe/London") == 420
}

test "the hour that the clocks skip takes no time, and can't be entered" {
  expect minutes("2026-03-29 01:59", "Europe/Paris", "2026-03-29 03:00", "Europe/Paris") == 1
  expect stamp("2026-03-29 02:30").resolve("Europe/Paris") fails Unclear.skipped
}

test "a time that came twice is never guessed" {
  twice = stamp("2026-10-25 02:30")
  expect twice.is_repeated("Europe/Paris") and not twice.is_repeated("Europe/London")
  expect twice.resolve("Europe/Paris") fails Unclear.repeated
  first = Stamp { ..twice, pass: :first }.resolve("Europe/Paris")
  second = Stamp { ..twice, pass: :second }.resolve("Europe/Paris")
  expect elapsed(first, second) == 60
}

test "half an answer isn't a time" {
  expect stamp("2026-03-29").resolve("Europe/Paris") fails Unclear.blank
  expect stamp("2026-03-29 10:00").resolve("") fails Unclear.blank
  expect stamp("0020-03-29 10:00").resolve("Europe/Paris") fails Unclear.unlikely_year
}

test "years run from 2000 to 2099, and the clocks still change in the last of them" {
  expect minutes("2000-01-01 00:00", "Europe/London", "2099-12-31 23:59", "Europe/London")
    == 36525 * 1440 - 1
  expect minutes("2099-07-01 12:00", "Europe/London", "2099-07-01 12:00", "Africa/Accra") == 60
  expect stamp("1999-12-31 23:59").resolve("Europe/London") fails Unclear.unlikely_year
  expect stamp("2100-01-01 00:00").resolve("Europe/London") fails Unclear.unlikely_year
}
