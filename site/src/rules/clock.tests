fn on_day(
  day: time.DayNumber,
  hour: time.Hour,
  minute: time.MinuteOrSecond,
  offset: time.Offset = 0,
) -> When {
  When { day, minute: hour * 60 + minute, offset }
}

test "an overnight flight from New York to London takes seven hours" {
  expect elapsed(on_day(0, 22, 30, offset: -300), on_day(1, 10, 30)) == 420
}

test "a flight over the date line lands the day before it leaves" {
  expect elapsed(on_day(1, 10, 0, offset: 780), on_day(0, 19, 45, offset: -600)) == 525
}

test "the later time isn't always the one with the later face" {
  (kathmandu, london) = (on_day(0, 14, 0, offset: 345), on_day(0, 9, 0))
  expect later(kathmandu, london) == london
}

test "a night is counted when the clock reaches three" {
  expect nights_between(on_day(0, 20, 0), on_day(1, 2, 59)) == 0
  expect nights_between(on_day(0, 20, 0), on_day(1, 3, 0)) == 1
  expect nights_between(on_day(1, 0, 30), on_day(1, 9, 0)) == 1
  expect nights_between(on_day(1, 3, 0), on_day(1, 23, 0)) == 0
  expect nights_between(on_day(0, 20, 0), on_day(2, 9, 0)) == 2
}
