import ./fixtures { at, late, leg, stop_from }

fn allowed(kind: Expense, start: Int, minutes: Int) -> Int? {
  forced_wait([late(leg("A", start), :delayed, minutes)], :booked(0))?.allowance(kind)
}

test "meals begin at two hours, and grow with each four hours begun" {
  expect [119, 120, 240, 241].filter_map(minutes => allowed(:meal, 0, minutes))
    == [0, 30_00, 30_00, 60_00]
}

test "lodging takes six hours and a night" {
  expect allowed(:lodging, 23 * 60, 359) == 0
  expect allowed(:lodging, 23 * 60, 360) == 180_00
  expect allowed(:lodging, 8 * 60, 720) == 0
  expect allowed(:lodging, 23 * 60, 1800) == 360_00
}

test "a wait can't begin before the traveler has come in" {
  legs = [late(leg("A", 0), :delayed, 300), late(leg("B", 200), :missed, 500)]
  wait = forced_wait(legs, :booked(1)) else panic("both of its ends are known")
  expect wait.minutes() == 340
  expect [359, 360, 700, 701].map(minute => wait.includes(at(minute))) == [false, true, true, false]
}

test "a purchase counts from two hours before the booked time" {
  wait =
    forced_wait([late(leg("A", 600), :delayed, 300)], :booked(0)) else panic("its end is known")
  expect wait.includes(at(480)) and not wait.includes(at(479))
}

test "an unbooked stop is a wait from arrival to departure, with no notice before it" {
  legs = [Leg { ..leg("A", 0), stops: [stop_from(10, 20), stop_from(100, 400)] }]
  wait = forced_wait(legs, :unbooked(0, 1)) else panic("both of its ends are known")
  expect wait.minutes() == 300
  expect [99, 100, 400, 401].map(minute => wait.includes(at(minute))) == [false, true, true, false]
}
