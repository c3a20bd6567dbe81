import ../samples { Sample }
import ../stamps { stamp }

fn typed(date: Str) -> Stamp { Stamp {}.with_typed_date(stamp(date).date) }

test "an arrival's date follows the departure's until it's set apart" {
  var answers = Trip {}
  answers.set_due_out(1, typed("2026-05-01"))
  expect answers.legs[0].due_in == stamp("2026-05-01")
  answers.set_due_in(1, typed("2026-05-01"))
  answers.set_due_out(1, typed("2026-05-02"))
  expect answers.legs[0].due_in == stamp("2026-05-02")
  answers.set_due_in(1, typed("2026-05-03"))
  for day in ["2026-05-01", "2026-05-03", "2026-05-04"] { answers.set_due_out(1, typed(day)) }
  expect answers.legs[0].due_in == typed("2026-05-03")
}

test "choosing another place to skip to moves no date that was typed, or that has a time" {
  (entered, before, after) = each(
    (Stamp { ..stamp("2026-11-12"), tie: :to_booking(2) }, "2026-11-13", "2026-11-15"),
    (Stamp { ..stamp("2026-11-12 23:00"), tie: :to_booking(2) }, "2026-11-12", "2026-11-14"),
    (Stamp { ..stamp("2026-11-13 23:00"), tie: :to_booking(2) }, "2026-11-13", "2026-11-15"),
    (typed("2026-11-12"), "2026-11-12", "2026-11-12"),
  )
  var answers = Sample.nine_hours.trip()
  (answers.legs[0].skipped_to, answers.legs[0].rejoined) = (2, entered)
  answers.set_due_in(3, typed("2026-11-13"))
  answers.skip_to(1, 3)
  expect answers.legs[0].rejoined.date == stamp(before).date
  answers.set_due_in(2, typed("2026-11-14"))
  answers.set_due_in(3, typed("2026-11-15"))
  expect answers.legs[0].rejoined.date == stamp(after).date
}

test "a date that's entered ahead of its time outlasts a change of fate" {
  var leg = copy Sample.two_tickets.trip().legs[1]
  leg.set_left(stamp("2026-09-19"))
  leg.set_fate(:canceled)
  expect leg.left == stamp("2026-09-19")
}

test "the real times start on the booked days, as they are when those times are first asked for" {
  var leg = LegAnswers { id: 1, due_out: stamp("2026-05-01"), due_in: stamp("2026-05-01") }
  leg.set_fate(:on_time)
  (leg.due_out, leg.due_in) = (stamp("2026-05-02 23:00"), stamp("2026-05-03 01:00"))
  leg.set_fate(:delayed)
  expect leg.left == Stamp { ..stamp("2026-05-02"), tie: :to_booking(1) }
  expect leg.arrived == Stamp { ..stamp("2026-05-03"), tie: :to_booking(1) }
}

test "a receipt's date follows its stop until it's set apart" {
  var answers = Sample.two_tickets.trip()
  answers.legs[1].due_out = stamp("2026-09-19 00:05")
  var receipt = answers.blank_receipt()
  expect answers.filed_under(receipt, 2).paid == stamp("2026-09-19")
  receipt.paid = stamp("2026-09-20")
  expect answers.filed_under(receipt, 2).paid == stamp("2026-09-20")
  receipt.paid = typed("2026-09-18")
  expect answers.filed_under(receipt, 2).paid == typed("2026-09-18")
}
