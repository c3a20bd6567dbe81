import ./samples { Sample }
import ./stamps { stamp }

test "every sample is the same after it's saved and read back" {
  for sample in Sample.all {
    expect json.try_decode<Trip>(json.encode(sample.trip())) == sample.trip()
  }
}

test "a trip that was saved without a serial is still read" {
  written = json.encode(Sample.nine_hours.trip()).replace(`,"serial":0`, "")
  expect not written.contains("serial")
  expect json.try_decode<Trip>(written) == Sample.nine_hours.trip()
}

test "a trip that was saved before it could skip, stop or give up is read as it was" {
  blank = json.encode(Stamp {})
  added = `,"stops":[],"course":"went_on","rejoined":` + blank + `,"gave_up":` + blank
  for sample in Sample.all {
    written = json.encode(sample.trip()).replace(added, "")
    for field in ["stop", "course", "skipped_to", "rejoined", "gave_up", "fare"] {
      expect not written.contains(field)
    }

    expect json.try_decode<Trip>(written) == sample.trip()
  }
}

test "a receipt that was saved before it had a currency is in dollars" {
  written = `{"receipts":[{"id":4,"what":"Tea","kind":"meal","amount":1450,"has_copy":true}]}`
  expect json.decode<Trip>(written).receipts[0].price() == :dollars(14_50)
}

test "a sum and a rate are saved to their last digit" {
  foreign = Foreign { currency: "XAU", sum: 0.001, decimals: 3, rate: 999_999_994.99999999 }
  answers = Trip { receipts: [ReceiptAnswers { id: 2, foreign }] }
  expect json.try_decode<Trip>(json.encode(answers)) == answers
}

test "a new leg goes on from the last" {
  var answers = Sample.two_tickets.trip()
  answers.insert_leg(2)
  expect (answers.legs[2].from, answers.legs[2].due_out) == (place("Vienna"), stamp("2026-09-19"))
}

test "inserting a leg reopens the question of how the next was booked" {
  var answers = Sample.nine_hours.trip()
  answers.insert_leg(2)
  expect answers.legs[3].link == :unsure
}

test "removing a leg doesn't join two bookings" {
  var answers = Sample.nine_hours.trip()
  answers.remove_leg(2)
  expect answers.legs.map(leg => leg.id) == [1, 3] and answers.legs[1].link == :separate
}

test "the legs around a removed one share a booking only if all three did" {
  var answers = Sample.nine_hours.trip()
  before = each(Link.together, Link.separate, Link.unsure)
  after = each(Link.together, Link.separate, Link.unsure)
  (answers.legs[1].link, answers.legs[2].link) = (before, after)
  answers.remove_leg(2)
  expect (answers.legs[1].link == :together) == (before == :together and after == :together)
}

test "a new leg isn't taken to be on the same booking" {
  var answers = Trip {}
  answers.insert_leg(1)
  expect answers.legs[1].link == :unsure
}

fn typed(date: Str) -> Stamp { Stamp {}.with_typed_date(stamp(date).date) }

test "an arrival's date follows the departure's until it's set apart" {
  var answers = Trip {}
  answers.set_due_out(1, typed("2026-05-01"))
  expect answers.legs[0].due_in == stamp("2026-05-01")
  answers.set_due_in(1, typed("2026-05-01"))
  answers.set_due_out(1, typed("2026-05-02"))
  expect answers.legs[0].due_in == stamp("2026-05-02")
  answers.set_due_in(1, typed("2026-05-03"))
  for day in ["2026-05-01", "2026-05-03", "2026-05-04"] { answers.set_due_out(1, typed(day)) }
  expect answers.legs[0].due_in == typed("2026-05-03")
}

test "choosing another place to skip to moves no date that was typed, or that has a time" {
  (entered, before, after) = each(
    (Stamp { ..stamp("2026-11-12"), source: :booked(2) }, "2026-11-13", "2026-11-15"),
    (Stamp { ..stamp("2026-11-12 23:00"), source: :booked(2) }, "2026-11-12", "2026-11-14"),
    (Stamp { ..stamp("2026-11-13 23:00"), source: :booked(2) }, "2026-11-13", "2026-11-15"),
    (typed("2026-11-12"), "2026-11-12", "2026-11-12"),
  )
  var answers = Sample.nine_hours.trip()
  (answers.legs[0].skipped_to, answers.legs[0].rejoined) = (2, entered)
  answers.set_due_in(3, typed("2026-11-13"))
  answers.skip_to(1, 3)
  expect answers.legs[0].rejoined.date == stamp(before).date
  answers.set_due_in(2, typed("2026-11-14"))
  answers.set_due_in(3, typed("2026-11-15"))
  expect answers.legs[0].rejoined.date == stamp(after).date
}

test "a date that's entered ahead of its time outlasts a change of fate" {
  var leg = copy Sample.two_tickets.trip().legs[1]
  leg.set_left(stamp("2026-09-19"))
  leg.set_fate(:canceled)
  expect leg.left == stamp("2026-09-19")
}

test "the real times start on the booked days, as they are when those times are first asked for" {
  var leg = LegAnswers { id: 1, due_out: stamp("2026-05-01"), due_in: stamp("2026-05-01") }
  leg.set_fate(:on_time)
  (leg.due_out, leg.due_in) = (stamp("2026-05-02 23:00"), stamp("2026-05-03 01:00"))
  leg.set_fate(:delayed)
  expect leg.left == Stamp { ..stamp("2026-05-02"), source: :booked(1) }
  expect leg.arrived == Stamp { ..stamp("2026-05-03"), source: :booked(1) }
}

test "a receipt's date follows its stop until it's set apart" {
  var answers = Sample.two_tickets.trip()
  answers.legs[1].due_out = stamp("2026-09-19 00:05")
  var receipt = answers.blank_receipt()
  expect answers.filed_under(receipt, 2).paid == stamp("2026-09-19")
  receipt.paid = stamp("2026-09-20")
  expect answers.filed_under(receipt, 2).paid == stamp("2026-09-20")
  receipt.paid = typed("2026-09-18")
  expect answers.filed_under(receipt, 2).paid == typed("2026-09-18")
}

test "the rate that's offered is the last one that's listed in that currency" {
  listed: List<(Currency, Rate?)> = [
    ("EUR", 1.1), ("EUR", 1.2), ("GBP", 1.3), ("EUR", none), ("CHF", none),
  ]
  var answers = Sample.two_tickets.trip()
  for (currency, rate) in listed {
    answers.save_receipt(ReceiptAnswers {
      id: 0,
      foreign: Foreign { currency, sum: 5, decimals: 0, rate },
    })
  }

  expect answers.last_rate("EUR") == 1.2 and answers.last_rate("GBP") == 1.3
  expect answers.last_rate("CHF") is none and answers.last_rate("USD") is none
}

test "a booking keeps its reference when its first leg is removed" {
  var answers = Sample.nine_hours.trip()
  answers.remove_leg(2)
  expect answers.legs[1].reference == "ZX94RB"
}

test "a renamed place keeps only a zone that was chosen by hand" {
  expect place("Denver").renamed("Phoenix").zone == "America/Phoenix"
  expect place("Denver").renamed("Tucson").zone == ""
  by_hand = Place { name: "Tuscon", zone: "America/Phoenix" }
  expect by_hand.renamed("Tucson").zone == "America/Phoenix"
  expect by_hand.renamed("Denver").zone == "America/Denver"
}

type Position = Size where it < 4
type Edit = insert_leg(Position) | remove_leg(Position) | add_receipt

test "no id is ever used twice, and a trip always keeps a leg" (edits: List<Edit>) {
  var answers =
    each(Trip {}, Sample.nine_hours.trip(), Sample.two_tickets.trip(), Sample.clock_change.trip())
  var used = answers.legs.map(leg => leg.id) + answers.receipts.map(receipt => receipt.id)
  for step in edits {
    match step {
      :insert_leg(at) => {
        answers.insert_leg(at)
        used.push(answers.legs[min(at, answers.legs.size - 1)].id)
      }
      :remove_leg(at) => answers.remove_leg(answers.legs.get(at)?.id else 0)
      :add_receipt => {
        answers.save_receipt(answers.blank_receipt())
        used.push(answers.receipts[answers.receipts.size - 1].id)
      }
    }

    expect Set.of(used).size == used.size and not answers.legs.is_empty()
  }
}

// The reference that the page shows for this leg's booking.
fn reference_for(answers: Trip, id: Int) -> Text {
  var first = answers.find_leg(id) else panic("the leg is in the trip")
  while first > 0 and answers.legs[first].link == :together { first -= 1 }
  answers.legs[first].reference
}

test "removing a leg leaves the others their answers and their booking's reference" (
  links: List<Link>,
  removed: Position,
) {
  before = Trip {
    legs: List.filled_by(links.size, id => LegAnswers { id, link: links[id], reference: "R{id}" }),
  }

  var after = copy before
  after.remove_leg(removed)
  for leg in after.legs {
    expect leg == LegAnswers { ..before.legs[leg.id], link: leg.link, reference: leg.reference }
    expect reference_for(after, leg.id) == reference_for(before, leg.id)
  }
}

test "moving a receipt keeps all that the traveler entered" (entered: ReceiptAnswers) {
  answers = Sample.two_tickets.trip()
  (from, to) = (each(none, some(1), some(2)), each(none, some(1), some(2)))
  receipt = ReceiptAnswers {
    ..entered,
    leg_id: from,
    paid: stamp(each("2026-09-20", "2026-09-18 12:00")),
  }

  expect answers.filed_under(receipt, to) == ReceiptAnswers { ..receipt, leg_id: to, stop_id: none }
}
