import ../samples { Sample }
import ../stamps { stamp }

test "a new leg goes on from the last" {
  var answers = Sample.two_tickets.trip()
  answers.insert_leg(2)
  expect (answers.legs[2].from, answers.legs[2].due_out) == (place("Vienna"), stamp("2026-09-19"))
}

test "inserting a leg reopens the question of how the next was booked" {
  var answers = Sample.nine_hours.trip()
  answers.insert_leg(2)
  expect answers.legs[3].link == :unsure
}

test "removing a leg doesn't join two bookings" {
  var answers = Sample.nine_hours.trip()
  answers.remove_leg(2)
  expect answers.legs.map(leg => leg.id) == [1, 3] and answers.legs[1].link == :separate
}

test "the legs around a removed one share a booking only if all three did" {
  var answers = Sample.nine_hours.trip()
  before = each(Link.together, Link.separate, Link.unsure)
  after = each(Link.together, Link.separate, Link.unsure)
  (answers.legs[1].link, answers.legs[2].link) = (before, after)
  answers.remove_leg(2)
  expect (answers.legs[1].link == :together) == (before == :together and after == :together)
}

test "a new leg isn't taken to be on the same booking" {
  var answers = Trip {}
  answers.insert_leg(1)
  expect answers.legs[1].link == :unsure
}

test "a booking keeps its reference when its first leg is removed" {
  var answers = Sample.nine_hours.trip()
  answers.remove_leg(2)
  expect answers.legs[1].reference == "ZX94RB"
}

type Position = Size where it < 4
type Edit = insert_leg(Position) | remove_leg(Position) | add_receipt

test "no id is ever used twice, and a trip always keeps a leg" (edits: List<Edit>) {
  var answers =
    each(Trip {}, Sample.nine_hours.trip(), Sample.two_tickets.trip(), Sample.clock_change.trip())
  var used = answers.legs.map(leg => leg.id) + answers.receipts.map(receipt => receipt.id)
  for step in edits {
    match step {
      :insert_leg(at) => {
        answers.insert_leg(at)
        used.push(answers.legs[min(at, answers.legs.size - 1)].id)
      }
      :remove_leg(at) => answers.remove_leg(answers.legs.get(at)?.id else 0)
      :add_receipt => {
        answers.save_receipt(answers.blank_receipt())
        used.push(answers.receipts[answers.receipts.size - 1].id)
      }
    }

    expect Set.of(used).size == used.size and not answers.legs.is_empty()
  }
}

// The reference that the page shows for this leg's booking.
fn reference_for(answers: Trip, id: Int) -> Text {
  var first = answers.find_leg(id) else panic("the leg is in the trip")
  while first > 0 and answers.legs[first].link == :together { first -= 1 }
  answers.legs[first].reference
}

test "removing a leg leaves the others their answers and their booking's reference" (
  links: List<Link>,
  removed: Position,
) {
  before = Trip {
    legs: List.filled_by(links.size, id => LegAnswers { id, link: links[id], reference: "R{id}" }),
  }

  var after = copy before
  after.remove_leg(removed)
  for leg in after.legs {
    expect leg == LegAnswers { ..before.legs[leg.id], link: leg.link, reference: leg.reference }
    expect reference_for(after, leg.id) == reference_for(before, leg.id)
  }
}
