import ../interview/trip { LegAnswers }
import ../rules/claims { settle }
import ../rules/fixtures { late, leg, skipping, standard }
import ../rules/journey { Leg }

// Each question, after the carrier whose claim it's shown with.
fn asked(legs: [Leg]) -> List<Text> {
  answers = Trip { legs: List.filled_by(legs.size, id => LegAnswers { id, reference: "R{id}" }) }
  needed = still_needed(answers, settle(legs, [], standard))
  needed.map(fact => "{fact.carrier else "Nobody"}: {fact.question}")
}

test "an unsure booking is asked about just if a claim rides on it" {
  (delayed, onward) = (late(leg("A", 0), :delayed, 30), leg("B", 120, link: :unsure))
  expect asked([delayed, onward]) == []
  expect asked([delayed, late(onward, :missed, 300)])
    == ["A: Were the legs into and out of Here on one booking?"]
}

fn two_unsure_misses() -> List<Leg> {
  [
    late(leg("A", 0), :delayed, 30),
    late(Leg { ..leg("B", 120, link: :unsure), from: "Oslo" }, :missed, 100),
    late(Leg { ..leg("C", 240, link: :unsure), from: "Rome" }, :missed, 540),
  ]
}

test "two unsure bookings are asked about when a claim needs both" {
  expect asked(two_unsure_misses()) == [
    "A: Were the legs into and out of Oslo on one booking?",
    "A: Were the legs into and out of Rome on one booking?",
  ]
}

// B owes for the delay into Bern, but only on a booking that runs from Oslo and ends there.
test "a canceled leg's booking is asked about when its claim needs later ones answered both ways" {
  legs = [
    late(leg("A", 0), :delayed, 70, reason: :weather),
    late(Leg { ..leg("B", 120, link: :unsure), from: "Oslo" }, :canceled, 100),
    late(Leg { ..leg("C", 240, link: :unsure), from: "Rome" }, :missed, 200),
    late(Leg { ..leg("D", 420, link: :unsure), from: "Bern" }, :missed, 100),
  ]
  expect asked(legs) == ["A: Were the legs into and out of Oslo on one booking?"]
}

fn stakes(legs: [Leg]) -> List<Text> {
  still_needed(Trip {}, settle(legs, [], standard)).map(fact => fact.why)
}

test "what rides on a booking includes a sum that waits on another fact too" {
  told = "You could claim $600 in all if they were, and $0 if they weren't. That depends on other facts too."
  unexplained = late(leg("A", 0), :delayed, 30, reason: :unknown)
  expect stakes([unexplained, late(leg("B", 120, link: :unsure), :missed, 540)]) == [told]
  expect stakes(two_unsure_misses()) == [told, told]
}

test "a missing time is asked for with the claim of the carrier that began the delay" {
  missed = Leg { ..leg("B", 120), fate: :missed, left: none, arrived: none }
  expect asked([late(leg("A", 0), :delayed, 30), missed])
    == ["A: When did you leave Here?", "A: When did you reach There?"]
}

test "a reason is asked for just if compensation rides on it" {
  expect asked([late(leg("A", 0), :delayed, 179, reason: :unknown)]) == []
  expect asked([late(leg("A", 0), :bumped, 180, reason: :unknown)]) == []
  expect asked([late(leg("A", 0), :delayed, 180, reason: :unknown)])
    == ["A: Why was the leg from Here delayed?"]
}

test "a skip over two unsure links gives both totals for each" {
  told = "You could claim $250 in all if they were, and $700 if they weren't. That depends on other facts too."
  expect stakes([late(skipping([:unsure, :unsure]), :canceled, 540)]) == [told, told]
}

test "a skip's unsure link isn't asked about once another is known to be separate" {
  expect asked([late(skipping([:unsure, :separate]), :canceled, 540)]) == []
}

test "a skip's unsure link is asked about even if only a blank fare rides on it" {
  stretch = late(Leg { ..skipping([:unsure]), fare: none }, :canceled, 540, reason: :weather)
  expect stakes([stretch]) == [
    "Any refund is for that sum.",
    "You could claim $0 in all if they were, and $0 plus the unused fare if they weren't.",
  ]
}

test "a canceled leg's booking is asked about after a missing arrival, if its skip is unsure too" {
  before = Leg { ..late(leg("C", -200), :delayed, 10), arrived: none }
  stretch = Leg { ..late(skipping([:unsure]), :canceled, 10), link: :unsure }
  expect asked([before, stretch]).has("C: Were the legs into and out of Here on one booking?")
}
