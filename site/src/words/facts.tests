import ../interview/trip { LegAnswers }
import ../rules/fixtures { late, leg, standard }
import ../rules/journey { Leg }

// Each question, after the carrier whose claim it's shown with.
fn asked(legs: [Leg]) -> List<Text> {
  answers = Trip { legs: List.filled_by(legs.size, id => LegAnswers { id, reference: "R{id}" }) }
  needed = still_needed(answers, settle(legs, [], standard))
  needed.map(fact => "{fact.carrier else "Nobody"}: {fact.question}")
}

test "an unsure booking is asked about just if a claim rides on it" {
  (delayed, onward) = (late(leg("A", 0), :delayed, 30), leg("B", 120, link: :unsure))
  expect asked([delayed, onward]) == []
  expect asked([delayed, late(onward, :missed, 300)])
    == ["A: Were the legs into and out of Here on one booking?"]
}

test "a missing time is asked for with the claim of the carrier that began the delay" {
  missed = Leg { ..leg("B", 120), fate: :missed, left: none, arrived: none }
  expect asked([late(leg("A", 0), :delayed, 30), missed])
    == ["A: When did you leave Here?", "A: When did you reach There?"]
}

test "a reason is asked for just if compensation rides on it" {
  expect asked([late(leg("A", 0), :delayed, 179, reason: :unknown)]) == []
  expect asked([late(leg("A", 0), :bumped, 180, reason: :unknown)]) == []
  expect asked([late(leg("A", 0), :delayed, 180, reason: :unknown)])
    == ["A: Why was the leg from Here delayed?"]
}
