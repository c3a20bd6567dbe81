// What's said while some answers are open has to square with what's found once they're given.
import sim
import ./interview/invented { invent, invent_wandering, settlement_of }
import ./interview/reading { read_trip }
import ./interview/trip { Trip }
import ./rules/blame
import ./rules/claims { Settlement }
import ./rules/journey { Link, RouteIndex, stops_along }
import ./rules/receipts { answerable_at }
import ./views/chart_layout { lay_out }
import ./words/facts { Fact, still_needed }
import ./words/rulings { explain_allowance, explain_ruling }
import ./words/story

fn all_said_about(settled: Settlement, index: RouteIndex) -> Text {
  rulings = settled.rulings.filter(ruling => ruling.receipt.stop == :booked(index))
  story.tell_leg(settled, index)
    + story.tell_booking(settled, index)
    + (explain_allowance(settled, :booked(index)) else "")
    + rulings.map(ruling => explain_ruling(ruling, settled)).join("")
}

test "a missing fact never makes a carrier's delay out to be nobody's" (has_guarantee: Bool) {
  var journey = invent(5, has_guarantee)
  known = journey.settlement()
  for edit hop in journey.hops {
    if Sim.below(4) == 1 { hop.link = :unsure }
    if Sim.below(4) == 1 { hop.arrived = none }
    if Sim.below(8) == 1 { hop.fate = :unanswered }
  }

  open = journey.settlement()
  for index in 0..known.legs.size {
    if blame.answerable(known.legs, index, known.terms) is none { continue }
    expect not all_said_about(open, index).lower_ascii().contains("no carrier answers")
  }
}

fn last_booking_question(told: Trip) -> Fact? {
  needed = still_needed(told, settlement_of(told))
  needed.last_where(fact => fact.question.ends_with("on one booking?"))
}

// The traveler begins unsure of every booking, and looks up only those that they're asked about.
fn expect_same_claims_when_interviewed(truth: Trip) {
  var told = copy truth
  for edit leg in told.legs { leg.link = :unsure }
  while last_booking_question(told) is some(fact) {
    expect not fact.why.contains("$0 in all if they were, and $0 if")
    onward = (fact.booked_index else panic("it's asked at the leg before")) + 1
    expect told.legs[onward].link == :unsure
    told.legs[onward].link = truth.legs[onward].link
  }

  expect settlement_of(told).claims == settlement_of(truth).claims
}

test "answering just what's asked gets the claims that the whole truth would" (
  has_guarantee: Bool,
  has_receipts: Bool,
  misses_every_connection: Bool,
  has_cancellations: Bool,
) {
  for leg_count in [2, 3, 3, 3, 4, 4, 5] {
    var truth = invent(leg_count, has_guarantee)
    if not has_receipts { truth.purchases = [] }
    for edit hop in truth.hops[1..] {
      hop.link = sim.one_of([Link.together, Link.together, Link.separate])
      if misses_every_connection { hop.fate = :missed }
      if has_cancellations and Sim.below(2) == 1 { hop.fate = :canceled }
    }

    expect_same_claims_when_interviewed(truth.answers())
  }
}

test "the same goes for someone who skipped stops or gave up" (
  has_guarantee: Bool,
  has_receipts: Bool,
  has_cancellations: Bool,
) {
  for hop_count in [1, 2, 2, 3, 3, 4] {
    var truth = invent_wandering(hop_count, has_guarantee).answers()
    if not has_receipts { truth.receipts = [] }
    for edit leg in truth.legs {
      leg.link = sim.one_of([Link.together, Link.together, Link.separate])
      if has_cancellations and leg.fate == :missed and Sim.below(2) == 1 { leg.fate = :canceled }
    }

    expect_same_claims_when_interviewed(truth)
  }
}

test "nothing is demanded of any route that a missing fact could take away, or called nobody's" (
  has_guarantee: Bool,
) {
  var journey = invent_wandering(4, has_guarantee)
  known = journey.settlement()
  for edit hop in journey.hops {
    if Sim.below(4) == 1 { hop.link = :unsure }
    if Sim.below(6) == 1 { hop.arrived = none }
    if Sim.below(6) == 1 { hop.left = none }
    if Sim.below(2) == 1 { hop.skipped.fill(:unsure) }
  }

  open = journey.settlement()
  for made in open.claims {
    final = known.claims.first_where(other => other.carrier == made.carrier)
    expect made.refunds.all(refund => final?.refunds.has(refund) == true)
    for award in made.awards.filter(award => award.is_confirmed) {
      expect final?.awards.any(
        other => other.source == award.source and other.amount >= award.amount
      ) == true
    }
  }

  for stop in stops_along(known.legs) {
    if answerable_at(known.legs, stop, known.terms) is none { continue }
    said = if stop is :booked(index) {
      all_said_about(open, index)
    } else {
      explain_allowance(open, stop) else ""
    }

    expect not said.lower_ascii().contains("no carrier answers")
  }
}

test "any route can be told and drawn" (has_guarantee: Bool) {
  journey = invent_wandering(4, has_guarantee)
  (answers, settled) = (journey.answers(), journey.settlement())
  expect story.headline(settled.legs, settled.terms).ends_with(".")
  for index in 0..settled.legs.size { expect not all_said_about(settled, index).is_empty() }
  expect lay_out(answers, read_trip(answers)).rows.size
    == answers.legs.size + 1 + settled.legs.sum(leg => leg.stops.size)
}
