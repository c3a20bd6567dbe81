// What's said while some answers are open has to square with what's found once they're given.
import sim
import ./interview/invented { Invented, invent, invent_wandering }
import ./interview/reading { read_trip }
import ./rules/blame
import ./rules/claims { Settlement }
import ./rules/journey { Link, stops_along }
import ./rules/receipts { answerable_at }
import ./views/chart_layout { lay_out }
import ./words/facts { Fact, still_needed }
import ./words/rulings { explain_allowance, explain_ruling }
import ./words/story

fn settlement(journey: Invented) -> Settlement {
  answers = journey.answers()
  read_trip(answers).settle(answers) else panic("an invented journey has no problems")
}

fn all_said_about(settled: Settlement, stop: Size) -> Text {
  rulings = settled.rulings.filter(ruling => ruling.receipt.stop == :booked(stop))
  story.tell_leg(settled, stop)
    + story.tell_booking(settled, stop)
    + (explain_allowance(settled, :booked(stop)) else "")
    + rulings.map(ruling => explain_ruling(ruling, settled)).join("")
}

test "a missing fact never makes a carrier's delay out to be nobody's" (has_guarantee: Bool) {
  var journey = invent(5, has_guarantee)
  known = settlement(journey)
  for edit hop in journey.hops {
    if Sim.below(4) == 1 { hop.link = :unsure }
    if Sim.below(4) == 1 { hop.arrived = none }
    if Sim.below(8) == 1 { hop.fate = :unanswered }
  }

  open = settlement(journey)
  for stop in 0..known.legs.size {
    if blame.answerable(known.legs, stop, known.terms) is none { continue }
    expect not all_said_about(open, stop).lower_ascii().contains("no carrier answers")
  }
}

fn booking_questions(journey: Invented) -> List<Fact> {
  needed = still_needed(journey.answers(), settlement(journey))
  needed.filter(fact => fact.question.ends_with("on one booking?"))
}

// The traveler begins unsure of every booking, and looks up only those that they're asked about.
fn as_interviewed(truth: Invented) -> Invented {
  var told = copy truth
  for edit hop in told.hops { hop.link = :unsure }
  while booking_questions(told).last() is some(fact) {
    expect not fact.why.contains("$0 in all if they were, and $0 if")
    onward = (fact.booked_index else panic("it's asked at the leg before")) + 1
    told.hops[onward].link = truth.hops[onward].link
  }

  told
}

test "answering just what's asked gets the claims that the whole truth would" (
  has_guarantee: Bool,
  has_receipts: Bool,
  misses_every_connection: Bool,
  has_cancellations: Bool,
) {
  for leg_count in [2, 3, 3, 3, 4, 4, 5] {
    var truth = invent(leg_count, has_guarantee)
    if not has_receipts { truth.purchases = [] }
    for edit hop in truth.hops[1..] {
      hop.link = sim.one_of([Link.together, Link.together, Link.separate])
      if misses_every_connection { hop.fate = :missed }
      if has_cancellations and Sim.below(2) == 1 { hop.fate = :canceled }
    }

    expect settlement(as_interviewed(truth)).claims == settlement(truth).claims
  }
}

test "the same goes for someone who skipped stops or gave up" (
  has_guarantee: Bool,
  has_receipts: Bool,
  has_cancellations: Bool,
) {
  for hop_count in [1, 2, 2, 3, 3, 4] {
    var truth = invent_wandering(hop_count, has_guarantee).answers()
    if not has_receipts { truth.receipts = [] }
    for edit leg in truth.legs {
      leg.link = sim.one_of([Link.together, Link.together, Link.separate])
      if has_cancellations and leg.fate == :missed and Sim.below(2) == 1 { leg.fate = :canceled }
    }

    var told = copy truth
    for edit leg in told.legs { leg.link = :unsure }
    loop {
      settled = read_trip(told).settle(told) else panic("an invented journey has no problems")
      fact = still_needed(told, settled)
          .last_where(fact => fact.question.ends_with("on one booking?"))
        else break
      onward = (fact.booked_index else panic("it's asked at the leg before")) + 1
      expect told.legs[onward].link == :unsure
      told.legs[onward].link = truth.legs[onward].link
    }

    expect read_trip(told).settle(told)?.claims == read_trip(truth).settle(truth)?.claims
  }
}

test "nothing is demanded of any route that a missing fact could take away, or called nobody's" (
  has_guarantee: Bool,
) {
  var journey = invent_wandering(4, has_guarantee)
  known = settlement(journey)
  for edit hop in journey.hops {
    if Sim.below(4) == 1 { hop.link = :unsure }
    if Sim.below(6) == 1 { hop.arrived = none }
    if Sim.below(6) == 1 { hop.left = none }
    if Sim.below(2) == 1 { hop.skipped.fill(:unsure) }
  }

  open = settlement(journey)
  for made in open.claims {
    final = known.claims.first_where(other => other.carrier == made.carrier)
    expect made.refunds.all(refund => final?.refunds.has(refund) == true)
    for award in made.awards.filter(award => award.is_confirmed) {
      expect final?.awards.any(
        other => other.source == award.source and other.amount >= award.amount
      ) == true
    }
  }

  for stop in stops_along(known.legs) {
    if answerable_at(known.legs, stop, known.terms) is none { continue }
    said = if stop is :booked(index) {
      all_said_about(open, index)
    } else {
      explain_allowance(open, stop) else ""
    }

    expect not said.lower_ascii().contains("no carrier answers")
  }
}

test "any route can be told and drawn" (has_guarantee: Bool) {
  journey = invent_wandering(4, has_guarantee)
  (answers, settled) = (journey.answers(), settlement(journey))
  expect story.headline(settled.legs, settled.terms).ends_with(".")
  for index in 0..settled.legs.size { expect not all_said_about(settled, index).is_empty() }
  expect lay_out(answers, read_trip(answers)).rows.size
    == answers.legs.size + 1 + settled.legs.sum(leg => leg.stops.size)
}
