// What's said while some answers are open has to square with what's found once they're given.
import sim
import ./interview/invented { Invented, invent }
import ./interview/reading { read_trip }
import ./rules/blame
import ./rules/claims { Settlement }
import ./words/rulings { explain_allowance, explain_ruling }
import ./words/story

fn settlement(journey: Invented) -> Settlement {
  answers = journey.answers()
  read_trip(answers).settle(answers) else panic("an invented journey has no problems")
}

fn all_said_about(settled: Settlement, stop: Size) -> Text {
  rulings = settled.rulings.filter(ruling => ruling.receipt.stop == stop)
  story.tell_leg(settled, stop)
    + story.tell_booking(settled, stop)
    + (explain_allowance(settled, stop) else "")
    + rulings.map(ruling => explain_ruling(ruling, settled)).join("")
}

test "a missing fact never makes a carrier's delay out to be nobody's" (has_guarantee: Bool) {
  var journey = invent(5, has_guarantee)
  known = settlement(journey)
  for edit hop in journey.hops {
    if Sim.below(4) == 1 { hop.link = :unsure }
    if Sim.below(4) == 1 { hop.arrived = none }
    if Sim.below(8) == 1 { hop.fate = :unanswered }
  }

  open = settlement(journey)
  for stop in 0..known.legs.size {
    if blame.answerable(known.legs, stop, known.terms) is none { continue }
    expect not all_said_about(open, stop).lower_ascii().contains("no carrier answers")
  }
}
