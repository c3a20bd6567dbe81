import ../rules/claims { settle }
import ../rules/fixtures { late, leg, standard }
import ../rules/journey { Fate, Link }

fn headline_after(fate: Fate, minutes: Int) -> Text {
  headline([late(leg("A", 0), fate, minutes)], standard)
}

test headline_after {
  :on_time, 0    => "You reached There on time."
  :canceled, -30 => "You reached There 30\u{a0}min early."
  :delayed, 1    => "You reached There 1\u{a0}min late. It goes back to A's 1\u{a0}min delay into There."
  :delayed, 375  => "You reached There 6\u{a0}h 15\u{a0}min late. It goes back to A's 6\u{a0}h 15\u{a0}min delay into There."
  :canceled, 60  => "You reached There 1\u{a0}h late. It goes back to A's cancellation in Here."
  :bumped, 60    => "You reached There 1\u{a0}h late. It goes back to A's overbooking in Here."
  :missed, 60    => "You reached There 1\u{a0}h late. It goes back to the missed departure in Here."
}

test "the headline goes back through two missed connections, once the last arrival is known" {
  var legs: List<Leg> = [
    late(leg("A", 0), :delayed, 30),
    late(leg("B", 120), :missed, 200),
    late(leg("C", 240), :missed, 540),
  ]
  expect headline(legs, standard)
    == "You reached There 9\u{a0}h late. It goes back to A's 30\u{a0}min delay into There."
  legs[2].arrived = none
  expect headline(legs, standard) == "Say when you reached There, to see which delay mattered."
}

fn told_of_miss(layover: Int, delay: Int, link: Link) -> Text {
  legs = [
    late(leg("A", 0), :delayed, delay),
    late(leg("B", 60 + layover, link: link), :missed, 300),
  ]
  settled = settle(legs, [], standard)
  "{tell_leg(settled, 1)} {tell_booking(settled, 1)}"
}

test "each kind of miss is told with its own cause, and who owes for it" {
  (told, cause, outcome) = each(
    (told_of_miss(60, 30, :together), "a knock-on effect", "A owes $250."),
    (told_of_miss(40, 0, :together), "sold too tight", "B owes $250."),
    (told_of_miss(60, 90, :separate), "isn't charged to A", "No carrier answers for that."),
    (told_of_miss(90, 30, :together), "for your missing it", "No carrier answers for that."),
  )
  expect told.contains(cause) and told.ends_with(outcome)
}

test "a layover absorbs a delay only if it leaves time to change" {
  (delay, is_absorbed) = each((0, false), (55, true), (56, false))
  settled = settle([late(leg("A", 0), :delayed, delay), leg("B", 160)], [], standard)
  expect tell_leg(settled, 0).contains("absorbed") == is_absorbed
}

test "no layover absorbed a delay if the next leg was then missed" {
  onward = late(leg("B", 600, link: each(Link.together, Link.separate, Link.unsure)), :missed, 300)
  expect tell_leg(settle([late(leg("A", 0), :delayed, 10), onward], [], standard), 0)
    == "It was delayed because of a technical fault. You reached There 10 min late."
}

test "nobody is said to owe while a fact is missing" {
  var legs = [late(leg("A", 0), :delayed, 30, reason: :unknown), late(leg("B", 120), :missed, 200)]
  expect tell_award(settle(legs, [], standard), 1) == "A may owe $250, but a fact is still needed."
  legs[0].arrived = none
  expect tell_award(settle(legs, [], standard), 1)
    == "Who answers depends on when you reached Here."
}
