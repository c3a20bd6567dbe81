// Each supposition has a trip here that needs it.
import ./fixtures { late, leg, skipping, standard }

// For each booked leg after the first, the supposition by which its link is asked about.
fn needed(legs: [Leg]) -> List<Supposition?> {
  settled = settle(legs, [], standard)
  departures(legs)[1..].map(asked => stakes_of(settled, asked)?.supposition)
}

test "one unsure connection needs nothing supposed, and has no stakes if it was made" {
  (delayed, onward) = (late(leg("A", 0), :delayed, 30), leg("B", 120, link: :unsure))
  expect needed([delayed, late(onward, :missed, 300)]) == [some(:nothing)]
  expect needed([delayed, onward]) == [none]
}

test "each unsure link of a skip is weighed with the other on one booking" {
  expect needed([late(skipping([:unsure, :unsure]), :canceled, 540)])
    == [some(:rest_of_skip_together), some(:rest_of_skip_together)]
}

test "a delay that earns nothing until it has passed two unsure links needs both" {
  legs = [
    late(leg("A", 0), :delayed, 30),
    late(leg("B", 120, link: :unsure), :missed, 100),
    late(leg("C", 240, link: :unsure), :missed, 540),
  ]
  expect needed(legs) == [some(:others_together), some(:others_together)]
}

// The weather excuses A, and B's cancellation makes only C three hours late.
test "a canceled leg's own booking has to end where it was late" {
  legs = [
    late(leg("A", 0), :delayed, 70, reason: :weather),
    late(leg("B", 120, link: :unsure), :canceled, 100),
    late(leg("C", 240, link: :unsure), :missed, 200),
    late(leg("D", 420, link: :unsure), :missed, 100),
  ]
  expect needed(legs) == [some(:booking_ends_at(departures(legs)[3])), none, none]
}
