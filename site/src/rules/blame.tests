import ./fixtures { guaranteed, late, leg, standard }
import ./journey { Fate, Link }

// The first leg is due in at minute 60.
fn connection(layover: Int, delay: Int, link: Link) -> List<Leg> {
  [late(leg("A", 0), :delayed, delay), late(leg("B", 60 + layover, link: link), :missed, 500)]
}

test "on one booking, a change takes 45 minutes" {
  expect answerable(connection(100, 56, :together), 1, standard) == 0
  expect miss(connection(100, 55, :together), 1, standard) == :no_show
  expect answerable(connection(100, 55, :together), 1, standard) is none
}

test "nobody answers for a miss between bookings" {
  (link, why) = each((Link.separate, Miss.separate_booking), (Link.unsure, Miss.booking_unsure))
  expect miss(connection(200, 190, link), 1, standard) == why
  expect answerable(connection(200, 190, link), 1, standard) is none
}

test "the guarantee needs three hours booked, and under 90 minutes left" {
  link = each(Link.together, Link.separate, Link.unsure)
  expect answerable(connection(180, 91, link), 1, guaranteed) == 0
  expect miss(connection(180, 90, link), 1, guaranteed) == :no_show
  expect answerable(connection(179, 91, link), 1, guaranteed) is none
  expect answerable(connection(180, 91, link), 1, standard) is none
  expect miss(connection(179, 170, :separate), 1, guaranteed) == :separate_booking
}

test "a delay is followed through two missed connections" {
  legs = connection(100, 90, :together) + [late(leg("C", 400), :missed, 600)]
  expect answerable(legs, 2, standard) == 0
}

test "nobody answers for what follows from a miss between bookings" {
  legs = connection(100, 90, :separate) + [late(leg("C", 400), :missed, 600)]
  expect origin(legs, 2, standard) == 1
  expect answerable(legs, 2, standard) is none
}

// The second leg is due out 100 minutes after the first is due in.
fn answers_after(delay: Int?, fate: Fate, link: Link) -> Size? {
  var legs = connection(100, delay else 0, link)
  legs[1].fate = fate
  if delay is none { legs[0].arrived = none }
  answerable(legs, 1, standard)
}

test answers_after {
  100, :canceled, :together  => 1
  101, :canceled, :together  => 0
  none, :canceled, :together => none
  100, :canceled, :unsure    => 1
  101, :canceled, :unsure    => none
  none, :canceled, :unsure   => none
  300, :canceled, :separate  => 1
  none, :canceled, :separate => 1
  300, :delayed, :together   => 1
  none, :delayed, :unsure    => 1
  300, :bumped, :together    => 1
  none, :bumped, :unsure     => 1
}

test "the guarantee doesn't take a separate booking's cancellation from its carrier" {
  (link, source) = each<(Link, Size?)>((Link.separate, some(1)), (Link.unsure, none))
  var legs = connection(180, 300, link)
  legs[1].fate = :canceled
  expect answerable(legs, 1, guaranteed) == source and decisive_leg(legs, guaranteed) == 1
}

test "the onward carrier answers for a connection that was sold too tight" {
  expect answerable(connection(44, 0, :together), 1, standard) == 1
  expect answerable(connection(44, 0, :separate), 1, guaranteed) is none
}

test "a connection that was sold too tight is the cause until a delay outlasts it" {
  (layover, delay, source) =
    each((44, -60, 1), (44, 1, 1), (44, 44, 1), (44, 45, 0), (45, 1, 0), (0, 0, 1))
  legs = connection(layover, delay, :together)
  expect answerable(legs, 1, standard) == source and decisive_leg(legs, standard) == source
  expect miss(connection(layover, delay, :unsure), 1, standard) == :booking_unsure
}

test "nobody is blamed for a miss until the arrival before it is known" {
  var legs = connection(100, 90, :together)
  legs[0].arrived = none
  expect miss(legs, 1, standard) == :unexplained
  expect answerable(legs, 1, standard) is none
}

test "missing the first leg is the traveler's own doing" {
  expect answerable([late(leg("A", 0), :missed, 500)], 0, guaranteed) is none
}

test "legs are grouped into bookings" {
  legs = [leg("A", 0), leg("A", 200, link: :unsure), leg("B", 400), leg("B", 600, link: :separate)]
  expect journey.bookings(legs) == [(0, 0), (1, 2), (3, 3)]
}

test "the delay that mattered is the one that reached the end, whoever pays for it" {
  expect decisive_leg(connection(100, 90, each(Link.together, Link.separate)), standard) == 0
  expect decisive_leg(connection(100, 10, :together), standard) == 1
  expect decisive_leg([late(leg("A", 0), :delayed, 300), leg("B", 600)], standard) is none
}

test "the delay that mattered is followed back through every connection that it broke" {
  var legs: List<Leg> = [
    late(leg("A", 0), :delayed, 20),
    late(leg("B", 200), :delayed, 90),
    late(leg("C", 360), :missed, 200),
    late(leg("D", 520, link: :separate), :missed, 300),
    late(leg("E", 680), :missed, 400),
  ]
  expect decisive_leg(legs, standard) == 1
  legs[3].fate = :canceled
  expect decisive_leg(legs, standard) == 3
}
