import ./charter { Reason }
import ./claims { settle }
import ./fixtures { at, given_up, guaranteed, late, leg, meal, skipping, standard, stop_from }
import ./journey { Fate, Link, Stop }
import ./receipts { Receipt }

// The dollars of compensation and of refunds that are demanded.
fn demanded(legs: [Leg], terms: Charter = standard) -> (Int, Int) {
  settled = settle(legs, [], terms)
  fares = settled.claims.sum(made => made.refunds.sum(refund => refund.amount))
  expect settled.claims.all(made => made.carrier == "A")
  ((settled.owed() - fares) / 100, fares / 100)
}

fn for_giving_up(fate: Fate, reason: Reason, minutes: Int?) -> (Int, Int) {
  var only = given_up(leg("A", 600), fate, minutes else 0, reason: reason)
  if minutes is none { only.left = none }
  demanded([only])
}

test for_giving_up {
  :canceled, :crew, -300   => (250, 100)
  :canceled, :crew, 359    => (250, 100)
  :canceled, :crew, 360    => (400, 100)
  :canceled, :crew, 540    => (600, 100)
  :canceled, :crew, none   => (0, 100)
  :canceled, :weather, 540 => (0, 100)
  :canceled, :unknown, 540 => (0, 100)
  :bumped, :weather, 0     => (250, 100)
  :delayed, :crew, 179     => (0, 0)
  :delayed, :crew, 180     => (250, 100)
  :delayed, :crew, none    => (0, 0)
  :missed, :crew, 540      => (0, 0)
}

// A's delay costs the traveler a connection of three hours, with the guarantee on.
fn after_a_miss(link: Link, delay: Int, waited: Int) -> (Int, Int) {
  legs = [late(leg("A", 0), :delayed, delay), given_up(leg("B", 240, link: link), :missed, waited)]
  expect blame.decisive_leg(legs, guaranteed) == 0
  demanded(legs, terms: guaranteed)
}

test after_a_miss {
  :together, 170, 0   => (250, 100)
  :together, 360, 180 => (250, 100)
  :separate, 170, 0   => (250, 100)
  :separate, 360, 180 => (400, 100)
  :separate, 360, 540 => (600, 100)
  :unsure, 360, 360   => (400, 100)
  :unsure, 360, 180   => (0, 100)
}

test "a fare that's blank or nothing makes no claim" {
  fare = each<Cents?>(none, some(0))
  only = Leg { ..given_up(leg("A", 0), :canceled, 10, reason: :weather), fare }
  expect settle([only], [], standard).claims == []
}

// The traveler arrives 240 minutes less late than they left.
fn for_skipping_two_stops(first: Link, second: Link, fate: Fate, minutes: Int) -> (Int, Int) {
  demanded([late(skipping([first, second]), fate, minutes)], terms: guaranteed)
}

test for_skipping_two_stops {
  :together, :together, :canceled, 540 => (250, 0)
  :together, :separate, :canceled, 540 => (600, 100)
  :separate, :unsure, :canceled, 540   => (600, 100)
  :unsure, :separate, :canceled, 0     => (250, 100)
  :together, :unsure, :canceled, 540   => (0, 0)
  :separate, :together, :delayed, 179  => (0, 0)
  :separate, :together, :delayed, 180  => (250, 100)
}

test "a skip's stops and its knock-on effects are charged only if it's known to be on one booking" {
  link = each(Link.together, Link.separate, Link.unsure)
  stretch = Leg {
    ..late(skipping([link]), :canceled, 200),
    stops: [stop_from(300, 500)],
    arrived: at(600),
  }

  legs = [stretch, late(leg("C", 400), each(Fate.missed, Fate.canceled), 400)]
  meals = [(Stop.booked(0), 100), (:unbooked(0, 0), 400), (:booked(1), 700)].map(
    ((stop, minute)) => Receipt { ..meal(9_00, 0, minute), stop }
  )
  settled = settle(legs, meals, guaranteed)
  expect settled.claims.map(made => made.carrier) == ["A"]
  expect settled.claims[0].receipts.size == if link == :together { 3 } else { 1 }
  expect settled.claims[0].receipts[0] == 0 and blame.decisive_leg(legs, guaranteed) == 0
}

test "a leg's own trouble is judged as usual after skipping into its booking" {
  legs = [late(skipping([:separate]), :canceled, 200), late(leg("C", 600), :delayed, 360)]
  settled = settle(legs, [], standard)
  expect settled.claims.map(made => (settled.owed_in(made), settled.bookings_behind(made)))
    == [(350_00, [0]), (400_00, [1])]
}
