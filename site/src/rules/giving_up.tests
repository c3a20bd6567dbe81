import ./charter { Reason }
import ./claims { settle }
import ./fixtures { given_up, guaranteed, late, leg, standard }
import ./journey { Fate, Link }

// The dollars of compensation and of refunds that are demanded.
fn demanded(legs: [Leg], terms: Charter = standard) -> (Int, Int) {
  settled = settle(legs, [], terms)
  fares = settled.claims.sum(made => made.refunds.sum(refund => refund.amount))
  expect settled.claims.all(made => made.carrier == "A")
  ((settled.owed() - fares) / 100, fares / 100)
}

fn for_giving_up(fate: Fate, reason: Reason, minutes: Int?) -> (Int, Int) {
  var only = given_up(leg("A", 600), fate, minutes else 0, reason: reason)
  if minutes is none { only.left = none }
  demanded([only])
}

test for_giving_up {
  :canceled, :crew, -300   => (250, 100)
  :canceled, :crew, 359    => (250, 100)
  :canceled, :crew, 360    => (400, 100)
  :canceled, :crew, 540    => (600, 100)
  :canceled, :crew, none   => (0, 100)
  :canceled, :weather, 540 => (0, 100)
  :canceled, :unknown, 540 => (0, 100)
  :bumped, :weather, 0     => (250, 100)
  :delayed, :crew, 179     => (0, 0)
  :delayed, :crew, 180     => (250, 100)
  :delayed, :crew, none    => (0, 0)
  :missed, :crew, 540      => (0, 0)
}

// A's delay costs the traveler a connection of three hours, with the guarantee on.
fn after_a_miss(link: Link, delay: Int, waited: Int) -> (Int, Int) {
  legs = [late(leg("A", 0), :delayed, delay), given_up(leg("B", 240, link: link), :missed, waited)]
  expect blame.decisive_leg(legs, guaranteed) == 0
  demanded(legs, terms: guaranteed)
}

test after_a_miss {
  :together, 170, 0   => (250, 100)
  :together, 360, 180 => (250, 100)
  :separate, 170, 0   => (250, 100)
  :separate, 360, 180 => (400, 100)
  :separate, 360, 540 => (600, 100)
  :unsure, 360, 360   => (400, 100)
  :unsure, 360, 180   => (0, 100)
}

test "a fare that's blank or nothing makes no claim" {
  fare = each<Cents?>(none, some(0))
  only = Leg { ..given_up(leg("A", 0), :canceled, 10, reason: :weather), fare }
  expect settle([only], [], standard).claims == []
}
