import ./charter { Reason }
import ./fixtures { guaranteed, late, leg, meal, standard }
import ./journey { Fate, Link }

fn two_late_bookings(second_carrier: Str) -> Settlement {
  legs = [
    late(leg("A", 0), :delayed, 200),
    late(leg(second_carrier, 600, link: :separate), :canceled, 400, reason: :unknown),
  ]
  settle(legs, [meal(10_00, 1, 700), meal(10_00, 0, 100), meal(10_00, 1, 800)], standard)
}

test "each carrier gets a claim with its own receipts" {
  settled = two_late_bookings("B")
  expect settled.claims.map(made => (made.carrier, made.receipts)) == [("A", [1]), ("B", [0, 2])]
  expect settled.claims.map(made => settled.owed_in(made)) == [260_00, 20_00]
  expect (settled.owed(), settled.unconfirmed()) == (280_00, 400_00)
}

test "a carrier with two late bookings gets one claim" {
  expect two_late_bookings("A").claims.map(made => (made.awards.size, made.receipts))
    == [(2, [0, 1, 2])]
}

test "a journey that ran on time has no claims" {
  expect settle([leg("A", 0)], [meal(10_00, 0, 0)], standard).claims.is_empty()
  expect settle([], [meal(10_00, 0, 0)], standard).claims.is_empty()
}

test "the guarantee covers a miss with an hour left, however it was booked" {
  link = each(Link.separate, Link.together, Link.unsure)
  legs = [late(leg("A", 0), :delayed, 120), late(leg("B", 240, link: link), :missed, 540)]
  expect settle(legs, [meal(10_00, 1, 300)], guaranteed).owed() == 610_00
}

// The layover is a minute too short for the guarantee, so only one booking protects it.
test "nothing is demanded that an answer to “Not sure” could take away" {
  (link, owed) = each((Link.separate, 0), (Link.together, 610_00), (Link.unsure, 0))
  legs = [late(leg("A", 0), :delayed, 150), late(leg("B", 239, link: link), :missed, 540)]
  expect settle(legs, [meal(10_00, 1, 300)], guaranteed).owed() == owed
}

type Quarters = Int where 0 <= it <= 40
data Plan { layover: Quarters, delay: Quarters, is_separate: Bool, is_missed: Bool, is_storm: Bool }

// The model walks forward with one culprit in hand, where the rules trace backward.
test "compensation agrees with a plain model" (plans: List<Plan>) {
  var legs = List<Leg>(), expected = List<(Text, Int)>()
  var due_in = 0, lateness = 0, culprit: Text? = none
  for i, plan in plans {
    (carrier, layover, delay) = ("Carrier {i}", plan.layover * 15, plan.delay * 15)
    link: Link = if plan.is_separate { :separate } else { :together }
    fate: Fate = if plan.is_missed { :missed } else { :delayed }
    reason: Reason = if plan.is_storm { :weather } else { :crew }
    legs.push(late(leg(carrier, due_in + layover, link: link), fate, delay, reason: reason))

    if not plan.is_missed {
      culprit = if plan.is_storm { none } else { carrier }
    } else if i == 0 or plan.is_separate or layover - lateness >= 45 {
      culprit = none
    } else if layover < 45 and lateness <= layover {
      culprit = carrier
    }

    (due_in, lateness) = (due_in + layover + 60, delay)
    if (plans.get(i + 1)?.is_separate else true) and delay >= 180 and culprit is some(name) {
      expected.push(
        (name, if delay >= 540 { 600_00 } else if delay >= 360 { 400_00 } else { 250_00 })
      )
    }
  }

  settled = settle(legs, [], standard)
  expect settled.claims.map(made => (made.carrier, settled.owed_in(made))) == expected
}
