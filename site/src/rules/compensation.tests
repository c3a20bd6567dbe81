import ./charter { Reason }
import ./fixtures { guaranteed, late, leg, standard }

fn amount_for(minutes: Int) -> Int {
  award([late(leg("A", 0), :delayed, minutes)], 0, standard)?.amount else 0
}

test "each band begins on its exact minute" {
  amounts = [-20, 179, 180, 359, 360, 539, 540].map(amount_for)
  expect amounts == [0, 0, 250_00, 250_00, 400_00, 400_00, 600_00]
}

test "only a carrier's own reasons earn compensation, and an unknown one leaves it open" {
  for reason in Reason.all {
    found = award([late(leg("A", 0), :canceled, 200, reason: reason)], 0, standard)
    match reason {
      :technical | :crew | :operations | :own_strike => expect found?.is_confirmed == true
      :unknown => expect found?.is_confirmed == false
      :weather | :traffic_control | :security | :other_strike => expect found is none
    }
  }
}

test "overbooking is never excused" {
  legs = [late(leg("A", 0), :bumped, 200, reason: :weather)]
  expect award(legs, 0, standard)?.is_confirmed == true
}

test "a long delay that a layover absorbs earns nothing" {
  expect award([late(leg("A", 0), :delayed, 240), leg("B", 600)], 0, standard) is none
}

test "a short delay earns as much as the lateness that it leads to" {
  legs = [late(leg("A", 0), :delayed, 30), late(leg("B", 120), :missed, 540)]
  expect award(legs, 0, standard)
    == Award { source: 0, end: 1, minutes_late: 540, amount: 600_00, is_confirmed: true }
  expect award(legs, 1, standard) is none
}

test "the first carrier pays for a separate booking only under the guarantee" {
  legs = [late(leg("A", 0), :delayed, 200), late(leg("B", 240, link: :separate), :missed, 540)]
  expect award(legs, 0, standard)?.amount == 250_00
  expect award(legs, 0, guaranteed)?.amount == 600_00
  expect award(legs, 1, each(standard, guaranteed)) is none
}

test "the guarantee doesn't lower an award when the replacement makes up time" {
  legs = [late(leg("A", 0), :delayed, 200), late(leg("B", 240, link: :separate), :missed, 100)]
  expect award(legs, 0, guaranteed)?.amount == 250_00
}

test "an award waits while it's unsure that the booking ended there" {
  legs = [late(leg("A", 0), :delayed, 200), leg("B", 600, link: :unsure)]
  expect award(legs, 0, standard)?.is_confirmed == false
}
