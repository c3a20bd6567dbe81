// Short ways to write journeys, in which a time is a count of minutes from one midnight in UTC.
import ./charter { Cents, Charter, Reason }
import ./clock { When }
import ./journey { Fate, Leg, Link, RouteIndex, UnbookedStop, join }
import ./receipts { Receipt }

pub const standard = Charter {}
pub const guaranteed = Charter { has_guarantee: true }

pub fn at(minutes: Int) -> When {
  When { day: minutes.floor_div(1440), minute: minutes.floor_mod(1440), offset: 0 }
}

// A leg that takes an hour, and ran on time.
pub fn leg(carrier: Str, due_out: Int, link: Link = :together) -> Leg {
  Leg {
    carrier,
    from: "Here",
    to: "There",
    link,
    due_out: at(due_out),
    due_in: at(due_out + 60),
    fate: :on_time,
    reason: :unknown,
    left: at(due_out),
    arrived: at(due_out + 60),
  }
}

pub fn late(booked: Leg, fate: Fate, minutes: Int, reason: Reason = :technical) -> Leg {
  left = booked.due_out.instant() + minutes
  Leg { ..booked, fate, reason, left: at(left), arrived: at(left + 60) }
}

pub fn stop_from(arrived: Int, left: Int) -> UnbookedStop {
  UnbookedStop { name: "Yonder", has_zone: true, arrived: at(arrived), left: at(left) }
}

// The traveler stopped waiting this many minutes after the leg was due out, with $100 of fare
// unused.
pub fn given_up(booked: Leg, fate: Fate, minutes: Int, reason: Reason = :technical) -> Leg {
  Leg {
    ..late(booked, fate, minutes, reason: reason),
    arrived: none,
    is_given_up: true,
    fare: 100_00,
  }
}

// A's leg from minute 0, joined to one more leg of B's for each link, every two hours. $100 of its
// fare would go unused.
pub fn skipping(links: [Link]) -> Leg {
  var booked: List<Leg> = [leg("A", 0)]
  for i, link in links { booked.push(leg("B", (i + 1) * 120, link: link)) }
  Leg { ..join(booked, 0, links.size), fare: 100_00 }
}

// It's paid in dollars, while waiting for the leg at `index`.
pub fn meal(amount: Cents, index: RouteIndex, minute: Int) -> Receipt {
  Receipt {
    what: "Soup",
    kind: :meal,
    price: :dollars(amount),
    stop: :booked(index),
    paid: at(minute),
  }
}
