// Makes up a journey in minutes of UTC, and then writes it down as its traveler would have.
import sim
import time
import ../rules/charter { Cents, Reason }
import ../rules/journey { Fate, Link }
import ../rules/waits { Expense }
import ./stamps { Stamp, stamp }
import ./trip { LegAnswers, ReceiptAnswers, Trip, place }

// Minute 0 is the start of 25 October 2025 in UTC, and Europe's clocks go back 25 hours later.
const first_day = 20386
const clocks_go_back = 25 * 60

pub table Town | code: Str | before: Int | after: Int {
  london       | "LHR"     | 60          | 0
  paris        | "CDG"     | 120         | 60
  kathmandu    | "KTM"     | 345         | 345
  auckland     | "AKL"     | 780         | 780
  honolulu     | "HNL"     | -600        | -600
}

// What the town's clocks showed at this minute.
pub fn Town.local(self, minute: Int) -> Int {
  minute + (if minute < clocks_go_back { @before } else { @after })
}

pub data Hop {
  carrier: Text,
  link: Link,
  fate: Fate,
  reason: Reason,
  from: Town,
  to: Town,
  due_out: Int,
  due_in: Int,
  left: Int?,
  arrived: Int?,
}

pub data Purchase { kind: Expense, amount: Cents, stop: Size, paid: Int? }

pub data Invented { hops: List<Hop> = [], purchases: List<Purchase> = [], has_guarantee: Bool }

// The spans are drawn from each side of the charter's limits.
pub fn invent(leg_count: Size, has_guarantee: Bool) -> Invented {
  var invented = Invented { has_guarantee }
  var town = sim.one_of(Town.all), due_in: Int = Sim.below(96) * 15, arrived = 0
  for stop in 0..leg_count {
    (from, reached) = (town, arrived)
    due_out = due_in + sim.one_of([44, 45, 100, 179, 180, 180, 270])
    fate = sim.one_of(
      Fate.all[..] + [Fate.delayed, Fate.delayed] + List.filled(min(stop, 1) * 5, Fate.missed)
    )
    delay = sim.one_of([
      -30, 0, 1, 44, 45, 55, 56, 90, 91, 119, 120, 179, 180, 240, 241, 359, 360, 539, 540, 1800,
    ])
    left = max(reached, if fate == :on_time { due_out } else { due_out + delay })
    town = sim.one_of(Town.all)
    due_in = due_out + 120
    arrived = left + (if fate == :on_time { 120 } else { sim.one_of([120, 120, 100, 320]) })

    var hop = Hop {
      carrier: sim.one_of(["North", "South", "West"]),
      link: sim.one_of(Link.all),
      fate: if fate == :on_time and left > due_out { :missed } else { fate },
      reason: sim.one_of(Reason.all),
      from,
      to: town,
      due_out,
      due_in,
      left,
      arrived,
    }

    if is_forgotten(fate) { hop.left = none }
    if is_forgotten(fate) { hop.arrived = none }
    invented.hops.push(hop)
    invented.buy(stop, [
      left,
      left + 1,
      due_out,
      due_out - 120,
      due_out - 121,
      reached,
      reached - 1,
    ])
  }

  invented
}

fn is_forgotten(fate: Fate) -> Bool {
  fate == :unanswered or (fate != :on_time and Sim.below(10) == 5)
}

fn Invented.buy(edit self, stop: Size, minutes: [Int]) {
  for _ in 0..Sim.below(5) {
    @purchases.push(Purchase {
      kind: sim.one_of(Expense.all[..] + [Expense.meal]),
      amount: sim.one_of([12_00, 25_50, 400_00]),
      stop,
      paid: if Sim.below(10) == 5 { none } else { sim.one_of(minutes) },
    })
  }
}

// The ids run backward, so that none can pass for a position.
pub fn Invented.answers(self) -> Trip {
  var answers = Trip { legs: [], has_guarantee: @has_guarantee }
  for position, hop in @hops {
    answers.legs.push(LegAnswers {
      id: 100 - position,
      carrier: hop.carrier,
      link: hop.link,
      from: place(hop.from.code),
      to: place(hop.to.code),
      due_out: noted(hop.from, hop.due_out),
      due_in: noted(hop.to, hop.due_in),
      fate: hop.fate,
      reason: hop.reason,
      left: noted(hop.from, hop.left),
      arrived: noted(hop.to, hop.arrived),
    })
  }

  for position, purchase in @purchases {
    answers.receipts.push(ReceiptAnswers {
      id: 200 - position,
      what: "purchase <{position}>",
      kind: purchase.kind,
      amount: purchase.amount,
      leg_id: 100 - purchase.stop,
      paid: noted(@hops[purchase.stop].from, purchase.paid),
    })
  }

  answers
}

fn noted(town: Town, remembered: Int?) -> Stamp {
  minute = remembered else return Stamp {}
  date = time.Date.from_day_number(first_day + town.local(minute).floor_div(1440))
  shown = town.local(minute).floor_mod(1440)
  written = stamp("{date} {(shown / 60).zero_pad(2)}:{(shown % 60).zero_pad(2)}")
  Stamp { ..written, pass: if minute < clocks_go_back { :first } else { :second } }
}
