// Makes up a journey in minutes of UTC, and then writes it down as its traveler would have.
import sim
import time
import ../rules/charter { Cents, Reason }
import ../rules/claims { Settlement }
import ../rules/journey { Fate, Link }
import ../rules/prices { Currency, Foreign, HundredMillionths, Thousandths }
import ../rules/waits { Expense }
import ./reading { read_trip }
import ./stamps { Stamp, stamp }
import ./trip { LegAnswers, ReceiptAnswers, StopAnswers, Trip, place }

// Minute 0 is the start of 25 October 2025 in UTC, and Europe's clocks go back 25 hours later.
const first_day = 20386
const clocks_go_back = 25 * 60

pub table Town | code: Str | before: Int | after: Int {
  london       | "LHR"     | 60          | 0
  paris        | "CDG"     | 120         | 60
  kathmandu    | "KTM"     | 345         | 345
  auckland     | "AKL"     | 780         | 780
  honolulu     | "HNL"     | -600        | -600
}

// What the town's clocks showed at this minute.
pub fn Town.local(self, minute: Int) -> Int {
  minute + (if minute < clocks_go_back { @before } else { @after })
}

pub data Visit { town: Town, arrived: Int?, left: Int? }

// A hop that skips stops was booked as several legs, and `skipped` has the links between them.
pub data Hop {
  carrier: Text,
  link: Link,
  fate: Fate,
  reason: Reason,
  from: Town,
  to: Town,
  due_out: Int,
  due_in: Int,
  left: Int?,
  arrived: Int?,
  skipped: List<Link> = [],
  visits: List<Visit> = [],
  is_given_up: Bool = false,
  fare: Cents? = none,
}

// It was made before the hop at `stop`, or else on one of its visits. `amount` is in hundredths of
// its currency, and `rate` is in dollars for 10,000 units.
pub data Purchase {
  kind: Expense,
  amount: Cents,
  stop: Size,
  paid: Int?,
  visit: Size? = none,
  currency: Currency = "USD",
  rate: Int? = none,
}

pub data Invented { hops: List<Hop> = [], purchases: List<Purchase> = [], has_guarantee: Bool }

// The spans are drawn from each side of the charter's limits.
pub fn invent(leg_count: Size, has_guarantee: Bool) -> Invented {
  var invented = Invented { has_guarantee }
  var town = sim.one_of(Town.all), due_in: Int = Sim.below(96) * 15, arrived = 0
  for stop in 0..leg_count {
    (from, reached) = (town, arrived)
    due_out = due_in + sim.one_of([44, 45, 100, 179, 180, 180, 270])
    fate = sim.one_of(
      Fate.all[..] + [Fate.delayed, Fate.delayed] + List.filled(min(stop, 1) * 5, Fate.missed)
    )
    delay = sim.one_of([
      -30, 0, 1, 44, 45, 55, 56, 90, 91, 119, 120, 179, 180, 240, 241, 359, 360, 539, 540, 1800,
    ])
    left = max(reached, if fate == :on_time { due_out } else { due_out + delay })
    town = sim.one_of(Town.all)
    due_in = due_out + 120
    arrived = left + (if fate == :on_time { 120 } else { sim.one_of([120, 120, 100, 320]) })

    var hop = Hop {
      carrier: sim.one_of(["North", "South", "West"]),
      link: sim.one_of(Link.all),
      fate: if fate == :on_time and left > due_out { :missed } else { fate },
      reason: sim.one_of(Reason.all),
      from,
      to: town,
      due_out,
      due_in,
      left,
      arrived,
    }

    if is_forgotten(fate) { hop.left = none }
    if is_forgotten(fate) { hop.arrived = none }
    invented.hops.push(hop)
    invented.buy(stop, [
      left,
      left + 1,
      due_out,
      due_out - 120,
      due_out - 121,
      reached,
      reached - 1,
    ])
  }

  invented
}

// The same, but the traveler may skip stops, make others and give up.
pub fn invent_wandering(hop_count: Size, has_guarantee: Bool) -> Invented {
  var invented = invent(hop_count, has_guarantee)
  for stop in 0..hop_count {
    if invented.hops[stop].fate is :unanswered | :on_time { continue }
    invented.hops[stop].wander()
    for visit, made in copy invented.hops[stop].visits {
      (arrived, left) = (made.arrived else 0, made.left else 0)
      invented.buy(stop, [arrived, arrived - 1, left, left + 1], visit: visit)
    }

    // The hops after a longer way are put off by as much, so that the times stay in order.
    longer = invented.hops[stop].visits.size * 900
    invented.hops[stop].due_in += longer
    invented.hops[stop].arrived = invented.hops[stop].arrived.map(minute => minute + longer)
    invented.put_off(stop + 1, longer)
  }

  invented
}

fn Hop.wander(edit self) {
  @is_given_up = Sim.below(5) == 1
  @fare = sim.one_of([some(Cents(120_00)), some(310_00), some(0), none])
  for _ in 0..sim.one_of([0, 0, 1, 2]) { @skipped.push(sim.one_of(Link.all[..] + [Link.together])) }

  var minute = @left else return
  for _ in 0..sim.one_of([0, 0, 1, 2]) {
    arrived = minute + 30
    minute = arrived + sim.one_of([119, 120, 241, 359, 360, 800])
    @visits.push(Visit {
      town: sim.one_of(Town.all),
      arrived: if is_forgotten(@fate) { none } else { arrived },
      left: if is_forgotten(@fate) { none } else { minute },
    })
  }
}

fn Invented.put_off(edit self, first: Size, minutes: Int) {
  for edit hop in @hops[first..] {
    (hop.due_out, hop.due_in) = (hop.due_out + minutes, hop.due_in + minutes)
    hop.left = hop.left.map(minute => minute + minutes)
    hop.arrived = hop.arrived.map(minute => minute + minutes)
  }

  for edit purchase in @purchases {
    if purchase.stop >= first {
      purchase.paid = purchase.paid.map(minute => minute + minutes)
    }
  }
}

pub fn Invented.town_of(self, purchase: Purchase) -> Town {
  hop = @hops[purchase.stop]
  if purchase.visit is some(visit) { hop.visits[visit].town } else { hop.from }
}

fn is_forgotten(fate: Fate) -> Bool {
  fate == :unanswered or (fate != :on_time and Sim.below(10) == 5)
}

fn Invented.buy(edit self, stop: Size, minutes: [Int], visit: Size? = none) {
  for _ in 0..Sim.below(5) {
    @purchases.push(Purchase {
      kind: sim.one_of(Expense.all[..] + [Expense.meal]),
      amount: sim.one_of([12_00, 25_50, 400_00]),
      currency: sim.one_of([
        Currency("USD"), Currency("USD"), Currency("EUR"), Currency("EUR"), Currency("GBP"),
      ]),
      rate: sim.one_of([some(10_000), some(10_825), some(12_700), some(5), none]),
      stop,
      visit,
      paid: if Sim.below(10) == 5 { none } else { sim.one_of(minutes) },
    })
  }
}

// Each purchase becomes several meals at its minute. At these rates, 4.00 is $4, $4.33 or $5.08.
pub fn Invented.enter_again(edit self) {
  for purchase in replace(edit @purchases, []) {
    for _ in 0..4 {
      currency = sim.one_of([Currency("USD"), Currency("EUR"), Currency("EUR"), Currency("GBP")])
      @purchases.push(Purchase {
        ..purchase,
        kind: sim.one_of([Expense.meal, Expense.meal, Expense.meal, Expense.other]),
        amount: if currency == "USD" { sim.one_of([4_00, 4_33, 4_34, 5_08]) } else { 4_00 },
        currency,
        rate: sim.one_of([some(10_000), some(10_825), some(12_700), none]),
      })
    }
  }
}

// Whoever wasn't flown as booked, and didn't miss their leg, goes on early if they've come in.
pub fn Invented.leave_early(edit self) {
  for i in 0..@hops.size {
    reached = if i == 0 { -1440 } else { @hops[i - 1].arrived else continue }
    edit hop = @hops[i]
    if hop.fate is not (:delayed | :canceled | :bumped) { continue }
    left = max(reached, hop.due_out - sim.one_of([60, 61, 90, 91, 600]))
    hop.left = hop.left.map(_ => left)
    if hop.visits.is_empty() and Sim.below(2) == 1 { hop.arrived = left + 30 }
  }
}

pub fn Invented.settlement(self) -> Settlement { settlement_of(@answers()) }

// The answers are an invented journey's, or ones that were made from those.
pub fn settlement_of(answers: Trip) -> Settlement {
  read_trip(answers).settle(answers) else panic("an invented journey has no problems")
}

// The id of the booked leg that a hop set out on. The ids run backward, so that none can pass for
// an index. The next four are for the legs that it skipped, and the rest for its visits.
fn id_of_hop(hop: Size) -> Int { 100 - hop * 10 }

fn id_of_visit(hop: Size, visit: Size) -> Int { id_of_hop(hop) + 5 + visit }

// The booked legs that the traveler took or waited for. They skipped the rest, or had given up.
pub fn Invented.ids_of_legs_taken(self) -> List<Int> {
  last = @hops.find_where(hop => hop.is_given_up) else (@hops.size - 1)
  List.filled_by(last + 1, id_of_hop)
}

pub fn Invented.answers(self) -> Trip {
  var answers = Trip { legs: [], has_guarantee: @has_guarantee }
  for position, hop in @hops {
    whole = LegAnswers {
      id: id_of_hop(position),
      carrier: hop.carrier,
      link: hop.link,
      from: place(hop.from.code),
      to: place(hop.to.code),
      due_out: noted(hop.from, hop.due_out),
      due_in: noted(hop.to, hop.due_in),
      fate: hop.fate,
      reason: hop.reason,
      left: noted(hop.from, hop.left),
      arrived: noted(hop.to, hop.arrived),
      fare: hop.fare,
    }

    answers.legs += as_booked(hop, position, whole)
  }

  for position, purchase in @purchases {
    answers.receipts.push(ReceiptAnswers {
      id: 200 - position,
      what: "purchase <{position}>",
      kind: purchase.kind,
      amount: purchase.amount,
      foreign: as_foreign(purchase),
      leg_id: id_of_hop(purchase.stop),
      stop_id: purchase.visit.map(visit => id_of_visit(purchase.stop, visit)),
      paid: noted(@town_of(purchase), purchase.paid),
    })
  }

  answers
}

fn as_foreign(purchase: Purchase) -> Foreign? {
  if purchase.currency == "USD" { return none }
  var paid = Foreign {
    currency: purchase.currency,
    sum: Thousandths.units(purchase.amount * 10),
    decimals: 2,
    rate: none,
  }

  if purchase.rate is some(rate) { paid.rate = HundredMillionths.units(rate * 10_000) }
  paid
}

// Each skipped leg takes a minute, and has the first one's answers under another carrier.
fn as_booked(hop: Hop, position: Size, whole: LegAnswers) -> List<LegAnswers> {
  var legs: List<LegAnswers> = [whole]
  for i, link in hop.skipped {
    (between, due) = (place(Town.paris.code), noted(:paris, hop.due_out + i + 1))
    (legs[i].to, legs[i].due_in, legs[i].arrived) = (between, due, due)
    legs.push(LegAnswers {
      ..whole,
      id: whole.id + i + 1,
      carrier: "East",
      link,
      from: between,
      due_out: due,
    })

    (legs[0].course, legs[0].skipped_to, legs[0].rejoined) =
      (:skipped, whole.id + i + 1, whole.arrived)
  }

  for i, visit in hop.visits {
    legs[0].stops.push(StopAnswers {
      id: id_of_visit(position, i),
      place: place(visit.town.code),
      arrived: noted(visit.town, visit.arrived),
      left: noted(visit.town, visit.left),
    })
  }

  if hop.is_given_up {
    (legs[0].course, legs[0].gave_up, legs[0].left) = (:gave_up, whole.left, whole.due_out)
  }

  legs
}

fn noted(town: Town, remembered: Int?) -> Stamp {
  minute = remembered else return Stamp {}
  date = time.Date.from_day_number(first_day + town.local(minute).floor_div(1440))
  shown = town.local(minute).floor_mod(1440)
  written = stamp("{date} {(shown / 60).zero_pad(2)}:{(shown % 60).zero_pad(2)}")
  Stamp { ..written, pass: if minute < clocks_go_back { :first } else { :second } }
}
