// A plain model of the whole charter, which calls none of the rules. It walks forward with one
// culprit in hand and counts a wait minute by minute, where they trace backward and divide.
import ./interview/invented { Hop, Invented, Purchase, invent, invent_wandering, settlement_of }
import ./interview/reading { confirm_dates, read_trip }
import ./interview/trip { LegAnswers, Trip }
import ./rules/journey { Fate, stops_along }
import ./rules/waits { Expense }
import ./words/facts { still_needed }
import ./words/figures { money }
import ./words/letter { write_letter }
import ./words/rulings { explain_allowance }

// `purchase` is none for compensation or a refund. `words` follow the sum in the letter.
data Debt {
  carrier: Text,
  amount: Int,
  words: Text,
  is_certain: Bool = true,
  purchase: Size? = none,
}

// A canceled leg may be judged as missed, and is as good as unanswered while that can't be told.
fn judged_fate(journey: Invented, i: Size) -> Fate {
  hop = journey.hops[i]
  if hop.fate != :canceled or i == 0 { return hop.fate }
  match (hop.link, journey.hops[i - 1].arrived) {
    (:separate, _) => :canceled
    (_, some(arrived)) if arrived <= hop.due_out => :canceled
    (:together, some(_)) => :missed
    else => :unanswered
  }
}

fn quits(hop: Hop) -> Bool { hop.is_given_up or hop.skipped.has(:separate) }

fn stays(hop: Hop) -> Bool { not quits(hop) and not hop.skipped.has(:unsure) }

fn quits_with_cause(hop: Hop) -> Bool {
  quits(hop) and (hop.fate != :delayed or (hop.left else hop.due_out) >= hop.due_out + 180)
}

fn band(minutes: Int) -> Int {
  if minutes >= 540 { 600_00 } else if minutes >= 360 { 400_00 } else { 250_00 }
}

// For each leg, the leg whose carrier answers for it.
fn culprits(journey: Invented) -> List<Size?> {
  var found = List<Size?>(), culprit: Size? = none
  for i, hop in journey.hops {
    fate = judged_fate(journey, i)
    if fate is :delayed | :canceled | :bumped {
      culprit = i
    } else if fate == :missed and journey.hops.get(i - 1)?.arrived is some(arrived) {
      due_in = journey.hops[i - 1].due_in
      (booked, left) = (hop.due_out - due_in, hop.due_out - arrived)
      is_guaranteed = journey.has_guarantee and booked >= 180 and left < 90
      is_protected_miss = is_guaranteed or (hop.link == :together and left < 45)
      is_too_tight = hop.link == :together and booked < 45 and left >= 0
      if is_too_tight { culprit = i } else if not is_protected_miss { culprit = none }
    } else {
      culprit = none
    }

    found.push(if journey.hops[..i].any(earlier => earlier.is_given_up) { none } else { culprit })
    if not stays(hop) { culprit = none }
  }

  found
}

fn compensation(journey: Invented, source: Size) -> Debt? {
  cause = journey.hops[source]
  has_reason = cause.fate is :delayed | :canceled
  is_excused = cause.reason is :weather | :traffic_control | :security | :other_strike
  if has_reason and is_excused { return none }

  var longest = 0, surely_ended = true
  is_reason_known = not (has_reason and cause.reason == :unknown)
  for i, culprit in culprits(journey) {
    hop = journey.hops[i]
    if culprit == source
        and quits_with_cause(hop)
        and hop.left is some(left)
        and band(left - hop.due_out) >= band(longest) {
      return Debt {
        carrier: cause.carrier,
        amount: band(left - hop.due_out),
        words: "for giving up",
        is_certain: is_reason_known,
      }
    }

    if not stays(hop) { continue }
    next_link = journey.hops.get(i + 1)?.link else :separate
    arrived = journey.hops[i].arrived else continue
    delay = arrived - journey.hops[i].due_in
    if culprit == source and next_link != :together and delay > longest {
      (longest, surely_ended) = (delay, next_link == :separate)
    }
  }

  if longest < 180 { return none }
  Debt {
    carrier: cause.carrier,
    amount: band(longest),
    words: "for reaching",
    is_certain: surely_ended and is_reason_known,
  }
}

// What the wait allows for this purchase's kind, or 0 if it wasn't made during a known wait.
fn allowance(journey: Invented, purchase: Purchase) -> Int {
  hop = journey.hops[purchase.stop]
  arrival = if purchase.stop == 0 { some(-1440) } else { journey.hops[purchase.stop - 1].arrived }
  times = if purchase.visit is some(i) {
    (hop.visits[i].arrived, hop.visits[i].arrived, hop.visits[i].left)
  } else {
    (arrival, some(hop.due_out), hop.left)
  }

  (some(reached), some(due_out), some(left)) = times else return 0
  paid = purchase.paid else return 0
  if paid < reached or paid < due_out - 120 or paid > left { return 0 }

  var waited = 0, meals = 0, lodging = 0
  for minute in max(reached, due_out)..left {
    if waited % 240 == 0 { meals += 30_00 }
    if journey.town_of(purchase).local(minute + 1).floor_mod(1440) == 180 { lodging += 180_00 }
    waited += 1
  }

  match purchase.kind {
    :meal if waited >= 120 => meals
    :lodging if waited >= 360 => lodging
    else => 0
  }
}

fn worth(purchase: Purchase) -> Int? {
  if purchase.currency == "USD" { return purchase.amount }
  exact = purchase.amount * (try purchase.rate)
  exact / 10_000 + (if exact % 10_000 >= 5_000 { 1 } else { 0 })
}

// A currency, an amount and a local time.
type Paper = (Text, Int, Int)

fn paper_of(journey: Invented, purchase: Purchase) -> Paper? {
  (purchase.currency, purchase.amount, journey.town_of(purchase).local(try purchase.paid))
}

// Each foreign purchase as it was printed, and as a card's statement would show it.
fn conversions(journey: Invented) -> List<(Paper, Paper)> {
  var found = List<(Paper, Paper)>()
  for purchase in journey.purchases {
    if purchase.currency == "USD" { continue }
    (some(paper), some(dollars)) = (paper_of(journey, purchase), worth(purchase)) else continue
    found.push((paper, ("USD", dollars, paper.2)))
  }

  found
}

fn debts(journey: Invented) -> List<Debt> {
  var found = List<Debt>()
  var papers = Set<Paper>()
  var spent = Map<(Size, Size?, Expense), Int>()
  for source in 0..journey.hops.size {
    if compensation(journey, source) is some(debt) { found.push(debt) }
  }

  for i, hop in journey.hops {
    if quits_with_cause(hop)
        and culprits(journey)[i] is some(culprit)
        and hop.fare is some(fare)
        and fare > 0 {
      found.push(Debt {
        carrier: journey.hops[culprit].carrier,
        amount: fare,
        words: "as a refund",
      })
    }
  }

  for position, purchase in journey.purchases {
    paper = paper_of(journey, purchase) else continue
    if papers.has(paper) { continue }

    if purchase.visit is not none and not stays(journey.hops[purchase.stop]) { continue }
    culprit = culprits(journey)[purchase.stop] else continue
    edit used = spent.get_or_insert((purchase.stop, purchase.visit, purchase.kind), 0)
    amount = min(worth(purchase) else continue, allowance(journey, purchase) - used)
    if amount <= 0 { continue }
    used += amount
    papers.add(paper)
    for (printed, charged) in conversions(journey) {
      if printed == paper { papers.add(charged) }
      if charged == paper { papers.add(printed) }
    }

    found.push(Debt {
      carrier: journey.hops[culprit].carrier,
      amount,
      words: "for purchase <{position}>",
      purchase: position,
    })
  }

  found
}

fn compare_with_model(journey: Invented) { compare_answers(journey.answers(), debts(journey)) }

fn compare_answers(answers: Trip, expected: [Debt]) {
  expect read_trip(answers).problems == []
  settled = settlement_of(answers)
  expect settled.claims.size == Set.of(expected.map(debt => debt.carrier)).size
  expect settled.owed() + settled.unconfirmed() == expected.sum(debt => debt.amount)

  needed = still_needed(answers, settled)
  for made in settled.claims {
    own = expected.filter(debt => debt.carrier == made.carrier)
    certain = own.filter(debt => debt.is_certain)
    total = certain.sum(debt => debt.amount)
    expect settled.owed_in(made) == total
    expect made.receipts == own.filter_map(debt => debt.purchase)

    letter = write_letter(answers, settled, made)
    expect letter.contains("Please pay me {money(total)}:") == (total > 0)
    expect letter.lines().count(line => line.starts_with("- ")) == certain.size
    for debt in own {
      if debt.is_certain {
        expect letter.contains("- {money(debt.amount)} {debt.words}")
      } else {
        expect letter.contains("I also claim {money(debt.amount)} {debt.words}")
        expect needed.any(fact => fact.carrier == made.carrier and fact.why.contains("$"))
      }
    }
  }
}

test "from the answers to the letters, the claims agree with a plain model" (has_guarantee: Bool) {
  for leg_count in 1..=6 { compare_with_model(invent(leg_count, has_guarantee)) }
}

test "so do the claims of those who skip stops, make others or give up" (has_guarantee: Bool) {
  for hop_count in [1, 2, 2, 3, 3, 5] {
    compare_with_model(invent_wandering(hop_count, has_guarantee))
  }
}

test "so do they when a meal is entered many times, in any currency" (has_guarantee: Bool) {
  for leg_count in [1, 1, 2, 2, 3] {
    var journey = invent(leg_count, has_guarantee)
    journey.enter_again()
    compare_with_model(journey)
  }
}

test "an early replacement holds back every claim until it's confirmed, and none after that" (
  has_guarantee: Bool,
) {
  for hop_count in [1, 2, 3, 4] {
    var journey = invent_wandering(hop_count, has_guarantee)
    journey.leave_early()
    var answers = journey.answers()
    shown = read_trip(answers)
    for index, stretch in answers.route() {
      hop = journey.hops[index]
      first_known = hop.left else (if hop.is_given_up { none } else { hop.arrived })
      if first_known is some(minute) and minute < hop.due_out - 60 {
        expect read_trip(answers).settle(answers) is none
        expect shown.dates_to_confirm(answers.legs[stretch.first].id) > 0
        confirm_dates(edit answers.legs[stretch.first], shown.legs[index])
      }
    }

    compare_answers(answers, debts(journey))
  }
}

fn sums(journey: Invented) -> List<(Text, Int, Int)> {
  settled = journey.settlement()
  settled.claims.map(made => (made.carrier, settled.owed_in(made), made.unconfirmed()))
}

test "a leg that was already lost gives the same sums, whether it's called canceled or missed" (
  has_guarantee: Bool,
) {
  var canceled = invent(5, has_guarantee)
  var missed = copy canceled
  for i in 1..missed.hops.size {
    arrived = missed.hops[i - 1].arrived else continue
    if arrived <= missed.hops[i].due_out { continue }
    (canceled.hops[i].link, canceled.hops[i].fate) = (:together, :canceled)
    (missed.hops[i].link, missed.hops[i].fate) = (:together, :missed)
  }

  expect sums(canceled) == sums(missed)
  compare_with_model(canceled)
}

test "on one booking, a skip pays what it would if it had been booked as one leg" (
  has_guarantee: Bool,
) {
  skipping = invent_wandering(4, has_guarantee)
  var direct = copy skipping
  for edit hop in direct.hops {
    if stays(hop) { hop.skipped = [] }
  }

  expect sums(skipping) == sums(direct)
}

test "nothing that's said of a leg that wasn't taken changes a claim or a question" (
  has_guarantee: Bool,
  said: LegAnswers,
) {
  journey = invent_wandering(4, has_guarantee)
  (answers, taken) = (journey.answers(), journey.ids_of_legs_taken())
  var retold = copy answers
  for edit leg in retold.legs {
    if taken.has(leg.id) { continue }
    (leg.fate, leg.reason, leg.left, leg.arrived) =
      (said.fate, said.reason, said.left, said.arrived)
    (leg.course, leg.gave_up, leg.fare) = (said.course, said.gave_up, said.fare)
    (leg.skipped_to, leg.rejoined) = (answers.legs.last()?.id, said.rejoined)
  }

  settled = settlement_of(answers)
  expect settlement_of(retold) == settled
  expect still_needed(retold, settled) == still_needed(answers, settled)
}

test "currencies and rates change no compensation, refund or allowance" (has_guarantee: Bool) {
  answers = invent_wandering(4, has_guarantee).answers()
  var in_dollars = copy answers
  for edit receipt in in_dollars.receipts { receipt.foreign = none }

  (mixed, plain) = (settlement_of(answers), settlement_of(in_dollars))
  expect mixed.claims.flat_map(made => made.awards) == plain.claims.flat_map(made => made.awards)
  expect mixed.claims.flat_map(made => made.refunds) == plain.claims.flat_map(made => made.refunds)
  for stop in stops_along(mixed.legs) {
    expect explain_allowance(mixed, stop) == explain_allowance(plain, stop)
  }
}
