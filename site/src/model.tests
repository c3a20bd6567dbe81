// A plain model of the whole charter, which calls none of the rules. It walks forward with one
// culprit in hand and counts a wait minute by minute, where they trace backward and divide.
import ./interview/invented { Hop, Invented, Purchase, invent }
import ./interview/reading { read_trip }
import ./rules/journey { Fate }
import ./rules/waits { Expense }
import ./words/facts { still_needed }
import ./words/figures { money }
import ./words/letter { write_letter }

// `purchase` is none for compensation.
data Debt { carrier: Text, amount: Int, is_certain: Bool = true, purchase: Size? = none }

// A canceled leg may be judged as missed, and is as good as unanswered while that can't be told.
fn judged_fate(journey: Invented, i: Size) -> Fate {
  hop = journey.hops[i]
  if hop.fate != :canceled or i == 0 { return hop.fate }
  match (hop.link, journey.hops[i - 1].arrived) {
    (:separate, _) => :canceled
    (_, some(arrived)) if arrived <= hop.due_out => :canceled
    (:together, some(_)) => :missed
    else => :unanswered
  }
}

// For each leg, the leg whose carrier answers for it.
fn culprits(journey: Invented) -> List<Size?> {
  var found = List<Size?>(), culprit: Size? = none
  for i, hop in journey.hops {
    fate = judged_fate(journey, i)
    if fate is :delayed | :canceled | :bumped {
      culprit = i
    } else if fate == :missed and journey.hops.get(i - 1)?.arrived is some(arrived) {
      due_in = journey.hops[i - 1].due_in
      (booked, left) = (hop.due_out - due_in, hop.due_out - arrived)
      is_guaranteed = journey.has_guarantee and booked >= 180 and left < 90
      is_protected_miss = is_guaranteed or (hop.link == :together and left < 45)
      is_too_tight = hop.link == :together and booked < 45 and left >= 0
      if is_too_tight { culprit = i } else if not is_protected_miss { culprit = none }
    } else {
      culprit = none
    }

    found.push(culprit)
  }

  found
}

fn compensation(journey: Invented, source: Size) -> Debt? {
  cause = journey.hops[source]
  has_reason = cause.fate is :delayed | :canceled
  is_excused = cause.reason is :weather | :traffic_control | :security | :other_strike
  if has_reason and is_excused { return none }

  var longest = 0, surely_ended = true
  for i, culprit in culprits(journey) {
    next_link = journey.hops.get(i + 1)?.link else :separate
    arrived = journey.hops[i].arrived else continue
    delay = arrived - journey.hops[i].due_in
    if culprit == source and next_link != :together and delay > longest {
      (longest, surely_ended) = (delay, next_link == :separate)
    }
  }

  if longest < 180 { return none }
  Debt {
    carrier: cause.carrier,
    amount: if longest >= 540 { 600_00 } else if longest >= 360 { 400_00 } else { 250_00 },
    is_certain: surely_ended and not (has_reason and cause.reason == :unknown),
  }
}

// What the wait allows for this purchase's kind, or 0 if it wasn't made during a known wait.
fn allowance(journey: Invented, purchase: Purchase) -> Int {
  hop = journey.hops[purchase.stop]
  arrival = if purchase.stop == 0 { some(-1440) } else { journey.hops[purchase.stop - 1].arrived }
  (some(reached), some(paid), some(left)) = (arrival, purchase.paid, hop.left) else return 0
  if paid < reached or paid < hop.due_out - 120 or paid > left { return 0 }

  var waited = 0, meals = 0, lodging = 0
  for minute in max(reached, hop.due_out)..left {
    if waited % 240 == 0 { meals += 30_00 }
    if hop.from.local(minute + 1).floor_mod(1440) == 180 { lodging += 180_00 }
    waited += 1
  }

  match purchase.kind {
    :meal if waited >= 120 => meals
    :lodging if waited >= 360 => lodging
    else => 0
  }
}

fn debts(journey: Invented) -> List<Debt> {
  var found = List<Debt>(), papers = Set<(Int, Int)>(), spent = Map<(Size, Expense), Int>()
  for source in 0..journey.hops.size {
    if compensation(journey, source) is some(debt) { found.push(debt) }
  }

  for position, purchase in journey.purchases {
    paid = purchase.paid else continue
    paper: (Int, Int) = (purchase.amount, journey.hops[purchase.stop].from.local(paid))
    if papers.has(paper) { continue }

    culprit = culprits(journey)[purchase.stop] else continue
    edit used = spent.get_or_insert((purchase.stop, purchase.kind), 0)
    amount = min(purchase.amount, allowance(journey, purchase) - used)
    if amount <= 0 { continue }
    used += amount
    papers.add(paper)
    found.push(Debt { carrier: journey.hops[culprit].carrier, amount, purchase: position })
  }

  found
}

fn compare_with_model(journey: Invented) {
  (answers, expected) = (journey.answers(), debts(journey))
  reading = read_trip(answers)
  expect reading.problems == []
  settled = reading.settle(answers) else panic("it has no problems")
  expect settled.claims.size == Set.of(expected.map(debt => debt.carrier)).size
  expect settled.owed() + settled.unconfirmed() == expected.sum(debt => debt.amount)

  needed = still_needed(answers, settled)
  for made in settled.claims {
    own = expected.filter(debt => debt.carrier == made.carrier)
    certain = own.filter(debt => debt.is_certain)
    total = certain.sum(debt => debt.amount)
    expect settled.owed_in(made) == total
    expect made.receipts == own.filter_map(debt => debt.purchase)

    letter = write_letter(answers, settled, made)
    expect letter.contains("Please pay me {money(total)}:") == (total > 0)
    expect letter.lines().count(line => line.starts_with("- ")) == certain.size
    for debt in own {
      if debt.purchase is some(position) {
        expect letter.contains("- {money(debt.amount)} for purchase <{position}>")
      } else if debt.is_certain {
        expect letter.contains("- {money(debt.amount)} for reaching")
      } else {
        expect letter.contains("I also claim {money(debt.amount)} for reaching")
        expect needed.any(fact => fact.carrier == made.carrier and fact.why.contains("$"))
      }
    }
  }
}

test "from the answers to the letters, the claims agree with a plain model" (has_guarantee: Bool) {
  for leg_count in 1..=6 { compare_with_model(invent(leg_count, has_guarantee)) }
}

fn sums(journey: Invented) -> List<(Text, Int, Int)> {
  answers = journey.answers()
  settled = read_trip(answers).settle(answers) else panic("an invented journey has no problems")
  settled.claims.map(made => (made.carrier, settled.owed_in(made), made.unconfirmed()))
}

test "a leg that was already lost gives the same sums, whether it's called canceled or missed" (
  has_guarantee: Bool,
) {
  var canceled = invent(5, has_guarantee)
  var missed = copy canceled
  for i in 1..missed.hops.size {
    arrived = missed.hops[i - 1].arrived else continue
    if arrived <= missed.hops[i].due_out { continue }
    (canceled.hops[i].link, canceled.hops[i].fate) = (:together, :canceled)
    (missed.hops[i].link, missed.hops[i].fate) = (:together, :missed)
  }

  expect sums(canceled) == sums(missed)
  compare_with_model(canceled)
}
