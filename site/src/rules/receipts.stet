// Decides who pays for each receipt, and how much of it.
import ./blame
import ./charter { Cents, Charter }
import ./clock { When }
import ./journey { Leg, RouteIndex, Stop }
import ./prices { Price }
import ./waits { Expense, allowed_at, forced_wait }

pub data Receipt { what: Text, kind: Expense, price: Price, stop: Stop, paid: When? }

pub type Refusal =
  | duplicate
  | not_care  // It's for neither a meal nor lodging.
  | undated   // It isn't known where or when it was paid.
  | stop_never_reached
  | stop_removed
  | stop_unfinished  // An unbooked stop has a blank.
  | wait_unknown
  | nobody_answers
  | outside_wait
  | wait_too_short
  | no_rate
  | allowance_spent

// `source` is the leg whose carrier pays.
pub type Verdict = covered(source: RouteIndex, amount: Cents) | refused(Refusal)

pub data Ruling { receipt: Receipt, verdict: Verdict }

pub fn Ruling.amount(self) -> Cents {
  claim match @verdict {
    :covered(_, amount) => result == amount
    :refused(_) => result == 0
  }

  if @verdict is :covered(_, amount) { amount } else { 0 }
}

// The allowance ran out partway through this receipt.
pub fn Ruling.is_capped(self) -> Bool {
  @verdict is :covered(_, amount) and @receipt.price.worth() != amount
}

// Two entries are one piece of paper if they show the same currency, sum and time, even where they
// have different rates, or are filed under different stops.
pub fn is_same_paper(first: Receipt, second: Receipt) -> Bool {
  claim result
    == (is_same_sum(first.price, second.price)
      and first.paid is some(one)
      and second.paid is some(other)
      and (one.day, one.minute) == (other.day, other.minute))

  first.price.face() == second.price.face() and is_same_time(first, second)
}

fn is_same_time(first: Receipt, second: Receipt) -> Bool {
  first.paid is not none and first.paid?.face() == second.paid?.face()
}

spec fn is_same_sum(first: Price, second: Price) -> Bool {
  match (first, second) {
    (:foreign(one), :foreign(other)) => one.currency == other.currency and one.sum == other.sum
    else => first == second
  }
}

// A foreign paper may also be entered in dollars, as a card's statement shows it.
fn is_same_receipt(first: Receipt, second: Receipt, entered: [Receipt]) -> Bool {
  claim result
    == (is_same_paper(first, second) or any entry in entered {
      (is_worth_of(first, entry) and is_same_paper(entry, second))
        or (is_worth_of(second, entry) and is_same_paper(entry, first))
    })

  is_same_paper(first, second)
    or is_converted_from(first, second, entered)
    or is_converted_from(second, first, entered)
}

// A paper that's entered with several rates has the worth of each.
fn is_converted_from(card: Receipt, paper: Receipt, entered: [Receipt]) -> Bool {
  (:dollars(cents), :foreign(_)) = (card.price, paper.price) else return false
  is_same_time(card, paper)
    and entered.any(entry => is_same_paper(entry, paper) and entry.price.worth() == cents)
}

// `card` is in dollars, for the worth of the foreign `paper`, and at the same date and local time.
spec fn is_worth_of(card: Receipt, paper: Receipt) -> Bool {
  (:dollars(cents), :foreign(_)) = (card.price, paper.price) else return false
  (some(one), some(other)) = (card.paid, paper.paid) else return false
  paper.price.worth() == cents and (one.day, one.minute) == (other.day, other.minute)
}

// Gives each receipt one ruling. Receipts draw on an allowance in the order that they're listed.
pub fn rule_on_all(receipts: [Receipt], legs: [Leg], terms: Charter) -> List<Ruling> {
  claim result.size == receipts.size
  claim every i in 0..result.size { result[i].receipt == receipts[i] }
  claim every ruling in result { is_fair(ruling, legs, terms) }

  // No carrier is asked for over half a cent more than was spent, or for a sum that has no rate.
  claim every ruling in result {
    if ruling.receipt.price is :foreign(paid) and ruling.verdict is :covered(_, amount) {
      paid.rate is some(rate)
        and amount * 1_000_000_000 <= paid.sum.units * rate.units + 500_000_000
    }
  }

  // No piece of paper is paid twice.
  claim every later in 0..result.size {
    every earlier in 0..later {
      if is_same_paper(receipts[earlier], receipts[later]) {
        result[earlier].verdict is :refused(_) or result[later].verdict is :refused(_)
      }
    }
  }

  // Nor is it paid along with its worth in dollars, at any of the rates that it was entered with.
  claim every card in result {
    every paper in result {
      every entry in receipts {
        if is_worth_of(card.receipt, entry) and is_same_paper(entry, paper.receipt) {
          card.verdict is :refused(_) or paper.verdict is :refused(_)
        }
      }
    }
  }

  claim every stop: Stop {
    every kind: Expense {
      total_paid(result, stop, kind) <= allowed_at(legs, stop, kind)
    }
  }

  // A receipt that the charter covers is repaid in full, unless it has no rate, it's been claimed
  // already or its whole allowance is paid out.
  claim every i in 0..result.size {
    every source in 0..legs.size {
      if is_covered(receipts[i], source, legs, terms)
          and is_unclaimed(result, i, receipts)
          and receipts[i].price.worth() is some(worth) {
        result[i].amount() == worth or is_allowance_spent(receipts[i], result, legs)
      }
    }
  }

  var rulings = List<Ruling>()
  for receipt in receipts {
    is_repeat = rulings.any(
      earlier => earlier.verdict is :covered(_, _)
        and is_same_receipt(earlier.receipt, receipt, receipts)
    )
    verdict: Verdict = if is_repeat {
      :refused(:duplicate)
    } else {
      rule_on(receipt, rulings, legs, terms)
    }

    rulings.push(Ruling { receipt, verdict })
  }

  rulings
}

fn rule_on(receipt: Receipt, earlier: [Ruling], legs: [Leg], terms: Charter) -> Verdict {
  claim is_fair(Ruling { receipt, verdict: result }, legs, terms)
  claim if result is :covered(_, amount) {
    receipt.price.worth() is some(worth)
      and amount == min(
        worth,
        allowed_at(legs, receipt.stop, receipt.kind)
          - total_paid(earlier, receipt.stop, receipt.kind),
      )
  }

  claim every source in 0..legs.size {
    if is_covered(receipt, source, legs, terms) and receipt.price.worth() is not none {
      (result is :refused(_)) == is_allowance_spent(receipt, earlier, legs)
    }
  }

  stop = receipt.stop
  if receipt.kind == :other { return :refused(:not_care) }
  match stop {
    :never_reached => return :refused(:stop_never_reached)
    :removed => return :refused(:stop_removed)
    :unbooked(_, _) if forced_wait(legs, stop) is none => return :refused(:stop_unfinished)
    else => {}
  }

  (some(_), some(paid)) = (stop.route_index(), receipt.paid) else return :refused(:undated)
  wait = forced_wait(legs, stop) else return :refused(:wait_unknown)
  if wait.allowance(receipt.kind) == 0 { return :refused(:wait_too_short) }
  source = answerable_at(legs, stop, terms) else return :refused(:nobody_answers)
  if not wait.includes(paid) { return :refused(:outside_wait) }

  worth = receipt.price.worth() else return :refused(:no_rate)
  remaining = wait.allowance(receipt.kind) - spent(earlier, stop, receipt.kind)
  if remaining <= 0 { return :refused(:allowance_spent) }
  :covered(source, min(worth, remaining))
}

// The leg whose carrier answers for a wait at this stop, if any carrier does.
pub fn answerable_at(legs: [Leg], stop: Stop, terms: Charter) -> RouteIndex? {
  index = try stop.route_index()
  if stop is :unbooked(_, _) and not legs[index].keeps_booking() { return none }
  blame.answerable(legs, index, terms)
}

fn spent(rulings: [Ruling], stop: Stop, kind: Expense) -> Int {
  claim result == total_paid(rulings, stop, kind)

  rulings.sum(ruling => if ruling.receipt.stop == stop and ruling.receipt.kind == kind {
    ruling.amount()
  } else {
    0
  })
}

spec fn total_paid(rulings: [Ruling], stop: Stop, kind: Expense) -> Int {
  rulings.sum(ruling => if ruling.receipt.stop == stop and ruling.receipt.kind == kind {
    ruling.amount()
  } else {
    0
  })
}

// The charter has the carrier of the leg at `source` repay this receipt, while the allowance lasts.
pub spec fn is_covered(receipt: Receipt, source: Int, legs: [Leg], terms: Charter) -> Bool {
  index = receipt.stop.route_index() else return false
  paid = receipt.paid else return false
  blame.answers_for(legs, source, index, terms)
    and (receipt.stop is :booked(_) or blame.stays_on_booking(legs[index]))
    and allowed_at(legs, receipt.stop, receipt.kind) > 0
    and waits.counts_at(legs, receipt.stop, paid)
}

spec fn is_allowance_spent(receipt: Receipt, rulings: [Ruling], legs: [Leg]) -> Bool {
  total_paid(rulings, receipt.stop, receipt.kind) >= allowed_at(legs, receipt.stop, receipt.kind)
}

// No earlier entry of the same receipt is paid.
spec fn is_unclaimed(rulings: [Ruling], position: Int, entered: [Receipt]) -> Bool {
  ruling = rulings.get(position) else return false
  every earlier in rulings[..position] {
    if is_same_receipt(earlier.receipt, ruling.receipt, entered) { earlier.verdict is :refused(_) }
  }
}

// A carrier pays no more than the receipt is worth, and only if the charter has it repay that one.
pub spec fn is_fair(ruling: Ruling, legs: [Leg], terms: Charter) -> Bool {
  :covered(source, amount) = ruling.verdict else return true
  worth = ruling.receipt.price.worth() else return false
  amount <= worth and is_covered(ruling.receipt, source, legs, terms)
}
