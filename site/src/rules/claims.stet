// Gathers the awards, refunds and receipts into one claim for each carrier that owes any.
import ./blame
import ./charter { Charter }
import ./compensation { Award }
import ./giving_up { Refund }
import ./journey { BookedIndex, Leg, RouteIndex, booking_start }
import ./receipts { Receipt, Ruling }

// `receipts` holds positions in the settlement's rulings.
pub data Claim {
  key carrier: Text,
  awards: List<Award>,
  refunds: List<Refund>,
  receipts: List<Size>,
}

pub data Settlement { legs: List<Leg>, terms: Charter, rulings: List<Ruling>, claims: List<Claim> }

pub fn settle(legs: [Leg], entered: [Receipt], terms: Charter) -> Settlement {
  claim result.legs == legs and result.terms == terms
  claim result.rulings == receipts.rule_on_all(entered, legs, terms)
  claim every made in result.claims {
    made == claim_against(made.carrier, legs, result.rulings, terms)
  }

  claim every ruling in result.rulings { receipts.is_fair(ruling, legs, terms) }

  // Each carrier has one claim at most, and none is empty.
  claim every later in 0..result.claims.size {
    every earlier in 0..later {
      result.claims[earlier].carrier != result.claims[later].carrier
    }
  }

  claim every made in result.claims {
    made.awards.size + made.refunds.size + made.receipts.size > 0
  }

  // Compensation that's owed is in the claim against the carrier that owes it.
  claim every source in 0..legs.size {
    every end in 0..legs.size {
      if compensation.is_owed(legs, source, end, terms) {
        any made in result.claims {
          made.carrier == legs[source].carrier and compensates(made, source, legs, end)
        }
      }
    }
  }

  // One trouble is compensated once, and a fare is refunded once, over all the claims.
  claim every i, one in result.claims {
    every j, other in result.claims {
      every a, first in one.awards {
        every b, second in other.awards {
          if first.source == second.source { i == j and a == b }
        }
      }
    }
  }

  claim every i, one in result.claims {
    every j, other in result.claims {
      every a, first in one.refunds {
        every b, second in other.refunds {
          if first.end == second.end { i == j and a == b }
        }
      }
    }
  }

  // A refund is claimed just if it's due, and from the carrier that owes it.
  claim every made in result.claims {
    every refund in made.refunds {
      giving_up.is_due(refund, legs, terms) and legs[refund.source].carrier == made.carrier
    }
  }

  claim every refund: Refund {
    if giving_up.is_due(refund, legs, terms) {
      any made in result.claims { made.refunds.has(refund) }
    }
  }

  // A receipt that a carrier has to pay is in a claim.
  claim every position in 0..result.rulings.size {
    if payer(result.rulings[position], legs) is not none {
      any made in result.claims { made.receipts.has(position) }
    }
  }

  // No receipt appears in two claims.
  claim every later in 0..result.claims.size {
    every earlier in 0..later {
      every position in result.claims[earlier].receipts {
        not result.claims[later].receipts.has(position)
      }
    }
  }

  rulings = receipts.rule_on_all(entered, legs, terms)
  var claims = List<Claim>()
  for index, leg in legs {
    invariant every seen in 0..index {
      (paid_by(legs[seen].carrier, legs, rulings).is_empty()
          and giving_up.refunds_from(legs[seen].carrier, legs, terms).is_empty())
        or any made in claims { made.carrier == legs[seen].carrier }
    }

    if claims.any(made => made.carrier == leg.carrier) { continue }
    next = claim_against(leg.carrier, legs, rulings, terms)
    if next.awards.size + next.refunds.size + next.receipts.size > 0 { claims.push(next) }
  }

  Settlement { legs, terms, rulings, claims }
}

fn claim_against(carrier: Str, legs: [Leg], rulings: [Ruling], terms: Charter) -> Claim {
  claim result.carrier == carrier and result.receipts == paid_by(carrier, legs, rulings)
  claim result.refunds == giving_up.refunds_from(carrier, legs, terms)
  claim every award in result.awards { compensation.award(legs, award.source, terms) == award }
  claim every award in result.awards {
    compensation.is_earned(award, legs, terms) and legs[award.source].carrier == carrier
  }

  claim every source in 0..legs.size {
    every end in 0..legs.size {
      if legs[source].carrier == carrier and compensation.is_owed(legs, source, end, terms) {
        compensates(result, source, legs, end)
      }
    }
  }

  // No delay is compensated twice.
  claim every later in 0..result.awards.size {
    every earlier in 0..later { result.awards[earlier].source < result.awards[later].source }
  }

  claim every position in result.receipts {
    position < rulings.size and payer(rulings[position], legs) == carrier
  }

  var awards = List<Award>()
  for source, leg in legs {
    invariant every seen in 0..source {
      if legs[seen].carrier == carrier and compensation.award(legs, seen, terms) is some(found) {
        awards.has(found)
      }
    }

    if leg.carrier == carrier and compensation.award(legs, source, terms) is some(award) {
      awards.push(award)
    }
  }

  Claim {
    carrier,
    awards,
    refunds: giving_up.refunds_from(carrier, legs, terms),
    receipts: paid_by(carrier, legs, rulings),
  }
}

spec fn compensates(made: Claim, source: Int, legs: [Leg], end: Int) -> Bool {
  any award in made.awards {
    award.source == source and compensation.makes_up_for(award, legs, end)
  }
}

fn paid_by(carrier: Str, legs: [Leg], rulings: [Ruling]) -> List<Size> {
  claim every position in result {
    position < rulings.size and payer(rulings[position], legs) == carrier
  }

  claim every position in 0..rulings.size {
    if payer(rulings[position], legs) == carrier { result.has(position) }
  }

  claim every i in 1..result.size { result[i - 1] < result[i] }
  claim itemized(result, rulings) == repaid_by(carrier, legs, rulings)

  var positions = List<Size>()
  for position, ruling in rulings {
    if payer(ruling, legs) == carrier { positions.push(position) }
  }

  positions
}

spec fn repaid_by(carrier: Str, legs: [Leg], rulings: [Ruling]) -> Int {
  rulings.sum(ruling => share_of(carrier, legs, ruling))
}

spec fn share_of(carrier: Str, legs: [Leg], ruling: Ruling) -> Int {
  if payer(ruling, legs) == carrier { ruling.amount() } else { 0 }
}

pub fn payer(ruling: Ruling, legs: [Leg]) -> Text? {
  claim if ruling.verdict is :covered(source, _) and source < legs.size {
    result == legs[source].carrier
  } else {
    result is none
  }

  :covered(source, _) = ruling.verdict else return none
  legs.get(source)?.carrier
}

// What a claim asks for now, in cents.
pub fn Settlement.owed_in(self, made: Claim) -> Int {
  claim result
    == awarded(made, is_confirmed: true) + refunded(made) + itemized(made.receipts, @rulings)

  compensated = made.awards.filter(award => award.is_confirmed).sum(award => award.amount)
  fares = made.refunds.sum(refund => refund.amount)
  compensated + fares + made.receipts.sum(position => @rulings[position].amount())
}

// What a claim may gain once the missing facts are known.
pub fn Claim.unconfirmed(self) -> Int {
  claim result == awarded(self, is_confirmed: false)

  @awards.filter(award => not award.is_confirmed).sum(award => award.amount)
}

pub fn Settlement.owed(self) -> Int {
  claim result == @claims.sum(
    made => awarded(made, is_confirmed: true) + refunded(made) + itemized(made.receipts, @rulings)
  )

  @claims.sum(made => @owed_in(made))
}

pub fn Settlement.unconfirmed(self) -> Int {
  claim result == @claims.sum(made => awarded(made, is_confirmed: false))

  @claims.sum(made => made.unconfirmed())
}

spec fn awarded(made: Claim, is_confirmed: Bool) -> Int {
  made.awards.sum(award => if award.is_confirmed == is_confirmed { award.amount } else { 0 })
}

spec fn refunded(made: Claim) -> Int { made.refunds.sum(refund => refund.amount) }

spec fn itemized(positions: [Size], rulings: [Ruling]) -> Int {
  positions.sum(position => rulings.get(position)?.amount() else 0)
}

// The first leg of each booking where some of a claim's trouble began.
pub fn Settlement.bookings_behind(self, made: Claim) -> List<BookedIndex> {
  var starts = List<BookedIndex>()
  for route_index in @legs_behind(made) {
    start = booking_start(@legs, blame.origin(@legs, route_index, @terms))
    if not starts.has(start) { starts.push(start) }
  }

  starts
}

// The legs that a claim rests on, in order.
pub fn Settlement.legs_behind(self, made: Claim) -> List<RouteIndex> {
  ends = made.awards.map(award => award.end)
    + made.refunds.map(refund => refund.end)
    + made.receipts.filter_map(position => @rulings[position].receipt.stop.route_index())
  var found = List<RouteIndex>()
  for index in 0..@legs.size {
    if ends.any(end => blame.origin(@legs, end, @terms) <= index <= end) { found.push(index) }
  }

  found
}

// Between them, the claims ask for each cent that's ruled payable exactly once.
pub proof fn receipts_add_up(legs: [Leg], entered: [Receipt], terms: Charter) {
  spec settled = settle(legs, entered, terms)
  claim settled.claims.sum(made => itemized(made.receipts, settled.rulings))
    == settled.rulings.sum(ruling => ruling.amount())

  sum_by_rows_or_columns(
    settled.claims,
    settled.rulings,
    (made, ruling) => share_of(made.carrier, legs, ruling),
    made => itemized(made.receipts, settled.rulings),
    ruling => ruling.amount(),
  )
}
