// What's proved of the claims when receipts are in other currencies.
import ../charter { Charter }
import ../claims { settle }
import ../journey { Leg }
import ../receipts { Receipt }
import ../waits

// Whatever the receipts' sums, currencies and rates are, each carrier owes the same compensation
// and refunds, and covers the same receipts under the same allowances.
pub proof fn prices_change_no_compensation_refund_or_allowance(
  legs: [Leg],
  entered: [Receipt],
  repriced: [Receipt],
  terms: Charter,
) {
  require repriced.size == entered.size
  require every i, receipt in entered {
    repriced[i] == Receipt { ..receipt, price: repriced[i].price }
  }

  spec one = settle(legs, entered, terms)
  spec other = settle(legs, repriced, terms)
  claim every made in one.claims {
    every award in made.awards {
      any again in other.claims { again.carrier == made.carrier and again.awards.has(award) }
    }
  }

  claim every made in one.claims {
    every refund in made.refunds {
      any again in other.claims { again.carrier == made.carrier and again.refunds.has(refund) }
    }
  }

  claim every i, receipt in entered {
    waits.allowed_at(one.legs, receipt.stop, receipt.kind)
      == waits.allowed_at(other.legs, repriced[i].stop, repriced[i].kind)
  }

  claim every i, receipt in entered {
    every source in 0..legs.size {
      receipts.is_covered(receipt, source, legs, terms)
        == receipts.is_covered(repriced[i], source, legs, terms)
    }
  }
}
