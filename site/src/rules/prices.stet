// What a receipt shows, in the currency that was paid, and what that's worth in dollars.
import json { Json }
import ./charter { Cents }

pub type Currency = Text where it.size == 3 and it.bytes.all(letter => letter is 'A'..='Z')
pub const usd: Currency = "USD"

pub type Thousandths = Decimal(3)
pub type Sum = Thousandths where 0 < it <= 1_000_000_000
pub type Decimals = Int where 0 <= it <= 3

// A rate is in dollars for one unit.
pub type HundredMillionths = Decimal(8)
pub type Rate = HundredMillionths where it > 0

// `decimals` is how many the sum was printed with, so that 8.500 isn't shown as 8.5.
pub data Foreign { currency: Currency, sum: Sum, decimals: Decimals, rate: Rate? }
  where currency != usd

pub Foreign is Json

pub type Price = dollars(Cents) | foreign(Foreign)

// Returns none if the sum comes to under $0.01 or over $1,000,000.
pub fn convert(sum: Sum, rate: Rate) -> Cents? {
  claim if result is some(cents) { is_nearest_cent(cents, sum, rate) }
  claim every cents: Int {
    if is_nearest_cent(cents, sum, rate) { (result is not none) == (1 <= cents <= 1_000_000_00) }
  }

  billionths = i128(sum.units) * rate.units
  nearest = (billionths + 500_000_000) / 1_000_000_000
  if nearest == 0 { none } else { Cents.of(nearest) }
}

// Returns none until there's a rate that converts it.
pub fn Price.worth(self) -> Cents? {
  claim match self {
    :dollars(cents) => result == cents
    :foreign(paid) if paid.rate is some(rate) => result == convert(paid.sum, rate)
    :foreign(_) => result is none
  }

  match self {
    :dollars(cents) => cents
    :foreign(paid) => convert(paid.sum, try paid.rate)
  }
}

// What's on the paper, which the rate isn't.
pub fn Price.face(self) -> (Currency, Thousandths) {
  match self {
    :dollars(cents) => (usd, Thousandths.units(cents * 10))
    :foreign(paid) => (paid.currency, paid.sum)
  }
}

// The product of the units is in billionths of a cent. Half a cent goes up.
pub spec fn is_nearest_cent(cents: Int, sum: Sum, rate: Rate) -> Bool {
  -500_000_000 <= sum.units * rate.units - cents * 1_000_000_000 < 500_000_000
}
