// Reads a currency, a sum and a rate as they're typed, or says what's wrong with them.
import ../rules/prices { Currency, Decimals, Foreign, HundredMillionths, Rate, Sum, Thousandths }

// In any other currency, a point before three digits marks thousands.
const with_three_decimals: List<Text> = ["BHD", "JOD", "KWD", "LYD", "OMR", "TND"]

pub table PriceMistake | message: Str {
  currency             | "Enter the currency as three letters from A to Z, such as EUR."
  sum                  | "Enter a sum such as 1234.50: above zero, a billion at most, and with no point to mark thousands. It can have two decimals, or up to three decimals in a currency that has them."
  thousands_point      | "Leave out a point that marks thousands. A sum in this currency can't have three decimals."
  unclear_comma        | "That comma could mark thousands or decimals. Leave it out, or make it a point."
  rate                 | "Enter a rate above zero, with up to eight decimals and no commas, or leave it blank."
  worth_too_little     | "At that rate, it's worth under $0.01. Check the sum and the rate."
  worth_too_much       | "At that rate, it's worth over $1,000,000. Check the sum and the rate."
}

pub fn read_currency(typed: Str) -> Currency? { Currency.of(typed.trim().upper_ascii()) }

pub fn read_foreign(currency: Currency, typed_sum: Str, typed_rate: Str) -> Foreign {
  require currency != prices.usd
  claim if succeeds and result.rate is some(given) { prices.convert(result.sum, given) is not none }
  claim if succeeds and result.decimals == 3 {
    currency is "BHD" | "JOD" | "KWD" | "LYD" | "OMR" | "TND"
  }

  digits = without_commas(typed_sum.trim())
  decimals =
    Decimals.of(count_decimals(digits) else fail PriceMistake.sum) else fail PriceMistake.sum
  sum = Sum.of(Thousandths.read(digits) else fail PriceMistake.sum) else fail PriceMistake.sum
  if decimals == 3 and not with_three_decimals.has(currency) { fail PriceMistake.thousands_point }
  if typed_rate.is_blank() { return Foreign { currency, sum, decimals, rate: none } }

  rate = read_rate(typed_rate.trim())
  if prices.convert(sum, rate) is none {
    is_under_a_dollar =
      Thousandths(sum).mul(HundredMillionths(rate), :down) is some(worth) and worth < 1
    fail if is_under_a_dollar { PriceMistake.worth_too_little } else { PriceMistake.worth_too_much }
  }

  Foreign { currency, sum, decimals, rate }
}

fn read_rate(digits: Str) -> Rate {
  if count_decimals(digits) is not some(0..=8) { fail PriceMistake.rate }

  // At a rate that's too large to hold, even the smallest sum is worth too much.
  number = HundredMillionths.read(digits) else fail PriceMistake.worth_too_much
  Rate.of(number) else fail PriceMistake.rate
}

// Returns none unless it's digits, with one point at most.
fn count_decimals(number: Str) -> Size? {
  (whole, fraction) = number.cut('.')
  digits = whole + (fraction else "")
  if digits.is_empty() or not digits.bytes.all(digit => digit.is_digit()) { return none }
  digits.size - whole.size
}

// A receipt may print 25,90 or 1,850,000. But 8,125 could be meant either way.
fn without_commas(printed: Str) -> Text {
  (whole, fraction) = printed.cut('.')
  sizes = whole.split(',').list().map(group => group.size)
  match (sizes[..], fraction) {
    ([_, 1 | 2], none) => printed.replace(",", ".")
    ([_, 3], none) => fail PriceMistake.unclear_comma
    ([1..=3, .., 3], _) if sizes[1..].all(size => size is 2 | 3) =>
      whole.replace(",", "") + printed[whole.size..]
    else => printed
  }
}
