import ../words/figures { as_printed, rate_digits, sum_digits }

test "a currency is any three letters, in either case" {
  expect read_currency(each("EUR", "eur", " eUr ")) == "EUR"
  expect read_currency(each("", "EU", "E1R", "EURO", "E R", "€", "ÉU", "ÉUR")) is none
}

fn shown(typed_sum: Str) -> Text { as_printed(read_foreign("XYZ", typed_sum, "")) }

test shown {
  "170"        => "XYZ 170"
  " 25.90 "    => "XYZ 25.90"
  "25,90"      => "XYZ 25.90"
  "1,234.50"   => "XYZ 1,234.50"
  "1,850,000"  => "XYZ 1,850,000"
  "1,85,000"   => "XYZ 185,000"
  "1000000000" => "XYZ 1,000,000,000"
}

test "three decimals are kept in the currencies that have them, and refused in the others" {
  code = each("BHD", "JOD", "KWD", "LYD", "OMR", "TND")
  (typed, digits) = each(("8.500", "8.500"), (".001", "0.001"), ("1,234.567", "1,234.567"))
  expect as_printed(read_foreign(Currency(code), typed, "")) == "{code} {digits}"
  expect read_foreign("XYZ", typed, each("", "100")) fails PriceMistake.thousands_point
}

test "a bad sum is refused, even with no rate" {
  typed = each(
    "",
    ".",
    "0",
    "-1",
    "lots",
    "1e3",
    "1.0005",
    "1000000000.001",
    "99999999999999999999",
    "1.234,50",
    "1,2,3",
    "1,2,345",
    "1.850.000",
  )
  expect read_foreign("EUR", typed, "") fails PriceMistake.sum
  expect read_foreign("KWD", "8,125", "") fails PriceMistake.unclear_comma
}

type Whole = Int where 1_000 <= it <= 999_999_999

test "a sum with its thousands marked is read as it was meant, or else refused" (whole: Whole) {
  currency = each(Currency("IDR"), Currency("EUR"), Currency("CLP"), Currency("XYZ"))
  (mark, cents) = each((".", ""), (".", ",00"), (",", ""), (",", ".00"), (" ", ""), ("'", ".00"))
  printed = whole.with_commas().replace(",", mark) + cents
  paid = read_foreign(currency, printed, each("", "0.001")) catch _ { return }
  expect paid.sum.units == whole * 1000
}

test "a bad rate is refused, and a blank one isn't" {
  typed = each("0", "-1", "1,085", "1,08", "1,000.5", "1.000000001", "1e-3", ".", "par")
  expect read_foreign("EUR", "25.90", typed) fails PriceMistake.rate
  expect read_foreign("EUR", "25.90", " ").rate is none
}

test "a worth that's out of range is refused, and is said to be too little or too much" {
  expect read_foreign("JPY", "1", "0.004") fails PriceMistake.worth_too_little
  expect read_foreign("JPY", "1", "0.005").rate == 0.005
  expect read_foreign("EUR", "1000000", "1").rate == 1
  rate = each("1.01", "90000000000", "99999999999999999999")
  expect read_foreign("EUR", "1000000", rate) fails PriceMistake.worth_too_much
}

test "whatever can be saved reads back from the digits that the form shows" (sum: Sum, rate: Rate) {
  paid = Foreign { currency: "KWD", sum, decimals: 3, rate: none }
  expect read_foreign("KWD", sum_digits(paid), "") == paid
  expect read_rate(rate_digits(rate)) == rate
}
