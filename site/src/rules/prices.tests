test "a sum is worth the nearest cent, and half a cent goes up" {
  expect convert(25.90, 1.0825) == 28_04
  expect convert(18.50, 1.27) == 23_50
  expect convert(170, 1.0825) == 184_03
  expect convert(1_850_000, 0.0000625) == 115_63
  expect convert(1_849_999.999, 0.0000625) == 115_62
  expect convert(8.125, 3.26) == 26_49
  expect convert(1.005, 1) == 1_01
}

test "the limits are on the rounded worth" {
  expect convert(1, 0.00499999) is none
  expect convert(1, 0.005) == 1
  expect convert(1_000_000.004, 1) == 1_000_000_00
  expect convert(1_000_000.005, 1) is none
}

test "the largest sums and rates don't overflow" {
  expect convert(1_000_000_000, 0.00000001) == 10_00
  expect convert(0.001, 999_999_994.99999999) == 999_999_99
  expect convert(1_000_000_000, 92_233_720_368) is none
}

test "a price has no worth while its rate is blank" {
  dinner = Foreign { currency: "EUR", sum: 25.90, decimals: 2, rate: none }
  expect Price.foreign(dinner).worth() is none
  expect Price.foreign(Foreign { ..dinner, rate: 1.0825 }).worth() == 28_04
  expect Price.dollars(25_90).worth() == 25_90
}
