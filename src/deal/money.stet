// Exact amounts of money, all in the contract's one currency.

import time { Month }

// A sum or a difference of amounts.
pub type Amount = Decimal(2)

// A year's whole price list has to fit in this too, so that no total of invoices can overflow.
pub const max_money: Amount = 1_000_000_000_000

// A price, or a figure in the contract.
pub type Money = Amount where 0 <= it <= max_money

pub type Rate = Decimal(4)
pub type Percent = Rate where it >= 0
pub type Portion = Rate where 0 <= it <= 100

const hundred_percent: Rate = 100

// A percentage of an amount, to the nearest cent, with halves going up.
pub spec fn share(whole: Money, percent: Percent) -> Amount {
  Amount.units((whole.units * percent.units + 500_000) / 1_000_000)
}

pub spec fn share_at_most(whole: Amount, portion: Portion) -> Amount {
  Amount.units(whole.units * portion.units / 1_000_000)
}

// So many months' worth of a year's fee, to the nearest cent, with halves going up.
pub spec fn twelfths(fee: Amount, months: Int) -> Amount {
  Amount.units((fee.units * months + 6) / 12)
}

// Returns the price after an increase, to the nearest cent, or none if it's too large.
pub fn raised(price: Money, increase: Percent) -> Money? {
  claim if result is some(higher) { higher == price + share(price, increase) }
  claim (result is none) == (price + share(price, increase) > max_money)

  rise = try Amount(price).mul_div(increase.units, hundred_percent.units, :half_up)
  Money.of(try rise.checked_add(price))
}

// Rounds down, so that the result is never more than the contract's percentage.
pub fn portion_of(whole: Money, portion: Portion) -> Money {
  claim result == share_at_most(whole, portion)

  Amount(whole).mul_div(portion.units, hundred_percent.units, :down) else never
}

// The part of a year's fee that pays for `month` and the months after it, to the nearest cent.
pub fn rest_of_year(fee: Money, month: Month) -> Money {
  claim result == twelfths(fee, 13 - month)
  claim result <= fee

  Amount(fee).mul_div(13 - month, 12, :half_up) else never
}

test "an increase is rounded to the nearest cent" {
  expect raised(1000, 3.5) == 1035
  expect raised(0.10, 5) == 0.11
  expect raised(0.10, 4.9999) == 0.10
  expect raised(max_money, 0) == max_money
  expect raised(max_money, 0.0001) is none
  expect raised(max_money, 900_000_000_000_000) is none
}

test "a portion is rounded down" {
  expect portion_of(199.99, 5) == 9.99
  expect portion_of(max_money, 100) == max_money
}

test "the rest of a year is counted in whole months" {
  expect rest_of_year(100, 2) == 91.67
  expect rest_of_year(100, 7) == 50
  expect rest_of_year(100, 12) == 8.33
}
