// The terms that the library signed, year by year.

import json { Json }
import ./books { price_after }
import ./money { Money, Percent, Portion }
import ./years { Span, Year }

// A contract year is a calendar year, and pays for that year's volumes.
pub data Contract { years: List<Terms> }
  where not years.is_empty(), "needs at least one year",
    every i in 1..years.size { years[i].year == years[i - 1].year + 1 },
    "needs its years in order, with none left out"

pub data Terms {
  year: Year,
  increase_percent: Percent = 0,  // over the prices of the year before
  allowance: Limit = :amount(0),
  minimum_spend: Money = 0,
  transfer_cap: Limit? = none,  // If it's none, any number of titles may transfer in.
}

// An allowance, which is how far the library may lower a year's fees by its own choice, or a
// transfer cap, which is how far transfers may raise them.
pub type Limit = amount(Money) | percent(Portion)

pub Contract is Json

pub fn Contract.term(self) -> Span {
  Span { first: @years[0].year, last: @years[@years.size - 1].year }
}

// A percentage is of the package as it was signed, at that year's prices. If it were of the titles
// that are left, a withdrawal would eat into the allowance.
pub fn Limit.value(self, signed_package: Money) -> Money {
  match self {
    :amount(amount) => amount
    :percent(portion) => money.portion_of(signed_package, portion)
  }
}

// Returns a title's price in each year, or none if it grows too large. Increases compound. If
// `price_year` is given, the price already includes the increases up to and including that year's.
pub fn Contract.prices(self, price: Money, price_year: Year?) -> List<Money>? {
  claim if result is some(prices) {
    prices.size == @years.size
      and every at, each in prices { each == price_after(@years[..at + 1], price, price_year) }
  }

  var prices = List<Money>(), latest = price
  for at, terms in @years {
    invariant latest == price_after(@years[..at], price, price_year)

    is_included = price_year is some(year) and terms.year <= year
    if not is_included { latest = try money.raised(latest, terms.increase_percent) }
    prices.push(latest)
  }

  prices
}
