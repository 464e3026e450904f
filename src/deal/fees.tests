import ./deal { adjust }
import ./money
import ./samples { month, nature_deal }
import ./statement { InvoiceLine }

test "each year bills the subscribed titles at that year's prices" {
  invoices = adjust(nature_deal()).invoices
  expect invoices.map(invoice => invoice.total) == [2100, 2310, 2541]
  expect invoices[2].lines == [
    InvoiceLine { title: "algae", fee: 1452 },
    InvoiceLine { title: "birds", fee: 726 },
    InvoiceLine { title: "coral", fee: 363 },
  ]
}

test "future fees are the invoices after the statement's month" {
  var request = nature_deal()
  for (as_of, fees) in [("2024-12", 6951), ("2025-01", 4851), ("2026-12", 2541), ("2027-01", 0)] {
    request.as_of = month(as_of)
    expect adjust(request).future_fees == money.Amount(fees)
  }
}

test "a list that's under the minimum spend is topped up" {
  var request = nature_deal()
  request.contract.years[1].minimum_spend = 2310
  request.contract.years[2].minimum_spend = 2600
  statement = adjust(request)
  expect statement.invoices.map(invoice => invoice.top_up) == [0, 0, 59]
  expect statement.future_fees == 2600
}

test "a request with a mistake in its titles is rejected" {
  var repeated = nature_deal(), misdated = nature_deal(), huge = nature_deal()
  repeated.titles[1].id = "algae"
  expect adjust(repeated) fails :repeated_id("algae")
  misdated.titles[0].price_year = 2028
  expect adjust(misdated) fails :outside_contract("algae", 2028)
  huge.titles[0].price = money.max_money
  expect adjust(huge) fails :prices_too_large
  huge.titles[0].price_year = 2027
  expect adjust(huge) fails :prices_too_large
}

test "a title outside the package counts toward the limit on prices, since it could be swapped in" {
  var request = nature_deal()
  edit title = request.titles[each(3..6)]
  title.price = money.max_money
  title.price_year = 2027
  expect adjust(request) fails :prices_too_large
}
