// Titles that move to this publisher and join the package.

import ./contract { Contract, Terms }
import ./deal { adjust }
import ./money { Amount, max_money }
import ./request { Event, Request, Title, TitleId, Wish }
import ./samples { credits, event, granted, lettered_deal, minimums, month, permanent, totals }
import ./statement { Statement, Transfer }
import ./verdict { Breach, Shortfall }

// m, n and p can transfer in. The package costs 6,000 in 2027 and 6,300 in 2028, so the caps are
// 1,500 and 1,575.
fn transfer_deal(take events: List<Event>) -> Request {
  terms = Terms {
    year: 2027,
    allowance: :percent(10),
    minimum_spend: 5500,
    transfer_cap: :percent(25),
  }

  Request {
    as_of: month("2027-03"),
    contract: Contract {
      years: [terms, Terms { ..terms, year: 2028, increase_percent: 5, minimum_spend: 5800 }],
    },
    titles: [
      Title { id: "a", name: "A", price: 600 },
      Title { id: "b", name: "B", price: 5400 },
      Title { id: "m", name: "M", price: 1200, status: :elsewhere },
      Title { id: "n", name: "N", price: 500, status: :elsewhere },
      Title { id: "p", name: "P", price: 300, status: :elsewhere },
    ],
    events,
  }
}

fn transfer(from: Str, title: TitleId) -> Event { event(from, title, :transferred_in) }

fn charges(statement: Statement) -> List<Amount> {
  statement.transfers.map(tried => Amount(tried.charge))
}

fn excesses(statement: Statement) -> List<Amount> {
  statement.transfers.map(tried => Amount(tried.over_cap_by))
}

test "a title that transfers in January is on that year's invoice, with no charge" {
  statement = adjust(transfer_deal([transfer("2027-01", "m")]))
  expect statement.transfers[0].has_joined and charges(statement) == [0]
  expect totals(statement) == [7200, 7560]
  expect minimums(statement) == [6700, 7060]
  expect statement.invoices.map(invoice => invoice.allowance) == [600, 630]
  expect statement.future_fees == 7560
  expect permanent(statement.holdings_at_end)[2..] == ["m 2027-2028"]
}

test "one that transfers later is charged for the months that are left, once its month has come" {
  var request = transfer_deal([transfer("2027-08", "m")])
  request.as_of = month(each("2027-03", "2027-07"))
  before = adjust(request)
  expect charges(before) == [500]
  expect totals(before) == [6000, 7560]
  expect minimums(before) == [5500, 7060]
  expect before.future_fees == 8060 and before.future_charges == 500
  expect before.holdings[2].availability == :elsewhere and before.holdings[2].readable.is_empty()

  request.as_of = month("2027-08")
  after = adjust(request)
  expect after.future_fees == 7560 and after.future_charges == 0 and after.total_charges == 500
  expect after.holdings[2].is_in_package
  expect permanent(after.holdings)[2..] == ["m 2027"]
}

test "a transfer makes no room to cancel other titles" {
  var request = transfer_deal([transfer("2027-01", "m")])
  request.wishes = [Wish { year: 2027, drop: ["a"] }]
  shortfalls: List<Shortfall> = [
    Shortfall { year: 2027, amount: 100 },
    Shortfall { year: 2028, amount: 130 },
  ]
  expect adjust(request).decisions[0].verdict == :below_minimum(Breach { shortfalls })

  for edit terms in request.contract.years { terms.minimum_spend = 0 }
  statement = adjust(request)
  expect statement.decisions[0].verdict == granted(600)
  expect minimums(statement) == [0, 0]
  expect totals(statement) == [6600, 6930]
}

test "a minimum comes back with a title that moves away and transfers in" {
  var request = lettered_deal(
    [event("2027-01", "b", :moved_to("Harbor Press")), transfer("2027-01", "b")],
    [Wish { year: 2027, drop: ["b"], add: ["c"] }],
  )

  for edit terms in request.contract.years {
    terms = Terms { ..terms, minimum_spend: 0, transfer_cap: none }
  }

  request.contract.years[0] = Terms { year: 2027, minimum_spend: 5400, allowance: :amount(5000) }
  statement = adjust(request)
  expect statement.decisions[0].verdict
    == :below_minimum(Breach { shortfalls: [Shortfall { year: 2027, amount: 4300 }] })
  expect minimums(statement) == [5400, 0, 0]
  expect totals(statement) == [6000, 6300, 6615]
}

test "a minimum that has fallen to 0 rises like any other" {
  var request = transfer_deal([event("2027-02", "a", :withdrawn), transfer("2027-03", "m")])
  request.contract.years[1].minimum_spend = each(Amount(630), Amount(0.01))
  expect minimums(adjust(request)) == [5500, 1260]
  request.contract.years[1].minimum_spend = 630.01
  expect minimums(adjust(request)) == [5500, 1260.01]
}

test "canceling a title that transferred in uses the allowance" {
  var request = transfer_deal([transfer("2027-01", "p")])
  request.wishes = [Wish { year: 2028, drop: ["p"] }]
  statement = adjust(request)
  expect statement.decisions[0].verdict == granted(315)
  expect totals(statement) == [6300, 6300]
  expect minimums(statement) == [5800, 6115]
  expect permanent(statement.holdings_at_end)[2..] == ["p 2027"]
}

test "a merger into a title that transferred in is credited as usual" {
  statement =
    adjust(transfer_deal([transfer("2027-04", "m"), event("2027-07", "a", :merged_into("m"))]))
  expect charges(statement) == [900] and credits(statement) == [300]
  expect totals(statement) == [6000, 6930]
  expect minimums(statement) == [5500, 6430]
  expect permanent(statement.holdings_at_end) == ["a 2027", "b 2027-2028", "m 2027-2028"]
}

test "a title that moved away can transfer back" {
  statement = adjust(transfer_deal([
    event("2027-03", "a", :moved_to("Harbor Press")),
    transfer("2027-09", "a"),
  ]))
  expect credits(statement) == [500] and charges(statement) == [200]
  expect totals(statement) == [6000, 6300]
  expect minimums(statement) == [5500, 5800]
}

test "a title that leaves in the month that it joined is refunded, and earns no volume" {
  statement = adjust(transfer_deal([transfer("2027-04", "m"), event("2027-04", "m", :withdrawn)]))
  expect charges(statement) == [900] and credits(statement) == [900]
  expect statement.holdings_at_end[2].permanent.is_empty()
}

test "a transfer can't take a minimum past the largest amount, unless that year is billed" {
  var request = transfer_deal([transfer("2027-02", "m")])
  request.contract.years[0].minimum_spend = max_money
  request.contract.years[1].minimum_spend = max_money - 1260
  expect minimums(adjust(request)) == [max_money, max_money]

  request.contract.years[1].minimum_spend += 0.01
  expect adjust(request) fails :minimum_too_large("m", 2028)
  request.events = [transfer("2027-01", "m")]
  expect adjust(request) fails :minimum_too_large("m", 2027)
}

fn three_transfers() -> List<Event> {
  [transfer("2027-04", "m"), transfer("2027-06", "n"), transfer("2027-10", "p")]
}

test "a title that's over the cap only arrives, and leaves room for one that fits exactly" {
  events = three_transfers()
  statement = adjust(transfer_deal(each(events, events.reversed())))
  expect statement.transfers == [
    Transfer { event: events[0], price: 1200, has_joined: true, over_cap_by: 0, charge: 900 },
    Transfer { event: events[1], price: 500, has_joined: false, over_cap_by: 200, charge: 0 },
    Transfer { event: events[2], price: 300, has_joined: true, over_cap_by: 0, charge: 75 },
  ]

  n = statement.holdings_at_end[3]
  expect n.availability == :on_offer and not n.is_in_package and n.readable.is_empty()
  expect totals(statement) == [6000, 7875]
  expect minimums(statement) == [5500, 7375]
}

test "a title that joins and leaves gives no room back" {
  statement = adjust(transfer_deal(three_transfers() + [event("2027-05", "m", :withdrawn)]))
  expect credits(statement) == [800]
  expect excesses(statement) == [0, 200, 0]
  expect totals(statement) == [6000, 6615]
  expect minimums(statement) == [5500, 6115]
}

test "with no cap every transfer joins" {
  var request = transfer_deal(three_transfers())
  for edit terms in request.contract.years { terms.transfer_cap = none }
  statement = adjust(request)
  expect charges(statement) == [900, 291.67, 75]
  expect totals(statement) == [6000, 8400]
}

test "each year has its own cap, which an earlier year neither uses nor adds to" {
  var request =
    transfer_deal([transfer("2027-12", "p"), transfer("2028-02", "m"), transfer("2028-02", "n")])
  expect excesses(adjust(request)) == [0, 0, 210]
  request.contract.years[1].transfer_cap = :amount(0)
  expect excesses(adjust(request)) == [0, 1260, 525]
}

test "a title that didn't join can be swapped in, which uses no cap" {
  var request =
    transfer_deal([transfer("2027-01", "m"), transfer("2027-01", "n"), transfer("2027-10", "p")])
  request.wishes = [Wish { year: 2027, drop: ["a"], add: ["n"] }]
  statement = adjust(request)
  expect statement.decisions[0].verdict == granted(100)
  expect excesses(statement) == [0, 200, 0]
}

// Nothing is subscribed. From July x transfers in and merges into y, which is then withdrawn.
fn rounding_deal() -> Request {
  Request {
    as_of: month("2027-03"),
    contract: Contract { years: [Terms { year: 2027 }] },
    titles: [
      Title { id: "x", name: "X", price: 1000.02, status: :elsewhere },
      Title { id: "y", name: "Y", price: 1000.01, status: :offered },
    ],
    events: [
      transfer("2027-07", "x"),
      event("2027-07", "x", :merged_into("y")),
      event("2027-07", "y", :withdrawn),
    ],
  }
}

test "a credit that rounding would take above what we paid is cut to fit" {
  statement = adjust(rounding_deal())
  expect charges(statement) == [500.01]
  expect credits(statement) == [0.01, 500]
}

test "a credit that's cut to nothing isn't listed" {
  var request = rounding_deal()
  request.titles[0].price = 0.02
  request.titles[1].price = 0.01
  expect adjust(request).credits.map(credit => (credit.event.title, credit.amount)) == [("x", 0.01)]
}

test "a later charge doesn't save a credit from being cut, but an earlier one does" {
  var request = rounding_deal()
  request.titles.push(Title { id: "z", name: "Z", price: 10, status: :elsewhere })
  (at, expected) = each((2, Amount(500.01)), (3, Amount(500)))
  request.events.insert(at, transfer("2027-07", "z"))
  expect credits(adjust(request)) == [0.01, expected]
}

test "that year's title fees save a credit from being cut, but a top-up or last year's fees don't" {
  var request = rounding_deal()
  request.contract.years = [Terms { year: 2026 }, Terms { year: 2027, minimum_spend: 100 }]
  request.titles.push(Title { id: "z", name: "Z", price: 10 })
  expect credits(adjust(request)) == [0.01, 500.01]

  request.events.push(event("2027-01", "z", :withdrawn))
  expect credits(adjust(request)) == [0.01, 500]
}
