// Titles that the publisher gives a new price.

import ./deal { adjust }
import ./money { Amount, Money, max_money }
import ./request { Event, Request, TitleId, Wish }
import ./samples { credits, event, granted, lettered_deal, minimums, month, permanent, totals }
import ./statement { Statement, Transfer }

fn new_price(year: Int, title: TitleId, price: Money) -> Event {
  event("{year}-01", title, :repriced_to(price))
}

// Whatever the case, the allowances are those that were signed.
fn adjusted(request: Request) -> Statement {
  statement = adjust(request)
  expect statement.invoices.map(invoice => invoice.allowance) == [600, 630, 661.50]
  statement
}

// The title's fee on each invoice that bills it.
fn fees(statement: Statement, title: TitleId) -> List<Amount> {
  lines = statement.invoices.flat_map(invoice => invoice.lines)
  lines.filter(line => line.title == title).map(line => Amount(line.fee))
}

test "a saving comes off the remaining fees and minimums, with no credit and no allowance used" {
  statement = adjusted(lettered_deal([new_price(2028, "a", 400)]))
  expect fees(statement, "a") == [600, 400, 420]
  expect totals(statement) == [6000, 6070, 6373.50]
  expect minimums(statement) == [5500, 5570, 5858.50]
  expect statement.future_fees == 12_443.50
  expect statement.credits.is_empty()
  expect statement.invoices.all(invoice => invoice.allowance_used == 0)
}

test "a cancellation goes by the new fee" {
  statement =
    adjusted(lettered_deal([new_price(2028, "a", 400)], [Wish { year: 2028, drop: ["a"] }]))
  expect statement.decisions[0].verdict == granted(400)
  expect totals(statement) == [6000, 5670, 5953.50]
}

test "a credit goes by the new fee" {
  statement =
    adjusted(lettered_deal([new_price(2028, "a", 400), event("2028-07", "a", :withdrawn)]))
  expect credits(statement) == [200]
  expect minimums(statement)[2] == 5438.50
}

test "a title is swapped in at its new price" {
  swap = Wish { year: 2028, drop: ["a"], add: ["c"] }
  statement = adjusted(lettered_deal([new_price(2028, "c", 450)], [swap]))
  expect statement.decisions[0].verdict == granted(180)
  expect totals(statement) == [6000, 6120, 6426]
  expect minimums(statement) == [5500, 5800, 6100]
}

test "a title transfers in at its new price" {
  transfer = event("2028-07", "m", :transferred_in)
  statement = adjusted(lettered_deal([new_price(2028, "m", 630), transfer]))
  expect statement.transfers
    == [Transfer { event: transfer, price: 630, has_joined: true, over_cap_by: 0, charge: 315 }]
  expect totals(statement)[2] == 7276.50 and minimums(statement)[2] == 6761.50
}

test "a merger goes by the successor's new price" {
  statement =
    adjusted(lettered_deal([new_price(2028, "c", 300), event("2028-07", "a", :merged_into("c"))]))
  expect credits(statement) == [165]
  expect totals(statement)[2] == 6268.50 and minimums(statement)[2] == 5753.50
}

test "a title can be repriced twice, and at 0 it still earns its volumes" {
  var request = lettered_deal([new_price(2027, "a", 400), new_price(2029, "a", 0)])
  request.titles[0].price_year = 2027
  statement = adjusted(request)
  expect fees(statement, "a") == [400, 420, 0]
  expect totals(statement) == [5800, 6090, 5953.50]
  expect minimums(statement) == [5300, 5590, 5438.50]
  expect statement.holdings_at_end[0].is_in_package
  expect permanent(statement.holdings_at_end)[0] == "a 2027-2029"
}

test "a title can have a new price in each year, but not two in one" {
  typo = new_price(2028, "a", 40)
  expect fees(adjusted(lettered_deal([typo, new_price(2029, "a", 400)])), "a") == [600, 40, 42]
  expect adjust(lettered_deal([typo, new_price(2028, "a", 400)])) fails :repriced_twice("a", 2028)
}

test "a new price has to start in a January" {
  late = event("2028-{each(2..=12).zero_pad(2)}", "a", :repriced_to(400))
  expect adjust(lettered_deal([late])) fails :repriced_mid_year(Event { title: "a", .. })
}

test "a new price comes first among January's events, and leaves the cap as it was signed" {
  events: List<Event> = [
    new_price(2028, "b", 100),
    new_price(2028, "m", 630),
    event("2028-01", "m", :transferred_in),
  ]

  expect fees(adjusted(lettered_deal(events)), "m") == [630, 661.50]
  expect adjusted(lettered_deal(events.reversed())) == adjusted(lettered_deal(events))
}

test "a January's merger goes by that year's new prices, though they're listed after it" {
  var request =
    lettered_deal([event("2028-01", "a", :merged_into("b")), new_price(2028, "b", 6300)])
  expect totals(adjusted(request)) == [6000, 6300, 6615]
  expect minimums(adjusted(request)) == [5500, 5800, 6100]
  expect adjusted(request).future_fees == 12_915

  request.events.push(new_price(2028, "a", 400))
  expect totals(adjusted(request)) == [6000, 6070, 6373.50]
  expect minimums(adjusted(request)) == [5500, 5570, 5858.50]
}

test "a January's transfer is tried at its new price, though that's listed after it" {
  transfer = event("2028-01", "m", :transferred_in)
  statement = adjusted(lettered_deal([transfer, new_price(2028, "m", 630)]))
  expect statement.transfers
    == [Transfer { event: transfer, price: 630, has_joined: true, over_cap_by: 0, charge: 0 }]
  expect totals(statement) == [6000, 6930, 7276.50]
  expect minimums(statement) == [5500, 6430, 6761.50]
}

test "January's other events keep their order, so an arrival has to come before a merger into it" {
  events: List<Event> = [
    event("2028-01", "m", :arrived),
    new_price(2028, "m", 500),
    event("2028-01", "a", :merged_into("m")),
  ]

  expect fees(adjusted(lettered_deal(events)), "m") == [500, 525]
  expect fees(adjusted(lettered_deal(events.reversed())), "m").is_empty()
}

test "a higher price doesn't raise a fee, even after a cut" {
  expect adjusted(lettered_deal([new_price(2028, "a", 900)])) == adjusted(lettered_deal())

  cut = new_price(2028, "a", 400)
  rise = new_price(2029, "a", 500)
  expect adjusted(lettered_deal([cut, rise])) == adjusted(lettered_deal([cut]))
}

test "a higher price counts when a title is swapped back in" {
  wishes: List<Wish> = [
    Wish { year: 2028, drop: ["a"], add: ["c"] },
    Wish { year: 2029, drop: ["c"], add: ["a"] },
  ]

  expect fees(adjusted(lettered_deal([new_price(2027, "a", 800)], wishes)), "a") == [600, 882]
}

test "later increases apply whatever the price year, but take no fee above what it was to be" {
  var request = lettered_deal([new_price(2027, "a", 560)])
  request.titles[0].price_year = 2029
  statement = adjust(request)
  expect fees(statement, "a") == [560, 588, 600]
  expect minimums(statement) == [5460, 5788, 6100]
}

test "a successor's new price saves only what it takes off the fee that it inherited" {
  var request = lettered_deal([event("2027-07", "a", :merged_into("c")), new_price(2028, "c", 700)])
  request.titles[2].price = 1000
  expect fees(adjusted(request), "c") == [630, 661.50]
  expect minimums(adjusted(request)) == [5500, 5800, 6100]

  request.events[1] = new_price(2028, "c", 600)
  expect fees(adjusted(request), "c") == [600, 630]
  expect minimums(adjusted(request)) == [5500, 5770, 6068.50]
}

test "a saving takes a minimum no lower than 0" {
  var request = lettered_deal([new_price(2028, "b", 0)])
  request.contract.years[1].minimum_spend = 1000
  expect minimums(adjusted(request)) == [5500, 0, 146.50]
}

test "a new price can take a year's price list to the largest amount, and no further" {
  (title, others) = each((TitleId("a"), Amount(7827.75)), (TitleId("m"), Amount(7166.25)))
  _ = adjusted(lettered_deal([new_price(2029, title, max_money - others)]))
  expect adjust(lettered_deal([
    new_price(2029, title, max_money - others + 0.01),
  ])) fails :prices_too_large
}

test "a new price has to fit in a later year's price list too" {
  // With 5% more, this is 999,999,999,999.99.
  expect adjust(lettered_deal([new_price(2028, "m", 952_380_952_380.94)])) fails :prices_too_large
}

test "a price that has been cut leaves room in the list for a later one" {
  events: List<Event> = [new_price(2029, "b", 0), new_price(2029, "m", max_money - 1212.75)]
  _ = adjusted(lettered_deal(events))
  expect adjust(lettered_deal(events.reversed())) fails :prices_too_large
}
