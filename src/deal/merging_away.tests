// Wishes that name a title which is known to be merging into one that the publisher doesn't sell.

import ./deal { adjust }
import ./request { Change, Event, Request, Wish }
import ./samples {
  announced, credits, deal_with, event, leaving, minimums, notice, totals, verdicts,
}
import ./statement { Statement }
import ./verdict { Breach, Grant, Shortfall }

// c is subscribed too, and the desk cancels a and then c for 2027.
fn canceling(take events: List<Event>) -> Request {
  var request =
    deal_with(events, [Wish { year: 2027, drop: ["a"] }, Wish { year: 2027, drop: ["c"] }])
  request.titles[2].status = :subscribed
  request
}

fn merger(from: Str) -> Event { notice(from, "a", :merged_into("m")) }

fn expect_a_is_leaving(statement: Statement, from: Str) {
  expect verdicts(statement) == [leaving("a", from), :granted(Grant { allowance_used: 500 })]
}

fn expect_a_is_canceled(statement: Statement) {
  shortfalls: List<Shortfall> = [
    Shortfall { year: 2027, amount: 100 },
    Shortfall { year: 2028, amount: 130 },
    Shortfall { year: 2029, amount: 146.50 },
  ]
  expect verdicts(statement)
    == [:granted(Grant { allowance_used: 600 }), :below_minimum(Breach { shortfalls })]
}

test "a title that's merging into another publisher's saves the allowance for the next wish" {
  var request = canceling([merger("2027-02")])
  if each(false, true) { request.events.push(notice("2027-03", "m", :arrived)) }
  statement = adjust(request)
  expect_a_is_leaving(statement, "2027-02")
  expect totals(statement) == [6000, 5670, 5953.50]
  expect minimums(statement) == [5500, 5170, 5438.50]
  expect credits(statement) == [550] and statement.future_fees == 11_623.50
}

test "it isn't leaving if its successor is known to arrive in time, or the merger isn't known" {
  statement = adjust(
    each(
      canceling([notice("2027-02", "m", :arrived), merger("2027-02")]),
      canceling([announced("2027-02", merger("2027-02"))]),
    )
  )

  expect_a_is_canceled(statement)
  expect statement.future_fees == 12_699.75
}

test "it's leaving if its successor arrives with no notice, though the subscription passes on" {
  statement = adjust(canceling([event("2027-02", "m", :arrived), merger("2027-02")]))
  expect_a_is_leaving(statement, "2027-02")
  expect statement.credits.is_empty() and totals(statement) == [6000, 6300, 6615]
}
