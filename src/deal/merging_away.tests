// Wishes that name a title which is known to be merging into one that the publisher doesn't sell.

import ./deal { adjust }
import ./request { Change, Event, Request, StartingStatus, Wish }
import ./samples {
  announced, credits, event, granted, leaving, lettered_deal, minimums, notice, totals, verdicts,
}
import ./statement { Statement }
import ./verdict { Breach, Shortfall }

// c is subscribed too, and the desk cancels a and then c for 2027.
fn canceling(take events: List<Event>) -> Request {
  var request =
    lettered_deal(events, [Wish { year: 2027, drop: ["a"] }, Wish { year: 2027, drop: ["c"] }])
  request.titles[2].status = :subscribed
  request
}

fn merger(from: Str) -> Event { notice(from, "a", :merged_into("m")) }

fn expect_a_is_leaving(statement: Statement, from: Str) {
  expect verdicts(statement) == [leaving("a", from), granted(500)]
}

fn expect_a_is_canceled(statement: Statement) {
  shortfalls: List<Shortfall> = [
    Shortfall { year: 2027, amount: 100 },
    Shortfall { year: 2028, amount: 130 },
    Shortfall { year: 2029, amount: 146.50 },
  ]
  expect verdicts(statement) == [granted(600), :below_minimum(Breach { shortfalls })]
}

test "a title that's merging into another publisher's saves the allowance for the next wish" {
  var request = canceling([merger("2027-02")])
  if each(false, true) { request.events.push(notice("2027-03", "m", :arrived)) }
  statement = adjust(request)
  expect_a_is_leaving(statement, "2027-02")
  expect totals(statement) == [6000, 5670, 5953.50]
  expect minimums(statement) == [5500, 5170, 5438.50]
  expect credits(statement) == [550] and statement.future_fees == 11_623.50
}

test "it isn't leaving if its successor is known to arrive in time, or the merger isn't known" {
  statement = adjust(
    each(
      canceling([notice("2027-02", "m", :arrived), merger("2027-02")]),
      canceling([announced("2027-02", merger("2027-02"))]),
    )
  )

  expect_a_is_canceled(statement)
  expect statement.future_fees == 12_699.75
}

test "it's leaving if its successor arrives with no notice, though the subscription passes on" {
  statement = adjust(canceling([event("2027-02", "m", :arrived), merger("2027-02")]))
  expect_a_is_leaving(statement, "2027-02")
  expect statement.credits.is_empty() and totals(statement) == [6000, 6300, 6615]
}

test "an arrival that's listed after the merger ends the subscription, but it isn't leaving" {
  var request = lettered_deal([merger("2027-07"), notice("2027-07", "m", :arrived)])
  ended = adjust(request)
  expect ended.credits.map(credit => (credit.event.title, credit.amount)) == [("a", 300)]
  expect totals(ended) == [6000, 5670, 5953.50]
  expect not ended.holdings_at_end[3].is_in_package

  request.wishes = [Wish { year: 2027, drop: ["a"], add: ["c"] }]
  swapped = adjust(request)
  expect verdicts(swapped) == [granted(100)]
  expect swapped.credits.is_empty() and totals(swapped) == [5900, 6195, 6504.75]
}

test "only a successor that's withdrawn or elsewhere after January's events makes it leaving" {
  (status, change, is_leaving) = each(
    (StartingStatus.offered, Change.withdrawn, true),
    (StartingStatus.offered, Change.moved_to("Harbor Press"), true),
    (StartingStatus.offered, Change.free, false),
    (StartingStatus.elsewhere, Change.arrived, false),
    (StartingStatus.upcoming, Change.renamed_to("N"), false),
  )

  var request = canceling([merger("2027-12"), event("2027-01", "m", change)])
  request.titles[3].status = status
  statement = adjust(request)
  if is_leaving {
    expect_a_is_leaving(statement, "2027-12")
  } else {
    expect_a_is_canceled(statement)
  }
}

test "a successor that has yet to leave, or a merger in a later year, doesn't make it leaving" {
  expect_a_is_canceled(adjust(canceling([merger(each("2028-01", "2028-02"))])))

  var request = canceling([merger("2027-07"), notice(each("2027-02", "2027-08"), "m")])
  request.titles[3].status = :offered
  expect_a_is_canceled(adjust(request))
}

test "a transfer that's over the cap counts as an arrival does, up to the merger's month" {
  from = each("2027-02", "2027-07", "2027-08")
  told = each("2027-01", "2027-02")
  arrival = announced(told, event(from, "m", each(Change.arrived, Change.transferred_in)))
  statement = adjust(canceling([arrival, announced("2027-01", merger("2027-07"))]))
  if from == "2027-08" or told == "2027-02" {
    expect_a_is_leaving(statement, "2027-07")
  } else {
    expect_a_is_canceled(statement)
  }
}

test "a title that's merging away can't be swapped in, and its earliest month is named" {
  var request = lettered_deal([notice("2027-09", "c", :merged_into("m"))])
  request.wishes = [Wish { year: 2027, drop: ["a"], add: ["c"] }]
  expect verdicts(adjust(request)) == [leaving("c", "2027-09")]

  request.events.push(notice("2027-04", "c"))
  expect verdicts(adjust(request)) == [leaving("c", "2027-04")]
}
