import time { YearMonth }
import ./deal { adjust }
import ./request { Change, Event, Request }
import ./samples { credits, event, lettered_deal, month, nature_deal, totals, written }
import ./statement { Holding }

fn years_of(holding: Holding) -> List<Text> {
  [written(holding.permanent), written(holding.free), written(holding.readable)]
}

test "a title that becomes free is credited, and its older volumes stay closed" {
  statement = adjust(nature_deal([event("2026-07", "algae", :free)]))
  expect statement.total_credits == 660
  expect totals(statement) == [2100, 2310, 1089]
  expect years_of(statement.holdings_at_end[0])
    == ["2010-2014 2025-2026", "2026-2027", "2010-2014 2025-2027"]
}

test "older volumes that are opened are readable from then on, but aren't owned" {
  statement = adjust(nature_deal([event("2027-01", "algae", :free_back_to(2012))]))
  expect years_of(statement.holdings[0]) == ["2010-2014 2025-2026", "", "2010-2014 2025-2026"]
  expect years_of(statement.holdings_at_end[0]) == ["2010-2014 2025-2026", "2012-2027", "2010-2027"]
}

test "the free years stop when the title leaves" {
  statement = adjust(nature_deal([
    event("2025-12", "dunes", :free),
    event("2027-01", "dunes", :moved_to("Other Press")),
  ]))
  expect years_of(statement.holdings_at_end[3]) == ["", "2025-2026", "2025-2026"]
}

test "a free title goes back on sale if it's withdrawn and then arrives" {
  var request = lettered_deal([
    event("2028-01", "a", :free),
    event("2029-01", "a", :withdrawn),
    event("2029-01", "a", :arrived),
  ])
  request.as_of = month("2029-06")
  statement = adjust(request)
  a = statement.holdings[0]
  expect a.availability == :on_offer and not a.is_in_package
  expect years_of(a) == ["2027", "2028", "2027-2028"]
  expect totals(statement) == [6000, 5670, 5953.50] and statement.credits.is_empty()

  _ = request.events.remove(1)
  expect adjust(request) fails :already_with_publisher(Event { title: "a", .. })
}

test "a free title that moves stays free only if it's made free again" {
  var request = lettered_deal([
    event("2027-06", "a", :free),
    event("2028-01", "a", :moved_to("Harbor Press")),
    event("2028-01", "a", :free),
  ])
  request.as_of = month("2029-06")
  statement = adjust(request)
  expect statement.holdings[0].availability == :free
  expect years_of(statement.holdings[0]) == ["2027", "2027-2029", "2027-2029"]
  expect credits(statement) == [350]

  _ = request.events.pop()
  expect written(adjust(request).holdings[0].readable) == "2027"
}

test "after the contract, the free years grow only for a title that was free at its end" {
  var request = nature_deal([
    event("2027-12", "coral", :free),
    event("2026-01", "dunes", :free),
    event("2027-12", "dunes", each(Change.withdrawn, Change.merged_into("coral"))),
  ])
  request.as_of = month("9999-12")
  holdings = adjust(request).holdings
  expect years_of(holdings[2]) == ["2025-2027", "2027-9999", "2025-9999"]
  expect years_of(holdings[3]) == ["", "2026-2027", "2026-2027"]
}

test "a title that's opened as it leaves has only its older volumes free" {
  statement = adjust(nature_deal([
    event("2026-01", "coral", :free_back_to(2020)),
    event("2026-01", "coral", :moved_to("Other Press")),
  ]))
  expect years_of(statement.holdings[2]) == ["2025", "2020-2025", "2020-2025"]
}

// Whether the desk would be told that coral is free, if it asked in each month of the year.
fn is_coral_ever_free(request: Request, year: Int) -> Bool {
  List
    .filled_by(12, at => YearMonth { year, month: at + 1 })
    .any(as_of => adjust(Request { ..request, as_of }).holdings[2].availability is :free)
}

test "a volume is free just if its title was free that year, or it was opened in a later one" {
  first = each(2020, 2025, 2026)
  opening: Change = if first == 2026 {
    each(:free, :free_back_to(2026))
  } else {
    :free_back_to(first)
  }

  next: Change =
    each(:withdrawn, :moved_to("Other Press"), :merged_into("algae"), :renamed_to("Reefs"), :free)

  (opened, changed) = each(
    ("2026-01", "2026-01"),
    ("2026-01", "2026-02"),
    ("2026-12", "2026-12"),
    ("2026-12", "2027-01"),
    ("2026-12", "2027-02"),
  )

  request = nature_deal([event(opened, "coral", opening), event(changed, "coral", next)])
  free = adjust(request).holdings_at_end[2].free
  for year in 2019..=2027 {
    expect free.any(span => span.has(year))
      == (first <= year < 2026 or is_coral_ever_free(request, year))
  }
}

test "the older volumes can't begin after the event" {
  expect adjust(nature_deal([
    event("2025-07", "algae", :free_back_to(2026)),
  ])) fails :back_to_later_year(_)
}
