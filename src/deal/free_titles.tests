import ./deal { adjust }
import ./samples { event, totals, with_events, written }
import ./statement { Holding }

fn years_of(holding: Holding) -> List<Text> {
  [written(holding.permanent), written(holding.free), written(holding.readable)]
}

test "a title that becomes free is credited, and its older volumes stay closed" {
  statement = adjust(with_events([event("2026-07", "algae", :free)]))
  expect statement.total_credits == 660
  expect totals(statement) == [2100, 2310, 1089]
  expect years_of(statement.holdings_at_end[0])
    == ["2010-2014 2025-2026", "2026-2027", "2010-2014 2025-2027"]
}

test "older volumes that are opened are readable from then on, but aren't owned" {
  statement = adjust(with_events([event("2027-01", "algae", :free_back_to(2012))]))
  expect years_of(statement.holdings[0]) == ["2010-2014 2025-2026", "", "2010-2014 2025-2026"]
  expect years_of(statement.holdings_at_end[0]) == ["2010-2014 2025-2026", "2012-2027", "2010-2027"]
}

test "the free years stop when the title leaves" {
  statement = adjust(with_events([
    event("2025-12", "dunes", :free),
    event("2027-01", "dunes", :moved_to("Other Press")),
  ]))
  expect years_of(statement.holdings_at_end[3]) == ["", "2025-2026", "2025-2026"]
}

test "a title that's opened as it leaves has only its older volumes free" {
  statement = adjust(with_events([
    event("2026-01", "coral", :free_back_to(2020)),
    event("2026-01", "coral", :moved_to("Other Press")),
  ]))
  expect years_of(statement.holdings[2]) == ["2025", "2020-2025", "2020-2025"]
}

test "the older volumes can't begin after the event" {
  expect adjust(with_events([
    event("2025-07", "algae", :free_back_to(2026)),
  ])) fails :back_to_later_year(_)
}
