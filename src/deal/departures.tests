import ./deal { adjust }
import ./request { Change }
import ./samples { announced, event, lettered_deal, minimums, nature_deal, permanent, totals }
import ./statement { Credit }

test "a title that leaves during a year is credited for the months left, and not billed again" {
  leaving = event("2026-10", "birds", each(Change.withdrawn, Change.moved_to("Other Press")))
  statement = adjust(nature_deal([leaving]))
  expect statement.credits == [Credit { event: leaving, amount: 165 }]
  expect statement.total_credits == 165
  expect totals(statement) == [2100, 2310, 1815]
  expect permanent(statement.holdings_at_end)[1] == "birds 2020-2026"
}

test "a title that leaves in January isn't billed, credited or owned for that year" {
  statement = adjust(nature_deal([event("2026-01", "birds", :withdrawn)]))
  expect statement.credits.is_empty()
  expect totals(statement) == [2100, 1650, 1815]
  expect permanent(statement.holdings_at_end)[1] == "birds 2020-2025"
}

test "a title is credited once, and only if it was paid for" {
  statement = adjust(nature_deal([
    event("2025-09", "birds", :withdrawn),
    event("2025-07", "birds", :moved_to("Other Press")),
    event("2025-07", "dunes", :withdrawn),
  ]))
  expect statement.credits.map(credit => credit.amount) == [300]
}

test "a withdrawal lowers the minimum spend, so it causes no top-up" {
  var request = nature_deal([event("2025-07", "algae", :withdrawn)])
  request.contract.years[1].minimum_spend = 2300
  request.contract.years[2].minimum_spend = 1000
  statement = adjust(request)
  expect statement.invoices.map(invoice => invoice.minimum_spend) == [0, 980, 0]
  expect totals(statement) == [2100, 990, 1089]
}

test "a top-up stays even if the publisher takes every title out" {
  var request =
    lettered_deal([event("2027-01", "a", :withdrawn), event("2027-01", "b", :withdrawn)])
  request.contract.years[0].minimum_spend = 7000
  statement = adjust(request)
  expect statement.invoices.all(invoice => invoice.lines.is_empty())
  expect minimums(statement) == [1000, 0, 0] and totals(statement) == [1000, 0, 0]
  expect statement.credits.is_empty()
  expect permanent(statement.holdings + statement.holdings_at_end).is_empty()
}

test "a withdrawal doesn't shrink an allowance that's a percentage" {
  var request = nature_deal([event("2025-07", "algae", :withdrawn)])
  request.contract.years[1].allowance = :percent(10)
  expect adjust(request).invoices[1].allowance == 231
}

test "a title that arrives is on offer, and isn't billed" {
  statement = adjust(nature_deal([
    event("2025-01", "birds", :moved_to("Other Press")),
    event("2027-01", "birds", :arrived),
  ]))
  expect statement.holdings[1].moved_to == "Other Press"
  birds = statement.holdings_at_end[1]
  expect birds.availability == :on_offer and birds.moved_to is none and not birds.is_in_package
  expect totals(statement) == [1500, 1650, 1815]
}

test "an event that can't have happened is rejected" {
  expect adjust(nature_deal([event("2025-01", "bird", :withdrawn)])) fails :unknown_title("bird")
  expect adjust(nature_deal([
    event(each("2024-12", "2028-01"), "birds", :withdrawn),
  ])) fails :outside_contract("birds", _)
  expect adjust(nature_deal([event("2025-01", "birds", :arrived)])) fails :already_with_publisher(_)
}

test "any event can be announced up to its own month, even before the contract, but no later" {
  change: Change = each(
    :withdrawn,
    :moved_to("Other Press"),
    :arrived,
    :free,
    :free_back_to(2020),
    :renamed_to("Fronds"),
    :merged_into("algae"),
  )

  news = event("2026-07", "ferns", change)
  in_time = announced(each("1999-12", "2025-12", "2026-07"), news)
  expect adjust(nature_deal([in_time])) == adjust(nature_deal([news]))
  late = announced(each("2026-08", "2027-01", "9999-01"), news)
  expect adjust(nature_deal([late])) fails :announced_too_late(_)
}
