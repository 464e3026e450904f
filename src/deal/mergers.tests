import ./deal { adjust }
import ./request { Change, Wish }
import ./samples { event, granted, nature_deal, permanent, totals, verdicts }
import ./verdict { Obstacle }

test "a renamed title keeps its fees and its years" {
  statement = adjust(nature_deal([
    event("2025-05", "birds", :renamed_to("Avian Studies")),
    event("2027-01", "birds", :renamed_to("Wings")),
  ]))

  expect statement.holdings[1].name == "Avian Studies"
  birds = statement.holdings_at_end[1]
  expect birds.name == "Wings" and birds.former_names == ["Birds", "Avian Studies"]
  expect permanent([birds]) == ["birds 2020-2027"]
  expect statement.invoices == adjust(nature_deal()).invoices
}

test "titles that merge into a new one each keep their own years" {
  statement = adjust(nature_deal([
    event("2026-07", "birds", :merged_into("earth")),
    event("2026-07", "coral", :merged_into("earth")),
  ]))

  expect permanent(statement.holdings_at_end)[1..]
    == ["birds 2020-2026", "coral 2025-2026", "earth 2026-2027"]
  expect statement.holdings[1].merged_into == "earth"
  expect statement.holdings[4].absorbed == ["birds", "coral"]

  // The two cost 990 in 2026 and their successor 880, so half a year of the difference comes back.
  expect statement.total_credits == 55
  expect totals(statement) == [2100, 2310, 2420]
}

test "a merger into a dearer title doesn't raise the fee" {
  statement = adjust(nature_deal([event("2025-04", "coral", :merged_into("dunes"))]))
  expect totals(statement) == [2100, 2310, 2541]
  expect statement.credits.is_empty()
  expect statement.invoices[1].lines.map(line => line.title) == ["algae", "birds", "dunes"]
}

test "a title that's absorbed by a subscribed one is credited, and lowers the minimum" {
  var request = nature_deal([event("2025-07", "algae", :merged_into("birds"))])
  request.contract.years[1].minimum_spend = 2310
  statement = adjust(request)
  expect statement.total_credits == 600
  expect totals(statement) == [2100, 990, 1089]
  expect permanent(statement.holdings_at_end)[..2] == ["algae 2010-2014 2025", "birds 2020-2027"]
}

test "a merger gives no right to a title that the library never had" {
  statement = adjust(nature_deal([event("2026-01", "dunes", :merged_into("coral"))]))
  expect permanent(statement.holdings_at_end) == permanent(adjust(nature_deal()).holdings_at_end)
  expect totals(statement) == [2100, 2310, 2541]
}

test "a merger into another publisher's title ends the subscription" {
  statement = adjust(nature_deal([event("2025-07", "coral", :merged_into("ferns"))]))
  expect statement.total_credits == 150
  expect totals(statement) == [2100, 1980, 2178]
  expect permanent(statement.holdings_at_end)[2..] == ["coral 2025"]
}

test "a merger into a title that has left doesn't put it back on the invoice" {
  exit: Change = each(:withdrawn, :moved_to("Harbor Press"), :free, :free_back_to(2020))
  statement = adjust(nature_deal([
    event("2025-07", "birds", exit),
    event(each("2025-07", "2026-01"), "coral", :merged_into("birds")),
  ]))

  expect totals(statement) == [2100, 1320, 1452]
  expect statement.invoices[1].lines.map(line => line.title) == ["algae"]
  expect permanent(statement.holdings_at_end)[1..] == ["birds 2020-2025", "coral 2025"]
}

test "a merger into a title that we canceled brings it back, at the fee that we were paying" {
  var request = nature_deal([event("2026-07", "coral", :merged_into("birds"))])
  request.wishes = [Wish { year: 2025, drop: ["birds"] }]
  statement = adjust(request)
  expect totals(statement) == [1500, 1650, 1815]
  expect statement.invoices[2].lines.map(line => line.title) == ["algae", "birds"]
  expect permanent(statement.holdings_at_end)[1] == "birds 2020-2024 2026-2027"
}

test "a successor is credited and canceled at the fee that it inherited" {
  merger = event("2025-04", "coral", :merged_into("earth"))
  expect adjust(nature_deal([merger, event("2025-07", "earth", :withdrawn)])).total_credits == 150

  var request = nature_deal([merger])
  request.wishes = [Wish { year: 2026, drop: ["coral"] }, Wish { year: 2026, drop: ["earth"] }]
  expect verdicts(adjust(request))
    == [:not_in_package(Obstacle { title: "coral", availability: :merged }), granted(330)]
}

test "a merger that can't have happened is rejected" {
  expect adjust(nature_deal([
    event("2025-01", "birds", :merged_into("birds")),
  ])) fails :merged_into_itself("birds")
  expect adjust(nature_deal([
    event("2025-01", "birds", :merged_into("earths")),
  ])) fails :unknown_title("earths")

  later = each(event("2026-01", "birds", :free), event("2026-01", "coral", :merged_into("birds")))
  expect adjust(nature_deal([
    event("2025-01", "birds", :merged_into("coral")),
    later,
  ])) fails :already_merged("birds", _)
}
