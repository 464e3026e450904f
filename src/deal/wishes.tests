import json
import ./catalog { Availability }
import ./deal { adjust }
import ./money { Amount }
import ./request { Change, TitleId, Wish }
import ./samples { event, granted, nature_deal, permanent, totals, verdicts }
import ./verdict { Breach, Excess, Obstacle, Shortfall, Verdict }
import ./years { Year }

fn cancel(year: Year, title: TitleId) -> Wish { Wish { year, drop: [title] } }

fn swap_for(year: Year, dropped: TitleId, added: TitleId) -> Wish {
  Wish { year, drop: [dropped], add: [added] }
}

fn short_in(year: Year, amount: Amount) -> Verdict {
  :below_minimum(Breach { shortfalls: [Shortfall { year, amount }] })
}

test "a canceled title isn't billed again, and its paid volumes are kept" {
  statement = adjust(nature_deal(wishes: [cancel(2026, "birds")]))
  expect totals(statement) == [2100, 1650, 1815]
  expect statement.invoices.map(invoice => invoice.allowance_used) == [0, 660, 0]
  expect permanent(statement.holdings_at_end)[1] == "birds 2020-2025"
}

test "a year's wishes share its allowance in order, and the next year has its own" {
  request =
    nature_deal(wishes: [cancel(2027, "coral"), cancel(2026, "birds"), cancel(2026, "coral")])
  expect verdicts(adjust(request))
    == [granted(660), :over_allowance(Excess { needed: 330, left: 40 }), granted(363)]
}

test "the allowance can be used to the last cent, and isn't carried over" {
  var request = nature_deal(wishes: [cancel(2026, "birds")])
  request.contract.years[1].allowance = :amount(660)
  expect verdicts(adjust(request)) == [granted(660)]
  request.contract.years[1].allowance = :amount(659.99)
  expect verdicts(adjust(request)) == [:over_allowance(Excess { needed: 660, left: 659.99 })]
}

test "a title that the publisher takes out uses no allowance, even if it's on the wish list" {
  (change, availability) = each(
    (Change.withdrawn, Availability.withdrawn),
    (Change.moved_to("Other Press"), Availability.elsewhere),
    (Change.free, Availability.free),
  )

  var request = nature_deal(wishes: [cancel(2026, "coral"), cancel(2026, "birds")])
  request.events = [event(each("2025-06", "2026-01"), "coral", change)]
  expect verdicts(adjust(request))
    == [:not_in_package(Obstacle { title: "coral", availability }), granted(660)]
}

test "a swap uses the allowance for what it saves, and a dearer one earns none back" {
  request =
    nature_deal(wishes: [swap_for(2025, "birds", "dunes"), swap_for(2025, "coral", "birds")])
  expect verdicts(adjust(request)) == [granted(100), granted(0)]
  expect adjust(request).invoices[0].allowance_used == 100
  expect totals(adjust(request)) == [2300, 2530, 2783]
}

test "several titles can be swapped at once" {
  request = nature_deal(wishes: [Wish { year: 2025, drop: ["birds", "coral"], add: ["dunes"] }])
  expect verdicts(adjust(request)) == [granted(400)]
  expect adjust(request).invoices[0].lines.map(line => line.title) == ["algae", "dunes"]
}

test "a title that's swapped out and later back in has a gap in its years" {
  request =
    nature_deal(wishes: [swap_for(2026, "birds", "dunes"), swap_for(2027, "dunes", "birds")])
  expect permanent(adjust(request).holdings_at_end)
    == ["algae 2010-2014 2025-2027", "birds 2020-2025 2027", "coral 2025-2027", "dunes 2026"]
}

test "a swap may reach the minimum spend, but one cent under is refused with the shortfall" {
  var request = nature_deal(wishes: [swap_for(2026, "birds", "dunes")])
  request.contract.years[1].minimum_spend = 2200
  expect verdicts(adjust(request)) == [granted(110)]
  request.contract.years[1].minimum_spend = 2200.01
  expect verdicts(adjust(request)) == [short_in(2026, 0.01)]
  expect totals(adjust(request)) == [2100, 2310, 2541]
}

test "a swap that would breach a later year's minimum is refused" {
  var request = nature_deal(wishes: [swap_for(2025, "birds", "dunes")])
  request.contract.years[2].minimum_spend = 2500
  expect verdicts(adjust(request)) == [short_in(2027, 80)]
}

test "the shortfall is stated even if the allowance is too small as well" {
  var request = nature_deal(wishes: [cancel(2025, "algae")])
  request.contract.years[0].minimum_spend = 2000
  expect verdicts(adjust(request)) == [short_in(2025, 1100)]
}

test "under the minimum, only a wish that lowers the fees is refused" {
  var request =
    nature_deal(wishes: [swap_for(2025, "birds", "dunes"), swap_for(2025, "coral", "dunes")])
  request.contract.years[0].minimum_spend = 3000
  expect verdicts(adjust(request)) == [short_in(2025, 1000), granted(0)]
}

test "a swap needs titles that are in the package, for titles that are on offer" {
  request = nature_deal(wishes: [
    swap_for(2025, "dunes", "earth"),
    swap_for(2025, "birds", "coral"),
    swap_for(2025, "birds", "earth"),
    swap_for(2025, "birds", "ferns"),
  ])

  expect verdicts(adjust(request)) == [
    :not_in_package(Obstacle { title: "dunes", availability: :on_offer }),
    :already_in_package(Obstacle { title: "coral", availability: :on_offer }),
    :not_on_offer(Obstacle { title: "earth", availability: :upcoming }),
    :not_on_offer(Obstacle { title: "ferns", availability: :elsewhere }),
  ]
}

test "a wish with a mistake in it is rejected" {
  expect adjust(nature_deal(wishes: [swap_for(2025, "birds", "dune")])) fails :unknown_title("dune")
  expect adjust(nature_deal(wishes: [cancel(2025, "bird")])) fails :unknown_title("bird")
  expect adjust(nature_deal(wishes: [cancel(2028, "birds")])) fails :outside_contract("birds", 2028)
  titles = each(`"drop":[]`, `"drop":["a","a"]`, `"drop":["a"],"add":["a"]`)
  expect json.decode<Wish>("\{\"year\":2025,{titles}}") fails json.Error { .. }
}
