// Wishes that name a title which is known to be leaving later in their year.

import ./contract { Contract, Terms }
import ./deal { adjust }
import ./request { Change, Event, Request, Title, Wish }
import ./samples {
  announced, event, granted, leaving, lettered_deal, minimums, month, notice, permanent, totals,
  verdicts,
}
import ./statement { Credit }
import ./verdict { Breach, Excess, Obstacle, Shortfall }

// The desk cancels a and then b for 2027, and the allowance covers only one of them.
fn tight_allowance_deal(take events: List<Event>) -> Request {
  Request {
    as_of: month("2026-10"),
    contract: Contract {
      years: [
        Terms { year: 2027, allowance: :amount(1000) },
        Terms { year: 2028, allowance: :amount(1000) },
      ],
    },
    titles: [
      Title { id: "a", name: "A", price: 1000 },
      Title { id: "b", name: "B", price: 900 },
      Title { id: "c", name: "C", price: 5000 },
      Title { id: "d", name: "D", price: 900, status: :offered },
    ],
    events,
    wishes: [Wish { year: 2027, drop: ["a"] }, Wish { year: 2027, drop: ["b"] }],
  }
}

test "a title that's known to be leaving saves the allowance for the next wish" {
  withdrawal = announced(each("2026-09", "2027-01"), event("2027-02", "a", :withdrawn))
  statement = adjust(tight_allowance_deal([withdrawal]))
  expect verdicts(statement) == [leaving("a", "2027-02"), granted(900)]
  expect totals(statement) == [6000, 5000]
  expect statement.credits == [Credit { event: withdrawal, amount: 916.67 }]
  expect permanent(statement.holdings_at_end)[0] == "a 2027"
}

test "a cancellation before the announcement, or in an earlier year, is our own" {
  withdrawal = each(
    announced("2027-02", event("2027-02", "a", :withdrawn)),
    event("2027-02", "a", :withdrawn),
    notice("2028-01", "a"),
    notice("2028-02", "a"),
  )

  statement = adjust(tight_allowance_deal([withdrawal]))
  expect verdicts(statement) == [granted(1000), :over_allowance(Excess { needed: 900, left: 0 })]
  expect totals(statement) == [5900, 5900]
  expect statement.credits.is_empty()
}

test "a title that will be freed, renamed or merged into one on offer isn't leaving" {
  change: Change = each(:free, :free_back_to(2020), :renamed_to("Z"), :merged_into("c"))
  expect verdicts(adjust(tight_allowance_deal([notice("2027-02", "a", change)])))[0]
    == granted(1000)
}

test "a leaving title can't be swapped in" {
  var request = tight_allowance_deal([notice("2027-12", "d", :moved_to("Harbor Press"))])
  request.wishes = [Wish { year: 2027, drop: ["b"], add: ["d"] }]
  statement = adjust(request)
  expect verdicts(statement) == [leaving("d", "2027-12")]
  expect totals(statement) == [6900, 6900]
}

test "one leaving title refuses the whole wish, before the allowance is looked at" {
  var request = tight_allowance_deal([notice("2027-02", "a")])
  request.wishes = [Wish { year: 2027, drop: ["b", "a"] }]
  statement = adjust(request)
  expect verdicts(statement) == [leaving("a", "2027-02")]
  expect statement.invoices[0].allowance_used == 0
  expect totals(statement) == [6900, 5900]
  expect statement.total_credits == 916.67
}

test "a shortfall is stated even if a title is leaving" {
  var request = tight_allowance_deal([notice("2027-02", "a")])
  request.contract.years[0].minimum_spend = 6850
  request.contract.years[1].minimum_spend = 6850
  request.wishes = [Wish { year: 2027, drop: ["a"], add: ["d"] }]
  shortfalls: List<Shortfall> = [
    Shortfall { year: 2027, amount: 50 },
    Shortfall { year: 2028, amount: 50 },
  ]
  expect verdicts(adjust(request)) == [:below_minimum(Breach { shortfalls })]
}

test "a shortfall takes no account of a withdrawal that's announced for a later year" {
  var request = lettered_deal([notice("2028-01", "a")], [Wish { year: 2027, drop: ["a"] }])
  request.contract.years[0].minimum_spend = 5000
  statement = adjust(request)
  shortfalls: List<Shortfall> = [
    Shortfall { year: 2028, amount: 130 },
    Shortfall { year: 2029, amount: 146.50 },
  ]
  expect verdicts(statement) == [:below_minimum(Breach { shortfalls })]
  expect totals(statement) == [6000, 5670, 5953.50]
  expect minimums(statement) == [5000, 5170, 5438.50]
}

test "any title's status comes before one that's leaving" {
  var request = tight_allowance_deal([notice("2027-02", "a"), notice("2027-01", "d")])
  request.wishes = [
    Wish { year: 2027, drop: ["a", "d"] },
    Wish { year: 2027, drop: ["a"], add: ["b"] },
    Wish { year: 2027, drop: ["a"], add: ["d"] },
  ]

  expect verdicts(adjust(request)) == [
    :not_in_package(Obstacle { title: "d", availability: :withdrawn }),
    :already_in_package(Obstacle { title: "b", availability: :on_offer }),
    :not_on_offer(Obstacle { title: "d", availability: :withdrawn }),
  ]
}

test "a refusal names the wish's first leaving title, and that title's earliest month" {
  var request = tight_allowance_deal([
    notice("2027-02", "d"),
    notice("2027-03", "a"),
    notice("2027-11", "b"),
    notice("2027-08", "b", :moved_to("Harbor Press")),
    notice("2027-10", "b"),
    event("2027-04", "b", :withdrawn),  // It's earlier, but nobody knew of it in January.
  ])
  request.wishes = [Wish { year: 2027, drop: ["c", "b", "a"], add: ["d"] }]
  expect verdicts(adjust(request)) == [leaving("b", "2027-08")]
}

test "a title that leaves and comes back is leaving in that year alone" {
  var request = tight_allowance_deal([notice("2027-03", "d"), notice("2027-05", "d", :arrived)])
  request.wishes = [
    Wish { year: 2027, drop: ["b"], add: ["d"] },
    Wish { year: 2028, drop: ["b"], add: ["d"] },
  ]
  expect verdicts(adjust(request)) == [leaving("d", "2027-03"), granted(0)]
}
