// Wishes that name a title which is known to be leaving later in their year.

import ./contract { Contract, Terms }
import ./deal { adjust }
import ./request { Event, Request, Title, Wish }
import ./samples { announced, event, month, permanent, totals }
import ./statement { Credit }
import ./verdict { Grant }

// The desk cancels a and then b for 2027, and the allowance covers only one of them.
fn deal_with(take events: List<Event>) -> Request {
  Request {
    as_of: month("2026-10"),
    contract: Contract {
      years: [
        Terms { year: 2027, allowance: :amount(1000) },
        Terms { year: 2028, allowance: :amount(1000) },
      ],
    },
    titles: [
      Title { id: "a", name: "A", price: 1000 },
      Title { id: "b", name: "B", price: 900 },
      Title { id: "c", name: "C", price: 5000 },
      Title { id: "d", name: "D", price: 900, status: :offered },
    ],
    events,
    wishes: [Wish { year: 2027, drop: ["a"] }, Wish { year: 2027, drop: ["b"] }],
  }
}

test "a title that's known to be leaving saves the allowance for the next wish" {
  withdrawal = announced(each("2026-09", "2027-01"), event("2027-02", "a", :withdrawn))
  statement = adjust(deal_with([withdrawal]))
  expect statement.decisions[1].verdict == :granted(Grant { allowance_used: 900 })
  expect totals(statement) == [6000, 5000]
  expect statement.credits == [Credit { event: withdrawal, amount: 916.67 }]
  expect permanent(statement.holdings_at_end)[0] == "a 2027"
}
