// How far the publisher's events can raise what the package costs, and what it can refund.

part of journal_package

// What the publisher's events do to the budgets, given the transfers among them.
pub spec fn is_no_worse_but_for(
  transfers: [Transfer],
  plan: Plan,
  before: Plan,
  request: Request,
) -> Bool {
  plan.budgets.size == before.budgets.size and every at, budget in plan.budgets {
    was = before.budgets[at]
    budget.keeps_terms_of(was)
      and ((any transfer in transfers { january(was.year) < month_number(transfer.event.from) })
        or budget.spend <= was.spend + added_by(transfers, was.year, request))
      and has_cap_left(budget.books, was.books, transfers)
  }
}

pub spec fn has_cap_left(books: YearBooks, before: YearBooks, transfers: [Transfer]) -> Bool {
  cap = before.cap_left else return books.cap_left is none
  books.cap_left is some(left) and left + joined_in(transfers, books.year) == cap
}

// No title's price is above the highest that it has been given so far.
pub spec fn were_prices_given(plan: Plan, request: Request) -> Bool {
  opaque
  every budget in plan.budgets {
    were_given(budget.books.prices, request, budget.year, plan.budgets[0].year)
  }
}

spec fn were_given(
  prices: SpecMap<TitleId, Money>,
  request: Request,
  year: Int,
  until: Int,
) -> Bool {
  opaque
  every title: TitleId {
    (prices.get(title) else 0) <= highest_price(request, title, year, until)
  }
}

pub proof fn signed_prices_were_given(plan: Plan, request: Request) {
  require identical(plan.books(), as_signed(request).years)
  claim were_prices_given(plan, request)
}

pub proof fn past_prices_stand(before: Plan, plan: Plan, request: Request) {
  require were_prices_given(before, request)
  require identical(plan, before) or identical(plan.books(), before.books()[1..])
  claim were_prices_given(plan, request)

  spec then = before.budgets[0].year
  spec now = plan.budgets[0].year
  prove then <= now
  prove every budget in plan.budgets {
    were_given(budget.books.prices, request, budget.year, now)
  } by {
    were_given_earlier(budget.books.prices, request, budget.year, then, now)
  }
}

proof fn were_given_earlier(
  prices: SpecMap<TitleId, Money>,
  request: Request,
  year: Int,
  then: Int,
  now: Int,
) {
  require were_given(prices, request, year, then), then <= now
  claim were_given(prices, request, year, now)

  prove every title: TitleId {
    highest_price(request, title, year, then) <= highest_price(request, title, year, now)
  }
}

proof fn new_price_is_noted(before: Package, package: Package, event: Event, request: Request) {
  require were_prices_given(before.plan, request), identical(before.contract, request.contract)
  require request.events.has(event), event.from.year == before.plan.budgets[0].year
  require identical(package.books(), before.books().after_change_and_credit(event))
  claim were_prices_given(package.plan, request)
}

// In a deal with no transfer, what's refundable covers all the fees, so no credit is ever cut. This
// says nothing of a deal that has one.
pub spec fn Package.has_transfers_or_can_refund_all(self) -> Bool {
  has_transfers(@events) or @refundable >= @plan.budgets[0].spend
}
