// The library's entry point. It uses no files and no clock, so a request always has one answer.

import time { YearMonth }
import ./catalog { Catalog }
import ./money { Money }
import ./plan { Plan }
import ./request { Event, Problem, Request }
import ./rights { Rights }
import ./statement { Credit, Holding, Invoice, Statement }
import ./years { Span, YearSet }

// Plays the contract through from its first month to its last.
pub fn adjust(request: Request) -> Statement fails Problem {
  request.check()
  var deal = Deal.new(request), rights = Rights.new(request.titles)
  var invoices = List<Invoice>(), credits = List<Credit>(), holdings = deal.holdings(rights)
  last_month = YearMonth { year: request.contract.term().last, month: 12 }
  events = request.events.group_by(event => event.from)
  for terms in request.contract.years {
    for month in 1..=12 {
      now = YearMonth { year: terms.year, month }
      for event in events.get(now) else [] {
        if deal.apply(event) is some(credit) { credits.push(credit) }
      }

      if month == 1 {
        invoices.push(Invoice.of(deal.plan.this_year(), request.as_of))
      }

      deal.earn_volumes(edit rights)
      deal.catalog.open_free_volumes(terms.year)
      if now == min(request.as_of, last_month) { holdings = deal.holdings(rights) }
    }

    if terms.year < last_month.year { deal.plan.start_next_year() }
  }

  Statement {
    as_of: request.as_of,
    future_fees: invoices.filter(invoice => not invoice.is_paid).sum(invoice => invoice.total),
    total_credits: credits.sum(credit => credit.amount),
    invoices,
    credits,
    holdings,
    holdings_at_end: deal.holdings(rights),
  }
}

// The package and its journals, as they are in one month of the contract.
type Deal { plan: Plan, catalog: Catalog }

fn Deal.new(request: Request) -> Deal fails Problem {
  Deal { plan: Plan.new(request.contract, request.titles), catalog: Catalog.new(request.titles) }
}

fn Deal.apply(edit self, event: Event) -> Credit? fails Problem {
  @catalog.apply(event)
  spend_before = @plan.this_year().spend
  match event.change {
    :withdrawn | :moved_to(_) | :free | :free_back_to(_) => @plan.release(event.title)
    :arrived => {}
  }

  // January's events come before the invoice, so nothing has been paid that could be refunded.
  if event.from.month == 1 { return none }
  amount = money.rest_of_year(Money(spend_before - @plan.this_year().spend), event.from.month)
  if amount > 0 { Credit { event, amount } } else { none }
}

// One paid month earns the year's volume.
fn Deal.earn_volumes(self, edit rights: Rights) {
  budget = @plan.this_year()
  for title, _ in budget.fees {
    rights.add(title, Span { first: budget.year, last: budget.year })
  }
}

fn Deal.holdings(self, rights: Rights) -> List<Holding> {
  @catalog.journals.map((title, journal) => Holding {
    title,
    name: journal.name,
    is_in_package: @plan.this_year().fees.has(title),
    availability: journal.availability,
    moved_to: journal.moved_to,
    permanent: rights.spans(title),
    free: journal.free.spans,
    readable: YearSet.of(rights.spans(title) + journal.free.spans).spans,
  })
}
