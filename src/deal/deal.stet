// The library's entry point. It uses no files and no clock, so a request always has one answer.

import ./plan { Plan }
import ./request { Problem, Request }
import ./statement { Invoice, Statement }

// Plays the contract through from its first month to its last.
pub fn adjust(request: Request) -> Statement fails Problem {
  request.check()
  var plan = Plan.new(request.contract, request.titles), invoices = List<Invoice>()
  for _ in request.contract.years {
    invoices.push(Invoice.of(plan.this_year(), request.as_of))
    plan.close_year()
  }

  Statement {
    as_of: request.as_of,
    future_fees: invoices.filter(invoice => not invoice.is_paid).sum(invoice => invoice.total),
    invoices,
  }
}
