// What the library works out from a request.

import json { Json }
import time { YearMonth }
import ./budget { Budget }
import ./catalog { Availability }
import ./money { Amount, Money }
import ./request { Event, Name, TitleId, Wish }
import ./verdict { Verdict }
import ./years { Span, Year }

pub data Statement {
  as_of: YearMonth,
  future_fees: Amount,  // the total of the invoices that aren't paid yet
  total_credits: Amount,
  invoices: List<Invoice>,
  credits: List<Credit>,
  decisions: List<Decision>,       // one for each wish, in the order that they were tried
  holdings: List<Holding>,         // at the end of the month `as_of`
  holdings_at_end: List<Holding>,  // when the contract ends, if the future fees are paid
}

pub Statement is Json

// A year's bill, which is paid in advance in January.
pub data Invoice {
  year: Year,
  is_paid: Bool,
  title_fees: Amount,
  minimum_spend: Money,
  top_up: Amount,
  total: Amount,
  allowance: Money,
  allowance_used: Amount,
  lines: List<InvoiceLine>,
}

pub data InvoiceLine { title: TitleId, fee: Money }

// A refund of the months that were paid for in January and lost to a later event.
pub data Credit { event: Event, amount: Money }

pub data Decision { wish: Wish, verdict: Verdict }

// A journal, and the years of it that patrons may read.
pub data Holding {
  title: TitleId,
  name: Name,
  former_names: List<Name>,
  is_in_package: Bool,
  availability: Availability,
  moved_to: Name?,
  merged_into: TitleId?,
  absorbed: List<TitleId>,  // Their volumes stay in their own holdings.
  permanent: List<Span>,    // paid for, and kept for good
  free: List<Span>,
  readable: List<Span>,  // permanent or free
}

pub spec fn Invoice.is_within_terms(self) -> Bool {
  @allowance_used <= @allowance and @total == max(@title_fees, @minimum_spend)
}

pub fn Invoice.of(budget: Budget, as_of: YearMonth) -> Invoice {
  claim result.year == budget.year and result.is_within_terms()
  claim every line in result.lines { budget.fees.has(line.title) }

  Invoice {
    year: budget.year,
    is_paid: budget.year <= as_of.year,
    title_fees: budget.spend,
    minimum_spend: budget.minimum,
    top_up: budget.top_up(),
    total: budget.total(),
    allowance: budget.allowance,
    allowance_used: budget.allowance_used,
    lines: budget.prices.filter_map((title, _) => InvoiceLine {
      title,
      fee: try budget.fees.get(title),
    }),
  }
}
