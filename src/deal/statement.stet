// What the library works out from a request.

import json { Json }
import time { YearMonth }
import ./budget { Budget }
import ./money { Amount, Money }
import ./request { TitleId }
import ./years { Year }

pub data Statement {
  as_of: YearMonth,
  future_fees: Amount,  // the total of the invoices that aren't paid yet
  invoices: List<Invoice>,
}

pub Statement is Json

// A year's bill, which is paid in advance in January.
pub data Invoice {
  year: Year,
  is_paid: Bool,
  title_fees: Amount,
  minimum_spend: Money,
  top_up: Amount,
  total: Amount,
  allowance: Money,
  lines: List<InvoiceLine>,
}

pub data InvoiceLine { title: TitleId, fee: Money }

pub fn Invoice.of(budget: Budget, as_of: YearMonth) -> Invoice {
  Invoice {
    year: budget.year,
    is_paid: budget.year <= as_of.year,
    title_fees: budget.spend,
    minimum_spend: budget.minimum,
    top_up: budget.top_up(),
    total: budget.total(),
    allowance: budget.allowance,
    lines: budget.prices.filter_map((title, _) => InvoiceLine {
      title,
      fee: try budget.fees.get(title),
    }),
  }
}
