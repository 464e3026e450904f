// What the library works out from a request.

import json { Json }
import time { YearMonth }
import ./budget { Budget }
import ./catalog { Availability }
import ./money { Amount, Money }
import ./replay { is_invoice_for }
import ./request { Event, Name, TitleId, Wish }
import ./verdict { Verdict }
import ./years { Span, Year, covers }

pub data Statement {
  as_of: YearMonth,
  future_fees: Amount,  // the total of the invoices and charges that aren't paid yet
  total_credits: Amount,
  total_charges: Amount,
  future_charges: Amount,  // those after `as_of`
  invoices: List<Invoice>,
  credits: List<Credit>,
  transfers: List<Transfer>,       // in the order that they were tried
  decisions: List<Decision>,       // one for each wish, in the order that they were tried
  holdings: List<Holding>,         // at the end of `as_of`
  holdings_at_end: List<Holding>,  // when the contract ends, if the future fees are paid
}

pub Statement is Json

pub fn Statement.is_after_contract(self) -> Bool {
  @invoices.all(invoice => invoice.year < @as_of.year)
}

pub spec fn Statement.adds_up(self) -> Bool {
  @future_fees
      == @invoices.sum(invoice => if invoice.is_paid { 0 } else { invoice.total }) + @future_charges
    and @total_credits == @credits.sum(credit => credit.amount)
    and @total_charges == @transfers.sum(transfer => transfer.charge)
    and @future_charges
      == @transfers.sum(transfer => if transfer.event.from > @as_of { transfer.charge } else { 0 })
}

// A year's bill, which is paid in advance in January.
pub data Invoice {
  year: Year,
  is_paid: Bool,
  title_fees: Amount,
  minimum_spend: Money,
  top_up: Amount,
  total: Amount,
  allowance: Money,
  allowance_used: Amount,
  lines: List<InvoiceLine>,
}

pub data InvoiceLine { title: TitleId, fee: Money }

// A refund of the months that were paid for and then lost to a later event.
pub data Credit { event: Event, amount: Money }

// A title that came to this publisher, and joined the package if the year's cap had room for it.
pub data Transfer {
  event: Event,
  price: Money,  // for the whole of that year
  has_joined: Bool,
  over_cap_by: Money,
  charge: Money,  // for the months that are left, if that year had been billed
}

pub data Decision { wish: Wish, verdict: Verdict }

// A journal, and the years of it that patrons may read.
pub data Holding {
  title: TitleId,
  name: Name,
  former_names: List<Name>,
  is_in_package: Bool,
  availability: Availability,
  moved_to: Name?,
  merged_into: TitleId?,
  absorbed: List<TitleId>,  // Their volumes stay in their own holdings.
  permanent: List<Span>,    // paid for, and kept for good
  free: List<Span>,
  readable: List<Span>,  // permanent or free
}

pub spec fn Holding.reads_permanent_and_free(self) -> Bool {
  every year: Int {
    covers(@readable, year) == (covers(@permanent, year) or covers(@free, year))
  }
}

pub spec fn Invoice.is_within_terms(self) -> Bool {
  @allowance_used <= @allowance
    and @total == max(@title_fees, @minimum_spend)
    and @total == @title_fees + @top_up
}

pub spec fn Invoice.bills(self, title: TitleId) -> Bool {
  any line in @lines { line.title == title }
}

pub fn Invoice.of(budget: Budget, as_of: YearMonth) -> Invoice {
  claim result.year == budget.year and result.is_within_terms()
  claim is_invoice_for(result, budget.books)
  claim result.is_paid == (budget.year <= as_of.year)
  claim every title: TitleId { result.bills(title) == budget.fees.has(title) }
  claim every line in result.lines { budget.fees.get(line.title) == line.fee }
  claim result.title_fees == result.lines.sum(line => line.fee)

  lines =
    budget.prices.filter_map((title, _) => InvoiceLine { title, fee: try budget.fees.get(title) })

  proof fees_add_up(budget.prices.entry_list(), SpecMap.of(budget.fees))
  prove budget.spend == budget.fees.entry_list().sum(entry => entry.value)
  prove lines.sum(line => line.fee)
    == budget.prices.entry_list().sum(row => budget.fees.get(row.key) else 0)
  Invoice {
    year: budget.year,
    is_paid: budget.year <= as_of.year,
    title_fees: budget.spend,
    minimum_spend: budget.minimum,
    top_up: budget.top_up(),
    total: budget.total(),
    allowance: budget.allowance,
    allowance_used: budget.allowance_used,
    lines,
  }
}

// Going down the price list finds each fee once.
proof fn fees_add_up(rows: [MapEntry<TitleId, Money>], fees: SpecMap<TitleId, Money>) {
  require every j in 0..rows.size {
    every i in 0..j { rows[i].key != rows[j].key }
  }

  require every title, _ in fees {
    any row in rows { row.key == title }
  }

  claim rows.sum(row => fees.get(row.key) else 0) == fees.entry_list().sum(entry => entry.value)
  decreases rows.size

  if rows.last() is some(last) {
    others = fees.without(last.key)
    earlier = rows[..rows.size - 1]
    fees_add_up(earlier, others)
  }
}
