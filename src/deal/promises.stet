// What `adjust` promises of a statement. Most of it compares the statement with the request. The
// figures as they were signed, and the titles' standing in each January, come from the replay.

import ./books { YearBooks, new_price_in }
import ./money { Amount, Money, twelfths }
import ./months { january, last_month_of, month_number }
import ./replay { as_signed, before_wishes }
import ./request { Change, Event, Request, TitleId, Wish }
import ./rights { was_bought }
import ./statement { Credit, Decision, Holding, Invoice, Transfer }
import ./years { covers }

pub spec fn are_yearly(request: Request, invoices: [Invoice]) -> Bool {
  every at, invoice in invoices {
    invoice.year == request.contract.years[0].year + at
      and invoice.is_paid == (invoice.year <= request.as_of.year)
      and invoice.is_within_terms()
      and invoice.title_fees == invoice.lines.sum(line => line.fee)
  }
}

// Whatever happens to a journal, it's still listed. It has every volume that was paid for by the
// end of `month`, and no other unless a merger into it or its transfer may have earned that one.
pub spec fn are_rights(
  holdings: [Holding],
  request: Request,
  invoices: [Invoice],
  transfers: [Transfer],
  month: Int,
) -> Bool {
  opaque
  (every title in request.titles {
    any holding in holdings { holding.title == title.id }
  })
    and (every holding in holdings { holding.reads_permanent_and_free() })
    and every holding in holdings {
      every year: Int {
        is_fair(
          covers(holding.permanent, year),
          request,
          invoices,
          transfers,
          holding.title,
          year,
          month,
        )
      }
    }
}

pub spec fn is_fair(
  is_owned: Bool,
  request: Request,
  invoices: [Invoice],
  transfers: [Transfer],
  title: TitleId,
  year: Int,
  month: Int,
) -> Bool {
  if was_bought(request.titles, title, year)
      or (january(year) <= month and is_billed(invoices, title, year)) {
    is_owned
  } else {
    not is_owned
      or is_successor(request.events, title, january(year), min(month, january(year) + 11))
      or joins(transfers, title, january(year), min(month, january(year) + 11))
  }
}

pub spec fn own_none_after(year: Int, holdings: [Holding]) -> Bool {
  every holding in holdings {
    every span in holding.permanent { span.last <= year }
  }
}

pub spec fn is_billed(invoices: [Invoice], title: TitleId, year: Int) -> Bool {
  any invoice in invoices { invoice.year == year and invoice.bills(title) }
}

// Another title merges into this one, later than the month `after` and no later than `until`.
pub spec fn is_successor(events: [Event], title: TitleId, after: Int, until: Int) -> Bool {
  any event in events {
    event.change == :merged_into(title) and after < month_number(event.from) <= until
  }
}

// The title joins by transfer, later than the month `after` and no later than `until`.
pub spec fn joins(transfers: [Transfer], title: TitleId, after: Int, until: Int) -> Bool {
  any transfer in transfers {
    transfer.has_joined
      and transfer.event.title == title
      and after < month_number(transfer.event.from) <= until
  }
}

// Each journal is as the contract left it, except that none is in the package, and a free one has
// gone on opening its volumes.
pub spec fn outlast_contract(holdings: [Holding], at_end: [Holding], request: Request) -> Bool {
  holdings.size == at_end.size and every at, now in holdings { outlasts(now, at_end[at], request) }
}

spec fn outlasts(now: Holding, then: Holding, request: Request) -> Bool {
  identical(now, Holding { ..then, is_in_package: false, free: now.free, readable: now.readable })
    and every year: Int {
      is_since = last_month_of(request) < january(year) <= month_number(request.as_of)
      covers(now.free, year)
        == (covers(then.free, year) or (then.availability is :free and is_since))
    }
}

pub spec fn bill_none_that_left(invoices: [Invoice], events: [Event]) -> Bool {
  every invoice in invoices {
    every line in invoice.lines { not has_left(events, line.title, january(invoice.year)) }
  }
}

// What an invoice shows as used is what its year's granted wishes say that they used.
pub spec fn use_allowance_only_for_grants(invoices: [Invoice], decisions: [Decision]) -> Bool {
  every invoice in invoices {
    invoice.allowance_used
      == allowance_granted(decisions.filter(decision => decision.wish.year == invoice.year))
  }
}

pub spec fn allowance_granted(decisions: [Decision]) -> Amount {
  decisions.sum(decision => if decision.verdict is :granted(grant) {
    grant.allowance_used
  } else {
    0
  })
}

pub spec fn drop_none_that_left(decisions: [Decision], events: [Event]) -> Bool {
  every decision in decisions {
    if any title in decision.wish.drop { has_left(events, title, january(decision.wish.year)) } {
      decision.verdict is :not_in_package(_)
    }
  }
}

pub spec fn grant_none_leaving(decisions: [Decision], request: Request) -> Bool {
  every decision in decisions {
    year = decision.wish.year
    outlook = before_wishes(request, january(year)).outlook(year)
    if outlook.names_leaving(decision.wish) { decision.verdict is not :granted(_) }
  }
}

pub spec fn cost_no_more(invoices: [Invoice], transfers: [Transfer], request: Request) -> Bool {
  every invoice in invoices {
    is_as_good_as_signed(
      request, transfers, invoice.year, invoice.allowance, invoice.top_up, invoice.title_fees,
    )
  }
}

// Compares a year's figures with what they'd be if there were no events and no wishes.
pub spec fn is_as_good_as_signed(
  request: Request,
  transfers: [Transfer],
  year: Int,
  allowance: Amount,
  top_up: Amount,
  fees: Amount,
) -> Bool {
  signed = signed_for(request, year) else return false
  allowance == signed.allowance
    and top_up <= max(signed.minimum - signed.spend, 0)
    and (fees <= signed.spend + added_by(transfers, year, request) or has_swaps(request.wishes))
}

pub spec fn signed_for(request: Request, year: Int) -> YearBooks? {
  as_signed(request).years.get(year - request.contract.years[0].year)
}

// The prices of the titles that had joined by transfer when the year was billed.
pub spec fn added_by(transfers: [Transfer], year: Int, request: Request) -> Amount {
  transfers.sum(transfer => {
    event = transfer.event
    is_in_time = transfer.has_joined and month_number(event.from) <= january(year)
    if is_in_time { highest_price(request, event.title, year, event.from.year) } else { 0 }
  })
}

// The highest of the title's prices for `year`: the signed one, and those that it was given up to
// the year `until`.
pub spec fn highest_price(request: Request, title: TitleId, year: Int, until: Int) -> Amount {
  opaque
  signed = signed_for(request, year)?.price_of(title) else 0
  given = request.events.map(event => {
    if event.change is :repriced_to(price) and event.title == title and event.from.year <= until {
      new_price_in(year, price, event.from.year, request.contract)
    } else {
      0
    }
  })

  max(signed, given.max() else 0)
}

pub spec fn keep_to_caps(transfers: [Transfer], request: Request) -> Bool {
  every year: Int {
    if signed_for(request, year) is some(signed) and signed.cap_left is some(cap) {
      joined_in(transfers, year) <= cap
    }
  }
}

pub spec fn joined_in(transfers: [Transfer], year: Int) -> Amount {
  transfers.sum(transfer => if transfer.has_joined and transfer.event.from.year == year {
    transfer.price
  } else {
    0
  })
}

// There's no charge for a title that didn't join, for a month before it did, or on top of an
// invoice.
pub spec fn charge_only_months_held(transfers: [Transfer]) -> Bool {
  every transfer in transfers {
    month = transfer.event.from.month
    transfer.charge
      == if transfer.has_joined and month > 1 { twelfths(transfer.price, 13 - month) } else { 0 }
  }
}

pub spec fn has_swaps(wishes: [Wish]) -> Bool {
  any wish in wishes { wish.add.size > 0 }
}

// Each credit belongs to an invoiced year, whose titles' fees and charges cover all of its credits.
pub spec fn refund_only_fees(
  credits: [Credit],
  invoices: [Invoice],
  transfers: [Transfer],
) -> Bool {
  (every invoice in invoices {
    credited_in(credits, invoice.year) <= invoice.title_fees + charged_in(transfers, invoice.year)
  })
    and every credit in credits {
      any invoice in invoices { invoice.year == credit.event.from.year }
    }
}

pub spec fn credited_in(credits: [Credit], year: Int) -> Amount {
  credits.sum(credit => if credit.event.from.year == year { credit.amount } else { 0 })
}

pub spec fn charged_in(transfers: [Transfer], year: Int) -> Amount {
  transfers.sum(transfer => if transfer.event.from.year == year { transfer.charge } else { 0 })
}

// By the end of `month` the title has been withdrawn, moved, made free or merged into another, and
// no event of that month or a later one has brought it back.
pub spec fn has_left(events: [Event], title: TitleId, month: Int) -> Bool {
  opaque
  any exit in events {
    exit.takes_out(title) and month_number(exit.from) <= month and not any entry in events {
      entry.brings_back(title) and month_number(exit.from) <= month_number(entry.from) <= month
    }
  }
}
