// The library's entry point. It uses no files and no clock, so a request always has one answer.

part proofs/deal

import time { YearMonth }
import ./months { january, last_month_of, month_number, month_reported }
import ./progress { Progress }
import ./promises {
  are_rights, are_yearly, bill_none_that_left, charge_only_months_held, cost_no_more,
  drop_none_that_left, grant_none_leaving, keep_to_caps, outlast_contract, own_none_after,
  refund_only_fees, use_allowance_only_for_grants,
}
import ./replay { are_renewals, credits_until, is_renewal, transfers_until }
import ./request { Problem, Request, have_one_price_a_year }
import ./statement { Decision, Holding, Invoice, Statement, Transfer }
import ./years { Span, Year, YearSet, covers }

// Plays the contract through from its first month to its last.
pub fn adjust(request: Request) -> Statement fails Problem {
  // Each year has one invoice, which is paid if its January has come.
  claim if succeeds {
    result.invoices.size == request.contract.years.size and are_yearly(request, result.invoices)
  }

  // The years that patrons may read are right, both in the month asked for and at the end.
  claim if succeeds {
    are_rights(result.holdings, request, result.invoices, result.transfers, month_reported(request))
  }

  claim if succeeds {
    are_rights(
      result.holdings_at_end,
      request,
      result.invoices,
      result.transfers,
      last_month_of(request),
    )
  }

  // Whatever the deal lists as owned, we're never told that we own a year after the contract.
  claim if succeeds {
    own_none_after(request.contract.term().last, result.holdings)
      and own_none_after(request.contract.term().last, result.holdings_at_end)
  }

  // Once the contract has ended, nothing is in the package, and a free journal is still free.
  claim if succeeds and month_number(request.as_of) > last_month_of(request) {
    outlast_contract(result.holdings, result.holdings_at_end, request)
  }

  // A title that the publisher has taken out stays off the bill, whatever is swapped or merged.
  claim if succeeds { bill_none_that_left(result.invoices, request.events) }

  // Each invoice, the answer to each wish, each credit and each transfer is what the plain rules
  // give.
  claim if succeeds { are_renewals(result.invoices, result.decisions, request) }
  claim if succeeds {
    identical(result.credits[..], credits_until(request, last_month_of(request)))
  }

  claim if succeeds {
    identical(result.transfers[..], transfers_until(request, last_month_of(request)))
  }

  // The titles that join by transfer keep to each year's cap, and are charged from when they join.
  claim if succeeds { keep_to_caps(result.transfers, request) }
  claim if succeeds { charge_only_months_held(result.transfers) }

  // Every wish is answered. Only a granted one uses the allowance, and none is granted that drops a
  // title that has left, or names one that's known to be leaving that year.
  claim if succeeds {
    every wish in request.wishes {
      any decision in result.decisions { decision.wish == wish }
    }
  }

  claim if succeeds {
    use_allowance_only_for_grants(result.invoices, result.decisions)
  }

  claim if succeeds { drop_none_that_left(result.decisions, request.events) }
  claim if succeeds { grant_none_leaving(result.decisions, request) }

  // Nothing changes a year's allowance or raises its top-up. Only a swap can raise its fees by more
  // than the prices of the titles that have joined by transfer.
  claim if succeeds { cost_no_more(result.invoices, result.transfers, request) }

  // We're never credited more for a year than its titles cost, and the statement's totals add up.
  claim if succeeds {
    refund_only_fees(result.credits, result.invoices, result.transfers)
  }

  claim if succeeds { result.adds_up() }

  // We're never billed from one of two new prices that the deal gives for the same title and year.
  claim if succeeds { have_one_price_a_year(request.events) }

  request.check()
  var progress = Progress.new(request)
  events = request.events.group_by(event => event.from.year)
  for at, terms in request.contract.years {
    invariant progress.has_played(request, january(request.contract.years[0].year + at) - 1)

    prove terms.year == request.contract.years[0].year + at
    for month in 1..13 {
      invariant progress.has_played(request, january(terms.year) + month - 2)

      now = YearMonth { year: terms.year, month }
      progress.play(request, now, events.get(now.year) else [])
    }
  }

  proof all_are_answered(request, progress.invoices, progress.decisions)
  Progress { package, rights, invoices, credits, transfers, decisions, holdings } = take progress
  check_sum(invoices, transfers)
  future_charges = transfers
    .filter(transfer => transfer.event.from > request.as_of)
    .sum(transfer => transfer.charge)
  holdings_at_end = package.holdings(rights)
  prove are_rights(holdings_at_end, request, invoices, transfers, last_month_of(request))
  has_ended = request.as_of.year > request.contract.term().last
  reported = if has_ended { after_contract(holdings_at_end, request) } else { holdings }
  proof rights_end_with_contract(
    holdings_at_end,
    request,
    invoices,
    transfers,
    last_month_of(request),
  )
  proof rights_end_with_contract(reported, request, invoices, transfers, month_reported(request))
  Statement {
    as_of: request.as_of,
    future_fees: invoices.filter(invoice => not invoice.is_paid).sum(invoice => invoice.total)
      + future_charges,
    total_credits: credits.sum(credit => credit.amount),
    total_charges: transfers.sum(transfer => transfer.charge),
    future_charges,
    invoices,
    credits,
    transfers,
    decisions,
    holdings: reported,
    holdings_at_end,
  }
}

// The limit on prices doesn't bound the charges, since a title can join and leave any number of
// times. None of the statement's totals is more than this sum.
fn check_sum(invoices: [Invoice], transfers: [Transfer]) fails Problem {
  var sum = invoices.sum(invoice => invoice.total)
  for transfer in transfers {
    sum = sum.checked_add(transfer.charge) else fail :charges_too_large
  }
}

// Carries the journals on from the contract's end to an `as_of` in a later year.
fn after_contract(at_end: [Holding], request: Request) -> List<Holding> {
  proved require request.as_of.year > request.contract.term().last
  claim outlast_contract(result, at_end, request)
  claim every invoices: List<Invoice> {
    every transfers: List<Transfer> {
      if are_rights(at_end, request, invoices, transfers, last_month_of(request)) {
        are_rights(result, request, invoices, transfers, last_month_of(request))
      }
    }
  }

  claim every holding in result { holding.reads_permanent_and_free() }

  since = Span { first: Year(request.contract.term().last + 1), last: Year(request.as_of.year) }
  at_end.map(holding => {
    var free = YearSet.of(holding.free)
    if holding.availability is :free { free.add(since) }
    Holding {
      ..holding,
      is_in_package: false,
      free: free.spans,
      readable: YearSet.of(holding.permanent + free.spans).spans,
    }
  })
}
