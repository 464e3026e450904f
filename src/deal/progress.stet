// The contract's calendar: what happens in each month, and in what order.

part proofs/progress

import time { YearMonth }
import ./catalog { Catalog }
import ./journal_package {
  Package, has_cap_left, is_no_worse_but_for, past_prices_stand, signed_prices_were_given,
  were_prices_given,
}
import ./money { Amount }
import ./months { first_month_of, january, last_month_of, month_number }
import ./notices { Notices }
import ./plan { Plan }
import ./promises {
  allowance_granted, are_rights, are_yearly, bill_none_that_left, charge_only_months_held,
  charged_in, cost_no_more, credited_in, drop_none_that_left, grant_none_leaving, has_left,
  is_as_good_as_signed, is_billed, is_fair, is_successor, joins, keep_to_caps, refund_only_fees,
  signed_for, use_allowance_only_for_grants,
}
import ./replay {
  after_month, are_renewals, as_signed, before_wishes, credits_until, events_in, is_invoice_for,
  is_renewal, transfers_until, wishes_in,
}
import ./request { Event, Problem, Request, TitleId, have_own_ids }
import ./rights { Rights }
import ./statement { Credit, Decision, Holding, Invoice, Transfer }

// What the months that have been played so far have led to.
pub data Progress {
  package: Package,
  rights: Rights,
  invoices: List<Invoice> = [],
  credits: List<Credit> = [],
  transfers: List<Transfer> = [],
  decisions: List<Decision> = [],
  holdings: List<Holding>,  // those of the month to report on, once it has come
}

pub fn Progress.new(request: Request) -> Progress fails Problem {
  proved require have_own_ids(request.titles)
  proved require every event in request.events { request.contract.term().has(event.from.year) }
  claim if succeeds { result.has_played(request, first_month_of(request) - 1) }

  package = Package.new(request)
  proof starts_as_signed(request)
  proof signed_prices_were_given(package.plan, request)
  rights = Rights.new(request.titles)
  Progress { holdings: package.holdings(rights), package, rights }
}

// A month starts with the publisher's events. In January the year's wishes come next, and then its
// invoice.
pub fn Progress.play(edit self, request: Request, now: YearMonth, this_year: [Event])
    fails Problem {
  proved require @has_played(request, month_number(now) - 1)
  proved require month_number(now) <= last_month_of(request)
  proved require identical(this_year, request.events.filter(event => event.from.year == now.year))
  claim if succeeds { @has_played(request, month_number(now)) }

  spec before = self
  spec month = month_number(now)
  if now.year > @package.plan.this_year().year { @package.start_next_year() }
  spec opening = @package.plan
  proof past_prices_stand(before.package.plan, opening, request)
  events = in_turn(this_year, now, proof_only(request))
  (credits, transfers) = @package.apply_all(events, proof_only(request))
  @credits += credits
  @transfers += transfers
  proof losses_are_noted(before.package.catalog, @package.catalog, request.events, events, now)

  // The month's events have left the books, the credits and the transfers as the replay has them.
  proof month_is_replayed(request, month)
  prove identical(@package.books(), before_wishes(request, month))
  prove identical(@credits[..], credits_until(request, month))
  prove identical(@transfers[..], transfers_until(request, month))
  proof caps_are_kept(opening, @package.plan, before.transfers, transfers, request, now)
  proof costs_are_bounded(
    opening, @package.plan, @invoices, before.transfers, transfers, request, now,
  )

  proof entries_are_noted(
    opening, @package.plan, request, @invoices, before.transfers, transfers, events, now,
  )

  prove every budget in @package.plan.budgets {
    if january(budget.year) >= month { budget.allowance_used == 0 }
  }

  if now.month == 1 { @renew(request, now.year, this_year) }
  prove every budget in @package.plan.budgets {
    if january(budget.year) > month { budget.allowance_used == 0 }
  }

  prove identical(@package.books(), after_month(request, month))
  prove @is_on_schedule(request, month) and @package.plan.budgets[0].year == now.year
  proof credits_are_covered(before, credits, transfers, self, now)

  @package.earn_volumes(edit @rights)
  proof earning_is_fair(
    before.rights, @rights, @package.plan, request, before.invoices, @invoices, before.transfers,
    @transfers, month,
  )
  proof past_rights_stand(
    @holdings, request, before.invoices, @invoices, before.transfers, @transfers, month,
  )

  @package.open_free_volumes()
  prove (now == request.as_of) == (month == month_number(request.as_of))
  if now == request.as_of { @holdings = @package.holdings(@rights) }
}

// The month's events, with the new prices first, so that a merger or a transfer goes by them.
fn in_turn(this_year: [Event], now: YearMonth, request: ProofOnly<Request>) -> List<Event> {
  proved require identical(this_year, request.events.filter(event => event.from.year == now.year))
  claim identical(result[..], events_in(request.events, month_number(now)))

  proof month_is_in_year(request.events, now)
  this_year.filter(event => event.from == now and event.change is :repriced_to(_))
    + this_year.filter(event => event.from == now and event.change is not :repriced_to(_))
}

// Tries the year's wishes, and bills the package that they leave.
fn Progress.renew(edit self, request: Request, year: Int, events: [Event]) {
  proved require identical(events, request.events.filter(event => event.from.year == year))
  proved require year == @package.plan.budgets[0].year
  proved require every invoice in @invoices { invoice.year < year }
  proved require every budget in @package.plan.budgets { budget.allowance_used == 0 }
  proved require identical(@package.books(), before_wishes(request, january(year)))
  proved require identical(@package.events, request.events)
  proved require knows_what_left(@package.catalog, request.events, january(year))
  proved require @has_renewed_fairly(request)
  proved require cost_no_more(@invoices, @transfers, request)
  proved require are_as_good_as_signed(@package.plan, @transfers, request, january(year))
  proved require are_caps_tracked(@package.plan, @transfers, request)
  proved require were_prices_given(@package.plan, request)

  claim @has_renewed_fairly(request)
  claim cost_no_more(@invoices, @transfers, request)
  claim are_as_good_as_signed(@package.plan, @transfers, request, january(year) + 1)
  claim are_caps_tracked(@package.plan, @transfers, request)
  claim were_prices_given(@package.plan, request)
  claim @invoices.last() is some(invoice)
    and identical(@invoices[..], old @invoices + [invoice])
    and invoice.year == year
    and invoice.is_paid == (year <= request.as_of.year)
    and invoice.is_within_terms()
    and invoice.title_fees == invoice.lines.sum(line => line.fee)
    and invoice.title_fees == @package.refundable
    and is_invoice_for(invoice, @package.plan.budgets[0].books)
  claim identical(@package.catalog, (old @package).catalog)
    and @package.plan.budgets[0].year == year
  claim every at in 1..@package.plan.budgets.size { @package.plan.budgets[at].allowance_used == 0 }
  claim identical(
    @package.books(),
    (old @package).books().after_wishes(wishes_in(request, year)).billed(),
  )

  notices = Notices.new(year, events, @package.catalog, proof_only(@package.books().outlook(year)))
  decisions = @package.decide_all(request.wishes.filter(wish => wish.year == year), notices)
  invoice = @package.bill(request.as_of)
  proof renewal_is_added(@invoices, @decisions, invoice, decisions, request)
  proof allowance_use_is_added(@invoices, @decisions, invoice, decisions)
  @decisions += decisions
  @invoices.push(invoice)
}
