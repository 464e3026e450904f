// The contract's calendar: what happens in each month, and in what order.

part proofs/progress

import time { YearMonth }
import ./catalog { Catalog }
import ./journal_package {
  Package, has_cap_left, is_no_worse_but_for, past_prices_stand, signed_prices_were_given,
  were_prices_given,
}
import ./money { Amount }
import ./months { first_month_of, january, last_month_of, month_number }
import ./notices { Notices }
import ./plan { Plan }
import ./promises {
  allowance_granted, are_rights, are_yearly, bill_none_that_left, charge_only_months_held,
  charged_in, cost_no_more, credited_in, drop_none_that_left, grant_none_leaving, has_left,
  is_as_good_as_signed, is_billed, is_fair, is_successor, joins, keep_to_caps, refund_only_fees,
  signed_for, use_allowance_only_for_grants,
}
import ./replay {
  after_month, are_renewals, as_signed, before_wishes, credits_until, events_in, is_invoice_for,
  is_renewal, other_months_are_ignored, transfers_until, wishes_in,
}
import ./request { Event, Problem, Request, TitleId, have_own_ids }
import ./rights { Rights }
import ./statement { Credit, Decision, Holding, Invoice, Transfer }

// What the months that have been played so far have led to.
pub data Progress {
  package: Package,
  rights: Rights,
  invoices: List<Invoice> = [],
  credits: List<Credit> = [],
  transfers: List<Transfer> = [],
  decisions: List<Decision> = [],
  holdings: List<Holding>,  // those of the month to report on, once it has come
}

pub fn Progress.new(request: Request) -> Progress fails Problem {
  proved require have_own_ids(request.titles)
  proved require every event in request.events { request.contract.term().has(event.from.year) }
  claim if succeeds { result.has_played(request, first_month_of(request) - 1) }

  package = Package.new(request)
  proof starts_as_signed(request)
  proof signed_prices_were_given(package.plan, request)
  rights = Rights.new(request.titles)
  Progress { holdings: package.holdings(rights), package, rights }
}

// A month starts with the publisher's events. In January the year's wishes come next, and then its
// invoice.
pub fn Progress.play(edit self, request: Request, now: YearMonth, this_year: [Event])
    fails Problem {
  proved require @has_played(request, month_number(now) - 1)
  proved require month_number(now) <= last_month_of(request)
  proved require identical(this_year, request.events.filter(event => event.from.year == now.year))
  claim if succeeds { @has_played(request, month_number(now)) }

  @apply_events(request, now, this_year)
  if now.month == 1 { @renew(request, now.year, this_year) }
  @earn_rights(request, now)
}

fn Progress.apply_events(edit self, request: Request, now: YearMonth, this_year: [Event])
    fails Problem {
  spec before = old self
  spec month = month_number(now)

  proved require @has_played(request, month - 1) and month <= last_month_of(request)
  proved require identical(this_year, request.events.filter(event => event.from.year == now.year))
  claim if succeeds {
    @has_applied_events(request, month) and @has_rights(request, month - 1)
  }

  claim if succeeds and now.month == 1 { @is_due_to_renew(request, now.year) }
  claim if succeeds and now.month > 1 { @is_billed_through(request, month) }

  if now.year > @package.plan.this_year().year { @package.start_next_year() }
  spec opening = @package.plan
  proof past_prices_stand(before.package.plan, opening, request)

  events = in_turn(this_year, now, proof_only(request))
  (credits, transfers) = @package.apply_all(events, proof_only(request))
  @credits += credits
  @transfers += transfers

  // Each lemma carries one of last month's facts over these events.
  spec plan = @package.plan
  proof month_is_replayed(request, month)
  prove identical(@package.books(), before_wishes(request, month))
  prove identical(@transfers[..], transfers_until(request, month))
  proof losses_are_noted(before.package.catalog, @package.catalog, request.events, events, now)
  proof caps_are_kept(opening, plan, before.transfers, transfers, request, now)
  proof costs_are_bounded(opening, plan, @invoices, before.transfers, transfers, request, now)
  proof entries_are_noted(
    opening, plan, request, @invoices, before.transfers, transfers, events, now,
  )
  proof credits_are_covered(before, credits, transfers, self, now)
  proof past_rights_stand(before, self, request, month)
}

// The month's events, with the new prices first, so that a merger or a transfer goes by them.
fn in_turn(this_year: [Event], now: YearMonth, request: ProofOnly<Request>) -> List<Event> {
  proved require identical(this_year, request.events.filter(event => event.from.year == now.year))
  claim identical(result[..], events_in(request.events, month_number(now)))

  proof other_months_are_ignored(
    request.events,
    month_number(now),
    event => event.from.year == now.year,
  )
  this_year.filter(event => event.from == now and event.change is :repriced_to(_))
    + this_year.filter(event => event.from == now and event.change is not :repriced_to(_))
}

// Tries the year's wishes, and bills the package that they leave.
fn Progress.renew(edit self, request: Request, year: Int, events: [Event]) {
  spec before = old self
  spec month = january(year)

  proved require identical(events, request.events.filter(event => event.from.year == year))
  proved require @has_applied_events(request, month) and @has_rights(request, month - 1)
  proved require @is_due_to_renew(request, year)
  claim @has_applied_events(request, month) and @has_rights(request, month - 1)
  claim @is_billed_through(request, month)

  notices = Notices.new(year, events, @package.catalog, proof_only(@package.books().outlook(year)))
  decisions = @package.decide_all(request.wishes.filter(wish => wish.year == year), notices)
  spec added = decisions
  @decisions += decisions
  @invoices.push(@package.bill(request.as_of))

  // Each lemma adds this year to what's known of the earlier ones.
  spec invoice = @invoices[before.invoices.size]
  prove identical(@invoices[..], before.invoices + [invoice])
  proof month_is_replayed(request, month)
  prove identical(@package.books(), after_month(request, month))
  proof renewal_is_added(before.invoices, before.decisions, invoice, added, request)
  proof allowance_use_is_added(before.invoices, before.decisions, invoice, added)
  prove drop_none_that_left(@decisions, request.events)
  prove grant_none_leaving(@decisions, request)
  prove bill_none_that_left(@invoices, request.events)
  prove are_yearly(request, @invoices)
  prove are_caps_tracked(@package.plan, @transfers, request)
  prove were_prices_given(@package.plan, request)
  prove are_as_good_as_signed(@package.plan, @transfers, request, month)
  prove cost_no_more(@invoices, @transfers, request)
  proof new_year_is_covered(@credits, before.invoices, invoice, @transfers)
  proof past_rights_stand(before, self, request, month)
}

// At the end of a month, the year's volume is ours if a title is in the package, and anyone's if
// it's free.
fn Progress.earn_rights(edit self, request: Request, now: YearMonth) {
  spec month = month_number(now)

  proved require @has_applied_events(request, month) and @has_rights(request, month - 1)
  proved require @is_billed_through(request, month) and month >= first_month_of(request)
  claim @has_played(request, month)

  @package.earn_volumes(edit @rights)
  proof earning_is_fair(old @rights, @rights, @package.plan, request, @invoices, @transfers, month)
  @package.open_free_volumes()
  prove (now == request.as_of) == (month == month_number(request.as_of))
  if now == request.as_of { @holdings = @package.holdings(@rights) }
}
