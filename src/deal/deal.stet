// The library's entry point. It uses no files and no clock, so a request always has one answer.

part proofs/deal

import time { YearMonth }
import ./books { YearBooks }
import ./catalog { Catalog }
import ./contract { Contract }
import ./money { Amount, Money }
import ./months { first_month_of, january, last_month_of, month_number, month_reported }
import ./notices { Notices }
import ./plan { Plan }
import ./promises {
  added_by, allowance_granted, are_rights, are_yearly, bill_none_that_left, charge_only_months_held,
  charged_in, cost_no_more, credited_in, drop_none_that_left, grant_none_leaving, has_left,
  has_swaps, highest_price, is_as_good_as_signed, is_billed, is_fair, is_successor, joined_in,
  joins, keep_to_caps, outlast_contract, own_none_after, refund_only_fees, signed_for,
  use_allowance_only_for_grants,
}
import ./replay {
  Books, after_month, are_renewals, as_signed, before_wishes, credits_until, events_in,
  has_transfers, is_invoice_for, is_renewal, transfers_until, wishes_in,
}
import ./request { Event, Problem, Request, TitleId, Wish, have_one_price_a_year, have_own_ids }
import ./rights { Rights }
import ./statement { Credit, Decision, Holding, Invoice, Statement, Transfer }
import ./verdict { Obstacle, Verdict }
import ./years { Span, Year, YearSet, covers }

// Plays the contract through from its first month to its last.
pub fn adjust(request: Request) -> Statement fails Problem {
  // Each year has one invoice, which is paid if its January has come.
  claim if succeeds {
    result.invoices.size == request.contract.years.size and are_yearly(request, result.invoices)
  }

  // The years that patrons may read are right, both in the month asked for and at the end.
  claim if succeeds {
    are_rights(result.holdings, request, result.invoices, result.transfers, month_reported(request))
  }

  claim if succeeds {
    are_rights(
      result.holdings_at_end,
      request,
      result.invoices,
      result.transfers,
      last_month_of(request),
    )
  }

  // Whatever the deal lists as owned, we're never told that we own a year after the contract.
  claim if succeeds {
    own_none_after(request.contract.term().last, result.holdings)
      and own_none_after(request.contract.term().last, result.holdings_at_end)
  }

  // Once the contract has ended, nothing is in the package, and a free journal is still free.
  claim if succeeds and month_number(request.as_of) > last_month_of(request) {
    outlast_contract(result.holdings, result.holdings_at_end, request)
  }

  // A title that the publisher has taken out stays off the bill, whatever is swapped or merged.
  claim if succeeds { bill_none_that_left(result.invoices, request.events) }

  // Each invoice, the answer to each wish, each credit and each transfer is what the plain rules
  // give.
  claim if succeeds { are_renewals(result.invoices, result.decisions, request) }
  claim if succeeds {
    identical(result.credits[..], credits_until(request, last_month_of(request)))
  }

  claim if succeeds {
    identical(result.transfers[..], transfers_until(request, last_month_of(request)))
  }

  // The titles that join by transfer keep to each year's cap, and are charged from when they join.
  claim if succeeds { keep_to_caps(result.transfers, request) }
  claim if succeeds { charge_only_months_held(result.transfers) }

  // Every wish is answered. Only a granted one uses the allowance, and none is granted that drops a
  // title that has left, or names one that's known to be leaving that year.
  claim if succeeds {
    every wish in request.wishes {
      any decision in result.decisions { decision.wish == wish }
    }
  }

  claim if succeeds {
    use_allowance_only_for_grants(result.invoices, result.decisions)
  }

  claim if succeeds { drop_none_that_left(result.decisions, request.events) }
  claim if succeeds { grant_none_leaving(result.decisions, request) }

  // Nothing changes a year's allowance or raises its top-up. Only a swap can raise its fees by more
  // than the prices of the titles that have joined by transfer.
  claim if succeeds { cost_no_more(result.invoices, result.transfers, request) }

  // We're never credited more for a year than its titles cost, and the statement's totals add up.
  claim if succeeds {
    refund_only_fees(result.credits, result.invoices, result.transfers)
  }

  claim if succeeds { result.adds_up() }

  // We're never billed from one of two new prices that the deal gives for the same title and year.
  claim if succeeds { have_one_price_a_year(request.events) }

  request.check()
  var progress = Progress.new(request)
  events = request.events.group_by(event => event.from.year)
  for at, terms in request.contract.years {
    invariant progress.has_played(request, january(request.contract.years[0].year + at) - 1)

    for month in 1..13 {
      invariant progress.has_played(request, january(terms.year) + month - 2)

      now = YearMonth { year: terms.year, month }
      progress.play(request, now, events.get(now.year) else [])
    }
  }

  proof all_are_answered(request, progress.invoices, progress.decisions)
  Progress { deal, rights, invoices, credits, transfers, decisions, holdings } = take progress
  check_sum(invoices, transfers)
  future_charges = transfers
    .filter(transfer => transfer.event.from > request.as_of)
    .sum(transfer => transfer.charge)
  holdings_at_end = deal.holdings(rights)
  prove are_rights(holdings_at_end, request, invoices, transfers, last_month_of(request))
  has_ended = request.as_of.year > request.contract.term().last
  reported = if has_ended { after_contract(holdings_at_end, request) } else { holdings }
  proof rights_end_with_contract(
    holdings_at_end,
    request,
    invoices,
    transfers,
    last_month_of(request),
  )
  proof rights_end_with_contract(reported, request, invoices, transfers, month_reported(request))
  Statement {
    as_of: request.as_of,
    future_fees: invoices.filter(invoice => not invoice.is_paid).sum(invoice => invoice.total)
      + future_charges,
    total_credits: credits.sum(credit => credit.amount),
    total_charges: transfers.sum(transfer => transfer.charge),
    future_charges,
    invoices,
    credits,
    transfers,
    decisions,
    holdings: reported,
    holdings_at_end,
  }
}

// The limit on prices doesn't bound the charges, since a title can join and leave any number of
// times. None of the statement's totals is more than this sum.
fn check_sum(invoices: [Invoice], transfers: [Transfer]) fails Problem {
  var sum = invoices.sum(invoice => invoice.total)
  for transfer in transfers {
    sum = sum.checked_add(transfer.charge) else fail :charges_too_large
  }
}

// Carries the journals on from the contract's end to an `as_of` in a later year.
fn after_contract(at_end: [Holding], request: Request) -> List<Holding> {
  proved require request.as_of.year > request.contract.term().last
  claim outlast_contract(result, at_end, request)
  claim every invoices: List<Invoice> {
    every transfers: List<Transfer> {
      if are_rights(at_end, request, invoices, transfers, last_month_of(request)) {
        are_rights(result, request, invoices, transfers, last_month_of(request))
      }
    }
  }

  claim every holding in result { holding.reads_permanent_and_free() }

  since = Span { first: Year(request.contract.term().last + 1), last: Year(request.as_of.year) }
  at_end.map(holding => {
    var free = YearSet.of(holding.free)
    if holding.availability is :free { free.add(since) }
    Holding {
      ..holding,
      is_in_package: false,
      free: free.spans,
      readable: YearSet.of(holding.permanent + free.spans).spans,
    }
  })
}

// What the months that have been played so far have led to.
type Progress {
  deal: Deal,
  rights: Rights,
  invoices: List<Invoice> = [],
  credits: List<Credit> = [],
  transfers: List<Transfer> = [],
  decisions: List<Decision> = [],
  holdings: List<Holding>,  // those of the month to report on, once it has come
}

fn Progress.new(request: Request) -> Progress fails Problem {
  proved require have_own_ids(request.titles)
  proved require every event in request.events { request.contract.term().has(event.from.year) }
  claim if succeeds { result.has_played(request, first_month_of(request) - 1) }

  deal = Deal.new(request)
  proof starts_as_signed(request)
  proof signed_prices_were_given(deal.plan, request)
  rights = Rights.new(request.titles)
  Progress { holdings: deal.holdings(rights), deal, rights }
}

// A month starts with the publisher's events. In January the year's wishes come next, and then its
// invoice.
fn Progress.play(edit self, request: Request, now: YearMonth, this_year: [Event]) fails Problem {
  proved require @has_played(request, month_number(now) - 1)
  proved require month_number(now) <= last_month_of(request)
  proved require identical(this_year, request.events.filter(event => event.from.year == now.year))
  claim if succeeds { @has_played(request, month_number(now)) }

  spec before = self
  spec month = month_number(now)
  if now.year > @deal.plan.this_year().year { @deal.plan.start_next_year() }
  spec opening = @deal.plan
  proof past_prices_stand(before.deal.plan, opening, request)
  events = in_turn(this_year, now, proof_only(request))
  (credits, transfers) = @deal.apply_all(events, proof_only(request))
  @credits += credits
  @transfers += transfers
  proof losses_are_noted(before.deal.catalog, @deal.catalog, request.events, events, now)

  // The month's events have left the books, the credits and the transfers as the replay has them.
  proof month_is_replayed(request, month)
  prove identical(@deal.books(), before_wishes(request, month))
  prove identical(@credits[..], credits_until(request, month))
  prove identical(@transfers[..], transfers_until(request, month))
  proof caps_are_kept(opening, @deal.plan, before.transfers, transfers, request, now)
  proof costs_are_bounded(opening, @deal.plan, @invoices, before.transfers, transfers, request, now)

  proof entries_are_noted(
    opening, @deal.plan, request, @invoices, before.transfers, transfers, events, now,
  )

  prove every budget in @deal.plan.budgets {
    if january(budget.year) >= month { budget.allowance_used == 0 }
  }

  if now.month == 1 { @renew(request, now.year, this_year) }
  prove every budget in @deal.plan.budgets {
    if january(budget.year) > month { budget.allowance_used == 0 }
  }

  prove identical(@deal.books(), after_month(request, month))
  prove @is_on_schedule(request, month) and @deal.plan.budgets[0].year == now.year
  proof credits_are_covered(before, credits, transfers, self, now)

  @deal.earn_volumes(edit @rights)
  proof earning_is_fair(
    before.rights, @rights, @deal.plan, request, before.invoices, @invoices, before.transfers,
    @transfers, month,
  )
  proof past_rights_stand(
    @holdings, request, before.invoices, @invoices, before.transfers, @transfers, month,
  )

  @deal.catalog.open_free_volumes(Year(now.year))
  prove (now == request.as_of) == (month == month_number(request.as_of))
  if now == request.as_of { @holdings = @deal.holdings(@rights) }
}

// The month's events, with the new prices first, so that a merger or a transfer goes by them.
fn in_turn(this_year: [Event], now: YearMonth, request: ProofOnly<Request>) -> List<Event> {
  proved require identical(this_year, request.events.filter(event => event.from.year == now.year))
  claim identical(result[..], events_in(request.events, month_number(now)))

  proof month_is_in_year(request.events, now)
  this_year.filter(event => event.from == now and event.change is :repriced_to(_))
    + this_year.filter(event => event.from == now and event.change is not :repriced_to(_))
}

// Tries the year's wishes, and bills the package that they leave.
fn Progress.renew(edit self, request: Request, year: Int, events: [Event]) {
  proved require identical(events, request.events.filter(event => event.from.year == year))
  proved require year == @deal.plan.budgets[0].year
  proved require every invoice in @invoices { invoice.year < year }
  proved require every budget in @deal.plan.budgets { budget.allowance_used == 0 }
  proved require identical(@deal.books(), before_wishes(request, january(year)))
  proved require identical(@deal.events, request.events)
  proved require knows_what_left(@deal.catalog, request.events, january(year))
  proved require @has_renewed_fairly(request)
  proved require cost_no_more(@invoices, @transfers, request)
  proved require are_as_good_as_signed(@deal.plan, @transfers, request, january(year))
  proved require are_caps_tracked(@deal.plan, @transfers, request)
  proved require were_prices_given(@deal.plan, request)

  claim @has_renewed_fairly(request)
  claim cost_no_more(@invoices, @transfers, request)
  claim are_as_good_as_signed(@deal.plan, @transfers, request, january(year) + 1)
  claim are_caps_tracked(@deal.plan, @transfers, request)
  claim were_prices_given(@deal.plan, request)
  claim @invoices.last() is some(invoice)
    and identical(@invoices[..], old @invoices + [invoice])
    and invoice.year == year
    and invoice.is_paid == (year <= request.as_of.year)
    and invoice.is_within_terms()
    and invoice.title_fees == invoice.lines.sum(line => line.fee)
    and invoice.title_fees == @deal.refundable
    and is_invoice_for(invoice, @deal.plan.budgets[0].books)
  claim identical(@deal.catalog, (old @deal).catalog) and @deal.plan.budgets[0].year == year
  claim every at in 1..@deal.plan.budgets.size { @deal.plan.budgets[at].allowance_used == 0 }
  claim identical(
    @deal.books(),
    (old @deal).books().after_wishes(wishes_in(request, year)).billed(),
  )

  notices = Notices.new(year, events, @deal.catalog, proof_only(@deal.books().outlook(year)))
  decisions = @deal.decide_all(request.wishes.filter(wish => wish.year == year), notices)
  invoice = Invoice.of(@deal.plan.this_year(), request.as_of)
  proof renewal_is_added(@invoices, @decisions, invoice, decisions, request)
  proof allowance_use_is_added(@invoices, @decisions, invoice, decisions)
  @decisions += decisions
  @deal.refundable = invoice.title_fees
  @invoices.push(invoice)
}

// The package and its journals, as they are in one month of the contract.
type Deal {
  contract: Contract,
  plan: Plan,
  catalog: Catalog,
  events: ProofOnly<List<Event>>,
  refundable: Amount = 0,  // this year's title fees and charges so far, less its credits
}
  claim @refundable >= 0
  // No year bills a title that the publisher doesn't sell.
  claim every budget in @plan.budgets {
    every title, _ in budget.fees { @catalog.offers(title) }
  }

spec fn Deal.books(self) -> Books {
  Books {
    contract: @contract,
    years: @plan.books(),
    standing: @catalog.standing,
    events: @events,
    refundable: @refundable,
  }
}

fn Deal.new(request: Request) -> Deal fails Problem {
  proved require have_own_ids(request.titles)
  claim if succeeds { identical(result.books(), as_signed(request)) }

  Deal {
    contract: request.contract,
    plan: Plan.new(request.contract, request.titles),
    catalog: Catalog.new(request.titles),
    events: proof_only(request.events),
  }
}

fn Deal.apply_all(
  edit self,
  events: [Event],
  request: ProofOnly<Request>,
) -> (List<Credit>, List<Transfer>) fails Problem {
  proved require identical(@events, request.events) and identical(@contract, request.contract)
  proved require were_prices_given(@plan, request)
  proved require every event in events { @events.has(event) }
  proved require every event in events { event.from.year == @plan.budgets[0].year }
  proved require @has_transfers_or_can_refund_all()
    or every event in events { event.from.month == 1 }

  claim if succeeds { identical(@books(), (old self).books().after_events(events)) }
  claim if succeeds {
    identical(result.0[..], (old self).books().credits_for(events))
  }

  claim if succeeds {
    identical(result.1[..], (old self).books().transfers_for(events))
  }

  claim if succeeds { is_no_worse_but_for(result.1, @plan, old @plan, request) }
  claim if succeeds { were_prices_given(@plan, request) }
  claim if succeeds and (old self).has_transfers_or_can_refund_all() {
    @has_transfers_or_can_refund_all()
  }

  claim if succeeds {
    @refundable
        == old @refundable
          + result.1.sum(transfer => transfer.charge)
          - result.0.sum(credit => credit.amount)
      and every credit in result.0 { events.has(credit.event) and credit.event.from.month > 1 }
  }

  claim if succeeds {
    charge_only_months_held(result.1) and every transfer in result.1 { events.has(transfer.event) }
  }

  claim every title: TitleId {
    @catalog.journals.has(title) == (old @catalog).journals.has(title)
  }

  claim if succeeds {
    every title, _ in @plan.budgets[0].fees {
      (old @plan).budgets[0].fees.has(title)
        or (any event in events { event.change == :merged_into(title) })
        or any transfer in result.1 { transfer.has_joined and transfer.event.title == title }
    }
  }

  claim if succeeds {
    every title: TitleId {
      if ((old @catalog).has_lost(title) or any event in events { event.takes_out(title) })
          and not any event in events { event.brings_back(title) } {
        @catalog.has_lost(title)
      }
    }
  }

  var credits = List<Credit>(), transfers = List<Transfer>()
  for event in events {
    invariant is_no_worse_but_for(transfers, @plan, old @plan, request)
    invariant were_prices_given(@plan, request)
    invariant @refundable
      == old @refundable
        + transfers.sum(transfer => transfer.charge)
        - credits.sum(credit => credit.amount)
    invariant every title, _ in @plan.budgets[0].fees {
      (old @plan).budgets[0].fees.has(title)
        or (any earlier in events { earlier.change == :merged_into(title) })
        or any transfer in transfers { transfer.has_joined and transfer.event.title == title }
    }

    spec before = self
    if @apply(event) is some(credit) { credits.push(credit) }
    proof new_price_is_noted(before, self, event, request)
    if event.change is :transferred_in { transfers.push(@admit(event, request)) }
  }

  (credits, transfers)
}

fn Deal.apply(edit self, event: Event) -> Credit? fails Problem {
  proved require @has_transfers_or_can_refund_all() or event.from.month == 1
  proved require event.from.year == @plan.budgets[0].year

  claim if succeeds {
    identical(@books(), (old self).books().after_change_and_credit(event))
  }

  claim if succeeds { identical(result, (old self).books().credit_for(event)) }
  claim @plan.is_no_worse_than(old @plan)
  claim if succeeds and event.change is :withdrawn | :moved_to(_) | :free | :free_back_to(_) {
    @plan.never_bills(event.title)
  }

  claim if succeeds {
    every title: TitleId {
      @catalog.has_lost(title)
        == (event.takes_out(title)
          or ((old @catalog).has_lost(title) and not event.brings_back(title)))
    }
  }

  // Here only a merger can bring a title into the package.
  claim every title, _ in @plan.budgets[0].fees {
    (old @plan).budgets[0].fees.has(title) or event.change == :merged_into(title)
  }

  // A credit is never for more than the fees that the event took away.
  claim if succeeds and result is some(credit) {
    credit.amount <= (old @plan).budgets[0].spend - @plan.budgets[0].spend
  }

  claim if succeeds { @refundable == old @refundable - (result?.amount else 0) }
  claim if succeeds and event.change is :transferred_in { @catalog.offers(event.title) }

  @catalog.apply(event)
  spend_before = @plan.this_year().spend
  match event.change {
    :withdrawn | :moved_to(_) | :free | :free_back_to(_) => @plan.release(event.title)
    :merged_into(successor) => if @catalog.availability(successor) is :on_offer {
      @plan.merge(event.title, successor)
    } else {
      @plan.release(event.title)
    }
    :repriced_to(price) => @plan.reprice(event.title, price, @contract)
    :arrived | :transferred_in | :renamed_to(_) => {}
  }

  // January's events come before the invoice, so nothing has been paid that could be refunded.
  if event.from.month == 1 { return none }
  lost = money.rest_of_year(Money(spend_before - @plan.this_year().spend), event.from.month)

  // Each credit is rounded on its own, so together they could come to more than a charge.
  amount = Money(min(lost, @refundable))
  @refundable -= amount
  if amount > 0 { Credit { event, amount } } else { none }
}

// The second half of a transfer. The title has just arrived, and joins the package if it fits the
// cap.
fn Deal.admit(edit self, event: Event, request: ProofOnly<Request>) -> Transfer fails Problem {
  proved require were_prices_given(@plan, request)
  proved require @catalog.offers(event.title) and event.from.year == @plan.budgets[0].year

  claim if succeeds {
    identical(@books(), (old self).books().after_transfer(event))
  }

  claim if succeeds { identical(result, (old self).books().transfer_for(event)) }
  claim if succeeds { is_no_worse_but_for([result], @plan, old @plan, request) }
  claim if succeeds { were_prices_given(@plan, request) }
  claim if succeeds { charge_only_months_held([result]) and result.event == event }
  claim if succeeds { @refundable == old @refundable + result.charge }
  claim if succeeds {
    every title, _ in @plan.budgets[0].fees {
      (old @plan).budgets[0].fees.has(title) or (result.has_joined and title == event.title)
    }
  }

  price = @plan.this_year().prices[event.title]
  over_cap_by = @plan.this_year().over_cap_by(event.title)
  if over_cap_by > 0 {
    return Transfer { event, price, has_joined: false, over_cap_by, charge: 0 }
  }

  // Without this step, `is_no_worse_but_for` needs the prover's longer search.
  prove every budget in @plan.budgets {
    budget.books.price_of(event.title)
      <= highest_price(request, event.title, budget.year, event.from.year)
  } by {
    prove were_given(budget.books.prices, request, budget.year, event.from.year)
  }

  @plan.admit(event.title, event.from)

  // A title that joins in January is on that year's invoice instead.
  charge = if event.from.month == 1 { 0 } else { money.rest_of_year(price, event.from.month) }
  @refundable += charge
  Transfer { event, price, has_joined: true, over_cap_by, charge }
}

fn Deal.decide_all(edit self, wishes: [Wish], notices: Notices) -> List<Decision> {
  proved require every wish in wishes { identical(notices.outlook, @books().outlook(wish.year)) }
  claim (old self).books().has_answers(wishes, result)
  claim identical(@books(), (old self).books().after_wishes(wishes))
  claim @plan.budgets[0].allowance_used
    == (old @plan).budgets[0].allowance_used + allowance_granted(result)
  claim @plan.budgets.size == (old @plan).budgets.size and every at in 1..@plan.budgets.size {
    @plan.budgets[at].allowance_used == (old @plan).budgets[at].allowance_used
  }

  claim every at, budget in @plan.budgets {
    budget.allowance == (old @plan).budgets[at].allowance
      and budget.cap_left == (old @plan).budgets[at].cap_left
      and identical(budget.books.prices, (old @plan).budgets[at].books.prices)
      and budget.under_minimum() <= (old @plan).budgets[at].under_minimum()
      and (budget.spend <= (old @plan).budgets[at].spend or has_swaps(wishes))
  }

  claim every decision in result {
    if any title in decision.wish.drop { not @catalog.offers(title) } {
      decision.verdict is :not_in_package(_)
    }
  }

  claim every decision in result {
    if notices.outlook.names_leaving(decision.wish) { decision.verdict is not :granted(_) }
  }

  claim identical(@catalog, old @catalog) and @plan.budgets[0].year == (old @plan).budgets[0].year

  var decisions = List<Decision>()
  for at, wish in wishes {
    invariant identical(@books(), (old self).books().after_wishes(wishes[..at]))
    invariant @plan.budgets.size == (old @plan).budgets.size and every i, budget in @plan.budgets {
      was = (old @plan).budgets[i]
      budget.year == was.year
        and budget.allowance == was.allowance
        and (i == 0 or budget.allowance_used == was.allowance_used)
        and budget.cap_left == was.cap_left
        and identical(budget.books.prices, was.books.prices)
        and budget.under_minimum() <= was.under_minimum()
        and (budget.spend <= was.spend or has_swaps(wishes))
    }

    decisions.push(Decision { wish, verdict: @decide(wish, notices) })
  }

  decisions
}

fn Deal.decide(edit self, wish: Wish, notices: Notices) -> Verdict {
  proved require identical(notices.outlook, @books().outlook(wish.year))
  claim (old self).books().is_answer(wish, result)
  claim identical(@books(), (old self).books().after_wish(wish))

  // A wish to drop a title that has already left uses no allowance.
  claim if any title in wish.drop { not (old @plan).budgets[0].fees.has(title) } {
    result is :not_in_package(_) and identical(self, old self)
  }

  if @obstacle_to(wish) is some(refusal) { return refusal }
  @plan.decide(wish, notices.first_departure(wish))
}

// Finds a title that can't be dropped or added. A swap whose title has already left is refused, and
// not treated as an order, since the desk may have listed several swaps of it as alternatives.
fn Deal.obstacle_to(self, wish: Wish) -> Verdict? {
  package = @plan.this_year().fees
  for title in wish.drop {
    availability = @catalog.availability(title)
    if not package.has(title) { return :not_in_package(Obstacle { title, availability }) }
  }

  for title in wish.add {
    availability = @catalog.availability(title)
    if package.has(title) { return :already_in_package(Obstacle { title, availability }) }
    if availability is not :on_offer { return :not_on_offer(Obstacle { title, availability }) }
  }

  none
}

// One paid month earns the year's volume.
fn Deal.earn_volumes(self, edit rights: Rights) {
  claim every title: TitleId {
    every year: Int {
      rights.owns(title, year)
        == ((old rights).owns(title, year)
          or (year == @plan.budgets[0].year and @plan.budgets[0].fees.has(title)))
    }
  }

  budget = @plan.this_year()
  for title, _ in budget.fees {
    invariant every id: TitleId {
      every year: Int {
        rights.owns(id, year)
          == ((old rights).owns(id, year)
            or (year == budget.year and budget.fees.has(id) and not _rest.has(id)))
      }
    }

    rights.add(title, Span { first: budget.year, last: budget.year })
  }
}

fn Deal.holdings(self, rights: Rights) -> List<Holding> {
  claim every title, _ in @catalog.journals {
    any holding in result { holding.title == title }
  }

  claim every holding in result {
    every year: Int {
      covers(holding.permanent, year) == rights.owns(holding.title, year)
    }
  }

  claim every holding in result { holding.reads_permanent_and_free() }

  var holdings = List<Holding>()
  for title, journal in @catalog.journals {
    permanent = rights.spans(title)
    holdings.push(Holding {
      title,
      name: journal.name,
      former_names: journal.former_names,
      is_in_package: @plan.this_year().fees.has(title),
      availability: journal.availability,
      moved_to: journal.moved_to,
      merged_into: journal.merged_into,
      absorbed: journal.absorbed,
      permanent,
      free: journal.free.spans,
      readable: YearSet.of(permanent + journal.free.spans).spans,
    })
  }

  holdings
}
