// The package and its journals, as they are in one month of the contract.

part proofs/journal_package

import time { YearMonth }
import ./books { YearBooks }
import ./catalog { Catalog }
import ./contract { Contract }
import ./money { Amount, Money }
import ./months { january, month_number }
import ./notices { Notices }
import ./plan { Plan }
import ./promises {
  added_by, allowance_granted, charge_only_months_held, has_swaps, highest_price, joined_in,
}
import ./replay { Books, as_signed, has_transfers }
import ./request { Event, Problem, Request, TitleId, Wish, have_own_ids }
import ./rights { Rights }
import ./statement { Credit, Decision, Holding, Invoice, Transfer }
import ./verdict { Obstacle, Verdict }
import ./years { Span, YearSet, covers }

pub type Package {
  pub readonly contract: Contract,
  pub readonly plan: Plan,
  pub readonly catalog: Catalog,
  pub readonly events: ProofOnly<List<Event>>,
  pub readonly refundable: Amount = 0,  // this year's title fees and charges, less its credits
}
  claim @refundable >= 0
  // No year bills a title that the publisher doesn't sell.
  claim every budget in @plan.budgets {
    every title, _ in budget.fees { @catalog.offers(title) }
  }

pub spec fn Package.books(self) -> Books {
  Books {
    contract: @contract,
    years: @plan.books(),
    standing: @catalog.standing,
    events: @events,
    refundable: @refundable,
  }
}

pub fn Package.new(request: Request) -> Package fails Problem {
  proved require have_own_ids(request.titles)
  claim if succeeds { identical(result.books(), as_signed(request)) }

  Package {
    contract: request.contract,
    plan: Plan.new(request.contract, request.titles),
    catalog: Catalog.new(request.titles),
    events: proof_only(request.events),
  }
}

pub fn Package.start_next_year(edit self) { @plan.start_next_year() }

pub fn Package.apply_all(
  edit self,
  events: [Event],
  request: ProofOnly<Request>,
) -> (List<Credit>, List<Transfer>) fails Problem {
  proved require identical(@events, request.events) and identical(@contract, request.contract)
  proved require were_prices_given(@plan, request)
  proved require every event in events { @events.has(event) }
  proved require every event in events { event.from.year == @plan.budgets[0].year }
  proved require @has_transfers_or_can_refund_all()
    or every event in events { event.from.month == 1 }

  claim if succeeds { identical(@books(), (old self).books().after_events(events)) }
  claim if succeeds {
    identical(result.0[..], (old self).books().credits_for(events))
  }

  claim if succeeds {
    identical(result.1[..], (old self).books().transfers_for(events))
  }

  claim if succeeds { is_no_worse_but_for(result.1, @plan, old @plan, request) }
  claim if succeeds { were_prices_given(@plan, request) }
  claim if succeeds and (old self).has_transfers_or_can_refund_all() {
    @has_transfers_or_can_refund_all()
  }

  claim if succeeds {
    @refundable
        == old @refundable
          + result.1.sum(transfer => transfer.charge)
          - result.0.sum(credit => credit.amount)
      and every credit in result.0 { events.has(credit.event) and credit.event.from.month > 1 }
  }

  claim if succeeds {
    charge_only_months_held(result.1) and every transfer in result.1 { events.has(transfer.event) }
  }

  claim every title: TitleId {
    @catalog.journals.has(title) == (old @catalog).journals.has(title)
  }

  claim if succeeds {
    every title, _ in @plan.budgets[0].fees {
      (old @plan).budgets[0].fees.has(title)
        or (any event in events { event.change == :merged_into(title) })
        or any transfer in result.1 { transfer.has_joined and transfer.event.title == title }
    }
  }

  claim if succeeds {
    every title: TitleId {
      if ((old @catalog).has_lost(title) or any event in events { event.takes_out(title) })
          and not any event in events { event.brings_back(title) } {
        @catalog.has_lost(title)
      }
    }
  }

  var credits = List<Credit>(), transfers = List<Transfer>()
  for event in events {
    invariant is_no_worse_but_for(transfers, @plan, old @plan, request)
    invariant were_prices_given(@plan, request)
    invariant @refundable
      == old @refundable
        + transfers.sum(transfer => transfer.charge)
        - credits.sum(credit => credit.amount)
    invariant every title, _ in @plan.budgets[0].fees {
      (old @plan).budgets[0].fees.has(title)
        or (any earlier in events { earlier.change == :merged_into(title) })
        or any transfer in transfers { transfer.has_joined and transfer.event.title == title }
    }

    Outcome { credit, transfer } = @apply(event, request)
    if take credit is some(earned) { credits.push(earned) }
    if take transfer is some(tried) { transfers.push(tried) }
  }

  (credits, transfers)
}

// What an event adds to the statement.
data Outcome { credit: Credit? = none, transfer: Transfer? = none }

fn Package.apply(edit self, event: Event, request: ProofOnly<Request>) -> Outcome fails Problem {
  spec before = old self
  spec is_transfer = event.change is :transferred_in

  proved require identical(@contract, request.contract) and request.events.has(event)
  proved require were_prices_given(@plan, request)
  proved require @has_transfers_or_can_refund_all() or event.from.month == 1
  proved require event.from.year == @plan.budgets[0].year

  // The books, the credit and the transfer are the replay's.
  claim if succeeds { identical(@books(), before.books().after_event(event)) }
  claim if succeeds { identical(result.credit, before.books().credit_for(event)) }
  claim if succeeds {
    if result.transfer is some(transfer) {
      is_transfer
        and identical(transfer, before.books().after_change_and_credit(event).transfer_for(event))
    } else {
      not is_transfer
    }
  }

  // Only a transfer costs us anything.
  claim is_transfer or @plan.is_no_worse_than(before.plan)
  claim if succeeds and result.transfer is some(transfer) {
    is_no_worse_but_for([transfer], @plan, before.plan, request)
      and charge_only_months_held([transfer])
      and transfer.event == event
  }

  claim if succeeds { were_prices_given(@plan, request) }

  // A credit is never for more than the fees that the event took away.
  claim if succeeds and result.credit is some(credit) {
    credit.amount <= before.plan.budgets[0].spend - @plan.budgets[0].spend
  }

  claim if succeeds {
    @refundable
      == before.refundable + (result.transfer?.charge else 0) - (result.credit?.amount else 0)
  }

  // A title that's taken out is off the bill, and only a merger or a transfer brings one in.
  claim if succeeds and event.change is :withdrawn | :moved_to(_) | :free | :free_back_to(_) {
    @plan.never_bills(event.title)
  }

  claim every title, _ in @plan.budgets[0].fees {
    before.plan.budgets[0].fees.has(title)
      or event.change == :merged_into(title)
      or (is_transfer and title == event.title and (fails or result.transfer?.has_joined == true))
  }

  claim if succeeds and is_transfer { @catalog.offers(event.title) }
  claim if succeeds {
    every title: TitleId {
      @catalog.has_lost(title)
        == (event.takes_out(title)
          or (before.catalog.has_lost(title) and not event.brings_back(title)))
    }
  }

  @catalog.apply(event)
  spend_before = @plan.this_year().spend
  match event.change {
    :withdrawn | :moved_to(_) | :free | :free_back_to(_) => @plan.release(event.title)
    :merged_into(successor) => if @catalog.availability(successor) is :on_offer {
      @plan.merge(event.title, successor)
    } else {
      @plan.release(event.title)
    }
    :repriced_to(price) => @plan.reprice(event.title, price, @contract)
    :transferred_in => return Outcome { transfer: @admit(event, request) }
    :arrived | :renamed_to(_) => {}
  }

  credit = @refund(event, spend_before - @plan.this_year().spend)
  proof new_price_is_noted(before, self, event, request)
  Outcome { credit }
}

// `saving` is what the event took off the whole of this year's fees.
fn Package.refund(edit self, event: Event, saving: Amount) -> Credit? {
  // January's events come before the invoice, so nothing has been paid that could be refunded.
  if event.from.month == 1 { return none }
  lost = money.rest_of_year(Money(saving), event.from.month)

  // Each credit is rounded on its own, so together they could come to more than a charge.
  amount = Money(min(lost, @refundable))
  @refundable -= amount
  if amount > 0 { Credit { event, amount } } else { none }
}

// A title that has transferred to this publisher joins the package if it fits the cap.
fn Package.admit(edit self, event: Event, request: ProofOnly<Request>) -> Transfer fails Problem {
  proved require were_prices_given(@plan, request)
  proved require @catalog.offers(event.title) and event.from.year == @plan.budgets[0].year

  claim if succeeds {
    identical(@books(), (old self).books().after_transfer(event))
  }

  claim if succeeds { identical(result, (old self).books().transfer_for(event)) }
  claim if succeeds { is_no_worse_but_for([result], @plan, old @plan, request) }
  claim if succeeds { were_prices_given(@plan, request) }
  claim if succeeds { charge_only_months_held([result]) and result.event == event }
  claim if succeeds { @refundable == old @refundable + result.charge }
  claim if succeeds {
    every title, _ in @plan.budgets[0].fees {
      (old @plan).budgets[0].fees.has(title) or (result.has_joined and title == event.title)
    }
  }

  price = @plan.this_year().prices[event.title]
  over_cap_by = @plan.this_year().over_cap_by(event.title)
  if over_cap_by > 0 {
    return Transfer { event, price, has_joined: false, over_cap_by, charge: 0 }
  }

  // Without this step, `is_no_worse_but_for` needs the prover's longer search.
  prove every budget in @plan.budgets {
    budget.books.price_of(event.title)
      <= highest_price(request, event.title, budget.year, event.from.year)
  } by {
    prove were_given(budget.books.prices, request, budget.year, event.from.year)
  }

  @plan.admit(event.title, event.from)

  // A title that joins in January is on that year's invoice instead.
  charge = if event.from.month == 1 { 0 } else { money.rest_of_year(price, event.from.month) }
  @refundable += charge
  Transfer { event, price, has_joined: true, over_cap_by, charge }
}

pub fn Package.decide_all(edit self, wishes: [Wish], notices: Notices) -> List<Decision> {
  proved require every wish in wishes { identical(notices.outlook, @books().outlook(wish.year)) }
  claim (old self).books().has_answers(wishes, result)
  claim identical(@books(), (old self).books().after_wishes(wishes))
  claim @plan.budgets[0].allowance_used
    == (old @plan).budgets[0].allowance_used + allowance_granted(result)
  claim @plan.keeps_terms_after_wishes(old @plan, has_swaps(wishes))

  claim every decision in result {
    if any title in decision.wish.drop { not @catalog.offers(title) } {
      decision.verdict is :not_in_package(_)
    }
  }

  claim every decision in result {
    if notices.outlook.names_leaving(decision.wish) { decision.verdict is not :granted(_) }
  }

  claim identical(@catalog, old @catalog)

  var decisions = List<Decision>()
  for at, wish in wishes {
    invariant identical(@books(), (old self).books().after_wishes(wishes[..at]))
    invariant @plan.keeps_terms_after_wishes(old @plan, has_swaps(wishes))

    decisions.push(Decision { wish, verdict: @decide(wish, notices) })
  }

  decisions
}

fn Package.decide(edit self, wish: Wish, notices: Notices) -> Verdict {
  proved require identical(notices.outlook, @books().outlook(wish.year))
  claim (old self).books().is_answer(wish, result)
  claim identical(@books(), (old self).books().after_wish(wish))
  claim @plan.keeps_terms_after_wishes(old @plan, has_swap: wish.add.size > 0)

  // A wish to drop a title that has already left uses no allowance.
  claim if any title in wish.drop { not (old @plan).budgets[0].fees.has(title) } {
    result is :not_in_package(_) and identical(self, old self)
  }

  if @obstacle_to(wish) is some(refusal) { return refusal }
  @plan.decide(wish, notices.first_departure(wish))
}

// Finds a title that can't be dropped or added. A swap whose title has already left is refused, and
// not treated as an order, since the desk may have listed several swaps of it as alternatives.
fn Package.obstacle_to(self, wish: Wish) -> Verdict? {
  fees = @plan.this_year().fees
  for title in wish.drop {
    availability = @catalog.availability(title)
    if not fees.has(title) { return :not_in_package(Obstacle { title, availability }) }
  }

  for title in wish.add {
    availability = @catalog.availability(title)
    if fees.has(title) { return :already_in_package(Obstacle { title, availability }) }
    if availability is not :on_offer { return :not_on_offer(Obstacle { title, availability }) }
  }

  none
}

// Writes this year's invoice. Its title fees are what the year's credits can be paid from.
pub fn Package.bill(edit self, as_of: YearMonth) -> Invoice {
  invoice = Invoice.of(@plan.this_year(), as_of)
  @refundable = invoice.title_fees
  invoice
}

// One paid month earns the year's volume.
pub fn Package.earn_volumes(self, edit rights: Rights) {
  claim every title: TitleId {
    every year: Int {
      rights.owns(title, year)
        == ((old rights).owns(title, year)
          or (year == @plan.budgets[0].year and @plan.budgets[0].fees.has(title)))
    }
  }

  budget = @plan.this_year()
  for title, _ in budget.fees {
    invariant every id: TitleId {
      every year: Int {
        rights.owns(id, year)
          == ((old rights).owns(id, year)
            or (year == budget.year and budget.fees.has(id) and not _rest.has(id)))
      }
    }

    rights.add(title, Span { first: budget.year, last: budget.year })
  }
}

pub fn Package.open_free_volumes(edit self) {
  claim identical(self, Package { ..old self, catalog: @catalog })
  claim identical(@catalog.standing, (old @catalog).standing)

  @catalog.open_free_volumes(@plan.this_year().year)
}

pub fn Package.holdings(self, rights: Rights) -> List<Holding> {
  claim every title, _ in @catalog.journals {
    any holding in result { holding.title == title }
  }

  claim every holding in result {
    every year: Int {
      covers(holding.permanent, year) == rights.owns(holding.title, year)
    }
  }

  claim every holding in result { holding.reads_permanent_and_free() }

  var holdings = List<Holding>()
  for title, journal in @catalog.journals {
    permanent = rights.spans(title)
    holdings.push(Holding {
      title,
      name: journal.name,
      former_names: journal.former_names,
      is_in_package: @plan.this_year().fees.has(title),
      availability: journal.availability,
      moved_to: journal.moved_to,
      merged_into: journal.merged_into,
      absorbed: journal.absorbed,
      permanent,
      free: journal.free.spans,
      readable: YearSet.of(permanent + journal.free.spans).spans,
    })
  }

  holdings
}
