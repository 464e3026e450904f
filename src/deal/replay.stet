// The whole contract, replayed by the plain rules. It lets a claim speak of the package that a wish
// was tried on, which the statement doesn't show. None of this runs.

part proofs/replay

import time { YearMonth }
import ./books { YearBooks, after_grant, after_joining, are_shortfalls, new_price_in, signed_year }
import ./catalog { Availability }
import ./contract { Contract }
import ./money { Amount, Money, twelfths }
import ./months { first_month_of, january, month_number }
import ./outlook { Outlook }
import ./request { Event, Request, Title, TitleId, Wish, have_own_ids }
import ./statement { Credit, Decision, Invoice, Transfer }
import ./verdict { Verdict }

pub spec data Books {
  contract: Contract,
  years: List<YearBooks>,  // this year, and those to come
  standing: Standing,
  events: List<Event>,  // those of the whole contract, since some are known in advance
  refundable: Amount,   // what's been paid for this year's titles, and not yet credited
}

pub type Standing = SpecMap<TitleId, Availability>

// Each decision belongs to the year of one of the invoices.
pub spec fn are_renewals(invoices: [Invoice], decisions: [Decision], request: Request) -> Bool {
  (every invoice in invoices { is_renewal(invoice, decisions, request) })
    and every decision in decisions {
      any invoice in invoices { invoice.year == decision.wish.year }
    }
}

// The invoice and its year's decisions are the ones that the rules give.
pub spec fn is_renewal(invoice: Invoice, decisions: [Decision], request: Request) -> Bool {
  opaque
  wishes = wishes_in(request, invoice.year)
  books = before_wishes(request, january(invoice.year))
  books.has_answers(wishes, decisions.filter(decision => decision.wish.year == invoice.year))
    and books.after_wishes(wishes).years.first() is some(year)
    and is_invoice_for(invoice, year)
}

pub spec fn is_invoice_for(invoice: Invoice, books: YearBooks) -> Bool {
  invoice.title_fees == books.spend
    and invoice.minimum_spend == books.minimum
    and invoice.allowance == books.allowance
    and invoice.allowance_used == books.allowance_used
    and (every title: TitleId { invoice.bills(title) == books.fees.has(title) })
    and every line in invoice.lines { books.fees.get(line.title) == line.fee }
}

// Each wish is answered in its turn, from what the wishes before it have left.
pub spec fn Books.has_answers(self, wishes: [Wish], decisions: [Decision]) -> Bool {
  decisions.size == wishes.size and every at, wish in wishes {
    decisions[at].wish == wish
      and @after_wishes(wishes[..at]).is_answer(wish, decisions[at].verdict)
  }
}

// A wish has just one kind of answer, except that if several titles can't be added, any may be
// named.
pub spec fn Books.is_answer(self, wish: Wish, verdict: Verdict) -> Bool {
  match verdict {
    :not_in_package(obstacle) => wish.drop.has(obstacle.title) and not @holds(obstacle.title)
    :already_in_package(obstacle) =>
      @can_drop(wish) and wish.add.has(obstacle.title) and @holds(obstacle.title)
    :not_on_offer(obstacle) =>
      @can_drop(wish) and wish.add.has(obstacle.title) and not @offers(obstacle.title)
    :below_minimum(breach) => @can_exchange(wish)
      and @is_breached_by(wish)
      and are_shortfalls(breach.shortfalls, @years, wish)
    :leaving(departure) => @can_exchange(wish)
      and not @is_breached_by(wish)
      and @outlook(wish.year).is_first_departure(departure, wish)
    :over_allowance(excess) => @can_exchange(wish)
      and not @is_breached_by(wish)
      and not @outlook(wish.year).names_leaving(wish)
      and excess.needed == @allowance_needed(wish)
      and excess.left == @allowance_left()
      and excess.needed > excess.left
    :granted(grant) => @allows(wish) and grant.allowance_used == @allowance_needed(wish)
  }
}

pub spec fn Books.outlook(self, year: Int) -> Outlook {
  Outlook { year, events: @events, standing: @standing }
}

spec fn Books.allows(self, wish: Wish) -> Bool {
  @can_exchange(wish)
    and not @is_breached_by(wish)
    and not @outlook(wish.year).names_leaving(wish)
    and @allowance_needed(wish) <= @allowance_left()
}

spec fn Books.holds(self, title: TitleId) -> Bool {
  @years.first() is some(year) and year.fees.has(title)
}

spec fn Books.offers(self, title: TitleId) -> Bool { @standing.get(title) == :on_offer }

spec fn Books.can_drop(self, wish: Wish) -> Bool {
  every title in wish.drop { @holds(title) }
}

spec fn Books.can_exchange(self, wish: Wish) -> Bool {
  @can_drop(wish) and every title in wish.add { @offers(title) and not @holds(title) }
}

spec fn Books.is_breached_by(self, wish: Wish) -> Bool {
  any year in @years { year.is_breached_by(wish) }
}

spec fn Books.allowance_needed(self, wish: Wish) -> Amount {
  if @years.first() is some(year) { max(year.spend - year.spend_after(wish), 0) } else { 0 }
}

spec fn Books.allowance_left(self) -> Amount {
  if @years.first() is some(year) { year.allowance - year.allowance_used } else { 0 }
}

// A refused wish changes nothing.
pub spec fn Books.after_wish(self, wish: Wish) -> Books {
  if @allows(wish) { Books { ..self, years: after_grant(@years, wish) } } else { self }
}

pub spec fn Books.after_wishes(self, wishes: [Wish]) -> Books {
  claim identical(result.events, @events)

  last = wishes.last() else return self
  @after_wishes(wishes[..wishes.size - 1]).after_wish(last)
}

// January's invoice is paid.
pub spec fn Books.billed(self) -> Books { Books { ..self, refundable: @spend() } }

// Here a title that transfers in only arrives.
spec fn Books.after_change(self, event: Event) -> Books {
  standing = standing_after(@standing, event)
  years = if event.change is :merged_into(successor) and standing.get(successor) == :on_offer {
    @years.map(year => year.after_merger(event.title, successor))
  } else if event.change is :repriced_to(price) {
    @years.map(year => {
      year.after_repricing(event.title, new_price_in(year.year, price, event.from.year, @contract))
    })
  } else if event.takes_out(event.title) {
    @years.map(year => year.after_exit(event.title))
  } else {
    @years
  }

  Books { ..self, years, standing }
}

// The event is applied, and its credit comes off what's refundable.
pub spec fn Books.after_change_and_credit(self, event: Event) -> Books {
  credited = @credit_for(event)?.amount else 0
  Books { ..@after_change(event), refundable: @refundable - credited }
}

pub spec fn Books.after_transfer(self, event: Event) -> Books {
  transfer = @transfer_for(event)
  if not transfer.has_joined { return self }
  Books {
    ..self,
    years: after_joining(@years, event.title, event.from),
    refundable: @refundable + transfer.charge,
  }
}

pub spec fn Books.after_event(self, event: Event) -> Books {
  books = @after_change_and_credit(event)
  if event.change is :transferred_in { books.after_transfer(event) } else { books }
}

pub spec fn Books.after_events(self, events: [Event]) -> Books {
  claim identical(result.events, @events)

  last = events.last() else return self
  @after_events(events[..events.size - 1]).after_event(last)
}

spec fn Books.spend(self) -> Amount {
  if @years.first() is some(year) { year.spend } else { 0 }
}

// What an event takes off a year that's already billed comes back, for the months that are left.
// It's only ever cut to fit in a deal that has a transfer.
pub spec fn Books.credit_for(self, event: Event) -> Credit? {
  earned = twelfths(@spend() - @after_change(event).spend(), 13 - event.from.month)
  amount = try Money.of(if has_transfers(@events) { min(earned, @refundable) } else { earned })
  if event.from.month > 1 and amount > 0 { Credit { event, amount } } else { none }
}

pub spec fn Books.credits_for(self, events: [Event]) -> [Credit] {
  last = events.last() else return []
  earlier = events[..events.size - 1]
  credits = @credits_for(earlier)
  if @after_events(earlier).credit_for(last) is some(credit) { credits + [credit] } else { credits }
}

pub spec fn has_transfers(events: [Event]) -> Bool {
  any event in events { event.change is :transferred_in }
}

// A title joins if its whole price fits what's left of the cap.
pub spec fn Books.transfer_for(self, event: Event) -> Transfer {
  price = @years.first()?.price_of(event.title) else 0
  if @years.first() is some(year) and year.cap_left is some(left) and price > left {
    over_cap_by = Money.of(price - left) else 0
    return Transfer { event, price, has_joined: false, over_cap_by, charge: 0 }
  }

  months = if event.from.month == 1 { 0 } else { 13 - event.from.month }
  charge = Money.of(twelfths(price, months)) else 0
  Transfer { event, price, has_joined: true, over_cap_by: 0, charge }
}

pub spec fn Books.transfers_for(self, events: [Event]) -> [Transfer] {
  last = events.last() else return []
  earlier = events[..events.size - 1]
  if last.change is not :transferred_in { return @transfers_for(earlier) }
  @transfers_for(earlier)
    + [@after_events(earlier).after_change_and_credit(last).transfer_for(last)]
}

pub spec fn standing_after(standing: Standing, event: Event) -> Standing {
  match event.change {
    :withdrawn => standing.with_entry(event.title, :withdrawn)
    :moved_to(_) => standing.with_entry(event.title, :elsewhere)
    :arrived | :transferred_in => standing.with_entry(event.title, :on_offer)
    :free | :free_back_to(_) => standing.with_entry(event.title, :free)
    :renamed_to(_) | :repriced_to(_) => standing
    :merged_into(successor) => if standing.get(successor) == :upcoming {
      standing.with_entry(successor, :on_offer).with_entry(event.title, :merged)
    } else {
      standing.with_entry(event.title, :merged)
    }
  }
}

pub spec fn standing_at_start(titles: [Title]) -> Standing {
  claim every id, _ in result {
    any title in titles { title.id == id }
  }

  claim if have_own_ids(titles) {
    every title in titles { result.get(title.id) == first_standing(title) }
  }

  last = titles.last() else return SpecMap<TitleId, Availability>()
  standing_at_start(titles[..titles.size - 1]).with_entry(last.id, first_standing(last))
}

spec fn first_standing(title: Title) -> Availability {
  match title.status {
    :subscribed | :offered => :on_offer
    :upcoming => :upcoming
    :elsewhere => :elsewhere
  }
}

pub spec fn as_signed(request: Request) -> Books {
  opaque
  years = request.contract.years
  Books {
    contract: request.contract,
    years: range_list(0, years.size).map(at => signed_year(years, at, request.titles)),
    standing: standing_at_start(request.titles),
    events: request.events,
    refundable: 0,
  }
}

pub spec fn after_month(request: Request, month: Int) -> Books {
  opaque

  claim identical(result.events, request.events)
  decreases (max(month - first_month_of(request) + 1, 0), 1)

  if month < first_month_of(request) { return as_signed(request) }
  books = before_wishes(request, month)
  if month % 12 == 0 { books.after_wishes(wishes_in(request, month / 12)).billed() } else { books }
}

pub spec fn before_wishes(request: Request, month: Int) -> Books {
  opaque

  claim identical(result.events, request.events)
  decreases (max(month - first_month_of(request) + 1, 0), 0)

  if month < first_month_of(request) { return as_signed(request) }
  books = after_month(request, month - 1).carried_into(request, month)
  books.after_events(events_in(request.events, month))
}

// A month's new prices come before its other events. Each kind keeps the order that it's listed in.
pub spec fn events_in(events: [Event], month: Int) -> [Event] {
  opaque

  claim every event in result { events.has(event) and month_number(event.from) == month }
  claim every event in events {
    if month_number(event.from) == month { result.has(event) }
  }

  of_kind(events, month, is_new_price: true) + of_kind(events, month, is_new_price: false)
}

spec fn of_kind(events: [Event], month: Int, is_new_price: Bool) -> [Event] {
  events.filter(event => is_of_kind(event, month, is_new_price))
}

spec fn is_of_kind(event: Event, month: Int, is_new_price: Bool) -> Bool {
  month_number(event.from) == month and (event.change is :repriced_to(_)) == is_new_price
}

pub spec fn Books.carried_into(self, request: Request, month: Int) -> Books {
  is_new_year = month % 12 == 0 and month > first_month_of(request) and @years.size > 1
  if is_new_year { Books { ..self, years: @years[1..] } } else { self }
}

// The credits of every month up to and including this one, in order.
pub spec fn credits_until(request: Request, month: Int) -> [Credit] {
  opaque

  decreases max(month - first_month_of(request) + 1, 0)

  if month < first_month_of(request) { return [] }
  earlier = credits_until(request, month - 1)
  if month % 12 == 0 { return earlier }
  events = events_in(request.events, month)
  earlier + after_month(request, month - 1).credits_for(events)
}

// The transfers of every month up to and including this one, in order.
pub spec fn transfers_until(request: Request, month: Int) -> [Transfer] {
  opaque

  decreases max(month - first_month_of(request) + 1, 0)

  if month < first_month_of(request) { return [] }
  books = after_month(request, month - 1).carried_into(request, month)
  events = events_in(request.events, month)
  transfers_until(request, month - 1) + books.transfers_for(events)
}

pub spec fn wishes_in(request: Request, year: Int) -> [Wish] {
  request.wishes.filter(wish => wish.year == year)
}
