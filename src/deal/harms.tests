// What must never happen to a library, whatever the rules say.

import random
import ./deal { adjust }
import ./random_deals { random_deal }
import ./request { Change, Event, Request, Title }
import ./samples { month }
import ./statement { Invoice, Statement }

fn deal_from(seed: u64) -> Request {
  var rng = random.new(seed)
  random_deal(edit rng)
}

fn as_they_happen(events: [Event]) -> List<Event> {
  events.sorted_by(event => (event.from, event.change is not :repriced_to(_)))
}

test "a year's credits are never more than its titles' fees and its charges" (seed: u64) {
  statement = adjust(deal_from(seed))
  for invoice in statement.invoices {
    credits = statement.credits.filter(credit => credit.event.from.year == invoice.year)
    transfers = statement.transfers.filter(tried => tried.event.from.year == invoice.year)
    expect credits.sum(credit => credit.amount)
      <= invoice.title_fees + transfers.sum(tried => tried.charge)
  }
}

// The same deal, except that the chosen transfers only arrive.
fn declining(request: Request, is_chosen: fn(Event) -> Bool) -> Request {
  events = request.events.map(event => {
    if event.change is :transferred_in and is_chosen(event) {
      Event { ..event, change: :arrived }
    } else {
      event
    }
  })

  Request { ..request, events }
}

test "the publisher's other events raise no invoice, and change no allowance" (seed: u64) {
  request = Request { ..declining(deal_from(seed), _ => true), wishes: [] }
  undisturbed = adjust(Request { ..request, events: [] }).invoices
  for at, invoice in adjust(request).invoices {
    expect invoice.total <= undisturbed[at].total
    expect invoice.allowance == undisturbed[at].allowance and invoice.allowance_used == 0
  }
}

test "a transfer changes no earlier month's invoice, and no allowance" (seed: u64) {
  request = deal_from(seed)
  invoices = adjust(request).invoices
  for at, invoice in invoices {
    without = adjust(declining(request, event => event.from > month("{invoice.year}-01"))).invoices
    expect without[..=at] == invoices[..=at]
    expect without.map(other => other.allowance) == invoices.map(other => other.allowance)
  }
}

test "a transfer makes no room under a minimum that was signed" (seed: u64) {
  var request = deal_from(seed)
  if each(false, true) {
    // This minimum falls to 0 when almost any title leaves.
    for edit terms in request.contract.years { terms.minimum_spend = 0.01 }
  }

  events = as_they_happen(request.events)
  for turn, event in events {
    if event.change is not :transferred_in { continue }
    wishes = request.wishes.filter(wish => month("{wish.year}-01") < event.from)
    before = adjust(Request { ..request, wishes, events: events[..turn] }).invoices
    after = adjust(Request { ..request, wishes, events: events[..=turn] }).invoices
    for at, terms in request.contract.years {
      if terms.minimum_spend == 0 {
        expect after[at].minimum_spend == 0
      } else {
        expect after[at].title_fees - after[at].minimum_spend
          == before[at].title_fees - before[at].minimum_spend
      }
    }
  }
}

test "transfers that don't join cost no more than arrivals" (seed: u64) {
  var request = deal_from(seed)
  for edit terms in request.contract.years { terms.transfer_cap = :amount(0) }
  for edit title in request.titles { title.price += 0.01 }
  for edit event in request.events {
    if event.change is :repriced_to(price) { event.change = :repriced_to(price + 0.01) }
  }

  expect Statement { ..adjust(request), transfers: [] } == adjust(declining(request, _ => true))
}

test "a new price changes no earlier year's invoice, and no allowance" (seed: u64) {
  request = deal_from(seed)
  invoices = adjust(request).invoices
  for at, invoice in invoices {
    events = request.events.filter(event => {
      event.change is not :repriced_to(_) or event.from.year <= invoice.year
    })

    without = adjust(Request { ..request, events }).invoices
    expect without[..=at] == invoices[..=at]
    expect without.map(other => other.allowance) == invoices.map(other => other.allowance)
  }
}

test "a new price raises no fee of the package that we have, and takes nothing from it" (
  seed: u64,
) {
  request = deal_from(seed)
  events = as_they_happen(request.events)
  for turn, event in events {
    if event.change is not :repriced_to(_) { continue }
    wishes = request.wishes.filter(wish => wish.year < event.from.year)
    before = adjust(Request { ..request, wishes, events: events[..turn] })
    after = adjust(Request { ..request, wishes, events: events[..=turn] })
    expect Statement { ..after, invoices: before.invoices, future_fees: before.future_fees }
      == before
    for at, invoice in after.invoices {
      was = before.invoices[at]
      expect invoice.total <= was.total and invoice.allowance_used == was.allowance_used
      expect invoice.lines.map(line => line.title) == was.lines.map(line => line.title)
      for row, line in invoice.lines { expect line.fee <= was.lines[row].fee }
    }
  }
}

test "where a new price is listed changes no answer" (seed: u64) {
  var rng = random.new(seed)
  request = random_deal(edit rng)
  var events = request.events.filter(event => event.change is not :repriced_to(_))
  for event in request.events {
    if event.change is :repriced_to(_) { events.insert(rng.below(events.size + 1), event) }
  }

  expect adjust(Request { ..request, events }) == adjust(request)
}

test "no title is billed more than the new price that it was given for that year" (seed: u64) {
  request = deal_from(seed)
  for invoice in adjust(request).invoices {
    for line in invoice.lines {
      latest = request.events.last_where(event => {
        event.title == line.title
          and event.from.year == invoice.year
          and event.change is :repriced_to(_)
      })

      if latest?.change is some(:repriced_to(price)) { expect line.fee <= price }
    }
  }
}

fn with_mergers_as(change: Change, request: Request) -> Request {
  events = request.events.map(event => {
    if event.change is :merged_into(_) { Event { ..event, change } } else { event }
  })

  Request { ..request, events }
}

test "a title that leaves by a merger costs us no more than one that simply moves" (seed: u64) {
  var request = deal_from(seed)
  request.titles.push(Title { id: "gone", name: "Gone", price: 100, status: :offered })
  exit: Change = each(:withdrawn, :moved_to("Other Press"))
  request.events.insert(0, Event { from: month("2025-01"), title: "gone", change: exit })

  merged = adjust(with_mergers_as(:merged_into("gone"), request))
  moved = adjust(with_mergers_as(:moved_to("Other Press"), request))
  expect merged.invoices == moved.invoices and merged.total_credits == moved.total_credits

  // The answers differ only in the status that they give for a title that has already left.
  expect "{merged.decisions}".replace("merged", "elsewhere") == "{moved.decisions}"
}

test "no wish or event causes a top-up" (seed: u64) {
  request = deal_from(seed)
  as_signed = adjust(Request { ..request, events: [], wishes: [] }).invoices
  for at, invoice in adjust(request).invoices { expect invoice.top_up <= as_signed[at].top_up }
}

fn was_foretold(event: Event) -> Bool { event.announced is some(told) and told <= month("2026-01") }

// A departure or a merger that the desk knew of when it renewed for 2026 isn't later news, and nor
// is such an arrival of that merger's successor.
fn known_events(request: Request) -> List<Event> {
  foretold = request.events.filter(was_foretold)
  var known = List<Event>()
  for event in request.events {
    is_exit = event.change is :withdrawn | :moved_to(_) | :merged_into(_)
    is_awaited = event.change is :arrived | :transferred_in
      and foretold.any(other => other.change == :merged_into(event.title))
    if event.from <= request.as_of or (was_foretold(event) and is_exit) {
      known.push(event)
    } else if was_foretold(event) and is_awaited {
      // Only an absent title can arrive, and its own departure may have been left out.
      known.push(Event { from: event.from, title: event.title, change: :withdrawn })
      known.push(event)
    }
  }

  known
}

test "later news never changes a paid invoice, or what could be read" (seed: u64) {
  request = Request { ..deal_from(seed), as_of: month("2026-02") }
  then = adjust(Request {
    ..request,
    events: known_events(request),
    wishes: request.wishes.filter(wish => wish.year <= 2026),
  })

  now = adjust(request)
  expect now.invoices.first_items(2) == then.invoices.first_items(2)
  expect now.holdings == then.holdings
}

test "a refused wish might as well not have been made" (seed: u64) {
  request = deal_from(seed)
  statement = adjust(request)
  granted = statement.decisions.filter(decision => decision.verdict is :granted(_))
  without = adjust(Request { ..request, wishes: granted.map(decision => decision.wish) })
  expect without.invoices == statement.invoices
  expect without.holdings_at_end == statement.holdings_at_end
}

// Blanks what's allowed to depend on `as_of`.
fn undated(statement: Statement) -> Statement {
  Statement {
    ..statement,
    as_of: month("2025-01"),
    future_fees: 0,
    future_charges: 0,
    invoices: statement.invoices.map(invoice => Invoice { ..invoice, is_paid: false }),
    holdings: [],
  }
}

test "no amount, credit, answer or final holding depends on the month asked for" (seed: u64) {
  request = deal_from(seed)
  expected = undated(adjust(request))
  for as_of in ["0000-01", "2024-12", "2025-01", "2026-01", "2026-07", "2029-01", "9999-12"] {
    expect undated(adjust(Request { ..request, as_of: month(as_of) })) == expected
  }
}
