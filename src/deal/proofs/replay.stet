// What the replay doesn't depend on: the month that's asked for, the new prices of later months,
// and where a new price is listed among the other kinds of event.

part of replay

// The replay is the same whatever month is asked for, and so are the figures that it gives.
pub proof fn as_of_is_ignored(request: Request, as_of: YearMonth, month: Int) {
  spec other = Request { ..request, as_of }

  claim identical(before_wishes(other, month), before_wishes(request, month))
  claim identical(after_month(other, month), after_month(request, month))
  claim identical(credits_until(other, month), credits_until(request, month))
  claim identical(transfers_until(other, month), transfers_until(request, month))

  // The two deals have the same events in every month.
  replays_agree(request, other, month)
}

// `known` is the same deal, without the new prices that come after the month `until`.
pub proof fn later_prices_are_ignored(request: Request, known: Request, until: Int, month: Int) {
  require identical(known, Request { ..request, events: known.events })
  require identical(
    known.events[..],
    request.events.filter(event => is_no_later_price(event, until)),
  )
  require month <= until

  claim identical(after_month(known, month), Books {
    ..after_month(request, month),
    events: known.events,
  })

  prove every past: Int {
    if past <= until {
      identical(events_in(known.events, past), events_in(request.events, past))
    }
  } by {
    other_months_are_ignored(request.events, past, event => is_no_later_price(event, until))
  }

  replays_agree(request, known, month)
}

// `moved` is the same deal, with its new prices listed elsewhere among the other events.
pub proof fn place_of_prices_is_ignored(request: Request, moved: Request, month: Int) {
  require identical(moved, Request { ..request, events: moved.events })
  require is_relisting(moved.events, request.events)

  claim identical(after_month(moved, month), Books {
    ..after_month(request, month),
    events: moved.events,
  })

  prove every past: Int {
    identical(events_in(moved.events, past), events_in(request.events, past))
  } by {
    listings_agree(moved.events, request.events, past)
  }

  replays_agree(request, moved, month)
}

// The induction behind all three. Two deals that differ only in `as_of` and their new prices are
// replayed alike, for as long as each month has the same events in both.
proof fn replays_agree(request: Request, other: Request, month: Int) {
  spec events = other.events

  require identical(other, Request { ..request, as_of: other.as_of, events })
  require differ_only_in_prices(events, request.events)
  require every past: Int {
    if past <= month {
      identical(events_in(events, past), events_in(request.events, past))
    }
  }

  claim identical(before_wishes(other, month), Books { ..before_wishes(request, month), events })
  claim identical(after_month(other, month), Books { ..after_month(request, month), events })
  claim identical(credits_until(other, month), credits_until(request, month))
  claim identical(transfers_until(other, month), transfers_until(request, month))

  decreases max(month - first_month_of(request) + 1, 0)

  if month >= first_month_of(request) {
    replays_agree(request, other, month - 1)
    spec books = after_month(request, month - 1).carried_into(request, month)
    spec news = events_in(request.events, month)
    events_agree(books, events, news)
    wishes_agree(books.after_events(news), events, wishes_in(request, month / 12))
  }
}

spec fn is_relisting(moved: [Event], events: [Event]) -> Bool {
  identical(new_prices(moved), new_prices(events))
    and identical(other_events(moved), other_events(events))
}

spec fn new_prices(events: [Event]) -> [Event] {
  events.filter(event => event.change is :repriced_to(_))
}

spec fn other_events(events: [Event]) -> [Event] {
  events.filter(event => event.change is not :repriced_to(_))
}

spec fn differ_only_in_prices(events: [Event], others: [Event]) -> Bool {
  (every event in events { event.change is :repriced_to(_) or others.has(event) })
    and every event in others { event.change is :repriced_to(_) or events.has(event) }
}

spec fn is_no_later_price(event: Event, until: Int) -> Bool {
  event.change is not :repriced_to(_) or month_number(event.from) <= until
}

// Leaving out some events of other months doesn't change this month's.
pub proof fn other_months_are_ignored(events: [Event], month: Int, is_kept: fn(Event) -> Bool) {
  require every event in events {
    if month_number(event.from) == month { is_kept(event) }
  }

  claim identical(events_in(events.filter(is_kept), month), events_in(events, month))

  kind_is_kept(events, month, true, is_kept)
  kind_is_kept(events, month, false, is_kept)
}

proof fn listings_agree(moved: [Event], events: [Event], month: Int) {
  require is_relisting(moved, events)
  claim identical(events_in(moved, month), events_in(events, month))

  kind_is_kept(moved, month, true, event => event.change is :repriced_to(_))
  kind_is_kept(events, month, true, event => event.change is :repriced_to(_))
  kind_is_kept(moved, month, false, event => event.change is not :repriced_to(_))
  kind_is_kept(events, month, false, event => event.change is not :repriced_to(_))
}

proof fn kind_is_kept(events: [Event], month: Int, is_new_price: Bool, is_kept: fn(Event) -> Bool) {
  require every event in events {
    if is_of_kind(event, month, is_new_price) { is_kept(event) }
  }

  claim identical(
    of_kind(events.filter(is_kept), month, is_new_price),
    of_kind(events, month, is_new_price),
  )
}

proof fn events_agree(books: Books, known: List<Event>, events: [Event]) {
  spec other = Books { ..books, events: known }

  require differ_only_in_prices(known, books.events)

  claim identical(other.after_events(events), Books { ..books.after_events(events), events: known })
  claim identical(other.credits_for(events), books.credits_for(events))
  claim identical(other.transfers_for(events), books.transfers_for(events))

  decreases events.size

  prove has_transfers(known) == has_transfers(books.events)

  if events.size > 0 { events_agree(books, known, events[..events.size - 1]) }
}

proof fn wishes_agree(books: Books, known: List<Event>, wishes: [Wish]) {
  require differ_only_in_prices(known, books.events)
  claim identical(Books { ..books, events: known }.after_wishes(wishes), Books {
    ..books.after_wishes(wishes),
    events: known,
  })

  decreases wishes.size

  if wishes.last() is some(last) {
    wishes_agree(books, known, wishes[..wishes.size - 1])
    spec outlook = books.after_wishes(wishes[..wishes.size - 1]).outlook(last.year)
    prove Outlook { ..outlook, events: known }.names_leaving(last) == outlook.names_leaving(last)
  }
}
