// A new price has no effect on the replay before its month, so it changes no earlier invoice. Nor
// does it matter where it's listed among the other kinds of event.

part of replay

// `known` is the same deal, without the new prices that come after the month `until`.
pub proof fn later_prices_are_ignored(request: Request, known: Request, until: Int, month: Int) {
  require identical(known, Request { ..request, events: known.events })
  require identical(known.events[..], without_later_prices(request.events, until))
  require month <= until

  claim identical(after_month(known, month), Books {
    ..after_month(request, month),
    events: known.events,
  })

  claim identical(after_month(request, month).events, request.events)

  decreases max(month - first_month_of(request) + 1, 0)

  if month >= first_month_of(request) {
    later_prices_are_ignored(request, known, until, month - 1)
    spec books = after_month(request, month - 1).carried_into(request, month)
    spec events = events_in(request.events, month)
    months_agree(request.events, until, month)
    prove identical(events_in(known.events, month), events)
    events_agree(books, known.events, events)
    wishes_agree(books.after_events(events), known.events, wishes_in(request, month / 12))
  }
}

// `moved` is the same deal, with its new prices listed elsewhere among the other events.
pub proof fn place_of_prices_is_ignored(request: Request, moved: Request, month: Int) {
  require identical(moved, Request { ..request, events: moved.events })
  require is_relisting(moved.events, request.events)

  claim identical(after_month(moved, month), Books {
    ..after_month(request, month),
    events: moved.events,
  })

  claim identical(after_month(request, month).events, request.events)

  decreases max(month - first_month_of(request) + 1, 0)

  if month >= first_month_of(request) {
    place_of_prices_is_ignored(request, moved, month - 1)
    spec books = after_month(request, month - 1).carried_into(request, month)
    spec events = events_in(request.events, month)
    listings_agree(moved.events, request.events, month)
    events_agree(books, moved.events, events)
    wishes_agree(books.after_events(events), moved.events, wishes_in(request, month / 12))
  }
}

spec fn is_relisting(moved: [Event], events: [Event]) -> Bool {
  identical(new_prices(moved), new_prices(events))
    and identical(other_events(moved), other_events(events))
}

spec fn new_prices(events: [Event]) -> [Event] {
  events.filter(event => event.change is :repriced_to(_))
}

spec fn other_events(events: [Event]) -> [Event] {
  events.filter(event => event.change is not :repriced_to(_))
}

spec fn differ_only_in_prices(events: [Event], others: [Event]) -> Bool {
  (every event in events { event.change is :repriced_to(_) or others.has(event) })
    and every event in others { event.change is :repriced_to(_) or events.has(event) }
}

proof fn listings_agree(moved: [Event], events: [Event], month: Int) {
  require is_relisting(moved, events)
  claim identical(events_in(moved, month), events_in(events, month))
  claim differ_only_in_prices(moved, events)

  month_by_kind(moved, month)
  month_by_kind(events, month)
}

proof fn month_by_kind(events: [Event], month: Int) {
  claim identical(
    new_prices(events).filter(event => month_number(event.from) == month),
    events.filter(event => month_number(event.from) == month and event.change is :repriced_to(_)),
  )
  claim identical(
    other_events(events).filter(event => month_number(event.from) == month),
    events.filter(
      event => month_number(event.from) == month and event.change is not :repriced_to(_)
    ),
  )

  decreases events.size

  if events.size > 0 { month_by_kind(events[..events.size - 1], month) }
}

spec fn without_later_prices(events: [Event], until: Int) -> [Event] {
  events.filter(event => event.change is not :repriced_to(_) or month_number(event.from) <= until)
}

proof fn months_agree(events: [Event], until: Int, month: Int) {
  require month <= until
  claim identical(events_in(without_later_prices(events, until), month), events_in(events, month))

  decreases events.size

  if events.size > 0 { months_agree(events[..events.size - 1], until, month) }
}

proof fn events_agree(books: Books, known: List<Event>, events: [Event]) {
  require differ_only_in_prices(known, books.events)
  claim identical(Books { ..books, events: known }.after_events(events), Books {
    ..books.after_events(events),
    events: known,
  })

  claim identical(books.after_events(events).events, books.events)

  decreases events.size

  prove has_transfers(known) == has_transfers(books.events)

  if events.size > 0 { events_agree(books, known, events[..events.size - 1]) }
}

proof fn wishes_agree(books: Books, known: List<Event>, wishes: [Wish]) {
  require differ_only_in_prices(known, books.events)
  claim identical(Books { ..books, events: known }.after_wishes(wishes), Books {
    ..books.after_wishes(wishes),
    events: known,
  })

  claim identical(books.after_wishes(wishes).events, books.events)

  decreases wishes.size

  if wishes.last() is some(last) {
    wishes_agree(books, known, wishes[..wishes.size - 1])
    spec outlook = books.after_wishes(wishes[..wishes.size - 1]).outlook(last.year)
    prove Outlook { ..outlook, events: known }.names_leaving(last) == outlook.names_leaving(last)
  }
}
