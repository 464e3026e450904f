// A new price has no effect on the replay before its month, so it changes no earlier invoice.

part of replay

// `known` is the same deal, without the new prices that come after the month `until`.
pub proof fn later_prices_are_ignored(request: Request, known: Request, until: Int, month: Int) {
  require identical(known, Request { ..request, events: known.events })
  require identical(known.events[..], without_later_prices(request.events, until))
  require month <= until

  claim identical(after_month(known, month), Books {
    ..after_month(request, month),
    events: known.events,
  })

  claim identical(after_month(request, month).events, request.events)

  decreases max(month - first_month_of(request) + 1, 0)

  if month >= first_month_of(request) {
    later_prices_are_ignored(request, known, until, month - 1)
    spec books = after_month(request, month - 1).carried_into(request, month)
    spec events = events_in(request.events, month)
    months_agree(request.events, until, month)
    prove identical(events_in(known.events, month), events)
    events_agree(books, known.events, until, events)
    wishes_agree(books.after_events(events), known.events, until, wishes_in(request, month / 12))
  }
}

spec fn without_later_prices(events: [Event], until: Int) -> [Event] {
  events.filter(event => event.change is not :repriced_to(_) or month_number(event.from) <= until)
}

proof fn months_agree(events: [Event], until: Int, month: Int) {
  require month <= until
  claim identical(events_in(without_later_prices(events, until), month), events_in(events, month))

  decreases events.size

  if events.size > 0 { months_agree(events[..events.size - 1], until, month) }
}

proof fn events_agree(books: Books, known: List<Event>, until: Int, events: [Event]) {
  require identical(known[..], without_later_prices(books.events, until))
  claim identical(Books { ..books, events: known }.after_events(events), Books {
    ..books.after_events(events),
    events: known,
  })

  claim identical(books.after_events(events).events, books.events)

  decreases events.size

  prove has_transfers(known) == has_transfers(books.events)

  if events.size > 0 { events_agree(books, known, until, events[..events.size - 1]) }
}

proof fn wishes_agree(books: Books, known: List<Event>, until: Int, wishes: [Wish]) {
  require identical(known[..], without_later_prices(books.events, until))
  claim identical(Books { ..books, events: known }.after_wishes(wishes), Books {
    ..books.after_wishes(wishes),
    events: known,
  })

  claim identical(books.after_wishes(wishes).events, books.events)

  decreases wishes.size

  if wishes.last() is some(last) {
    wishes_agree(books, known, until, wishes[..wishes.size - 1])
    spec outlook = books.after_wishes(wishes[..wishes.size - 1]).outlook(last.year)
    prove Outlook { ..outlook, events: known }.names_leaving(last) == outlook.names_leaving(last)
  }
}
