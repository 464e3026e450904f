// The titles that the desk knows, when it renews in January, will leave later in that year.

import time { YearMonth }
import ./catalog { Catalog }
import ./outlook { Outlook }
import ./request { Event, TitleId, Wish }
import ./verdict { Departure }

pub type Notices { departures: Map<TitleId, YearMonth>, pub readonly outlook: ProofOnly<Outlook> }
  claim every title: TitleId {
    if @departures.get(title) is some(from) {
      @outlook.leaves_from(title, from)
    } else {
      not @outlook.is_leaving(title)
    }
  }

// `events` are that year's, and the catalog is as January's have left it.
pub fn Notices.new(
  year: Int,
  events: [Event],
  catalog: Catalog,
  outlook: ProofOnly<Outlook>,
) -> Notices {
  proved require outlook.year == year and identical(outlook.standing, catalog.standing)
  proved require identical(events, outlook.events.filter(event => event.from.year == year))
  claim identical(result.outlook, outlook)

  renewal = YearMonth { year, month: 1 }
  news = events.filter(event => event.known_since() <= renewal < event.from)

  Notices { departures: first_months(exits(news, catalog, outlook)), outlook }
}

// The events, of those that are known in January, that make their titles leaving.
fn exits(news: [Event], catalog: Catalog, outlook: ProofOnly<Outlook>) -> List<Event> {
  proved require identical(outlook.standing, catalog.standing)
  proved require every event in news { outlook.events.has(event) and outlook.foretells(event) }
  proved require every event in outlook.events {
    if outlook.foretells(event) { news.has(event) }
  }

  claim every event in result { outlook.events.has(event) and outlook.gives_notice(event) }
  claim every event in outlook.events {
    if outlook.gives_notice(event) { result.has(event) }
  }

  arrivals = first_months(news.filter(event => event.change is :arrived | :transferred_in))
  news.filter(event => match event.change {
    :withdrawn | :moved_to(_) => true
    :merged_into(successor) => catalog.availability(successor) is :withdrawn | :elsewhere
      and not (arrivals.get(successor) is some(arrival) and arrival <= event.from)
    else => false
  })
}

// The month of each title's earliest event.
fn first_months(events: [Event]) -> Map<TitleId, YearMonth> {
  claim are_earliest(result, events)

  var earliest = Map<TitleId, YearMonth>()
  for at, event in events {
    invariant are_earliest(earliest, events[..at])

    edit from = earliest.get_or_insert(event.title, event.from)
    from = min(from, event.from)
  }

  earliest
}

spec fn are_earliest(earliest: Map<TitleId, YearMonth>, events: [Event]) -> Bool {
  (every event in events {
    earliest.get(event.title) is some(from) and from <= event.from
  })
    and every title, from in earliest {
      any event in events { event.title == title and event.from == from }
    }
}

pub fn Notices.first_departure(self, wish: Wish) -> Departure? {
  claim (result is not none) == @outlook.names_leaving(wish)
  claim if result is some(departure) { @outlook.is_first_departure(departure, wish) }

  for title in wish.drop + wish.add {
    if @departures.get(title) is some(from) { return Departure { title, from } }
  }

  none
}
