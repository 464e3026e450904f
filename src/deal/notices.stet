// The titles that the desk knows, when it renews in January, will leave later in that year.

import time { YearMonth }
import ./promises { gives_notice, names_leaving }
import ./replay { is_first_departure, leaves_from }
import ./request { Event, TitleId, Wish }
import ./verdict { Departure }

pub type Notices {
  earliest: Map<(TitleId, Int), YearMonth>,  // by title and year
  pub readonly events: ProofOnly<List<Event>>,
}
  claim are_earliest(@earliest, @events)

spec fn are_earliest(earliest: Map<(TitleId, Int), YearMonth>, events: [Event]) -> Bool {
  every title: TitleId {
    every year: Int {
      if earliest.get((title, year)) is some(from) {
        leaves_from(events, title, year, from)
      } else {
        every event in events { not gives_notice(event, title, year) }
      }
    }
  }
}

pub fn Notices.new(events: [Event]) -> Notices {
  claim identical(result.events[..], events)

  var earliest = Map<(TitleId, Int), YearMonth>()
  for at, event in events {
    invariant are_earliest(earliest, events[..at])

    renewal = YearMonth { year: event.from.year, month: 1 }
    if event.change is :withdrawn | :moved_to(_) and event.known_since() <= renewal < event.from {
      edit from = earliest.get_or_insert((event.title, renewal.year), event.from)
      from = min(from, event.from)
    }
  }

  Notices { earliest, events: proof_only(events) }
}

pub fn Notices.first_departure(self, wish: Wish) -> Departure? {
  claim (result is not none) == names_leaving(wish, @events)
  claim if result is some(departure) { is_first_departure(departure, wish, @events) }

  for title in wish.drop + wish.add {
    if @earliest.get((title, wish.year)) is some(from) { return Departure { title, from } }
  }

  none
}
