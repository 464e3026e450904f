// The rules for which titles are leaving, written for claims to use. None of this runs.

import time { YearMonth }
import ./months { january, month_number }
import ./replay { Standing }
import ./request { Event, TitleId, Wish }
import ./verdict { Departure }

// What the desk has to go on when a year's wishes are tried.
pub spec data Outlook {
  year: Int,
  events: List<Event>,  // those of the whole contract
  standing: Standing,   // after that January's events
}

pub spec fn Outlook.names_leaving(self, wish: Wish) -> Bool {
  opaque
  any title in wish.drop + wish.add { @is_leaving(title) }
}

pub spec fn Outlook.is_first_departure(self, departure: Departure, wish: Wish) -> Bool {
  opaque
  titles = wish.drop + wish.add
  @leaves_from(departure.title, departure.from) and any at, title in titles {
    title == departure.title and every i in 0..at { not @is_leaving(titles[i]) }
  }
}

pub spec fn Outlook.is_leaving(self, title: TitleId) -> Bool {
  any event in @events { event.title == title and @gives_notice(event) }
}

// Of the events that make the title leaving, the earliest holds from this month.
pub spec fn Outlook.leaves_from(self, title: TitleId, from: YearMonth) -> Bool {
  (any event in @events {
    event.title == title and @gives_notice(event) and event.from == from
  })
    and every event in @events {
      if event.title == title and @gives_notice(event) {
        month_number(from) <= month_number(event.from)
      }
    }
}

// The title is known to be withdrawn or moved later in the year, or to merge into one that's away.
pub spec fn Outlook.gives_notice(self, event: Event) -> Bool {
  opaque
  @foretells(event) and match event.change {
    :withdrawn | :moved_to(_) => true
    :merged_into(successor) => @stays_away(successor, month_number(event.from))
    else => false
  }
}

spec fn Outlook.stays_away(self, title: TitleId, until: Int) -> Bool {
  @standing.get(title) is some(:withdrawn | :elsewhere) and not any entry in @events {
    entry.brings_back(title) and @foretells(entry) and month_number(entry.from) <= until
  }
}

// The event holds from February to December, and was announced by January.
pub spec fn Outlook.foretells(self, event: Event) -> Bool {
  january(@year) < month_number(event.from) < january(@year + 1)
    and month_number(event.announced else event.from) <= january(@year)
}
