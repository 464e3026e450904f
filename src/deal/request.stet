// What the access desk supplies, and the mistakes that it can contain.

import json { Json }
import time { YearMonth }
import ./contract { Contract }
import ./money { Money }
import ./years { Span, Year }

pub data Request {
  as_of: YearMonth,  // The invoices up to this month count as paid, and later ones as future fees.
  contract: Contract,
  titles: List<Title>,
  events: List<Event> = [],  // A month's new prices come first, and the rest as they're listed.
  wishes: List<Wish> = [],   // Those of one year are tried as they're listed.
}

pub Request is Json

// Any code that the desk chooses, such as an ISSN. It stays the same when the title is renamed.
pub type TitleId = Text where not it.is_blank(), "can't be blank"
pub type Name = Text where not it.is_blank(), "can't be blank"

pub data Title {
  id: TitleId,
  name: Name,
  price: Money,
  price_year: Year? = none,  // If it's none, the price is before the first year's increase.
  status: StartingStatus = :subscribed,
  owned: List<Span> = [],  // volumes that the library bought outside this contract
}

pub type StartingStatus =
  | subscribed  // in the package as it was signed
  | offered     // sold by the publisher, so it can be swapped in
  | upcoming    // not published yet, as with a journal that a merger will create
  | elsewhere   // sold by another publisher

// Something that the publisher does, which holds from the first day of the month `from`.
pub data Event {
  from: YearMonth,
  title: TitleId,
  change: Change,
  announced: YearMonth? = none,  // If it's none, the event came with no notice.
}

pub fn Event.known_since(self) -> YearMonth { @announced else @from }

pub type Change =
  | withdrawn
  | moved_to(Name)      // another publisher
  | arrived             // from another publisher, or back on sale
  | transferred_in      // the same, and it joins the package if the year's cap allows
  | free                // free to read, starting with that year's volume
  | free_back_to(Year)  // the same, along with the older volumes back to this one
  | renamed_to(Name)
  | repriced_to(Money)    // its price for that year, with that year's increase already in it
  | merged_into(TitleId)  // If several titles merge, each has its own event.

pub spec fn Event.takes_out(self, title: TitleId) -> Bool {
  @title == title
    and @change is :withdrawn | :moved_to(_) | :free | :free_back_to(_) | :merged_into(_)
}

pub spec fn Event.brings_back(self, title: TitleId) -> Bool {
  @title == title and @change is :arrived | :transferred_in
}

// A cancellation, or a swap if it adds titles. It's granted whole or not at all, from January on.
pub data Wish { year: Year, drop: List<TitleId>, add: List<TitleId> = [] }
  where not drop.is_empty(), "needs a title to drop",
    are_distinct(drop + add), "names a title twice"

pub Wish is Json

fn are_distinct(titles: [TitleId]) -> Bool { Set.of(titles).size == titles.size }

// Why a request can't be worked out. A wish that the contract refuses isn't one of these.
pub type Problem =
  | repeated_id(TitleId)
  | unknown_title(TitleId)
  | outside_contract(title: TitleId, year: Int)
  | owned_after_contract(title: TitleId, year: Int)
  | prices_too_large
  | minimum_too_large(title: TitleId, year: Int)
  | charges_too_large
  | announced_too_late(Event)
  | back_to_later_year(Event)
  | repriced_mid_year(Event)
  | repriced_twice(title: TitleId, year: Int)
  | already_with_publisher(Event)
  | merged_into_itself(TitleId)
  | already_merged(title: TitleId, month: YearMonth)

pub Problem is Shown {
  fn text(self) -> Text {
    match self {
      :repeated_id(title) => "two titles have the id '{title}'"
      :unknown_title(title) => "no title has the id '{title}'"
      :announced_too_late(event) =>
        "'{event.title}' changes from {event.from}, so that can't be announced in a later month"
      :back_to_later_year(event) =>
        "'{event.title}' becomes free in {event.from}, so it can't be free back to a later year"
      :repriced_mid_year(event) =>
        "'{event.title}' can't be repriced from {event.from}, since prices only change in January"
      :repriced_twice(title, year) => "'{title}' has two new prices for {year}"
      :merged_into_itself(title) => "'{title}' can't merge into itself"
      :already_merged(title, month) =>
        "an event in {month} names '{title}', which has already merged into another title"
      :already_with_publisher(event) =>
        "'{event.title}' can't arrive in {event.from}, since it's already with the publisher"
      :outside_contract(title, year) =>
        "the year {year}, given for '{title}', isn't in the contract"
      :owned_after_contract(title, year) =>
        "'{title}' can't be owned through {year}, which is after the contract ends"
      :prices_too_large =>
        "a year's prices add up to more than {money.max_money.text().with_commas()}"
      :minimum_too_large(title, year) =>
        "the transfer of '{title}' would take the minimum spend of {year} past "
          + money.max_money.text().with_commas()
      :charges_too_large => "the fees and the transfers' charges are too large to add up"
    }
  }
}

pub spec fn have_own_ids(titles: [Title]) -> Bool {
  every j in 0..titles.size {
    every i in 0..j { titles[i].id != titles[j].id }
  }
}

pub spec fn have_one_price_a_year(events: [Event]) -> Bool {
  every j in 0..events.size {
    every i in 0..j {
      if events[i].change is :repriced_to(_) and events[j].change is :repriced_to(_) {
        events[i].title != events[j].title or events[i].from.year != events[j].from.year
      }
    }
  }
}

pub spec fn Request.owns_no_later_year(self) -> Bool {
  every title in @titles {
    every span in title.owned { span.last <= @contract.term().last }
  }
}

// Finds the mistakes that don't depend on what has happened to a title.
pub fn Request.check(self) fails Problem {
  claim if succeeds { have_own_ids(@titles) }
  claim if succeeds { have_one_price_a_year(@events) }
  claim if succeeds { @owns_no_later_year() }
  claim if succeeds {
    every event in @events { @contract.term().has(event.from.year) }
  }

  claim if succeeds {
    every wish in @wishes { @contract.term().has(wish.year) }
  }

  ids = @check_titles()
  @check_events(ids)
  @check_wishes(ids)
}

// Returns the titles' ids.
fn Request.check_titles(self) -> Set<TitleId> fails Problem {
  var ids = Set<TitleId>()
  for title in @titles {
    if ids.has(title.id) { fail :repeated_id(title.id) }
    ids.add(title.id)
    if title.price_year is some(year) { @check_year(title.id, year) }
    for span in title.owned {
      if span.last > @contract.term().last { fail :owned_after_contract(title.id, span.last) }
    }
  }

  ids
}

fn Request.check_events(self, ids: Set<TitleId>) fails Problem {
  var repriced = Set<(TitleId, Int)>()
  for at, event in @events {
    invariant every past in @events[..at] {
      if past.change is :repriced_to(_) { repriced.has((past.title, past.from.year)) }
    }

    check_known(ids, event.title)
    @check_year(event.title, event.from.year)
    if event.known_since() > event.from { fail :announced_too_late(event) }
    if event.change is :free_back_to(first) and first > event.from.year {
      fail :back_to_later_year(event)
    }

    if event.change is :repriced_to(_) {
      if event.from.month != 1 { fail :repriced_mid_year(event) }
      year = event.from.year
      if repriced.has((event.title, year)) { fail :repriced_twice(event.title, year) }
      repriced.add((event.title, year))
    }

    if event.change is :merged_into(successor) {
      check_known(ids, successor)
      if successor == event.title { fail :merged_into_itself(successor) }
    }
  }
}

fn Request.check_wishes(self, ids: Set<TitleId>) fails Problem {
  for wish in @wishes {
    for title in wish.drop + wish.add { check_known(ids, title) }
    @check_year(wish.drop[0], wish.year)
  }
}

fn Request.check_year(self, title: TitleId, year: Int) fails Problem {
  if not @contract.term().has(year) { fail :outside_contract(title, year) }
}

fn check_known(ids: Set<TitleId>, title: TitleId) fails Problem {
  if not ids.has(title) { fail :unknown_title(title) }
}
