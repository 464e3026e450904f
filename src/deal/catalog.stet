// What each journal is called, and whether the publisher sells it.

import time { YearMonth }
import ./replay { Standing, standing_after, standing_at_start }
import ./request { Event, Name, Problem, StartingStatus, Title, TitleId, have_own_ids }
import ./years { Span, Year, YearSet }

// Every title in the package is `on_offer`, and any other that's `on_offer` can be swapped in.
pub type Availability = on_offer | upcoming | elsewhere | withdrawn | free | merged

pub data Journal {
  name: Name,
  former_names: List<Name> = [],  // oldest first
  availability: Availability,
  moved_to: Name? = none,
  merged_into: TitleId? = none,
  absorbed: List<TitleId> = [],    // the titles that merged into this one
  free: YearSet = YearSet.of([]),  // the volumes that anyone may read
}

pub type Catalog {
  pub readonly journals: Map<TitleId, Journal>,
  pub readonly standing: ProofOnly<Standing>,  // each one's availability, by the plain rules
}
  claim every title: TitleId { @standing.get(title) == @journals.get(title)?.availability }
  // A journal stays listed after it has left or merged, since its volumes can still be read.
  claim every method {
    every title: TitleId { @journals.has(title) == (old @journals).has(title) }
  }

pub spec fn Catalog.lists(self, titles: [Title]) -> Bool {
  every title in titles { @journals.has(title.id) }
}

pub spec fn Catalog.offers(self, title: TitleId) -> Bool {
  @journals.get(title) is some(journal) and journal.availability is :on_offer
}

// Only an arrival can put such a title on offer again.
pub spec fn Catalog.has_lost(self, title: TitleId) -> Bool {
  @journals.get(title) is some(journal) and journal.availability is not :on_offer | :upcoming
}

pub fn Catalog.new(titles: [Title]) -> Catalog {
  proved require have_own_ids(titles)
  claim result.lists(titles) and identical(result.standing, standing_at_start(titles))
  claim every title in titles {
    result.journals[title.id].availability == at_start(title.status)
  }

  Catalog {
    journals: Map.of(titles, title => {
      (title.id, Journal { name: title.name, availability: at_start(title.status) })
    }),
    standing: proof_only(standing_at_start(titles)),
  }
}

table at_start(status: StartingStatus) -> Availability {
  :subscribed or :offered => :on_offer
  :upcoming               => :upcoming
  :elsewhere              => :elsewhere
}

pub fn Catalog.availability(self, title: TitleId) -> Availability { @journals[title].availability }

pub fn Catalog.apply(edit self, event: Event) fails Problem {
  claim if fails { identical(self, old self) }
  claim if succeeds { identical(@standing, standing_after(old @standing, event)) }
  claim every title: TitleId {
    if (old self).offers(title) and not event.takes_out(title) { @offers(title) }
  }

  claim if succeeds {
    every title: TitleId {
      @has_lost(title)
        == (event.takes_out(title) or ((old self).has_lost(title) and not event.brings_back(title)))
    }
  }

  @check_not_merged(event.title, event.from)
  if event.change is :merged_into(successor) {
    @check_not_merged(successor, event.from)
    @journals[successor].absorb(event.title)
  }

  edit journal = @journals[event.title]
  match event.change {
    :withdrawn => journal.availability = :withdrawn
    :moved_to(publisher) => {
      journal.availability = :elsewhere
      journal.moved_to = publisher
    }
    :arrived | :transferred_in => {
      if journal.availability is :on_offer | :free { fail :already_with_publisher(event) }
      journal.availability = :on_offer
      journal.moved_to = none
    }
    :free => journal.availability = :free
    :free_back_to(first) => {
      journal.availability = :free

      // This year's volume is left to `open_free_volumes`, since the title may leave this month.
      last = event.from.year - 1
      if first <= last { journal.free.add(Span { first, last: Year(last) }) }
    }
    :renamed_to(name) => if name != journal.name {
      journal.former_names.push(replace(edit journal.name, name))
    }
    :repriced_to(_) => {}
    :merged_into(successor) => {
      journal.availability = :merged
      journal.merged_into = successor
    }
  }

  @standing = proof_only(standing_after(@standing, event))
}

// A title that has merged no longer exists, so an event that names it is a mistake.
fn Catalog.check_not_merged(self, title: TitleId, month: YearMonth) fails Problem {
  if @availability(title) is :merged { fail :already_merged(title, month) }
}

// A merger is one of the ways in which an upcoming title begins.
fn Journal.absorb(edit self, title: TitleId) {
  @absorbed.push(title)
  if @availability is :upcoming { @availability = :on_offer }
}

// A journal that's free in any month of a year has that year's volume free.
pub fn Catalog.open_free_volumes(edit self, year: Year) {
  claim identical(@standing, old @standing)
  claim every title, journal in @journals {
    journal.availability == (old @journals)[title].availability
  }

  for _, edit journal in @journals {
    if journal.availability is :free { journal.free.add(Span { first: year, last: year }) }
  }
}
