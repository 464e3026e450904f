// Makes small, crowded deals in which events and wishes often meet on the same title.

import random { Rng }
import time { YearMonth }
import ./contract { Limit, Contract, Terms }
import ./money { Amount, Money, Rate }
import ./request { Change, Event, Request, StartingStatus, Title, TitleId, Wish }
import ./years { Span }

const ids: List<TitleId> = ["a", "b", "c", "d", "e", "f"]

// The request has no mistakes: no event names a merged title, only absent titles arrive or transfer
// in, and no title has two new prices for a year.
pub fn random_deal(edit rng: Rng) -> Request {
  years = List.filled_by(1 + rng.below(4), at => random_terms(edit rng, 2025 + at))
  titles = ids.map(id => random_title(edit rng, id, years.size))
  events = random_events(edit rng, titles, years.size)
  var wishes = List.filled_by(rng.below(8), _ => random_wish(edit rng, years.size))
  for event in events {
    if rng.below(2) == 0 { wishes.push(random_wish_about(edit rng, event)) }
  }

  rng.shuffle(edit wishes)
  Request {
    as_of: YearMonth { year: 2024 + rng.below(years.size + 4), month: 1 + rng.below(12) },
    events,
    wishes,
    contract: Contract { years },
    titles,
  }
}

// Half are round, so that ties are common.
fn random_money(edit rng: Rng, most: Int) -> Money {
  if rng.below(2) == 0 {
    Amount(100 * rng.below(most / 100 + 1))
  } else {
    Amount.units(rng.below(most * 100))
  }
}

fn random_terms(edit rng: Rng, year: Int) -> Terms {
  Terms {
    year,
    increase_percent: Rate.units(rng.below(2) * rng.below(150_000)),
    allowance: random_limit(edit rng),
    minimum_spend: random_money(edit rng, 1000),
    transfer_cap: if rng.below(3) == 0 { none } else { random_limit(edit rng) },
  }
}

fn random_limit(edit rng: Rng) -> Limit {
  if rng.below(2) == 0 {
    :amount(random_money(edit rng, 600))
  } else {
    :percent(Rate.units(rng.below(600_000)))
  }
}

fn random_title(edit rng: Rng, id: TitleId, year_count: Int) -> Title {
  Title {
    id,
    name: id.upper_ascii(),
    price: random_money(edit rng, 400),
    price_year: if rng.below(4) == 0 { 2025 + rng.below(year_count) } else { none },
    status: if rng.below(2) == 0 { :subscribed } else { StartingStatus.all[rng.below(4)] },
    owned: List.filled_by(rng.below(3), _ => {
      first = 2015 + rng.below(10)
      Span { first, last: min(first + rng.below(3), 2024 + year_count) }
    }),
  }
}

fn random_wish(edit rng: Rng, year_count: Int) -> Wish {
  var shuffled = copy ids
  rng.shuffle(edit shuffled)
  dropped = 1 + rng.below(4) / 3
  added = rng.below(6) / 3 + rng.below(6) / 5
  Wish {
    year: 2025 + rng.below(year_count),
    drop: shuffled[..dropped],
    add: shuffled[dropped..dropped + added],
  }
}

// The wish is for the event's year, and drops or adds its title.
fn random_wish_about(edit rng: Rng, event: Event) -> Wish {
  loop {
    wish = random_wish(edit rng, 1)
    if (wish.drop + wish.add).has(event.title) { return Wish { ..wish, year: event.from.year } }
  }
}

fn random_events(edit rng: Rng, titles: [Title], year_count: Int) -> List<Event> {
  months = List.filled_by(rng.below(13), _ => YearMonth {
    year: 2025 + rng.below(year_count),
    month: [1, 1, 1, 1, 2, 7, 7, 12][rng.below(8)],
  })

  var events = List<Event>(), living = copy ids
  var absent =
    Set.of(titles.filter(title => title.status is :upcoming | :elsewhere).map(title => title.id))
  for from in months.sorted() {
    rng.shuffle(edit living)

    // Half of January's events are new prices, which may be higher than the old ones.
    is_repriced = events.any(past => {
      past.from == from and past.title == living[0] and past.change is :repriced_to(_)
    })

    if from.month == 1 and rng.below(2) == 0 and not is_repriced {
      events.push(Event {
        from,
        title: living[0],
        change: :repriced_to(random_money(edit rng, 400)),
      })

      continue
    }

    // A third of the time, a title that's absent transfers in.
    incoming = if rng.below(3) == 0 { living.find_where(id => absent.has(id)) } else { none }
    if incoming is some(at) { living.swap(0, at) }
    title = living[0]
    change: Change = match rng.below(8) {
      _ if incoming is not none => :transferred_in
      0 => :withdrawn
      1 => :moved_to("Other Press")
      2 => :free
      3 => :free_back_to(from.year - rng.below(8))
      4 | 5 if absent.has(title) => :arrived
      5..=7 if living.size > 1 => :merged_into(living[1])
      else => :renamed_to("{title} {events.size}")
    }

    match change {
      :withdrawn | :moved_to(_) => absent.extend([title])
      :arrived | :transferred_in | :free | :free_back_to(_) => absent.retain(id => id != title)
      :merged_into(successor) => absent.retain(id => id != successor)
      :renamed_to(_) | :repriced_to(_) => {}
    }

    announced = if rng.below(4) == 0 { none } else { from.plus_months(-rng.below(30)) }
    events.push(Event { from, title, change, announced })
    if change is :merged_into(_) { _ = living.remove(0) }
  }

  // Latest first, which keeps the order within a month.
  events.sorted_by(event => (-event.from.year, -event.from.month))
}
