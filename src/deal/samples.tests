// Two small deals that the tests start from, and helpers that write events and read statements.

import time { YearMonth }
import ./contract { Contract, Terms }
import ./money { Amount }
import ./request { Change, Event, Request, Title, TitleId, Wish }
import ./statement { Holding, Statement }
import ./verdict { Departure, Grant, Verdict }
import ./years { Span }

pub fn month(text: Str) -> YearMonth { YearMonth.parse(text) else panic("that's a month") }

// Journals from algae to ferns. The package costs 2,100 in 2025, 2,310 in 2026 and 2,541 in 2027.
pub fn nature_deal(take events: List<Event> = [], take wishes: List<Wish> = []) -> Request {
  Request {
    as_of: month("2026-12"),
    contract: Contract {
      years: [
        Terms { year: 2025, allowance: :amount(700) },
        Terms { year: 2026, increase_percent: 10, allowance: :amount(700) },
        Terms { year: 2027, increase_percent: 10, allowance: :amount(700) },
      ],
    },
    titles: [
      Title { id: "algae", name: "Algae", price: 1200, owned: [Span { first: 2010, last: 2014 }] },
      Title { id: "birds", name: "Birds", price: 600, owned: [Span { first: 2020, last: 2024 }] },
      Title { id: "coral", name: "Coral", price: 300 },
      Title { id: "dunes", name: "Dunes", price: 500, status: :offered },
      Title { id: "earth", name: "Earth", price: 800, status: :upcoming },
      Title { id: "ferns", name: "Ferns", price: 100, status: :elsewhere },
    ],
    events,
    wishes,
  }
}

// Journals a, b, c and m. The package costs 6,000 in 2027, 6,300 in 2028 and 6,615 in 2029.
pub fn lettered_deal(take events: List<Event> = [], take wishes: List<Wish> = []) -> Request {
  terms = Terms {
    year: 2027,
    allowance: :percent(10),
    minimum_spend: 5500,
    transfer_cap: :percent(10),
  }

  Request {
    as_of: month("2027-03"),
    contract: Contract {
      years: [
        terms,
        Terms { ..terms, year: 2028, increase_percent: 5, minimum_spend: 5800 },
        Terms { ..terms, year: 2029, increase_percent: 5, minimum_spend: 6100 },
      ],
    },
    titles: [
      Title { id: "a", name: "A", price: 600 },
      Title { id: "b", name: "B", price: 5400 },
      Title { id: "c", name: "C", price: 500, status: :offered },
      Title { id: "m", name: "M", price: 1200, status: :elsewhere },
    ],
    events,
    wishes,
  }
}

pub fn event(from: Str, title: TitleId, take change: Change) -> Event {
  Event { from: month(from), title, change }
}

pub fn announced(when: Str, take news: Event) -> Event { Event { ..news, announced: month(when) } }

pub fn notice(from: Str, title: TitleId, take change: Change = :withdrawn) -> Event {
  announced("2026-09", event(from, title, change))
}

pub fn verdicts(statement: Statement) -> List<Verdict> {
  statement.decisions.map(decision => decision.verdict)
}

pub fn granted(allowance_used: Amount) -> Verdict { :granted(Grant { allowance_used }) }

pub fn leaving(title: TitleId, from: Str) -> Verdict {
  :leaving(Departure { title, from: month(from) })
}

pub fn totals(statement: Statement) -> List<Amount> {
  statement.invoices.map(invoice => invoice.total)
}

pub fn minimums(statement: Statement) -> List<Amount> {
  statement.invoices.map(invoice => Amount(invoice.minimum_spend))
}

pub fn credits(statement: Statement) -> List<Amount> {
  statement.credits.map(credit => Amount(credit.amount))
}

// Writes each title that has permanent volumes, as in "algae 2010-2014 2025".
pub fn permanent(holdings: [Holding]) -> List<Text> {
  holdings
    .filter(holding => not holding.permanent.is_empty())
    .map(holding => "{holding.title} {written(holding.permanent)}")
}

pub fn written(spans: [Span]) -> Text { spans.map(span => "{span}").join(" ") }
