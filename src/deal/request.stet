// What the access desk supplies, and the mistakes that it can contain.

import json { Json }
import time { YearMonth }
import ./contract { Contract }
import ./money { Money }
import ./years { Span, Year }

pub data Request {
  as_of: YearMonth,  // The invoices up to this month count as paid, and later ones as future fees.
  contract: Contract,
  titles: List<Title>,
}

pub Request is Json

// Any code that the desk chooses, such as an ISSN. It stays the same when the title is renamed.
pub type TitleId = Text where not it.is_blank(), "can't be blank"
pub type Name = Text where not it.is_blank(), "can't be blank"

pub data Title {
  id: TitleId,
  name: Name,
  price: Money,
  price_year: Year? = none,  // If it's none, the price is before the first year's increase.
  status: StartingStatus = :subscribed,
  owned: List<Span> = [],  // volumes that the library bought outside this contract
}

pub type StartingStatus =
  | subscribed  // in the package as it was signed
  | offered     // sold by the publisher, so it can be swapped in
  | upcoming    // not published yet, as with a journal that a merger will create
  | elsewhere   // sold by another publisher

// Why a request can't be worked out. A wish that the contract refuses isn't one of these.
pub type Problem =
  | repeated_id(TitleId)
  | outside_contract(title: TitleId, year: Int)
  | prices_too_large

pub Problem is Shown {
  fn text(self) -> Text {
    match self {
      :repeated_id(title) => "two titles have the id '{title}'"
      :outside_contract(title, year) =>
        "the year {year}, given for '{title}', isn't in the contract"
      :prices_too_large =>
        "a year's prices add up to more than {money.max_money.text().with_commas()}"
    }
  }
}

// Finds the mistakes that don't depend on what has happened to a title.
pub fn Request.check(self) fails Problem {
  var ids = Set<TitleId>()
  for title in @titles {
    if ids.has(title.id) { fail :repeated_id(title.id) }
    ids.add(title.id)
    if title.price_year is some(year) { @check_year(title.id, year) }
  }
}

fn Request.check_year(self, title: TitleId, year: Int) fails Problem {
  if not @contract.term().has(year) { fail :outside_contract(title, year) }
}
