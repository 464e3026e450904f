// The contract's rules about money, written as plain values for claims to use. None of this runs.

import time { YearMonth }
import ./contract { Limit, Contract, Terms }
import ./money { Amount, Money, share, share_at_most }
import ./request { Title, TitleId, Wish }
import ./verdict { Shortfall }
import ./years { Year }

pub spec data YearBooks {
  year: Int,
  prices: SpecMap<TitleId, Money>,
  fees: SpecMap<TitleId, Money>,  // the titles that are in the package
  spend: Amount,
  minimum: Amount,
  has_minimum: Bool,  // as the year was signed
  allowance: Amount,
  allowance_used: Amount,
  cap_left: Amount?,
}

// One of the contract's years, with the package as it was signed.
pub spec fn signed_year(years: [Terms], at: Int, titles: [Title]) -> YearBooks {
  require 0 <= at < years.size

  terms = years[at]
  fees = signed_fees(years[..at + 1], titles)
  spend = fees.entry_list().sum(entry => entry.value)
  YearBooks {
    year: terms.year,
    prices: price_list(years[..at + 1], titles),
    fees,
    spend,
    minimum: terms.minimum_spend,
    has_minimum: terms.minimum_spend != 0,
    allowance: worth(terms.allowance, spend),
    allowance_used: 0,
    cap_left: if terms.transfer_cap is some(cap) { worth(cap, spend) } else { none },
  }
}

spec fn worth(limit: Limit, signed_package: Amount) -> Amount {
  match limit {
    :amount(amount) => amount
    :percent(portion) => share_at_most(signed_package, portion)
  }
}

pub spec fn price_list(years: [Terms], titles: [Title]) -> SpecMap<TitleId, Money> {
  opaque

  claim if titles.size == 0 { identical(result, SpecMap<TitleId, Money>()) }

  last = titles.last() else return SpecMap<TitleId, Money>()
  price = price_after(years, last.price, last.price_year)
  price_list(years, titles[..titles.size - 1]).with_entry(last.id, price)
}

pub spec fn signed_fees(years: [Terms], titles: [Title]) -> SpecMap<TitleId, Money> {
  opaque

  claim if titles.size == 0 { identical(result, SpecMap<TitleId, Money>()) }
  claim every id: TitleId {
    result.has(id) == any title in titles { title.id == id and title.status is :subscribed }
  }

  last = titles.last() else return SpecMap<TitleId, Money>()
  others = signed_fees(years, titles[..titles.size - 1])
  if last.status is not :subscribed { return others }
  others.with_entry(last.id, price_after(years, last.price, last.price_year))
}

// A price after these years' increases. A deal in which one outgrows Money gets no answer.
pub spec fn price_after(years: [Terms], price: Money, price_year: Year?) -> Money {
  terms = years.last() else return price
  before = price_after(years[..years.size - 1], price, price_year)
  if price_year is some(year) and terms.year <= year { return before }
  Money.of(before + share(before, terms.increase_percent)) else 0
}

// What a new price that's given for the year `from` has come to in `year`.
pub spec fn new_price_in(year: Int, price: Money, from: Int, contract: Contract) -> Money {
  years = contract.years.first_items(max(year - contract.years[0].year + 1, 0))
  price_after(years, price, Year.of(from))
}

// What the publisher takes off the fees comes off the minimum too.
spec fn YearBooks.relieved_of(self, amount: Amount) -> YearBooks {
  YearBooks { ..self, spend: @spend - amount, minimum: max(@minimum - amount, 0) }
}

pub spec fn YearBooks.after_exit(self, title: TitleId) -> YearBooks {
  fee = @fees.get(title) else return self
  YearBooks { ..@relieved_of(fee), fees: @fees.without(title) }
}

pub spec fn YearBooks.after_merger(self, title: TitleId, successor: TitleId) -> YearBooks {
  fee = @fees.get(title) else return self
  others = @fees.without(title)
  both = fee + (others.get(successor) else 0)
  merged_fee = min(both, @prices.get(successor) else 0)
  YearBooks { ..@relieved_of(both - merged_fee), fees: others.with_entry(successor, merged_fee) }
}

// A title in the package costs its new price or what it was costing, whichever is less.
pub spec fn YearBooks.after_repricing(self, title: TitleId, price: Money) -> YearBooks {
  listed = YearBooks { ..self, prices: @prices.with_entry(title, price) }
  fee = @fees.get(title) else return listed
  new_fee = min(fee, price)
  YearBooks { ..listed.relieved_of(fee - new_fee), fees: @fees.with_entry(title, new_fee) }
}

pub spec fn YearBooks.price_of(self, title: TitleId) -> Money { @prices.get(title) else 0 }

pub spec fn YearBooks.after_using_cap(self, title: TitleId) -> YearBooks {
  left = @cap_left else return self
  YearBooks { ..self, cap_left: left - @price_of(title) }
}

// A title joins by transfer, and what it adds to the fees goes on a minimum that's yet to be
// billed.
pub spec fn YearBooks.after_entry(self, title: TitleId, from: YearMonth) -> YearBooks {
  price = @price_of(title)
  is_raised = @has_minimum and (from.year != @year or from.month == 1)
  YearBooks {
    ..self,
    fees: @fees.with_entry(title, price),
    spend: @spend + price,
    minimum: if is_raised { @minimum + price } else { @minimum },
  }
}

// Only this year's cap pays for the title.
pub spec fn after_joining(years: [YearBooks], title: TitleId, from: YearMonth) -> [YearBooks] {
  first = years.first() else return []
  years.with_item_at(0, first.after_using_cap(title)).map(books => books.after_entry(title, from))
}

pub spec fn YearBooks.after_exchange(self, wish: Wish) -> YearBooks {
  kept = @fees.filter((title, _) => not wish.drop.has(title))
  added = @prices.filter((title, _) => wish.add.has(title))
  YearBooks { ..self, fees: kept.union(added), spend: @spend_after(wish) }
}

pub spec fn YearBooks.after_using(self, amount: Amount) -> YearBooks {
  YearBooks { ..self, allowance_used: @allowance_used + amount }
}

// What the titles would cost after a wish.
pub spec fn YearBooks.spend_after(self, wish: Wish) -> Amount {
  @spend - sum_for(wish.drop, @fees) + sum_for(wish.add, @prices)
}

pub spec fn sum_for(titles: [TitleId], amounts: SpecMap<TitleId, Money>) -> Amount {
  titles.sum(title => amounts.get(title) else 0)
}

pub spec fn YearBooks.is_breached_by(self, wish: Wish) -> Bool {
  @spend_after(wish) < @minimum and @spend_after(wish) < @spend
}

// Each year that the wish would breach is listed with its exact shortfall, and no other is.
pub spec fn are_shortfalls(stated: [Shortfall], years: [YearBooks], wish: Wish) -> Bool {
  (every books in years {
    if books.is_breached_by(wish) {
      any each in stated { is_shortfall(each, books, wish) }
    }
  })
    and (every each in stated {
      any books in years { is_shortfall(each, books, wish) }
    })
}

spec fn is_shortfall(stated: Shortfall, books: YearBooks, wish: Wish) -> Bool {
  books.is_breached_by(wish)
    and stated.year == books.year
    and books.spend_after(wish) + stated.amount == books.minimum
}

// This year's allowance pays for what the wish saves this year.
pub spec fn after_grant(years: [YearBooks], wish: Wish) -> [YearBooks] {
  first = years.first() else return []
  debited = first.after_using(max(first.spend - first.spend_after(wish), 0))
  years.with_item_at(0, debited).map(books => books.after_exchange(wish))
}
