// The money of one contract year: its fees, its minimum spend, its allowance and its transfer cap.

import time { YearMonth }
import ./books { YearBooks, sum_for }
import ./contract { Terms }
import ./money { Amount, Money }
import ./request { Problem, TitleId, Wish }
import ./years { Year }

pub type Budget {
  pub readonly year: Year,
  pub readonly prices: Map<TitleId, Money>,  // every title, in the order that the desk listed them
  pub readonly list_total: Money,            // what all those prices come to
  pub readonly fees: Map<TitleId, Money>,    // the titles that are in the package
  pub readonly spend: Amount,
  pub readonly minimum: Money,
  pub readonly has_minimum: Bool,  // It was signed with one, even if that has fallen to 0.
  pub readonly allowance: Money,
  pub readonly allowance_used: Amount = 0,
  pub readonly cap_left: Money?,             // It's none if transfers have no cap.
  pub readonly books: ProofOnly<YearBooks>,  // the same figures, as the plain rules work them out
}
  claim @spend == @fees.values().sum()
  claim @list_total == @prices.values().sum()
  claim 0 <= @allowance_used <= @allowance
  claim every title, _ in @fees { @prices.has(title) }
  claim @books.year == @year and @books.spend == @spend and @books.minimum == @minimum
  claim @books.allowance == @allowance and @books.allowance_used == @allowance_used
  claim @books.cap_left == @cap_left and @books.has_minimum == @has_minimum
  claim every title: TitleId {
    @books.prices.get(title) == @prices.get(title) and @books.fees.get(title) == @fees.get(title)
  }
  claim every method { @has_minimum == old @has_minimum }

// What holds of anything that the publisher does to a title.
pub spec fn Budget.keeps_terms_of(self, before: Budget) -> Bool {
  @year == before.year
    and @allowance == before.allowance
    and @allowance_used == before.allowance_used
    and @under_minimum() <= before.under_minimum()
}

// What holds of anything but a transfer.
pub spec fn Budget.is_no_worse_than(self, before: Budget) -> Bool {
  @keeps_terms_of(before) and @spend <= before.spend and @cap_left == before.cap_left
}

pub spec fn Budget.under_minimum(self) -> Amount { max(@minimum - @spend, 0) }

// `fees` is the package as it was signed. Its total has to be an amount of Money.
pub fn Budget.new(
  terms: Terms,
  take prices: Map<TitleId, Money>,
  list_total: Money,
  take fees: Map<TitleId, Money>,
) -> Budget {
  proved require every title, _ in fees { prices.has(title) }
  proved require list_total == prices.values().sum()

  spend = Money(fees.values().sum())
  has_minimum = terms.minimum_spend > 0
  allowance = terms.allowance.value(spend)
  cap_left = terms.transfer_cap.map(cap => cap.value(spend))
  Budget {
    books: proof_only(
      YearBooks {
        year: terms.year,
        prices: SpecMap.of(prices),
        fees: SpecMap.of(fees),
        spend,
        minimum: terms.minimum_spend,
        has_minimum,
        allowance,
        allowance_used: 0,
        cap_left,
      }
    ),
    year: terms.year,
    prices,
    list_total,
    fees,
    spend,
    minimum: terms.minimum_spend,
    has_minimum,
    allowance,
    cap_left,
  }
}

// What's billed on top of the titles' fees, to reach the minimum spend.
pub fn Budget.top_up(self) -> Amount { max(@minimum - @spend, 0) }

// What the year costs, if the package stays as it is.
pub fn Budget.total(self) -> Amount { @spend + @top_up() }

// What the publisher takes off the fees comes off the minimum too, and uses no allowance. This
// takes the two fields, since a Budget's claims don't hold partway through a change.
inline fn take_off(saving: Amount, edit spend: Amount, edit minimum: Money) {
  spend -= saving
  minimum = max(minimum - saving, 0)
}

// The publisher takes a title out.
pub fn Budget.release(edit self, title: TitleId) {
  claim @is_no_worse_than(old self) and not @fees.has(title)
  claim every other: TitleId { other == title or @fees.get(other) == (old @fees).get(other) }
  claim identical(@books, (old @books).after_exit(title))

  fee = @fees.swap_remove(title) else return
  take_off(fee, edit @spend, edit @minimum)
  @books = proof_only(@books.after_exit(title))
}

// The publisher merges a title into one that it sells. The subscription passes to that successor,
// at its own price or at what the two were costing, whichever is less.
pub fn Budget.merge(edit self, title: TitleId, successor: TitleId) {
  claim @is_no_worse_than(old self)
  claim title == successor or not @fees.has(title)
  claim identical(@books, (old @books).after_merger(title, successor))
  claim every other: TitleId {
    other == title or other == successor or @fees.get(other) == (old @fees).get(other)
  }

  fee = @fees.swap_remove(title) else return
  both = Amount(fee) + (@fees.get(successor) else 0)
  merged_fee = Money(min(both, @prices[successor]))
  @fees[successor] = merged_fee
  take_off(both - merged_fee, edit @spend, edit @minimum)
  @books = proof_only(@books.after_merger(title, successor))
}

// The publisher gives a title a new price. If it's in the package, its fee can fall but never
// rises.
pub fn Budget.reprice(edit self, title: TitleId, price: Money) fails Problem {
  claim @is_no_worse_than(old self)
  claim if succeeds {
    identical(@books, (old @books).after_repricing(title, price))
  }

  claim fails == ((old @prices).values().sum() - (old @prices)[title] + price > money.max_money)

  // The package has the same titles, and none of them costs more.
  claim every id: TitleId { @fees.has(id) == (old @fees).has(id) }
  claim every id, fee in @fees { fee <= (old @fees)[id] }

  @list_total = Money.of(Amount(@list_total) - @prices[title] + price) else fail :prices_too_large
  @prices[title] = price
  if @fees.get(title) is some(fee) and price < fee {
    take_off(fee - price, edit @spend, edit @minimum)
    @fees[title] = price
  }

  @books = proof_only(@books.after_repricing(title, price))
}

// How much more a title's price is than what's left of the cap, or 0 if it fits.
pub fn Budget.over_cap_by(self, title: TitleId) -> Money {
  if @cap_left is some(left) { max(@prices[title] - left, 0) } else { 0 }
}

// The title has to fit. It uses its whole price, whatever the month.
pub fn Budget.use_cap(edit self, title: TitleId) {
  if @cap_left is some(left) { @cap_left = Money(left - @prices[title]) }
  @books = proof_only(@books.after_using_cap(title))
}

// A title transfers into the package, at its own price. Unless the year has been billed, the
// minimum rises with the fees, so that there's no more room to cancel other titles.
pub fn Budget.admit(edit self, title: TitleId, from: YearMonth) fails Problem {
  require not @fees.has(title)
  claim if succeeds { identical(@books, (old @books).after_entry(title, from)) }
  claim if succeeds { @keeps_terms_of(old self) } else { identical(self, old self) }

  price = @prices[title]
  is_billed = from.year == @year and from.month > 1
  if @has_minimum and not is_billed {
    @minimum = Money.of(@minimum + price) else fail :minimum_too_large(title, @year)
  }

  @fees[title] = price
  @spend += price
  @books = proof_only(@books.after_entry(title, from))
}

pub fn Budget.allowance_left(self) -> Amount { @allowance - @allowance_used }

// How much less the titles would cost. It's negative for a swap to dearer titles.
pub fn Budget.saving(self, wish: Wish) -> Amount {
  claim result == @spend - @books.spend_after(wish)

  wish.drop.sum(title => @fees[title]) - wish.add.sum(title => @prices[title])
}

// How far under the minimum the wish would leave the fees, or 0 if it causes no breach.
pub fn Budget.shortfall(self, wish: Wish) -> Amount {
  claim result == if @books.is_breached_by(wish) { @minimum - @books.spend_after(wish) } else { 0 }

  saving = @saving(wish)
  if saving > 0 { max(@minimum - (@spend - saving), 0) } else { 0 }
}

pub fn Budget.use_allowance(edit self, amount: Amount) {
  require 0 <= amount <= @allowance_left()

  @allowance_used += amount
  @books = proof_only(@books.after_using(amount))
}

// The titles to drop have to be in the package, and those to add outside it.
pub fn Budget.exchange(edit self, wish: Wish) {
  claim @spend == (old @books).spend_after(wish)
  claim identical(self, Budget { ..old self, fees: @fees, spend: @spend, books: @books })
  claim identical(@books, (old @books).after_exchange(wish))
  claim every title: TitleId {
    @fees.get(title)
      == if wish.add.has(title) {
        @prices.get(title)
      } else if wish.drop.has(title) {
        none
      } else {
        (old @fees).get(title)
      }
  }

  for at, title in wish.drop {
    invariant @spend == old @spend - sum_for(wish.drop[..at], @books.fees)
    invariant every id: TitleId {
      @fees.get(id) == if wish.drop[..at].has(id) { none } else { (old @fees).get(id) }
    }

    fee = @fees.swap_remove(title) else panic("a dropped title is in the package")
    @spend -= fee
  }

  for at, title in wish.add {
    invariant @spend
      == old @spend - sum_for(wish.drop, @books.fees) + sum_for(wish.add[..at], @books.prices)
    invariant every id: TitleId {
      @fees.get(id)
        == if wish.add[..at].has(id) {
          @prices.get(id)
        } else if wish.drop.has(id) {
          none
        } else {
          (old @fees).get(id)
        }
    }

    if @fees.has(title) { panic("an added title isn't in the package") }
    @fees[title] = @prices[title]
    @spend += @prices[title]
  }

  @books = proof_only(@books.after_exchange(wish))
}
