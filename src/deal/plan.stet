// The budgets of this year and of the years to come. A change to the package applies to them all.

import time { YearMonth }
import ./books {
  YearBooks, after_grant, after_joining, are_shortfalls, new_price_in, price_after, price_list,
  signed_fees, signed_year,
}
import ./budget { Budget }
import ./contract { Contract, Terms }
import ./money { Money }
import ./request { Problem, Title, TitleId, Wish, have_own_ids }
import ./verdict { Breach, Departure, Excess, Grant, Shortfall, Verdict }

pub type Plan { pub readonly budgets: Deque<Budget> } where budgets.size > 0
  claim every at, budget in @budgets { budget.year == @budgets[0].year + at }

pub spec fn Plan.is_no_worse_than(self, before: Plan) -> Bool {
  @budgets.size == before.budgets.size
    and every at in 0..@budgets.size { @budgets[at].is_no_worse_than(before.budgets[at]) }
}

// Wishes never cost the library a top-up, or use a later year's allowance. They leave the other
// terms alone, and only a swap raises the fees.
pub spec fn Plan.keeps_terms_after_wishes(self, before: Plan, has_swap: Bool) -> Bool {
  @budgets.size == before.budgets.size and every at, budget in @budgets {
    was = before.budgets[at]
    budget.year == was.year
      and budget.under_minimum() <= was.under_minimum()
      and (at == 0 or budget.allowance_used == was.allowance_used)
      and budget.allowance == was.allowance
      and budget.cap_left == was.cap_left
      and identical(budget.books.prices, was.books.prices)
      and (budget.spend <= was.spend or has_swap)
  }
}

pub spec fn Plan.books(self) -> [YearBooks] { @budgets.map(budget => budget.books) }

pub spec fn Plan.never_bills(self, title: TitleId) -> Bool {
  every budget in @budgets { not budget.fees.has(title) }
}

pub fn Plan.new(contract: Contract, titles: [Title]) -> Plan fails Problem {
  proved require have_own_ids(titles)
  claim if succeeds {
    every at, budget in result.budgets {
      identical(budget.books, signed_year(contract.years, at, titles))
    }
  }

  claim if succeeds {
    result.budgets.size == contract.years.size
      and every at, terms in contract.years { result.budgets[at].year == terms.year }
  }

  claim if succeeds {
    every budget in result.budgets {
      every id: TitleId {
        budget.fees.has(id)
          == any title in titles { title.id == id and title.status is :subscribed }
      }
    }
  }

  schedules = titles.map(title => {
    contract.prices(title.price, title.price_year) else fail Problem.prices_too_large
  })

  var budgets = List<Budget>()
  for at in 0..contract.years.size {
    budgets.push(signed_budget(contract.years, at, titles, schedules))
  }

  Plan { budgets: Deque.of(budgets) }
}

// `schedules` has each title's price in each year.
fn signed_budget(years: [Terms], at: Int, titles: [Title], schedules: [List<Money>]) -> Budget
    fails Problem {
  spec so_far = years[..at + 1]

  proved require 0 <= at < years.size and schedules.size == titles.size and have_own_ids(titles)
  proved require every row, title in titles {
    schedules[row].get(at) == price_after(so_far, title.price, title.price_year)
  }

  claim if succeeds { identical(result.books, signed_year(years, at, titles)) }

  var prices = Map<TitleId, Money>(), fees = Map<TitleId, Money>(), total: Money = 0
  for row, title in titles {
    invariant identical(SpecMap.of(prices), price_list(so_far, titles[..row]))
    invariant identical(SpecMap.of(fees), signed_fees(so_far, titles[..row]))
    invariant total == prices.values().sum()
    invariant every later in row..titles.size { not prices.has(titles[later].id) }

    // The signed lists grow by this title, as the maps are about to.
    proof one_more_title(so_far, titles, row)
    price = schedules[row][at]
    total = Money.of(total + price) else fail :prices_too_large
    spec listed = SpecMap.of(prices)
    prices[title.id] = price

    // Without this step, the first invariant needs the prover's longer search.
    prove identical(SpecMap.of(prices), listed.with_entry(title.id, price))
    if title.status is :subscribed {
      spec before = SpecMap.of(fees)
      fees[title.id] = price
      prove identical(SpecMap.of(fees), before.with_entry(title.id, price))
    }
  }

  Budget.new(years[at], prices, total, fees)
}

proof fn one_more_title(years: [Terms], titles: [Title], row: Int) {
  require 0 <= row < titles.size

  spec title = titles[row]
  spec price = price_after(years, title.price, title.price_year)
  spec prices = price_list(years, titles[..row])
  spec fees = signed_fees(years, titles[..row])

  claim identical(price_list(years, titles[..row + 1]), prices.with_entry(title.id, price))
  claim identical(
    signed_fees(years, titles[..row + 1]),
    if title.status is :subscribed { fees.with_entry(title.id, price) } else { fees },
  )
}

pub fn Plan.this_year(self) -> read Budget { @budgets[0] }

pub fn Plan.start_next_year(edit self) {
  require @budgets.size > 1

  _ = @budgets.pop_front()
}

pub fn Plan.release(edit self, title: TitleId) {
  claim @is_no_worse_than(old self) and @never_bills(title)
  claim identical(@books(), (old self).books().map(books => books.after_exit(title)))
  claim every at, budget in @budgets {
    every other: TitleId {
      other == title or budget.fees.get(other) == (old @budgets)[at].fees.get(other)
    }
  }

  spec before = @budgets
  for at in 0..@budgets.size {
    invariant @budgets.size == before.size and every i in 0..before.size {
      if i < at {
        identical(@budgets[i].books, before[i].books.after_exit(title))
      } else {
        identical(@budgets[i], before[i])
      }
    }

    @budgets[at].release(title)
  }
}

pub fn Plan.merge(edit self, title: TitleId, successor: TitleId) {
  claim @is_no_worse_than(old self)
  claim title == successor or @never_bills(title)
  claim identical(@books(), (old self).books().map(books => books.after_merger(title, successor)))
  claim every at, budget in @budgets {
    every other: TitleId {
      other == title
        or other == successor
        or budget.fees.get(other) == (old @budgets)[at].fees.get(other)
    }
  }

  spec before = @budgets
  for at in 0..@budgets.size {
    invariant @budgets.size == before.size and every i in 0..before.size {
      if i < at {
        identical(@budgets[i].books, before[i].books.after_merger(title, successor))
      } else {
        identical(@budgets[i], before[i])
      }
    }

    @budgets[at].merge(title, successor)
  }
}

// `price` is for this year, and each of the contract's later increases applies to it.
pub fn Plan.reprice(edit self, title: TitleId, price: Money, contract: Contract) fails Problem {
  spec before = old @budgets
  spec from = before[0].year

  claim @is_no_worse_than(old self)
  claim if succeeds {
    identical(
      @books(),
      (old self).books().map(books => {
        books.after_repricing(title, new_price_in(books.year, price, from, contract))
      }),
    )
  }

  claim every at, budget in @budgets {
    every id: TitleId { budget.fees.has(id) == before[at].fees.has(id) }
  }

  prices = contract.prices(price, @this_year().year) else fail :prices_too_large
  for at in 0..@budgets.size {
    invariant @budgets.size == before.size and every i in 0..before.size {
      if i < at {
        new_price = new_price_in(before[i].year, price, from, contract)
        identical(@budgets[i].books, before[i].books.after_repricing(title, new_price))
      } else {
        identical(@budgets[i], before[i])
      }
    }

    @budgets[at].reprice(title, prices[@budgets[at].year - contract.term().first])
  }
}

// The title has to fit this year's cap, and uses none of a later year's.
pub fn Plan.admit(edit self, title: TitleId, from: YearMonth) fails Problem {
  claim if succeeds {
    identical(@books(), after_joining((old self).books(), title, from))
  }

  claim @budgets.size == (old @budgets).size
  claim every at, budget in @budgets { budget.keeps_terms_of((old @budgets)[at]) }
  claim every at, budget in @budgets {
    every other, _ in budget.fees { other == title or (old @budgets)[at].fees.has(other) }
  }

  // It makes no room under a signed minimum, in any year whose wishes are still to be tried.
  claim every at, budget in @budgets {
    was = (old @budgets)[at]
    if was.has_minimum and (from.year < was.year or from.month == 1) {
      budget.spend - budget.minimum == was.spend - was.minimum
    }
  }

  @budgets[0].use_cap(title)
  spec capped = @budgets
  for at in 0..@budgets.size {
    invariant @budgets.size == capped.size and every i in 0..capped.size {
      if i < at {
        identical(@budgets[i].books, capped[i].books.after_entry(title, from))
      } else {
        identical(@budgets[i], capped[i])
      }
    }

    @budgets[at].admit(title, from)
  }
}

// Grants the wish if the contract's figures allow it, and none of its titles is `leaving`. The
// minimum is tested first, so that a wish that breaches it is always told its shortfall.
pub fn Plan.decide(edit self, wish: Wish, leaving: Departure?) -> Verdict {
  spec before = old @budgets
  spec is_breach = any budget in before { budget.books.is_breached_by(wish) }
  spec saving = before[0].spend - before[0].books.spend_after(wish)
  spec room = before[0].allowance - before[0].allowance_used

  // The answer is the first of these that applies, with its exact figures.
  claim match result {
    :below_minimum(breach) =>
      is_breach and are_shortfalls(breach.shortfalls, (old self).books(), wish)
    :leaving(departure) => not is_breach and leaving == departure
    :over_allowance(excess) => not is_breach
      and leaving is none
      and saving > room
      and excess.needed == saving
      and excess.left == room
    :granted(grant) => not is_breach
      and leaving is none
      and saving <= room
      and grant.allowance_used == max(saving, 0)
    :not_in_package(_) | :already_in_package(_) | :not_on_offer(_) => false
  }

  // A grant does what the plain rules say, and a refusal changes nothing.
  claim if result is :granted(_) { identical(@books(), after_grant((old self).books(), wish)) }
  claim if result is :granted(_) {
    every at, budget in @budgets { budget.spend == before[at].books.spend_after(wish) }
  }

  claim result is :granted(_) or identical(self, old self)

  // Either way, each year keeps its terms, and gains no title that the wish doesn't add.
  claim @keeps_terms_after_wishes(old self, has_swap: wish.add.size > 0)
  claim every at, budget in @budgets {
    every title, _ in budget.fees { before[at].fees.has(title) or wish.add.has(title) }
  }

  // All that it saves this year counts against the allowance.
  claim @budgets[0].allowance_used
    == before[0].allowance_used + max(before[0].spend - @budgets[0].spend, 0)

  // A later year counts too, since its minimum may have risen faster than the prices.
  shortfalls = @budgets.filter_map(budget => {
    amount = budget.shortfall(wish)
    if amount > 0 { Shortfall { year: budget.year, amount } } else { none }
  })

  if not shortfalls.is_empty() { return :below_minimum(Breach { shortfalls }) }
  if leaving is some(departure) { return :leaving(departure) }

  needed = max(@this_year().saving(wish), 0)
  left = @this_year().allowance_left()
  if needed > left { return :over_allowance(Excess { needed, left }) }

  @budgets[0].use_allowance(needed)
  spec debited = @budgets
  for at in 0..@budgets.size {
    invariant @budgets.size == debited.size and every i in 0..debited.size {
      if i < at {
        identical(@budgets[i].books, debited[i].books.after_exchange(wish))
      } else {
        identical(@budgets[i], debited[i])
      }
    }

    @budgets[at].exchange(wish)
  }

  // Without this step, the claim about `after_grant` needs the prover's longer search.
  prove every at, budget in @budgets {
    identical(budget.books, after_grant((old self).books(), wish)[at])
  }

  :granted(Grant { allowance_used: needed })
}
