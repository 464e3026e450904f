// The budgets of this year and of the years to come. A change to the package applies to them all.

import ./budget { Budget }
import ./contract { Contract }
import ./money { Money }
import ./request { Problem, Title, TitleId, Wish }
import ./verdict { Breach, Excess, Grant, Shortfall, Verdict }

pub type Plan { pub readonly budgets: List<Budget> } where budgets.size > 0

pub fn Plan.new(contract: Contract, titles: [Title]) -> Plan fails Problem {
  schedules = titles.map(title => {
    contract.prices(title.price, title.price_year) else fail Problem.prices_too_large
  })

  var budgets = List<Budget>()
  for at, terms in contract.years {
    var prices = Map<TitleId, Money>(), fees = Map<TitleId, Money>(), total: Money = 0
    for row, title in titles {
      price = schedules[row][at]
      total = Money.of(total + price) else fail :prices_too_large
      prices[title.id] = price
      if title.status is :subscribed { fees[title.id] = price }
    }

    budgets.push(Budget.new(terms, prices, fees))
  }

  Plan { budgets }
}

pub fn Plan.this_year(self) -> read Budget { @budgets[0] }

pub fn Plan.start_next_year(edit self) {
  require @budgets.size > 1

  _ = @budgets.remove(0)
}

pub fn Plan.release(edit self, title: TitleId) {
  for edit budget in @budgets { budget.release(title) }
}

pub fn Plan.merge(edit self, title: TitleId, successor: TitleId) {
  for edit budget in @budgets { budget.merge(title, successor) }
}

// Grants the wish if the contract's figures allow it. The minimum is tested first, so that a wish
// that breaks both limits is still told its shortfall.
pub fn Plan.decide(edit self, wish: Wish) -> Verdict {
  // A later year counts too, since its minimum may have risen faster than the prices.
  shortfalls = @budgets.filter_map(budget => {
    amount = budget.shortfall(wish)
    if amount > 0 { Shortfall { year: budget.year, amount } } else { none }
  })

  if not shortfalls.is_empty() { return :below_minimum(Breach { shortfalls }) }

  needed = max(@this_year().saving(wish), 0)
  left = @this_year().allowance_left()
  if needed > left { return :over_allowance(Excess { needed, left }) }

  @budgets[0].use_allowance(needed)
  for edit budget in @budgets { budget.exchange(wish) }
  :granted(Grant { allowance_used: needed })
}
