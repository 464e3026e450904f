// The budgets of this year and of the years to come. A change to the package applies to them all.

import ./budget { Budget }
import ./contract { Contract }
import ./money { Money }
import ./request { Problem, Title, TitleId }

pub type Plan { pub readonly budgets: List<Budget> } where budgets.size > 0

pub fn Plan.new(contract: Contract, titles: [Title]) -> Plan fails Problem {
  schedules = titles.map(title => {
    contract.prices(title.price, title.price_year) else fail Problem.prices_too_large
  })

  var budgets = List<Budget>()
  for at, terms in contract.years {
    var prices = Map<TitleId, Money>(), fees = Map<TitleId, Money>(), total: Money = 0
    for row, title in titles {
      price = schedules[row][at]
      total = Money.of(total + price) else fail :prices_too_large
      prices[title.id] = price
      if title.status is :subscribed { fees[title.id] = price }
    }

    budgets.push(Budget.new(terms, prices, fees))
  }

  Plan { budgets }
}

pub fn Plan.this_year(self) -> read Budget { @budgets[0] }

pub fn Plan.start_next_year(edit self) {
  require @budgets.size > 1

  _ = @budgets.remove(0)
}

pub fn Plan.release(edit self, title: TitleId) {
  for edit budget in @budgets { budget.release(title) }
}
