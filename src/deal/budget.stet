// The money of one contract year: its fees, its minimum spend and its cancellation allowance.

import ./contract { Terms }
import ./money { Amount, Money }
import ./request { TitleId }
import ./years { Year }

pub type Budget {
  pub readonly year: Year,
  pub readonly prices: Map<TitleId, Money>,  // every title, in the order that the desk listed them
  pub readonly fees: Map<TitleId, Money>,    // the titles that are in the package
  pub readonly spend: Amount,
  pub readonly minimum: Money,
  pub readonly allowance: Money,
}
  claim @spend == @fees.values().sum()

// `fees` is the package as it was signed. Its total has to be an amount of Money.
pub fn Budget.new(
  terms: Terms,
  take prices: Map<TitleId, Money>,
  take fees: Map<TitleId, Money>,
) -> Budget {
  spend = Money(fees.values().sum())
  Budget {
    year: terms.year,
    prices,
    fees,
    spend,
    minimum: terms.minimum_spend,
    allowance: terms.allowance.value(spend),
  }
}

// What's charged on top of the titles' fees, to reach the minimum spend.
pub fn Budget.top_up(self) -> Amount { max(@minimum - @spend, 0) }

// What the year costs, if the package stays as it is.
pub fn Budget.total(self) -> Amount { @spend + @top_up() }

// The publisher takes a title out. The minimum falls with the fees, and the allowance isn't
// touched.
pub fn Budget.release(edit self, title: TitleId) {
  fee = @fees.swap_remove(title) else return
  @spend -= fee
  @minimum = max(@minimum - fee, 0)
}
