// Claims count months from the year 0, so that each has a month before it. None of this runs.

import time { YearMonth }
import ./request { Request }

pub spec fn month_number(month: YearMonth) -> Int { january(month.year) + month.month - 1 }
pub spec fn january(year: Int) -> Int { 12 * year }

pub spec fn first_month_of(request: Request) -> Int { january(request.contract.years[0].year) }

pub spec fn last_month_of(request: Request) -> Int {
  first_month_of(request) + 12 * request.contract.years.size - 1
}

// No volume is earned once the contract has ended.
pub spec fn month_reported(request: Request) -> Int {
  min(month_number(request.as_of), last_month_of(request))
}
