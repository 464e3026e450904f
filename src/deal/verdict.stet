// The answers that a wish can get.

import json { Json }
import time { YearMonth }
import ./catalog { Availability }
import ./money { Amount }
import ./request { TitleId }
import ./years { Year }

// Every case but the first is a refusal, which changes nothing.
pub type Verdict =
  | granted(Grant)
  | not_in_package(Obstacle)      // a title to drop
  | already_in_package(Obstacle)  // a title to add
  | not_on_offer(Obstacle)        // a title to add
  | below_minimum(Breach)
  | leaving(Departure)  // a title to drop or add
  | over_allowance(Excess)

pub Verdict is Json { tag = :member("type") }

pub data Grant { allowance_used: Amount }
pub data Obstacle { title: TitleId, availability: Availability }
pub data Breach { shortfalls: List<Shortfall> }
pub data Shortfall { year: Year, amount: Amount }
pub data Departure { title: TitleId, from: YearMonth }
pub data Excess { needed: Amount, left: Amount }
