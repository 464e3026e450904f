// Calls the library from Stet, to ask whether one swap is allowed.
import time { YearMonth }
import /src/deal/contract { Contract, Terms }
import /src/deal/deal
import /src/deal/request { Request, Title, Wish }

fn main() {
  statement = deal.adjust(Request {
    as_of: YearMonth { year: 2026, month: 11 },
    contract: Contract {
      years: [Terms { year: 2027, allowance: :percent(50), minimum_spend: 800 }],
    },
    titles: [
      Title { id: "birds", name: "Bird Study Notes", price: 900 },
      Title { id: "gulls", name: "Gull Watch", price: 700, status: :offered },
    ],
    wishes: [Wish { year: 2027, drop: ["birds"], add: ["gulls"] }],
  })

  if statement.decisions[0].verdict is :below_minimum(breach) {
    for shortfall in breach.shortfalls {
      Console.print("{shortfall.amount} short in {shortfall.year}")
    }
  }
}
