fn rising() -> Contract {
  Contract {
    years: [
      Terms { year: 2025, increase_percent: 2 },
      Terms { year: 2026, increase_percent: 10 },
      Terms { year: 2027, increase_percent: 3.25 },
    ],
  }
}

test "increases compound, and each year's price is a whole number of cents" {
  expect rising().prices(99.99, none) == [101.99, 112.19, 115.84]
}

test "a price that's quoted for a year only rises after that year" {
  expect rising().prices(100, 2026) == [100, 100, 103.25]
}

test "a price that outgrows the largest amount has no answer" {
  expect rising().prices(money.max_money, none) is none
}

test "an allowance or a cap is an amount, or a percentage of the signed package" {
  expect Limit.amount(300).value(10_000) == 300
  expect Limit.percent(2.5).value(10_000) == 250
}

test "a contract's years have to follow one another" {
  years = each("", `{"year":2025},{"year":2027}`, `{"year":2026},{"year":2025}`)
  expect json.decode<Contract>(`{"years":[` + years + `]}`) fails json.Error { .. }
}

test "a contract is read from JSON" {
  contract =
    json.decode<Contract>(`{"years":[{"year":2025,"allowance":{"percent":5}},{"year":2026}]}`)
  expect contract.term() == Span { first: 2025, last: 2026 }
  expect contract.years[0].allowance == :percent(5)
}
