import ./deal { adjust }
import ./request { Request }
import ./samples { lettered_deal, month, nature_deal, permanent }
import ./statement { Holding }
import ./years { Span }

test "paid years are added to those that were owned, and a gap stays a gap" {
  expect permanent(adjust(nature_deal()).holdings_at_end)
    == ["algae 2010-2014 2025-2027", "birds 2020-2027", "coral 2025-2027"]
}

test "a volume isn't owned before it's paid for" {
  var request = nature_deal()
  request.as_of = month("2024-12")
  expect permanent(adjust(request).holdings) == ["algae 2010-2014", "birds 2020-2024"]
  request.as_of = month(each("2025-01", "2025-12"))
  expect permanent(adjust(request).holdings)
    == ["algae 2010-2014 2025", "birds 2020-2025", "coral 2025"]
}

test "nothing more is earned after the contract ends" {
  statement = adjust(Request { ..nature_deal(), as_of: month("9999-12") })
  expect statement.holdings
    == statement.holdings_at_end.map(holding => Holding { ..holding, is_in_package: false })
  expect permanent(statement.holdings)[2] == "coral 2025-2027"
}

test "a title can be owned through the contract's last year, and no later" {
  var request = lettered_deal()
  request.as_of = month(each("2026-12", "2027-03", "2031-01"))
  request.titles[0].owned = [Span { first: 2010, last: 2029 }]
  expect permanent(adjust(request).holdings)[0] == "a 2010-2029"

  request.titles[0].owned = [Span { first: 2010, last: 2030 }]
  expect adjust(request) fails :owned_after_contract("a", 2030)
}

test "each range of each title is checked, in the package or not" {
  var request = lettered_deal()
  request.titles[3].owned = [Span { first: 2001, last: 2002 }, Span { first: 2010, last: 2014 }]
  request.titles[3].owned.insert(each(0..=2), Span { first: 2040, last: 2041 })
  expect adjust(request) fails :owned_after_contract("m", 2041)
}
