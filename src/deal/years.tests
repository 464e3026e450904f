fn written(pairs: [(Year, Year)]) -> Text {
  set = YearSet.of(pairs.map(((first, last)) => Span { first, last }))
  set.spans.map(span => "{span}").join(", ")
}

test "spans that touch or overlap are joined, and gaps are kept" {
  expect written([]) == ""
  expect written([(2001, 2003), (2004, 2004)]) == "2001-2004"
  expect written([(2005, 2005), (2001, 2003)]) == "2001-2003, 2005"
  expect written([(2001, 2002), (2008, 2009), (2005, 2005), (2002, 2007)]) == "2001-2009"
  expect written([(2001, 2009), (2003, 2004)]) == "2001-2009"
  expect written([(9999, 9999), (1, 1)]) == "1, 9999"
}

type EarlyYear = Int where 1 <= it <= 20

test "a set has exactly the years that were added" (pairs: List<(EarlyYear, EarlyYear)>) {
  spans = pairs.map(((a, b)) => Span { first: min(a, b), last: max(a, b) })
  set = YearSet.of(spans)
  for year in 0..=21 {
    expect set.spans.count(span => span.has(year)) == min(1, spans.count(span => span.has(year)))
  }
}
