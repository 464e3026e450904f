// Exact sets of volume years, kept as ranges such as 1998-2004, 2007.

import json { Json }

pub type Year = Int where 1 <= it <= 9999

// The years from `first` to `last`, including both.
pub data Span { first: Year, last: Year } where first <= last, "ends before it begins"

pub Span is Json

pub fn Span.has(self, year: Int) -> Bool { @first <= year <= @last }

pub Span is Shown {
  fn text(self) -> Text {
    if @first == @last { "{@first}" } else { "{@first}-{@last}" }
  }
}

pub type YearSet { pub readonly spans: List<Span> = [] }
  // The spans are in order with a gap between them, so each set has just one spelling.
  claim are_apart(@spans)

spec fn are_apart(spans: [Span]) -> Bool {
  every j in 0..spans.size {
    every i in 0..j { spans[i].last + 1 < spans[j].first }
  }
}

pub spec fn covers(spans: [Span], year: Int) -> Bool {
  any span in spans { span.first <= year <= span.last }
}

// The spans may overlap, and be in any order.
pub fn YearSet.of(spans: [Span]) -> YearSet {
  claim every year: Int { covers(result.spans, year) == covers(spans, year) }

  var set = YearSet {}
  for span in spans { set.add(span) }

  set
}

pub fn YearSet.add(edit self, added: Span) {
  claim every year: Int {
    covers(@spans, year) == (covers(old @spans, year) or added.first <= year <= added.last)
  }

  // The spans in start..end overlap or touch the new one.
  var start = 0
  while start < @spans.size and @spans[start].last + 1 < added.first { start += 1 }
  var end = start
  while end < @spans.size and @spans[end].first <= added.last + 1 { end += 1 }

  joined = if start == end {
    added
  } else {
    Span {
      first: min(added.first, @spans[start].first),
      last: max(added.last, @spans[end - 1].last),
    }
  }

  @spans = @spans[..start] + [joined] + @spans[end..]
}
