// These are few, so that spans often touch, overlap or are empty.
type Small = Int where 0 <= it <= 12

fn spans_of(ends: [(Small, Small)]) -> List<Span> {
  ends.map(((first, last)) => Span { first, last })
}

test "a set has just the days of the spans that it was made from" (ends: List<(Small, Small)>) {
  spans = spans_of(ends)
  days = Days.of(spans)
  for day in -1..=13 { expect days.has(day) == spans.any(span => span.has(day)) }
}

expect Days.of(spans_of([(7, 9), (3, 4), (6, 5), (0, 2), (8, 8)])).spans
  == spans_of([(0, 4), (7, 9)])
