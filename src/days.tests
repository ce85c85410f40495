// These are few, so that spans often touch, overlap or are empty.
type Small = Int where 0 <= it <= 12

fn spans_of(ends: [(Small, Small)]) -> List<Span> {
  ends.map(((first, last)) => Span { first, last })
}

test "a set has just the days of the spans that it was made from" (ends: List<(Small, Small)>) {
  spans = spans_of(ends)
  days = Days.of(spans)
  for day in -1..=13 { expect days.has(day) == spans.any(span => span.has(day)) }
}

expect Days.of(spans_of([(7, 9), (3, 4), (6, 5), (0, 2), (8, 8)])).spans
  == spans_of([(0, 4), (7, 9)])

test "a set splits any span into its own days and its gaps" (
  ends: List<(Small, Small)>,
  first: Small,
  last: Small,
) {
  days = Days.of(spans_of(ends))
  span = Span { first, last }
  held = days_in([span]).filter(day => days.has(day))
  missing = days_in([span]).filter(day => not days.has(day))
  expect days_in(Days.of([span]).shared_with(days).spans) == held
  expect days.first_in(span) == held.first()
  expect days_in(days.gaps_in(span)) == missing
  expect days.first_missing_in(span) == missing.first()
}

fn days_in(spans: [Span]) -> List<Int> {
  var days = List<Int>()
  for span in spans {
    for day in span.first..=span.last { days.push(day) }
  }

  days
}
