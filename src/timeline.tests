// These are few, so that spans often touch, nest or are empty.
type Small = Int where 0 <= it <= 12

test "a search finds just the entries that share a day with it" (
  ends: List<(Small, Small)>,
  first: Small,
  last: Small,
) {
  entries = List.filled_by(ends.size, id => Entry {
    span: Span { first: ends[id].0, last: ends[id].1 },
    id,
  })

  var expected = List<Size>()
  for entry in entries {
    for day in first..=last {
      if entry.span.has(day) { expected.push_unique(entry.id) }
    }
  }

  expect Timeline.of(entries).during(Span { first, last }).sorted() == expected
}

// This fails by running out of time.
test "one long entry doesn't slow the search among many short ones" {
  count = 100_000
  var entries = List.filled_by(count, id => Entry { span: Span { first: id, last: id }, id })
  entries[0].span.last = count
  timeline = Timeline.of(entries)
  for day in 1..count {
    expect timeline.during(Span { first: day, last: day }).size == 2
  }
}
