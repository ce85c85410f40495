// Sets of days. Nothing here goes a day at a time, since a mistyped year can span millions of them.

// It includes both of its ends, and is empty if `last` is before `first`.
pub data Span { first: Int, last: Int }

pub fn Span.has(self, day: Int) -> Bool { @first <= day <= @last }

pub fn Span.is_empty(self) -> Bool { @last < @first }

pub fn Span.overlap(self, other: Span) -> Span {
  Span { first: max(@first, other.first), last: min(@last, other.last) }
}

pub fn Span.meets(self, other: Span) -> Bool { not @overlap(other).is_empty() }

// Its spans are in order, with at least a day between them, so a day is found by a binary search.
pub type Days { pub readonly spans: List<Span> }
  claim are_apart(@spans)

// The spans may overlap, and be in any order.
pub fn Days.of(spans: [Span]) -> Days {
  claim every day: Int { result.holds(day) == covers(spans, day) }

  sorted = spans.sorted_by(span => span.first)
  var merged = List<Span>()
  for at, span in sorted {
    invariant every day: Int { covers(merged, day) == covers(sorted[..at], day) }
    invariant every done in merged {
      every later in sorted[at..] { done.first <= later.first }
    }

    if span.is_empty() { continue }
    if edit merged.last() is some(previous) and span.first <= previous.last + 1 {
      previous.last = max(previous.last, span.last)
    } else {
      merged.push(span)
    }
  }

  Days { spans: merged }
}

// Its spans that end on the day or later.
fn Days.spans_from(self, day: Int) -> [Span] {
  @spans[@spans.partition_point(span => span.last < day)..]
}

pub fn Days.has(self, day: Int) -> Bool {
  claim result == @holds(day)

  @spans_from(day).first() is some(span) and span.has(day)
}

pub fn Days.first_in(self, span: Span) -> Int? {
  claim if result is some(day) { span.has(day) and @holds(day) }
  claim every day in span.first..=span.last {
    if @holds(day) { result is some(first) and first <= day }
  }

  shared_days = (try @spans_from(span.first).first()).overlap(span)
  if shared_days.is_empty() { none } else { shared_days.first }
}

pub fn Days.first_missing_in(self, span: Span) -> Int? {
  claim if result is some(day) { span.has(day) and not @holds(day) }
  claim if result is none {
    every day in span.first..=span.last { @holds(day) }
  }

  var day = span.first
  if @spans_from(day).first() is some(next) and next.has(day) { day = next.last + 1 }
  if span.has(day) { day } else { none }
}

pub fn Days.shared_with(self, other: Days) -> Days {
  claim every day: Int { result.holds(day) == (@holds(day) and other.holds(day)) }

  Days.of(@spans.flat_map(span => other.parts_of(span)))
}

// The parts of the span that it has.
fn Days.parts_of(self, span: Span) -> List<Span> {
  claim every day: Int { covers(result, day) == (span.has(day) and @holds(day)) }

  later = @spans_from(span.first)
  later[..later.partition_point(own => own.first <= span.last)].map(own => own.overlap(span))
}

// The parts of the span that it lacks.
pub fn Days.gaps_in(self, span: Span) -> List<Span> {
  claim every day: Int { covers(result, day) == (span.has(day) and not @holds(day)) }

  var gaps = List<Span>(), rest = span
  while @first_missing_in(rest) is some(first) {
    invariant rest.last == span.last and rest.first >= span.first
    invariant every day: Int {
      covers(gaps, day) == (span.has(day) and day < rest.first and not @holds(day))
    }

    rest.first = @first_in(Span { ..rest, first }) else (rest.last + 1)
    gaps.push(Span { first, last: rest.first - 1 })
  }

  gaps
}

pub spec fn Days.holds(self, day: Int) -> Bool { covers(@spans, day) }

pub spec fn covers(spans: [Span], day: Int) -> Bool {
  any span in spans { span.first <= day <= span.last }
}

spec fn are_apart(spans: [Span]) -> Bool {
  every at, span in spans {
    span.first <= span.last and every earlier in spans[..at] { earlier.last + 1 < span.first }
  }
}
