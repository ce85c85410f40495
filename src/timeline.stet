// Finds the things that were going on during a span of days, without looking at all of the rest.
import ./days { Span }

// `id` is the thing's position in a list that the caller keeps. One thing may have several entries.
pub data Entry { span: Span, id: Size }

pub type Timeline { root: Node? }

// Its `bounds` take in all of its entries, so a search for other days can skip it.
type Node { bounds: Span, contents: Contents, entries: ProofOnly<List<Entry>> }
  claim every entry in @entries {
    @bounds.first <= entry.span.first and entry.span.last <= @bounds.last
  }
  claim match @contents {
    :one(id) => @entries == [Entry { span: @bounds, id }]
    :halves(early, late) => @entries == early.entries + late.entries
  }

type Contents = one(id: Size) | halves(early: Node, late: Node)

pub fn Timeline.of(entries: [Entry]) -> Timeline {
  claim every entry: Entry { result.holds(entry) == entries.has(entry) }

  if entries.is_empty() { return Timeline { root: none } }

  // Sorting keeps each node's bounds narrow.
  Timeline { root: Node.of(entries.sorted_by(entry => entry.span.first)) }
}

fn Node.of(entries: [Entry]) -> Node {
  require not entries.is_empty()
  claim result.entries == entries

  if entries is [only] {
    return Node { bounds: only.span, contents: :one(only.id), entries: proof_only(entries) }
  }

  early = Node.of(entries[..entries.size / 2])
  late = Node.of(entries[entries.size / 2..])
  bounds = Span {
    first: min(early.bounds.first, late.bounds.first),
    last: max(early.bounds.last, late.bounds.last),
  }

  Node { bounds, contents: :halves(early, late), entries: proof_only(entries) }
}

// The ids of the entries that share a day with the span, in no set order.
pub fn Timeline.during(self, span: Span) -> List<Size> {
  claim every entry: Entry {
    if @holds(entry) and entry.span.meets(span) { result.has(entry.id) }
  }

  var ids = List<Size>()
  if @root is some(root) { root.search(span, edit ids) }
  ids
}

fn Node.search(self, span: Span, edit ids: List<Size>) {
  claim every id in old ids { ids.has(id) }
  claim every entry in @entries {
    if entry.span.meets(span) { ids.has(entry.id) }
  }

  if not @bounds.meets(span) { return }
  match @contents {
    :one(id) => ids.push(id)
    :halves(early, late) => {
      early.search(span, edit ids)
      late.search(span, edit ids)
    }
  }
}

pub spec fn Timeline.holds(self, entry: Entry) -> Bool {
  @root is some(root) and root.entries.has(entry)
}
