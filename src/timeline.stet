// Finds the things that were going on during a span of days, without looking at all of the rest.
import ./days { Span }

// `id` is the thing's position in a list that the caller keeps. One thing may have several entries.
pub data Entry { span: Span, id: Size }

pub type Timeline { root: Node?, pub readonly entries: ProofOnly<List<Entry>> }
  claim every entry in @entries { @root is some(root) and root.entries.has(entry) }
  claim if @root is some(root) {
    every entry in root.entries { @entries.has(entry) }
  }

// Its `bounds` take in all of its entries, so a search for other days can skip it.
type Node { bounds: Span, contents: Contents, entries: ProofOnly<List<Entry>> }
  claim every entry in @entries {
    @bounds.first <= entry.span.first and entry.span.last <= @bounds.last
  }
  claim match @contents {
    :one(id) => @entries == [Entry { span: @bounds, id }]
    :halves(early, late) => @entries == early.entries + late.entries
  }

type Contents = one(id: Size) | halves(early: Node, late: Node)

pub fn Timeline.of(entries: [Entry]) -> Timeline {
  claim result.entries == entries

  if entries.is_empty() { return Timeline { root: none, entries: proof_only(entries) } }

  // Sorting keeps each node's bounds narrow.
  root = Node.of(entries.sorted_by(entry => entry.span.first))
  Timeline { root, entries: proof_only(entries) }
}

fn Node.of(entries: [Entry]) -> Node {
  require not entries.is_empty()
  claim result.entries == entries

  if entries is [only] {
    return Node { bounds: only.span, contents: :one(only.id), entries: proof_only(entries) }
  }

  early = Node.of(entries[..entries.size / 2])
  late = Node.of(entries[entries.size / 2..])
  bounds = Span {
    first: min(early.bounds.first, late.bounds.first),
    last: max(early.bounds.last, late.bounds.last),
  }

  Node { bounds, contents: :halves(early, late), entries: proof_only(entries) }
}

// The ids of the entries that share a day with the span, in no set order.
pub fn Timeline.during(self, span: Span) -> List<Size> {
  claim every entry in @entries {
    if entry.span.meets(span) { result.has(entry.id) }
  }

  claim every id in result { is_met(@entries, id, span) }
  claim terminates

  var ids = List<Size>()
  if @root is some(root) { root.search(span, edit ids) }
  ids
}

fn Node.search(self, span: Span, edit ids: List<Size>) {
  claim every id in old ids { ids.has(id) }
  claim every entry in @entries {
    if entry.span.meets(span) { ids.has(entry.id) }
  }

  claim every id in ids { (old ids).has(id) or is_met(@entries, id, span) }
  claim terminates

  if not @bounds.meets(span) { return }
  match @contents {
    :one(id) => ids.push(id)
    :halves(early, late) => {
      early.search(span, edit ids)
      late.search(span, edit ids)
    }
  }
}

spec fn is_met(entries: [Entry], id: Int, span: Span) -> Bool {
  any entry in entries { entry.id == id and entry.span.meets(span) }
}
