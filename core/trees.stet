// Rebuilds the call tree from the spans' parent links.

import ./spans { Span, SpanError, canonical }

// A span's place in a depth-first walk of the tree. Its descendants take the places just after it.
pub type Position = Int

// The spans of one or more traces, ready to be checked against any number of patterns.
pub type CallTree {
  // Each span comes before its descendants, and siblings are in order of their recorded starts.
  pub readonly spans: List<Span>,
  // The ids that are named as a parent but belong to no span, in ascending order.
  pub readonly missing_parents: List<Text>,
  subtree_ends: List<Position>,
}

pub fn CallTree.new(spans: [Span]) -> CallTree fails SpanError { rebuild(canonical(spans)) }

fn rebuild(spans: [Span]) -> CallTree {
  var index_of = Map<Str, Int>()
  for index, span in spans {
    if index_of.has(span.id) { fail SpanError.conflicting_id(span.id) }
    if span.end < span.start { fail SpanError.ends_before_start(span.id) }
    index_of[span.id] = index
  }

  var parents = List<Int?>(), missing_parents = List<Text>()
  for span in spans {
    if span.parent is some(id) {
      if not index_of.has(id) { missing_parents.push(id) }
      parents.push(index_of.get(id))
    } else {
      parents.push(none)
    }
  }

  missing_parents.sort()
  missing_parents.dedup()

  order = depth_first_order(spans, parents)
  var sizes = List.filled(spans.size, 1)
  for index in reverse order {
    if parents[index] is some(parent) { sizes[parent] += sizes[index] }
  }

  CallTree {
    spans: order.map(index => spans[index]),
    missing_parents,
    subtree_ends: List.filled_by(order.size, position => position + sizes[order[position]]),
  }
}

// Lists the spans' indexes. It doesn't recurse, since a trace may be of any depth.
fn depth_first_order(spans: [Span], parents: [Int?]) -> List<Int> {
  var by_start = List.filled_by(spans.size, index => index)
  by_start.sort_by_int(index => spans[index].start)

  // The latest is first in each of these lists, so that the earliest is popped first.
  var pending = List<Int>(), children = List.filled(spans.size, List<Int>())
  for index in reverse by_start {
    if parents[index] is some(parent) { children[parent].push(index) } else { pending.push(index) }
  }

  var order = List<Int>(), is_reached = List.filled(spans.size, false)
  for _ in spans {
    index = pending.pop() else break
    order.push(index)
    is_reached[index] = true
    pending.extend(children[index])
  }

  if is_reached.find(false) is some(stranded) {
    // This span may only hang from the cycle, but enough steps up from it have to end on it.
    var index = stranded
    for _ in spans {
      index = parents[index] else panic("a span with no parent is reached")
    }

    fail SpanError.own_ancestor(spans[index].id)
  }

  order
}

pub fn CallTree.is_complete(self) -> Bool { @missing_parents.is_empty() }

// The position just after the last of a span's descendants.
internal fn CallTree.subtree_end(self, position: Position) -> Position { @subtree_ends[position] }
