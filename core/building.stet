// Rebuilds the call tree from the spans' parent links, and bounds the clocks' errors from it.

part of trees

pub spec fn has_every_parent(spans: [Span]) -> Bool {
  every child in spans {
    if child.parent is some(parent) {
      any span in spans { span.id == parent }
    }
  }
}

pub spec fn have_same_spans(a: [Span], b: [Span]) -> Bool {
  (every span in a { b.has(span) }) and (every span in b { a.has(span) })
}

// `tolerance` is how much a clock's error may vary, because it rounds or drifts. A child may stick
// out of its parent by that much, and times that are that close together could be in either order.
pub fn CallTree.new(spans: [Span], tolerance: Duration = 0s) -> CallTree fails SpanError {
  require tolerance >= 0s
  claim if succeeds { result.missing_parents.is_empty() == has_every_parent(spans) }
  claim if succeeds { have_same_spans(result.spans, spans) }

  // Any clock errors under which the children ran inside their parents are within the bounds.
  claim if succeeds {
    every errors: ClockErrors {
      if ran_inside_parents(spans, errors, tolerance) { result.allows(errors) }
    }
  }

  rebuild(canonical(spans), tolerance)
}

fn rebuild(spans: [Span], tolerance: Tolerance) -> CallTree {
  claim if succeeds { result.missing_parents.is_empty() == has_every_parent(spans) }
  claim if succeeds { have_same_spans(result.spans, spans) }
  claim if succeeds {
    every errors: ClockErrors {
      if ran_inside_parents(spans, errors, tolerance) { result.allows(errors) }
    }
  }

  parents = parents_of(spans)
  order = depth_first_order(spans, parents)
  ordered = order.map(index => spans[index])
  (machine_named, machines) = number_machines(spans)

  slack = nanoseconds_of(tolerance)
  var evidence = Evidence()
  for index in order {
    invariant every errors: ClockErrors {
      if ran_inside_parents(spans, errors, tolerance) {
        evidence.allows(numbered(errors, machine_named))
      }
    }

    parent = parents[index] else continue
    evidence.add_call(spans[parent], machines[parent], spans[index], machines[index], slack)
  }

  machine_clocks = evidence.to_clocks(machine_named.size)
  starts = order.map(index => spans[index].start - machine_clocks.plausible_errors[machines[index]])

  CallTree {
    subtree_ends: subtree_ends_of(ordered),
    spans: ordered,
    missing_parents: missing_parents_of(spans),
    machines: order.map(index => machines[index]),
    clocks: machine_clocks,
    start_ranks: ranks(starts, ordered),
    tolerance,
    machine_named,
  }
}

// The index of each span's parent, if that's among the spans.
fn parents_of(spans: [Span]) -> List<Int?> {
  claim if succeeds { have_unique_ids(spans) }
  claim if succeeds {
    result.size == spans.size and every child, found in result {
      if found is some(parent) {
        0 <= parent < spans.size and spans[child].parent == spans[parent].id
      } else {
        every other in spans { spans[child].parent != other.id }
      }
    }
  }

  var index_of = Map<Str, Int>()
  for index, span in spans {
    invariant every earlier in 0..index { index_of.get(spans[earlier].id) == earlier }
    invariant every id, earlier in index_of { 0 <= earlier < index and spans[earlier].id == id }

    if index_of.has(span.id) { fail SpanError.conflicting_id(span.id) }
    if span.end < span.start { fail SpanError.ends_before_start(span.id) }
    index_of[span.id] = index
  }

  spans.map(span => index_of.get(try span.parent))
}

// Returns each machine's number by its name, and each span's machine.
fn number_machines(spans: [Span]) -> (Map<Text, Machine>, List<Machine>) {
  claim is_numbering(result.0, result.1, spans)

  var machine_named = Map<Text, Machine>(), machines = List<Machine>()
  for span in spans {
    machines.push(machine_named.get_or_insert(span.machine, machine_named.size))
  }

  (machine_named, machines)
}

// The spans are in depth-first order, so each child of a span starts where the last one's
// descendants end.
fn subtree_ends_of(spans: [Span]) -> List<Position> {
  claim result.size == spans.size
  claim every top, end in result { is_subtree(spans, top, end) }

  var ends = List.filled(spans.size, 0)
  for top in reverse 0..spans.size {
    var end = top + 1
    while end < spans.size and spans[end].parent == spans[top].id {
      decreases spans.size - end

      end = ends[end]
    }

    ends[top] = end
  }

  ends
}

fn missing_parents_of(spans: [Span]) -> List<Text> {
  claim result.is_empty() == has_every_parent(spans)

  ids = Set.of(spans.map(span => span.id))
  var missing = spans.filter_map(span => span.parent).filter(parent => not ids.has(parent))
  missing.sort()
  missing.dedup()
  missing
}

// Where each span would be in order of these starts, and then of ends. No two get the same rank.
fn ranks(starts: [i128], spans: [Span]) -> List<Int> {
  var by_time = List.filled_by(starts.size, index => index)
  by_time.sort_with((a, b) => {
    starts[a] < starts[b] or (starts[a] == starts[b] and length_of(spans[a]) < length_of(spans[b]))
  })

  var rank_of = List.filled(starts.size, 0)
  for rank, index in by_time { rank_of[index] = rank }
  rank_of
}

fn length_of(span: Span) -> i128 { i128(span.end) - span.start }

spec fn has_no_repeats(indexes: [Int]) -> Bool {
  every i in 0..indexes.size {
    every j in 0..i { indexes[i] != indexes[j] }
  }
}

spec fn follows_parents(order: [Int], parents: [Int?]) -> Bool {
  every at, index in order {
    if parents.get(index) is some(some(parent)) {
      any earlier in 0..at { order[earlier] == parent }
    }
  }
}

// Lists the spans' indexes. It doesn't recurse, since a trace may be of any depth.
fn depth_first_order(spans: [Span], parents: [Int?]) -> List<Int> {
  claim if succeeds { has_no_repeats(result) and follows_parents(result, parents) }
  claim if succeeds {
    every index in 0..spans.size { result.has(index) }
  }

  var by_start = List.filled_by(spans.size, index => index)
  by_start.sort_by_int(index => spans[index].start)

  // The latest is first in each of these lists, so that the earliest is popped first.
  var pending = List<Int>(), children = List.filled(spans.size, List<Int>())
  for index in reverse by_start {
    invariant every root in pending { parents.get(root) is some(none) }
    invariant every parent, below in children {
      every child in below { parents.get(child) is some(some(above)) and above == parent }
    }

    if parents[index] is some(parent) { children[parent].push(index) } else { pending.push(index) }
  }

  var order = List<Int>(), is_reached = List.filled(spans.size, false)
  for step in 0..spans.size {
    invariant every index in 0..spans.size { is_reached[index] == order.has(index) }
    invariant follows_parents(order, parents)
    invariant every waiting in pending {
      if parents.get(waiting) is some(some(parent)) { order.has(parent) }
    }

    // A repeat would waste a step, and then there wouldn't be enough to reach every span.
    invariant is_reached.count_of(true) <= step
    invariant is_reached.count_of(true) < step or has_no_repeats(order)

    index = pending.pop() else break
    order.push(index)
    is_reached[index] = true
    pending.extend(children[index])
  }

  if is_reached.find(false) is some(stranded) {
    // This span may only hang from the cycle, but enough steps up from it have to end on it.
    var index = stranded
    for _ in spans {
      index = parents[index] else panic("a span with no parent is reached")
    }

    fail SpanError.own_ancestor(spans[index].id)
  }

  order
}
