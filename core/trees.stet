// Rebuilds the call tree from the spans' parent links, and bounds the clocks' errors from it.

import ./ascending { is_ascending, is_subsequence }
import ./clocks { Clocks, Machine, Skew }
import ./evidence { Evidence }
import ./reality { ClockErrors, error_on, ran_inside_parents, really }
import ./spans {
  Span, SpanError, canonical, have_unique_ids, is_left_out, is_within_levels, lies_under,
}
import ./timing { Certainty, Period, Relation, Tolerance, nanoseconds_of }

// A span's place in a depth-first walk of the tree. Its descendants take the places just after it.
pub type Position = Int

// The spans of one or more traces, ready to be checked against any number of patterns.
pub type CallTree {
  // Each span comes before its descendants, and siblings are in order of their recorded starts.
  pub readonly spans: List<Span>,
  // The ids that are named as a parent but belong to no span, in ascending order. Leaving spans out
  // doesn't change them.
  pub readonly missing_parents: List<Text>,
  internal readonly tolerance: Tolerance,
  subtree_ends: List<Position>,
  machine_named: Map<Text, Machine>,
  // Each span's machine, by position.
  machines: List<Machine>,
  clocks: Clocks,
  start_ranks: List<Int>,
}
  claim have_unique_ids(@spans) and has_parents_first(@spans)
  claim @subtree_ends.size == @spans.size
  claim every top, end in @subtree_ends { is_subtree(@spans, top, end) }
  claim is_numbering(@machine_named, @machines, @spans)

spec fn has_parents_first(spans: [Span]) -> Bool {
  every child in 0..spans.size {
    every later in child..spans.size { spans[child].parent != spans[later].id }
  }
}

// Whether each span between `top` and `end` is a child of an earlier one, from `top` on.
spec fn is_subtree(spans: [Span], top: Position, end: Position) -> Bool {
  0 <= top < end <= spans.size and every child in top + 1..end {
    any parent in top..child { spans[child].parent == spans[parent].id }
  }
}

// Whether the machines are numbered in the Map's order, and `machines` has each span's number.
spec fn is_numbering(
  machine_named: Map<Text, Machine>,
  machines: [Machine],
  spans: [Span],
) -> Bool {
  machines.size == spans.size
    and (every number, entry in machine_named.entry_list() { entry.value == number })
    and (every index, span in spans { machine_named.get(span.machine) == machines[index] })
}

// Lists the errors by their machines' numbers.
spec fn numbered(errors: ClockErrors, machine_named: Map<Text, Machine>) -> [i128] {
  machine_named.entry_list().map(entry => i128(errors.offsets.get(entry.key) else 0))
}

// Whether these true errors are within all of the tree's bounds.
pub spec fn CallTree.allows(self, errors: ClockErrors) -> Bool {
  @clocks.allow(numbered(errors, @machine_named)) and errors.vary_within(@tolerance)
}

pub spec fn has_every_parent(spans: [Span]) -> Bool {
  every child in spans {
    if child.parent is some(parent) {
      any span in spans { span.id == parent }
    }
  }
}

pub spec fn have_same_spans(a: [Span], b: [Span]) -> Bool {
  (every span in a { b.has(span) }) and (every span in b { a.has(span) })
}

// `tolerance` is how much a clock's error may vary, because it rounds or drifts. A child may stick
// out of its parent by that much, and times that are that close together could be in either order.
pub fn CallTree.new(spans: [Span], tolerance: Duration = 0s) -> CallTree fails SpanError {
  require tolerance >= 0s
  claim if succeeds { result.missing_parents.is_empty() == has_every_parent(spans) }
  claim if succeeds { have_same_spans(result.spans, spans) }

  // Any clock errors under which the children ran inside their parents are within the bounds.
  claim if succeeds {
    every errors: ClockErrors {
      if ran_inside_parents(spans, errors, tolerance) { result.allows(errors) }
    }
  }

  rebuild(canonical(spans), tolerance)
}

fn rebuild(spans: [Span], tolerance: Tolerance) -> CallTree {
  claim if succeeds { result.missing_parents.is_empty() == has_every_parent(spans) }
  claim if succeeds { have_same_spans(result.spans, spans) }
  claim if succeeds {
    every errors: ClockErrors {
      if ran_inside_parents(spans, errors, tolerance) { result.allows(errors) }
    }
  }

  parents = parents_of(spans)
  order = depth_first_order(spans, parents)
  ordered = order.map(index => spans[index])
  (machine_named, machines) = number_machines(spans)

  slack = nanoseconds_of(tolerance)
  var evidence = Evidence()
  for index in order {
    invariant every errors: ClockErrors {
      if ran_inside_parents(spans, errors, tolerance) {
        evidence.allows(numbered(errors, machine_named))
      }
    }

    parent = parents[index] else continue
    evidence.add_call(spans[parent], machines[parent], spans[index], machines[index], slack)
  }

  machine_clocks = evidence.to_clocks(machine_named.size)
  starts = order.map(index => spans[index].start - machine_clocks.plausible_errors[machines[index]])

  CallTree {
    subtree_ends: subtree_ends_of(ordered),
    spans: ordered,
    missing_parents: missing_parents_of(spans),
    machines: order.map(index => machines[index]),
    clocks: machine_clocks,
    start_ranks: ranks(starts, ordered),
    tolerance,
    machine_named,
  }
}

// The index of each span's parent, if that's among the spans.
fn parents_of(spans: [Span]) -> List<Int?> {
  claim if succeeds { have_unique_ids(spans) }
  claim if succeeds {
    result.size == spans.size and every child, found in result {
      if found is some(parent) {
        0 <= parent < spans.size and spans[child].parent == spans[parent].id
      } else {
        every other in spans { spans[child].parent != other.id }
      }
    }
  }

  var index_of = Map<Str, Int>()
  for index, span in spans {
    invariant every earlier in 0..index { index_of.get(spans[earlier].id) == earlier }
    invariant every id, earlier in index_of { 0 <= earlier < index and spans[earlier].id == id }

    if index_of.has(span.id) { fail SpanError.conflicting_id(span.id) }
    if span.end < span.start { fail SpanError.ends_before_start(span.id) }
    index_of[span.id] = index
  }

  spans.map(span => index_of.get(try span.parent))
}

// Returns each machine's number by its name, and each span's machine.
fn number_machines(spans: [Span]) -> (Map<Text, Machine>, List<Machine>) {
  claim is_numbering(result.0, result.1, spans)

  var machine_named = Map<Text, Machine>(), machines = List<Machine>()
  for span in spans {
    machines.push(machine_named.get_or_insert(span.machine, machine_named.size))
  }

  (machine_named, machines)
}

// The spans are in depth-first order, so each child of a span starts where the last one's
// descendants end.
fn subtree_ends_of(spans: [Span]) -> List<Position> {
  claim result.size == spans.size
  claim every top, end in result { is_subtree(spans, top, end) }

  var ends = List.filled(spans.size, 0)
  for top in reverse 0..spans.size {
    var end = top + 1
    while end < spans.size and spans[end].parent == spans[top].id {
      decreases spans.size - end

      end = ends[end]
    }

    ends[top] = end
  }

  ends
}

fn missing_parents_of(spans: [Span]) -> List<Text> {
  claim result.is_empty() == has_every_parent(spans)

  ids = Set.of(spans.map(span => span.id))
  var missing = spans.filter_map(span => span.parent).filter(parent => not ids.has(parent))
  missing.sort()
  missing.dedup()
  missing
}

// Where each span would be in order of these starts, and then of ends. No two get the same rank.
fn ranks(starts: [i128], spans: [Span]) -> List<Int> {
  var by_time = List.filled_by(starts.size, index => index)
  by_time.sort_with((a, b) => {
    starts[a] < starts[b] or (starts[a] == starts[b] and length_of(spans[a]) < length_of(spans[b]))
  })

  var rank_of = List.filled(starts.size, 0)
  for rank, index in by_time { rank_of[index] = rank }
  rank_of
}

fn length_of(span: Span) -> i128 { i128(span.end) - span.start }

spec fn has_no_repeats(indexes: [Int]) -> Bool {
  every i in 0..indexes.size {
    every j in 0..i { indexes[i] != indexes[j] }
  }
}

spec fn follows_parents(order: [Int], parents: [Int?]) -> Bool {
  every at, index in order {
    if parents.get(index) is some(some(parent)) {
      any earlier in 0..at { order[earlier] == parent }
    }
  }
}

// Lists the spans' indexes. It doesn't recurse, since a trace may be of any depth.
fn depth_first_order(spans: [Span], parents: [Int?]) -> List<Int> {
  claim if succeeds { has_no_repeats(result) and follows_parents(result, parents) }
  claim if succeeds {
    every index in 0..spans.size { result.has(index) }
  }

  var by_start = List.filled_by(spans.size, index => index)
  by_start.sort_by_int(index => spans[index].start)

  // The latest is first in each of these lists, so that the earliest is popped first.
  var pending = List<Int>(), children = List.filled(spans.size, List<Int>())
  for index in reverse by_start {
    invariant every root in pending { parents.get(root) is some(none) }
    invariant every parent, below in children {
      every child in below { parents.get(child) is some(some(above)) and above == parent }
    }

    if parents[index] is some(parent) { children[parent].push(index) } else { pending.push(index) }
  }

  var order = List<Int>(), is_reached = List.filled(spans.size, false)
  for step in 0..spans.size {
    invariant every index in 0..spans.size { is_reached[index] == order.has(index) }
    invariant follows_parents(order, parents)
    invariant every waiting in pending {
      if parents.get(waiting) is some(some(parent)) { order.has(parent) }
    }

    // A repeat would waste a step, and then there wouldn't be enough to reach every span.
    invariant is_reached.count_of(true) <= step
    invariant is_reached.count_of(true) < step or has_no_repeats(order)

    index = pending.pop() else break
    order.push(index)
    is_reached[index] = true
    pending.extend(children[index])
  }

  if is_reached.find(false) is some(stranded) {
    // This span may only hang from the cycle, but enough steps up from it have to end on it.
    var index = stranded
    for _ in spans {
      index = parents[index] else panic("a span with no parent is reached")
    }

    fail SpanError.own_ancestor(spans[index].id)
  }

  order
}

// The same tree without the spans that have one of these names, or any of their descendants.
pub fn CallTree.leaving_out(self, names: [Str]) -> CallTree {
  // Just the spans that have one of the names, or lie under one that has, are gone.
  claim every span in result.spans { @spans.has(span) and not is_left_out(@spans, span, names) }
  claim every span in @spans { result.spans.has(span) or is_left_out(@spans, span, names) }

  // Nothing that's known about lost spans or about the clocks changes.
  claim result.missing_parents == @missing_parents
  claim every errors: ClockErrors { result.allows(errors) == @allows(errors) }
  claim every reference: Text {
    every machine: Text {
      result.clock_skew(reference, machine) == @clock_skew(reference, machine)
    }
  }

  kept = positions_kept(@spans, names)
  spans = kept.map(position => @spans[position])

  // What's left out still shows how far the clocks differ, and that a parent was lost. So those are
  // carried over, and not worked out again from the spans that remain.
  CallTree {
    subtree_ends: subtree_ends_of(spans),
    spans,
    missing_parents: @missing_parents,
    machines: kept.map(position => @machines[position]),
    clocks: @clocks,
    start_ranks: kept.map(position => @start_ranks[position]),
    tolerance: @tolerance,
    machine_named: @machine_named,
  }
}

// A parent comes before its children, so one pass finds all of the descendants.
fn positions_kept(spans: [Span], names: [Str]) -> List<Position> {
  proved require has_parents_first(spans) and have_unique_ids(spans)
  claim is_ascending(result) and every position in result { 0 <= position < spans.size }
  claim every position, span in spans { result.has(position) != is_left_out(spans, span, names) }

  unwanted = Set.of(names)
  var kept = List<Position>(), dropped = Set<Str>()
  for position, span in spans {
    invariant is_ascending(kept) and every earlier in kept { 0 <= earlier < position }
    invariant every earlier in 0..position {
      kept.has(earlier) != is_left_out(spans, spans[earlier], names)
        and kept.has(earlier) != dropped.has(spans[earlier].id)
    }

    invariant every id in dropped {
      any earlier in 0..position { spans[earlier].id == id }
    }

    proof left_out_by_parent(spans, position, names)
    if unwanted.has(span.name) or (span.parent is some(parent) and dropped.has(parent)) {
      dropped.add(span.id)
    } else {
      kept.push(position)
    }
  }

  kept
}

proof fn left_out_by_parent(spans: [Span], position: Position, names: [Str]) {
  require has_parents_first(spans), 0 <= position < spans.size
  claim is_left_out(spans, spans[position], names)
    == (names.has(spans[position].name) or any parent in 0..position {
      spans[position].parent == spans[parent].id and is_left_out(spans, spans[parent], names)
    })

  prove every parent in 0..position {
    every top in spans {
      lies_under(spans, spans[parent], top)
        == is_within_levels(spans, spans[parent], top, spans.size - 1)
    }
  } by {
    enough_levels(spans, parent, top, spans.size, spans.size - 1)
  }
}

// A span has no more ancestors than there are spans before it.
proof fn enough_levels(
  spans: [Span],
  position: Position,
  top: Span,
  some_levels: Int,
  other_levels: Int,
) {
  require has_parents_first(spans), 0 <= position < spans.size, spans.has(top)
  require position <= some_levels, position <= other_levels
  claim is_within_levels(spans, spans[position], top, some_levels)
    == is_within_levels(spans, spans[position], top, other_levels)
  decreases position

  prove every parent in 0..position {
    is_within_levels(spans, spans[parent], top, some_levels - 1)
      == is_within_levels(spans, spans[parent], top, other_levels - 1)
  } by {
    enough_levels(spans, parent, top, some_levels - 1, other_levels - 1)
  }
}

pub fn CallTree.is_complete(self) -> Bool { @missing_parents.is_empty() }

// The position just after the last of a span's descendants.
internal fn CallTree.subtree_end(self, position: Position) -> Position { @subtree_ends[position] }

// Orders all spans by a guess at their true starts. It only guides the search, and decides nothing.
internal fn CallTree.start_rank(self, position: Position) -> Int { @start_ranks[position] }

internal fn CallTree.by_start(self, positions: [Position]) -> List<Position> {
  var sorted = copy positions
  sorted.sort_by_int(position => @start_ranks[position])
  sorted
}

internal spec fn CallTree.is_under(self, position: Position, ancestor: Position) -> Bool {
  0 <= ancestor < @spans.size and ancestor < position < @subtree_ends[ancestor]
}

// The search goes by positions, and they agree with the parent links.
internal proof fn under_by_links(tree: CallTree, position: Position, ancestor: Position) {
  require tree.is_under(position, ancestor)
  claim position < tree.spans.size
  claim lies_under(tree.spans, tree.spans[position], tree.spans[ancestor])

  climb(tree.spans, position, ancestor, tree.subtree_ends[ancestor], tree.spans.size)
}

proof fn climb(spans: [Span], position: Position, top: Position, end: Position, levels: Int) {
  require is_subtree(spans, top, end), top < position < end, position - top <= levels
  claim is_within_levels(spans, spans[position], spans[top], levels)
  decreases position

  prove every parent in top + 1..position {
    is_within_levels(spans, spans[parent], spans[top], levels - 1)
  } by {
    climb(spans, parent, top, end, levels - 1)
  }
}

// Picks out a span's descendants from a list of positions in ascending order.
internal fn CallTree.under(self, ancestor: Position, positions: [Position]) -> [Position] {
  claim if is_ascending(positions) {
    is_subsequence(result, positions) and every position in result { @is_under(position, ancestor) }
  }

  first = positions.partition_point(position => position <= ancestor)
  later = positions[first..]
  later[..later.partition_point(position => position < @subtree_end(ancestor))]
}

// How far the clock of `machine` may be ahead of the clock of `reference`. Returns none if either
// of them recorded no span.
pub fn CallTree.clock_skew(self, reference: Str, machine: Str) -> Skew? {
  claim every errors: ClockErrors {
    if @allows(errors) and result is some(skew) {
      skew.allows(error_on(machine, errors) - error_on(reference, errors))
    }
  }

  @clocks.skew(try @machine_named.get(reference), try @machine_named.get(machine))
}

internal fn CallTree.skew_between(self, first: Position, second: Position) -> Skew {
  claim every errors: ClockErrors {
    if @allows(errors) {
      result.allows(
        error_on(@spans[second].machine, errors) - error_on(@spans[first].machine, errors)
      )
    }
  }

  @clocks.skew(@machines[first], @machines[second])
}

// Whether a relation holds for any true errors that are within the bounds.
pub spec fn CallTree.is_certain(self, relation: Relation, first: Span, second: Span) -> Bool {
  every errors: ClockErrors {
    if @allows(errors) { really(relation, first, second, errors) }
  }
}

internal fn CallTree.judge(
  self,
  relation: Relation,
  first: Position,
  second: Position,
) -> Certainty {
  // An answer is only definite if it's right for any true errors.
  claim every errors: ClockErrors {
    if @spans.get(first) is some(a) and @spans.get(second) is some(b) and @allows(errors) {
      result == :uncertain or really(relation, a, b, errors) == (result == :certain)
    }
  }

  // Otherwise any write would count as "a write that overlaps this one".
  if first == second { return :impossible }
  timing.judge(relation, @period(first), @period(second), @skew_between(first, second), @tolerance)
}

// Two spans that remain get the same answer as before, at their new positions.
pub proof fn leaving_out_keeps_timings(
  tree: CallTree,
  names: [Str],
  relation: Relation,
  before: (Position, Position),
  after: (Position, Position),
) {
  claim if tree.leaving_out(names) returns quiet
      and tree.spans.get(before.0) is some(first)
      and tree.spans.get(before.1) is some(second)
      and quiet.spans.get(after.0) == first
      and quiet.spans.get(after.1) == second {
    quiet.judge(relation, after.0, after.1) == tree.judge(relation, before.0, before.1)
  }
}

internal fn CallTree.machine_of(self, position: Position) -> Machine { @machines[position] }

internal fn CallTree.period(self, position: Position) -> Period {
  Period { start: @spans[position].start, end: @spans[position].end }
}

// The earliest that a span may have started and the latest that it may have ended, on the clock of
// `reference`. Two spans can't overlap unless these times do, so the end allows for the tolerance.
internal fn CallTree.outer_times(self, position: Position, reference: Position) -> (i128, i128) {
  Skew { least, most } = @skew_between(reference, position)
  Period { start, end } = @period(position)
  slack = nanoseconds_of(@tolerance)
  (
    most.map(lead => start - lead) else i128.min_value(),
    least.map(lead => end - lead + slack) else i128.max_value(),
  )
}

// A span's start and end under one set of clock errors that's within the bounds. A relation that's
// certain holds of these times too.
internal fn CallTree.plausible_times(self, position: Position) -> (i128, i128) {
  error = @clocks.plausible_errors[@machines[position]]
  (@spans[position].start - error, @spans[position].end - error)
}
