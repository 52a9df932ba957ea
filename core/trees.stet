// The call tree, and what always holds of one.

part building, leaving_out, lookups

import ./ascending { is_ascending, is_subsequence }
import ./clocks { Clocks, Machine, Skew }
import ./evidence { Evidence }
import ./reality { ClockErrors, error_on, ran_inside_parents, really }
import ./spans {
  Span, SpanError, canonical, have_unique_ids, is_left_out, is_within_levels, lies_under,
}
import ./timing { Certainty, Period, Relation, Tolerance, nanoseconds_of }

// A span's place in a depth-first walk of the tree. Its descendants take the places just after it.
pub type Position = Int

// The spans of one or more traces, ready to be checked against any number of patterns.
pub type CallTree {
  // Each span comes before its descendants, and siblings are in order of their recorded starts.
  pub readonly spans: List<Span>,
  // The ids that are named as a parent but belong to no span, in ascending order. Leaving spans out
  // doesn't change them.
  pub readonly missing_parents: List<Text>,
  internal readonly tolerance: Tolerance,
  subtree_ends: List<Position>,
  machine_named: Map<Text, Machine>,
  // Each span's machine, by position.
  machines: List<Machine>,
  clocks: Clocks,
  // No two spans have the same rank. See `start_rank` for why that matters.
  start_ranks: List<Int>,
}
  claim have_unique_ids(@spans) and has_parents_first(@spans)
  claim @subtree_ends.size == @spans.size
  claim every top, end in @subtree_ends { is_subtree(@spans, top, end) }
  claim is_numbering(@machine_named, @machines, @spans)

spec fn has_parents_first(spans: [Span]) -> Bool {
  every child in 0..spans.size {
    every later in child..spans.size { spans[child].parent != spans[later].id }
  }
}

// Whether each span between `top` and `end` is a child of an earlier one, from `top` on.
spec fn is_subtree(spans: [Span], top: Position, end: Position) -> Bool {
  0 <= top < end <= spans.size and every child in top + 1..end {
    any parent in top..child { spans[child].parent == spans[parent].id }
  }
}

// Whether the machines are numbered in the Map's order, and `machines` has each span's number.
spec fn is_numbering(
  machine_named: Map<Text, Machine>,
  machines: [Machine],
  spans: [Span],
) -> Bool {
  machines.size == spans.size
    and (every number, entry in machine_named.entry_list() { entry.value == number })
    and (every index, span in spans { machine_named.get(span.machine) == machines[index] })
}

// Lists the errors by their machines' numbers.
spec fn numbered(errors: ClockErrors, machine_named: Map<Text, Machine>) -> [i128] {
  machine_named.entry_list().map(entry => i128(errors.offsets.get(entry.key) else 0))
}

// Whether these true errors are within all of the tree's bounds.
pub spec fn CallTree.allows(self, errors: ClockErrors) -> Bool {
  @clocks.allow(numbered(errors, @machine_named)) and errors.vary_within(@tolerance)
}

pub fn CallTree.is_complete(self) -> Bool { @missing_parents.is_empty() }

// How far the clock of `machine` may be ahead of the clock of `reference`. Returns none if either
// of them recorded no span.
pub fn CallTree.clock_skew(self, reference: Str, machine: Str) -> Skew? {
  claim every errors: ClockErrors {
    if @allows(errors) and result is some(skew) {
      skew.allows(error_on(machine, errors) - error_on(reference, errors))
    }
  }

  @clocks.skew(try @machine_named.get(reference), try @machine_named.get(machine))
}
