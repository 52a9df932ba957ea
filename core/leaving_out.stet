// Takes noise out of a tree, and keeps what it showed about the clocks and about lost spans.

part of trees

// The same tree without the spans that have one of these names, or any of their descendants.
pub fn CallTree.leaving_out(self, names: [Str]) -> CallTree {
  // Just the spans that have one of the names, or lie under one that has, are gone.
  claim every span in result.spans { @spans.has(span) and not is_left_out(@spans, span, names) }
  claim every span in @spans { result.spans.has(span) or is_left_out(@spans, span, names) }

  // Nothing that's known about lost spans or about the clocks changes.
  claim result.missing_parents == @missing_parents
  claim every errors: ClockErrors { result.allows(errors) == @allows(errors) }
  claim every reference: Text {
    every machine: Text {
      result.clock_skew(reference, machine) == @clock_skew(reference, machine)
    }
  }

  kept = positions_kept(@spans, names)
  spans = kept.map(position => @spans[position])

  // What's left out still shows how far the clocks differ, and that a parent was lost. So those are
  // carried over, and not worked out again from the spans that remain.
  CallTree {
    subtree_ends: subtree_ends_of(spans),
    spans,
    missing_parents: @missing_parents,
    machines: kept.map(position => @machines[position]),
    clocks: @clocks,
    start_ranks: kept.map(position => @start_ranks[position]),
    tolerance: @tolerance,
    machine_named: @machine_named,
  }
}

// A parent comes before its children, so one pass finds all of the descendants.
fn positions_kept(spans: [Span], names: [Str]) -> List<Position> {
  proved require has_parents_first(spans) and have_unique_ids(spans)
  claim is_ascending(result) and every position in result { 0 <= position < spans.size }
  claim every position, span in spans { result.has(position) != is_left_out(spans, span, names) }

  unwanted = Set.of(names)
  var kept = List<Position>(), dropped = Set<Str>()
  for position, span in spans {
    invariant is_ascending(kept) and every earlier in kept { 0 <= earlier < position }
    invariant every earlier in 0..position {
      kept.has(earlier) != is_left_out(spans, spans[earlier], names)
        and kept.has(earlier) != dropped.has(spans[earlier].id)
    }

    invariant every id in dropped {
      any earlier in 0..position { spans[earlier].id == id }
    }

    proof left_out_by_parent(spans, position, names)
    if unwanted.has(span.name) or (span.parent is some(parent) and dropped.has(parent)) {
      dropped.add(span.id)
    } else {
      kept.push(position)
    }
  }

  kept
}

proof fn left_out_by_parent(spans: [Span], position: Position, names: [Str]) {
  require has_parents_first(spans), 0 <= position < spans.size
  claim is_left_out(spans, spans[position], names)
    == (names.has(spans[position].name) or any parent in 0..position {
      spans[position].parent == spans[parent].id and is_left_out(spans, spans[parent], names)
    })

  prove every parent in 0..position {
    every top in spans {
      lies_under(spans, spans[parent], top)
        == is_within_levels(spans, spans[parent], top, spans.size - 1)
    }
  } by {
    enough_levels(spans, parent, top, spans.size, spans.size - 1)
  }
}

// A span has no more ancestors than there are spans before it.
proof fn enough_levels(
  spans: [Span],
  position: Position,
  top: Span,
  some_levels: Int,
  other_levels: Int,
) {
  require has_parents_first(spans), 0 <= position < spans.size, spans.has(top)
  require position <= some_levels, position <= other_levels
  claim is_within_levels(spans, spans[position], top, some_levels)
    == is_within_levels(spans, spans[position], top, other_levels)
  decreases position

  prove every parent in 0..position {
    is_within_levels(spans, spans[parent], top, some_levels - 1)
      == is_within_levels(spans, spans[parent], top, other_levels - 1)
  } by {
    enough_levels(spans, parent, top, some_levels - 1, other_levels - 1)
  }
}

// Two spans that remain get the same answer as before, at their new positions.
pub proof fn leaving_out_keeps_timings(
  tree: CallTree,
  names: [Str],
  relation: Relation,
  before: (Position, Position),
  after: (Position, Position),
) {
  claim if tree.leaving_out(names) returns quiet
      and tree.spans.get(before.0) is some(first)
      and tree.spans.get(before.1) is some(second)
      and quiet.spans.get(after.0) == first
      and quiet.spans.get(after.1) == second {
    quiet.judge(relation, after.0, after.1) == tree.judge(relation, before.0, before.1)
  }
}
