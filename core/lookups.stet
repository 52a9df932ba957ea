// What the search asks of a tree: where a span is in it, and when the span ran. Spans are named by
// their positions.

part of trees

// The position just after the last of a span's descendants.
internal fn CallTree.subtree_end(self, position: Position) -> Position { @subtree_ends[position] }

// Orders all spans by a guess at their true starts. A bad guess can't change a verdict's outcome,
// but a tie could. Twins have to take spans in rising order of rank, so the search would miss a
// match that needs two spans of one rank.
internal fn CallTree.start_rank(self, position: Position) -> Int { @start_ranks[position] }

internal fn CallTree.by_start(self, positions: [Position]) -> List<Position> {
  var sorted = copy positions
  sorted.sort_by_int(position => @start_ranks[position])
  sorted
}

internal spec fn CallTree.is_under(self, position: Position, ancestor: Position) -> Bool {
  0 <= ancestor < @spans.size and ancestor < position < @subtree_ends[ancestor]
}

// The search goes by positions, and they agree with the parent links.
internal proof fn under_by_links(tree: CallTree, position: Position, ancestor: Position) {
  require tree.is_under(position, ancestor)
  claim position < tree.spans.size
  claim lies_under(tree.spans, tree.spans[position], tree.spans[ancestor])

  climb(tree.spans, position, ancestor, tree.subtree_ends[ancestor], tree.spans.size)
}

proof fn climb(spans: [Span], position: Position, top: Position, end: Position, levels: Int) {
  require is_subtree(spans, top, end), top < position < end, position - top <= levels
  claim is_within_levels(spans, spans[position], spans[top], levels)
  decreases position

  prove every parent in top + 1..position {
    is_within_levels(spans, spans[parent], spans[top], levels - 1)
  } by {
    climb(spans, parent, top, end, levels - 1)
  }
}

// Picks out a span's descendants from a list of positions in ascending order.
internal fn CallTree.under(self, ancestor: Position, positions: [Position]) -> [Position] {
  claim if is_ascending(positions) {
    is_subsequence(result, positions) and every position in result { @is_under(position, ancestor) }
  }

  first = positions.partition_point(position => position <= ancestor)
  later = positions[first..]
  later[..later.partition_point(position => position < @subtree_end(ancestor))]
}

internal fn CallTree.skew_between(self, first: Position, second: Position) -> Skew {
  claim every errors: ClockErrors {
    if @allows(errors) {
      result.allows(
        error_on(@spans[second].machine, errors) - error_on(@spans[first].machine, errors)
      )
    }
  }

  @clocks.skew(@machines[first], @machines[second])
}

// Whether a relation holds for any true errors that are within the bounds.
pub spec fn CallTree.is_certain(self, relation: Relation, first: Span, second: Span) -> Bool {
  every errors: ClockErrors {
    if @allows(errors) { really(relation, first, second, errors) }
  }
}

internal fn CallTree.judge(
  self,
  relation: Relation,
  first: Position,
  second: Position,
) -> Certainty {
  // An answer is only definite if it's right for any true errors.
  claim every errors: ClockErrors {
    if @spans.get(first) is some(a) and @spans.get(second) is some(b) and @allows(errors) {
      result == :uncertain or really(relation, a, b, errors) == (result == :certain)
    }
  }

  // Otherwise any write would count as "a write that overlaps this one".
  if first == second { return :impossible }
  timing.judge(relation, @period(first), @period(second), @skew_between(first, second), @tolerance)
}

internal fn CallTree.machine_of(self, position: Position) -> Machine { @machines[position] }

internal fn CallTree.period(self, position: Position) -> Period {
  Period { start: @spans[position].start, end: @spans[position].end }
}

// The earliest that a span may have started and the latest that it may have ended, on the clock of
// `reference`. Two spans can't overlap unless these times do, so the end allows for the tolerance.
internal fn CallTree.outer_times(self, position: Position, reference: Position) -> (i128, i128) {
  Skew { least, most } = @skew_between(reference, position)
  Period { start, end } = @period(position)
  slack = nanoseconds_of(@tolerance)
  (
    most.map(lead => start - lead) else i128.min_value(),
    least.map(lead => end - lead + slack) else i128.max_value(),
  )
}

// A span's start and end under one set of clock errors that's within the bounds. A relation that's
// certain holds of these times too.
internal fn CallTree.plausible_times(self, position: Position) -> (i128, i128) {
  error = @clocks.plausible_errors[@machines[position]]
  (@spans[position].start - error, @spans[position].end - error)
}
