// Laws that take more than one call to state. This file is only here for its proofs.

import ./calltree { CallTree, Pattern, Span, SpanError }
import ./core/spans

pub type Outcome = built(CallTree) | refused(SpanError)

// The order in which spans are supplied changes nothing about the tree, which is all that a check
// is given of them, or about why they're refused.
pub fn build_both(a: [Span], b: [Span], tolerance: Duration) -> (Outcome, Outcome) {
  require tolerance >= 0s
  claim if is_permutation(a, b) { identical(result.0, result.1) }

  prove if is_permutation(a, b) { identical(spans.canonical(a), spans.canonical(b)) } by {
    spans.canonical_ignores_order(a, b)
  }

  (build(a, tolerance), build(b, tolerance))
}

fn build(supplied: [Span], tolerance: Duration) -> Outcome {
  require tolerance >= 0s

  :built(CallTree(supplied, tolerance) catch e { return :refused(e) })
}

// Once `without` has marked a role as forbidden, no later call loses the mark.
pub proof fn forbidding_is_kept(
  pattern: Pattern,
  other: Pattern,
  parts: [Pattern],
  a: Str,
  b: Str,
) {
  require pattern.forbids_something()
  claim pattern.named(a).forbids_something()
  claim pattern.on(a).forbids_something()
  claim pattern.with_attribute(a, b).forbids_something()
  claim pattern.containing(other).forbids_something()
  claim other.containing(pattern).forbids_something()
  claim pattern.containing_in_order(parts).forbids_something()
  claim pattern.containing_in_parallel(parts).forbids_something()
  claim if any part in parts { part.forbids_something() } {
    other.containing_in_order(parts).forbids_something()
      and other.containing_in_parallel(parts).forbids_something()
  }

  claim if pattern.where_before(a, b) returns timed { timed.forbids_something() }
  claim if pattern.where_overlapping(a, b) returns timed { timed.forbids_something() }
}
