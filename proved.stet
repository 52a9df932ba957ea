// Laws that take more than one call to state. This file is only here for its proofs.

import ./calltree { CallTree, Span, SpanError }
import ./core/spans

pub type Outcome = built(CallTree) | refused(SpanError)

// The order in which spans are supplied changes nothing about the tree, which is all that a check
// is given of them, or about why they're refused.
pub fn build_both(a: [Span], b: [Span], tolerance: Duration) -> (Outcome, Outcome) {
  require tolerance >= 0s
  claim if is_permutation(a, b) { identical(result.0, result.1) }

  prove if is_permutation(a, b) { identical(spans.canonical(a), spans.canonical(b)) } by {
    spans.canonical_ignores_order(a, b)
  }

  (build(a, tolerance), build(b, tolerance))
}

fn build(supplied: [Span], tolerance: Duration) -> Outcome {
  require tolerance >= 0s

  :built(CallTree(supplied, tolerance) catch e { return :refused(e) })
}
