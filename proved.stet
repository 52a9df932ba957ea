// Laws that take more than one call to state. This file is only here for its proofs.

import ./calltree { CallTree, Match, Pattern, Span, SpanError, Survey, Verdict, check, check_all }
import ./core/reality { ClockErrors, ran_inside_parents, really, true_end, true_start }
import ./core/spans

pub type BuildResult = built(CallTree) | refused(SpanError)

// The order in which spans are supplied changes nothing about the tree, which is all that a check
// is given of them, or about why they're refused.
pub fn build_both(a: [Span], b: [Span], tolerance: Duration) -> (BuildResult, BuildResult) {
  require tolerance >= 0s
  claim if is_permutation(a, b) { identical(result.0, result.1) }

  prove if is_permutation(a, b) { identical(spans.canonical(a), spans.canonical(b)) } by {
    spans.canonical_ignores_order(a, b)
  }

  (build(a, tolerance), build(b, tolerance))
}

fn build(supplied: [Span], tolerance: Duration) -> BuildResult {
  require tolerance >= 0s

  :built(CallTree(supplied, tolerance) catch e { return :refused(e) })
}

// This joins the claims about timing, from the spans that are supplied to the verdict. `errors` may
// be any under which the children ran inside their parents. If one such makes a required timing
// false, those spans aren't a match, and if one makes it true, it isn't blamed for a mismatch.
pub proof fn verdicts_hold_in_true_time(
  supplied: [Span],
  tolerance: Duration,
  pattern: Pattern,
  errors: ClockErrors,
) {
  require tolerance >= 0s, ran_inside_parents(supplied, errors, tolerance)
  claim if CallTree(supplied, tolerance) returns tree and check(tree, pattern) returns verdict {
    match verdict {
      :matched(found) =>
        found.fills_roles(pattern, supplied) and found.keeps_timings(pattern, errors)
      :uncertain(shortfall) | :mismatched(shortfall) => every blocker in shortfall.blockers {
        if blocker is :mistimed(pair) {
          not really(pair.relation, pair.first.span, pair.second.span, errors)
        }
      }
    }
  }
}

// The law above covers every run in which the children truly ran inside their parents, on clocks
// that rounded or drifted by no more than the tolerance.
pub proof fn true_nesting_is_enough(supplied: [Span], tolerance: Duration, errors: ClockErrors) {
  require tolerance >= 0s, errors.vary_within(tolerance)
  require every child in supplied {
    every parent in supplied {
      if child.parent == parent.id {
        true_start(parent, errors) <= true_start(child, errors)
          and (child.is_detached or true_end(child, errors) <= true_end(parent, errors))
      }
    }
  }

  claim ran_inside_parents(supplied, errors, tolerance)
}

// Nothing that's left out, or under something that is, fills a role in a match or is tried by a
// check of the whole recording.
pub fn check_without_noise(tree: CallTree, names: [Str], pattern: Pattern) -> (Verdict, Survey) {
  claim if result.0 is :matched(found) { avoids(found, tree, names) }
  claim every trial in result.1.trials { not spans.is_left_out(tree.spans, trial.span, names) }
  claim every trial in result.1.trials {
    if trial.verdict is :matched(found) { avoids(found, tree, names) }
  }

  quiet = tree.leaving_out(names)
  (check(quiet, pattern), check_all(quiet, pattern))
}

spec fn avoids(found: Match, tree: CallTree, names: [Str]) -> Bool {
  every filled in found.filled { not spans.is_left_out(tree.spans, filled.span, names) }
}

// Once a pattern has a forbidden part, an upper bound or an "every", no later call loses it.
pub proof fn need_for_all_spans_is_kept(
  pattern: Pattern,
  other: Pattern,
  parts: [Pattern],
  a: Str,
  b: Str,
  least: Int,
) {
  require pattern.needs_all_spans()
  claim pattern.named(a).needs_all_spans()
  claim pattern.on(a).needs_all_spans()
  claim pattern.with_attribute(a, b).needs_all_spans()
  claim pattern.containing(other).needs_all_spans()
  claim other.containing(pattern).needs_all_spans()
  claim if pattern.containing_at_least(least, other) returns outer { outer.needs_all_spans() }
  claim if other.containing_at_least(least, pattern) returns outer { outer.needs_all_spans() }
  claim pattern.containing_in_order(parts).needs_all_spans()
  claim pattern.containing_in_parallel(parts).needs_all_spans()
  claim if any part in parts { part.needs_all_spans() } {
    other.containing_in_order(parts).needs_all_spans()
      and other.containing_in_parallel(parts).needs_all_spans()
  }

  claim if pattern.where_before(a, b) returns timed { timed.needs_all_spans() }
  claim if pattern.where_overlapping(a, b) returns timed { timed.needs_all_spans() }
}
