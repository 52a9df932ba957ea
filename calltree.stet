// Assertions on call trees: matches a pattern of nested, ordered and overlapping operations against
// recorded timing spans, allowing for unrelated work and for clocks that disagree.

pub module

import ./core/clocks
import ./core/counts
import ./core/patterns
import ./core/reality
import ./core/spans
import ./core/timing
import ./core/trees
import ./core/verdicts

pub type Span = spans.Span
pub type SpanError = spans.SpanError
pub type CallTree = trees.CallTree
pub type Skew = clocks.Skew

pub type Pattern = patterns.Pattern
pub type Narrowing = patterns.Narrowing
pub type PatternError = patterns.PatternError
pub type Relation = timing.Relation
pub type Bounds = counts.Bounds

pub type Verdict = verdicts.Verdict
pub type Match = verdicts.Match
pub type Filled = verdicts.Filled
pub type Shortfall = verdicts.Shortfall
pub type Blocker = verdicts.Blocker
pub type Vacancy = verdicts.Vacancy
pub type Comparison = verdicts.Comparison
pub type Sighting = verdicts.Sighting
pub type Tally = verdicts.Tally
pub type Lapses = verdicts.Lapses
pub type Doubt = verdicts.Doubt
pub type Survey = verdicts.Survey
pub type Trial = verdicts.Trial
pub type Outcome = verdicts.Outcome

// Only claims use these.
pub type ClockErrors = reality.ClockErrors
pub type Wobble = timing.Wobble

// A pattern that matches a span with this name. Its role has the same name.
pub fn op(name: Str) -> Pattern { patterns.of_one(role: name, name: name) }

// A pattern that matches a span with any name.
pub fn any_op() -> Pattern { patterns.of_one(role: "any operation", name: none) }

// Searches the tree for the pattern, whose root may be filled by a span at any depth.
pub fn check(tree: CallTree, pattern: Pattern) -> Verdict {
  // A match fills each required role with a span that fits it, nests, and keeps every timing.
  claim if result is :matched(found) { found.is_match(tree, pattern) }

  // While a parent is missing, nothing is said not to have happened.
  claim if not tree.missing_parents.is_empty() {
    result is :uncertain(_) or (result is :matched(_) and not pattern.needs_all_spans())
  }

  verdicts.decide(tree, pattern)
}

// Holds a verdict that's either uncertain or a mismatch. A failing test prints the fields and not
// the text, and cuts them short, so the reasons come first and are already in words.
pub data NoMatch { reasons: List<Text>, verdict: Verdict }

pub NoMatch is Shown {
  fn text(self) -> Text { "{@verdict}" }
}

// For a test that should only pass on a certain match. Its failure explains itself.
pub fn assert_match(tree: CallTree, pattern: Pattern) -> ignorable Match fails NoMatch {
  // While a parent is missing, an assertion that one more span could break fails.
  claim if pattern.needs_all_spans() and not tree.missing_parents.is_empty() { fails }
  claim if succeeds { result.is_match(tree, pattern) }

  verdict = check(tree, pattern)
  match verdict {
    :matched(found) => found
    :uncertain(shortfall) | :mismatched(shortfall) => fail NoMatch {
      reasons: shortfall.reasons(),
      verdict,
    }
  }
}

// Tries the pattern on every span that fits its first role, at any depth. It's mismatched if none
// does, so that a misspelled name can't pass.
pub fn check_all(tree: CallTree, pattern: Pattern) -> Survey {
  claim result.covers(tree, pattern) and result.adds_up(tree)
  claim every trial in result.trials { trial.is_sound(tree, pattern) }

  verdicts.survey(tree, pattern)
}

// Holds a survey that's either uncertain or a mismatch, after its reasons, as NoMatch does.
pub data NotAllMatch { reasons: List<Text>, survey: Survey }

pub NotAllMatch is Shown {
  fn text(self) -> Text { "{@survey}" }
}

// For a test that should only pass if every span that fits the first role certainly matches.
pub fn assert_all_match(tree: CallTree, pattern: Pattern) -> ignorable Survey fails NotAllMatch {
  // It never passes while a span is missing, on no spans, or with one that has no match of its own.
  claim if succeeds {
    tree.missing_parents.is_empty() and not result.trials.is_empty()
  }

  claim if succeeds {
    result.covers(tree, pattern) and every trial in result.trials {
      trial.verdict is :matched(_) and trial.is_sound(tree, pattern)
    }
  }

  survey = check_all(tree, pattern)
  if survey.outcome != :matched { fail NotAllMatch { reasons: survey.reasons(), survey } }
  survey
}
