// Checks a whole recording, by trying a pattern on each span that fits its first role.

part of verdicts

// A kind of verdict, without its details.
pub type Outcome = matched | uncertain | mismatched

// The verdict with one span in the first role.
pub data Trial { span: Span, verdict: Verdict }

pub data Survey {
  outcome: Outcome,
  // The name of the pattern's first role, and its machine and attributes if it has any.
  role: Text,
  narrowing: Frozen<Narrowing>? = none,
  // One for each span that fits that role, in the tree's order.
  trials: List<Trial>,
  missing_parents: List<Text>,
}

pub fn Verdict.outcome(self) -> Outcome {
  match self {
    :matched(_) => :matched
    :uncertain(_) => :uncertain
    :mismatched(_) => :mismatched
  }
}

pub fn survey(tree: CallTree, pattern: Pattern) -> Survey {
  claim result.covers(tree, pattern) and result.adds_up(tree)
  claim every trial in result.trials { trial.is_sound(tree, pattern) }

  reporter = Reporter(tree, pattern)
  unfilled = Assignment.filled(pattern.roles.size, none)
  trials = reporter.search.candidates(0, unfilled).map(span => reporter.trial_of(0, unfilled, span))
  Survey {
    outcome: overall(tree, trials),
    role: pattern.roles[0].name,
    narrowing: reporter.narrowings[0],
    trials,
    missing_parents: tree.missing_parents,
  }
}

fn Reporter.trial_of(self, top: RoleId, outer: [Position?], span: Position) -> Trial {
  proved require @search.stops_before(top, outer)
  claim result.span == @search.tree.spans[span]
  claim if top == 0 { result.is_sound(@search.tree, @search.pattern) }

  Trial { span: @search.tree.spans[span], verdict: @verdict_on(top, outer, span) }
}

fn overall(tree: CallTree, trials: [Trial]) -> Outcome {
  // A lost span could fit the first role, and could either match or not.
  if not tree.is_complete() { return :uncertain }
  if trials.is_empty() or trials.any(trial => trial.verdict is :mismatched(_)) {
    return :mismatched
  }

  if trials.any(trial => trial.verdict is :uncertain(_)) { :uncertain } else { :matched }
}
