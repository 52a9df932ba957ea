// What it means for spans to match a pattern, in terms of the spans' own fields. A match lists the
// required roles in order, so `found.filled[i]` is for the role `pattern.required_roles()[i]`.

part of verdicts

// Whether every required role has one of the spans, with the name, machine and attributes asked
// for.
pub spec fn Match.fills_roles(self, pattern: Pattern, spans: [Span]) -> Bool {
  required = pattern.required_roles()
  @filled.size == required.size and every i, filled in @filled {
    pattern.roles.get(required[i]) is some(role)
      and filled.role == role.name
      and role.selector.describes(filled.span)
      and spans.has(filled.span)
  }
}

// Whether each role's span is a descendant of the span for that role's parent.
pub spec fn Match.is_nested(self, pattern: Pattern, spans: [Span]) -> Bool {
  required = pattern.required_roles()
  every i, child in @filled {
    every j, parent in @filled {
      if required.get(i) is some(inner)
          and required.get(j) is some(outer)
          and pattern.parent_of(inner) == outer {
        lies_under(spans, child.span, parent.span)
      }
    }
  }
}

// Whether each timing between two required roles held in true time.
pub spec fn Match.keeps_timings(self, pattern: Pattern, errors: ClockErrors) -> Bool {
  required = pattern.required_roles()
  every timing in pattern.timings {
    every i, first in @filled {
      every j, second in @filled {
        if required.get(i) == timing.first and required.get(j) == timing.second {
          really(timing.relation, first.span, second.span, errors)
        }
      }
    }
  }
}

// It says nothing of the pattern's clauses.
pub spec fn Match.is_match(self, tree: CallTree, pattern: Pattern) -> Bool {
  @fills_roles(pattern, tree.spans)
    and @is_nested(pattern, tree.spans)
    and every errors: ClockErrors {
      if tree.allows(errors) { @keeps_timings(pattern, errors) }
    }
}

// Whether each timing that's blamed is broken for any true errors that are within the bounds.
pub spec fn Shortfall.blames_fairly(self, tree: CallTree) -> Bool {
  every blocker in @blockers {
    if blocker is :mistimed(pair) { pair.is_ruled_out(tree) }
  }
}

spec fn Comparison.is_ruled_out(self, tree: CallTree) -> Bool {
  every errors: ClockErrors {
    if tree.allows(errors) { not really(@relation, @first.span, @second.span, errors) }
  }
}

// Whether just the spans that fit the pattern's first role were tried.
pub spec fn Survey.covers(self, tree: CallTree, pattern: Pattern) -> Bool {
  selector = pattern.roles[0].selector
  (every trial in @trials {
    tree.spans.has(trial.span) and selector.describes(trial.span)
  })
    and every span in tree.spans {
      if selector.describes(span) {
        any trial in @trials { trial.span == span }
      }
    }
}

// Whether the outcome is the one that the spans' own verdicts call for.
pub spec fn Survey.adds_up(self, tree: CallTree) -> Bool {
  is_whole = tree.missing_parents.is_empty()
  has_mismatch = @trials.is_empty() or any trial in @trials { trial.verdict is :mismatched(_) }
  all_match = not @trials.is_empty() and every trial in @trials { trial.verdict is :matched(_) }
  (@outcome == :matched) == (is_whole and all_match)
    and (@outcome == :mismatched) == (is_whole and has_mismatch)
}

// Whether a span's own verdict keeps the rules that any verdict does. A match starts at that span.
pub spec fn Trial.is_sound(self, tree: CallTree, pattern: Pattern) -> Bool {
  is_whole = tree.missing_parents.is_empty()
  match @verdict {
    :matched(found) => found.is_match(tree, pattern)
      and found.filled.first()?.span == @span
      and (is_whole or not pattern.needs_all_spans())
    :uncertain(shortfall) => shortfall.blames_fairly(tree)
    :mismatched(shortfall) => is_whole and shortfall.blames_fairly(tree)
  }
}

// Whether the match lists just these roles, each with the span that was chosen for it.
spec fn Match.reports(self, search: Search, roles: [RoleId], chosen: [Position?]) -> Bool {
  @filled.size == roles.size and every i, filled in @filled {
    span_in(chosen, roles[i]) is some(position)
      and search.tree.spans.get(position) == filled.span
      and search.pattern.roles.get(roles[i])?.name == filled.role
  }
}

// Carries what the search shows about positions over to the spans that are reported.
proof fn reports_a_match(search: Search, chosen: [Position?], found: Match) {
  spec (tree, pattern, goal) = (search.tree, search.pattern, search.goals[0])

  require search.is_partial_match(goal, :certain, chosen)
  require found.reports(search, goal.roles, chosen)

  claim found.is_match(tree, pattern)

  prove every position, span in tree.spans {
    every ancestor, above in tree.spans {
      if tree.is_under(position, ancestor) { lies_under(tree.spans, span, above) }
    }
  } by {
    trees.under_by_links(tree, position, ancestor)
  }

  prove every timing in pattern.timings {
    every i, first in found.filled {
      every j, second in found.filled {
        if goal.roles[i] == timing.first and goal.roles[j] == timing.second {
          tree.is_certain(timing.relation, first.span, second.span)
        }
      }
    }
  } by {
    // Without these steps, the proof is only found by a long search.
    if goal.roles[i] == timing.first and goal.roles[j] == timing.second {
      prove goal.roles.has(timing.first) and goal.roles.has(timing.second)
      prove goal.timings.has(timing)
      prove search.keeps_timing(timing, chosen)
    }
  }
}
