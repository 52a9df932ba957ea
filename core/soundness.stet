// What the search's claims mean, and the lemmas that they need. The roles that have been filled are
// always a partial match, and each option that's left could be added to it.

part of search

pub spec fn span_in(chosen: [Position?], role: RoleId) -> Position? {
  if 0 <= role < chosen.size { chosen[role] } else { none }
}

spec fn has_no_shared_span(roles: [RoleId], chosen: [Position?]) -> Bool {
  every a in roles {
    every b in roles {
      a == b or span_in(chosen, a) is none or span_in(chosen, a) != span_in(chosen, b)
    }
  }
}

// Whether each role of the goal for `top` that has a span has it to itself.
pub spec fn Search.has_own_spans(self, top: RoleId, chosen: [Position?]) -> Bool {
  goal = @goals.get(top) else return true
  has_no_shared_span(goal.roles, chosen)
}

// Whether nothing is filled in the clauses of the scope at `top`.
pub spec fn Search.stops_at(self, top: RoleId, chosen: [Position?]) -> Bool {
  every role, span in chosen {
    span is none or @pattern.scope_of(role) <= @pattern.scope_of(top)
  }
}

// Whether nothing is filled in the scope at `top` either.
pub spec fn Search.stops_before(self, top: RoleId, chosen: [Position?]) -> Bool {
  every role, span in chosen {
    span is none or @pattern.scope_of(role) < @pattern.scope_of(top)
  }
}

spec fn fits(tree: CallTree, pattern: Pattern, role: RoleId, span: Position) -> Bool {
  pattern.roles.get(role) is some(wanted)
    and tree.spans.get(span) is some(found)
    and wanted.selector.describes(found)
}

spec fn are_fit_for(tree: CallTree, pattern: Pattern, role: RoleId, spans: [Position]) -> Bool {
  is_ascending(spans) and every span in spans { fits(tree, pattern, role, span) }
}

// Whether these are all of the spans before `end` that fit a role.
spec fn are_fit_up_to(
  tree: CallTree,
  pattern: Pattern,
  role: RoleId,
  spans: [Position],
  end: Position,
) -> Bool {
  are_fit_for(tree, pattern, role, spans)
    and (every span in spans { span < end })
    and every span in 0..end {
      if fits(tree, pattern, role, span) { spans.has(span) }
    }
}

spec fn is_pinned(options: Options, top: RoleId, pin: Position?) -> Bool {
  if pin is some(pinned) and options.get(top) is some(spans) {
    every span in spans { span == pinned }
  }
}

// Whether each role that was filled in `earlier` still has the same span.
spec fn adds_to(chosen: [Position?], earlier: [Position?]) -> Bool {
  every role in 0..earlier.size {
    earlier[role] is none or span_in(chosen, role) == earlier[role]
  }
}

spec fn Search.are_selected(self, options: Options) -> Bool {
  options.size == @pattern.roles.size
    and every role, spans in options { are_fit_for(@tree, @pattern, role, spans) }
}

// Whether a span is under the one that fills a role's parent, if the goal has filled that.
spec fn Search.is_nested(
  self,
  goal: Goal,
  role: RoleId,
  span: Position,
  chosen: [Position?],
) -> Bool {
  parent = @pattern.parent_of(role) else return true
  ancestor = span_in(chosen, parent) else return true
  not goal.roles.has(parent) or @tree.is_under(span, ancestor)
}

// Whether a timing is certain, if both of its roles are filled.
pub spec fn Search.keeps_timing(self, timing: Timing, chosen: [Position?]) -> Bool {
  first = span_in(chosen, timing.first) else return true
  second = span_in(chosen, timing.second) else return true
  @tree.spans.get(first) is some(a)
    and @tree.spans.get(second) is some(b)
    and @tree.is_certain(timing.relation, a, b)
}

// Whether a role could be filled now, as far as its parent goes.
spec fn Search.has_parent(self, goal: Goal, role: RoleId, chosen: [Position?]) -> Bool {
  parent = @pattern.parent_of(role) else return true
  not goal.roles.has(parent) or span_in(chosen, parent) is not none
}

pub spec fn Search.is_partial_match(
  self,
  goal: Goal,
  standard: Standard,
  chosen: [Position?],
) -> Bool {
  has_no_shared_span(goal.roles, chosen)
    and (standard == :possible or every timing in goal.timings { @keeps_timing(timing, chosen) })
    and every role in goal.roles {
      if span_in(chosen, role) is some(span) {
        fits(@tree, @pattern, role, span)
          and @has_parent(goal, role, chosen)
          and @is_nested(goal, role, span, chosen)
      }
    }
}

// Whether any of these spans could fill a role that's still empty, apart from timings.
spec fn Search.are_open(
  self,
  goal: Goal,
  role: RoleId,
  spans: [Position],
  chosen: [Position?],
) -> Bool {
  is_ascending(spans)
    and if span_in(chosen, role) is none {
      every span in spans {
        fits(@tree, @pattern, role, span)
          and @is_nested(goal, role, span, chosen)
          and every other in goal.roles { span_in(chosen, other) != span }
      }
    }
}

// What holds at every step of the search.
spec fn Search.is_on_track(
  self,
  goal: Goal,
  standard: Standard,
  options: Options,
  chosen: [Position?],
) -> Bool {
  goal.follows(@pattern)
    and @is_partial_match(goal, standard, chosen)
    and every role in goal.roles {
      0 <= role < options.size and @are_open(goal, role, options[role], chosen)
    }
}

spec fn Search.may_take(
  self,
  goal: Goal,
  role: RoleId,
  span: Position,
  options: Options,
  chosen: [Position?],
) -> Bool {
  goal.roles.has(role)
    and span_in(chosen, role) is none
    and @has_parent(goal, role, chosen)
    and options.get(role) is some(spans)
    and spans.has(span)
}

// Whether `chosen` fills the goal's roles, and leaves the others as they were in `outer`.
pub spec fn Search.meets(
  self,
  goal: Goal,
  standard: Standard,
  chosen: [Position?],
  outer: [Position?],
) -> Bool {
  @is_partial_match(goal, standard, chosen)
    and (not goal.is_rooted(@pattern)
      or every role in goal.roles { span_in(chosen, role) is not none })
    and chosen.size == outer.size
    and every role in 0..chosen.size { goal.roles.has(role) or chosen[role] == outer[role] }
}

// If a role is left, then so is one that's ready: its highest unfilled ancestor, or a later twin.
proof fn some_role_is_ready(pattern: Pattern, goal: Goal, chosen: [Position?], role: RoleId) {
  require goal.follows(pattern),
    goal.is_rooted(pattern),
    goal.roles.has(role),
    span_in(chosen, role) is none
  claim any ready in goal.roles { waits_for_nothing(goal, ready, chosen) }
  decreases role

  if pattern.parent_of(role) is some(parent) and span_in(chosen, parent) is none {
    some_role_is_ready(pattern, goal, chosen, parent)
  } else {
    some_twin_is_ready(pattern, goal, chosen, role)
  }
}

proof fn some_twin_is_ready(pattern: Pattern, goal: Goal, chosen: [Position?], role: RoleId) {
  require goal.follows(pattern), goal.roles.has(role), span_in(chosen, role) is none
  require if pattern.parent_of(role) is some(parent) { span_in(chosen, parent) is not none }

  claim any ready in goal.roles { waits_for_nothing(goal, ready, chosen) }
  decreases pattern.roles.size - role

  twin = goal.links[role].first_where(
    link => link.tie is :later_twin and span_in(chosen, link.target) is none
  )
  if twin is some(link) { some_twin_is_ready(pattern, goal, chosen, link.target) }
}

spec fn waits_for_nothing(goal: Goal, role: RoleId, chosen: [Position?]) -> Bool {
  span_in(chosen, role) is none and goal.links.get(role) is some(links) and every link in links {
    link.tie is not :contains | :later_twin or span_in(chosen, link.target) is not none
  }
}
