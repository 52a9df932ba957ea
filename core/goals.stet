// Splits a pattern into goals, each of which is one search's work.

import ./ascending { is_ascending }
import ./patterns { Pattern, Quantifier, RoleId, Timing }
import ./timing { Relation }
import ./twins { twins_among }

// Roles to fill together with different spans, and the conditions on them. A condition may also
// mention a role of an enclosing scope, which is filled before the search starts.
pub data Goal {
  // In ascending order, so the top role is first.
  roles: List<RoleId>,
  timings: List<Timing>,
  // For each role, those of the timings that mention it.
  timings_of: List<List<Timing>>,
  clauses: List<Clause>,
  // For each role, the ways in which its span limits those of the goal's other roles.
  links: List<List<Link>>,
  groups: List<Group>,
}

// Three or more roles, each of which is in this relation with all of the others.
pub data Group { relation: Relation, roles: List<RoleId> }

// An indirect link passes over a role that's tied in the same way to both of its ends, and whose
// links do most of its work. So it's seldom followed.
pub data Link { target: RoleId, tie: Tie, is_indirect: Bool = false }

// What the target's span has to be to the other. The Bool is whether it comes first in the
// relation.
pub type Tie = contains | is_under | timed(Relation, Bool) | earlier_twin | later_twin

// A part of the pattern that fills no role of the goal's, and is judged by searches of its own.
// That can be done once the roles in `needs` are filled.
pub data Clause { quantifier: Quantifier, top: RoleId, parent: RoleId, needs: List<RoleId> }

// Whether the goal has the parent of each of its roles, as the one for the whole pattern does.
pub spec fn Goal.is_rooted(self, pattern: Pattern) -> Bool {
  every role in @roles {
    if pattern.parent_of(role) is some(parent) { @roles.has(parent) }
  }
}

// What the search relies on, in any goal of this pattern.
pub spec fn Goal.follows(self, pattern: Pattern) -> Bool {
  is_ascending(@roles)
    and (every role in @roles { 0 <= role < pattern.roles.size })
    and (every timing in @timings { @roles.has(timing.first) or @roles.has(timing.second) })
    and is_index_of(@timings, @timings_of)
    and are_links_among(pattern, @roles, @links)
}

spec fn is_index_of(timings: [Timing], timings_of: [List<Timing>]) -> Bool {
  every timing in timings {
    timings_of.get(timing.first) is some(first)
      and first.has(timing)
      and timings_of.get(timing.second) is some(second)
      and second.has(timing)
  }
}

// A role is linked to its parent, and only waits for that or for a later sibling.
spec fn are_links_among(pattern: Pattern, roles: [RoleId], links: [List<Link>]) -> Bool {
  links.size == pattern.roles.size and every role in roles {
    0 <= role < links.size
      and (every link in links[role] { is_link_among(pattern, roles, role, link) })
      and if pattern.parent_of(role) is some(parent) and roles.has(parent) {
        links[role].has(Link { target: parent, tie: :contains })
      }
  }
}

spec fn is_link_among(pattern: Pattern, roles: [RoleId], role: RoleId, link: Link) -> Bool {
  match link.tie {
    :contains => pattern.parent_of(role) == link.target
    :later_twin => roles.has(link.target)
      and role < link.target
      and pattern.parent_of(role) == pattern.parent_of(link.target)
    else => true
  }
}

pub spec fn Goal.is_for(self, pattern: Pattern, top: RoleId) -> Bool {
  scope = pattern.scope_of(top)
  @follows(pattern)
    and @roles.has(top)
    and (every role in @roles { top <= role and pattern.scope_of(role) == scope })
    and (every clause in @clauses { pattern.scope_of(clause.top) > scope })
    and if top == 0 { @has_all_required(pattern) }
}

spec fn Goal.has_all_required(self, pattern: Pattern) -> Bool {
  @roles == pattern.required_roles() and @is_rooted(pattern) and every timing in pattern.timings {
    if @roles.has(timing.first) and @roles.has(timing.second) { @timings.has(timing) }
  }
}

// The goal that each role is the top of.
pub fn goals_for(pattern: Pattern) -> List<Goal> {
  claim result.size == pattern.roles.size
    and every top, goal in result { goal.is_for(pattern, top) }

  nearby = timings_within(pattern)
  List.filled_by(pattern.roles.size, top => goal_for(pattern, top, nearby))
}

// For each role, the timings that its goal or its clause might need, in the pattern's order. A long
// sequence has a timing for each pair of steps, which are too many for every step to look through.
fn timings_within(pattern: Pattern) -> List<List<Timing>> {
  claim result.size == pattern.roles.size
    and every timing in pattern.timings { result[0].has(timing) }

  var nearby = List.filled(pattern.roles.size, List<Timing>())
  for timing in pattern.timings {
    // A timing belongs to the innermost scope that it mentions.
    (first, second) = (pattern.roles[timing.first].scope, pattern.roles[timing.second].scope)
    var role = if first > second { timing.first } else { timing.second }
    while pattern.roles[role].parent is some(parent) {
      decreases role

      if first != second or pattern.is_within(timing.first, role) { nearby[role].push(timing) }
      role = parent
    }
  }

  nearby[0] = pattern.timings.keys()
  nearby
}

// The goal of filling `top` and the roles under it that share its scope. It leaves out conditions
// that depend on the rest of that scope.
fn goal_for(pattern: Pattern, top: RoleId, nearby: [List<Timing>]) -> Goal {
  proved require nearby.size == pattern.roles.size
    and every timing in pattern.timings { nearby[0].has(timing) }
  claim result.is_for(pattern, top)

  scope = pattern.roles[top].scope
  var roles = List<RoleId>(), clauses = List<Clause>()
  for id in top..top + pattern.roles[top].size {
    invariant roles == range_list(top, id).filter(role => pattern.scope_of(role) == scope)
    invariant every role in top..id { roles.has(role) == (pattern.scope_of(role) == scope) }
    invariant every role in roles { top <= role < id }
    invariant every clause in clauses { pattern.scope_of(clause.top) > scope }

    if pattern.roles[id].scope == scope {
      roles.push(id)
    } else if pattern.roles[id].parent is some(parent) and pattern.roles[parent].scope == scope {
      clause = clause_for(pattern, id, parent, nearby[id])
      if clause.needs.all(need => is_in_reach(pattern, top, need)) { clauses.push(clause) }
    }
  }

  timings = nearby[top].filter(timing => {
    (pattern.roles[timing.first].scope == scope or pattern.roles[timing.second].scope == scope)
      and is_in_reach(pattern, top, timing.first)
      and is_in_reach(pattern, top, timing.second)
  })

  links = links_among(pattern, roles, timings)
  groups = groups_among(pattern, roles, links)
  Goal { timings_of: index_of(pattern, timings), roles, timings, clauses, links, groups }
}

fn index_of(pattern: Pattern, timings: [Timing]) -> List<List<Timing>> {
  claim is_index_of(timings, result)

  var timings_of = List.filled(pattern.roles.size, List<Timing>())
  for timing in timings {
    timings_of[timing.first].push(timing)
    timings_of[timing.second].push(timing)
  }

  timings_of
}

fn links_among(pattern: Pattern, roles: [RoleId], timings: [Timing]) -> List<List<Link>> {
  claim if is_ascending(roles) and roles.all(role => 0 <= role < pattern.roles.size) {
    are_links_among(pattern, roles, result)
  }

  var links = List.filled(pattern.roles.size, List<Link>())
  for role in roles[1..] {
    parent = pattern.roles[role].parent else panic("only the root has no parent")
    links[role].push(Link { target: parent, tie: :contains })
    links[parent].push(Link { target: role, tie: :is_under })
  }

  var earlier_twins = Map<RoleId, RoleId>()
  for (earlier, later) in twins_among(pattern, roles) {
    earlier_twins[later] = earlier
    links[later].push(Link { target: earlier, tie: :earlier_twin })
    links[earlier].push(Link { target: later, tie: :later_twin })
  }

  for timing in timings {
    Timing { relation, first, second } = timing
    if pattern.roles[first].scope != pattern.roles[second].scope { continue }

    // Order carries over from one role to the next. Overlap doesn't, since one long span can
    // overlap two that are far apart, so there only a twin can stand in for a role.
    is_indirect = match relation {
      :before => roles[roles.partition_point(role => role <= first)..].any(
        middle => passes_over(pattern, timing, middle)
      )
      :overlapping => earlier_twins.get(second) is some(twin) and passes_over(pattern, timing, twin)
    }

    links[second].push(Link { target: first, tie: :timed(relation, true), is_indirect })
    links[first].push(Link { target: second, tie: :timed(relation, false), is_indirect })
  }

  links
}

fn passes_over(pattern: Pattern, timing: Timing, middle: RoleId) -> Bool {
  timing.first < middle < timing.second
    and pattern.has_timing(Timing { ..timing, second: middle })
    and pattern.has_timing(Timing { ..timing, first: middle })
}

// Finds the groups that `containing_in_order` and `containing_in_parallel` make, and others like
// them. The roles in one that ask for the same kind of span are a group of their own too.
fn groups_among(pattern: Pattern, roles: [RoleId], links: [List<Link>]) -> List<Group> {
  var groups = List<Group>()
  for first in roles {
    for relation in Relation.all {
      later = links[first].filter_map(link => {
        if link.target > first and link.tie is :timed(tied, _) and tied == relation {
          link.target
        } else {
          none
        }
      })

      if later.size < 2 { continue }
      if groups.any(known => known.relation == relation and known.roles.ends_with(later)) {
        continue
      }

      var members: List<RoleId> = [first]
      for role in later {
        if members.all(member => pattern.relates(relation, member, role)) { members.push(role) }
      }

      for _, alike in members.group_by(role => pattern.roles[role].selector) {
        if 3 <= alike.size < members.size { groups.push(Group { relation, roles: alike }) }
      }

      if members.size >= 3 { groups.push(Group { relation, roles: members }) }
    }
  }

  groups
}

// Whether any span that the top role's selector accepts will do.
pub fn Goal.is_unconditional(self) -> Bool {
  @roles.size == 1 and @timings.is_empty() and @clauses.is_empty()
}

// Whether a role is filled by the goal for `top`, or before that goal is searched.
fn is_in_reach(pattern: Pattern, top: RoleId, role: RoleId) -> Bool {
  (scope, top_scope) = (pattern.roles[role].scope, pattern.roles[top].scope)
  scope < top_scope or (scope == top_scope and pattern.is_within(role, top))
}

fn clause_for(pattern: Pattern, top: RoleId, parent: RoleId, timings: [Timing]) -> Clause {
  var needs: List<RoleId> = [parent]
  for timing in timings {
    for (inner, outer) in [(timing.first, timing.second), (timing.second, timing.first)] {
      if pattern.is_within(inner, top) and not pattern.is_within(outer, top) {
        needs.push_unique(outer)
      }
    }
  }

  quantifier = pattern.roles[top].quantifier else panic("a clause's top role has a quantifier")
  Clause { quantifier, top, parent, needs }
}
