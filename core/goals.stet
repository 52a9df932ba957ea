// Splits a pattern into goals, each of which is one search's work.

import ./patterns { Pattern, RoleId, Timing }

// Roles to fill together with different spans, and the conditions on them. A condition may also
// mention a role of an enclosing scope, which is filled before the search starts.
pub data Goal {
  // In ascending order, so the top role is first.
  roles: List<RoleId>,
  timings: List<Timing>,
  bans: List<Ban>,
}

// A forbidden part of the pattern. It can be looked for once the roles in `needs` are filled.
pub data Ban { top: RoleId, parent: RoleId, needs: List<RoleId> }

// The goal of filling `top` and the roles under it that share its scope. It leaves out conditions
// that depend on the rest of that scope.
pub fn goal_for(pattern: Pattern, top: RoleId) -> Goal {
  scope = pattern.roles[top].scope
  var roles = List<RoleId>(), bans = List<Ban>()
  for id in top..top + pattern.roles[top].size {
    if pattern.roles[id].scope == scope {
      roles.push(id)
    } else if pattern.roles[id].parent is some(parent) and pattern.roles[parent].scope == scope {
      ban = ban_for(pattern, id, parent)
      if ban.needs.all(need => is_in_reach(pattern, top, need)) { bans.push(ban) }
    }
  }

  timings = pattern.timings.filter(timing => {
    (roles.has(timing.first) or roles.has(timing.second))
      and is_in_reach(pattern, top, timing.first)
      and is_in_reach(pattern, top, timing.second)
  })

  Goal { roles, timings, bans }
}

// Whether any span that the top role's selector accepts will do.
pub fn Goal.is_unconditional(self) -> Bool {
  @roles.size == 1 and @timings.is_empty() and @bans.is_empty()
}

// Whether a role is filled by the goal for `top`, or before that goal is searched.
fn is_in_reach(pattern: Pattern, top: RoleId, role: RoleId) -> Bool {
  (scope, top_scope) = (pattern.roles[role].scope, pattern.roles[top].scope)
  scope < top_scope or (scope == top_scope and pattern.is_within(role, top))
}

fn ban_for(pattern: Pattern, top: RoleId, parent: RoleId) -> Ban {
  var needs: List<RoleId> = [parent]
  for timing in pattern.timings {
    for (inner, outer) in [(timing.first, timing.second), (timing.second, timing.first)] {
      if pattern.is_within(inner, top) and not pattern.is_within(outer, top) {
        needs.push_unique(outer)
      }
    }
  }

  Ban { top, parent, needs }
}
