// Finds spans to fill a pattern's roles, by backtracking.

import ./goals { Ban, Goal, goal_for }
import ./patterns { Pattern, RoleId, Timing }
import ./timing { Certainty, Standard }
import ./trees { CallTree, Position }

// The span that fills each role, if one does.
pub type Assignment = List<Position?>

pub type Search {
  pub readonly tree: read CallTree,
  pub readonly pattern: read Pattern,
  // The spans that each role's selector accepts, in ascending order.
  selected: List<List<Position>>,
  // The goal that each role is the top of.
  pub readonly goals: List<Goal>,
}

pub fn Search.new(tree: read CallTree, pattern: read Pattern) -> Search {
  var selected = List.filled(pattern.roles.size, List<Position>())
  for position, span in tree.spans {
    for id, role in pattern.roles {
      if role.selector.accepts(span) { selected[id].push(position) }
    }
  }

  goals = List.filled_by(pattern.roles.size, role => goal_for(pattern, role))
  Search { tree, pattern, selected, goals }
}

pub fn Search.find(self, standard: Standard) -> Assignment? {
  @find_under(0, standard, List<Position?>.filled(@pattern.roles.size, none))
}

// Fills the scope that starts at `top`. `outer` fills the roles that it needs of enclosing scopes.
pub fn Search.find_under(self, top: RoleId, standard: Standard, outer: [Position?]) -> Assignment? {
  var chosen = copy outer
  if @fill(@goals[top], 0, standard, edit chosen) { chosen } else { none }
}

// The spans of the right kind for a role, under the span that fills its parent.
pub fn Search.candidates(self, role: RoleId, chosen: [Position?]) -> [Position] {
  parent = @pattern.roles[role].parent else return @selected[role]
  @tree.under(chosen[parent] else panic("a role's parent is filled first"), @selected[role])
}

// Returns none unless both of the timing's roles are filled.
pub fn Search.judge(self, timing: Timing, chosen: [Position?]) -> Certainty? {
  @tree.judge(timing.relation, try chosen[timing.first], try chosen[timing.second])
}

// Fills the goal's roles after the first `done`, or returns false and leaves them empty.
fn Search.fill(self, goal: Goal, done: Int, standard: Standard, edit chosen: Assignment) -> Bool {
  role = goal.roles.get(done) else return true
  for span in copy @candidates(role, chosen) {
    if goal.roles.any(other => chosen[other] == span) { continue }
    chosen[role] = span
    if @keeps_conditions(goal, role, standard, chosen)
        and @fill(goal, done + 1, standard, edit chosen) {
      return true
    }

    chosen[role] = none
  }

  false
}

// Tests the conditions that `role` was the last to be filled for.
fn Search.keeps_conditions(
  self,
  goal: Goal,
  role: RoleId,
  standard: Standard,
  chosen: [Position?],
) -> Bool {
  for timing in goal.timings {
    if not timing.involves(role) { continue }
    if @judge(timing, chosen) is some(certainty) and not standard.accepts(certainty) {
      return false
    }
  }

  goal.bans.all(ban => {
    is_due = ban.needs.has(role) and ban.needs.all(need => chosen[need] is not none)
    not is_due or @keeps_ban(ban, standard, chosen)
  })
}

fn Search.keeps_ban(self, ban: Ban, standard: Standard, chosen: [Position?]) -> Bool {
  match standard {
    // A lost span could be the forbidden one.
    :certain => @tree.is_complete() and @find_under(ban.top, :possible, chosen) is none
    :possible => @find_under(ban.top, :certain, chosen) is none
  }
}
