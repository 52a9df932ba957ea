// Finds spans to fill a pattern's roles, by backtracking.

import ./patterns { Pattern, RoleId, Timing }
import ./timing { Certainty, Standard }
import ./trees { CallTree, Position }

// The span that fills each role, if one does.
pub type Assignment = List<Position?>

pub type Search {
  pub readonly tree: read CallTree,
  pub readonly pattern: read Pattern,
  // The spans that each role's selector accepts, in ascending order.
  selected: List<List<Position>>,
}

pub fn Search.new(tree: read CallTree, pattern: read Pattern) -> Search {
  var selected = List.filled(pattern.roles.size, List<Position>())
  for position, span in tree.spans {
    for id, role in pattern.roles {
      if role.selector.accepts(span) { selected[id].push(position) }
    }
  }

  Search { tree, pattern, selected }
}

pub fn Search.find(self, standard: Standard) -> Assignment? {
  var chosen = List<Position?>.filled(@pattern.roles.size, none)
  if @fill(0, standard, edit chosen) { chosen } else { none }
}

// The spans of the right kind for a role, under the span that fills its parent.
pub fn Search.candidates(self, role: RoleId, chosen: [Position?]) -> [Position] {
  parent = @pattern.roles[role].parent else return @selected[role]
  @tree.under(chosen[parent] else panic("a role's parent is filled first"), @selected[role])
}

// Returns none unless both of the timing's roles are filled.
pub fn Search.judge(self, timing: Timing, chosen: [Position?]) -> Certainty? {
  @tree.judge(timing.relation, try chosen[timing.first], try chosen[timing.second])
}

// Fills the roles from this one on, or returns false and leaves them empty.
fn Search.fill(self, role: RoleId, standard: Standard, edit chosen: Assignment) -> Bool {
  if role == @pattern.roles.size { return true }
  for span in copy @candidates(role, chosen) {
    if chosen.has(span) { continue }
    chosen[role] = span
    if @keeps_timings(role, standard, chosen) and @fill(role + 1, standard, edit chosen) {
      return true
    }

    chosen[role] = none
  }

  false
}

fn Search.keeps_timings(self, role: RoleId, standard: Standard, chosen: [Position?]) -> Bool {
  for timing in @pattern.timings {
    if not timing.involves(role) { continue }
    if @judge(timing, chosen) is some(certainty) and not standard.accepts(certainty) {
      return false
    }
  }

  true
}
