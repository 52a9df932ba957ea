// Finds spans to fill a pattern's roles. The problem is NP-complete, so the search is arranged to
// find out early, and only once, that some part of a pattern can't be matched.

part backtracking, first_fit, pruning, soundness

import graph
import ./ascending { is_ascending, is_subsequence }
import ./goals { Clause, Goal, Group, Link, Tie, goals_for }
import ./lanes
import ./partners { Pairing }
import ./patterns { Pattern, RoleId, Selector, Timing }
import ./timing { Certainty, Relation, Standard }
import ./trees { CallTree, Position }

// The span that fills each role, if one does.
pub type Assignment = List<Position?>

pub type Search {
  pub readonly tree: read CallTree,
  pub readonly pattern: read Pattern,
  // The spans that each role's selector accepts, in ascending order. Searches for a part of the
  // pattern share them, so that starting one costs nothing for each span.
  selected: List<Frozen<List<Position>>>,
  // The goal that each role is the top of.
  pub readonly goals: List<Goal>,
}
  claim @selected.size == @pattern.roles.size and @goals.size == @pattern.roles.size
  claim every role, spans in @selected {
    are_fit_up_to(@tree, @pattern, role, spans.value, @tree.spans.size)
  }
  claim every top, goal in @goals { goal.is_for(@pattern, top) }

pub fn Search.new(tree: read CallTree, pattern: read Pattern) -> Search {
  claim identical(result.tree, tree) and identical(result.pattern, pattern)

  // Roles that ask for the same kind of span share the list of the first of them.
  firsts = pattern.roles.map(role => first_like(pattern, role.selector))
  var selected = List.filled(pattern.roles.size, List<Position>())
  for position, span in tree.spans {
    for id, role in pattern.roles {
      invariant every other, spans in selected {
        firsts[other] != other
          or are_fit_up_to(
            tree,
            pattern,
            other,
            spans,
            if other < id { position + 1 } else { position },
          )
      }

      if firsts[id] == id and role.selector.accepts(span) { selected[id].push(position) }
    }
  }

  lists = selected.map(spans => Frozen.of(spans))
  Search { tree, pattern, selected: firsts.map(first => lists[first]), goals: goals_for(pattern) }
}

fn first_like(pattern: Pattern, selector: Selector) -> RoleId {
  pattern.roles.find_where(role => role.selector == selector)
    else panic("the selector is one of the pattern's")
}

// A search for a pattern that has some of this one's roles.
fn Search.for_part(self, pattern: read Pattern) -> Search {
  selected = pattern.roles.map(role => @selected[first_like(@pattern, role.selector)])
  Search { tree: @tree, pattern, selected, goals: goals_for(pattern) }
}

// How a scope is searched. `find_under` and `matching` both go by this.
type Approach =
  // It can't certainly match, since a lost span could be a forbidden one, one too many, or one that
  // fails an "every".
  | ruled_out
  // It has so many roles that listing their options is only worth it once a guess has failed.
  | guess_first
  | backtrack

// Up to this many roles, backtracking is quick enough by itself.
const few_roles = 12

fn Search.approach_to(self, top: RoleId, standard: Standard) -> Approach {
  if standard == :certain and not @tree.is_complete() and @pattern.part_needs_all_spans(top) {
    return :ruled_out
  }

  if @goals[top].roles.size > few_roles { :guess_first } else { :backtrack }
}

// Fills the scope that starts at `top`. `outer` fills the roles that it needs of enclosing scopes.
// With a `pin`, only that span may fill `top`.
// allow(may-not-terminate): each call fills a role, halves a role's options or enters a
// clause, so the depth is about the number of roles times the logarithm of the number of spans.
pub fn Search.find_under(
  self,
  top: RoleId,
  standard: Standard,
  outer: [Position?],
  pin: Position? = none,
) -> Assignment? {
  claim if standard == :certain
      and not @tree.is_complete()
      and @pattern.needs_all_spans_under(top) {
    result is none
  }

  claim if result is some(chosen) and @goals[top].roles.all(role => span_in(outer, role) is none) {
    @meets(@goals[top], standard, chosen, outer)
  }

  claim if result is some(chosen) and @stops_before(top, outer) { @stops_at(top, chosen) }
  claim if result is some(chosen) and pin is not none { span_in(chosen, top) == pin }

  match @approach_to(top, standard) {
    :ruled_out => none
    :guess_first => @first_fit(top, standard, outer, pin) else @backtrack(top, standard, outer, pin)
    :backtrack => @backtrack(top, standard, outer, pin)
  }
}

// Fills only the first `count` roles of the scope at `top`, with no timing plainly broken, and pays
// no heed to its clauses. Unless `is_last_timed`, the timings of the last of those roles may be
// broken.
pub fn Search.find_first(
  self,
  top: RoleId,
  count: Int,
  is_last_timed: Bool,
  outer: [Position?],
  pin: Position?,
) -> Assignment? {
  claim if @stops_before(top, outer) and result is some(chosen) {
    @has_own_spans(top, chosen) and @stops_at(top, chosen)
  }

  var stage = @pattern.first_roles(top, count)
  if not is_last_timed { stage = stage.without_timings_of(top + count - 1) }
  search = @for_part(stage)
  (roles, stage_roles) = (@goals[top].roles, search.goals[top].roles)

  dropped = @pattern.roles.size - stage.roles.size
  stage_outer = Assignment.filled_by(stage.roles.size, role => {
    if stage_roles.has(role) {
      none
    } else {
      outer[if role < top { role } else { role + dropped }]
    }
  })

  found = try search.find_under(top, :possible, stage_outer, pin)
  var chosen = copy outer
  for index, role in stage_roles {
    invariant @stops_at(top, chosen) or not @stops_before(top, outer)
    invariant every at, own in roles {
      span_in(chosen, own)
        == if at < index { span_in(found, stage_roles[at]) } else { span_in(outer, own) }
    }

    chosen[roles[index]] = found[role]
  }

  chosen
}

// The spans with which the clause at `top` matches, each judged by itself. If only a number of them
// is `wanted`, it stops as soon as it has that many, or can't have.
// allow(may-not-terminate): each call goes one clause deeper into the pattern.
pub fn Search.matching(
  self,
  top: RoleId,
  standard: Standard,
  outer: [Position?],
  wanted: Int? = none,
) -> List<Position> {
  claim is_ascending(result)
  claim if standard == :certain
      and not @tree.is_complete()
      and @pattern.needs_all_spans_under(top) {
    result.is_empty()
  }

  match @approach_to(top, standard) {
    :ruled_out => []
    :guess_first => passing(@candidates(top, outer), wanted, span => {
      @find_under(top, standard, outer, span) is not none
    })
    :backtrack => {
      options = @options_for(top, standard, outer, none) else return []
      @viable(top, standard, options, outer, wanted)
    }
  }
}

// The spans that pass a test. It stops once it has as many as are `wanted`, or can't have.
fn passing(spans: [Position], wanted: Int?, is_match: fn(Position) -> Bool) -> List<Position> {
  claim if is_ascending(spans) { is_subsequence(result, spans) }

  var found = List<Position>()
  for index, span in spans {
    left = spans.size - index
    if wanted is some(count) and not (found.size < count <= found.size + left) { break }
    if is_match(span) { found.push(span) }
  }

  found
}

// The spans of the right kind for a role, in the part of the tree where the scope at `top` may be.
fn Search.within_reach(
  self,
  top: RoleId,
  role: RoleId,
  outer: [Position?],
  pin: Position?,
) -> [Position] {
  spans = @selected[role].value
  match pin {
    none => @under_parent(top, outer, spans)
    some(span) => if role == top { only(span, spans) } else { @tree.under(span, spans) }
  }
}

// Picks out one span, if it's there, from a list in ascending order.
fn only(span: Position, spans: [Position]) -> [Position] {
  later = spans[spans.partition_point(other => other < span)..]
  later[..if later.first() == span { 1 } else { 0 }]
}

// The spans of the right kind for a role, under the span that fills its parent.
pub fn Search.candidates(self, role: RoleId, chosen: [Position?]) -> [Position] {
  @under_parent(role, chosen, @selected[role].value)
}

fn Search.under_parent(self, role: RoleId, chosen: [Position?], spans: [Position]) -> [Position] {
  parent = @pattern.roles[role].parent else return spans
  @tree.under(chosen[parent] else panic("a role's parent is filled first"), spans)
}

// Returns none unless both of the timing's roles are filled.
pub fn Search.judge(self, timing: Timing, chosen: [Position?]) -> Certainty? {
  @tree.judge(timing.relation, try chosen[timing.first], try chosen[timing.second])
}

// Tests the conditions that `role` was the last to be filled for.
fn Search.keeps_conditions(
  self,
  goal: Goal,
  role: RoleId,
  standard: Standard,
  chosen: [Position?],
) -> Bool {
  claim if result and standard == :certain and goal.follows(@pattern) {
    every timing in goal.timings {
      if timing.first == role or timing.second == role { @keeps_timing(timing, chosen) }
    }
  }

  for timing in goal.timings_of[role] {
    if @judge(timing, chosen) is some(certainty) and not standard.accepts(certainty) {
      return false
    }
  }

  goal.clauses.all(clause => {
    is_due = clause.needs.has(role) and clause.needs.all(need => chosen[need] is not none)
    not is_due or @keeps_clause(clause, standard, chosen)
  })
}

fn Search.keeps_clause(self, clause: Clause, standard: Standard, chosen: [Position?]) -> Bool {
  top = clause.top
  match clause.quantifier {
    :forbidden => @find_under(top, standard.opposite(), chosen) is none
    :counted(bounds) => {
      if not @has_at_least(bounds.least, top, standard, chosen) { return false }
      most = bounds.most else return true
      @candidates(top, chosen).size <= most
        or not @has_at_least(most + 1, top, standard.opposite(), chosen)
    }
    :universal => @has_at_least(@candidates(top, chosen).size, top, standard, chosen)
  }
}

// Whether the clause at `top` matches with this many different spans in that role.
fn Search.has_at_least(
  self,
  count: Int,
  top: RoleId,
  standard: Standard,
  outer: [Position?],
) -> Bool {
  if @candidates(top, outer).size < count { return false }
  if count == 0 or @goals[top].is_unconditional() { return true }
  @matching(top, standard, outer, wanted: count).size == count
}
