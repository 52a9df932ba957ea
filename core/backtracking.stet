// The full search. It lists the spans that could fill each role, and fills one role at a time,
// dropping the options that each choice rules out.

part of search

// The spans that may still fill each of a goal's roles, in ascending order.
pub type Options = List<List<Position>>

// What stays the same throughout the search for one goal, and what that search has learned.
type Attempt { goal: read Goal, standard: Standard, dead_ends: List<Int> }

// Takes the same arguments as `find_under`, and tries each option for `top` until one works.
fn Search.backtrack(
  self,
  top: RoleId,
  standard: Standard,
  outer: [Position?],
  pin: Position?,
) -> Assignment? {
  claim if result is some(chosen) and @goals[top].roles.all(role => span_in(outer, role) is none) {
    @meets(@goals[top], standard, chosen, outer)
  }

  claim if result is some(chosen) and pin is not none { span_in(chosen, top) == pin }

  options = try @options_for(top, standard, outer, pin)
  var attempt = @attempt(top, standard)
  for span in options[top] {
    if @fill_with(edit attempt, top, span, options, outer) is some(chosen) { return chosen }
  }

  none
}

// Where a search of the scope at `top` starts from. Returns none if it plainly can't succeed.
fn Search.options_for(
  self,
  top: RoleId,
  standard: Standard,
  outer: [Position?],
  pin: Position?,
) -> Options? {
  claim if result is some(options) { @are_selected(options) and is_pinned(options, top, pin) }

  roles = @goals[top].roles
  var options = Options.filled(@pattern.roles.size, [])
  for role in roles {
    options[role] = @within_reach(top, role, outer, pin)
    if options[role].is_empty() { return none }
  }

  // From the inside out, drop each span that can't fill its role even with no rivals. Otherwise it
  // would be tried again for every way to fill the roles around it.
  for role in reverse roles[1..] {
    invariant @are_selected(options) and is_pinned(options, top, pin)

    if @goals[role].is_unconditional() { continue }
    options[role] = @viable(role, standard, options, outer, none)
  }

  options
}

// Those of a role's options with which the goal that it's the top of can be met. `wanted` is as for
// `matching`.
fn Search.viable(
  self,
  role: RoleId,
  standard: Standard,
  options: Options,
  outer: [Position?],
  wanted: Int?,
) -> List<Position> {
  claim if is_ascending(options[role]) { is_subsequence(result, options[role]) }

  // With only one role there's nothing to search for, and skipping that is several times as fast.
  if @goals[role].roles.size == 1 {
    var chosen = copy outer
    return passing(options[role], wanted, span => {
      chosen[role] = span
      @keeps_conditions(@goals[role], role, standard, chosen)
    })
  }

  var attempt = @attempt(role, standard)
  passing(options[role], wanted, span => {
    @fill_with(edit attempt, role, span, options, outer) is not none
  })
}

fn Search.attempt(self, top: RoleId, standard: Standard) -> Attempt {
  Attempt { goal: @goals[top], standard, dead_ends: List.filled(@pattern.roles.size, 0) }
}

// Gives a span to a role, and then fills the rest of the goal.
fn Search.fill_with(
  self,
  edit attempt: Attempt,
  role: RoleId,
  span: Position,
  options: Options,
  earlier: [Position?],
) -> Assignment? {
  spec goal = old attempt.goal
  spec standard = old attempt.standard
  claim identical(attempt.goal, goal) and attempt.standard == standard
  claim if @is_on_track(goal, standard, options, earlier)
      and @may_take(goal, role, span, options, earlier) {
    if result is some(chosen) { @meets(goal, standard, chosen, earlier) }
  }

  claim if result is some(chosen) {
    span_in(chosen, role) == span
      and (span_in(earlier, role) is not none or adds_to(chosen, earlier))
  }

  var chosen = copy earlier
  chosen[role] = span
  if not @keeps_conditions(attempt.goal, role, attempt.standard, chosen) { return none }

  spec is_fair =
    @is_on_track(goal, standard, options, earlier) and @may_take(goal, role, span, options, earlier)
  prove if is_fair { @is_partial_match(goal, standard, chosen) }

  var left = Options.filled(options.size, [])
  for done, other in attempt.goal.roles {
    invariant left.size == options.size
    invariant if is_fair {
      every each in goal.roles[..done] { @are_open(goal, each, left[each], chosen) }
    }

    left[other] = if other == role {
      [span]
    } else if @pattern.is_within(other, role) {
      @tree.under(span, options[other])
    } else {
      options[other].filter(option => option != span)
    }

    if left[other].is_empty() { return none }
  }

  shrunk = attempt.goal.roles.filter(other => @pattern.is_within(other, role))
  prove if is_fair { @is_on_track(goal, standard, left, chosen) }
  if not @prune(edit attempt, edit left, shrunk) { return none }
  prove if is_fair { @is_on_track(goal, standard, left, chosen) }
  @fill_rest(edit attempt, left, chosen)
}

fn Search.fill_rest(
  self,
  edit attempt: Attempt,
  options: Options,
  chosen: [Position?],
) -> Assignment? {
  spec goal = old attempt.goal
  spec standard = old attempt.standard
  claim identical(attempt.goal, goal) and attempt.standard == standard
  claim if @is_on_track(goal, standard, options, chosen) and result is some(found) {
    @meets(goal, standard, found, chosen)
  }

  claim if result is some(found) { adds_to(found, chosen) }

  role = @next_role(attempt, options, chosen) else {
    // No role is ready, so none is left unfilled.
    prove every left in goal.roles {
      not (goal.follows(@pattern) and goal.is_rooted(@pattern) and span_in(chosen, left) is none)
    } by {
      if goal.follows(@pattern) and goal.is_rooted(@pattern) and span_in(chosen, left) is none {
        some_role_is_ready(@pattern, goal, chosen, left)
      }
    }

    return copy chosen
  }

  spans = options[role]
  if @fill_with(edit attempt, role, spans[0], options, chosen) is some(found) { return found }
  attempt.dead_ends[role] += 1

  // The other spans are tried a half at a time. Pruning can often refuse a whole half, and the role
  // is picked anew for each, since the real trouble may be with another.
  for half in @halves_in_time(spans[1..]) {
    if half.is_empty() { continue }
    var left = copy options
    left[role] = half
    if not @prune(edit attempt, edit left, [role]) { continue }
    if @fill_rest(edit attempt, left, chosen) is some(found) { return found }
  }

  none
}

// Splits spans into those that start early and those that start late. Half of the tree might have
// spans from all of the recording, and so rule out no partner.
fn Search.halves_in_time(self, spans: [Position]) -> [List<Position>; 2] {
  claim if is_ascending(spans) {
    is_subsequence(result[0], spans) and is_subsequence(result[1], spans)
  }

  ranks = spans.map(span => @tree.start_rank(span))
  middle = ((ranks.min() else 0) + (ranks.max() else 0)) / 2
  [
    spans.filter(span => @tree.start_rank(span) <= middle),
    spans.filter(span => @tree.start_rank(span) > middle),
  ]
}

// Of the roles that are ready to be filled, picks the one that's likeliest to fail.
fn Search.next_role(self, attempt: Attempt, options: Options, chosen: [Position?]) -> RoleId? {
  claim match result {
    some(role) => attempt.goal.roles.has(role) and waits_for_nothing(attempt.goal, role, chosen)
    none => every role in attempt.goal.roles { not waits_for_nothing(attempt.goal, role, chosen) }
  }

  ready = attempt.goal.roles.filter(role => is_ready(attempt.goal, role, chosen))
  ready.min_by(role => (-attempt.dead_ends[role], options[role].size))
}

// A role waits for its parent, and for its later twin. Spans that overlap one that started after
// them also overlap each other, so filling the last twin first leaves nothing to search for.
fn is_ready(goal: Goal, role: RoleId, chosen: [Position?]) -> Bool {
  chosen[role] is none and goal.links[role].all(link => {
    link.tie is not :contains | :later_twin or chosen[link.target] is not none
  })
}
