// A shortcut for a goal with many roles. The search keeps a list of options for each role at each
// step, which is far too much for hundreds of roles that plainly match. So each role is first just
// given the span that ends soonest, of those that will do. If that fails, it shows nothing.

part of search

// `effort` is how much more work may be done. It only runs out on going back over the same spans,
// which is better left to the search.
type Guess { goal: read Goal, standard: Standard, chosen: Assignment, effort: Int }

// Takes the same arguments as `find_under`, but may miss a match.
fn Search.first_fit(
  self,
  top: RoleId,
  standard: Standard,
  outer: [Position?],
  pin: Position?,
) -> Assignment? {
  claim if result is some(chosen) {
    @meets(@goals[top], standard, chosen, outer) and (pin is none or span_in(chosen, top) == pin)
  }

  goal = @goals[top]
  counts = goal.roles.map(role => @within_reach(top, role, outer, pin).size)
  if counts.has(0) { return none }

  var guess = Guess { goal, standard, chosen: outer, effort: 2 * counts.sum() }
  for span in @within_reach(top, top, outer, pin) {
    if @try_span(edit guess, top, span) { break }
  }

  if pin is not none and guess.chosen[top] != pin { return none }
  if @is_answer(goal, standard, guess.chosen, outer) { guess.chosen } else { none }
}

// Gives a span to a role, and fills the roles under it. If it can't, it leaves them all empty.
// allow(may-not-terminate): each call goes one role deeper into the pattern.
fn Search.try_span(self, edit guess: Guess, role: RoleId, span: Position) -> Bool {
  guess.effort -= 1
  guess.chosen[role] = span
  if guess.effort >= 0
      and @keeps_conditions(guess.goal, role, guess.standard, guess.chosen)
      and not is_shared(guess.goal, role, guess.chosen)
      and @try_children(edit guess, role, span) {
    return true
  }

  @vacate(edit guess, role)
  false
}

fn is_shared(goal: Goal, role: RoleId, chosen: [Position?]) -> Bool {
  goal.roles.any(other => other != role and chosen[other] == chosen[role])
}

fn Search.vacate(self, edit guess: Guess, role: RoleId) {
  guess.chosen[role..role + @pattern.roles[role].size].fill(none)
}

fn Search.try_children(self, edit guess: Guess, parent: RoleId, above: Position) -> Bool {
  children = @children_in_order(guess.goal, parent)

  // The spans of each kind, in order of their ends, and each filled child's place among those.
  var queues = Map<Selector, List<Position>>(), places = List<Int>(), retry_from: Int? = none
  while children.get(places.size) is some(child) {
    queue = queues.get_or_insert_by(@pattern.roles[child].selector, () => {
      spans = @candidates(child, guess.chosen)
      guess.effort -= spans.size
      spans.sorted_by(span => @finish_of(span, above))
    })

    previous = children.get(places.size - 1)
    var place = retry_from.take() else 0
    if @span_if_tied(previous, :before, child, guess.chosen) is some(last) {
      finish = @finish_of(last, above)
      place = max(place, queue.partition_point(span => @finish_of(span, above) <= finish))
    }

    while place < queue.size and not @try_span(edit guess, child, queue[place]) {
      if guess.effort < 0 { return false }
      place += 1
    }

    if place < queue.size {
      places.push(place)
    } else if @span_if_tied(previous, :overlapping, child, guess.chosen) is not none {
      // Ending soonest suits a step in a sequence, but not a part that another has to overlap.
      guess.effort -= queue.size * guess.goal.timings_of[child].size
      retry_from = places.pop().map(taken => taken + 1)
      @vacate(edit guess, children[places.size])
    } else {
      return false
    }
  }

  true
}

// A role's children as they're written, except that each comes after those that have to end first.
fn Search.children_in_order(self, goal: Goal, parent: RoleId) -> List<RoleId> {
  // A role is met twice: to put its earlier siblings on top of it, and then to list it.
  var ordered = List<RoleId>(), seen = Set<RoleId>(), pending = List<(RoleId, Bool)>()
  for link in reverse goal.links[parent] {
    if link.tie is :is_under { pending.push((link.target, false)) }
  }

  while pending.pop() is some((role, is_ready)) {
    if is_ready { ordered.push(role) }
    if seen.has(role) { continue }
    seen.add(role)
    pending.push((role, true))
    for link in goal.links[role] {
      if link.tie is :timed(:before, true)
          and not link.is_indirect
          and @pattern.roles[link.target].parent == parent {
        pending.push((link.target, false))
      }
    }
  }

  ordered
}

// The span of a role's previous sibling, if a timing puts that first in this relation with the
// role.
fn Search.span_if_tied(
  self,
  previous: RoleId?,
  relation: Relation,
  role: RoleId,
  chosen: [Position?],
) -> Position? {
  first = try previous
  if @pattern.has_timing(Timing { relation, first, second: role }) { chosen[first] } else { none }
}

// Orders spans by the latest that they may have ended, on the clock of one that's above them.
fn Search.finish_of(self, span: Position, above: Position) -> (i128, Int, Int) {
  (@tree.outer_times(span, above).1, @tree.period(span).end, @tree.start_rank(span))
}

// Whether a guess fills the goal's roles correctly. Only its clauses are taken on trust.
fn Search.is_answer(
  self,
  goal: Goal,
  standard: Standard,
  chosen: [Position?],
  outer: [Position?],
) -> Bool {
  claim if result and goal.follows(@pattern) { @meets(goal, standard, chosen, outer) }

  chosen.size == outer.size
    and every role in 0..chosen.size { goal.roles.has(role) or chosen[role] == outer[role] }
    and goal.roles.all(role => @is_rightly_filled(goal, role, chosen))
    and goal.timings.all(
      timing => @judge(timing, chosen) is some(found) and standard.accepts(found)
    )
}

// Whether a role has a span to itself that fits it, under its parent's.
fn Search.is_rightly_filled(self, goal: Goal, role: RoleId, chosen: [Position?]) -> Bool {
  span = chosen[role] else return false
  if not @pattern.roles[role].selector.accepts(@tree.spans[span]) { return false }
  if is_shared(goal, role, chosen) { return false }
  parent = @pattern.roles[role].parent else return true
  chosen[parent] is some(above) and above < span < @tree.subtree_end(above)
}
