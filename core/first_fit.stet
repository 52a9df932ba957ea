// A shortcut for a goal with many roles. Backtracking keeps a list of options for each role at each
// step, which is far too much for hundreds of roles that plainly match. So each role is first just
// given the span that ends soonest, of those that will do. If that fails, it shows nothing.

part of search

// How much more work a guess may do, counted in spans looked at. It only runs out on going back
// over the same spans, which is better left to backtracking.
type Effort { left: Int }

// A pass that never goes back sorts each span in a role's reach once, and tries it once, at most.
// Only that much is granted, so that a guess which fails wastes little.
fn Effort.for_one_pass(spans_in_reach: Int) -> Effort { Effort { left: 2 * spans_in_reach } }

fn Effort.charge_sorting(edit self, spans: Size) { @left -= spans }

fn Effort.charge_try(edit self) { @left -= 1 }

// A try counts as one, however many timings it tests. Going back can repeat a whole queue's tries
// for each span of the role before, so it pays for those timings too. Otherwise a large group that
// never overlaps would take ten times as long to refute.
fn Effort.charge_going_back(edit self, spans: Size, timings: Size) { @left -= spans * timings }

fn Effort.is_spent(self) -> Bool { @left < 0 }

type Guess { goal: read Goal, standard: Standard, chosen: Assignment, effort: Effort }

// The spans of each kind that a role's children could take, in order of their ends.
type Queues = Map<Selector, List<Position>>

// A child that's to be filled after its `previous` sibling. It has been through the spans of its
// queue that come before `next`.
type Turn { role: RoleId, previous: RoleId?, next: Int = 0 }

// Takes the same arguments as `find_under`, but may miss a match.
fn Search.first_fit(
  self,
  top: RoleId,
  standard: Standard,
  outer: [Position?],
  pin: Position?,
) -> Assignment? {
  claim if result is some(chosen) {
    @meets(@goals[top], standard, chosen, outer) and (pin is none or span_in(chosen, top) == pin)
  }

  goal = @goals[top]
  counts = goal.roles.map(role => @within_reach(top, role, outer, pin).size)
  if counts.has(0) { return none }

  var guess = Guess { goal, standard, chosen: outer, effort: Effort.for_one_pass(counts.sum()) }
  for span in @within_reach(top, top, outer, pin) {
    if @try_span(edit guess, top, span) { break }
  }

  if pin is not none and guess.chosen[top] != pin { return none }
  if @is_answer(goal, standard, guess.chosen, outer) { guess.chosen } else { none }
}

// Gives a span to a role, and fills the roles under it. If it can't, it leaves them all empty.
// allow(may-not-terminate): each call goes one role deeper into the pattern.
fn Search.try_span(self, edit guess: Guess, role: RoleId, span: Position) -> Bool {
  guess.effort.charge_try()
  guess.chosen[role] = span
  if not guess.effort.is_spent()
      and @keeps_conditions(guess.goal, role, guess.standard, guess.chosen)
      and not is_shared(guess.goal, role, guess.chosen)
      and @try_children(edit guess, role, span) {
    return true
  }

  @vacate(edit guess, role)
  false
}

fn is_shared(goal: Goal, role: RoleId, chosen: [Position?]) -> Bool {
  goal.roles.any(other => other != role and chosen[other] == chosen[role])
}

fn Search.vacate(self, edit guess: Guess, role: RoleId) {
  guess.chosen[role..role + @pattern.roles[role].size].fill(none)
}

fn Search.try_children(self, edit guess: Guess, parent: RoleId, above: Position) -> Bool {
  var turns = @turns_under(guess.goal, parent), queues = Queues(), filled = 0
  while filled < turns.size {
    if @take_turn(edit guess, edit turns[filled], edit queues, above) {
      filled += 1
    } else if @go_back(edit guess, edit turns[filled]) {
      filled -= 1
    } else {
      return false
    }
  }

  true
}

// Gives a child the next span in its queue that will do.
fn Search.take_turn(
  self,
  edit guess: Guess,
  edit turn: Turn,
  edit queues: Queues,
  above: Position,
) -> Bool {
  queue = queues.get_or_insert_by(@pattern.roles[turn.role].selector, () => {
    spans = @candidates(turn.role, guess.chosen)
    guess.effort.charge_sorting(spans.size)
    spans.sorted_by(span => @finish_of(span, above))
  })

  if @span_if_tied(turn, :before, guess.chosen) is some(last) {
    finish = @finish_of(last, above)
    turn.next = max(turn.next, queue.partition_point(span => @finish_of(span, above) <= finish))
  }

  while turn.next < queue.size and not guess.effort.is_spent() {
    turn.next += 1
    if @try_span(edit guess, turn.role, queue[turn.next - 1]) { return true }
  }

  false
}

// Ending soonest suits a step in a sequence, but not a part that another has to overlap. So if a
// child finds no span to overlap its previous sibling's, this frees that sibling to try its next.
fn Search.go_back(self, edit guess: Guess, edit turn: Turn) -> Bool {
  previous = turn.previous else return false
  if guess.effort.is_spent() or @span_if_tied(turn, :overlapping, guess.chosen) is none {
    return false
  }

  guess.effort.charge_going_back(turn.next, guess.goal.timings_of[turn.role].size)
  turn.next = 0
  @vacate(edit guess, previous)
  true
}

// A role's children as they're written, except that each comes after those that have to end first.
fn Search.turns_under(self, goal: Goal, parent: RoleId) -> List<Turn> {
  // A role is met twice: to put its earlier siblings on top of it, and then to list it.
  var turns = List<Turn>(), seen = Set<RoleId>(), pending = List<(RoleId, Bool)>()
  for link in reverse goal.links[parent] {
    if link.tie is :is_under { pending.push((link.target, false)) }
  }

  while pending.pop() is some((role, is_ready)) {
    if is_ready { turns.push(Turn { role, previous: turns.last()?.role }) }
    if seen.has(role) { continue }
    seen.add(role)
    pending.push((role, true))
    for link in goal.links[role] {
      if link.tie is :timed(:before, true)
          and not link.is_indirect
          and @pattern.roles[link.target].parent == parent {
        pending.push((link.target, false))
      }
    }
  }

  turns
}

// The span of a child's previous sibling, if a timing puts that first in this relation with the
// child.
fn Search.span_if_tied(self, turn: Turn, relation: Relation, chosen: [Position?]) -> Position? {
  first = try turn.previous
  if @pattern.has_timing(Timing { relation, first, second: turn.role }) {
    chosen[first]
  } else {
    none
  }
}

// Orders spans by the latest that they may have ended, on the clock of one that's above them.
fn Search.finish_of(self, span: Position, above: Position) -> (i128, Int, Int) {
  (@tree.outer_times(span, above).1, @tree.period(span).end, @tree.start_rank(span))
}

// Whether a guess fills the goal's roles correctly. Only its clauses are taken on trust.
fn Search.is_answer(
  self,
  goal: Goal,
  standard: Standard,
  chosen: [Position?],
  outer: [Position?],
) -> Bool {
  claim if result and goal.follows(@pattern) { @meets(goal, standard, chosen, outer) }

  chosen.size == outer.size
    and every role in 0..chosen.size { goal.roles.has(role) or chosen[role] == outer[role] }
    and goal.roles.all(role => @is_rightly_filled(goal, role, chosen))
    and goal.timings.all(
      timing => @judge(timing, chosen) is some(found) and standard.accepts(found)
    )
}

// Whether a role has a span to itself that fits it, under its parent's.
fn Search.is_rightly_filled(self, goal: Goal, role: RoleId, chosen: [Position?]) -> Bool {
  span = chosen[role] else return false
  if not @pattern.roles[role].selector.accepts(@tree.spans[span]) { return false }
  if is_shared(goal, role, chosen) { return false }
  parent = @pattern.roles[role].parent else return true
  chosen[parent] is some(above) and above < span < @tree.subtree_end(above)
}
