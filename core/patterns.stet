// Patterns, and the calls that build them. Each call returns a new pattern, so calls can be
// chained, and one pattern can be a part of many others.

import ./counts { Bounds }
import ./spans { Span }
import ./timing { Relation }

// A role's index in its pattern. The roles nested in it take the indexes just after it.
pub type RoleId = Int

// Says which spans are of interest. A field that's none accepts anything.
pub data Selector { name: Text?, machine: Text? = none, attributes: List<(Text, Text)> = [] }

// What a role asks of a span besides its name. A verdict has none for a role that's only a name.
pub data Narrowing { machine: Text?, attributes: List<(Text, Text)> }

// How many descendants have to match a clause: none, some number, or all that fit its top role.
pub type Quantifier = forbidden | counted(Bounds) | universal

// A place in a pattern, for one span to fill.
pub data Role {
  name: Text,
  selector: Selector,
  parent: RoleId? = none,
  // Counts this role and all that are nested in it.
  size: Int = 1,
  // The top role of the innermost clause that holds this role, or 0 if it's required.
  scope: RoleId = 0,
  // Only the top role of a clause has one.
  quantifier: Quantifier? = none,
}

pub data Timing { relation: Relation, first: RoleId, second: RoleId }

// The first role is the root.
pub type Pattern {
  internal readonly roles: List<Role>,
  internal readonly timings: Set<Timing> = Set(),
}
  claim not @roles.is_empty() and @roles[0].size == @roles.size
  claim every id in 0..@roles.size { is_within_parent(@roles, id) }
  claim every timing in @timings {
    0 <= timing.first < @roles.size and 0 <= timing.second < @roles.size
  }

// A role is within its parent's range.
spec fn is_within_parent(roles: [Role], id: RoleId) -> Bool {
  role = roles.get(id) else return false
  is_linked(roles, id)
    and if role.parent is some(parent) {
      id < parent + roles[parent].size and 1 <= role.size <= roles.size - id
    }
}

// A role comes after its parent, and shares its scope unless it starts a clause.
spec fn is_linked(roles: [Role], id: RoleId) -> Bool {
  role = roles.get(id) else return false
  parent = role.parent else return id == 0 and role.scope == 0 and role.quantifier is none
  0 <= parent < id
    and 0 <= role.scope <= id
    and (role.scope == id or role.scope == roles[parent].scope)
}

internal spec fn Pattern.parent_of(self, role: RoleId) -> RoleId? { (try @roles.get(role)).parent }

internal spec fn Pattern.scope_of(self, role: RoleId) -> RoleId { @roles.get(role)?.scope else 0 }

pub spec fn Pattern.required_roles(self) -> [RoleId] {
  range_list(0, @roles.size).filter(role => @scope_of(role) == 0)
}

// Whether it has a forbidden part, an upper bound or an "every", at any depth. One more span could
// break any of those, so they can't be met while a span is missing.
pub spec fn Pattern.needs_all_spans(self) -> Bool {
  any role in @roles { sets_a_limit(role.quantifier) }
}

// Only a lower bound stays met whatever other spans there are.
spec fn sets_a_limit(quantifier: Quantifier?) -> Bool {
  quantifier is some(asked) and asked is not :counted(Bounds { most: none, .. })
}

// Whether one more span could break the role's clause.
fn Role.needs_all_spans(self) -> Bool {
  claim result == sets_a_limit(@quantifier)

  quantifier = @quantifier else return false
  match quantifier {
    :forbidden | :universal => true
    :counted(bounds) => bounds.most is not none
  }
}

// Why a timing or a count was refused. Each case holds the role names or the bounds at fault.
pub type PatternError =
  | unknown_role(Text)
  | ambiguous_role(Text)
  | same_role(Text)
  // Each forbidden part is looked for by itself, so these two roles are never filled together.
  | separately_forbidden(Text, Text)
  // The same goes for any other two clauses.
  | separate_clauses(Text, Text)
  // A bound is negative, or the least is above the most.
  | bad_bounds(Bounds)

pub PatternError is Shown {
  fn text(self) -> Text {
    match self {
      :unknown_role(name) => "the pattern has no role named {name}"
      :ambiguous_role(name) => "several roles are named {name}: tell them apart with `named`"
      :same_role(name) => "the role {name} can't be timed against itself"
      :separately_forbidden(first, second) =>
        "the roles {first} and {second} are in separate forbidden parts, so they can't be compared"
      :separate_clauses(first, second) =>
        "the roles {first} and {second} are in parts that are judged separately, "
          + "so they can't be compared"
      :bad_bounds(bounds) =>
        "a count can't be {bounds}: no bound may be negative, and the least can't be above the most"
    }
  }
}

pub spec fn Selector.describes(self, span: Span) -> Bool {
  (@name is none or @name == span.name)
    and (@machine is none or @machine == span.machine)
    and every wanted in @attributes { span.attributes.has(wanted) }
}

pub fn Selector.accepts(self, span: Span) -> Bool {
  claim result == @describes(span)

  if @name is some(name) and name != span.name { return false }
  if @machine is some(machine) and machine != span.machine { return false }
  @attributes.all(attribute => span.attributes.has(attribute))
}

pub fn Selector.narrowing(self) -> Frozen<Narrowing>? {
  if @machine is none and @attributes.is_empty() { return none }
  Frozen.of(Narrowing { machine: @machine, attributes: @attributes })
}

pub fn Timing.involves(self, role: RoleId) -> Bool { @first == role or @second == role }

pub fn of_one(role: Str, name: Str?) -> Pattern {
  Pattern { roles: [Role { name: role, selector: Selector { name } }] }
}

// Renames the root's role, to tell it from others that match the same operation.
pub fn Pattern.named(take self, role: Str) -> Pattern {
  @roles[0].name = role
  self
}

// Only accepts a span from this machine.
pub fn Pattern.on(take self, machine: Str) -> Pattern {
  @roles[0].selector.machine = machine
  self
}

// Only accepts a span that has this attribute. It may have others too.
pub fn Pattern.with_attribute(take self, key: Str, value: Str) -> Pattern {
  @roles[0].selector.attributes.push((key, value))
  self
}

// Requires a descendant, at any depth, that matches `part`.
pub fn Pattern.containing(take self, part: Pattern) -> Pattern {
  _ = @nest(part)
  self
}

// Forbids any descendant that matches `part`, even one that fills a required role. A timing that
// mentions one of the part's roles narrows what's forbidden, as in "no charge before the reserve".
pub fn Pattern.without(take self, part: Pattern) -> Pattern {
  claim result.needs_all_spans()

  @nest_clause(:forbidden, part)
  self
}

// Asks for this many descendants, at any depth, that match `part` with them in its first role. They
// may also fill required roles. A timing that mentions one of the part's roles narrows what's
// counted, as in "exactly one charge after the reserve".
pub fn Pattern.containing_exactly(take self, count: Int, part: Pattern) -> Pattern
    fails PatternError {
  claim fails == (count < 0)
  claim if succeeds { result.needs_all_spans() }

  @containing_between(count, count, part)
}

// Counts as `containing_exactly` does, with only a lower bound.
pub fn Pattern.containing_at_least(take self, least: Int, part: Pattern) -> Pattern
    fails PatternError {
  claim fails == (least < 0)

  @nest_counted(Bounds { least, most: none }, part)
  self
}

// Counts as `containing_exactly` does, with only an upper bound.
pub fn Pattern.containing_at_most(take self, most: Int, part: Pattern) -> Pattern
    fails PatternError {
  claim fails == (most < 0)
  claim if succeeds { result.needs_all_spans() }

  @containing_between(0, most, part)
}

// Counts as `containing_exactly` does, between two bounds that are both inclusive.
pub fn Pattern.containing_between(take self, least: Int, most: Int, part: Pattern) -> Pattern
    fails PatternError {
  claim succeeds == (0 <= least <= most)
  claim if succeeds { result.needs_all_spans() }

  @nest_counted(Bounds { least, most }, part)
  self
}

// Asks that every descendant which fits the first role of `part` matches all of it. That holds if
// none fits. A timing that mentions one of the part's roles is asked of each of them, as in "the
// reserve is before every charge".
pub fn Pattern.where_every(take self, part: Pattern) -> Pattern {
  claim result.needs_all_spans()

  @nest_clause(:universal, part)
  self
}

// Requires a descendant for each part, each of which ends before the later ones start.
pub fn Pattern.containing_in_order(take self, parts: [Pattern]) -> Pattern {
  @nest_related(:before, parts)
  self
}

// Requires a descendant for each part, each of which overlaps all of the others.
pub fn Pattern.containing_in_parallel(take self, parts: [Pattern]) -> Pattern {
  @nest_related(:overlapping, parts)
  self
}

// Requires one role's span to end before another's starts. The roles may be at any depth, and have
// to be in the pattern already.
pub fn Pattern.where_before(take self, first: Str, second: Str) -> Pattern fails PatternError {
  @relate_named(:before, first, second)
  self
}

// Requires two roles' spans to overlap. The roles are named as they are for `where_before`.
pub fn Pattern.where_overlapping(take self, first: Str, second: Str) -> Pattern fails PatternError {
  @relate_named(:overlapping, first, second)
  self
}

// Relates every pair. With only neighbors, a middle span on a loosely bounded clock would hide that
// the first and the last are plainly in the wrong order.
fn Pattern.nest_related(edit self, relation: Relation, parts: [Pattern]) {
  claim if (old self).needs_all_spans() or parts.any(part => part.needs_all_spans()) {
    @needs_all_spans()
  }

  var earlier = List<RoleId>()
  for part in parts {
    invariant every role in earlier { 0 <= role < @roles.size }

    second = @nest(part)
    for first in earlier { @timings.add(Timing { relation, first, second }) }
    earlier.push(second)
  }
}

fn Pattern.relate_named(edit self, relation: Relation, first: Str, second: Str) {
  timing = Timing { relation, first: @role_named(first), second: @role_named(second) }
  if timing.first == timing.second { fail PatternError.same_role(first) }

  (a, b) = (@roles[timing.first].scope, @roles[timing.second].scope)
  if not @is_within(max(a, b), min(a, b)) {
    if @roles[a].quantifier == :forbidden and @roles[b].quantifier == :forbidden {
      fail PatternError.separately_forbidden(first, second)
    }

    fail PatternError.separate_clauses(first, second)
  }

  @timings.add(timing)
}

fn Pattern.role_named(self, name: Str) -> RoleId {
  if @roles.count(role => role.name == name) > 1 { fail PatternError.ambiguous_role(name) }
  @roles.find_where(role => role.name == name) else fail PatternError.unknown_role(name)
}

fn Pattern.nest_counted(edit self, bounds: Bounds, part: Pattern) {
  if not bounds.are_valid() { fail PatternError.bad_bounds(bounds) }
  @nest_clause(:counted(bounds), part)
}

fn Pattern.nest_clause(edit self, quantifier: Quantifier, part: Pattern) {
  claim if sets_a_limit(quantifier) or (old self).needs_all_spans() or part.needs_all_spans() {
    @needs_all_spans()
  }

  top = @nest(part)
  for edit role in @roles[top..] {
    if role.scope == 0 { role.scope = top }
  }

  @roles[top].quantifier = quantifier
}

// Adds a pattern under the root, and returns the role that its own root became.
fn Pattern.nest(edit self, part: Pattern) -> RoleId {
  claim result == old @roles.size and @roles.size == result + part.roles.size
  claim every id in 0..result { @roles[id].quantifier == (old @roles)[id].quantifier }
  claim every id, role in part.roles { @roles[result + id].quantifier == role.quantifier }
  claim every id in result + 1..@roles.size {
    @roles[id].parent is some(parent) and parent >= result
  }

  top = @roles.size
  for role in part.roles {
    parent = role.parent.map(inner => top + inner) else 0
    @roles.push(Role { ..role, parent, scope: if role.scope == 0 { 0 } else { top + role.scope } })
  }

  for timing in part.timings {
    @timings.add(Timing { ..timing, first: top + timing.first, second: top + timing.second })
  }

  @roles[0].size = @roles.size
  top
}

// Whether `role` is `top` or is nested in it.
internal fn Pattern.is_within(self, role: RoleId, top: RoleId) -> Bool {
  top <= role < top + @roles[top].size
}

internal spec fn Pattern.needs_all_spans_under(self, top: RoleId) -> Bool {
  @roles.get(top) is some(role) and any id in top + 1..top + role.size {
    @roles.get(id) is some(inner) and sets_a_limit(inner.quantifier)
  }
}

// Whether a forbidden part, an upper bound or an "every" is nested in `top`.
internal fn Pattern.part_needs_all_spans(self, top: RoleId) -> Bool {
  claim result == @needs_all_spans_under(top)

  @roles[top + 1..top + @roles[top].size].any(role => role.needs_all_spans())
}

// An overlap counts whichever way round it was given.
internal fn Pattern.has_timing(self, timing: Timing) -> Bool {
  reversed = Timing { ..timing, first: timing.second, second: timing.first }
  @timings.has(timing) or (timing.relation == :overlapping and @timings.has(reversed))
}

// Whether a timing puts two roles in this relation, with either of them first.
internal fn Pattern.relates(self, relation: Relation, a: RoleId, b: RoleId) -> Bool {
  @timings.has(Timing { relation, first: a, second: b })
    or @timings.has(Timing { relation, first: b, second: a })
}

// The pattern in which the scope at `top` has only its first `count` roles, and no clauses. The
// roles up to `top` keep their ids.
internal fn Pattern.first_roles(self, top: RoleId, count: Int) -> Pattern {
  require top >= 0, count >= 1

  var new_ids = Map<RoleId, RoleId>(), roles = List<Role>()
  for id, role in @roles {
    invariant (id == 0) == roles.is_empty()
    invariant every _, new_id in new_ids { 0 <= new_id < roles.size }
    invariant every new_id, kept in roles { kept.size == 1 and is_linked(roles, new_id) }

    if @is_within(id, top) and (role.scope != top or roles.size == top + count) { continue }
    new_ids[id] = roles.size
    parent = role.parent.map(parent => new_ids.get(parent) else panic("a role's parent is kept"))
    scope = if parent is some(above) and role.scope != id { roles[above].scope } else { roles.size }
    roles.push(Role { ..role, parent, scope, size: 1 })
  }

  spec unsized = roles
  for id in reverse 0..roles.size {
    invariant every other, role in roles {
      role.parent == unsized[other].parent
        and role.scope == unsized[other].scope
        and role.quantifier == unsized[other].quantifier
        and 1 <= role.size <= roles.size - other
    }

    invariant every done in id..roles.size {
      if roles[done].parent is some(parent) { done < parent + roles[parent].size }
    }

    invariant any outer in 0..max(id, 1) { outer + roles[outer].size == roles.size }

    parent = roles[id].parent else continue
    roles[parent].size = max(roles[parent].size, id + roles[id].size - parent)
  }

  timings = @timings.filter_map(timing => {
    Timing {
      ..timing,
      first: try new_ids.get(timing.first),
      second: try new_ids.get(timing.second),
    }
  })

  Pattern { roles, timings: Set.of(timings) }
}

internal fn Pattern.without_timings_of(take self, role: RoleId) -> Pattern {
  @timings.retain(timing => not timing.involves(role))
  self
}
