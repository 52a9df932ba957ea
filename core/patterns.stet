// Patterns, and the calls that build them. Each call returns a new pattern, so calls can be
// chained, and one pattern can be a part of many others.

import ./spans { Span }

// A role's index in its pattern. The roles nested in it take the indexes just after it.
pub type RoleId = Int

// Says which spans are of interest. A field that's none accepts anything.
pub data Selector { name: Text?, machine: Text? = none, attributes: List<(Text, Text)> = [] }

// A place in a pattern, for one span to fill.
pub data Role {
  name: Text,
  selector: Selector,
  parent: RoleId? = none,
  // Counts this role and all that are nested in it.
  size: Int = 1,
}

// The first role is the root.
pub type Pattern { internal readonly roles: List<Role> }

pub fn Selector.accepts(self, span: Span) -> Bool {
  if @name is some(name) and name != span.name { return false }
  if @machine is some(machine) and machine != span.machine { return false }
  @attributes.all(attribute => span.attributes.has(attribute))
}

pub fn of_one(role: Str, name: Str?) -> Pattern {
  Pattern { roles: [Role { name: role, selector: Selector { name } }] }
}

// Renames the root's role, to tell it from others that match the same operation.
pub fn Pattern.named(take self, role: Str) -> Pattern {
  @roles[0].name = role
  self
}

// Only accepts a span from this machine.
pub fn Pattern.on(take self, machine: Str) -> Pattern {
  @roles[0].selector.machine = machine
  self
}

// Only accepts a span that has this attribute. It may have others too.
pub fn Pattern.with_attribute(take self, key: Str, value: Str) -> Pattern {
  @roles[0].selector.attributes.push((key, value))
  self
}

// Requires a descendant, at any depth, that matches `part`.
pub fn Pattern.containing(take self, part: Pattern) -> Pattern {
  _ = @nest(part)
  self
}

// Adds a pattern under the root, and returns the role that its own root became.
fn Pattern.nest(edit self, part: Pattern) -> RoleId {
  top = @roles.size
  for role in part.roles {
    @roles.push(Role { ..role, parent: role.parent.map(parent => top + parent) else 0 })
  }

  @roles[0].size = @roles.size
  top
}

// Whether `role` is `top` or is nested in it.
internal fn Pattern.is_within(self, role: RoleId, top: RoleId) -> Bool {
  top <= role < top + @roles[top].size
}

// The pattern that has only the roles which `keep` accepts. It has to accept their parents too.
internal fn Pattern.only(self, keep: fn(RoleId) -> Bool) -> Pattern {
  var new_ids = Map<RoleId, RoleId>(), roles = List<Role>()
  for id, role in @roles {
    if not keep(id) { continue }
    new_ids[id] = roles.size
    parent = role.parent.map(parent => new_ids.get(parent) else panic("a role's parent is kept"))
    roles.push(Role { ..role, parent, size: 1 })
  }

  for id in reverse 0..roles.size {
    if roles[id].parent is some(parent) { roles[parent].size += roles[id].size }
  }

  Pattern { roles }
}
