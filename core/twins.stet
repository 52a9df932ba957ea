// Finds roles that are interchangeable, such as the twenty lookups in "twenty lookups in parallel".
// Any match can be rearranged to give them their spans in order of time, so the search tries only
// that arrangement, and not all 20! of them.

import ./patterns { Pattern, RoleId, Timing }

// Pairs each of these roles with the nearest earlier one that it could swap places with, if any.
// The earlier role is first in each pair.
pub fn twins_among(pattern: Pattern, roles: [RoleId]) -> List<(RoleId, RoleId)> {
  claim every pair in result { are_siblings_in(pattern, roles, pair.0, pair.1) }

  var twins = List<(RoleId, RoleId)>()
  for index, later in roles {
    if roles[..index].last_where(earlier => can_swap(pattern, earlier, later)) is some(earlier) {
      twins.push((earlier, later))
    }
  }

  twins
}

spec fn are_siblings_in(pattern: Pattern, roles: [RoleId], earlier: RoleId, later: RoleId) -> Bool {
  pattern.parent_of(earlier) == pattern.parent_of(later)
    and any j in 0..roles.size { roles[j] == later and roles[..j].has(earlier) }
}

// Two siblings may swap by themselves. Or each may bring the siblings that follow it, as a read
// brings its write in "ten reads, each before a write of its own".
fn can_swap(pattern: Pattern, a: RoleId, b: RoleId) -> Bool {
  if pattern.roles[a].parent != pattern.roles[b].parent { return false }

  // This would be found below too, but only after reading most of a long sequence's timings.
  if pattern.has_timing(Timing { relation: :before, first: a, second: b }) { return false }
  [pattern.roles[a].size, b - a].any(size => keeps_meaning(pattern, Swap { a, b, size }))
}

fn keeps_meaning(pattern: Pattern, swap: Swap) -> Bool {
  if swap.b + swap.size > pattern.roles.size { return false }
  for offset in 0..swap.size {
    (role, other) = (pattern.roles[swap.a + offset], pattern.roles[swap.b + offset])
    if role.selector != other.selector or role.size != other.size { return false }
    if swap.of(role.scope) != other.scope or role.quantifier != other.quantifier { return false }
    if role.parent.map(parent => swap.of(parent)) != other.parent { return false }
  }

  pattern.timings.all(timing => {
    image = Timing { ..timing, first: swap.of(timing.first), second: swap.of(timing.second) }
    image == timing or pattern.has_timing(image)
  })
}

// Exchanges the `size` roles that start at `a` with those that start at `b`.
type Swap { a: RoleId, b: RoleId, size: Int }

fn Swap.of(self, role: RoleId) -> RoleId {
  if @a <= role < @a + @size { return role - @a + @b }
  if @b <= role < @b + @size { role - @b + @a } else { role }
}
