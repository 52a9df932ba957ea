// Puts a role of a pattern into words, along with what narrows it, so that no reason reads as if it
// spoke of every span of a name when it doesn't.

import ./patterns { Narrowing, Pattern, RoleId, Timing }
import ./timing { Relation }

// What a line calls all of the spans that fit a role.
pub fn described(role: Str, narrowing: Frozen<Narrowing>?) -> Text {
  with_conditions(role, phrases_for(narrowing))
}

// Without conditions, it's just the role's name.
pub fn with_conditions(role: Str, conditions: [Text]) -> Text {
  if conditions.is_empty() { role } else { "{role} {conditions.join(", ")}" }
}

fn phrases_for(narrowing: Frozen<Narrowing>?) -> List<Text> {
  wanted = narrowing else return []
  var phrases = List<Text>()
  if wanted.machine is some(machine) { phrases.push("on {machine}") }
  for (key, value) in wanted.attributes { phrases.push("with {key} = \"{value}\"") }
  phrases
}

// Whatever narrows the spans of its name that the part at `top` matches, as a phrase for each.
pub fn conditions_on(pattern: Pattern, top: RoleId, narrowing: Frozen<Narrowing>?) -> List<Text> {
  var conditions = phrases_for(narrowing), timed_parts = Set<Text>()
  for Timing { relation, first, second } in pattern.timings {
    (is_first_in, is_second_in) = (pattern.is_within(first, top), pattern.is_within(second, top))
    (first_name, second_name) = (pattern.roles[first].name, pattern.roles[second].name)
    if first == top and not is_second_in {
      conditions.push("{relation.name} {second_name}")
    } else if second == top and not is_first_in {
      conditions.push("{converse_of(relation)} {first_name}")
    } else if is_first_in or is_second_in {
      timed_parts.add("{first_name} {relation.name} {second_name}")
    }
  }

  if pattern.roles[top].size > 1 {
    timings = if timed_parts.is_empty() { "" } else { " ({timed_parts.keys().join(", ")})" }
    conditions.push("with parts of its own{timings}")
  }

  conditions
}

// What the second span of a relation is to the first.
table converse_of(relation: Relation) -> Str {
  :before      => "after"
  :overlapping => "overlapping"
}
