// Generates small traces and patterns. They have few names and times, so that ties are common.

import calltree { Pattern, Span, any_op, op }
import random { Rng }
import ./model { Node, Rule, Sketch, machines }

const names: List<Text> = ["a", "b"]

// What really happened, and the part of it that was collected.
pub data Run { spans: List<Span>, errors: [Int; 3], collected: List<Span> }

pub fn random_run(edit rng: Rng) -> Run {
  errors = [0, rng.between(-3, 3), rng.between(-3, 3)]
  machine_count = 1 + rng.below(3)
  var spans = List<Span>(), true_times = List<(Int, Int)>()
  for index in 0..1 + rng.below(10) {
    parent = if index == 0 or rng.chance(0.05) {
      none
    } else {
      some(rng.below(min(index, 1 + rng.below(6))))
    }

    is_detached = rng.chance(0.1)
    (low, parent_end) = parent.map(above => true_times[above]) else (0, 14)
    high = if is_detached { 14 } else { parent_end }
    start = if index == 0 { 0 } else { low + rng.below(1 + rng.below(high - low + 1)) }
    end = if index == 0 { 14 } else { start + rng.below(high - start + 1) }
    true_times.push((start, end))

    machine = rng.below(machine_count)
    spans.push(Span {
      id: "{rng.below(100)}-{index}",
      parent: parent.map(above => spans[above].id),
      name: names[rng.below(names.size)],
      machine: machines[machine],
      start: start + errors[machine],
      end: end + errors[machine],
      is_detached,
    })
  }

  // A lost span only leaves a sign if it had a child.
  lost = if rng.chance(0.25) { spans[rng.below(spans.size)].parent } else { none }
  var collected = spans.filter(span => span.id != lost)
  rng.shuffle(edit collected)
  Run { spans, errors, collected }
}

// Makes up to `room` nodes. Parts are often repeated, as they are in real patterns.
pub fn random_sketch(edit rng: Rng, room: Int) -> Sketch {
  name = if rng.chance(0.4) { none } else { rng.choice(names) }
  var sketch = Sketch { nodes: [Node { name, parent: none, is_forbidden: false }], rules: [] }
  while sketch.nodes.size < room and rng.chance(0.7) {
    var part = random_sketch(edit rng, 1 + rng.below(room - sketch.nodes.size))
    part.nodes[0].is_forbidden = rng.chance(0.25)
    (is_related, is_order) = (rng.chance(0.5), rng.chance(0.3))
    var tops = List<Int>()
    for _ in 0..1 + rng.below(3) {
      if sketch.nodes.size + part.nodes.size > room { break }
      second = add_part(edit sketch, part)
      for first in tops {
        if is_related { add_rule(edit sketch, Rule { is_order, first, second }) }
      }

      tops.push(second)
    }
  }

  for _ in 0..rng.below(3) {
    (first, second) = (rng.below(sketch.nodes.size), rng.below(sketch.nodes.size))
    if first == 0 or second == 0 {
      if rng.chance(0.8) { continue }
    }

    add_rule(edit sketch, Rule { is_order: rng.chance(0.5), first, second })
  }

  sketch
}

fn add_part(edit sketch: Sketch, part: Sketch) -> Int {
  top = sketch.nodes.size
  for node in part.nodes {
    sketch.nodes.push(Node { ..node, parent: node.parent.map(parent => top + parent) else 0 })
  }

  for rule in part.rules {
    sketch.rules.push(Rule { ..rule, first: top + rule.first, second: top + rule.second })
  }

  top
}

// Leaves out the rules that a pattern refuses: on one role, or across separate forbidden parts.
fn add_rule(edit sketch: Sketch, rule: Rule) {
  (a, b) = (sketch.top_of(rule.first), sketch.top_of(rule.second))
  var above = max(a, b)
  while above > min(a, b) { above = sketch.nodes[above].parent else 0 }
  if rule.first != rule.second and above == min(a, b) { sketch.rules.push(rule) }
}

// Each role is named by its node's index.
pub fn pattern_of(sketch: Sketch) -> Pattern {
  var pattern = nested(sketch, 0)
  for rule in sketch.rules {
    (first, second) = ("{rule.first}", "{rule.second}")
    pattern = if rule.is_order {
      pattern.where_before(first, second)
    } else {
      pattern.where_overlapping(first, second)
    }
  }

  pattern
}

fn nested(sketch: Sketch, top: Int) -> Pattern {
  var pattern = (sketch.nodes[top].name.map(name => op(name)) else any_op()).named("{top}")
  for index, node in sketch.nodes {
    if node.parent != top { continue }
    part = nested(sketch, index)
    pattern = if node.is_forbidden { pattern.without(part) } else { pattern.containing(part) }
  }

  pattern
}
