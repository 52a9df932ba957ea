// Generates small traces and patterns. They have few names and times, so that ties are common.

import calltree { CallTree, Pattern, Span, any_op, op }
import random { Rng }
import ./model { Node, Rule, Sketch, World, machines }

const names: List<Text> = ["a", "b"]
const noise: List<Text> = ["audit", "probe"]

// What really happened, in true time, and the part of it that was collected, as the clocks recorded
// it. Every time is a multiple of `tick`.
pub data Run { actual: List<Span>, collected: List<Span>, tolerance: Duration, tick: Int }

pub fn Run.tree(self) -> CallTree { CallTree(@collected, @tolerance) }

pub fn Run.observed(self) -> World { model.observed(@collected, @tolerance, @tick) }

fn random_attributes(edit rng: Rng) -> List<(Text, Text)> {
  var attributes = List<(Text, Text)>()
  for key in ["x", "y"] {
    if rng.chance(0.7) {
      attributes.push((key, if rng.chance(0.8) { "1" } else { "2" }))
    }
  }

  rng.shuffle(edit attributes)
  attributes
}

pub fn random_run(edit rng: Rng, max_spans: Int = 10) -> Run {
  // A tolerance is in whole microseconds, so a run that has one counts in those.
  (slack, tick) = if rng.chance(0.3) { (rng.between(1, 2), 1000) } else { (0, 1) }
  errors = [0, rng.between(-3, 3) * tick, rng.between(-3, 3) * tick]
  machine_count = 1 + max(rng.below(3), rng.below(3))
  var spans = List<Span>(), actual = List<Span>(), times = List<(Int, Int)>()
  for index in 0..1 + rng.below(max_spans) {
    parent = if index == 0 or rng.chance(0.05) {
      none
    } else {
      some(rng.below(min(index, 1 + rng.below(6))))
    }

    is_detached = rng.chance(0.1)
    (parent_start, parent_end) = parent.map(above => times[above]) else (0, 14)
    low = max(parent_start - slack, 0)
    high = if is_detached { 14 } else { min(parent_end + slack, 14) }
    start = if index == 0 { 0 } else { low + rng.below(1 + rng.below(high - low + 1)) }
    end = if index == 0 { 14 } else { start + rng.below(high - start + 1) }
    times.push((start, end))

    machine = rng.below(machine_count)
    spans.push(Span {
      id: "{rng.below(100)}-{index}",
      parent: parent.map(above => spans[above].id),
      name: names[rng.below(names.size)],
      machine: machines[machine],
      start: start * tick + errors[machine],
      end: end * tick + errors[machine],
      attributes: random_attributes(edit rng),
      is_detached,
    })

    // Rounding and drift add up to the tolerance to each reading of a clock.
    true_start = start - rng.between(0, slack)
    true_end = max(end - rng.between(0, slack), true_start)
    actual.push(Span { ..spans[index], start: true_start * tick, end: true_end * tick })
  }

  // A lost span only leaves a sign if it had a child.
  lost = if rng.chance(0.25) { spans[rng.below(spans.size)].parent } else { none }
  var collected = spans.filter(span => span.id != lost)
  rng.shuffle(edit collected)
  Run { actual, collected, tolerance: slack * 1us, tick }
}

// A run in which about a fifth of the spans have names that no pattern asks for.
pub fn noisy_run(edit rng: Rng, max_spans: Int) -> Run {
  var run = random_run(edit rng, max_spans)
  for edit span in run.actual {
    if rng.chance(0.8) { continue }
    span.name = noise[rng.below(noise.size)]
    if edit run.collected.first_where(other => other.id == span.id) is some(recorded) {
      recorded.name = span.name
    }
  }

  run
}

// Some names to leave out. They're mostly noise, since little is left without the others.
pub fn random_names(edit rng: Rng) -> List<Text> {
  noise.filter(_ => rng.chance(0.7)) + names.filter(_ => rng.chance(0.05))
}

// A sketch for the model, and the pattern that a user would write for it.
pub data Case { sketch: Sketch, pattern: Pattern }

// How a part is added to its parent. Several parts may be added by one call.
type Joining = one_by_one | in_order | in_parallel | forbidden | count(Int, Int?) | each_one

// A pattern as the calls that build it. Its rules count its nodes from its own root.
type Recipe { node: Node, steps: List<(Joining, List<Recipe>)> = [], rules: List<Rule> = [] }

// Picky roles are seldom all filled, so some patterns have none, and reach the later checks.
pub fn random_case(edit rng: Rng, room: Int) -> Case {
  pickiness = if rng.chance(0.4) { 0.0 } else { 0.6 }
  case_of(random_recipe(edit rng, room, pickiness))
}

// A pattern that a loop builds, by making the same calls twice. The second pass may differ a
// little.
pub fn repeated_case(edit rng: Rng) -> Case { case_of(repeated_recipe(edit rng)) }

// A pattern in which most of the parts that would have been forbidden are counted instead, or asked
// of every span.
pub fn quantified_case(edit rng: Rng, room: Int) -> Case {
  loop {
    var recipe = if room >= 5 and rng.chance(0.05) {
      repeated_recipe(edit rng)
    } else {
      random_recipe(edit rng, room, if rng.chance(0.6) { 0.0 } else { 0.6 })
    }

    if quantify(edit rng, edit recipe) { return case_of(recipe) }
  }
}

// A pattern with one clause inside another, and timings that cross into them.
pub fn nested_case(edit rng: Rng) -> Case {
  var recipe = random_recipe(edit rng, 1 + rng.below(2), 0.3)
  for _ in 0..2 {
    inner = recipe
    recipe = random_recipe(edit rng, 1 + rng.below(2), 0.1)
    recipe.steps.push((:forbidden, [inner]))
    (first, second) = (rng.below(size_of(recipe)), rng.below(size_of(recipe)))
    add_rule(edit recipe, Rule { is_order: rng.chance(0.5), first, second })
  }

  _ = quantify(edit rng, edit recipe)
  case_of(recipe)
}

const padding = 12

// A run under a span named top. Its first span has a child for each role that `padded_case` adds.
pub fn padded_run(edit rng: Rng) -> Run {
  var run = random_run(edit rng, 6)
  edit first = run.collected.first_where(span => span.id == run.actual[0].id) else return run
  top = Span { ..first, id: "top", name: "top" }
  first.parent = top.id
  run.collected.push(top)
  for n in 0..padding {
    run.collected.push(Span { ..top, id: "pad{n}", parent: run.actual[0].id, name: "pad{n}" })
  }

  run
}

// A small pattern with a dozen more roles that are easy to fill. It may be a clause of another.
pub fn padded_case(edit rng: Rng) -> Case {
  var recipe = random_recipe(edit rng, 4, 0.6)
  _ = quantify(edit rng, edit recipe)
  recipe.node = random_node(edit rng, 0.0)
  pads = List.filled_by(padding, n => {
    Recipe { node: Node { name: "pad{n}", machine: none, attributes: [] } }
  })

  recipe.steps.push((:one_by_one, pads))
  if rng.chance(0.5) { return case_of(recipe) }

  var outer = Recipe { node: Node { name: "top", machine: none, attributes: [] } }
  outer.steps.push((:forbidden, [recipe]))
  _ = quantify(edit rng, edit outer)
  case_of(outer)
}

// Returns whether it changed anything.
fn quantify(edit rng: Rng, edit recipe: Recipe) -> Bool {
  var has_changed = false
  for edit step in recipe.steps {
    for edit part in step.1 {
      if quantify(edit rng, edit part) { has_changed = true }
    }

    if step.0 != :forbidden or rng.chance(0.2) { continue }
    least = rng.below(3)
    most = if rng.chance(0.3) { none } else { some(least + rng.below(3)) }
    step.0 = if rng.chance(0.4) { :each_one } else { :count(least, most) }
    has_changed = true
  }

  has_changed
}

fn case_of(recipe: Recipe) -> Case {
  Case { sketch: sketch_of(recipe), pattern: pattern_of(recipe, 0) }
}

fn repeated_recipe(edit rng: Rng) -> Recipe {
  var recipe = random_recipe(edit rng, 3, 0.5)
  while size_of(recipe) < 3 or sketch_of(recipe).rules.is_empty() {
    recipe = random_recipe(edit rng, 3, 0.5)
  }

  var again = copy recipe
  step = again.steps.size - 1
  part = again.steps[step].1.size - 1
  extra = Recipe { node: random_node(edit rng, 0.5) }
  match rng.below(6) {
    0 => vary(edit rng, edit again.steps[step].1[part])
    1 => again.steps[step].1[part].steps.push((:one_by_one, [extra]))
    2 => again.rules.clear()
    else => {}
  }

  recipe.steps.append(again.steps)
  moved = [0, 3, 4]  // Where the second pass puts each of the first pass's nodes.
  for rule in again.rules {
    recipe.rules.push(Rule { ..rule, first: moved[rule.first], second: moved[rule.second] })
  }

  recipe.node = random_node(edit rng, 0.0)
  recipe
}

fn random_node(edit rng: Rng, pickiness: F64) -> Node {
  Node {
    name: if rng.chance(pickiness) { rng.choice(names) } else { none },
    machine: if rng.chance(pickiness / 12.0) { rng.choice(machines) } else { none },
    attributes: if rng.chance(pickiness / 6.0) { random_attributes(edit rng) } else { [] },
  }
}

// Makes up to `room` nodes. Parts are often repeated, as they are in real patterns.
fn random_recipe(edit rng: Rng, room: Int, pickiness: F64) -> Recipe {
  var recipe = Recipe { node: random_node(edit rng, pickiness) }
  while size_of(recipe) < room and rng.chance(0.7) {
    top = size_of(recipe)
    part = random_recipe(edit rng, 1 + rng.below(room - top), pickiness)
    count = min(1 + rng.below(3), (room - top) / size_of(part))
    var parts = List.filled(count, part)
    if rng.chance(0.3) { vary(edit rng, edit parts[rng.below(count)]) }

    (is_related, is_order) = (rng.chance(0.5), rng.chance(0.3))
    if is_related and rng.chance(0.4) {
      recipe.steps.push((if is_order { :in_order } else { :in_parallel }, parts))
      continue
    }

    is_forbidden = rng.chance(0.35)
    recipe.steps.push((if is_forbidden { :forbidden } else { :one_by_one }, parts))
    tops = List.filled_by(count, index => top + index * size_of(part))
    if is_forbidden and rng.chance(0.6) {
      // Without a timing, a forbidden part is seldom in doubt.
      first = rng.below(top)
      for second in tops { add_rule(edit recipe, Rule { is_order, first, second }) }
    } else if is_related {
      for rule in rules_among(tops, is_order) { add_rule(edit recipe, rule) }
    }
  }

  for _ in 0..rng.below(3) {
    (first, second) = (rng.below(size_of(recipe)), rng.below(size_of(recipe)))
    if first == 0 or second == 0 {
      if rng.chance(0.8) { continue }
    }

    add_rule(edit recipe, Rule { is_order: rng.chance(0.5), first, second })
  }

  recipe
}

// Changes one thing about one node, so that a part is nearly interchangeable with its copies.
fn vary(edit rng: Rng, edit recipe: Recipe) {
  if not recipe.steps.is_empty() and rng.chance(0.5) {
    return vary(edit rng, edit recipe.steps[0].1[0])
  }

  match rng.below(3) {
    0 => recipe.node.name = rng.choice(names)
    1 => recipe.node.machine = rng.choice(machines)
    else => recipe.node.attributes = random_attributes(edit rng)
  }
}

fn size_of(recipe: Recipe) -> Int {
  1 + recipe.steps.sum(((_, parts)) => parts.sum(part => size_of(part)))
}

fn rules_among(nodes: [Int], is_order: Bool) -> List<Rule> {
  var rules = List<Rule>()
  for index, second in nodes {
    for first in nodes[..index] { rules.push(Rule { is_order, first, second }) }
  }

  rules
}

// Leaves out the rules that a pattern refuses: on one role, or across separate forbidden parts.
fn add_rule(edit recipe: Recipe, rule: Rule) {
  sketch = sketch_of(recipe)
  (a, b) = (sketch.top_of(rule.first), sketch.top_of(rule.second))
  var above = max(a, b)
  while above > min(a, b) { above = sketch.nodes[above].parent else 0 }
  if rule.first != rule.second and above == min(a, b) { recipe.rules.push(rule) }
}

fn sketch_of(recipe: Recipe) -> Sketch {
  var sketch = Sketch { nodes: [recipe.node], rules: recipe.rules }
  for (joining, parts) in recipe.steps {
    tops = parts.map(part => add_part(edit sketch, sketch_of(part)))
    match joining {
      :one_by_one => {}
      :in_order | :in_parallel => sketch.rules.append(rules_among(tops, joining == :in_order))
      :forbidden => for top in tops { sketch.nodes[top].demand = :forbidden }
      :count(least, most) => for top in tops { sketch.nodes[top].demand = :count(least, most) }
      :each_one => for top in tops { sketch.nodes[top].demand = :each_one }
    }
  }

  sketch
}

fn add_part(edit sketch: Sketch, part: Sketch) -> Int {
  top = sketch.nodes.size
  for node in part.nodes {
    sketch.nodes.push(Node { ..node, parent: node.parent.map(parent => top + parent) else 0 })
  }

  for rule in part.rules {
    sketch.rules.push(Rule { ..rule, first: top + rule.first, second: top + rule.second })
  }

  top
}

// Each role is named by its node's index in the whole sketch. This recipe's root has index `top`.
fn pattern_of(recipe: Recipe, top: Int) -> Pattern {
  var pattern = (recipe.node.name.map(name => op(name)) else any_op()).named("{top}")
  if recipe.node.machine is some(machine) { pattern = pattern.on(machine) }
  for (key, value) in recipe.node.attributes { pattern = pattern.with_attribute(key, value) }

  var next = top + 1
  for (joining, recipes) in recipe.steps {
    var parts = List<Pattern>()
    for part in recipes {
      parts.push(pattern_of(part, next))
      next += size_of(part)
    }

    match joining {
      :one_by_one => for part in parts { pattern = pattern.containing(part) }
      :in_order => pattern = pattern.containing_in_order(parts)
      :in_parallel => pattern = pattern.containing_in_parallel(parts)
      :forbidden => for part in parts { pattern = pattern.without(part) }
      :count(least, most) => for part in parts { pattern = with_count(pattern, least, most, part) }
      :each_one => for part in parts { pattern = pattern.where_every(part) }
    }
  }

  for rule in recipe.rules {
    (first, second) = ("{top + rule.first}", "{top + rule.second}")
    pattern = if rule.is_order {
      pattern.where_before(first, second)
    } else {
      pattern.where_overlapping(first, second)
    }
  }

  pattern
}

fn with_count(pattern: Pattern, least: Int, limit: Int?, part: Pattern) -> Pattern {
  most = limit else return pattern.containing_at_least(least, part)
  if least == most { return pattern.containing_exactly(most, part) }
  if least == 0 { return pattern.containing_at_most(most, part) }
  pattern.containing_between(least, most, part)
}
