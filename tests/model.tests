// A slow, plain model of matching, written from the spec's words. It tries every clock error and
// every way to fill the roles, and uses nothing of the package's but its Span record.

import calltree { Span }

// Truth has three values, so that "and" is min, "or" is max, and "not" subtracts from `yes`.
pub const no = 0
pub const maybe = 1
pub const yes = 2

pub const machines: List<Text> = ["web", "api", "db"]

// A pattern as plain lists. Each node comes before those that are nested in it.
pub data Sketch { nodes: List<Node>, rules: List<Rule> }
pub data Rule { is_order: Bool, first: Int, second: Int }

pub data Node {
  name: Text?,
  machine: Text?,
  attributes: List<(Text, Text)>,
  parent: Int? = none,
  demand: Demand = :required,
}

// What a node's parent asks of it. A count has a least, and perhaps a most.
pub type Demand = required | forbidden | count(Int, Int?) | each_one

// `leads` has every amount that the second machine's clock could be ahead of the first's. Apart
// from that, any one reading of a clock may be up to `slack` too late. Spans that are `left_out`
// were recorded, but a pattern doesn't see them.
pub data World {
  spans: List<Span>,
  leads: Map<(Text, Text), Set<Int>>,
  slack: Int,
  left_out: List<Span> = [],
}

// Holds a span's index for each node that's filled.
pub type Choice = List<Int?>

// All that can be known from the spans alone. Their times and the tolerance are multiples of
// `tick`, and are so few ticks that an error of 50 is as good as an unbounded one.
pub fn observed(spans: [Span], tolerance: Duration, tick: Int) -> World {
  slack = tolerance.micros() * 1000
  var calls = List<(Span, Int, Span, Int)>()
  for child in spans {
    parent = spans.first_where(span => span.id == child.parent) else continue
    calls.push((parent, machine_of(parent), child, machine_of(child)))
  }

  // An error of half a tick stands for all of those between two ticks.
  step = max(tick / 2, 1)
  reach = 50 * tick / step
  var allowed = List<[Int; 3]>()
  for api in -reach..=reach {
    for db in -reach..=reach {
      errors = [0, api * step, db * step]
      fits = calls.all(((parent, caller, child, callee)) => {
        parent.start - errors[caller] - slack <= child.start - errors[callee]
          and (child.is_detached
            or child.end - errors[callee] <= parent.end - errors[caller] + slack)
      })

      if fits { allowed.push(errors) }
    }
  }

  with_errors(spans, allowed, slack)
}

// The spans' times are the true ones.
pub fn exact(spans: [Span]) -> World { with_errors(spans, [[0, 0, 0]], 0) }

fn with_errors(spans: [Span], allowed: [[Int; 3]], slack: Int) -> World {
  var leads = Map<(Text, Text), Set<Int>>()
  for a, from in machines {
    for b, to in machines {
      leads[(from, to)] = Set.of(allowed.map(errors => errors[b] - errors[a]))
    }
  }

  World { spans, leads, slack }
}

fn machine_of(span: Span) -> Int { machines.find(span.machine) else panic("an unknown machine") }

// Whether any clock errors explain the spans.
pub fn World.is_possible(self) -> Bool { @leads.all((_, leads) => not leads.is_empty()) }

pub fn World.is_complete(self) -> Bool {
  supplied = @spans + @left_out
  supplied.all(child => child.parent is none or supplied.any(span => span.id == child.parent))
}

pub fn World.leaving_out(self, names: [Text]) -> World {
  named = @spans.filter(span => names.has(span.name))
  gone = @spans.filter(span => named.any(top => span == top or @is_under(span, top)))
  World { ..self, spans: @spans.filter(span => not gone.has(span)), left_out: @left_out + gone }
}

pub fn World.is_under(self, span: Span, ancestor: Span) -> Bool {
  parent = @spans.first_where(other => other.id == span.parent) else return false
  parent.id == ancestor.id or @is_under(parent, ancestor)
}

pub fn World.timing(self, is_order: Bool, a: Span, b: Span) -> Int {
  if a.id == b.id { return no }
  leads = @leads.get((a.machine, b.machine)) else panic("an unknown machine")
  var can_hold = false, can_break = false
  for first in @extremes(a) {
    for (start, end) in @extremes(b) {
      for lead in leads {
        if holds(is_order, first, (start - lead, end - lead)) {
          can_hold = true
        } else {
          can_break = true
        }

        if can_hold and can_break { return maybe }
      }
    }
  }

  if can_hold { yes } else { no }
}

// A span's start and end, with each of those readings either right or as late as it can be.
fn World.extremes(self, span: Span) -> List<(Int, Int)> {
  if @slack == 0 { return [(span.start, span.end)] }
  [(0, 0), (0, @slack), (@slack, 0), (@slack, @slack)]
    .map(((late_start, late_end)) => (span.start - late_start, span.end - late_end))
    .filter(((start, end)) => start <= end)
}

fn holds(is_order: Bool, first: (Int, Int), second: (Int, Int)) -> Bool {
  is_same_instant = first == second and first.0 == first.1
  if is_order {
    first.1 <= second.0 and not is_same_instant
  } else {
    first.0 < second.1 and second.0 < first.1
  }
}

// The nearest node at or above this one that isn't simply required, or else the root.
pub fn Sketch.top_of(self, node: Int) -> Int {
  parent = @nodes[node].parent else return node
  if @nodes[node].demand != :required { node } else { @top_of(parent) }
}

// Whether a node is `top`, or is nested in it.
pub fn Sketch.is_in(self, node: Int, top: Int) -> Bool {
  node == top or (@nodes[node].parent is some(parent) and @is_in(parent, top))
}

pub fn Sketch.members(self, top: Int) -> List<Int> {
  List.filled_by(@nodes.size, node => node).filter(node => @top_of(node) == top)
}

// The top nodes of the parts that the part at `top` forbids, counts or asks of each span.
pub fn Sketch.parts_of(self, top: Int) -> List<Int> {
  List.filled_by(@nodes.size, node => node).filter(node => {
    @nodes[node].demand != :required
      and @nodes[node].parent is some(parent)
      and @top_of(parent) == top
  })
}

// Whether a part forbids something, or has an upper bound or an "every", anywhere in it.
fn Sketch.sets_a_limit(self, part: Int) -> Bool {
  @nodes[part].demand is not :count(_, none) or @parts_of(part).any(inner => @sets_a_limit(inner))
}

// A rule belongs to the innermost part that it names.
pub fn Sketch.rules_of(self, top: Int) -> List<Rule> {
  @rules.filter(rule => max(@top_of(rule.first), @top_of(rule.second)) == top)
}

pub fn Sketch.empty_choice(self) -> Choice { List<Int?>.filled(@nodes.size, none) }

// Whether the part at `top` happened. Lost spans could always have matched it.
pub fn happened(world: World, sketch: Sketch, top: Int, outer: Choice) -> Int {
  max(recorded(world, sketch, top, outer), if world.is_complete() { no } else { maybe })
}

// Whether the spans that were collected match the part at `top`.
pub fn recorded(world: World, sketch: Sketch, top: Int, outer: Choice) -> Int {
  var best = no
  for choice in placements(world, sketch, sketch.members(top), outer) {
    best = max(best, min(timed(world, sketch, choice, top), clean(world, sketch, choice, top)))
  }

  best
}

// For each span that fits the top of a part, whether the collected spans match with it there.
pub fn each_recorded(world: World, sketch: Sketch, top: Int, outer: Choice) -> Map<Int, Int> {
  var truths = Map<Int, Int>()
  for choice in placements(world, sketch, [top], outer) {
    truths[choice[top] else panic("unfilled")] = no
  }

  for choice in placements(world, sketch, sketch.members(top), outer) {
    edit best = truths.get_or_insert(choice[top] else panic("unfilled"), no)
    best = max(best, min(timed(world, sketch, choice, top), clean(world, sketch, choice, top)))
  }

  truths
}

// Whether the pattern holds of the whole recording.
pub fn happened_everywhere(world: World, sketch: Sketch) -> Int {
  if not world.is_complete() { return maybe }
  each_recorded(world, sketch, 0, sketch.empty_choice()).values().min() else no
}

// Every way to give the nodes different spans, of the right kinds and with the right nesting.
pub fn placements(world: World, sketch: Sketch, nodes: [Int], outer: Choice) -> List<Choice> {
  node = nodes.last() else return [outer]
  var choices = List<Choice>()
  for earlier in placements(world, sketch, nodes[..nodes.size - 1], outer) {
    for index, span in world.spans {
      if nodes.any(other => earlier[other] == index) { continue }
      if not fits(span, sketch.nodes[node]) { continue }
      if sketch.nodes[node].parent is some(parent) {
        if not world.is_under(span, world.spans[earlier[parent] else panic("unfilled")]) {
          continue
        }
      }

      var choice = copy earlier
      choice[node] = index
      choices.push(choice)
    }
  }

  choices
}

fn fits(span: Span, node: Node) -> Bool {
  (node.name else span.name) == span.name
    and (node.machine else span.machine) == span.machine
    and Set.of(span.attributes).has_all(Set.of(node.attributes))
}

// Whether the rules between filled nodes hold.
pub fn timed(world: World, sketch: Sketch, choice: Choice, top: Int) -> Int {
  var truth = yes
  for rule in sketch.rules_of(top) {
    first = choice[rule.first] else continue
    second = choice[rule.second] else continue
    truth = min(truth, world.timing(rule.is_order, world.spans[first], world.spans[second]))
  }

  truth
}

// Whether the collected spans do as the part at `top` asks of its own parts.
pub fn clean(world: World, sketch: Sketch, choice: Choice, top: Int) -> Int {
  var truth = yes
  for part in sketch.parts_of(top) {
    truth = min(truth, obeyed(world, sketch, part, choice))
    if not world.is_complete() and sketch.sets_a_limit(part) { truth = min(truth, maybe) }
  }

  truth
}

fn obeyed(world: World, sketch: Sketch, part: Int, choice: Choice) -> Int {
  match sketch.nodes[part].demand {
    :required => panic("a required node isn't a part")
    :forbidden => yes - happened(world, sketch, part, choice)
    :count(least, most) => counted(each_recorded(world, sketch, part, choice), 0, least, most)
    :each_one => each_recorded(world, sketch, part, choice).values().min() else yes
  }
}

// Whether a part's demand is met, once lost spans are allowed for.
pub fn met(world: World, sketch: Sketch, part: Int, choice: Choice) -> Int {
  if not world.is_complete() and sketch.nodes[part].demand == :each_one { return maybe }
  if not world.is_complete() and sketch.nodes[part].demand is :count(least, most) {
    // That's more than any bound that's generated.
    return counted(each_recorded(world, sketch, part, choice), 100, least, most)
  }

  obeyed(world, sketch, part, choice)
}

// Tries each number that the count could be, if up to `lost` other spans may count too.
fn counted(truths: Map<Int, Int>, lost: Int, least: Int, most: Int?) -> Int {
  var answers = Set<Int>()
  for count in truths.count((_, truth) => truth == yes)
      ..=truths.count((_, truth) => truth != no) + lost {
    answers.add(if least <= count and count <= (most else count) { yes } else { no })
  }

  if answers.size == 1 { answers.keys()[0] } else { maybe }
}
