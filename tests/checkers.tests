// Compares a verdict, and all that's reported with it, with what the model says.

import calltree {
  Blocker, CallTree, Comparison, Doubt, Filled, Lapses, Match, NotAllMatch, Outcome, Pattern,
  Shortfall, Sighting, Tally, Verdict, Trial, assert_all_match, assert_match, check, check_all,
}
import ./generators { Case }
import ./model { Choice, Node, Rule, Sketch, World, clean, maybe, no, placements, timed, yes }

pub table truth_of(outcome: Outcome) -> Int {
  :matched    => yes
  :uncertain  => maybe
  :mismatched => no
}

// What a verdict is about: the part at `top`, with `outer` around it, and perhaps with only the
// span `pin` in its first role.
data Site { top: Int, outer: Choice, pin: Int? }

// Every way to fill the first `count` of the part's nodes.
fn placements_at(world: World, sketch: Sketch, site: Site, count: Int) -> List<Choice> {
  placements(world, sketch, sketch.members(site.top).first_items(count), site.outer)
    .filter(choice => count == 0 or site.pin is none or choice[site.top] == site.pin)
}

// The verdict that an assertion passes or fails with.
fn asserted(tree: CallTree, pattern: Pattern) -> Verdict {
  :matched(assert_match(tree, pattern) catch refusal {
    expect refusal.verdict is not :matched(_) and not refusal.reasons.is_empty()
    return refusal.verdict
  })
}

fn node_named(role: Str) -> Int { role.to_int() else panic("a role is a number") }

fn node_of(filled: Filled) -> Int { node_named(filled.role) }

fn part_of(tally: Tally) -> Int { node_named(tally.role) }

fn top_of(seen: Sighting) -> Int { node_of(seen.found.filled[0]) }

// The top node of the part that a blocker blames, or 0 if it's about the required roles.
fn blamed_part(blocker: Blocker) -> Int {
  match blocker {
    :absent(_) | :all_taken(_) | :mistimed(_) => 0
    :forbidden(seen) => top_of(seen)
    :miscounted(tally) => part_of(tally)
    :not_every(lapses) => node_named(lapses.role)
  }
}

fn rule_of(pair: Comparison) -> Rule {
  Rule {
    is_order: pair.relation == :before,
    first: node_of(pair.first),
    second: node_of(pair.second),
  }
}

// Adds the reported spans to a choice.
fn choice_of(world: World, found: Match, outer: Choice) -> Choice {
  var choice = copy outer
  for filled in found.filled { choice[node_of(filled)] = world.spans.find(filled.span) }
  choice
}

fn timing_of(world: World, pair: Comparison) -> Int {
  world.timing(pair.relation == :before, pair.first.span, pair.second.span)
}

// Expects a sighting to fill its forbidden part as surely as `truth` says, and returns its spans.
fn expect_sighting(
  world: World,
  sketch: Sketch,
  seen: Sighting,
  outer: Choice,
  truth: Int,
) -> Choice {
  (top, inner) = (top_of(seen), choice_of(world, seen.found, outer))
  expect placements(world, sketch, sketch.members(top), outer).has(inner)
  expect min(timed(world, sketch, inner, top), clean(world, sketch, inner, top)) == truth
  expect sketch.nodes[top].parent == node_of(seen.under)
  expect outer[node_of(seen.under)] == world.spans.find(seen.under.span)
  inner
}

// Expects a tally to have each span that may count just once, and in the right list.
fn expect_tally(world: World, sketch: Sketch, tally: Tally, outer: Choice) {
  node = sketch.nodes[part_of(tally)]
  expect node.demand == :count(tally.bounds.least, tally.bounds.most)
  expect node.parent == node_of(tally.under)
  expect outer[node_of(tally.under)] == world.spans.find(tally.under.span)

  truths = model.each_recorded(world, sketch, part_of(tally), outer)
  for (listed, truth) in [(tally.certain, yes), (tally.possible, maybe)] {
    expect listed.map(span => world.spans.find(span) else panic("an unknown span")).sorted()
      == truths.filter((_, found) => found == truth).keys().sorted()
  }

  expect_count_conditions_shown(world, sketch, tally)
}

// How many spans have a node's name, whatever their machines and attributes.
fn namesakes(world: World, node: Node, under: Filled?) -> Int {
  world.spans.count(span => {
    span.name == (node.name else span.name)
      and (under.map(parent => world.is_under(span, parent.span)) else true)
  })
}

// Expects a line that only speaks of `count` spans, which are those that fit a node, to call them
// by the role's name, machine and attributes. `around` is the words on either side of those.
fn expect_narrowing_shown(
  world: World,
  sketch: Sketch,
  line: Str,
  around: (Str, Str),
  role: Int,
  under: Filled?,
  count: Int,
) {
  node = sketch.nodes[role]
  place = under.map(parent => " under {parent}") else ""

  // A bare name says that no span of that name was passed over.
  if line == "{around.0}{role}{place}{around.1}" { expect count == namesakes(world, node, under) }

  var shown = node.attributes.map(((key, value)) => " with {key} = \"{value}\"")
  if node.machine is some(machine) { shown.insert(0, " on {machine}") }
  expect line == "{around.0}{role}{shown.join(",")}{place}{around.1}"
}

// Expects a count's words to show all that narrows it, and only to be bare if nothing does.
fn expect_count_conditions_shown(world: World, sketch: Sketch, tally: Tally) {
  (top, node) = (part_of(tally), sketch.nodes[part_of(tally)])
  words = "{Blocker.miscounted(tally)}"
  expect "{Doubt.maybe_miscounted(tally)}" == words

  // Bare words say that every span of the name was counted.
  is_bare = words.contains(" of {top}: found ")
  if is_bare {
    expect tally.certain.size == namesakes(world, node, tally.under)
  }

  var shown = node.attributes.map(((key, value)) => "{key} = \"{value}\"")
  if node.machine is some(machine) { shown.push(" on {machine}") }
  if sketch.nodes.any(other => other.parent == top) { shown.push("parts of its own") }
  for Rule { is_order, first, second } in sketch.rules {
    (is_first_in, is_second_in) = (sketch.is_in(first, top), sketch.is_in(second, top))
    (forward, backward) = if is_order {
      ("before", "after")
    } else {
      ("overlapping", "overlapping")
    }

    if first == top and not is_second_in {
      shown.push("{forward} {second}")
    } else if second == top and not is_first_in {
      shown.push("{backward} {first}")
    } else if is_first_in or is_second_in {
      shown.push("{first} {forward} {second}")
    }
  }

  expect is_bare == shown.is_empty()
  for part in shown { expect words.contains(part) }
}

// Expects just the spans that don't certainly match, each with a true verdict of its own.
fn expect_lapses(world: World, sketch: Sketch, lapses: Lapses, outer: Choice) {
  top = node_named(lapses.role)
  expect sketch.nodes[top].demand == :each_one and sketch.nodes[top].parent == node_of(lapses.under)
  expect outer[node_of(lapses.under)] == world.spans.find(lapses.under.span)

  truths = model.each_recorded(world, sketch, top, outer)
  expect_trials(world, sketch, lapses.trials, top, outer, truths.filter((_, truth) => truth != yes))

  for (line, ending) in [
    ("{Blocker.not_every(lapses)}", " matches"),
    ("{Doubt.maybe_not_every(lapses)}", " is sure to match"),
  ] {
    expect_narrowing_shown(
      world,
      sketch,
      line,
      ("not every ", ending),
      top,
      lapses.under,
      truths.size,
    )
  }
}

// Expects one trial for each span in `truths`.
fn expect_trials(
  world: World,
  sketch: Sketch,
  trials: [Trial],
  top: Int,
  outer: Choice,
  truths: Map<Int, Int>,
) {
  expect trials.size == truths.size
  for index, truth in truths {
    trial = trials.first_where(trial => trial.span == world.spans[index]) else panic("not tried")
    expect_true_verdict(world, sketch, trial.verdict, Site { top, outer, pin: index }, truth)
  }
}

// Expects a doubt for each thing that's open in the part at `top`, at any depth, and counts them.
fn expect_doubts(world: World, sketch: Sketch, doubts: [Doubt], choice: Choice, top: Int) -> Int {
  var count = 0
  for rule in Set.of(sketch.rules_of(top)) {
    first = world.spans[choice[rule.first] else continue]
    second = world.spans[choice[rule.second] else continue]
    if world.timing(rule.is_order, first, second) != maybe { continue }
    count += 1
    expect doubts.any(doubt => {
      doubt is :timing(pair)
        and rule_of(pair) == rule
        and (pair.first.span, pair.second.span) == (first, second)
    })
  }

  // Clauses are only looked at once all of the other roles are filled.
  if sketch.members(top).any(node => choice[node] is none) { return count }
  for part in sketch.parts_of(top) {
    if sketch.nodes[part].demand is :count(_, _) {
      if model.met(world, sketch, part, choice) != maybe { continue }
      [:maybe_miscounted(tally)] = doubts.filter(
        doubt => doubt is :maybe_miscounted(tally) and part_of(tally) == part
      ) else panic("expected one doubt about the counted part {part}")

      expect_tally(world, sketch, tally, choice)
      count += 1
      continue
    }

    if sketch.nodes[part].demand == :each_one {
      if model.met(world, sketch, part, choice) != maybe { continue }
      if model.each_recorded(world, sketch, part, choice).all((_, truth) => truth == yes) {
        continue
      }

      [:maybe_not_every(lapses)] = doubts.filter(
        doubt => doubt is :maybe_not_every(lapses) and node_named(lapses.role) == part
      ) else panic("expected one doubt about the every at {part}")

      expect_lapses(world, sketch, lapses, choice)
      count += 1
      continue
    }

    if model.recorded(world, sketch, part, choice) != maybe { continue }
    [:maybe_forbidden(seen)] = doubts.filter(
      doubt => doubt is :maybe_forbidden(seen) and top_of(seen) == part
    ) else panic("expected one doubt about the forbidden part {part}")

    inner = expect_sighting(world, sketch, seen, choice, maybe)
    count += 1 + expect_doubts(world, sketch, doubts, inner, part)
  }

  count
}

// `recorded` is whether the spans that were collected match.
fn expect_true_shortfall(
  world: World,
  sketch: Sketch,
  shortfall: Shortfall,
  site: Site,
  recorded: Int,
) {
  (top, required) = (site.top, sketch.members(site.top))
  depth = shortfall.partial.filled.size
  choice = choice_of(world, shortfall.partial, site.outer)
  expect placements_at(world, sketch, site, depth).has(choice)
  expect timed(world, sketch, choice, top) != no

  deeper = if depth < required.size { placements_at(world, sketch, site, depth + 1) } else { [] }
  if depth < required.size {
    expect deeper.all(other => timed(world, sketch, other, top) == no)
    expect not shortfall.blockers.is_empty()
  } else {
    expect shortfall.blockers.map(blocker => blamed_part(blocker))
      == sketch.parts_of(top).filter(part => model.met(world, sketch, part, choice) == no)

    // A choice that fails a clause is only reported if they all do.
    expect (clean(world, sketch, choice, top) == no) == (recorded == no)
  }

  for blocker in shortfall.blockers {
    match blocker {
      :absent(vacancy) | :all_taken(vacancy) => {
        expect vacancy.role == "{required[depth]}"
        expect vacancy.under.map(parent => node_of(parent)) == sketch.nodes[required[depth]].parent
        expect vacancy.under is none
          or shortfall.partial.filled.any(filled => filled == vacancy.under)
        spans = placements(world, sketch, [required[depth]], choice)
        expect spans.is_empty() == (blocker is :absent(_))
        expect spans.all(other => required.any(node => choice[node] == other[required[depth]]))

        around = if spans.is_empty() {
          ("found no span for ", "")
        } else {
          ("every span found for ", " fills another role")
        }

        line = "{blocker}"
        expect_narrowing_shown(
          world,
          sketch,
          line,
          around,
          required[depth],
          vacancy.under,
          spans.size,
        )
      }
      :mistimed(pair) => {
        expect timing_of(world, pair) == no and sketch.rules.has(rule_of(pair))
        (next, other) = if node_of(pair.first) == required[depth] {
          (pair.first, pair.second)
        } else {
          (pair.second, pair.first)
        }

        expect choice[node_of(other)] == world.spans.find(other.span)
        var longer = copy choice
        longer[node_of(next)] = world.spans.find(next.span)
        expect deeper.has(longer)
      }
      :forbidden(seen) => _ = expect_sighting(world, sketch, seen, choice, yes)
      :miscounted(tally) => expect_tally(world, sketch, tally, choice)
      :not_every(lapses) => expect_lapses(world, sketch, lapses, choice)
    }
  }

  for doubt in shortfall.doubts {
    if doubt is :timing(pair) { expect timing_of(world, pair) == maybe }
  }

  expect shortfall.doubts.count(doubt => doubt is not :missing_parents(_))
    == expect_doubts(world, sketch, shortfall.doubts, choice, top)
  expect shortfall.doubts.any(doubt => doubt is :missing_parents(_)) != world.is_complete()
}

fn expect_true_verdict(world: World, sketch: Sketch, verdict: Verdict, site: Site, recorded: Int) {
  expect truth_of(verdict.outcome()) == max(recorded, if world.is_complete() { no } else { maybe })

  match verdict {
    :matched(found) => {
      (top, choice) = (site.top, choice_of(world, found, site.outer))
      expect placements_at(world, sketch, site, sketch.members(top).size).has(choice)
      expect timed(world, sketch, choice, top) == yes and clean(world, sketch, choice, top) == yes
    }
    :uncertain(shortfall) => {
      expect not shortfall.doubts.is_empty()
      expect_true_shortfall(world, sketch, shortfall, site, recorded)
    }
    :mismatched(shortfall) => expect_true_shortfall(world, sketch, shortfall, site, recorded)
  }
}

// Expects `check` and `assert_match` to agree with the model.
pub fn expect_model_verdict(tree: CallTree, world: World, case: Case) {
  Case { sketch, pattern } = case
  site = Site { top: 0, outer: sketch.empty_choice(), pin: none }
  verdict = check(tree, pattern)
  expect_true_verdict(world, sketch, verdict, site, model.recorded(world, sketch, 0, site.outer))
  expect asserted(tree, pattern) == verdict
}

// Expects the same of `check_all` and `assert_all_match`.
pub fn expect_model_survey(tree: CallTree, world: World, case: Case) {
  Case { sketch, pattern } = case
  (survey, empty) = (check_all(tree, pattern), sketch.empty_choice())
  expect truth_of(survey.outcome) == model.happened_everywhere(world, sketch)
  truths = model.each_recorded(world, sketch, 0, empty)
  expect_trials(world, sketch, survey.trials, 0, empty, truths)

  matched = truths.count((_, truth) => truth == yes)
  opening = "tried {truths.size.with_noun("span")} for "
  ending = if truths.is_empty() { ", as none was found" } else { ", of which {matched} matched" }
  expect_narrowing_shown(
    world,
    sketch,
    survey.reasons()[0],
    (opening, ending),
    0,
    none,
    truths.size,
  )

  if survey.outcome == :matched {
    expect assert_all_match(tree, pattern) == survey
  } else {
    expect assert_all_match(tree, pattern) fails NotAllMatch(refusal) and refusal.survey == survey
  }
}
