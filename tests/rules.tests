// Tries the rules in NOTES.md on generated traces and patterns.

import calltree { CallTree, Comparison, Match, Shortfall, Verdict, check }
import random
import ./cases { Case, random_case, random_run }
import ./model { Choice, Sketch, World, clean, happened, maybe, no, placements, timed, yes }

const patterns_per_trace = 120
const max_roles = 6

fn truth_of(verdict: Verdict) -> Int {
  match verdict {
    :matched(_) => yes
    :uncertain(_) => maybe
    :mismatched(_) => no
  }
}

// Adds the reported spans to a choice.
fn choice_of(world: World, found: Match, outer: Choice) -> Choice {
  var choice = copy outer
  for filled in found.filled {
    choice[filled.role.to_int() else panic("a role is a number")] = world.spans.find(filled.span)
  }

  choice
}

fn timing_of(world: World, pair: Comparison) -> Int {
  world.timing(pair.relation == :before, pair.first.span, pair.second.span)
}

fn expect_true_shortfall(world: World, sketch: Sketch, shortfall: Shortfall) {
  (required, empty) = (sketch.members(0), sketch.empty_choice())
  depth = shortfall.partial.filled.size
  choice = choice_of(world, shortfall.partial, empty)
  expect placements(world, sketch, required[..depth], empty).has(choice)
  expect timed(world, sketch, choice, 0) != no

  if depth < required.size {
    deeper = placements(world, sketch, required[..depth + 1], empty)
    expect deeper.all(other => timed(world, sketch, other, 0) == no)
    expect not shortfall.blockers.is_empty()
  } else {
    expect shortfall.blockers.is_empty() == (clean(world, sketch, choice, 0) != no)
  }

  for blocker in shortfall.blockers {
    match blocker {
      :absent(vacancy) | :all_taken(vacancy) => {
        expect vacancy.role == "{required[depth]}"
        spans = placements(world, sketch, [required[depth]], choice)
        expect spans.is_empty() == (blocker is :absent(_))
        expect spans.all(other => choice.has(other[required[depth]]))
      }
      :mistimed(pair) => expect timing_of(world, pair) == no
      :forbidden(seen) => {
        top = seen.found.filled[0].role.to_int() else panic("a role is a number")
        inner = choice_of(world, seen.found, choice)
        expect placements(world, sketch, sketch.members(top), choice).has(inner)
        expect timed(world, sketch, inner, top) == yes and clean(world, sketch, inner, top) == yes
      }
    }
  }

  for doubt in shortfall.doubts {
    if doubt is :timing(pair) { expect timing_of(world, pair) == maybe }
  }

  if timed(world, sketch, choice, 0) == maybe { expect shortfall.doubts.any(d => d is :timing(_)) }
  expect shortfall.doubts.any(doubt => doubt is :missing_parents(_)) != world.is_complete()
}

test "the verdict is the model's, and all that's reported with it is true" (seed: u64) {
  var rng = random.new(seed)
  run = random_run(edit rng)
  (tree, world) = (CallTree(run.collected), model.observed(run.collected))
  for _ in 0..patterns_per_trace {
    Case { sketch, pattern } = random_case(edit rng, max_roles)
    empty = sketch.empty_choice()
    verdict = check(tree, pattern)
    expect truth_of(verdict) == happened(world, sketch, 0, empty)

    match verdict {
      :matched(found) => {
        choice = choice_of(world, found, empty)
        expect placements(world, sketch, sketch.members(0), empty).has(choice)
        expect timed(world, sketch, choice, 0) == yes and clean(world, sketch, choice, 0) == yes
      }
      :uncertain(shortfall) => {
        expect not shortfall.doubts.is_empty()
        expect_true_shortfall(world, sketch, shortfall)
      }
      :mismatched(shortfall) => expect_true_shortfall(world, sketch, shortfall)
    }
  }
}

test "a definite verdict agrees with what really happened, on true clocks with no span lost" (
  seed: u64,
) {
  var rng = random.new(seed)
  run = random_run(edit rng)
  (tree, reality) = (CallTree(run.collected), model.with_errors(run.spans, [run.errors]))
  for _ in 0..patterns_per_trace {
    Case { sketch, pattern } = random_case(edit rng, max_roles)
    truth = truth_of(check(tree, pattern))
    expect truth == maybe or truth == happened(reality, sketch, 0, sketch.empty_choice())
  }
}

test "shuffling or repeating spans changes nothing that's reported" (seed: u64) {
  var rng = random.new(seed)
  run = random_run(edit rng)
  var shuffled = run.collected + rng.sample(run.collected, rng.below(run.collected.size + 1))
  rng.shuffle(edit shuffled)
  (tree, other) = (CallTree(run.collected), CallTree(shuffled))
  for _ in 0..patterns_per_trace {
    pattern = random_case(edit rng, max_roles).pattern
    expect check(tree, pattern) == check(other, pattern)
  }
}

test "the generated cases reach every kind of answer" {
  var rng = random.new(1), seen = Map<Text, Int>()
  for _ in 0..1500 {
    verdict =
      check(CallTree(random_run(edit rng).collected), random_case(edit rng, max_roles).pattern)
    match verdict {
      :matched(found) => if found.filled.size > 3 { seen.increment("a large match") }
      :uncertain(shortfall) | :mismatched(shortfall) => {
        for blocker in shortfall.blockers {
          seen.increment(match blocker {
            :absent(_) => "absent"
            :all_taken(_) => "all taken"
            :mistimed(_) => "mistimed"
            :forbidden(_) => "forbidden"
          })
        }

        for doubt in shortfall.doubts {
          seen.increment(match doubt {
            :timing(_) => "timing"
            :maybe_forbidden(_) => "maybe forbidden"
            :missing_parents(_) => "missing parents"
          })
        }
      }
    }
  }

  expect seen.size == 8
  expect seen.all((_, count) => count >= 5)
}
