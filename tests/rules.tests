// Tries the rules in NOTES.md on generated traces and patterns.

import calltree { CallTree, check, check_all }
import random { Rng }
import ./checkers { expect_model_survey, expect_model_verdict, truth_of }
import ./generators {
  Case, nested_case, noisy_run, padded_case, padded_run, quantified_case, random_case, random_names,
  random_run, repeated_case,
}
import ./model { World, happened, maybe }

const patterns_per_trace = 120
const quantified_per_trace = 40
const max_roles = 6

// Some patterns that only require and forbid, and then some that ask for more.
fn mixed_cases(edit rng: Rng) -> List<Case> {
  List.filled_by(patterns_per_trace, _ => random_case(edit rng, max_roles))
    + List.filled_by(quantified_per_trace, _ => quantified_case(edit rng, max_roles))
    + List.filled_by(10, _ => nested_case(edit rng))
}

type RunKind = plain | crowded | padded

// A generated run, as the package and the model each see it. `rng` goes on to draw its cases.
type Scene { rng: Rng, tree: CallTree, world: World }

fn Scene.new(seed: u64, kind: RunKind = :plain) -> Scene {
  var rng = random.new(seed)
  run = match kind {
    :plain => random_run(edit rng)
    :crowded => random_run(edit rng, max_spans: 40)
    :padded => padded_run(edit rng)
  }

  Scene { rng, tree: run.tree(), world: run.observed() }
}

fn Scene.expect_verdict(self, case: Case) { expect_model_verdict(@tree, @world, case) }

fn Scene.expect_survey(self, case: Case) { expect_model_survey(@tree, @world, case) }

test "the verdict is the model's, and all that's reported with it is true" (seed: u64) {
  var scene = Scene(seed)
  for _ in 0..patterns_per_trace { scene.expect_verdict(random_case(edit scene.rng, max_roles)) }
}

test "the verdict is the model's on a pattern with counts and everys" (seed: u64) {
  var scene = Scene(seed)
  for _ in 0..quantified_per_trace {
    scene.expect_verdict(quantified_case(edit scene.rng, max_roles))
  }
}

test "the verdict is the model's on clauses inside clauses" (seed: u64) {
  var scene = Scene(seed)
  for _ in 0..20 {
    case = nested_case(edit scene.rng)
    scene.expect_verdict(case)
    scene.expect_survey(case)
  }
}

test "a check of the whole recording gives each span the model's verdict" (seed: u64) {
  var scene = Scene(seed)
  for _ in 0..20 {
    scene.expect_survey(random_case(edit scene.rng, max_roles))
    scene.expect_survey(quantified_case(edit scene.rng, max_roles))
  }
}

// The search only rules out options in groups when a role has many.
test "the verdict is the model's on a crowded trace" (seed: u64) {
  var scene = Scene(seed, :crowded)
  for _ in 0..10 { scene.expect_verdict(random_case(edit scene.rng, 3)) }
  for _ in 0..4 { scene.expect_verdict(quantified_case(edit scene.rng, 3)) }
}

// The search tries the passes of a loop in only one order.
test "the verdict is the model's on a pattern that repeats itself" (seed: u64) {
  var scene = Scene(seed)
  for _ in 0..30 { scene.expect_verdict(repeated_case(edit scene.rng)) }
}

// The search takes a shortcut first, if there are many roles.
test "the verdict is the model's on a pattern with many roles" (seed: u64) {
  var scene = Scene(seed, :padded)
  for _ in 0..20 { scene.expect_verdict(padded_case(edit scene.rng)) }
}

test "a definite verdict agrees with what really happened, on true clocks with no span lost" (
  seed: u64,
) {
  var rng = random.new(seed)
  run = random_run(edit rng)
  (tree, reality) = (run.tree(), model.exact(run.actual))
  for case in mixed_cases(edit rng) {
    Case { sketch, pattern } = case
    truth = truth_of(check(tree, pattern).outcome())
    expect truth == maybe or truth == happened(reality, sketch, 0, sketch.empty_choice())

    overall = truth_of(check_all(tree, pattern).outcome)
    expect overall == maybe or overall == model.happened_everywhere(reality, sketch)
  }
}

// The model's clock errors come from all of the spans, so this covers the timings that remain too.
test "with operations left out, the spans and the verdicts are the model's" (seed: u64) {
  var rng = random.new(seed)
  (max_spans, room) = if rng.chance(0.2) { (40, 3) } else { (12, max_roles) }
  (run, names) = (noisy_run(edit rng, max_spans), random_names(edit rng))
  (tree, world) = (run.tree().leaving_out(names), run.observed().leaving_out(names))
  expect tree.spans == run.tree().spans.filter(span => world.spans.has(span))
  for _ in 0..10 {
    for case in [random_case(edit rng, room), quantified_case(edit rng, room)] {
      expect_model_verdict(tree, world, case)
      expect_model_survey(tree, world, case)
    }
  }
}

test "with operations left out, a definite verdict agrees with what really happened" (seed: u64) {
  var rng = random.new(seed)
  (run, names) = (noisy_run(edit rng, 10), random_names(edit rng))
  (tree, whole) = (run.tree().leaving_out(names), model.exact(run.actual))
  reality = whole.leaving_out(names)
  for case in mixed_cases(edit rng) {
    Case { sketch, pattern } = case
    overall = truth_of(check_all(tree, pattern).outcome)
    expect overall == maybe or overall == model.happened_everywhere(reality, sketch)

    verdict = check(tree, pattern)
    if verdict is :matched(found) and reality.left_out.any(span => span.id == found.span("0")?.id) {
      // Only a lost span can hide that a match ran under noise. README.md allows for that.
      lost = run.actual.filter(span => tree.missing_parents.has(span.id))
      expect lost.any(span => {
        reality.left_out.has(span) and whole.is_under(found.filled[0].span, span)
      })
    } else {
      truth = truth_of(verdict.outcome())
      expect truth == maybe or truth == happened(reality, sketch, 0, sketch.empty_choice())
    }
  }
}

test "leaving out two lists in turn reports just what leaving out both does" (seed: u64) {
  var rng = random.new(seed)
  tree = noisy_run(edit rng, 12).tree()
  (first, second) = (random_names(edit rng), random_names(edit rng))
  (in_turn, at_once) =
    (tree.leaving_out(first).leaving_out(second), tree.leaving_out(second + first))
  expect in_turn.spans == at_once.spans
  for case in mixed_cases(edit rng) {
    expect check(in_turn, case.pattern) == check(at_once, case.pattern)
    expect check_all(in_turn, case.pattern) == check_all(at_once, case.pattern)
  }
}

test "shuffling or repeating spans changes nothing that's reported" (seed: u64) {
  var rng = random.new(seed)
  run = random_run(edit rng)
  var shuffled = run.collected + rng.sample(run.collected, rng.below(run.collected.size + 1))
  rng.shuffle(edit shuffled)
  (tree, other) = (run.tree(), CallTree(shuffled, run.tolerance))
  for case in mixed_cases(edit rng) {
    expect check(tree, case.pattern) == check(other, case.pattern)
    expect check_all(tree, case.pattern) == check_all(other, case.pattern)
  }
}

test "spans are refused just when no clock errors would put them inside their parents" (seed: u64) {
  var rng = random.new(seed)
  var run = random_run(edit rng)
  edit moved = run.collected[rng.below(run.collected.size)]
  moved.start -= rng.below(4) * run.tick
  moved.end += rng.below(4) * run.tick

  if run.observed().is_possible() {
    expect run.tree() succeeds
  } else {
    expect run.tree() fails :outside_parent(_)
  }
}

test "the generated cases reach every kind of answer" {
  var rng = random.new(1), seen = Map<Text, Int>()
  for round in 0..2000 {
    tree = random_run(edit rng).tree()
    case = if round < 1500 {
      random_case(edit rng, max_roles)
    } else {
      quantified_case(edit rng, max_roles)
    }

    match check(tree, case.pattern) {
      :matched(found) => if found.filled.size > 3 { seen.increment("a large match") }
      :uncertain(shortfall) | :mismatched(shortfall) => {
        for blocker in shortfall.blockers {
          seen.increment(match blocker {
            :absent(_) => "absent"
            :all_taken(_) => "all taken"
            :mistimed(_) => "mistimed"
            :forbidden(_) => "forbidden"
            :miscounted(_) => "miscounted"
            :not_every(_) => "not every"
          })
        }

        for doubt in shortfall.doubts {
          seen.increment(match doubt {
            :timing(_) => "timing"
            :maybe_forbidden(_) => "maybe forbidden"
            :maybe_miscounted(_) => "maybe miscounted"
            :maybe_not_every(_) => "maybe not every"
            :missing_parents(_) => "missing parents"
          })
        }
      }
    }
  }

  expect seen.size == 12
  expect seen.all((_, count) => count >= 5)
}
