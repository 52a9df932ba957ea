// A job that calls many machines, whose clocks are too loosely bounded to order their reads. Each
// read is then in a possible relation with most others, and only their number rules a match out.

import calltree { CallTree, Pattern, Span, check, op }
import random
import ../core/helpers { span }
import ./generators { random_run }
import ./model { no, yes }
import ./recordings { mismatch, uncertainty, verdict_on }

const ms = 1_000_000

// Ten machines with ten reads each, which start `step` apart.
fn ten_by_ten(step: Int) -> List<Span> {
  var spans: List<Span> = [span("request", "", 0, 100), span("job", "request", 0, 100)]
  for m in 0..10 {
    spans.push(span("call {m}", "job", 5, 35))
    for i in 0..10 {
      spans.push(span("read {m}.{i}", "call {m}", 10 + step * i, 11 + step * i, "db {m}"))
    }
  }

  spans
}

fn at_once(count: Size) -> Pattern {
  op("job").containing_in_parallel(List.filled(count, op("read")))
}

fn in_order(count: Size) -> Pattern {
  op("job").containing_in_order(List.filled(count, op("read")))
}

fn roles_reached(spans: [Span], pattern: Pattern) -> List<Text> {
  mismatch(spans, pattern).partial.filled.map(filled => filled.role)
}

fn job_and_reads(count: Size) -> List<Text> { ["job"] + List<Text>.filled(count, "read") }

test "ten machines that each read in turn never run eleven reads at once" {
  spans = ten_by_ten(step: 2)
  expect verdict_on(spans, op("request").without(at_once(11))) is :matched(_)
  expect verdict_on(spans, op("request").without(at_once(10))) is :uncertain(_)
  expect roles_reached(spans, at_once(11)) == job_and_reads(10)
}

test "ten machines that each run their reads together never run eleven in order" {
  spans = ten_by_ten(step: 0)
  expect roles_reached(spans, in_order(11)) == job_and_reads(10)
  expect uncertainty(spans, in_order(10)).blockers.is_empty()
}

test "a fan-out may reach the sum of what its machines reach, and no more" (seed: u64) {
  // Each machine runs some waves of reads, one wave after another, in a call with room to spare.
  var rng = random.new(seed), spans: List<Span> = [span("job", "", 0, 1000 * ms)]
  var most_at_once = 0, most_in_order = 0
  for m in 0..rng.between(6, 10) {
    (waves, width) = (rng.between(1, 3), rng.between(1, 3))
    (began, error) = (rng.between(400, 450), rng.between(-5000, 5000))
    spans.push(span("call {m}", "job", rng.below(10) * ms, rng.between(990, 1000) * ms))
    for n in 0..waves * width {
      start = error + began + n / width * 10 + rng.below(3)
      id = "read {rng.below(1000)}.{m}.{n}"
      spans.push(span(id, "call {m}", start * ms, (start + rng.between(4, 6)) * ms, "db {m}"))
    }

    most_at_once += width
    most_in_order += waves
  }

  tree = CallTree(spans, if rng.chance(0.5) { 0us } else { 100us })
  (reached, too_many) = if rng.chance(0.5) {
    (at_once(most_at_once), at_once(most_at_once + 1))
  } else {
    (in_order(most_in_order), in_order(most_in_order + 1))
  }

  :uncertain(possible) = check(tree, reached) else panic("expected an uncertain verdict")
  expect check(tree, too_many) is :mismatched(shortfall)
    and shortfall.partial.filled.size == possible.partial.filled.size
}

// How many more parts can be filled, if a span is to be related to each that was chosen before it.
// `is_related` says which pairs of spans are, and `options` has those that are left for each part.
fn most_filled(is_related: [List<Bool>], options: [List<Int>]) -> Int {
  var most = 0
  for chosen in options.first() else [] {
    left = options[1..].map(spans => spans.filter(other => is_related[chosen][other]))
    most = max(most, 1 + most_filled(is_related, left))
    if most == options.size { break }
  }

  most
}

// The search only counts lanes when a group has many options, and the model can't try them all.
test "a group on a crowded trace gets the verdict and the depth that trying each span does" (
  seed: u64,
) {
  var rng = random.new(seed), run = random_run(edit rng, max_spans: 30)
  if edit run.collected.first_where(one => one.id == run.actual[0].id) is some(root) {
    root.name = "job"
  }

  (tree, world) = (run.tree(), run.observed())
  job = world.spans.first_where(one => one.name == "job") else return
  spans = world.spans.filter(one => world.is_under(one, job))
  for is_order in [true, false] {
    truths = spans.map(first => spans.map(second => world.timing(is_order, first, second)))
    certain = truths.map(row => row.map(truth => truth == yes))
    possible = truths.map(row => row.map(truth => truth != no))

    names = List.filled_by(rng.between(3, 6), _ => if rng.chance(0.7) { "a" } else { "b" })
    indexes = List.filled_by(spans.size, index => index)
    options = names.map(name => indexes.filter(index => spans[index].name == name))
    parts = names.map(name => op(name))
    pattern = if is_order {
      op("job").containing_in_order(parts)
    } else {
      op("job").containing_in_parallel(parts)
    }

    verdict = check(tree, pattern)
    expect (verdict is :matched(_)) == (most_filled(certain, options) == names.size)
    :uncertain(shortfall) | :mismatched(shortfall) = verdict else continue
    depth = most_filled(possible, options)
    expect shortfall.partial.filled.size == 1 + depth
    expect (verdict is :mismatched(_)) == (depth < names.size and world.is_complete())
  }
}
