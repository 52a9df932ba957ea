// Runs checks that are hard for a search, and holds each to a time limit and 500 MB.

import calltree { CallTree, Match, Outcome, Pattern, Span, Verdict, check, op }
import random { Rng }
import ./harness { confirm, span, timed }

const end_of_time = 1_000_000

// Finding four writes at once takes a few times as long as any other check.
const usual_limit = 2.5s
const four_writes_limit = 5s

// A request with one child, whose id is its name and 0.
fn request_with(name: Str) -> List<Span> {
  [span("request", 0, none, 0, end_of_time), span(name, 0, "request 0", 0, end_of_time)]
}

fn verdict_on(
  title: Str,
  tree: CallTree,
  pattern: Pattern,
  limit: Duration = usual_limit,
) -> Verdict {
  timed(title, limit, () => check(tree, pattern))
}

// The ids of the spans below the first role.
fn ids_below(found: Match) -> List<Text> { found.filled[1..].map(filled => filled.span.id) }

// Forbids `part` in a request, which should find just these spans below the part's first role.
fn confirm_culprits(
  title: Str,
  tree: CallTree,
  part: Pattern,
  expected: [Text],
  limit: Duration = usual_limit,
) {
  verdict = verdict_on(title, tree, op("request").without(part), limit)
  is_right = if expected.is_empty() {
    verdict is :matched(_)
  } else {
    verdict is :mismatched(shortfall)
      and shortfall.blockers is [:forbidden(seen)]
      and ids_below(seen.found).sorted() == expected.sorted()
  }

  confirm(title, is_right, "the culprits {expected}", verdict)
}

fn writes_at_once(count: Size) -> Pattern {
  op("checkout").containing_in_parallel(List.filled(count, op("write")))
}

fn workers_in_turn() {
  var spans = request_with("checkout")
    + List.filled_by(1000, n => span("worker", n, "checkout 0", 0, end_of_time))
    + List.filled_by(100_000, n => span("write", n, "worker {n % 1000}", 10 * n, 10 * n + 9))

  confirm_culprits("workers in turn", CallTree(spans), writes_at_once(2), [])

  spans[spans.size - 2].end += 2
  culprits: List<Text> = ["write 99998", "write 99999"]
  confirm_culprits("one late write", CallTree(spans), writes_at_once(2), culprits)
}

fn a_write_for_each_task() {
  var spans = request_with("checkout")
  for n in 0..50_000 {
    start = 50_000 + 10 * (3571 * n % 50_000)
    spans.push(span("task", n, "checkout 0", n, end_of_time))
    spans.push(span("write", n, "task {n}", start, start + 9))
  }

  confirm_culprits("a write for each task", CallTree(spans), writes_at_once(2), [])
}

// Reads and writes take turns, and the last read is `late` to end.
fn reads_and_writes(late: Int) -> List<Span> {
  var reads = List.filled_by(50_000, n => span("read", n, "job 0", 20 * n, 20 * n + 9))
  reads[49_999].end += late
  reads + List.filled_by(50_000, n => span("write", n, "job 0", 20 * n + 10, 20 * n + 19))
}

fn during_a_backup(others: [Span]) {
  job = request_with("job") + [span("backup", 0, "job 0", 0, end_of_time)] + others
  (in_turn, one_late) = (CallTree(job + reads_and_writes(0)), CallTree(job + reads_and_writes(6)))
  names = ["read", "backup", "write"]
  for order in [[0, 1, 2], [0, 2, 1], [1, 0, 2], [1, 2, 0], [2, 0, 1], [2, 1, 0]] {
    title = order.map(index => names[index]).join(", ")
    part = op("job").containing_in_parallel(order.map(index => op(names[index])))
    confirm_culprits(title, in_turn, part, [])
    confirm_culprits(title, one_late, part, ["backup 0", "read 49999", "write 49999"])
  }
}

fn reads_in_order(asked: Size, recorded: Size) {
  reads = List.filled_by(recorded, n => span("read", n, "job 0", 10 * n, 10 * n + 9))
  title = "{asked} of {recorded} reads in order"
  pattern = op("job").containing_in_order(List.filled(asked, op("read")))
  verdict = verdict_on(title, CallTree([span("job", 0, none, 0, end_of_time)] + reads), pattern)
  starts = if verdict is :matched(found) {
    found.filled[1..].map(filled => filled.span.start)
  } else {
    []
  }

  confirm(title, Set.of(starts).size == asked and starts.is_sorted(), "a match in order", verdict)
}

// Puts each span under a random worker of a request's child, so that the tree's order says nothing
// about time. The workers are shared among some machines, each with its own clock error.
fn scattered(edit rng: Rng, parent: Str, spans: [Span], machines: Int = 1) -> CallTree {
  errors = List.filled_by(machines, _ => rng.between(-end_of_time, end_of_time))
  workers = List.filled_by(rng.between(machines, 5000), n => {
    (error, machine) = (errors[n % machines], "host {n % machines}")
    span("worker", n, "{parent} 0", error, error + end_of_time, machine)
  })

  CallTree(
    request_with(parent) + workers + spans.map(one => {
      Span { id, machine, start, .. } = workers[rng.below(workers.size)]
      Span { ..one, parent: id, machine, start: start + one.start, end: start + one.end }
    })
  )
}

// Each write overlaps the next few, except that one may run on for long enough to overlap another.
fn scattered_writes(edit rng: Rng, machines: Int, has_late_write: Bool) {
  most = if machines > 10 { 1 } else { rng.between(1, 3) }
  var writes = List.filled_by(99_990, n => span("write", n, none, 10 * n, 10 * (n + most) - 1))
  var culprits = List<Text>()
  if has_late_write {
    late = rng.below(writes.size - most)
    writes[late].end += 2
    culprits = writes[late..=late + most].map(write => write.id)
  }

  title = "{most + 1} scattered writes on {machines.with_noun("machine")}"
  tree = scattered(edit rng, "checkout", writes, machines)
  limit = if culprits.size == 4 { four_writes_limit } else { usual_limit }
  confirm_culprits(title, tree, writes_at_once(most + 1), culprits, limit)
}

// No read overlaps a write, though each overlaps much else. The parts are listed in a random order.
fn parts_in_any_order(edit rng: Rng) {
  var spans = reads_and_writes(0), names: List<Text> = ["read", "write"]
  for n in 0..1000 {
    spans.push(Span { ..spans[rng.below(100_000)], id: "copy {n}" })
  }

  for kind in 0..rng.between(1, 3) {
    count = [1, 10, 1000][rng.below(3)]
    length = end_of_time / count
    for n in 0..count {
      spans.push(span("task{kind}", n, none, n * length, (n + 1) * length))
    }

    names.push("task{kind}")
  }

  tree = scattered(edit rng, "job", spans)
  for _ in 0..3 {
    rng.shuffle(edit names)
    part = op("job").containing_in_parallel(names.map(name => op(name)))
    confirm_culprits(names.join(", "), tree, part, [])
  }
}

// The backup could have run at any time, so it doesn't show that the reads are all after the
// writes.
fn a_loose_step_between() {
  var spans = request_with("job") + [span("backup", 0, "job 0", 0, 1, "db")]
  for n in 0..100_000 {
    spans.push(span(if n < 50_000 { "write" } else { "read" }, n, "job 0", 10 * n, 10 * n + 9))
  }

  part = op("job").containing_in_order([op("read"), op("backup"), op("write")])
  confirm_culprits("a loose step between", CallTree(spans), part, [])
}

// Steps of a few kinds come round in turn, and each overlaps the next few. The sequence may ask for
// a log in each, and is tried in each place where a pattern can have it.
fn a_long_sequence(edit rng: Rng) {
  (kinds, asked) = (rng.between(1, 3), rng.between(100, 600))
  (recorded, has_logs) = (rng.between(20 * asked, 50_000), rng.chance(0.5))
  steps = List.filled_by(recorded, n => {
    span("step{n % kinds}", n, none, 10 * n, 10 * n + rng.between(1, 50))
  })

  spans = scattered(edit rng, "job", steps, rng.between(1, 4)).spans
  logs = spans.filter(one => one.name.starts_with("step") and rng.chance(0.7)).map(step => {
    Span { ..step, id: "log of {step.id}", parent: step.id, name: "log" }
  })

  sequence = op("job").containing_in_order(List.filled_by(asked, n => {
    if has_logs { op("step{n % kinds}").containing(op("log")) } else { op("step{n % kinds}") }
  }))

  (tree, request) = (CallTree(spans + logs), op("request"))
  for (place, pattern, expected) in [
    ("by itself", sequence, Outcome.matched),
    ("required", request.containing(sequence), Outcome.matched),
    ("forbidden", request.without(sequence), Outcome.mismatched),
    ("counted", request.containing_exactly(1, sequence), Outcome.matched),
    ("of every job", request.where_every(sequence), Outcome.matched),
  ] {
    title = "{asked} of {recorded} steps, {place}"
    verdict = verdict_on(title, tree, pattern)
    confirm(title, verdict.outcome() == expected, expected.name, verdict)
  }
}

fn main() {
  workers_in_turn()
  a_write_for_each_task()
  during_a_backup([])

  // Three spans now run at once, though they aren't the three that are asked for.
  during_a_backup([span("read", 50_000, "job 0", 0, 9)])

  reads_in_order(500, 500)
  reads_in_order(100, 100_000)

  var rng = random.new(1)
  for machines in [1, 1, 1, 10, 300] {
    for has_late_write in [false, true] { scattered_writes(edit rng, machines, has_late_write) }
  }

  for _ in 0..4 { parts_in_any_order(edit rng) }
  a_loose_step_between()
  for _ in 0..4 { a_long_sequence(edit rng) }
}
