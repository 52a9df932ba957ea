// Runs checks that are hard for a search, and holds each to 5 seconds and 500 MB.

import calltree { CallTree, Match, Pattern, Span, Verdict, check, op }
import tasks

const end_of_time = 1_000_000

fn span(name: Str, number: Int, parent: Str?, start: Int, end: Int, machine: Str = "web") -> Span {
  Span { id: "{name} {number}", parent, name, machine, start, end }
}

// A request with one child, whose id is its name and 0.
fn request_with(name: Str) -> List<Span> {
  [span("request", 0, none, 0, end_of_time), span(name, 0, "request 0", 0, end_of_time)]
}

fn verdict_on(title: Str, tree: CallTree, pattern: Pattern) -> Verdict {
  began = Clock.monotonic()
  limits = tasks.Limits { cpu: :total(5s), memory: 500_000_000 }
  verdict = tasks.isolated(limits, () => check(tree, pattern)) catch tasks.StopReport(report) {
    panic("{title} was stopped: {report}")
  }

  Console.print("{title}: {verdict.outcome().name} in {Clock.monotonic() - began}")
  verdict
}

// The ids of the spans below the first role.
fn ids_below(found: Match) -> List<Text> { found.filled[1..].map(filled => filled.span.id) }

// Forbids `part` in a request, which should find just these spans below the part's first role.
fn confirm_culprits(title: Str, tree: CallTree, part: Pattern, expected: [Text]) {
  verdict = verdict_on(title, tree, op("request").without(part))
  is_right = if expected.is_empty() {
    verdict is :matched(_)
  } else {
    verdict is :mismatched(shortfall)
      and shortfall.blockers is [:forbidden(seen)]
      and ids_below(seen.found).sorted() == expected.sorted()
  }

  if not is_right { panic("{title} should find {expected}, but is {verdict}") }
}

fn writes_at_once(count: Size) -> Pattern {
  op("checkout").containing_in_parallel(List.filled(count, op("write")))
}

fn workers_in_turn() {
  var spans = request_with("checkout")
    + List.filled_by(1000, n => span("worker", n, "checkout 0", 0, end_of_time))
    + List.filled_by(100_000, n => span("write", n, "worker {n % 1000}", 10 * n, 10 * n + 9))

  confirm_culprits("workers in turn", CallTree(spans), writes_at_once(2), [])

  spans[spans.size - 2].end += 2
  culprits: List<Text> = ["write 99998", "write 99999"]
  confirm_culprits("one late write", CallTree(spans), writes_at_once(2), culprits)
}

fn a_write_for_each_task() {
  var spans = request_with("checkout")
  for n in 0..50_000 {
    start = 50_000 + 10 * (3571 * n % 50_000)
    spans.push(span("task", n, "checkout 0", n, end_of_time))
    spans.push(span("write", n, "task {n}", start, start + 9))
  }

  confirm_culprits("a write for each task", CallTree(spans), writes_at_once(2), [])
}

fn main() {
  workers_in_turn()
  a_write_for_each_task()
}
