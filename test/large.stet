// Checks patterns against large traces, and prints how long each took.

import calltree { CallTree, Pattern, Span, any_op, check, check_all, op }
import random
import ../limits/harness { confirm, span, timed }

const size = 10_000

fn job() -> List<Span> { [span("job", 0, none, 0, 1 << 50)] }

fn build(title: Str, spans: [Span]) -> CallTree {
  timed("{title}, building {spans.size} spans", none, () => CallTree(spans))
}

// Runs a check and puts its answer into words, which have to start with the first of these and
// contain the rest.
fn confirm_words(
  title: Str,
  expected: [Str],
  limit: Duration?,
  words: concurrent fn() -> Text,
) -> Text {
  text = timed("  {title}", limit, words)
  is_right = text.starts_with(expected[0]) and expected.all(part => text.contains(part))
  confirm(title, is_right, "the words {expected}", text)
  text
}

fn confirm_outcome(title: Str, tree: CallTree, pattern: Pattern, expected: Str) {
  _ = confirm_words(title, [expected], none, () => "{check(tree, pattern)}")
}

fn reads_at_once(count: Size) -> Pattern {
  op("job").containing_in_parallel(List.filled(count, op("read")))
}

// Only the last checkout reserves before it charges.
fn many_checkouts() {
  var spans = List<Span>()
  for n in 0..size {
    (id, at) = ("checkout {n}", n * 100)
    (reserve_at, charge_at) = if n == size - 1 { (at + 10, at + 50) } else { (at + 50, at + 10) }
    spans.push(span("checkout", n, none, at, at + 99))
    spans.push(span("call", n, id, reserve_at, reserve_at + 30))
    spans.push(span("reserve", n, "call {n}", reserve_at + 7001, reserve_at + 7029, "stock"))
    spans.push(span("charge", n, id, charge_at, charge_at + 30))
    for k in 0..6 { spans.push(span("log", n * 6 + k, id, at + k, at + k + 1)) }
  }

  tree = build("many checkouts", spans)
  pattern = op("checkout").containing_in_order([op("reserve"), op("charge")])
  confirm_outcome("the last one", tree, pattern.without(op("refund")), "matched")
  confirm_outcome("none of them", tree, pattern.containing(op("refund")), "mismatched")
}

fn one_read_at_a_time() {
  spans = List.filled_by(size, n => span("read", n, "job 0", n * 10, n * 10 + 9))
  tree = build("one read at a time", job() + spans)
  confirm_outcome("two at once", tree, reads_at_once(2), "mismatched")
  confirm_outcome(
    "ten in order",
    tree,
    op("job").containing_in_order(List.filled(10, op("read"))),
    "matched",
  )

  last = op("job").containing(op("read")).without(op("read").named("later"))
  confirm_outcome("the last read", tree, last.where_before("read", "later"), "matched")
}

// Each worker has a clock of its own, and starts a read as soon as its last one has returned.
fn pool(workers: Size) {
  var rng = random.new(7), spans = job(), free_at = List.filled(workers, 0)
  for n in 0..size {
    worker = free_at.find_min_by(time => time) else panic("there are workers")
    (start, error) = (free_at[worker], worker * 1_000_000_007)
    free_at[worker] += rng.between(100, 1000)
    spans.push(span("call", n, "job 0", start, free_at[worker]))
    spans.push(
      span("read", n, "call {n}", start + 2 + error, free_at[worker] - 2 + error, "db {worker}")
    )
  }

  tree = build("a pool of {workers} workers", spans)
  confirm_outcome("all at once", tree, reads_at_once(workers), "matched")
  confirm_outcome("one too many", tree, reads_at_once(workers + 1), "mismatched")
}

fn deep_recursion() {
  spans = List.filled_by(2000, n => span("job", n + 1, "job {n}", n, 2 * size - n))
  tree = build("deep recursion", job() + spans)
  nested = op("job").containing(op("job").containing(op("job")))
  confirm_outcome("three levels", tree, nested, "matched")
  confirm_outcome(
    "two in order",
    tree,
    op("job").containing_in_order([any_op(), any_op()]),
    "mismatched",
  )
}

fn many_machines() {
  spans = List.filled_by(1000, n => span("read", n, "job 0", n, n + 10, "db {n}"))
  confirm_outcome(
    "two at once",
    build("many machines", job() + spans),
    reads_at_once(2),
    "uncertain",
  )
}

fn one_busy_job() {
  spans = List.filled_by(100_000, n => span("query", n, "job 0", n, n + 1))
  tree = build("one busy job", job() + spans)
  (job_op, query) = (op("job"), op("query"))
  exact = job_op.containing_exactly(100_000, query)
  _ = confirm_words("exactly 100,000", ["matched"], 1s, () => "{check(tree, exact)}")

  few = job_op.containing_at_most(50, query)
  text = confirm_words("at most 50", ["mismatched", "99,990 more"], 1s, () => "{check(tree, few)}")
  confirm("at most 50", text.count("span query") == 10, "ten queries", text)

  vast = job_op.containing_between(100_000, 1 << 60, query).where_overlapping("job", "query")
  confirm_outcome("a vast bound on a timed part", tree, vast, "matched")

  logged = query.containing(op("log"))
  confirm_outcome(
    "every query passes",
    tree,
    job_op.where_every(query.without(op("log"))),
    "matched",
  )
  confirm_outcome("every query fails", tree, job_op.where_every(logged), "mismatched")
  _ = confirm_words("each query fails", ["mismatched", "99,990 more"], none, () => {
    "{check_all(tree, logged)}"
  })
}

fn one_wasteful_checkout() {
  var spans = List<Span>()
  for n in 0..1000 {
    spans.push(span("checkout", n, none, 0, 200))
    for k in 0..if n == 617 { 100 } else { 99 } {
      spans.push(span("query", n * 100 + k, "checkout {n}", k, k + 1))
    }
  }

  tree = build("one wasteful checkout", spans)
  thrifty = op("checkout").containing_at_most(99, op("query"))
  expected = ["mismatched", "tried 1,000 spans", "(span checkout 617 on web) is mismatched"]
  text = confirm_words("at most 99 each", expected, 1s, () => "{check_all(tree, thrifty)}")
  confirm("at most 99 each", text.lines().size == 4, "only one checkout", text)

  logged = op("checkout").where_every(op("query").containing(op("log")))
  _ = confirm_words("every query of each", ["mismatched", "990 more"], none, () => {
    "{check_all(tree, logged)}"
  })
}

fn audited_checkouts() {
  var spans = List<Span>()
  for n in 0..1000 {
    spans.push(span("checkout", n, none, 0, 200))
    spans.push(span("audit", n, "checkout {n}", 49, 98))
    for k in 0..98 {
      parent = if k < 49 { "checkout {n}" } else { "audit {n}" }
      spans.push(span("query", n * 98 + k, parent, k, k + 1))
    }
  }

  tree = build("audited checkouts", spans)
  exact = op("checkout").containing_exactly(49, op("query"))
  _ = confirm_words("leaving out the audits", ["matched", "tried 1,000 spans"], 1s, () => {
    "{check_all(tree.leaving_out(["audit"]), exact)}"
  })

  names = List.filled_by(100_000, n => "noise {n}") + ["audit"]
  _ = confirm_words("leaving out 100,000 names", ["matched", "tried 1,000 spans"], 1s, () => {
    "{check_all(tree.leaving_out(names), exact)}"
  })
}

// Each of the audits is under all of the earlier ones.
fn deep_noise() {
  depth = 100_000
  spans = List.filled_by(depth, n => {
    span("audit", n, if n == 0 { "job 0" } else { "audit {n - 1}" }, n, 2 * depth - n)
  })

  tree = build("deep noise", job() + spans)
  _ = confirm_words("leaving it out", ["matched"], 1s, () => {
    "{check(tree.leaving_out(["audit"]), op("job").without(any_op()))}"
  })
}

fn every_root_lost() {
  tree = build("every root lost", List.filled_by(size, n => span("checkout", n, "lost {n}", 0, 1)))
  _ = confirm_words("each checkout", ["uncertain", "lost 9999"], none, () => {
    "{check_all(tree, op("checkout").without(op("refund")))}"
  })
}

fn main() {
  many_checkouts()
  one_read_at_a_time()
  pool(2)
  pool(12)
  deep_recursion()
  many_machines()
  one_busy_job()
  one_wasteful_checkout()
  audited_checkouts()
  deep_noise()
  every_root_lost()
}
