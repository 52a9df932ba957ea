// Everyday patterns that plain backtracking would take years to refute, and matches that a search
// would miss if it cut corners.

import calltree { Pattern, Relation, Span, Verdict, op }
import random
import ../core/helpers { span }
import ./recordings { verdict_on }

// Makes `count` spans under "job", each starting `step` after the last.
fn series(name: Str, count: Size, step: Int, length: Int) -> List<Span> {
  List.filled_by(count, n => span("{name} {n}", "job", n * step, n * step + length))
}

// Adds the job that the spans are under.
fn verdict_in_job(spans: [Span], pattern: Pattern) -> Verdict {
  verdict_on(spans + [span("job", "", 0, 1_000_000)], pattern)
}

// How many roles the deepest partial match fills, if the verdict is a mismatch.
fn mismatch_depth(spans: [Span], pattern: Pattern) -> Int? {
  if verdict_in_job(spans, pattern) is :mismatched(shortfall) {
    shortfall.partial.filled.size
  } else {
    none
  }
}

fn job_with(count: Int, part: Pattern) -> Pattern {
  var pattern = op("job")
  for _ in 0..count { pattern = pattern.containing(part) }
  pattern
}

fn job_with_pairs(count: Int, relation: Relation) -> Pattern {
  var pattern = op("job")
  for _ in 0..count {
    pattern = match relation {
      :before => pattern.containing_in_order([op("read"), op("write")])
      :overlapping => pattern.containing_in_parallel([op("read"), op("write")])
    }
  }

  pattern
}

test "roles that have nothing to do with a failure aren't tried in every combination" {
  spans = series("log", 100, 10, 5) + series("read", 200, 10, 5)
  pattern = job_with(8, op("log")).containing_in_parallel([op("read"), op("read")])
  expect mismatch_depth(spans, pattern) == 10
}

test "a part that never matches isn't tried for every way to fill the others" {
  spans = series("item", 100, 10, 9)
    + List.filled_by(100, n => span("read {n}", "item {n}", n * 10, n * 10 + 1))
  pattern = job_with(8, op("item")).containing(op("item").without(op("read")))
  expect mismatch_depth(spans, pattern) == 10
}

test "thirty roles can't share twenty-nine spans" {
  expect mismatch_depth(series("read", 29, 10, 5), job_with(30, op("read"))) == 30
  expect verdict_in_job(series("read", 30, 10, 5), job_with(30, op("read"))) is :matched(_)
}

test "ten batches don't have eleven steps in order" {
  spans = List.filled_by(300, n => span("read {n}", "job", n / 30 * 10, n / 30 * 10 + 5))
  expect mismatch_depth(spans, op("job").containing_in_order(List.filled(11, op("read")))) == 11
  expect verdict_in_job(spans, op("job").containing_in_order(List.filled(10, op("read"))))
    is :matched(_)
}

test "a pool of nineteen workers never runs twenty reads at once" {
  spans = series("read", 300, 10, 190)
  expect mismatch_depth(spans, op("job").containing_in_parallel(List.filled(20, op("read")))) == 20
  expect verdict_in_job(spans, op("job").containing_in_parallel(List.filled(19, op("read"))))
    is :matched(_)
}

test "the one span that will do is found, wherever it is among its rivals" {
  clear = each(0..50)
  spans = series("read", 50, 10, 5)
    + series("write", 50, 10, 5).filter(write => write.id != "write {clear}")
  pattern = op("job").containing(op("read")).without(op("write")).where_overlapping("read", "write")
  expect verdict_in_job(spans, pattern) is :matched(found)
    and found.span("read")?.id == "read {clear}"
}

test "the one root that will do is found, wherever it is among its rivals" {
  in_order = each(0..50)
  var spans = series("item", 50, 10, 9)
  for n in 0..50 {
    (read_at, write_at) = if n == in_order { (n * 10, n * 10 + 5) } else { (n * 10 + 5, n * 10) }
    spans.push(span("read {n}", "item {n}", read_at, read_at + 2))
    spans.push(span("write {n}", "item {n}", write_at, write_at + 2))
  }

  pattern = op("item").containing_in_order([op("read"), op("write")])
  expect verdict_in_job(spans, pattern) is :matched(found)
    and found.span("item")?.id == "item {in_order}"
}

test "eleven reads and eleven writes aren't tried in every pairing" {
  // The fifth write is the second in a row, so one of the two has no read left before it.
  steps = "rwrwrwrwwrrwrwrwrwrwrw".char_list()
  spans = List.filled_by(steps.size, n => {
    span("{if steps[n] == 'r' { "read" } else { "write" }} {n}", "job", n * 10, n * 10 + 5)
  })

  expect verdict_in_job(spans, job_with_pairs(10, :before)) is :matched(_)
  expect mismatch_depth(spans, job_with_pairs(11, :before)) == 22
}

test "a pair of steps is matched as often as the spans allow, and no more" (seed: u64) {
  // The spans in one burst all overlap, and end before the next burst starts.
  var rng = random.new(seed), spans = List<Span>()
  var overlapping = 0, ordered = 0, unpaired_reads = 0
  for burst in 0..10 {
    (reads, writes) = (rng.below(3), rng.below(3))
    for n in 0..reads + writes {
      name = if n < reads { "read" } else { "write" }
      spans.push(span("{name} {burst}.{n}", "job", burst * 10 + rng.below(3), burst * 10 + 5))
    }

    overlapping += min(reads, writes)
    ordered += min(unpaired_reads, writes)
    unpaired_reads = max(unpaired_reads - writes, 0) + reads
  }

  expect verdict_in_job(spans, job_with_pairs(ordered, :before)) is :matched(_)
  expect verdict_in_job(spans, job_with_pairs(ordered + 1, :before)) is :mismatched(_)
  expect verdict_in_job(spans, job_with_pairs(overlapping, :overlapping)) is :matched(_)
  expect verdict_in_job(spans, job_with_pairs(overlapping + 1, :overlapping)) is :mismatched(_)
}
