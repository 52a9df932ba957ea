// A job that calls many machines, whose clocks are too loosely bounded to order their reads. Each
// read is then in a possible relation with most others, and only their number rules a match out.

import calltree { Pattern, Span, op }
import ../core/helpers { span }
import ./recordings { mismatch, uncertainty, verdict_on }

// Ten machines with ten reads each, which start `step` apart.
fn ten_by_ten(step: Int) -> List<Span> {
  var spans: List<Span> = [span("request", "", 0, 100), span("job", "request", 0, 100)]
  for m in 0..10 {
    spans.push(span("call {m}", "job", 5, 35))
    for i in 0..10 {
      spans.push(span("read {m}.{i}", "call {m}", 10 + step * i, 11 + step * i, "db {m}"))
    }
  }

  spans
}

fn at_once(count: Size) -> Pattern {
  op("job").containing_in_parallel(List.filled(count, op("read")))
}

fn in_order(count: Size) -> Pattern {
  op("job").containing_in_order(List.filled(count, op("read")))
}

fn roles_reached(spans: [Span], pattern: Pattern) -> List<Text> {
  mismatch(spans, pattern).partial.filled.map(filled => filled.role)
}

fn job_and_reads(count: Size) -> List<Text> { ["job"] + List<Text>.filled(count, "read") }

test "ten machines that each read in turn never run eleven reads at once" {
  spans = ten_by_ten(step: 2)
  expect verdict_on(spans, op("request").without(at_once(11))) is :matched(_)
  expect verdict_on(spans, op("request").without(at_once(10))) is :uncertain(_)
  expect roles_reached(spans, at_once(11)) == job_and_reads(10)
}

test "ten machines that each run their reads together never run eleven in order" {
  spans = ten_by_ten(step: 0)
  expect roles_reached(spans, in_order(11)) == job_and_reads(10)
  expect uncertainty(spans, in_order(10)).blockers.is_empty()
}
