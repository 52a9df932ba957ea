// What test/large.stet and the hard checks share: making spans, and timing and confirming a check.

import calltree { Span }
import tasks

const most_memory = 500_000_000

// The span's id is its name and number, such as "read 7".
pub fn span(
  name: Str,
  number: Int,
  parent: Str?,
  start: Int,
  end: Int,
  machine: Str = "web",
) -> Span {
  Span { id: "{name} {number}", parent, name, machine, start, end }
}

// Does some work, and prints how long it took. Work that has a limit is stopped if it needs more
// processor time than that, or too much memory. A check never waits, so that's all of its time.
pub fn timed<R: Copy + Owned, E: Copy>(
  title: Str,
  limit: Duration?,
  work: concurrent fn() -> R fails E,
) -> R {
  began = Clock.monotonic()
  answer = if limit is some(most) {
    limits = tasks.Limits { cpu: :total(most), memory: most_memory }
    tasks.isolated(limits, work) catch tasks.StopReport(report) {
      panic("{title} was stopped: {report}")
    }
  } else {
    work()
  }

  Console.print("{title}: {Clock.monotonic() - began}")
  answer
}

// Panics unless a check's answer is right. `wanted` says what it should have been.
pub fn confirm(title: Str, is_right: Bool, wanted: Str, answer: any Shown) {
  if not is_right { panic("{title} should give {wanted}, but gives {answer}") }
}
