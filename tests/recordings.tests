// Small recordings that several files of tests share, and ways to check a pattern against one.

import calltree { CallTree, Pattern, Shortfall, Span, Verdict, check }
import ../core/helpers { span }

pub fn two_charges() -> List<Span> {
  [
    span("checkout", "", 0, 100),
    span("reserve", "checkout", 10, 20),
    span("charge A", "checkout", 30, 40),
    span("charge B", "checkout", 50, 60),
  ]
}

// Charge A runs during the reserve.
pub fn early_charge() -> List<Span> {
  [
    span("checkout", "", 0, 100),
    span("reserve", "checkout", 10, 30),
    span("charge A", "checkout", 20, 25),
    span("charge B", "checkout", 50, 60),
  ]
}

// Charge A may have run at any time within the checkout.
pub fn remote_charge() -> List<Span> {
  [
    span("checkout", "", 0, 100),
    span("reserve", "checkout", 20, 50),
    span("charge B", "checkout", 60, 70),
    span("charge A", "checkout", 5000, 5010, "pay"),
  ]
}

pub fn with_lost_parent(spans: [Span]) -> List<Span> { spans + [span("log", "lost", 70, 71)] }

pub fn nested_retries() -> List<Span> {
  [
    span("job", "", 0, 100),
    span("retry outer", "job", 10, 90),
    span("retry inner", "retry outer", 20, 80),
    span("log 1", "retry inner", 30, 31),
    span("log 2", "retry inner", 40, 41),
  ]
}

// A job with this many spans of one name, one after another.
pub fn job_of(count: Size, name: Str) -> List<Span> {
  [span("job", "", 0, count)] + List.filled_by(count, n => span("{name} {n}", "job", n, n + 1))
}

// A checkout whose id is 1, and some other spans.
pub fn checkout_with(others: [Span]) -> List<Span> {
  [Span { id: "1", name: "checkout", machine: "web", start: 0, end: 100 }] + others
}

// A child of that checkout.
pub fn step(id: Str, name: Str, start: Int, end: Int) -> Span {
  Span { id, parent: "1", name, machine: "web", start, end }
}

pub fn verdict_on(spans: [Span], pattern: Pattern) -> Verdict { check(CallTree(spans), pattern) }

pub fn mismatch(spans: [Span], pattern: Pattern) -> Shortfall {
  :mismatched(shortfall) = verdict_on(spans, pattern) else panic("expected a mismatch")
  shortfall
}

pub fn uncertainty(spans: [Span], pattern: Pattern) -> Shortfall {
  :uncertain(shortfall) = verdict_on(spans, pattern) else panic("expected an uncertain verdict")
  shortfall
}
