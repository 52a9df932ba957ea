// Checks one pattern against four recordings of a checkout, and prints each verdict.

import calltree { CallTree, Span, check, op }

// The times are in milliseconds, to keep the recordings easy to read.
fn span(id: Str, parent: Str?, name: Str, machine: Str, start: Int, end: Int) -> Span {
  Span { id, parent, name, machine, start: start * 1_000_000, end: end * 1_000_000 }
}

// The stock service's clock is about 5 s fast, so by the recorded times the charge always comes
// first. Only the call to that service shows when the reservation really ran.
fn recording(charge_start: Int) -> List<Span> {
  [
    span("1", none, "checkout", "web", 0, 100),
    span("2", "1", "lookup", "web", 2, 14),
    span("3", "1", "lookup", "web", 3, 12),
    span("4", "1", "call stock", "web", 20, 50),
    span("5", "4", "reserve", "stock", 5022, 5046),
    span("6", "1", "render", "web", 52, 55),
    span("7", "1", "charge", "web", charge_start, charge_start + 30),
  ]
}

fn main() {
  pattern = op("checkout")
    .containing_in_parallel([op("lookup"), op("lookup")])
    .containing_in_order([op("reserve"), op("charge")])
    .without(op("refund"))

  recordings = [
    ("The charge waits for the stock service", recording(60)),
    ("The charge starts just before the stock service replies", recording(48)),
    ("The charge doesn't wait at all", recording(21)),
    ("A span was lost", recording(60) + [span("9", "8", "query", "db", 70, 75)]),
  ]

  for (title, spans) in recordings {
    Console.print("{title}: {check(CallTree(spans), pattern)}\n")
  }
}
