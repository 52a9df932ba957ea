// The first test in README.md, as it's shown there apart from the package's name.

import calltree { CallTree, Span, assert_match, op }

test "checkout reserves stock before it charges, and does its lookups in parallel" {
  tree = CallTree([
    Span { id: "1", name: "checkout", machine: "web", start: 0, end: 100 },
    Span { id: "2", parent: "1", name: "lookup", machine: "web", start: 2, end: 14 },
    Span { id: "3", parent: "1", name: "lookup", machine: "web", start: 3, end: 12 },
    Span { id: "4", parent: "1", name: "call stock", machine: "web", start: 20, end: 50 },
    // This machine's clock is about 5000 ahead.
    Span { id: "5", parent: "4", name: "reserve", machine: "stock", start: 5022, end: 5046 },
    Span { id: "6", parent: "1", name: "charge", machine: "web", start: 60, end: 90 },
  ])

  pattern = op("checkout")
    .containing_in_order([op("reserve"), op("charge")])
    .containing_in_parallel([op("lookup"), op("lookup")])
    .without(op("refund"))

  found = assert_match(tree, pattern)
  expect found.span("reserve")?.id == "5"
}
