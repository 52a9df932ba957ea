// The words in which spans and patterns are refused.

import calltree { CallTree, PatternError, Span, SpanError, op }
import ./recordings { checkout_with, step }

test "a span that's supplied again with its attributes in another order is refused" {
  first = Span { ..step("2", "charge", 10, 20), attributes: [("status", "ok"), ("card", "visa")] }
  second = Span { ..first, attributes: first.attributes.reversed() }
  expect CallTree(checkout_with([first, second])) fails SpanError(refusal)
    and "{refusal}" == "two different spans have the id 2"
}

test "a child that outlives its parent is refused, with what to do about it" {
  expect CallTree(checkout_with([step("2", "audit", 90, 120)])) fails SpanError(refusal)
    and "{refusal}"
      == "no clock error explains how 2 ran inside the parent span: "
        + "set is_detached on work that wasn't waited for, or give a tolerance"
}

test "a timing that's refused says what's wrong with its roles" {
  no_read = op("checkout").without(op("read"))
  (pattern, second, words) = each(
    (
      no_read.without(op("write")),
      "write",
      "the roles read and write are in separate forbidden parts, so they can't be compared",
    ),
    (
      no_read.containing_exactly(1, op("write")),
      "write",
      "the roles read and write are in parts that are judged separately, so they can't be compared",
    ),
    (no_read, "sync", "the pattern has no role named sync"),
  )

  expect pattern.where_before("read", second) fails PatternError(refusal) and "{refusal}" == words
}
