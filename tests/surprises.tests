// Checks that pass, or fail, when their author might not expect them to. README.md lists those that
// pass.

import calltree { CallTree, Pattern, Skew, Span, assert_match, op }
import ./recordings { checkout_with, mismatch, step, uncertainty, verdict_on }

fn in_order(first: Str, second: Str) -> Pattern {
  op("checkout").containing_in_order([op(first), op(second)])
}

fn queued_reserve(is_detached: Bool) -> List<Span> {
  checkout_with([
    step("2", "enqueue", 20, 30),
    step("3", "charge", 40, 50),
    Span { ..step("4", "reserve", 80, 85), parent: "2", machine: "stock", is_detached },
  ])
}

test "a forgotten is_detached is taken for clock error" {
  tree = CallTree(queued_reserve(is_detached: false))
  assert_match(tree, in_order("reserve", "charge"))
  expect tree.clock_skew("web", "stock") == Skew { least: 55, most: 60 }

  expect uncertainty(queued_reserve(is_detached: true), in_order("reserve", "charge")).reasons()
    == [
      "in doubt: reserve (span 4 on stock) may or may not end before charge (span 3 on web) starts, "
        + "as the clock of web minus that of stock is at least -60 ns",
    ]
}

fn refund_between_charges() -> List<Span> {
  checkout_with([
    step("2", "charge", 10, 20),
    step("3", "refund", 30, 40),
    step("4", "charge", 50, 60),
  ])
}

test "a timed clause only has to hold for one choice of the required span" {
  tree = CallTree(refund_between_charges())
  never_refunded =
    op("checkout").containing(op("charge")).without(op("refund")).where_before("charge", "refund")

  expect assert_match(tree, never_refunded).span("charge")?.id == "4"

  refunded = assert_match(tree, in_order("charge", "refund"))
  expect refunded.span("charge")?.id == "2" and refunded.span("refund")?.id == "3"
}

test "a misspelled name passes in a forbidden part or an every, but not in a required role" {
  (spans, checkout) = (refund_between_charges(), op("checkout"))
  expect verdict_on(spans, checkout.without(op("Refund"))) is :matched(_)
  expect verdict_on(spans, checkout.where_every(op("refnd").containing(op("log")))) is :matched(_)
  expect mismatch(spans, checkout.containing(op("Refund"))).reasons()
    == ["blocked: found no span for Refund under checkout (span 1 on web)"]
}

test "an attribute on an every narrows it, and isn't asked of each span" {
  spans = checkout_with([Span { ..step("2", "charge", 10, 20), attributes: [("status", "error")] }])
  (checkout, charge) = (op("checkout"), op("charge"))
  expect verdict_on(spans, checkout.where_every(charge.with_attribute("status", "ok")))
    is :matched(_)
  expect verdict_on(spans, checkout.without(charge.with_attribute("status", "error")))
    is :mismatched(_)
}

test "a second machine replaces the first" {
  (spans, checkout) = (refund_between_charges(), op("checkout"))
  expect verdict_on(spans, checkout.containing(op("charge").on("pay").on("web"))) is :matched(_)
  expect mismatch(spans, checkout.containing(op("charge").on("web").on("pay"))).reasons()
    == ["blocked: found no span for charge on pay under checkout (span 1 on web)"]
}

test "two instants at the same time pass never before, though they aren't in order" {
  spans = checkout_with([step("2", "reserve", 10, 10), step("3", "charge", 10, 10)])
  never_before =
    op("checkout").containing(op("reserve")).without(op("charge")).where_before("charge", "reserve")

  expect verdict_on(spans, never_before) is :matched(_)
  expect mismatch(spans, in_order("reserve", "charge")).reasons()
    == ["blocked: reserve (span 2 on web) doesn't end before charge (span 3 on web) starts"]
}

test "a parent that's the empty text is a missing parent" {
  spans = checkout_with([]).map(root => Span { ..root, parent: "" })
  expect CallTree(spans).missing_parents == [""]
  expect verdict_on(spans, op("checkout")) is :matched(_)
  expect verdict_on(spans, op("checkout").without(op("refund"))) is :uncertain(_)
}
