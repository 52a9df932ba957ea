// The words for a role that a machine or an attribute narrows.

import calltree { CallTree, Narrowing, Pattern, Span, any_op, check_all, op }
import ./recordings { checkout_with, mismatch, step, uncertainty, with_lost_parent }

fn failed_charge() -> List<Span> {
  checkout_with([
    step("2", "reserve", 10, 20),
    Span { ..step("3", "charge", 30, 40), attributes: [("status", "error")] },
  ])
}

fn retried_charge() -> List<Span> {
  failed_charge() + [Span { ..step("4", "charge", 50, 60), attributes: [("status", "ok")] }]
}

fn ok_charge() -> Pattern { op("charge").with_attribute("status", "ok") }

test "a charge that failed isn't reported as missing" {
  shortfall =
    mismatch(failed_charge(), op("checkout").containing_in_order([op("reserve"), ok_charge()]))
  expect shortfall.partial.filled.map(filled => filled.span.id) == ["1", "2"]
  expect shortfall.reasons()
    == [`blocked: found no span for charge with status = "ok" under checkout (span 1 on web)`]
  expect shortfall.blockers is [:absent(vacancy)] and vacancy.role == "charge"
}

test "a role with no span shows its machine, and then its attributes in the order given" {
  (part, words) = each(
    (
      ok_charge().with_attribute("card", "visa").on("pay"),
      `charge on pay, with status = "ok", with card = "visa"`,
    ),
    (any_op().with_attribute("status", "ok"), `any operation with status = "ok"`),
    (ok_charge().named("payment"), `payment with status = "ok"`),
    (op("charge").on("pay").containing(op("log")), "charge on pay"),
    (op("refund"), "refund"),
  )

  expect mismatch(failed_charge(), op("checkout").containing(part)).reasons()
    == ["blocked: found no span for {words} under checkout (span 1 on web)"]
  expect mismatch(failed_charge(), part).reasons() == ["blocked: found no span for {words}"]
}

test "a role whose spans are all taken shows what narrows it" {
  pattern = op("checkout").containing(ok_charge()).containing(ok_charge())
  shortfall = mismatch(retried_charge(), pattern)
  expect shortfall.reasons() == [
    `blocked: every span found for charge with status = "ok" under checkout (span 1 on web) `
      + "fills another role",
  ]
  expect shortfall.blockers is [:all_taken(vacancy)] and vacancy.role == "charge"
}

test "a check of the whole recording shows what narrowed the spans that it tried" {
  (spans, outcome, words) = each(
    (failed_charge(), "mismatched", `0 spans for charge with status = "ok", as none was found`),
    (retried_charge(), "matched", `1 span for charge with status = "ok", of which 1 matched`),
    (
      with_lost_parent(retried_charge()),
      "uncertain",
      `1 span for charge with status = "ok", of which 1 matched`,
    ),
  )

  survey = check_all(CallTree(spans), ok_charge())
  expect "{survey}".lines()[..2] == [outcome, "  tried {words}"]
  expect survey.role == "charge"
}

test "an every shows what narrows it, whether it's broken or in doubt" {
  pattern = op("checkout").where_every(ok_charge().containing(op("log")))
  shortfall = mismatch(retried_charge(), pattern)
  expect shortfall.reasons() == [
    `blocked: not every charge with status = "ok" under checkout (span 1 on web) matches`,
    "  charge (span 4 on web) is mismatched",
    "    blocked: found no span for log under charge (span 4 on web)",
  ]
  expect shortfall.blockers is [:not_every(lapses)] and lapses.role == "charge"

  expect uncertainty(with_lost_parent(retried_charge()), pattern).reasons()[..2] == [
    `in doubt: not every charge with status = "ok" under checkout (span 1 on web) is sure to match`,
    "  charge (span 4 on web) is uncertain",
  ]
}

test "what narrows a role is shown at any depth, but not beside one span" {
  pattern = op("checkout").on("web").where_every(ok_charge().containing(op("log").on("audit")))
  expect check_all(CallTree(retried_charge()), pattern).reasons() == [
    "tried 1 span for checkout on web, of which 0 matched",
    "checkout (span 1 on web) is mismatched",
    `  blocked: not every charge with status = "ok" under checkout (span 1 on web) matches`,
    "    charge (span 4 on web) is mismatched",
    "      blocked: found no span for log on audit under charge (span 4 on web)",
  ]
}

test "a caller can read a role's machine and attributes apart from its name" {
  survey = check_all(CallTree(failed_charge()), ok_charge().on("pay"))
  expect survey.narrowing?.value == Narrowing { machine: "pay", attributes: [("status", "ok")] }
  expect check_all(CallTree(failed_charge()), op("charge")).narrowing is none
}

const remote_charge: Pattern = op("charge").on("pay")

test "a narrowed pattern can be a constant" {
  expect mismatch(failed_charge(), remote_charge).reasons()
    == ["blocked: found no span for charge on pay"]
}

test "a forbidden span is named without what narrowed its role" {
  pattern = op("checkout").without(op("charge").with_attribute("status", "error"))
  expect mismatch(failed_charge(), pattern).reasons()
    == ["blocked: checkout (span 1 on web) contains the forbidden charge (span 3 on web)"]
}
