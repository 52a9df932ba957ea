import calltree {
  CallTree, NoMatch, NotAllMatch, Pattern, Skew, Span, assert_all_match, assert_match, check,
  check_all, op,
}
import ../core/helpers { ids_of, span }

fn audited_checkout() -> List<Span> {
  [
    span("checkout", "", 0, 100),
    span("query A", "checkout", 10, 20),
    span("query B", "checkout", 30, 40),
    span("audit", "checkout", 50, 90),
    span("write", "audit", 55, 85),
    span("query C", "write", 60, 70),
  ]
}

fn with_probe() -> List<Span> {
  audited_checkout() + [span("probe", "", 200, 300), span("checkout dummy", "probe", 210, 290)]
}

fn queries(count: Int) -> Pattern { op("checkout").containing_exactly(count, op("query")) }

test "an operation that's left out takes its descendants with it, and the first tree is unchanged" {
  tree = CallTree(audited_checkout())
  thrifty = op("checkout").containing_at_most(2, op("query"))
  before = check(tree, thrifty)
  expect before is :mismatched(shortfall)
    and shortfall.blockers is [:miscounted(tally)]
    and ids_of(tally.certain) == ["query A", "query B", "query C"]

  quiet = tree.leaving_out(["audit"])
  assert_match(quiet, queries(2))
  assert_match(quiet, op("checkout").without(op("write")))
  expect assert_match(quiet, op("checkout").containing(op("audit"))) fails NoMatch(refusal)
    and refusal.verdict is :mismatched(_)
  expect check(tree, thrifty) == before
}

test "names match exactly, and one that no span has leaves nothing out" {
  tree = CallTree(audited_checkout())
  for same in [tree.leaving_out([each("Audit", "aud", "")]), tree.leaving_out([])] {
    expect check(same, queries(3)) is :matched(_) and same.spans == tree.spans
  }
}

test "a check of the whole recording doesn't try what's left out" {
  (tree, pattern) = (CallTree(with_probe()), op("checkout").containing(op("query")))
  survey = check_all(tree, pattern)
  expect survey.outcome == :mismatched and survey.trials.size == 2

  quiet = assert_all_match(tree.leaving_out(["probe"]), pattern)
  expect quiet.outcome == :matched and quiet.trials.map(trial => trial.span.id) == ["checkout"]
}

test "leaving out one list and then another is leaving out both" {
  tree = CallTree(with_probe())
  left: List<Text> = ["checkout", "query A", "query B", "audit"]
  expect ids_of(tree.leaving_out(["write"]).leaving_out(["probe"]).spans) == left
  expect ids_of(tree.leaving_out(["probe"]).leaving_out(["write"]).spans) == left
  expect ids_of(tree.leaving_out(["write", "probe"]).spans) == left
}

test "every span may be left out" {
  empty = CallTree(with_probe()).leaving_out(["checkout", "probe"])
  expect empty.spans.is_empty() and check(empty, op("checkout")) is :mismatched(_)
  expect assert_all_match(empty, op("checkout")) fails NotAllMatch(refusal)
    and refusal.survey.outcome == :mismatched
    and refusal.survey.trials.is_empty()
}

test "a call that's left out still bounds the clocks" {
  spans = [
    span("checkout", "", 0, 100),
    span("reserve", "checkout", 20, 50),
    span("charge", "checkout", 5060, 5070, "pay"),
  ]

  pattern = op("checkout").containing_in_order([op("reserve"), op("charge")])
  expect check(CallTree(spans), pattern) is :uncertain(_)

  tree = CallTree(spans + [span("ping", "", 200, 210), span("pong", "ping", 5202, 5208, "pay")])
  expect check(tree, pattern) is :matched(_)
  expect check(tree.leaving_out(["ping"]), pattern) is :matched(_)

  skew = Skew { least: 4998, most: 5002 }
  expect tree.leaving_out(["ping"]).clock_skew("web", "pay") == skew
  expect tree.leaving_out(["ping", "charge"]).clock_skew("web", "pay") == skew
}

test "a detached descendant is left out too, and an every doesn't cover it" {
  tree = CallTree([
    span("checkout", "", 0, 100),
    span("query A", "checkout", 10, 20),
    span("row", "query A", 12, 14),
    span("audit", "checkout", 50, 60),
    Span { ..span("query B", "audit", 70, 150), is_detached: true },
  ])

  pattern = op("checkout").where_every(op("query").containing(op("row")))
  expect check(tree, pattern) is :mismatched(_)
  expect check(tree.leaving_out(["audit"]), pattern) is :matched(_)
}

test "a parent stays missing when the only span that names it is left out" {
  tree = CallTree(audited_checkout() + [span("audit stray", "lost", 91, 92)]).leaving_out(["audit"])
  expect tree.missing_parents == ["lost"]
  expect check(tree, op("checkout").without(op("refund"))) is :uncertain(_)
  expect check(tree, op("refund")) is :uncertain(_)
  expect check_all(tree, op("checkout")).outcome == :uncertain
}

test "a span whose parent is missing stays, since nothing shows what it ran under" {
  spans = with_probe().filter(found => found.id != "write")
  tree = CallTree(spans).leaving_out(["checkout", "probe", "write"])
  expect ids_of(tree.spans) == ["query C"] and tree.missing_parents == ["write"]
  expect check(tree, op("query")) is :matched(_)
  expect check_all(tree, op("query")).outcome == :uncertain
}

test "the names may be texts that were made at run time" {
  names = "audit probe".words().map(word => "{word}")
  expect CallTree(with_probe()).leaving_out(names).spans.size == 3
}

test "the example in README.md" {
  tree = CallTree(with_probe())
  quiet = tree.leaving_out(["audit", "probe"])
  assert_all_match(quiet, op("checkout").containing_between(1, 50, op("query")))
}
