import calltree { CallTree, NotAllMatch, Pattern, Span, assert_all_match, check_all, op }
import ../core/helpers { span }
import ./recordings { nested_retries, remote_charge, two_charges, verdict_on, with_lost_parent }

fn three_checkouts() -> List<Span> {
  [
    span("checkout 1", "", 0, 10),
    span("charge 1", "checkout 1", 1, 2),
    span("checkout 2", "", 20, 30),
    span("charge 2", "checkout 2", 21, 22),
    span("refund", "checkout 2", 23, 24),
    span("checkout 3", "", 40, 50),
  ]
}

fn paid(name: Str) -> Pattern { op(name).containing(op("charge")).without(op("refund")) }

test "each span that fits the first role gets its own verdict, and one mismatch is enough" {
  expect verdict_on(three_checkouts(), paid("checkout")) is :matched(_)

  survey = check_all(CallTree(three_checkouts()), paid("checkout"))
  expect survey.outcome == :mismatched
  expect survey.trials.map(trial => trial.span.id) == ["checkout 1", "checkout 2", "checkout 3"]
  [:matched(_), :mismatched(second), :mismatched(third)] =
    survey.trials.map(trial => trial.verdict) else panic("expected a match and two mismatches")

  expect second.blockers is [:forbidden(_)] and third.blockers is [:absent(_)]
  expect "{survey}".lines() == [
    "mismatched",
    "  tried 3 spans for checkout, of which 1 matched",
    "  checkout (span checkout 2 on web) is mismatched",
    "    charge (span charge 2 on web)",
    "    blocked: checkout (span checkout 2 on web) contains the forbidden "
      + "refund (span refund on web)",
    "  checkout (span checkout 3 on web) is mismatched",
    "    blocked: found no span for charge under checkout (span checkout 3 on web)",
  ]
}

test "a recording matches if every span that fits does, but not if none fits" {
  tree = CallTree(three_checkouts()[..2])
  expect "{assert_all_match(tree, paid("checkout"))}"
    == "matched\n  tried 1 span for checkout, of which 1 matched"

  survey = check_all(tree, paid("chekout"))
  expect survey.outcome == :mismatched and survey.trials.is_empty()
  expect assert_all_match(tree, paid("chekout")) fails NotAllMatch {
    reasons: ["tried 0 spans for chekout, as none was found"],
    ..,
  }
}

test "spans are tried at any depth, and one can't pass on a match below it" {
  survey = check_all(CallTree(nested_retries()), op("retry").without(op("retry")))
  expect survey.trials.map(trial => (trial.span.id, trial.verdict.outcome()))
    == [("retry outer", :mismatched), ("retry inner", :matched)]
}

fn reserves_first() -> Pattern {
  op("checkout").containing_in_order([op("reserve"), op("charge").on("pay")])
}

test "a span in doubt leaves the recording uncertain, and fails an assertion" {
  expect assert_all_match(CallTree(remote_charge()), reserves_first()) fails NotAllMatch(refusal)
    and refusal.survey.outcome == :uncertain
}

test "the words spell out ten spans at most, and those that fail come first" {
  empty = List.filled_by(11, n => span("checkout {n}", "", 200 + n, 201 + n))
  survey = check_all(CallTree(remote_charge() + empty), reserves_first())
  expect survey.outcome == :mismatched and survey.trials[0].verdict is :uncertain(_)
  expect survey.reasons().filter(line => not line.starts_with(" "))
    == ["tried 12 spans for checkout, of which 0 matched"]
      + List.filled_by(10, n => "checkout (span checkout {n} on web) is mismatched")
      + ["and 2 more"]
}

test "while a parent is missing, any check of the whole recording is uncertain, and names it" {
  pattern = each(op("checkout"), op("chekout"), op("checkout").containing(op("refund")))
  tree = CallTree(with_lost_parent(two_charges()))
  survey = check_all(tree, pattern)
  expect survey.outcome == :uncertain and survey.missing_parents == ["lost"]
  expect survey.trials.all(trial => trial.verdict is not :mismatched(_))
  expect survey.reasons().last() == "in doubt: spans were lost, including lost"
  expect assert_all_match(tree, pattern) fails NotAllMatch { .. }
}

test "each span's own verdict repeats only ten of the missing parents" {
  tree = CallTree(List.filled_by(12, n => span("checkout {n}", "gateway {n}", 0, 1)))
  pattern = op("checkout").without(op("refund"))
  survey = check_all(tree, pattern)
  expect survey.missing_parents.size == 12
  expect survey.trials[0].verdict is :uncertain(own)
    and own.doubts == [:missing_parents(survey.missing_parents[..10])]
  expect calltree.check(tree, pattern) is :uncertain(whole)
    and whole.doubts == [:missing_parents(survey.missing_parents)]
}
