import calltree { Lapses, Outcome, Pattern, Span, op }
import ../core/helpers { span }
import ./recordings {
  early_charge, job_of, mismatch, nested_retries, remote_charge, two_charges, uncertainty,
  verdict_on, with_lost_parent,
}

fn reserve_before_every_charge() -> Pattern {
  op("checkout")
    .containing(op("reserve"))
    .where_every(op("charge"))
    .where_before("reserve", "charge")
}

fn outcomes(lapses: Lapses) -> List<(Text, Outcome)> {
  lapses.trials.map(trial => (trial.span.id, trial.verdict.outcome()))
}

test "a timing is asked of each span, and only those that break it are named" {
  some_charge = op("checkout").containing_in_order([op("reserve"), op("charge")])
  expect verdict_on(early_charge(), some_charge) is :matched(_)

  shortfall = mismatch(early_charge(), reserve_before_every_charge())
  [:not_every(lapses)] = shortfall.blockers else panic("expected one every")
  expect lapses.under.span.id == "checkout" and outcomes(lapses) == [("charge A", :mismatched)]
  expect lapses.trials[0].verdict is :mismatched(own) and own.blockers is [:mistimed(_)]
  expect shortfall.reasons() == [
    "blocked: not every charge under checkout (span checkout on web) matches",
    "  charge (span charge A on web) is mismatched",
    "    blocked: reserve (span reserve on web) doesn't end before charge (span charge A on web) "
      + "starts",
  ]
}

test "if one choice of spans fails an every, the others are still tried" {
  (start, end) = each((2, 8), (12, 18))
  spans = early_charge() + [span("reserve 2", "checkout", start, end)]
  expect verdict_on(spans, reserve_before_every_charge()) is :matched(found)
    and found.filled.map(filled => filled.span.id) == ["checkout", "reserve 2"]
}

test "a span in doubt leaves an every uncertain" {
  shortfall = uncertainty(remote_charge(), reserve_before_every_charge())
  [:maybe_not_every(lapses)] = shortfall.doubts else panic("expected one every")
  expect outcomes(lapses) == [("charge A", :uncertain)]
  expect shortfall.reasons() == [
    "in doubt: not every charge under checkout (span checkout on web) is sure to match",
    "  charge (span charge A on pay) is uncertain",
    "    in doubt: reserve (span reserve on web) may or may not end before charge (span charge A "
      + "on pay) starts, as the clock of pay minus that of web is between 4910 ns and 5 us",
  ]
}

test "a broken every names the spans in doubt too" {
  spans = remote_charge() + [span("charge C", "checkout", 1, 2)]
  expect mismatch(spans, reserve_before_every_charge()).blockers is [:not_every(lapses)]
    and outcomes(lapses) == [("charge C", :mismatched), ("charge A", :uncertain)]
}

test "an every only covers the spans with its first role's machine and attributes" {
  narrowed = each(op("charge").on("web"), op("charge").with_attribute("card", "1"))
  pattern = op("checkout").containing(op("reserve")).where_every(narrowed)
  expect verdict_on(remote_charge(), pattern.where_before("reserve", "charge")) is :matched(_)
}

test "an every covers a span that fills a required role" {
  pattern = op("checkout").containing(op("charge").named("first")).where_every(op("charge"))
  expect verdict_on(two_charges(), pattern.where_before("first", "charge")) is :mismatched(_)
}

test "while a parent is missing, an every is neither met nor broken" {
  spans = with_lost_parent(two_charges())
  expect uncertainty(spans, op("checkout").where_every(op("charge"))).doubts
    == [:missing_parents(["lost"])]

  shortfall = uncertainty(spans, op("checkout").where_every(op("charge").containing(op("query"))))
  expect shortfall.blockers.is_empty()
  expect shortfall.doubts is [:maybe_not_every(lapses), :missing_parents(["lost"])]
    and outcomes(lapses) == [("charge A", :uncertain), ("charge B", :uncertain)]
}

test "an every nests with counts, and holds if no span fits" {
  (job, retry, log) = (op("job"), op("retry"), op("log"))
  expect verdict_on(nested_retries(), job.where_every(retry.containing_exactly(2, log)))
    is :matched(_)
  expect verdict_on(nested_retries(), job.where_every(op("refund").containing(log))) is :matched(_)

  shortfall = mismatch(nested_retries(), job.where_every(retry.containing_at_least(1, retry)))
  [:not_every(lapses)] = shortfall.blockers else panic("expected one every")
  expect outcomes(lapses) == [("retry inner", :mismatched)]
  expect lapses.trials[0].verdict is :mismatched(own) and own.blockers is [:miscounted(_)]
}

test "an every that's in doubt leaves the clause around it in doubt" {
  spans = [span("request", "", 0, 100)]
    + remote_charge().map(inner => Span { ..inner, parent: inner.parent else "request" })

  (request, checkout) = (op("request"), reserve_before_every_charge())
  expect uncertainty(spans, request.without(checkout)).doubts
    is [:maybe_forbidden(_), :maybe_not_every(_)]
  expect uncertainty(spans, request.containing_exactly(1, checkout)).doubts
      is [:maybe_miscounted(tally)]
    and tally.certain.is_empty()
    and tally.possible.size == 1
  expect uncertainty(spans, request.where_every(checkout)).reasons()[..4] == [
    "in doubt: not every checkout under request (span request on web) is sure to match",
    "  checkout (span checkout on web) is uncertain",
    "    reserve (span reserve on web)",
    "    in doubt: not every charge under checkout (span checkout on web) is sure to match",
  ]
}

test "an every's words show ten spans at most" {
  shortfall =
    mismatch(job_of(13, "retry"), op("job").where_every(op("retry").containing(op("log"))))
  expect shortfall.blockers is [:not_every(lapses)] and lapses.trials.size == 13
  expect shortfall.reasons().count(line => line.ends_with("is mismatched")) == 10
  expect shortfall.reasons().last() == "  and 3 more"
}
