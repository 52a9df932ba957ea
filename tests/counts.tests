import calltree { Bounds, Pattern, Span, op }
import ../core/helpers { ids_of, span }
import ./recordings {
  early_charge, job_of, mismatch, nested_retries, remote_charge, two_charges, uncertainty,
  verdict_on, with_lost_parent,
}

fn charges(least: Int, most: Int) -> Pattern {
  op("checkout").containing_between(least, most, op("charge"))
}

// Requires the reserve, and only counts the charges after it.
fn after_reserve(pattern: Pattern) -> Pattern {
  pattern.containing(op("reserve")).where_before("reserve", "charge")
}

test "a broken count names the span that it's under, its bounds and the spans that count" {
  shortfall = mismatch(two_charges(), op("checkout").containing_exactly(1, op("charge")))
  [:miscounted(tally)] = shortfall.blockers else panic("expected one count")
  expect tally.under.span.id == "checkout" and tally.bounds == Bounds { least: 1, most: 1 }
  expect ids_of(tally.certain) == ["charge A", "charge B"] and tally.possible.is_empty()
  expect shortfall.reasons() == [
    "blocked: checkout (span checkout on web) should contain exactly 1 of charge: "
      + "found 2 (span charge A on web, span charge B on web)",
  ]
}

test "both bounds are inclusive, and may be as large as an Int" {
  (bound, checkout) = (each(0, 1, 2, 3, Int.max_value()), op("checkout"))
  at_least = verdict_on(two_charges(), checkout.containing_at_least(bound, op("charge")))
  at_most = verdict_on(two_charges(), checkout.containing_at_most(bound, op("charge")))
  expect if bound <= 2 { at_least is :matched(_) } else { at_least is :mismatched(_) }
  expect if bound >= 2 { at_most is :matched(_) } else { at_most is :mismatched(_) }
}

test "a span counts once, even if it's supplied twice or fills a required role" {
  two = op("checkout").containing_exactly(2, op("charge"))
  expect verdict_on(two_charges(), two) is :matched(found) and found.filled.size == 1
  expect verdict_on(two_charges() + [span("charge A", "checkout", 30, 40)], two) is :matched(_)
  expect verdict_on(two_charges(), two.containing(op("charge"))) is :matched(_)
}

test "a negative bound, or a least above the most, is refused" {
  expect charges(2, 1) fails :bad_bounds(Bounds { least: 2, most: some(1) })
  expect charges(-1, 1) fails :bad_bounds(_)
  expect op("checkout").containing_at_most(-1, op("charge")) fails :bad_bounds(_)
  expect op("checkout").containing_at_least(-1, op("charge")) fails :bad_bounds(_)
  expect op("checkout").containing_exactly(-1, op("charge")) fails :bad_bounds(_)
}

test "a timing narrows what's counted, for whichever choice of spans meets the count" {
  expect verdict_on(early_charge(), after_reserve(charges(1, 1))) is :matched(_)
  expect verdict_on(early_charge(), after_reserve(charges(2, 2))) is :mismatched(_)

  spans = early_charge() + [span("reserve 2", "checkout", 2, 8)]
  (count, reserve) = each((1, "reserve"), (2, "reserve 2"))
  expect verdict_on(spans, after_reserve(charges(count, count))) is :matched(found)
    and found.span("reserve")?.id == reserve
}

test "a timing can't relate a counted part to another clause" {
  expect charges(1, 1)
    .without(op("refund"))
    .where_before("charge", "refund") fails :separate_clauses("charge", "refund")
}

test "a count lies between the spans that certainly match and those that may" {
  at_least = each(1, 3)
  pattern = after_reserve(op("checkout").containing_at_least(at_least, op("charge")))
  verdict = verdict_on(remote_charge(), pattern)
  expect if at_least == 1 { verdict is :matched(_) } else { verdict is :mismatched(_) }
  expect verdict_on(remote_charge(), after_reserve(charges(0, 2))) is :matched(_)
  expect verdict_on(remote_charge(), after_reserve(charges(0, 0))) is :mismatched(_)

  shortfall = uncertainty(remote_charge(), after_reserve(charges(1, 1)))
  [:maybe_miscounted(tally)] = shortfall.doubts else panic("expected one count")
  expect ids_of(tally.certain) == ["charge B"] and ids_of(tally.possible) == ["charge A"]
  expect shortfall.reasons() == [
    "in doubt: checkout (span checkout on web) should contain exactly 1 of charge after reserve: "
      + "found 1 (span charge B on web) for certain, and possibly 1 (span charge A on pay) besides",
  ]
}

test "while a parent is missing, only a lower bound can be met, and too few is only a doubt" {
  (spans, checkout) = (with_lost_parent(two_charges()), op("checkout"))
  expect verdict_on(spans, checkout.containing_at_least(2, op("charge"))) is :matched(_)

  for pattern in [charges(2, 2), checkout.containing_at_least(3, op("charge"))] {
    shortfall = uncertainty(spans, pattern)
    expect shortfall.blockers.is_empty()
    expect shortfall.doubts is [:maybe_miscounted(_), :missing_parents(["lost"])]
  }

  too_many = uncertainty(spans, checkout.containing_at_most(1, op("charge")))
  expect too_many.blockers is [:miscounted(_)] and too_many.doubts == [:missing_parents(["lost"])]

  hidden = checkout.containing_at_least(0, op("charge").containing_at_most(5, op("query")))
  expect uncertainty(spans, hidden).doubts == [:missing_parents(["lost"])]
}

test "counts nest, and two counted spans may rest on the same span below them" {
  (job, retry, log) = (op("job"), op("retry"), op("log"))
  expect verdict_on(nested_retries(), job.containing_exactly(2, retry.containing(log)))
    is :matched(_)
  expect verdict_on(nested_retries(), job.without(retry.containing_at_least(3, log))) is :matched(_)
  expect verdict_on(nested_retries(), job.without(retry.containing_at_least(2, log)))
    is :mismatched(_)
  expect verdict_on(nested_retries(), job.containing_exactly(1, retry.without(retry)))
    is :matched(_)
}

test "a count is only reported once the required roles are filled" {
  expect mismatch(two_charges(), charges(1, 1).containing(op("ship"))).blockers is [:absent(_)]
  expect mismatch(two_charges(), charges(1, 1).without(op("reserve"))).blockers
    is [:miscounted(_), :forbidden(_)]
}

test "a count's words give its bounds, and ten spans at most" {
  ten = List.filled_by(10, n => "span query {n} on web").join(", ")
  (count, least, most, words) = each(
    (0, 2, 3, "between 2 and 3 of query: found none"),
    (10, 0, 5, "at most 5 of query: found 10 ({ten})"),
    (1011, 1000, 1000, "exactly 1,000 of query: found 1,011 ({ten}, and 1,001 more)"),
  )

  shortfall =
    mismatch(job_of(count, "query"), op("job").containing_between(least, most, op("query")))
  expect shortfall.reasons() == ["blocked: job (span job on web) should contain {words}"]
  expect shortfall.blockers is [:miscounted(tally)] and tally.certain.size == count
}

// The only charge fails, and starts before the reserve ends.
fn declined_during_reserve() -> List<Span> {
  [
    span("checkout", "", 0, 100),
    span("reserve", "checkout", 10, 30),
    Span { ..span("charge", "checkout", 20, 25), attributes: [("status", "error")] },
  ]
}

fn one_of(part: Pattern) -> Pattern { op("checkout").containing_exactly(1, part) }

test "a count's words show the timing that narrows it, whether it's broken or in doubt" {
  wanted = "checkout (span checkout on web) should contain exactly 1 of charge after reserve"
  expect mismatch(declined_during_reserve(), after_reserve(charges(1, 1))).reasons()
    == ["blocked: {wanted}: found none"]

  remote = declined_during_reserve()[..2] + [span("charge", "checkout", 5020, 5025, "pay")]
  expect uncertainty(remote, after_reserve(charges(1, 1))).reasons()
    == ["in doubt: {wanted}: found none for certain, and possibly 1 (span charge on pay) besides"]
}

test "a count's words show its attributes, its machine and that it has parts" {
  charge = op("charge")
  (pattern, words) = each(
    (one_of(charge.with_attribute("status", "ok")), `1 of charge with status = "ok": found none`),
    (one_of(charge.on("pay")), "1 of charge on pay: found none"),
    (one_of(charge.containing(op("log"))), "1 of charge with parts of its own: found none"),
    (charges(2, 2), "2 of charge: found 1 (span charge on web)"),
  )

  expect mismatch(declined_during_reserve(), pattern).reasons()
    == ["blocked: checkout (span checkout on web) should contain exactly {words}"]
}

test "a count's words show each of several conditions, and the timings of its parts" {
  part = op("charge").on("web").containing_in_order([op("check"), op("log")])
  pattern = after_reserve(one_of(part))
    .where_overlapping("checkout", "charge")
    .where_before("reserve", "log")

  expect mismatch(declined_during_reserve(), pattern).reasons() == [
    "blocked: checkout (span checkout on web) should contain exactly 1 of charge on web, "
      + "after reserve, overlapping checkout, "
      + "with parts of its own (check before log, reserve before log): found none",
  ]
}
