import ./core/helpers { span }
import ./tests/recordings { mismatch, uncertainty, verdict_on }

fn checkout_spans() -> List<Span> {
  [
    span("request", "", 0, 120),
    span("checkout", "request", 5, 110),
    span("lookup 1", "checkout", 10, 30),
    span("lookup 2", "checkout", 12, 25),
    span("retry", "checkout", 35, 60),
    span("reserve", "retry", 40, 55),
    span("log", "checkout", 56, 58),
    span("charge", "checkout", 70, 100),
  ]
}

fn ids(found: Match) -> List<Text> { found.filled.map(filled => filled.span.id) }

fn matched_ids(spans: [Span], pattern: Pattern) -> List<Text> {
  :matched(found) = verdict_on(spans, pattern) else panic("expected a match")
  ids(found)
}

test "descendants are found at any depth, among unrelated work" {
  pattern = op("checkout").containing(op("charge").named("payment")).containing(op("reserve"))
  :matched(found) = verdict_on(checkout_spans(), pattern) else panic("expected a match")
  expect ids(found) == ["checkout", "charge", "reserve"]
  expect found.span("payment")?.start == 70 and found.span("charge") is none
}

test "a span outside the parent doesn't count" {
  shortfall =
    mismatch(checkout_spans(), op("checkout").containing(op("retry").containing(op("log"))))
  expect ids(shortfall.partial) == ["checkout", "retry"]
  expect shortfall.blockers is [:absent(vacancy)]
    and vacancy.role == "log"
    and vacancy.under?.role == "retry"
}

test "with no span for the root, the partial match is empty" {
  shortfall = mismatch([], op("checkout"))
  expect shortfall.partial.filled.is_empty()
  expect shortfall.blockers == [:absent(Vacancy { role: "checkout", under: none })]
}

test "no span fills two roles" {
  two = op("checkout").containing(op("lookup")).containing(op("lookup"))
  expect matched_ids(checkout_spans(), two) == ["checkout", "lookup 1", "lookup 2"]
  expect mismatch(checkout_spans(), two.containing(op("lookup"))).blockers is [:all_taken(_)]
  expect mismatch(checkout_spans(), op("log").containing(op("log"))).blockers is [:absent(_)]
}

test "a name that roles share gives the first of their spans" {
  found =
    assert_match(CallTree(checkout_spans()), op("checkout").containing(op("log").named("checkout")))
  expect found.span("checkout")?.id == "checkout"
}

test "a loose role gives up the span that a stricter one needs" {
  spans = [
    span("job", "", 0, 9),
    Span { ..span("query 1", "job", 1, 2), attributes: [("rows", "3"), ("table", "stock")] },
    span("query 2", "job", 3, 4, "db"),
    Span { ..span("query 3", "job", 5, 6), attributes: [("table", "users")] },
  ]

  pattern = op("job")
    .containing(any_op())
    .containing(op("query").on("db"))
    .containing(op("query").with_attribute("table", "stock"))

  expect matched_ids(spans, pattern) == ["job", "query 3", "query 2", "query 1"]
}

fn query(number: Int, take attributes: List<(Text, Text)>) -> Span {
  Span { ..span("query {number}", "job", number, number + 1), attributes }
}

test "a span needs all of a role's attributes, each with the right value" {
  pattern = op("query").with_attribute("table", "stock").with_attribute("mode", "write")
  near_misses = [
    span("job", "", 0, 9),
    query(1, [("table", "stock")]),
    query(2, [("mode", "write")]),
    query(3, [("table", "stock"), ("mode", "read")]),
    query(4, [("table", "write"), ("mode", "stock")]),
  ]

  expect mismatch(near_misses, pattern).blockers is [:absent(_)]
  wanted = query(5, [("mode", "write"), ("rows", "3"), ("table", "stock")])
  expect matched_ids(near_misses + [wanted], pattern) == ["query 5"]
}

test "roles that differ only in an attribute are filled in either order of time" {
  spans = [span("job", "", 0, 9), query(1, [("table", "a")]), query(2, [("table", "b")])]
  (a, b) = (op("query").with_attribute("table", "a"), op("query").with_attribute("table", "b"))
  expect matched_ids(spans, op("job").containing(a).containing(b)) == ["job", "query 1", "query 2"]
  expect matched_ids(spans, op("job").containing(b).containing(a)) == ["job", "query 2", "query 1"]
}

test "the partial match is the deepest, and not the first" {
  spans = [span("job 1", "", 0, 9), span("job 2", "", 10, 19), span("read", "job 2", 11, 12)]
  pattern = op("job").containing(op("read")).containing(op("write"))
  expect ids(mismatch(spans, pattern).partial) == ["job 2", "read"]
}

test "a required span isn't called absent while a parent is missing" {
  spans = checkout_spans().filter(kept => kept.id != "retry")
  shortfall = uncertainty(spans, op("checkout").containing(op("reserve")))
  expect shortfall.blockers is [:absent(_)] and shortfall.doubts == [:missing_parents(["retry"])]
  expect matched_ids(spans, op("checkout").containing(op("charge"))) == ["checkout", "charge"]
}

test "stock is reserved before the charge, and two lookups run in parallel" {
  pattern = op("checkout")
    .containing_in_order([op("reserve"), op("charge")])
    .containing_in_parallel([op("lookup"), op("lookup")])

  found = matched_ids(checkout_spans(), pattern)
  expect found == ["checkout", "reserve", "charge", "lookup 1", "lookup 2"]
}

test "a relation that's plainly broken blocks the match, and names both spans" {
  backward = op("checkout").containing_in_order([op("charge"), op("reserve")])
  shortfall = mismatch(checkout_spans(), backward)
  expect ids(shortfall.partial) == ["checkout", "charge"]
  [:mistimed(broken)] = shortfall.blockers else panic("expected one mistimed pair")
  expect broken.first.span.id == "charge" and broken.second.span.id == "reserve"

  together = op("checkout").containing_in_parallel([op("charge"), op("reserve")])
  expect mismatch(checkout_spans(), together).blockers is [:mistimed(_)]
}

test "each relation that the next span breaks is a blocker, and a reason" {
  pattern = op("checkout").containing_in_order([op("reserve"), op("charge"), op("lookup")])
  shortfall = mismatch(checkout_spans(), pattern)
  expect shortfall.blockers is [:mistimed(_), :mistimed(_)] and shortfall.reasons().size == 2
}

test "roles at different depths are related by name" {
  pattern = op("checkout").containing(op("retry").containing(op("reserve"))).containing(op("log"))
  expect verdict_on(checkout_spans(), pattern.where_before("reserve", "log")) is :matched(_)
  expect verdict_on(checkout_spans(), pattern.where_overlapping("log", "retry")) is :matched(_)
  expect verdict_on(checkout_spans(), pattern.where_before("retry", "log")) is :mismatched(_)
}

test "a relation has to name two different roles, each without ambiguity" {
  pattern = op("job").containing(op("read")).containing(op("write")).containing(op("write"))
  expect pattern.where_before("read", "sync") fails :unknown_role("sync")
  expect pattern.where_before("read", "write") fails :ambiguous_role("write")
  expect pattern.where_overlapping("read", "read") fails :same_role("read")
}

// Each service's clock is only known to within the slack in the call to it.
fn remote_spans(charge_call_start: Int) -> List<Span> {
  [
    span("checkout", "", 0, 100),
    span("call 1", "checkout", 10, 40),
    span("reserve", "call 1", 5015, 5035, "stock"),
    span("call 2", "checkout", charge_call_start, charge_call_start + 30),
    span("charge", "call 2", -900, -880, "bank"),
  ]
}

test "the order is judged by the bounds on the clocks, and not by the recorded times" {
  pattern = op("checkout").containing_in_order([op("reserve"), op("charge")])
  expect verdict_on(remote_spans(40), pattern) is :matched(_)
  expect verdict_on(remote_spans(39), pattern) is :uncertain(_)
  expect verdict_on(remote_spans(20), pattern) is :uncertain(_)
  expect verdict_on(remote_spans(19), pattern) is :mismatched(_)

  shortfall = uncertainty(remote_spans(39), pattern)
  expect ids(shortfall.partial) == ["checkout", "reserve", "charge"]
  expect shortfall.blockers.is_empty()
  [:timing(open)] = shortfall.doubts else panic("expected one doubt")
  expect open.skew == Skew { least: -5954, most: -5934 }
}

test "a certain match is preferred to an earlier, uncertain one" {
  spans = remote_spans(39) + [span("charge 2", "checkout", 80, 90)]
  pattern = op("checkout").containing_in_order([op("reserve"), op("charge")])
  expect matched_ids(spans, pattern) == ["checkout", "reserve", "charge 2"]
}

const ms = 1_000_000

test "a timing that rounding could reverse is uncertain, if the tolerance allows for it" {
  // The read really ran from 1.0 to 5.9 ms, and the write from 5.1 to 9.0 ms.
  spans = [
    span("job", "", 0, 10 * ms),
    span("read", "job", 1 * ms, 5 * ms),
    span("write", "job", 5 * ms, 9 * ms),
  ]

  (tree, parts) = (CallTree(spans, tolerance: 1ms), [op("read"), op("write")])
  expect check(tree, op("job").containing_in_order(parts)) is :uncertain(_)
  expect check(tree, op("job").containing_in_parallel(parts)) is :uncertain(_)

  never_at_once =
    op("job").containing(op("read")).without(op("write")).where_overlapping("read", "write")

  expect check(tree, never_at_once) is :uncertain(_)
}

test "two spans that were rounded to the same instant may have been in any relation" {
  spans = [span("job", "", 0, 9 * ms), span("read", "job", ms, ms), span("write", "job", ms, ms)]
  (tree, parts) = (CallTree(spans, tolerance: 1ms), [op("read"), op("write")])
  expect check(tree, op("job").containing_in_order(parts)) is :uncertain(_)
  expect check(tree, op("job").containing_in_parallel(parts)) is :uncertain(_)
}

test "a tolerance loosens the bounds on the clocks" {
  remote = op("checkout").containing_in_order([op("reserve"), op("charge")])
  expect check(CallTree(remote_spans(40), tolerance: 1us), remote) is :uncertain(_)
}

test "a loosely bounded step doesn't hide that the steps around it are reversed" {
  spans = [
    span("job", "", 0, 100),
    span("last", "job", 10, 20),
    span("middle", "job", 0, 1, "db"),
    span("first", "job", 50, 60),
  ]

  pattern = op("job").containing_in_order([op("first"), op("middle"), op("last")])
  shortfall = mismatch(spans, pattern)
  expect shortfall.blockers is [:mistimed(_)] and shortfall.doubts is [:timing(_)]
}

test "a forbidden descendant blocks the match, but one elsewhere doesn't" {
  pattern = op("checkout").without(op("refund")).containing(op("charge"))
  elsewhere = checkout_spans() + [span("refund", "request", 111, 115)]
  expect matched_ids(elsewhere, pattern) == ["checkout", "charge"]

  shortfall = mismatch(checkout_spans() + [span("refund", "retry", 56, 59)], pattern)
  expect ids(shortfall.partial) == ["checkout", "charge"]
  [:forbidden(seen)] = shortfall.blockers else panic("expected one sighting")
  expect ids(seen.found) == ["refund"] and seen.under.span.id == "checkout"
}

test "every forbidden part that was found is a blocker" {
  pattern = op("checkout").without(op("retry")).without(op("refund")).without(op("log"))
  [:forbidden(first), :forbidden(second)] =
    mismatch(checkout_spans(), pattern).blockers else panic("expected two sightings")

  expect ids(first.found) == ["retry"] and ids(second.found) == ["log"]
}

test "a forbidden span can't hide by filling a required role" {
  spans = [
    span("job", "", 0, 9),
    Span { ..span("query", "job", 1, 2), attributes: [("error", "1")] },
  ]
  pattern = op("job").containing(op("query")).without(any_op().with_attribute("error", "1"))
  expect mismatch(spans, pattern).blockers is [:forbidden(_)]
}

test "nothing is ruled out while a parent is missing" {
  spans = checkout_spans() + [span("log 2", "lost", 500, 501)]
  shortfall = uncertainty(spans, op("checkout").without(op("refund")))
  expect shortfall.blockers.is_empty() and shortfall.doubts == [:missing_parents(["lost"])]

  // The lost spans could include another checkout, with no retry.
  expect uncertainty(spans, op("checkout").without(op("retry"))).blockers is [:forbidden(_)]
}

test "a timing narrows what's forbidden" {
  pattern =
    op("checkout").containing(op("reserve")).without(op("charge")).where_before("charge", "reserve")

  expect verdict_on(remote_spans(40), pattern) is :matched(_)
  expect verdict_on(remote_spans(40) + [span("charge 0", "checkout", 1, 9)], pattern)
    is :mismatched(_)

  shortfall = uncertainty(remote_spans(40) + [span("charge 0", "checkout", 1, 15)], pattern)
  expect shortfall.doubts is [:maybe_forbidden(_), :timing(_)]
}

test "a forbidden part may be a whole pattern" {
  no_parallel_lookups =
    op("request").without(op("checkout").containing_in_parallel([op("lookup"), op("lookup")]))

  expect verdict_on(checkout_spans(), no_parallel_lookups) is :mismatched(_)
  one_lookup = checkout_spans().filter(kept => kept.id != "lookup 2")
  expect verdict_on(one_lookup, no_parallel_lookups) is :matched(_)
}

test "forbidding the lack of something says that it always happens" {
  every_retry_reserves = op("checkout").without(op("retry").without(op("reserve")))
  expect verdict_on(checkout_spans(), every_retry_reserves) is :matched(_)
  idle_retry = checkout_spans() + [span("retry 2", "checkout", 61, 62)]
  expect verdict_on(idle_retry, every_retry_reserves) is :mismatched(_)
}

test "a doubt is reported from a forbidden part inside another" {
  // Every batch has an operation that reserves before it charges.
  in_order = any_op().containing_in_order([op("reserve"), op("charge")])
  pattern = op("request").without(op("batch").without(in_order))
  spans = [span("request", "", 0, 100), span("batch", "request", 0, 100)]
    + remote_spans(39).map(inner => Span { ..inner, parent: inner.parent else "batch" })

  [:maybe_forbidden(outer), :maybe_forbidden(inner), :timing(open)] =
    uncertainty(spans, pattern).doubts else panic("expected two sightings and their cause")

  expect ids(outer.found) == ["batch"] and ids(inner.found) == ["checkout", "reserve", "charge"]
  expect open.first.span.id == "reserve" and open.second.span.id == "charge"
}

test "roles in separate forbidden parts can't be compared" {
  pattern = op("job").without(op("read")).without(op("write"))
  expect pattern.where_before("read", "write") fails :separately_forbidden("read", "write")

  nested = op("job").without(op("retry").without(op("read"))).without(op("write"))
  expect nested.where_before("read", "write") fails :separately_forbidden("read", "write")
  expect nested.where_before("write", "read") fails :separately_forbidden("write", "read")
  expect nested.where_before("read", "retry") succeeds
}

test "an assertion fails unless the match is certain" {
  pattern = op("checkout").containing_in_order([op("reserve"), op("charge")])
  expect assert_match(CallTree(remote_spans(40)), pattern).span("charge")?.machine == "bank"
  expect assert_match(CallTree(remote_spans(39)), pattern) fails NoMatch {
    verdict: :uncertain(_),
    ..,
  }

  expect assert_match(CallTree(remote_spans(19)), pattern) fails NoMatch {
    verdict: :mismatched(_),
    ..,
  }

  expect assert_match(CallTree([]), pattern) fails NoMatch {
    reasons: ["blocked: found no span for checkout"],
    ..,
  }
}

test "an assertion that something never happened fails while a parent is missing" {
  tree = CallTree(checkout_spans() + [span("log 2", "lost", 500, 501)])
  expect assert_match(tree, op("checkout").without(op("refund"))) fails NoMatch {
    reasons: ["in doubt: spans were lost, including lost"],
    verdict: :uncertain(_),
  }

  expect assert_match(tree, op("checkout").containing(op("charge"))) succeeds
}

fn last_line(spans: [Span], pattern: Pattern) -> Text {
  "{verdict_on(spans, pattern)}".cut_last('\n').1 else panic("expected several lines")
}

test "each blocker is put into words" {
  spans = [span("job", "", 0, 9), span("read 1", "job", 1, 2), span("write 1", "job", 3, 4)]
  expect last_line(spans, op("sync")) == "  blocked: found no span for sync"
  expect last_line(spans, op("job").containing(op("read")).containing(op("read")))
    == "  blocked: every span found for read under job (span job on web) fills another role"
  expect last_line(spans, op("job").containing_in_order([op("write"), op("read")]))
    == "  blocked: write (span write 1 on web) doesn't end before read (span read 1 on web) starts"
  expect last_line(spans, op("job").without(op("write")))
    == "  blocked: job (span job on web) contains the forbidden write (span write 1 on web)"
}

test "each doubt is put into words" {
  spans = [
    span("job", "", 0, 9),
    span("read", "job", 1, 2),
    Span { ..span("write", "job", 3, 4, "db"), is_detached: true },
    span("log", "x7", 5, 6),
    span("log 2", "x8", 5, 6),
  ]

  pattern = op("job").containing(op("read")).without(op("write")).where_overlapping("read", "write")
  expect "{verdict_on(spans, pattern)}".lines() == [
    "uncertain",
    "  job (span job on web)",
    "  read (span read on web)",
    "  in doubt: job (span job on web) may contain the forbidden write (span write on db)",
    "  in doubt: read (span read on web) may or may not overlap write (span write on db), "
      + "as the clock of db minus that of web is at most 3 ns",
    "  in doubt: spans were lost, including x7, x8",
  ]
}

test "a bound on the clocks is put into words, in the largest unit that loses nothing" {
  (start, amount) = each((7, "7 ns"), (7000, "7 us"), (7_001_000, "7001 us"), (7_000_000, "7 ms"))
  spans = [
    span("job", "", 0, 9),
    Span { ..span("write", "job", start, start + 1, "db"), is_detached: true },
  ]
  pattern = op("job").containing(op("write"))
  expect last_line(spans, pattern.where_overlapping("job", "write"))
    .ends_with("the clock of db minus that of web is at most {amount}")
  expect last_line(spans, pattern.where_overlapping("write", "job"))
    .ends_with("the clock of web minus that of db is at least -{amount}")
}

test "a doubt names the tolerance, and only speaks of two clocks if there are two" {
  spans = [
    span("job", "", 0, 9 * ms),
    span("read", "job", 1 * ms, 5 * ms),
    span("write", "job", 5 * ms, 9 * ms),
    span("query", "write", 5 * ms, 9 * ms, "db"),
  ]

  tree = CallTree(spans, tolerance: 1ms)
  expect "{check(tree, op("job").containing_in_order([op("read"), op("write")]))}".ends_with(
    "starts, as times may be off by 1 ms"
  )
  expect "{check(tree, op("job").containing_in_order([op("read"), op("query")]))}".ends_with(
    "minus that of web is between -1 ms and 1 ms, and times may be off by 1 ms"
  )
}
