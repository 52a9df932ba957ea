# calltree

This package lets an integration test check how a request ran, and not only what it returned. A test
can show that a checkout reserved stock before it charged, that two lookups ran in parallel, or that
nothing was refunded.

You supply *spans*, which are timed records of operations, each with a link to its parent. You also
write a *pattern*, which says what should have happened. The package rebuilds the call tree and
searches it for a match, ignoring unrelated work. Machines' clocks disagree, so it works out how far
apart they can be, from the rule that a child runs inside its parent. If that leaves an order open,
it tells you that the answer is uncertain.

## A first test
In your own Stet project, add the package:

    stet add PATH/TO/THIS/FOLDER tools/calltree

Save this as tests/checkout.tests, and run `stet test`. A real test would get its spans from your
tracer.

```stet
import tools/calltree { CallTree, Span, assert_match, op }

test "checkout reserves stock before it charges, and does its lookups in parallel" {
  tree = CallTree([
    Span { id: "1", name: "checkout", machine: "web", start: 0, end: 100 },
    Span { id: "2", parent: "1", name: "lookup", machine: "web", start: 2, end: 14 },
    Span { id: "3", parent: "1", name: "lookup", machine: "web", start: 3, end: 12 },
    Span { id: "4", parent: "1", name: "call stock", machine: "web", start: 20, end: 50 },
    // This machine's clock is about 5000 ahead.
    Span { id: "5", parent: "4", name: "reserve", machine: "stock", start: 5022, end: 5046 },
    Span { id: "6", parent: "1", name: "charge", machine: "web", start: 60, end: 90 },
  ])

  pattern = op("checkout")
    .containing_in_order([op("reserve"), op("charge")])
    .containing_in_parallel([op("lookup"), op("lookup")])
    .without(op("refund"))

  found = assert_match(tree, pattern)
  expect found.span("reserve")?.id == "5"
}
```

That test passes. If you change the charge's start to 21, it fails, and gives this reason:

    blocked: reserve (span 5 on stock) doesn't end before charge (span 6 on web) starts

To see each kind of verdict, run `stet run demo/main.stet` in this package's folder. Before you rely
on a test of your own, read [When a test passes unexpectedly](#when-a-test-passes-unexpectedly).

## Spans
A span's times are nanoseconds on its own machine's clock, and a root has no `parent`. A span may
also have `attributes`, as in `[("status", "ok")]`. Spans may come in any order, and from several
traces. Collect all of them before you check. Two settings are easy to forget:

- Set `is_detached: true` on work that its parent didn't wait for. It then only has to start after
  its parent does.
- Give a tolerance whenever clocks round or drift, as in `CallTree(spans, tolerance: 1ms)`. Make it
  at least the rounding step plus the drift over the whole recording.

`CallTree(spans)` fails with a `SpanError` if the spans can't form a tree. It also fails if no clock
errors would put every child inside its parent, which usually means that one of those settings is
needed.

## Patterns
Each `op` in a pattern is a *role*, for one span to fill. The first role may be filled at any depth.

| Call | What it asks for |
|-|-|
| `op(name)`, `any_op()` | A span with this name, or with any name |
| `.on(machine)`, `.with_attribute(key, value)` | That it's from this machine, or has this attribute |
| `.named(role)` | Nothing more. It renames the role, which otherwise has the operation's name |
| `.containing(part)` | A descendant, at any depth, that matches `part` |
| `.containing_in_order(parts)` | A descendant for each part, each ending before the later ones start |
| `.containing_in_parallel(parts)` | A descendant for each part, each overlapping all the others |
| `.without(part)` | No descendant that matches `part` |
| `.containing_exactly(n, part)`, `.containing_at_least(n, part)`, `.containing_at_most(n, part)`, `.containing_between(least, most, part)` | That many descendants, at any depth, that match `part`. The bounds are inclusive |
| `.where_every(part)` | That each descendant which fits the first role of `part` matches all of it. That holds if none fits |
| `.where_before(a, b)`, `.where_overlapping(a, b)` | A timing between two roles at any depth, by name |

A count fails with a `PatternError` if a bound is negative, or the least is above the most.

A required role only needs *some* span. To speak of all of a span's descendants, forbid them, count
them or use `where_every`. Those three kinds of part are called *clauses*. They nest in one another
freely, and a timing may cross into them. It narrows what's forbidden or counted, and an "every"
asks it of each span.

```stet
// At most 50 queries.
op("checkout").containing_at_most(50, op("query"))

// Exactly one charge comes after the reservation. There may be others before it.
reserving = op("checkout").containing(op("reserve"))
reserving.containing_exactly(1, op("charge")).where_before("reserve", "charge")

// Every charge comes after the reservation.
reserving.where_every(op("charge")).where_before("reserve", "charge")

// Every retry logs something.
op("checkout").where_every(op("retry").containing(op("log")))

// No checkout in the request runs two writes at once.
op("request").without(op("checkout").containing_in_parallel([op("write"), op("write")]))
```

## Verdicts
`assert_match` fails unless the match is certain. `check(tree, pattern)` returns the `Verdict`,
which can be printed or taken apart:

| Case | What it means |
|-|-|
| `:matched(found)` | The spans match, whatever the clocks' errors are. `found.filled` has each role's span |
| `:uncertain(shortfall)` | Clock error or a missing parent leaves the answer open. See `shortfall.doubts` |
| `:mismatched(shortfall)` | No parent is missing, and no clock errors would give a match. See `shortfall.blockers` |

`shortfall.partial` is the deepest partial match. It fills as many of the required roles as can be
filled, in the order that they're written, with no timing between them plainly broken. A printed
verdict shows it above the reasons:

    mismatched
      checkout (span 1 on web)
      reserve (span 5 on stock)
      blocked: reserve (span 5 on stock) doesn't end before charge (span 6 on web) starts

## When a test passes unexpectedly
Each of these follows from the rules, but may not be what a test's author meant.

**The pattern may ask for less than it seems to.**

- One good checkout hides a bad one, since `assert_match` only needs one match. `assert_all_match`
  tries them all.
- A required role only needs some span. "A reserve and then a charge" passes even if there was also
  a charge before the reserve.
- A timed clause only has to hold for one choice of the required span. Given a charge, a refund and
  another charge, "a charge with no refund after it" is matched by the second charge.
- An attribute on an "every" narrows it, and isn't asked of each span. The same goes for a machine.
  `where_every(op("charge").with_attribute("status", "ok"))` passes when the only charge failed. To
  rule that out, write `without(op("charge").with_attribute("status", "error"))`.
- A misspelled name in a forbidden part or an "every" passes, since no span fits it. So does one in
  a count that allows zero. `without(op("Refund"))` passes on a checkout that has a `refund`.
- Two counted spans may rest on the same span below them, since each is judged by itself. If a retry
  has another retry, which has the only log, then "exactly two retries with a log" passes, and so
  does "every retry logs something".
- Two instants at the same time pass "never before". With a reserve and a charge that both run from
  10 to 10, "no charge before the reserve" passes, though nothing shows which came first. Asking for
  the two in order fails.

**The spans may not show what happened.**

- A forgotten `is_detached` can be taken for clock error. If a queued reserve ran on another machine
  after the charge, it's taken to have run inside the enqueue that's its parent. "A reserve and then
  a charge" then passes, and nothing warns you.
- Rounded times pass as exact unless you give a tolerance. If the clocks vary by more than you said,
  a verdict can be wrong, even though the spans were accepted.
- A lost span that had no children leaves no sign. So `without(op("refund"))` passes if the refund
  was lost.
- Noise under a lost span isn't left out. If the span between a probe and its checkout is lost,
  `assert_match` can pass on that checkout with "probe" left out.

## The whole recording
`check` is content with one match. `check_all(tree, pattern)` tries the pattern on every span that
fits its first role, at any depth, and `assert_all_match` fails unless they all certainly match.
Both return a `Survey`, whose `trials` have each span's own verdict. Its `outcome` is the first of
these that applies:

| Outcome | When |
|-|-|
| `:uncertain` | A parent is missing. See `survey.missing_parents` |
| `:mismatched` | A span is mismatched, or none fits, so that a misspelled name can't pass |
| `:uncertain` | A span is uncertain |
| `:matched` | Otherwise |

In words, it only spells out the spans that didn't match:

    mismatched
      tried 3 spans for checkout, of which 2 matched
      checkout (span 7 on web) is mismatched
        blocked: checkout (span 7 on web) should contain exactly 1 of charge: found none

## Leaving out noise
`tree.leaving_out(names)` returns a tree without the spans that have one of those names, or any of
their descendants, detached or not. Check it or assert on it like any other. The first tree is
unchanged.

```stet
// The audit logger runs queries of its own, and the health probe makes a dummy checkout.
quiet = tree.leaving_out(["audit", "probe"])
assert_all_match(quiet, op("checkout").containing_between(1, 50, op("query")))
```

Names match exactly, and one that no span has is fine. Leaving out one list and then another is the
same as leaving out both. What's left out still bounds the clocks, so no timing changes.

A missing parent stays missing, even if only noise named it. A span whose parent is missing can't be
traced to the noise that it may have run under, so it stays unless it has one of the names, and
`check` may match it. `assert_all_match` never passes while a parent is missing.

## Clocks and tolerance
Without a tolerance, each clock's error is taken to be constant. `CallTree(spans, tolerance: 1ms)`
says that it may vary by up to 1 ms from one reading to another. A child may then stick out of its
parent by that much. A timing that the tolerance could reverse is uncertain, even on one machine. So
spans that were recorded in whole milliseconds as 1 to 5 and 5 to 9 aren't matched as in order,
since they may have run from 1.0 to 5.9 and from 5.1 to 9.0.

Being accepted doesn't show that the tolerance is large enough. It's allowed for between each child
and its parent, so a deep descendant may stick out of its ancestor by several tolerances and still
be accepted.

`tree.clock_skew("web", "stock")` gives the bounds on how far the second clock is ahead.

## Reading the reasons
A count lies between the spans that certainly match and those that may. It's met if that whole range
is within its bounds, broken if none of it is, and otherwise uncertain. Its reason is a `Tally`,
with the span that it's under, its bounds, and both lists of spans. Its words show whatever narrows
it, which is any machine, attribute or timing, and whether the counted role has parts of its own:

    blocked: checkout (span 1 on web) should contain exactly 1 of charge after reserve: found none

An "every" is met if each span certainly matches, broken if one certainly doesn't, and otherwise
uncertain. Its reason is a `Lapses`, with each span that fails or is in doubt, and that span's own
verdict.

A line about all the spans that fit a role shows the role's machine, and then its attributes in the
order that you gave them. That goes for a role that isn't filled, an "every" and a check of the
whole recording. A mention of one span, such as "charge (span 3 on web)", doesn't show them.

    blocked: found no span for charge on pay, with status = "ok" under checkout (span 1 on web)

In a `Vacancy`, a `Lapses` or a `Survey`, `role` is the name by itself. `narrowing` has the
`machine` and `attributes`, or is none if the role has neither.

## Speed
Building a tree of 100,000 spans takes about 0.1 s, leaving operations out of it about 10 ms, and
checking an ordinary pattern against it about 20 ms. Giving each of those spans its own reasons
takes about 0.3 s. Each of these takes about half a second or less, whichever task made which span:

- A check can show that no two of 100,000 writes ran at once, or find the two that did.
- It can do the same for a few parallel parts of different kinds, in whatever order they're listed.
- It can show that a fan-out never ran one read more than its machines allow, at once or in order,
  with up to 100 machines and a few thousand reads.
- It can match a sequence of up to 1,000 steps, on up to 100,000 spans.

The problem is NP-complete, so some patterns cost much more, above all when they don't match, and a
check has no time limit.

- Many parallel parts are slow on a large trace. Finding the one moment when 32 of 100,000 reads ran
  at once takes 15 s. The partial match for 11 reads at once, among 100,000 on ten machines, takes
  3 s.
- Overlaps among hundreds of machines can cost the spans times the machines. Showing that no three
  of 100,000 writes on 1,000 machines ran at once takes 5 s, and finding three that did can take
  over 20 s.
- A long sequence is slow on a large trace, unless giving each step the span that ends soonest
  matches it. Time and memory then grow with the steps times the spans, and at worst with the steps
  squared. A mismatch of 100 steps on 100,000 spans takes 4 s and 200 MB. A match that needs a less
  obvious choice of spans can take minutes and gigabytes.
- A sequence's memory is quadratic in its steps, at about 120 MB for 1,000 and 470 MB for 2,000. Two
  sequences that compete for the same spans take 5 s to prepare, if each has 300 steps.
- Asking for a sequence of three or more steps many times under one parent takes exponential time,
  if the trace has nearly enough. That can be 10 s for 30 spans. Repeated pairs are usually quick.
  Large groups of parts that compete for the same spans can be exponential too, and so can one group
  on many clocks that are bounded just well enough to order some of its spans.
- A forbidden role that's timed against a required one is quadratic in the spans that fit them.
  Against two it's cubic: "no lock between a read and a write" can take 10 s with 1,000 of each.
  The same goes for a count or an "every". Counting 100,000 charges anew for each of 1,000 reserves
  that fail can take 10 s, even with a small bound.
- Time is quadratic in the depth of a recursion whose spans all fit a role, and gains about a power
  for each forbidden, counted or "every" part that's nested in another. `check_all` is like one more
  of those, and the counts that it reports there can take quadratic memory too.
- Memory is quadratic in the number of machines, at about 32 MB for 1,000. If those all call each
  other, building the tree takes several seconds.

## What's proved
The compiler proves the rules in this section. They hold for any spans and any pattern, whenever a
call returns. Two limits apply to all of them:

- A match is only proved to be right about its required roles. **That nothing forbidden happened,
  and that each count and "every" is met, is only tested,** as are the timings that involve those
  parts. That goes for both checks and both assertions.
- What's said of clocks assumes that each child really ran inside its parent, as far as
  `is_detached` asks, and that no clock rounded or drifted by more than your tolerance, which is
  zero unless you give one. A clock may be off by up to 292 years.

The rules are:

- **A match fills every required role correctly.** Each has one of your spans, with the name,
  machine and attributes that it asks for, and under the span of the role's parent. With more than
  twelve roles a match is first guessed, and then this rule and the next are checked on every call.
- **Clock error can't reverse a timing between required roles** that a match relies on, or that's
  blamed as `:mistimed`.
- **`clock_skew`'s bounds hold the true difference between two clocks,** rounding and drift aside.
- **Comparing two spans' times gives "uncertain" exactly when it could go either way,** for given
  bounds on their clocks and a tolerance. That's about one comparison, and not a whole verdict.
- **No span fills two roles,** in a match, in a partial match or in a forbidden part that's
  reported.
- **No span is listed twice in a count that's reported.**
- **A count is refused** exactly when a bound is negative, or the least is above the most.
- **The order in which you supply the spans doesn't matter.** You get the same tree, and so the same
  verdicts, or the same reason why they're refused.
- **A check of the whole recording tries every span that fits the first role, and no other.** Its
  outcome follows the table above. `assert_all_match` only passes if each of those spans has a match
  with itself in the first role.
- **A missing parent is always noticed, and no verdict is then a mismatch.** If the pattern has a
  `without`, an upper bound or a `where_every` anywhere in it, the verdict is uncertain, and
  `assert_match` fails. The same goes for each span's own verdict from `check_all`. The ids and
  reasons that are listed are only tested. A reason may be `:absent`, which then only says that the
  tree has no such span.
- **`leaving_out` removes just the spans with those names, and those under them.** None of those
  fills a role in a match, or is tried by a check of the whole recording. "Under" follows parent
  links, so it stops at a lost span: noise below that one stays, and can still be matched.
- **Leaving spans out changes no timing.** Comparing two spans that remain gives the same answer as
  before. The bounds on the clocks and the missing parents are the same too.

## What's only tested
The proofs would all hold of a search that never found anything. So these rules are only tested:

- A match is found whenever there is one, and so a mismatch is right. When the only match depends on
  clock error, the verdict is uncertain, and not a mismatch.
- Forbidden parts are found, or are left in doubt when their timings are.
- A count finds the right spans, each once. So when it's said to be met or broken, that's true
  whatever the clocks' errors were.
- A count's words show all that narrows it, and any other line about all the spans that fit a role
  shows its machine and attributes.
- An "every" never passes while a span that it covers fails or is in doubt. It reports just those
  spans, with true reasons.
- A partial match is the deepest, its other blockers are true, and no blocker or doubt is left out.
- A span that's left out is never counted, blamed or in a partial match. Leaving out two lists in
  turn is the same as leaving out both.
- The calls that build a pattern give it the roles, timings and bounds that they say.
- The bounds on the clocks are as tight as they can be, spans are refused just when they should be,
  and no call panics.

The tests compare verdicts with a model that tries every clock error and every choice of spans, and
with what really happened in generated runs whose clocks were skewed or drifted and whose spans
were lost. Those have up to 40 spans on three machines, with and without a tolerance, and their
patterns use every call in the table of patterns. Some have operations left out.

test/large.stet runs traces of up to 100,000 spans. test/limits.sh holds hard checks on such traces
to 2.5 seconds and about 500 MB each, in an optimized build. Only finding four writes at once is
allowed 5 seconds.

To check all of this yourself, run `stet prove --thorough` and `stet test --thorough --scripts` in
this package's folder.
