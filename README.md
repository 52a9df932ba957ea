# calltree

Assertions on call trees, for integration tests. You supply recorded spans and a pattern of nested,
ordered, overlapping and forbidden operations. The package rebuilds the tree, bounds each machine's
clock error from the rule that children run inside their parents, and searches for a match.

Add it to a Stet project with `stet add PATH/TO/THIS/FOLDER tools/calltree`.

```stet
import tools/calltree { CallTree, Span, assert_match, op }

test "checkout reserves stock before it charges, and does its lookups in parallel" {
  tree = CallTree([
    Span { id: "1", name: "checkout", machine: "web", start: 0, end: 100 },
    Span { id: "2", parent: "1", name: "lookup", machine: "web", start: 2, end: 14 },
    Span { id: "3", parent: "1", name: "lookup", machine: "web", start: 3, end: 12 },
    Span { id: "4", parent: "1", name: "call stock", machine: "web", start: 20, end: 50 },
    // This machine's clock is about 5000 ahead.
    Span { id: "5", parent: "4", name: "reserve", machine: "stock", start: 5022, end: 5046 },
    Span { id: "6", parent: "1", name: "charge", machine: "web", start: 60, end: 90 },
  ])

  pattern = op("checkout")
    .containing_in_order([op("reserve"), op("charge")])
    .containing_in_parallel([op("lookup"), op("lookup")])
    .without(op("refund"))

  found = assert_match(tree, pattern)
  expect found.span("reserve")?.id == "5"
}
```

Had the charge started at 21, the test would fail with the last of these lines as its reason. This
is how the whole verdict prints:

    mismatched
      checkout (span 1 on web)
      reserve (span 5 on stock)
      blocked: reserve (span 5 on stock) doesn't end before charge (span 6 on web) starts

demo/main.stet shows each kind of verdict. Build it with `stet build demo/main.stet -o tmp/demo`,
and run `tmp/demo`.

## Spans
Times are nanoseconds on the span's own machine, and a root has no `parent`. Spans may come in any
order, and from several traces. `CallTree(spans)` fails with a `SpanError` if they can't form a
tree, or if no clock errors would put every child inside its parent. In that case:

- Set `is_detached: true` on work that its parent didn't wait for. It then only has to start after
  its parent does.
- Give a tolerance, if clocks round or drift. A child may then stick out of its parent by that much.

Without a tolerance, each clock's error is taken to be constant. `CallTree(spans, tolerance: 1ms)`
says that it may vary by up to 1 ms from one reading to another. **Give one whenever clocks round or
drift,** even if the spans are accepted without it, and make it at least the rounding step plus the
drift over the whole recording. A timing that it could reverse is then uncertain, even on one
machine. So spans that were recorded in whole milliseconds as 1 to 5 and 5 to 9 aren't matched as in
order, since they may have run from 1.0 to 5.9 and from 5.1 to 9.0.

`tree.clock_skew("web", "stock")` gives the bounds on how far the second clock is ahead.

## Patterns
Each `op` is a *role*, for one span to fill. The root role may be filled at any depth.

| Call | What it asks for |
|-|-|
| `op(name)`, `any_op()` | A span with this name, or with any name |
| `.on(machine)`, `.with_attribute(key, value)` | That it's from this machine, or has this attribute |
| `.named(role)` | Nothing. It renames the role, which otherwise has the operation's name |
| `.containing(part)` | A descendant, at any depth, that matches `part` |
| `.containing_in_order(parts)` | A descendant for each part, each ending before the later ones start |
| `.containing_in_parallel(parts)` | A descendant for each part, each overlapping all the others |
| `.without(part)` | No descendant that matches `part` |
| `.where_before(a, b)`, `.where_overlapping(a, b)` | A timing between two roles at any depth, by name |

A required role only needs *some* span, so the example would pass if there were also an earlier
charge, or a second checkout with a refund. To speak of every span, use `without`:

```stet
// No charge ends before the reservation starts.
op("checkout").containing(op("reserve")).without(op("charge")).where_before("charge", "reserve")

// Every retry logs something.
op("checkout").without(op("retry").without(op("log")))

// No checkout in the request runs two writes at once.
op("request").without(op("checkout").containing_in_parallel([op("write"), op("write")]))
```

## Verdicts
`assert_match` fails unless the match is certain. `check(tree, pattern)` returns the `Verdict`,
which can be printed or taken apart:

| Case | What it means |
|-|-|
| `:matched(found)` | The spans match, whatever the clocks' errors are. `found.filled` has each role's span |
| `:uncertain(shortfall)` | Clock error or a missing parent leaves the answer open. See `shortfall.doubts` |
| `:mismatched(shortfall)` | No parent is missing, and no clock errors would give a match. See `shortfall.blockers` |

`shortfall.partial` is the deepest partial match. It fills as many of the required roles as can be
filled, in the order that they're written, with no timing between them plainly broken.

A lost span that had no children leaves no sign, so collect all of the spans before you check.

## Speed
Building a tree of 100,000 spans takes about 0.1 s, and checking an ordinary pattern against it
about 20 ms. The problem is NP-complete, so some patterns cost much more, above all when they don't
match, and a check has no time limit:

- Showing that no 13 of 10,000 reads on 12 machines ran at once takes several seconds.
- Asking for a sequence of three or more steps many times under one parent takes exponential time,
  if the trace has nearly enough. That can be 10 s for 30 spans. Repeated pairs are usually quick.
- A forbidden role that's timed against a required one is quadratic in the spans that fit them.
  Against two it's cubic: "no lock between a read and a write" can take 10 s with 1,000 of each.
- Time is quadratic in the depth of a recursion whose spans all fit a role, and gains about a power
  for each `without` that's nested in another.
- A mismatch of a pattern with 100 roles takes about a second, and one with 200 can take over 20 s.
- Memory is quadratic in the number of machines, at about 32 MB for 1,000. If those all call each
  other, building the tree takes several seconds.

## What's proved
These hold for any spans and any pattern, whenever a call returns. "The true clock errors" are any
errors, of up to 292 years, that vary by no more than the tolerance on each clock, and under which
every child ran inside its parent, as far as `is_detached` asks.

- **A match is one.** In what `check` or `assert_match` returns as a match, every required role has
  one of your spans, with the name, machine and attributes that it asks for. That span lies under
  the span of the role's parent, by parent links. Every timing between required roles held under the
  true clock errors. That nothing forbidden happened is only tested.
- **No span fills two roles,** in a match, in a partial match or in a forbidden part that's
  reported.
- **The order of the spans** changes neither the tree, which is all that a check sees of them, nor
  the reason why they're refused.
- **A timing that clock error could reverse is never relied on by a match, or blamed as
  `:mistimed`.** This covers the timings between required roles, and rounding or drift up to the
  tolerance. The constant part of the true errors is within the bounds that `clock_skew` gives.
- **Comparing two spans' times,** with given bounds on their clocks and a tolerance, gives
  "uncertain" exactly when errors within those could decide it either way.
- **While a parent is missing, no verdict says "never happened".** A tree lists a missing parent
  exactly when there is one, and the verdict is then never a mismatch. If `without` was used
  anywhere in the pattern, it's uncertain, and `assert_match` fails. What's listed with that verdict
  is only tested. It may include `:absent`, which then only says that no such span was supplied.

## What's only tested
The proofs would all hold of a search that never found anything. So these are only tested:

- That a match is found whenever there is one, and so that a mismatch is right. That includes giving
  an uncertain verdict, and not a mismatch, when the only match depends on clock error.
- That forbidden parts are found, or are left in doubt when their timings are.
- That a partial match is the deepest, that its other blockers are true, and that no blocker or
  doubt is left out.
- That the calls which build a pattern give it the roles and timings that they say.
- That the bounds on the clocks are as tight as they can be, that spans are refused just when they
  should be, and that no call panics.

The tests compare verdicts with a model that tries every clock error and every choice of spans, and
with what really happened in generated runs whose clocks were skewed or drifted and whose spans
were lost. Those have up to 40 spans on three machines, with and without a tolerance, and their
patterns use every call in the table above. test/large.stet runs traces of up to 100,000 spans.
