# Reviews

## 2027-01-07, at 1733da3
I found no wrong verdict and no panic. I found two bugs, both minutes of work on ordinary input.
Times are of `check` alone, in a caller built with `stet build`. Spans are on the machine web, with
no tolerance, unless they say otherwise.

### Bug 1: a limit on a fan-out of 100 reads gets no answer
**Input.** Times are in ms. A request has a job, both from 0 to 100. The job has ten calls, each
from 5 to 35. Call `m` has ten reads on the machine `db m`, one after another: read `i` runs from
`10 + 2i` to `11 + 2i`. That's 112 spans. The pattern says that 11 reads never run at once:

```stet
op("request").without(op("job").containing_in_parallel(List.filled(11, op("read"))))
```

**Right answer.** Matched, within seconds. Any 11 reads include two from one machine, and those
don't overlap. README.md says that the same question about 10,000 reads on 12 machines takes
several seconds, and none of its slow cases covers this one.

**What it did.** It had no answer when I stopped it after 5 minutes.

With the reads straight under the job, and no request or calls, asking the job for one read more
than there are machines should be mismatched. It took:

| Each machine's reads | Asked for | Machines | Reads | Time |
|-|-|-|-|-|
| 5, in turn as above | in parallel | 7 | 35 | 0.5 s |
| 5, in turn | in parallel | 8 | 40 | 3 s |
| 5, in turn | in parallel | 9 | 45 | 15 s |
| 10, in turn | in parallel | 10 | 100 | stopped after 400 s |
| 5, all from 10 to 11 | in order | 6 | 30 | 29 s |
| 5, all from 10 to 11 | in order | 7 | 35 | stopped after 120 s |

### Bug 2: "no two writes at once" takes minutes if workers take turns
**Input.** Times are in ns. A request has a checkout, which has 1,000 workers, all from 0 to
1,000,000. There are 100,000 writes. Write `i` runs from `10i` to `10i + 9`, under worker
`i % 1000`, as if the workers shared a lock. The pattern is README.md's own example:

```stet
op("request").without(op("checkout").containing_in_parallel([op("write"), op("write")]))
```

**Right answer.** Matched, in well under a second. No two writes overlap, and they're all on one
clock. README.md gives about 20 ms for an ordinary pattern on 100,000 spans, and none of its slow
cases covers this one.

**What it did.** It matched after 179 s. With 100 workers it took 32 s, and with 8 it took 1 s.

The same happens with `n` = 50,000 tasks that have one write each. Task `i` runs from `i` to `20n`,
as the request and the checkout do from 0. Its write lasts 9, from `n + 10 * turn`. If `turn` is
`i`, the check takes 62 ms. If it's `3571i % n`, which gives the same writes to other tasks, the
check takes 114 s.

### Known gaps, for the owner to decide
README.md or NOTES.md names each of these. I tried them, and they could hurt a user.

- **Noise under a lost span can pass a test, or be blamed.** A probe has a call, which has a
  checkout, which has a query. The call is lost. With "probe" left out, "a checkout with a query" is
  matched by the probe's checkout, and the verdict doesn't mention the lost span. "A checkout
  without a query" is uncertain, with that query as its blocker. This is NOTES.md's open question.
- **An attribute on an "every" narrows it, and isn't asked of each span.**
  `op("checkout").where_every(op("charge").with_attribute("status", "ok"))` reads like "every charge
  succeeded", and is matched when the only charge has the status "error".
- **A lost span with no children leaves no sign,** so `without(op("refund"))` passes if the refund
  was lost.
- **Rounded times pass as exact by default.** A reserve from 1 to 5 ms and a charge from 5 to 9 ms
  are matched as in order, unless the user thinks to give a tolerance.
- **A verdict can read like "it never happened" while a parent is missing.** It's uncertain, but
  prints "blocked: found no span for charge" above the line about lost spans.
- **A check has no time limit, and the slow cases that README.md lists grow fast.** "No lock between
  a read and a write" took 16 s with 1,000 of each, and was stopped after 250 s with 3,000. Showing
  that 32 workers on one machine never ran 33 of 10,000 reads at once took 78 s. A tree of 10,000
  machines took 1.6 GB.

### What else I tried
- 72,000 generated patterns of up to 8 roles, which is more than the tests draw, on trees with
  operations left out. Both checks and both assertions agreed with the brute-force model.
- 200,000 shuffled traces on up to 8 machines, with detached and overrunning spans. The refusals and
  `clock_skew` agreed with a separate shortest-path calculation.
- The smallest and largest times, the largest tolerance and bounds, no spans, and empty lists.
- Long sequences, repeated parallel batches, a read for each of 16 shards, and many tied times with
  a tolerance. Each took a few seconds at most.
- README.md's first example from another project, as it stands and with the charge moved to 21.

## 2027-01-07, second review, at 7339d0d
I looked where the review above didn't, and its bugs and gaps still stand. I found two more bugs of
speed, and one set of impossible spans that's accepted. I saw no panic, and no wrong verdict on
spans that could really have been recorded. Times and spans are given as above. A time with a star
was taken while other checks ran, which added about half.

### Bug 3: the order of three parallel parts turns 0.1 s into minutes
**Input.** Times are in ns, and `n` is 50,000. A request has a job, which has a backup, all from 0
to `20n`. The job also has `n` reads and `n` writes. Read `i` runs from `20i` to `20i + 9`, and
write `i` from `20i + 10` to `20i + 19`. The pattern says that no read and write run at once during
a backup:

```stet
op("request").without(op("job").containing_in_parallel([op("read"), op("backup"), op("write")]))
```

**Right answer.** Matched, in about 0.1 s. If the last read ends 6 ns later, it's mismatched, as
quickly. The order of parallel parts has no meaning, and with the backup first those are the times.
None of README.md's slow cases covers this one.

**What it did.** The verdicts were right, but took:

| Spans | read, backup, write | backup, read, write |
|-|-|-|
| As above | 43 s | 62 ms* |
| The last read ends 6 ns later | 127 s | 143 ms* |
| As above, with `n` = 100,000 | 332 s* | 95 ms* |

### Bug 4: a long sequence that plainly matches takes minutes, or gigabytes
**Input.** Times are in ns. A job, from 0 to 2^50, has `n` reads, and read `i` runs from `10i` to
`10i + 9`. The pattern asks for `k` of them, one after another:

```stet
op("job").containing_in_order(List.filled(k, op("read")))
```

**Right answer.** Matched, within seconds, since any `k` of the reads will do. 500 steps that each
have their own name take 0.5 s. README.md only warns of a *mismatch* of a pattern with many roles,
and says nothing of the memory.

**What it did.**

| Reads | Asked for | Time | Memory |
|-|-|-|-|
| 500 | 500 | 37 s* | 37 MB |
| 1,000 | 1,000 | stopped after 500 s* | 94 MB |
| 100,000 | 50 | 16 s | 1.4 GB |
| 100,000 | 100 | 44 s | 5.4 GB |

### Bug 5: a tolerance adds up with depth, so impossible spans are accepted
This one is minor, since it takes spans that are further off than the tolerance says.

**Input.** Times are in ms, with a tolerance of 1 ms. A checkout (0 to 10) has a save (5 to 11),
which has a query (6 to 12), which has a write (12 to 13). None is detached.

```stet
op("checkout").containing(op("write")).where_before("checkout", "write")
```

**Right answer.** `CallTree` fails with `:outside_parent`. The write ends 3 ms after the checkout,
on a clock whose error varies by 1 ms at most. So no clock error puts every child inside its parent,
and NOTES.md says that such spans are refused, even on one machine. They are if the write is
straight under the checkout. README.md's "a child may then stick out of its parent by that much"
holds of each link here, so the owner may choose to reword NOTES.md instead.

**What it did.** It built the tree, and the pattern was matched: the checkout certainly ended before
a write that it waited for had started.

### More known gaps, for the owner to decide
README.md or NOTES.md names each of these, and I tried them. The first five give a false pass.

- **Work on another machine that should be `is_detached` can pass in the wrong order.** A checkout
  (0 to 100) has an enqueue (20 to 30) and a charge (40 to 50). The enqueue has a reserve on stock,
  whose clock is right, from 80 to 85. "Reserve and then charge" is matched, since the delay is
  taken for clock error. With `is_detached` it's uncertain. Nothing warns of a forgotten flag.
- **A timed clause only has to hold for one choice of the required span.** With a charge, a refund
  and another charge, in that order, "no refund after the charge" is matched by the second charge:
  `containing(op("charge")).without(op("refund")).where_before("charge", "refund")`. Likewise,
  README.md's first example of order passes on a charge, a reserve and another charge.
- **A misspelled name in a clause passes.** `without(op("Refund"))` and `where_every(op("refnd")…)`
  are matched on a checkout that has a refund. Only a required role is safe from that.
- **One span can serve two that are counted.** A retry has a retry, which has the only log. "Every
  retry logs something" and "exactly two retries with a log" are matched, though asking for two such
  retries with `containing` is mismatched.
- **Two instants at the same time pass "never before".** With a reserve and a charge both from 10 to
  10, "no charge before the reserve" is matched, though nothing shows which came first.
- **Noise can still fail a test after it's left out.** An audit (90 to 120) that outlives its
  checkout (0 to 100) gets all of the spans refused. A probe whose caller wasn't recorded keeps
  `check_all` uncertain with "probe" left out.
- **A root whose `parent` is `""` counts as a lost span.** Then no `without` can pass, and the reason
  reads "spans were lost, including ", with nothing after it.

### What else I tried
- 40,000 patterns of three parts in order or in parallel, on shuffled traces of up to 300 spans and
  9 machines, with and without a tolerance. Each verdict agreed with a separate calculation from
  `clock_skew` that tried every three spans.
- About 1,000 patterns that copy a whole generated trace, with and without its order. Each matched
  its own trace, within 3 s.
- 2,100 generated patterns with nested parts and clauses, 600 of them on about 58,000 spans. Only
  two took over 5 s, and they led to bug 3.
- "Two reads at once" on 50,000 calls in turn, each with a read on one of several machines. It's
  mismatched in 0.1 s with one machine, 5 s with 100, and 33 s with 1,000. Try it with bug 2's fix.
- `check_all` on 10,000 checkouts that all fail a sequence of ten steps, which took 2 s.
- Empty and odd ids, names and machines, and what a failing test prints for both assertions.
