# Reviews

## 2027-01-07, at 1733da3
I found no wrong verdict and no panic. I found two bugs, both minutes of work on ordinary input.
Times are of `check` alone, in a caller built with `stet build`. Spans are on the machine web, with
no tolerance, unless they say otherwise.

### Bug 1: a limit on a fan-out of 100 reads gets no answer
**Input.** Times are in ms. A request has a job, both from 0 to 100. The job has ten calls, each
from 5 to 35. Call `m` has ten reads on the machine `db m`, one after another: read `i` runs from
`10 + 2i` to `11 + 2i`. That's 112 spans. The pattern says that 11 reads never run at once:

```stet
op("request").without(op("job").containing_in_parallel(List.filled(11, op("read"))))
```

**Right answer.** Matched, within seconds. Any 11 reads include two from one machine, and those
don't overlap. README.md says that the same question about 10,000 reads on 12 machines takes
several seconds, and none of its slow cases covers this one.

**What it did.** It had no answer when I stopped it after 5 minutes.

With the reads straight under the job, and no request or calls, asking the job for one read more
than there are machines should be mismatched. It took:

| Each machine's reads | Asked for | Machines | Reads | Time |
|-|-|-|-|-|
| 5, in turn as above | in parallel | 7 | 35 | 0.5 s |
| 5, in turn | in parallel | 8 | 40 | 3 s |
| 5, in turn | in parallel | 9 | 45 | 15 s |
| 10, in turn | in parallel | 10 | 100 | stopped after 400 s |
| 5, all from 10 to 11 | in order | 6 | 30 | 29 s |
| 5, all from 10 to 11 | in order | 7 | 35 | stopped after 120 s |

### Bug 2: "no two writes at once" takes minutes if workers take turns
**Input.** Times are in ns. A request has a checkout, which has 1,000 workers, all from 0 to
1,000,000. There are 100,000 writes. Write `i` runs from `10i` to `10i + 9`, under worker
`i % 1000`, as if the workers shared a lock. The pattern is README.md's own example:

```stet
op("request").without(op("checkout").containing_in_parallel([op("write"), op("write")]))
```

**Right answer.** Matched, in well under a second. No two writes overlap, and they're all on one
clock. README.md gives about 20 ms for an ordinary pattern on 100,000 spans, and none of its slow
cases covers this one.

**What it did.** It matched after 179 s. With 100 workers it took 32 s, and with 8 it took 1 s.

The same happens with `n` = 50,000 tasks that have one write each. Task `i` runs from `i` to `20n`,
as the request and the checkout do from 0. Its write lasts 9, from `n + 10 * turn`. If `turn` is
`i`, the check takes 62 ms. If it's `3571i % n`, which gives the same writes to other tasks, the
check takes 114 s.

### Known gaps, for the owner to decide
README.md or NOTES.md names each of these. I tried them, and they could hurt a user.

- **Noise under a lost span can pass a test, or be blamed.** A probe has a call, which has a
  checkout, which has a query. The call is lost. With "probe" left out, "a checkout with a query" is
  matched by the probe's checkout, and the verdict doesn't mention the lost span. "A checkout
  without a query" is uncertain, with that query as its blocker. This is NOTES.md's open question.
- **An attribute on an "every" narrows it, and isn't asked of each span.**
  `op("checkout").where_every(op("charge").with_attribute("status", "ok"))` reads like "every charge
  succeeded", and is matched when the only charge has the status "error".
- **A lost span with no children leaves no sign,** so `without(op("refund"))` passes if the refund
  was lost.
- **Rounded times pass as exact by default.** A reserve from 1 to 5 ms and a charge from 5 to 9 ms
  are matched as in order, unless the user thinks to give a tolerance.
- **A verdict can read like "it never happened" while a parent is missing.** It's uncertain, but
  prints "blocked: found no span for charge" above the line about lost spans.
- **A check has no time limit, and the slow cases that README.md lists grow fast.** "No lock between
  a read and a write" took 16 s with 1,000 of each, and was stopped after 250 s with 3,000. Showing
  that 32 workers on one machine never ran 33 of 10,000 reads at once took 78 s. A tree of 10,000
  machines took 1.6 GB.

### What else I tried
- 72,000 generated patterns of up to 8 roles, which is more than the tests draw, on trees with
  operations left out. Both checks and both assertions agreed with the brute-force model.
- 200,000 shuffled traces on up to 8 machines, with detached and overrunning spans. The refusals and
  `clock_skew` agreed with a separate shortest-path calculation.
- The smallest and largest times, the largest tolerance and bounds, no spans, and empty lists.
- Long sequences, repeated parallel batches, a read for each of 16 shards, and many tied times with
  a tolerance. Each took a few seconds at most.
- README.md's first example from another project, as it stands and with the charge moved to 21.
