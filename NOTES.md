# Notes

## Open questions
None.

## Rules that must always hold
These hold for every pattern, and for a check of the whole recording too.

1. No span fills two roles in one match.
2. The order in which I supply the spans never changes the verdict, or which match is returned.
3. If clock error could reverse a timing relation, I'm told that it's uncertain. That includes
   rounding and drift, up to the tolerance that I give.
4. While a parent is missing, I'm never told that something didn't happen.
5. If my spans contain a match, it's found, however much unrelated work surrounds it. If they don't,
   I get the deepest partial match, and a true reason why it went no further.
6. If I'm told that a count is met or broken, that's true whatever the clocks' errors were, and no
   span was counted twice.
7. "Every" never passes while a span that it covers fails or is in doubt.
8. A span that I left out, or one that's under it, never fills a role, is never counted and is never
   blamed. "Under" goes by the parent links of the spans that I supplied.
9. After I leave operations out, a timing between two spans that remain is as certain, as doubtful
   or as broken as it was before.
10. No reason reads as if it spoke of every span of a name when a machine or an attribute narrowed
    it, or when it's a count that anything else narrowed.

## Other rules
These are the ones that neither SPEC.md nor README.md gives.

### Spans and clocks
- A span that's supplied twice counts once. Two different spans with one id are refused, even if
  they're from different traces, or only list their attributes in another order.
- A `parent` of `""` is an id like any other, so it's a missing parent and doesn't make a root.
- Spans that no clock errors explain are refused even on one machine, where it could mean that the
  clock was stepped. That happens before any can be left out, so it goes for noise too.
- A span that ends just as another starts is before it, and doesn't overlap it. Two instants at the
  same time are in neither relation, and no span is in a relation with itself.
- Between two machines, the tolerance counts in the bounds on their clocks and again in the timing.
  So two spans may have to be several tolerances apart before their order is certain.
- Each timing is judged by itself. So a verdict is uncertain if two relations could each hold but
  not under the same clock errors, or if each clock error gives some other match.
- `clock_skew` answers for a machine whose spans were all left out.

### Patterns
- A second `on` replaces the first, but a second `with_attribute` asks for both.
- Roles may share a name, but a timing can't refer to a shared one, and `Match.span` gives the
  first.
- A clause looks at all descendants, including those that fill required roles, and adds no role to
  the match.
- A timing can't relate roles in two separate clauses.
- Which of several equally good matches is returned isn't promised.
- A count's bound adds no work of its own: the work is limited by the spans that could count. A
  small bound may still be quicker, since counting stops once the answer is plain.

### Missing parents
- While a parent is missing, a lower bound can still be met, unless its part has a forbidden part,
  an upper bound or an "every" in it. That's uncertain even in a count of "at least zero".
- A count with too few spans, and any "every", is then a doubt and not a blocker. A count that
  certainly has too many is still a blocker.
- A verdict or a check of the whole recording names all of the missing parents. Each span's own
  verdict inside it repeats only the first ten.

### Reasons
- A partial match stops at the first role that can't be filled. So if no checkout has the first
  part, an empty checkout may be reported, and not one that has all of the other parts.
- If that role can't be filled because of its timings, the blockers are all of those that one span
  for it breaks.
- Clauses are only reported once every required role is filled. The reasons are then all of the
  clauses that are broken or in doubt under one such choice of spans.
- A count's `possible` spans leave out its `certain` ones, and are those that may match with the
  spans that were supplied.
- A count's words call the counted part by its role. They don't spell out its own parts, but they
  give each timing that mentions one. Any other line about all the spans that fit a role shows no
  timings or parts, since those don't change which spans fit.
- In words, each list shows ten spans at most: a count's certain spans, its possible ones, an
  "every"'s, and those that a check of the whole recording spells out. Spans that fail come before
  those that are in doubt.
