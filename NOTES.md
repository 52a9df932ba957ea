# Notes

## Open questions
- **How far does a missing parent reach?** The lost span could have been anywhere, and could have
  been anything. So one missing parent affects the whole set of spans: nothing forbidden can be
  ruled out, and no pattern is called a mismatch, since the lost spans might have matched it.
- **What if no clock error can put every child inside its parent?** The spans are refused, since
  any bound drawn from them could be wrong. The caller can mark a child that wasn't waited for.
- **Does "before" mean some spans, or all of them?** Some: other spans of the same name count as
  unrelated work. A forbidden part with a timing says the stricter thing.
- **Which partial match is the deepest?** The one that fills the most roles in the order that
  they're written, stopping at the first that can't be filled. If no checkout has the first part,
  an empty checkout may be reported, and not one that has all of the other parts. Filling the most
  roles in any order would show that one, but is a harder search.
- **Should timings be judged together?** Each is judged by itself. So a verdict is uncertain if two
  relations could each hold but not under the same clock errors, or if each clock error gives some
  other match. Judging them together would make some of those verdicts definite.
- **Should a check be able to give up?** It can't, so the slow patterns that README.md lists under
  Speed look like a hang. A limit on its work would need a fourth kind of verdict.
- **Does a tolerance apply within one machine?** Yes: two times that are within it of each other
  could be in either order, even on one clock. Trusting their recorded order would give fewer
  uncertain verdicts, but would be wrong if a clock was stepped, or if ends are worked out from
  durations.

## Rules that must always hold
1. No span fills two roles in one match.
2. The order in which I supply the spans never changes the verdict.
3. If clock error could reverse a timing relation, I'm told that it's uncertain. That includes
   rounding and drift, up to the tolerance that I give.
4. While a parent is missing, I'm never told that something didn't happen.
5. If my spans contain a match, it's found, however much unrelated work surrounds it.
6. If they don't, I get the deepest partial match, and a true reason why it went no further.

## Other rules
- A span that ends just as another starts is before it, and doesn't overlap it. Two instants at the
  same time are in neither relation, and no span is in a relation with itself.
- A forbidden part is looked for among all descendants, including those that fill required roles.
- A span that's supplied twice counts once. Two different spans with one id are refused, even if
  they're from different traces, or only list their attributes in another order.
- A `parent` of `""` is an id like any other, so it's a missing parent and doesn't make a root.
- A second `on` replaces the first, but a second `with_attribute` asks for both.
- A child that sticks out of its parent by more than the tolerance is refused even on one machine,
  where it could mean that the clock was stepped.
- Between two machines, the tolerance counts in the bounds on their clocks and again in the timing.
  So two spans may have to be several tolerances apart before their order is certain.
- If the next role can't be filled because of its timings, the blockers are all of those that one
  span for it breaks.
- Roles may share a name, but a timing can't refer to a shared one, and `Match.span` gives the
  first.
- A timing can't relate roles in two separate forbidden parts.
- If every required role can be filled, the blockers are all of the forbidden parts that were found
  under one such choice of spans.
- Which of several equally good matches is returned isn't promised, but it doesn't depend on the
  order of the spans.
