# Notes

## Open questions
- **How far does a missing parent reach?** The lost span could have been anywhere, and could have
  been anything. So one missing parent affects the whole set of spans: nothing forbidden can be
  ruled out, and no pattern is called a mismatch, since the lost spans might have matched it.
- **What if no clock error can put every child inside its parent?** The spans are refused, since
  any bound drawn from them could be wrong. The caller can mark a child that wasn't waited for.

## Rules that must always hold
1. No span fills two roles in one match.
2. The order in which I supply the spans never changes the verdict.
3. If clock error could reverse a timing relation, I'm told that it's uncertain.
4. While a parent is missing, I'm never told that something didn't happen.
5. If my spans contain a match, it's found, however much unrelated work surrounds it.
6. If they don't, I get the deepest partial match, and a true reason why it went no further.
