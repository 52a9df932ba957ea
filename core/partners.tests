import random
import ./helpers { span }
import ./spans { Span }

test "the spans with partners are those that comparing every pair finds" (seed: u64) {
  var rng = random.new(seed)
  var recorded: List<Span> = [span("job", "", 0, 1000)]
  (spread, longest, slack) = (rng.between(1, 900), rng.between(0, 20), rng.between(0, 5))
  machines = each(2, 30)
  for n in 0..60 {
    start = rng.below(spread)
    end = start + rng.between(0, longest)
    recorded.push(span("call {n}", "job", start, end + slack))
    remote = span("read {n}", "call {n}", start - 70, end - 70, "db {rng.below(machines)}")
    recorded.push(Span { ..remote, is_detached: rng.chance(0.02) })
  }

  // A tolerance is in whole microseconds, so these times are too.
  tree = CallTree(
    recorded.map(one => Span { ..one, start: one.start * 1000, end: one.end * 1000 }),
    each(0us, 3us),
  )

  all = List.filled_by(recorded.size - 1, index => index + 1)
  spans = all.filter(_ => rng.chance(0.6))

  // Partners from a stretch in the middle leave some spans with none before or after them.
  partners = all[rng.below(40)..80 + rng.below(40)].filter(_ => rng.chance(0.6))
  for relation in Relation.all {
    for standard in Standard.all {
      for is_first in [true, false] {
        pairing = Pairing { tree, relation, is_first, standard }
        expect pairing.paired(spans, partners) == spans.filter(one => partners.any(other => {
          standard.accepts(
            if is_first {
              tree.judge(relation, one, other)
            } else {
              tree.judge(relation, other, one)
            }
          )
        }))
      }
    }
  }
}
