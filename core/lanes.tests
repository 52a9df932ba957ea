import random
import ./helpers { span }
import ./spans { Span }

// The most spans that are all related to each other, found by trying every choice.
fn most_related(tree: CallTree, relation: Relation, standard: Standard, spans: [Position]) -> Int {
  [first, ..] = spans else return 0
  related = spans[1..].filter(other => {
    standard.accepts(tree.judge(relation, first, other))
      or standard.accepts(tree.judge(relation, other, first))
  })

  max(
    1 + most_related(tree, relation, standard, related),
    most_related(tree, relation, standard, spans[1..]),
  )
}

test "there are always enough lanes for spans that are all related" (seed: u64) {
  var rng = random.new(seed), recorded: List<Span> = [span("job", "", 0, 100_000)]
  (machines, slack) = (rng.between(1, 4), rng.below(8))
  for n in 0..8 {
    (start, length, machine) = (rng.below(12), rng.below(6), rng.below(machines))
    recorded.push(span("call {n}", "job", start * 1000, (start + length + slack) * 1000))
    began = (start + 50 * machine) * 1000
    recorded.push(span("read {n}", "call {n}", began, began + length * 1000, "db {machine}"))
  }

  tree = CallTree(recorded, each(0us, 1us))
  spans = List.filled_by(16, index => index + 1).filter(_ => rng.chance(0.6))
  for relation in Relation.all {
    for standard in Standard.all {
      most = most_related(tree, relation, standard, spans)
      expect has_enough_lanes(tree, relation, standard, spans, most)
    }
  }
}

test "on one clock there's no lane to spare, even with ties and instants" (seed: u64) {
  var rng = random.new(seed)
  recorded = List.filled_by(10, n => {
    start = rng.below(8)
    span("read {n}", "", start, start + rng.below(4))
  })

  (tree, spans) = (CallTree(recorded), List.filled_by(10, index => index))
  for relation in Relation.all {
    most = most_related(tree, relation, :possible, spans)
    expect not has_enough_lanes(tree, relation, :possible, spans, most + 1)
  }
}
