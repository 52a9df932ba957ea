// Shows that spans can't supply some number that are all in one relation with each other, such as
// eleven that ran at once. It deals them into lanes, in each of which no two are in that relation.
// A match could take only one span from each lane.

import ./batches { Batch }
import ./clocks { Machine }
import ./partners { Pairing }
import ./timing { Relation, Standard }
import ./trees { CallTree, Position }

// `newest` is the machine of the span that joined last.
type Lane { batches: Map<Machine, Batch>, newest: Machine }

// Returns false only if no `count` of the spans are all related, each pair one way or the other.
pub fn has_enough_lanes(
  tree: CallTree,
  relation: Relation,
  standard: Standard,
  spans: [Position],
  count: Int,
) -> Bool {
  // An overlap is the same either way round.
  as_second = Pairing { tree, relation, is_first: false, standard }
  both = [as_second, Pairing { ..as_second, is_first: true }]
  pairings = both[..if relation == :overlapping { 1 } else { 2 }]

  var lanes = List<Lane>()
  for span in tree.by_start(spans) {
    // A span keeps to its own machine's lanes if it can. Otherwise machines could take each
    // other's, and need more together than they do apart.
    machine = tree.machine_of(span)
    own = lanes.find_last_where(lane => lane.newest == machine and lane.admits(span, pairings))
    free =
      own else lanes.find_last_where(lane => lane.newest != machine and lane.admits(span, pairings))

    if free is none { lanes.push(Lane { batches: Map(), newest: machine }) }
    if lanes.size >= count { return true }

    edit lane = lanes[free else (lanes.size - 1)]
    lane.newest = machine
    lane.batches.get_or_insert(machine, Batch.of(tree, span)).add(tree.period(span))
  }

  lanes.size >= count
}

fn Lane.admits(self, span: Position, pairings: [Pairing]) -> Bool {
  not @batches.any((_, batch) => pairings.any(pairing => pairing.may_pair(span, batch)))
}
