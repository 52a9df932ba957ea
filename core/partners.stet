// Finds which of many spans have a partner in a timing relation among many others, without
// comparing every pair.

import ./timing { Period, Relation, Standard }
import ./trees { CallTree, Position, is_ascending, narrows }

// Below this many partners, it's quicker to try each than to rule them out in groups.
const few_partners = 8

// `is_first` says whether the span that needs a partner comes first in the relation.
pub data Pairing { tree: read CallTree, relation: Relation, is_first: Bool, standard: Standard }

// The spans that have at least one partner. Both lists are in ascending order.
pub fn Pairing.paired(self, spans: [Position], partners: [Position]) -> List<Position> {
  claim if is_ascending(spans) { narrows(result, spans) }

  if partners.size <= few_partners or spans.size == 1 {
    return spans.filter(span => @has_partner(span, partners))
  }

  // A partner is usually a neighbor in the tree, or else at one end of the list.
  var lonely = List<Position>(), next = 0
  for span in spans {
    while next < partners.size and partners[next] < span { next += 1 }
    neighbors = partners[max(next - 1, 0)..min(next + 2, partners.size)]
    ends = [partners[0], partners[partners.size - 1]]
    if not @has_partner(span, ends) and not @has_partner(span, neighbors) { lonely.push(span) }
  }

  if lonely.is_empty() { return spans }
  for _, group in partners.group_by(partner => @tree.machine_of(partner)) {
    lonely = @unpaired(lonely, group)
  }

  lonely_set = Set.of(lonely)
  spans.filter(span => not lonely_set.has(span))
}

fn Pairing.has_partner(self, span: Position, partners: [Position]) -> Bool {
  partners.any(partner => {
    (first, second) = if @is_first { (span, partner) } else { (partner, span) }
    @standard.accepts(@tree.judge(@relation, first, second))
  })
}

// The spans that have no partner in a group from one machine, in no particular order.
fn Pairing.unpaired(self, spans: [Position], group: [Position]) -> List<Position> {
  decreases group.size

  if group.size <= few_partners or spans.size <= 1 {
    return spans.filter(span => not @has_partner(span, group))
  }

  best = @best_case(group)
  var hopeful = List<Position>(), hopeless = List<Position>()
  for span in spans {
    if @would_pair(span, best, group[0]) { hopeful.push(span) } else { hopeless.push(span) }
  }

  middle = group.size / 2
  hopeless + @unpaired(@unpaired(hopeful, group[..middle]), group[middle..])
}

// An imaginary partner that's at least as good as any in the group, since it has the most helpful
// start and the most helpful end.
fn Pairing.best_case(self, group: [Position]) -> Period {
  var earliest = @tree.period(group[0]), latest = @tree.period(group[0])
  for partner in group {
    Period { start, end } = @tree.period(partner)
    earliest = Period { start: min(earliest.start, start), end: min(earliest.end, end) }
    latest = Period { start: max(latest.start, start), end: max(latest.end, end) }
  }

  match @relation {
    :before => if @is_first { latest } else { earliest }
    :overlapping => Period { start: earliest.start, end: latest.end }
  }
}

// Whether a span would pair with one that ran for `period`, on the same machine as `neighbor`.
fn Pairing.would_pair(self, span: Position, period: Period, neighbor: Position) -> Bool {
  (first, second, skew) = if @is_first {
    (@tree.period(span), period, @tree.skew_between(span, neighbor))
  } else {
    (period, @tree.period(span), @tree.skew_between(neighbor, span))
  }

  @standard.accepts(timing.judge(@relation, first, second, skew, @tree.tolerance))
}
