// Finds which of many spans have a partner in a timing relation among many others, without
// comparing every pair.

import ./timing { Period, Relation, Standard }
import ./trees { CallTree, Position, is_ascending, narrows }

// Below this many partners, it's quicker to try each than to rule them out in groups.
const few_partners = 8

// `is_first` says whether the span that needs a partner comes first in the relation.
pub data Pairing { tree: read CallTree, relation: Relation, is_first: Bool, standard: Standard }

// The spans that have at least one partner. Both lists are in ascending order.
pub fn Pairing.paired(self, spans: [Position], partners: [Position]) -> List<Position> {
  claim if is_ascending(spans) { narrows(result, spans) }

  if partners.size <= few_partners or spans.size == 1 {
    return spans.filter(span => @has_partner(span, partners))
  }

  // A partner is usually a neighbor in the tree, or else at one end of the list.
  var lonely = List<Position>(), next = 0
  for span in spans {
    while next < partners.size and partners[next] < span { next += 1 }
    neighbors = partners[max(next - 1, 0)..min(next + 2, partners.size)]
    ends = [partners[0], partners[partners.size - 1]]
    if not @has_partner(span, ends) and not @has_partner(span, neighbors) { lonely.push(span) }
  }

  if lonely.is_empty() { return spans }
  for _, group in partners.group_by(partner => @tree.machine_of(partner)) {
    lonely = @unpaired(lonely, group)
  }

  lonely_set = Set.of(lonely)
  spans.filter(span => not lonely_set.has(span))
}

fn Pairing.has_partner(self, span: Position, partners: [Position]) -> Bool {
  partners.any(partner => {
    (first, second) = if @is_first { (span, partner) } else { (partner, span) }
    @standard.accepts(@tree.judge(@relation, first, second))
  })
}

// The spans that have no partner in a group from one machine, in no particular order.
fn Pairing.unpaired(self, spans: [Position], group: [Position]) -> List<Position> {
  decreases group.size

  if group.size <= few_partners or spans.size <= 1 {
    return spans.filter(span => not @has_partner(span, group))
  }

  var batch = Batch.of(@tree, group[0])
  for partner in group { batch.add(@tree.period(partner)) }

  var hopeful = List<Position>(), hopeless = List<Position>()
  for span in spans {
    if @may_pair(span, batch) { hopeful.push(span) } else { hopeless.push(span) }
  }

  middle = group.size / 2
  hopeless + @unpaired(@unpaired(hopeful, group[..middle]), group[middle..])
}

// Stands for some spans from one machine, of which `member` is one. `whole` runs from their
// earliest start to their latest end.
pub type Batch { member: Position, whole: Period, first_to_end: Period, last_to_start: Period }

pub fn Batch.of(tree: CallTree, span: Position) -> Batch {
  period = tree.period(span)
  Batch { member: span, whole: period, first_to_end: period, last_to_start: period }
}

pub fn Batch.add(edit self, period: Period) {
  Period { start, end } = period
  @whole = Period { start: min(@whole.start, start), end: max(@whole.end, end) }
  if (end, start) < (@first_to_end.end, @first_to_end.start) { @first_to_end = period }
  if (start, end) > (@last_to_start.start, @last_to_start.end) { @last_to_start = period }
}

// Returns false only if the span has no partner in the batch. It tries a period that would make at
// least as good a partner as any of them.
pub fn Pairing.may_pair(self, span: Position, batch: Batch) -> Bool {
  best = match @relation {
    :before => if @is_first { batch.last_to_start } else { batch.first_to_end }
    :overlapping => batch.whole
  }

  (first, second, skew) = if @is_first {
    (@tree.period(span), best, @tree.skew_between(span, batch.member))
  } else {
    (best, @tree.period(span), @tree.skew_between(batch.member, span))
  }

  @standard.accepts(timing.judge(@relation, first, second, skew, @tree.tolerance))
}
