// Sums up some spans from one machine, so that one comparison can rule them all out as partners.

import ./timing { Period, Relation }
import ./trees { CallTree, Position }

// The periods are on that machine's own clock. `whole` runs from the earliest start to the latest
// end.
pub type Batch {
  // One of the spans, which stands for their machine.
  pub readonly member: Position,
  whole: Period,
  first_to_end: Period,
  last_to_start: Period,
}

pub fn Batch.of(tree: CallTree, span: Position) -> Batch {
  period = tree.period(span)
  Batch { member: span, whole: period, first_to_end: period, last_to_start: period }
}

pub fn Batch.add(edit self, period: Period) {
  Period { start, end } = period
  @whole = Period { start: min(@whole.start, start), end: max(@whole.end, end) }
  if (end, start) < (@first_to_end.end, @first_to_end.start) { @first_to_end = period }
  if (start, end) > (@last_to_start.start, @last_to_start.end) { @last_to_start = period }
}

// A period that would make at least as good a partner as any of the spans. `is_first` says whether
// the span that needs a partner comes first in the relation.
pub fn Batch.best_partner(self, relation: Relation, is_first: Bool) -> Period {
  match relation {
    :before => if is_first { @last_to_start } else { @first_to_end }
    :overlapping => @whole
  }
}
