// Finds which of many spans have a partner in a timing relation among many others, without
// comparing every pair. A span is *unpaired* while no partner has been found for it.

import ./ascending { is_ascending, is_subsequence }
import ./batches { Batch }
import ./timing { Relation, Standard }
import ./trees { CallTree, Position }

// Below this many partners, it's quicker to try each than to rule them out in groups.
const few_partners = 8

// `is_first` says whether the span that needs a partner comes first in the relation.
pub data Pairing { tree: read CallTree, relation: Relation, is_first: Bool, standard: Standard }

// The spans that have at least one partner. Both lists are in ascending order.
pub fn Pairing.paired(self, spans: [Position], partners: [Position]) -> List<Position> {
  claim if is_ascending(spans) { is_subsequence(result, spans) }

  if partners.size <= few_partners or spans.size == 1 {
    return spans.filter(span => @has_partner(span, partners))
  }

  // A partner is usually a neighbor in the tree or in time, so those are tried first.
  var unpaired = @lacking_neighbor(spans, partners, span => span)
  if unpaired.is_empty() { return spans }

  in_time = @tree.by_start(partners)
  unpaired = @lacking_neighbor(@tree.by_start(unpaired), in_time, span => @tree.start_rank(span))
  unpaired = @lacking_partner(unpaired, in_time)
  if unpaired.size == spans.size { return [] }

  unpaired_set = Set.of(unpaired)
  spans.filter(span => not unpaired_set.has(span))
}

// The spans with no partner beside them or at either end of the list. Both lists are sorted by
// `place`.
fn Pairing.lacking_neighbor(
  self,
  spans: [Position],
  partners: [Position],
  place: fn(Position) -> Int,
) -> List<Position> {
  var unpaired = List<Position>(), next = 0
  for span in spans {
    while next < partners.size and place(partners[next]) < place(span) { next += 1 }
    neighbors = partners[max(next - 1, 0)..min(next + 2, partners.size)]
    ends = [partners[0], partners[partners.size - 1]]
    if not @has_partner(span, neighbors) and not @has_partner(span, ends) { unpaired.push(span) }
  }

  unpaired
}

fn Pairing.has_partner(self, span: Position, partners: [Position]) -> Bool {
  partners.any(partner => {
    (first, second) = if @is_first { (span, partner) } else { (partner, span) }
    @standard.accepts(@tree.judge(@relation, first, second))
  })
}

// The spans that have no partner, in no particular order. The partners are in order of their
// starts, so that a run of them covers only a short time, wherever they are in the tree.
fn Pairing.lacking_partner(self, spans: [Position], partners: [Position]) -> List<Position> {
  decreases partners.size

  if spans.is_empty() or partners.size <= few_partners {
    return spans.filter(span => not @has_partner(span, partners))
  }

  groups = partners.group_by(partner => @tree.machine_of(partner))

  // Rather than try each span on each of many machines, first split the work by time. That only
  // pays while the clocks are close enough for most spans to be near just one half.
  if @relation == :overlapping and groups.size > few_partners {
    (early, late) = (partners[..partners.size / 2], partners[partners.size / 2..])
    (first, second) = (@stretch_of(early), @stretch_of(late))
    if 2 * spans.count(span => @is_near(span, first) and @is_near(span, second)) <= spans.size {
      (near, far) = split(spans, span => @is_near(span, first))
      unpaired = far + @lacking_partner(near, early)
      (near_late, far_late) = split(unpaired, span => @is_near(span, second))
      return far_late + @lacking_partner(near_late, late)
    }
  }

  var unpaired = copy spans
  for _, group in groups { unpaired = @lacking_partner_on_one_machine(unpaired, group) }
  unpaired
}

fn Pairing.lacking_partner_on_one_machine(
  self,
  spans: [Position],
  group: [Position],
) -> List<Position> {
  decreases group.size

  if group.size <= few_partners or spans.size <= 1 {
    return spans.filter(span => not @has_partner(span, group))
  }

  var batch = Batch.of(@tree, group[0])
  for partner in group { batch.add(@tree.period(partner)) }

  (near, far) = split(spans, span => @may_pair(span, batch))
  middle = group.size / 2
  unpaired = @lacking_partner_on_one_machine(near, group[..middle])
  far + @lacking_partner_on_one_machine(unpaired, group[middle..])
}

// The spans that pass a test, and those that don't.
fn split(spans: [Position], passes: fn(Position) -> Bool) -> (List<Position>, List<Position>) {
  var passed = List<Position>(), failed = List<Position>()
  for span in spans {
    if passes(span) { passed.push(span) } else { failed.push(span) }
  }

  (passed, failed)
}

// Covers the times of spans from any number of machines, as `times_of` gives them. A Batch can't do
// that, since its times are on one machine's clock. But a Stretch only rules out overlaps, and a
// loose clock widens it for all of its spans, so each machine's spans are then tried as a Batch.
type Stretch { reference: Position, start: i128, end: i128 }

// Puts a span on a common clock, such that it has no partner whose times don't overlap its own.
fn Pairing.times_of(self, span: Position, reference: Position) -> (i128, i128) {
  match @standard {
    :certain => @tree.plausible_times(span)
    :possible => @tree.outer_times(span, reference)
  }
}

fn Pairing.stretch_of(self, spans: [Position]) -> Stretch {
  var stretch = Stretch { reference: spans[0], start: i128.max_value(), end: i128.min_value() }
  for span in spans {
    (start, end) = @times_of(span, stretch.reference)
    stretch.start = min(stretch.start, start)
    stretch.end = max(stretch.end, end)
  }

  stretch
}

fn Pairing.is_near(self, span: Position, stretch: Stretch) -> Bool {
  (start, end) = @times_of(span, stretch.reference)
  start < stretch.end and stretch.start < end
}

// Returns false only if the span has no partner in the batch.
pub fn Pairing.may_pair(self, span: Position, batch: Batch) -> Bool {
  best = batch.best_partner(@relation, @is_first)
  (first, second, skew) = if @is_first {
    (@tree.period(span), best, @tree.skew_between(span, batch.member))
  } else {
    (best, @tree.period(span), @tree.skew_between(batch.member, span))
  }

  @standard.accepts(timing.judge(@relation, first, second, skew, @tree.tolerance))
}
