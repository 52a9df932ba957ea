// Decides whether one span ran before another or alongside it, when their clocks may disagree.

import ./clocks { Skew }

pub type Relation = before | overlapping

pub type Certainty = impossible | uncertain | certain

// How sure a search has to be: that a match holds for all clock errors, or only that it might hold.
pub type Standard = certain | possible

pub table Standard.accepts(self, certainty: Certainty) -> Bool {
  _         | :certain    => true
  :possible | :uncertain  => true
  :certain  | :uncertain  => false
  _         | :impossible => false
}

// A span's times, on its own machine's clock.
pub data Period { start: Int, end: Int }

// What rounding or drift added to a span's times, in nanoseconds, beyond its clock's constant
// error. That constant is taken from the clock's slowest reading, so a wobble is never negative.
pub data Wobble { start: i128, end: i128 }

pub spec fn Wobble.is_within(self, tolerance: Duration) -> Bool {
  slack = tolerance.micros() * 1000
  0 <= @start <= slack and 0 <= @end <= slack
}

// What a relation means if the second span's clock is exactly `lead` ahead of the first's. Spans
// that only touch are in order. Two instants at the same time are in neither relation, since
// nothing shows which came first.
pub spec fn holds(relation: Relation, first: Period, second: Period, lead: Int) -> Bool {
  match relation {
    :before => first.end <= second.start - lead and first.start < second.end - lead
    :overlapping => first.start < second.end - lead and second.start - lead < first.end
  }
}

// `skew` is how far the second span's clock may be ahead of the first's.
pub fn judge(relation: Relation, first: Period, second: Period, skew: Skew) -> Certainty {
  // An answer is only definite if no clock error within the bounds could reverse it.
  claim every lead: i128 {
    if skew.allows(lead) and result != :uncertain {
      holds(relation, first, second, lead) == (result == :certain)
    }
  }

  // It's only uncertain if clock error really could decide it either way.
  claim if result == :uncertain {
    (any lead: i128 { skew.allows(lead) and holds(relation, first, second, lead) })
      and (any lead: i128 {
        skew.allows(lead) and not holds(relation, first, second, lead)
      })
  }

  // The relation holds for just the leads from `lowest` to `highest`.
  gap = i128(second.start) - first.end
  reach = i128(second.end) - first.start
  (lowest, highest) = match relation {
    :before => (i128.min_value(), min(gap, reach - 1))
    :overlapping => (gap + 1, reach - 1)
  }

  least = skew.least else i128.min_value()
  most = skew.most else i128.max_value()
  if max(least, lowest) > min(most, highest) { return :impossible }
  if lowest <= least and most <= highest { return :certain }

  spec inside = max(least, lowest)
  spec outside = if least < lowest { least } else { most }
  prove skew.allows(inside) and holds(relation, first, second, inside)
  prove skew.allows(outside) and not holds(relation, first, second, outside)
  :uncertain
}
