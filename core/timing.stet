// Decides whether one span ran before another or alongside it, when their clocks may disagree.

import ./clocks { Skew }

pub type Relation = before | overlapping

pub type Certainty = impossible | uncertain | certain

// How sure a search has to be: that a match holds for all clock errors, or only that it might hold.
pub type Standard = certain | possible

pub table Standard.accepts(self, certainty: Certainty) -> Bool {
  _         | :certain    => true
  :possible | :uncertain  => true
  :certain  | :uncertain  => false
  _         | :impossible => false
}

// What's forbidden is certainly absent only if it's not even possible, and the other way round.
pub table Standard.opposite(self) -> Standard {
  :certain  => :possible
  :possible => :certain
}

// A span's times, on its own machine's clock.
pub data Period { start: Int, end: Int }

// How much a clock's error may vary from one reading to another.
pub type Tolerance = Duration where it >= 0s

// A tolerance in the unit of the spans' times. The claims work this out for themselves.
pub fn nanoseconds_of(tolerance: Duration) -> i128 { i128(tolerance.micros()) * 1000 }

// What rounding or drift added to a span's times, in nanoseconds, beyond its clock's constant
// error. That constant is taken from the clock's slowest reading, so a wobble is never negative.
pub data Wobble { start: i128, end: i128 }

pub spec fn Wobble.is_within(self, tolerance: Duration) -> Bool {
  slack = tolerance.micros() * 1000
  0 <= @start <= slack and 0 <= @end <= slack
}

// All that's wrong with two spans' times. The second's clock is `lead` ahead of the first's.
pub data Distortion { lead: i128, first: Wobble, second: Wobble }

pub spec fn Distortion.is_within(self, skew: Skew, tolerance: Duration) -> Bool {
  skew.allows(@lead) and @first.is_within(tolerance) and @second.is_within(tolerance)
}

// What a relation means once the times are corrected. Spans that only touch are in order. Two
// instants at the same time are in neither relation, since nothing shows which came first.
pub spec fn holds(relation: Relation, first: Period, second: Period, error: Distortion) -> Bool {
  first_start = first.start - error.first.start
  first_end = first.end - error.first.end
  second_start = second.start - error.second.start - error.lead
  second_end = second.end - error.second.end - error.lead
  match relation {
    :before => first_end <= second_start and first_start < second_end
    :overlapping => first_start < second_end and second_start < first_end
  }
}

// `skew` is how far the second span's clock may be ahead of the first's.
pub fn judge(
  relation: Relation,
  first: Period,
  second: Period,
  skew: Skew,
  tolerance: Tolerance,
) -> Certainty {
  // An answer is only definite if no clock error within the bounds could reverse it.
  claim every error: Distortion {
    if error.is_within(skew, tolerance) and result != :uncertain {
      holds(relation, first, second, error) == (result == :certain)
    }
  }

  // It's only uncertain if clock error really could decide it either way.
  claim if result == :uncertain {
    (any error: Distortion {
      error.is_within(skew, tolerance) and holds(relation, first, second, error)
    })
      and (any error: Distortion {
        error.is_within(skew, tolerance) and not holds(relation, first, second, error)
      })
  }

  least = skew.least else i128.min_value()
  most = skew.most else i128.max_value()
  slack = nanoseconds_of(tolerance)
  (may_from, may_to) = leads_that_keep(relation, first, second, slack)
  if max(least, may_from) > min(most, may_to) { return :impossible }

  (must_from, must_to) = leads_that_keep(relation, first, second, -slack)
  if must_from <= least and most <= must_to { return :certain }

  // These two errors decide it each way.
  spec (right, late) = (Wobble { start: 0, end: 0 }, Wobble { start: slack, end: slack })
  spec longer = Wobble { start: slack, end: 0 }
  spec helpful = match relation {
    :before => Distortion { lead: max(least, may_from), first: late, second: right }
    :overlapping => Distortion { lead: max(least, may_from), first: longer, second: longer }
  }

  spec harmful = if least < must_from {
    Distortion { lead: least, first: late, second: right }
  } else {
    Distortion { lead: most, first: right, second: late }
  }

  prove helpful.is_within(skew, tolerance) and holds(relation, first, second, helpful)
  prove harmful.is_within(skew, tolerance) and not holds(relation, first, second, harmful)
  :uncertain
}

// The least and the most lead under which a relation holds, if each comparison of two times is
// moved in its favor by `margin`.
fn leads_that_keep(
  relation: Relation,
  first: Period,
  second: Period,
  margin: i128,
) -> (i128, i128) {
  gap = i128(second.start) - first.end
  reach = i128(second.end) - first.start
  match relation {
    :before => (i128.min_value(), min(gap, reach - 1) + margin)
    :overlapping => (gap + 1 - margin, reach - 1 + margin)
  }
}
