const same_clock = Skew { least: 0, most: 0 }

fn period(start: Int, end: Int) -> Period { Period { start, end } }

test "spans that touch are in order, and don't overlap" {
  expect judge(:before, period(0, 5), period(5, 9), same_clock, 0s) == :certain
  expect judge(:before, period(5, 9), period(0, 5), same_clock, 0s) == :impossible
  expect judge(:overlapping, period(0, 5), period(5, 9), same_clock, 0s) == :impossible
  expect judge(:overlapping, period(0, 6), period(5, 9), same_clock, 0s) == :certain
}

test "an instant overlaps a span around it, but is in no relation to the same instant" {
  expect judge(:overlapping, period(3, 3), period(0, 9), same_clock, 0s) == :certain
  expect judge(:before, period(0, 0), period(0, 9), same_clock, 0s) == :certain
  expect judge(each(Relation.all), period(3, 3), period(3, 3), same_clock, 0s) == :impossible
}

test "an order is uncertain just when clock error could close the gap" {
  (first, second) = (period(0, 10), period(15, 20))
  expect judge(:before, first, second, Skew { least: none, most: 5 }, 0s) == :certain
  expect judge(:before, first, second, Skew { least: 0, most: 6 }, 0s) == :uncertain
  expect judge(:before, first, second, Skew { least: 5, most: none }, 0s) == :uncertain
  expect judge(:before, first, second, Skew { least: 6, most: none }, 0s) == :impossible
}

test "an overlap is uncertain just when clock error could part the spans" {
  (first, second) = (period(0, 10), period(5, 20))
  expect judge(:overlapping, first, second, Skew { least: -4, most: 19 }, 0s) == :certain
  expect judge(:overlapping, first, second, Skew { least: -5, most: 19 }, 0s) == :uncertain
  expect judge(:overlapping, first, second, Skew { least: -4, most: 20 }, 0s) == :uncertain
  expect judge(:overlapping, first, second, Skew { least: 20, most: 30 }, 0s) == :impossible
}

test "with no bound on the clocks, any relation is uncertain" {
  unbounded = Skew { least: none, most: none }
  expect judge(each(Relation.all), period(0, 1), period(900, 901), unbounded, 0s) == :uncertain
}

test "a tolerance leaves a relation open until the times are that far apart" {
  (start, before, overlapping) = each(
    (3999, Certainty.impossible, Certainty.certain),
    (4000, Certainty.uncertain, Certainty.uncertain),
    (5999, Certainty.uncertain, Certainty.uncertain),
    (6000, Certainty.certain, Certainty.impossible),
  )

  (first, second) = (period(0, 5000), period(start, 9000))
  expect judge(:before, first, second, same_clock, 1us) == before
  expect judge(:overlapping, first, second, same_clock, 1us) == overlapping
}

test "the longest tolerance doesn't overflow, at the ends of Int's range" {
  (low, high) = (Int.min_value(), Int.max_value())
  (first, second) = (period(low, low), period(high, high))
  longest = Duration.from_seconds(high)
  expect judge(each(Relation.all), first, second, same_clock, longest) == :uncertain
}
