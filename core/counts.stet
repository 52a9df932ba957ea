// Decides whether a count is within its bounds, when only a range for it is known.

import ./timing { Certainty }

// Both bounds are inclusive. There's no upper one if `most` is none.
pub data Bounds { least: Int, most: Int? }

internal spec fn Bounds.allow(self, count: Int) -> Bool {
  @least <= count and if @most is some(most) { count <= most }
}

internal fn Bounds.are_valid(self) -> Bool {
  claim result == (@least >= 0 and @allow(@least))

  0 <= @least <= (@most else @least)
}

// The true count is from `low` to `high`. If that's none, it may be as large as you like.
internal fn Bounds.judge(self, low: Int, high: Int?) -> Certainty {
  // An answer is only definite if it's right wherever in that range the count lies.
  claim every count: Int {
    if low <= count <= (high else count) and result != :uncertain {
      @allow(count) == (result == :certain)
    }
  }

  if @most is some(most) and low > most { return :impossible }
  if high is some(highest) and highest < @least { return :impossible }
  if low < @least { return :uncertain }
  most = @most else return :certain
  if high is some(highest) and highest <= most { :certain } else { :uncertain }
}

pub Bounds is Shown {
  fn text(self) -> Text {
    most = @most else return "at least {@least.with_commas()}"
    if @least == most { return "exactly {most.with_commas()}" }
    if @least == 0 { return "at most {most.with_commas()}" }
    "between {@least.with_commas()} and {most.with_commas()}"
  }
}
