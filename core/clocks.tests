type Small = Int where 0 <= it < 3
type Lead = Int where -3 <= it <= 3

// Every way to set three clocks that keeps the limits, with the first clock right. A bound can't
// be more than 6, so a difference of 7 or more shows that there's none.
fn allowed_errors(limits: [Limit]) -> List<[Int; 3]> {
  var allowed = List<[Int; 3]>()
  for second in -14..=14 {
    for third in -14..=14 {
      errors = [0, second, third]
      if limits.all(limit => errors[limit.to] - errors[limit.from] <= limit.lead) {
        allowed.push(errors)
      }
    }
  }

  allowed
}

test "the bounds are exactly what trying every clock error gives" (
  rows: List<(Small, Small, Lead)>,
) {
  limits = rows.map(((from, to, lead)) => Limit { from, to, lead })
  allowed = allowed_errors(limits)
  clocks = Clocks(3, limits) catch contradiction {
    expect allowed.is_empty()
    expect allowed_errors(contradiction.limits.map(index => limits[index])).is_empty()
    return
  }

  guess = clocks.plausible_errors
  expect limits.all(limit => guess[limit.to] - guess[limit.from] <= limit.lead)

  for from in 0..3 {
    for to in 0..3 {
      most = allowed.map(errors => errors[to] - errors[from]).max() else panic("none is allowed")
      expect clocks.skew(from, to).most == if most < 7 { some(i128(most)) } else { none }
      expect clocks.skew(to, from).least == if most < 7 { some(i128(-most)) } else { none }
    }
  }
}
