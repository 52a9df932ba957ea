// What the claims say of lists in ascending order, such as a role's options or a goal's roles.

pub spec fn is_ascending(items: [Int]) -> Bool {
  every i in 0..items.size {
    every j in 0..i { items[j] < items[i] }
  }
}

// Whether `kept` has some of the items, and is still in ascending order.
pub spec fn is_subsequence(kept: [Int], items: [Int]) -> Bool {
  is_ascending(kept) and every item in kept { items.has(item) }
}
