import ./helpers { span }

test "the tree is rebuilt depth first, with siblings by start" {
  tree = CallTree([
    span("charge", "checkout", 50, 90),
    span("query", "reserve", 20, 30),
    span("checkout", "", 0, 100),
    span("reserve", "checkout", 10, 40),
  ])

  expect tree.spans.map(found => found.id) == ["checkout", "reserve", "query", "charge"]
  expect tree.subtree_ends == [4, 3, 3, 4]
  expect tree.is_complete()
}

test "no spans make an empty, complete tree" {
  tree = CallTree([])
  expect tree.spans.is_empty() and tree.is_complete()
}

test "each missing parent is listed once, and its children are kept" {
  tree = CallTree([span("a", "y", 0, 1), span("b", "x", 1, 2), span("c", "y", 2, 3)])
  expect tree.missing_parents == ["x", "y"] and not tree.is_complete()
  expect tree.subtree_ends == [1, 2, 3]
}

test "a span that was sent twice counts once" {
  expect CallTree([span("a", "", 0, 5), span("b", "a", 1, 2), span("a", "", 0, 5)]).spans.size == 2
}

test "spans that can't form a tree are refused" {
  expect CallTree([span("a", "", 0, 5), span("a", "", 0, 6)]) fails :conflicting_id("a")
  expect CallTree([span("a", "", 5, 4)]) fails :ends_before_start("a")
  expect CallTree([span("a", "a", 0, 1)]) fails :own_ancestor("a")
}

test "a cycle is reported by a span that's on it" {
  spans = [span("a", "b", 0, 1), span("b", "c", 0, 1), span("c", "b", 0, 1), span("d", "", 0, 1)]
  expect CallTree(spans) fails :own_ancestor("c")
}

test "a very deep trace doesn't overflow the stack" {
  depth = 100_000
  tree = CallTree(List.filled_by(depth, n => span("f {n}", "f {n - 1}", n, 2 * depth - n)))
  expect tree.subtree_end(0) == depth and tree.missing_parents == ["f -1"]
}
