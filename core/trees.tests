import ./helpers { span }

test "the tree is rebuilt depth first, with siblings by start" {
  tree = CallTree([
    span("charge", "checkout", 50, 90),
    span("query", "reserve", 20, 30),
    span("checkout", "", 0, 100),
    span("reserve", "checkout", 10, 40),
  ])

  expect tree.spans.map(found => found.id) == ["checkout", "reserve", "query", "charge"]
  expect tree.subtree_ends == [4, 3, 3, 4]
  expect tree.is_complete()
}

test "no spans make an empty, complete tree" {
  tree = CallTree([])
  expect tree.spans.is_empty() and tree.is_complete()
}

test "each missing parent is listed once, and its children are kept" {
  tree = CallTree([span("a", "y", 0, 1), span("b", "x", 1, 2), span("c", "y", 2, 3)])
  expect tree.missing_parents == ["x", "y"] and not tree.is_complete()
  expect tree.subtree_ends == [1, 2, 3]
}

test "a span that was sent twice counts once" {
  expect CallTree([span("a", "", 0, 5), span("b", "a", 1, 2), span("a", "", 0, 5)]).spans.size == 2
}

test "spans that can't form a tree are refused" {
  expect CallTree([span("a", "", 0, 5), span("a", "", 0, 6)]) fails :conflicting_id("a")
  expect CallTree([span("a", "", 5, 4)]) fails :ends_before_start("a")
  expect CallTree([Span { ..span("a", "", 5, 4), is_detached: true }]) fails :ends_before_start("a")
  expect CallTree([span("a", "a", 0, 1)]) fails :own_ancestor("a")
}

test "a cycle is reported by a span that's on it" {
  spans = [span("a", "b", 0, 1), span("b", "c", 0, 1), span("c", "b", 0, 1), span("d", "", 0, 1)]
  expect CallTree(spans) fails :own_ancestor("c")
}

test "a very deep trace doesn't overflow the stack" {
  depth = 100_000
  tree = CallTree(List.filled_by(depth, n => span("f {n}", "f {n - 1}", n, 2 * depth - n)))
  expect tree.subtree_end(0) == depth and tree.missing_parents == ["f -1"]
}

test "a call bounds the clock of the machine that it went to" {
  tree = CallTree([span("call", "", 100, 200), span("serve", "call", 1110, 1170, "db")])
  expect tree.clock_skew("web", "db") == Skew { least: 970, most: 1010 }
  expect tree.clock_skew("db", "web") == Skew { least: -1010, most: -970 }
  expect tree.clock_skew("db", "db") == Skew { least: 0, most: 0 }
  expect tree.clock_skew("web", "cache") is none
}

test "more calls narrow the bound, and bounds add up along a chain" {
  tree = CallTree([
    span("call 1", "", 100, 200),
    span("serve 1", "call 1", 1110, 1170, "api"),
    span("call 2", "", 300, 400),
    span("serve 2", "call 2", 1350, 1395, "api"),
    span("query", "serve 1", 1, 59, "db"),
  ])

  expect tree.clock_skew("web", "api") == Skew { least: 995, most: 1010 }
  expect tree.clock_skew("web", "db") == Skew { least: -116, most: -99 }
}

test "nothing bounds clocks that no call links" {
  tree = CallTree([span("call", "", 0, 9), span("serve", "lost", 1, 2, "db")])
  expect tree.clock_skew("web", "db") == Skew { least: none, most: none }
}

test "a child that can't fit in its parent is refused, unless it's detached" {
  machine = each("web", "worker")
  call = span("call", "", 0, 10)
  job = span("job", "call", 5, 500, machine)
  expect CallTree([call, job]) fails :outside_parent(["job"])

  skew = CallTree([call, Span { ..job, is_detached: true }]).clock_skew("web", machine)
  expect skew
    == if machine == "web" { Skew { least: 0, most: 0 } } else { Skew { least: none, most: 5 } }
}

test "calls that disagree about a clock are all named, and no others" {
  spans = [
    span("call 1", "", 0, 10),
    span("serve 1", "call 1", 1, 9, "db"),
    span("log", "serve 1", 2, 3, "logger"),
    span("call 2", "", 20, 30),
    span("serve 2", "call 2", 1021, 1029, "db"),
  ]

  expect CallTree(spans) fails :outside_parent(["serve 1", "serve 2"])
  expect CallTree(spans, 1us).clock_skew("web", "db") == Skew { least: -1, most: 1001 }
}

test "times at the ends of Int's range don't overflow" {
  (low, high) = (Int.min_value(), Int.max_value())
  tree = CallTree([span("call", "", low, low), span("serve", "call", high, high, "db")])
  expect tree.clock_skew("web", "db")?.most == i128(high) - low
}

test "spans are compared after allowing for their clocks" {
  // The database's clock is about 1000 ahead, so its query only looks later than the charge.
  tree = CallTree([
    span("checkout", "", 0, 100),
    span("reserve", "checkout", 10, 40),
    span("query", "reserve", 1015, 1035, "db"),
    span("charge", "checkout", 50, 90),
  ])

  (query, charge) = (2, 3)
  expect tree.judge(:before, query, charge) == :certain
  expect tree.judge(:before, charge, query) == :impossible
  expect tree.judge(:overlapping, query, query) == :impossible
}

test "spans with the same times get different ranks, even after others are left out" {
  reads = List.filled_by(4, n => span("read {n}", "job", 0, 9, "db {n / 2}"))
  whole = CallTree([span("job", "", 0, 9), span("audit", "job", 0, 9)] + reads)
  for tree in [whole, whole.leaving_out(["audit"])] {
    expect Set.of(tree.start_ranks).size == tree.spans.size
  }
}

test "any spans at all are either built into a tree or refused" (spans: List<Span>) {
  tree = CallTree(spans) catch _ { return }
  expect Set.of(tree.spans) == Set.of(spans)
}

test "a tolerance is allowed for between each child and its parent, so it adds up with depth" {
  (checkout, write) = (span("checkout", "", 0, 10_000), span("write", "query", 12_000, 13_000))
  between = [span("save", "checkout", 5000, 11_000), span("query", "save", 6000, 12_000)]
  expect CallTree([checkout, write] + between, 1us) succeeds
  expect CallTree([checkout, Span { ..write, parent: "checkout" }], 1us) fails :outside_parent(_)
}
