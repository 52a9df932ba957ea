// The records that a user supplies, and the reasons why they can be refused.

// One timed operation. Its times are nanoseconds on its machine's clock, from any origin.
pub data Span {
  id: Text,
  parent: Text? = none,
  name: Text,
  // Spans with the same machine are taken to share a clock.
  machine: Text,
  start: Int,
  end: Int,
  attributes: List<(Text, Text)> = [],
  // Marks work that its parent didn't wait for, such as a queued job, and that may outlive it.
  is_detached: Bool = false,
}

// Each case holds the ids of the spans at fault.
pub type SpanError =
  | conflicting_id(Text)
  | ends_before_start(Text)
  | own_ancestor(Text)
  // No clock errors put all of these inside their parents, so bounds on the errors would be wrong.
  | outside_parent(List<Text>)

pub SpanError is Shown {
  fn text(self) -> Text {
    match self {
      :conflicting_id(id) => "two different spans have the id {id}"
      :ends_before_start(id) => "span {id} ends before it starts"
      :own_ancestor(id) => "span {id} is its own ancestor"
      :outside_parent(ids) =>
        "no clock error explains how {ids.join(" and ")} ran inside the parent span: "
          + "set is_detached on work that wasn't waited for, or give a tolerance"
    }
  }
}

// Whether following parent links up from `span`, through these spans, reaches `ancestor`.
pub spec fn lies_under(spans: [Span], span: Span, ancestor: Span) -> Bool {
  is_within_levels(spans, span, ancestor, spans.size)
}

pub spec fn is_within_levels(spans: [Span], span: Span, ancestor: Span, levels: Int) -> Bool {
  decreases levels

  if levels <= 0 { return false }
  span.parent == ancestor.id or any parent in spans {
    span.parent == parent.id and is_within_levels(spans, parent, ancestor, levels - 1)
  }
}

// Whether a span has one of the names, or lies under a span that has.
pub spec fn is_left_out(spans: [Span], span: Span, names: [Str]) -> Bool {
  names.has(span.name) or any top in spans { names.has(top.name) and lies_under(spans, span, top) }
}

pub spec fn have_unique_ids(spans: [Span]) -> Bool {
  every i in 0..spans.size {
    every j in 0..spans.size { i == j or spans[i].id != spans[j].id }
  }
}

// Sorts the spans by id, and drops exact repeats, which an exporter sends when it retries. All
// later work starts from this list, so the order that the spans came in can't affect it.
pub fn canonical(spans: [Span]) -> List<Span> {
  claim every span in spans { result.has(span) }
  claim every span in result { spans.has(span) }

  var sorted = in_order(spans)
  sorted.dedup()
  sorted
}

fn in_order(spans: [Span]) -> List<Span> {
  claim is_permutation(result, spans) and result.sorted(sorts_before)

  prove is_strict_weak_order(spans, sorts_before)
  var sorted = copy spans
  sorted.sort_with(sorts_before)
  sorted
}

pub proof fn canonical_ignores_order(a: [Span], b: [Span]) {
  require is_permutation(a, b)
  claim identical(canonical(a), canonical(b))

  permutation_sorted(in_order(a), in_order(b), sorts_before)
}

// Only equal spans tie, so any set of spans has just one sorted order.
fn sorts_before(a: Span, b: Span) -> Bool {
  if a.id != b.id { return a.id < b.id }
  if a.parent != b.parent {
    second = b.parent else return false
    first = a.parent else return true
    return first < second
  }

  if a.name != b.name { return a.name < b.name }
  if a.machine != b.machine { return a.machine < b.machine }
  if a.start != b.start { return a.start < b.start }
  if a.end != b.end { return a.end < b.end }
  if a.is_detached != b.is_detached { return b.is_detached }
  a.attributes < b.attributes
}
