import ./spans { Span }

// An id such as "lookup 2" gives the name "lookup". A parent of "" makes a root.
pub fn span(id: Str, parent: Str, start: Int, end: Int, machine: Str = "web") -> Span {
  (name, _) = id.cut(' ')
  Span { id, parent: if parent == "" { none } else { parent }, name, machine, start, end }
}

pub fn ids_of(spans: [Span]) -> List<Text> { spans.map(each_span => each_span.id) }
