// Drops options that the search needn't try, because they can't be in a match or would only repeat
// one with twins swapped. The search checks every condition for itself, so leaving an option in
// only costs time.

part of search

// Pruning stops once a round keeps more options than this for each that it drops. Otherwise roles
// with thousands of options could pass over them all again and again, to drop one each time.
const most_kept_per_drop = 16

// With this few options to spare among a group's roles, it's quicker to search than to count lanes.
const few_spare_options = 24

// Follows the links from each role whose options have shrunk, until little more can be dropped.
// Returns false if that shows that the goal can't be met.
fn Search.prune(self, edit attempt: Attempt, edit options: Options, shrunk: [RoleId]) -> Bool {
  claim identical(attempt.goal, old attempt.goal) and attempt.standard == old attempt.standard
  claim are_subsequences(options, old options)

  roles = attempt.goal.roles
  var is_pending = List.filled(options.size, false)
  for role in shrunk { is_pending[role] = true }
  loop {
    for group in attempt.goal.groups {
      if @has_room_for(group, attempt.standard, options) { continue }

      // The trouble is with these roles, whichever one was filled last.
      for role in group.roles { attempt.dead_ends[role] += 1 }
      return false
    }

    // Going forward and then backward carries a change along a whole sequence in one round.
    var dropped = 0
    for step in 0..2 * roles.size {
      source = roles[min(step, 2 * roles.size - 1 - step)]
      if not replace(edit is_pending[source], false) { continue }
      for link in attempt.goal.links[source] {
        if not is_worth_following(link, options[source], shrunk == [source]) { continue }
        kept = @supported(link.tie, attempt.standard, options[link.target], options[source])
        if kept.is_empty() { return false }
        if kept.size == options[link.target].size { continue }
        dropped += options[link.target].size - kept.size
        options[link.target] = kept
        is_pending[link.target] = true
      }
    }

    if dropped * most_kept_per_drop < roles.sum(role => options[role].size) { break }
  }

  has_enough_spans(attempt.goal.roles, options)
}

// An indirect link is cheap from a role with one option. It's also needed from a role in a sequence
// that's being halved, since a step on a loose clock says nothing of the steps around it.
fn is_worth_following(link: Link, sources: [Position], is_halved: Bool) -> Bool {
  not link.is_indirect or sources.size == 1 or (is_halved and link.tie is :timed(:before, _))
}

spec fn are_subsequences(left: Options, options: Options) -> Bool {
  left.size == options.size and every role in 0..options.size {
    if is_ascending(options[role]) { is_subsequence(left[role], options[role]) }
  }
}

// The targets that are tied in this way to at least one of the sources.
fn Search.supported(
  self,
  tie: Tie,
  standard: Standard,
  targets: [Position],
  sources: [Position],
) -> List<Position> {
  claim if is_ascending(targets) { is_subsequence(result, targets) }

  match tie {
    :contains => targets.filter(target => not @tree.under(target, sources).is_empty())
    :is_under => @under_any(sources, targets)
    // These lose no match, since no two spans have the same rank.
    :earlier_twin => {
      latest = sources.map(source => @tree.start_rank(source)).max() else return []
      targets.filter(target => @tree.start_rank(target) < latest)
    }
    :later_twin => {
      earliest = sources.map(source => @tree.start_rank(source)).min() else return []
      targets.filter(target => @tree.start_rank(target) > earliest)
    }
    :timed(relation, is_first) =>
      Pairing { tree: @tree, relation, is_first, standard }.paired(targets, sources)
  }
}

fn Search.under_any(self, ancestors: [Position], spans: [Position]) -> List<Position> {
  claim if is_ascending(spans) { is_subsequence(result, spans) }

  var found = List<Position>(), covered_to = 0
  for ancestor in ancestors {
    invariant if is_ascending(spans) {
      is_subsequence(found, spans) and found.all(span => span < covered_to)
    }

    if ancestor < covered_to { continue }
    found.extend(@tree.under(ancestor, spans))
    covered_to = @tree.subtree_end(ancestor)
  }

  found
}

// Whether each role can have a span to itself. Backtracking would take 19! steps to see that 20
// roles can't share 19 spans.
fn has_enough_spans(roles: [RoleId], options: Options) -> Bool {
  // A role with as many options as there are roles has one left, whatever the others take.
  scarce = roles.filter(role => options[role].size < roles.size)
  if scarce.all(role => options[role].size == 1) {
    return Set.of(scarce.map(role => options[role][0])).size == scarce.size
  }

  var node_of = Map<Position, Int>(), edges = List<(Int, Int)>()
  for node, role in scarce {
    for span in options[role] {
      edges.push((node, node_of.get_or_insert(span, scarce.size + node_of.size)))
    }
  }

  network = graph.Network.undirected(scarce.size + node_of.size, edges)
    else panic("each edge joins a role's node to a span's")

  network.maximum_matching()[..scarce.size].all(partner => partner is not none)
}

// Whether a group's options could supply enough spans that are all related. The links only compare
// two roles at a time, so they can't see that ten machines in turn never run eleven reads at once.
fn Search.has_room_for(self, group: Group, standard: Standard, options: Options) -> Bool {
  if group.roles.sum(role => options[role].size - 1) <= few_spare_options { return true }

  var spans = List<Position>()
  for role in group.roles { spans = union(spans, options[role]) }
  lanes.has_enough_lanes(@tree, group.relation, standard, spans, group.roles.size)
}

// Both lists are in ascending order, and so is the result.
fn union(a: [Position], b: [Position]) -> List<Position> {
  var merged = List<Position>(), next = 0
  merged.reserve(a.size + b.size)
  for span in a {
    while next < b.size and b[next] <= span {
      if b[next] < span { merged.push(b[next]) }
      next += 1
    }

    merged.push(span)
  }

  merged.extend(b[next..])
  merged
}
