import ./patterns { of_one }

fn op(name: Str) -> Pattern { of_one(name, name) }

// The twins among the root's required children.
fn twins_in(pattern: Pattern) -> List<(RoleId, RoleId)> {
  ids = List.filled_by(pattern.roles.size, id => id)
  twins_among(
    pattern,
    ids.filter(id => pattern.roles[id].parent == 0 and pattern.roles[id].scope == 0),
  )
}

test "like roles in parallel are twins, but those in order aren't" {
  parts = [op("read"), op("write"), op("read"), op("read")]
  expect twins_in(op("job").containing_in_parallel(parts)) == [(1, 3), (3, 4)]
  expect twins_in(op("job").containing_in_order(parts)).is_empty()
}

test "roles are only twins if all that's nested in them is alike" {
  (read_op, write) = (op("read"), op("write"))
  parts = [
    op("item").containing_in_order([read_op, write]),
    op("item").containing_in_parallel([read_op, write]),
    op("item").containing(read_op).containing(write),
    op("item").containing(read_op.containing(write)),
    op("item").containing(read_op).without(write),
    op("item").containing(read_op).containing(write.on("db")),
  ]

  (a, b) = (each(0..parts.size), each(0..parts.size))
  expect twins_in(op("job").containing(parts[a]).containing(parts[b])).is_empty() == (a != b)
}

test "a timing on just one of two roles tells them apart, even from a forbidden part" {
  pattern =
    op("job").containing(op("read").named("first")).containing(op("read")).without(op("write"))
  expect twins_in(pattern) == [(1, 2)]
  expect twins_in(pattern.where_before("write", "first")).is_empty()
}

test "the first roles of repeated calls are twins, unless the calls differ" {
  (read_op, write) = (op("read"), op("write"))
  once = op("job").containing_in_order([read_op, write])
  twice = once.containing_in_order([read_op, write])
  expect twins_in(twice.containing_in_order([read_op, write])) == [(1, 3), (3, 5)]
  expect twins_in(once.containing_in_parallel([read_op, write])).is_empty()
  expect twins_in(once.containing_in_order([read_op, write.containing(op("log"))])).is_empty()
  expect twins_in(once.containing_in_order([read_op, write, op("log")])).is_empty()
}

test "roles are only twins if they count alike" {
  parts = [
    op("item").without(op("read")),
    op("item").containing_at_least(2, op("read")),
    op("item").containing_exactly(2, op("read")),
    op("item").containing_at_most(2, op("read")),
    op("item").where_every(op("read")),
  ]

  (a, b) = (each(0..parts.size), each(0..parts.size))
  expect twins_in(op("job").containing(parts[a]).containing(parts[b])).is_empty() == (a != b)
}
