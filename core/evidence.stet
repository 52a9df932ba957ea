// Gathers what the spans show about the clocks, from the rule that children run inside their
// parents.

import ./clocks { Clocks, Limit, Machine, true_lead }
import ./spans { Span, SpanError }

// The tightest limit that's been seen for each ordered pair of machines, and the child that set it.
pub type Evidence { tightest: Map<(Machine, Machine), (i128, Text)> }

pub fn Evidence.new() -> Evidence { Evidence { tightest: Map() } }

pub spec fn Evidence.allows(self, errors: [i128]) -> Bool {
  every pair, limit in @tightest { true_lead(errors, pair.0, pair.1) <= limit.0 }
}

// A child starts after its parent does, which limits how far ahead its clock is. It also ends
// before its parent does, which limits how far behind.
pub fn Evidence.add_call(
  edit self,
  parent: Span,
  caller: Machine,
  child: Span,
  callee: Machine,
  tolerance: i128,
) {
  @add(caller, callee, i128(child.start) - parent.start + tolerance, child.id)
  if not child.is_detached {
    @add(callee, caller, i128(parent.end) - child.end + tolerance, child.id)
  }
}

fn Evidence.add(edit self, from: Machine, to: Machine, lead: i128, child: Str) {
  claim every errors: List<i128> {
    if (old self).allows(errors) and true_lead(errors, from, to) <= lead { @allows(errors) }
  }

  if @tightest.get((from, to)) is some((known, _)) and known <= lead { return }
  @tightest[(from, to)] = (lead, child)
}

pub fn Evidence.to_clocks(self, machine_count: Size) -> Clocks {
  claim if succeeds {
    every errors: List<i128> {
      if @allows(errors) { result.allow(errors) }
    }
  }

  limits = @tightest.map(((from, to), (lead, _)) => Limit { from, to, lead })
  Clocks(machine_count, limits) catch contradiction {
    children = @tightest.map((_, (_, child)) => child)
    var ids = contradiction.limits.map(index => children[index]).sorted()
    ids.dedup()
    fail SpanError.outside_parent(ids)
  }
}
