// Works out how far the machines' clocks can disagree. This is about the part of each clock's error
// that's fixed, but unknown. Limits on the differences between those errors add up along any chain
// of machines, so the tightest bound is a shortest path.
//
// Amounts are in i128, since the difference between two recorded times needn't fit in an Int.

// Machines are numbered from 0.
pub type Machine = Int

// Says that the clock of `to` is at most `lead` ahead of the clock of `from`.
pub data Limit { from: Machine, to: Machine, lead: i128 }

// How many nanoseconds one clock may be ahead of another. An end that's none is unbounded.
pub data Skew { least: i128?, most: i128? }

pub spec fn Skew.allows(self, lead: Int) -> Bool { (@least else lead) <= lead <= (@most else lead) }

// Holds the indexes of limits that can't all be true.
pub data Contradiction { limits: List<Int> }

pub type Clocks {
  // leads[from][to] is the most that the clock of `to` can be ahead of the clock of `from`.
  leads: List<List<i128?>>,
  // An error for each clock, such that together they keep all of the limits.
  pub readonly plausible_errors: List<i128>,
}

// How far one clock is ahead of another, if `errors` has each machine's true error.
pub spec fn true_lead(errors: [i128], from: Machine, to: Machine) -> Int {
  (errors.get(to) else 0) - (errors.get(from) else 0)
}

pub spec fn keeps_limits(errors: [i128], limits: [Limit]) -> Bool {
  every limit in limits { true_lead(errors, limit.from, limit.to) <= limit.lead }
}

spec fn covers(leads: [i128?], errors: [i128], from: Machine) -> Bool {
  every to in 0..leads.size {
    if leads[to] is some(lead) { true_lead(errors, from, to) <= lead }
  }
}

// Whether these true errors are within all of the bounds.
pub spec fn Clocks.allow(self, errors: [i128]) -> Bool {
  every from in 0..@leads.size { covers(@leads[from], errors, from) }
}

pub fn Clocks.new(count: Size, limits: [Limit]) -> Clocks fails Contradiction {
  claim if succeeds {
    every errors: List<i128> {
      if keeps_limits(errors, limits) { result.allow(errors) }
    }
  }

  plausible_errors = errors_within(count, limits)
  Clocks { leads: List.filled_by(count, from => leads_over(from, count, limits)), plausible_errors }
}

// How far the clock of `to` may be ahead of the clock of `from`.
pub fn Clocks.skew(self, from: Machine, to: Machine) -> Skew {
  claim every errors: List<i128> {
    if @allow(errors) { result.allows(true_lead(errors, from, to)) }
  }

  Skew { least: @leads[to][from].map(lead => -lead), most: @leads[from][to] }
}

fn leads_over(from: Machine, count: Size, limits: [Limit]) -> List<i128?> {
  claim every errors: List<i128> {
    if keeps_limits(errors, limits) { covers(result, errors, from) }
  }

  var leads = List<i128?>.filled(count, none), reasons = List<Int?>.filled(count, none)
  leads[from] = 0
  for _ in 0..count {
    if tighten_all(edit leads, edit reasons, limits) is none { break }
  }

  leads
}

// Consistent limits settle in fewer rounds than there are machines (Bellman-Ford).
fn errors_within(count: Size, limits: [Limit]) -> List<i128> {
  var leads = List<i128?>.filled(count, 0), reasons = List<Int?>.filled(count, none)
  var unsettled: Machine? = none
  for _ in 0..count {
    unsettled = tighten_all(edit leads, edit reasons, limits)
    if unsettled is none { break }
  }

  if unsettled is some(machine) {
    fail Contradiction { limits: cycle_behind(machine, reasons, limits) }
  }

  leads.map(lead => lead else panic("every machine starts with a lead"))
}

// Applies each limit, and returns the last machine whose lead fell. The limits are in the tree's
// order, so going backward and then forward carries a bound up and down a whole branch at once.
fn tighten_all(edit leads: [i128?], edit reasons: [Int?], limits: [Limit]) -> Machine? {
  claim every errors: List<i128> {
    every from: Machine {
      if keeps_limits(errors, limits) and covers(old leads, errors, from) {
        covers(leads, errors, from)
      }
    }
  }

  var tightened: Machine? = none
  for step in 0..2 * limits.size {
    index = if step < limits.size { limits.size - 1 - step } else { step - limits.size }
    limit = limits[index]
    base = leads[limit.from] else continue
    if leads[limit.to] is some(known) and known <= base + limit.lead { continue }
    leads[limit.to] = base + limit.lead
    reasons[limit.to] = index
    tightened = limit.to
  }

  tightened
}

// Follows the limits that keep lowering a machine's lead, and returns the cycle that they run into.
fn cycle_behind(unsettled: Machine, reasons: [Int?], limits: [Limit]) -> List<Int> {
  var path = List<Int>(), machine = unsettled
  for _ in 0..=reasons.size {
    reason = reasons[machine] else break
    if path.find(reason) is some(start) { return path.split_off(start) }
    path.push(reason)
    machine = limits[reason].from
  }

  panic("a lead that never settles comes from a cycle")
}
