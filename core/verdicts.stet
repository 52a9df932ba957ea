// Turns searches into a verdict, and works out what stood in the way of a match.

part meaning, surveys, wording

import ./clocks { Skew }
import ./counts { Bounds }
import ./descriptions { conditions_on, described, with_conditions }
import ./goals { Clause }
import ./patterns { Narrowing, Pattern, RoleId }
import ./reality { ClockErrors, really }
import ./search { Assignment, Search, span_in }
import ./spans { Span, have_unique_ids, lies_under }
import ./timing { Certainty, Relation, nanoseconds_of }
import ./trees { CallTree, Position }

// Each span's own verdict names only this many missing parents. If every trace has lost its root,
// naming them all for each span would take memory that's quadratic in the traces.
const most_parents_repeated = 10

pub type Verdict =
  // The spans match, whatever the clocks' errors are.
  | matched(Match)
  // Clock error or missing spans leave the answer open.
  | uncertain(Shortfall)
  // No parent is missing, and no clock errors would make the spans match.
  | mismatched(Shortfall)

pub data Filled { role: Text, span: Span }

// The roles that were filled, in the order that the pattern gives them.
pub type Match { pub readonly filled: List<Filled> }
  // No span fills two roles, in a whole match, a partial one or that of a forbidden part.
  claim every i in 0..@filled.size {
    every j in 0..i { @filled[i].span.id != @filled[j].span.id }
  }

pub Match is Equal

pub data Shortfall {
  // The deepest partial match. It's a whole match if there are only doubts.
  partial: Match,
  // Why it can't go further with the spans that were supplied.
  blockers: List<Blocker>,
  // What the spans leave open.
  doubts: List<Doubt>,
}

pub type Blocker =
  // No span is of the kind that the role asks for.
  | absent(Vacancy)
  // Some are, but they all fill other roles.
  | all_taken(Vacancy)
  // A span could fill the next role, but no clock errors would make this relation hold.
  | mistimed(Comparison)
  // Something forbidden certainly happened.
  | forbidden(Sighting)
  // A count is certainly outside its bounds.
  | miscounted(Tally)
  // A span that an "every" covers certainly doesn't match.
  | not_every(Lapses)

// A role that wasn't filled. `under` is its parent, which the pattern's root doesn't have.
pub data Vacancy { role: Text, narrowing: Frozen<Narrowing>? = none, under: Filled? }

pub data Comparison {
  relation: Relation,
  first: Filled,
  second: Filled,
  // How far the second span's clock may be ahead of the first's.
  skew: Skew,
  // How much each clock's error may vary besides.
  tolerance: Duration,
}

// A match of a forbidden part, under the role that forbids it.
pub data Sighting { found: Match, under: Filled }

// The descendants of `under` that match a counted part, whose first role is `role`.
pub type Tally {
  pub readonly role: Text,
  // In words, whatever a span needs besides its name to be counted, such as "after reserve".
  pub readonly conditions: List<Text>,
  pub readonly under: Filled,
  pub readonly bounds: Bounds,
  pub readonly certain: List<Span>,
  // The others that may match.
  pub readonly possible: List<Span>,
}
  // No span is counted twice.
  claim have_unique_ids(@certain) and have_unique_ids(@possible)
  claim every sure in @certain {
    every other in @possible { sure.id != other.id }
  }

pub Tally is Equal

// The descendants of `under` that fail an "every" or are in doubt, each with its own reasons. They
// all fit the part's first role, which is `role`.
pub data Lapses {
  role: Text,
  narrowing: Frozen<Narrowing>? = none,
  under: Filled,
  trials: List<Trial>,
}

pub type Doubt =
  // Clock error could make this relation either hold or not.
  | timing(Comparison)
  // Something forbidden may have happened. The doubts that follow say why that's open.
  | maybe_forbidden(Sighting)
  // A count may be either within its bounds or outside them.
  | maybe_miscounted(Tally)
  // Some spans that an "every" covers are in doubt, and none certainly fails.
  | maybe_not_every(Lapses)
  // Spans name these ids as their parents, so some of the trace was lost.
  | missing_parents(List<Text>)

// What one check needs to give its verdicts.
type Reporter {
  search: Search,
  // What narrows each role, for every span's verdict to share. If the pattern held these, it
  // couldn't be a constant.
  narrowings: List<Frozen<Narrowing>?>,
}
  claim @narrowings.size == @search.pattern.roles.size

fn Reporter.new(tree: read CallTree, pattern: read Pattern) -> Reporter {
  claim identical(result.search.tree, tree) and identical(result.search.pattern, pattern)

  Reporter {
    search: Search(tree, pattern),
    narrowings: pattern.roles.map(role => role.selector.narrowing()),
  }
}

// The span that fills the first role with this name.
pub fn Match.span(self, role: Str) -> Span? {
  @filled.first_where(filled => filled.role == role)?.span
}

pub fn decide(tree: CallTree, pattern: Pattern) -> Verdict {
  // While spans are missing, the pattern is never ruled out, and no limit is said to be kept.
  claim if not tree.missing_parents.is_empty() { result is not :mismatched(_) }
  claim if not tree.missing_parents.is_empty() and pattern.needs_all_spans() {
    result is :uncertain(_)
  }

  claim if result is :matched(found) { found.is_match(tree, pattern) }
  claim if result is :uncertain(shortfall) | :mismatched(shortfall) {
    shortfall.blames_fairly(tree)
  }

  claim if result is :mismatched(shortfall) { not shortfall.blockers.is_empty() }

  Reporter(tree, pattern).verdict_on(0, Assignment.filled(pattern.roles.size, none), none)
}

// The verdict on the scope at `top`. `outer` fills the roles of the scopes that enclose it.
// With a `pin`, it's that span's own verdict, as the one that fills `top`.
fn Reporter.verdict_on(self, top: RoleId, outer: [Position?], pin: Position?) -> Verdict {
  spec tree = @search.tree
  spec pattern = @search.pattern
  proved require @search.stops_before(top, outer)
  claim if not tree.is_complete() { result is not :mismatched(_) }
  claim if not tree.is_complete() and pattern.needs_all_spans_under(top) { result is :uncertain(_) }
  claim if top == 0 and result is :matched(found) {
    found.is_match(tree, pattern)
      and if pin is some(span) { found.filled.first()?.span == tree.spans.get(span) }
  }

  claim if result is :uncertain(shortfall) | :mismatched(shortfall) {
    shortfall.blames_fairly(tree)
  }

  claim if result is :mismatched(shortfall) { not shortfall.blockers.is_empty() }

  if @search.find_under(top, :certain, outer, pin) is some(chosen) {
    found = match_of(@search, top, chosen)
    prove if top == 0 { found.is_match(tree, pattern) } by {
      reports_a_match(@search, chosen, found)
    }

    return :matched(found)
  }

  var shortfall = match @search.find_under(top, :possible, outer, pin) {
    some(chosen) => @shortfall_of(top, chosen)
    none => @deepest_partial_match(top, outer, pin)
  }

  if not @search.tree.is_complete() {
    missing = @search.tree.missing_parents
    named = if pin is none { missing[..] } else { missing.first_items(most_parents_repeated) }
    shortfall.doubts.push(:missing_parents(named))
    return :uncertain(shortfall)
  }

  if shortfall.blockers.is_empty() { :uncertain(shortfall) } else { :mismatched(shortfall) }
}

// Finds how many of the scope's roles the spans can supply, by doubling and then by bisection. If
// they supply all of them, then a clause is in the way.
fn Reporter.deepest_partial_match(
  self,
  top: RoleId,
  outer: [Position?],
  pin: Position?,
) -> Shortfall {
  proved require @search.stops_before(top, outer)
  claim result.blames_fairly(@search.tree)

  roles = @search.goals[top].roles
  var reached = copy outer, depth = 0, too_deep = roles.size + 1
  while depth + 1 < too_deep {
    count = min(max(2 * depth, 1), (depth + too_deep) / 2)
    if @search.find_first(top, count, true, outer, pin) is some(chosen) {
      reached = chosen
      depth = count
    } else {
      too_deep = count
    }
  }

  role = roles.get(depth) else return @shortfall_of(top, reached)
  if @search.goals[top].timings_of[role].is_empty() { return @vacancy_at(role, top, reached) }
  untimed = @search.find_first(top, depth + 1, false, outer, pin)
    else return @vacancy_at(role, top, reached)

  mistiming_at(role, @search, top, untimed)
}

// Says why a role can't be filled, if `chosen` only fills it by breaking its timings.
fn mistiming_at(role: RoleId, search: Search, top: RoleId, chosen: [Position?]) -> Shortfall {
  proved require search.has_own_spans(top, chosen)
  claim result.blames_fairly(search.tree)

  var reached = copy chosen
  reached[role] = none
  blockers = comparisons(search, top, chosen, :impossible).map(broken => Blocker.mistimed(broken))
  Shortfall { ..progress(search, top, reached), blockers }
}

// Says why a role can't be filled, if it has no span at all. `reached` fills the earlier roles.
fn Reporter.vacancy_at(self, role: RoleId, top: RoleId, reached: [Position?]) -> Shortfall {
  proved require @search.has_own_spans(top, reached)
  claim result.blames_fairly(@search.tree)

  under = @search.pattern.roles[role].parent.map(parent => filled_role(@search, reached, parent))
  vacancy = Vacancy { role: @search.pattern.roles[role].name, narrowing: @narrowings[role], under }

  is_absent = @search.candidates(role, reached).is_empty()
  blocker: Blocker = if is_absent { :absent(vacancy) } else { :all_taken(vacancy) }
  Shortfall { ..progress(@search, top, reached), blockers: [blocker] }
}

// The spans that were chosen for the scope at `top`, and the timings that are open between them.
fn progress(search: Search, top: RoleId, chosen: [Position?]) -> Shortfall {
  proved require search.has_own_spans(top, chosen)

  Shortfall {
    partial: match_of(search, top, chosen),
    blockers: [],
    doubts: comparisons(search, top, chosen, :uncertain).map(open => Doubt.timing(open)),
  }
}

// What's broken or open in the scope at `top`, once all of its roles are filled.
// allow(may-not-terminate): each call goes one clause deeper into the pattern.
fn Reporter.shortfall_of(self, top: RoleId, chosen: [Position?]) -> Shortfall {
  proved require @search.has_own_spans(top, chosen) and @search.stops_at(top, chosen)
  claim every blocker in result.blockers { blocker is not :mistimed(_) }

  var shortfall = progress(@search, top, chosen)
  for clause in @search.goals[top].clauses {
    match clause.quantifier {
      :forbidden => if @search.find_under(clause.top, :certain, chosen) is some(culprits) {
        shortfall.blockers.push(:forbidden(sighting(@search, clause, culprits)))
      } else if @search.find_under(clause.top, :possible, chosen) is some(suspects) {
        shortfall.doubts.push(:maybe_forbidden(sighting(@search, clause, suspects)))
        shortfall.doubts.append(@shortfall_of(clause.top, suspects).doubts)
      }
      :counted(bounds) => {
        tally = @tally_of(clause, bounds, chosen)
        match tally.judge(@search.tree) {
          :impossible => shortfall.blockers.push(:miscounted(tally))
          :uncertain => shortfall.doubts.push(:maybe_miscounted(tally))
          :certain => {}
        }
      }
      :universal => {
        lapses = @lapses_of(clause, chosen)
        if lapses.trials.any(trial => trial.verdict is :mismatched(_)) {
          shortfall.blockers.push(:not_every(lapses))
        } else if not lapses.trials.is_empty() {
          shortfall.doubts.push(:maybe_not_every(lapses))
        }
      }
    }
  }

  shortfall
}

fn sighting(search: Search, clause: Clause, chosen: [Position?]) -> Sighting {
  proved require search.has_own_spans(clause.top, chosen)

  Sighting {
    found: match_of(search, clause.top, chosen),
    under: filled_role(search, chosen, clause.parent),
  }
}

fn Reporter.tally_of(self, clause: Clause, bounds: Bounds, chosen: [Position?]) -> Tally {
  certain = @search.matching(clause.top, :certain, chosen)
  counted = Set.of(certain)
  possible = @search.matching(clause.top, :possible, chosen).filter(span => not counted.has(span))
  Tally {
    role: @search.pattern.roles[clause.top].name,
    conditions: conditions_on(@search.pattern, clause.top, @narrowings[clause.top]),
    under: filled_role(@search, chosen, clause.parent),
    bounds,
    certain: certain.map(span => @search.tree.spans[span]),
    possible: possible.map(span => @search.tree.spans[span]),
  }
}

// Any number of lost spans could count too.
fn Tally.judge(self, tree: CallTree) -> Certainty {
  @bounds.judge(
    @certain.size,
    if tree.is_complete() { @certain.size + @possible.size } else { none },
  )
}

fn Reporter.lapses_of(self, clause: Clause, chosen: [Position?]) -> Lapses {
  proved require @search.stops_before(clause.top, chosen)

  passed = Set.of(@search.matching(clause.top, :certain, chosen))
  others = @search.candidates(clause.top, chosen).filter(span => not passed.has(span))
  Lapses {
    role: @search.pattern.roles[clause.top].name,
    narrowing: @narrowings[clause.top],
    under: filled_role(@search, chosen, clause.parent),
    trials: others.map(span => @trial_of(clause.top, chosen, span)),
  }
}

// The timings of the scope at `top` that are between filled roles and have this certainty.
fn comparisons(
  search: Search,
  top: RoleId,
  chosen: [Position?],
  certainty: Certainty,
) -> List<Comparison> {
  claim if certainty == :impossible {
    every pair in result { pair.is_ruled_out(search.tree) }
  }

  search.goals[top].timings.filter_map(timing => {
    if search.judge(timing, chosen) != certainty { return none }
    Comparison {
      relation: timing.relation,
      first: filled_role(search, chosen, timing.first),
      second: filled_role(search, chosen, timing.second),
      skew: search.tree.skew_between(try chosen[timing.first], try chosen[timing.second]),
      tolerance: search.tree.tolerance,
    }
  })
}

fn match_of(search: Search, top: RoleId, chosen: [Position?]) -> Match {
  proved require search.has_own_spans(top, chosen)
  claim result.reports(
    search,
    search.goals[top].roles.filter(role => span_in(chosen, role) is not none),
    chosen,
  )

  roles = search.goals[top].roles.filter(role => chosen[role] is not none)
  Match { filled: roles.map(role => filled_role(search, chosen, role)) }
}

fn filled_role(search: Search, chosen: [Position?], role: RoleId) -> Filled {
  position = chosen[role] else panic("only a role that was filled is reported")
  Filled { role: search.pattern.roles[role].name, span: search.tree.spans[position] }
}
