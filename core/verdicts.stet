// Turns searches into a verdict, and works out what stood in the way of a match.

import ./patterns { Pattern }
import ./search { Assignment, Search }
import ./spans { Span }
import ./trees { CallTree, Position }

pub type Verdict =
  // The spans match, whatever the clocks' errors are.
  | matched(Match)
  // Clock error or missing spans leave the answer open.
  | uncertain(Shortfall)
  // No parent is missing, and no clock errors would make the spans match.
  | mismatched(Shortfall)

pub data Filled { role: Text, span: Span }

// The roles that were filled, in the order that the pattern gives them.
pub type Match { pub readonly filled: List<Filled> }
  where every i in 0..filled.size {
    every j in 0..i { filled[i].span.id != filled[j].span.id }
  }

pub Match is Equal

pub data Shortfall {
  // The deepest partial match. It's a whole match if there are only doubts.
  partial: Match,
  // Why it can't go further with the spans that were supplied.
  blockers: List<Blocker>,
  // What the spans leave open.
  doubts: List<Doubt>,
}

// `under` is the parent role, which the pattern's root doesn't have.
pub type Blocker =
  // No span is of the kind that the role asks for.
  | absent(Vacancy)
  // Some are, but they all fill other roles.
  | all_taken(Vacancy)

pub data Vacancy { role: Text, under: Filled? }

pub type Doubt =
  // Spans name these ids as their parents, so some of the trace was lost.
  | missing_parents(List<Text>)

// The span that fills the first role with this name.
pub fn Match.span(self, role: Str) -> Span? {
  @filled.first_where(filled => filled.role == role)?.span
}

pub fn decide(tree: CallTree, pattern: Pattern) -> Verdict {
  search = Search(tree, pattern)
  if search.find() is some(chosen) { return :matched(match_of(search, chosen)) }

  var shortfall = deepest_partial_match(tree, pattern)
  if tree.is_complete() { return :mismatched(shortfall) }
  shortfall.doubts.push(:missing_parents(tree.missing_parents))
  :uncertain(shortfall)
}

// Asks for one more role at a time, until the spans can't supply it.
fn deepest_partial_match(tree: CallTree, pattern: Pattern) -> Shortfall {
  var partial = Match { filled: [] }, reached = Assignment()
  for role in 0..pattern.roles.size {
    stage = pattern.only(id => id <= role)
    search = Search(tree, stage)
    chosen = search.find()
      else return Shortfall { partial, blockers: [vacancy_blocker(search, reached)], doubts: [] }

    partial = match_of(search, chosen)
    reached = chosen
  }

  panic("the last stage is the whole pattern, which has no match")
}

// Says why no span can fill the role that follows those in `reached`.
fn vacancy_blocker(search: Search, reached: [Position?]) -> Blocker {
  role = search.pattern.roles[reached.size]
  under = role.parent.map(parent => filled_role(search, reached, parent))
  vacancy = Vacancy { role: role.name, under }
  if search.candidates(reached.size, reached).is_empty() {
    :absent(vacancy)
  } else {
    :all_taken(vacancy)
  }
}

fn match_of(search: Search, chosen: [Position?]) -> Match {
  Match { filled: List.filled_by(chosen.size, role => filled_role(search, chosen, role)) }
}

fn filled_role(search: Search, chosen: [Position?], role: Int) -> Filled {
  position = chosen[role] else panic("only a role that was filled is reported")
  Filled { role: search.pattern.roles[role].name, span: search.tree.spans[position] }
}
