// Puts a verdict into words, for the output of a test.

part of verdicts

// How many spans of one list are put into words.
const most_shown = 10

pub Verdict is Shown {
  fn text(self) -> Text {
    match self {
      :matched(found) => report("matched", found, [])
      :uncertain(shortfall) => report("uncertain", shortfall.partial, shortfall.reasons())
      :mismatched(shortfall) => report("mismatched", shortfall.partial, shortfall.reasons())
    }
  }
}

pub Survey is Shown {
  fn text(self) -> Text { ([@outcome.name] + indented(@reasons())).join("\n") }
}

// Says how many spans were tried, and then spells out those that didn't match.
pub fn Survey.reasons(self) -> List<Text> {
  matched = @trials.count(trial => trial.verdict is :matched(_))
  tried = "tried {@trials.size.with_noun("span")} for {described(@role, @narrowing)}"
  summary = if @trials.is_empty() {
    "{tried}, as none was found"
  } else {
    "{tried}, of which {matched.with_commas()} matched"
  }

  var lines: List<Text> = [summary] + spelled_out(@role, @trials)
  if not @missing_parents.is_empty() {
    lines.push("in doubt: {Doubt.missing_parents(@missing_parents)}")
  }

  lines
}

// The spans that didn't match, each above its own partial match and reasons. Those that fail come
// first, so that they aren't crowded out by doubts.
fn spelled_out(role: Str, trials: [Trial]) -> List<Text> {
  var lines = List<Text>(), count = 0
  for outcome in [Outcome.mismatched, Outcome.uncertain] {
    for trial in trials {
      :uncertain(shortfall) | :mismatched(shortfall) = trial.verdict else continue
      if trial.verdict.outcome() != outcome { continue }
      count += 1
      if count > most_shown { continue }

      below = shortfall.partial.filled.filter(filled => filled.span.id != trial.span.id)
      lines.push("{role} ({whereabouts(trial.span)}) is {outcome.name}")
      lines.append(indented(below.map(filled => "{filled}") + shortfall.reasons()))
    }
  }

  lines + and_more(count)
}

fn indented(lines: [Text]) -> List<Text> { lines.map(line => "  {line}") }

fn report(heading: Str, found: Match, reasons: [Text]) -> Text {
  var text: Text = heading
  for line in found.filled.map(filled => "{filled}") + reasons { text.add("\n  {line}") }
  text
}

// A line for each blocker and each doubt. One about an "every" has its spans indented below it.
pub fn Shortfall.reasons(self) -> List<Text> {
  var lines = List<Text>()
  for blocker in @blockers {
    lines.push("blocked: {blocker}")
    if blocker is :not_every(lapses) { lines.append(lapses.details()) }
  }

  for doubt in @doubts {
    lines.push("in doubt: {doubt}")
    if doubt is :maybe_not_every(lapses) { lines.append(lapses.details()) }
  }

  lines
}

fn Lapses.details(self) -> List<Text> { indented(spelled_out(@role, @trials)) }

pub Filled is Shown {
  fn text(self) -> Text { "{@role} ({whereabouts(@span)})" }
}

pub Match is Shown {
  fn text(self) -> Text { @filled.map(filled => "{filled}").join(", ") }
}

pub Blocker is Shown {
  fn text(self) -> Text {
    match self {
      :absent(vacancy) => "found no span for {vacancy.wording()}"
      :all_taken(vacancy) => "every span found for {vacancy.wording()} fills another role"
      :mistimed(pair) => "{pair.first} doesn't {pair.wording()}"
      :forbidden(seen) => "{seen.under} contains the forbidden {seen.found}"
      :miscounted(tally) => tally.wording()
      :not_every(lapses) => "not every {lapses.wording()} matches"
    }
  }
}

pub Doubt is Shown {
  fn text(self) -> Text {
    match self {
      :timing(pair) => "{pair.first} may or may not {pair.wording()}, as {pair.cause()}"
      :maybe_forbidden(seen) => "{seen.under} may contain the forbidden {seen.found}"
      :maybe_miscounted(tally) => tally.wording()
      :maybe_not_every(lapses) => "not every {lapses.wording()} is sure to match"
      :missing_parents(ids) => "spans were lost, including {ids.join(", ")}"
    }
  }
}

fn Vacancy.wording(self) -> Text {
  kind = described(@role, @narrowing)
  if @under is some(parent) { "{kind} under {parent}" } else { kind }
}

fn Lapses.wording(self) -> Text { "{described(@role, @narrowing)} under {@under}" }

fn Tally.wording(self) -> Text {
  wanted = "{@under} should contain {@bounds} of {with_conditions(@role, @conditions)}"
  if @possible.is_empty() { return "{wanted}: found {listing(@certain)}" }
  "{wanted}: found {listing(@certain)} for certain, and possibly {listing(@possible)} besides"
}

// How many spans there are, and which come first.
fn listing(spans: [Span]) -> Text {
  if spans.is_empty() { return "none" }
  shown = spans.first_items(most_shown).map(span => whereabouts(span))
  "{spans.size.with_commas()} ({(shown + and_more(spans.size)).join(", ")})"
}

// The last item of a list of this size, if it's too long to show.
fn and_more(size: Size) -> List<Text> {
  if size > most_shown { ["and {(size - most_shown).with_commas()} more"] } else { [] }
}

fn whereabouts(span: Span) -> Text { "span {span.id} on {span.machine}" }

// What the first span is meant to do.
fn Comparison.wording(self) -> Text {
  match @relation {
    :before => "end before {@second} starts"
    :overlapping => "overlap {@second}"
  }
}

// Why the relation is open.
fn Comparison.cause(self) -> Text {
  if @tolerance == 0s { return @clocks() }
  wobble = "times may be off by {amount(nanoseconds_of(@tolerance))}"
  if @first.span.machine == @second.span.machine { wobble } else { "{@clocks()}, and {wobble}" }
}

fn Comparison.clocks(self) -> Text {
  difference = match (@skew.least, @skew.most) {
    (some(least), some(most)) => "between {amount(least)} and {amount(most)}"
    (some(least), none) => "at least {amount(least)}"
    (none, some(most)) => "at most {amount(most)}"
    (none, none) => "unknown"
  }

  "the clock of {@second.span.machine} minus that of {@first.span.machine} is {difference}"
}

// Uses the largest unit that loses nothing.
fn amount(nanoseconds: i128) -> Text {
  if nanoseconds % 1_000_000 == 0 { return "{nanoseconds / 1_000_000} ms" }
  if nanoseconds % 1000 == 0 { "{nanoseconds / 1000} us" } else { "{nanoseconds} ns" }
}
