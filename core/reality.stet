// What the recorded times mean if each clock's true error is known. The program never knows those
// errors, so only claims use this.

import ./spans { Span }
import ./timing { Relation }

// How many nanoseconds each machine's clock is ahead of the true time. One that's left out is
// right.
pub type ClockErrors = Map<Text, Int>

pub spec fn error_on(machine: Str, errors: ClockErrors) -> Int { errors.get(machine) else 0 }

pub spec fn true_start(span: Span, errors: ClockErrors) -> Int {
  span.start - error_on(span.machine, errors)
}

pub spec fn true_end(span: Span, errors: ClockErrors) -> Int {
  span.end - error_on(span.machine, errors)
}

// `slack` is in nanoseconds.
pub spec fn ran_inside(child: Span, parent: Span, errors: ClockErrors, slack: Int) -> Bool {
  true_start(parent, errors) - slack <= true_start(child, errors)
    and (child.is_detached or true_end(child, errors) <= true_end(parent, errors) + slack)
}

// This is all that's assumed of the errors.
pub spec fn ran_inside_parents(spans: [Span], errors: ClockErrors, tolerance: Duration) -> Bool {
  every child in spans {
    every parent in spans {
      if child.parent == parent.id { ran_inside(child, parent, errors, tolerance.micros() * 1000) }
    }
  }
}

// Whether a relation held in true time. No span is in a relation with itself.
pub spec fn really(relation: Relation, first: Span, second: Span, errors: ClockErrors) -> Bool {
  first.id != second.id
    and true_start(first, errors) < true_end(second, errors)
    and match relation {
      :before => true_end(first, errors) <= true_start(second, errors)
      :overlapping => true_start(second, errors) < true_end(first, errors)
    }
}
