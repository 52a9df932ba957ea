// What the recorded times mean if each clock's true error is known. The program never knows those
// errors, so only claims use this.

import ./spans { Span }
import ./timing { Relation, Wobble }

// How many nanoseconds each recorded time is ahead of the true time. What's left out is 0.
pub data ClockErrors {
  // The part that's constant, by machine.
  offsets: Map<Text, Int>,
  // The part that varies, by span id.
  wobbles: Map<Text, Wobble>,
}

pub spec fn error_on(machine: Str, errors: ClockErrors) -> Int {
  errors.offsets.get(machine) else 0
}

pub spec fn wobble_of(span: Span, errors: ClockErrors) -> Wobble {
  errors.wobbles.get(span.id) else Wobble { start: 0, end: 0 }
}

pub spec fn true_start(span: Span, errors: ClockErrors) -> Int {
  span.start - error_on(span.machine, errors) - wobble_of(span, errors).start
}

pub spec fn true_end(span: Span, errors: ClockErrors) -> Int {
  span.end - error_on(span.machine, errors) - wobble_of(span, errors).end
}

// Whether no clock's error varies by more than the tolerance.
pub spec fn ClockErrors.vary_within(self, tolerance: Duration) -> Bool {
  every _, wobble in @wobbles { wobble.is_within(tolerance) }
}

// Whether a child sticks out by no more than the tolerance, once the offsets are taken away.
pub spec fn ran_inside(
  child: Span,
  parent: Span,
  errors: ClockErrors,
  tolerance: Duration,
) -> Bool {
  lead = error_on(child.machine, errors) - error_on(parent.machine, errors)
  slack = tolerance.micros() * 1000
  parent.start - slack <= child.start - lead
    and (child.is_detached or child.end - lead <= parent.end + slack)
}

// This is all that's assumed of the errors.
pub spec fn ran_inside_parents(spans: [Span], errors: ClockErrors, tolerance: Duration) -> Bool {
  errors.vary_within(tolerance) and every child in spans {
    every parent in spans {
      if child.parent == parent.id { ran_inside(child, parent, errors, tolerance) }
    }
  }
}

// Whether a relation held in true time. No span is in a relation with itself.
pub spec fn really(relation: Relation, first: Span, second: Span, errors: ClockErrors) -> Bool {
  first.id != second.id
    and true_start(first, errors) < true_end(second, errors)
    and match relation {
      :before => true_end(first, errors) <= true_start(second, errors)
      :overlapping => true_start(second, errors) < true_end(first, errors)
    }
}
