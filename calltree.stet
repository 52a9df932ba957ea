// Assertions on call trees: matches a pattern of nested, ordered and overlapping operations against
// recorded timing spans, allowing for unrelated work and for clocks that disagree.

pub module

import ./core/clocks
import ./core/spans
import ./core/trees

pub type Span = spans.Span
pub type SpanError = spans.SpanError
pub type CallTree = trees.CallTree
pub type Skew = clocks.Skew
