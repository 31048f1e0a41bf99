// Rough estimates of how long some work takes. They only decide which shortcuts are worth taking.

import ./conditions { Condition, Test }
import ./listings { Listing, max_small_listing }
import ./records { Record }

// Effort is counted in the values and spans of large sets that could be read or copied in the same
// time. It's a float so that no total can overflow.
internal type Effort = distinct F64

internal const no_effort = Effort(0.0)

// To read or copy one value or span of a large set.
internal const piece_effort = Effort(1.0)

// To try one row and rule it out.
internal const row_effort = piece_effort * 16.0

// To read one of a region's visits. It usually takes less than this.
internal const visit_effort = row_effort

internal fn Effort.times(self, count: Int) -> Effort { self * F64(count) }

// How many jobs this is enough for, if each takes `one`.
internal fn Effort.pays_for(self, one: Effort) -> Size {
  (self / one).to_int_clamped(0, Size.max_items())
}

internal fn effort_to_read(listing: Listing) -> Effort { effort_for(listing.pieces()) }

// What it takes to narrow a condition to the inputs that match `later` once `changes` are made.
internal fn effort_to_pass(condition: Condition, changes: Record, later: Condition) -> Effort {
  total_by_field(condition, changes, later, effort_to_combine)
}

// What it takes to narrow it to each way of failing one of those tests instead.
internal fn effort_to_escape(condition: Condition, changes: Record, later: Condition) -> Effort {
  total_by_field(condition, changes, later, (own, test) => effort_to_combine(own, test.opposite()))
}

// Adds up an effort for each field that both conditions test, and that `changes` don't assign.
fn total_by_field(
  condition: Condition,
  changes: Record,
  later: Condition,
  effort_of: pure fn(Test, Test) -> Effort,
) -> Effort {
  var total = no_effort
  for field, test in later.tests {
    own = condition.tests.get(field) else continue
    if changes.get(field) is none { total += effort_of(own, test) }
  }

  total
}

// What `Test.both` may have to read or copy.
fn effort_to_combine(one: Test, other: Test) -> Effort {
  effort_for(match (one, other) {
    (:one_of(a), :one_of(b)) => min(a.pieces(), b.pieces())
    (:one_of(kept), :none_of(_)) | (:none_of(_), :one_of(kept)) => kept.pieces()
    (:none_of(a), :none_of(b)) => max(a.pieces(), b.pieces())
  })
}

// A set that isn't large counts as no effort.
fn effort_for(pieces: Int) -> Effort {
  if pieces > max_small_listing { piece_effort.times(pieces) } else { no_effort }
}
