// Combining and comparing conditions, as flattening does when one table follows another.

part of conditions

internal fn Condition.matches_after(self, changes: Record, input: Record) -> Bool {
  claim result == accepts(self, changed(input.entries, changes.entries))

  @tests.all((field, test) => test.allows(input.get_after(changes, field)))
}

// Returns the condition for inputs that match this one, and match `later` once `changes` have been
// made to them. It's none if there are no such inputs.
internal fn Condition.followed_by(self, changes: Record, later: Condition) -> Condition? {
  claim every input: Record {
    (result is some(both) and accepts(both, input.entries))
      == (accepts(self, input.entries) and accepts(later, changed(input.entries, changes.entries)))
  }

  claim result is not some(both) or both.joins(self, changes, later)

  var both = copy self
  for field, test in later.tests {
    if changes.get(field) is some(assigned) {
      if not test.allows(assigned) { return none }
    } else {
      both = both.narrowed(field, test)
    }
  }

  if both.tests.any((_, test) => test.is_impossible()) { none } else { both }
}

// Field by field, this is what `followed_by` makes of two conditions.
internal spec fn Condition.joins(
  self,
  first: Condition,
  changes: Record,
  later: Condition,
) -> Bool {
  opaque
  can_pass(changes, later) and every field: Text {
    every value: Text? {
      @permits(field, value)
        == (first.permits(field, value)
          and (value_of(changes.entries, field) is not none or later.permits(field, value)))
    }
  }
}

// The assignments themselves fail none of the tests.
internal spec fn can_pass(changes: Record, later: Condition) -> Bool {
  every field, test in later.tests {
    value_of(changes.entries, field) is none or allows(test, value_of(changes.entries, field))
  }
}

internal proof fn joined_accepts(
  both: Condition,
  first: Condition,
  changes: Record,
  later: Condition,
) {
  require both.joins(first, changes, later)
  claim every input: Record {
    accepts(both, input.entries)
      == (accepts(first, input.entries) and accepts(later, changed(input.entries, changes.entries)))
  }
}

// Returns true if no input that matches this condition matches `later` once `changes` are made.
internal fn Condition.rules_out(self, changes: Record, later: Condition) -> Bool {
  claim if result {
    every input: Record {
      not (accepts(self, input.entries) and accepts(later, changed(input.entries, changes.entries)))
    }
  }

  claim result or can_pass(changes, later)

  later.tests.any((field, test) => {
    if changes.get(field) is some(assigned) { return not test.allows(assigned) }
    @tests.get(field) is some(own) and own.implies(test.opposite())
  })
}

// Returns true if every input that matches this condition matches `later` once `changes` are made.
internal fn Condition.ensures(self, changes: Record, later: Condition) -> Bool {
  claim if result {
    every input: Record {
      not accepts(self, input.entries) or accepts(later, changed(input.entries, changes.entries))
    }
  }

  // A large set may be inside a range that thousands of rows have. So it's only read for the rows
  // whose other tests are all sure to pass.
  others_pass = later.tests.all((field, test) => {
    if changes.get(field) is some(assigned) { return test.allows(assigned) }
    @tests.get(field) is some(own) and (own.is_large() or own.implies(test))
  })

  others_pass and later.tests.all((field, test) => {
    if changes.get(field) is not none { return true }
    @tests.get(field) is some(own) and (not own.is_large() or own.implies(test))
  })
}

// Whatever matches this condition matches `whole` too.
internal spec fn Condition.is_inside(self, whole: Condition) -> Bool {
  every input: Record {
    not accepts(self, input.entries) or accepts(whole, input.entries)
  }
}

// The field may have this value, whatever the others have.
internal spec fn Condition.permits(self, field: Text, value: Text?) -> Bool {
  @tests.get(field) is not some(test) or allows(test, value)
}

internal proof fn accepts_by_field(condition: Condition, input: [Entry]) {
  claim accepts(condition, input)
    == every field: Text { condition.permits(field, value_of(input, field)) }
}

// Returns a condition that only has the tests of some fields.
internal fn Condition.only(self, keep: pure fn(Str) -> Bool) -> Condition {
  claim every field: Text {
    identical(result.tests.get(field), if keep(field) { @tests.get(field) } else { none })
  }

  Condition { tests: @tests.filter((field, _) => keep(field)) }
}

// Returns a condition that has the tests of `top`, and this one's for the other fields.
internal fn Condition.overlaid(self, top: Condition) -> Condition {
  claim result.overlays(self, top)

  var tests = copy @tests
  for field, test in top.tests { tests[field] = test }
  Condition { tests }
}

internal spec fn Condition.overlays(self, bottom: Condition, top: Condition) -> Bool {
  every field: Text {
    identical(@tests.get(field), top.tests.get(field) else bottom.tests.get(field))
  }
}

internal fn Test.is_large(self) -> Bool { @listing().pieces() > max_small_listing }

internal fn Condition.has_large_set(self) -> Bool { @tests.any((_, test) => test.is_large()) }

internal fn Condition.without_large_sets(self) -> Condition {
  claim @is_inside(result)

  Condition { tests: @tests.filter((_, test) => not test.is_large()) }
}

internal fn Test.opposite(self) -> Test {
  match self {
    :one_of(listing) => :none_of(listing)
    :none_of(listing) => :one_of(listing)
  }
}

// There's always some text that isn't listed, so only an empty `one_of` allows nothing.
fn Test.is_impossible(self) -> Bool { self is :one_of(listing) and listing.pieces() == 0 }

// Returns the test that allows what either of these does.
internal fn Test.either(self, other: Test) -> Test {
  claim every value: Text? {
    allows(result, value) == (allows(self, value) or allows(other, value))
  }

  @opposite().both(other.opposite()).opposite()
}
