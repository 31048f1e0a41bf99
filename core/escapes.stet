// The steps of a search: finding an input that matches a condition, and the ways out of a row.

part of conditions

// A search never halves a set that has no more values and spans than this.
const max_whole_set = 32

// A test of a later condition, which an input could fail.
internal data Escape { field: Text, test: Test }

internal spec fn fails_one(escapes: [Escape], input: Record) -> Bool {
  any escape in escapes {
    not allows(escape.test, value_of(input.entries, escape.field))
  }
}

internal spec fn Condition.only_has_escaped(self, escapes: [Escape]) -> Bool {
  every input: Record {
    not accepts(self, input.entries) or fails_one(escapes, input)
  }
}

// Returns a record that matches and differs from `near` only where it must, or none if none does.
internal fn Condition.example(self, near: Record) -> Record? {
  claim if result is none {
    every input: Record { not accepts(self, input.entries) }
  }

  claim if result is some(example) { accepts(self, example.entries) }

  var example = copy near
  for field, test in @tests {
    invariant every name, own in @tests {
      _rest.has(name) or allows(own, value_of(example.entries, name))
    }

    if test.is_impossible() { return none }
    test.fit(edit example, field)
  }

  example
}

// Changes a record's field, if it has to, so that it passes this test.
fn Test.fit(self, edit record: Record, field: Str) {
  claim @is_impossible() or allows(self, value_of(record.entries, field))
  claim every name: Text {
    name == field or value_of(record.entries, name) == value_of((old record).entries, name)
  }

  if @allows(record.get(field)) { return }
  if self is :one_of(listing) and listing.sample() is some(value) {
    record.assign(field, value)
  } else {
    record.remove(field)
  }
}

// Lists the tests of `later` that an input could fail, if it matches this condition and `changes`
// don't assign the field.
internal fn Condition.escapes(self, changes: Record, later: Condition) -> List<Escape> {
  claim if can_pass(changes, later) {
    every input: Record {
      if accepts(self, input.entries)
          and not accepts(later, changed(input.entries, changes.entries)) {
        fails_one(result, input)
      }
    }
  }

  claim every input: Record {
    not (fails_one(result, input) and accepts(later, changed(input.entries, changes.entries)))
  }

  var escapes = List<Escape>()
  for field, test in later.tests {
    is_settled =
      changes.get(field) is not none or (@tests.get(field) is some(own) and own.implies(test))
    if not is_settled { escapes.push(Escape { field, test }) }
  }

  escapes
}

// Leaves out the inputs that pass an escape's test.
internal fn Condition.trimmed(take self, escape: Escape) -> Condition {
  claim every input: Record {
    accepts(result, input.entries)
      == (accepts(old self, input.entries) and fails_one([escape], input))
  }

  @narrowed(escape.field, escape.test.opposite())
}

// Narrows a condition to one way out of a later row, and has its example go that way too.
internal fn Condition.taking(take self, escape: Escape, edit example: Record) -> Condition {
  narrower = @trimmed(escape)
  narrower.tests[escape.field].fit(edit example, escape.field)
  narrower
}

// Returns conditions that don't overlap, for the inputs that match this one and fail some of those
// tests. With `halves`, it also cuts in two each large set that it takes values from.
internal fn Condition.escaping(take self, escapes: [Escape], halves: Bool) -> List<Condition> {
  claim every input: Record {
    if accepts(old self, input.entries) and fails_one(escapes, input) {
      any part in result { accepts(part, input.entries) }
    }
  }

  claim every part in result { part.is_inside(old self) }

  claim every part in result { part.only_has_escaped(escapes) }

  last = escapes.last() else return []
  var parts = List<Condition>(), passing = self
  for at, escape in escapes[..escapes.size - 1] {
    invariant every part in parts { part.only_has_escaped(escapes) }
    invariant passing.is_inside(old self) and every part in parts { part.is_inside(old self) }
    invariant every input: Record {
      if accepts(old self, input.entries) {
        (any part in parts { accepts(part, input.entries) })
          or (accepts(passing, input.entries) and not fails_one(escapes[..at], input))
      }
    }

    parts.append(passing.failing(escape, halves))
    passing = passing.narrowed(escape.field, escape.test)
  }

  // The last part takes `passing` itself, so that its sets needn't be copied.
  parts.append(passing.failing(last, halves))
  parts
}

fn Condition.failing(take self, escape: Escape, halves: Bool) -> List<Condition> {
  claim every input: Record {
    (any part in result { accepts(part, input.entries) })
      == (accepts(old self, input.entries)
        and not allows(escape.test, value_of(input.entries, escape.field)))
  }

  whole = @trimmed(escape)
  some(:one_of(listing)) = whole.tests.get(escape.field) else return [whole]
  if not halves or listing.pieces() <= max_whole_set { return [whole] }
  half = Test.one_of(Frozen.of(listing.first_half()))
  [whole.narrowed(escape.field, half.opposite()), whole.narrowed(escape.field, half)]
}
