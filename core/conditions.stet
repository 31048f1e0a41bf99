// Conditions, which test a record's fields against sets of values.

part rows

import ./records { Record }

// What one field is tested against. A record that lacks the field has none of the values, so the
// two cases are each other's exact opposites.
pub type Test = one_of(Frozen<Set<Text>>) | none_of(Frozen<Set<Text>>)

// A record has to pass the test of each field. With no tests, every record matches.
pub data Condition { tests: Map<Text, Test> = Map() }

pub fn Test.allows(self, value: Str?) -> Bool {
  match self {
    :one_of(values) => value is some(text) and values.has(text)
    :none_of(values) => not (value is some(text) and values.has(text))
  }
}

// There's always some text that isn't listed, so only an empty `one_of` allows nothing.
fn Test.is_impossible(self) -> Bool { self is :one_of(values) and values.is_empty() }

// Returns the test that allows what both of these do.
fn Test.both(self, other: Test) -> Test {
  match (self, other) {
    (:one_of(a), :one_of(b)) => :one_of(Frozen.of(a.intersection(b)))
    (:one_of(a), :none_of(b)) => :one_of(Frozen.of(a.difference(b)))
    (:none_of(a), :one_of(b)) => :one_of(Frozen.of(b.difference(a)))
    (:none_of(a), :none_of(b)) => :none_of(Frozen.of(a.value.union(b)))
  }
}

// Also requires the field to have one of these values.
pub fn Condition.one_of(take self, field: Str, values: [Text]) -> Condition {
  @narrowed(field, :one_of(Frozen.of(Set.of(values))))
}

// Also requires the field to have none of these values, or to be absent.
pub fn Condition.none_of(take self, field: Str, values: [Text]) -> Condition {
  @narrowed(field, :none_of(Frozen.of(Set.of(values))))
}

fn Condition.narrowed(take self, field: Str, test: Test) -> Condition {
  var tests = take @tests
  tests[field] = if tests.get(field) is some(earlier) { earlier.both(test) } else { test }
  Condition { tests }
}

pub fn Condition.matches(self, record: Record) -> Bool {
  @tests.all((field, test) => test.allows(record.get(field)))
}

// Returns the condition for inputs that match this one, and match `later` once `changes` have been
// made to them. It's none if there are no such inputs.
internal fn Condition.followed_by(self, changes: Record, later: Condition) -> Condition? {
  var both = copy self
  for field, test in later.tests {
    if changes.get(field) is some(assigned) {
      if not test.allows(assigned) { return none }
    } else {
      both = both.narrowed(field, test)
    }
  }

  if both.tests.any((_, test) => test.is_impossible()) { none } else { both }
}

pub Condition is Shown {
  fn text(self) -> Text {
    if @tests.is_empty() { return "anything" }
    @tests.map((field, test) => "{field} {test}").sorted().join(" and ")
  }
}

pub Test is Shown {
  fn text(self) -> Text {
    match self {
      :one_of(values) => "in [{values.keys().sorted().join(", ")}]"
      :none_of(values) => "not in [{values.keys().sorted().join(", ")}]"
    }
  }
}
