// Conditions, which test a record's fields against lists of values, ranges and subnets.

part rows

import ./fields { changed, is_made_of, value_of }
import ./listings { Listing }
import ./meaning { Output, accepts, allows, is_given }
import ./ranges { Range, Subnet }
import ./records { Entry, Record }
import ./words { shown }

// A search never halves a set that has no more values and spans than this.
const max_whole_set = 32

// What one field is tested against. A record that lacks the field has none of the values, so the
// two cases are each other's exact opposites.
pub type Test = one_of(Frozen<Listing>) | none_of(Frozen<Listing>)

// A record has to pass the test of each field. With no tests, every record matches.
pub data Condition { tests: Map<Text, Test> = Map() }

pub fn Test.allows(self, value: Str?) -> Bool {
  claim result == allows(self, value)

  match self {
    :one_of(listing) => value is some(text) and listing.has(text)
    :none_of(listing) => not (value is some(text) and listing.has(text))
  }
}

// Returns what the field has to be in, or not in.
pub fn Test.listing(self) -> read Listing {
  match self {
    :one_of(listing) | :none_of(listing) => listing.value
  }
}

// Returns the values that a test allows, if it's `one_of` exact values alone.
internal fn Test.exact_values(self) -> read Set<Text>? {
  claim if result is some(values) {
    every value: Text? {
      allows(self, value) == (value is some(text) and values.has(text))
    }
  }

  if self is :one_of(listing) and not listing.has_spans() { listing.values } else { none }
}

// There's always some text that isn't listed, so only an empty `one_of` allows nothing.
fn Test.is_impossible(self) -> Bool { self is :one_of(listing) and listing.pieces() == 0 }

fn Test.is_large(self) -> Bool { @listing().pieces() > max_whole_set }

fn Test.opposite(self) -> Test {
  match self {
    :one_of(listing) => :none_of(listing)
    :none_of(listing) => :one_of(listing)
  }
}

// Returns true if `other` allows all that this test does.
fn Test.implies(self, other: Test) -> Bool {
  claim if result {
    every value: Text? { not allows(self, value) or allows(other, value) }
  }

  match (self, other) {
    (:one_of(a), :one_of(b)) => b.has_all(a)
    (:one_of(a), :none_of(b)) => not a.has_any(b)
    (:none_of(_), :one_of(_)) => false
    (:none_of(a), :none_of(b)) => a.has_all(b)
  }
}

// Returns the test that allows what both of these do.
fn Test.both(take self, other: Test) -> Test {
  claim every value: Text? {
    allows(result, value) == (allows(old self, value) and allows(other, value))
  }

  // Many flat rows may have these same two tests, so they share a set where they can.
  if @implies(other) { return self }
  if other.implies(self) { return other }

  match (take self, other) {
    (:one_of(a), :one_of(b)) => :one_of(Frozen.of(a.intersection(b)))
    (:one_of(a), :none_of(b)) => :one_of(Frozen.of(a.into_owned().without(b)))
    (:none_of(a), :one_of(b)) => :one_of(Frozen.of(b.difference(a)))
    (:none_of(a), :none_of(b)) => :none_of(Frozen.of(a.into_owned().union(b)))
  }
}

// Roughly how many values and spans `both` may have to read or copy. A few count as none.
fn Test.cost_with(self, other: Test) -> F64 {
  pieces = match (self, other) {
    (:one_of(a), :one_of(b)) => min(a.pieces(), b.pieces())
    (:one_of(kept), :none_of(_)) | (:none_of(_), :one_of(kept)) => kept.pieces()
    (:none_of(a), :none_of(b)) => max(a.pieces(), b.pieces())
  }

  if pieces > max_whole_set { F64(pieces) } else { 0.0 }
}

// Also requires the field to have one of these values, or one in these ranges or subnets.
pub fn Condition.one_of(
  take self,
  field: Str,
  values: [Text] = [],
  ranges: [Range] = [],
  subnets: [Subnet] = [],
) -> Condition {
  claim every input: Record {
    accepts(result, input.entries)
      == (accepts(old self, input.entries)
        and value_of(input.entries, field) is some(value)
        and is_given(values, ranges, subnets, value))
  }

  @narrowed(field, :one_of(Frozen.of(Listing(values, ranges, subnets))))
}

// Also requires the field to have no such value, or to be absent.
pub fn Condition.none_of(
  take self,
  field: Str,
  values: [Text] = [],
  ranges: [Range] = [],
  subnets: [Subnet] = [],
) -> Condition {
  claim every input: Record {
    accepts(result, input.entries)
      == (accepts(old self, input.entries)
        and not (value_of(input.entries, field) is some(value)
          and is_given(values, ranges, subnets, value)))
  }

  @narrowed(field, :none_of(Frozen.of(Listing(values, ranges, subnets))))
}

fn Condition.narrowed(take self, field: Str, test: Test) -> Condition {
  claim every input: Record {
    accepts(result, input.entries)
      == (accepts(old self, input.entries) and allows(test, value_of(input.entries, field)))
  }

  claim every name: Text {
    every value: Text? {
      result.permits(name, value)
        == ((old self).permits(name, value) and (name != field or allows(test, value)))
    }
  }

  var tests = take @tests
  both = if tests.swap_remove(field) is some(earlier) { earlier.both(test) } else { test }
  tests[field] = both
  Condition { tests }
}

// The field may have this value, whatever the others have.
internal spec fn Condition.permits(self, field: Text, value: Text?) -> Bool {
  @tests.get(field) is not some(test) or allows(test, value)
}

internal proof fn accepts_by_field(condition: Condition, input: [Entry]) {
  claim accepts(condition, input)
    == every field: Text { condition.permits(field, value_of(input, field)) }
}

// Returns a condition that only has the tests of some fields.
internal fn Condition.only(self, keep: pure fn(Str) -> Bool) -> Condition {
  claim every field: Text {
    identical(result.tests.get(field), if keep(field) { @tests.get(field) } else { none })
  }

  Condition { tests: @tests.filter((field, _) => keep(field)) }
}

// Returns a condition that has the tests of `top`, and this one's for the other fields.
internal fn Condition.overlaid(self, top: Condition) -> Condition {
  claim result.overlays(self, top)

  var tests = copy @tests
  for field, test in top.tests { tests[field] = test }
  Condition { tests }
}

internal spec fn Condition.overlays(self, bottom: Condition, top: Condition) -> Bool {
  every field: Text {
    identical(@tests.get(field), top.tests.get(field) else bottom.tests.get(field))
  }
}

internal fn Condition.exact_values(self, field: Str) -> read Set<Text>? {
  from self

  (try @tests.get(field)).exact_values()
}

pub fn Condition.matches(self, record: Record) -> Bool {
  claim result == accepts(self, record.entries)

  @tests.all((field, test) => test.allows(record.get(field)))
}

internal fn Condition.matches_after(self, changes: Record, input: Record) -> Bool {
  claim result == accepts(self, changed(input.entries, changes.entries))

  @tests.all((field, test) => test.allows(input.get_after(changes, field)))
}

// Returns the condition for inputs that match this one, and match `later` once `changes` have been
// made to them. It's none if there are no such inputs.
internal fn Condition.followed_by(self, changes: Record, later: Condition) -> Condition? {
  claim every input: Record {
    (result is some(both) and accepts(both, input.entries))
      == (accepts(self, input.entries) and accepts(later, changed(input.entries, changes.entries)))
  }

  claim result is not some(both) or both.joins(self, changes, later)

  var both = copy self
  for field, test in later.tests {
    if changes.get(field) is some(assigned) {
      if not test.allows(assigned) { return none }
    } else {
      both = both.narrowed(field, test)
    }
  }

  if both.tests.any((_, test) => test.is_impossible()) { none } else { both }
}

// Field by field, this is what `followed_by` makes of two conditions.
internal spec fn Condition.joins(
  self,
  first: Condition,
  changes: Record,
  later: Condition,
) -> Bool {
  opaque
  can_pass(changes, later) and every field: Text {
    every value: Text? {
      @permits(field, value)
        == (first.permits(field, value)
          and (value_of(changes.entries, field) is not none or later.permits(field, value)))
    }
  }
}

internal proof fn joined_accepts(
  both: Condition,
  first: Condition,
  changes: Record,
  later: Condition,
) {
  require both.joins(first, changes, later)
  claim every input: Record {
    accepts(both, input.entries)
      == (accepts(first, input.entries) and accepts(later, changed(input.entries, changes.entries)))
  }
}

// Returns true if no input that matches this condition matches `later` once `changes` are made.
internal fn Condition.rules_out(self, changes: Record, later: Condition) -> Bool {
  claim if result {
    every input: Record {
      not (accepts(self, input.entries) and accepts(later, changed(input.entries, changes.entries)))
    }
  }

  claim result or can_pass(changes, later)

  later.tests.any((field, test) => {
    if changes.get(field) is some(assigned) { return not test.allows(assigned) }
    @tests.get(field) is some(own) and own.implies(test.opposite())
  })
}

// Returns true if every input that matches this condition matches `later` once `changes` are made.
internal fn Condition.ensures(self, changes: Record, later: Condition) -> Bool {
  claim if result {
    every input: Record {
      not accepts(self, input.entries) or accepts(later, changed(input.entries, changes.entries))
    }
  }

  // Large sets come last, since one may be inside a range that thousands of rows have.
  [false, true].all(is_large => later.tests.all((field, test) => {
    if changes.get(field) is some(assigned) { return test.allows(assigned) }
    @tests.get(field) is some(own) and (own.is_large() != is_large or own.implies(test))
  }))
}

// Roughly how many values and spans of large sets it takes to pass the tests of `later`, or with
// `escapes` to fail them.
internal fn Condition.cost_of(self, changes: Record, later: Condition, escapes: Bool) -> F64 {
  var cost = 0.0
  for field, test in later.tests {
    own = @tests.get(field) else continue
    if changes.get(field) is not none { continue }
    cost += if escapes { own.cost_with(test.opposite()) } else { own.cost_with(test) }
  }

  cost
}

// Returns the test that an input has to fail, if it matches this condition and doesn't match
// `later` once `changes` are made. It's none unless there's just one, and no large set has to be
// copied.
internal fn Condition.sole_escape(self, changes: Record, later: Condition) -> Escape? {
  claim every input: Record {
    if result is some(escape) and accepts(self, input.entries) {
      fails_one([escape], input) or accepts(later, changed(input.entries, changes.entries))
    }
  }

  if later.has_large_set() or @rules_out(changes, later) { return none }
  [escape] = @escapes(changes, later) else return none
  if @tests.get(escape.field) is some(own) and own.is_large() { return none }
  escape
}

// Leaves out the inputs that pass an escape's test.
internal fn Condition.trimmed(take self, escape: Escape) -> Condition {
  claim every input: Record {
    accepts(result, input.entries)
      == (accepts(old self, input.entries) and fails_one([escape], input))
  }

  @narrowed(escape.field, escape.test.opposite())
}

internal fn Condition.has_large_set(self) -> Bool { @tests.any((_, test) => test.is_large()) }

internal fn Condition.without_large_sets(self) -> Condition {
  claim @is_inside(result)

  Condition { tests: @tests.filter((_, test) => not test.is_large()) }
}

// Returns a condition on some of these fields that matches all that either of two conditions does.
internal fn Condition.widened(self, other: Condition, fields: [Text]) -> Condition {
  claim every input: Output {
    if accepts(self, input.entries) or accepts(other, input.entries) {
      accepts(result, input.entries)
    }
  }

  var tests = Map<Text, Test>()
  for field in fields {
    if @tests.get(field) is some(a) and other.tests.get(field) is some(b) {
      tests[field] = a.opposite().both(b.opposite()).opposite()
    }
  }

  Condition { tests }
}

// Returns something that's listed for each of these fields, to sort conditions by.
internal fn Condition.samples(self, fields: [Text]) -> List<Text> {
  fields.filter_map(field => (try @tests.get(field)).listing().sample())
}

// Returns a record that matches and differs from `near` only where it must, or none if none does.
internal fn Condition.example(self, near: Record) -> Record? {
  claim if result is none {
    every input: Record { not accepts(self, input.entries) }
  }

  claim if result is some(example) { accepts(self, example.entries) }

  var example = copy near
  for field, test in @tests {
    invariant every name, own in @tests {
      _rest.has(name) or allows(own, value_of(example.entries, name))
    }

    if test.is_impossible() { return none }
    test.fit(edit example, field)
  }

  example
}

// Changes a record's field, if it has to, so that it passes this test.
fn Test.fit(self, edit record: Record, field: Str) {
  claim @is_impossible() or allows(self, value_of(record.entries, field))
  claim every name: Text {
    name == field or value_of(record.entries, name) == value_of((old record).entries, name)
  }

  if @allows(record.get(field)) { return }
  if self is :one_of(listing) and listing.sample() is some(value) {
    record.assign(field, value)
  } else {
    record.remove(field)
  }
}

// Narrows a condition to one way out of a later row, and has its example go that way too.
internal fn Condition.taking(take self, escape: Escape, edit example: Record) -> Condition {
  narrower = @trimmed(escape)
  narrower.tests[escape.field].fit(edit example, escape.field)
  narrower
}

// Whatever matches this condition matches `whole` too.
internal spec fn Condition.is_inside(self, whole: Condition) -> Bool {
  every input: Record {
    not accepts(self, input.entries) or accepts(whole, input.entries)
  }
}

// A test of a later condition, which an input could fail.
internal data Escape { field: Text, test: Test }

internal spec fn fails_one(escapes: [Escape], input: Record) -> Bool {
  any escape in escapes {
    not allows(escape.test, value_of(input.entries, escape.field))
  }
}

internal spec fn Condition.only_has_escaped(self, escapes: [Escape]) -> Bool {
  every input: Record {
    not accepts(self, input.entries) or fails_one(escapes, input)
  }
}

// The assignments themselves fail none of the tests.
internal spec fn can_pass(changes: Record, later: Condition) -> Bool {
  every field, test in later.tests {
    value_of(changes.entries, field) is none or allows(test, value_of(changes.entries, field))
  }
}

// Lists the tests of `later` that an input could fail, if it matches this condition and `changes`
// don't assign the field.
internal fn Condition.escapes(self, changes: Record, later: Condition) -> List<Escape> {
  claim if can_pass(changes, later) {
    every input: Record {
      if accepts(self, input.entries)
          and not accepts(later, changed(input.entries, changes.entries)) {
        fails_one(result, input)
      }
    }
  }

  claim every input: Record {
    not (fails_one(result, input) and accepts(later, changed(input.entries, changes.entries)))
  }

  var escapes = List<Escape>()
  for field, test in later.tests {
    is_settled =
      changes.get(field) is not none or (@tests.get(field) is some(own) and own.implies(test))
    if not is_settled { escapes.push(Escape { field, test }) }
  }

  escapes
}

// Returns conditions that don't overlap, for the inputs that match this one and fail some of those
// tests. With `halves`, it also cuts in two each large set that it takes values from.
internal fn Condition.escaping(take self, escapes: [Escape], halves: Bool) -> List<Condition> {
  claim every input: Record {
    if accepts(old self, input.entries) and fails_one(escapes, input) {
      any part in result { accepts(part, input.entries) }
    }
  }

  claim every part in result { part.is_inside(old self) }

  claim every part in result { part.only_has_escaped(escapes) }

  last = escapes.last() else return []
  var parts = List<Condition>(), passing = self
  for at, escape in escapes[..escapes.size - 1] {
    invariant every part in parts { part.only_has_escaped(escapes) }
    invariant passing.is_inside(old self) and every part in parts { part.is_inside(old self) }
    invariant every input: Record {
      if accepts(old self, input.entries) {
        (any part in parts { accepts(part, input.entries) })
          or (accepts(passing, input.entries) and not fails_one(escapes[..at], input))
      }
    }

    parts.append(passing.failing(escape, halves))
    passing = passing.narrowed(escape.field, escape.test)
  }

  // The last part takes `passing` itself, so that its sets needn't be copied.
  parts.append(passing.failing(last, halves))
  parts
}

fn Condition.failing(take self, escape: Escape, halves: Bool) -> List<Condition> {
  claim every input: Record {
    (any part in result { accepts(part, input.entries) })
      == (accepts(old self, input.entries)
        and not allows(escape.test, value_of(input.entries, escape.field)))
  }

  whole = @trimmed(escape)
  some(:one_of(listing)) = whole.tests.get(escape.field) else return [whole]
  if not halves or listing.pieces() <= max_whole_set { return [whole] }
  half = Test.one_of(Frozen.of(listing.first_half()))
  [whole.narrowed(escape.field, half.opposite()), whole.narrowed(escape.field, half)]
}

pub Condition is Shown {
  fn text(self) -> Text {
    if @tests.is_empty() { return "anything" }
    @tests.map((field, test) => "{shown(field)} {test}").sorted().join(" and ")
  }
}

pub Test is Shown {
  fn text(self) -> Text {
    match self {
      :one_of(listing) => "in {listing}"
      :none_of(listing) => "not in {listing}"
    }
  }
}
