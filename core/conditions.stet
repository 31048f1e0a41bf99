// Conditions, which test a record's fields against lists of values, ranges and subnets.
//
// This file and rows.stet have what a caller builds tables from. The other parts are for
// flattening.

part combining, escapes, rows

import ./fields { changed, is_made_of, value_of }
import ./listings { Listing, max_small_listing }
import ./meaning { Output, accepts, allows, is_given }
import ./ranges { Range, Subnet }
import ./records { Entry, Record }
import ./words { shown }

// What one field is tested against. A record that lacks the field has none of the values, so the
// two cases are each other's exact opposites.
pub type Test = one_of(Frozen<Listing>) | none_of(Frozen<Listing>)

// A record has to pass the test of each field. With no tests, every record matches.
pub data Condition { tests: Map<Text, Test> = Map() }

pub fn Test.allows(self, value: Str?) -> Bool {
  claim result == allows(self, value)

  match self {
    :one_of(listing) => value is some(text) and listing.has(text)
    :none_of(listing) => not (value is some(text) and listing.has(text))
  }
}

// Returns what the field has to be in, or not in.
pub fn Test.listing(self) -> read Listing {
  match self {
    :one_of(listing) | :none_of(listing) => listing.value
  }
}

// Returns the values that a test allows, if it's `one_of` exact values alone.
internal fn Test.exact_values(self) -> read Set<Text>? {
  claim if result is some(values) {
    every value: Text? {
      allows(self, value) == (value is some(text) and values.has(text))
    }
  }

  if self is :one_of(listing) and not listing.has_spans() { listing.values } else { none }
}

// Returns true if `other` allows all that this test does.
fn Test.implies(self, other: Test) -> Bool {
  claim if result {
    every value: Text? { not allows(self, value) or allows(other, value) }
  }

  match (self, other) {
    (:one_of(a), :one_of(b)) => b.has_all(a)
    (:one_of(a), :none_of(b)) => not a.has_any(b)
    (:none_of(_), :one_of(_)) => false
    (:none_of(a), :none_of(b)) => a.has_all(b)
  }
}

// Returns the test that allows what both of these do.
fn Test.both(take self, other: Test) -> Test {
  claim every value: Text? {
    allows(result, value) == (allows(old self, value) and allows(other, value))
  }

  // Many flat rows may have these same two tests, so they share a set where they can.
  if @implies(other) { return self }
  if other.implies(self) { return other }

  match (take self, other) {
    (:one_of(a), :one_of(b)) => :one_of(Frozen.of(a.intersection(b)))
    (:one_of(a), :none_of(b)) => :one_of(Frozen.of(a.into_owned().without_in_place(b)))
    (:none_of(a), :one_of(b)) => :one_of(Frozen.of(b.without(a)))
    (:none_of(a), :none_of(b)) => :none_of(Frozen.of(a.into_owned().union(b)))
  }
}

// Also requires the field to have one of these values, or one in these ranges or subnets.
pub fn Condition.one_of(
  take self,
  field: Str,
  values: [Text] = [],
  ranges: [Range] = [],
  subnets: [Subnet] = [],
) -> Condition {
  claim every input: Record {
    accepts(result, input.entries)
      == (accepts(old self, input.entries)
        and value_of(input.entries, field) is some(value)
        and is_given(values, ranges, subnets, value))
  }

  @narrowed(field, :one_of(Frozen.of(Listing(values, ranges, subnets))))
}

// Also requires the field to have no such value, or to be absent.
pub fn Condition.none_of(
  take self,
  field: Str,
  values: [Text] = [],
  ranges: [Range] = [],
  subnets: [Subnet] = [],
) -> Condition {
  claim every input: Record {
    accepts(result, input.entries)
      == (accepts(old self, input.entries)
        and not (value_of(input.entries, field) is some(value)
          and is_given(values, ranges, subnets, value)))
  }

  @narrowed(field, :none_of(Frozen.of(Listing(values, ranges, subnets))))
}

fn Condition.narrowed(take self, field: Str, test: Test) -> Condition {
  claim every input: Record {
    accepts(result, input.entries)
      == (accepts(old self, input.entries) and allows(test, value_of(input.entries, field)))
  }

  claim every name: Text {
    every value: Text? {
      result.permits(name, value)
        == ((old self).permits(name, value) and (name != field or allows(test, value)))
    }
  }

  var tests = take @tests
  both = if tests.swap_remove(field) is some(earlier) { earlier.both(test) } else { test }
  tests[field] = both
  Condition { tests }
}

internal fn Condition.exact_values(self, field: Str) -> read Set<Text>? {
  from self

  (try @tests.get(field)).exact_values()
}

pub fn Condition.matches(self, record: Record) -> Bool {
  claim result == accepts(self, record.entries)

  @tests.all((field, test) => test.allows(record.get(field)))
}

pub Condition is Shown {
  fn text(self) -> Text {
    if @tests.is_empty() { return "anything" }
    @tests.map((field, test) => "{shown(field)} {test}").sorted().join(" and ")
  }
}

pub Test is Shown {
  fn text(self) -> Text {
    match self {
      :one_of(listing) => "in {listing}"
      :none_of(listing) => "not in {listing}"
    }
  }
}
