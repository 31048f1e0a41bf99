// What a record is to a proof: a sorted list of entries, of any size. None of this is ever run.

import ./records { Entry }

pub spec fn is_sorted(fields: [Entry]) -> Bool {
  every j in 0..fields.size {
    every i in 0..j { fields[i].field < fields[j].field }
  }
}

pub spec fn value_of(fields: [Entry], field: Text) -> Text? {
  claim (result is none) == every entry in fields { entry.field != field }
  claim if result is some(value) {
    any entry in fields { entry.field == field and entry.value == value }
  }

  first = fields.first() else return none
  if first.field == field { first.value } else { value_of(fields[1..], field) }
}

// The fields are just those that the pairs name, and each has the last value that it's given.
pub spec fn is_made_of(fields: [Entry], pairs: [(Text, Text)]) -> Bool {
  every field: Text { value_of(fields, field) == last_value(pairs, field) }
}

spec fn last_value(pairs: [(Text, Text)], field: Text) -> Text? {
  (name, value) = pairs.last() else return none
  if name == field { value } else { last_value(pairs[..pairs.size - 1], field) }
}

// The fields after some assignments. The claims say all that there is to know about it.
pub spec fn changed(fields: [Entry], changes: [Entry]) -> [Entry] {
  opaque

  claim every field: Text {
    value_of(result, field) == (value_of(changes, field) else value_of(fields, field))
  }

  claim if is_sorted(fields) { is_sorted(result) }

  first = changes.first() else return fields
  assigned(changed(fields, changes[1..]), first)
}

pub spec fn assigned(fields: [Entry], entry: Entry) -> [Entry] {
  claim every field: Text {
    value_of(result, field)
      == if field == entry.field { some(entry.value) } else { value_of(fields, field) }
  }

  claim every other in result { other == entry or fields.has(other) }
  claim if is_sorted(fields) { is_sorted(result) }

  first = fields.first() else return [entry]
  if entry.field < first.field { return [entry] + fields }
  if entry.field == first.field { return [entry] + fields[1..] }
  [first] + assigned(fields[1..], entry)
}

// An assignment lands before the first entry whose field isn't smaller, or replaces it.
pub proof fn assigned_at(fields: [Entry], entry: Entry, at: Int) {
  require 0 <= at <= fields.size, every i in 0..at { fields[i].field < entry.field }
  require at == fields.size or fields[at].field >= entry.field

  spec rest = if at < fields.size and fields[at].field == entry.field { at + 1 } else { at }
  claim assigned(fields, entry) == fields[..at] + [entry] + fields[rest..]

  if at > 0 { assigned_at(fields[1..], entry, at - 1) }
}

// Records with the same values are equal.
pub proof fn same_values(a: [Entry], b: [Entry]) {
  require is_sorted(a), is_sorted(b), every field: Text { value_of(a, field) == value_of(b, field) }
  claim a == b

  if a.size > 0 { prove value_of(b, a[0].field) == a[0].value }
  if b.size > 0 { prove value_of(a, b[0].field) == b[0].value }
  if a.size > 0 and b.size > 0 { same_values(a[1..], b[1..]) }
}

// Two rounds of changes can be made as one.
pub proof fn changes_combine(fields: [Entry], first: [Entry], second: [Entry]) {
  require is_sorted(fields)
  claim changed(changed(fields, first), second) == changed(fields, changed(first, second))

  same_values(changed(changed(fields, first), second), changed(fields, changed(first, second)))
}
