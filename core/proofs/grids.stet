// What a grid's keys mean, and why a lookup finds every row that matches.

part of grids

// An absent field needs no key of its own, as no row of the grid matches it.
spec fn is_key_of(key: [Text], input: [Entry], fields: [Text]) -> Bool {
  key.size == fields.size
    and every at, field in fields { key[at] == (value_of(input, field) else "") }
}

internal spec fn Grid.is_below(self, end: Int) -> Bool {
  every _, rows in @rows {
    every at in rows { at < end }
  }
}

// The row is under the key of each input that it matches.
internal spec fn Grid.covers(self, at: Int, row: Row) -> Bool {
  every input: Output {
    if accepts(row.condition, input.entries) { @offers(at, input.entries) }
  }
}

internal spec fn Grid.offers(self, at: Int, input: [Entry]) -> Bool {
  any key, _ in @rows { is_key_of(key, input, @fields) and @lists(key, at) }
}

spec fn Grid.lists(self, key: Values, at: Int) -> Bool {
  @rows.get(key) is some(rows) and any listed in rows { listed == at }
}

spec fn has_key_of(keys: [Values], input: [Entry], fields: [Text]) -> Bool {
  any key in keys { is_key_of(key, input, fields) }
}

spec fn are_keys_of(keys: [Values], within: Condition, changes: Record, fields: [Text]) -> Bool {
  every input: Output {
    if accepts(within, input.entries) {
      has_key_of(keys, changed(input.entries, changes.entries), fields)
    }
  }
}

spec fn are_lengthened(longer: [Values], keys: [Values], values: [Text]) -> Bool {
  every key in keys {
    every value in values {
      any each in longer { each == key + [value] }
    }
  }
}

proof fn keys_grow(
  keys: [Values],
  longer: [Values],
  values: [Text],
  input: [Entry],
  fields: [Text],
  field: Text,
) {
  require has_key_of(keys, input, fields), value_of(input, field) is some(own) and values.has(own)
  require are_lengthened(longer, keys, values)
  claim has_key_of(longer, input, fields + [field])
}
