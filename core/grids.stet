// Finds rows by several fields at once, where each field alone has too few values to be much help.

part proofs/grids

import ./conditions { Condition, Row }
import ./fields { changed, value_of }
import ./meaning { Output, accepts }
import ./records { Entry, Record }

// A grid only takes a row, or looks up a condition, that has no more keys than this.
const max_keys = 32

// A value for each of a grid's fields.
type Values = List<Text>

// Some rows, under each combination of values that they list for the fields.
internal type Grid { fields: List<Text>, rows: Map<Values, List<Size>> }

internal fn fits_grid(condition: Condition, fields: [Text]) -> Bool {
  var keys = 1
  for field in fields {
    values = condition.exact_values(field) else return false
    keys = keys.saturating_mul(values.size)
  }

  keys <= max_keys
}

// Returns a grid of some of the rows, or none if one of them doesn't fit.
internal fn grid_of(rows: [Row], members: [Size], fields: [Text]) -> Grid? {
  proved require every at in members { at < rows.size }
  claim if result is some(grid) {
    grid.is_below(rows.size) and every at in members { grid.covers(at, rows[at]) }
  }

  var grid = Grid { fields, rows: Map() }
  for done, at in members {
    invariant grid.fields == fields and grid.is_below(rows.size)
    invariant every earlier in members[..done] { grid.covers(earlier, rows[earlier]) }

    grid.add(at, try keys_of(rows[at].condition, Record.of([]), fields))
  }

  grid
}

fn Grid.add(edit self, at: Size, keys: [Values]) {
  claim @fields == old @fields
  claim every end: Size {
    if at < end and (old self).is_below(end) { @is_below(end) }
  }

  claim every key in keys { @lists(key, at) }
  claim every key, rows in old @rows {
    every earlier in rows { @lists(key, earlier) }
  }

  for key in keys { @rows.get_or_insert(key, []).push(at) }
}

// Returns the rows that might match a record once `changes` have been made to it.
internal fn Grid.candidates(self, record: Record, changes: Record) -> [Size] {
  claim every end: Size {
    if @is_below(end) {
      every at in result { at < end }
    }
  }

  claim every at: Size {
    if @offers(at, changed(record.entries, changes.entries)) { result.has(at) }
  }

  // No row of a grid matches a record that lacks one of its fields, so any key will do for that.
  // Empty text may find rows that list it, but those are only candidates, which the caller tests.
  @rows_with(@fields.map(field => copy (record.get_after(changes, field) else "")))
}

// The same for all the inputs that match `within`, or none if they have too many keys.
internal fn Grid.candidates_after(self, within: Condition, changes: Record) -> List<[Size]>? {
  claim every end: Size {
    if result is some(lists) and @is_below(end) {
      every rows in lists {
        every at in rows { at < end }
      }
    }
  }

  claim every input: Record {
    every at: Size {
      if result is some(lists)
          and accepts(within, input.entries)
          and @offers(at, changed(input.entries, changes.entries)) {
        any rows in lists { rows.has(at) }
      }
    }
  }

  keys = try keys_of(within, changes, @fields)

  // An input has only one key, so a row that's under it is under one of these.
  prove every input: Record {
    every at: Size {
      if accepts(within, input.entries) and @offers(at, changed(input.entries, changes.entries)) {
        any key in keys { @lists(key, at) }
      }
    }
  }

  keys.map(key => @rows_with(key))
}

fn Grid.rows_with(self, key: Values) -> [Size] {
  from self

  @rows.get(key) else return []
}

// Lists the keys that inputs which match `within` may have once `changes` have been made to them.
// It's none if there are too many.
fn keys_of(within: Condition, changes: Record, fields: [Text]) -> List<Values>? {
  claim if result is some(keys) { are_keys_of(keys, within, changes, fields) }

  var keys: List<Values> = [[]]
  for done, field in fields {
    invariant are_keys_of(keys, within, changes, fields[..done])

    values: List<Text> = if changes.get(field) is some(value) {
      [value]
    } else if within.exact_values(field) is some(listed)
        and i128(keys.size) * listed.size <= max_keys {
      listed.keys()
    } else {
      return none
    }

    longer = lengthened(keys, values)
    prove every input: Output {
      if accepts(within, input.entries) {
        has_key_of(longer, changed(input.entries, changes.entries), fields[..done + 1])
      }
    } by {
      keys_grow(
        keys,
        longer,
        values,
        changed(input.entries, changes.entries),
        fields[..done],
        field,
      )
    }

    keys = longer
  }

  keys
}

// Returns each of the keys with each of the values added to its end.
fn lengthened(keys: [Values], values: [Text]) -> List<Values> {
  claim are_lengthened(result, keys, values)

  var all = List<Values>()
  for key in keys {
    for value in values { all.push(copy key + [value]) }
  }

  all
}
