// Finds the rows of a table that might match, without trying them all.

import ./conditions { Condition, Row }
import ./records { Record }

// A test that lists more values than this isn't indexed. Flat rows share such sets, and an index
// would repeat them for every row.
const max_indexed_values = 32

internal type Index { groups: List<Group> }

// The rows that list values for the same fields. Any one of those fields can narrow them down.
type Group { rows: List<Size>, columns: List<Column> }

// A group's rows, under each value that they list for one field.
type Column { field: Text, rows: Map<Text, List<Size>> }

internal fn Index.new(rows: [Row]) -> Index {
  var by_fields = Map<List<Text>, List<Size>>()
  for at, row in rows {
    by_fields.get_or_insert(indexed_fields(row.condition), []).push(at)
  }

  var groups = List<Group>()
  for fields, members in by_fields {
    columns = fields.map(field => column_of(rows, members, field))
    groups.push(Group { rows: members, columns })
  }

  Index { groups }
}

fn indexed_fields(condition: Condition) -> List<Text> {
  listed = condition.tests.filter(
    (_, test) => test is :one_of(values) and values.size <= max_indexed_values
  )
  listed.keys().sorted()
}

fn column_of(rows: [Row], members: [Size], field: Str) -> Column {
  var by_value = Map<Text, List<Size>>()
  for at in members {
    some(:one_of(values)) = rows[at].condition.tests.get(field) else {
      panic("each row of a group lists values for the group's fields")
    }

    for value in values { by_value.get_or_insert(value, []).push(at) }
  }

  Column { field, rows: by_value }
}

// Returns some positions in order, which include those of all the rows that match a record.
internal fn Index.candidates(self, record: Record) -> List<Size> {
  var found = List<Size>()
  for group in @groups { found.extend(group.candidates(record)) }
  found.sort()
  found
}

fn Group.candidates(self, record: Record) -> [Size] {
  var fewest: [Size] = @rows
  for column in @columns {
    rows = column.rows_with(record.get(column.field) else return [])
    if rows.size < fewest.size { fewest = rows }
  }

  fewest
}

// The same, for all the records that come of making `changes` to an input that matches `within`.
internal fn Index.candidates_after(self, within: Condition, changes: Record) -> List<Size> {
  var found = List<Size>()
  for group in @groups {
    for rows in group.candidates_after(within, changes) { found.extend(rows) }
  }

  found.sort()
  found.dedup()
  found
}

fn Group.candidates_after(self, within: Condition, changes: Record) -> List<[Size]> {
  var fewest: List<[Size]> = [@rows]
  for column in @columns {
    lists: List<[Size]> = if changes.get(column.field) is some(value) {
      [column.rows_with(value)]
    } else if within.tests.get(column.field) is some(:one_of(values)) and values.size < @rows.size {
      values.map(value => column.rows_with(value))
    } else {
      continue
    }

    if lists.sum(rows => rows.size) < fewest.sum(rows => rows.size) { fewest = lists }
  }

  fewest
}

fn Column.rows_with(self, value: Str) -> [Size] { @rows.get(value) else return [] }
