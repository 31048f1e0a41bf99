// Finds the rows of a table that might match, without trying them all.

import ./conditions { Condition, Row }
import ./fields { changed, value_of }
import ./grids { Grid, fits_grid, grid_of }
import ./listings { Listing }
import ./meaning { Output, accepts, is_listed }
import ./outlines { Outline, offer, outline_of }
import ./points { point_in }
import ./records { Entry, Record }
import ./rulers { Ruler }

// A set with no more values and spans than this is always indexed. Rows may share a larger one,
// which an index would repeat for each of them.
pub const max_small_set = 32

// So a large set is only indexed if it's in no more rows than this.
const max_sharing_rows = 32

// None is indexed if the table has no more large sets than this, since it's quick to try them all.
const few_large_sets = 32

// A group only needs a grid if each of its fields has more rows than this for each value.
const few_rows_per_value = 32

// A field, and the size and some values of its set. A set that rows share looks the same in each.
type Glimpse = (Text, Int, List<Text>)

// What the rows of a group have in common.
data Kind { fields: List<Text>, fits_grid: Bool }

// A row that's indexed by a range or a subnet is in the outline for its fields. The others are in
// groups.
internal type Index { groups: List<Group>, internal readonly outlines: List<Outline> }

// The rows that list values for the same fields. Any one of those fields can narrow them down, and
// if none does so by much, there's a grid of them all.
type Group { rows: List<Size>, columns: List<Column>, grid: Grid? }
  claim @rows.is_sorted()

// A group's rows, under each value that they list for one field.
type Column { field: Text, rows: ByValue, ruler: Ruler }
  claim are_all_sorted(@rows)
  claim every value, rows in @rows {
    every at in rows {
      point_in(value) is not some(point) or @ruler.lists(point, at)
    }
  }

type ByValue = Map<Text, List<Size>>

internal fn Index.new(rows: [Row]) -> Index {
  claim result.covers(rows) and result.is_below(rows.size)

  wanted = large_sets_to_index(rows)
  var by_kind = Map<Kind, List<Size>>(), by_fields = Map<List<Text>, List<Size>>()
  for at, row in rows {
    invariant every done in 0..at {
      (any _, members in by_kind { members.has(done) })
        or any _, members in by_fields { members.has(done) }
    }

    invariant every _, members in by_fields {
      not members.is_empty() and are_below(members, rows.size)
    }

    invariant every _, members in by_kind { members.is_sorted() and are_below(members, at) }
    invariant every kind, members in by_kind {
      every member in members {
        member < rows.size and lists_values(rows[member].condition, kind.fields)
      }
    }

    if outlined_fields(row.condition, wanted) is some(outlined) {
      by_fields.get_or_insert(outlined, []).push(at)
      continue
    }

    fields = indexed_fields(row.condition, wanted)
    kind = Kind { fits_grid: fields.size > 1 and fits_grid(row.condition, fields), fields }
    by_kind.get_or_insert(kind, []).push(at)
  }

  var groups = List<Group>()
  for kind, members in by_kind {
    invariant every key, done in by_kind {
      _rest.has(key) or every at in done {
        at >= rows.size or any group in groups { group.covers(at, rows[at]) }
      }
    }

    invariant every group in groups { group.is_below(rows.size) }

    columns = kind.fields.map(field => column_of(rows, members, field))
    needs_grid =
      kind.fits_grid and columns.all(column => column.rows.size < members.size / few_rows_per_value)
    grid = if needs_grid { grid_of(rows, members, kind.fields) } else { none }
    groups.push(Group { rows: members, columns, grid })
  }

  Index { groups, outlines: by_fields.map((fields, members) => outline_of(rows, members, fields)) }
}

fn large_sets_to_index(rows: [Row]) -> Set<Glimpse> {
  var uses_of = Map<Glimpse, List<Size>>()
  for at, row in rows {
    for field, test in row.condition.tests {
      if test is :one_of(listing) and listing.pieces() > max_small_set {
        uses_of.get_or_insert(glimpse_of(field, listing), []).push(at)
      }
    }
  }

  if uses_of.size <= few_large_sets { return Set() }
  Set.of(uses_of.filter((_, users) => users.size <= max_sharing_rows).keys())
}

fn glimpse_of(field: Str, listing: Listing) -> Glimpse {
  pieces = listing.pieces()
  (field, pieces, [0, pieces / 2, pieces - 1].filter_map(at => listing.sample(at)))
}

fn is_indexed(field: Str, listing: Listing, wanted: Set<Glimpse>) -> Bool {
  listing.pieces() <= max_small_set or wanted.has(glimpse_of(field, listing))
}

// Returns the fields that a row is indexed by, if any of them has a range or a subnet.
fn outlined_fields(condition: Condition, wanted: Set<Glimpse>) -> List<Text>? {
  has_spans = condition.tests.any((field, test) => {
    test.listing().has_spans() and is_indexed(field, test.listing(), wanted)
  })

  if not has_spans { return none }
  condition.tests.filter((field, test) => is_indexed(field, test.listing(), wanted)).keys().sorted()
}

fn indexed_fields(condition: Condition, wanted: Set<Glimpse>) -> List<Text> {
  claim lists_values(condition, result)

  listed = condition.tests.filter((field, test) => {
    test.exact_values() is not none and is_indexed(field, test.listing(), wanted)
  })

  listed.keys().sorted()
}

fn column_of(rows: [Row], members: [Size], field: Str) -> Column {
  proved require members.is_sorted()
  proved require every at in members {
    at < rows.size and lists_values(rows[at].condition, [field])
  }

  claim every at in members {
    at < rows.size and is_under_each(result.rows, field, at, rows[at])
  }

  claim result.field == field and result.is_below(rows.size)

  var by_value = ByValue()
  for done, at in members {
    invariant are_all_below(by_value, rows.size) and are_all_sorted(by_value)
    invariant done == members.size or are_all_below(by_value, members[done] + 1)
    invariant every earlier in members[..done] {
      earlier < rows.size and is_under_each(by_value, field, earlier, rows[earlier])
    }

    values = rows[at].condition.exact_values(field) else {
      panic("each row of a group lists values for the group's fields")
    }

    for value in values {
      invariant are_all_below(by_value, at + 1) and are_all_sorted(by_value)
      invariant every earlier in members[..done] {
        earlier < rows.size and is_under_each(by_value, field, earlier, rows[earlier])
      }

      invariant every added in values { _rest.has(added) or is_under(by_value, added, at) }

      by_value.get_or_insert(value, []).push(at)
    }
  }

  Column { field, ruler: Ruler(by_value), rows: by_value }
}

// Returns some positions in order, which include those of all the grouped rows that match a record
// once `changes` have been made to it.
internal fn Index.candidates(self, record: Record, changes: Record) -> List<Size> {
  claim every end: Size {
    if @is_below(end) { are_below(result, end) }
  }

  claim result.is_sorted()
  claim every at: Size {
    if @offers(at, changed(record.entries, changes.entries)) { result.has(at) }
  }

  var found = List<Size>()
  for group in @groups { found.extend(group.candidates(record, changes)) }
  found.sort()
  found
}

fn Group.candidates(self, record: Record, changes: Record) -> [Size] {
  claim every end: Size {
    if @is_below(end) { are_below(result, end) }
  }

  claim every at: Size {
    if @offers(at, changed(record.entries, changes.entries)) { result.has(at) }
  }

  if @grid is some(grid) { return grid.candidates(record, changes) }

  var fewest: [Size] = @rows
  for column in @columns {
    rows = column.rows_with(record.get_after(changes, column.field) else return [])
    if rows.size < fewest.size { fewest = rows }
  }

  fewest
}

// The same, for all the records that come of making `changes` to an input that matches `within`.
// It leaves out the rows from `end` on, and returns none rather than list more than `most`.
internal fn Index.candidates_after(
  self,
  within: Condition,
  changes: Record,
  end: Size,
  most: Size,
) -> List<Size>? {
  claim result is not none or most < @groups.sum(group => group.rows.size)
  claim every size: Size {
    if result is some(rows) and @is_below(size) { are_below(rows, size) }
  }

  claim if result is some(rows) { rows.is_sorted() and rows.all_distinct(at => at) }
  claim every input: Record {
    every at: Size {
      if result is some(rows)
          and at < end
          and accepts(within, input.entries)
          and @offers(at, changed(input.entries, changes.entries)) {
        rows.has(at)
      }
    }
  }

  var found = List<Size>(), room = most
  for done, group in @groups {
    invariant room >= most - @groups[..done].sum(earlier => earlier.rows.size)
    invariant every input: Record {
      every at: Size {
        every earlier in @groups[..done] {
          if at < end
              and accepts(within, input.entries)
              and earlier.offers(at, changed(input.entries, changes.entries)) {
            found.has(at)
          }
        }
      }
    }

    // A grid may have a row under several keys, but a group never counts for more than it has.
    lists = group.candidates_after(within, changes, end)
    room = try Size.of(room - min(lists.sum(rows => rows.size), group.rows.size))
    for added, rows in lists {
      invariant every size: Size {
        if @is_below(size) { are_below(found, size) }
      }

      invariant every earlier in lists[..added] {
        every at in earlier { found.has(at) }
      }

      found.extend(rows)
    }
  }

  found.retain(at => at < end)
  found.sort()
  found.dedup()
  found
}

fn Group.candidates_after(self, within: Condition, changes: Record, end: Size) -> List<[Size]> {
  claim every size: Size {
    if @is_below(size) {
      every rows in result { are_below(rows, size) }
    }
  }

  claim every input: Record {
    every at: Size {
      if at < end
          and accepts(within, input.entries)
          and @offers(at, changed(input.entries, changes.entries)) {
        any rows in result { rows.has(at) }
      }
    }
  }

  if @grid is some(grid) and grid.candidates_after(within, changes) is some(lists) { return lists }

  var fewest: List<[Size]> = [before(@rows, end)]
  for column in @columns {
    lists: List<[Size]> = if changes.get(column.field) is some(value) {
      [before(column.rows_with(value), end)]
    } else if within.tests.get(column.field) is some(:one_of(listing))
        and listing.pieces() < @rows.size {
      column.rows_in(listing, end)
    } else {
      continue
    }

    if lists.sum(rows => rows.size) < fewest.sum(rows => rows.size) { fewest = lists }
  }

  fewest
}

fn before(rows: [Size], end: Size) -> [Size] {
  proved require rows.is_sorted()
  claim every at: Size { result.has(at) == (at < end and rows.has(at)) }

  rows[..rows.partition_point(at => at < end)]
}

fn Column.rows_with(self, value: Str) -> [Size] { @rows.get(value) else return [] }

fn Column.rows_in(self, listing: Listing, end: Size) -> List<[Size]> {
  from self, listing
  claim every size: Size {
    if @is_below(size) {
      every rows in result { are_below(rows, size) }
    }
  }

  claim every value: Text {
    every at: Size {
      if at < end and is_listed(listing, value) and is_under(@rows, value, at) {
        any rows in result { rows.has(at) }
      }
    }
  }

  var lists = listing.values.map(value => before(@rows_with(value), end))
  lists.append(listing.spans.all.map(span => @ruler.rows_in(span)))
  lists
}

spec fn lists_values(condition: Condition, fields: [Text]) -> Bool {
  every field in fields { condition.exact_values(field) is not none }
}

// Every position that the index holds is less than `end`.
internal spec fn Index.is_below(self, end: Int) -> Bool {
  every group in @groups { group.is_below(end) }
}

spec fn Group.is_below(self, end: Int) -> Bool {
  are_below(@rows, end)
    and (every column in @columns { column.is_below(end) })
    and (@grid is not some(grid) or grid.is_below(end))
}

spec fn Column.is_below(self, end: Int) -> Bool {
  are_all_below(@rows, end) and @ruler.is_below(end)
}

spec fn are_all_below(by_value: ByValue, end: Int) -> Bool {
  every _, rows in by_value { are_below(rows, end) }
}

spec fn are_all_sorted(by_value: ByValue) -> Bool {
  every _, rows in by_value { rows.is_sorted() }
}

spec fn are_below(positions: [Size], end: Int) -> Bool {
  every at in positions { at < end }
}

// Every row is in an outline or a group. In a group, it's under each of its values in each column.
internal spec fn Index.covers(self, rows: [Row]) -> Bool {
  (every at, row in rows {
    (any group in @groups { group.covers(at, row) }) or is_outlined(@outlines, at, row)
  })
    and every input: Output {
      every at: Size {
        if offer(@outlines, at, input.entries) {
          at < rows.size and accepts(rows[at].condition, input.entries)
        }
      }
    }
}

spec fn is_outlined(outlines: [Outline], at: Int, row: Row) -> Bool {
  every input: Output {
    if accepts(row.condition, input.entries) { offer(outlines, at, input.entries) }
  }
}

spec fn Group.covers(self, at: Int, row: Row) -> Bool {
  @rows.has(at)
    and (@grid is not some(grid) or grid.covers(at, row))
    and every column in @columns { is_under_each(column.rows, column.field, at, row) }
}

spec fn is_under_each(by_value: ByValue, field: Text, at: Int, row: Row) -> Bool {
  row.condition.exact_values(field) is some(values)
    and every value in values { is_under(by_value, value, at) }
}

spec fn is_under(by_value: ByValue, value: Text, at: Int) -> Bool {
  by_value.get(value) is some(rows) and rows.has(at)
}

// A lookup finds the row, whether it goes by its group's grid or by any of its columns.
internal spec fn Index.offers(self, at: Int, input: [Entry]) -> Bool {
  any group in @groups { group.offers(at, input) }
}

spec fn Group.offers(self, at: Int, input: [Entry]) -> Bool {
  @rows.has(at)
    and (@grid is not some(grid) or grid.offers(at, input))
    and every column in @columns {
      value_of(input, column.field) is some(value) and is_under(column.rows, value, at)
    }
}

internal proof fn Index.offers_matches(self, rows: [Row], input: [Entry]) {
  require @covers(rows)
  claim every at, row in rows {
    if accepts(row.condition, input) { @offers(at, input) or offer(@outlines, at, input) }
  }

  claim every at: Size {
    if offer(@outlines, at, input) { at < rows.size and accepts(rows[at].condition, input) }
  }
}
