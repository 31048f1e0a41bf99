// First-match tables.

import ./conditions { Condition, Row }
import ./fields { changed, value_of }
import ./index { Index }
import ./meaning { accepts, first_row, table_outputs }
import ./outlines { offer }
import ./records { Record }

pub type Table {
  pub readonly rows: List<Row>,
  internal readonly index: Index,

  // Roughly how many values and spans its rows list for each field. Every field that they test has
  // an entry, even if nothing is listed for it.
  pieces_by_field: Map<Text, F64>,
}
  claim @index.covers(@rows) and @index.is_below(@rows.size)
  claim only_test(@rows, @pieces_by_field)

spec fn only_test(rows: [Row], by_field: Map<Text, F64>) -> Bool {
  opaque
  every row in rows {
    every field, _ in row.condition.tests { by_field.has(field) }
  }
}

pub fn Table.new(take rows: List<Row>) -> Table {
  claim identical(result.rows, old rows)

  index = Index(rows)
  pieces_by_field = count_pieces(rows)
  Table { rows, index, pieces_by_field }
}

fn count_pieces(rows: [Row]) -> Map<Text, F64> {
  claim only_test(rows, result)

  var by_field = Map<Text, F64>()
  for row in rows {
    for field, test in row.condition.tests {
      by_field.get_or_insert(field, 0.0) += F64(test.listing().pieces())
    }
  }

  by_field
}

// Returns true if some row tests the field.
fn Table.tests(self, field: Str) -> Bool { @pieces_by_field.has(field) }

// Roughly how many values and spans its rows list for some of the fields.
internal fn Table.pieces_for(self, is_counted: pure fn(Str) -> Bool) -> F64 {
  var total = 0.0
  for field, pieces in @pieces_by_field {
    if is_counted(field) { total += pieces }
  }

  total
}

// Returns those of some changes that make a difference to the table.
internal fn Table.view(self, changes: Record) -> Record {
  claim look_alike(@rows, changes, result)

  changes.only(field => @tests(field))
}

// Returns true if the table tests an input's own value of a field, in a copy with these changes.
internal fn Table.reads(self, changes: Record, field: Str) -> Bool {
  claim result == @may_read(changes, field)

  @tests(field) and changes.get(field) is none
}

internal spec fn Table.may_read(self, changes: Record, field: Text) -> Bool {
  @pieces_by_field.has(field) and value_of(changes.entries, field) is none
}

// Each row matches an input with one set of changes just if it does with the other.
internal spec fn look_alike(rows: [Row], a: Record, b: Record) -> Bool {
  opaque
  every input: Record {
    every row in rows {
      accepts(row.condition, changed(input.entries, a.entries))
        == accepts(row.condition, changed(input.entries, b.entries))
    }
  }
}

internal proof fn alike_hit_alike(rows: [Row], a: Record, b: Record, input: Record) {
  require look_alike(rows, a, b)
  claim first_row(rows, changed(input.entries, a.entries))
    == first_row(rows, changed(input.entries, b.entries))
}

// Returns the position of the first row that matches, counting from 0.
pub fn Table.first_match(self, input: Record) -> Size? {
  claim result == first_row(@rows, input.entries)

  proof @index.offers_matches(@rows, input.entries)

  var first = @rows.size
  for done, outline in @index.outlines {
    invariant first == @rows.size
      or (first < @rows.size and accepts(@rows[first].condition, input.entries))
    invariant every at in 0..first { not offer(@index.outlines[..done], at, input.entries) }

    first = outline.first_match(input, first)
  }

  candidates = @index.candidates(input, Record.of([]))
  prove every at in 0..first {
    candidates.has(at) or not accepts(@rows[at].condition, input.entries)
  }

  for at in candidates {
    if at < first and @rows[at].condition.matches(input) { return at }
  }

  if first < @rows.size { first } else { none }
}

// Returns some positions before `end`. If a row there matches once `changes` have been made, then
// one of these does. Ranges and subnets may overlap by the thousand, so an outline gives just one.
internal fn Table.rivals(self, input: Record, changes: Record, end: Size) -> List<Size> {
  spec arriving = changed(input.entries, changes.entries)
  claim every at in result { at < end and at < @rows.size }
  claim if first_row(@rows, arriving) is some(first) and first < end {
    any at in result { accepts(@rows[at].condition, arriving) }
  }

  proof @index.offers_matches(@rows, arriving)

  var grouped = @index.candidates(input, changes)
  grouped.retain(at => at < end)
  if @index.outlines.is_empty() { return grouped }

  outlined = @index.outlines.filter_map(outline => outline.rival(input, changes, end))
  prove every at in outlined { accepts(@rows[at].condition, arriving) }
  prove every at in 0..end {
    not offer(@index.outlines, at, arriving) or not outlined.is_empty()
  }

  outlined + grouped
}

// The rows that some inputs might hit, in order, and whether some of them might hit none.
internal data Reach { rows: List<Size>, may_miss: Bool }

internal spec fn Reach.is_within(self, rows: [Row]) -> Bool {
  @rows.is_sorted() and @rows.all_distinct(at => at) and every at in @rows { at < rows.size }
}

internal spec fn Reach.has(self, hit: Int?) -> Bool {
  if hit is some(at) { @rows.has(at) } else { @may_miss }
}

// Returns what two reaches have in common. It takes little time for the second one's rows.
internal fn Reach.shared_with(self, other: Reach) -> Reach {
  proved require other.rows.is_sorted()
  proved require @rows.is_sorted() and @rows.all_distinct(at => at)
  claim result.rows.is_sorted() and result.rows.all_distinct(at => at)
  claim every at in result.rows { @rows.has(at) }
  claim every hit: Size? { result.has(hit) == (@has(hit) and other.has(hit)) }

  rows = @rows.filter(at => other.rows.get(other.rows.partition_point(row => row < at)) == at)
  Reach { rows, may_miss: @may_miss and other.may_miss }
}

// Returns the reach that rules nothing out.
internal fn Table.whole_reach(self) -> Reach {
  claim result.is_within(@rows) and result.may_miss
  claim every at in 0..@rows.size { result.rows.has(at) }

  Reach { rows: List.filled_by(@rows.size, at => Size(at)), may_miss: true }
}

// Returns the reach of the inputs that match a condition, once `changes` have been made to them.
// `example` is one of those inputs, and `hit` is its row. It's none if the index gives more than
// `most` rows, and then they aren't all read.
internal fn Table.reach(
  self,
  within: Condition,
  changes: Record,
  example: Record,
  hit: Size?,
  most: Size,
) -> Reach? {
  proved require hit is not some(at) or at < @rows.size
  claim if result is some(reach) {
    reach.is_within(@rows) and every input: Record {
      if accepts(within, input.entries) {
        reach.has(first_row(@rows, changed(input.entries, changes.entries)))
      }
    }
  }

  certain = if hit is some(at) { @certain_row(within, changes, example, at) } else { none }
  end = if certain is some(at) { at + 1 } else { @rows.size }
  Reach { rows: try @candidates_after(within, changes, end, most), may_miss: certain is none }
}

// Looks for a row that every input within a condition matches, once `changes` have been made. Such
// a row matches any example of those inputs, which hits it or an earlier one.
fn Table.certain_row(
  self,
  within: Condition,
  changes: Record,
  example: Record,
  hit: Size,
) -> Size? {
  proved require hit < @rows.size
  claim every input: Record {
    if result is some(at) and accepts(within, input.entries) {
      first_row(@rows, changed(input.entries, changes.entries)) is some(first) and first <= at
    }
  }

  claim result is not some(at) or at < @rows.size

  if within.ensures(changes, @rows[hit].condition) { return hit }

  var found: Size? = none
  for at in @rivals(example, changes, @rows.size) {
    if hit < at < (found else @rows.size) and within.ensures(changes, @rows[at].condition) {
      found = at
    }
  }

  found
}

// Returns some positions in order, which include those of all the rows before `end` that are hit
// once `changes` have been made to an input that matches `within`.
fn Table.candidates_after(
  self,
  within: Condition,
  changes: Record,
  end: Size,
  most: Size,
) -> List<Size>? {
  proved require end <= @rows.size
  claim if result is some(rows) {
    rows.is_sorted() and rows.all_distinct(at => at) and every at in rows { at < @rows.size }
  }

  claim every input: Record {
    if result is some(rows)
        and accepts(within, input.entries)
        and first_row(@rows, changed(input.entries, changes.entries)) is some(hit)
        and hit < end {
      rows.has(hit)
    }
  }

  var found = try @index.candidates_after(within, changes, end, most)
  prove every input: Record {
    if accepts(within, input.entries)
        and first_row(@rows, changed(input.entries, changes.entries)) is some(hit)
        and hit < end {
      found.has(hit) or offer(@index.outlines, hit, changed(input.entries, changes.entries))
    }
  } by {
    @index.offers_matches(@rows, changed(input.entries, changes.entries))
  }

  if @index.outlines.is_empty() { return found }

  var needed = end
  for done, outline in @index.outlines {
    invariant needed <= @rows.size and every at in found { at < @rows.size }
    invariant every input: Record {
      spec arriving = changed(input.entries, changes.entries)
      if accepts(within, input.entries) and first_row(@rows, arriving) is some(hit) and hit < end {
        hit < needed and (found.has(hit) or offer(@index.outlines[done..], hit, arriving))
      }
    }

    needed = try outline.add_candidates(edit found, within, changes, needed, most)
  }

  found.sort()
  found.dedup()
  found
}

// Returns what the first row that matches yields, or nothing if none does.
pub fn Table.run(self, input: Record) -> Set<Record> {
  claim every output in result { table_outputs(@rows, input.entries).has(output.entries) }
  claim every expected in table_outputs(@rows, input.entries) {
    any output in result { output.entries == expected }
  }

  at = @first_match(input) else return Set()
  Set.of(@rows[at].copies.map(changes => input.changed_by(changes)))
}
