// Why the search for an example ends: each condition that it goes on to meets fewer rows.

part of regions

// The escapes lead clear of some row that the example matches.
spec fn are_way_out(escapes: [Escape], visits: [Frozen<Visit>], example: Record) -> Bool {
  any visit in visits {
    any row in visit.source.table.rows { lead_clear_of(escapes, row, visit.changes, example) }
  }
}

spec fn lead_clear_of(escapes: [Escape], row: Row, changes: Record, example: Record) -> Bool {
  accepts(row.condition, changed(example.entries, changes.entries)) and every input: Record {
    not (fails_one(escapes, input)
      and accepts(row.condition, changed(input.entries, changes.entries)))
  }
}

spec fn meets(condition: Condition, changes: Record, row: Row) -> Bool {
  opaque
  any input: Record {
    accepts(condition, input.entries)
      and accepts(row.condition, changed(input.entries, changes.entries))
  }
}

spec fn rows_met(condition: Condition, visits: [Frozen<Visit>]) -> Int {
  claim result >= 0

  visits.sum(visit => rows_met_in(condition, visit.changes, visit.source.table.rows))
}

spec fn rows_met_in(condition: Condition, changes: Record, rows: [Row]) -> Int {
  rows.count(row => meets(condition, changes, row))
}

// A loose bound on the tries for a condition that meets this many rows. It's only for the proof.
spec fn tries(rows: Int) -> Int {
  claim result >= 1

  if rows <= 0 { 1 } else { 1 + Size.max_items() * tries(rows - 1) }
}

spec fn work_left(pending: [Condition], visits: [Frozen<Visit>]) -> Int {
  pending.sum(condition => tries(rows_met(condition, visits)))
}

proof fn work_is_positive(pending: [Condition], visits: [Frozen<Visit>]) {
  claim work_left(pending, visits) >= 0
}

proof fn work_shrinks(
  parts: [Condition],
  rest: Condition,
  visits: [Frozen<Visit>],
  example: Record,
  escapes: [Escape],
) {
  require parts.size <= Size.max_items()
  require accepts(rest, example.entries), are_way_out(escapes, visits, example)
  require every part in parts { part.is_inside(rest) and part.only_has_escaped(escapes) }
  claim work_left(parts, visits) < tries(rows_met(rest, visits))

  spec most = tries(rows_met(rest, visits) - 1)
  prove every part in parts {
    rows_met(part, visits) < rows_met(rest, visits) and tries(rows_met(part, visits)) <= most
  } by {
    meets_fewer(part, rest, visits, example, escapes)
    tries_grow(rows_met(part, visits), rows_met(rest, visits) - 1)
  }

  if parts.size > 0 {
    sum_bounds(parts, part => tries(rows_met(part, visits)), 0, most)
  }
}

proof fn tries_grow(fewer: Int, more: Int) {
  require fewer <= more
  decreases more - fewer
  claim tries(fewer) <= tries(more)

  if fewer < more { tries_grow(fewer, more - 1) }
}

proof fn meets_fewer(
  part: Condition,
  rest: Condition,
  visits: [Frozen<Visit>],
  example: Record,
  escapes: [Escape],
) {
  require part.is_inside(rest), part.only_has_escaped(escapes), accepts(rest, example.entries)
  claim rows_met(part, visits) <= rows_met(rest, visits)
  claim if are_way_out(escapes, visits, example) { rows_met(part, visits) < rows_met(rest, visits) }

  if visits.last() is some(last) {
    meets_fewer(part, rest, visits[..visits.size - 1], example, escapes)
    meets_fewer_in(part, rest, last.changes, last.source.table.rows, example, escapes)
  }
}

proof fn meets_fewer_in(
  part: Condition,
  rest: Condition,
  changes: Record,
  rows: [Row],
  example: Record,
  escapes: [Escape],
) {
  require part.is_inside(rest), part.only_has_escaped(escapes), accepts(rest, example.entries)
  claim rows_met_in(part, changes, rows) <= rows_met_in(rest, changes, rows)
  claim if any row in rows { lead_clear_of(escapes, row, changes, example) } {
    rows_met_in(part, changes, rows) < rows_met_in(rest, changes, rows)
  }

  if rows.last() is some(last) {
    meets_fewer_in(part, rest, changes, rows[..rows.size - 1], example, escapes)
    prove if meets(part, changes, last) { meets(rest, changes, last) }
  }
}
