// First-match tables.

import ./conditions { Row }
import ./index { Index }
import ./meaning { first_row, table_outputs }
import ./records { Record }

pub type Table { pub readonly rows: List<Row>, internal readonly index: Index }
  claim @index.covers(@rows) and @index.is_below(@rows.size)

pub fn Table.new(take rows: List<Row>) -> Table {
  claim identical(result.rows, old rows)

  index = Index(rows)
  Table { rows, index }
}

// Returns the position of the first row that matches, counting from 0.
pub fn Table.first_match(self, input: Record) -> Size? {
  claim result == first_row(@rows, input.entries)

  proof @index.offers_matches(@rows, input.entries)

  for at in @index.candidates(input, Record.of([])) {
    if @rows[at].condition.matches(input) { return at }
  }

  none
}

// Returns what the first row that matches yields, or nothing if none does.
pub fn Table.run(self, input: Record) -> Set<Record> {
  claim every output in result { table_outputs(@rows, input.entries).has(output.entries) }
  claim every expected in table_outputs(@rows, input.entries) {
    any output in result { output.entries == expected }
  }

  at = @first_match(input) else return Set()
  Set.of(@rows[at].copies.map(changes => input.changed_by(changes)))
}
