// First-match tables.

import ./conditions { Row }
import ./records { Record }

pub type Table { pub readonly rows: List<Row> }

pub fn Table.new(take rows: List<Row>) -> Table { Table { rows } }

// Returns the position of the first row that matches, counting from 0.
pub fn Table.first_match(self, input: Record) -> Size? {
  @rows.find_where(row => row.condition.matches(input))
}

// Returns what the first row that matches yields, or nothing if none does.
pub fn Table.run(self, input: Record) -> Set<Record> {
  at = @first_match(input) else return Set()
  Set.of(@rows[at].copies.map(changes => input.changed_by(changes)))
}
