// First-match tables.

import ./conditions { Row }
import ./index { Index }
import ./records { Record }

pub type Table { pub readonly rows: List<Row>, internal readonly index: Index }

pub fn Table.new(take rows: List<Row>) -> Table {
  index = Index(rows)
  Table { rows, index }
}

// Returns the position of the first row that matches, counting from 0.
pub fn Table.first_match(self, input: Record) -> Size? {
  for at in @index.candidates(input) {
    if @rows[at].condition.matches(input) { return at }
  }

  none
}

// Returns what the first row that matches yields, or nothing if none does.
pub fn Table.run(self, input: Record) -> Set<Record> {
  at = @first_match(input) else return Set()
  Set.of(@rows[at].copies.map(changes => input.changed_by(changes)))
}
