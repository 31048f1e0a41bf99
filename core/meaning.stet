// What tables and arrangements mean, in the plainest terms. The package's claims are stated in
// these. None of this is ever run, and it calls none of the code.

import ./conditions { Condition, Row, Test }
import ./fields { changed, value_of }
import ./records { Entry }

pub spec fn allows(test: Test, value: Text?) -> Bool {
  match test {
    :one_of(values) => value is some(text) and values.has(text)
    :none_of(values) => not (value is some(text) and values.has(text))
  }
}

pub spec fn accepts(condition: Condition, input: [Entry]) -> Bool {
  every field, test in condition.tests { allows(test, value_of(input, field)) }
}

pub spec fn first_row(rows: [Row], input: [Entry]) -> Int? {
  rows.find_where(row => accepts(row.condition, input))
}

pub spec fn table_outputs(rows: [Row], input: [Entry]) -> List<List<Entry>> {
  at = first_row(rows, input) else return []
  rows[at].copies.map(changes => changed(input, changes.entries))
}
