// Laws about several calls of the package.

import ./core/meaning {
  Output, Tree, first_row, is_matched, outputs, stands_in, table_outputs, tree_of,
}
import ./ruletables { Arrangement, Entry, Record, Row, Table, flatten, rule_table }

// However a chain is grouped, it's the very same value. So nothing that's done with it can differ:
// not its rows, their origins, its hit counts, or whether it fits a limit.
pub proof fn regrouping_changes_nothing(a: Arrangement, b: Arrangement, c: Arrangement) {
  claim identical(a.then(b).then(c), a.then(b.then(c)))
  claim identical(a.beside(b).beside(c), a.beside(b.beside(c)))
  claim identical(a.or_else(b).or_else(c), a.or_else(b.or_else(c)))
}

// Running the flat table gives the outputs of the original tables, and no others.
pub fn run_flat(arrangement: Arrangement, max_rows: Size, input: Record) -> Set<Record> {
  spec expected = outputs(tree_of(arrangement), input.entries)
  claim if succeeds {
    every output in result { expected.has(output.entries) }
  }

  claim if succeeds {
    every entries in expected {
      any output in result { output.entries == entries }
    }
  }

  flat = flatten(arrangement, max_rows)
  proof has_same_outputs(flat.table.rows, tree_of(arrangement), input.entries)
  flat.table.run(input)
}

// An input that my table drops never gets out, whatever follows that table or backs it up.
pub fn dropped_stays_dropped(
  mine: Table,
  next: Arrangement,
  fallback: Arrangement,
  max_rows: Size,
  input: Record,
) -> Bool {
  proved require first_row(mine.rows, input.entries) is some(at) and mine.rows[at].copies.is_empty()
  claim if succeeds { result }

  followed = rule_table("mine", mine.rows).then(next)
  prove is_matched(tree_of(followed), input.entries)
  prove outputs(tree_of(followed), input.entries).is_empty()
  backed = followed.or_else(fallback)
  prove outputs(tree_of(backed), input.entries).is_empty()
  run_flat(backed, max_rows, input).is_empty()
}

// Another team's tables can't take away any of my outputs by running beside mine.
pub fn neighbors_take_nothing(
  mine: Arrangement,
  theirs: Arrangement,
  max_rows: Size,
  input: Record,
) -> Bool {
  claim if succeeds { result }

  run_flat(theirs.beside(mine), max_rows, input).has_all(run_flat(mine, max_rows, input))
}

proof fn has_same_outputs(rows: [Row], tree: Tree, input: [Entry]) {
  require stands_in(rows, tree, input)
  claim every entries in table_outputs(rows, input) { outputs(tree, input).has(entries) }
  claim every entries in outputs(tree, input) { table_outputs(rows, input).has(entries) }
}
