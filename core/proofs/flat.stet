// Why the rows that are made from the branches stand in for the arrangement.

part of flat

spec fn is_row_of(row: Row, branch: Branch) -> Bool {
  identical(row.condition, branch.region.condition) and row.copies == branch.yielded.keys()
}

// There's a row for each branch whose inputs are matched, in the same order.
spec fn are_rows_of(rows: [Row], found: [Branch]) -> Bool {
  last = found.last() else return rows.is_empty()
  earlier = found[..found.size - 1]
  if not last.unmatched.is_empty() { return are_rows_of(rows, earlier) }
  rows.last() is some(row) and is_row_of(row, last) and are_rows_of(rows[..rows.size - 1], earlier)
}

proof fn rows_stand_in(rows: [Row], found: [Branch], tree: Tree, start: Copies, input: Record) {
  require are_rows_of(rows, found), sorts(regions_of(found), input)
  require every branch in found { branch.is_right(tree, start) }
  require any changes, _ in start { changes.entries.is_empty() }
  require every changes, _ in start { changes.entries.is_empty() }
  claim stands_in(rows, tree, input.entries)

  prove every changes, _ in start { copy_of(input, changes) == input.entries }
  prove every branch in found { branch.is_right_for(tree, start, input) }

  if found.find_where(branch => accepts(branch.region.condition, input.entries)) is some(at) {
    spec branch = found[at]
    prove branch.region.holds(input)
    if branch.unmatched.is_empty() {
      first_row_is_of(rows, found, at, input.entries)
      prove is_matched(tree, input.entries)
      prove every output: Output {
        table_outputs(rows, input.entries).has(output.entries)
          == outputs(tree, input.entries).has(output.entries)
      } by {
        prove is_among(output, branch.yielded, input)
          == table_outputs(rows, input.entries).has(output.entries)
        prove comes_out(output, tree, start, input)
          == outputs(tree, input.entries).has(output.entries)
      }
    } else {
      prove not is_matched(tree, input.entries)
      unmatched_yields_nothing(tree, input.entries)
      no_row_matches(rows, found, input.entries)
    }
  }
}

proof fn no_row_matches(rows: [Row], found: [Branch], input: [Entry]) {
  require are_rows_of(rows, found)
  require every branch in found {
    not (branch.unmatched.is_empty() and accepts(branch.region.condition, input))
  }

  claim every row in rows { not accepts(row.condition, input) }
}

proof fn first_row_is_of(rows: [Row], found: [Branch], at: Int, input: [Entry]) {
  require are_rows_of(rows, found), 0 <= at < found.size
  require found[at].unmatched.is_empty(), accepts(found[at].region.condition, input)
  require every earlier in 0..at { not accepts(found[earlier].region.condition, input) }
  claim first_row(rows, input) is some(hit) and is_row_of(rows[hit], found[at])

  spec shorter = if found[found.size - 1].unmatched.is_empty() {
    rows[..rows.size - 1]
  } else {
    rows
  }

  if at == found.size - 1 {
    no_row_matches(shorter, found[..at], input)
  } else {
    first_row_is_of(shorter, found[..found.size - 1], at, input)
  }
}
