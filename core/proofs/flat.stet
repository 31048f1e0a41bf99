// Why the rows that are made from the branches stand in for the arrangement.

part of flat

// The copies that an arrangement is first given: just one, with no assignments.
spec fn is_start(copies: Copies) -> Bool {
  copies.entry_list() is [only] and only.key.entries.is_empty() and only.value == 1
}

spec fn matched_of(found: [Branch]) -> List<Branch> {
  found.filter(branch => branch.unmatched.is_empty())
}

spec fn are_rows_of(rows: [Row], matched: [Branch]) -> Bool {
  rows.size == matched.size and every at, row in rows {
    identical(row.condition, matched[at].region.condition)
      and row.copies == matched[at].yielded.keys()
  }
}

// An input hits the row of the branch that holds it, and has one just if the tree matches it.
spec fn is_placed(input: Record, rows: [Row], matched: [Branch], tree: Tree) -> Bool {
  (first_row(rows, input.entries) is not none) == is_matched(tree, input.entries)
    and every at, branch in matched {
      (first_row(rows, input.entries) == at) == branch.region.holds(input)
    }
}

proof fn matched_stay_in_order(found: [Branch]) {
  require are_in_order(regions_of(found))
  claim are_in_order(regions_of(matched_of(found)))

  if found.last() is some(last) {
    spec earlier = found[..found.size - 1]
    matched_stay_in_order(earlier)
    prove every branch in earlier { last.region.avoids(branch.region.condition) }
    prove every branch in matched_of(earlier) { last.region.avoids(branch.region.condition) }
    prove identical(matched_of(found), matched_of(earlier) + matched_of([last]))
  }
}

proof fn rows_place(rows: [Row], found: [Branch], tree: Tree, start: Copies, input: Record) {
  spec matched = matched_of(found)

  require are_rows_of(rows, matched), are_in_order(regions_of(matched))
  require sorts(regions_of(found), input), is_start(start)
  require every branch in found { branch.is_right(tree, start) }

  claim is_placed(input, rows, matched, tree)

  prove every changes, _ in start { copy_of(input, changes) == input.entries }
  prove start.has(start.entry_list()[0].key)
  prove every branch in found { branch.is_right_for(tree, start, input) }
  prove every branch in matched {
    if accepts(branch.region.condition, input.entries) { is_matched(tree, input.entries) }
  }

  prove every at, branch in matched {
    if branch.region.holds(input) { first_row(rows, input.entries) == at }
  }

  if found.first_where(branch => branch.region.holds(input)) is some(own) {
    if own.unmatched.is_empty() {
      prove any branch in matched { branch.region.holds(input) }
    } else {
      prove not is_matched(tree, input.entries)
    }
  }
}

proof fn rows_stand_in(rows: [Row], matched: [Branch], tree: Tree, start: Copies, input: Record) {
  require are_rows_of(rows, matched), is_placed(input, rows, matched, tree), is_start(start)
  require every branch in matched { branch.is_right(tree, start) }
  claim stands_in(rows, tree, input.entries)

  prove every changes, _ in start { copy_of(input, changes) == input.entries }
  prove start.has(start.entry_list()[0].key)

  if first_row(rows, input.entries) is some(at) {
    spec branch = matched[at]
    prove branch.region.holds(input) and branch.is_right_for(tree, start, input)
    prove every output: Output {
      table_outputs(rows, input.entries).has(output.entries)
        == outputs(tree, input.entries).has(output.entries)
    } by {
      prove is_among(output, branch.yielded, input)
        == table_outputs(rows, input.entries).has(output.entries)
      prove comes_out(output, tree, start, input)
        == outputs(tree, input.entries).has(output.entries)
    }
  } else {
    unmatched_yields_nothing(tree, input.entries)
  }
}
