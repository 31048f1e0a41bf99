// Runs an arrangement on all inputs at once, by branching wherever they hit different rows.
//
// A list of branches is read as a table is: an input takes the first one whose condition it
// matches.

import ./arrangements { Arrangement, Join, Source }
import ./conditions { Condition }
import ./records { Record }

// Copies of the input, each known by the assignments that it has had so far.
internal type Copies = Set<Record>

// What an arrangement does with some copies, for the inputs that take this branch.
internal data Branch { condition: Condition, yielded: Copies, unmatched: Copies }

// Returns the branches of the inputs that match `within`.
internal fn explore(arrangement: Arrangement, within: Condition, copies: Copies) -> List<Branch> {
  match arrangement {
    :single(source) => explore_table(source, within, copies)
    :joined(join, left, right) => {
      var branches = List<Branch>()
      for first in explore(left, within, copies) {
        given = match join {
          :sequence => first.yielded
          :side_by_side => copies
          :fallback => first.unmatched
        }

        for second in take explore(right, first.condition, given) {
          branches.push(joined(join, first, second))
        }
      }

      branches
    }
  }
}

// `second` is one of the branches that `first` divides into.
fn joined(join: Join, first: Branch, take second: Branch) -> Branch {
  Branch { condition, yielded, unmatched } = take second
  match join {
    :sequence => Branch { condition, yielded, unmatched: first.unmatched }
    :side_by_side | :fallback => Branch {
      condition,
      yielded: first.yielded.union(yielded),
      unmatched: first.unmatched.intersection(unmatched),
    }
  }
}

// Each copy may hit a different row, so each divides the branches again.
fn explore_table(source: Source, within: Condition, copies: Copies) -> List<Branch> {
  var branches: List<Branch> = [Branch { condition: within, yielded: Set(), unmatched: Set() }]
  for changes in copies {
    branches = branches.flat_map(branch => divided(branch, source, changes))
  }

  branches
}

// Returns a branch for each row that one copy can hit, and last, one in which it hits none.
fn divided(branch: Branch, source: Source, changes: Record) -> List<Branch> {
  var parts = List<Branch>()
  for row in source.table.rows {
    condition = branch.condition.followed_by(changes, row.condition) else continue
    var part = Branch { ..branch, condition }
    for more in row.copies { part.yielded.add(changes.changed_by(more)) }
    parts.push(part)
  }

  var rest = copy branch
  rest.unmatched.add(changes)
  parts.push(rest)
  parts
}
