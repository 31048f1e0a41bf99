// Runs an arrangement on all inputs at once, by branching wherever they hit different rows.
//
// A list of branches is read as a table is: an input takes the first whose condition it matches.

import ./arrangements { Arrangement, Join, Source }
import ./copies { Copies, add, merged }
import ./problems { FlattenError }
import ./regions { Region }

// What an arrangement does with some copies, for the inputs in one region.
internal data Branch { region: Region, yielded: Copies, unmatched: Copies }

// Returns the branches of the inputs that are `within` a region.
internal fn explore(
  arrangement: Arrangement,
  within: Region,
  arriving: Copies,
  max_rows: Size,
) -> List<Branch> {
  match arrangement {
    :single(source) => explore_table(source, within, arriving, max_rows)
    :chain(join, first, later) => {
      var branches = explore(first, within, arriving, max_rows)
      for next in later {
        branches = extended(branches, join, next, arriving, max_rows)
      }

      branches
    }
  }
}

// Takes the branches of the start of a chain, and returns those of the chain with one more part.
fn extended(
  branches: [Branch],
  join: Join,
  next: Arrangement,
  arriving: Copies,
  max_rows: Size,
) -> List<Branch> {
  var longer = List<Branch>()
  for first in branches {
    given = match join {
      :sequence => first.yielded
      :side_by_side => arriving
      :fallback => first.unmatched
    }

    for second in take explore(next, first.region, given, max_rows) {
      longer.push(joined(join, first, second))
    }

    check_room(longer.size, max_rows)
  }

  longer
}

// Gives up as soon as the limit can't be met. Every region has inputs, so it ends as at least one
// row of its own, apart from one region whose inputs may match nothing.
fn check_room(regions: Size, max_rows: Size) {
  if regions - 1 > max_rows { fail FlattenError.too_many_rows(max_rows) }
}

// `second` is one of the branches that `first` divides into.
fn joined(join: Join, first: Branch, take second: Branch) -> Branch {
  Branch { region, yielded, unmatched } = take second
  match join {
    :sequence => Branch { region, yielded, unmatched: first.unmatched }
    :side_by_side | :fallback => Branch {
      region,
      yielded: merged(first.yielded, yielded),
      unmatched: first.unmatched.filter((changes, _) => unmatched.has(changes)),
    }
  }
}

// Each copy may hit a different row, so each divides the regions again.
fn explore_table(
  source: Frozen<Source>,
  within: Region,
  arriving: Copies,
  max_rows: Size,
) -> List<Branch> {
  var regions: List<Region> = [within]
  for changes, count in arriving {
    var parts = List<Region>()
    for region in regions {
      parts.append(region.divided(source, changes, count))
      check_room(parts.size, max_rows)
    }

    regions = parts
  }

  var branches = List<Branch>()
  for region in take regions { branches.push(branch_of(region, within.visits.size)) }
  branches
}

// Works out what comes of a region's visits to one table, which begin at `start`.
fn branch_of(take region: Region, start: Size) -> Branch {
  var yielded = Copies(), unmatched = Copies()
  for visit in region.visits[start..] {
    if visit.row is some(at) {
      for more in visit.source.table.rows[at].copies {
        add(edit yielded, visit.changes.changed_by(more), visit.count)
      }
    } else {
      add(edit unmatched, visit.changes, visit.count)
    }
  }

  Branch { region, yielded, unmatched }
}
