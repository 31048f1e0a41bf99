// Runs an arrangement on all inputs at once, by branching wherever they hit different rows.
//
// A list of branches is read as a table is: an input takes the first whose condition it matches.

import ./arrangements { Arrangement, Join, Source }
import ./copies { Copies, add, merged }
import ./regions { Region }

// What an arrangement does with some copies, for the inputs in one region.
internal data Branch { region: Region, yielded: Copies, unmatched: Copies }

// Returns the branches of the inputs that are `within` a region.
internal fn explore(arrangement: Arrangement, within: Region, arriving: Copies) -> List<Branch> {
  match arrangement {
    :single(source) => explore_table(source, within, arriving)
    :joined(join, left, right) => {
      var branches = List<Branch>()
      for first in explore(left, within, arriving) {
        given = match join {
          :sequence => first.yielded
          :side_by_side => arriving
          :fallback => first.unmatched
        }

        for second in take explore(right, first.region, given) {
          branches.push(joined(join, first, second))
        }
      }

      branches
    }
  }
}

// `second` is one of the branches that `first` divides into.
fn joined(join: Join, first: Branch, take second: Branch) -> Branch {
  Branch { region, yielded, unmatched } = take second
  match join {
    :sequence => Branch { region, yielded, unmatched: first.unmatched }
    :side_by_side | :fallback => Branch {
      region,
      yielded: merged(first.yielded, yielded),
      unmatched: first.unmatched.filter((changes, _) => unmatched.has(changes)),
    }
  }
}

// Each copy may hit a different row, so each divides the regions again.
fn explore_table(source: Frozen<Source>, within: Region, arriving: Copies) -> List<Branch> {
  var regions: List<Region> = [within]
  for changes, count in arriving {
    regions = regions.flat_map(region => region.divided(source, changes, count))
  }

  var branches = List<Branch>()
  for region in take regions { branches.push(branch_of(region, within.visits.size)) }
  branches
}

// Works out what comes of a region's visits to one table, which begin at `start`.
fn branch_of(take region: Region, start: Size) -> Branch {
  var yielded = Copies(), unmatched = Copies()
  for visit in region.visits[start..] {
    if visit.row is some(at) {
      for more in visit.source.table.rows[at].copies {
        add(edit yielded, visit.changes.changed_by(more), visit.count)
      }
    } else {
      add(edit unmatched, visit.changes, visit.count)
    }
  }

  Branch { region, yielded, unmatched }
}
