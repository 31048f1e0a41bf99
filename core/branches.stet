// Runs an arrangement on all inputs at once, by branching wherever they hit different rows.
//
// A list of branches is read as a table is: an input takes the first whose condition it matches.

part proofs/batches, proofs/branches, proofs/counts, proofs/paths, proofs/refusals

import ./arrangements {
  Arrangement, Join, Source, alike_yield_alike, brackets_keep_ways, brackets_move, chain_is_known,
  has_all, is_known, trees_of, ways_of_pair,
}
import ./batches { Batches, batches_of }
import ./copies {
  Copies, Gauge, add, are_positive, count_is_tallied, is_part_of, merged, tally, weight_is_positive,
  weights_add, weights_agree,
}
import ./fields { changed, changes_combine }
import ./meaning {
  Counter, Inputs, Output, Tree, accepts, chained, copies_made, counted, go_alike, is_matched,
  outputs, tables_in, tree_of,
}
import ./problems { FlattenError }
import ./records { Entry, Record }
import ./regions { Memo, Region, Visit, are_in_order, are_known, counted_in, refines, refines_more }
import ./tables { alike_hit_alike, look_alike }

// What an arrangement does with some copies, for the inputs in one region.
internal data Branch { region: Region, yielded: Copies, unmatched: Copies }

// Returns the branches of the inputs that are `within` a region.
internal fn explore(
  arrangement: Arrangement,
  within: Region,
  arriving: Copies,
  max_rows: Size,
  edit memo: Memo,
) -> List<Branch> {
  proved require are_positive(arriving) and are_known(within.visits, memo.sources)
  proved require has_all(memo.sources, tables_in(tree_of(arrangement)))
  claim identical(memo.sources, old memo.sources)
  claim if succeeds {
    every branch in result { are_known(branch.region.visits, memo.sources) }
  }

  claim if fails problem {
    is_excused(problem, within, tree_of(arrangement), arriving, max_rows)
  }

  claim if succeeds { refines(regions_of(result), [within]) }
  claim if succeeds {
    every branch in result { branch.is_from(within, tree_of(arrangement), arriving) }
  }

  match arrangement {
    :single(source) => explore_table(source, within, arriving, max_rows, edit memo)
    :chain(join, first, later) => {
      proof chain_is_excused(within, join, tree_of(first), trees_of(later), 0, arriving, max_rows)
      proof chain_is_known(memo.sources, join, tree_of(first), trees_of(later))
      var branches = explore(first, within, arriving, max_rows, edit memo)
      for done, next in later {
        // The branches sort every input within the region, and are right for the chain so far.
        spec so_far = chained(join, tree_of(first), trees_of(later[..done]))

        invariant identical(memo.sources, old memo.sources)
        invariant every branch in branches { are_known(branch.region.visits, memo.sources) }
        invariant refines(regions_of(branches), [within])
        invariant every branch in branches { branch.is_from(within, so_far, arriving) }

        proof chain_is_excused(
          within,
          join,
          tree_of(first),
          trees_of(later),
          done + 1,
          arriving,
          max_rows,
        )
        branches = extended(
          branches,
          proof_only(within),
          proof_only(so_far),
          join,
          next,
          arriving,
          max_rows,
          edit memo,
        )
      }

      branches
    }
  }
}

// Takes the branches of the start of a chain, and returns those of the chain with one more part.
fn extended(
  branches: [Branch],
  within: ProofOnly<Region>,
  so_far: ProofOnly<Tree>,
  join: Join,
  next: Arrangement,
  arriving: Copies,
  max_rows: Size,
  edit memo: Memo,
) -> List<Branch> {
  spec tree = Tree.pair(join, so_far, tree_of(next))
  proved require every branch in branches { branch.is_from(within, so_far, arriving) }
  proved require are_in_order(regions_of(branches))
  proved require are_positive(arriving)
  proved require every branch in branches { are_known(branch.region.visits, memo.sources) }
  proved require has_all(memo.sources, tables_in(tree_of(next)))
  claim identical(memo.sources, old memo.sources)
  claim if succeeds {
    every branch in result { are_known(branch.region.visits, memo.sources) }
  }

  claim if fails problem { is_excused(problem, within, tree, arriving, max_rows) }
  claim if succeeds { refines(regions_of(result), regions_of(branches)) }
  claim if succeeds {
    every branch in result { branch.is_from(within, tree, arriving) }
  }

  var longer = List<Branch>()
  for done, first in branches {
    // The new branches divide up those that are done, and keep their order.
    invariant refines(regions_of(longer), regions_of(branches[..done]))

    given = match join {
      :sequence => first.yielded
      :side_by_side => arriving
      :fallback => first.unmatched
    }

    proof join_is_excused(join, first, within, so_far, tree_of(next), arriving, max_rows)
    seconds = explore(next, first.region, given, max_rows, edit memo)
    spec before = regions_of(longer)
    spec parts = seconds
    for added, second in take seconds {
      invariant identical(regions_of(longer), before + regions_of(parts[..added]))

      proof merge_is_excused(join, first, second, within, so_far, tree_of(next), arriving)
      both = joined(join, first, second)
      proof join_is_from(both, join, first, parts[added], within, so_far, tree_of(next), arriving)
      longer.push(both)
    }

    proof refines_more(before, regions_of(branches[..done]), regions_of(parts), first.region)
    proof branches_need_room(longer, within, tree, arriving, max_rows + 1)
    check_room(longer.size, max_rows)
  }

  longer
}

// Gives up as soon as the limit can't be met. Every region has inputs, so it ends as at least one
// row of its own, apart from one region whose inputs may match nothing.
fn check_room(regions: Size, max_rows: Size) {
  if regions - 1 > max_rows { fail FlattenError.too_many_rows(max_rows) }
}

// `second` is one of the branches that `first` divides into.
fn joined(join: Join, first: Branch, take second: Branch) -> Branch {
  claim if fails problem {
    problem is :too_many_copies and are_too_many(join, first, old second)
  }

  claim if succeeds { result.combines(join, first, old second) }
  claim if succeeds { result.adds_up(join, first, old second) }

  Branch { region, yielded, unmatched } = take second
  match join {
    :sequence => Branch { region, yielded, unmatched: first.unmatched }
    :side_by_side | :fallback => Branch {
      region,
      yielded: merged(first.yielded, yielded),
      unmatched: first.unmatched.filter((changes, _) => unmatched.has(changes)),
    }
  }
}

// Each batch of copies may hit a different row, so each divides the regions again.
fn explore_table(
  source: Frozen<Source>,
  within: Region,
  arriving: Copies,
  max_rows: Size,
  edit memo: Memo,
) -> List<Branch> {
  spec tree = Tree.table(source.name, source.table.rows)
  proved require are_positive(arriving)
  proved require is_known(source, memo.sources) and are_known(within.visits, memo.sources)
  claim identical(memo.sources, old memo.sources)
  claim if succeeds {
    every branch in result { are_known(branch.region.visits, memo.sources) }
  }

  claim if fails problem { is_excused(problem, within, tree, arriving, max_rows) }
  claim if succeeds { refines(regions_of(result), [within]) }
  claim if succeeds {
    every branch in result { branch.is_from(within, tree, arriving) }
  }

  batches = batches_of(arriving, source)
  var regions: List<Region> = [within]
  for turn in 0..batches.all.size {
    invariant every region in regions { are_known(region.visits, memo.sources) }
    invariant refines(regions, [within])
    invariant every region in regions {
      has_visited(region, within, source, batches.all.entry_list()[..turn])
    }

    changes = batches.all.key_at(turn)
    count = batches.all.value_at(turn)
    var parts = List<Region>()
    for done, region in regions {
      invariant refines(parts, regions[..done])
      invariant every part in parts {
        any whole in regions { part.is_step_from(whole, source, changes, count) }
      }

      more = memo.divide(region, source, changes, count)
      proof refines_more(parts, regions[..done], more, region)
      parts.append(more)
      proof regions_need_room(parts, within, source, batches.all, turn + 1, max_rows + 1)
      proof batches_have_ways(batches, within, source, arriving, max_rows + 1)
      check_room(parts.size, max_rows)
    }

    regions = parts
  }

  var branches = List<Branch>()
  spec all = regions
  for done, region in take regions {
    invariant identical(regions_of(branches), all[..done])

    hits = region.last_visits(batches.all.size).map(visit => visit.row)
    spec visits = one_for_each(arriving, source, batches.places, hits)
    proof batches_stand_for_copies(batches, region, within, source, arriving, hits)
    proof table_is_excused(region, within, visits, source, arriving)
    branch = branch_of(region, source, arriving, batches.places, hits)
    proof table_is_from(branch, within, visits, source, arriving)
    branches.push(branch)
  }

  branches
}

// Works out what comes of some copies, given the place of each one's batch and the row that each
// batch hits.
fn branch_of(
  take region: Region,
  source: Frozen<Source>,
  arriving: Copies,
  places: [Size],
  hits: [Size?],
) -> Branch {
  spec visits = one_for_each(arriving, source, places, hits)
  proved require are_positive(arriving) and are_hits_for(arriving, source, places, hits)
  claim if fails problem {
    problem is :too_many_copies and copies_from((old region).example, visits) > u64.max_value()
  }

  claim if succeeds { identical(result.region, old region) }
  claim if succeeds { counts_up(result.yielded, result.unmatched, visits) }
  claim if succeeds { sums_up(result.yielded, result.unmatched, visits) }

  var yielded = Copies(), unmatched = Copies()
  rows = source.table.rows

  // A filter may drop thousands of copies in each of thousands of regions.
  if hits.all(hit => hit is some(at) and rows[at].copies.is_empty()) {
    return Branch { region, yielded, unmatched }
  }

  for done, place in places {
    invariant sums_up(yielded, unmatched, visits[..done])
    invariant counts_up(yielded, unmatched, visits[..done])

    spec visit = visits[done]
    changes = arriving.key_at(done)
    count = arriving.value_at(done)
    if hits[place] is some(at) {
      spec before = yielded
      assignments = rows[at].copies
      for added, more in assignments {
        invariant every after, _ in before { yielded.has(after) }
        invariant every after, _ in yielded {
          before.has(after) or comes_of(after, visit, assignments[..added])
        }

        invariant has_all_of(yielded, visit, assignments[..added])
        invariant are_positive(yielded)
        invariant every gauge: Gauge {
          gauge.weighs(yielded)
            == gauge.weighs(before) + weight_after(gauge, visit, assignments[..added])
        }

        proof copies_so_far(yielded, region.example, visits, done, added)
        add(edit yielded, changes.changed_by(more), count)
      }
    } else {
      add(edit unmatched, changes, count)
    }
  }

  Branch { region, yielded, unmatched }
}
