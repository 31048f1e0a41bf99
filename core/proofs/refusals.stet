// Why giving up early never refuses an arrangement that would fit.

part of branches

// There's good reason for this failure, in running the tree on some copies within a region.
internal spec fn is_excused(
  problem: FlattenError,
  within: Region,
  tree: Tree,
  arriving: Copies,
  max_rows: Int,
) -> Bool {
  match problem {
    // One of the ways may be that of the unmatched inputs, which need no row.
    :too_many_rows(limit) => limit == max_rows and has_more_ways(within, tree, arriving, limit + 1)
    :too_many_copies => true
    :name_reused(_) => false
  }
}

internal spec fn has_more_ways(within: Region, tree: Tree, arriving: Copies, limit: Int) -> Bool {
  opaque
  any inputs: Inputs {
    inputs.all.size > limit and are_apart(inputs.all, within, tree, arriving)
  }
}

// The inputs are all within the region, and no two go the same way.
internal spec fn are_apart(inputs: [Record], within: Region, tree: Tree, arriving: Copies) -> Bool {
  every at, input in inputs {
    within.holds(input) and every earlier in 0..at {
      not Twins { a: inputs[earlier], b: input, tree }.agree(arriving)
    }
  }
}

proof fn witness_ways(inputs: Inputs, within: Region, tree: Tree, arriving: Copies, limit: Int) {
  require are_apart(inputs.all, within, tree, arriving)
  claim inputs.all.size <= limit or has_more_ways(within, tree, arriving, limit)
}

// The examples of different branches go different ways.
internal proof fn examples_are_apart(
  branches: [Branch],
  within: Region,
  tree: Tree,
  arriving: Copies,
) {
  require are_in_order(regions_of(branches))
  require every branch in branches { branch.is_one_way(within, tree, arriving) }

  spec examples = branches.map(branch => branch.region.example)
  claim are_apart(examples, within, tree, arriving)

  prove every branch in branches { within.holds(branch.region.example) } by {
    prove branch.region.is_inside(within)
  }

  prove every at, b in examples {
    every earlier in 0..at { not Twins { a: examples[earlier], b, tree }.agree(arriving) }
  } by {
    prove branches[at].region.avoids(branches[earlier].region.condition)
    prove branches[at].region.holds(b) and not branches[earlier].region.holds(b)
    prove branches[earlier].is_one_way_for(Twins { a: examples[earlier], b, tree }, tree, arriving)
  }
}

proof fn branches_need_room(
  branches: [Branch],
  within: Region,
  tree: Tree,
  arriving: Copies,
  limit: Int,
) {
  require are_in_order(regions_of(branches))
  require every branch in branches { branch.is_from(within, tree, arriving) }
  claim branches.size <= limit or has_more_ways(within, tree, arriving, limit)

  examples_are_apart(branches, within, tree, arriving)
  witness_ways(
    Inputs { all: branches.map(branch => branch.region.example) },
    within,
    tree,
    arriving,
    limit,
  )
}

// The same, when only the first `turns` copies have come to a table.
proof fn regions_need_room(
  regions: [Region],
  within: Region,
  source: Source,
  arriving: Copies,
  turns: Int,
  limit: Int,
) {
  require are_in_order(regions), 0 <= turns <= arriving.size
  require every region in regions {
    has_visited(region, within, source, arriving.entry_list()[..turns])
  }

  spec tree = Tree.table(source.name, source.table.rows)
  claim regions.size <= limit or has_more_ways(within, tree, arriving, limit)

  spec examples = regions.map(region => region.example)
  prove every region in regions { within.holds(region.example) } by {
    region_holds(region, within, region.visits[within.visits.size..])
  }

  prove every at, b in examples {
    every earlier in 0..at { not Twins { a: examples[earlier], b, tree }.agree(arriving) }
  } by {
    prove regions[at].avoids(regions[earlier].condition)
    prove regions[at].holds(b) and not regions[earlier].holds(b)
    outsider_disagrees(
      Twins { a: examples[earlier], b, tree },
      regions[earlier],
      within,
      source,
      arriving,
      turns,
    )
  }

  witness_ways(Inputs { all: examples }, within, tree, arriving, limit)
}

proof fn outsider_disagrees(
  twins: Twins,
  region: Region,
  within: Region,
  source: Source,
  arriving: Copies,
  turns: Int,
) {
  require 0 <= turns <= arriving.size, identical(twins.tree, :table(source.name, source.table.rows))
  require has_visited(region, within, source, arriving.entry_list()[..turns])
  require region.holds(twins.a), within.holds(twins.b), not region.holds(twins.b)
  claim not twins.agree(arriving)

  spec visits = region.visits[within.visits.size..]
  region_holds(region, within, visits)
  if visits.find_where(visit => not visit.is_made_by(twins.b)) is some(at) {
    prove visits[at].is_of(source, arriving.entry_list()[at].key, arriving.entry_list()[at].value)
    visit_agrees(twins, visits[at])
  }
}

// What excuses the start of a chain excuses all of it.
proof fn chain_is_excused(
  within: Region,
  join: Join,
  first: Tree,
  later: [Tree],
  done: Int,
  arriving: Copies,
  max_rows: Int,
) {
  require 0 <= done <= later.size
  claim every problem: FlattenError {
    if is_excused(problem, within, chained(join, first, later[..done]), arriving, max_rows) {
      is_excused(problem, within, chained(join, first, later), arriving, max_rows)
    }
  }

  if done < later.size {
    spec shorter = later[..later.size - 1]
    chain_is_excused(within, join, first, shorter, done, arriving, max_rows)
    prove identical(shorter[..done], later[..done])
    left_has_ways(
      within,
      join,
      chained(join, first, shorter),
      later[later.size - 1],
      arriving,
      max_rows + 1,
    )
  } else {
    prove identical(later[..done], later)
  }
}

proof fn left_has_ways(
  within: Region,
  join: Join,
  left: Tree,
  right: Tree,
  arriving: Copies,
  limit: Int,
) {
  spec tree = Tree.pair(join, left, right)
  claim if has_more_ways(within, left, arriving, limit) {
    has_more_ways(within, tree, arriving, limit)
  }

  prove every inputs: Inputs {
    if are_apart(inputs.all, within, left, arriving) {
      are_apart(inputs.all, within, tree, arriving)
    }
  }
}

// What excuses the right side of a join, in one branch of the left, excuses the join.
proof fn join_is_excused(
  join: Join,
  first: Branch,
  within: Region,
  left: Tree,
  right: Tree,
  arriving: Copies,
  max_rows: Int,
) {
  require first.is_from(within, left, arriving)

  spec given = given_to(join, first, arriving)
  spec tree = Tree.pair(join, left, right)
  claim every problem: FlattenError {
    if is_excused(problem, first.region, right, given, max_rows) {
      is_excused(problem, within, tree, arriving, max_rows)
    }
  }

  prove first.region.is_inside(within) and is_part_of(first.unmatched, arriving)
  prove every inputs: Inputs {
    if are_apart(inputs.all, first.region, right, given) {
      are_apart(inputs.all, within, tree, arriving)
    }
  } by {
    prove every at, b in inputs.all {
      every earlier in 0..at {
        not Twins { a: inputs.all[earlier], b, tree }.agree(arriving)
      }
    } by {
      way_of_join(
        Twins { a: inputs.all[earlier], b, tree: right },
        join,
        first,
        within,
        left,
        arriving,
      )
    }
  }

  prove if has_more_ways(first.region, right, given, max_rows + 1) {
    has_more_ways(within, tree, arriving, max_rows + 1)
  }
}
