// Why giving up early never refuses an arrangement that would fit.

part of branches

// There's good reason for this failure, in running the tree on some copies within a region.
internal spec fn is_excused(
  problem: FlattenError,
  within: Region,
  tree: Tree,
  arriving: Copies,
  max_rows: Int,
) -> Bool {
  match problem {
    // One of the ways may be that of the unmatched inputs, which need no row.
    :too_many_rows(limit) => limit == max_rows and has_more_ways(within, tree, arriving, limit + 1)
    :too_many_copies => overflows(within, tree, arriving)
    :name_reused(_) => false
  }
}

internal spec fn has_more_ways(within: Region, tree: Tree, arriving: Copies, limit: Int) -> Bool {
  opaque
  any inputs: Inputs {
    inputs.all.size > limit and are_apart(inputs.all, within, tree, arriving)
  }
}

internal spec fn overflows(within: Region, tree: Tree, arriving: Copies) -> Bool {
  opaque
  any input: Record {
    within.holds(input) and load(input, tree, arriving) > u64.max_value()
  }
}

// How many copies come to one of the tree's tables, or come out of it.
internal spec fn load(input: Record, tree: Tree, arriving: Copies) -> Int {
  tally(input).after(tree).weighs(arriving)
}

// The inputs are all within the region, and no two go the same way.
internal spec fn are_apart(inputs: [Record], within: Region, tree: Tree, arriving: Copies) -> Bool {
  every at, input in inputs {
    within.holds(input) and every earlier in 0..at {
      not Twins { a: inputs[earlier], b: input, tree }.agree(arriving)
    }
  }
}

proof fn witness_ways(inputs: Inputs, within: Region, tree: Tree, arriving: Copies, limit: Int) {
  require are_apart(inputs.all, within, tree, arriving)
  claim inputs.all.size <= limit or has_more_ways(within, tree, arriving, limit)
}

// The examples of different branches go different ways.
internal proof fn examples_are_apart(
  branches: [Branch],
  within: Region,
  tree: Tree,
  arriving: Copies,
) {
  require are_in_order(regions_of(branches))
  require every branch in branches { branch.is_one_way(within, tree, arriving) }

  spec examples = branches.map(branch => branch.region.example)
  claim are_apart(examples, within, tree, arriving)

  prove every at, b in examples {
    every earlier in 0..at { not Twins { a: examples[earlier], b, tree }.agree(arriving) }
  } by {
    // The earlier branch doesn't hold this example, though it holds all that go as its own does.
    prove branches[at].region.avoids(branches[earlier].region.condition)
    prove branches[earlier].is_one_way_for(Twins { a: examples[earlier], b, tree }, tree, arriving)
  }
}

proof fn branches_need_room(
  branches: [Branch],
  within: Region,
  tree: Tree,
  arriving: Copies,
  limit: Int,
) {
  require are_in_order(regions_of(branches))
  require every branch in branches { branch.is_from(within, tree, arriving) }
  claim branches.size <= limit or has_more_ways(within, tree, arriving, limit)

  examples_are_apart(branches, within, tree, arriving)
}

// The same, when only the first `turns` copies have come to a table.
proof fn regions_need_room(
  regions: [Region],
  within: Region,
  source: Source,
  arriving: Copies,
  turns: Int,
  limit: Int,
) {
  require are_in_order(regions), 0 <= turns <= arriving.size
  require every region in regions {
    has_visited(region, within, source, arriving.entry_list()[..turns])
  }

  spec tree = Tree.table(source.name, source.table.rows)
  claim regions.size <= limit or has_more_ways(within, tree, arriving, limit)

  spec examples = regions.map(region => region.example)
  prove every region in regions { within.holds(region.example) } by {
    region_holds(region, within, region.visits[within.visits.size..])
  }

  prove every at, b in examples {
    every earlier in 0..at { not Twins { a: examples[earlier], b, tree }.agree(arriving) }
  } by {
    prove regions[at].avoids(regions[earlier].condition)
    prove regions[at].holds(b) and not regions[earlier].holds(b)
    outsider_disagrees(
      Twins { a: examples[earlier], b, tree },
      regions[earlier],
      within,
      source,
      arriving,
      turns,
    )
  }

  witness_ways(Inputs { all: examples }, within, tree, arriving, limit)
}

proof fn outsider_disagrees(
  twins: Twins,
  region: Region,
  within: Region,
  source: Source,
  arriving: Copies,
  turns: Int,
) {
  require 0 <= turns <= arriving.size, identical(twins.tree, :table(source.name, source.table.rows))
  require has_visited(region, within, source, arriving.entry_list()[..turns])
  require region.holds(twins.a), within.holds(twins.b), not region.holds(twins.b)
  claim not twins.agree(arriving)

  spec visits = region.visits[within.visits.size..]
  if visits.find_where(visit => not visit.is_made_by(twins.b)) is some(at) {
    visit_agrees(twins, visits[at])
  }
}

// What excuses the start of a chain excuses all of it.
proof fn chain_is_excused(
  within: Region,
  join: Join,
  first: Tree,
  later: [Tree],
  done: Int,
  arriving: Copies,
  max_rows: Int,
) {
  require 0 <= done <= later.size
  claim every problem: FlattenError {
    if is_excused(problem, within, chained(join, first, later[..done]), arriving, max_rows) {
      is_excused(problem, within, chained(join, first, later), arriving, max_rows)
    }
  }

  if done < later.size {
    spec shorter = later[..later.size - 1]
    chain_is_excused(within, join, first, shorter, done, arriving, max_rows)
    left_overflows(within, join, chained(join, first, shorter), later[later.size - 1], arriving)
    left_has_ways(
      within,
      join,
      chained(join, first, shorter),
      later[later.size - 1],
      arriving,
      max_rows + 1,
    )
  }
}

proof fn left_has_ways(
  within: Region,
  join: Join,
  left: Tree,
  right: Tree,
  arriving: Copies,
  limit: Int,
) {
  spec tree = Tree.pair(join, left, right)
  claim if has_more_ways(within, left, arriving, limit) {
    has_more_ways(within, tree, arriving, limit)
  }
}

// What excuses the right side of a join, in one branch of the left, excuses the join.
proof fn join_is_excused(
  join: Join,
  first: Branch,
  within: Region,
  left: Tree,
  right: Tree,
  arriving: Copies,
  max_rows: Int,
) {
  require first.is_from(within, left, arriving)

  spec given = given_to(join, first, arriving)
  spec tree = Tree.pair(join, left, right)
  claim every problem: FlattenError {
    if is_excused(problem, first.region, right, given, max_rows) {
      is_excused(problem, within, tree, arriving, max_rows)
    }
  }

  right_overflows(join, first, within, left, right, arriving)
  prove every inputs: Inputs {
    if are_apart(inputs.all, first.region, right, given) {
      are_apart(inputs.all, within, tree, arriving)
    }
  } by {
    prove every at, b in inputs.all {
      every earlier in 0..at {
        not Twins { a: inputs.all[earlier], b, tree }.agree(arriving)
      }
    } by {
      way_of_join(
        Twins { a: inputs.all[earlier], b, tree: right },
        join,
        first,
        within,
        left,
        arriving,
      )
    }
  }
}

internal proof fn load_of_copy(input: Record, tree: Tree, changes: Record) {
  claim tally(input).after(tree).reads(changes.entries)
    == copies_made(tree, copy_of(input, changes))
}

proof fn left_overflows(within: Region, join: Join, left: Tree, right: Tree, arriving: Copies) {
  spec tree = Tree.pair(join, left, right)
  claim if overflows(within, left, arriving) { overflows(within, tree, arriving) }

  prove every input: Record { load(input, left, arriving) <= load(input, tree, arriving) } by {
    prove every changes, _ in arriving {
      tally(input).after(left).reads(changes.entries)
        <= tally(input).after(tree).reads(changes.entries)
    } by {
      load_of_copy(input, left, changes)
      load_of_copy(input, tree, changes)
      joining_makes_more(join, left, right, copy_of(input, changes))
    }
  }
}

proof fn joining_makes_more(join: Join, left: Tree, right: Tree, input: [Entry]) {
  claim copies_made(left, input) <= copies_made(:pair(join, left, right), input)

  unmatched_yields_nothing(left, input)
  prove every each in outputs(left, input) { counted(:lookups, right, each) >= 1 } by {
    some_table_runs(right, each)
  }
}

proof fn some_table_runs(tree: Tree, input: [Entry]) {
  claim counted(:lookups, tree, input) >= 1

  if tree is :pair(_, left, _) { some_table_runs(left, input) }
}

proof fn right_overflows(
  join: Join,
  first: Branch,
  within: Region,
  left: Tree,
  right: Tree,
  arriving: Copies,
) {
  require first.is_from(within, left, arriving)

  spec given = given_to(join, first, arriving)
  spec tree = Tree.pair(join, left, right)
  claim if overflows(first.region, right, given) { overflows(within, tree, arriving) }

  prove every input: Record {
    if first.region.holds(input) {
      within.holds(input) and load(input, right, given) <= load(input, tree, arriving)
    }
  } by {
    weight_after_join(tally(input), join, first, within, left, right, arriving)
  }
}

// The two sides of a join yield more copies than a u64 can count.
spec fn are_too_many(join: Join, first: Branch, second: Branch) -> Bool {
  gauge = tally(second.region.example)
  join != :sequence and gauge.weighs(first.yielded) + gauge.weighs(second.yielded) > u64.max_value()
}

proof fn merge_is_excused(
  join: Join,
  first: Branch,
  second: Branch,
  within: Region,
  left: Tree,
  right: Tree,
  arriving: Copies,
) {
  spec given = given_to(join, first, arriving)

  require first.is_from(within, left, arriving), second.is_from(first.region, right, given)

  claim if are_too_many(join, first, second) {
    overflows(within, :pair(join, left, right), arriving)
  }

  spec input = second.region.example
  prove second.is_counted_by(tally(input), first.region, right, given)
  weight_after_join(tally(input), join, first, within, left, right, arriving)
  weight_is_positive(tally(input).on(left), arriving.entry_list())
  weight_is_positive(tally(input).on(right), given.entry_list())
}

// How many copies some visits yield.
spec fn copies_from(input: Record, visits: [Frozen<Visit>]) -> Int {
  visits.sum(visit => weight_after(tally(input), visit, assignments_of(visit)))
}

proof fn table_is_excused(
  region: Region,
  within: Region,
  visits: [Frozen<Visit>],
  source: Source,
  arriving: Copies,
) {
  spec tree = Tree.table(source.name, source.table.rows)

  require are_visits_of(visits, source, arriving), is_as_after(region, within, visits)

  claim if copies_from(region.example, visits) > u64.max_value() {
    overflows(within, tree, arriving)
  }

  visits_weigh(tally(region.example), visits, source, arriving.entry_list())
  prove within.holds(region.example)
    and load(region.example, tree, arriving) >= copies_from(region.example, visits)
}

// With the next copy that a visit yields, no count is more than the number of all the copies.
proof fn copies_so_far(
  yielded: Copies,
  input: Record,
  visits: [Frozen<Visit>],
  done: Int,
  added: Int,
) {
  require 0 <= done < visits.size, 0 <= added < assignments_of(visits[done]).size

  spec visit = visits[done]
  spec assignments = assignments_of(visit)

  require tally(input).weighs(yielded)
    == copies_from(input, visits[..done]) + weight_after(tally(input), visit, assignments[..added])

  claim every changes: Record {
    (yielded.get(changes) else 0) + visit.count <= copies_from(input, visits)
  }

  tally_after(input, visit, assignments[..added])
  prove every changes: Record {
    (yielded.get(changes) else 0) <= tally(input).weighs(yielded)
  } by {
    count_is_tallied(yielded, changes, input)
  }
}

proof fn tally_after(input: Record, visit: Visit, assignments: [Record]) {
  claim weight_after(tally(input), visit, assignments) == visit.count * assignments.size
}
