// Why a branch holds just the inputs that go one way through the tables.

part of branches

// Two inputs, and some tables that may tell their copies apart.
internal spec data Twins { a: Record, b: Record, tree: Tree }

internal spec fn Twins.on(self, tree: Tree) -> Twins { Twins { ..self, tree } }

spec fn Twins.after(self, first: Tree) -> Twins { @on(:pair(:sequence, first, @tree)) }

internal spec fn Twins.agree_on(self, changes: [Entry]) -> Bool {
  opaque
  go_alike(@tree, changed(@a.entries, changes), changed(@b.entries, changes))
}

internal spec fn Twins.agree(self, copies: Copies) -> Bool {
  every changes, _ in copies { @agree_on(changes.entries) }
}

internal spec fn Branch.is_one_way(self, within: Region, tree: Tree, arriving: Copies) -> Bool {
  opaque
  @region.is_inside(within) and every twins: Twins {
    if @region.holds(twins.a) and within.holds(twins.b) { @is_one_way_for(twins, tree, arriving) }
  }
}

// The branch holds the second input just if it goes as the first does. Then whichever tables come
// next tell the branch's copies apart just if they would the tree's outputs.
internal spec fn Branch.is_one_way_for(self, twins: Twins, tree: Tree, arriving: Copies) -> Bool {
  @region.holds(twins.b) == twins.on(tree).agree(arriving)
    and twins.after(tree).agree(arriving) == (@region.holds(twins.b) and twins.agree(@yielded))
}

proof fn join_is_one_way(
  both: Branch,
  join: Join,
  first: Branch,
  second: Branch,
  within: Region,
  left: Tree,
  right: Tree,
  arriving: Copies,
) {
  spec given = given_to(join, first, arriving)
  spec tree = Tree.pair(join, left, right)

  require both.combines(join, first, second)
  require first.is_right(left, arriving), is_part_of(first.unmatched, arriving)
  require first.is_one_way(within, left, arriving), second.is_one_way(first.region, right, given)

  claim both.is_one_way(within, tree, arriving)

  prove every twins: Twins {
    if both.region.holds(twins.a) and within.holds(twins.b) {
      both.is_one_way_for(twins, tree, arriving)
    }
  } by {
    prove first.is_one_way_for(twins, left, arriving)
    way_of_join(twins.on(right), join, first, within, left, arriving)
    way_after_join(twins, join, first, within, left, right, arriving)
    if first.region.holds(twins.b) {
      prove second.is_one_way_for(twins, right, given)
      prove twins.agree(both.yielded)
        == (twins.agree(second.yielded) and (join == :sequence or twins.agree(first.yielded)))
    }
  }
}

proof fn way_of_join(
  right: Twins,
  join: Join,
  first: Branch,
  within: Region,
  left: Tree,
  arriving: Copies,
) {
  require first.region.holds(right.a), within.holds(right.b), is_part_of(first.unmatched, arriving)
  require first.is_right(left, arriving), first.is_one_way(within, left, arriving)

  spec both = right.on(:pair(join, left, right.tree))
  spec given = given_to(join, first, arriving)
  claim both.agree(arriving) == (first.region.holds(right.b) and right.agree(given))

  if join != :sequence {
    prove every changes, _ in arriving {
      both.agree_on(changes.entries)
        == (right.on(left).agree_on(changes.entries)
          and (not given.has(changes) or right.agree_on(changes.entries)))
    } by {
      ways_of_pair(join, left, right.tree, copy_of(right.a, changes), copy_of(right.b, changes))
    }
  }
}

proof fn agreements_add(both: Twins, left: Twins, right: Twins, all: Copies, part: Copies) {
  require is_part_of(part, all)
  require every changes, _ in all {
    both.agree_on(changes.entries)
      == (left.agree_on(changes.entries)
        and (not part.has(changes) or right.agree_on(changes.entries)))
  }

  claim both.agree(all) == (left.agree(all) and right.agree(part))
}

proof fn way_after_join(
  twins: Twins,
  join: Join,
  first: Branch,
  within: Region,
  left: Tree,
  right: Tree,
  arriving: Copies,
) {
  require first.region.holds(twins.a), within.holds(twins.b), is_part_of(first.unmatched, arriving)
  require first.is_right(left, arriving), first.is_one_way(within, left, arriving)

  spec both = twins.after(:pair(join, left, right))
  spec on_left = if join == :sequence { twins.on(left) } else { twins.after(left) }
  spec given = given_to(join, first, arriving)
  claim both.agree(arriving) == (on_left.agree(arriving) and twins.after(right).agree(given))

  prove first.is_one_way_for(twins, left, arriving)
  if join == :sequence {
    spec regrouped = twins.after(right).after(left)
    prove every changes, _ in arriving {
      both.agree_on(changes.entries) == regrouped.agree_on(changes.entries)
    } by {
      brackets_keep_ways(
        join,
        left,
        right,
        twins.tree,
        copy_of(twins.a, changes),
        copy_of(twins.b, changes),
      )
    }

    prove both.agree(arriving) == regrouped.agree(arriving)
    way_of_join(twins.after(right), join, first, within, left, arriving)
  } else {
    given_is_passed_on(join, first, left, arriving, twins.a)
    prove every changes, _ in arriving {
      both.agree_on(changes.entries)
        == (on_left.agree_on(changes.entries)
          and (not given.has(changes) or twins.after(right).agree_on(changes.entries)))
    } by {
      ways_distribute(
        join,
        left,
        right,
        twins.tree,
        copy_of(twins.a, changes),
        copy_of(twins.b, changes),
      )
    }

    agreements_add(both, on_left, twins.after(right), arriving, given)
  }
}

// Tables that follow a choice tell apart what they would if they followed each side of it.
proof fn ways_distribute(join: Join, left: Tree, right: Tree, next: Tree, a: [Entry], b: [Entry]) {
  require join != :sequence
  claim go_alike(:pair(:sequence, :pair(join, left, right), next), a, b)
    == (go_alike(:pair(:sequence, left, next), a, b)
      and ((join == :fallback and is_matched(left, a))
        or go_alike(:pair(:sequence, right, next), a, b)))

  if go_alike(left, a, b) {
    alike_yield_alike(left, a, b)
    unmatched_yields_nothing(left, a)
  }
}

proof fn table_is_one_way(
  branch: Branch,
  within: Region,
  visits: [Frozen<Visit>],
  source: Source,
  arriving: Copies,
) {
  require are_visits_of(visits, source, arriving), is_as_after(branch.region, within, visits)
  require branch.region.is_inside(within)

  spec tree = Tree.table(source.name, source.table.rows)

  require sums_up(branch.yielded, branch.unmatched, visits)

  claim branch.is_one_way(within, tree, arriving)

  prove every twins: Twins {
    if branch.region.holds(twins.a) and within.holds(twins.b) {
      branch.is_one_way_for(twins, tree, arriving)
    }
  } by {
    visits_agree(twins, branch, visits, source, arriving)
  }
}

// A part of a region holds those of its inputs that make the further visits.
proof fn region_holds(region: Region, within: Region, visits: [Frozen<Visit>]) {
  require identical(region.visits, within.visits + visits)
  claim every input: Record {
    region.holds(input)
      == (within.holds(input) and every visit in visits { visit.is_made_by(input) })
  }
}

proof fn visits_agree(
  twins: Twins,
  branch: Branch,
  visits: [Frozen<Visit>],
  source: Source,
  arriving: Copies,
) {
  require are_visits_of(visits, source, arriving), sums_up(branch.yielded, branch.unmatched, visits)
  require every visit in visits { visit.is_made_by(twins.a) }

  spec tree = Tree.table(source.name, source.table.rows)
  spec is_held = every visit in visits { visit.is_made_by(twins.b) }
  claim twins.on(tree).agree(arriving) == is_held
  claim twins.after(tree).agree(arriving) == (is_held and twins.agree(branch.yielded))

  prove every visit in visits {
    twins.on(tree).agree_on(visit.changes.entries) == visit.is_made_by(twins.b)
      and twins.after(tree).agree_on(visit.changes.entries)
        == (visit.is_made_by(twins.b) and twins.agree_after(visit))
  } by {
    visit_agrees(twins, visit)
  }
}

spec fn Twins.agree_after(self, visit: Visit) -> Bool {
  every more in assignments_of(visit) { @agree_on(copy_of(visit.changes, more)) }
}

proof fn visit_agrees(twins: Twins, visit: Visit) {
  require visit.is_made_by(twins.a)

  spec tree = Tree.table(visit.source.name, visit.source.table.rows)
  claim twins.on(tree).agree_on(visit.changes.entries) == visit.is_made_by(twins.b)
  claim twins.after(tree).agree_on(visit.changes.entries)
    == (visit.is_made_by(twins.b) and twins.agree_after(visit))

  spec a = copy_of(twins.a, visit.changes)
  spec b = copy_of(twins.b, visit.changes)
  ways_of_pair(:sequence, tree, twins.tree, a, b)
  if visit.is_made_by(twins.b) {
    visit_outputs(visit, twins.a)
    visit_outputs(visit, twins.b)
    prove every at, more in assignments_of(visit) {
      go_alike(twins.tree, outputs(tree, a)[at], outputs(tree, b)[at])
        == twins.agree_on(copy_of(visit.changes, more))
    }
  }
}
