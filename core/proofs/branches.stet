// Why the branches are right.

part of branches

internal spec fn regions_of(branches: [Branch]) -> List<Region> {
  branches.map(branch => branch.region)
}

// The branch is what comes of running the tree on some copies, for inputs within a region: it has
// the right outputs, the right counts, and just the inputs that go one way.
internal spec fn Branch.is_from(self, within: Region, tree: Tree, arriving: Copies) -> Bool {
  @is_right(tree, arriving)
    and @is_counted(within, tree, arriving)
    and @is_one_way(within, tree, arriving)
}

proof fn join_is_from(
  both: Branch,
  join: Join,
  first: Branch,
  second: Branch,
  within: Region,
  left: Tree,
  right: Tree,
  arriving: Copies,
) {
  require both.combines(join, first, second), both.adds_up(join, first, second)
  require first.is_from(within, left, arriving)
  require second.is_from(first.region, right, given_to(join, first, arriving))
  claim both.is_from(within, :pair(join, left, right), arriving)

  join_is_right(both, join, first, second, left, right, arriving)
  join_is_counted(both, join, first, second, within, left, right, arriving)
  join_is_one_way(both, join, first, second, within, left, right, arriving)
}

proof fn table_is_from(
  branch: Branch,
  within: Region,
  visits: [Frozen<Visit>],
  source: Source,
  arriving: Copies,
) {
  require are_visits_of(visits, source, arriving), is_as_after(branch.region, within, visits)
  require branch.region.is_inside(within)
  require sums_up(branch.yielded, branch.unmatched, visits)
  require counts_up(branch.yielded, branch.unmatched, visits)

  claim branch.is_from(within, :table(source.name, source.table.rows), arriving)

  table_is_right(branch, within, visits, source, arriving)
  table_is_counted(branch, within, visits, source, arriving)
  table_is_one_way(branch, within, visits, source, arriving)
}

internal spec fn Branch.is_right(self, tree: Tree, arriving: Copies) -> Bool {
  opaque
  every input: Record { @is_right_for(tree, arriving, input) }
}

internal spec fn Branch.is_right_for(self, tree: Tree, arriving: Copies, input: Record) -> Bool {
  (every changes, _ in @unmatched { arriving.has(changes) })
    and (not accepts(@region.condition, input.entries) or every changes, _ in arriving {
      @unmatched.has(changes) or is_matched(tree, copy_of(input, changes))
    })
    and (not @region.holds(input)
      or ((every changes, _ in @unmatched { not is_matched(tree, copy_of(input, changes)) })
        and @is_exact(tree, arriving, input)))
}

// The branch yields just what the tables do.
internal spec fn Branch.is_exact(self, tree: Tree, arriving: Copies, input: Record) -> Bool {
  every output: Output {
    is_among(output, @yielded, input) == comes_out(output, tree, arriving, input)
  }
}

internal spec fn is_among(output: Output, copies: Copies, input: Record) -> Bool {
  opaque
  any changes, _ in copies { copy_of(input, changes) == output.entries }
}

internal spec fn comes_out(output: Output, tree: Tree, arriving: Copies, input: Record) -> Bool {
  opaque
  any changes, _ in arriving { outputs(tree, copy_of(input, changes)).has(output.entries) }
}

internal spec fn copy_of(input: Record, changes: Record) -> List<Entry> {
  changed(input.entries, changes.entries)
}

// The copies that the second part of a join is given.
spec fn given_to(join: Join, first: Branch, arriving: Copies) -> Copies {
  match join {
    :sequence => first.yielded
    :side_by_side => arriving
    :fallback => first.unmatched
  }
}

spec fn Branch.combines(self, join: Join, first: Branch, second: Branch) -> Bool {
  identical(@region, second.region) and every changes: Record {
    @yielded.has(changes)
        == (second.yielded.has(changes) or (join != :sequence and first.yielded.has(changes)))
      and @unmatched.has(changes)
        == (first.unmatched.has(changes) and (join == :sequence or second.unmatched.has(changes)))
  }
}

proof fn join_is_right(
  both: Branch,
  join: Join,
  first: Branch,
  second: Branch,
  left: Tree,
  right: Tree,
  arriving: Copies,
) {
  require both.combines(join, first, second), second.region.is_inside(first.region)
  require first.is_right(left, arriving), second.is_right(right, given_to(join, first, arriving))
  claim both.is_right(:pair(join, left, right), arriving)

  prove every input: Record { both.is_right_for(:pair(join, left, right), arriving, input) } by {
    join_is_right_for(both, join, first, second, left, right, arriving, input)
  }
}

proof fn join_is_right_for(
  both: Branch,
  join: Join,
  first: Branch,
  second: Branch,
  left: Tree,
  right: Tree,
  arriving: Copies,
  input: Record,
) {
  require both.combines(join, first, second), second.region.is_inside(first.region)
  require first.is_right_for(left, arriving, input),
    second.is_right_for(right, given_to(join, first, arriving), input)
  claim both.is_right_for(:pair(join, left, right), arriving, input)

  if both.region.holds(input) {
    prove first.region.holds(input)
    prove every output: Output {
      is_among(output, both.yielded, input)
        == comes_out(output, :pair(join, left, right), arriving, input)
    } by {
      among_both(output, both, join, first, second, input)
      match join {
        :sequence => out_of_sequence(output, left, right, arriving, first, input)
        :side_by_side => out_of_either(output, left, right, arriving, input)
        :fallback => out_of_fallback(output, left, right, arriving, first.unmatched, input)
      }
    }
  }
}

proof fn among_both(
  output: Output,
  both: Branch,
  join: Join,
  first: Branch,
  second: Branch,
  input: Record,
) {
  require both.combines(join, first, second)
  claim is_among(output, both.yielded, input)
    == (is_among(output, second.yielded, input)
      or (join != :sequence and is_among(output, first.yielded, input)))
}

proof fn out_of_sequence(
  output: Output,
  left: Tree,
  right: Tree,
  arriving: Copies,
  first: Branch,
  input: Record,
) {
  require first.is_exact(left, arriving, input)

  spec tree = Tree.pair(:sequence, left, right)
  claim comes_out(output, tree, arriving, input) == comes_out(output, right, first.yielded, input)

  if arriving.keys().first_where(each => outputs(tree, copy_of(input, each)).has(output.entries))
      is some(before) {
    through_middle(output, outputs(left, copy_of(input, before)), right)
    if outputs(left, copy_of(input, before))
          .first_where(each => outputs(right, each).has(output.entries))
        is some(middle) {
      prove comes_out(Output { entries: middle }, left, arriving, input)
    }
  }

  prove every between, _ in first.yielded {
    if outputs(right, copy_of(input, between)).has(output.entries) {
      comes_out(output, tree, arriving, input)
    }
  } by {
    spec middle = Output { entries: copy_of(input, between) }
    prove is_among(middle, first.yielded, input)
  }
}

proof fn through_middle(output: Output, middles: [List<Entry>], tree: Tree) {
  claim middles.flat_map(each => outputs(tree, each)).has(output.entries)
    == any middle in middles { outputs(tree, middle).has(output.entries) }
}

proof fn out_of_either(output: Output, left: Tree, right: Tree, arriving: Copies, input: Record) {
  claim comes_out(output, :pair(:side_by_side, left, right), arriving, input)
    == (comes_out(output, left, arriving, input) or comes_out(output, right, arriving, input))
}

proof fn out_of_fallback(
  output: Output,
  left: Tree,
  right: Tree,
  arriving: Copies,
  unmatched: Copies,
  input: Record,
) {
  require every changes: Record {
    unmatched.has(changes)
      == (arriving.has(changes) and not is_matched(left, copy_of(input, changes)))
  }

  claim comes_out(output, :pair(:fallback, left, right), arriving, input)
    == (comes_out(output, left, arriving, input) or comes_out(output, right, unmatched, input))

  prove every before, _ in arriving {
    is_matched(left, copy_of(input, before)) or outputs(left, copy_of(input, before)).is_empty()
  } by {
    unmatched_yields_nothing(left, copy_of(input, before))
  }
}

pub proof fn unmatched_yields_nothing(tree: Tree, input: [Entry]) {
  claim is_matched(tree, input) or outputs(tree, input).is_empty()
}

// Since `within`, the region has made one visit to this table for each of the copies, and no
// others.
spec fn has_visited(
  region: Region,
  within: Region,
  source: Source,
  copies: [MapEntry<Record, u64>],
) -> Bool {
  start = within.visits.size
  region.visits.size == start + copies.size
    and identical(region.visits[..start], within.visits)
    and every at, entry in copies {
      region.visits[start + at].is_of(source, entry.key, entry.value)
    }
}

// There's a visit to this table for each of the copies, in their order.
spec fn are_visits_of(visits: [Frozen<Visit>], source: Source, copies: Copies) -> Bool {
  visits.size == copies.size and every at, visit in visits {
    visit.is_of(source, copies.entry_list()[at].key, copies.entry_list()[at].value)
  }
}

// A branch has just the copies that come of some visits.
spec fn sums_up(yielded: Copies, unmatched: Copies, visits: [Frozen<Visit>]) -> Bool {
  (every changes, _ in unmatched {
    any visit in visits { visit.row is none and visit.changes == changes }
  })
    and (every visit in visits { visit.row is not none or unmatched.has(visit.changes) })
    and (every after, _ in yielded {
      any visit in visits { comes_of(after, visit, assignments_of(visit)) }
    })
    and (every visit in visits { has_all_of(yielded, visit, assignments_of(visit)) })
}

spec fn assignments_of(visit: Visit) -> [Record] {
  at = visit.row else return []
  row = visit.source.table.rows.get(at) else return []
  row.copies
}

spec fn comes_of(after: Record, visit: Visit, assignments: [Record]) -> Bool {
  any more in assignments { after.entries == copy_of(visit.changes, more) }
}

spec fn has_all_of(yielded: Copies, visit: Visit, assignments: [Record]) -> Bool {
  every more in assignments {
    any after, _ in yielded { after.entries == copy_of(visit.changes, more) }
  }
}

proof fn table_is_right(
  branch: Branch,
  within: Region,
  visits: [Frozen<Visit>],
  source: Source,
  arriving: Copies,
) {
  require are_visits_of(visits, source, arriving), is_as_after(branch.region, within, visits)

  spec tree = Tree.table(source.name, source.table.rows)

  require sums_up(branch.yielded, branch.unmatched, visits)

  claim branch.is_right(tree, arriving)

  visits_cover(visits, source, arriving)
  prove every input: Record { branch.is_right_for(tree, arriving, input) } by {
    if branch.region.holds(input) {
      prove every output: Output {
        is_among(output, branch.yielded, input) == comes_out(output, tree, arriving, input)
      } by {
        out_of_table(output, branch, visits, source, arriving, input)
      }
    }
  }
}

proof fn visits_cover(visits: [Frozen<Visit>], source: Source, arriving: Copies) {
  require are_visits_of(visits, source, arriving)
  claim every visit in visits {
    arriving.get(visit.changes) == visit.count and visit.is_of(source, visit.changes, visit.count)
  }

  claim every changes, _ in arriving {
    any visit in visits { visit.changes == changes }
  }
}

proof fn out_of_table(
  output: Output,
  branch: Branch,
  visits: [Frozen<Visit>],
  source: Source,
  arriving: Copies,
  input: Record,
) {
  require are_visits_of(visits, source, arriving), sums_up(branch.yielded, branch.unmatched, visits)
  require every visit in visits { visit.is_made_by(input) }

  spec tree = Tree.table(source.name, source.table.rows)
  claim is_among(output, branch.yielded, input) == comes_out(output, tree, arriving, input)

  visits_cover(visits, source, arriving)
  prove every visit in visits {
    outputs(tree, copy_of(input, visit.changes))
      == assignments_of(visit).map(more => changed(input.entries, copy_of(visit.changes, more)))
  } by {
    visit_outputs(visit, input)
  }

  spec is_yielded = any visit in visits {
    any more in assignments_of(visit) {
      changed(input.entries, copy_of(visit.changes, more)) == output.entries
    }
  }

  prove is_among(output, branch.yielded, input) == is_yielded
  prove comes_out(output, tree, arriving, input) == is_yielded
}

proof fn visit_outputs(visit: Visit, input: Record) {
  require visit.is_made_by(input)
  claim outputs(:table(visit.source.name, visit.source.table.rows), copy_of(input, visit.changes))
    == assignments_of(visit).map(more => changed(input.entries, copy_of(visit.changes, more)))

  prove every more in assignments_of(visit) {
    changed(copy_of(input, visit.changes), more.entries)
      == changed(input.entries, copy_of(visit.changes, more))
  } by {
    changes_combine(input.entries, visit.changes.entries, more.entries)
  }
}
