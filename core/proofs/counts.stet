// Why the branches count each copy and each hit as often as the original tables would.

part of branches

internal spec fn Branch.is_counted(self, within: Region, tree: Tree, arriving: Copies) -> Bool {
  opaque
  are_positive(@yielded) and is_part_of(@unmatched, arriving) and every gauge: Gauge {
    if @region.holds(gauge.input) { @is_counted_by(gauge, within, tree, arriving) }
  }
}

// The visits since `within` count what the tree would. And whichever tables come next, they count
// the same of the branch's copies as they would of the tree's outputs.
internal spec fn Branch.is_counted_by(
  self,
  gauge: Gauge,
  within: Region,
  tree: Tree,
  arriving: Copies,
) -> Bool {
  own = gauge.on(tree).weighs(arriving)
  counted_in(@region.visits, gauge.counter) == counted_in(within.visits, gauge.counter) + own
    and gauge.after(tree).weighs(arriving) == own + gauge.weighs(@yielded)
}

spec fn Branch.adds_up(self, join: Join, first: Branch, second: Branch) -> Bool {
  is_part_of(@unmatched, first.unmatched)
    and (not (are_positive(first.yielded) and are_positive(second.yielded))
      or are_positive(@yielded))
    and every gauge: Gauge {
      gauge.weighs(@yielded)
        == gauge.weighs(second.yielded)
          + if join == :sequence { 0 } else { gauge.weighs(first.yielded) }
    }
}

proof fn join_is_counted(
  both: Branch,
  join: Join,
  first: Branch,
  second: Branch,
  within: Region,
  left: Tree,
  right: Tree,
  arriving: Copies,
) {
  spec given = given_to(join, first, arriving)
  spec tree = Tree.pair(join, left, right)

  require identical(both.region, second.region), second.region.is_inside(first.region)
  require both.adds_up(join, first, second), first.is_right(left, arriving)
  require first.is_counted(within, left, arriving), second.is_counted(first.region, right, given)

  claim both.is_counted(within, tree, arriving)

  prove every gauge: Gauge {
    if both.region.holds(gauge.input) { both.is_counted_by(gauge, within, tree, arriving) }
  } by {
    weight_of_join(gauge.on(right), join, first, within, left, arriving)
    weight_after_join(gauge, join, first, within, left, right, arriving)
  }
}

// The right side of a join counts what it would of the copies that it's given.
proof fn weight_of_join(
  right: Gauge,
  join: Join,
  first: Branch,
  within: Region,
  left: Tree,
  arriving: Copies,
) {
  require first.region.holds(right.input)
  require first.is_right(left, arriving), first.is_counted(within, left, arriving)

  spec both = right.on(:pair(join, left, right.tree))
  spec given = given_to(join, first, arriving)
  claim both.weighs(arriving) == right.on(left).weighs(arriving) + right.weighs(given)

  if join == :sequence {
    prove first.is_counted_by(right, within, left, arriving)
  } else {
    given_is_passed_on(join, first, left, arriving, right.input)
    weights_add(both, right.on(left), right, arriving, given)
  }
}

proof fn given_is_passed_on(
  join: Join,
  first: Branch,
  left: Tree,
  arriving: Copies,
  input: Record,
) {
  require join != :sequence, first.region.holds(input), first.is_right(left, arriving)
  claim every changes, _ in arriving {
    given_to(join, first, arriving).has(changes)
      == (join == :side_by_side or not is_matched(left, copy_of(input, changes)))
  }
}

proof fn weight_after_join(
  gauge: Gauge,
  join: Join,
  first: Branch,
  within: Region,
  left: Tree,
  right: Tree,
  arriving: Copies,
) {
  require first.region.holds(gauge.input)
  require first.is_right(left, arriving), first.is_counted(within, left, arriving)

  spec both = gauge.after(:pair(join, left, right))
  spec on_left = if join == :sequence { gauge.on(left) } else { gauge.after(left) }
  spec given = given_to(join, first, arriving)
  claim both.weighs(arriving) == on_left.weighs(arriving) + gauge.after(right).weighs(given)

  if join == :sequence {
    spec regrouped = gauge.after(right).after(left)
    prove every changes, _ in arriving {
      both.reads(changes.entries) == regrouped.reads(changes.entries)
    } by {
      brackets_move(join, left, right, gauge.tree, copy_of(gauge.input, changes))
    }

    weights_agree(both, regrouped, arriving)
    weight_of_join(gauge.after(right), join, first, within, left, arriving)
  } else {
    given_is_passed_on(join, first, left, arriving, gauge.input)
    prove every changes, _ in arriving {
      both.reads(changes.entries)
        == on_left.reads(changes.entries)
          + if given.has(changes) { gauge.after(right).reads(changes.entries) } else { 0 }
    } by {
      counts_distribute(gauge.counter, join, left, right, gauge.tree, copy_of(gauge.input, changes))
    }

    weights_add(both, on_left, gauge.after(right), arriving, given)
  }
}

// Tables that follow a choice count what they would if they followed each side of it.
proof fn counts_distribute(
  counter: Counter,
  join: Join,
  left: Tree,
  right: Tree,
  next: Tree,
  input: [Entry],
) {
  require join != :sequence
  claim counted(counter, :pair(:sequence, :pair(join, left, right), next), input)
    == counted(counter, :pair(:sequence, left, next), input)
      + if join == :side_by_side or not is_matched(left, input) {
        counted(counter, :pair(:sequence, right, next), input)
      } else {
        0
      }

  unmatched_yields_nothing(left, input)
}

// The weight of the copies that a visit makes with these assignments.
spec fn weight_after(gauge: Gauge, visit: Visit, assignments: [Record]) -> Int {
  visit.count * assignments.sum(more => gauge.reads(copy_of(visit.changes, more)))
}

// A branch has each copy as often as some visits make it.
spec fn counts_up(yielded: Copies, unmatched: Copies, visits: [Frozen<Visit>]) -> Bool {
  are_positive(yielded)
    and (every changes, count in unmatched {
      any visit in visits { visit.changes == changes and visit.count == count }
    })
    and every gauge: Gauge {
      gauge.weighs(yielded)
        == visits.sum(visit => weight_after(gauge, visit, assignments_of(visit)))
    }
}

proof fn table_is_counted(
  branch: Branch,
  within: Region,
  visits: [Frozen<Visit>],
  source: Source,
  arriving: Copies,
) {
  require are_visits_of(visits, source, arriving), is_as_after(branch.region, within, visits)

  spec tree = Tree.table(source.name, source.table.rows)

  require counts_up(branch.yielded, branch.unmatched, visits)

  claim branch.is_counted(within, tree, arriving)

  prove every gauge: Gauge {
    if branch.region.holds(gauge.input) { branch.is_counted_by(gauge, within, tree, arriving) }
  } by {
    visits_weigh(gauge, visits, source, arriving.entry_list())
  }
}

proof fn visits_weigh(
  gauge: Gauge,
  visits: [Frozen<Visit>],
  source: Source,
  copies: [MapEntry<Record, u64>],
) {
  require visits.size == copies.size
  require every at, visit in visits {
    visit.is_of(source, copies[at].key, copies[at].value) and visit.is_made_by(gauge.input)
  }

  spec tree = Tree.table(source.name, source.table.rows)
  claim counted_in(visits, gauge.counter) == gauge.on(tree).weighs_list(copies)
  claim gauge.after(tree).weighs_list(copies)
    == gauge.on(tree).weighs_list(copies)
      + visits.sum(visit => weight_after(gauge, visit, assignments_of(visit)))

  if visits.last() is some(last) {
    visits_weigh(gauge, visits[..visits.size - 1], source, copies[..copies.size - 1])
    visit_reads(gauge, last)
  }
}

proof fn visit_reads(gauge: Gauge, visit: Visit) {
  require visit.is_made_by(gauge.input)

  spec tree = Tree.table(visit.source.name, visit.source.table.rows)
  spec own = gauge.on(tree).reads(visit.changes.entries)
  claim own == gauge.counter.ticks(visit.source.name, visit.row)
  claim gauge.after(tree).reads(visit.changes.entries)
    == own + assignments_of(visit).sum(more => gauge.reads(copy_of(visit.changes, more)))

  visit_outputs(visit, gauge.input)
}
