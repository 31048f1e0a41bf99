// Why the runs that are kept for the flat rows give the original tables' misses.

part of flat

// What `Flat.times_missed` gives, from the parts that a flat table is made of.
spec fn times_missed_in(
  misses: Misses,
  unmatched: List<Run>?,
  lineup: Set<Text>,
  row: Int?,
  name: Text,
) -> Int {
  at = row else return if unmatched is some(lost) { times_named(lost, lineup, name) } else { 0 }
  place = lineup.position(name) else return 0
  misses.times(at, place)
}

spec fn times_named(runs: [Run], lineup: Set<Text>, name: Text) -> Int {
  place = lineup.position(name) else return 0
  times_at(runs, place)
}

spec fn are_misses_in(runs: [Run], visits: [Frozen<Visit>], lineup: Set<Text>) -> Bool {
  opaque
  every name: Text {
    times_named(runs, lineup, name) == counted_in(visits, :misses(name))
  }
}

spec fn are_misses_of(misses: Misses, matched: [Branch], lineup: Set<Text>) -> Bool {
  misses.fits(matched.size, lineup.size) and every at, branch in matched {
    every name: Text {
      times_missed_in(misses, none, lineup, at, name)
        == counted_in(branch.region.visits, :misses(name))
    }
  }
}

// These are the runs of a branch that isn't matched, if there is one.
spec fn is_unmatched_of(unmatched: List<Run>?, found: [Branch], lineup: Set<Text>) -> Bool {
  runs = unmatched else return every branch in found { branch.unmatched.is_empty() }
  are_within(runs, lineup.size) and any branch in found {
    not branch.unmatched.is_empty() and are_misses_in(runs, branch.region.visits, lineup)
  }
}

proof fn missed_are_lined_up(
  branch: Branch,
  everything: Region,
  tree: Tree,
  start: Copies,
  lineup: Set<Text>,
) {
  spec visits = branch.region.visits

  require is_start(start), everything.visits.is_empty(), branch.is_counted(everything, tree, start)
  require every name: Text { lineup.has(name) == is_table_of(name, tree) }

  claim every visit in visits { visit.row is not none or lineup.has(visit.source.name) } by {
    visits_count_misses(branch, everything, tree, start, branch.region.example)
    missing_table_is_never_missed(tree, branch.region.example.entries, visit.source.name)
    miss_is_counted(visits, visit.source.name)
  }
}

proof fn visits_count_misses(
  branch: Branch,
  everything: Region,
  tree: Tree,
  start: Copies,
  input: Record,
) {
  require is_start(start), everything.visits.is_empty(), branch.is_counted(everything, tree, start)
  require branch.region.holds(input)
  claim every name: Text {
    counted_in(branch.region.visits, :misses(name)) == counted(:misses(name), tree, input.entries)
  } by {
    spec gauge = Gauge { input, tree, counter: :misses(name) }
    prove branch.is_counted_by(gauge, everything, tree, start)
    weight_of_start(gauge, start)
  }
}

proof fn miss_is_counted(visits: [Frozen<Visit>], name: Text) {
  claim counted_in(visits, :misses(name)) >= 0
  claim every visit in visits {
    if visit.row is none and visit.source.name == name {
      counted_in(visits, :misses(name)) >= visit.count
    }
  }

  if visits.size > 0 { miss_is_counted(visits[..visits.size - 1], name) }
}

proof fn missing_table_is_never_missed(tree: Tree, input: [Entry], name: Text) {
  claim counted(:misses(name), tree, input) == 0 or is_table_of(name, tree)

  if tree is :pair(join, left, right) {
    missing_table_is_never_missed(left, input, name)
    if not is_table_of(name, right) {
      prove every each in passed_on(join, left, input) {
        counted(:misses(name), right, each) == 0
      } by {
        missing_table_is_never_missed(right, each, name)
      }
    }
  }
}

// All that's claimed of the runs.
proof fn misses_are_right(
  rows: [Row],
  misses: Misses,
  unmatched: List<Run>?,
  lineup: Set<Text>,
  found: [Branch],
  everything: Region,
  tree: Tree,
  start: Copies,
) {
  spec matched = matched_of(found)

  require are_all_branches(found, everything, tree, start), are_rows_of(rows, matched)
  require are_misses_of(misses, matched, lineup), is_unmatched_of(unmatched, found, lineup)

  claim (unmatched is none) == matches_all(rows)
  claim every input: Record {
    every name: Text {
      times_missed_in(misses, unmatched, lineup, first_row(rows, input.entries), name)
        == counted(:misses(name), tree, input.entries)
    }
  }

  matched_stay_in_order(found)
  prove every branch in matched { branch.is_from(everything, tree, start) }
  prove every input: Record { is_placed(input, rows, matched, tree) } by {
    prove sorts([everything], input)
    rows_place(rows, found, tree, start, input)
  }

  if unmatched is some(runs) {
    unmatched_runs_are_right(runs, lineup, found, everything, tree, start)
  } else {
    prove every input: Record { first_row(rows, input.entries) is not none }
  }

  prove every input: Record {
    every name: Text {
      times_missed_in(misses, unmatched, lineup, first_row(rows, input.entries), name)
        == counted(:misses(name), tree, input.entries)
    }
  } by {
    prove is_placed(input, rows, matched, tree)
    if first_row(rows, input.entries) is some(at) {
      visits_count_misses(matched[at], everything, tree, start, input)
    }
  }
}

// One unmatched branch speaks for every unmatched input.
proof fn unmatched_runs_are_right(
  runs: List<Run>,
  lineup: Set<Text>,
  found: [Branch],
  everything: Region,
  tree: Tree,
  start: Copies,
) {
  require are_all_branches(found, everything, tree, start), is_unmatched_of(runs, found, lineup)
  claim any input: Record { not is_matched(tree, input.entries) }
  claim every input: Record {
    is_matched(tree, input.entries) or every name: Text {
      times_named(runs, lineup, name) == counted(:misses(name), tree, input.entries)
    }
  }

  if found.first_where(branch => {
    not branch.unmatched.is_empty() and are_misses_in(runs, branch.region.visits, lineup)
  }) is some(lost) {
    spec example = lost.region.example.value
    prove lost.is_right_for(tree, start, example)
    prove every changes, _ in start { copy_of(example, changes) == example.entries }
    prove lost.unmatched.has(lost.unmatched.entry_list()[0].key)
    visits_count_misses(lost, everything, tree, start, example)
    prove every input: Record {
      is_matched(tree, input.entries) or every name: Text {
        counted(:misses(name), tree, input.entries) == counted(:misses(name), tree, example.entries)
      }
    } by {
      unmatched_miss_alike(tree, input.entries, example.entries)
    }
  }
}

proof fn unmatched_miss_alike(tree: Tree, a: [Entry], b: [Entry]) {
  claim is_matched(tree, a) or is_matched(tree, b) or every name: Text {
    counted(:misses(name), tree, a) == counted(:misses(name), tree, b)
  }

  if tree is :pair(_, left, right) {
    unmatched_miss_alike(left, a, b)
    unmatched_miss_alike(right, a, b)
    unmatched_yields_nothing(left, a)
  }
}

proof fn Flat.totals_line_up(self, hits: [u64], unmatched: u64) {
  claim every place in 0..@lineup.size {
    @total_misses(hits, unmatched, @lineup.key_at(place))
      == @misses.total(hits, place)
        + if @unmatched_misses is some(runs) { unmatched * times_at(runs, place) } else { 0 }
  } by {
    sum_same(
      range_list(0, hits.size),
      at => hits[at] * @times_missed(at, @lineup.key_at(place)),
      at => hits[at] * @misses.times(at, place),
    )
  }
}
