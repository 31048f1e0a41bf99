// Why the rows that are made from the branches stand in for the arrangement.

part of flat

// The copies that an arrangement is first given: just one, with no assignments.
spec fn is_start(copies: Copies) -> Bool {
  copies.entry_list() is [only] and only.key.entries.is_empty() and only.value == 1
}

spec fn matched_of(found: [Branch]) -> List<Branch> {
  found.filter(branch => branch.unmatched.is_empty())
}

spec fn are_rows_of(rows: [Row], matched: [Branch]) -> Bool {
  rows.size == matched.size and every at, row in rows {
    identical(row.condition, matched[at].region.condition)
      and row.copies == matched[at].yielded.keys()
  }
}

// An input hits the row of the branch that holds it, and has one just if the tree matches it.
spec fn is_placed(input: Record, rows: [Row], matched: [Branch], tree: Tree) -> Bool {
  (first_row(rows, input.entries) is not none) == is_matched(tree, input.entries)
    and every at, branch in matched {
      (first_row(rows, input.entries) == at) == branch.region.holds(input)
    }
}

// All that's claimed of the rows, their origins and their examples.
proof fn rows_are_right(
  rows: [Row],
  origins: [List<Origin>],
  examples: [Record],
  found: [Branch],
  everything: Region,
  tree: Tree,
  start: Copies,
) {
  spec matched = matched_of(found)

  require are_all_branches(found, everything, tree, start)
  require are_rows_of(rows, matched), are_origins_of(origins, matched)
  require examples == matched.map(branch => branch.region.example)

  claim every input: Record { stands_in(rows, tree, input.entries) }
  claim every input: Record { traces(rows, origins, tree, input.entries) }
  claim every at, example in examples { first_row(rows, example.entries) == at }
  claim has_row_per_way(rows, tree)

  matched_stay_in_order(found)
  prove every branch in matched { branch.is_from(everything, tree, start) }
  prove every input: Record { is_placed(input, rows, matched, tree) } by {
    prove sorts([everything], input)
    rows_place(rows, found, tree, start, input)
  }

  prove every input: Record { stands_in(rows, tree, input.entries) } by {
    rows_stand_in(rows, matched, tree, start, input)
  }

  prove every input: Record { traces(rows, origins, tree, input.entries) } by {
    origins_trace(rows, origins, matched, everything, tree, start, input)
  }

  // A branch holds its own example, which is therefore placed in that branch's row.
  prove every at, example in examples { first_row(rows, example.entries) == at } by {
    prove matched[at].region.holds(example)
    prove is_placed(example, rows, matched, tree)
  }

  rows_are_ways(rows, matched, everything, tree, start)
}

// These are the branches of every input, from the very start.
spec fn are_all_branches(found: [Branch], everything: Region, tree: Tree, start: Copies) -> Bool {
  is_start(start)
    and everything.visits.is_empty()
    and everything.condition.tests.is_empty()
    and refines(regions_of(found), [everything])
    and every branch in found { branch.is_from(everything, tree, start) }
}

proof fn matched_stay_in_order(found: [Branch]) {
  require are_in_order(regions_of(found))
  claim are_in_order(regions_of(matched_of(found)))

  if found.last() is some(last) {
    spec earlier = found[..found.size - 1]
    matched_stay_in_order(earlier)
    prove every branch in earlier { last.region.avoids(branch.region.condition) }
  }
}

proof fn rows_place(rows: [Row], found: [Branch], tree: Tree, start: Copies, input: Record) {
  spec matched = matched_of(found)

  require are_rows_of(rows, matched), are_in_order(regions_of(matched))
  require sorts(regions_of(found), input), is_start(start)
  require every branch in found { branch.is_right(tree, start) }

  claim is_placed(input, rows, matched, tree)

  prove every changes, _ in start { copy_of(input, changes) == input.entries }
  prove start.has(start.entry_list()[0].key)
  prove every branch in found { branch.is_right_for(tree, start, input) }
  prove every branch in matched {
    if accepts(branch.region.condition, input.entries) { is_matched(tree, input.entries) }
  }

  prove every at, branch in matched {
    if branch.region.holds(input) { first_row(rows, input.entries) == at }
  }

  if found.first_where(branch => branch.region.holds(input)) is some(own) {
    if own.unmatched.is_empty() {
      prove any branch in matched { branch.region.holds(input) }
    } else {
      prove not is_matched(tree, input.entries)
    }
  }
}

proof fn rows_stand_in(rows: [Row], matched: [Branch], tree: Tree, start: Copies, input: Record) {
  require are_rows_of(rows, matched), is_placed(input, rows, matched, tree), is_start(start)
  require every branch in matched { branch.is_right(tree, start) }
  claim stands_in(rows, tree, input.entries)

  prove every changes, _ in start { copy_of(input, changes) == input.entries }
  prove start.has(start.entry_list()[0].key)

  if first_row(rows, input.entries) is some(at) {
    spec branch = matched[at]
    prove branch.region.holds(input) and branch.is_right_for(tree, start, input)
    prove every output: Output {
      table_outputs(rows, input.entries).has(output.entries)
        == outputs(tree, input.entries).has(output.entries)
    } by {
      prove is_among(output, branch.yielded, input)
        == table_outputs(rows, input.entries).has(output.entries)
      prove comes_out(output, tree, start, input)
        == outputs(tree, input.entries).has(output.entries)
    }
  } else {
    unmatched_yields_nothing(tree, input.entries)
  }
}

spec fn are_origins_in(origins: [Origin], visits: [Frozen<Visit>]) -> Bool {
  opaque
  is_tidy(origins) and every name: Text {
    every row: Size {
      times_hit(origins, name, row) == counted_in(visits, :hits(name, row))
    }
  }
}

spec fn are_origins_of(origins: [List<Origin>], matched: [Branch]) -> Bool {
  origins.size == matched.size and every at, own in origins {
    is_tidy(own) and are_origins_in(own, matched[at].region.visits)
  }
}

proof fn origins_keep_totals(origins: [Origin], totals: Map<(Text, Size), u64>) {
  require origins.size == totals.size
  require every at, entry in totals.entry_list() {
    (origins[at].table, origins[at].row) == entry.key and origins[at].times == entry.value
  }

  require every _, times in totals { times > 0 }
  claim is_tidy(origins)
  claim every name: Text {
    every row: Size {
      times_hit(origins, name, row) == (totals.get((name, row)) else 0)
    }
  }
}

proof fn origins_trace(
  rows: [Row],
  origins: [List<Origin>],
  matched: [Branch],
  everything: Region,
  tree: Tree,
  start: Copies,
  input: Record,
) {
  require are_rows_of(rows, matched)
  require are_origins_of(origins, matched), is_placed(input, rows, matched, tree)
  require is_start(start), everything.visits.is_empty()
  require every branch in matched { branch.is_counted(everything, tree, start) }
  claim traces(rows, origins, tree, input.entries)

  if first_row(rows, input.entries) is some(at) {
    prove every counter: Counter {
      counted_in(matched[at].region.visits, counter) == counted(counter, tree, input.entries)
    } by {
      spec gauge = Gauge { input, tree, counter }
      prove matched[at].is_counted_by(gauge, everything, tree, start)
      weight_of_start(gauge, start)
    }
  } else {
    prove every name: Text {
      every row: Size { counted(:hits(name, row), tree, input.entries) == 0 }
    } by {
      unmatched_hits_nothing(tree, input.entries, name, row)
    }
  }
}

proof fn weight_of_start(gauge: Gauge, start: Copies) {
  require is_start(start)
  claim gauge.weighs(start) == counted(gauge.counter, gauge.tree, gauge.input.entries)
}

proof fn unmatched_hits_nothing(tree: Tree, input: [Entry], name: Text, row: Int) {
  require not is_matched(tree, input)
  claim counted(:hits(name, row), tree, input) == 0

  if tree is :pair(join, left, right) {
    unmatched_hits_nothing(left, input, name, row)
    unmatched_yields_nothing(left, input)
    if join != :sequence { unmatched_hits_nothing(right, input, name, row) }
  }
}

spec fn are_among(tables: [Named], all: [Named]) -> Bool {
  every named in tables {
    any other in all { identical(other, named) }
  }
}

proof fn tables_of_chain(join: Join, first: Tree, later: [Tree], all: [Named]) {
  require are_among(tables_in(chained(join, first, later)), all)
  claim are_among(tables_in(first), all) and every next in later { are_among(tables_in(next), all) }

  if later.size > 0 { tables_of_chain(join, first, later[..later.size - 1], all) }
}

proof fn origins_are_sourced(
  rows: [Row],
  origins: [List<Origin>],
  examples: [Record],
  sources: Map<Text, Frozen<Source>>,
  tree: Tree,
) {
  require origins.size == examples.size, every own in origins { is_tidy(own) }
  require every at, example in examples { first_row(rows, example.entries) == at }
  require every input: Record { traces(rows, origins, tree, input.entries) }
  require has_all(sources, tables_in(tree))
  claim every own in origins { are_in(own, sources) }

  prove every at, own in origins { are_in(own, sources) } by {
    origins_are_in(own, sources, tree, examples[at].entries)
  }
}

proof fn origins_are_in(
  origins: [Origin],
  sources: Map<Text, Frozen<Source>>,
  tree: Tree,
  input: [Entry],
) {
  require is_tidy(origins), are_hits_of(origins, tree, input), has_all(sources, tables_in(tree))
  claim are_in(origins, sources)

  prove every origin in origins { are_in([origin], sources) } by {
    missing_row_is_never_hit(tree, input, origin.table, origin.row)
  }
}

proof fn missing_row_is_never_hit(tree: Tree, input: [Entry], name: Text, row: Int) {
  claim counted(:hits(name, row), tree, input) == 0
    or any named in tables_in(tree) { named.name == name and row < named.rows.size }

  if tree is :pair(join, left, right) {
    missing_row_is_never_hit(left, input, name, row)
    if every named in tables_in(right) { named.name != name or row >= named.rows.size } {
      prove every each in passed_on(join, left, input) {
        counted(:hits(name, row), right, each) == 0
      } by {
        missing_row_is_never_hit(right, each, name, row)
      }
    }
  }
}

// What has been added to a source row's total so far is no more than all of it.
proof fn total_only_grows(origins: [List<Origin>], hits: [u64], at: Int, done: Int) {
  require origins.size == hits.size, 0 <= at < origins.size, 0 <= done < origins[at].size

  spec origin = origins[at][done]
  spec earlier = times_hit(origins[at][..done], origin.table, origin.row)
  claim total_hits(origins[..at], hits, origin.table, origin.row)
      + hits[at] * earlier
      + hits[at] * origin.times
    <= total_hits(origins, hits, origin.table, origin.row)

  spec all = times_hit(origins[at], origin.table, origin.row)
  prove earlier + origin.times <= all
  total_of_prefix(origins, hits, at + 1, origin.table, origin.row)
}

proof fn total_of_prefix(origins: [List<Origin>], hits: [u64], size: Int, name: Text, row: Int) {
  require 0 <= size <= origins.size, origins.size == hits.size
  decreases origins.size - size
  claim total_hits(origins[..size], hits, name, row) <= total_hits(origins, hits, name, row)

  if size < origins.size {
    total_of_prefix(origins, hits, size + 1, name, row)
    prove times_hit(origins[size], name, row) >= 0
  }
}

proof fn rows_are_ways(
  rows: [Row],
  matched: [Branch],
  everything: Region,
  tree: Tree,
  start: Copies,
) {
  require are_rows_of(rows, matched), every input: Record { is_placed(input, rows, matched, tree) }
  require is_start(start), every input: Record { everything.holds(input) }
  require every branch in matched { branch.is_one_way(everything, tree, start) }
  claim has_row_per_way(rows, tree)

  prove every a: Record {
    every b: Record {
      first_row(rows, a.entries) is none
        or (first_row(rows, a.entries) == first_row(rows, b.entries))
          == go_alike(tree, a.entries, b.entries)
    }
  } by {
    if first_row(rows, a.entries) is some(at) {
      spec twins = Twins { a, b, tree }
      prove matched[at].is_one_way_for(twins, tree, start)
      agreement_at_start(twins, start)
    }
  }
}

proof fn agreement_at_start(twins: Twins, start: Copies) {
  require is_start(start)
  claim twins.agree(start) == go_alike(twins.tree, twins.a.entries, twins.b.entries)
}

proof fn witness_rows(inputs: Inputs, tree: Tree, limit: Int) {
  require need_own_rows(inputs.all, tree)
  claim inputs.all.size <= limit or needs_more_rows(tree, limit)
}

proof fn rows_are_needed(rows: [Row], examples: List<Record>, tree: Tree, limit: Int) {
  require has_row_per_way(rows, tree), every input: Record { stands_in(rows, tree, input.entries) }
  require every at, example in examples { first_row(rows, example.entries) == at }
  claim examples.size <= limit or needs_more_rows(tree, limit)

  prove every example in examples { is_matched(tree, example.entries) } by {
    prove stands_in(rows, tree, example.entries)
  }

  witness_rows(Inputs { all: examples }, tree, limit)
}

// Only one of the ways through a tree can be unmatched, so all the others need rows.
proof fn ways_need_rows(everything: Region, tree: Tree, start: Copies, limit: Int) {
  require is_start(start)
  claim if has_more_ways(everything, tree, start, limit + 1) { needs_more_rows(tree, limit) }

  prove every inputs: Inputs {
    if inputs.all.size > limit + 1 and are_apart(inputs.all, everything, tree, start) {
      needs_more_rows(tree, limit)
    }
  } by {
    all_but_one_need_rows(inputs.all, tree, limit)
  }
}

proof fn all_but_one_need_rows(inputs: List<Record>, tree: Tree, limit: Int) {
  require inputs.size > limit + 1
  require every at, input in inputs {
    every earlier in 0..at { not go_alike(tree, inputs[earlier].entries, input.entries) }
  }

  claim needs_more_rows(tree, limit)

  if inputs.find_where(input => not is_matched(tree, input.entries)) is some(lost) {
    prove every at in lost + 1..inputs.size { is_matched(tree, inputs[at].entries) } by {
      unmatched_go_alike(tree, inputs[lost].entries, inputs[at].entries)
    }

    witness_rows(Inputs { all: inputs.without(lost) }, tree, limit)
  } else {
    witness_rows(Inputs { all: inputs }, tree, limit)
  }
}

proof fn unmatched_go_alike(tree: Tree, a: [Entry], b: [Entry]) {
  claim is_matched(tree, a) or is_matched(tree, b) or go_alike(tree, a, b)

  if tree is :pair(join, left, right) {
    unmatched_go_alike(left, a, b)
    unmatched_go_alike(right, a, b)
    unmatched_yields_nothing(left, a)
  }
}

proof fn overflow_is_real(everything: Region, tree: Tree, start: Copies) {
  require is_start(start)
  claim if overflows(everything, tree, start) { copies_too_often(tree) }

  prove every input: Record { load(input, tree, start) == copies_made(tree, input.entries) } by {
    load_of_copy(input, tree, start.entry_list()[0].key)
  }
}

proof fn visits_are_copies(branch: Branch, everything: Region, tree: Tree, start: Copies) {
  require is_start(start), everything.visits.is_empty(), branch.is_counted(everything, tree, start)
  claim if counted_in(branch.region.visits, :lookups) > u64.max_value() { copies_too_often(tree) }

  spec gauge = Gauge { input: branch.region.example, tree, counter: :lookups }
  prove branch.is_counted_by(gauge, everything, tree, start)
}

proof fn hits_are_lookups(visits: [Frozen<Visit>], done: Int, name: Text, row: Int) {
  require 0 <= done <= visits.size
  claim counted_in(visits[..done], :hits(name, row)) <= counted_in(visits, :lookups)

  if visits.size > 0 {
    hits_are_lookups(visits[..visits.size - 1], min(done, visits.size - 1), name, row)
  }
}
