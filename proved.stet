// Laws about several calls of the package.

import ./core/flat { times_hit, total_hits }
import ./core/meaning {
  Inputs, Tree, counted, first_row, has_row_per_way, is_given, is_listed, is_matched, matches_all,
  need_own_rows, needs_more_rows, outputs, stands_in, table_outputs, tables_in, tree_of,
}
import ./ruletables {
  Arrangement, Entry, Flat, Listing, MissesError, Origin, Range, Record, Row, Subnet, Table,
  flatten, one_of, rule_table,
}

// However a chain is grouped, it's the very same value. So nothing that's done with it can differ:
// not its rows, their origins, its hit counts, or whether it fits a limit.
pub proof fn regrouping_changes_nothing(a: Arrangement, b: Arrangement, c: Arrangement) {
  claim identical(a.then(b).then(c), a.then(b.then(c)))
  claim identical(a.beside(b).beside(c), a.beside(b.beside(c)))
  claim identical(a.or_else(b).or_else(c), a.or_else(b.or_else(c)))
}

// The values, ranges and subnets that a program reads from a test hold just what the test lists.
pub fn reading_misses_nothing(listing: Listing, text: Text) -> Bool {
  claim result

  (values, ranges, subnets) = (listing.values.keys(), listing.ranges(), listing.subnets())
  one_of("field", values, ranges, subnets).matches(Record.of([("field", text)]))
    == listing.has(text)
}

// No range or subnet lets in a value that's empty, has a leading zero, or has anything but digits
// and dots, such as a sign or a space.
pub fn odd_text_stays_out(ranges: [Range], subnets: [Subnet], text: Text) -> Bool {
  proved require text.is_empty()
    or (text.size > 1 and text[0] == '0' and text[1] != '.')
    or any byte in text.bytes { not byte.is_digit() and byte != '.' }
  claim result

  not one_of("field", [], ranges, subnets).matches(Record.of([("field", text)]))
}

// Running the flat table gives the outputs of the original tables, and no others.
pub fn run_flat(arrangement: Arrangement, max_rows: Size, input: Record) -> Set<Record> {
  spec expected = outputs(tree_of(arrangement), input.entries)
  claim if succeeds {
    every output in result { expected.has(output.entries) }
  }

  claim if succeeds {
    every entries in expected {
      any output in result { output.entries == entries }
    }
  }

  flat = flatten(arrangement, max_rows)
  proof has_same_outputs(flat.table.rows, tree_of(arrangement), input.entries)
  flat.table.run(input)
}

// An input that my table drops never gets out, whatever follows that table or backs it up.
pub fn dropped_stays_dropped(
  mine: Table,
  next: Arrangement,
  fallback: Arrangement,
  max_rows: Size,
  input: Record,
) -> Bool {
  proved require first_row(mine.rows, input.entries) is some(at) and mine.rows[at].copies.is_empty()
  claim if succeeds { result }

  followed = rule_table("mine", mine.rows).then(next)
  prove outputs(tree_of(followed), input.entries).is_empty()
  backed = followed.or_else(fallback)
  prove outputs(tree_of(backed), input.entries).is_empty()
  run_flat(backed, max_rows, input).is_empty()
}

// Another team's tables can't take away any of my outputs by running beside mine.
pub fn neighbors_take_nothing(
  mine: Arrangement,
  theirs: Arrangement,
  max_rows: Size,
  input: Record,
) -> Bool {
  claim if succeeds { result }

  run_flat(theirs.beside(mine), max_rows, input).has_all(run_flat(mine, max_rows, input))
}

// A limit is never refused if the flat table, made under any other limit, would have fit it.
pub fn room_enough_is_accepted(
  arrangement: Arrangement,
  max_rows: Size,
  other_limit: Size,
) -> Bool {
  claim result

  flat = flatten(arrangement, other_limit) catch _ { return true }
  if flat.table.rows.size > max_rows { return true }
  proof rows_are_enough(flat.table.rows, tree_of(arrangement), max_rows)
  _ = flatten(arrangement, max_rows) catch problem { return problem is not :too_many_rows(_) }
  true
}

// If some traffic goes through the flat table, and each row counts its hits, the translated counts
// are the ones that the original tables would have kept.
pub fn count_traffic(
  arrangement: Arrangement,
  max_rows: Size,
  traffic: [Record],
) -> Map<Text, List<u64>> {
  spec tree = tree_of(arrangement)
  claim if succeeds {
    every named in tables_in(tree) {
      result.get(named.name) is some(counts)
        and counts.size == named.rows.size
        and every row, count in counts { count == hits_on(named.name, row, tree, traffic) }
    }
  }

  flat = flatten(arrangement, max_rows)
  var hits = List.filled(flat.table.rows.size, u64(0))
  for done, input in traffic {
    invariant every name: Text {
      every row: Size {
        total_hits(flat.origins, hits, name, row) == hits_on(name, row, tree, traffic[..done])
      }
    }

    at = flat.table.first_match(input) else continue
    spec before = hits
    hits[at] += 1
    prove every name: Text {
      every row: Size {
        total_hits(flat.origins, hits, name, row)
          == total_hits(flat.origins, before, name, row) + times_hit(flat.origins[at], name, row)
      }
    } by {
      one_more_hit(flat.origins, before, hits, at, name, row)
    }
  }

  flat.source_hits(hits)
}

spec fn hits_on(name: Text, row: Int, tree: Tree, traffic: [Record]) -> Int {
  traffic.sum(input => counted(:hits(name, row), tree, input.entries))
}

// If the inputs that match no flat row are counted too, the misses are the ones that the original
// tables would have kept. Real counts are only refused if some table's misses don't fit.
pub fn count_misses(arrangement: Arrangement, max_rows: Size, traffic: [Record]) -> Map<Text, u64> {
  spec tree = tree_of(arrangement)
  claim if succeeds {
    every named in tables_in(tree) {
      result.get(named.name) is some(total) and total == misses_on(named.name, tree, traffic)
    }
  }

  claim if succeeds {
    every name, total in result { total == misses_on(name, tree, traffic) }
  }

  claim if fails MissesError(problem) {
    problem is :too_many_misses
      and any name: Text { misses_on(name, tree, traffic) > u64.max_value() }
  }

  flat = flatten(arrangement, max_rows)
  var hits = List.filled(flat.table.rows.size, u64(0)), unmatched: u64 = 0
  for done, input in traffic {
    invariant unmatched == 0 or not matches_all(flat.table.rows)
    invariant every name: Text {
      flat.total_misses(hits, unmatched, name) == misses_on(name, tree, traffic[..done])
    }

    if flat.table.first_match(input) is some(at) {
      spec before = hits
      hits[at] += 1
      proof one_more_row(flat, before, hits, at, unmatched)
    } else {
      unmatched += 1
    }
  }

  flat.source_misses(hits, unmatched)
}

// A table that drops every input is never blamed for a miss, and nor is any table that follows it
// or backs it up, since nothing reaches those.
pub fn drops_are_not_misses(
  mine: Table,
  next: Arrangement,
  fallback: Arrangement,
  max_rows: Size,
  traffic: [Record],
) -> Map<Text, u64> {
  proved require every input in traffic {
    first_row(mine.rows, input.entries) is some(at) and mine.rows[at].copies.is_empty()
  }

  claim if succeeds {
    every _, total in result { total == 0 }
  }

  followed = rule_table("mine", mine.rows).then(next)
  spec front = tree_of(followed)
  backed = followed.or_else(fallback)
  prove every input in traffic {
    every name: Text { counted(:misses(name), tree_of(backed), input.entries) == 0 }
  } by {
    prove is_matched(front, input.entries)
    prove counted(:misses(name), front, input.entries) == 0
  }

  count_misses(backed, max_rows, traffic)
}

spec fn misses_on(name: Text, tree: Tree, traffic: [Record]) -> Int {
  traffic.sum(input => counted(:misses(name), tree, input.entries))
}

proof fn one_more_row(flat: Flat, before: [u64], after: [u64], at: Int, unmatched: Int) {
  require before.size == after.size, 0 <= at < after.size
  require every i, count in after {
    count == before[i] + if i == at { 1 } else { 0 }
  }

  claim every name: Text {
    flat.total_misses(after, unmatched, name)
      == flat.total_misses(before, unmatched, name) + flat.times_missed(at, name)
  } by {
    sum_differs_at(
      range_list(0, after.size),
      at,
      i => after[i] * flat.times_missed(i, name),
      i => before[i] * flat.times_missed(i, name),
    )
  }
}

proof fn one_more_hit(
  origins: [List<Origin>],
  before: [u64],
  after: [u64],
  at: Int,
  name: Text,
  row: Int,
) {
  require before.size == origins.size, after.size == origins.size, 0 <= at < origins.size
  require every i, count in after {
    count == before[i] + if i == at { 1 } else { 0 }
  }

  claim total_hits(origins, after, name, row)
    == total_hits(origins, before, name, row) + times_hit(origins[at], name, row)

  sum_differs_at(
    range_list(0, origins.size),
    at,
    i => after[i] * times_hit(origins[i], name, row),
    i => before[i] * times_hit(origins[i], name, row),
  )
}

proof fn has_same_outputs(rows: [Row], tree: Tree, input: [Entry]) {
  require stands_in(rows, tree, input)
  claim every entries in table_outputs(rows, input) { outputs(tree, input).has(entries) }
  claim every entries in outputs(tree, input) { table_outputs(rows, input).has(entries) }
}

proof fn rows_are_enough(rows: [Row], tree: Tree, limit: Int) {
  require rows.size <= limit, has_row_per_way(rows, tree)
  require every input: Record { stands_in(rows, tree, input.entries) }
  claim not needs_more_rows(tree, limit)

  prove every inputs: Inputs {
    if need_own_rows(inputs.all, tree) { inputs.all.size <= rows.size }
  } by {
    pigeonhole_in_range(inputs.all, input => first_row(rows, input.entries) else 0, 0, rows.size)
  }
}
