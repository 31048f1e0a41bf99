// The one table that stands in for an arrangement.

part proofs/flat, proofs/flat_misses

import ./arrangements { Arrangement, Join, Source, has_all, trees_of }
import ./branches {
  Branch, Twins, are_apart, comes_out, copy_of, explore, has_more_ways, is_among, load,
  load_of_copy, overflows, regions_of, unmatched_yields_nothing,
}
import ./conditions { Row }
import ./copies { Copies, Gauge }
import ./meaning {
  Counter, Inputs, Named, Output, Tree, accepts, are_equal, chained, copies_made, copies_too_often,
  counted, first_row, go_alike, has_row_per_way, is_matched, is_reused, matches_all, need_own_rows,
  needs_more_rows, outputs, passed_on, stands_in, table_outputs, tables_in, tree_of,
}
import ./misses { Misses, Run, are_within, is_table_of, line_up, runs_of, times_at }
import ./problems { FlattenError, HitsError, MissesError }
import ./records { Entry, Record }
import ./regions { Memo, Region, Visit, are_in_order, counted_in, refines, sorts }
import ./tables { Table }

// A source row, counted from 0, and how many copies of one input hit it.
pub data Origin { table: Text, row: Size, times: u64 }

pub type Flat {
  pub readonly table: Table,

  // For each row, the source rows that an input hits on its way, in the order that it first does.
  pub readonly origins: List<List<Origin>>,

  // For each row, an input that hits it.
  pub readonly examples: List<Record>,

  // The original tables, by name.
  pub readonly sources: Map<Text, Frozen<Source>>,

  // What an input of each row misses, as runs of the tables in `lineup`.
  lineup: Set<Text>,
  misses: Misses,

  // The inputs that match no row all miss the same tables. This is none if there's no such input.
  unmatched_misses: List<Run>?,
}
  claim @origins.size == @table.rows.size and @examples.size == @table.rows.size

  // No row is out of reach: each is the first that its example matches.
  claim every at, example in @examples { first_row(@table.rows, example.entries) == at }

  claim every origins in @origins { is_tidy(origins) and are_in(origins, @sources) }

  claim @misses.fits(@table.rows.size, @lineup.size)
  claim have_same_names(@lineup, @sources)
  claim if @unmatched_misses is some(runs) { are_within(runs, @lineup.size) }
  claim (@unmatched_misses is none) == matches_all(@table.rows)

// Each origin is a row that its table has.
spec fn are_in(origins: [Origin], sources: Map<Text, Frozen<Source>>) -> Bool {
  every origin in origins {
    sources.get(origin.table) is some(source) and origin.row < source.table.rows.size
  }
}

spec fn have_same_names(lineup: Set<Text>, sources: Map<Text, Frozen<Source>>) -> Bool {
  opaque
  every name: Text { lineup.has(name) == sources.has(name) }
}

// `sources` has each of the original tables under its name, and no others.
pub spec fn Flat.keeps_tables(self, tree: Tree) -> Bool {
  has_all(@sources, tables_in(tree)) and has_only(@sources, tables_in(tree))
}

spec fn has_only(sources: Map<Text, Frozen<Source>>, tables: [Named]) -> Bool {
  every name, source in sources {
    source.name == name and any named in tables {
      named.name == name and identical(named.rows, source.table.rows)
    }
  }
}

// No source row is named twice, or named without being hit.
pub spec fn is_tidy(origins: [Origin]) -> Bool {
  origins.all_distinct(origin => (origin.table, origin.row))
    and every origin in origins { origin.times > 0 }
}

// The origins of the row that an input hits have each source row as often as the original tables
// hit it. If the input has no flat row, they hit none.
pub spec fn traces(rows: [Row], origins: [List<Origin>], tree: Tree, input: [Entry]) -> Bool {
  at = first_row(rows, input) else return are_hits_of([], tree, input)
  at < origins.size and are_hits_of(origins[at], tree, input)
}

spec fn are_hits_of(named: [Origin], tree: Tree, input: [Entry]) -> Bool {
  every name: Text {
    every row: Size {
      times_hit(named, name, row) == counted(:hits(name, row), tree, input)
    }
  }
}

// A source row's share of the flat rows' hits.
pub spec fn total_hits(origins: [List<Origin>], hits: [u64], name: Text, row: Int) -> Int {
  range_list(0, min(origins.size, hits.size))
    .sum(at => hits[at] * times_hit(origins[at], name, row))
}

pub spec fn times_hit(origins: [Origin], name: Text, row: Int) -> Int {
  origins.sum(origin => if origin.table == name and origin.row == row {
    Int(origin.times)
  } else {
    0
  })
}

// Takes a hit count for each flat row, and returns one for each row of each source table.
pub fn Flat.source_hits(self, hits: [u64]) -> Map<Text, List<u64>> fails HitsError {
  claim never panics
  claim terminates
  claim (fails :wrong_length(_)) == (hits.size != @table.rows.size)
  claim if fails :wrong_length(expected) { expected == @table.rows.size }
  claim if fails :too_many_hits {
    any name, source in @sources {
      any row in 0..source.table.rows.size {
        total_hits(@origins, hits, name, row) > u64.max_value()
      }
    }
  }

  claim if succeeds {
    every name, source in @sources {
      result.get(name) is some(counts)
        and counts.size == source.table.rows.size
        and every row, count in counts { count == total_hits(@origins, hits, name, row) }
    }
  }

  // No counts are made up for a table that isn't a source.
  claim if succeeds {
    every name, _ in result { @sources.has(name) }
  }

  if hits.size != @origins.size { fail :wrong_length(@origins.size) }

  var totals = Map<Text, List<u64>>()
  for name, source in @sources { totals[name] = List.filled(source.table.rows.size, u64(0)) }
  for at, origins in @origins {
    invariant every name, source in @sources {
      totals.get(name) is some(counts)
        and counts.size == source.table.rows.size
        and every row, count in counts { count == total_hits(@origins[..at], hits, name, row) }
    }

    for done, origin in origins {
      invariant every name, source in @sources {
        totals.get(name) is some(counts)
          and counts.size == source.table.rows.size
          and every row, count in counts {
            count
              == total_hits(@origins[..at], hits, name, row)
                + hits[at] * times_hit(origins[..done], name, row)
          }
      }

      proof total_only_grows(@origins, hits, at, done)
      edit total = totals[origin.table][origin.row]
      more = hits[at].checked_mul(origin.times) else fail :too_many_hits
      total = total.checked_add(more) else fail :too_many_hits
    }
  }

  totals
}

// How often an input misses a table, if it hits this flat row, or none.
pub spec fn Flat.times_missed(self, row: Int?, name: Text) -> Int {
  times_missed_in(@misses, @unmatched_misses, @lineup, row, name)
}

// A table's misses, if the flat rows have these hits, and this many inputs matched none of them.
pub spec fn Flat.total_misses(self, hits: [u64], unmatched: Int, name: Text) -> Int {
  range_list(0, hits.size).sum(at => hits[at] * @times_missed(at, name))
    + unmatched * @times_missed(none, name)
}

// The row that an input hits, or that it hits none, tells how often it misses each original table.
pub spec fn Flat.knows_misses(self, tree: Tree, input: [Entry]) -> Bool {
  every name: Text {
    @times_missed(first_row(@table.rows, input), name) == counted(:misses(name), tree, input)
  }
}

// Takes a hit count for each flat row, and the number of inputs that matched no row. Returns how
// many inputs, or copies of them, came to each source table and matched none of its rows.
pub fn Flat.source_misses(self, hits: [u64], unmatched: u64) -> Map<Text, u64> fails MissesError {
  claim never panics
  claim terminates
  claim (fails :wrong_length(_)) == (hits.size != @table.rows.size)
  claim if fails :wrong_length(expected) { expected == @table.rows.size }
  claim (fails :none_can_be_unmatched)
    == (hits.size == @table.rows.size and unmatched > 0 and matches_all(@table.rows))
  claim if fails :too_many_misses {
    any name, _ in @sources { @total_misses(hits, unmatched, name) > u64.max_value() }
  }

  claim if succeeds {
    every name, _ in @sources {
      result.get(name) is some(total) and total == @total_misses(hits, unmatched, name)
    }
  }

  claim if succeeds {
    every name, _ in result { @sources.has(name) }
  }

  if hits.size != @table.rows.size { fail :wrong_length(@table.rows.size) }
  if unmatched > 0 and @unmatched_misses is none { fail :none_can_be_unmatched }

  proof @totals_line_up(hits, unmatched)
  var totals = @misses.totals(hits)
  if @unmatched_misses is some(runs) { totals.add(runs, unmatched) }

  lined_up = totals.by_table()
  var by_name = Map<Text, u64>()
  for name, _ in @sources {
    by_name[name] = lined_up[@lineup.position(name) else panic("every table is in the lineup")]
  }

  by_name
}

pub fn of(arrangement: Arrangement, max_rows: Size) -> Flat {
  claim if succeeds {
    every input: Record {
      stands_in(result.table.rows, tree_of(arrangement), input.entries)
    }
  }

  claim if succeeds {
    every input: Record {
      traces(result.table.rows, result.origins, tree_of(arrangement), input.entries)
    }
  }

  claim if succeeds {
    every input: Record { result.knows_misses(tree_of(arrangement), input.entries) }
  }

  claim if succeeds { has_row_per_way(result.table.rows, tree_of(arrangement)) }
  claim if succeeds { result.table.rows.size <= max_rows }
  claim if succeeds { result.keeps_tables(tree_of(arrangement)) }
  claim if fails :name_reused(name) { is_reused(name, tree_of(arrangement)) }
  claim if fails :too_many_copies { copies_too_often(tree_of(arrangement)) }
  claim if fails :too_many_rows(limit) {
    limit == max_rows and needs_more_rows(tree_of(arrangement), max_rows)
  }

  var sources = Map<Text, Frozen<Source>>()
  add_sources(edit sources, arrangement, proof_only(tree_of(arrangement)))

  start: Copies = Map.of_pairs([(Record.of([]), 1)])
  everything = Region.everything()
  proof ways_need_rows(everything, tree_of(arrangement), start, max_rows)
  proof overflow_is_real(everything, tree_of(arrangement), start)
  var memo = Memo(proof_only(sources))
  found = explore(arrangement, everything, start, max_rows, edit memo)
  spec all = found

  var rows = List<Row>(), origins = List<List<Origin>>(), examples = List<Record>()
  lineup = line_up(arrangement)
  var misses = Misses(lineup.size), unmatched_misses: List<Run>? = none
  for done, branch in take found {
    // Each matched branch so far has its row, its origins and its example, all in the same place.
    invariant are_origins_of(origins, matched_of(all[..done]))
    invariant are_rows_of(rows, matched_of(all[..done]))
    invariant examples == matched_of(all[..done]).map(each => each.region.example)
    invariant are_misses_of(misses, matched_of(all[..done]), lineup)
    invariant is_unmatched_of(unmatched_misses, all[..done], lineup)

    proof missed_are_lined_up(branch, everything, tree_of(arrangement), start, lineup)
    visits = branch.region.last_visits(none)

    // Inputs that the arrangement doesn't match need no row, as they match none of the others.
    if not branch.unmatched.is_empty() {
      unmatched_misses = misses_of(visits, lineup)
      continue
    }

    proof visits_are_copies(branch, everything, tree_of(arrangement), start)
    origins.push(origins_of(visits))
    misses.add(rows.size, misses_of(visits, lineup))
    examples.push(branch.region.example.value)
    rows.push(branch.region.condition.fan_out(branch.yielded.keys()))
  }

  proof rows_are_right(rows, origins, examples, all, everything, tree_of(arrangement), start)
  proof rows_are_needed(rows, examples, tree_of(arrangement), max_rows)
  if rows.size > max_rows { fail FlattenError.too_many_rows(max_rows) }

  proof origins_are_sourced(rows, origins, examples, sources, tree_of(arrangement))
  proof misses_are_right(
    rows,
    misses,
    unmatched_misses,
    lineup,
    all,
    everything,
    tree_of(arrangement),
    start,
  )
  Flat { table: Table(rows), origins, examples, sources, lineup, misses, unmatched_misses }
}

// A table may be used more than once, but a name can only mean one table.
fn add_sources(
  edit sources: Map<Text, Frozen<Source>>,
  arrangement: Arrangement,
  whole: ProofOnly<Tree>,
) {
  spec own = tables_in(tree_of(arrangement))
  proved require has_only(sources, tables_in(whole)) and are_among(own, tables_in(whole))
  claim if fails problem { problem is :name_reused(name) and is_reused(name, whole) }
  claim if succeeds {
    has_only(sources, tables_in(whole)) and has_all(sources, own)
  }

  claim every name, source in old sources {
    sources.get(name) is some(now) and identical(now, source)
  }

  match arrangement {
    :single(source) => {
      known = sources.get_or_insert(source.name, source)
      if known.table.rows != source.table.rows { fail FlattenError.name_reused(source.name) }
    }
    :chain(join, first, later) => {
      proof tables_of_chain(join, tree_of(first), trees_of(later), tables_in(whole))
      add_sources(edit sources, first, whole)
      for done, next in later {
        invariant has_only(sources, tables_in(whole))
        invariant has_all(
          sources,
          tables_in(chained(join, tree_of(first), trees_of(later[..done]))),
        )
        invariant every name, source in old sources {
          sources.get(name) is some(now) and identical(now, source)
        }

        add_sources(edit sources, next, whole)
      }
    }
  }
}

fn origins_of(visits: [Frozen<Visit>]) -> List<Origin> {
  proved require every visit in visits { visit.count > 0 }
  claim if fails problem {
    problem is :too_many_copies and counted_in(visits, :lookups) > u64.max_value()
  }

  claim if succeeds { are_origins_in(result, visits) }

  var totals = Map<(Text, Size), u64>()
  for done, visit in visits {
    invariant every _, times in totals { times > 0 }
    invariant every name: Text {
      every row: Size {
        (totals.get((name, row)) else 0) == counted_in(visits[..done], :hits(name, row))
      }
    }

    row = visit.row else continue
    proof hits_are_lookups(visits, done + 1, visit.source.name, row)
    edit total = totals.get_or_insert((visit.source.name, row), 0)
    total = total.checked_add(visit.count) else fail FlattenError.too_many_copies
  }

  origins = totals.map(((table, row), times) => Origin { table, row, times })
  proof origins_keep_totals(origins, totals)
  origins
}

fn misses_of(visits: [Frozen<Visit>], lineup: Set<Text>) -> List<Run> {
  proved require every visit in visits { visit.row is not none or lineup.has(visit.source.name) }
  claim are_misses_in(result, visits, lineup) and are_within(result, lineup.size)

  var totals = Map<Str, i128>()
  totals.reserve(visits.count(visit => visit.row is none))
  for done, visit in visits {
    invariant every name, times in totals {
      lineup.has(name) and 0 <= times <= done * u64.max_value()
    }

    invariant every name: Text {
      (totals.get(name) else 0) == counted_in(visits[..done], :misses(name))
    }

    if visit.row is none { totals.get_or_insert(visit.source.name, 0) += visit.count }
  }

  runs_of(totals, lineup)
}
