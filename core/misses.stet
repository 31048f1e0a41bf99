// Counts of misses, which are kept for runs of neighboring tables.
//
// An input that hits the last of 10,000 fallbacks has one origin, but misses 9,999 tables. With a
// count for each of those, the flat table's misses would take far more room and time than its hits.
// Tables that are used in two orders can't be neighbors in both. But neighboring flat rows mostly
// miss the same tables, so a run is kept once for all the rows that have it, one after another.

part proofs/runs

import ./arrangements { Arrangement, trees_of }
import ./meaning { Tree, chained, tables_in, tree_of }
import ./problems { MissesError }

// Returns the tables' names, in an order that makes for long runs. What a part of an arrangement
// doesn't match misses all the tables at that part's own stage, and those are next to each other.
internal fn line_up(arrangement: Arrangement) -> Set<Text> {
  claim every name: Text { result.has(name) == is_table_of(name, tree_of(arrangement)) }

  var stages = List<List<Text>>()
  add_to_stages(edit stages, arrangement, 0)
  Set.of(stages.flat_map(names => names))
}

// The later parts of a sequence only get what its first part matched, so they're a stage further.
fn add_to_stages(edit stages: List<List<Text>>, arrangement: Arrangement, stage: Size) {
  proved require stage <= stages.size
  claim stages.size >= (old stages).size
  claim every name: Text {
    is_staged(name, stages)
      == (is_staged(name, old stages) or is_table_of(name, tree_of(arrangement)))
  }

  if stage == stages.size { stages.push([]) }
  match arrangement {
    :single(source) => stages[stage].push(source.name)
    :chain(join, first, later) => {
      add_to_stages(edit stages, first, stage)
      for done, next in later {
        spec so_far = chained(join, tree_of(first), trees_of(later[..done]))

        invariant stage < stages.size and stages.size >= (old stages).size
        invariant every name: Text {
          is_staged(name, stages) == (is_staged(name, old stages) or is_table_of(name, so_far))
        }

        add_to_stages(edit stages, next, if join == :sequence { stage + 1 } else { stage })
      }
    }
  }
}

// The tables from `first` to `last` in a lineup, and how many copies of one input miss each of
// them. That may be too many for a u64, which only matters once such an input has been counted.
internal data Run { first: Size, last: Size, times: i128 }

internal fn runs_of(misses: Map<Str, i128>, lineup: Set<Text>) -> List<Run> {
  proved require every name, times in misses { lineup.has(name) and times >= 0 }
  claim are_within(result, lineup.size)
  claim every at in 0..lineup.size {
    times_at(result, at) == (misses.get(lineup.key_at(at)) else 0)
  }

  var runs = List<Run>()
  for name, times in misses {
    invariant are_within(runs, lineup.size)
    invariant every at in 0..lineup.size {
      times_at(runs, at)
        == if _rest.has(lineup.key_at(at)) { 0 } else { misses.get(lineup.key_at(at)) else 0 }
    }

    if runs.last() is some(run) and run.goes_on_to(name, times, lineup) {
      runs[runs.size - 1].last += 1
    } else {
      at = lineup.position(name) else panic("every table is in the lineup")
      runs.push(Run { first: at, last: at, times })
    }
  }

  runs
}

fn Run.goes_on_to(self, name: Str, times: i128, lineup: Set<Text>) -> Bool {
  @times == times and @last + 1 < lineup.size and lineup.key_at(@last + 1) == name
}

// A run that each of the flat rows from `start` up to `end` has.
data Block { run: Run, start: Size, end: Size }

// What an input of each flat row misses. For each table of the lineup, `latest` has the position of
// the last block whose run starts there.
internal type Misses { blocks: List<Block>, latest: List<Size?> }
  claim every block in @blocks {
    block.start < block.end and are_within([block.run], @latest.size)
  }

internal fn Misses.new(tables: Size) -> Misses {
  claim result.fits(0, tables)

  Misses { blocks: [], latest: List.filled(tables, none) }
}

// Adds the runs of the next flat row.
internal fn Misses.add(edit self, row: Size, runs: [Run]) {
  spec tables = (old self).tables()
  proved require row <= Size.max_items() and @fits(row, @tables()) and are_within(runs, @tables())
  claim @fits(row + 1, tables)
  claim every at: Int { @times(row, at) == times_at(runs, at) }
  claim every other in 0..row {
    every at: Int { @times(other, at) == (old self).times(other, at) }
  }

  for run in runs { @add_run(row, run) }
}

fn Misses.add_run(edit self, row: Size, run: Run) {
  spec tables = (old self).tables()
  proved require row <= Size.max_items() and @fits(row + 1, @tables())
  proved require are_within([run], @tables())
  claim @fits(row + 1, tables)
  claim every other: Int {
    every at: Int {
      @times(other, at)
        == (old self).times(other, at) + if other == row { run.times_at(at) } else { 0 }
    }
  }

  if @latest[run.first] is some(at)
      and @blocks.get(at) is some(block)
      and block.end == row
      and block.run == run {
    @blocks[at].end = row + 1
  } else {
    @latest[run.first] = @blocks.size
    @blocks.push(Block { run, start: row, end: row + 1 })
  }
}

// Adds up the misses, given how many inputs hit each flat row.
internal fn Misses.totals(self, hits: [u64]) -> Totals {
  proved require @fits(hits.size, @tables())
  claim if fails problem {
    problem is :too_many_misses and any at in 0..@tables() { @total(hits, at) > u64.max_value() }
  }

  claim if succeeds {
    result.tables() == @tables() and every at in 0..@tables() { result.of(at) == @total(hits, at) }
  }

  before = sums_before(hits)
  var totals = Totals(@latest.size)
  for done, block in @blocks {
    invariant every at in 0..@tables() { totals.of(at) == total_in(@blocks[..done], hits, at) }

    proof @total_only_grows(hits, done + 1)
    inputs = before[block.end] - before[block.start]
    prove every at in 0..@tables() {
      totals.of(at) + inputs * times_at([block.run], at) == total_in(@blocks[..done + 1], hits, at)
    }

    totals.add([block.run], inputs)
  }

  proof @total_only_grows(hits, @blocks.size)
  totals
}

// Returns the sum of the counts before each position, and then of them all.
fn sums_before(counts: [u64]) -> List<i128> {
  claim result.size == counts.size + 1
  claim every at, sum in result { sum == counts[..at].sum() }

  var sums: List<i128> = [0]
  for done, count in counts {
    invariant sums.size == done + 1 and 0 <= sums[done] <= done * u64.max_value()

    sums.push(sums[done] + count)
  }

  sums
}

// The misses of the runs that start at each table of a lineup, and of those that end there.
internal type Totals { starting: List<u64>, ending: List<u64> }
  claim @starting.size == @ending.size

  // No run ends before it has started.
  claim every at in 0..=@starting.size { @ending[..at].sum() <= @starting[..at].sum() }

internal fn Totals.new(tables: Size) -> Totals {
  claim result.tables() == tables and every at in 0..tables { result.of(at) == 0 }

  Totals { starting: List.filled(tables, u64(0)), ending: List.filled(tables, u64(0)) }
}

// Counts some inputs that all have the same misses.
internal fn Totals.add(edit self, runs: [Run], inputs: i128) {
  proved require inputs >= 0 and are_within(runs, @tables())
  claim @tables() == (old self).tables()
  claim if fails problem {
    problem is :too_many_misses and any at in 0..@tables() {
      (old self).of(at) + inputs * times_at(runs, at) > u64.max_value()
    }
  }

  claim if succeeds {
    every at in 0..@tables() { @of(at) == (old self).of(at) + inputs * times_at(runs, at) }
  }

  for done, run in runs {
    invariant every at in 0..@tables() {
      @of(at) == (old self).of(at) + inputs * times_at(runs[..done], at)
    }

    proof times_only_grow(runs, done, inputs)
    wide = run.times.checked_mul(inputs) else fail MissesError.too_many_misses
    @add_between(run.first, run.last, u64.of(wide) else fail MissesError.too_many_misses)
  }
}

fn Totals.add_between(edit self, first: Size, last: Size, more: u64) {
  proved require first <= last < @tables()
  claim @tables() == (old self).tables()
  claim if fails problem {
    problem is :too_many_misses
      and max((old self).of(first), (old self).of(last)) + more > u64.max_value()
  }

  claim if succeeds {
    every at in 0..@tables() {
      @of(at) == (old self).of(at) + if first <= at <= last { Int(more) } else { 0 }
    }
  }

  (started, ended) = (sum_of(@starting[first], more), sum_of(@ending[last], more))
  @starting[first] = started
  @ending[last] = ended
}

// Returns the misses of each table in the lineup.
internal fn Totals.by_table(self) -> List<u64> {
  claim if fails problem {
    problem is :too_many_misses and any at in 0..@tables() { @of(at) > u64.max_value() }
  }

  claim if succeeds {
    result.size == @tables() and every at, total in result { total == @of(at) }
  }

  var all = List<u64>(), ongoing: u64 = 0
  for at, more in @starting {
    invariant ongoing == @starting[..at].sum() - @ending[..at].sum()

    total = sum_of(ongoing, more)
    all.push(total)
    ongoing = total - @ending[at]
  }

  all
}

fn sum_of(a: u64, b: u64) -> u64 { a.checked_add(b) else fail MissesError.too_many_misses }
