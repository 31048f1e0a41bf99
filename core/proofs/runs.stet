// What runs and their totals mean.

part of misses

internal spec fn is_table_of(name: Text, tree: Tree) -> Bool {
  any named in tables_in(tree) { named.name == name }
}

spec fn is_staged(name: Text, stages: [List<Text>]) -> Bool {
  any names in stages { names.has(name) }
}

internal spec fn are_within(runs: [Run], tables: Int) -> Bool {
  every run in runs { run.first <= run.last < tables and run.times >= 0 }
}

// How often one input misses the table at this position.
internal spec fn times_at(runs: [Run], at: Int) -> Int {
  claim if runs.all(run => run.times >= 0) { result >= 0 }

  runs.sum(run => run.times_at(at))
}

spec fn Run.times_at(self, at: Int) -> Int {
  if @first <= at <= @last { Int(@times) } else { 0 }
}

internal spec fn Misses.tables(self) -> Int { @latest.size }

// These are the misses of no more than this many flat rows, for a lineup of this many tables.
internal spec fn Misses.fits(self, rows: Int, tables: Int) -> Bool {
  @tables() == tables and every block in @blocks { block.end <= rows }
}

// How often an input of this flat row misses the table at this position.
internal spec fn Misses.times(self, row: Int, at: Int) -> Int { times_in_blocks(@blocks, row, at) }

spec fn times_in_blocks(blocks: [Block], row: Int, at: Int) -> Int {
  blocks.sum(block => block.times(row, at))
}

spec fn Block.times(self, row: Int, at: Int) -> Int {
  if @start <= row < @end { @run.times_at(at) } else { 0 }
}

// The misses of the table at this position, if the flat rows have these hits.
internal spec fn Misses.total(self, hits: [u64], at: Int) -> Int {
  range_list(0, hits.size).sum(row => hits[row] * @times(row, at))
}

// The same, but added up block by block.
spec fn total_in(blocks: [Block], hits: [u64], at: Int) -> Int {
  blocks.sum(block => block.inputs(hits) * block.run.times_at(at))
}

spec fn Block.inputs(self, hits: [u64]) -> Int {
  claim result >= 0

  hits[..min(@end, hits.size)].sum() - hits[..min(min(@start, @end), hits.size)].sum()
}

proof fn blocks_add_up(blocks: [Block], hits: [u64], at: Int) {
  claim range_list(0, hits.size).sum(row => hits[row] * times_in_blocks(blocks, row, at))
    == total_in(blocks, hits, at)

  if hits.size > 0 {
    blocks_add_up(blocks, hits[..hits.size - 1], at)
    last_row_adds_up(blocks, hits, at)
  }
}

proof fn last_row_adds_up(blocks: [Block], hits: [u64], at: Int) {
  require hits.size > 0

  spec row = hits.size - 1
  claim total_in(blocks, hits, at)
    == total_in(blocks, hits[..row], at) + hits[row] * times_in_blocks(blocks, row, at)

  if blocks.last() is some(last) {
    last_row_adds_up(blocks[..blocks.size - 1], hits, at)
    prove last.inputs(hits)
      == last.inputs(hits[..row]) + if last.start <= row < last.end { Int(hits[row]) } else { 0 }
  }
}

// What some of the blocks add to a table's total is no more than all of it.
proof fn Misses.total_only_grows(self, hits: [u64], done: Int) {
  require 0 <= done <= @blocks.size
  decreases @blocks.size - done
  claim every at in 0..@tables() { total_in(@blocks[..done], hits, at) <= @total(hits, at) }
  claim every at in 0..@tables() { total_in(@blocks, hits, at) == @total(hits, at) } by {
    blocks_add_up(@blocks, hits, at)
    sum_same(
      range_list(0, hits.size),
      row => hits[row] * @times(row, at),
      row => hits[row] * times_in_blocks(@blocks, row, at),
    )
  }

  if done < @blocks.size { @total_only_grows(hits, done + 1) }
}

internal spec fn Totals.tables(self) -> Int { @starting.size }

// The misses so far of the table at this position.
internal spec fn Totals.of(self, at: Int) -> Int {
  if 0 <= at < @starting.size { @starting[..at + 1].sum() - @ending[..at].sum() } else { 0 }
}

// What has been added to a table's total so far is no more than all of it.
proof fn times_only_grow(runs: [Run], done: Int, inputs: Int) {
  require inputs >= 0, 0 <= done < runs.size, every run in runs { run.times >= 0 }
  claim every at in runs[done].first..=runs[done].last {
    inputs * times_at(runs[..done], at) + inputs * runs[done].times <= inputs * times_at(runs, at)
  }
}
