// What runs and their totals mean.

part of misses

internal spec fn is_table_of(name: Text, tree: Tree) -> Bool {
  any named in tables_in(tree) { named.name == name }
}

spec fn is_staged(name: Text, stages: [List<Text>]) -> Bool {
  any names in stages { names.has(name) }
}

internal spec fn are_within(runs: [Run], tables: Int) -> Bool {
  every run in runs { run.first <= run.last < tables and run.times >= 0 }
}

// How often one input misses the table at this position.
internal spec fn times_at(runs: [Run], at: Int) -> Int {
  claim if runs.all(run => run.times >= 0) { result >= 0 }

  runs.sum(run => if run.first <= at <= run.last { Int(run.times) } else { 0 })
}

internal spec fn Totals.tables(self) -> Int { @starting.size }

// The misses so far of the table at this position.
internal spec fn Totals.of(self, at: Int) -> Int {
  if 0 <= at < @starting.size { @starting[..at + 1].sum() - @ending[..at].sum() } else { 0 }
}

// What has been added to a table's total so far is no more than all of it.
proof fn times_only_grow(runs: [Run], done: Int, inputs: u64) {
  require 0 <= done < runs.size, every run in runs { run.times >= 0 }
  claim every at in runs[done].first..=runs[done].last {
    inputs * times_at(runs[..done], at) + inputs * runs[done].times <= inputs * times_at(runs, at)
  }
}
