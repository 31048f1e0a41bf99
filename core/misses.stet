// Counts of misses, which are kept for runs of neighboring tables.
//
// An input that hits the last of 10,000 fallbacks has one origin, but misses 9,999 tables. With a
// count for each of those, the flat table's misses would take far more room and time than its hits.

import ./arrangements { Arrangement }
import ./problems { MissesError }

// Returns the tables' names, in an order that makes for long runs. What a part of an arrangement
// doesn't match misses all the tables at that part's own stage, and those are next to each other.
internal fn line_up(arrangement: Arrangement) -> Set<Text> {
  var stages = List<List<Text>>()
  add_to_stages(edit stages, arrangement, 0)
  Set.of(stages.flat_map(names => names))
}

// The later parts of a sequence only get what its first part matched, so they're a stage further.
fn add_to_stages(edit stages: List<List<Text>>, arrangement: Arrangement, stage: Size) {
  if stage == stages.size { stages.push([]) }
  match arrangement {
    :single(source) => stages[stage].push(source.name)
    :chain(join, first, later) => {
      add_to_stages(edit stages, first, stage)
      for next in later {
        add_to_stages(edit stages, next, if join == :sequence { stage + 1 } else { stage })
      }
    }
  }
}

// The tables from `first` to `last` in a lineup, and how many copies of one input miss each of
// them. That may be too many for a u64, which only matters once such an input has been counted.
internal data Run { first: Size, last: Size, times: i128 }

internal fn runs_of(misses: Map<Str, i128>, lineup: Set<Text>) -> List<Run> {
  var runs = List<Run>()
  for name, times in misses {
    if runs.last() is some(run) and run.goes_on_to(name, times, lineup) {
      runs[runs.size - 1].last += 1
    } else {
      at = lineup.position(name) else panic("every table is in the lineup")
      runs.push(Run { first: at, last: at, times })
    }
  }

  runs
}

fn Run.goes_on_to(self, name: Str, times: i128, lineup: Set<Text>) -> Bool {
  @times == times and @last + 1 < lineup.size and lineup.key_at(@last + 1) == name
}

// The misses of the runs that start at each table of a lineup, and of those that end there.
internal type Totals { starting: List<u64>, ending: List<u64> }

internal fn Totals.new(tables: Size) -> Totals {
  Totals { starting: List.filled(tables, u64(0)), ending: List.filled(tables, u64(0)) }
}

// Counts some inputs that all have the same misses.
internal fn Totals.add(edit self, runs: [Run], inputs: u64) {
  for run in runs {
    wide = run.times.checked_mul(inputs) else fail MissesError.too_many_misses
    more = u64.of(wide) else fail MissesError.too_many_misses
    @starting[run.first] = sum_of(@starting[run.first], more)
    @ending[run.last] = sum_of(@ending[run.last], more)
  }
}

// Returns the misses of each table in the lineup.
internal fn Totals.by_table(self) -> List<u64> {
  var all = List<u64>(), ongoing: u64 = 0
  for at, more in @starting {
    total = sum_of(ongoing, more)
    all.push(total)
    ongoing = total - @ending[at]
  }

  all
}

fn sum_of(a: u64, b: u64) -> u64 { a.checked_add(b) else fail MissesError.too_many_misses }
