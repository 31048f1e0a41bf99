// The one table that stands in for an arrangement.

import ./arrangements { Arrangement, Source }
import ./branches
import ./conditions { Row }
import ./problems { FlattenError, HitsError }
import ./records { Record }
import ./regions { Region }
import ./tables { Table }

// A source row, counted from 0, and how many copies of one input hit it.
pub data Origin { table: Text, row: Size, times: u64 }

pub type Flat {
  pub readonly table: Table,

  // For each row, the source rows that an input hits on its way, in the order that it first does.
  pub readonly origins: List<List<Origin>>,

  // For each row, an input that hits it.
  pub readonly examples: List<Record>,

  // The original tables, by name.
  pub readonly sources: Map<Text, Frozen<Source>>,
}

// Takes a hit count for each flat row, and returns one for each row of each source table.
pub fn Flat.source_hits(self, hits: [u64]) -> Map<Text, List<u64>> fails HitsError {
  if hits.size != @origins.size { fail :wrong_length(@origins.size) }

  var totals = Map<Text, List<u64>>()
  for name, source in @sources { totals[name] = List.filled(source.table.rows.size, u64(0)) }
  for at, origins in @origins {
    for origin in origins {
      edit total = totals[origin.table][origin.row]
      more = hits[at].checked_mul(origin.times) else fail :too_many_hits
      total = total.checked_add(more) else fail :too_many_hits
    }
  }

  totals
}

pub fn of(arrangement: Arrangement, max_rows: Size) -> Flat {
  var sources = Map<Text, Frozen<Source>>()
  add_sources(edit sources, arrangement)

  var found = branches.explore(arrangement, Region {}, Map.of_pairs([(Record.of([]), 1)]), max_rows)

  // Inputs that the arrangement doesn't match always take the last branch, which needs no row.
  if found.last() is some(last) and not last.unmatched.is_empty() { _ = found.pop() }
  if found.size > max_rows { fail FlattenError.too_many_rows(max_rows) }

  var rows = List<Row>(), origins = List<List<Origin>>(), examples = List<Record>()
  for branch in take found {
    origins.push(origins_of(branch.region))
    examples.push(branch.region.example)
    rows.push(branch.region.condition.fan_out(branch.yielded.keys()))
  }

  Flat { table: Table(rows), origins, examples, sources }
}

// A table may be used more than once, but a name can only mean one table.
fn add_sources(edit sources: Map<Text, Frozen<Source>>, arrangement: Arrangement) {
  match arrangement {
    :single(source) => {
      known = sources.get_or_insert(source.name, source)
      if known.table.rows != source.table.rows { fail FlattenError.name_reused(source.name) }
    }
    :chain(_, first, later) => {
      add_sources(edit sources, first)
      for next in later { add_sources(edit sources, next) }
    }
  }
}

fn origins_of(region: Region) -> List<Origin> {
  var totals = Map<(Text, Size), u64>()
  for visit in region.visits {
    row = visit.row else continue
    edit total = totals.get_or_insert((visit.source.name, row), 0)
    total = total.checked_add(visit.count) else fail FlattenError.too_many_copies
  }

  totals.map(((table, row), times) => Origin { table, row, times })
}
