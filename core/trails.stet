// The visits that a region has made.

part of regions

// `count` copies of the input, with `changes` made to them, come to a table and hit `row`, or none.
internal data Visit { source: Frozen<Source>, changes: Record, count: u64, row: Size? }

// Returns the last row that the copies got past.
fn Visit.row_before(self) -> read Row? {
  @source.table.rows.get((@row else @source.table.rows.size) - 1)
}

// A linked list of visits, so that the parts of a region can share those that it had made.
type Trail = start | after(Frozen<Trail>, Frozen<Visit>)

spec fn Trail.visits(self) -> List<Frozen<Visit>> {
  match self {
    :start => []
    :after(earlier, visit) => earlier.visits() + [visit]
  }
}

fn Trail.ends_in_hit(self) -> Bool { self is :after(_, visit) and visit.row is not none }

// Returns the last `count` visits in order, or all of them if there's no count.
fn Trail.last(self, count: Size?) -> List<Frozen<Visit>> {
  spec all = @visits()
  spec wanted = min(count else all.size, all.size)
  claim identical(result, all[all.size - wanted..])

  var found = List<Frozen<Visit>>(), rest: read Trail = self
  while found.size != count and rest is :after(earlier, visit) {
    decreases rest.visits().size
    invariant found.size <= wanted and identical(rest.visits() + found.reversed(), all)

    found.push(visit)
    rest = earlier.value
  }

  found.reverse()
  found
}

internal fn Region.last_visits(self, count: Size?) -> List<Frozen<Visit>> { @trail.last(count) }
