// The visits that a region has made.

part of regions

// `count` copies of the input, with `changes` made to them, come to a table and hit `row`, or none.
internal data Visit { source: Frozen<Source>, changes: Record, count: u64, row: Size? }

// A linked list of visits, so that the parts of a region can share those that it had made.
type Trail = start | after(Frozen<Trail>, Frozen<Visit>)

spec fn Trail.visits(self) -> List<Frozen<Visit>> {
  match self {
    :start => []
    :after(earlier, visit) => earlier.visits() + [visit]
  }
}

// Returns the last `count` visits in order, or all of them if there's no count.
internal fn Region.last_visits(self, count: Size?) -> List<Frozen<Visit>> {
  spec wanted = min(count else @visits.size, @visits.size)
  claim identical(result, @visits[@visits.size - wanted..])

  var found = List<Frozen<Visit>>(), rest = @trail
  while found.size != count and rest.value is :after(earlier, visit) {
    decreases rest.visits().size
    invariant found.size <= wanted and identical(rest.visits() + found.reversed(), @visits)

    found.push(visit)
    rest = earlier
  }

  found.reverse()
  found
}
