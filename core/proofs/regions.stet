// What regions and lists of them mean.

part of regions

internal spec fn Visit.is_made_by(self, input: Record) -> Bool {
  first_row(@source.table.rows, changed(input.entries, @changes.entries)) == @row
}

internal spec fn Visit.is_of(self, source: Source, changes: Record, count: u64) -> Bool {
  @source.name == source.name
    and identical(@source.table.rows, source.table.rows)
    and @changes == changes
    and @count == count
}

// What a counter would show after some visits.
internal spec fn counted_in(visits: [Frozen<Visit>], counter: Counter) -> Int {
  visits.sum(visit => visit.count * counter.ticks(visit.source.name, visit.row))
}

spec fn makes_all(visits: [Frozen<Visit>], input: Record) -> Bool {
  every visit in visits { visit.is_made_by(input) }
}

internal spec fn Region.holds(self, input: Record) -> Bool {
  accepts(@condition, input.entries) and makes_all(@visits, input)
}

spec fn Region.is_within(self, bounds: Condition) -> Bool {
  every input: Record { not @holds(input) or accepts(bounds, input.entries) }
}

// The reach has whichever row each of the region's inputs hits, once `changes` are made to it.
spec fn Region.stays_in(self, reach: Reach, table: Table, changes: Record) -> Bool {
  reach.is_within(table.rows) and every input: Record {
    if @holds(input) {
      reach.has(first_row(table.rows, changed(input.entries, changes.entries)))
    }
  }
}

spec fn Division.covers(self, reach: Reach) -> Bool {
  @whole.stays_in(reach, @source.table, @changes)
}

spec fn Division.can_use(self, ready: ReadyTests) -> Bool {
  every at, tests in ready {
    at < @source.table.rows.size
      and are_tests_of(tests, @whole.visits, @changes, @source.table.rows[at].condition)
  }
}

// The part has just the region's inputs that hit this row, or none. There's no part if none does.
spec fn Division.is_part_for(self, found: Region?, row: Int?) -> Bool {
  rows = @source.table.rows
  part = found else return every input: Record {
    not @whole.holds(input) or first_row(rows, changed(input.entries, @changes.entries)) != row
  }

  part.is_step_from(@whole, @source, @changes, @count) and every input: Record {
    part.holds(input)
      == (@whole.holds(input) and first_row(rows, changed(input.entries, @changes.entries)) == row)
  }
}

// Whatever matches the condition also matches the visit's row, though it may hit an earlier one.
internal spec fn Visit.is_implied_by(self, condition: Condition) -> Bool {
  at = @row else return true
  rows = @source.table.rows
  at < rows.size and every input: Record {
    if accepts(condition, input.entries) {
      accepts(rows[at].condition, changed(input.entries, @changes.entries))
    }
  }
}

spec fn are_implied(visits: [Frozen<Visit>], condition: Condition) -> Bool {
  opaque
  every visit in visits { visit.is_implied_by(condition) }
}

// Whatever makes all the visits matches the condition.
spec fn suffice(visits: [Frozen<Visit>], condition: Condition) -> Bool {
  opaque
  every input: Record {
    not makes_all(visits, input) or accepts(condition, input.entries)
  }
}

// No row before the visit's own takes this input.
spec fn Visit.is_open_to(self, input: Record) -> Bool {
  first_row(@source.table.rows, changed(input.entries, @changes.entries)) is not some(at)
    or (@row is some(own) and own <= at)
}

// This is a part of `whole` that has made one more visit, with these copies to this table.
internal spec fn Region.is_step_from(
  self,
  whole: Region,
  source: Source,
  changes: Record,
  count: u64,
) -> Bool {
  @visits.size == whole.visits.size + 1
    and identical(@visits[..whole.visits.size], whole.visits)
    and @visits[whole.visits.size].is_of(source, changes, count)
    and @is_inside(whole)
}

internal spec fn Region.is_inside(self, whole: Region) -> Bool {
  every input: Record {
    (not accepts(@condition, input.entries) or accepts(whole.condition, input.entries))
      and (not @holds(input) or whole.holds(input))
  }
}

// The first region whose condition the input matches is one that holds it.
internal spec fn sorts(regions: [Region], input: Record) -> Bool {
  any at in 0..regions.size {
    regions[at].holds(input)
      and every earlier in 0..at { not accepts(regions[earlier].condition, input.entries) }
  }
}

// No region's inputs match the condition of an earlier one.
internal spec fn are_in_order(regions: [Region]) -> Bool {
  every at in 0..regions.size {
    every earlier in 0..at { regions[at].avoids(regions[earlier].condition) }
  }
}

internal spec fn Region.avoids(self, condition: Condition) -> Bool {
  every input: Record { not (@holds(input) and accepts(condition, input.entries)) }
}

// `parts` can be used in place of `wholes`, to sort inputs more finely.
internal spec fn refines(parts: [Region], wholes: [Region]) -> Bool {
  opaque
  (every part in parts {
    any whole in wholes { part.is_inside(whole) }
  })
    and (not are_in_order(wholes) or are_in_order(parts))
    and every input: Record {
      if sorts(wholes, input) { sorts(parts, input) }
    }
}

// A part's condition is as right for its visits as the region's was for the earlier ones.
proof fn Region.step_is_exact(self, visit: Frozen<Visit>, condition: Condition) {
  require if visit.row is some(at) {
    at < visit.source.table.rows.size
      and condition.joins(@condition, visit.changes, visit.source.table.rows[at].condition)
  } else {
    identical(condition, @condition)
  }

  claim condition.is_inside(@condition) and visit.is_implied_by(condition)
  claim suffice(@visits + [visit], condition)

  if visit.row is some(at) {
    joined_accepts(condition, @condition, visit.changes, visit.source.table.rows[at].condition)
  }
}

// An input that matches the condition can only make the visits by failing one of these tests.
spec fn must_escape(condition: Condition, visits: [Frozen<Visit>], escapes: [Escape]) -> Bool {
  every input: Record {
    if accepts(condition, input.entries) and makes_all(visits, input) { fails_one(escapes, input) }
  }
}

// One more region can be replaced by its parts. An input that it doesn't hold may match those too,
// but then an earlier region holds that input.
internal proof fn refines_more(parts: [Region], wholes: [Region], more: [Region], next: Region) {
  require refines(parts, wholes), refines(more, [next])
  claim refines(parts + more, wholes + [next])
}

// The parts so far are for the region's inputs that hit one of the rows that have been tried.
spec fn Region.is_divided_for(
  self,
  input: Record,
  parts: [Region],
  source: Source,
  changes: Record,
  tried: [Size],
) -> Bool {
  if not @holds(input) { return true }
  if first_row(source.table.rows, changed(input.entries, changes.entries)) is some(hit)
      and tried.has(hit) {
    sorts(parts, input)
  } else {
    every part in parts { not accepts(part.condition, input.entries) }
  }
}

proof fn Region.divide_further(
  self,
  input: Record,
  parts: [Region],
  part: Region,
  source: Source,
  changes: Record,
  candidates: [Size],
  done: Int,
) {
  spec hit = first_row(source.table.rows, changed(input.entries, changes.entries))

  require 0 <= done < candidates.size, candidates.is_sorted()
  require @is_divided_for(input, parts, source, changes, candidates[..done])
  require if @holds(input) and hit == candidates[done] { part.holds(input) }
  require if @holds(input) and accepts(part.condition, input.entries) {
    hit is some(at) and at <= candidates[done] and candidates.has(at)
  }

  claim @is_divided_for(input, parts + [part], source, changes, candidates[..done + 1])
}
