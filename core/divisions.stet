// Dividing a region by the row that some copies hit.

part of regions

// `count` copies of each input of a region, with `changes` made to them, have come to a table.
type Division {
  whole: read Region,
  source: read Frozen<Source>,
  changes: read Record,
  count: u64,

  // The row that the region's example hits. That part needs no search for an example of its own.
  example_hit: Size?,

  // The region's bounds, if they've been worked out.
  bounds: Frozen<Condition>?,
}
  claim @count > 0
  claim @example_hit
    == first_row(@source.table.rows, changed(@whole.example.entries, @changes.entries))
  claim @bounds is not some(own) or @whole.is_within(own)

fn Division.new(
  whole: Region,
  source: Frozen<Source>,
  changes: Record,
  count: u64,
  take bounds: Frozen<Condition>?,
) -> Division {
  proved require count > 0
  proved require bounds is not some(own) or whole.is_within(own)
  claim identical(result.whole, whole) and identical(result.source, source)
  claim identical(result.changes, changes) and result.count == count

  // Most copies have no changes that the table reads, and then the example needn't be copied.
  example_hit = if changes.entries.is_empty() {
    source.table.first_match(whole.example)
  } else {
    source.table.first_match(whole.example.changed_by(changes))
  }

  Division { whole, source, changes, count, example_hit, bounds }
}

// For some of a table's rows, what a region's tests of that row's fields become once it's hit. A
// caller that has these saves comparing the two conditions, which may both have large sets.
type ReadyTests = Map<Size, Condition>

const no_tests: ReadyTests = Map()

// Returns a part for each row of a reach that some input hits. The part that hits no row is last.
fn Division.parts(self, reach: Reach, ready: ReadyTests, edit searcher: Searcher) -> List<Region> {
  proved require @covers(reach) and @can_use(ready)
  claim refines(result, [@whole])
  claim every part in result { part.is_step_from(@whole, @source, @changes, @count) }

  var parts = List<Region>()
  for done, at in reach.rows {
    invariant are_in_order(parts)
    invariant every part in parts { part.is_step_from(@whole, @source, @changes, @count) }
    invariant every input: Record {
      @whole.is_divided_for(input, parts, @source, @changes, reach.rows[..done])
    }

    part = @part_that_hits(at, ready, edit searcher) else continue
    prove every input: Record {
      @whole.is_divided_for(input, parts + [part], @source, @changes, reach.rows[..done + 1])
    } by {
      @whole.divide_further(input, parts, part, @source, @changes, reach.rows, done)
    }

    parts.push(part)
  }

  if reach.may_miss and @part_that_misses(edit searcher) is some(part) { parts.push(part) }
  parts
}

// Returns the part of the region that hits a row, or none if no input does.
fn Division.part_that_hits(self, at: Size, ready: ReadyTests, edit searcher: Searcher) -> Region? {
  proved require at < @source.table.rows.size and @can_use(ready)
  claim @is_part_for(result, at)
  claim if result is some(part) {
    part.condition.joins(@whole.condition, @changes, @source.table.rows[at].condition)
  }

  row = @source.table.rows[at].condition
  condition = if ready.get(at) is some(tests) {
    both = @whole.condition.overlaid(tests)
    proof overlay_joins(both, tests, @whole, @changes, row)
    both
  } else {
    try @whole.condition.followed_by(@changes, row)
  }

  @part(at, Frozen.of(condition), edit searcher)
}

// Returns the part of the region that hits no row, or none if every input hits one.
fn Division.part_that_misses(self, edit searcher: Searcher) -> Region? {
  claim @is_part_for(result, none)

  @part(none, @whole.condition, edit searcher)
}

// Makes the part that hits a row, or none, if an example of it can be found.
fn Division.part(
  self,
  row: Size?,
  take condition: Frozen<Condition>,
  edit searcher: Searcher,
) -> Region? {
  proved require if row is some(at) {
    at < @source.table.rows.size
      and condition.joins(@whole.condition, @changes, @source.table.rows[at].condition)
  } else {
    identical(condition, @whole.condition)
  }

  claim @is_part_for(result, row)
  claim if result is some(part) { identical(part.condition, old condition) }

  visit = Frozen.of(Visit { source: @source, changes: @changes, count: @count, row })
  spec visits = @whole.visits + [visit]
  proof one_more_visit(condition, @whole.condition, @whole.visits, visit)
  proof @whole.step_is_exact(visit, condition)
  trail = Frozen.of(Trail.after(@whole.trail, visit))
  example = if row == @example_hit {
    @whole.example
  } else {
    within = if @bounds is some(own) {
      Frozen.of(try own.followed_by(Record.of([]), condition))
    } else {
      condition
    }

    try searcher.example(within, trail, visit, @whole.example)
  }

  Region {
    condition,
    visits: proof_only(visits),
    trail,
    example,
    kept: @kept_after(visit),
    depth: @whole.depth + 1.0,
  }
}
