// Which of a table's rows a region tries. Those rows are its reach.
//
// A reach has to have every row that one of the region's inputs hits, and that's proved. Any other
// row only wastes time. These steps each leave out more of them, where there are enough to pay:
//
// 1. The table's index leaves out the rows that contradict the region's condition.
// 2. That condition only has the rows that were hit, and not those that were passed on the way. So
//    a large table's index is given the region's bounds instead, which also leave out what the row
//    just before each of those would have taken.
// 3. If that still leaves many rows, the bounds are narrowed by any allow lists that were passed,
//    wherever those are in their tables. An allow list is a row that takes `none_of` some values.
// 4. If the memo has an answer, only rows that it has too are tried.

part of regions

// It's quicker to try every row of a table this small than to work out a region's bounds.
const max_small_table = 32

// It's quicker to try this many rows than to look for a way to leave some of them out.
const few_rows = 32

// Leaving out one row may make it easy to leave out another, so visits are read this often at most.
const max_passes = 8

// Each allow list takes a search to find, so no more than this many are looked for.
const max_allow_lists = 8

fn is_large(table: Table) -> Bool { table.rows.size > max_small_table }

// Returns the rows to try, if the memo has no answer.
fn Division.reach(self) -> Reach {
  claim @covers(result)

  @reach_up_to(@source.table.rows.size) else @source.table.whole_reach()
}

// Returns as much of an answer's reach as the region's own bounds allow. Those go by all its
// visits, so they may allow far fewer rows.
fn Division.share_of(self, known: Reach) -> Reach {
  proved require @covers(known)
  claim @covers(result)

  if known.rows.size <= few_rows { return known }

  // The answer already allows for the large sets, which would take time to read again.
  bounds = (@bounds else @whole.condition).without_large_sets()
  own = @reach_within(bounds, known.rows.size) else return known
  own.shared_with(known)
}

// Returns the region's reach, or none if that has more than `most` rows.
fn Division.reach_up_to(self, most: Size) -> Reach? {
  claim if result is some(reach) { @covers(reach) }

  @reach_within(@bounds else @whole.condition, most)
}

// The same, starting from these bounds.
fn Division.reach_within(self, bounds: Condition, most: Size) -> Reach? {
  proved require @whole.is_within(bounds)
  claim if result is some(reach) { @covers(reach) }

  // To look for allow lists reads each of the region's visits, so that takes more rows to pay for.
  few = (F64(few_rows) + @whole.depth).to_int_clamped(0, Size.max_items())
  if few >= min(most, @source.table.rows.size) { return @ask_index(bounds, most) }
  @ask_index(bounds, few) else @ask_index(@narrowed_by_allow_lists(bounds), most)
}

fn Division.ask_index(self, bounds: Condition, most: Size) -> Reach? {
  proved require @whole.is_within(bounds)
  claim if result is some(reach) { @covers(reach) }

  @source.table.reach(bounds, @changes, @whole.example, @example_hit, most)
}

// Narrows some bounds by the allow lists that the region has passed, on the fields that the table
// reads. Wherever such a row is, it takes an input that lacks those fields.
fn Division.narrowed_by_allow_lists(self, wider: Condition) -> Condition {
  proved require @whole.is_within(wider)
  claim @whole.is_within(result)

  table = @source.table
  bare = @whole.example.only(field => not table.reads(@changes, field))
  var bounds = copy wider
  for _ in 0..max_allow_lists {
    input = bounds.example(bare) else break
    obstacle = next_obstacle(bounds, @whole.trail, input, Choices()) else break
    [escape] = obstacle.escapes else break

    // To go by a long list takes time too, so there have to be more rows than that to rule out.
    pieces = max(obstacle.cost, effort_to_read(escape.test.listing())).pays_for(piece_effort)
    if pieces > 0 and table.reach(bounds, @changes, input, none, pieces) is not none { break }
    bounds = bounds.trimmed(escape)
  }

  bounds
}

// What a region hands on to its parts, so that they needn't read every visit at each large table.
data KeptBounds {
  // The last bounds that were worked out. A part's inputs all match them, as Region claims.
  bounds: Frozen<Condition>?,

  // Bounds are worked out at each large table, so the visits before the last such table usually
  // have nothing to add. But they may if the condition has narrowed since: a row that drops TCP
  // outside ten ports says nothing until a route has tested for TCP. This is true if it may have,
  // and then all the visits are read again. A wrong value would only cost time.
  are_stale: Bool,
}

// Returns what to hand on to the part that makes this visit.
fn Division.kept_after(self, visit: Visit) -> KeptBounds {
  claim if result.bounds is some(bounds) { @whole.is_within(bounds) }

  were_stale = @whole.kept.are_stale and not is_large(@source.table)
  KeptBounds {
    bounds: @bounds else @whole.kept.bounds,
    are_stale: were_stale or visit.may_narrow(@whole.condition),
  }
}

// Returns false if it's easy to see that a visit's row adds nothing to a condition.
fn Visit.may_narrow(self, condition: Condition) -> Bool {
  row = @source.table.rows.get(@row else return false) else return false
  condition.has_large_set() or not condition.ensures(@changes, row.condition)
}

// Returns the region's bounds, if a table has enough rows to make them worth working out.
fn Region.bounds_for(self, table: Table) -> Frozen<Condition>? {
  claim if result is some(bounds) { @is_within(bounds) }

  if is_large(table) { @bounds() } else { none }
}

// Returns a narrower condition that all of the region's inputs match, if one is easy to find. Where
// each range reaches a little beyond the one before it, a row only gets that little.
fn Region.bounds(self) -> Frozen<Condition>? {
  claim if result is some(bounds) { @is_within(bounds) }

  // To narrow a large set would copy it for each region.
  if @condition.has_large_set() { return none }

  var bounds = @kept.bounds?.followed_by(Record.of([]), @condition)
  for _ in 0..max_passes {
    invariant if bounds is some(so_far) { @is_within(so_far) }

    bounds = @narrowed_by_visits(bounds else @condition.value) else break
  }

  Frozen.of(try bounds)
}

// Narrows some bounds by each visit that the kept ones may not allow for. It's none if none helps.
fn Region.narrowed_by_visits(self, wider: Condition) -> Condition? {
  proved require @is_within(wider)
  claim if result is some(bounds) { @is_within(bounds) }

  var bounds: Condition? = none, rest: read Trail = @trail
  while rest is :after(earlier, visit) {
    spec left = rest.visits().size

    decreases left
    invariant left <= @visits.size and identical(rest.visits(), @visits[..left])

    if visit.sole_escape(bounds else wider) is some(escape) {
      bounds = (bounds.take() else copy wider).trimmed(escape)
    }

    // To read on costs no more than a search does, and a region seldom narrows without one.
    if is_large(visit.source.table) and not @kept.are_stale { break }
    rest = earlier.value
  }

  bounds
}

// Returns the test that an input within some bounds has to fail, to get past the row just before
// the one that a visit hits. It's none unless there's just one, and no large set has to be copied.
fn Visit.sole_escape(self, bounds: Condition) -> Escape? {
  claim every input: Record {
    if result is some(escape) and accepts(bounds, input.entries) and @is_made_by(input) {
      fails_one([escape], input)
    }
  }

  // Bounds are for ranges and subnets, where one row may take nearly all of the next. A table with
  // no outlines has none that are indexed. Its row before usually takes just a value or two, which
  // would make each region's bounds larger and save next to no rows. Step 3 finds its allow lists.
  if @source.table.index.outlines.is_empty() { return none }

  before = (try @row_before()).condition
  if before.has_large_set() or bounds.rules_out(@changes, before) { return none }
  [escape] = bounds.escapes(@changes, before) else return none
  if bounds.tests.get(escape.field) is some(own) and own.is_large() { return none }
  escape
}
