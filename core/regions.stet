// Regions, which are the sets of inputs that hit the same rows.

part divisions, memos, search, trails, proofs/memos, proofs/regions, proofs/search

import ./arrangements { Join, Source }
import ./conditions {
  Condition, Escape, Row, accepts_by_field, can_pass, fails_one, joined_accepts,
}
import ./efforts {
  Effort, effort_to_escape, effort_to_pass, effort_to_read, no_effort, piece_effort, row_effort,
  visit_effort,
}
import ./fields { changed, value_of }
import ./meaning { Counter, Named, Tree, accepts, are_equal, chained, first_row, tables_in }
import ./records { Entry, Record }
import ./tables { Reach, Table }

// It's quicker to try this many rows than to work out a region's bounds.
const few_rows = 32

// Leaving out one row may make it easy to leave out another, so visits are read this often at most.
const max_passes = 8

// The inputs that make all of these visits, of which `example` is one. They all match `condition`.
// So may other inputs, but those belong to regions that are listed earlier.
//
// Every region is copied for each table that's left, so a copy shares all that it holds.
internal type Region {
  internal readonly condition: Frozen<Condition>,
  internal readonly visits: ProofOnly<List<Frozen<Visit>>>,
  trail: Frozen<Trail>,
  internal readonly example: Frozen<Record>,

  // The bounds that were last worked out for a region that this is a part of.
  outer: Frozen<Condition>?,

  // Its condition may have narrowed since then, so that earlier visits now say more about it.
  has_narrowed: Bool,

  // How many visits it has made, which is roughly what a search costs.
  depth: F64,
}
  claim identical(@trail.visits(), @visits)
  claim @holds(@example)
  claim are_implied(@visits, @condition) and suffice(@visits, @condition)
  claim is_made_from(@condition, @visits)
  claim every visit in @visits { visit.count > 0 }
  claim if @outer is some(bounds) { @is_within(bounds) }

// The region of all inputs, before they've come to any table.
internal fn Region.everything() -> Region {
  claim result.visits.is_empty() and result.condition.tests.is_empty()

  Region {
    condition: Frozen.of(Condition {}),
    visits: proof_only([]),
    trail: Frozen.of(:start),
    example: Frozen.of(Record.of([])),
    outer: none,
    has_narrowed: false,
    depth: 0.0,
  }
}

// Returns the reach of a region that's within some bounds, or none if that has over `most` rows. If
// the bounds leave enough rows to pay for a search, it first looks for closer ones.
fn Region.reach(
  self,
  table: Table,
  changes: Record,
  bounds: Condition,
  example_hit: Size?,
  most: Size,
) -> Reach? {
  proved require @is_within(bounds)
  proved require example_hit is not some(at) or at < table.rows.size
  claim if result is some(reach) { @stays_in(reach, table, changes) }

  few = (F64(few_rows) + @depth).to_int_clamped(0, Size.max_items())
  if few >= min(most, table.rows.size) {
    return table.reach(bounds, changes, @example, example_hit, most)
  }

  table.reach(bounds, changes, @example, example_hit, few)
    else table.reach(@closer(bounds, table, changes), changes, @example, example_hit, most)
}

// Returns the region's bounds, if a table has enough rows to make them worth working out.
fn Region.bounds_for(self, table: Table) -> Frozen<Condition>? {
  claim if result is some(bounds) { @is_within(bounds) }

  if table.rows.size > few_rows { @bounds() } else { none }
}

// Returns the rows to try, if nothing is known of the table.
fn Division.reach(self) -> Reach {
  claim @covers(result)

  table = @source.table
  @whole.reach(table, @changes, @bounds else @whole.condition, @example_hit, table.rows.size)
    else table.whole_reach()
}

// Returns a narrower condition that all of the region's inputs match, if one is easy to find. Where
// each range reaches a little beyond the one before it, a row only gets that little.
fn Region.bounds(self) -> Frozen<Condition>? {
  claim if result is some(bounds) { @is_within(bounds) }

  if @condition.has_large_set() { return none }
  var bounds = @outer?.followed_by(Record.of([]), @condition)
  for _ in 0..max_passes {
    invariant if bounds is some(so_far) { @is_within(so_far) }

    bounds = @trim(bounds else @condition.value) else break
  }

  Frozen.of(try bounds)
}

// Narrows some bounds by each visit that the outer ones may not allow for. It's none if none helps.
fn Region.trim(self, wider: Condition) -> Condition? {
  proved require @is_within(wider)
  claim if result is some(bounds) { @is_within(bounds) }

  var bounds: Condition? = none, rest: read Trail = @trail
  while rest is :after(earlier, visit) {
    spec left = rest.visits().size

    decreases left
    invariant left <= @visits.size and identical(rest.visits(), @visits[..left])

    if visit.sole_escape(bounds else wider) is some(escape) {
      bounds = (bounds.take() else copy wider).trimmed(escape)
    }

    // The outer bounds were worked out for this visit, from all those before it. To read those
    // again costs no more than a search does, and a region seldom narrows without one.
    if visit.source.table.rows.size > few_rows and not @has_narrowed { break }
    rest = earlier.value
  }

  bounds
}

// Returns the one way out of the row before the one that a visit hits, if that's easy to find.
fn Visit.sole_escape(self, condition: Condition) -> Escape? {
  claim every input: Record {
    if result is some(escape) and accepts(condition, input.entries) and @is_made_by(input) {
      fails_one([escape], input)
    }
  }

  if @source.table.index.outlines.is_empty() { return none }
  condition.sole_escape(@changes, (try @row_before()).condition)
}

// Returns false if it's easy to see that a visit's row adds nothing to a condition.
fn Visit.may_narrow(self, condition: Condition) -> Bool {
  row = @source.table.rows.get(@row else return false) else return false
  condition.has_large_set() or not condition.ensures(@changes, row.condition)
}
