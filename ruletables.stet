// Combines first-match tables in sequence, side by side or as fallbacks into one flat table, with
// every row traceable to the rows that produced it.

pub module

import ./core/arrangements
import ./core/conditions
import ./core/fields { value_of }
import ./core/flat { traces }
import ./core/listings
import ./core/meaning {
  accepts, copies_too_often, has_row_per_way, is_given, is_reused, needs_more_rows, stands_in,
  tree_of,
}
import ./core/problems
import ./core/ranges
import ./core/records
import ./core/tables

pub type Length = ranges.Length

pub type Tree = meaning.Tree

pub type Record = records.Record
pub type Entry = records.Entry
pub type Condition = conditions.Condition
pub type Test = conditions.Test
pub type Listing = listings.Listing
pub type Range = ranges.Range
pub type Subnet = ranges.Subnet
pub type Row = conditions.Row
pub type Table = tables.Table
pub type Arrangement = arrangements.Arrangement
pub type Join = arrangements.Join
pub type Source = arrangements.Source
pub type Flat = flat.Flat
pub type Origin = flat.Origin
pub type ListError = problems.ListError
pub type FlattenError = problems.FlattenError
pub type HitsError = problems.HitsError
pub type MissesError = problems.MissesError

// The condition that every record matches.
pub fn anything() -> Condition {
  claim every input: Record { accepts(result, input.entries) }

  Condition {}
}

// The condition that a field has one of these values, or one in these ranges or subnets.
pub fn one_of(
  field: Str,
  values: [Text] = [],
  ranges: [Range] = [],
  subnets: [Subnet] = [],
) -> Condition {
  claim every input: Record {
    accepts(result, input.entries)
      == (value_of(input.entries, field) is some(value)
        and is_given(values, ranges, subnets, value))
  }

  anything().one_of(field, values, ranges, subnets)
}

// The condition that a field has no such value, or is absent.
pub fn none_of(
  field: Str,
  values: [Text] = [],
  ranges: [Range] = [],
  subnets: [Subnet] = [],
) -> Condition {
  claim every input: Record {
    accepts(result, input.entries)
      != (value_of(input.entries, field) is some(value)
        and is_given(values, ranges, subnets, value))
  }

  anything().none_of(field, values, ranges, subnets)
}

// Makes an arrangement of just one table, to combine by `then`, `beside` and `or_else`.
pub fn rule_table(name: Str, take rows: List<Row>) -> Arrangement {
  claim identical(tree_of(result), :table(name, old rows))

  arrangements.of(name, rows)
}

// Returns one table that gives every input the same set of outputs as the arrangement does. It
// fails if that table would have more than `max_rows` rows, however large its parts would be alone.
pub fn flatten(arrangement: Arrangement, max_rows: Size) -> Flat fails FlattenError {
  // Every input gets the outputs that the original tables give it.
  claim if succeeds {
    every input: Record {
      stands_in(result.table.rows, tree_of(arrangement), input.entries)
    }
  }

  // Its row's origins are the rows that they hit, and `sources` has those tables.
  claim if succeeds {
    every input: Record {
      traces(result.table.rows, result.origins, tree_of(arrangement), input.entries)
    }
  }

  claim if succeeds { result.keeps_tables(tree_of(arrangement)) }

  // Its row, or its having none, also tells how often it misses each of those tables.
  claim if succeeds {
    every input: Record { result.knows_misses(tree_of(arrangement), input.entries) }
  }

  // There's one row for each way through the tables, within the limit.
  claim if succeeds { has_row_per_way(result.table.rows, tree_of(arrangement)) }
  claim if succeeds { result.table.rows.size <= max_rows }

  // Each failure has its cause in the arrangement.
  claim if fails :too_many_rows(limit) {
    limit == max_rows and needs_more_rows(tree_of(arrangement), max_rows)
  }

  claim if fails :name_reused(name) { is_reused(name, tree_of(arrangement)) }
  claim if fails :too_many_copies { copies_too_often(tree_of(arrangement)) }

  // It ends, though it may run out of stack. The sum that's left out is of the sizes of some of an
  // index's lists, which are all in memory at once.
  claim terminates
  claim never panics except ["deep recursion", prelude.Slice.sum]

  flat.of(arrangement, max_rows)
}
