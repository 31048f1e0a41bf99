// What tables and arrangements mean, in the plainest terms. The package's claims are stated in
// these. None of this is ever run, and it calls none of the code.

import ./arrangements { Arrangement, Join }
import ./conditions { Condition, Row, Test }
import ./fields { changed, value_of }
import ./listings { Listing }
import ./points { point_in }
import ./ranges { Range, Subnet }
import ./records { Entry, Record }
import ./spans { is_in }

// A range holds its numbers in plain decimal.
pub spec fn in_range(range: Range, text: Text) -> Bool {
  any number: u64 {
    range.first <= number <= range.last and text == decimal(number)
  }
}

// A subnet holds its addresses, written as four plain decimal numbers with dots between.
pub spec fn in_subnet(subnet: Subnet, text: Text) -> Bool {
  any address: u32 {
    subnet.address <= address < subnet.address + (1 << (32 - subnet.length))
      and text == ip_dotted(address)
  }
}

// The text is one of the values, or is in one of the ranges or subnets.
pub spec fn is_given(values: [Text], ranges: [Range], subnets: [Subnet], text: Text) -> Bool {
  values.has(text)
    or (any range in ranges { in_range(range, text) })
    or any subnet in subnets { in_subnet(subnet, text) }
}

pub spec fn is_listed(listing: Listing, text: Text) -> Bool {
  listing.values.has(text) or (point_in(text) is some(point) and is_in(point, listing.spans.all))
}

pub spec fn allows(test: Test, value: Text?) -> Bool {
  match test {
    :one_of(listing) => value is some(text) and is_listed(listing, text)
    :none_of(listing) => not (value is some(text) and is_listed(listing, text))
  }
}

pub spec fn accepts(condition: Condition, input: [Entry]) -> Bool {
  every field, test in condition.tests { allows(test, value_of(input, field)) }
}

pub spec fn first_row(rows: [Row], input: [Entry]) -> Int? {
  rows.find_where(row => accepts(row.condition, input))
}

pub spec fn matches_all(rows: [Row]) -> Bool {
  opaque
  every input: Record { first_row(rows, input.entries) is not none }
}

pub spec fn table_outputs(rows: [Row], input: [Entry]) -> List<List<Entry>> {
  at = first_row(rows, input) else return []
  rows[at].copies.map(changes => changed(input, changes.entries))
}

// Some named tables, joined two at a time.
pub spec type Tree = table(Text, List<Row>) | pair(Join, Tree, Tree)

pub spec data Named { name: Text, rows: List<Row> }

pub spec fn tables_in(tree: Tree) -> List<Named> {
  match tree {
    :table(name, rows) => [Named { name, rows }]
    :pair(_, left, right) => tables_in(left) + tables_in(right)
  }
}

pub spec fn are_equal(a: [Row], b: [Row]) -> Bool {
  a.size == b.size and every at, row in a { row == b[at] }
}

// Two different tables have this name.
pub spec fn is_reused(name: Text, tree: Tree) -> Bool {
  any one in tables_in(tree) {
    any other in tables_in(tree) {
      one.name == name and other.name == name and not are_equal(one.rows, other.rows)
    }
  }
}

pub spec fn is_matched(tree: Tree, input: [Entry]) -> Bool {
  match tree {
    :table(_, rows) => first_row(rows, input) is not none
    :pair(:sequence, left, _) => is_matched(left, input)
    :pair(:side_by_side | :fallback, left, right) =>
      is_matched(left, input) or is_matched(right, input)
  }
}

// Runs the original tables on one input.
pub spec fn outputs(tree: Tree, input: [Entry]) -> List<List<Entry>> {
  match tree {
    :table(_, rows) => table_outputs(rows, input)
    :pair(:sequence, left, right) => outputs(left, input).flat_map(each => outputs(right, each))
    :pair(:side_by_side, left, right) => outputs(left, input) + outputs(right, input)
    :pair(:fallback, left, right) => if is_matched(left, input) {
      outputs(left, input)
    } else {
      outputs(right, input)
    }
  }
}

// What the right side of a join is run on.
pub spec fn passed_on(join: Join, left: Tree, input: [Entry]) -> List<List<Entry>> {
  match join {
    :sequence => outputs(left, input)
    :side_by_side => [input]
    :fallback => if is_matched(left, input) { [] } else { [input] }
  }
}

// A counter of the hits on one row of a named table, of the times that a named table is run and no
// row matches, or of all the times that any table is run.
pub spec type Counter = hits(Text, Int) | misses(Text) | lookups

pub spec fn Counter.ticks(self, name: Text, row: Int?) -> Int {
  match self {
    :hits(own_name, own_row) => if name == own_name and row == own_row { 1 } else { 0 }
    :misses(own_name) => if name == own_name and row is none { 1 } else { 0 }
    :lookups => 1
  }
}

// What a counter shows after the original tables have run on one input.
pub spec fn counted(counter: Counter, tree: Tree, input: [Entry]) -> Int {
  claim result >= 0

  match tree {
    :table(name, rows) => counter.ticks(name, first_row(rows, input))
    :pair(join, left, right) => counted(counter, left, input)
      + passed_on(join, left, input).sum(each => counted(counter, right, each))
  }
}

// Two inputs go the same way: in each table, each copy of one hits the same row as that copy of
// the other, or neither hits any.
pub spec fn go_alike(tree: Tree, a: [Entry], b: [Entry]) -> Bool {
  match tree {
    :table(_, rows) => first_row(rows, a) == first_row(rows, b)
    :pair(join, left, right) => {
      (of_a, of_b) = (passed_on(join, left, a), passed_on(join, left, b))
      go_alike(left, a, b)
        and of_a.size == of_b.size
        and every at in 0..of_a.size { go_alike(right, of_a[at], of_b[at]) }
    }
  }
}

// Any record at all, however large.
pub spec data Output { entries: List<Entry> }

// One table matches the input just if the tree does, and gives it the same set of outputs.
pub spec fn stands_in(rows: [Row], tree: Tree, input: [Entry]) -> Bool {
  (first_row(rows, input) is not none) == is_matched(tree, input) and every output: Output {
    table_outputs(rows, input).has(output.entries) == outputs(tree, input).has(output.entries)
  }
}

// Inputs share a row just if they go the same way through the tree.
pub spec fn has_row_per_way(rows: [Row], tree: Tree) -> Bool {
  opaque
  every a: Record {
    every b: Record {
      first_row(rows, a.entries) is none
        or (first_row(rows, a.entries) == first_row(rows, b.entries))
          == go_alike(tree, a.entries, b.entries)
    }
  }
}

// Any number of inputs.
pub spec data Inputs { all: List<Record> }

// There are more than `limit` inputs that the tree matches, no two of which go the same way.
pub spec fn needs_more_rows(tree: Tree, limit: Int) -> Bool {
  opaque
  any inputs: Inputs { inputs.all.size > limit and need_own_rows(inputs.all, tree) }
}

pub spec fn need_own_rows(inputs: [Record], tree: Tree) -> Bool {
  every at, input in inputs {
    is_matched(tree, input.entries)
      and every earlier in 0..at { not go_alike(tree, inputs[earlier].entries, input.entries) }
  }
}

// The copies of one input that come to a table or come out are more than a u64 can count.
pub spec fn copies_too_often(tree: Tree) -> Bool {
  opaque
  any input: Record { copies_made(tree, input.entries) > u64.max_value() }
}

pub spec fn copies_made(tree: Tree, input: [Entry]) -> Int {
  counted(:lookups, tree, input) + outputs(tree, input).size
}

pub spec fn behave_alike(a: Tree, b: Tree, input: [Entry]) -> Bool {
  outputs(a, input) == outputs(b, input)
    and is_matched(a, input) == is_matched(b, input)
    and identical(tables_in(a), tables_in(b))
    and every counter: Counter { counted(counter, a, input) == counted(counter, b, input) }
}

pub spec fn tree_of(arrangement: Arrangement) -> Tree {
  match arrangement {
    :single(source) => :table(source.name, source.table.rows)
    :chain(join, first, later) => chained(join, tree_of(first), later.map(next => tree_of(next)))
  }
}

// Groups a chain from the left.
pub spec fn chained(join: Join, first: Tree, later: [Tree]) -> Tree {
  last = later.last() else return first
  :pair(join, chained(join, first, later[..later.size - 1]), last)
}
